// Rewording an option, and then paragraphs that were saved in shapes which are no longer made.
import ./compare
import ./paragraph_helpers {
  agree_on, both, chile, deadline, ghana, id_of, japan, printed, supporters_of,
}

// A paragraph that none of its methods would make, for tests of the store's rules.
pub fn forged(take paragraph: Paragraph, forge: fn(edit List<Bracket>)) -> Paragraph {
  forge(edit paragraph.brackets)
  paragraph
}

pub fn with_forged_version(take paragraph: Paragraph, forge: fn(edit Version)) -> Paragraph {
  forge(edit paragraph.versions[0])
  paragraph
}

test "rewording an option changes its proposer's version, and clears only its endorsements" {
  var paragraph = deadline()
  for words in [" 30", " 60"] { paragraph.endorse(ghana, id_of(paragraph, words)) }
  paragraph.reword(chile, id_of(paragraph, " 60"), each("forty five", " forty five"))
  expect paragraph.selection(chile) == "Vessels shall report in forty five days."
  expect supporters_of(paragraph, " forty five") == [chile]
  expect supporters_of(paragraph, " 30") == [japan, ghana]
}

test "rewording one option leaves the delegation's endorsement of another" {
  var paragraph = Paragraph("Vessels shall report in 30 days.")
  paragraph.submit(chile, "Vessels should report in 60 days.")
  paragraph.withdraw(chile, id_of(paragraph, " 60"))
  paragraph.endorse(chile, id_of(paragraph, " 60"))
  paragraph.reword(chile, id_of(paragraph, " should"), " may")
  expect supporters_of(paragraph, " 60") == [chile]
}

test "new words for a mark of punctuation don't run into the words beside it" {
  (draft, version, was, new, wanted) = each(
    ("Tag tuna and cod", "Tag tuna, and cod", ",", "daily", "Tag tuna daily and cod"),
    ("Tag tuna/cod", "Tag tuna+cod", "+", "or", "Tag tuna or cod"),
    ("Tag tuna/cod", "Tag tuna+cod", "+", "", "Tag tuna cod"),
    ("(a) Log.", "[a) Log.", "[", "See", "See a) Log."),
    ("Log (all) cod", "Log (some) cod", "some", "most", "Log (most) cod"),
  )
  var paragraph = Paragraph(draft)
  paragraph.submit(chile, version)
  paragraph.reword(chile, id_of(paragraph, was), new)
  expect paragraph.selection(chile) == wanted
}

test "new words keep the space that was before the option" {
  (draft, version, was, new, wanted) = each(
    ("Fines are $50.", "Fines are low.", " low", "$70", "Fines are $70."),
    ("Fish.\nLog it.", "Fish.\nTag it.", "\nTag", "Ban", "Fish.\nBan it."),
  )
  var paragraph = Paragraph(draft)
  paragraph.submit(chile, version)
  paragraph.reword(chile, id_of(paragraph, was), new)
  expect paragraph.selection(chile) == wanted
}

test "whatever begins a phrase takes the option's place, after the same kind of space" {
  space = each(" ", "  ", "\n", "\u{a0}")
  new = each("cod", "5 t", "$5", "€5", "≥ 5", "½", "§ 2", "(a)", "[a]", `"a"`, "'a'", "“a”", "«a»")

  // Japan may delete the first word, which moves the spaces that are shown.
  var paragraph = Paragraph("Tag{space}tuna daily.")
  paragraph.submit(chile, "Tag{each("{space}shark", "")} daily.")
  if each(true, false) { paragraph.submit(japan, "tuna daily.") }
  own = paragraph.brackets.last()?.options else panic("there's a bracket")
  paragraph.reword(chile, own[1].id, new)
  expect paragraph.selection(chile) == "Tag{space}{new} daily."
}

test "an option that had no space before it gets none from another delegation's" {
  var paragraph = Paragraph("Tag the vessel")
  paragraph.submit(chile, "Tag the vessel(s)")
  paragraph.submit(japan, "Tag the vessel daily")
  paragraph.reword(chile, id_of(paragraph, "(s)"), "(es)")
  expect paragraph.selection(chile) == "Tag the vessel(es)"
}

test "a mark that follows a word closely gets no space" {
  new = each(",", ";", ".", ")", "%", "?", "”", "/day")
  var paragraph = Paragraph("Keep 5 percent")
  paragraph.submit(chile, "Keep 5 tonnes")
  paragraph.reword(chile, id_of(paragraph, " tonnes"), new)
  expect paragraph.selection(chile) == "Keep 5{new}"
}

test "only its proposer can reword an option, within the limit on a version" {
  var paragraph = deadline()
  sixty = id_of(paragraph, " 60")
  expect paragraph.reword(each(japan, ghana), sixty, " 45") fails :not_proposer
  expect paragraph.reword(chile, sixty, "9".repeat(10_000)) fails :too_long
}

// The rest use private fields to make paragraphs as they were once saved.
test "a paragraph that was saved with the next word in its bracket can still be negotiated" {
  draft = "Vessels shall report. Logs are kept."
  saved = Edit { span: Span { from: 0, to: 26 }, words: "Logs" }
  var paragraph = Paragraph(draft)
  paragraph.set_version(chile, Version {
    delegation: chile,
    text: "Logs are kept.",
    edits: [saved],
  })

  agree_on(edit paragraph, "Logs")
  expect paragraph.submit(japan, draft) fails :changes_agreed
  paragraph.submit(japan, "Fish. Vessels shall report. Tag. Logs are kept.")
  paragraph.submit(japan, "Fish. Logs are sent.")
  expect printed(paragraph) == `[{Chile} | Fish. {Japan}] Logs are [kept {Chile} | sent {Japan}].`
  expect paragraph.selection(chile) == "Logs are kept."
}

test "an insertion that was saved inside a replacement is pooled when it's agreed" {
  var saved = Paragraph("Vessels shall discard sharks.")
  for delegation, verb in ["discard", "retain"] {
    text = "Vessels shall not {verb} sharks."
    saved.versions.push(Version {
      delegation,
      text,
      edits: compare.edits_between(saved.draft, text),
    })
  }

  fresh = brackets.combine(saved.draft, saved.versions)
  saved.brackets = continuity.carry_over([], fresh, [], edit saved.next_option_id)

  var agreed = copy saved
  agreed.agreements.push(Agreement { span: fresh[0].span, words: " not", accepted_by: both })
  expect agreed.up_to_date(japan)?.text == "Vessels shall not retain sharks."

  for words in ["not", "retain"] { agree_on(edit saved, words) }
  expect printed(saved) == "Vessels shall not retain sharks."
}

test "a version saved without `submitted_after` keeps a passage only with its agreed words" {
  var paragraph = deadline()
  paragraph.submit(ghana, paragraph.draft)
  paragraph.submit(japan, "Vessels shall report.")
  agree_on(edit paragraph, "60")
  has_them = each(false, true)
  if has_them { paragraph.submit(ghana, "Vessels shall report in 60 days.") }
  for edit version in paragraph.versions { version.submitted_after = none }
  expect supporters_of(paragraph, " in 30 days").has(ghana) == has_them
}
