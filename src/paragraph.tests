import ./compare
import ./paragraph_helpers {
  agree_on, both, chile, deadline, everyone, ghana, id_of, japan, open_id, printed, supporters_of,
  up_to_date_text,
}
import ./printing

// A paragraph that none of its methods would make, for tests of the store's rules.
pub fn forged(take paragraph: Paragraph, forge: fn(edit List<Bracket>)) -> Paragraph {
  forge(edit paragraph.brackets)
  paragraph
}

pub fn with_forged_version(take paragraph: Paragraph, forge: fn(edit Version)) -> Paragraph {
  forge(edit paragraph.versions[0])
  paragraph
}

test "a delegation supports its own wording, and any other that it endorses" {
  var paragraph = deadline()
  for delegation in [ghana, japan, japan] { paragraph.endorse(delegation, id_of(paragraph, " 60")) }
  expect supporters_of(paragraph, " 60") == [chile, japan, ghana]
  expect supporters_of(paragraph, " 30") == [japan]

  paragraph.withdraw(japan, id_of(paragraph, " 60"))
  expect supporters_of(paragraph, " 60") == [chile, ghana]
  expect supporters_of(paragraph, " 30") == [japan]
}

test "changing an option's words clears its endorsements, even if they're changed back" {
  var paragraph = deadline()
  first_id = id_of(paragraph, " 60")
  paragraph.endorse(ghana, first_id)
  paragraph.submit(chile, "Vessels shall report in 90 days.")
  expect supporters_of(paragraph, " 90") == [chile]
  paragraph.submit(chile, "Vessels shall report in 60 days.")
  expect supporters_of(paragraph, " 60") == [chile]
  expect paragraph.endorse(ghana, first_id) fails :no_such_option
}

test "a change elsewhere leaves endorsements alone" {
  var paragraph = deadline()
  paragraph.endorse(ghana, id_of(paragraph, " 60"))
  paragraph.submit(chile, "Ships may report in 60 days.")
  expect supporters_of(paragraph, " 60") == [chile, ghana]
}

test "when one of two proposers moves on, the endorsements stay with the earlier words" {
  var paragraph = deadline()
  paragraph.endorse(japan, id_of(paragraph, " 60"))
  paragraph.endorse(ghana, id_of(paragraph, " 60"))
  paragraph.submit(japan, "Vessels shall report in 60 days.")
  paragraph.submit(japan, "Vessels shall report in 45 days.")
  expect supporters_of(paragraph, " 60") == [chile, ghana]
  expect supporters_of(paragraph, " 45") == [japan]
}

test "changing the words inside a passage clears the endorsements for keeping it" {
  var paragraph = deadline()
  paragraph.submit(japan, "Vessels shall report.")
  paragraph.endorse(ghana, id_of(paragraph, " in 30 days"))
  paragraph.endorse(ghana, id_of(paragraph, ""))
  paragraph.submit(chile, "Vessels shall report in 90 days.")
  expect supporters_of(paragraph, " in 30 days") == [chile]
  expect supporters_of(paragraph, "") == [japan, ghana]
}

test "another delegation's version doesn't bring back wording that was withdrawn" {
  var paragraph = deadline()
  paragraph.withdraw(japan, id_of(paragraph, " 30"))
  paragraph.withdraw_version(chile)
  paragraph.submit(ghana, "Vessels shall report in 10 weeks.")
  expect supporters_of(paragraph, " 30 days").is_empty()
  expect paragraph.selection(japan) == "Vessels shall report in 30 days."

  paragraph.submit(japan, "Vessels shall report in 30 days.")
  expect supporters_of(paragraph, " 30 days") == [japan]
}

test "a withdrawal lasts when the option turns out to be in the delegation's own version" {
  var paragraph = Paragraph("a b c d e f g")
  paragraph.submit(chile, "a f g")
  paragraph.submit(japan, "a X c d g")  // Its deletion crosses Chile's, so it has a wide option.
  paragraph.submit(ghana, "a X c d e f g")
  paragraph.withdraw(japan, id_of(paragraph, " X"))
  paragraph.withdraw_version(chile)
  expect supporters_of(paragraph, " X") == [ghana]
}

test "rewording an option changes its proposer's version, and clears only its endorsements" {
  var paragraph = deadline()
  for words in [" 30", " 60"] { paragraph.endorse(ghana, id_of(paragraph, words)) }
  paragraph.reword(chile, id_of(paragraph, " 60"), each("forty five", " forty five"))
  expect paragraph.selection(chile) == "Vessels shall report in forty five days."
  expect supporters_of(paragraph, " forty five") == [chile]
  expect supporters_of(paragraph, " 30") == [japan, ghana]
}

test "rewording one option leaves the delegation's endorsement of another" {
  var paragraph = Paragraph("Vessels shall report in 30 days.")
  paragraph.submit(chile, "Vessels should report in 60 days.")
  paragraph.withdraw(chile, id_of(paragraph, " 60"))
  paragraph.endorse(chile, id_of(paragraph, " 60"))
  paragraph.reword(chile, id_of(paragraph, " should"), " may")
  expect supporters_of(paragraph, " 60") == [chile]
}

test "new words for a mark of punctuation don't run into the words beside it" {
  (draft, version, was, new, wanted) = each(
    ("Tag tuna and cod", "Tag tuna, and cod", ",", "daily", "Tag tuna daily and cod"),
    ("Tag tuna/cod", "Tag tuna+cod", "+", "or", "Tag tuna or cod"),
    ("Tag tuna/cod", "Tag tuna+cod", "+", "", "Tag tuna cod"),
    ("(a) Log.", "[a) Log.", "[", "See", "See a) Log."),
    ("Log (all) cod", "Log (some) cod", "some", "most", "Log (most) cod"),
  )
  var paragraph = Paragraph(draft)
  paragraph.submit(chile, version)
  paragraph.reword(chile, id_of(paragraph, was), new)
  expect paragraph.selection(chile) == wanted
}

test "new words keep the space that was before the option" {
  (draft, version, was, new, wanted) = each(
    ("Fines are $50.", "Fines are low.", " low", "$70", "Fines are $70."),
    ("Fish.\nLog it.", "Fish.\nTag it.", "\nTag", "Ban", "Fish.\nBan it."),
  )
  var paragraph = Paragraph(draft)
  paragraph.submit(chile, version)
  paragraph.reword(chile, id_of(paragraph, was), new)
  expect paragraph.selection(chile) == wanted
}

test "whatever begins a phrase takes the option's place, after the same kind of space" {
  space = each(" ", "  ", "\n", "\u{a0}")
  new = each("cod", "5 t", "$5", "€5", "≥ 5", "½", "§ 2", "(a)", "[a]", `"a"`, "'a'", "“a”", "«a»")

  // Japan may delete the first word, which moves the spaces that are shown.
  var paragraph = Paragraph("Tag{space}tuna daily.")
  paragraph.submit(chile, "Tag{each("{space}shark", "")} daily.")
  if each(true, false) { paragraph.submit(japan, "tuna daily.") }
  own = paragraph.brackets.last()?.options else panic("there's a bracket")
  paragraph.reword(chile, own[1].id, new)
  expect paragraph.selection(chile) == "Tag{space}{new} daily."
}

test "an option that had no space before it gets none from another delegation's" {
  var paragraph = Paragraph("Tag the vessel")
  paragraph.submit(chile, "Tag the vessel(s)")
  paragraph.submit(japan, "Tag the vessel daily")
  paragraph.reword(chile, id_of(paragraph, "(s)"), "(es)")
  expect paragraph.selection(chile) == "Tag the vessel(es)"
}

test "a mark that follows a word closely gets no space" {
  new = each(",", ";", ".", ")", "%", "?", "”", "/day")
  var paragraph = Paragraph("Keep 5 percent")
  paragraph.submit(chile, "Keep 5 tonnes")
  paragraph.reword(chile, id_of(paragraph, " tonnes"), new)
  expect paragraph.selection(chile) == "Keep 5{new}"
}

test "only its proposer can reword an option, within the limit on a version" {
  var paragraph = deadline()
  sixty = id_of(paragraph, " 60")
  expect paragraph.reword(each(japan, ghana), sixty, " 45") fails :not_proposer
  expect paragraph.reword(chile, sixty, "9".repeat(10_000)) fails :too_long
}

test "a bracket closes only once every participant accepts the same option" {
  var paragraph = deadline()
  (thirty, sixty) = (id_of(paragraph, " 30"), id_of(paragraph, " 60"))
  paragraph.endorse(japan, sixty)
  expect paragraph.close(sixty, everyone) fails :no_consensus  // Ghana is silent.
  paragraph.endorse(ghana, thirty)
  expect paragraph.close(each(thirty, sixty), everyone) fails :no_consensus
  expect paragraph.close(sixty, []) fails :no_consensus

  paragraph.endorse(ghana, sixty)
  paragraph.close(sixty, everyone)
  expect printing.print(paragraph, none) == "Vessels shall report in 60 days."
  expect paragraph.selection(japan) == "Vessels shall report in 30 days."
  expect paragraph.withdraw(japan, sixty) fails :already_closed
  expect paragraph.close(thirty, everyone) fails :already_closed
}

test "an agreement outlasts the version that proposed it" {
  var paragraph = deadline()
  agree_on(edit paragraph, "60", everyone)
  paragraph.withdraw_version(chile)
  expect printing.print(paragraph, none) == "Vessels shall report in 60 days."
}

test "a passage can be kept once the brackets inside it have closed" {
  var paragraph = deadline()
  paragraph.submit(ghana, "Vessels shall report.")
  expect agree_on(edit paragraph, "in 30 days", everyone) fails :open_inside
  agree_on(edit paragraph, "60", everyone)
  expect printing.print(paragraph, none) == "Vessels shall report [in 60 days | ]."

  paragraph.close(id_of(paragraph, " in 30 days"), everyone)
  expect printing.print(paragraph, none) == "Vessels shall report in 60 days."
  expect paragraph.selection(chile) == "Vessels shall report in 60 days."
}

test "a passage can be deleted whatever is inside it" {
  var paragraph = deadline()
  paragraph.submit(ghana, "Vessels shall report.")
  if each(true, false) { agree_on(edit paragraph, "60", everyone) }
  agree_on(edit paragraph, "", everyone)
  expect printing.print(paragraph, none) == "Vessels shall report."
  expect paragraph.brackets.size == 1
}

type Comeback = nothing | reword | endorse | submit

test "a delegation that missed a closing inside a passage has to act before it keeps the passage" {
  var paragraph = Paragraph("Ships report. Logs are kept 2 full years.")
  paragraph.submit(ghana, paragraph.draft)
  paragraph.submit(chile, "Boats report. Logs are kept {each("5 full", "2", "over 2 full")} years.")
  paragraph.submit(japan, "Ships report.")
  (sentence, inner) =
    (paragraph.brackets[1].options[0].id, paragraph.brackets[2].options[each(0, 1)].id)

  took_part = each(false, true)
  participants = if took_part { everyone } else { both }
  for delegation in participants { paragraph.endorse(delegation, inner) }
  if each(true, false) {
    paragraph.close(inner, participants)
  } else {
    paragraph.close_together([inner], participants)
  }

  comeback = each(Comeback.all)
  match comeback {
    :nothing => {}
    :reword => paragraph.reword(ghana, open_id(paragraph, "Ships"), "Crews")
    :endorse => paragraph.endorse(ghana, sentence)
    :submit => {
      text = up_to_date_text(paragraph, ghana)
      paragraph.submit(ghana, text.replace("report", each("report", "notify")))
      if each(false, true) {
        paragraph.reword(ghana, open_id(paragraph, "Ships"), "Crews")
      }
    }
  }

  paragraph.endorse(japan, sentence)
  if took_part or comeback is :endorse | :submit {
    expect paragraph.close(sentence, everyone) succeeds
  } else {
    expect paragraph.close(sentence, everyone) fails :no_consensus
  }
}

// The rest use private fields to make paragraphs as they were once saved.
test "a paragraph that was saved with the next word in its bracket can still be negotiated" {
  draft = "Vessels shall report. Logs are kept."
  saved = Edit { span: Span { from: 0, to: 26 }, words: "Logs" }
  var paragraph = Paragraph(draft)
  paragraph.set_version(chile, Version {
    delegation: chile,
    text: "Logs are kept.",
    edits: [saved],
  })

  agree_on(edit paragraph, "Logs")
  expect paragraph.submit(japan, draft) fails :changes_agreed
  paragraph.submit(japan, "Fish. Vessels shall report. Tag. Logs are kept.")
  paragraph.submit(japan, "Fish. Logs are sent.")
  expect printed(paragraph) == `[{Chile} | Fish. {Japan}] Logs are [kept {Chile} | sent {Japan}].`
  expect paragraph.selection(chile) == "Logs are kept."
}

test "an insertion that an older build left in a replacement is pooled when it's agreed" {
  var saved = Paragraph("Vessels shall discard sharks.")
  for delegation, verb in ["discard", "retain"] {
    text = "Vessels shall not {verb} sharks."
    saved.versions.push(Version {
      delegation,
      text,
      edits: compare.edits_between(saved.draft, text),
    })
  }

  fresh = brackets.combine(saved.draft, saved.versions)
  saved.brackets = continuity.carry_over([], fresh, [], edit saved.next_option_id)

  var agreed = copy saved
  agreed.agreements.push(Agreement { span: fresh[0].span, words: " not", accepted_by: both })
  expect agreed.up_to_date(japan)?.text == "Vessels shall not retain sharks."

  for words in ["not", "retain"] { agree_on(edit saved, words) }
  expect printed(saved) == "Vessels shall not retain sharks."
}

test "a version that an older build saved keeps a passage only if it has what was agreed in it" {
  var paragraph = deadline()
  paragraph.submit(ghana, paragraph.draft)
  paragraph.submit(japan, "Vessels shall report.")
  agree_on(edit paragraph, "60")
  has_them = each(false, true)
  if has_them { paragraph.submit(ghana, "Vessels shall report in 60 days.") }
  for edit version in paragraph.versions { version.submitted_after = none }
  expect supporters_of(paragraph, " in 30 days").has(ghana) == has_them
}
