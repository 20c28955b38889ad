import ./compare
import ./paragraph_helpers {
  after_both, after_logs, agree_on, agree_on_id, both, chile, deadline, everyone, ghana, id_of,
  japan, open_id, printed, supporters_of, up_to_date_text,
}
import ./printing

// A paragraph that none of its methods would make, for tests of the store's rules.
pub fn forged(take paragraph: Paragraph, forge: fn(edit List<Bracket>)) -> Paragraph {
  forge(edit paragraph.brackets)
  paragraph
}

pub fn with_forged_version(take paragraph: Paragraph, forge: fn(edit Version)) -> Paragraph {
  forge(edit paragraph.versions[0])
  paragraph
}

test "a delegation supports its own wording, and any other that it endorses" {
  var paragraph = deadline()
  for delegation in [ghana, japan, japan] { paragraph.endorse(delegation, id_of(paragraph, " 60")) }
  expect supporters_of(paragraph, " 60") == [chile, japan, ghana]
  expect supporters_of(paragraph, " 30") == [japan]

  paragraph.withdraw(japan, id_of(paragraph, " 60"))
  expect supporters_of(paragraph, " 60") == [chile, ghana]
  expect supporters_of(paragraph, " 30") == [japan]
}

test "changing an option's words clears its endorsements, even if they're changed back" {
  var paragraph = deadline()
  first_id = id_of(paragraph, " 60")
  paragraph.endorse(ghana, first_id)
  paragraph.submit(chile, "Vessels shall report in 90 days.")
  expect supporters_of(paragraph, " 90") == [chile]
  paragraph.submit(chile, "Vessels shall report in 60 days.")
  expect supporters_of(paragraph, " 60") == [chile]
  expect paragraph.endorse(ghana, first_id) fails :no_such_option
}

test "a change elsewhere leaves endorsements alone" {
  var paragraph = deadline()
  paragraph.endorse(ghana, id_of(paragraph, " 60"))
  paragraph.submit(chile, "Ships may report in 60 days.")
  expect supporters_of(paragraph, " 60") == [chile, ghana]
}

test "when one of two proposers moves on, the endorsements stay with the earlier words" {
  var paragraph = deadline()
  paragraph.endorse(japan, id_of(paragraph, " 60"))
  paragraph.endorse(ghana, id_of(paragraph, " 60"))
  paragraph.submit(japan, "Vessels shall report in 60 days.")
  paragraph.submit(japan, "Vessels shall report in 45 days.")
  expect supporters_of(paragraph, " 60") == [chile, ghana]
  expect supporters_of(paragraph, " 45") == [japan]
}

test "changing the words inside a passage clears the endorsements for keeping it" {
  var paragraph = deadline()
  paragraph.submit(japan, "Vessels shall report.")
  paragraph.endorse(ghana, id_of(paragraph, " in 30 days"))
  paragraph.endorse(ghana, id_of(paragraph, ""))
  paragraph.submit(chile, "Vessels shall report in 90 days.")
  expect supporters_of(paragraph, " in 30 days") == [chile]
  expect supporters_of(paragraph, "") == [japan, ghana]
}

test "another delegation's version doesn't bring back wording that was withdrawn" {
  var paragraph = deadline()
  paragraph.withdraw(japan, id_of(paragraph, " 30"))
  paragraph.withdraw_version(chile)
  paragraph.submit(ghana, "Vessels shall report in 10 weeks.")
  expect supporters_of(paragraph, " 30 days").is_empty()
  expect paragraph.selection(japan) == "Vessels shall report in 30 days."

  paragraph.submit(japan, "Vessels shall report in 30 days.")
  expect supporters_of(paragraph, " 30 days") == [japan]
}

test "a withdrawal lasts when the option turns out to be in the delegation's own version" {
  var paragraph = Paragraph("a b c d e f g")
  paragraph.submit(chile, "a f g")
  paragraph.submit(japan, "a X c d g")  // Its deletion crosses Chile's, so it has a wide option.
  paragraph.submit(ghana, "a X c d e f g")
  paragraph.withdraw(japan, id_of(paragraph, " X"))
  paragraph.withdraw_version(chile)
  expect supporters_of(paragraph, " X") == [ghana]
}

test "rewording an option changes its proposer's version, and clears only its endorsements" {
  var paragraph = deadline()
  for words in [" 30", " 60"] { paragraph.endorse(ghana, id_of(paragraph, words)) }
  paragraph.reword(chile, id_of(paragraph, " 60"), each("forty five", " forty five"))
  expect paragraph.selection(chile) == "Vessels shall report in forty five days."
  expect supporters_of(paragraph, " forty five") == [chile]
  expect supporters_of(paragraph, " 30") == [japan, ghana]
}

test "rewording one option leaves the delegation's endorsement of another" {
  var paragraph = Paragraph("Vessels shall report in 30 days.")
  paragraph.submit(chile, "Vessels should report in 60 days.")
  paragraph.withdraw(chile, id_of(paragraph, " 60"))
  paragraph.endorse(chile, id_of(paragraph, " 60"))
  paragraph.reword(chile, id_of(paragraph, " should"), " may")
  expect supporters_of(paragraph, " 60") == [chile]
}

test "new words for a mark of punctuation don't run into the words beside it" {
  (draft, version, was, new, wanted) = each(
    ("Tag tuna and cod", "Tag tuna, and cod", ",", "daily", "Tag tuna daily and cod"),
    ("Tag tuna/cod", "Tag tuna+cod", "+", "or", "Tag tuna or cod"),
    ("Tag tuna/cod", "Tag tuna+cod", "+", "", "Tag tuna cod"),
    ("(a) Log.", "[a) Log.", "[", "See", "See a) Log."),
    ("Log (all) cod", "Log (some) cod", "some", "most", "Log (most) cod"),
  )
  var paragraph = Paragraph(draft)
  paragraph.submit(chile, version)
  paragraph.reword(chile, id_of(paragraph, was), new)
  expect paragraph.selection(chile) == wanted
}

test "new words keep the space that was before the option" {
  (draft, version, was, new, wanted) = each(
    ("Fines are $50.", "Fines are low.", " low", "$70", "Fines are $70."),
    ("Fish.\nLog it.", "Fish.\nTag it.", "\nTag", "Ban", "Fish.\nBan it."),
  )
  var paragraph = Paragraph(draft)
  paragraph.submit(chile, version)
  paragraph.reword(chile, id_of(paragraph, was), new)
  expect paragraph.selection(chile) == wanted
}

test "whatever begins a phrase takes the option's place, after the same kind of space" {
  space = each(" ", "  ", "\n", "\u{a0}")
  new = each("cod", "5 t", "$5", "€5", "≥ 5", "½", "§ 2", "(a)", "[a]", `"a"`, "'a'", "“a”", "«a»")

  // Japan may delete the first word, which moves the spaces that are shown.
  var paragraph = Paragraph("Tag{space}tuna daily.")
  paragraph.submit(chile, "Tag{each("{space}shark", "")} daily.")
  if each(true, false) { paragraph.submit(japan, "tuna daily.") }
  own = paragraph.brackets.last()?.options else panic("there's a bracket")
  paragraph.reword(chile, own[1].id, new)
  expect paragraph.selection(chile) == "Tag{space}{new} daily."
}

test "an option that had no space before it gets none from another delegation's" {
  var paragraph = Paragraph("Tag the vessel")
  paragraph.submit(chile, "Tag the vessel(s)")
  paragraph.submit(japan, "Tag the vessel daily")
  paragraph.reword(chile, id_of(paragraph, "(s)"), "(es)")
  expect paragraph.selection(chile) == "Tag the vessel(es)"
}

test "a mark that follows a word closely gets no space" {
  new = each(",", ";", ".", ")", "%", "?", "”", "/day")
  var paragraph = Paragraph("Keep 5 percent")
  paragraph.submit(chile, "Keep 5 tonnes")
  paragraph.reword(chile, id_of(paragraph, " tonnes"), new)
  expect paragraph.selection(chile) == "Keep 5{new}"
}

test "only its proposer can reword an option, within the limit on a version" {
  var paragraph = deadline()
  sixty = id_of(paragraph, " 60")
  expect paragraph.reword(each(japan, ghana), sixty, " 45") fails :not_proposer
  expect paragraph.reword(chile, sixty, "9".repeat(10_000)) fails :too_long
}

test "a bracket closes only once every participant accepts the same option" {
  var paragraph = deadline()
  (thirty, sixty) = (id_of(paragraph, " 30"), id_of(paragraph, " 60"))
  paragraph.endorse(japan, sixty)
  expect paragraph.close(sixty, everyone) fails :no_consensus  // Ghana is silent.
  paragraph.endorse(ghana, thirty)
  expect paragraph.close(each(thirty, sixty), everyone) fails :no_consensus
  expect paragraph.close(sixty, []) fails :no_consensus

  paragraph.endorse(ghana, sixty)
  paragraph.close(sixty, everyone)
  expect printing.print(paragraph, none) == "Vessels shall report in 60 days."
  expect paragraph.selection(japan) == "Vessels shall report in 30 days."
  expect paragraph.withdraw(japan, sixty) fails :already_closed
  expect paragraph.close(thirty, everyone) fails :already_closed
}

test "an agreement outlasts the version that proposed it" {
  var paragraph = deadline()
  agree_on(edit paragraph, "60", everyone)
  paragraph.withdraw_version(chile)
  expect printing.print(paragraph, none) == "Vessels shall report in 60 days."
}

test "a passage can be kept once the brackets inside it have closed" {
  var paragraph = deadline()
  paragraph.submit(ghana, "Vessels shall report.")
  expect agree_on(edit paragraph, "in 30 days", everyone) fails :open_inside
  agree_on(edit paragraph, "60", everyone)
  expect printing.print(paragraph, none) == "Vessels shall report [in 60 days | ]."

  paragraph.close(id_of(paragraph, " in 30 days"), everyone)
  expect printing.print(paragraph, none) == "Vessels shall report in 60 days."
  expect paragraph.selection(chile) == "Vessels shall report in 60 days."
}

test "a passage can be deleted whatever is inside it" {
  var paragraph = deadline()
  paragraph.submit(ghana, "Vessels shall report.")
  if each(true, false) { agree_on(edit paragraph, "60", everyone) }
  agree_on(edit paragraph, "", everyone)
  expect printing.print(paragraph, none) == "Vessels shall report."
  expect paragraph.brackets.size == 1
}

test "a later version keeps the agreed words, and may change those next to them" {
  var paragraph = deadline()
  agree_on(edit paragraph, "60", everyone)
  stale = each("Ships shall report in 30 days.", "Vessels shall report in 2 months.", "")
  expect paragraph.submit(japan, stale) fails :changes_agreed

  paragraph.submit(japan, "Vessels shall report within 60 working days.")
  expect printing.print(paragraph, none)
    == "Vessels shall report [in | within] 60 [ | working] days."
  expect paragraph.selection(japan) == "Vessels shall report within 60 working days."
}

test "an insertion next to words that were struck out can be submitted again" {
  var paragraph = Paragraph("Fish. Rest. Log.")
  paragraph.submit(chile, "Fish. Log.")
  paragraph.submit(japan, each("Fish. Tag. Rest. Log.", "Fish. Rest. Tag. Log."))
  paragraph.endorse(ghana, id_of(paragraph, " Tag."))
  deletion = paragraph.brackets.first_where(it => not it.span.is_empty()) else panic("no deletion")
  agree_on_id(edit paragraph, deletion.options[1].id, everyone)

  paragraph.submit(japan, "Fish. Tag. Log.")
  expect supporters_of(paragraph, " Tag.") == [japan, ghana]
}

test "a passage that's still in brackets can be deleted along with what was agreed in it" {
  var paragraph = deadline()
  paragraph.submit(ghana, "Vessels shall report.")
  agree_on(edit paragraph, "60", everyone)
  paragraph.endorse(japan, id_of(paragraph, ""))
  paragraph.submit(ghana, "Ships shall report.")
  expect printing.print(paragraph, none) == "[Vessels | Ships] shall report [in 60 days | ]."
  expect supporters_of(paragraph, "") == [japan, ghana]
}

test "an insertion isn't mistaken for a change to agreed words that begin as it does" {
  var paragraph = Paragraph("Notify someone first.")
  paragraph.submit(chile, "Notify the port first.")
  agree_on(edit paragraph, "the port", everyone)
  paragraph.submit(japan, "Notify the flag State and the port first.")
  expect printing.print(paragraph, none) == "Notify [ | the flag State and] the port first."
}

test "a sentence can be added after an agreed one, and another between the two" {
  var paragraph = after_logs("Logs are kept.")
  paragraph.submit(japan, "Vessels shall report. Logs are kept. Fines apply.")
  expect printed(paragraph)
    == `Vessels shall report. Logs are kept. [{Chile} | Fines apply. {Japan}]`
  expect paragraph.close(open_id(paragraph, each("", "Fines apply.")), both) fails :no_consensus

  agree_on(edit paragraph, "Fines apply.")
  paragraph.submit(chile, "Vessels shall report. Logs are kept. Ports inspect. Fines apply.")
  expect printed(paragraph)
    == `Vessels shall report. Logs are kept. [{Japan} | Ports inspect. {Chile}] Fines apply.`
}

test "sentences before and after an agreed one get a bracket each" {
  var paragraph = after_logs("Logs are kept.")
  paragraph.submit(japan, "Vessels shall report. Fines apply. Logs are kept.")
  paragraph.submit(chile, "Vessels shall report. Logs are kept. Ports inspect.")
  expect printed(paragraph)
    == `Vessels shall report. [{Chile} | Fines apply. {Japan}] Logs are kept. `
      + `[{Japan} | Ports inspect. {Chile}]`
}

test "an agreed sentence can't be changed or dropped along with adding one" {
  var paragraph = after_logs("Logs are kept.")
  text = "Vessels shall report.{each(" Logs are not kept.", "")} Fines apply."
  expect paragraph.submit(japan, text) fails :changes_agreed
  expect printed(paragraph) == "Vessels shall report. Logs are kept."
}

test "an item that's added to an agreed list is pooled, and needs everyone's support" {
  var paragraph = Paragraph("This applies to bigeye and skipjack.")
  paragraph.submit(chile, "This applies to bigeye, yellowfin and skipjack.")
  agree_on(edit paragraph, ", yellowfin", everyone)
  longer = "This applies to bigeye, yellowfin, albacore and skipjack."
  for delegation in [japan, ghana] { paragraph.submit(delegation, longer) }
  expect printed(paragraph)
    == `This applies to bigeye, yellowfin[{Chile} | , albacore {Japan, Ghana}] and skipjack.`

  albacore = open_id(paragraph, ", albacore")
  expect paragraph.close(albacore, everyone) fails :no_consensus
  paragraph.endorse(chile, albacore)
  paragraph.close(albacore, everyone)
  expect printed(paragraph) == longer
}

test "words that repeat agreed ones can be added on both sides of them at once" {
  var paragraph = after_logs("Logs are kept.")
  paragraph.submit(
    japan,
    "Vessels shall report. Logs are signed, and copies are sent. Logs are kept. Copies are kept.",
  )
  expect printed(paragraph)
    == `Vessels shall report. [{Chile} | Logs are signed, and copies are sent. {Japan}] `
      + `Logs are kept. [{Chile} | Copies are kept. {Japan}]`
}

test "a sentence that begins as an agreed one does can be replaced" {
  var paragraph = Paragraph("Fish. Logs are sent.")
  paragraph.submit(chile, "Fish. Logs are sent. Logs are kept.")
  agree_on(edit paragraph, "Logs are kept.")
  paragraph.submit(japan, "Fish. Tag it; Logs are kept.")
  expect printing.print(paragraph, none) == "Fish. [Logs are sent. | Tag it;] Logs are kept."
}

test "agreed words that are changed aren't mistaken for the same words further on" {
  var paragraph = Paragraph("Vessels may report. Ports shall inspect.")
  paragraph.submit(chile, "Vessels shall report. Ports shall inspect.")
  agree_on(edit paragraph, "shall")
  expect paragraph.submit(japan, "Vessels must report. Ports shall inspect.") fails :changes_agreed
}

test "a copy of agreed words goes where it first ends a sentence, or else after them" {
  var sentence = after_logs("Logs are kept.")
  sentence.submit(japan, "Vessels shall report. Logs are kept. Logs are kept.")
  expect printing.print(sentence, none)
    == "Vessels shall report. [ | Logs are kept.] Logs are kept."

  var word = Paragraph("Fines are high.")
  word.submit(chile, "Fines are very high.")
  agree_on(edit word, "very")
  word.submit(japan, "Fines are very very high.")
  expect printing.print(word, none) == "Fines are very [ | very] high."
}

test "words can be added after an agreed insertion that ends in a space" {
  (space, end) = (each(" ", "\n"), each("", "\n"))
  var paragraph = Paragraph("Fish.")
  paragraph.submit(chile, "Fish. Log.{space}")
  agree_on(edit paragraph, "Log.")
  paragraph.submit(japan, "Fish. Log.{space}Tag.{end}")
  agree_on(edit paragraph, "Tag.")
  expect printed(paragraph) == "Fish. Log.{space}Tag.{end}"
}

test "the last word can be changed once the space after it has been struck out" {
  var paragraph = Paragraph("Log the catch\n")
  paragraph.submit(chile, "Log the catch")
  agree_on_id(edit paragraph, id_of(paragraph, ""), everyone)
  paragraph.submit(japan, "Log the haul")
  expect printed(paragraph) == `Log the [catch {Chile} | haul {Japan}]`
}

test "a delegation that gives up deleting a passage is bound by what was agreed in it" {
  var paragraph = Paragraph("Fish. Tag bigeye and skipjack.")
  paragraph.submit(japan, "Fish.")
  paragraph.submit(chile, "Fish. Tag bigeye, yellowfin and skipjack.")
  agree_on(edit paragraph, ", yellowfin")
  expect paragraph.submit(japan, "Fish. Tag bigeye, cod and skipjack.") fails :changes_agreed
  paragraph.submit(japan, "Fish. Tag bigeye, yellowfin, albacore and skipjack.")
  expect printing.print(paragraph, none)
    == "Fish. Tag bigeye, yellowfin[ | , albacore] and skipjack."
}

const two_sentences = "Vessels shall report. Logs are kept."

test "deleting the first sentence brackets just that, and the next word can be changed apart" {
  var paragraph = Paragraph(two_sentences)
  paragraph.submit(chile, "Logs are kept.")
  expect printed(paragraph) == `[Vessels shall report. | {Chile}] Logs are kept.`
  paragraph.submit(japan, "Vessels should report. Records are kept.")
  expect printed(paragraph)
    == `[Vessels [shall | should {Japan}] report. {Japan} | {Chile}] `
      + `[Logs {Chile} | Records {Japan}] are kept.`

  for words in ["", "Records"] { agree_on(edit paragraph, words) }
  expect printed(paragraph) == "Records are kept."
  expect paragraph.selection(chile) == "Logs are kept."
  expect paragraph.selection(japan) == "Vessels should report. Records are kept."
}

test "once the first sentence is struck out, the next word can change, but it can't come back" {
  var paragraph = Paragraph(two_sentences)
  paragraph.submit(chile, "Logs are kept.")
  agree_on(edit paragraph, "")
  expect printed(paragraph) == "Logs are kept."
  stale = each(two_sentences, "Vessels shall report. Records are kept.")
  expect paragraph.submit(japan, stale) fails :changes_agreed
  paragraph.submit(japan, "Records are kept.")
  expect printed(paragraph) == `[Logs {Chile} | Records {Japan}] are kept.`
}

test "a new opening sentence can go before a first word that has been agreed" {
  var paragraph = Paragraph("Vessels shall report.")
  paragraph.submit(chile, "Ships shall report.")
  agree_on(edit paragraph, "Ships")
  paragraph.submit(japan, "This applies from 2028. Ships shall report.")
  expect printed(paragraph) == `[{Chile} | This applies from 2028. {Japan}] Ships shall report.`
  agree_on(edit paragraph, "This applies from 2028.")
  expect printed(paragraph) == "This applies from 2028. Ships shall report."
}

test "words can be added on each side of an agreed opening, and the next word changed" {
  var paragraph = Paragraph("Vessels report.")
  paragraph.submit(chile, "Large Vessels report.")
  agree_on(edit paragraph, "Large")
  (text, added) = each(
    ("Note:\nLarge Vessels report.", "Note:"),
    ("Large old Vessels report.", "old"),
    ("Large, old Vessels report.", ", old"),
    ("Large, old ships report.", ", old ships"),
    ("Large ships report.", "ships"),
    ("Large report.", ""),
  )
  paragraph.submit(japan, text)
  expect paragraph.brackets.size == 2
  agree_on(edit paragraph, added)
  expect printed(paragraph) == text
  expect paragraph.selection(japan) == text
}

test "an opening keeps its endorsements, and one space, when the first sentence is struck out" {
  var paragraph = Paragraph(two_sentences)
  paragraph.submit(chile, "Logs are kept.")
  paragraph.submit(japan, "Fish. {two_sentences}")
  paragraph.reword(japan, open_id(paragraph, "Fish."), each("Tag it", " Tag it", "Tag it "))
  paragraph.endorse(ghana, open_id(paragraph, "Tag it"))
  deletion = paragraph.brackets[1].options[1].id
  paragraph.endorse(japan, deletion)
  paragraph.close(deletion, both)
  paragraph.submit(japan, "Tag it Logs are kept.")
  expect printed(paragraph) == `[{Chile} | Tag it {Japan, Ghana}] Logs are kept.`
  agree_on(edit paragraph, "Tag it")
  expect printed(paragraph) == "Tag it Logs are kept."
}

test "deletions that cross after an agreed opening are ordered by their words" {
  var paragraph = Paragraph("Tag tuna at sea")
  paragraph.submit(chile, "Now Tag tuna at sea")
  agree_on(edit paragraph, "Now")
  paragraph.submit(chile, "Now at sea")
  paragraph.submit(japan, "Now Tag sea")
  expect printed(paragraph) == `Now [Tag tuna at | Tag {Japan} | at {Chile}] sea`
}

test "an opening that begins with a space keeps it when the first word has been struck out" {
  var paragraph = Paragraph("(a) Log.")
  paragraph.submit(chile, "a) Log.")
  agree_on(edit paragraph, "")
  paragraph.submit(chile, "Tag. a) Log.")
  paragraph.submit(japan, "\nTag.a) Log.")
  expect paragraph.selection(japan) == "\nTag.a) Log."
}

test "a deletion from the start may end inside words that were agreed in an open passage" {
  var paragraph = Paragraph("Tag tuna at sea")
  paragraph.submit(chile, "at sea")
  paragraph.submit(japan, "Tag all cod at sea")
  agree_on(edit paragraph, "all cod")
  paragraph.submit(japan, "cod at sea")
  expect printed(paragraph) == `[Tag all cod | {Chile} | cod {Japan}] at sea`
}

test "an insertion keeps its endorsements when the whole draft has been struck out" {
  var paragraph = Paragraph("Fish.")
  text = each("Fish. Log it", "Log it Fish.")
  paragraph.submit(chile, "")
  paragraph.submit(japan, text)
  paragraph.endorse(ghana, open_id(paragraph, "Log it"))
  deletion = paragraph.brackets.first_where(it => not it.span.is_empty()) else panic("no deletion")
  paragraph.endorse(japan, deletion.options[1].id)
  paragraph.close(deletion.options[1].id, both)
  paragraph.submit(japan, "Log it")
  expect printed(paragraph) == `[{Chile} | Log it {Japan, Ghana}]`
}

test "a version that leaves a space at the start is pooled, and reproduced with that space" {
  var paragraph = Paragraph(two_sentences)
  paragraph.submit(chile, "Logs are kept.")
  paragraph.submit(japan, " Logs are kept.")
  expect printed(paragraph) == `[Vessels shall report. | {Chile, Japan}] Logs are kept.`
  agree_on(edit paragraph, "")
  expect printed(paragraph) == "Logs are kept."
  expect paragraph.selection(japan) == " Logs are kept."
}

test "a paragraph that was saved with the next word in its bracket can still be negotiated" {
  saved = Edit { span: Span { from: 0, to: 26 }, words: "Logs" }
  var paragraph = Paragraph(two_sentences)
  paragraph.set_version(chile, Version {
    delegation: chile,
    text: "Logs are kept.",
    edits: [saved],
  })

  agree_on(edit paragraph, "Logs")
  expect paragraph.submit(japan, two_sentences) fails :changes_agreed
  paragraph.submit(japan, "Fish. Vessels shall report. Tag. Logs are kept.")
  paragraph.submit(japan, "Fish. Logs are sent.")
  expect printed(paragraph) == `[{Chile} | Fish. {Japan}] Logs are [kept {Chile} | sent {Japan}].`
  expect paragraph.selection(chile) == "Logs are kept."
}

fn sharks() -> Paragraph {
  after_both(
    "Vessels shall discard sharks.",
    "Vessels shall not discard sharks.",
    "Vessels shall not retain sharks.",
  )
}

test "an insertion that begins another delegation's replacement is proposed by both" {
  var paragraph = sharks()
  expect printed(paragraph)
    == `Vessels shall [ | not {Chile, Japan}] [discard {Chile} | retain {Japan}] sharks.`
  paragraph.close(open_id(paragraph, "not"), both)
  expect paragraph.up_to_date(japan)?.text == "Vessels shall not retain sharks."
  agree_on(edit paragraph, "retain")
  expect printed(paragraph) == "Vessels shall not retain sharks."
}

test "an insertion that ends another delegation's replacement is proposed by both" {
  paragraph = after_both(
    "Vessels may discard sharks.",
    "Vessels may not discard sharks.",
    "Vessels shall not discard sharks.",
  )
  expect printed(paragraph)
    == `Vessels [may {Chile} | shall {Japan}] [ | not {Chile, Japan}] discard sharks.`
}

test "a new sentence that begins another delegation's replacement is proposed by both" {
  paragraph = after_both(
    "Vessels shall report. Fines apply.",
    "Vessels shall report. Logs are kept. Fines apply.",
    "Vessels shall report. Logs are kept. Penalties apply.",
  )
  expect printed(paragraph)
    == `Vessels shall report. [ | Logs are kept. {Chile, Japan}] `
      + `[Fines {Chile} | Penalties {Japan}] apply.`
}

test "a pooled insertion and the rest of the replacement close apart, in either order" {
  var paragraph = sharks()
  choices = [each("not", ""), each("discard", "retain")]
  for at in each([0, 1], [1, 0]) { agree_on(edit paragraph, choices[at]) }
  text = "Vessels shall {choices.join(" ").trim()} sharks."
  expect printed(paragraph) == text
  expect paragraph.up_to_date(japan)?.text == text
  expect paragraph.selection(japan) == "Vessels shall not retain sharks."
}

test "a pooled insertion and the rest keep their endorsements when its first proposer goes" {
  var paragraph = sharks()
  for words in ["not", "retain"] { paragraph.endorse(ghana, open_id(paragraph, words)) }
  paragraph.withdraw_version(chile)
  paragraph.submit(japan, "{each("Vessels", "Ships")} shall not retain sharks.")
  for words in [" not", " retain"] { expect supporters_of(paragraph, words) == [japan, ghana] }
}

test "a withdrawal from a replacement goes for an insertion that's cut off it later" {
  var paragraph = Paragraph("Vessels shall discard sharks.")
  paragraph.submit(japan, "Vessels shall not retain sharks.")
  paragraph.withdraw(japan, open_id(paragraph, "not retain"))
  paragraph.submit(chile, "Vessels shall not discard sharks.")
  expect printed(paragraph) == `Vessels shall [ | not {Chile}] [discard {Chile}] sharks.`

  var pooled = sharks()
  pooled.withdraw(japan, open_id(pooled, "retain"))
  expect supporters_of(pooled, " not") == both
}

test "a rewording is pooled with an insertion, and each of the pieces can be reworded" {
  var paragraph = sharks()
  paragraph.submit(japan, "Vessels shall keep sharks.")
  paragraph.reword(japan, open_id(paragraph, "keep"), "not keep")
  expect supporters_of(paragraph, " not") == both
  paragraph.reword(japan, open_id(paragraph, "keep"), "land")
  paragraph.reword(japan, open_id(paragraph, "not"), "never")
  expect paragraph.selection(japan) == "Vessels shall never land sharks."
}

test "a replacement shares the longest insertion at each of its edges, in any order" {
  var paragraph = Paragraph("Ships shall discard cod.")
  var left: List<Text> = ["not discard", "not ever discard live", "not ever retain live"]
  while not left.is_empty() {
    by = left.size - 1
    paragraph.submit(by, "Ships shall {left.remove(each(0..left.size))} cod.")
  }

  expect printing.print(paragraph, none)
    == "Ships shall [ | not | not ever] [discard | retain] [ | live] cod."
}

test "only a whole insertion is pooled, as whole words, and at the edge that touches it" {
  (inserted, replacement) = each(
    ("not ever", "not retain"),
    ("not", "notify"),
    ("not", "not-retain"),
    ("not", "retain not"),
    ("not", "Not retain"),
  )
  paragraph = after_both(
    "Ships shall discard cod.",
    "Ships shall {inserted} discard cod.",
    "Ships shall {replacement} cod.",
  )
  expect printing.print(paragraph, none)
    == "Ships shall [ | {inserted}] [discard | {replacement}] cod."
}

test "a later replacement isn't pooled with an insertion that has closed" {
  var paragraph = Paragraph("Fines are high.")
  paragraph.submit(chile, "Fines are very high.")
  agreed = each(" very", "")
  agree_on(edit paragraph, agreed.trim())
  paragraph.submit(japan, "Fines are{agreed} very low.")
  expect printing.print(paragraph, none) == "Fines are{agreed} [high | very low]."
}

test "an insertion isn't pooled with a replacement on the other side of agreed words" {
  var paragraph = Paragraph("Ships shall discard cod.")
  paragraph.submit(japan, "Ships shall not retain cod.")
  paragraph.submit(chile, "Ships shall now discard cod.")
  agree_on(edit paragraph, "now")
  paragraph.submit(chile, "Ships shall not now discard cod.")
  expect printing.print(paragraph, none) == "Ships shall [ | not] now [discard | not retain] cod."
}

test "an insertion that an older build left in a replacement is pooled when it's agreed" {
  var saved = Paragraph("Vessels shall discard sharks.")
  for delegation, verb in ["discard", "retain"] {
    text = "Vessels shall not {verb} sharks."
    saved.versions.push(Version {
      delegation,
      text,
      edits: compare.edits_between(saved.draft, text),
    })
  }

  fresh = brackets.combine(saved.draft, saved.versions)
  saved.brackets = continuity.carry_over([], fresh, [], edit saved.next_option_id)

  var agreed = copy saved
  agreed.agreements.push(Agreement { span: fresh[0].span, words: " not", accepted_by: both })
  expect agreed.up_to_date(japan)?.text == "Vessels shall not retain sharks."

  for words in ["not", "retain"] { agree_on(edit saved, words) }
  expect printed(saved) == "Vessels shall not retain sharks."
}

type Comeback = nothing | reword | endorse | submit

test "a delegation that missed a closing inside a passage has to act before it keeps the passage" {
  var paragraph = Paragraph("Ships report. Logs are kept 2 full years.")
  paragraph.submit(ghana, paragraph.draft)
  paragraph.submit(chile, "Boats report. Logs are kept {each("5 full", "2", "over 2 full")} years.")
  paragraph.submit(japan, "Ships report.")
  (sentence, inner) =
    (paragraph.brackets[1].options[0].id, paragraph.brackets[2].options[each(0, 1)].id)

  took_part = each(false, true)
  participants = if took_part { everyone } else { both }
  for delegation in participants { paragraph.endorse(delegation, inner) }
  if each(true, false) {
    paragraph.close(inner, participants)
  } else {
    paragraph.close_together([inner], participants)
  }

  comeback = each(Comeback.all)
  match comeback {
    :nothing => {}
    :reword => paragraph.reword(ghana, open_id(paragraph, "Ships"), "Crews")
    :endorse => paragraph.endorse(ghana, sentence)
    :submit => {
      text = up_to_date_text(paragraph, ghana)
      paragraph.submit(ghana, text.replace("report", each("report", "notify")))
      if each(false, true) {
        paragraph.reword(ghana, open_id(paragraph, "Ships"), "Crews")
      }
    }
  }

  paragraph.endorse(japan, sentence)
  if took_part or comeback is :endorse | :submit {
    expect paragraph.close(sentence, everyone) succeeds
  } else {
    expect paragraph.close(sentence, everyone) fails :no_consensus
  }
}

test "a version that an older build saved keeps a passage only if it has what was agreed in it" {
  var paragraph = deadline()
  paragraph.submit(ghana, paragraph.draft)
  paragraph.submit(japan, "Vessels shall report.")
  agree_on(edit paragraph, "60")
  has_them = each(false, true)
  if has_them { paragraph.submit(ghana, "Vessels shall report in 60 days.") }
  for edit version in paragraph.versions { version.submitted_after = none }
  expect supporters_of(paragraph, " in 30 days").has(ghana) == has_them
}
