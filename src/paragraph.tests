import ./compare
import ./printing

const chile = 0
const japan = 1
const ghana = 2

// A paragraph that none of its methods would make, for tests of the store's rules.
pub fn forged(take paragraph: Paragraph, forge: fn(edit List<Bracket>)) -> Paragraph {
  forge(edit paragraph.brackets)
  paragraph
}

pub fn with_forged_version(take paragraph: Paragraph, forge: fn(edit Version)) -> Paragraph {
  forge(edit paragraph.versions[0])
  paragraph
}

// The id of the first option that has these words.
fn Paragraph.id_of(self, words: Str) -> Int {
  option = @brackets.flat_map(it => it.options).first_where(it => it.words == words)
  (option else panic("there's no such option")).id
}

fn Paragraph.behind(self, words: Str) -> List<DelegationId> {
  (at, position) = @locate(@id_of(words))
  @supporters(@brackets[at].span, @brackets[at].options[position])
}

// Chile wants 60 days, and Japan is content with the draft. Ghana has submitted nothing.
fn deadline() -> Paragraph {
  var paragraph = Paragraph("Vessels shall report in 30 days.")
  paragraph.submit(chile, "Vessels shall report in 60 days.")
  paragraph.submit(japan, "Vessels shall report in 30 days.")
  paragraph
}

test "a delegation supports its own wording, and any other that it endorses" {
  var paragraph = deadline()
  for delegation in [ghana, japan, japan] { paragraph.endorse(delegation, paragraph.id_of(" 60")) }
  expect paragraph.behind(" 60") == [chile, japan, ghana]
  expect paragraph.behind(" 30") == [japan]

  paragraph.withdraw(japan, paragraph.id_of(" 60"))
  expect paragraph.behind(" 60") == [chile, ghana]
  expect paragraph.behind(" 30") == [japan]
}

test "changing an option's words clears its endorsements, even if they're changed back" {
  var paragraph = deadline()
  first_id = paragraph.id_of(" 60")
  paragraph.endorse(ghana, first_id)
  paragraph.submit(chile, "Vessels shall report in 90 days.")
  expect paragraph.behind(" 90") == [chile]
  paragraph.submit(chile, "Vessels shall report in 60 days.")
  expect paragraph.behind(" 60") == [chile]
  expect paragraph.endorse(ghana, first_id) fails :no_such_option
}

test "a change elsewhere leaves endorsements alone" {
  var paragraph = deadline()
  paragraph.endorse(ghana, paragraph.id_of(" 60"))
  paragraph.submit(chile, "Ships may report in 60 days.")
  expect paragraph.behind(" 60") == [chile, ghana]
}

test "when one of two proposers moves on, the endorsements stay with the earlier words" {
  var paragraph = deadline()
  paragraph.endorse(japan, paragraph.id_of(" 60"))
  paragraph.endorse(ghana, paragraph.id_of(" 60"))
  paragraph.submit(japan, "Vessels shall report in 60 days.")
  paragraph.submit(japan, "Vessels shall report in 45 days.")
  expect paragraph.behind(" 60") == [chile, ghana]
  expect paragraph.behind(" 45") == [japan]
}

test "changing the words inside a passage clears the endorsements for keeping it" {
  var paragraph = deadline()
  paragraph.submit(japan, "Vessels shall report.")
  paragraph.endorse(ghana, paragraph.id_of(" in 30 days"))
  paragraph.endorse(ghana, paragraph.id_of(""))
  paragraph.submit(chile, "Vessels shall report in 90 days.")
  expect paragraph.behind(" in 30 days") == [chile]
  expect paragraph.behind("") == [japan, ghana]
}

test "another delegation's version doesn't bring back wording that was withdrawn" {
  var paragraph = deadline()
  paragraph.withdraw(japan, paragraph.id_of(" 30"))
  paragraph.withdraw_version(chile)
  paragraph.submit(ghana, "Vessels shall report in 10 weeks.")
  expect paragraph.behind(" 30 days").is_empty()
  expect paragraph.selection(japan) == "Vessels shall report in 30 days."

  paragraph.submit(japan, "Vessels shall report in 30 days.")
  expect paragraph.behind(" 30 days") == [japan]
}

test "a withdrawal lasts when the option turns out to be in the delegation's own version" {
  var paragraph = Paragraph("a b c d e f g")
  paragraph.submit(chile, "a f g")
  paragraph.submit(japan, "a X c d g")  // Its deletion crosses Chile's, so it has a wide option.
  paragraph.submit(ghana, "a X c d e f g")
  paragraph.withdraw(japan, paragraph.id_of(" X"))
  paragraph.withdraw_version(chile)
  expect paragraph.behind(" X") == [ghana]
}

test "rewording an option changes its proposer's version, and clears only its endorsements" {
  var paragraph = deadline()
  for words in [" 30", " 60"] { paragraph.endorse(ghana, paragraph.id_of(words)) }
  paragraph.reword(chile, paragraph.id_of(" 60"), each("forty five", " forty five"))
  expect paragraph.selection(chile) == "Vessels shall report in forty five days."
  expect paragraph.behind(" forty five") == [chile]
  expect paragraph.behind(" 30") == [japan, ghana]
}

test "rewording one option leaves the delegation's endorsement of another" {
  var paragraph = Paragraph("Vessels shall report in 30 days.")
  paragraph.submit(chile, "Vessels should report in 60 days.")
  paragraph.withdraw(chile, paragraph.id_of(" 60"))
  paragraph.endorse(chile, paragraph.id_of(" 60"))
  paragraph.reword(chile, paragraph.id_of(" should"), " may")
  expect paragraph.behind(" 60") == [chile]
}

test "new words for a mark of punctuation don't run into the words beside it" {
  (draft, version, was, new, wanted) = each(
    ("Tag tuna and cod", "Tag tuna, and cod", ",", "daily", "Tag tuna daily and cod"),
    ("Tag tuna/cod", "Tag tuna+cod", "+", "or", "Tag tuna or cod"),
    ("Tag tuna/cod", "Tag tuna+cod", "+", "", "Tag tuna cod"),
    ("(a) Log.", "[a) Log.", "[", "See", "See a) Log."),
    ("Log (all) cod", "Log (some) cod", "some", "most", "Log (most) cod"),
  )
  var paragraph = Paragraph(draft)
  paragraph.submit(chile, version)
  paragraph.reword(chile, paragraph.id_of(was), new)
  expect paragraph.selection(chile) == wanted
}

test "new words keep the space that was before the option" {
  (draft, version, was, new, wanted) = each(
    ("Fines are $50.", "Fines are low.", " low", "$70", "Fines are $70."),
    ("Fish.\nLog it.", "Fish.\nTag it.", "\nTag", "Ban", "Fish.\nBan it."),
  )
  var paragraph = Paragraph(draft)
  paragraph.submit(chile, version)
  paragraph.reword(chile, paragraph.id_of(was), new)
  expect paragraph.selection(chile) == wanted
}

test "whatever begins a phrase takes the option's place, after the same kind of space" {
  space = each(" ", "  ", "\n", "\u{a0}")
  new = each("cod", "5 t", "$5", "€5", "≥ 5", "½", "§ 2", "(a)", "[a]", `"a"`, "'a'", "“a”", "«a»")

  // Japan may delete the first word, which moves the spaces that are shown.
  var paragraph = Paragraph("Tag{space}tuna daily.")
  paragraph.submit(chile, "Tag{each("{space}shark", "")} daily.")
  if each(true, false) { paragraph.submit(japan, "tuna daily.") }
  own = paragraph.brackets.last()?.options else panic("there's a bracket")
  paragraph.reword(chile, own[1].id, new)
  expect paragraph.selection(chile) == "Tag{space}{new} daily."
}

test "an option that had no space before it gets none from another delegation's" {
  var paragraph = Paragraph("Tag the vessel")
  paragraph.submit(chile, "Tag the vessel(s)")
  paragraph.submit(japan, "Tag the vessel daily")
  paragraph.reword(chile, paragraph.id_of("(s)"), "(es)")
  expect paragraph.selection(chile) == "Tag the vessel(es)"
}

test "a mark that follows a word closely gets no space" {
  new = each(",", ";", ".", ")", "%", "?", "”", "/day")
  var paragraph = Paragraph("Keep 5 percent")
  paragraph.submit(chile, "Keep 5 tonnes")
  paragraph.reword(chile, paragraph.id_of(" tonnes"), new)
  expect paragraph.selection(chile) == "Keep 5{new}"
}

test "identical proposals are pooled, though one of them came from a rewording" {
  var paragraph = deadline()
  text = "Vessels {each("shall", "may")} report in 30 working days."
  is_reworded_first = each(true, false)
  if not is_reworded_first { paragraph.submit(japan, text) }
  paragraph.reword(chile, paragraph.id_of(" 60"), "30 working")
  if is_reworded_first { paragraph.submit(japan, text) }
  expect paragraph.brackets.size == if text.contains("may") { 2 } else { 1 }
  expect paragraph.brackets[paragraph.brackets.size - 1].options[1].proposers == [chile, japan]
}

test "a version isn't cut as another delegation chose to cut the same text" {
  var paragraph = Paragraph("Vessels shall not fish.")
  paragraph.submit(chile, "Vessels shall fish.")
  paragraph.submit(ghana, "Vessels shall not land.")
  paragraph.reword(chile, paragraph.id_of(" fish"), "not fish")
  paragraph.submit(japan, paragraph.selection(chile))
  expect paragraph.behind("") == [chile]
}

test "submitting a reworded version again leaves its endorsements" {
  var paragraph = deadline()
  paragraph.reword(chile, paragraph.id_of(" 60"), "30 working")
  paragraph.endorse(ghana, paragraph.id_of(" 30 working"))
  paragraph.submit(chile, "{each("Vessels", "Ships")} shall report in 30 working days.")
  expect paragraph.brackets.any(it => it.options.any(option => option.endorsers == [ghana]))
}

test "only its proposer can reword an option, within the limit on a version" {
  var paragraph = deadline()
  sixty = paragraph.id_of(" 60")
  expect paragraph.reword(each(japan, ghana), sixty, " 45") fails :not_proposer
  expect paragraph.reword(chile, sixty, "9".repeat(10_000)) fails :too_long
}

const everyone: List<DelegationId> = [chile, japan, ghana]

fn Paragraph.agree_on(edit self, words: Str) {
  for delegation in everyone { @endorse(delegation, @id_of(words)) }
  @close(@id_of(words), everyone)
}

test "a bracket closes only once every participant accepts the same option" {
  var paragraph = deadline()
  (thirty, sixty) = (paragraph.id_of(" 30"), paragraph.id_of(" 60"))
  paragraph.endorse(japan, sixty)
  expect paragraph.close(sixty, everyone) fails :no_consensus  // Ghana is silent.
  paragraph.endorse(ghana, thirty)
  expect paragraph.close(each(thirty, sixty), everyone) fails :no_consensus
  expect paragraph.close(sixty, []) fails :no_consensus

  paragraph.endorse(ghana, sixty)
  paragraph.close(sixty, everyone)
  expect printing.print(paragraph, none) == "Vessels shall report in 60 days."
  expect paragraph.selection(japan) == "Vessels shall report in 30 days."
  expect paragraph.withdraw(japan, sixty) fails :already_closed
  expect paragraph.close(thirty, everyone) fails :already_closed
}

test "an agreement outlasts the version that proposed it" {
  var paragraph = deadline()
  paragraph.agree_on(" 60")
  paragraph.withdraw_version(chile)
  expect printing.print(paragraph, none) == "Vessels shall report in 60 days."
}

test "a passage can be kept once the brackets inside it have closed" {
  var paragraph = deadline()
  paragraph.submit(ghana, "Vessels shall report.")
  expect paragraph.agree_on(" in 30 days") fails :open_inside
  paragraph.agree_on(" 60")
  expect printing.print(paragraph, none) == "Vessels shall report [in 60 days | ]."

  paragraph.close(paragraph.id_of(" in 30 days"), everyone)
  expect printing.print(paragraph, none) == "Vessels shall report in 60 days."
  expect paragraph.selection(chile) == "Vessels shall report in 60 days."
}

test "a passage can be deleted whatever is inside it" {
  var paragraph = deadline()
  paragraph.submit(ghana, "Vessels shall report.")
  if each(true, false) { paragraph.agree_on(" 60") }
  paragraph.agree_on("")
  expect printing.print(paragraph, none) == "Vessels shall report."
  expect paragraph.brackets.size == 1
}

test "a later version keeps the agreed words, and may change those next to them" {
  var paragraph = deadline()
  paragraph.agree_on(" 60")
  stale = each("Ships shall report in 30 days.", "Vessels shall report in 2 months.", "")
  expect paragraph.submit(japan, stale) fails :changes_agreed

  paragraph.submit(japan, "Vessels shall report within 60 working days.")
  expect printing.print(paragraph, none)
    == "Vessels shall report [in | within] 60 [ | working] days."
  expect paragraph.selection(japan) == "Vessels shall report within 60 working days."
}

test "a later version can't put back words that were struck out" {
  var paragraph = Paragraph("Vessels shall promptly report.")
  paragraph.submit(chile, "Vessels shall report.")
  paragraph.agree_on("")
  expect paragraph.submit(japan, "Vessels shall promptly report.") fails :changes_agreed

  paragraph.submit(japan, "Vessels may notify.")
  expect printing.print(paragraph, none) == "Vessels [shall report | may notify]."
}

test "a rewording can't put back words that were struck out" {
  var paragraph = Paragraph("Vessels shall promptly report.")
  paragraph.submit(chile, "Vessels shall report.")
  paragraph.agree_on("")
  paragraph.submit(japan, "Vessels shall daily report.")
  expect paragraph.reword(japan, paragraph.id_of(" daily"), "promptly") fails :changes_agreed
}

test "a proposal can stay when one of its words is struck out beside it" {
  var paragraph = Paragraph("Tag tuna and cod.")
  paragraph.submit(chile, "Tag tuna cod.")
  paragraph.submit(japan, "Tag tuna, sharks and rays and cod.")
  deletion = paragraph.brackets[1].options[1].id
  paragraph.endorse(japan, deletion)
  paragraph.close(deletion, [chile, japan])
  paragraph.submit(japan, "Log tuna, sharks and rays cod.")
  expect printing.print(paragraph, none) == "[Tag | Log] tuna[ | , sharks and rays] cod."
}

test "an insertion next to words that were struck out can be submitted again" {
  var paragraph = Paragraph("Fish. Rest. Log.")
  paragraph.submit(chile, "Fish. Log.")
  paragraph.submit(japan, each("Fish. Tag. Rest. Log.", "Fish. Rest. Tag. Log."))
  paragraph.endorse(ghana, paragraph.id_of(" Tag."))
  deletion = paragraph.brackets.first_where(it => not it.span.is_empty()) else panic("no deletion")
  for delegation in everyone { paragraph.endorse(delegation, deletion.options[1].id) }
  paragraph.close(deletion.options[1].id, everyone)

  paragraph.submit(japan, "Fish. Tag. Log.")
  expect paragraph.behind(" Tag.") == [japan, ghana]
}

test "a passage that's still in brackets can be deleted along with what was agreed in it" {
  var paragraph = deadline()
  paragraph.submit(ghana, "Vessels shall report.")
  paragraph.agree_on(" 60")
  paragraph.endorse(japan, paragraph.id_of(""))
  paragraph.submit(ghana, "Ships shall report.")
  expect printing.print(paragraph, none) == "[Vessels | Ships] shall report [in 60 days | ]."
  expect paragraph.behind("") == [japan, ghana]
}

test "a passage's replacement can be submitted again, though it shares a word with an agreement" {
  var paragraph = deadline()
  paragraph.submit(chile, "Vessels shall report in 4 working days.")
  paragraph.submit(ghana, "Vessels shall report while working.")
  paragraph.agree_on(" 4 working")
  paragraph.submit(ghana, "Ships shall report while working.")
  expect printing.print(paragraph, none)
    == "[Vessels | Ships] shall report [in 4 working days | while working]."
}

test "an insertion isn't mistaken for a change to agreed words that begin as it does" {
  var paragraph = Paragraph("Notify someone first.")
  paragraph.submit(chile, "Notify the port first.")
  paragraph.agree_on(" the port")
  paragraph.submit(japan, "Notify the flag State and the port first.")
  expect printing.print(paragraph, none) == "Notify [ | the flag State and] the port first."
}

// These have two delegations, Chile and Japan, unless a test says that Ghana takes part.
const both: List<DelegationId> = [chile, japan]

fn Paragraph.printed(self) -> Text {
  delegations = ["Chile", "Japan", "Ghana"].map(name => measure.Delegation { name })
  printing.print(self, measure.Measure { title: "Tuna", delegations })
}

// The id of the first option in an open bracket that has these words, whatever space is around
// them.
fn Paragraph.open_id(self, words: Str) -> Int {
  open = @brackets.filter(it => @agreement_at(it.span) is none)
  option = open.flat_map(it => it.options).first_where(it => it.words.trim() == words)
  (option else panic("there's no such option")).id
}

fn Paragraph.settle(edit self, words: Str, participants: [DelegationId] = both) {
  id = @open_id(words)
  for delegation in participants { @endorse(delegation, id) }
  @close(id, participants)
}

// Chile has proposed a second sentence, and the bracket has closed on these words.
fn after_logs(agreed: Str) -> Paragraph {
  var paragraph = Paragraph("Vessels shall report.")
  paragraph.submit(chile, "Vessels shall report. Logs are kept.")
  paragraph.settle(agreed)
  paragraph
}

test "a sentence can be added after an agreed one, and another between the two" {
  var paragraph = after_logs("Logs are kept.")
  paragraph.submit(japan, "Vessels shall report. Logs are kept. Fines apply.")
  expect paragraph.printed()
    == `Vessels shall report. Logs are kept. [{Chile} | Fines apply. {Japan}]`
  expect paragraph.close(paragraph.open_id(each("", "Fines apply.")), both) fails :no_consensus

  paragraph.settle("Fines apply.")
  paragraph.submit(chile, "Vessels shall report. Logs are kept. Ports inspect. Fines apply.")
  expect paragraph.printed()
    == `Vessels shall report. Logs are kept. [{Japan} | Ports inspect. {Chile}] Fines apply.`
}

test "sentences before and after an agreed one get a bracket each" {
  var paragraph = after_logs("Logs are kept.")
  paragraph.submit(japan, "Vessels shall report. Fines apply. Logs are kept.")
  paragraph.submit(chile, "Vessels shall report. Logs are kept. Ports inspect.")
  expect paragraph.printed()
    == `Vessels shall report. [{Chile} | Fines apply. {Japan}] Logs are kept. `
      + `[{Japan} | Ports inspect. {Chile}]`
}

test "an agreed sentence can't be changed or dropped along with adding one" {
  var paragraph = after_logs("Logs are kept.")
  text = "Vessels shall report.{each(" Logs are not kept.", "")} Fines apply."
  expect paragraph.submit(japan, text) fails :changes_agreed
  expect paragraph.printed() == "Vessels shall report. Logs are kept."
}

test "other words can go where an insertion was turned down, but it can't come back" {
  var paragraph = after_logs("")
  paragraph.submit(japan, "Vessels shall report. Fines apply.")
  expect paragraph.printed() == `Vessels shall report. [{Chile} | Fines apply. {Japan}]`
  paragraph.submit(chile, "Vessels shall report.")
  expect paragraph.printed() == `Vessels shall report. [{Chile} | Fines apply. {Japan}]`
  expect paragraph.submit(chile, "Vessels shall report. Logs are kept.") fails :changes_agreed
}

test "an item that's added to an agreed list is pooled, and needs everyone's support" {
  var paragraph = Paragraph("This applies to bigeye and skipjack.")
  paragraph.submit(chile, "This applies to bigeye, yellowfin and skipjack.")
  paragraph.settle(", yellowfin", everyone)
  longer = "This applies to bigeye, yellowfin, albacore and skipjack."
  for delegation in [japan, ghana] { paragraph.submit(delegation, longer) }
  expect paragraph.printed()
    == `This applies to bigeye, yellowfin[{Chile} | , albacore {Japan, Ghana}] and skipjack.`

  albacore = paragraph.open_id(", albacore")
  expect paragraph.close(albacore, everyone) fails :no_consensus
  paragraph.endorse(chile, albacore)
  paragraph.close(albacore, everyone)
  expect paragraph.printed() == longer
}

test "an insertion that was turned down can't come back by a rewording, or beside later words" {
  var paragraph = after_logs("")
  paragraph.submit(japan, "Vessels shall report. Fines apply.")
  fines = paragraph.open_id("Fines apply.")
  expect paragraph.reword(japan, fines, "Logs are kept.") fails :changes_agreed

  paragraph.settle("Fines apply.")
  added = each("Logs are kept. Fines apply.", "Fines apply. Logs are kept.")
  expect paragraph.submit(chile, "Vessels shall report. {added}") fails :changes_agreed
  expect paragraph.submit(chile, "Vessels shall report. Fines apply. Logs are sent.") succeeds
}

test "an insertion that was turned down can't come back across a passage that was struck out" {
  var paragraph = Paragraph("Fish. Rest. Log.")
  paragraph.submit(chile, "Fish. Tag. Rest. Log.")
  paragraph.settle("")
  paragraph.submit(chile, "Fish. Log.")
  paragraph.settle("")
  expect paragraph.submit(japan, "Fish. Tag. Log.") fails :changes_agreed
  expect paragraph.submit(japan, "Fish. Log. Tag.") succeeds
}

test "an insertion that lost to another can be proposed beside it" {
  var paragraph = Paragraph("Fish.")
  paragraph.submit(chile, "Fish. Log.")
  paragraph.submit(japan, "Fish. Tag.")
  paragraph.settle("Log.")
  paragraph.submit(japan, "Fish. Log. Tag.")
  expect paragraph.printed() == `Fish. Log. [{Chile} | Tag. {Japan}]`
}

test "words that repeat agreed ones can be added on both sides of them at once" {
  var paragraph = after_logs("Logs are kept.")
  paragraph.submit(
    japan,
    "Vessels shall report. Logs are signed, and copies are sent. Logs are kept. Copies are kept.",
  )
  expect paragraph.printed()
    == `Vessels shall report. [{Chile} | Logs are signed, and copies are sent. {Japan}] `
      + `Logs are kept. [{Chile} | Copies are kept. {Japan}]`
}

test "a sentence that begins as an agreed one does can be replaced" {
  var paragraph = Paragraph("Fish. Logs are sent.")
  paragraph.submit(chile, "Fish. Logs are sent. Logs are kept.")
  paragraph.settle("Logs are kept.")
  paragraph.submit(japan, "Fish. Tag it; Logs are kept.")
  expect printing.print(paragraph, none) == "Fish. [Logs are sent. | Tag it;] Logs are kept."
}

test "agreed words that are changed aren't mistaken for the same words further on" {
  var paragraph = Paragraph("Vessels may report. Ports shall inspect.")
  paragraph.submit(chile, "Vessels shall report. Ports shall inspect.")
  paragraph.settle("shall")
  expect paragraph.submit(japan, "Vessels must report. Ports shall inspect.") fails :changes_agreed
}

test "a copy of agreed words goes where it first ends a sentence, or else after them" {
  var sentence = after_logs("Logs are kept.")
  sentence.submit(japan, "Vessels shall report. Logs are kept. Logs are kept.")
  expect printing.print(sentence, none)
    == "Vessels shall report. [ | Logs are kept.] Logs are kept."

  var word = Paragraph("Fines are high.")
  word.submit(chile, "Fines are very high.")
  word.settle("very")
  word.submit(japan, "Fines are very very high.")
  expect printing.print(word, none) == "Fines are very [ | very] high."
}

test "words can be added after an agreed insertion that ends in a space" {
  (space, end) = (each(" ", "\n"), each("", "\n"))
  var paragraph = Paragraph("Fish.")
  paragraph.submit(chile, "Fish. Log.{space}")
  paragraph.settle("Log.")
  paragraph.submit(japan, "Fish. Log.{space}Tag.{end}")
  paragraph.settle("Tag.")
  expect paragraph.printed() == "Fish. Log.{space}Tag.{end}"
}

test "a word that only begins as a struck one does isn't putting it back" {
  var paragraph = Paragraph("Log a catch.")
  paragraph.submit(chile, "Log catch.")
  paragraph.settle("")
  expect paragraph.submit(japan, "Log a full catch.") fails :changes_agreed
  paragraph.submit(japan, "Log all catch.")
  expect printing.print(paragraph, none) == "Log [ | all] catch."
}

// Chile has struck some words out of the draft, which leaves this text.
fn after_striking(draft: Draft, text: Str) -> Paragraph {
  var paragraph = Paragraph(draft)
  paragraph.submit(chile, text)
  paragraph.settle("")
  paragraph
}

test "a new proposal may have a struck word in its middle, but not at its edge" {
  var paragraph =
    after_striking("Vessels shall report all catches.", "Vessels shall report catches.")
  for rest in ["all catches", "all tuna catches", "nearly all catches", "all landings"] {
    expect paragraph.submit(japan, "Vessels shall report {rest}.") fails :changes_agreed
  }

  paragraph.submit(japan, "Vessels shall report to all coastal States their catches.")
  expect paragraph.printed()
    == `Vessels shall report [{Chile} | to all coastal States their {Japan}] catches.`

  (coastal, flag) = ("to all coastal States their", "to all flag States their")
  paragraph.reword(japan, paragraph.open_id(coastal), flag)
  expect paragraph.reword(japan, paragraph.open_id(flag), "all their") fails :changes_agreed
}

test "a struck comma can come back with new words, but not by itself" {
  var paragraph = after_striking("Report catch, and effort.", "Report catch and effort.")
  expect paragraph.submit(japan, "Report catch, and effort.") fails :changes_agreed
  paragraph.submit(japan, "Report catch, bycatch and effort.")
  expect paragraph.printed() == `Report catch[{Chile} | , bycatch {Japan}] and effort.`
}

test "a new sentence can go where a full stop was struck" {
  var paragraph = after_striking("Report catch.", "Report catch")
  paragraph.submit(japan, "Report catch. Log it.")
  expect paragraph.printed() == `Report catch[{Chile} | . Log it. {Japan}]`
}

test "the last word can be changed once the space after it has been struck out" {
  var paragraph = Paragraph("Log the catch\n")
  paragraph.submit(chile, "Log the catch")
  paragraph.agree_on("")
  paragraph.submit(japan, "Log the haul")
  expect paragraph.printed() == `Log the [catch {Chile} | haul {Japan}]`
}

test "a delegation that gives up deleting a passage is bound by what was agreed in it" {
  var paragraph = Paragraph("Fish. Tag bigeye and skipjack.")
  paragraph.submit(japan, "Fish.")
  paragraph.submit(chile, "Fish. Tag bigeye, yellowfin and skipjack.")
  paragraph.settle(", yellowfin")
  expect paragraph.submit(japan, "Fish. Tag bigeye, cod and skipjack.") fails :changes_agreed
  paragraph.submit(japan, "Fish. Tag bigeye, yellowfin, albacore and skipjack.")
  expect printing.print(paragraph, none)
    == "Fish. Tag bigeye, yellowfin[ | , albacore] and skipjack."
}

const two_sentences = "Vessels shall report. Logs are kept."

test "deleting the first sentence brackets just that, and the next word can be changed apart" {
  var paragraph = Paragraph(two_sentences)
  paragraph.submit(chile, "Logs are kept.")
  expect paragraph.printed() == `[Vessels shall report. | {Chile}] Logs are kept.`
  paragraph.submit(japan, "Vessels should report. Records are kept.")
  expect paragraph.printed()
    == `[Vessels [shall | should {Japan}] report. {Japan} | {Chile}] `
      + `[Logs {Chile} | Records {Japan}] are kept.`

  for words in ["", "Records"] { paragraph.settle(words) }
  expect paragraph.printed() == "Records are kept."
  expect paragraph.selection(chile) == "Logs are kept."
  expect paragraph.selection(japan) == "Vessels should report. Records are kept."
}

test "once the first sentence is struck out, the next word can change, but it can't come back" {
  var paragraph = Paragraph(two_sentences)
  paragraph.submit(chile, "Logs are kept.")
  paragraph.settle("")
  expect paragraph.printed() == "Logs are kept."
  stale = each(two_sentences, "Vessels shall report. Records are kept.")
  expect paragraph.submit(japan, stale) fails :changes_agreed
  paragraph.submit(japan, "Records are kept.")
  expect paragraph.printed() == `[Logs {Chile} | Records {Japan}] are kept.`
}

test "a new opening sentence can go before a first word that has been agreed" {
  var paragraph = Paragraph("Vessels shall report.")
  paragraph.submit(chile, "Ships shall report.")
  paragraph.settle("Ships")
  paragraph.submit(japan, "This applies from 2028. Ships shall report.")
  expect paragraph.printed() == `[{Chile} | This applies from 2028. {Japan}] Ships shall report.`
  paragraph.settle("This applies from 2028.")
  expect paragraph.printed() == "This applies from 2028. Ships shall report."
}

test "words can be added on each side of an agreed opening, and the next word changed" {
  var paragraph = Paragraph("Vessels report.")
  paragraph.submit(chile, "Large Vessels report.")
  paragraph.settle("Large")
  (text, added) = each(
    ("Note:\nLarge Vessels report.", "Note:"),
    ("Large old Vessels report.", "old"),
    ("Large, old Vessels report.", ", old"),
    ("Large, old ships report.", ", old ships"),
    ("Large ships report.", "ships"),
    ("Large report.", ""),
  )
  paragraph.submit(japan, text)
  expect paragraph.brackets.size == 2
  paragraph.settle(added)
  expect paragraph.printed() == text
  expect paragraph.selection(japan) == text
}

test "an opening keeps its endorsements, and one space, when the first sentence is struck out" {
  var paragraph = Paragraph(two_sentences)
  paragraph.submit(chile, "Logs are kept.")
  paragraph.submit(japan, "Fish. {two_sentences}")
  paragraph.reword(japan, paragraph.open_id("Fish."), each("Tag it", " Tag it", "Tag it "))
  paragraph.endorse(ghana, paragraph.open_id("Tag it"))
  deletion = paragraph.brackets[1].options[1].id
  paragraph.endorse(japan, deletion)
  paragraph.close(deletion, both)
  paragraph.submit(japan, "Tag it Logs are kept.")
  expect paragraph.printed() == `[{Chile} | Tag it {Japan, Ghana}] Logs are kept.`
  paragraph.settle("Tag it")
  expect paragraph.printed() == "Tag it Logs are kept."
}

test "deletions that cross after an agreed opening are ordered by their words" {
  var paragraph = Paragraph("Tag tuna at sea")
  paragraph.submit(chile, "Now Tag tuna at sea")
  paragraph.settle("Now")
  paragraph.submit(chile, "Now at sea")
  paragraph.submit(japan, "Now Tag sea")
  expect paragraph.printed() == `Now [Tag tuna at | Tag {Japan} | at {Chile}] sea`
}

test "an opening that begins with a space keeps it when the first word has been struck out" {
  var paragraph = Paragraph("(a) Log.")
  paragraph.submit(chile, "a) Log.")
  paragraph.settle("")
  paragraph.submit(chile, "Tag. a) Log.")
  paragraph.submit(japan, "\nTag.a) Log.")
  expect paragraph.selection(japan) == "\nTag.a) Log."
}

test "a deletion from the start may end inside words that were agreed in an open passage" {
  var paragraph = Paragraph("Tag tuna at sea")
  paragraph.submit(chile, "at sea")
  paragraph.submit(japan, "Tag all cod at sea")
  paragraph.settle("all cod")
  paragraph.submit(japan, "cod at sea")
  expect paragraph.printed() == `[Tag all cod | {Chile} | cod {Japan}] at sea`
}

test "an insertion keeps its endorsements when the whole draft has been struck out" {
  var paragraph = Paragraph("Fish.")
  text = each("Fish. Log it", "Log it Fish.")
  paragraph.submit(chile, "")
  paragraph.submit(japan, text)
  paragraph.endorse(ghana, paragraph.open_id("Log it"))
  deletion = paragraph.brackets.first_where(it => not it.span.is_empty()) else panic("no deletion")
  paragraph.endorse(japan, deletion.options[1].id)
  paragraph.close(deletion.options[1].id, both)
  paragraph.submit(japan, "Log it")
  expect paragraph.printed() == `[{Chile} | Log it {Japan, Ghana}]`
}

test "a version that leaves a space at the start is pooled, and reproduced with that space" {
  var paragraph = Paragraph(two_sentences)
  paragraph.submit(chile, "Logs are kept.")
  paragraph.submit(japan, " Logs are kept.")
  expect paragraph.printed() == `[Vessels shall report. | {Chile, Japan}] Logs are kept.`
  paragraph.settle("")
  expect paragraph.printed() == "Logs are kept."
  expect paragraph.selection(japan) == " Logs are kept."
}

test "a paragraph that was saved with the next word in its bracket can still be negotiated" {
  saved = Edit { span: Span { from: 0, to: 26 }, words: "Logs" }
  var paragraph = Paragraph(two_sentences)
  paragraph.set_version(chile, Version {
    delegation: chile,
    text: "Logs are kept.",
    edits: [saved],
  })

  paragraph.settle("Logs")
  expect paragraph.submit(japan, two_sentences) fails :changes_agreed
  paragraph.submit(japan, "Fish. Vessels shall report. Tag. Logs are kept.")
  paragraph.submit(japan, "Fish. Logs are sent.")
  expect paragraph.printed() == `[{Chile} | Fish. {Japan}] Logs are [kept {Chile} | sent {Japan}].`
  expect paragraph.selection(chile) == "Logs are kept."
}

// Chile and Japan have submitted these, in either order.
fn after_both(draft: Draft, chiles: Str, japans: Str) -> Paragraph {
  var paragraph = Paragraph(draft)
  first = each(chile, japan)
  for by in [first, 1 - first] { paragraph.submit(by, [chiles, japans][by]) }
  expect paragraph.selection(chile) == chiles
  expect paragraph.selection(japan) == japans
  paragraph
}

fn sharks() -> Paragraph {
  after_both(
    "Vessels shall discard sharks.",
    "Vessels shall not discard sharks.",
    "Vessels shall not retain sharks.",
  )
}

test "an insertion that begins another delegation's replacement is proposed by both" {
  var paragraph = sharks()
  expect paragraph.printed()
    == `Vessels shall [ | not {Chile, Japan}] [discard {Chile} | retain {Japan}] sharks.`
  paragraph.close(paragraph.open_id("not"), both)
  expect paragraph.up_to_date(japan)?.text == "Vessels shall not retain sharks."
  paragraph.settle("retain")
  expect paragraph.printed() == "Vessels shall not retain sharks."
}

test "an insertion that ends another delegation's replacement is proposed by both" {
  paragraph = after_both(
    "Vessels may discard sharks.",
    "Vessels may not discard sharks.",
    "Vessels shall not discard sharks.",
  )
  expect paragraph.printed()
    == `Vessels [may {Chile} | shall {Japan}] [ | not {Chile, Japan}] discard sharks.`
}

test "a new sentence that begins another delegation's replacement is proposed by both" {
  paragraph = after_both(
    "Vessels shall report. Fines apply.",
    "Vessels shall report. Logs are kept. Fines apply.",
    "Vessels shall report. Logs are kept. Penalties apply.",
  )
  expect paragraph.printed()
    == `Vessels shall report. [ | Logs are kept. {Chile, Japan}] `
      + `[Fines {Chile} | Penalties {Japan}] apply.`
}

test "a pooled insertion and the rest of the replacement close apart, in either order" {
  var paragraph = sharks()
  choices = [each("not", ""), each("discard", "retain")]
  for at in each([0, 1], [1, 0]) { paragraph.settle(choices[at]) }
  text = "Vessels shall {choices.join(" ").trim()} sharks."
  expect paragraph.printed() == text
  expect paragraph.up_to_date(japan)?.text == text
  expect paragraph.selection(japan) == "Vessels shall not retain sharks."
}

test "a pooled insertion and the rest keep their endorsements when its first proposer goes" {
  var paragraph = sharks()
  for words in ["not", "retain"] { paragraph.endorse(ghana, paragraph.open_id(words)) }
  paragraph.withdraw_version(chile)
  paragraph.submit(japan, "{each("Vessels", "Ships")} shall not retain sharks.")
  for words in [" not", " retain"] { expect paragraph.behind(words) == [japan, ghana] }
}

test "a withdrawal from a replacement goes for an insertion that's cut off it later" {
  var paragraph = Paragraph("Vessels shall discard sharks.")
  paragraph.submit(japan, "Vessels shall not retain sharks.")
  paragraph.withdraw(japan, paragraph.open_id("not retain"))
  paragraph.submit(chile, "Vessels shall not discard sharks.")
  expect paragraph.printed() == `Vessels shall [ | not {Chile}] [discard {Chile}] sharks.`

  var pooled = sharks()
  pooled.withdraw(japan, pooled.open_id("retain"))
  expect pooled.behind(" not") == both
}

test "a rewording is pooled with an insertion, and each of the pieces can be reworded" {
  var paragraph = sharks()
  paragraph.submit(japan, "Vessels shall keep sharks.")
  paragraph.reword(japan, paragraph.open_id("keep"), "not keep")
  expect paragraph.behind(" not") == both
  paragraph.reword(japan, paragraph.open_id("keep"), "land")
  paragraph.reword(japan, paragraph.open_id("not"), "never")
  expect paragraph.selection(japan) == "Vessels shall never land sharks."
}

test "a replacement shares the longest insertion at each of its edges, in any order" {
  var paragraph = Paragraph("Ships shall discard cod.")
  var left: List<Text> = ["not discard", "not ever discard live", "not ever retain live"]
  while not left.is_empty() {
    by = left.size - 1
    paragraph.submit(by, "Ships shall {left.remove(each(0..left.size))} cod.")
  }

  expect printing.print(paragraph, none)
    == "Ships shall [ | not | not ever] [discard | retain] [ | live] cod."
}

test "only a whole insertion is pooled, as whole words, and at the edge that touches it" {
  (inserted, replacement) = each(
    ("not ever", "not retain"),
    ("not", "notify"),
    ("not", "not-retain"),
    ("not", "retain not"),
    ("not", "Not retain"),
  )
  paragraph = after_both(
    "Ships shall discard cod.",
    "Ships shall {inserted} discard cod.",
    "Ships shall {replacement} cod.",
  )
  expect printing.print(paragraph, none)
    == "Ships shall [ | {inserted}] [discard | {replacement}] cod."
}

test "a later replacement isn't pooled with an insertion that has closed" {
  var paragraph = Paragraph("Fines are high.")
  paragraph.submit(chile, "Fines are very high.")
  agreed = each(" very", "")
  paragraph.settle(agreed.trim())
  paragraph.submit(japan, "Fines are{agreed} very low.")
  expect printing.print(paragraph, none) == "Fines are{agreed} [high | very low]."
}

test "an insertion isn't pooled with a replacement on the other side of agreed words" {
  var paragraph = Paragraph("Ships shall discard cod.")
  paragraph.submit(japan, "Ships shall not retain cod.")
  paragraph.submit(chile, "Ships shall now discard cod.")
  paragraph.settle("now")
  paragraph.submit(chile, "Ships shall not now discard cod.")
  expect printing.print(paragraph, none) == "Ships shall [ | not] now [discard | not retain] cod."
}

test "an insertion that an older build left in a replacement is pooled when it's agreed" {
  var saved = Paragraph("Vessels shall discard sharks.")
  for delegation, verb in ["discard", "retain"] {
    text = "Vessels shall not {verb} sharks."
    saved.versions.push(Version {
      delegation,
      text,
      edits: compare.edits_between(saved.draft, text),
    })
  }

  fresh = brackets.combine(saved.draft, saved.versions)
  saved.brackets = continuity.carry_over([], fresh, [], edit saved.next_option_id)

  var agreed = copy saved
  agreed.agreements.push(Agreement { span: fresh[0].span, words: " not", accepted_by: both })
  expect agreed.up_to_date(japan)?.text == "Vessels shall not retain sharks."

  for words in ["not", "retain"] { saved.settle(words) }
  expect saved.printed() == "Vessels shall not retain sharks."
}

type Comeback = nothing | reword | endorse | submit

test "a delegation that missed a closing inside a passage has to act before it keeps the passage" {
  var paragraph = Paragraph("Ships report. Logs are kept 2 full years.")
  paragraph.submit(ghana, paragraph.draft)
  paragraph.submit(chile, "Boats report. Logs are kept {each("5 full", "2", "over 2 full")} years.")
  paragraph.submit(japan, "Ships report.")
  (sentence, inner) =
    (paragraph.brackets[1].options[0].id, paragraph.brackets[2].options[each(0, 1)].id)

  took_part = each(false, true)
  participants = if took_part { everyone } else { both }
  for delegation in participants { paragraph.endorse(delegation, inner) }
  if each(true, false) {
    paragraph.close(inner, participants)
  } else {
    paragraph.close_together([inner], participants)
  }

  comeback = each(Comeback.all)
  match comeback {
    :nothing => {}
    :reword => paragraph.reword(ghana, paragraph.open_id("Ships"), "Crews")
    :endorse => paragraph.endorse(ghana, sentence)
    :submit => {
      text = paragraph.up_to_date(ghana)?.text else panic("it has a version")
      paragraph.submit(ghana, text.replace("report", each("report", "notify")))
      if each(false, true) { paragraph.reword(ghana, paragraph.open_id("Ships"), "Crews") }
    }
  }

  paragraph.endorse(japan, sentence)
  if took_part or comeback is :endorse | :submit {
    expect paragraph.close(sentence, everyone) succeeds
  } else {
    expect paragraph.close(sentence, everyone) fails :no_consensus
  }
}

test "a version that an older build saved keeps a passage only if it has what was agreed in it" {
  var paragraph = deadline()
  paragraph.submit(ghana, paragraph.draft)
  paragraph.submit(japan, "Vessels shall report.")
  paragraph.settle("60")
  has_them = each(false, true)
  if has_them { paragraph.submit(ghana, "Vessels shall report in 60 days.") }
  for edit version in paragraph.versions { version.submitted_after = none }
  expect paragraph.behind(" in 30 days").has(ghana) == has_them
}

// Chile, Ghana and Japan have submitted these, and then everyone has agreed on option 2.
fn after_crossing(draft: Draft, chiles: Str, ghanas: Str, japans: Str) -> Paragraph {
  var paragraph = Paragraph(draft)
  for (by, text) in [(chile, chiles), (ghana, ghanas), (japan, japans)] {
    paragraph.submit(by, text)
  }

  for by in everyone { paragraph.endorse(by, 2) }
  paragraph.close(2, everyone)
  paragraph
}

test "a version that crosses an agreement doesn't get back the draft's words inside it" {
  (draft, chiles, ghanas, japans) = each(
    (
      "Vessels shall report catches to the Secretariat every month in writing.",
      "Vessels shall report catches in writing.",
      "Vessels shall report catches.",
      "Vessels shall report landings via the Secretariat in writing.",
    ),
    (
      "Large vessels may not transship at sea in May.",
      "Large vessels shall land catches in May.",
      "Large vessels are exempt.",
      "Large seiners shall not transship at night in May.",
    ),
  )
  expect after_crossing(draft, chiles, ghanas, japans).up_to_date(japan)?.text == japans
}

test "an open option takes up an agreement inside it, unless it has words of its own there" {
  (own, wanted) = each((72, 90), (60, 60))
  var paragraph = after_crossing(
    "The closure lasts 72 days each calendar year.",
    "The closure lasts 90 days each calendar year.",
    "The closure covers one calendar year.",
    "The closure lasts {own} days per season.",
  )
  expect paragraph.up_to_date(japan)?.text == "The closure lasts {wanted} days per season."
  expect paragraph.submit(japan, "A closure lasts {wanted} days per season.") succeeds
  expect paragraph.submit(
    japan,
    "A closure lasts 60 days each calendar year.",
  ) fails :changes_agreed
}

// "Logs are kept 2 [years. | seasons;]", in which "years" has been agreed.
fn seasons() -> Paragraph {
  var paragraph =
    after_both("Logs are kept 2 years.", "Logs are kept 2 months.", "Logs are kept 2 seasons;")
  paragraph.settle("years")
  paragraph
}

test "words can be added to an open option, though they end as the passage that it replaces does" {
  var paragraph = seasons()
  words = "seasons; fines apply{each("", ".")}"
  expect paragraph.submit(japan, "Logs are kept 2 {words}") succeeds
  expect paragraph.selection(japan) == "Logs are kept 2 {words}"
  expect printing.print(paragraph, none) == "Logs are kept 2 [years. | {words}]"

  paragraph.submit(japan, "Data are kept 2 {words} Ports inspect.")
  expect printing.print(paragraph, none)
    == "[Logs | Data] are kept 2 [years. | {words} Ports inspect.]"
}

test "a delegation that gives up its option is bound by what was agreed under it" {
  var paragraph = seasons()
  text = "Logs are kept 2 {each("seasons", "months", "weeks; fines apply")}."
  expect paragraph.submit(japan, text) fails :changes_agreed
}

test "words that are added to an option aren't mistaken for giving up a deletion further on" {
  var paragraph = after_both("Log cod and 2 big rays", "Log cod and 5 big rays", "Log tuna and")
  paragraph.settle("5")
  paragraph.submit(japan, "Log tuna and small big and")
  expect printing.print(paragraph, none) == "Log [cod | tuna and small big] and [5 big rays | ]"
}

test "a version can keep an option whose words make it look as if agreed ones had moved" {
  var paragraph = after_both("Log all big cod daily", "Log all big cod weekly", "Log it daily now")
  paragraph.settle("daily")
  paragraph.submit(japan, "Log it daily now for all big cod")
  paragraph.submit(japan, "Tag it daily now for all big cod")
  expect printing.print(paragraph, none)
    == "[Log | Tag] [all big cod | it] daily [ | now for all big cod]"
}

test "a struck sentence can't come back as it read when it was struck" {
  var paragraph = after_both(
    "Vessels shall report. Logs are kept 2 years. Fines apply.",
    "Vessels shall report. Logs are kept 5 years. Fines apply.",
    "Vessels shall report. Fines apply.",
  )
  for words in ["5", ""] { paragraph.settle(words) }
  expect paragraph.submit(japan, paragraph.draft.replace("2", each("2", "5"))) fails :changes_agreed
  expect paragraph.printed() == "Vessels shall report. Fines apply."
  expect paragraph.submit(japan, paragraph.draft.replace("2", "3")) succeeds
}
