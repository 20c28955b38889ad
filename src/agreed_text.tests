// Which versions are accepted once some brackets have closed, and which brackets they make.
import ./paragraph { Paragraph }
import ./paragraph_helpers {
  after_logs, agree_on, agree_on_id, agree_with, both, chile, deadline, everyone, final_text, ghana,
  id_of, japan, open_id, printed, supporters_of,
}
import ./printing
import ./views
import ./words

test "a later version keeps the agreed words, and may change those next to them" {
  var paragraph = deadline()
  agree_on(edit paragraph, "60", everyone)
  stale = each("Ships shall report in 30 days.", "Vessels shall report in 2 months.", "")
  expect paragraph.submit(japan, stale) fails :changes_agreed

  paragraph.submit(japan, "Vessels shall report within 60 working days.")
  expect printing.print(paragraph, none)
    == "Vessels shall report [in | within] 60 [ | working] days."
  expect paragraph.selection(japan) == "Vessels shall report within 60 working days."
}

test "an insertion next to words that were struck out can be submitted again" {
  var paragraph = Paragraph("Fish. Rest. Log.")
  paragraph.submit(chile, "Fish. Log.")
  paragraph.submit(japan, each("Fish. Tag. Rest. Log.", "Fish. Rest. Tag. Log."))
  paragraph.endorse(ghana, id_of(paragraph, " Tag."))
  deletion = paragraph.brackets.first_where(it => not it.span.is_empty()) else panic("no deletion")
  agree_on_id(edit paragraph, deletion.options[1].id, everyone)

  paragraph.submit(japan, "Fish. Tag. Log.")
  expect supporters_of(paragraph, " Tag.") == [japan, ghana]
}

test "a passage that's still in brackets can be deleted along with what was agreed in it" {
  var paragraph = deadline()
  paragraph.submit(ghana, "Vessels shall report.")
  agree_on(edit paragraph, "60", everyone)
  paragraph.endorse(japan, id_of(paragraph, ""))
  paragraph.submit(ghana, "Ships shall report.")
  expect printing.print(paragraph, none) == "[Vessels | Ships] shall report [in 60 days | ]."
  expect supporters_of(paragraph, "") == [japan, ghana]
}

test "an insertion isn't mistaken for a change to agreed words that begin as it does" {
  var paragraph = Paragraph("Notify someone first.")
  paragraph.submit(chile, "Notify the port first.")
  agree_on(edit paragraph, "the port", everyone)
  paragraph.submit(japan, "Notify the flag State and the port first.")
  expect printing.print(paragraph, none) == "Notify [ | the flag State and] the port first."
}

test "a sentence can be added after an agreed one, and another between the two" {
  var paragraph = after_logs("Logs are kept.")
  paragraph.submit(japan, "Vessels shall report. Logs are kept. Fines apply.")
  expect printed(paragraph)
    == `Vessels shall report. Logs are kept. [{Chile} | Fines apply. {Japan}]`
  expect paragraph.close(open_id(paragraph, each("", "Fines apply.")), both) fails :no_consensus

  agree_on(edit paragraph, "Fines apply.")
  paragraph.submit(chile, "Vessels shall report. Logs are kept. Ports inspect. Fines apply.")
  expect printed(paragraph)
    == `Vessels shall report. Logs are kept. [{Japan} | Ports inspect. {Chile}] Fines apply.`
}

test "sentences before and after an agreed one get a bracket each" {
  var paragraph = after_logs("Logs are kept.")
  paragraph.submit(japan, "Vessels shall report. Fines apply. Logs are kept.")
  paragraph.submit(chile, "Vessels shall report. Logs are kept. Ports inspect.")
  expect printed(paragraph)
    == `Vessels shall report. [{Chile} | Fines apply. {Japan}] Logs are kept. `
      + `[{Japan} | Ports inspect. {Chile}]`
}

test "an agreed sentence can't be changed or dropped along with adding one" {
  var paragraph = after_logs("Logs are kept.")
  text = "Vessels shall report.{each(" Logs are not kept.", "")} Fines apply."
  expect paragraph.submit(japan, text) fails :changes_agreed
  expect printed(paragraph) == "Vessels shall report. Logs are kept."
}

test "an item that's added to an agreed list is pooled, and needs everyone's support" {
  var paragraph = Paragraph("This applies to bigeye and skipjack.")
  paragraph.submit(chile, "This applies to bigeye, yellowfin and skipjack.")
  agree_on(edit paragraph, ", yellowfin", everyone)
  longer = "This applies to bigeye, yellowfin, albacore and skipjack."
  for delegation in [japan, ghana] { paragraph.submit(delegation, longer) }
  expect printed(paragraph)
    == `This applies to bigeye, yellowfin[{Chile} | , albacore {Japan, Ghana}] and skipjack.`

  albacore = open_id(paragraph, ", albacore")
  expect paragraph.close(albacore, everyone) fails :no_consensus
  paragraph.endorse(chile, albacore)
  paragraph.close(albacore, everyone)
  expect printed(paragraph) == longer
}

test "words that repeat agreed ones can be added on both sides of them at once" {
  var paragraph = after_logs("Logs are kept.")
  paragraph.submit(
    japan,
    "Vessels shall report. Logs are signed, and copies are sent. Logs are kept. Copies are kept.",
  )
  expect printed(paragraph)
    == `Vessels shall report. [{Chile} | Logs are signed, and copies are sent. {Japan}] `
      + `Logs are kept. [{Chile} | Copies are kept. {Japan}]`
}

test "a sentence that begins as an agreed one does can be replaced" {
  var paragraph = Paragraph("Fish. Logs are sent.")
  paragraph.submit(chile, "Fish. Logs are sent. Logs are kept.")
  agree_on(edit paragraph, "Logs are kept.")
  paragraph.submit(japan, "Fish. Tag it; Logs are kept.")
  expect printing.print(paragraph, none) == "Fish. [Logs are sent. | Tag it;] Logs are kept."
}

test "agreed words that are changed aren't mistaken for the same words further on" {
  var paragraph = Paragraph("Vessels may report. Ports shall inspect.")
  paragraph.submit(chile, "Vessels shall report. Ports shall inspect.")
  agree_on(edit paragraph, "shall")
  expect paragraph.submit(japan, "Vessels must report. Ports shall inspect.") fails :changes_agreed
}

test "a copy of agreed words goes where it first ends a sentence, or else after them" {
  var sentence = after_logs("Logs are kept.")
  sentence.submit(japan, "Vessels shall report. Logs are kept. Logs are kept.")
  expect printing.print(sentence, none)
    == "Vessels shall report. [ | Logs are kept.] Logs are kept."

  var word = Paragraph("Fines are high.")
  word.submit(chile, "Fines are very high.")
  agree_on(edit word, "very")
  word.submit(japan, "Fines are very very high.")
  expect printing.print(word, none) == "Fines are very [ | very] high."
}

test "words can be added after an agreed insertion that ends in a space" {
  (space, end) = (each(" ", "\n"), each("", "\n"))
  var paragraph = Paragraph("Fish.")
  paragraph.submit(chile, "Fish. Log.{space}")
  agree_on(edit paragraph, "Log.")
  paragraph.submit(japan, "Fish. Log.{space}Tag.{end}")
  agree_on(edit paragraph, "Tag.")
  expect printed(paragraph) == "Fish. Log.{space}Tag.{end}"
}

test "the last word can be changed once the space after it has been struck out" {
  var paragraph = Paragraph("Log the catch\n")
  paragraph.submit(chile, "Log the catch")
  agree_on_id(edit paragraph, id_of(paragraph, ""), everyone)
  paragraph.submit(japan, "Log the haul")
  expect printed(paragraph) == `Log the [catch {Chile} | haul {Japan}]`
}

test "a delegation that gives up deleting a passage is bound by what was agreed in it" {
  var paragraph = Paragraph("Fish. Tag bigeye and skipjack.")
  paragraph.submit(japan, "Fish.")
  paragraph.submit(chile, "Fish. Tag bigeye, yellowfin and skipjack.")
  agree_on(edit paragraph, ", yellowfin")
  expect paragraph.submit(japan, "Fish. Tag bigeye, cod and skipjack.") fails :changes_agreed
  paragraph.submit(japan, "Fish. Tag bigeye, yellowfin, albacore and skipjack.")
  expect printing.print(paragraph, none)
    == "Fish. Tag bigeye, yellowfin[ | , albacore] and skipjack."
}

// The rest draw later versions, and say which have to be accepted, which views.tests leaves open.
// They work from the wording alone, and know nothing of spans or edits.
type Place = Int where 0 <= it <= 11
type Shape = word | item | sentence
data Addition { place: Place, shape: Shape, is_agreed: Bool }
type Additions = List<Addition> where it.size <= 24

// The number makes it differ from all other wording, so that its place is clear.
fn Shape.wording(self, number: Int) -> Text {
  match self {
    :word => " cod{number}"
    :item => ", cod{number}"
    :sentence => " Ban{number} cod{number}."
  }
}

test "new words get a bracket of their own, whatever has closed at that place" (
  additions: Additions,
) {
  // The measure's wording so far, cut wherever words may be added.
  var pieces: List<Text> = ["Tag tuna", " daily."], paragraph = Paragraph(pieces.join(""))
  for number, addition in additions {
    at = 1 + addition.place % pieces.size
    (before, after) = (pieces[..at].join(""), pieces[at..].join(""))
    added = addition.shape.wording(number)
    paragraph.submit(chile, before + after)
    paragraph.submit(japan, before + added + after)
    space = if added.starts_with(" ") { " " } else { "" }
    expect printed(paragraph) == "{before}{space}[\{Chile} | {added.trim()} \{Japan}]{after}"

    agree_with(edit paragraph, if addition.is_agreed { japan } else { chile })
    expect paragraph.selection(chile) == before + after
    expect paragraph.selection(japan) == before + added + after
    if addition.is_agreed {
      pieces.insert(at, added)
    } else {
      paragraph.withdraw_version(japan)
      expect paragraph.submit(chile, before + added + after) fails :changes_agreed
    }

    expect printed(paragraph) == pieces.join("")
  }
}

// With so few words, new ones often repeat those that were agreed.
table Word | words: Str {
  a        | " a"
  all      | " all"
  cod      | " cod"
  stop     | "."
}

type Phrase = List<Word> where 1 <= it.size <= 5
type Round = List<(Place, Phrase)> where it.size <= 3
type Rounds = List<Round> where it.size <= 6

// The paragraph's words, with those of each agreement as one piece. No bracket may be open.
fn pieces_of(paragraph: Paragraph) -> List<Text> {
  view = views.paragraph_view(1, paragraph, none)
  var pieces = List<Text>()
  for part in view.parts {
    for word in words.split(part.text else "") { pieces.push(word) }
    if part.bracket is some(at) {
      pieces.push(view.brackets[at].agreed?.words else panic("a bracket is open"))
    }
  }

  pieces
}

test "a version that only adds words around the agreed ones is accepted" (rounds: Rounds) {
  var paragraph = Paragraph("Tag all cod.")
  for round in rounds {
    var pieces = pieces_of(paragraph)
    (earlier, agreements) = (pieces.join(""), paragraph.agreements)
    for (place, phrase) in round {
      pieces.insert(1 + place % pieces.size, phrase.map(it => it.words).join(""))
    }

    paragraph.submit(japan, pieces.join(""))
    expect final_text(paragraph) == earlier

    agree_with(edit paragraph, japan)
    expect printed(paragraph) == pieces.join("")
    expect paragraph.agreements.filter(it => agreements.has(it)) == agreements
  }
}

test "a version is either refused or has all of its changes in open brackets" (
  first: Phrase,
  second: Phrase,
  kept: Place,
) {
  var paragraph = Paragraph("Fish. Tag tuna daily")
  agreed = first.map(it => it.words).join("")
  paragraph.submit(chile, "Fish. Tag tuna{agreed} daily")
  paragraph.submit(japan, "Fish.")
  inner = paragraph.brackets[1].options[1].id
  paragraph.endorse(japan, inner)
  paragraph.close(inner, both)

  start = first.first_items(kept)
  text =
    "Fish. Tag tuna{start.map(it => it.words).join("")}{second.map(it => it.words).join("")} daily"
  paragraph.submit(japan, text) catch _ {
    expect start != first[..]
    return
  }

  agree_with(edit paragraph, japan)
  expect printed(paragraph) == text
}
