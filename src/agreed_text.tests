// These say which later versions have to be accepted, which views.tests leaves open. They work from
// the wording alone, and know nothing of spans or edits.
import ./paragraph { Paragraph }
import ./paragraph_helpers { agree_with, both, chile, final_text, japan, printed }
import ./views
import ./words

type Place = Int where 0 <= it <= 11
type Shape = word | item | sentence
data Addition { place: Place, shape: Shape, is_agreed: Bool }
type Additions = List<Addition> where it.size <= 24

// The number makes it differ from all other wording, so that its place is clear.
fn Shape.wording(self, number: Int) -> Text {
  match self {
    :word => " cod{number}"
    :item => ", cod{number}"
    :sentence => " Ban{number} cod{number}."
  }
}

test "new words get a bracket of their own, whatever has closed at that place" (
  additions: Additions,
) {
  // The measure's wording so far, cut wherever words may be added.
  var pieces: List<Text> = ["Tag tuna", " daily."], paragraph = Paragraph(pieces.join(""))
  for number, addition in additions {
    at = 1 + addition.place % pieces.size
    (before, after) = (pieces[..at].join(""), pieces[at..].join(""))
    added = addition.shape.wording(number)
    paragraph.submit(chile, before + after)
    paragraph.submit(japan, before + added + after)
    space = if added.starts_with(" ") { " " } else { "" }
    expect printed(paragraph) == "{before}{space}[\{Chile} | {added.trim()} \{Japan}]{after}"

    agree_with(edit paragraph, if addition.is_agreed { japan } else { chile })
    expect paragraph.selection(chile) == before + after
    expect paragraph.selection(japan) == before + added + after
    if addition.is_agreed {
      pieces.insert(at, added)
    } else {
      paragraph.withdraw_version(japan)
      expect paragraph.submit(chile, before + added + after) fails :changes_agreed
    }

    expect printed(paragraph) == pieces.join("")
  }
}

// With so few words, new ones often repeat those that were agreed.
table Word | words: Str {
  a        | " a"
  all      | " all"
  cod      | " cod"
  stop     | "."
}

type Phrase = List<Word> where 1 <= it.size <= 5
type Round = List<(Place, Phrase)> where it.size <= 3
type Rounds = List<Round> where it.size <= 6

// The paragraph's words, with those of each agreement as one piece. No bracket may be open.
fn pieces_of(paragraph: Paragraph) -> List<Text> {
  view = views.paragraph_view(1, paragraph, none)
  var pieces = List<Text>()
  for part in view.parts {
    for word in words.split(part.text else "") { pieces.push(word) }
    if part.bracket is some(at) {
      pieces.push(view.brackets[at].agreed?.words else panic("a bracket is open"))
    }
  }

  pieces
}

test "a version that only adds words around the agreed ones is accepted" (rounds: Rounds) {
  var paragraph = Paragraph("Tag all cod.")
  for round in rounds {
    var pieces = pieces_of(paragraph)
    (earlier, agreements) = (pieces.join(""), paragraph.agreements)
    for (place, phrase) in round {
      pieces.insert(1 + place % pieces.size, phrase.map(it => it.words).join(""))
    }

    paragraph.submit(japan, pieces.join(""))
    expect final_text(paragraph) == earlier

    agree_with(edit paragraph, japan)
    expect printed(paragraph) == pieces.join("")
    expect paragraph.agreements.filter(it => agreements.has(it)) == agreements
  }
}

test "a version is either refused or has all of its changes in open brackets" (
  first: Phrase,
  second: Phrase,
  kept: Place,
) {
  var paragraph = Paragraph("Fish. Tag tuna daily")
  agreed = first.map(it => it.words).join("")
  paragraph.submit(chile, "Fish. Tag tuna{agreed} daily")
  paragraph.submit(japan, "Fish.")
  inner = paragraph.brackets[1].options[1].id
  paragraph.endorse(japan, inner)
  paragraph.close(inner, both)

  start = first.first_items(kept)
  text =
    "Fish. Tag tuna{start.map(it => it.words).join("")}{second.map(it => it.words).join("")} daily"
  paragraph.submit(japan, text) catch _ {
    expect start != first[..]
    return
  }

  agree_with(edit paragraph, japan)
  expect printed(paragraph) == text
}
