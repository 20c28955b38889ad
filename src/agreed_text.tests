// These say which later versions have to be accepted, which views.tests leaves open. They work from
// the wording alone, and know nothing of spans or edits.
import random
import ./measure { DelegationId }
import ./paragraph { Paragraph }
import ./paragraph_helpers {
  agree_on_id, agree_with, both, chile, everyone, final_text, id_of, japan, open_brackets, printed,
  up_to_date_text,
}
import ./views
import ./words

type Place = Int where 0 <= it <= 11
type Shape = word | item | sentence
data Addition { place: Place, shape: Shape, is_agreed: Bool }
type Additions = List<Addition> where it.size <= 24

// The number makes it differ from all other wording, so that its place is clear.
fn Shape.wording(self, number: Int) -> Text {
  match self {
    :word => " cod{number}"
    :item => ", cod{number}"
    :sentence => " Ban{number} cod{number}."
  }
}

test "new words get a bracket of their own, whatever has closed at that place" (
  additions: Additions,
) {
  // The measure's wording so far, cut wherever words may be added.
  var pieces: List<Text> = ["Tag tuna", " daily."], paragraph = Paragraph(pieces.join(""))
  for number, addition in additions {
    at = 1 + addition.place % pieces.size
    (before, after) = (pieces[..at].join(""), pieces[at..].join(""))
    added = addition.shape.wording(number)
    paragraph.submit(chile, before + after)
    paragraph.submit(japan, before + added + after)
    space = if added.starts_with(" ") { " " } else { "" }
    expect printed(paragraph) == "{before}{space}[\{Chile} | {added.trim()} \{Japan}]{after}"

    agree_with(edit paragraph, if addition.is_agreed { japan } else { chile })
    expect paragraph.selection(chile) == before + after
    expect paragraph.selection(japan) == before + added + after
    if addition.is_agreed {
      pieces.insert(at, added)
    } else {
      paragraph.withdraw_version(japan)
      expect paragraph.submit(chile, before + added + after) fails :changes_agreed
    }

    expect printed(paragraph) == pieces.join("")
  }
}

// With so few words, new ones often repeat those that were agreed.
table Word | words: Str {
  a        | " a"
  all      | " all"
  cod      | " cod"
  stop     | "."
}

type Phrase = List<Word> where 1 <= it.size <= 5
type Round = List<(Place, Phrase)> where it.size <= 3
type Rounds = List<Round> where it.size <= 6

// The paragraph's words, with those of each agreement as one piece. No bracket may be open.
fn pieces_of(paragraph: Paragraph) -> List<Text> {
  view = views.paragraph_view(1, paragraph, none)
  var pieces = List<Text>()
  for part in view.parts {
    for word in words.split(part.text else "") { pieces.push(word) }
    if part.bracket is some(at) {
      pieces.push(view.brackets[at].agreed?.words else panic("a bracket is open"))
    }
  }

  pieces
}

test "a version that only adds words around the agreed ones is accepted" (rounds: Rounds) {
  var paragraph = Paragraph("Tag all cod.")
  for round in rounds {
    var pieces = pieces_of(paragraph)
    (earlier, agreements) = (pieces.join(""), paragraph.agreements)
    for (place, phrase) in round {
      pieces.insert(1 + place % pieces.size, phrase.map(it => it.words).join(""))
    }

    paragraph.submit(japan, pieces.join(""))
    expect final_text(paragraph) == earlier

    agree_with(edit paragraph, japan)
    expect printed(paragraph) == pieces.join("")
    expect paragraph.agreements.filter(it => agreements.has(it)) == agreements
  }
}

test "a version is either refused or has all of its changes in open brackets" (
  first: Phrase,
  second: Phrase,
  kept: Place,
) {
  var paragraph = Paragraph("Fish. Tag tuna daily")
  agreed = first.map(it => it.words).join("")
  paragraph.submit(chile, "Fish. Tag tuna{agreed} daily")
  paragraph.submit(japan, "Fish.")
  inner = paragraph.brackets[1].options[1].id
  paragraph.endorse(japan, inner)
  paragraph.close(inner, both)

  start = first.first_items(kept)
  text =
    "Fish. Tag tuna{start.map(it => it.words).join("")}{second.map(it => it.words).join("")} daily"
  paragraph.submit(japan, text) catch _ {
    expect start != first[..]
    return
  }

  agree_with(edit paragraph, japan)
  expect printed(paragraph) == text
}

test "a version that's brought up to date doesn't run into the agreed words" {
  var paragraph = Paragraph("Tag tuna/* daily")
  paragraph.submit(chile, "Tag tuna and* daily")
  paragraph.submit(japan, "Tag tuna/cod daily")
  agree_on_id(edit paragraph, id_of(paragraph, " and"))
  expect up_to_date_text(paragraph, japan) == "Tag tuna and cod daily"
}

table Filler | words: Str {
  nothing    | ""
  spaced     | " and"
  unspaced   | "cod"
  mark       | ","
}

test "a version that's brought up to date reads as it would if all of its options were agreed" {
  var paragraph = Paragraph("Tag tuna/*+daily")
  marks: List<Text> = ["/", "*", "+"]

  // Others open a bracket on each mark. Japan rewords them all, and one closes on Chile's words.
  for at, mark in marks { paragraph.submit(2 + at, paragraph.draft.replace(mark, "!")) }

  paragraph.submit(japan, paragraph.draft)
  for mark in marks {
    paragraph.reword(japan, id_of(paragraph, mark), each(Filler.all).words)
  }

  settled = each(0..3)
  paragraph.submit(chile, paragraph.draft)
  paragraph.reword(chile, id_of(paragraph, marks[settled]), each(Filler.all).words)
  own = paragraph.brackets[settled].options.first_where(it => it.proposers.has(chile))
  agree_on_id(edit paragraph, own?.id else panic("Chile has an option"))

  text = up_to_date_text(paragraph, japan)
  agree_with(edit paragraph, japan)
  expect text.words().list() == printed(paragraph).words().list()
  expect not text.contains("  ") or printed(paragraph).contains("  ")
}

// A random negotiation in which changes often cross, and no word comes twice.
fn negotiate(edit rng: random.Rng) -> Paragraph {
  draft = List.filled_by(10, at => " d{at}")
  var paragraph = Paragraph("Rule 1:{draft.join("")}")
  for by in everyone {
    var own = copy draft
    for number in 0..1 + rng.below(3) {
      at = rng.below(own.size + 1)
      own.remove_range(at, min(at + rng.below(5), own.size))
      if rng.below(3) > 0 { own.insert(at, " new{by}x{number}") }
    }

    paragraph.submit(by, "Rule 1:{own.join("")}")
  }

  // Only the innermost brackets close, so that those around them stay open.
  for _ in 0..1 + rng.below(2) {
    open = open_brackets(paragraph)
    options = open
      .filter(it => not open.any(inner => it.span.encloses(inner.span)))
      .flat_map(it => it.options)
    if options.is_empty() { break }
    agree_on_id(edit paragraph, options[rng.below(options.size)].id, everyone)
  }

  paragraph
}

// The words of each option that the delegation proposes in place of the draft's, in an open
// bracket.
fn open_proposals(paragraph: Paragraph, by: DelegationId) -> List<Text> {
  options = open_brackets(paragraph).flat_map(it => copy it.options[1..])
  options.filter(it => it.proposers.has(by)).map(it => it.words)
}

test "a version that's brought up to date has only its own words and agreed ones" (seed: u64) {
  var rng = random.new(seed)
  for _ in 0..20 {
    paragraph = negotiate(edit rng)
    for by in everyone {
      text = up_to_date_text(paragraph, by)
      allowed = paragraph.selection(by) + paragraph.agreements.map(it => it.words).join("")
      for word in text.words() { expect allowed.words().has(word) }
      for word in open_proposals(paragraph, by).join("").words() {
        if word.starts_with("new") { expect text.words().has(word) }
      }

      var resubmitted = copy paragraph
      expect resubmitted.submit(by, text) succeeds
    }
  }
}

test "a delegation can add any words to its own open option, and then change others" (seed: u64) {
  var rng = random.new(seed)
  for _ in 0..20 {
    paragraph = negotiate(edit rng)
    struck = paragraph.agreements
      .filter(it => it.as_edit().is_deletion())
      .map(it => it.span.text_in(paragraph.draft))
      .join("")
    for by in everyone {
      for option in open_proposals(paragraph, by) {
        last = option.words().last() else continue
        if not last.starts_with("new") { continue }

        // The draft's words are the ones that can be mistaken, but struck ones mustn't come back.
        picked = List.filled_by(rng.below(4), _ => " d{rng.below(10)}")
        added = picked.filter(it => not struck.contains(it)).join("")
        text = up_to_date_text(paragraph, by).replace(last, last + added)
        var later = copy paragraph
        expect later.submit(by, text) succeeds
        expect later.submit(by, text.replace("Rule 1", "Rule 2")) succeeds
      }
    }
  }
}
