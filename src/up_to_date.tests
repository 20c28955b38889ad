import random
import ./paragraph { Draft, Paragraph }
import ./paragraph_helpers {
  agree_on_id, agree_with, chile, everyone, ghana, id_of, japan, printed, proposed_words,
  random_negotiation, up_to_date_text,
}

test "a version that's brought up to date doesn't run into the agreed words" {
  var paragraph = Paragraph("Tag tuna/* daily")
  paragraph.submit(chile, "Tag tuna and* daily")
  paragraph.submit(japan, "Tag tuna/cod daily")
  agree_on_id(edit paragraph, id_of(paragraph, " and"))
  expect up_to_date_text(paragraph, japan) == "Tag tuna and cod daily"
}

table Filler | words: Str {
  nothing    | ""
  spaced     | " and"
  unspaced   | "cod"
  mark       | ","
}

test "a version that's brought up to date reads as it would if all of its options were agreed" {
  var paragraph = Paragraph("Tag tuna/*+daily")
  marks: List<Text> = ["/", "*", "+"]

  // Others open a bracket on each mark. Japan rewords them all, and one closes on Chile's words.
  for at, mark in marks { paragraph.submit(2 + at, paragraph.draft.replace(mark, "!")) }

  paragraph.submit(japan, paragraph.draft)
  for mark in marks {
    paragraph.reword(japan, id_of(paragraph, mark), each(Filler.all).words)
  }

  settled = each(0..3)
  paragraph.submit(chile, paragraph.draft)
  paragraph.reword(chile, id_of(paragraph, marks[settled]), each(Filler.all).words)
  own = paragraph.brackets[settled].options.first_where(it => it.proposers.has(chile))
  agree_on_id(edit paragraph, own?.id else panic("Chile has an option"))

  text = up_to_date_text(paragraph, japan)
  agree_with(edit paragraph, japan)
  expect text.words().list() == printed(paragraph).words().list()
  expect not text.contains("  ") or printed(paragraph).contains("  ")
}

// Chile, Ghana and Japan have submitted these, and then everyone has agreed on option 2.
fn after_crossing(draft: Draft, chiles: Str, ghanas: Str, japans: Str) -> Paragraph {
  var paragraph = Paragraph(draft)
  for (by, text) in [(chile, chiles), (ghana, ghanas), (japan, japans)] {
    paragraph.submit(by, text)
  }

  agree_on_id(edit paragraph, 2, everyone)
  paragraph
}

test "a version that crosses an agreement doesn't get back the draft's words inside it" {
  (draft, chiles, ghanas, japans) = each(
    (
      "Vessels shall report catches to the Secretariat every month in writing.",
      "Vessels shall report catches in writing.",
      "Vessels shall report catches.",
      "Vessels shall report landings via the Secretariat in writing.",
    ),
    (
      "Large vessels may not transship at sea in May.",
      "Large vessels shall land catches in May.",
      "Large vessels are exempt.",
      "Large seiners shall not transship at night in May.",
    ),
  )
  expect after_crossing(draft, chiles, ghanas, japans).up_to_date(japan)?.text == japans
}

test "an open option takes up an agreement inside it, unless it has words of its own there" {
  (own, wanted) = each((72, 90), (60, 60))
  var paragraph = after_crossing(
    "The closure lasts 72 days each calendar year.",
    "The closure lasts 90 days each calendar year.",
    "The closure covers one calendar year.",
    "The closure lasts {own} days per season.",
  )
  expect paragraph.up_to_date(japan)?.text == "The closure lasts {wanted} days per season."
  expect paragraph.submit(japan, "A closure lasts {wanted} days per season.") succeeds
  expect paragraph.submit(
    japan,
    "A closure lasts 60 days each calendar year.",
  ) fails :changes_agreed
}

test "a version that's brought up to date has only its own words and agreed ones" (seed: u64) {
  var rng = random.new(seed)
  for _ in 0..20 {
    paragraph = random_negotiation(edit rng)
    for by in everyone {
      text = up_to_date_text(paragraph, by)
      allowed = paragraph.selection(by) + paragraph.agreements.map(it => it.words).join("")
      for word in text.words() { expect allowed.words().has(word) }
      for word in proposed_words(paragraph, by).join("").words() {
        if word.starts_with("new") { expect text.words().has(word) }
      }

      var resubmitted = copy paragraph
      expect resubmitted.submit(by, text) succeeds
    }
  }
}
