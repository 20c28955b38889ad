import ./edits

// Each edit as (the words that go, the words that come).
fn changes(original: Str, revised: Str) -> List<(Text, Text)> {
  edits_between(original, revised).map(one => (copy one.span.text_in(original), copy one.words))
}

expect changes("Report daily.", "Report daily.").is_empty()
expect changes("Report daily.", "") == [("Report daily.", "")]
expect changes("Report daily.", "Report  daily.") == [(" daily", "  daily")]

test "whole words are compared, apart from their punctuation" {
  expect changes("Vessels shall report in 30 days.", "Vessels should report in 300 days.")
    == [(" shall", " should"), (" 30", " 300")]
  expect changes("Tag tuna.", "Tag tuna, and sharks.") == [("", ", and sharks")]
}

test "a sentence is deleted or inserted whole, even if it begins as the next one does" {
  (short, long) = ("Fish. The crew logs.", "Fish. The master reports. The crew logs.")
  expect changes(long, short) == [(" The master reports.", "")]
  expect changes(short, long) == [("", " The master reports.")]
  expect changes("Fish. Rest.", "Fish.") == [(" Rest.", "")]
}

test "a deleted passage isn't cut in two by a word that it shares with what follows" {
  expect changes("A ban for all gear in all seas by 2030", "The ban all seas by 2031")
    == [("A", "The"), (" for all gear in", ""), (" 2030", " 2031")]
}

// With so few words, generated texts repeat them often.
type Word = tuna | shark | stop

fn sentence(picked: [Word]) -> Text {
  picked.map(word => if word is :stop { "." } else { " {word.name}" }).join("")
}

fn check_edits(original: Str, revised: Str) {
  found = edits_between(original, revised)
  expect edits.apply(original, Span.whole(original), found) == revised
  for at in 1..found.size { expect found[at - 1].span.to < found[at].span.from }
}

test "the edits give the revised wording, and never touch" (a: List<Word>, b: List<Word>) {
  check_edits(sentence(a), sentence(b))
}

test "the edits give the revised wording, for any characters" (a: Text, b: Text) {
  check_edits(a, b)
}
