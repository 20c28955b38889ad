import ./compare

fn version_of(draft: Str, delegation: DelegationId, text: Str) -> Version {
  Version { delegation, text, edits: compare.edits_between(draft, text) }
}

fn combined(draft: Str, texts: [Str]) -> List<Bracket> {
  combine(draft, List.filled_by(texts.size, at => version_of(draft, at, texts[at])))
}

// Each bracket as its options' words, with their proposers.
fn outline(draft: Str, texts: [Str]) -> List<Text> {
  combined(draft, texts)
    .map(bracket => bracket.options.map(it => "{it.words}{it.proposers}").join(" /"))
}

test "identical proposals are pooled, whatever else their versions change" {
  texts = ["Ships should log 30 days.", "Ships should log 60 days.", "Ships may log 30 days."]
  expect outline("Ships shall log 30 days.", texts)
    == [" shall[] / may[2] / should[0, 1]", " 30[0, 2] / 60[1]"]
}

test "alternatives nest inside a proposed deletion, and deletions inside each other" {
  texts = ["Fish.", "Fish. Log 60 days at sea.", "Fish. Log at sea."]
  expect outline("Fish. Log 30 days at sea.", texts)
    == [" Log 30 days at sea.[1, 2] /[0]", " 30 days[1] /[2]", " 30[] / 60[1]"]
}

test "deletions that cross share a bracket, and smaller edits still nest in it" {
  expect outline("a b c d e f", ["a e f", "a b c f", "a X c d e f"])
    == [" b c d e[2] / b c[1] / e[0]", " b[] / X[2]"]
}

test "an insertion at the edge of a deletion is outside it" {
  expect outline("Fish. Rest.", ["Fish.", "Fish. Rest. Log it"])
    == [" Rest.[1] /[0]", "[0] / Log it[1]"]
}

type Word = tuna | shark | cod | stop

fn sentence(picked: [Word]) -> Text {
  picked.map(word => if word is :stop { "." } else { " {word.name}" }).join("")
}

test "brackets nest properly, and hold every version" (base: List<Word>, others: List<List<Word>>) {
  (draft, texts) = (sentence(base), others.first_items(100).map(sentence))
  brackets = combined(draft, texts.map(text => text[..]))
  for delegation, text in texts {
    expect select(draft, brackets, version_of(draft, delegation, text)) == text
  }

  for at, bracket in brackets {
    expect Set.of(bracket.options.map(it => it.words)).size == bracket.options.size > 1
    for later in brackets[at + 1..] {
      expect bracket.span.encloses(later.span) or bracket.span.to <= later.span.from
      expect bracket.span != later.span
    }
  }
}
