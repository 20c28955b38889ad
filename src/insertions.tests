// Pooling an insertion with another delegation's replacement. paragraph.tests has the case of a
// paragraph that was saved before that was done.
import ./brackets { Bracket }
import ./conduct
import ./measure { DelegationId }
import ./paragraph { Paragraph, Refusal }
import ./paragraph_helpers {
  after_both, agree_on, agree_on_all, agree_on_id, both, chile, ghana, japan, open_id, printed,
  supporters_of,
}
import ./printing

fn sharks() -> Paragraph {
  after_both(
    "Vessels shall discard sharks.",
    "Vessels shall not discard sharks.",
    "Vessels shall not retain sharks.",
  )
}

test "an insertion that begins another delegation's replacement is proposed by both" {
  var paragraph = sharks()
  expect printed(paragraph)
    == `Vessels shall [ | not {Chile, Japan}] [discard {Chile} | retain {Japan}] sharks.`
  paragraph.close(open_id(paragraph, "not"), both)
  expect paragraph.up_to_date(japan)?.text == "Vessels shall not retain sharks."
  agree_on(edit paragraph, "retain")
  expect printed(paragraph) == "Vessels shall not retain sharks."
}

test "an insertion that ends another delegation's replacement is proposed by both" {
  paragraph = after_both(
    "Vessels may discard sharks.",
    "Vessels may not discard sharks.",
    "Vessels shall not discard sharks.",
  )
  expect printed(paragraph)
    == `Vessels [may {Chile} | shall {Japan}] [ | not {Chile, Japan}] discard sharks.`
}

test "a new sentence that begins another delegation's replacement is proposed by both" {
  paragraph = after_both(
    "Vessels shall report. Fines apply.",
    "Vessels shall report. Logs are kept. Fines apply.",
    "Vessels shall report. Logs are kept. Penalties apply.",
  )
  expect printed(paragraph)
    == `Vessels shall report. [ | Logs are kept. {Chile, Japan}] `
      + `[Fines {Chile} | Penalties {Japan}] apply.`
}

test "a pooled insertion and the rest of the replacement close apart, in either order" {
  var paragraph = sharks()
  choices = [each("not", ""), each("discard", "retain")]
  for at in each([0, 1], [1, 0]) { agree_on(edit paragraph, choices[at]) }
  text = "Vessels shall {choices.join(" ").trim()} sharks."
  expect printed(paragraph) == text
  expect paragraph.up_to_date(japan)?.text == text
  expect paragraph.selection(japan) == "Vessels shall not retain sharks."
}

test "a pooled insertion and the rest keep their endorsements when its first proposer goes" {
  var paragraph = sharks()
  for words in ["not", "retain"] { paragraph.endorse(ghana, open_id(paragraph, words)) }
  paragraph.withdraw_version(chile)
  paragraph.submit(japan, "{each("Vessels", "Ships")} shall not retain sharks.")
  for words in [" not", " retain"] { expect supporters_of(paragraph, words) == [japan, ghana] }
}

test "a withdrawal from a replacement goes for an insertion that's cut off it later" {
  var paragraph = Paragraph("Vessels shall discard sharks.")
  paragraph.submit(japan, "Vessels shall not retain sharks.")
  paragraph.withdraw(japan, open_id(paragraph, "not retain"))
  paragraph.submit(chile, "Vessels shall not discard sharks.")
  expect printed(paragraph) == `Vessels shall [ | not {Chile}] [discard {Chile}] sharks.`

  var pooled = sharks()
  pooled.withdraw(japan, open_id(pooled, "retain"))
  expect supporters_of(pooled, " not") == both
}

test "a rewording is pooled with an insertion, and each of the pieces can be reworded" {
  var paragraph = sharks()
  paragraph.submit(japan, "Vessels shall keep sharks.")
  paragraph.reword(japan, open_id(paragraph, "keep"), "not keep")
  expect supporters_of(paragraph, " not") == both
  paragraph.reword(japan, open_id(paragraph, "keep"), "land")
  paragraph.reword(japan, open_id(paragraph, "not"), "never")
  expect paragraph.selection(japan) == "Vessels shall never land sharks."
}

test "a replacement shares the longest insertion at each of its edges, in any order" {
  var paragraph = Paragraph("Ships shall discard cod.")
  var left: List<Text> = ["not discard", "not ever discard live", "not ever retain live"]
  while not left.is_empty() {
    by = left.size - 1
    paragraph.submit(by, "Ships shall {left.remove(each(0..left.size))} cod.")
  }

  expect printing.print(paragraph, none)
    == "Ships shall [ | not | not ever] [discard | retain] [ | live] cod."
}

test "only a whole insertion is pooled, as whole words, and at the edge that touches it" {
  (inserted, replacement) = each(
    ("not ever", "not retain"),
    ("not", "notify"),
    ("not", "not-retain"),
    ("not", "retain not"),
    ("not", "Not retain"),
  )
  paragraph = after_both(
    "Ships shall discard cod.",
    "Ships shall {inserted} discard cod.",
    "Ships shall {replacement} cod.",
  )
  expect printing.print(paragraph, none)
    == "Ships shall [ | {inserted}] [discard | {replacement}] cod."
}

test "a later replacement isn't pooled with an insertion that has closed" {
  var paragraph = Paragraph("Fines are high.")
  paragraph.submit(chile, "Fines are very high.")
  agreed = each(" very", "")
  agree_on(edit paragraph, agreed.trim())
  paragraph.submit(japan, "Fines are{agreed} very low.")
  expect printing.print(paragraph, none) == "Fines are{agreed} [high | very low]."
}

test "an insertion isn't pooled with a replacement on the other side of agreed words" {
  var paragraph = Paragraph("Ships shall discard cod.")
  paragraph.submit(japan, "Ships shall not retain cod.")
  paragraph.submit(chile, "Ships shall now discard cod.")
  agree_on(edit paragraph, "now")
  paragraph.submit(chile, "Ships shall not now discard cod.")
  expect printing.print(paragraph, none) == "Ships shall [ | not] now [discard | not retain] cod."
}

test "an insertion is pooled in a script that has no spaces" {
  var paragraph = after_both("船舶应丢弃鲨鱼。", "船舶应不丢弃鲨鱼。", "船舶应不保留鲨鱼。")
  expect printed(paragraph) == `船舶应[ | 不 {Chile, Japan}][丢弃 {Chile} | 保留 {Japan}]鲨鱼。`
  for words in ["不", "保留"] { agree_on(edit paragraph, words) }
  expect printed(paragraph) == "船舶应不保留鲨鱼。"
}

// In the rest, Chile makes an insertion, and Japan makes the same one while it changes the words
// beside it. They work from the wording alone, and know what the text has to be once every bracket
// has closed. The draft has none of the new words, since a word that it has is compared as
// unchanged.
const draft: List<Text> = [
  " Ships", " shall", " report", ";", " Fines", " apply", ";", " Tag", " cod",
]

table Insertion | words: Str {
  word          | " not"
  phrase        | " not ever"
  item          | ", not sharks"
  sentence      | " Logs are not kept."
}

fn joined(pieces: [Text]) -> Text { pieces.join("").trim_start() }

// The store's rules have to allow it.
fn change(edit paragraph: Paragraph, by: DelegationId, make: fn(edit Paragraph) fails Refusal) {
  before = copy paragraph
  make(edit paragraph)
  expect conduct.reproduces_versions(before, paragraph)
  expect conduct.speaks_only_for_self(:delegate(by), before, paragraph)
}

// The position of a change to the draft, which is Japan's if it has one.
fn japans_change(bracket: Bracket) -> Int {
  1 + (bracket.options[1..].find_where(it => it.proposers.has(japan)) else 0)
}

test "an insertion that two delegations make is supported by both, and goes in once" {
  (at, insertion) = (each(0..=draft.size), each(Insertion.all))

  // Japan has its `own` words in place of `draft[from..to]`, on one side of the insertion.
  (is_before, removed, own) = (each(true, false), each(1, 2), each("", " x", " x y"))
  (from, to) = if is_before { (at - removed, at) } else { (at, at + removed) }
  if from < 0 or to > draft.size { return }

  (head, tail, inserted) = (copy draft[..at], copy draft[at..], copy insertion.words)
  new = if is_before { own + inserted } else { inserted + own }
  texts = [
    joined(head + [inserted] + tail),
    joined((copy draft[..from]) + [new] + (copy draft[to..])),
  ]

  // Something may have been struck out or turned down at that place.
  (plain, longer) = (joined(draft), joined(head + [" gone"] + tail))
  var paragraph = Paragraph(each(plain, longer))
  if paragraph.draft == longer {
    paragraph.submit(chile, plain)
    agree_on_all(edit paragraph, japans_change, goes_backwards: false)
  } else if each(false, true) {
    paragraph.submit(chile, longer)
    agree_on_id(edit paragraph, 1)
  }

  first = each(chile, japan)
  for by in [first, 1 - first] { change(edit paragraph, by, it => it.submit(by, texts[by])) }
  for bracket in paragraph.brackets {
    for option in bracket.options {
      if option.words.contains("not") { expect paragraph.supporters(bracket.span, option) == both }
    }
  }

  agree_on_all(edit paragraph, japans_change, goes_backwards: each(false, true))
  expect printing.print(paragraph, none) == texts[japan]
}
