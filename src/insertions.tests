// Chile makes an insertion, and Japan makes the same one while it changes the words beside it.
// These work from the wording alone, and know what the text has to be once every bracket has
// closed.
import ./brackets { Bracket }
import ./conduct
import ./measure { DelegationId }
import ./paragraph { Paragraph, Refusal }
import ./paragraph_helpers {
  after_both, agree_on, printed, agree_on_all, agree_on_id, both, chile, japan,
}
import ./printing

// It has none of the new words, since a word that it has is compared as unchanged.
const draft: List<Text> = [
  " Ships", " shall", " report", ";", " Fines", " apply", ";", " Tag", " cod",
]

table Insertion | words: Str {
  word          | " not"
  phrase        | " not ever"
  item          | ", not sharks"
  sentence      | " Logs are not kept."
}

fn joined(pieces: [Text]) -> Text { pieces.join("").trim_start() }

// The store's rules have to allow it.
fn change(edit paragraph: Paragraph, by: DelegationId, make: fn(edit Paragraph) fails Refusal) {
  before = copy paragraph
  make(edit paragraph)
  expect conduct.reproduces_versions(before, paragraph)
  expect conduct.speaks_only_for_self(:delegate(by), before, paragraph)
}

// The position of a change to the draft, which is Japan's if it has one.
fn japans_change(bracket: Bracket) -> Int {
  1 + (bracket.options[1..].find_where(it => it.proposers.has(japan)) else 0)
}

test "an insertion that two delegations make is supported by both, and goes in once" {
  (at, insertion) = (each(0..=draft.size), each(Insertion.all))

  // Japan has its `own` words in place of `draft[from..to]`, on one side of the insertion.
  (is_before, removed, own) = (each(true, false), each(1, 2), each("", " x", " x y"))
  (from, to) = if is_before { (at - removed, at) } else { (at, at + removed) }
  if from < 0 or to > draft.size { return }

  (head, tail, inserted) = (copy draft[..at], copy draft[at..], copy insertion.words)
  new = if is_before { own + inserted } else { inserted + own }
  texts = [
    joined(head + [inserted] + tail),
    joined((copy draft[..from]) + [new] + (copy draft[to..])),
  ]

  // Something may have been struck out or turned down at that place.
  (plain, longer) = (joined(draft), joined(head + [" gone"] + tail))
  var paragraph = Paragraph(each(plain, longer))
  if paragraph.draft == longer {
    paragraph.submit(chile, plain)
    agree_on_all(edit paragraph, japans_change, goes_backwards: false)
  } else if each(false, true) {
    paragraph.submit(chile, longer)
    agree_on_id(edit paragraph, 1)
  }

  first = each(chile, japan)
  for by in [first, 1 - first] { change(edit paragraph, by, it => it.submit(by, texts[by])) }
  for bracket in paragraph.brackets {
    for option in bracket.options {
      if option.words.contains("not") { expect paragraph.supporters(bracket.span, option) == both }
    }
  }

  agree_on_all(edit paragraph, japans_change, goes_backwards: each(false, true))
  expect printing.print(paragraph, none) == texts[japan]
}

test "an insertion is pooled in a script that has no spaces" {
  var paragraph = after_both("船舶应丢弃鲨鱼。", "船舶应不丢弃鲨鱼。", "船舶应不保留鲨鱼。")
  expect printed(paragraph) == `船舶应[ | 不 {Chile, Japan}][丢弃 {Chile} | 保留 {Japan}]鲨鱼。`
  for words in ["不", "保留"] { agree_on(edit paragraph, words) }
  expect printed(paragraph) == "船舶应不保留鲨鱼。"
}
