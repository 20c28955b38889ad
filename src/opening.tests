import ./edits { Edit, Span }
import ./paragraph { Paragraph }
import ./paragraph_helpers { agree_on_id, open_brackets }
import ./printing

type Party = Int where 0 <= it <= 1
type Small = Int where 0 <= it <= 3

// Replaces `count` of the words agreed so far with `added` new ones, or closes a bracket.
type Step =
  | submit(by: Party, from: Small, count: Small, added: Small)
  | close(bracket: Small, option: Small)

type Steps = List<Step> where it.size <= 16

fn is_accepted(edit paragraph: Paragraph, by: Party, text: Str) -> Bool {
  paragraph.submit(by, text) catch _ { return false }
  true
}

fn close(edit paragraph: Paragraph, bracket: Int, option: Int) {
  open = open_brackets(paragraph)
  if open.is_empty() { return }
  options = open[bracket % open.size].options
  id = options[option % options.size].id
  agree_on_id(edit paragraph, id) catch refusal { expect refusal is :open_inside }
}

// The words that a paragraph would have if every open bracket closed on the draft's.
fn agreed_words(paragraph: Paragraph) -> List<Text> {
  made = paragraph.agreements.map(it => Edit { span: it.span, words: it.words })
  edits.apply(paragraph.draft, Span.whole(paragraph.draft), made).words().map(it => copy it)
}

test "a negotiation goes the same way at the start of a paragraph as after a heading" (
  steps: Steps,
) {
  draft = "Tag tuna at sea"
  var bare = Paragraph(draft), headed = Paragraph("Rule {draft}"), submitted = Map<Int, Text>()
  for number, step in steps {
    match step {
      :submit(by, from, count, added) => {
        all = agreed_words(headed)
        at = min(1 + from, all.size)
        new = List.filled_by(added, i => "cod{number}x{i}")
        words = (copy all[..at]) + new + (copy all[min(at + count, all.size)..])
        text = words[1..].join(" ")
        accepted = is_accepted(edit headed, by, words.join(" "))
        expect is_accepted(edit bare, by, text) == accepted
        if accepted { submitted[by] = text }
      }
      :close(bracket, option) => {
        close(edit headed, bracket, option)
        close(edit bare, bracket, option)
      }
    }

    expect printing.print(bare, none)
      == printing.print(headed, none).trim_prefix("Rule").trim_start()
    for by, text in submitted { expect bare.selection(by) == text }
  }
}

test "a first sentence is bracketed by itself, whatever parts it from the next" {
  (first, next) = each(
    ("Vessels report.", "Logs are kept."),
    ("The master reports.", "The crew logs."),
    ("Vessels shall report.", "Masters shall log."),
    ("(a) Tag (see 2).", "(b) Log."),
    ("船只应报告。", "日志应保存。"),
  )
  space = if first.is_ascii() { each(" ", "  ", "\n", "\n\n", "\u{a0}") } else { each("", " ") }
  (draft, version) = each((first + space + next, copy next), (copy next, first + space + next))
  var paragraph = Paragraph(draft)
  paragraph.submit(0, version)
  options = if draft == next { " | {first}" } else { "{first} | " }
  expect printing.print(paragraph, none) == "[{options}]{space}{next}"

  is_agreed = each(true, false)
  close(edit paragraph, 0, if is_agreed { 1 } else { 0 })
  expect printing.print(paragraph, none) == if is_agreed { version } else { draft }
  expect paragraph.selection(0) == version
}

// An older build could agree on an opener without the space that a later first word needs.
test "an opener has one space before a word, and none of its own before a space or a comma" {
  (first, wanted) = each(("Tag", "Now Tag cod"), (" Tag", "Now Tag cod"), (", tag", "Now, tag cod"))
  opener = Edit { span: Span { from: 0, to: 0 }, words: each("Now", "Now ") }
  expect apply("Log cod", [opener, Edit { span: Span { from: 0, to: 3 }, words: first }]) == wanted
}
