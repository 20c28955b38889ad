import ./edits { Edit, Span }
import ./paragraph { Paragraph }
import ./paragraph_helpers {
  agree_on, agree_on_id, both, chile, ghana, japan, open_brackets, open_id, printed,
}
import ./printing

const two_sentences = "Vessels shall report. Logs are kept."

test "deleting the first sentence brackets just that, and the next word can be changed apart" {
  var paragraph = Paragraph(two_sentences)
  paragraph.submit(chile, "Logs are kept.")
  expect printed(paragraph) == `[Vessels shall report. | {Chile}] Logs are kept.`
  paragraph.submit(japan, "Vessels should report. Records are kept.")
  expect printed(paragraph)
    == `[Vessels [shall | should {Japan}] report. {Japan} | {Chile}] `
      + `[Logs {Chile} | Records {Japan}] are kept.`

  for words in ["", "Records"] { agree_on(edit paragraph, words) }
  expect printed(paragraph) == "Records are kept."
  expect paragraph.selection(chile) == "Logs are kept."
  expect paragraph.selection(japan) == "Vessels should report. Records are kept."
}

test "once the first sentence is struck out, the next word can change, but it can't come back" {
  var paragraph = Paragraph(two_sentences)
  paragraph.submit(chile, "Logs are kept.")
  agree_on(edit paragraph, "")
  expect printed(paragraph) == "Logs are kept."
  stale = each(two_sentences, "Vessels shall report. Records are kept.")
  expect paragraph.submit(japan, stale) fails :changes_agreed
  paragraph.submit(japan, "Records are kept.")
  expect printed(paragraph) == `[Logs {Chile} | Records {Japan}] are kept.`
}

test "a new opening sentence can go before a first word that has been agreed" {
  var paragraph = Paragraph("Vessels shall report.")
  paragraph.submit(chile, "Ships shall report.")
  agree_on(edit paragraph, "Ships")
  paragraph.submit(japan, "This applies from 2028. Ships shall report.")
  expect printed(paragraph) == `[{Chile} | This applies from 2028. {Japan}] Ships shall report.`
  agree_on(edit paragraph, "This applies from 2028.")
  expect printed(paragraph) == "This applies from 2028. Ships shall report."
}

test "words can be added on each side of an agreed opening, and the next word changed" {
  var paragraph = Paragraph("Vessels report.")
  paragraph.submit(chile, "Large Vessels report.")
  agree_on(edit paragraph, "Large")
  (text, added) = each(
    ("Note:\nLarge Vessels report.", "Note:"),
    ("Large old Vessels report.", "old"),
    ("Large, old Vessels report.", ", old"),
    ("Large, old ships report.", ", old ships"),
    ("Large ships report.", "ships"),
    ("Large report.", ""),
  )
  paragraph.submit(japan, text)
  expect paragraph.brackets.size == 2
  agree_on(edit paragraph, added)
  expect printed(paragraph) == text
  expect paragraph.selection(japan) == text
}

test "an opening keeps its endorsements, and one space, when the first sentence is struck out" {
  var paragraph = Paragraph(two_sentences)
  paragraph.submit(chile, "Logs are kept.")
  paragraph.submit(japan, "Fish. {two_sentences}")
  paragraph.reword(japan, open_id(paragraph, "Fish."), each("Tag it", " Tag it", "Tag it "))
  paragraph.endorse(ghana, open_id(paragraph, "Tag it"))
  deletion = paragraph.brackets[1].options[1].id
  paragraph.endorse(japan, deletion)
  paragraph.close(deletion, both)
  paragraph.submit(japan, "Tag it Logs are kept.")
  expect printed(paragraph) == `[{Chile} | Tag it {Japan, Ghana}] Logs are kept.`
  agree_on(edit paragraph, "Tag it")
  expect printed(paragraph) == "Tag it Logs are kept."
}

test "deletions that cross after an agreed opening are ordered by their words" {
  var paragraph = Paragraph("Tag tuna at sea")
  paragraph.submit(chile, "Now Tag tuna at sea")
  agree_on(edit paragraph, "Now")
  paragraph.submit(chile, "Now at sea")
  paragraph.submit(japan, "Now Tag sea")
  expect printed(paragraph) == `Now [Tag tuna at | Tag {Japan} | at {Chile}] sea`
}

test "an opening that begins with a space keeps it when the first word has been struck out" {
  var paragraph = Paragraph("(a) Log.")
  paragraph.submit(chile, "a) Log.")
  agree_on(edit paragraph, "")
  paragraph.submit(chile, "Tag. a) Log.")
  paragraph.submit(japan, "\nTag.a) Log.")
  expect paragraph.selection(japan) == "\nTag.a) Log."
}

test "a deletion from the start may end inside words that were agreed in an open passage" {
  var paragraph = Paragraph("Tag tuna at sea")
  paragraph.submit(chile, "at sea")
  paragraph.submit(japan, "Tag all cod at sea")
  agree_on(edit paragraph, "all cod")
  paragraph.submit(japan, "cod at sea")
  expect printed(paragraph) == `[Tag all cod | {Chile} | cod {Japan}] at sea`
}

test "an insertion keeps its endorsements when the whole draft has been struck out" {
  var paragraph = Paragraph("Fish.")
  text = each("Fish. Log it", "Log it Fish.")
  paragraph.submit(chile, "")
  paragraph.submit(japan, text)
  paragraph.endorse(ghana, open_id(paragraph, "Log it"))
  deletion = paragraph.brackets.first_where(it => not it.span.is_empty()) else panic("no deletion")
  paragraph.endorse(japan, deletion.options[1].id)
  paragraph.close(deletion.options[1].id, both)
  paragraph.submit(japan, "Log it")
  expect printed(paragraph) == `[{Chile} | Log it {Japan, Ghana}]`
}

test "a version that leaves a space at the start is pooled, and reproduced with that space" {
  var paragraph = Paragraph(two_sentences)
  paragraph.submit(chile, "Logs are kept.")
  paragraph.submit(japan, " Logs are kept.")
  expect printed(paragraph) == `[Vessels shall report. | {Chile, Japan}] Logs are kept.`
  agree_on(edit paragraph, "")
  expect printed(paragraph) == "Logs are kept."
  expect paragraph.selection(japan) == " Logs are kept."
}

test "a first sentence is bracketed by itself, whatever parts it from the next" {
  (first, next) = each(
    ("Vessels report.", "Logs are kept."),
    ("The master reports.", "The crew logs."),
    ("Vessels shall report.", "Masters shall log."),
    ("(a) Tag (see 2).", "(b) Log."),
    ("船只应报告。", "日志应保存。"),
  )
  space = if first.is_ascii() { each(" ", "  ", "\n", "\n\n", "\u{a0}") } else { each("", " ") }
  (draft, version) = each((first + space + next, copy next), (copy next, first + space + next))
  var paragraph = Paragraph(draft)
  paragraph.submit(0, version)
  options = if draft == next { " | {first}" } else { "{first} | " }
  expect printing.print(paragraph, none) == "[{options}]{space}{next}"

  is_agreed = each(true, false)
  close(edit paragraph, 0, if is_agreed { 1 } else { 0 })
  expect printing.print(paragraph, none) == if is_agreed { version } else { draft }
  expect paragraph.selection(0) == version
}

// An opener that was agreed before closings added spaces may lack one that a later first word
// needs.
test "an opener has one space before a word, and none of its own before a space or a comma" {
  (first, wanted) = each(("Tag", "Now Tag cod"), (" Tag", "Now Tag cod"), (", tag", "Now, tag cod"))
  opener = Edit { span: Span { from: 0, to: 0 }, words: each("Now", "Now ") }
  expect apply("Log cod", [opener, Edit { span: Span { from: 0, to: 3 }, words: first }]) == wanted
}

// The rest plays each random negotiation twice, with and without a heading.
type Party = Int where 0 <= it <= 1
type Small = Int where 0 <= it <= 3

// Replaces `count` of the words agreed so far with `added` new ones, or closes a bracket.
type Step =
  | submit(by: Party, from: Small, count: Small, added: Small)
  | close(bracket: Small, option: Small)

type Steps = List<Step> where it.size <= 16

fn is_accepted(edit paragraph: Paragraph, by: Party, text: Str) -> Bool {
  paragraph.submit(by, text) catch _ { return false }
  true
}

fn close(edit paragraph: Paragraph, bracket: Int, option: Int) {
  open = open_brackets(paragraph)
  if open.is_empty() { return }
  options = open[bracket % open.size].options
  id = options[option % options.size].id
  agree_on_id(edit paragraph, id) catch refusal { expect refusal is :open_inside }
}

// The words that a paragraph would have if every open bracket closed on the draft's.
fn agreed_words(paragraph: Paragraph) -> List<Text> {
  made = paragraph.agreements.map(it => Edit { span: it.span, words: it.words })
  edits.apply(paragraph.draft, Span.whole(paragraph.draft), made).words().map(it => copy it)
}

test "a negotiation goes the same way at the start of a paragraph as after a heading" (
  steps: Steps,
) {
  draft = "Tag tuna at sea"
  var bare = Paragraph(draft), headed = Paragraph("Rule {draft}"), submitted = Map<Int, Text>()
  for number, step in steps {
    match step {
      :submit(by, from, count, added) => {
        all = agreed_words(headed)
        at = min(1 + from, all.size)
        new = List.filled_by(added, i => "cod{number}x{i}")
        words = (copy all[..at]) + new + (copy all[min(at + count, all.size)..])
        text = words[1..].join(" ")
        accepted = is_accepted(edit headed, by, words.join(" "))
        expect is_accepted(edit bare, by, text) == accepted
        if accepted { submitted[by] = text }
      }
      :close(bracket, option) => {
        close(edit headed, bracket, option)
        close(edit bare, bracket, option)
      }
    }

    expect printing.print(bare, none)
      == printing.print(headed, none).trim_prefix("Rule").trim_start()
    for by, text in submitted { expect bare.selection(by) == text }
  }
}
