// A delegation may keep its open options and add to them, whatever was agreed under them.
import random
import ./paragraph { Paragraph }
import ./paragraph_helpers {
  after_both, agree_on, agree_on_id, chile, deadline, everyone, ghana, japan, proposed_words,
  random_negotiation, up_to_date_text,
}
import ./printing

test "a passage's replacement can be submitted again, though it shares a word with an agreement" {
  var paragraph = deadline()
  paragraph.submit(chile, "Vessels shall report in 4 working days.")
  paragraph.submit(ghana, "Vessels shall report while working.")
  agree_on(edit paragraph, "4 working", everyone)
  paragraph.submit(ghana, "Ships shall report while working.")
  expect printing.print(paragraph, none)
    == "[Vessels | Ships] shall report [in 4 working days | while working]."
}

// "Logs are kept 2 [years. | seasons;]", in which "years" has been agreed.
fn seasons() -> Paragraph {
  var paragraph =
    after_both("Logs are kept 2 years.", "Logs are kept 2 months.", "Logs are kept 2 seasons;")
  agree_on(edit paragraph, "years")
  paragraph
}

test "words can be added to an open option, though they end as the passage that it replaces does" {
  var paragraph = seasons()
  words = "seasons; fines apply{each("", ".")}"
  expect paragraph.submit(japan, "Logs are kept 2 {words}") succeeds
  expect paragraph.selection(japan) == "Logs are kept 2 {words}"
  expect printing.print(paragraph, none) == "Logs are kept 2 [years. | {words}]"

  paragraph.submit(japan, "Data are kept 2 {words} Ports inspect.")
  expect printing.print(paragraph, none)
    == "[Logs | Data] are kept 2 [years. | {words} Ports inspect.]"
}

test "a delegation that gives up its option is bound by what was agreed under it" {
  var paragraph = seasons()
  text = "Logs are kept 2 {each("seasons", "months", "weeks; fines apply")}."
  expect paragraph.submit(japan, text) fails :changes_agreed
}

test "words that are added to an option aren't mistaken for giving up a deletion further on" {
  var paragraph = after_both("Log cod and 2 big rays", "Log cod and 5 big rays", "Log tuna and")
  agree_on(edit paragraph, "5")
  paragraph.submit(japan, "Log tuna and small big and")
  expect printing.print(paragraph, none) == "Log [cod | tuna and small big] and [5 big rays | ]"
}

test "a version can keep an option whose words make it look as if agreed ones had moved" {
  var paragraph = after_both("Log all big cod daily", "Log all big cod weekly", "Log it daily now")
  agree_on(edit paragraph, "daily")
  paragraph.submit(japan, "Log it daily now for all big cod")
  paragraph.submit(japan, "Tag it daily now for all big cod")
  expect printing.print(paragraph, none)
    == "[Log | Tag] [all big cod | it] daily [ | now for all big cod]"
}

test "a delegation can add any words to its own open option, and then change others" (seed: u64) {
  var rng = random.new(seed)
  for _ in 0..20 {
    paragraph = random_negotiation(edit rng)
    struck = paragraph.agreements
      .filter(it => it.as_edit().is_deletion())
      .map(it => it.span.text_in(paragraph.draft))
      .join("")
    for by in everyone {
      for option in proposed_words(paragraph, by) {
        last = option.words().last() else continue
        if not last.starts_with("new") { continue }

        // The draft's words are the ones that can be mistaken, but struck ones mustn't come back.
        picked = List.filled_by(rng.below(4), _ => " d{rng.below(10)}")
        added = picked.filter(it => not struck.contains(it)).join("")
        text = up_to_date_text(paragraph, by).replace(last, last + added)
        var later = copy paragraph
        expect later.submit(by, text) succeeds
        expect later.submit(by, text.replace("Rule 1", "Rule 2")) succeeds
      }
    }
  }
}

// README.md gives this among the limits.
test "a version that only adds words can be refused, if they're read as changing agreed ones" {
  var paragraph = Paragraph("Logs are kept. Fines apply.")
  paragraph.submit(japan, "Logs are kept. Fines apply catch.")
  paragraph.submit(chile, "Logs are catch.")
  for id in [2, 3] { agree_on_id(edit paragraph, id) }
  expect up_to_date_text(paragraph, chile) == "Logs are kept."
  expect paragraph.submit(chile, "Logs are kept. Ports inspect.") fails :changes_agreed
}
