// Which proposals count as putting back words that were struck out, and then insertions that were
// turned down.
import ./paragraph { Draft, Paragraph }
import ./paragraph_helpers {
  after_both, after_logs, agree_on, agree_on_id, agree_with, both, chile, everyone, id_of, japan,
  open_brackets, open_id, printed,
}
import ./printing

test "a later version can't put back words that were struck out" {
  var paragraph = Paragraph("Vessels shall promptly report.")
  paragraph.submit(chile, "Vessels shall report.")
  agree_on(edit paragraph, "", everyone)
  expect paragraph.submit(japan, "Vessels shall promptly report.") fails :changes_agreed

  paragraph.submit(japan, "Vessels may notify.")
  expect printing.print(paragraph, none) == "Vessels [shall report | may notify]."
}

test "a rewording can't put back words that were struck out" {
  var paragraph = Paragraph("Vessels shall promptly report.")
  paragraph.submit(chile, "Vessels shall report.")
  agree_on(edit paragraph, "", everyone)
  paragraph.submit(japan, "Vessels shall daily report.")
  expect paragraph.reword(japan, id_of(paragraph, " daily"), "promptly") fails :changes_agreed
}

test "a proposal can stay when one of its words is struck out beside it" {
  var paragraph = Paragraph("Tag tuna and cod.")
  paragraph.submit(chile, "Tag tuna cod.")
  paragraph.submit(japan, "Tag tuna, sharks and rays and cod.")
  deletion = paragraph.brackets[1].options[1].id
  paragraph.endorse(japan, deletion)
  paragraph.close(deletion, [chile, japan])
  paragraph.submit(japan, "Log tuna, sharks and rays cod.")
  expect printing.print(paragraph, none) == "[Tag | Log] tuna[ | , sharks and rays] cod."
}

test "a word that only begins as a struck one does isn't putting it back" {
  var paragraph = Paragraph("Log a catch.")
  paragraph.submit(chile, "Log catch.")
  agree_on(edit paragraph, "")
  expect paragraph.submit(japan, "Log a full catch.") fails :changes_agreed
  paragraph.submit(japan, "Log all catch.")
  expect printing.print(paragraph, none) == "Log [ | all] catch."
}

// Chile has struck some words out of the draft, which leaves this text.
fn after_striking(draft: Draft, text: Str) -> Paragraph {
  var paragraph = Paragraph(draft)
  paragraph.submit(chile, text)
  agree_on(edit paragraph, "")
  paragraph
}

test "a new proposal may have a struck word in its middle, but not at its edge" {
  var paragraph =
    after_striking("Vessels shall report all catches.", "Vessels shall report catches.")
  for rest in ["all catches", "all tuna catches", "nearly all catches", "all landings"] {
    expect paragraph.submit(japan, "Vessels shall report {rest}.") fails :changes_agreed
  }

  paragraph.submit(japan, "Vessels shall report to all coastal States their catches.")
  expect printed(paragraph)
    == `Vessels shall report [{Chile} | to all coastal States their {Japan}] catches.`

  (coastal, flag) = ("to all coastal States their", "to all flag States their")
  paragraph.reword(japan, open_id(paragraph, coastal), flag)
  expect paragraph.reword(japan, open_id(paragraph, flag), "all their") fails :changes_agreed
}

test "a struck comma can come back with new words, but not by itself" {
  var paragraph = after_striking("Report catch, and effort.", "Report catch and effort.")
  expect paragraph.submit(japan, "Report catch, and effort.") fails :changes_agreed
  paragraph.submit(japan, "Report catch, bycatch and effort.")
  expect printed(paragraph) == `Report catch[{Chile} | , bycatch {Japan}] and effort.`
}

test "a new sentence can go where a full stop was struck" {
  var paragraph = after_striking("Report catch.", "Report catch")
  paragraph.submit(japan, "Report catch. Log it.")
  expect printed(paragraph) == `Report catch[{Chile} | . Log it. {Japan}]`
}

test "a struck sentence can't come back as it read when it was struck" {
  var paragraph = after_both(
    "Vessels shall report. Logs are kept 2 years. Fines apply.",
    "Vessels shall report. Logs are kept 5 years. Fines apply.",
    "Vessels shall report. Fines apply.",
  )
  for words in ["5", ""] { agree_on(edit paragraph, words) }
  expect paragraph.submit(japan, paragraph.draft.replace("2", each("2", "5"))) fails :changes_agreed
  expect printed(paragraph) == "Vessels shall report. Fines apply."
  expect paragraph.submit(japan, paragraph.draft.replace("2", "3")) succeeds
}

// Where Japan's words go, in "Now log{struck} tuna daily".
table Site | left: Str | right: Str    | beside_struck: Str {
  before   | "Now"     | " tuna daily" | "Now x_ tuna daily"
  between  | "Now log" | " tuna daily" | "Now log x_ tuna daily"
  after    | "Now log" | " daily"      | "Now log_ x daily"
}

test "struck words can't come back by any route, but new and earlier proposals may have them" {
  (site, struck) = (each(Site.all), each(" all", " all cod", ", all", " 5%", ",", ".", "),"))
  (lead, tail) = (each("", " new"), each("", " more"))
  new = lead + struck + tail
  puts_back = match site {
    _ if not struck.contains(" ") => new == struck  // It's only punctuation.
    :before => tail.is_empty()
    :between => lead.is_empty() or tail.is_empty()
    :after => lead.is_empty()
  }

  var paragraph = Paragraph("Now log{struck} tuna daily")
  paragraph.submit(chile, "Now log tuna daily")
  deletion = id_of(paragraph, "")
  paragraph.submit(japan, site.beside_struck.replace("_", struck))
  is_earlier = each(false, true)
  if is_earlier { paragraph.reword(japan, id_of(paragraph, " x"), new) }
  paragraph.endorse(japan, deletion)
  paragraph.close(deletion, both)

  is_refused = {
    if is_earlier or each(true, false) {
      paragraph.submit(japan, "{site.left}{new}{site.right} please")
    } else {
      paragraph.reword(japan, id_of(paragraph, " x"), new)
    }

    false
  } catch refusal {
    expect refusal is :changes_agreed
    true
  }

  expect is_refused == (puts_back and not is_earlier)
}

fn is_accepted(take paragraph: Paragraph, text: Str) -> Bool {
  paragraph.submit(japan, text) catch refusal {
    expect refusal is :changes_agreed
    return false
  }

  // Nothing enters the measure until everyone accepts it.
  expect printed(paragraph).contains("[")
  true
}

test "an insertion is judged by its first and last words, wherever the struck ones were" {
  (head, rest) = each(("", " daily"), ("Log", " daily"), ("Log", ""))
  var paragraph = Paragraph("{head} all cod{rest}".trim())
  paragraph.submit(chile, "{head}{rest}".trim())
  agree_with(edit paragraph, chile)

  (middle, has_them) = each(
    (" all cod", true),
    (" all", false),
    (" cod", false),
    (" all cods", false),
    (" small cod", false),
    (" all big cod", false),
  )
  (lead, tail) = (each("", " new", " new all cod"), each("", " more"))
  ends_with_them = tail.is_empty() and has_them
  expect is_accepted(paragraph, "{head}{lead}{middle}{tail}{rest}".trim())
    == not (ends_with_them or (lead.is_empty() and has_them))
}

test "neighbors that were struck out one at a time can't come back together" {
  (first, second) = each((",", " and"), (")", ","), (" and", ","))
  var paragraph = Paragraph("Log cod{first}{second} daily")
  for left in [second, ""] {
    paragraph.submit(chile, "Log cod{left} daily")
    agree_with(edit paragraph, chile)
  }

  (lead, tail) = (each("", " new"), each("", " more"))
  is_punctuation = first == ")"
  expect is_accepted(paragraph, "Log cod{lead}{first}{second}{tail} daily")
    == if is_punctuation { lead + tail != "" } else { lead != "" and tail != "" }
}

test "a struck passage can't come back, whatever was agreed inside it first" {
  (head, rest) = each(("", " the rays"), ("Log", " the rays"), ("Log", ""))
  passage = " a big cod and"
  amended = each(
    " a big tuna and",
    " a big old cod and",
    " a cod and",
    " big cod and",
    " the big cod and",
    " a big; cod or",
  )
  var paragraph = Paragraph("{head}{passage}{rest}".trim())
  paragraph.submit(chile, "{head}{amended}{rest}".trim())
  inner = paragraph.brackets.map(it => it.options[1].id)
  paragraph.submit(japan, "{head}{rest}".trim())
  for id in inner { agree_on_id(edit paragraph, id) }

  deletion = paragraph.brackets[0].options[1].id
  if each(true, false) {
    agree_on_id(edit paragraph, deletion)
  } else {
    paragraph.close_together([deletion], both)
  }

  expect printed(paragraph) == "{head}{rest}".trim()
  expect is_accepted(paragraph, "{head} a big shark and{rest}".trim())

  back = each(passage, amended)
  expect not is_accepted(paragraph, "{head}{back}{each("", " more")}{rest}".trim())

  // If this keeps the "the" that was never struck, only part of the passage is put back.
  expect is_accepted(paragraph, "{head}{back} some rays".trim())
    == (back.starts_with(" the") and rest != "")

  paragraph.submit(japan, "{head} x{rest}".trim())
  own = open_brackets(paragraph)[0].options[1].id
  expect paragraph.reword(japan, own, back) fails :changes_agreed
}

test "other words can go where an insertion was turned down, but it can't come back" {
  var paragraph = after_logs("")
  paragraph.submit(japan, "Vessels shall report. Fines apply.")
  expect printed(paragraph) == `Vessels shall report. [{Chile} | Fines apply. {Japan}]`
  paragraph.submit(chile, "Vessels shall report.")
  expect printed(paragraph) == `Vessels shall report. [{Chile} | Fines apply. {Japan}]`
  expect paragraph.submit(chile, "Vessels shall report. Logs are kept.") fails :changes_agreed
}

test "an insertion that was turned down can't come back by a rewording, or beside later words" {
  var paragraph = after_logs("")
  paragraph.submit(japan, "Vessels shall report. Fines apply.")
  fines = open_id(paragraph, "Fines apply.")
  expect paragraph.reword(japan, fines, "Logs are kept.") fails :changes_agreed

  agree_on(edit paragraph, "Fines apply.")
  added = each("Logs are kept. Fines apply.", "Fines apply. Logs are kept.")
  expect paragraph.submit(chile, "Vessels shall report. {added}") fails :changes_agreed
  expect paragraph.submit(chile, "Vessels shall report. Fines apply. Logs are sent.") succeeds
}

test "an insertion that was turned down can't come back across a passage that was struck out" {
  var paragraph = Paragraph("Fish. Rest. Log.")
  paragraph.submit(chile, "Fish. Tag. Rest. Log.")
  agree_on(edit paragraph, "")
  paragraph.submit(chile, "Fish. Log.")
  agree_on(edit paragraph, "")
  expect paragraph.submit(japan, "Fish. Tag. Log.") fails :changes_agreed
  expect paragraph.submit(japan, "Fish. Log. Tag.") succeeds
}

test "an insertion that lost to another can be proposed beside it" {
  var paragraph = Paragraph("Fish.")
  paragraph.submit(chile, "Fish. Log.")
  paragraph.submit(japan, "Fish. Tag.")
  agree_on(edit paragraph, "Log.")
  paragraph.submit(japan, "Fish. Log. Tag.")
  expect printed(paragraph) == `Fish. Log. [{Chile} | Tag. {Japan}]`
}
