import ./paragraph_helpers {
  both, chile, deadline, everyone, ghana, id_of, japan, open_id, supporters_of, up_to_date_text,
}

test "a delegation supports its own wording, and any other that it endorses" {
  var paragraph = deadline()
  for delegation in [ghana, japan, japan] { paragraph.endorse(delegation, id_of(paragraph, " 60")) }
  expect supporters_of(paragraph, " 60") == [chile, japan, ghana]
  expect supporters_of(paragraph, " 30") == [japan]

  paragraph.withdraw(japan, id_of(paragraph, " 60"))
  expect supporters_of(paragraph, " 60") == [chile, ghana]
  expect supporters_of(paragraph, " 30") == [japan]
}

test "changing an option's words clears its endorsements, even if they're changed back" {
  var paragraph = deadline()
  first_id = id_of(paragraph, " 60")
  paragraph.endorse(ghana, first_id)
  paragraph.submit(chile, "Vessels shall report in 90 days.")
  expect supporters_of(paragraph, " 90") == [chile]
  paragraph.submit(chile, "Vessels shall report in 60 days.")
  expect supporters_of(paragraph, " 60") == [chile]
  expect paragraph.endorse(ghana, first_id) fails :no_such_option
}

test "a change elsewhere leaves endorsements alone" {
  var paragraph = deadline()
  paragraph.endorse(ghana, id_of(paragraph, " 60"))
  paragraph.submit(chile, "Ships may report in 60 days.")
  expect supporters_of(paragraph, " 60") == [chile, ghana]
}

test "when one of two proposers moves on, the endorsements stay with the earlier words" {
  var paragraph = deadline()
  paragraph.endorse(japan, id_of(paragraph, " 60"))
  paragraph.endorse(ghana, id_of(paragraph, " 60"))
  paragraph.submit(japan, "Vessels shall report in 60 days.")
  paragraph.submit(japan, "Vessels shall report in 45 days.")
  expect supporters_of(paragraph, " 60") == [chile, ghana]
  expect supporters_of(paragraph, " 45") == [japan]
}

test "changing the words inside a passage clears the endorsements for keeping it" {
  var paragraph = deadline()
  paragraph.submit(japan, "Vessels shall report.")
  paragraph.endorse(ghana, id_of(paragraph, " in 30 days"))
  paragraph.endorse(ghana, id_of(paragraph, ""))
  paragraph.submit(chile, "Vessels shall report in 90 days.")
  expect supporters_of(paragraph, " in 30 days") == [chile]
  expect supporters_of(paragraph, "") == [japan, ghana]
}

test "another delegation's version doesn't bring back wording that was withdrawn" {
  var paragraph = deadline()
  paragraph.withdraw(japan, id_of(paragraph, " 30"))
  paragraph.withdraw_version(chile)
  paragraph.submit(ghana, "Vessels shall report in 10 weeks.")
  expect supporters_of(paragraph, " 30 days").is_empty()
  expect paragraph.selection(japan) == "Vessels shall report in 30 days."

  paragraph.submit(japan, "Vessels shall report in 30 days.")
  expect supporters_of(paragraph, " 30 days") == [japan]
}

test "a withdrawal lasts when the option turns out to be in the delegation's own version" {
  var paragraph = Paragraph("a b c d e f g")
  paragraph.submit(chile, "a f g")
  paragraph.submit(japan, "a X c d g")  // Its deletion crosses Chile's, so it has a wide option.
  paragraph.submit(ghana, "a X c d e f g")
  paragraph.withdraw(japan, id_of(paragraph, " X"))
  paragraph.withdraw_version(chile)
  expect supporters_of(paragraph, " X") == [ghana]
}

type Comeback = nothing | reword | endorse | submit

test "a delegation that missed a closing inside a passage has to act before it keeps the passage" {
  var paragraph = Paragraph("Ships report. Logs are kept 2 full years.")
  paragraph.submit(ghana, paragraph.draft)
  paragraph.submit(chile, "Boats report. Logs are kept {each("5 full", "2", "over 2 full")} years.")
  paragraph.submit(japan, "Ships report.")
  (sentence, inner) =
    (paragraph.brackets[1].options[0].id, paragraph.brackets[2].options[each(0, 1)].id)

  took_part = each(false, true)
  participants = if took_part { everyone } else { both }
  for delegation in participants { paragraph.endorse(delegation, inner) }
  if each(true, false) {
    paragraph.close(inner, participants)
  } else {
    paragraph.close_together([inner], participants)
  }

  comeback = each(Comeback.all)
  match comeback {
    :nothing => {}
    :reword => paragraph.reword(ghana, open_id(paragraph, "Ships"), "Crews")
    :endorse => paragraph.endorse(ghana, sentence)
    :submit => {
      text = up_to_date_text(paragraph, ghana)
      paragraph.submit(ghana, text.replace("report", each("report", "notify")))
      if each(false, true) {
        paragraph.reword(ghana, open_id(paragraph, "Ships"), "Crews")
      }
    }
  }

  paragraph.endorse(japan, sentence)
  if took_part or comeback is :endorse | :submit {
    expect paragraph.close(sentence, everyone) succeeds
  } else {
    expect paragraph.close(sentence, everyone) fails :no_consensus
  }
}
