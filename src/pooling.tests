// Pooling a rewording with a submission. insertions.tests has the pooling of insertions.
import ./paragraph { Paragraph }
import ./paragraph_helpers { chile, deadline, ghana, id_of, japan, supporters_of }

test "identical proposals are pooled, though one of them came from a rewording" {
  var paragraph = deadline()
  text = "Vessels {each("shall", "may")} report in 30 working days."
  is_reworded_first = each(true, false)
  if not is_reworded_first { paragraph.submit(japan, text) }
  paragraph.reword(chile, id_of(paragraph, " 60"), "30 working")
  if is_reworded_first { paragraph.submit(japan, text) }
  expect paragraph.brackets.size == if text.contains("may") { 2 } else { 1 }
  expect paragraph.brackets[paragraph.brackets.size - 1].options[1].proposers == [chile, japan]
}

test "a version isn't cut as another delegation chose to cut the same text" {
  var paragraph = Paragraph("Vessels shall not fish.")
  paragraph.submit(chile, "Vessels shall fish.")
  paragraph.submit(ghana, "Vessels shall not land.")
  paragraph.reword(chile, id_of(paragraph, " fish"), "not fish")
  paragraph.submit(japan, paragraph.selection(chile))
  expect supporters_of(paragraph, "") == [chile]
}

test "submitting a reworded version again leaves its endorsements" {
  var paragraph = deadline()
  paragraph.reword(chile, id_of(paragraph, " 60"), "30 working")
  paragraph.endorse(ghana, id_of(paragraph, " 30 working"))
  paragraph.submit(chile, "{each("Vessels", "Ships")} shall report in 30 working days.")
  expect paragraph.brackets.any(it => it.options.any(option => option.endorsers == [ghana]))
}
