import ./paragraph_helpers { agree_on, chile, deadline, everyone, ghana, id_of, japan }
import ./printing

test "a bracket closes only once every participant accepts the same option" {
  var paragraph = deadline()
  (thirty, sixty) = (id_of(paragraph, " 30"), id_of(paragraph, " 60"))
  paragraph.endorse(japan, sixty)
  expect paragraph.close(sixty, everyone) fails :no_consensus  // Ghana is silent.
  paragraph.endorse(ghana, thirty)
  expect paragraph.close(each(thirty, sixty), everyone) fails :no_consensus
  expect paragraph.close(sixty, []) fails :no_consensus

  paragraph.endorse(ghana, sixty)
  paragraph.close(sixty, everyone)
  expect printing.print(paragraph, none) == "Vessels shall report in 60 days."
  expect paragraph.selection(japan) == "Vessels shall report in 30 days."
  expect paragraph.withdraw(japan, sixty) fails :already_closed
  expect paragraph.close(thirty, everyone) fails :already_closed
}

test "an agreement outlasts the version that proposed it" {
  var paragraph = deadline()
  agree_on(edit paragraph, "60", everyone)
  paragraph.withdraw_version(chile)
  expect printing.print(paragraph, none) == "Vessels shall report in 60 days."
}

test "a passage can be kept once the brackets inside it have closed" {
  var paragraph = deadline()
  paragraph.submit(ghana, "Vessels shall report.")
  expect agree_on(edit paragraph, "in 30 days", everyone) fails :open_inside
  agree_on(edit paragraph, "60", everyone)
  expect printing.print(paragraph, none) == "Vessels shall report [in 60 days | ]."

  paragraph.close(id_of(paragraph, " in 30 days"), everyone)
  expect printing.print(paragraph, none) == "Vessels shall report in 60 days."
  expect paragraph.selection(chile) == "Vessels shall report in 60 days."
}

test "a passage can be deleted whatever is inside it" {
  var paragraph = deadline()
  paragraph.submit(ghana, "Vessels shall report.")
  if each(true, false) { agree_on(edit paragraph, "60", everyone) }
  agree_on(edit paragraph, "", everyone)
  expect printing.print(paragraph, none) == "Vessels shall report."
  expect paragraph.brackets.size == 1
}
