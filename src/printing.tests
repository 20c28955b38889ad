fn chile_and_japan() -> Measure {
  var measure = Measure { title: "Bigeye tuna" }
  for name in ["Chile", "Japan"] { _ = measure.find_or_add_delegation(name) }
  measure
}

test "brackets are printed nested, with or without names" {
  var paragraph = Paragraph("Vessels shall report. Logs are kept for 2 years.")
  paragraph.submit(0, "Vessels should report. Logs are kept for 5 years.")
  paragraph.submit(1, "Vessels should report.")
  expect print(paragraph, chile_and_japan())
    == `Vessels [shall | should {Chile, Japan}] report. `
      + `[Logs are kept for [2 | 5 {Chile}] years. {Chile} | {Japan}]`
  expect print(paragraph, none)
    == "Vessels [shall | should] report. [Logs are kept for [2 | 5] years. | ]"
}

test "a new version replaces the old one, and a withdrawn one leaves no brackets" {
  var paragraph = Paragraph("Vessels shall report.")
  paragraph.submit(0, "Vessels should report.")
  paragraph.submit(0, "Ships shall report.")
  expect print(paragraph, none) == "[Vessels | Ships] shall report."
  paragraph.withdraw_version(0)
  expect print(paragraph, none) == "Vessels shall report."
}

test "wording can't forge a bracket or another delegation's support" {
  var paragraph = Paragraph("See [1].")
  paragraph.submit(0, `See [1]. {Japan} | x\`)
  expect print(paragraph, chile_and_japan()) == `See \[1\]. [ | \{Japan\} \| x\\ {Chile}]`
}
