import ./paragraph_helpers { after_versions, measure_of_three, printed }

test "brackets are printed nested, with or without names" {
  var paragraph = Paragraph("Vessels shall report. Logs are kept for 2 years.")
  paragraph.submit(0, "Vessels should report. Logs are kept for 5 years.")
  paragraph.submit(1, "Vessels should report.")
  expect print(paragraph, measure_of_three())
    == `Vessels [shall | should {Chile, Japan}] report. `
      + `[Logs are kept for [2 | 5 {Chile}] years. {Chile} | {Japan}]`
  expect print(paragraph, none)
    == "Vessels [shall | should] report. [Logs are kept for [2 | 5] years. | ]"
}

test "a new version replaces the old one, and a withdrawn one leaves no brackets" {
  var paragraph = Paragraph("Vessels shall report.")
  paragraph.submit(0, "Vessels should report.")
  paragraph.submit(0, "Ships shall report.")
  expect print(paragraph, none) == "[Vessels | Ships] shall report."
  paragraph.withdraw_version(0)
  expect print(paragraph, none) == "Vessels shall report."
}

test "wording can't forge a bracket or another delegation's support" {
  var paragraph = Paragraph("See [1].")
  paragraph.submit(0, `See [1]. {Japan} | x\`)
  expect print(paragraph, measure_of_three()) == `See \[1\]. [ | \{Japan\} \| x\\ {Chile}]`
}

test "options that differ only in the space before them print differently" {
  paragraph = after_versions("See paragraph 5(b) below.", ["See paragraph 5 (b) below."])
  expect print(paragraph, measure_of_three()) == `See paragraph 5 [⁀( | ( {Chile}]b) below.`
  expect print(paragraph, none) == "See paragraph 5 [⁀( | (]b) below."
  expect paragraph.brackets[0].options.map(it => it.words) == ["(", " ("]
}

test "an option that lacks the space that's printed before its bracket has a close-up mark" {
  expect printed(after_versions("Fines are $50 a day.", ["Fines are$70 a day."]))
    == `Fines are [$50 | ⁀$70 {Chile}] a day.`
  expect printed(after_versions("Report catch and effort.", ["Report catch, effort."]))
    == `Report catch [and | ⁀, {Chile}] effort.`
}

test "there's no mark where no space is printed, or on an option that's empty or comes first" {
  expect printed(after_versions("This applies to bigeye and skipjack.", [
    "This applies to bigeye, yellowfin and skipjack.",
  ])) == `This applies to bigeye[ | , yellowfin {Chile}] and skipjack.`
  expect printed(after_versions("Tag log daily.", ["log daily.", "Tag and log daily."]))
    == `[Tag {Japan} | {Chile}] [{Chile} | and {Japan}] log daily.`
  expect printed(after_versions(" Tag daily.", ["Log daily."])) == ` [Tag | Log {Chile}] daily.`
}

test "nested options are marked too, even at the start of the passage that they're in" {
  (draft, spaced) = ("See rule 5(b) below.", "See rule 5 (b) below.")
  expect printed(after_versions(draft, [spaced, "See."]))
    == `See [rule 5 [⁀( | ( {Chile}]b) below {Chile} | {Japan}].`
  expect printed(after_versions(draft, [spaced, "See rule 5 below."]))
    == `See rule 5 [[⁀( | ( {Chile}]b) {Chile} | {Japan}] below.`
  expect printed(after_versions("Fines are $50 a day.", ["Fines are$70 a day.", "Fines are."]))
    == `Fines are [[$50 | ⁀$70 {Chile}] a day {Chile} | {Japan}].`

  // Here the passage lacks the space whichever nested option is taken.
  expect printed(after_versions(draft, ["See rule 5/b) below.", "See rule 5 bis below."]))
    == `See rule 5 [⁀[( | / {Chile}]b) {Chile} | bis {Japan}] below.`
}

test "after an opening, only an option that would take away its space or line break is marked" {
  space = each(" ", "\n")
  var paragraph = after_versions("Tag cod.", ["Now{space}Tag cod."])
  if each(true, false) {
    paragraph.submit(1, ", log cod.")
    expect print(paragraph, none) == "[ | Now]{space}[Tag | ⁀, log] cod."

    paragraph.withdraw(0, 2)
    expect print(paragraph, none) == "[]{space}[Tag | , log] cod."
  } else {
    paragraph.close(2, [0])
    paragraph.submit(1, "Now, log cod.")
    expect print(paragraph, none) == "Now{space}[Tag | ⁀, log] cod."
  }
}

test "an option isn't marked if it has a line break, or the agreed words before it end in a space" {
  expect printed(after_versions("Fish. Tag it.", ["Fish.\nTag it."]))
    == "Fish. [Tag | \nTag \{Chile}] it."

  var paragraph = after_versions("Fish.", ["Fish. Log. "])
  paragraph.close(2, [0])
  paragraph.submit(1, "Fish. Log. Tag.")
  expect print(paragraph, none) == "Fish. Log. [ | Tag.]"
}

test "wording can't forge a close-up mark" {
  expect printed(after_versions("a⁀b c", ["a⁀b ⁀c"])) == `a\⁀b [c | \⁀c {Chile}]`
}

test "an option that nobody supports is printed if it's in a package, even a nested one" {
  var paragraph = after_versions("Fines are $50 a day.", ["Fines are$70 a day.", "Fines are."])
  seventy = paragraph.brackets[1].options[1].id
  paragraph.withdraw(0, seventy)
  expect print(paragraph, none) == "Fines are [[$50] a day | ]."
  expect print(paragraph, none, Set.of([seventy])) == "Fines are [[$50 | ⁀$70] a day | ]."
}
