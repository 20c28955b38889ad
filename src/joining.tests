import ./paragraph { Paragraph }
import ./paragraph_helpers { chile, ghana, japan }

// Whether "[Fish. | ] Log [in [30 | 60] days | ]." still passes once it's been tampered with. Chile
// deletes the first sentence and wants 60 days, Japan wants no deadline, and Ghana has no version.
fn passes(tamper: fn(edit Layout)) -> Bool {
  var paragraph = Paragraph("Fish. Log in 30 days.")
  paragraph.submit(chile, "Log in 60 days.")
  paragraph.submit(japan, "Fish. Log.")
  var shown = Layout(paragraph)
  tamper(edit shown)
  is_exact(shown, paragraph.versions)
}

expect passes(_ => {})

test "a space that's lost or left over is noticed" {
  expect not passes(it => it.brackets[0].options[0].words = "Fish.")
  expect not passes(it => it.parts[1].text = " Log")
}

test "a proposer can't be added to an option, or dropped from one" {
  (at, position, delegation) = (each(0..3), each(0, 1), each(chile, japan, ghana))
  expect not passes(it => {
    edit proposers = it.brackets[at].options[position].proposers
    if proposers.has(delegation) {
      proposers.retain(id => id != delegation)
    } else {
      proposers.push(delegation)
    }
  })
}

test "a proposer can't be moved to another option" {
  expect not passes(it => {
    it.brackets[2].options[1].proposers.clear()
    it.brackets[2].options[0].proposers.push(chile)
  })
}

test "a part has to refer to a later bracket that exists" {
  at = each(-1, 0, 1, 3)
  expect not passes(it => it.brackets[1].options[0].parts = [Part { bracket: at }])
}
