// These say which later versions have to be accepted, which views.tests leaves open. They work from
// the wording alone, and know nothing of spans or edits.
import ./measure { DelegationId, Measure }
import ./paragraph { Paragraph }
import ./printing

const chile = 0
const japan = 1
const both: List<DelegationId> = [chile, japan]

fn printed(paragraph: Paragraph) -> Text {
  delegations = ["Chile", "Japan"].map(name => measure.Delegation { name })
  printing.print(paragraph, Measure { title: "Tuna", delegations })
}

// Closes every open bracket, on the delegation's own option or else on the draft's.
fn settle(edit paragraph: Paragraph, winner: DelegationId?) {
  loop {
    bracket =
      paragraph.brackets.last_where(it => paragraph.agreement_at(it.span) is none) else break
    own = bracket.options.find_where(it => winner is some(id) and it.proposers.has(id))
    id = bracket.options[own else 0].id
    for delegation in both { paragraph.endorse(delegation, id) }
    paragraph.close(id, both)
  }
}

type Place = Int where 0 <= it <= 11
type Shape = word | item | sentence
data Addition { place: Place, shape: Shape, is_agreed: Bool }
type Additions = List<Addition> where it.size <= 24

// The number makes it differ from all other wording, so that its place is clear.
fn Shape.wording(self, number: Int) -> Text {
  match self {
    :word => " cod{number}"
    :item => ", cod{number}"
    :sentence => " Ban{number} cod{number}."
  }
}

test "new words get a bracket of their own, whatever has closed at that place" (
  additions: Additions,
) {
  // The measure's wording so far, cut wherever words may be added.
  var pieces: List<Text> = ["Tag tuna", " daily."], paragraph = Paragraph(pieces.join(""))
  for number, addition in additions {
    at = 1 + addition.place % pieces.size
    (before, after) = (pieces[..at].join(""), pieces[at..].join(""))
    added = addition.shape.wording(number)
    paragraph.submit(chile, before + after)
    paragraph.submit(japan, before + added + after)
    space = if added.starts_with(" ") { " " } else { "" }
    expect printed(paragraph) == "{before}{space}[\{Chile} | {added.trim()} \{Japan}]{after}"

    settle(edit paragraph, if addition.is_agreed { japan } else { chile })
    expect paragraph.selection(chile) == before + after
    expect paragraph.selection(japan) == before + added + after
    if addition.is_agreed {
      pieces.insert(at, added)
    } else {
      paragraph.withdraw_version(japan)
      expect paragraph.submit(chile, before + added + after) fails :changes_agreed
    }

    expect printed(paragraph) == pieces.join("")
  }
}
