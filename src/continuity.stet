// Brackets are built afresh whenever a version changes. This finds the options whose words are
// still the same, which alone keep their ids and their endorsements.
import ./brackets { Bracket, Option }
import ./edits { Span }

// Every other option gets an id that has never been used, so an endorsement that's still on its way
// for the earlier words is refused.
pub fn carry_over(earlier: [Bracket], fresh: [Bracket], edit next_id: Int) -> List<Bracket> {
  var carried = List<Bracket>()
  for at, bracket in fresh {
    var options = List<Option>()
    for position, option in bracket.options {
      if unchanged_option(earlier, fresh, at, position) is some(same) {
        options.push(Option { ..option, id: same.id, endorsers: same.endorsers })
      } else {
        options.push(Option { ..option, id: next_id, endorsers: [] })
        next_id += 1
      }
    }

    carried.push(Bracket { span: bracket.span, options })
  }

  carried
}

// The earlier form of `fresh[at].options[position]`. The words of a bracket's first option include
// the alternatives that are nested in it.
fn unchanged_option(earlier: [Bracket], fresh: [Bracket], at: Int, position: Int) -> read Option? {
  was = try earlier.find_where(bracket => bracket.span == fresh[at].span)
  if position == 0 and nested_wording(earlier, was) != nested_wording(fresh, at) { return none }
  earlier[was].options.first_where(option => option.words == fresh[at].options[position].words)
}

fn nested_wording(all: [Bracket], at: Int) -> List<(Span, Str)> {
  var wording = List<(Span, Str)>()
  for bracket in brackets.nested_in(all, at) {
    for option in bracket.options { wording.push((bracket.span, option.words)) }
  }

  wording
}
