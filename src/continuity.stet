// Brackets are built afresh whenever a version changes. This finds the options whose words are
// still the same, which alone keep their ids and their endorsements.
import ./brackets { Agreement, Bracket, Option }
import ./edits { Span }

// Every other option gets an id that has never been used, so an endorsement that's still on its way
// for the earlier words is refused.
pub fn carry_over(
  earlier: [Bracket],
  fresh: [Bracket],
  agreements: [Agreement],
  edit next_id: Int,
) -> List<Bracket> {
  claim every bracket in result {
    every option in bracket.options {
      is_new(option, old next_id) or was_among(earlier, bracket.span, option)
    }
  }

  claim result.size == fresh.size
  claim every at, bracket in result { has_same_wording(bracket, fresh[at]) }

  var carried = List<Bracket>()
  for at, bracket in fresh {
    var options = List<Option>()
    for position, option in bracket.options {
      if unchanged_option(earlier, fresh, agreements, at, position) is some(same) {
        options.push(Option { ..option, id: same.id, endorsers: same.endorsers })
      } else {
        options.push(Option { ..option, id: next_id, endorsers: [] })
        next_id += 1
      }
    }

    carried.push(Bracket { span: bracket.span, options })
  }

  carried
}

spec fn has_same_wording(a: Bracket, b: Bracket) -> Bool {
  a.span == b.span and a.options.size == b.options.size and every position, option in a.options {
    option.words == b.options[position].words and option.proposers == b.options[position].proposers
  }
}

spec fn is_new(option: Option, first_new_id: Int) -> Bool {
  option.id >= first_new_id and option.endorsers.size == 0
}

// Whether this option was there before, with the same place, words, id and endorsers.
spec fn was_among(earlier: [Bracket], span: Span, option: Option) -> Bool {
  any bracket in earlier {
    bracket.span == span and any was in bracket.options {
      was.words == option.words and was.id == option.id and was.endorsers == option.endorsers
    }
  }
}

// The earlier form of `fresh[at].options[position]`. The words of a bracket's first option include
// the alternatives that are nested in it.
fn unchanged_option(
  earlier: [Bracket],
  fresh: [Bracket],
  agreements: [Agreement],
  at: Int,
  position: Int,
) -> read Option? {
  was = try earlier.find_where(bracket => bracket.span == fresh[at].span)
  if position == 0
      and nested_wording(earlier, was, agreements) != nested_wording(fresh, at, agreements) {
    return none
  }

  earlier[was].options.first_where(option => option.words == fresh[at].options[position].words)
}

// This leaves out nested brackets that have closed, since everyone accepted how they ended.
fn nested_wording(all: [Bracket], at: Int, agreements: [Agreement]) -> List<(Span, Str)> {
  settled = agreements.filter(it => all[at].span.encloses(it.span)).map(it => it.span)
  var wording = List<(Span, Str)>()
  for bracket in brackets.nested_in(all, at) {
    if settled.any(span => span.covers(bracket.span)) { continue }
    for option in bracket.options { wording.push((bracket.span, option.words)) }
  }

  wording
}
