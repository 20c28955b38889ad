// Brings a delegation's version up to date with what has been agreed since it was submitted.
import ./brackets { Version }
import ./edits { Edit, Span }
import ./insertions { Insertions }
import ./words { parted }

// The draft with the agreed edits made, and the version's too. `options` are those that it proposes
// in open brackets, in order.
pub fn bring_up_to_date(
  draft: Str,
  agreed: [Edit],
  take version: Version,
  options: [Edit],
) -> Version {
  // This serves paragraphs that were saved before insertions were pooled with replacements. In
  // those, "not" may be agreed while the version still has it in "not retain".
  Insertions(draft, [], agreed).share_with(edit version)

  // An agreement settles an edit unless that's part of an open option, and then gives way to it.
  var made = version.edits.filter(one => {
    edits.any_covers(options, one.span) or not agreed.any(it => it.span.covers(one.span))
  })

  made += agreed.filter(it => not made.any(one => one.span.overlaps(it.span)))
  made.sort_by(one => one.span.order())
  made = part_from_agreed(draft, made, agreed).filter(one => one.words != one.span.text_in(draft))
  Version { delegation: version.delegation, text: version.apply(draft, made), edits: made }
}

// A version's edits are spaced for the words that it had beside them, and not for agreed ones.
fn part_from_agreed(draft: Str, take made: List<Edit>, agreed: [Edit]) -> List<Edit> {
  (whole, places) = (edits.apply(draft, Span.whole(draft), made), edits.spans_after(made))
  known = Set.of(agreed)
  var before = "", done = 0
  for at, place in places {
    before += whole[done..place.from]
    edit one = made[at]
    if not known.has(one) { one.words = parted(before, one.words, whole[place.to..]) }
    before += one.words
    done = place.to
  }

  made
}
