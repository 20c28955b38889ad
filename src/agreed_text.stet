// Reads a version that's submitted after some brackets have closed. It's compared with the text as
// agreed so far, and the differences are then restated as edits to the original draft.
import ./brackets { Version }
import ./edits { Edit, Span }
import ./opening
import ./revision
import ./words { are_apart, parted, space_after, space_before }

// An agreement or a new edit, at its place in the text as agreed so far.
data Placed { span: Span, what: Placement }
type Placement = agreement(read Edit) | change(read Edit)

// The draft with the agreements made, and the version's edits too. `options` are those that it
// proposes in open brackets, in order.
pub fn bring_up_to_date(draft: Str, agreed: [Edit], version: Version, options: [Edit]) -> Version {
  // An agreement settles an edit unless that's part of an open option, and then gives way to it.
  var made = version.edits.filter(one => {
    edits.any_covers(options, one.span) or not agreed.any(it => it.span.covers(one.span))
  })

  made += agreed.filter(it => not made.any(one => one.span.overlaps(it.span)))
  made.sort_by(one => one.span.order())
  made = set_apart(draft, made, agreed).filter(one => one.words != one.span.text_in(draft))
  Version { delegation: version.delegation, text: version.apply(draft, made), edits: made }
}

// A version's edits are spaced for the words that it had beside them, and not for agreed ones.
fn set_apart(draft: Str, take made: List<Edit>, agreed: [Edit]) -> List<Edit> {
  (whole, places) = (edits.apply(draft, Span.whole(draft), made), edits.spans_after(made))
  known = Set.of(agreed)
  var before = "", done = 0
  for at, place in places {
    before += whole[done..place.from]
    edit one = made[at]
    if not known.has(one) { one.words = parted(before, one.words, whole[place.to..]) }
    before += one.words
    done = place.to
  }

  made
}

// The edits that turn the draft into `text`, or none if `text` changes agreed words. An edit
// may replace a wider passage around an agreement if that loses no agreed words, or if the
// agreement is inside one of the `open` spans, whose fate is still undecided.
//
// `earlier` are the edits of the delegation's last version. It needn't keep an agreement inside a
// passage that it proposed to replace, for as long as it goes on proposing that.
pub fn edits_to_draft(
  draft: Str,
  agreed: [Edit],
  open: [Span],
  earlier: [Edit],
  text: Str,
) -> List<Edit>? {
  var excused = Set.of(agreed.map(it => it.span).filter(span => is_replaced(span, earlier)))
  loop {
    binding = agreed.filter(it => not excused.has(it.span))
    found = try restate(draft, binding, open, text)
    if excused.all(span => is_replaced(span, found)) { return found }
    excused.retain(span => is_replaced(span, found))
  }
}

// The edits that give `text`, if that only adds words to the end of one of the version's `proposed`
// edits. Words in the place of a deletion give it up, so they don't count.
pub fn edits_extending(draft: Str, version: Version, proposed: [Edit], text: Str) -> List<Edit>? {
  whole = edits.apply(draft, Span.whole(draft), version.edits)
  for at, place in edits.spans_after(version.edits) {
    after = whole[place.to..]
    before = version.text.strip_suffix(after) else continue
    added = text.strip_prefix(before)?.strip_suffix(after) else continue
    if place.is_empty() or not proposed.has(version.edits[at]) or not are_apart(added, after) {
      continue
    }

    var extended = copy version.edits
    extended[at].words += added
    if version.apply(draft, extended) == text { return extended }
  }

  none
}

// `edits_to_draft`, for a version that has the `kept` edits in place of the agreements that they
// overlap. They have to be in order, and words that are added at the end of one join it.
pub fn edits_keeping(
  draft: Str,
  agreed: [Edit],
  open: [Span],
  kept: [Edit],
  text: Str,
) -> List<Edit>? {
  var fixed = agreed.filter(it => not edits.any_overlaps(kept, it.span))
  fixed += kept
  fixed.sort_by(it => it.span.order())

  restated = try restate(draft, fixed, open, text)
  if not kept.all(it => restated.has(it)) { return none }

  known = Set.of(fixed)
  var found = List<Edit>()
  for one in restated {
    beside = if known.has(one) { [] } else { edits.touching(kept, one.span) }
    if beside.any(it => it.words.is_empty()) { return none }
    if one.span.is_empty() and edit found.last() is some(last) and beside.has(last) {
      last.words += one.words
    } else {
      found.push(one)
    }
  }

  found
}

// Whether one of the edits reaches into that span from outside it.
fn is_replaced(span: Span, own: [Edit]) -> Bool {
  own.any(one => span.overlaps(one.span) and not span.covers(one.span))
}

// `edits_to_draft`, for a version that has to keep all of these agreements.
fn restate(draft: Str, agreed: [Edit], open: [Span], text: Str) -> List<Edit>? {
  made = opening.fit_openers(draft, agreed)
  (current, places) = (edits.apply(draft, Span.whole(draft), made), edits.spans_after(made))
  changes = if space_before(draft).is_empty() {
    dropped = if opening.drops_space(draft, made) { space_before(current) } else { "" }
    revision.changes_from_start(current, dropped, places, text)
  } else {
    revision.changes_beside(current, places, text)
  }

  var placed =
    List.filled_by(places.size, at => Placed { span: places[at], what: :agreement(agreed[at]) })
  placed += changes.map(change => Placed { span: change.span, what: :change(change) })
  placed.sort_by(it => it.span.order())

  // `shift` is how much longer the current text is than the draft, up to the place that's reached.
  var restated = List<Edit>(), shift = 0, passed = 0
  for cluster in edits.clusters(placed.map(it => it.span)) {
    var met = List<Edit>(), own = List<Edit>()
    for item in placed[cluster.start..cluster.end] {
      match item.what {
        :agreement(agreement) => met.push(agreement)
        :change(change) => own.push(change)
      }
    }

    (first, from) = (passed, cluster.span.from - shift)
    passed += met.size
    shift += made[first..passed].sum(Edit.growth)
    if own.is_empty() {
      restated += met
      continue
    }

    var new = Edit {
      span: Span { from, to: cluster.span.to - shift },
      words: edits.apply(current, cluster.span, own),
    }

    spare = if from == 0 { space_in_front(agreed[..first], new.words, text) } else { "" }
    if cluster.span.is_empty() {
      restated += met
      new.span = point_among(agreed, first, passed, new, open)
      if opening.is_opener(new.span) {
        new.words = as_opener(new.words, spare, current[cluster.span.to..])
      }
    } else {
      // A deletion from the start that ends inside agreed words leaves the rest, with its space.
      if own[0].words.is_empty() { new.words = copy new.words.trim_prefix(spare) }
      if not met.all(it => may_replace(new.span, it, open)) { return none }
    }

    restated.push(new)
  }

  restated.sort_by(one => one.span.order())
  restated.retain(one => one.words != one.span.text_in(draft))

  // This fails only if the text takes away a space that the agreed words end in.
  is_exact = opening.apply(draft, restated) == text
    or edits.apply(draft, Span.whole(draft), restated) == text
  if is_exact { restated } else { none }
}

// The space that words at the draft's start don't have to carry. It's the one that the last of the
// agreed `openers` ends in, or if they'd begin the text, one that it hasn't got.
fn space_in_front(openers: [Edit], words: Str, text: Str) -> Text {
  if openers.last_where(it => not it.words.is_empty()) is some(last) {
    return space_after(last.words)
  }

  if space_before(text).is_empty() { space_before(words) } else { "" }
}

// If words that begin with this space are to be an opener, they trade it for the one after them.
fn as_opener(words: Str, space: Str, following: Str) -> Text {
  if space.is_empty() or not words.starts_with(space) { return words }
  words[space.size..] + if following.is_empty() { space } else { space_before(following) }
}

// The point for an insertion, at a place where the agreements `first..end` left nothing. It's after
// those, unless there's already a bracket before one, or it's spaced as an opener and can be one.
fn point_among(agreed: [Edit], first: Int, end: Int, new: Edit, open: [Span]) -> Span {
  for at in first..end {
    point = point_before(agreed, at, agreed[at].span.from)
    can_open = opening.is_opener(point) and agreed[at].is_deletion()
    if open.has(point) or (can_open and not space_after(new.words).is_empty()) { return point }
  }

  point_before(agreed, end, new.span.to)
}

fn point_before(agreed: [Edit], at: Int, offset: Size) -> Span {
  Span.between(offset, agreed.get(at - 1)?.span, agreed.get(at)?.span)
}

fn may_replace(span: Span, agreement: Edit, open: [Span]) -> Bool {
  span.encloses(agreement.span)
    and (agreement.words.is_empty() or open.any(it => it.encloses(agreement.span)))
}
