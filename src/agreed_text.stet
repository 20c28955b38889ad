// Reads a version that's submitted after some brackets have closed. It's compared with the text as
// agreed so far, and the differences are then restated as edits to the original draft.
import unicode
import ./brackets { Agreement, Version }
import ./compare
import ./edits { Edit, Span }
import ./opening
import ./words { has_passage, space_after, space_before, trim_start }

// An agreement or a new edit, at its place in the text as agreed so far.
data Placed { span: Span, what: Placement }
type Placement = agreement(read Agreement) | change(read Edit)

// The draft with the agreements made, and the version's edits too. An edit that an agreement has
// settled is left out, and so is an agreement in a passage that an edit replaces.
pub fn bring_up_to_date(draft: Str, agreements: [Agreement], version: Version) -> Text {
  var made = version.edits.filter(one => not agreements.any(it => it.span.covers(one.span)))
  made += agreements
    .filter(it => not made.any(one => one.span.overlaps(it.span)))
    .map(Agreement.as_edit)
  made.sort_by(one => one.span.order())
  version.apply(draft, made)
}

// The edits that turn the draft into `text`, or none if `text` goes back on an agreement. An edit
// may replace a wider passage around an agreement if that loses no agreed words, or if the
// agreement is inside one of the `open` spans, whose fate is still undecided.
//
// `earlier` are the edits of the delegation's last version. It needn't keep an agreement inside a
// passage that it proposed to replace, for as long as it goes on proposing that.
pub fn edits_to_draft(
  draft: Str,
  agreements: [Agreement],
  open: [Span],
  earlier: [Edit],
  text: Str,
) -> List<Edit>? {
  var excused = Set.of(agreements.map(it => it.span).filter(span => is_replaced(span, earlier)))
  loop {
    binding = agreements.filter(it => not excused.has(it.span))
    found = try restate(draft, binding, open, earlier, text)
    if excused.all(span => is_replaced(span, found)) { return found }
    excused.retain(span => is_replaced(span, found))
  }
}

// Whether one of the edits reaches into that span from outside it.
fn is_replaced(span: Span, own: [Edit]) -> Bool {
  own.any(one => span.overlaps(one.span) and not span.covers(one.span))
}

fn restate(
  draft: Str,
  agreements: [Agreement],
  open: [Span],
  earlier: [Edit],
  text: Str,
) -> List<Edit>? {
  // If the first words were struck out, `current` still has the space after them, which is
  // `dropped`.
  made = opening.fit_openers(draft, agreements.map(Agreement.as_edit))
  current = edits.apply(draft, Span.whole(draft), made)
  dropped = if opening.drops_space(draft, made) { space_before(current) } else { "" }

  agreed = spans_after(made)
  changes = if space_before(draft).is_empty() {
    changes_from_start(current, dropped, agreed, text)
  } else {
    changes_beside(current, agreed, text)
  }

  var placed =
    List.filled_by(agreed.size, at => Placed { span: agreed[at], what: :agreement(agreements[at]) })
  placed += changes.map(change => Placed { span: change.span, what: :change(change) })
  placed.sort_by(it => it.span.order())

  // `shift` is how much longer the current text is than the draft, up to the place that's reached.
  var restated = List<Edit>(), shift = 0, passed = 0
  for cluster in edits.clusters(placed.map(it => it.span)) {
    var met = List<Agreement>(), own = List<Edit>()
    for item in placed[cluster.start..cluster.end] {
      match item.what {
        :agreement(agreement) => met.push(agreement)
        :change(change) => own.push(change)
      }
    }

    from = cluster.span.from - shift
    shift += made[passed..passed + met.size].sum(growth)
    passed += met.size
    if own.is_empty() {
      restated += met.map(Agreement.as_edit)
      continue
    }

    whole = Span { from, to: cluster.span.to - shift }
    words = edits.apply(current, cluster.span, own)
    if not cluster.span.is_empty() {
      // A deletion from the start that ends inside agreed words leaves the rest, with its space.
      is_cut = whole.from == 0 and own[0].words.is_empty()
      spare = if is_cut { space_in_front(agreements[..passed - met.size], words, text) } else { "" }
      new = Edit { span: whole, words: words.trim_prefix(spare) }
      if not met.all(it => may_replace(whole, it, open)) { return none }
      if agreements.any(it => restores_beside(draft, new, it)) and not earlier.has(new) {
        return none
      }

      restated.push(new)
      continue
    }

    if met.any(it => is_struck(it) and has_passage(words, it.span.text_in(draft))) { return none }
    restated += met.map(Agreement.as_edit)
    point = point_among(agreements, passed - met.size, passed, whole, open, words)
    if opening.is_opener(point) {
      space = space_in_front(agreements[..passed], words, text)
      restated.push(Edit {
        span: point,
        words: as_opener(words, space, current[cluster.span.to..]),
      })
    } else {
      restated.push(Edit { span: point, words })
    }
  }

  restated.sort_by(one => one.span.order())
  restated.retain(one => one.words != one.span.text_in(draft))

  // This fails only if the text takes away a space that the agreed words end in.
  is_exact = opening.apply(draft, restated) == text
    or edits.apply(draft, Span.whole(draft), restated) == text
  if is_exact { restated } else { none }
}

// Like `changes_beside`, but as if the first word of each text had a space before it.
fn changes_from_start(current: Str, dropped: Str, agreed: [Span], text: Str) -> List<Edit> {
  if text.is_empty() or not space_before(text).is_empty() {
    return changes_beside(current, agreed, text)
  }

  // New words where the whole draft was struck out follow it, and so have a space as usual.
  if current.is_empty() and words.begins_with_word(text) {
    return changes_beside("", agreed, " " + text)
  }

  if dropped.is_empty() {
    if opening.needs_no_space(current) { return changes_beside(current, agreed, text) }
    space = opening.imagined_space(current, text) else ""
    padded = changes_beside(space + current, agreed.map(it => it.moved(space.size)), space + text)
    return padded.map(change => {
      real = if change.span.from == 0 { past_space(change, space) } else { copy change }
      Edit { ..real, span: real.span.moved(-space.size) }
    })
  }

  // Here the first word has a real space, which stays with whichever word takes its place.
  start = current[dropped.size..]
  is_same_word = words.split(start).first() == words.split(text).first()
  space = if is_same_word { dropped } else { opening.imagined_space(start, text) else dropped }
  var changes = changes_beside(current, agreed, space + text)
  if edit changes.first() is some(first) and first.span.from == 0 and not first.words.is_empty() {
    first.words = dropped + first.words.trim_prefix(space)
  }

  changes
}

// The edits that turn `current` into `text`, keeping out of its `agreed` spans if they can.
fn changes_beside(current: Str, agreed: [Span], text: Str) -> List<Edit> {
  var agreed_words = List<Span>(), spaced = Map<Int, Span>()
  for span in agreed {
    end = span.to - space_after(span.text_in(current)).size
    if span.from < end { agreed_words.push(Span { from: span.from, to: end }) }
    if end < span.to { spaced[end] = span }
  }

  compare.edits_between(current, text, avoid: agreed_words).map(change => {
    match spaced.get(change.span.from) {
      some(span) if span.overlaps(change.span) =>
        past_space(change, current[change.span.from..span.to])
      else => copy change
    }
  })
}

// A space at the end of agreed words is compared as part of the next word. This takes a change that
// begins at such a space, and makes it begin after it.
fn past_space(change: Edit, space: Str) -> Edit {
  (from, words) = (change.span.from + space.size, change.words.trim_prefix(space))
  if change.span.is_empty() {
    return Edit { span: Span { from, to: from }, words: words + space }
  }

  Edit { span: Span { from, to: change.span.to }, words }
}

// The space that words at the draft's start don't have to carry. It's the one that the last of the
// agreed `openers` ends in, or if they'd begin the text, one that it hasn't got.
fn space_in_front(openers: [Agreement], words: Str, text: Str) -> Text {
  if openers.last_where(it => not it.words.is_empty()) is some(last) {
    return space_after(last.words)
  }

  if space_before(text).is_empty() { space_before(words) } else { "" }
}

// If words that begin with this space are to be an opener, they trade it for the one after them.
fn as_opener(words: Str, space: Str, following: Str) -> Text {
  if space.is_empty() or not words.starts_with(space) { return words }
  words[space.size..] + if following.is_empty() { space } else { space_before(following) }
}

fn is_struck(agreement: Agreement) -> Bool {
  agreement.words.is_empty() and not agreement.span.is_empty()
}

// Whether a replacement puts back, at its start or its end, the words that were struck out there.
fn restores_beside(draft: Str, new: Edit, agreement: Agreement) -> Bool {
  if not is_struck(agreement) { return false }
  struck = trim_start(agreement.span.text_in(draft))
  is_at_start = agreement.span.to == new.span.from and trim_start(new.words).starts_with(struck)
  is_at_end = agreement.span.from == new.span.to and new.words.ends_with(struck)
  (is_at_start or is_at_end) and has_passage(new.words, struck)
}

// Where to insert words at a place in the text, which is `whole` in the draft. The agreements
// `first..end` left nothing there. It's after those, unless there's already a bracket before one,
// or the words are spaced as an opener and can be one.
fn point_among(
  agreements: [Agreement],
  first: Int,
  end: Int,
  whole: Span,
  open: [Span],
  words: Str,
) -> Span {
  for at in first..end {
    point = point_before(agreements, at, agreements[at].span.from)
    can_open = opening.is_opener(point) and is_struck(agreements[at])
    if open.has(point) or (can_open and not space_after(words).is_empty()) { return point }
  }

  point_before(agreements, end, whole.to)
}

fn point_before(agreements: [Agreement], at: Int, offset: Size) -> Span {
  Span.between(offset, agreements.get(at - 1)?.span, agreements.get(at)?.span)
}

// Whether a new edit puts back an insertion that was turned down at that place.
pub fn revives(new: Edit, turned_down: [Edit], agreements: [Agreement]) -> Bool {
  if not new.span.is_empty() { return false }
  words = unicode.trim(new.words)
  turned_down.any(
    it => unicode.trim(it.words) == words
      and (new.span.descends_from(it.span) or nothing_between(new.span, it.span, agreements))
  )
}

// Whether two points are the same place in the text as agreed so far.
fn nothing_between(a: Span, b: Span, agreements: [Agreement]) -> Bool {
  offset_in_agreed(a, agreements) == offset_in_agreed(b, agreements)
}

fn offset_in_agreed(point: Span, agreements: [Agreement]) -> Int {
  earlier = agreements.partition_point(it => it.span.order() < point.order())
  point.from + agreements[..earlier].sum(it => growth(it.as_edit()))
}

fn may_replace(span: Span, agreement: Agreement, open: [Span]) -> Bool {
  span.encloses(agreement.span)
    and (agreement.words.is_empty() or open.any(it => it.encloses(agreement.span)))
}

// Where each edit's words are, once they've all been made.
fn spans_after(made: [Edit]) -> List<Span> {
  var spans = List<Span>(), shift = 0
  for one in made {
    from = one.span.from + shift
    spans.push(Span { from, to: from + one.words.size })
    shift += growth(one)
  }

  spans
}

fn growth(one: Edit) -> Int { one.words.size - (one.span.to - one.span.from) }
