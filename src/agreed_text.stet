// Reads a version that's submitted after some brackets have closed. It's compared with the text as
// agreed so far, and the differences are then restated as edits to the original draft.
import unicode
import ./brackets { Agreement }
import ./compare
import ./edits { Edit, Span }
import ./words { has_passage, space_after }

// An agreement or a new edit, at its place in the text as agreed so far.
data Placed { span: Span, what: Placement }
type Placement = agreement(read Agreement) | change(read Edit)

// The draft with the agreements made, and the edits too. An edit that an agreement has settled is
// left out, and so is an agreement in a passage that an edit replaces.
pub fn bring_up_to_date(draft: Str, agreements: [Agreement], own: [Edit] = []) -> Text {
  var made = own.filter(one => not agreements.any(it => it.span.covers(one.span)))
  made += agreements
    .filter(it => not made.any(one => one.span.overlaps(it.span)))
    .map(Agreement.as_edit)
  made.sort_by(one => one.span.order())
  edits.apply(draft, Span.whole(draft), made)
}

// The edits that turn the draft into `text`, or none if `text` goes back on an agreement. An edit
// may replace a wider passage around an agreement if that loses no agreed words, or if the
// agreement is inside one of the `open` spans, whose fate is still undecided.
//
// `earlier` are the edits of the delegation's last version. It needn't keep an agreement inside a
// passage that it proposed to replace, for as long as it goes on proposing that.
pub fn edits_to_draft(
  draft: Str,
  agreements: [Agreement],
  open: [Span],
  earlier: [Edit],
  text: Str,
) -> List<Edit>? {
  var excused = Set.of(agreements.map(it => it.span).filter(span => is_replaced(span, earlier)))
  loop {
    found = try restate(draft, agreements.filter(it => not excused.has(it.span)), open, text)
    if excused.all(span => is_replaced(span, found)) { return found }
    excused.retain(span => is_replaced(span, found))
  }
}

// Whether one of the edits reaches into that span from outside it.
fn is_replaced(span: Span, own: [Edit]) -> Bool {
  own.any(one => span.overlaps(one.span) and not span.covers(one.span))
}

fn restate(draft: Str, agreements: [Agreement], open: [Span], text: Str) -> List<Edit>? {
  current = bring_up_to_date(draft, agreements)
  var placed = place(agreements)
  changes = changes_beside(current, placed.map(it => it.span), text)
  placed += changes.map(change => Placed { span: change.span, what: :change(change) })
  placed.sort_by(it => it.span.order())

  // `shift` is how much longer the current text is than the draft, up to the place that's reached.
  var restated = List<Edit>(), shift = 0, passed = 0
  for cluster in edits.clusters(placed.map(it => it.span)) {
    var met = List<Agreement>(), own = List<Edit>()
    for item in placed[cluster.start..cluster.end] {
      match item.what {
        :agreement(agreement) => met.push(agreement)
        :change(change) => own.push(change)
      }
    }

    from = cluster.span.from - shift
    shift += met.sum(growth)
    passed += met.size
    if own.is_empty() {
      restated += met.map(Agreement.as_edit)
      continue
    }

    whole = Span { from, to: cluster.span.to - shift }
    words = edits.apply(current, cluster.span, own)
    span = if cluster.span.is_empty() {
      if met.any(it => not it.span.is_empty() and has_passage(words, it.span.text_in(draft))) {
        return none
      }

      restated += met.map(Agreement.as_edit)
      point_among(agreements, passed - met.size, passed, whole, open)
    } else {
      if not met.all(it => may_replace(whole, it, open)) { return none }
      whole
    }

    restated.push(Edit { span, words })
  }

  restated.sort_by(one => one.span.order())
  restated.filter(one => one.words != one.span.text_in(draft))
}

// The edits that turn `current` into `text`, keeping out of its `agreed` spans if they can.
fn changes_beside(current: Str, agreed: [Span], text: Str) -> List<Edit> {
  var agreed_words = List<Span>(), spaces = Map<Int, Str>()
  for span in agreed {
    space = space_after(span.text_in(current))
    end = span.to - space.size
    if span.from < end { agreed_words.push(Span { from: span.from, to: end }) }
    if not space.is_empty() { spaces[end] = space }
  }

  compare.edits_between(current, text, avoid: agreed_words)
    .map(change => past_space(change, spaces.get(change.span.from) else ""))
}

// A space at the end of agreed words is compared as part of the next word. This takes a change that
// begins at that space, and makes it begin after it.
fn past_space(change: Edit, space: Str) -> Edit {
  words = change.words.strip_prefix(space) else return change
  from = change.span.from + space.size
  if change.span.is_empty() {
    return Edit { span: Span { from, to: from }, words: words + space }
  }

  Edit { span: Span { from, to: change.span.to }, words }
}

// Where to insert words at a place in the text, which is `whole` in the draft. The agreements
// `first..end` left nothing there. It's after those, unless there's already a bracket before one.
fn point_among(agreements: [Agreement], first: Int, end: Int, whole: Span, open: [Span]) -> Span {
  for at in first..end {
    point = point_before(agreements, at, agreements[at].span.from)
    if open.has(point) { return point }
  }

  point_before(agreements, end, whole.to)
}

fn point_before(agreements: [Agreement], at: Int, offset: Size) -> Span {
  Span.between(offset, agreements.get(at - 1)?.span, agreements.get(at)?.span)
}

// Whether a new edit puts back an insertion that was turned down at that place.
pub fn revives(new: Edit, turned_down: [Edit], agreements: [Agreement]) -> Bool {
  if not new.span.is_empty() { return false }
  words = unicode.trim(new.words)
  turned_down.any(
    it => unicode.trim(it.words) == words
      and (new.span.descends_from(it.span) or nothing_between(new.span, it.span, agreements))
  )
}

// Whether two points are the same place in the text as agreed so far.
fn nothing_between(a: Span, b: Span, agreements: [Agreement]) -> Bool {
  offset_in_agreed(a, agreements) == offset_in_agreed(b, agreements)
}

fn offset_in_agreed(point: Span, agreements: [Agreement]) -> Int {
  earlier = agreements.partition_point(it => it.span.order() < point.order())
  point.from + agreements[..earlier].sum(growth)
}

fn may_replace(span: Span, agreement: Agreement, open: [Span]) -> Bool {
  span.encloses(agreement.span)
    and (agreement.words.is_empty() or open.any(it => it.encloses(agreement.span)))
}

fn place(agreements: [Agreement]) -> List<Placed> {
  var placed = List<Placed>(), shift = 0
  for agreement in agreements {
    from = agreement.span.from + shift
    span = Span { from, to: from + agreement.words.size }
    placed.push(Placed { span, what: :agreement(agreement) })
    shift += growth(agreement)
  }

  placed
}

fn growth(agreement: Agreement) -> Int {
  agreement.words.size - (agreement.span.to - agreement.span.from)
}
