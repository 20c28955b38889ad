// Reads a version that's submitted after some brackets have closed. It's compared with the text as
// agreed so far, and the differences are then restated as edits to the original draft.
import ./edits { Edit, Span }
import ./opening
import ./revision
import ./words { space_after, space_before }

// The edits that turn the draft into `text`, or none if `text` changes agreed words. An edit
// may replace a wider passage around an agreement if that loses no agreed words, or if the
// agreement is inside one of the `open` spans, whose fate is still undecided.
//
// `earlier` are the edits of the delegation's last version. It needn't keep an agreement inside a
// passage that it proposed to replace, for as long as it goes on proposing that.
pub fn edits_to_draft(
  draft: Str,
  agreed: [Edit],
  open: [Span],
  earlier: [Edit],
  text: Str,
) -> List<Edit>? {
  var excused =
    Set.of(agreed.map(it => it.span).filter(span => is_reached_from_outside(span, earlier)))
  loop {
    binding = agreed.filter(it => not excused.has(it.span))
    found = try Baseline(draft, binding, open).edits_to(text)
    if excused.all(span => is_reached_from_outside(span, found)) { return found }
    excused.retain(span => is_reached_from_outside(span, found))
  }
}

// Whether one of the edits reaches into that span from outside it.
fn is_reached_from_outside(span: Span, own: [Edit]) -> Bool {
  own.any(one => span.overlaps(one.span) and not span.covers(one.span))
}

// What a version is compared with: the draft, with the edits made that the version has to keep.
pub type Baseline {
  draft: Str,
  fixed: [Edit],
  open: [Span],
  text: Text,

  // Where the words of each fixed edit are in `text`.
  places: List<Span>,

  // Whether `text` begins with a space that's only left over from deleting the first words.
  has_leftover_space: Bool,
}

// The `fixed` edits have to be apart and in order. `open` are the spans of the open brackets.
pub fn Baseline.new(draft: Str, fixed: [Edit], open: [Span]) -> Baseline {
  from draft, fixed, open

  made = opening.fit_openers(draft, fixed)
  Baseline {
    draft,
    fixed,
    open,
    text: edits.apply(draft, Span.whole(draft), made),
    places: edits.spans_after(made),
    has_leftover_space: opening.drops_space(draft, made),
  }
}

// The edits that turn the draft into `revised`, or none if it changes words that it has to keep.
pub fn Baseline.edits_to(self, revised: Str) -> List<Edit>? {
  var found = List<Edit>()
  for stretch in @stretches(@changes_to(revised)) {
    if stretch.changes.is_empty() {
      found.extend(@fixed_in(stretch))
    } else if stretch.span.is_empty() {
      found.extend(@fixed_in(stretch))
      found.push(@insertion_for(stretch, revised))
    } else {
      found.push(try @replacement_for(stretch, revised))
    }
  }

  found.sort_by(one => one.span.order())
  found.retain(one => one.words != one.span.text_in(@draft))

  // This fails only if the version takes away a space that the agreed words end in.
  is_exact = opening.apply(@draft, found) == revised
    or edits.apply(@draft, Span.whole(@draft), found) == revised
  if is_exact { found } else { none }
}

// These are edits to `text`, and not yet to the draft.
fn Baseline.changes_to(self, revised: Str) -> List<Edit> {
  if not space_before(@draft).is_empty() { return revision.changes_beside(@text, @places, revised) }
  dropped = if @has_leftover_space { space_before(@text) } else { "" }
  revision.changes_from_start(@text, dropped, @places, revised)
}

// A span of the baseline's text, in which the edits `fixed[first..end]` and a version's `changes`
// overlap in a chain. Most have just one or the other.
data Stretch { span: Span, first: Size, end: Size, changes: List<Edit> = [] }

// In reading order.
fn Baseline.stretches(self, changes: [Edit]) -> List<Stretch> {
  // Each span has its change, or none if it's the place of a fixed edit.
  var marks = List<(Span, read Edit?)>()
  for place in @places { marks.push((place, none)) }
  for change in changes { marks.push((change.span, some(change))) }
  marks.sort_by(((span, _)) => span.order())

  var found = List<Stretch>()
  for cluster in edits.clusters(marks.map(((span, _)) => span)) {
    first = found.last()?.end else 0
    var stretch = Stretch { span: cluster.span, first, end: first }
    for (_, change) in marks[cluster.start..cluster.end] {
      if change is some(it) { stretch.changes.push(it) } else { stretch.end += 1 }
    }

    found.push(stretch)
  }

  found
}

fn Baseline.fixed_in(self, stretch: Stretch) -> [Edit] { @fixed[stretch.first..stretch.end] }

// The draft's offset for one in `text` that has just `count` of the fixed edits before it.
fn Baseline.offset_in_draft(self, offset: Int, count: Int) -> Int {
  if count == 0 { offset } else { @fixed[count - 1].span.to + offset - @places[count - 1].to }
}

// The words that the version has for a stretch, in place of all that the draft has there.
fn Baseline.edit_for(self, stretch: Stretch) -> Edit {
  from = @offset_in_draft(stretch.span.from, stretch.first)
  to = @offset_in_draft(stretch.span.to, stretch.end)
  Edit { span: Span { from, to }, words: edits.apply(@text, stretch.span, stretch.changes) }
}

// For an empty stretch, whose fixed edits left no words.
fn Baseline.insertion_for(self, stretch: Stretch, revised: Str) -> Edit {
  new = @edit_for(stretch)
  point = @point_for(stretch, new)
  if not opening.is_opener(point) { return Edit { span: point, words: new.words } }

  space = @needless_space(stretch, new, revised)
  Edit { span: point, words: as_opener(new.words, space, @text[stretch.span.to..]) }
}

// Returns none if it takes in a fixed edit that it may not replace.
fn Baseline.replacement_for(self, stretch: Stretch, revised: Str) -> Edit? {
  var new = @edit_for(stretch)
  if not @fixed_in(stretch).all(it => @may_replace(new.span, it)) { return none }

  // A deletion from the start that ends inside agreed words leaves the rest, with its space.
  if stretch.changes[0].words.is_empty() {
    new.words = copy new.words.trim_prefix(@needless_space(stretch, new, revised))
  }

  new
}

fn Baseline.may_replace(self, span: Span, fixed: Edit) -> Bool {
  span.encloses(fixed.span) and (fixed.words.is_empty() or @open.any(it => it.encloses(fixed.span)))
}

// The space that new words at the draft's start don't have to carry. It's the one that the fixed
// words before them end in, or if they'd begin the version, one that it hasn't got.
fn Baseline.needless_space(self, stretch: Stretch, new: Edit, revised: Str) -> Text {
  if new.span.from > 0 { return "" }
  if @fixed[..stretch.first].last_where(it => not it.words.is_empty()) is some(last) {
    return space_after(last.words)
  }

  if space_before(revised).is_empty() { space_before(new.words) } else { "" }
}

// If words that begin with this space are to be an opener, they trade it for the one after them.
fn as_opener(words: Str, space: Str, following: Str) -> Text {
  if space.is_empty() or not words.starts_with(space) { return words }
  words[space.size..] + if following.is_empty() { space } else { space_before(following) }
}

// An insertion goes after the fixed edits of its stretch, unless there's already a bracket before
// one of them, or it's spaced as an opener and can be one.
fn Baseline.point_for(self, stretch: Stretch, new: Edit) -> Span {
  for at in stretch.first..stretch.end {
    point = @point_before(at, @fixed[at].span.from)
    can_open = opening.is_opener(point) and @fixed[at].is_deletion()
    if @open.has(point) or (can_open and not space_after(new.words).is_empty()) { return point }
  }

  @point_before(stretch.end, new.span.to)
}

// The point at this offset of the draft that comes just before `fixed[at]`.
fn Baseline.point_before(self, at: Int, offset: Size) -> Span {
  Span.between(offset, @fixed.get(at - 1)?.span, @fixed.get(at)?.span)
}
