// Programs select a delegation's alternatives by joining a paragraph's parts, and know nothing of
// the spaces that opening.stet drops. So until the first word that everyone has, this moves each
// space from the start of a part to the end of the bracket before it, where it can differ by
// option.
import ./brackets { Bracket, as_edits }
import ./edits { Edit, Span }
import ./measure { DelegationId }
import ./opening
import ./paragraph { Paragraph }
import ./words { space_before, trim_end, trim_start }

// A way through the brackets, by the draft's options, the agreed ones or a delegation's.
pub type Path = draft | agreed | of(DelegationId)

pub type Gap = Text where it.chars.all(c => c.is_space())
pub data Spaces { before: Gap, after: Gap }

// What's left of a path: its edits, and the text that they give.
data Remainder { path: Path, edits: List<Edit>, rest: Str }

pub type Spacing {
  // By a bracket's position. It has the paths that go through that bracket.
  spaces: Map<Int, Map<Path, Spaces>> = Map(),

  // The draft's offsets at which undisputed text loses the space before it.
  trimmed: Set<Int> = Set(),
}

// Nothing moves unless some path needs it to.
pub fn Spacing.new(paragraph: Paragraph) -> Spacing {
  (draft, whole) = (paragraph.draft, Span.whole(paragraph.draft))
  var spacing = Spacing {}
  agreed = as_edits(paragraph.agreements)
  if not opening.may_move_spaces(agreed)
      and not paragraph.versions.any(it => opening.may_move_spaces(it.edits)) {
    return spacing
  }

  var remainders = paragraph.versions.map(it => Remainder {
    path: :of(it.delegation),
    edits: brackets.choices(paragraph.brackets, it.delegation),
    rest: it.text,
  })

  remainders.push(Remainder { path: :draft, edits: [], rest: draft })
  remainders.push(Remainder { path: :agreed, edits: agreed, rest: opening.apply(draft, agreed) })
  if remainders.any(it => it.rest != edits.apply(draft, whole, it.edits)) {
    spacing.walk(draft, whole, paragraph.brackets, 0, remainders)
  }

  spacing
}

// `first` is the position of `inside[0]` among all of the paragraph's brackets.
fn Spacing.walk(
  edit self,
  draft: Str,
  span: Span,
  inside: [Bracket],
  first: Int,
  take remainders: List<Remainder>,
) {
  for segment in brackets.segments(span, inside) {
    match segment {
      :text(text) => {
        @trimmed.add(text.from)
        if not trim_start(text.text_in(draft)).is_empty() { return }
      }
      :bracket(at, nested) => {
        bracket = inside[at]

        // If any path has no words here, the next part's space can't stay in that part.
        goes_on = remainders.any(it => it.size_in(draft, bracket.span) == 0)
        var spaces = Map<Path, Spaces>(), keeping = List<Remainder>()
        for edit remainder in remainders {
          before = remainder.take_space()
          own = remainder.take_span(draft, bracket.span)
          after = if goes_on { remainder.take_space() } else { "" }
          spaces[own.path] = Spaces { before, after }
          if own.path is not :of(id) or bracket.options[0].proposers.has(id) { keeping.push(own) }
        }

        @spaces[first + at] = spaces

        // allow(may-not-terminate): `nested` is shorter, and there's at most a level per delegation.
        if not nested.is_empty() { @walk(draft, bracket.span, nested, first + at + 1, keeping) }
        if not goes_on { return }
      }
    }
  }
}

// These three take the span that the path has come to.
fn Remainder.edits_in(self, span: Span) -> [Edit] {
  @edits[..@edits.find_where(it => not span.covers(it.span)) else @edits.size]
}

fn Remainder.size_in(self, draft: Str, span: Span) -> Int {
  bare(edits.apply(draft, span, @edits_in(span)), span).size
}

fn Remainder.take_span(edit self, draft: Str, span: Span) -> Remainder {
  taken = Remainder { path: @path, edits: @edits_in(span), rest: @rest[..@size_in(draft, span)] }
  @edits.remove_range(0, taken.edits.size)
  @rest = @rest[taken.rest.size..]
  taken
}

fn Remainder.take_space(edit self) -> Text {
  space = space_before(@rest)
  @rest = @rest[space.size..]
  space
}

// An option's words without the space that parts them from the other words of the paragraph.
fn bare(words: Str, span: Span) -> Str {
  from words

  if opening.is_opener(span) { trim_end(trim_start(words)) } else { trim_start(words) }
}

// The spaces around this path's option in `brackets[at]`, or none if that bracket's haven't moved.
pub fn Spacing.around(self, at: Int, path: Path) -> Spaces? { @spaces.get(at)?.get(path) }

// An option's proposers, grouped by the spaces that they have around it. An option that has none is
// spaced as the draft is. The order says nothing about who is in a group.
pub fn Spacing.groups(
  self,
  at: Int,
  proposers: [DelegationId],
) -> List<(Spaces?, List<DelegationId>)> {
  if proposers.is_empty() or not @spaces.has(at) { return [(@around(at, :draft), copy proposers)] }
  var groups = Map<Spaces?, List<DelegationId>>()
  for id in proposers { groups.get_or_insert(@around(at, :of(id)), []).push(id) }
  groups
    .map((spaces, ids) => (spaces, ids))
    .sorted_by(((spaces, _)) => (spaces?.before else "", spaces?.after else ""))
}

// Whether `shown` differs from the words only in the space at its ends. All that's between the
// first word and the last is the same, byte for byte, so no word in it is joined to another or
// split.
pub spec fn is_respaced(shown: Str, words: Str) -> Bool {
  shown == words or any spaces: Spaces {
    shown == spaces.before + trim_start(words) + spaces.after
      or shown == spaces.before + trim_end(trim_start(words)) + spaces.after
  }
}

// How to show the words of an option or an agreement, in a bracket that has this span.
pub fn respace(words: Str, span: Span, spaces: Spaces?) -> Text {
  claim is_respaced(result, words)

  if spaces is some(it) { it.before + bare(words, span) + it.after } else { words }
}

// How to show undisputed text that begins at this offset of the draft.
pub fn Spacing.text_at(self, offset: Int, words: Str) -> Str {
  from words

  if @trimmed.has(offset) { trim_start(words) } else { words }
}
