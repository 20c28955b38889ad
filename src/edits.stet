// Stretches of a text, and edits that replace them.

// A range of bytes. An empty one is a point between two words, where wording can be inserted.
//
// A bracket that closes at a point leaves a new point on each side of it, at the same offset.
// `path` tells those apart, with a "<" or a ">" for each closed point that it's before or after.
pub data Span { from: Size, to: Size, path: Text = "" } where from <= to

pub data Edit { span: Span, words: Text }

pub fn Edit.is_deletion(self) -> Bool { @words.is_empty() and not @span.is_empty() }

// How many bytes longer it makes the text.
pub fn Edit.growth(self) -> Int { @words.size - (@span.to - @span.from) }

pub fn Span.whole(text: Str) -> Span { Span { from: 0, to: text.size } }

// The point at `offset` that lies between two closed spans, which have no other between them.
pub fn Span.between(offset: Size, before: Span?, after: Span?) -> Span {
  var path = ""
  for (neighbor, side) in [(before, ">"), (after, "<")] {
    if neighbor is some(it) and it.from == offset == it.to and it.path.size >= path.size {
      path = it.path + side
    }
  }

  Span { from: offset, to: offset, path }
}

// Whether this is one of the points that took the place of `closed`.
pub fn Span.descends_from(self, closed: Span) -> Bool {
  @from == closed.from and @to == closed.to and @path.starts_with(closed.path)
}

pub fn Span.is_empty(self) -> Bool { @from == @to }

pub fn Span.moved(self, by: Int) -> Span { Span { ..self, from: @from + by, to: @to + by } }

pub fn Span.text_in(self, text: Str) -> Str { text[@from..@to] }

// Returns that span of `text` with the edits made. They have to lie in it, apart and in order.
pub fn apply(text: Str, span: Span, edits: [Edit]) -> Text {
  claim result.bytes == spliced(text, span.from, span.to, edits)

  var edited = "", at = span.from
  for done, one in edits {
    invariant at == (edits[..done].last()?.span.to else span.from)
    invariant edited.bytes == spliced(text, span.from, at, edits[..done])

    edited.add(text[at..one.span.from])
    edited.add(one.words)
    at = one.span.to
  }

  edited + text[at..span.to]
}

// The bytes `from..to` of the text, with each edit's words in place of its span.
pub spec fn spliced(text: [u8], from: Int, to: Int, edits: [Edit]) -> [u8] {
  last = edits.last() else return stretch(text, from, to)
  spliced(text, from, last.span.from, edits[..edits.size - 1])
    + last.words.bytes
    + stretch(text, last.span.to, to)
}

spec fn stretch(text: [u8], from: Int, to: Int) -> [u8] {
  if 0 <= from <= to <= text.size { text[from..to] } else { [] }
}

// The text on each side of a span, with the edits made. They have to lie outside it, in order.
pub fn around(text: Str, span: Span, edits: [Edit]) -> (Text, Text) {
  count = edits.partition_point(it => it.span.order() < span.order())
  before = apply(text, Span { from: 0, to: span.from }, edits[..count])
  (before, apply(text, Span { from: span.to, to: text.size }, edits[count..]))
}

// Where each edit's words are, once they've all been made. They have to be apart and in order.
pub fn spans_after(edits: [Edit]) -> List<Span> {
  var spans = List<Span>(), growth = 0
  for one in edits {
    from = one.span.from + growth
    spans.push(Span { from, to: from + one.words.size })
    growth += one.growth()
  }

  spans
}

// The edits that overlap a span or touch it. They have to be apart and in order.
pub fn touching(edits: [Edit], span: Span) -> [Edit] {
  later = edits[edits.partition_point(it => it.span.to < span.from)..]
  later[..later.partition_point(it => it.span.from <= span.to)]
}

// In these two as well, the edits have to be apart and in order.
pub fn any_covers(edits: [Edit], span: Span) -> Bool {
  touching(edits, span).any(it => it.span.covers(span))
}

pub fn any_overlaps(edits: [Edit], span: Span) -> Bool {
  touching(edits, span).any(it => it.span.overlaps(span))
}

// Spans that only touch don't overlap, so an insertion at a passage's edge is outside it.
pub fn Span.overlaps(self, other: Span) -> Bool {
  self == other or (@from < other.to and other.from < @to)
}

pub fn Span.covers(self, other: Span) -> Bool {
  @overlaps(other) and @from <= other.from and other.to <= @to
}

// Whether it covers `other` and more.
pub fn Span.encloses(self, other: Span) -> Bool {
  // It never takes in a byte outside it, or an insertion at its edge.
  claim if result {
    @from <= other.from and other.to <= @to and @from < other.to and other.from < @to
  }

  claim if @from < other.from and other.to < @to { result }

  @covers(other) and self != other
}

// Sorts spans in reading order, with each one before those that it encloses. In ASCII, "=" comes
// between "<" and ">". Most spans have no path, and their keys allocate nothing.
pub fn Span.order(self) -> (Int, Bool, Int, u8, Text) {
  side = @path.get(0) else return (@from, not @is_empty(), -@to, '=', "")
  (@from, false, -@to, side, @path + "=")
}

// The items `start..end` of a list, which overlap in a chain, and the span of them all.
pub data Cluster { span: Span, start: Size, end: Size }

// The spans have to be sorted by `Span.order`.
pub fn clusters(spans: [Span]) -> List<Cluster> {
  var found = List<Cluster>()
  for at, span in spans {
    if edit found.last() is some(last) and last.span.overlaps(span) {
      last.span = Span { ..last.span, to: max(last.span.to, span.to) }
      last.end = at + 1
    } else {
      found.push(Cluster { span, start: at, end: at + 1 })
    }
  }

  found
}
