// Stretches of a text, and edits that replace them.

// A range of bytes. An empty one is a point between two words, where wording can be inserted.
pub data Span { from: Size, to: Size } where from <= to

pub data Edit { span: Span, words: Text }

pub fn Span.whole(text: Str) -> Span { Span { from: 0, to: text.size } }

pub fn Span.is_empty(self) -> Bool { @from == @to }

pub fn Span.text_in(self, text: Str) -> Str { text[@from..@to] }

// Returns that span of `text` with the edits made. They have to lie in it, apart and in order.
pub fn apply(text: Str, span: Span, edits: [Edit]) -> Text {
  var edited = "", at = span.from
  for one in edits {
    edited.add(text[at..one.span.from])
    edited.add(one.words)
    at = one.span.to
  }

  edited + text[at..span.to]
}

// Spans that only touch don't overlap, so an insertion at a passage's edge is outside it.
pub fn Span.overlaps(self, other: Span) -> Bool {
  self == other or (@from < other.to and other.from < @to)
}

pub fn Span.covers(self, other: Span) -> Bool {
  @overlaps(other) and @from <= other.from and other.to <= @to
}

// Whether it covers `other` and more.
pub fn Span.encloses(self, other: Span) -> Bool { @covers(other) and self != other }

// Sorts spans in reading order, with each one before those that it encloses.
pub fn Span.order(self) -> (Int, Bool, Int) { (@from, not @is_empty(), -@to) }

// The items `start..end` of a list, which overlap in a chain, and the span of them all.
pub data Cluster { span: Span, start: Size, end: Size }

// The spans have to be sorted by `Span.order`.
pub fn clusters(spans: [Span]) -> List<Cluster> {
  var found = List<Cluster>()
  for at, span in spans {
    if edit found.last() is some(last) and last.span.overlaps(span) {
      last.span = Span { from: last.span.from, to: max(last.span.to, span.to) }
      last.end = at + 1
    } else {
      found.push(Cluster { span, start: at, end: at + 1 })
    }
  }

  found
}
