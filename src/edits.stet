// Stretches of a text, and edits that replace them.

// A range of bytes. An empty one is a point between two words, where wording can be inserted.
pub data Span { from: Size, to: Size } where from <= to

pub data Edit { span: Span, words: Text }

pub fn Span.whole(text: Str) -> Span { Span { from: 0, to: text.size } }

pub fn Span.is_empty(self) -> Bool { @from == @to }

pub fn Span.text_in(self, text: Str) -> Str { text[@from..@to] }

// Returns that span of `text` with the edits made. They have to lie in it, apart and in order.
pub fn apply(text: Str, span: Span, edits: [Edit]) -> Text {
  var edited = "", at = span.from
  for one in edits {
    edited.add(text[at..one.span.from])
    edited.add(one.words)
    at = one.span.to
  }

  edited + text[at..span.to]
}
