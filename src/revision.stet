// Compares a version with the text as agreed so far. compare.stet takes each word to have its space
// before it, and this deals with the places where one doesn't.
import ./compare
import ./edits { Edit, Span }
import ./opening
import ./words { space_after, space_before }

// The edits that turn `current` into `text`, keeping out of its `agreed` spans if they can.
pub fn changes_beside(current: Str, agreed: [Span], text: Str) -> List<Edit> {
  var agreed_words = List<Span>(), spaced = Map<Int, Span>()
  for span in agreed {
    end = span.to - space_after(span.text_in(current)).size
    if span.from < end { agreed_words.push(Span { from: span.from, to: end }) }
    if end < span.to { spaced[end] = span }
  }

  compare.edits_between(current, text, avoid: agreed_words).map(change => {
    match spaced.get(change.span.from) {
      some(span) if span.overlaps(change.span) =>
        past_space(change, current[change.span.from..span.to])
      else => copy change
    }
  })
}

// Like `changes_beside`, but as if the first word of each text had a space before it. If the first
// words were struck out, `current` begins with the space that they left, which is `dropped`.
pub fn changes_from_start(current: Str, dropped: Str, agreed: [Span], text: Str) -> List<Edit> {
  if text.is_empty() or not space_before(text).is_empty() {
    return changes_beside(current, agreed, text)
  }

  // New words where the whole draft was struck out follow it, and so have a space as usual.
  if current.is_empty() and words.begins_with_word(text) {
    return changes_beside("", agreed, " " + text)
  }

  if dropped.is_empty() {
    if opening.needs_no_space(current) { return changes_beside(current, agreed, text) }
    space = opening.imagined_space(current, text) else ""
    padded = changes_beside(space + current, agreed.map(it => it.moved(space.size)), space + text)
    return padded.map(change => {
      real = if change.span.from == 0 { past_space(change, space) } else { copy change }
      Edit { ..real, span: real.span.moved(-space.size) }
    })
  }

  // Here the first word has a real space, which stays with whichever word takes its place.
  start = current[dropped.size..]
  is_same_word = words.split(start).first() == words.split(text).first()
  space = if is_same_word { dropped } else { opening.imagined_space(start, text) else dropped }
  var changes = changes_beside(current, agreed, space + text)
  if edit changes.first() is some(first) and first.span.from == 0 and not first.words.is_empty() {
    first.words = dropped + first.words.trim_prefix(space)
  }

  changes
}

// A space at the end of agreed words is compared as part of the next word. This takes a change that
// begins at such a space, and makes it begin after it.
fn past_space(change: Edit, space: Str) -> Edit {
  (from, words) = (change.span.from + space.size, change.words.trim_prefix(space))
  if change.span.is_empty() {
    return Edit { span: Span { from, to: from }, words: words + space }
  }

  Edit { span: Span { from, to: change.span.to }, words }
}
