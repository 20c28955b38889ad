// The start of a paragraph, where a word has no space before it.
//
// Each word carries the space before it, so two things differ here. Deleting the first words leaves
// the next one's space, which is dropped. And an insertion before the draft's first word, called an
// opener, carries its space after it. That space goes too if what follows doesn't need it.
import ./edits { Edit, Span }
import ./words { begins_with_word, ends_with_word, space_before, trim_end, trim_start }

pub fn is_opener(span: Span) -> Bool { span.to == 0 }

// The draft with the edits made, and the spaces at its start put right.
pub fn apply(draft: Str, made: [Edit]) -> Text {
  text = edits.apply(draft, Span.whole(draft), fit_openers(draft, made))
  if drops_space(draft, made) { trim_start(text) } else { text }
}

// Whether the edits begin with an opener, or by deleting the draft's first word.
pub fn may_move_spaces(made: [Edit]) -> Bool {
  made.first() is some(it) and (is_opener(it.span) or (it.span.from == 0 and it.words.is_empty()))
}

// Whether the edits leave a later word at the start. A draft that begins with a space keeps one.
pub fn drops_space(draft: Str, made: [Edit]) -> Bool {
  claim if result {
    any one in made { one.span.from == 0 < one.span.to and one.words == "" }
  }

  var deleted = 0
  for one in made {
    if one.span.from > deleted or not one.words.is_empty() { break }
    deleted = one.span.to
  }

  deleted > 0 and space_before(draft).is_empty()
}

// The same edits, with each opener ending in just the space that's needed before what follows it.
pub fn fit_openers(draft: Str, made: [Edit]) -> List<Edit> {
  count = made.partition_point(it => is_opener(it.span))
  var fitted = copy made, next = edits.apply(draft, Span.whole(draft), made[count..])
  for at in reverse 0..count {
    edit opener = fitted[at]
    if needs_no_space(next) {
      opener.words.truncate(trim_end(opener.words).size)
    } else if ends_with_word(opener.words) and begins_with_word(next) {
      opener.words.push(' ')
    }

    if not opener.words.is_empty() { next = opener.words }
  }

  fitted
}

// Whether this text has a space of its own, or follows a word without one.
pub fn needs_no_space(text: Str) -> Bool {
  first = text.chars.first() else return true
  first.is_space() or first is ',' | ';' | ':' | '.' | ')'
}

// Enough to tell apart the places where a first word comes again.
const words_compared = 16

// The space to imagine before the first words of both texts, so that they compare as other words
// do. It's the one before the place in either text that's most like the other's start, if any is.
pub fn imagined_space(original: Str, revised: Str) -> Str? {
  (old_words, new_words) = (words.split(original), words.split(revised))
  var best: Str? = none, longest = 0
  for (all, start) in [(old_words[..], new_words[..]), (new_words[..], old_words[..])] {
    first = trim_start(try start.first())
    for at in 1..all.size {
      if trim_start(all[at]) != first { continue }
      var same = 1
      while same < min(start.size, words_compared) and all.get(at + same) == start[same] {
        same += 1
      }

      if same > longest { (best, longest) = (space_before(all[at]), same) }
    }
  }

  best
}
