// Cuts a text into the words that versions are compared by.
import unicode

fn is_word_char(c: Char) -> Bool {
  unicode.is_letter(c)
    or unicode.is_digit(c)
    or unicode.category(c) is :nonspacing_mark | :spacing_mark
}

// These scripts have no spaces between words, so they're compared a character at a time.
fn stands_alone(c: Char) -> Bool { unicode.script(c) is :han | :hiragana | :katakana }

fn is_joinable(c: Char) -> Bool { is_word_char(c) and not stands_alone(c) }

// Whether `mark` is inside a word, as in "long-line", "vessel's", "1,500" or "2.5".
fn links(before: Char, mark: Char, after: Char) -> Bool {
  match mark {
    '-' | '\'' | '’' => is_joinable(before) and is_joinable(after)
    '.' | ',' => unicode.is_digit(before) and unicode.is_digit(after)
    else => false
  }
}

// Whether `chars[at]` belongs to the same word as the character before it.
fn continues_word(chars: [Char], at: Int) -> Bool {
  (previous, c) = (chars[at - 1], chars[at])
  previous.is_space()
    or (is_joinable(previous) and is_joinable(c))
    or (chars.get(at + 1) is some(next) and links(previous, c, next))
    or (at >= 2 and links(chars[at - 2], previous, c))
}

pub fn begins_with_word(text: Str) -> Bool { text.chars.first() is some(c) and is_joinable(c) }

// Each word has the space that comes before it, so that deleting it leaves no double space. A mark
// of punctuation counts as a word.
pub fn split(text: Str) -> List<Str> {
  chars = text.char_list()
  var words = List<Str>(), start = 0, end = 0
  for at, c in chars {
    if at > 0 and not continues_word(chars, at) {
      words.push(text[start..end])
      start = end
    }

    end += c.utf8_size()
  }

  if start < end { words.push(text[start..end]) }
  words
}

expect split("").is_empty()
expect split("Vessels  shall report.\n") == ["Vessels", "  shall", " report", ".", "\n"]

expect split("1,500.5 t, long-line (vessel's)")
  == ["1,500.5", " t", ",", " long-line", " (", "vessel's", ")"]

expect split("pe\u{302}che 金枪鱼") == ["pe\u{302}che", " 金", "枪", "鱼"]

test "no character is lost, and no word is empty" (text: Text) {
  expect split(text).join("") == text
  expect not split(text).has("")
}
