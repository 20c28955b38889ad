// Cuts a text into the words that versions are compared by.
import unicode

fn is_word_char(c: Char) -> Bool {
  unicode.is_letter(c)
    or unicode.is_digit(c)
    or unicode.category(c) is :nonspacing_mark | :spacing_mark
}

// These scripts have no spaces between words, so they're compared a character at a time.
fn stands_alone(c: Char) -> Bool { unicode.script(c) is :han | :hiragana | :katakana }

fn is_joinable(c: Char) -> Bool { is_word_char(c) and not stands_alone(c) }

// Whether `mark` is inside a word, as in "long-line", "vessel's", "1,500" or "2.5".
fn links(before: Char, mark: Char, after: Char) -> Bool {
  match mark {
    '-' | '\'' | '’' => is_joinable(before) and is_joinable(after)
    '.' | ',' => unicode.is_digit(before) and unicode.is_digit(after)
    else => false
  }
}

// Whether `chars[at]` belongs to the same word as the character before it.
fn continues_word(chars: [Char], at: Int) -> Bool {
  (previous, c) = (chars[at - 1], chars[at])
  previous.is_space()
    or (is_joinable(previous) and is_joinable(c))
    or (chars.get(at + 1) is some(next) and links(previous, c, next))
    or (at >= 2 and links(chars[at - 2], previous, c))
}

pub fn begins_with_word(text: Str) -> Bool { text.chars.first() is some(c) and is_joinable(c) }

// Whether it starts as "cod", "$5" or "(a)" does, which have a space before them in running text.
pub fn begins_phrase(text: Str) -> Bool {
  first = text.chars.first() else return false
  is_joinable(first)
    or first is '"' | '\'' | '§' | '#' | '&'
    or unicode.category(first) is :open_punctuation | :initial_punctuation | :currency_symbol
      | :math_symbol | :other_number
}

pub fn ends_with_word(text: Str) -> Bool { text.chars.last() is some(c) and is_joinable(c) }

// Whether `padded` is these words, with at most a blank added at each end that lacks a space.
pub spec fn is_padded(padded: Str, words: Str) -> Bool {
  (may_lead, may_trail) = (words.is_empty() or begins_with_word(words), ends_with_word(words))
  padded == words
    or (may_lead and padded == " " + words)
    or (may_trail and padded == words + " ")
    or (may_lead and may_trail and padded == " " + words + " ")
}

// `middle` with a blank at each end where a word would otherwise run into the next.
pub fn parted(before: Str, middle: Str, after: Str) -> Text {
  claim is_padded(result, middle)
  claim if not ends_with_word(before) and not begins_with_word(after) { result == middle }

  if middle.is_empty() { return blank_between(before, after) }
  blank_between(before, middle) + middle + blank_between(middle, after)
}

fn blank_between(left: Str, right: Str) -> Text {
  if ends_with_word(left) and begins_with_word(right) { " " } else { "" }
}

test parted {
  "Tag", "all", "cod" => " all "
  "Tag", "", "cod"    => " "
  "(", "all", ")"     => "all"
  "Tag", ",", " cod"  => ","
  "金", "枪", "鱼"    => "枪"
}

pub fn space_before(text: Str) -> Str { unicode.split_prefix_where(text, c => c.is_space()).0 }

pub fn space_after(text: Str) -> Str { unicode.split_suffix_where(text, c => c.is_space()).1 }

pub fn trim_start(text: Str) -> Str { text[space_before(text).size..] }

pub fn trim_end(text: Str) -> Str { text[..text.size - space_after(text).size] }

// Whether `text` has the passage as whole words, and not just as part of longer ones.
pub fn has_passage(text: Str, passage: Str) -> Bool {
  if passage.is_empty() or not text.contains(passage) { return false }
  (all, wanted) = (split(text), split(passage))
  for at in 0..=all.size - wanted.size {
    starts = all[at] == wanted[0] or trim_start(all[at]) == wanted[0]
    if starts and all[at + 1..at + wanted.size] == wanted[1..] { return true }
  }

  false
}

expect has_passage(" and a cod", " a cod") and has_passage(" A cod", "A")
expect not has_passage(" all", " a") and not has_passage(" DNA", "A") and not has_passage(" a", "")

// Whether `text` begins or ends with the passage as whole words, whatever space is around them.
pub fn has_at_edge(text: Str, passage: Str) -> Bool {
  wanted = unicode.trim(passage)
  (all, count) = (split(trim_end(text)), split(wanted).size)
  [all.first_items(count), all.last_items(count)].any(edge => trim_start(edge.join("")) == wanted)
}

expect has_at_edge(" a cod or", " a cod") and has_at_edge("Tag a cod ", " a cod")
expect not has_at_edge(" or a cod or", " a cod") and not has_at_edge(" all a-z", " a")

// Whether no word is partly in each, when one follows the other.
pub fn are_apart(left: Str, right: Str) -> Bool {
  split(left + right).size == split(trim_end(left)).size + split(space_after(left) + right).size
}

expect are_apart(" not", " cod") and are_apart("Now ", "cod") and are_apart(" 金", "枪")

expect not are_apart(" not", "ify")
  and not are_apart(" long", "-line")
  and not are_apart("1", ",500")

// Whether it has no letter or digit.
pub fn is_punctuation(text: Str) -> Bool { not text.chars.any(is_word_char) }

expect is_punctuation(" (),") and not is_punctuation(", 5") and not is_punctuation("鱼。")

// Each word has the space that comes before it, so that deleting it leaves no double space. A mark
// of punctuation counts as a word.
pub fn split(text: Str) -> List<Str> {
  chars = text.char_list()
  var words = List<Str>(), start = 0, end = 0
  for at, c in chars {
    if at > 0 and not continues_word(chars, at) {
      words.push(text[start..end])
      start = end
    }

    end += c.utf8_size()
  }

  if start < end { words.push(text[start..end]) }
  words
}

expect split("").is_empty()
expect split("Vessels  shall report.\n") == ["Vessels", "  shall", " report", ".", "\n"]

expect split("1,500.5 t, long-line (vessel's)")
  == ["1,500.5", " t", ",", " long-line", " (", "vessel's", ")"]

expect split("pe\u{302}che 金枪鱼") == ["pe\u{302}che", " 金", "枪", "鱼"]

test "no character is lost, and no word is empty" (text: Text) {
  expect split(text).join("") == text
  expect not split(text).has("")
}

test "trimming takes all of the space at that end, and nothing else" (middle: Text) {
  text = each("", " ", "\u{a0}\n") + middle + each("", " ", "\n\u{3000}")
  chars = text.char_list()
  (first, last) =
    (chars.find_where(c => not c.is_space()), chars.find_last_where(c => not c.is_space()))
  expect trim_start(text).char_list() == chars[(first else chars.size)..]
  expect trim_end(text).char_list() == chars[..(last else -1) + 1]
}
