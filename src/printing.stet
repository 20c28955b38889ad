// Writes a paragraph as people read it: "Vessels [shall {Chile} | should {Japan}] report."
import ./brackets { Bracket }
import ./edits { Edit, Span }
import ./measure { DelegationId, Measure }
import ./opening
import ./paragraph { Paragraph }
import ./words { space_after, space_before, trim_start }

// The proofreader's mark for "no space here". A bracket's options share the space that's printed
// before it, so an option that would do without that begins with this.
const close_up = "⁀"

// What comes before an option: no words or a space that stays, words, or an opener's space, which
// goes if what follows doesn't need it.
type Neighbor = gap | words | opener

// What the text that's been printed so far ends in.
data Lead { neighbor: Neighbor = :gap, shows_space: Bool = false }

fn Lead.pass(edit self, segment: Edit, has_words: Bool) {
  if segment.words.is_empty() { return }
  @shows_space = not space_after(segment.words).is_empty()
  if @shows_space and not opening.is_opener(segment.span) {
    @neighbor = :gap
  } else if has_words {
    @neighbor = if @shows_space { :opener } else { :words }
  }
}

fn Lead.needs_mark(self, words: Str) -> Bool {
  if not @shows_space or words.is_empty() or not space_before(words).is_empty() { return false }
  @neighbor is :words or (@neighbor is :opener and opening.needs_no_space(words))
}

// Without `names`, the text doesn't say who supports each option. `packaged` are the ids of the
// options that are in open packages.
pub fn print(paragraph: Paragraph, names: Measure?, packaged: Set<Int> = Set()) -> Text {
  print_span(paragraph, Span.whole(paragraph.draft), paragraph.brackets, Lead {}, names, packaged)
}

fn print_span(
  paragraph: Paragraph,
  span: Span,
  inside: [Bracket],
  first: Lead,
  names: Measure?,
  packaged: Set<Int>,
) -> Text {
  // Each segment as an edit, so that the spaces at the start are treated as in any other text.
  var printed = List<Edit>(), lead = first
  for segment in brackets.segments(span, inside) {
    (place, (words, has_words)) = match segment {
      :text(text) => (text, print_wording(text.text_in(paragraph.draft)))
      // allow(may-not-terminate): `nested` is shorter, and there's at most a level per delegation.
      :bracket(at, nested) =>
        (inside[at].span, print_bracket(paragraph, inside[at], nested, lead, names, packaged))
    }

    one = Edit { span: place, words }
    lead.pass(one, has_words)
    printed.push(one)
  }

  if span.from == 0 {
    opening.apply(paragraph.draft[..span.to], printed)
  } else {
    edits.apply(paragraph.draft, span, printed)
  }
}

// This and `print_bracket` also say whether they printed any words.
fn print_wording(words: Str) -> (Text, Bool) { (escape(words), not trim_start(words).is_empty()) }

fn print_bracket(
  paragraph: Paragraph,
  bracket: Bracket,
  nested: [Bracket],
  outside: Lead,
  names: Measure?,
  packaged: Set<Int>,
) -> (Text, Bool) {
  if paragraph.agreement_at(bracket.span) is some(agreement) {
    return print_wording(agreement.words)
  }

  // If the draft's option begins with a nested bracket, that one's space is printed out here.
  starts = beginnings(paragraph, bracket.span, nested)
  has_space = bracket.follows_space() or (outside.neighbor is :words and starts.has(' '))
  lead = Lead { ..outside, shows_space: outside.shows_space or has_space }

  after = bracket.space_after()
  var options = List<Text>(), has_words = false
  for at, option in bracket.options {
    supporters = paragraph.supporters(bracket.span, option)
    is_withdrawn = at > 0 and supporters.is_empty() and not packaged.has(option.id)
    if is_withdrawn { continue }
    (words, is_marked) = if at == 0 {
      // Unless the mark is right however it begins, the nested options get their own.
      is_shared = not starts.is_empty() and starts.all(c => lead.needs_mark("{c}"))
      inner = Lead { ..lead, shows_space: lead.shows_space and not is_shared }
      (print_span(paragraph, bracket.span, nested, inner, names, packaged), is_shared)
    } else {
      (escape(option.words), lead.needs_mark(option.words))
    }

    has_words = has_words or not trim_start(words).is_empty()
    bare = words.trim_prefix(" ").trim_suffix(after)
    shown = with_names(bare, supporters, names)
    options.push(if is_marked { close_up + shown } else { shown })
  }

  ("{if has_space { " " } else { "" }}[{options.join(" | ")}]{after}", has_words)
}

// The characters that a span of the draft can begin with, given the brackets inside it.
fn beginnings(paragraph: Paragraph, span: Span, inside: [Bracket]) -> List<Char> {
  var found = List<Char>()
  for segment in brackets.segments(span, inside) {
    kept = match segment {
      :text(text) => beginning(text.text_in(paragraph.draft))
      :bracket(at, nested) => if paragraph.agreement_at(inside[at].span) is some(agreement) {
        beginning(agreement.words)
      } else {
        found += inside[at].options[1..].flat_map(it => beginning(it.words))

        // allow(may-not-terminate): `nested` is shorter, and there's at most a level per delegation.
        beginnings(paragraph, inside[at].span, nested)
      }
    }

    if not kept.is_empty() { return found + kept }
  }

  found
}

fn beginning(words: Str) -> List<Char> {
  if words.chars.first() is some(c) { [c] } else { [] }
}

fn with_names(words: Str, supporters: [DelegationId], names: Measure?) -> Text {
  measure = names else return words
  if supporters.is_empty() { return words }
  list = "\{{escape(measure.names_of(supporters).join(", "))}}"
  if words.is_empty() { list } else { "{words} {list}" }
}

const markup = ascii_set(`[]{}|\`)

// So that nobody's wording can pass for a bracket, a mark or another delegation's support.
fn escape(words: Str) -> Text {
  var escaped = "", rest = words
  while rest.find_in(markup) is some(at) {
    escaped.add(rest[..at])
    escaped.push('\\')
    escaped.add(rest[at..at + 1])
    rest = rest[at + 1..]
  }

  escaped.add(rest)
  if words.contains(close_up) { escaped.replace(close_up, "\\{close_up}") } else { escaped }
}
