// Writes a paragraph as people read it: "Vessels [shall {Chile} | should {Japan}] report."
import ./brackets { Bracket }
import ./edits { Edit, Span }
import ./measure { DelegationId, Measure }
import ./opening
import ./paragraph { Paragraph }

// Without `names`, the text doesn't say who supports each option.
pub fn print(paragraph: Paragraph, names: Measure?) -> Text {
  print_span(paragraph, Span.whole(paragraph.draft), paragraph.brackets, names)
}

fn print_span(paragraph: Paragraph, span: Span, inside: [Bracket], names: Measure?) -> Text {
  // Each part as an edit, so that the spaces at the start are treated as in any other text.
  var printed = List<Edit>()
  for part in brackets.parts(span, inside) {
    printed.push(match part {
      :text(text) => Edit { span: text, words: escape(text.text_in(paragraph.draft)) }
      // allow(may-not-terminate): `nested` is shorter, and there's at most a level per delegation.
      :bracket(at, nested) => Edit {
        span: inside[at].span,
        words: print_bracket(paragraph, inside[at], nested, names),
      }
    })
  }

  if span.from == 0 {
    opening.apply(paragraph.draft[..span.to], printed)
  } else {
    edits.apply(paragraph.draft, span, printed)
  }
}

fn print_bracket(
  paragraph: Paragraph,
  bracket: Bracket,
  nested: [Bracket],
  names: Measure?,
) -> Text {
  if paragraph.agreement_at(bracket.span) is some(agreement) { return escape(agreement.words) }

  after = bracket.space_after()
  var options = List<Text>()
  for at, option in bracket.options {
    supporters = paragraph.supporters(bracket.span, option)
    if at > 0 and supporters.is_empty() { continue }  // It has been withdrawn.
    words = if at == 0 {
      print_span(paragraph, bracket.span, nested, names)
    } else {
      escape(option.words)
    }

    options.push(with_names(words.trim_prefix(" ").trim_suffix(after), supporters, names))
  }

  space = if bracket.follows_space() { " " } else { "" }
  "{space}[{options.join(" | ")}]{after}"
}

fn with_names(words: Str, supporters: [DelegationId], names: Measure?) -> Text {
  measure = names else return words
  if supporters.is_empty() { return words }
  list = "\{{escape(measure.names_of(supporters).join(", "))}}"
  if words.is_empty() { list } else { "{words} {list}" }
}

const markup = ascii_set(`[]{}|\`)

// So that nobody's wording can pass for a bracket, or for another delegation's support.
fn escape(words: Str) -> Text {
  var escaped = "", rest = words
  while rest.find_in(markup) is some(at) {
    escaped.add(rest[..at])
    escaped.push('\\')
    escaped.add(rest[at..at + 1])
    rest = rest[at + 1..]
  }

  escaped + rest
}
