// A paragraph as programs are shown it, before views.stet names the delegations: its parts, and
// each bracket's options with their spaces moved.
import ./brackets { Bracket }
import ./edits { Span }
import ./measure { DelegationId }
import ./paragraph { Paragraph }
import ./spacing { Spacing, is_respaced, respace }

// `brackets` are in the same order as the paragraph's.
pub data Layout { parts: List<Part>, brackets: List<ListedBracket> }

// It has one of these.
pub data Part { text: Text? = none, bracket: Int? = none }

pub data ListedBracket { options: List<ListedOption>, agreed_words: Text? }

// The option at this `position` of its bracket, for those of its proposers that space it alike. It
// has `parts` if there are brackets inside its words.
pub data ListedOption {
  position: Int,
  words: Text,
  parts: List<Part>?,
  proposers: List<DelegationId>,
}

// Each listed option has the words of the one that it stands for.
spec fn lists(listed: ListedBracket, bracket: Bracket) -> Bool {
  every it in listed.options {
    0 <= it.position < bracket.options.size
      and is_respaced(it.words, bracket.options[it.position].words)
  }
}

pub fn Layout.new(paragraph: Paragraph) -> Layout {
  claim result.brackets.size == paragraph.brackets.size
  claim every at, listed in result.brackets { lists(listed, paragraph.brackets[at]) }

  spacing = Spacing(paragraph)
  Layout {
    parts: parts_of(paragraph, spacing, Span.whole(paragraph.draft), paragraph.brackets, 0),
    brackets: List.filled_by(paragraph.brackets.size, at => list_bracket(paragraph, spacing, at)),
  }
}

// `first` is the position of `inside[0]` among all of the paragraph's brackets.
fn parts_of(
  paragraph: Paragraph,
  spacing: Spacing,
  span: Span,
  inside: [Bracket],
  first: Int,
) -> List<Part> {
  brackets.segments(span, inside).flat_map(segment => match segment {
    :text(text) => text_part(spacing.text_at(text.from, text.text_in(paragraph.draft)))
    :bracket(at, _) => [Part { bracket: first + at }]
  })
}

fn text_part(text: Str) -> List<Part> {
  if text.is_empty() { [] } else { [Part { text }] }
}

fn list_bracket(paragraph: Paragraph, spacing: Spacing, at: Int) -> ListedBracket {
  claim lists(result, paragraph.brackets[at])
  claim if paragraph.agreement_at(paragraph.brackets[at].span) is some(agreement) {
    result.agreed_words is some(words) and is_respaced(words, agreement.words)
  }

  (bracket, nested) = (paragraph.brackets[at], brackets.nested_in(paragraph.brackets, at))
  var options = List<ListedOption>()
  for position, option in bracket.options {
    for (spaces, proposers) in spacing.groups(at, option.proposers) {
      var parts: List<Part>? = none
      if position == 0 and not nested.is_empty() {
        inner = parts_of(paragraph, spacing, bracket.span, nested, at + 1)
        parts = text_part(spaces?.before else "") + inner + text_part(spaces?.after else "")
      }

      words = respace(option.words, bracket.span, spaces)
      options.push(ListedOption { position, words, parts, proposers })
    }
  }

  agreed_words = paragraph.agreement_at(bracket.span)
    .map(agreement => respace(agreement.words, bracket.span, spacing.around(at, :agreed)))
  ListedBracket { options, agreed_words }
}
