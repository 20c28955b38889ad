// What the API shows of a paragraph. `names` is none for an observer, who is then sent nothing
// about who is behind an option.
import json { Json }
import ./brackets { Bracket }
import ./edits { Span }
import ./measure { DelegationId, Measure }
import ./paragraph { Paragraph }
import ./printing
import ./spacing { Spacing, respace }

// `text` is for people to read. For programs, `parts` has the same text exactly, and refers to
// brackets by their positions, so that deep nesting doesn't make deep JSON.
pub data ParagraphView is Json {
  number: Int,
  draft: Text,
  text: Text,
  parts: List<PartView>,
  brackets: List<BracketView>,
}

// It has one of these.
pub data PartView { text: Text? = none, bracket: Int? = none }

// A closed bracket has `agreed`, and keeps its options as a record.
pub data BracketView { options: List<OptionView>, agreed: AgreementView? }

pub data AgreementView { words: Text, accepted_by: List<Text>? }

// An option has `parts` if there are brackets inside its words.
pub data OptionView {
  id: Int,
  words: Text,
  parts: List<PartView>?,
  proposed_by: List<Text>?,
  supported_by: List<Text>?,
}

pub fn paragraph_view(number: Int, paragraph: Paragraph, names: Measure?) -> ParagraphView {
  spacing = Spacing(paragraph)
  ParagraphView {
    number,
    draft: paragraph.draft,
    text: printing.print(paragraph, names),
    parts: part_views(paragraph, spacing, Span.whole(paragraph.draft), paragraph.brackets, 0),
    brackets: List.filled_by(
      paragraph.brackets.size,
      at => bracket_view(paragraph, spacing, at, names),
    ),
  }
}

// `first` is the position of `inside[0]` among all of the paragraph's brackets.
fn part_views(
  paragraph: Paragraph,
  spacing: Spacing,
  span: Span,
  inside: [Bracket],
  first: Int,
) -> List<PartView> {
  brackets.parts(span, inside).flat_map(part => match part {
    :text(text) => text_part(spacing.text_at(text.from, text.text_in(paragraph.draft)))
    :bracket(at, _) => [PartView { bracket: first + at }]
  })
}

fn text_part(text: Str) -> List<PartView> {
  if text.is_empty() { [] } else { [PartView { text }] }
}

fn bracket_view(paragraph: Paragraph, spacing: Spacing, at: Int, names: Measure?) -> BracketView {
  (bracket, nested) = (paragraph.brackets[at], brackets.nested_in(paragraph.brackets, at))
  var options = List<OptionView>()
  for position, option in bracket.options {
    for (spaces, proposers) in spacing.groups(at, option.proposers) {
      var parts: List<PartView>? = none
      if position == 0 and not nested.is_empty() {
        inner = part_views(paragraph, spacing, bracket.span, nested, at + 1)
        parts = text_part(spaces?.before else "") + inner + text_part(spaces?.after else "")
      }

      options.push(OptionView {
        id: option.id,
        words: respace(option.words, bracket.span, spaces),
        parts,
        proposed_by: names.map(it => it.names_of(proposers)),
        supported_by: names.map(it => it.names_of(paragraph.supporters(bracket.span, option))),
      })
    }
  }

  agreed = paragraph.agreement_at(bracket.span).map(agreement => AgreementView {
    words: respace(agreement.words, bracket.span, spacing.around(at, :agreed)),
    accepted_by: names.map(it => it.names_of(agreement.accepted_by)),
  })

  BracketView { options, agreed }
}

// A bracket that can close, with each option that it could close on.
pub data ReadyBracket is Json { bracket: Int, options: List<ReadyOption> }
pub data ReadyOption { id: Int, words: Text }

pub fn ready_brackets(paragraph: Paragraph, participants: [DelegationId]) -> List<ReadyBracket> {
  var ready = List<ReadyBracket>()
  for at, bracket in paragraph.brackets {
    var options = List<ReadyOption>()
    for position, option in bracket.options {
      if paragraph.obstacle(at, position, participants) is none {
        options.push(ReadyOption { id: option.id, words: paragraph.closing_words(at, position) })
      }
    }

    if not options.is_empty() { ready.push(ReadyBracket { bracket: at, options }) }
  }

  ready
}
