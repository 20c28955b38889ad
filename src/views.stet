// What the API shows of a paragraph. `names` is none for an observer, who is then sent nothing
// about who is behind an option.
import json { Json }
import ./brackets { Bracket }
import ./edits { Span }
import ./measure { DelegationId, Measure }
import ./paragraph { Paragraph }
import ./printing

// `text` is for people to read. For programs, `parts` has the same text exactly, and refers to
// brackets by their positions, so that deep nesting doesn't make deep JSON.
pub data ParagraphView is Json {
  number: Int,
  draft: Text,
  text: Text,
  parts: List<PartView>,
  brackets: List<BracketView>,
}

// It has one of these.
pub data PartView { text: Text? = none, bracket: Int? = none }

// A closed bracket has `agreed`, and keeps its options as a record.
pub data BracketView { options: List<OptionView>, agreed: AgreementView? }

pub data AgreementView { words: Text, accepted_by: List<Text>? }

// An option has `parts` if there are brackets inside its words.
pub data OptionView {
  id: Int,
  words: Text,
  parts: List<PartView>?,
  proposed_by: List<Text>?,
  supported_by: List<Text>?,
}

pub fn paragraph_view(number: Int, paragraph: Paragraph, names: Measure?) -> ParagraphView {
  ParagraphView {
    number,
    draft: paragraph.draft,
    text: printing.print(paragraph, names),
    parts: part_views(paragraph, Span.whole(paragraph.draft), paragraph.brackets, 0),
    brackets: List.filled_by(paragraph.brackets.size, at => bracket_view(paragraph, at, names)),
  }
}

// `first` is the position of `inside[0]` among all of the paragraph's brackets.
fn part_views(paragraph: Paragraph, span: Span, inside: [Bracket], first: Int) -> List<PartView> {
  brackets.parts(paragraph.draft, span, inside).map(part => match part {
    :text(words) => PartView { text: words }
    :bracket(at, _) => PartView { bracket: first + at }
  })
}

fn bracket_view(paragraph: Paragraph, at: Int, names: Measure?) -> BracketView {
  bracket = paragraph.brackets[at]
  var options = bracket.options.map(option => OptionView {
    id: option.id,
    words: option.words,
    parts: none,
    proposed_by: names.map(it => it.names_of(option.proposers)),
    supported_by: names.map(it => it.names_of(paragraph.supporters(bracket.span, option))),
  })

  nested = brackets.nested_in(paragraph.brackets, at)
  if not nested.is_empty() {
    options[0].parts = part_views(paragraph, bracket.span, nested, at + 1)
  }

  agreed = paragraph.agreement_at(bracket.span).map(agreement => AgreementView {
    words: agreement.words,
    accepted_by: names.map(it => it.names_of(agreement.accepted_by)),
  })

  BracketView { options, agreed }
}

// A bracket that can close, with each option that it could close on.
pub data ReadyBracket is Json { bracket: Int, options: List<ReadyOption> }
pub data ReadyOption { id: Int, words: Text }

pub fn ready_brackets(paragraph: Paragraph, participants: [DelegationId]) -> List<ReadyBracket> {
  var ready = List<ReadyBracket>()
  for at, bracket in paragraph.brackets {
    var options = List<ReadyOption>()
    for position, option in bracket.options {
      if paragraph.obstacle(at, position, participants) is none {
        options.push(ReadyOption { id: option.id, words: paragraph.closing_words(at, position) })
      }
    }

    if not options.is_empty() { ready.push(ReadyBracket { bracket: at, options }) }
  }

  ready
}
