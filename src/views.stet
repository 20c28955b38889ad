// What the API shows of a paragraph. `names` is none for an observer, who is then sent nothing
// about who is behind an option.
import json { Json }
import ./brackets { Bracket }
import ./layout { Layout, ListedBracket, Part }
import ./measure { DelegationId, Measure }
import ./paragraph { Paragraph }
import ./printing
import ./spacing { is_respaced }

// `text` is for people to read. For programs, `parts` has the same text exactly, and refers to
// brackets by their positions, so that deep nesting doesn't make deep JSON.
pub data ParagraphView is Json {
  number: Int,
  draft: Text,
  text: Text,
  parts: List<Part>,
  brackets: List<BracketView>,
}

// A closed bracket has `agreed`, and keeps its options as a record.
pub data BracketView { options: List<OptionView>, agreed: AgreementView? }

pub data AgreementView { words: Text, accepted_by: List<Text>? }

// An option has `parts` if there are brackets inside its words.
pub data OptionView {
  id: Int,
  words: Text,
  parts: List<Part>?,
  proposed_by: List<Text>?,
  supported_by: List<Text>?,
}

// Without `names`, it has no list of delegations at all.
spec fn shows(view: BracketView, listed: ListedBracket, names: Measure?) -> Bool {
  view.options.size == listed.options.size
    and (names is not none or view.agreed?.accepted_by is none)
    and every position, option in view.options {
      listing = listed.options[position]
      option.words == listing.words and option.parts == listing.parts and match names {
        some(measure) =>
          option.proposed_by is some(named) and measure.names_are(named, listing.proposers)
        none => option.proposed_by is none and option.supported_by is none
      }
    }
}

// `packaged` are the ids of its options that are in open packages.
pub fn paragraph_view(
  number: Int,
  paragraph: Paragraph,
  names: Measure?,
  packaged: Set<Int> = Set(),
) -> ParagraphView {
  // Whoever endorses an id is endorsing the words that were shown with it.
  claim result.brackets.size == paragraph.brackets.size
  claim every at, bracket in result.brackets {
    every shown in bracket.options {
      any option in paragraph.brackets[at].options {
        shown.id == option.id and is_respaced(shown.words, option.words)
      }
    }
  }

  // What's sent is the layout that the store's rule has joined.
  claim result.parts == Layout(paragraph).parts
  claim every at, bracket in result.brackets {
    shows(bracket, Layout(paragraph).brackets[at], names)
  }

  shown = Layout(paragraph)
  ParagraphView {
    number,
    draft: paragraph.draft,
    text: printing.print(paragraph, names, packaged),
    parts: shown.parts,
    brackets: List.filled_by(
      shown.brackets.size,
      at => bracket_view(paragraph, paragraph.brackets[at], shown.brackets[at], names),
    ),
  }
}

fn bracket_view(
  paragraph: Paragraph,
  bracket: Bracket,
  listed: ListedBracket,
  names: Measure?,
) -> BracketView {
  claim shows(result, listed, names)
  claim every position, option in result.options {
    option.id == bracket.options[listed.options[position].position].id
  }

  options = listed.options.map(listing => {
    option = bracket.options[listing.position]
    OptionView {
      id: option.id,
      words: listing.words,
      parts: listing.parts,
      proposed_by: names.map(it => it.names_of(listing.proposers)),
      supported_by: names.map(it => it.names_of(paragraph.supporters(bracket.span, option))),
    }
  })

  agreed = paragraph.agreement_at(bracket.span).map(agreement => AgreementView {
    words: listed.agreed_words else panic("a closed bracket is laid out with its words"),
    accepted_by: names.map(it => it.names_of(agreement.accepted_by)),
  })

  BracketView { options, agreed }
}

// A bracket that can close, with each option that it could close on.
pub data ReadyBracket is Json { bracket: Int, options: List<ReadyOption> }
pub data ReadyOption { id: Int, words: Text }

pub fn ready_brackets(paragraph: Paragraph, participants: [DelegationId]) -> List<ReadyBracket> {
  claim every at, bracket in paragraph.brackets {
    every position, option in bracket.options {
      if paragraph.obstacle(at, position, participants) is none {
        any listed in result {
          listed.bracket == at and any it in listed.options { it.id == option.id }
        }
      }
    }
  }

  claim every listed in result {
    0 <= listed.bracket < paragraph.brackets.size and every it in listed.options {
      any position, option in paragraph.brackets[listed.bracket].options {
        option.id == it.id and paragraph.obstacle(listed.bracket, position, participants) is none
      }
    }
  }

  var ready = List<ReadyBracket>()
  for at, bracket in paragraph.brackets {
    var options = List<ReadyOption>()
    for position, option in bracket.options {
      if paragraph.obstacle(at, position, participants) is none {
        options.push(ReadyOption { id: option.id, words: paragraph.closing_words(at, position) })
      }
    }

    if not options.is_empty() { ready.push(ReadyBracket { bracket: at, options }) }
  }

  ready
}
