// What the tests share that negotiate a paragraph directly, with no server.
import random
import ./brackets { Bracket }
import ./measure { Delegation, DelegationId, Measure }
import ./paragraph { Draft, Paragraph }
import ./printing

pub const chile = 0
pub const japan = 1
pub const ghana = 2
pub const countries: List<Text> = ["Chile", "Japan", "Ghana"]

// Chile and Japan take part in a closing, unless a test says that everyone does.
pub const both: List<DelegationId> = [chile, japan]
pub const everyone: List<DelegationId> = [chile, japan, ghana]

pub fn measure_of_three() -> Measure {
  Measure { title: "Tuna", delegations: countries.map(name => Delegation { name }) }
}

// The text with its supporters' names.
pub fn printed(paragraph: Paragraph) -> Text { printing.print(paragraph, measure_of_three()) }

// The paragraph once Chile, Japan and Ghana, in that order, have submitted as many as there are.
pub fn after_versions(draft: Draft, texts: [Str]) -> Paragraph {
  var paragraph = Paragraph(draft)
  for delegation, text in texts { paragraph.submit(delegation, text) }
  paragraph
}

// Chile and Japan have submitted these. The test runs for each order.
pub fn after_both(draft: Draft, chiles: Str, japans: Str) -> Paragraph {
  var paragraph = Paragraph(draft)
  first = each(chile, japan)
  for by in [first, 1 - first] { paragraph.submit(by, [chiles, japans][by]) }
  expect paragraph.selection(chile) == chiles
  expect paragraph.selection(japan) == japans
  paragraph
}

// Chile wants 60 days, and Japan is content with the draft. Ghana has submitted nothing.
pub fn deadline() -> Paragraph {
  draft = "Vessels shall report in 30 days."
  after_versions(draft, ["Vessels shall report in 60 days.", draft])
}

// Chile has proposed a second sentence, and the bracket has closed on these words.
pub fn after_logs(agreed: Str) -> Paragraph {
  var paragraph = after_versions("Vessels shall report.", ["Vessels shall report. Logs are kept."])
  agree_on(edit paragraph, agreed)
  paragraph
}

pub fn open_brackets(paragraph: Paragraph) -> List<Bracket> {
  paragraph.brackets.filter(it => paragraph.is_open(it.span))
}

// The id of the first option that has exactly these words.
pub fn id_of(paragraph: Paragraph, words: Str) -> Int {
  option = paragraph.brackets.flat_map(it => it.options).first_where(it => it.words == words)
  (option else panic("there's no such option")).id
}

// The id of the first option in an open bracket that has these words, whatever space is around
// them.
pub fn open_id(paragraph: Paragraph, words: Str) -> Int {
  options = open_brackets(paragraph).flat_map(it => it.options)
  (options.first_where(it => it.words.trim() == words) else panic("there's no such option")).id
}

// Those of the first option in an open bracket that has exactly these words.
pub fn supporters_of(paragraph: Paragraph, words: Str) -> List<DelegationId> {
  for bracket in open_brackets(paragraph) {
    option = bracket.options.first_where(it => it.words == words) else continue
    return paragraph.supporters(bracket.span, option)
  }

  panic("there's no such option")
}

pub fn up_to_date_text(paragraph: Paragraph, delegation: DelegationId) -> Text {
  paragraph.up_to_date(delegation)?.text else panic("it has no version")
}

// Each participant endorses the option, and the chair closes on it.
pub fn agree_on_id(edit paragraph: Paragraph, id: Int, participants: [DelegationId] = both) {
  for delegation in participants { paragraph.endorse(delegation, id) }
  paragraph.close(id, participants)
}

// The same, for the option that `open_id` finds.
pub fn agree_on(edit paragraph: Paragraph, words: Str, participants: [DelegationId] = both) {
  agree_on_id(edit paragraph, open_id(paragraph, words), participants)
}

// Closes every open bracket, on the option at the position that `choose` gives.
pub fn agree_on_all(
  edit paragraph: Paragraph,
  choose: fn(Bracket) -> Int,
  participants: [DelegationId] = both,
  goes_backwards: Bool = true,
) {
  loop {
    open = open_brackets(paragraph)
    bracket = (if goes_backwards { open.last() } else { open.first() }) else break
    agree_on_id(edit paragraph, bracket.options[choose(bracket)].id, participants)
  }
}

// Closes every open bracket, on the delegation's own option or else on the draft's.
pub fn agree_with(edit paragraph: Paragraph, winner: DelegationId) {
  agree_on_all(edit paragraph, it => it.options.find_where(one => one.proposers.has(winner)) else 0)
}

// The measure's text if nothing more is changed, so that each open bracket closes on the draft's.
pub fn final_text(take paragraph: Paragraph) -> Text {
  agree_on_all(edit paragraph, _ => 0, everyone)
  printing.print(paragraph, none)
}

// A random negotiation in which changes often cross, and no word comes twice.
pub fn random_negotiation(edit rng: random.Rng) -> Paragraph {
  draft = List.filled_by(10, at => " d{at}")
  var paragraph = Paragraph("Rule 1:{draft.join("")}")
  for by in everyone {
    var own = copy draft
    for number in 0..1 + rng.below(3) {
      at = rng.below(own.size + 1)
      own.remove_range(at, min(at + rng.below(5), own.size))
      if rng.below(3) > 0 { own.insert(at, " new{by}x{number}") }
    }

    paragraph.submit(by, "Rule 1:{own.join("")}")
  }

  // Only the innermost brackets close, so that those around them stay open.
  for _ in 0..1 + rng.below(2) {
    open = open_brackets(paragraph)
    options = open
      .filter(it => not open.any(inner => it.span.encloses(inner.span)))
      .flat_map(it => it.options)
    if options.is_empty() { break }
    agree_on_id(edit paragraph, options[rng.below(options.size)].id, everyone)
  }

  paragraph
}

// The words of each option that the delegation proposes in place of the draft's, in an open
// bracket.
pub fn proposed_words(paragraph: Paragraph, by: DelegationId) -> List<Text> {
  options = open_brackets(paragraph).flat_map(it => copy it.options[1..])
  options.filter(it => it.proposers.has(by)).map(it => it.words)
}
