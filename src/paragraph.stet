// One paragraph's negotiation: the chair's draft, the delegations' versions and their brackets.
// This file has the type and the changes to a version.
part support, closing

import unicode
import server/store
import ./brackets { Agreement, Bracket, Option, Version, Withdrawal, as_edits }
import ./continuity
import ./edits { Edit, Span }
import ./insertions { Insertions }
import ./measure { DelegationId }
import ./opening
import ./pooling { Proposals }
import ./rejected_words { Rejected }
import ./spacing { Spacing }
import ./submission
import ./up_to_date { bring_up_to_date }
import ./words { begins_phrase, is_padded, parted, space_before, trim_start }

const max_bytes = 10_000

// A version may be empty, which proposes to delete the paragraph.
pub type Wording = Text where it.size <= max_bytes, "must be at most 10,000 bytes"
pub type Draft = Text where 1 <= it.size <= max_bytes, "must be 1 to 10,000 bytes"

pub type Refusal =
  | no_such_option
  | already_closed
  | no_consensus
  | open_inside
  | changes_agreed
  | not_proposer
  | too_long
  | clashing_options

pub type Paragraph {
  pub readonly draft: Draft,
  pub readonly versions: List<Version> = [],
  pub readonly brackets: List<Bracket> = [],

  // In reading order. Closing a bracket replaces the agreements that were nested in it.
  pub readonly agreements: List<Agreement> = [],

  // The insertions that were turned down. A closed bracket loses an option when its proposers
  // submit again, so they're copied here before the brackets are rebuilt.
  turned_down: List<Edit> = [],

  next_option_id: Int = 1,
}
  claim every method { @draft == old @draft }
  claim every method except [close, close_together] { @agreements == old @agreements }
  claim every method except [endorse] { adds_no_endorsement(old @brackets, @brackets) }

// Whoever endorses an option now did so before, under the same id, with the same words and place.
spec fn adds_no_endorsement(earlier: [Bracket], later: [Bracket]) -> Bool {
  every bracket in later {
    every option in bracket.options {
      every id in option.endorsers { had_endorsed(earlier, id, bracket.span, option) }
    }
  }
}

spec fn had_endorsed(earlier: [Bracket], delegation: Int, span: Span, option: Option) -> Bool {
  any bracket in earlier {
    bracket.span == span and any was in bracket.options {
      was.id == option.id and was.words == option.words and was.endorsers.has(delegation)
    }
  }
}

// The same other delegations have versions, and each keeps its text and its withdrawals.
spec fn keeps_others(earlier: [Version], later: [Version], delegation: DelegationId) -> Bool {
  (every it in earlier {
    it.delegation == delegation or any now in later { now.keeps_text_and_withdrawals_of(it) }
  })
    and every it in later {
      it.delegation == delegation or any was in earlier { it.keeps_text_and_withdrawals_of(was) }
    }
}

spec fn keeps_all(earlier: [Version], later: [Version]) -> Bool {
  later.size == earlier.size
    and every at, it in later { it.keeps_text_and_withdrawals_of(earlier[at]) }
}

pub Paragraph is store.Row, Equal

pub fn Paragraph.new(draft: Draft) -> Paragraph { Paragraph { draft } }

// No option has had this id yet, or any greater one.
pub fn Paragraph.first_unused_id(self) -> Int { @next_option_id }

pub fn Paragraph.version_of(self, delegation: DelegationId) -> read Version? {
  @versions.first_where(version => version.delegation == delegation)
}

pub fn Paragraph.agreement_at(self, span: Span) -> read Agreement? {
  @agreements.first_where(agreement => agreement.span == span)
}

// Whether the bracket at this span has yet to close.
pub fn Paragraph.is_open(self, span: Span) -> Bool {
  claim result == not @is_closed(span)

  @agreement_at(span) is none
}

spec fn Paragraph.is_closed(self, span: Span) -> Bool {
  any agreement in @agreements { agreement.span == span }
}

// The ids of the options in its open brackets.
pub fn Paragraph.open_option_ids(self) -> Set<Int> {
  var ids = Set<Int>()
  for bracket in @brackets {
    if not @is_open(bracket.span) { continue }
    for option in bracket.options { ids.add(option.id) }
  }

  ids
}

// The position of an option's bracket, which has to be open, and its own position in that.
fn Paragraph.locate(self, option_id: Int) -> (Size, Size) {
  for at, bracket in @brackets {
    if bracket.options.find_where(it => it.id == option_id) is some(position) {
      if not @is_open(bracket.span) { fail Refusal.already_closed }
      return (at, position)
    }
  }

  fail Refusal.no_such_option
}

// The text that results from selecting this delegation's alternatives.
pub fn Paragraph.selection(self, delegation: DelegationId) -> Text {
  brackets.select(@draft, @brackets, @version_of(delegation) else return @draft)
}

// The delegation's version with what has since been agreed, which is where its next starts from.
pub fn Paragraph.up_to_date(self, delegation: DelegationId) -> Version? {
  own = try @version_of(delegation)
  bring_up_to_date(@draft, as_edits(@agreements), own, @open_proposals(delegation))
}

// The options that it proposes in place of the draft's, in brackets that are still open.
pub fn Paragraph.open_proposals(self, delegation: DelegationId) -> List<Edit> {
  brackets.choices(@brackets, delegation).filter(it => @is_open(it.span))
}

// Replaces any version that the delegation submitted earlier.
pub fn Paragraph.submit(edit self, delegation: DelegationId, text: Wording) {
  claim if fails { identical(self, old self) }
  claim if succeeds { @version_of(delegation)?.text == text }
  claim keeps_others(old @versions, @versions, delegation)

  changes = submission.edits_for(self, delegation, text) else fail Refusal.changes_agreed
  @refuse_rejected_words(delegation, changes)
  submitted_after = @agreements.filter(it => not it.accepted_by.has(delegation)).map(it => it.span)
  @set_version(delegation, Version { delegation, text, edits: changes, submitted_after })
}

// Changes an option that the delegation proposed, and so that part of its version. Any other
// delegation that proposed the same words keeps them. Nobody means to run two words together, so
// the new words get the space that they need.
pub fn Paragraph.reword(edit self, delegation: DelegationId, option_id: Int, words: Str) {
  claim if fails { identical(self, old self) }
  claim keeps_others(old @versions, @versions, delegation)

  (at, position) = @locate(option_id)
  bracket = @brackets[at]
  if not bracket.options[position].proposers.has(delegation) { fail Refusal.not_proposer }

  earlier = @version_of(delegation) else panic("a proposer has a version")
  var changes = earlier.edits.filter(it => not bracket.span.covers(it.span))
  (before, after) = edits.around(@draft, bracket.span, changes)
  new = Edit { span: bracket.span, words: parted(before, @spaced(at, position, words), after) }
  if new.words != new.span.text_in(@draft) { changes.push(new) }
  changes.sort_by(it => it.span.order())
  @refuse_rejected_words(delegation, changes)

  text = Wording.of(earlier.apply(@draft, changes)) else fail Refusal.too_long
  withdrawals = earlier.withdrawals.filter(it => not bracket.span.covers(it.span))
  var version = Version { ..earlier, text, edits: changes, withdrawals }
  agreed = as_edits(@agreements)
  proposals = Proposals(@draft, @versions, agreed)
  if proposals.cut_as_proposed(version, new) is some(cut) { version.edits = cut }
  @set_version(delegation, version)
}

// New words for an option of `brackets[at]`, spaced as it was, or else as the draft or the others
// are.
fn Paragraph.spaced(self, at: Int, position: Int, words: Str) -> Text {
  (bracket, bare) = (@brackets[at], unicode.trim(words))
  if not bracket.space_after().is_empty() {
    return if bare.is_empty() { "" } else { bare + bracket.space_after() }
  }

  // The caller was shown this bracket's options with their spaces moved, so its own don't count.
  if Spacing(self).around(at, :draft) is not none {
    return if opening.needs_no_space(bare) { bare } else { bracket.space_before() + bare }
  }

  if not begins_phrase(words) { return words }
  for model in [position, 0] {
    was = bracket.options[model].words
    if begins_phrase(trim_start(was)) { return space_before(was) + words }
  }

  if bracket.follows_space() { " " + words } else { bracket.space_before() + words }
}

pub fn Paragraph.withdraw_version(edit self, delegation: DelegationId) {
  claim @version_of(delegation) is none
  claim keeps_others(old @versions, @versions, delegation)

  @set_version(delegation, none)
}

fn Paragraph.refuse_rejected_words(self, delegation: DelegationId, changes: [Edit]) {
  (earlier, turned_down) = (@version_of(delegation)?.edits else [], @all_turned_down())
  if Rejected(@draft, @agreements, turned_down).come_back_in(changes, earlier) {
    fail Refusal.changes_agreed
  }
}

fn Paragraph.all_turned_down(self) -> List<Edit> {
  rejected_words.turned_down_in(@brackets, @agreements, @turned_down)
}

fn Paragraph.set_version(edit self, delegation: DelegationId, take version: Version?) {
  were_own = @options_proposed_by(delegation)
  @versions.retain(it => it.delegation != delegation)
  if take version is some(new) { @versions.push(new) }
  @recombine()

  // It no longer endorses the wording that it has taken out of its version.
  for edit bracket in @brackets {
    for edit option in bracket.options {
      if were_own.has(option.id) and not option.proposers.has(delegation) {
        option.endorsers.retain(id => id != delegation)
      }
    }
  }
}

fn Paragraph.options_proposed_by(self, delegation: DelegationId) -> Set<Int> {
  var ids = Set<Int>()
  for bracket in @brackets {
    for option in bracket.options {
      if option.proposers.has(delegation) { ids.add(option.id) }
    }
  }

  ids
}

fn Paragraph.recombine(edit self) {
  claim every version in @versions { @selection(version.delegation) == version.text }
  claim keeps_all(old @versions, @versions)

  proposed = Insertions(@draft, @versions, as_edits(@agreements))
  for edit version in @versions { proposed.share_with(edit version) }

  @turned_down = @all_turned_down()
  fresh = brackets.combine(@draft, @versions, @agreements)
  @brackets = continuity.carry_over(@brackets, fresh, @agreements, edit @next_option_id)

  // Neither the diff nor the combining is proved, so their result is checked before it's saved.
  if not @versions.all(version => @selection(version.delegation) == version.text) {
    panic("the brackets hold every version exactly")
  }
}
