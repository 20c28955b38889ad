// One paragraph's negotiation: the chair's draft, the delegations' versions and their brackets.
import unicode
import server/store
import ./brackets { Agreement, Bracket, Option, Version, Withdrawal, as_edits }
import ./continuity
import ./edits { Edit, Span }
import ./insertions { Insertions }
import ./measure { DelegationId }
import ./opening
import ./pooling { Proposals }
import ./rejected_words { Rejected }
import ./spacing { Spacing }
import ./submission
import ./up_to_date { bring_up_to_date }
import ./words { begins_phrase, is_padded, parted, space_before, trim_start }

const max_bytes = 10_000

// A version may be empty, which proposes to delete the paragraph.
pub type Wording = Text where it.size <= max_bytes, "must be at most 10,000 bytes"
pub type Draft = Text where 1 <= it.size <= max_bytes, "must be 1 to 10,000 bytes"

pub type Refusal =
  | no_such_option
  | already_closed
  | no_consensus
  | open_inside
  | changes_agreed
  | not_proposer
  | too_long
  | clashing_options

pub type Paragraph {
  pub readonly draft: Draft,
  pub readonly versions: List<Version> = [],
  pub readonly brackets: List<Bracket> = [],

  // In reading order. Closing a bracket replaces the agreements that were nested in it.
  pub readonly agreements: List<Agreement> = [],

  // The insertions that were turned down. A closed bracket loses an option when its proposers
  // submit again, so they're copied here before the brackets are rebuilt.
  turned_down: List<Edit> = [],

  next_option_id: Int = 1,
}
  claim every method { @draft == old @draft }
  claim every method except [close, close_together] { @agreements == old @agreements }
  claim every method except [endorse] { adds_no_endorsement(old @brackets, @brackets) }

// Whoever endorses an option now did so before, under the same id, with the same words and place.
spec fn adds_no_endorsement(earlier: [Bracket], later: [Bracket]) -> Bool {
  every bracket in later {
    every option in bracket.options {
      every id in option.endorsers { had_endorsed(earlier, id, bracket.span, option) }
    }
  }
}

spec fn had_endorsed(earlier: [Bracket], delegation: Int, span: Span, option: Option) -> Bool {
  any bracket in earlier {
    bracket.span == span and any was in bracket.options {
      was.id == option.id and was.words == option.words and was.endorsers.has(delegation)
    }
  }
}

// Every other delegation has the same version as before, though pooling may have cut it further.
spec fn keeps_others(earlier: [Version], later: [Version], delegation: DelegationId) -> Bool {
  (every it in earlier {
    it.delegation == delegation or any now in later { now.is_recut_of(it) }
  })
    and every it in later {
      it.delegation == delegation or any was in earlier { it.is_recut_of(was) }
    }
}

spec fn keeps_all(earlier: [Version], later: [Version]) -> Bool {
  later.size == earlier.size and every at, it in later { it.is_recut_of(earlier[at]) }
}

// The brackets are the same, except perhaps in whether this delegation endorses that option.
spec fn differ_only_in(
  earlier: [Bracket],
  later: [Bracket],
  delegation: DelegationId,
  option_id: Int,
) -> Bool {
  earlier.size == later.size and every at, bracket in later {
    bracket.span == earlier[at].span
      and bracket.options.size == earlier[at].options.size
      and every position, option in bracket.options {
        was = earlier[at].options[position]
        (option.id, option.words, option.proposers) == (was.id, was.words, was.proposers)
          and every id: DelegationId {
            option.endorsers.has(id) == was.endorsers.has(id)
              or (id == delegation and option.id == option_id)
          }
      }
  }
}

pub Paragraph is store.Row, Equal

pub fn Paragraph.new(draft: Draft) -> Paragraph { Paragraph { draft } }

// No option has had this id yet, or any greater one.
pub fn Paragraph.first_unused_id(self) -> Int { @next_option_id }

pub fn Paragraph.version_of(self, delegation: DelegationId) -> read Version? {
  @versions.first_where(version => version.delegation == delegation)
}

// The text that results from selecting this delegation's alternatives.
pub fn Paragraph.selection(self, delegation: DelegationId) -> Text {
  brackets.select(@draft, @brackets, @version_of(delegation) else return @draft)
}

// The delegation's version with what has since been agreed, which is where its next starts from.
pub fn Paragraph.up_to_date(self, delegation: DelegationId) -> Version? {
  own = try @version_of(delegation)
  bring_up_to_date(@draft, as_edits(@agreements), own, @open_proposals(delegation))
}

// The options that it proposes in place of the draft's, in brackets that are still open.
pub fn Paragraph.open_proposals(self, delegation: DelegationId) -> List<Edit> {
  brackets.choices(@brackets, delegation).filter(it => @is_open(it.span))
}

// Replaces any version that the delegation submitted earlier.
pub fn Paragraph.submit(edit self, delegation: DelegationId, text: Wording) {
  claim if fails { identical(self, old self) }
  claim if succeeds { @version_of(delegation)?.text == text }
  claim keeps_others(old @versions, @versions, delegation)

  changes = submission.edits_for(self, delegation, text) else fail Refusal.changes_agreed
  @refuse_rejected_words(delegation, changes)
  submitted_after = @agreements.filter(it => not it.accepted_by.has(delegation)).map(it => it.span)
  @set_version(delegation, Version { delegation, text, edits: changes, submitted_after })
}

// Changes an option that the delegation proposed, and so that part of its version. Any other
// delegation that proposed the same words keeps them. Nobody means to run two words together, so
// the new words get the space that they need.
pub fn Paragraph.reword(edit self, delegation: DelegationId, option_id: Int, words: Str) {
  claim if fails { identical(self, old self) }
  claim keeps_others(old @versions, @versions, delegation)

  (at, position) = @locate(option_id)
  bracket = @brackets[at]
  if not bracket.options[position].proposers.has(delegation) { fail Refusal.not_proposer }

  earlier = @version_of(delegation) else panic("a proposer has a version")
  var changes = earlier.edits.filter(it => not bracket.span.covers(it.span))
  (before, after) = edits.around(@draft, bracket.span, changes)
  new = Edit { span: bracket.span, words: parted(before, @spaced(at, position, words), after) }
  if new.words != new.span.text_in(@draft) { changes.push(new) }
  changes.sort_by(it => it.span.order())
  @refuse_rejected_words(delegation, changes)

  text = Wording.of(earlier.apply(@draft, changes)) else fail Refusal.too_long
  withdrawals = earlier.withdrawals.filter(it => not bracket.span.covers(it.span))
  var version = Version { ..earlier, text, edits: changes, withdrawals }
  agreed = as_edits(@agreements)
  proposals = Proposals(@draft, @versions, agreed)
  if proposals.cut_as_proposed(version, new) is some(cut) { version.edits = cut }
  @set_version(delegation, version)
}

// New words for an option of `brackets[at]`, spaced as it was, or else as the draft or the others
// are.
fn Paragraph.spaced(self, at: Int, position: Int, words: Str) -> Text {
  (bracket, bare) = (@brackets[at], unicode.trim(words))
  if not bracket.space_after().is_empty() {
    return if bare.is_empty() { "" } else { bare + bracket.space_after() }
  }

  // The caller was shown this bracket's options with their spaces moved, so its own don't count.
  if Spacing(self).around(at, :draft) is not none {
    return if opening.needs_no_space(bare) { bare } else { bracket.space_before() + bare }
  }

  if not begins_phrase(words) { return words }
  for model in [position, 0] {
    was = bracket.options[model].words
    if begins_phrase(trim_start(was)) { return space_before(was) + words }
  }

  if bracket.follows_space() { " " + words } else { bracket.space_before() + words }
}

pub fn Paragraph.withdraw_version(edit self, delegation: DelegationId) {
  claim @version_of(delegation) is none
  claim keeps_others(old @versions, @versions, delegation)

  @set_version(delegation, none)
}

fn Paragraph.refuse_rejected_words(self, delegation: DelegationId, changes: [Edit]) {
  (earlier, turned_down) = (@version_of(delegation)?.edits else [], @all_turned_down())
  if Rejected(@draft, @agreements, turned_down).come_back_in(changes, earlier) {
    fail Refusal.changes_agreed
  }
}

fn Paragraph.all_turned_down(self) -> List<Edit> {
  rejected_words.turned_down_in(@brackets, @agreements, @turned_down)
}

fn Paragraph.set_version(edit self, delegation: DelegationId, take version: Version?) {
  were_own = @options_proposed_by(delegation)
  @versions.retain(it => it.delegation != delegation)
  if take version is some(new) { @versions.push(new) }
  @recombine()

  // It no longer endorses the wording that it has taken out of its version.
  for edit bracket in @brackets {
    for edit option in bracket.options {
      if were_own.has(option.id) and not option.proposers.has(delegation) {
        option.endorsers.retain(id => id != delegation)
      }
    }
  }
}

fn Paragraph.options_proposed_by(self, delegation: DelegationId) -> Set<Int> {
  var ids = Set<Int>()
  for bracket in @brackets {
    for option in bracket.options {
      if option.proposers.has(delegation) { ids.add(option.id) }
    }
  }

  ids
}

fn Paragraph.recombine(edit self) {
  claim every version in @versions { @selection(version.delegation) == version.text }
  claim keeps_all(old @versions, @versions)

  proposed = Insertions(@draft, @versions, as_edits(@agreements))
  for edit version in @versions { proposed.share_with(edit version) }

  @turned_down = @all_turned_down()
  fresh = brackets.combine(@draft, @versions, @agreements)
  @brackets = continuity.carry_over(@brackets, fresh, @agreements, edit @next_option_id)

  // Neither the diff nor the combining is proved, so their result is checked before it's saved.
  if not @versions.all(version => @selection(version.delegation) == version.text) {
    panic("the brackets hold every version exactly")
  }
}

// A delegation supports what it has endorsed, and its own wording unless it has withdrawn that,
// or has missed a closing inside it. `span` is the span of the option's bracket.
pub fn Paragraph.supports(self, delegation: DelegationId, span: Span, option: Option) -> Bool {
  // Silence is never taken for consent.
  claim if result {
    option.endorsers.has(delegation) or option.proposers.has(delegation)
  }

  // Nor is absence. To keep a passage is to accept all that has been agreed inside it.
  claim if result
      and not option.endorsers.has(delegation)
      and @draft.slice(span.from, span.to) == option.words {
    every it in @agreements {
      if span.encloses(it.span) and it.words != it.span.text_in(@draft) {
        it.accepted_by.has(delegation) or any version in @versions {
          version.delegation == delegation and version.edits.has(it.as_edit())
        }
      }
    }
  }

  // Nor is consent ever ignored. A closing that it missed counts only against keeping the passage.
  claim if option.endorsers.has(delegation) { result }
  claim if option.proposers.has(delegation) and not result {
    (any version in @versions {
      version.delegation == delegation and version.withdrawals.size > 0
    })
      or (@draft.slice(span.from, span.to) == option.words and any it in @agreements {
        span.encloses(it.span) and not it.accepted_by.has(delegation)
      })
  }

  @stands_by(delegation, span, option, @agreed_inside(span, option))
}

// The agreements that are part of an option's wording, as they are if it keeps the draft's.
fn Paragraph.agreed_inside(self, span: Span, option: Option) -> List<Agreement> {
  if @draft.slice(span.from, span.to) != option.words { return [] }
  @agreements.filter(it => span.encloses(it.span))
}

// `supports`, for a caller that asks about many delegations, and so finds what's `inside` once.
fn Paragraph.stands_by(
  self,
  delegation: DelegationId,
  span: Span,
  option: Option,
  inside: [Agreement],
) -> Bool {
  if option.endorsers.has(delegation) { return true }
  option.proposers.has(delegation)
    and not @has_withdrawn(delegation, span, option.id)
    and inside.all(it => @has_accepted(delegation, it))
}

fn Paragraph.has_accepted(self, delegation: DelegationId, agreement: Agreement) -> Bool {
  agreement.accepted_by.has(delegation)
    or (@version_of(delegation) is some(version) and version.takes_up(@draft, agreement))
}

fn Paragraph.has_withdrawn(self, delegation: DelegationId, span: Span, option_id: Int) -> Bool {
  version = @version_of(delegation) else return false
  version.withdrawals.any(it => if it.option_id is some(id) {
    id == option_id
  } else {
    it.span.overlaps(span)
  })
}

pub fn Paragraph.supporters(self, span: Span, option: Option) -> List<DelegationId> {
  inside = @agreed_inside(span, option)
  var found =
    (option.proposers + option.endorsers).filter(id => @stands_by(id, span, option, inside))
  found.sort()
  found.dedup()
  found
}

// A delegation may support several of a bracket's options at once.
pub fn Paragraph.endorse(edit self, delegation: DelegationId, option_id: Int) {
  claim @versions == old @versions
  claim differ_only_in(old @brackets, @brackets, delegation, option_id)
  claim if succeeds {
    any bracket in @brackets {
      any option in bracket.options {
        option.id == option_id and @supports(delegation, bracket.span, option)
      }
    }
  }

  (at, position) = @locate(option_id)
  @brackets[at].options[position].endorsers.push_unique(delegation)
}

// Ends the delegation's support for an option, whether it endorsed it or proposed it.
pub fn Paragraph.withdraw(edit self, delegation: DelegationId, option_id: Int) {
  claim every it in old @versions { it.delegation == delegation or @versions.has(it) }
  claim every it in @versions { it.delegation == delegation or (old @versions).has(it) }
  claim differ_only_in(old @brackets, @brackets, delegation, option_id)
  claim if succeeds {
    any bracket in @brackets {
      any option in bracket.options {
        option.id == option_id and not @supports(delegation, bracket.span, option)
      }
    }
  }

  (at, position) = @locate(option_id)
  @brackets[at].options[position].endorsers.retain(id => id != delegation)

  // This is kept with the version, so that it lasts when others' versions reshape the brackets.
  is_own = @brackets[at].options[position].proposers.has(delegation)
  edit version = @versions.first_where(it => it.delegation == delegation) else {
    if is_own { panic("a proposer has a version") }
    return
  }

  withdrawal = Withdrawal {
    span: @brackets[at].span,
    option_id: if is_own { none } else { option_id },
  }

  version.withdrawals.push_unique(withdrawal)
}

// Whether the delegation has proposed or endorsed anything in a bracket that's still open.
pub fn Paragraph.has_open_position(self, delegation: DelegationId) -> Bool {
  claim every bracket in @brackets {
    every option in bracket.options {
      result or @is_closed(bracket.span) or not @supports(delegation, bracket.span, option)
    }
  }

  @brackets.any(bracket => {
    bracket.options.any(it => it.proposers.has(delegation) or it.endorsers.has(delegation))
      and @is_open(bracket.span)
  })
}

// The ids of the options in its open brackets.
pub fn Paragraph.open_option_ids(self) -> Set<Int> {
  var ids = Set<Int>()
  for bracket in @brackets {
    if not @is_open(bracket.span) { continue }
    for option in bracket.options { ids.add(option.id) }
  }

  ids
}

pub fn Paragraph.agreement_at(self, span: Span) -> read Agreement? {
  @agreements.first_where(agreement => agreement.span == span)
}

// Whether the bracket at this span has yet to close.
pub fn Paragraph.is_open(self, span: Span) -> Bool {
  claim result == not @is_closed(span)

  @agreement_at(span) is none
}

spec fn Paragraph.is_unanimous(
  self,
  span: Span,
  option: Option,
  participants: [DelegationId],
) -> Bool {
  participants.size > 0 and every id in participants { @supports(id, span, option) }
}

spec fn Paragraph.is_closed(self, span: Span) -> Bool {
  any agreement in @agreements { agreement.span == span }
}

spec fn Paragraph.is_ready(self, at: Int, position: Int, participants: [DelegationId]) -> Bool {
  0 <= at < @brackets.size
    and 0 <= position < @brackets[at].options.size
    and @is_unanimous(@brackets[at].span, @brackets[at].options[position], participants)
    and not @is_closed(@brackets[at].span)
    and (position > 0
      or every inner in brackets.nested_in(@brackets, at) { @is_closed(inner.span) })
}

// Why `brackets[at]` can't close on the option at `position`, or none if it's ready to.
pub fn Paragraph.obstacle(self, at: Int, position: Int, participants: [DelegationId]) -> Refusal? {
  claim (result == :no_consensus)
    == not @is_unanimous(@brackets[at].span, @brackets[at].options[position], participants)
  claim (result is none) == @is_ready(at, position, participants)

  (span, option) = (@brackets[at].span, @brackets[at].options[position])
  inside = @agreed_inside(span, option)
  if participants.is_empty() or not participants.all(id => @stands_by(id, span, option, inside)) {
    return :no_consensus
  }

  if not @is_open(span) { return :already_closed }

  // Keeping a passage has no definite wording until the brackets inside it have closed.
  if position == 0 and brackets.nested_in(@brackets, at).any(it => @is_open(it.span)) {
    return :open_inside
  }

  none
}

// Whether these are an option's words. Those of the first are the draft's, with what was agreed
// inside it. If that struck out the paragraph's first words, the space after them may go too.
spec fn Paragraph.is_wording_of(self, words: Str, at: Int, position: Int) -> Bool {
  if not (0 <= at < @brackets.size and 0 <= position < @brackets[at].options.size) { return false }
  if position > 0 {
    return is_padded(words, @brackets[at].options[position].words)
  }

  span = @brackets[at].span
  inner = @agreements.filter(it => span.encloses(it.span)).map(Agreement.as_edit)
  kept = edits.spliced(@draft, span.from, span.to, inner)
  words.bytes == kept
    or ((any whole: Text { whole.bytes == kept and words == trim_start(whole) })
      and any one in inner { one.span.from == 0 and one.words == "" })
}

// The words that closing on this option would put in the measure.
pub fn Paragraph.closing_words(self, at: Int, position: Int) -> Text {
  claim if 0 <= position < @brackets[at].options.size { @is_wording_of(result, at, position) }

  bracket = @brackets[at]
  if position > 0 {
    return @set_apart(bracket.span, bracket.options[position].words)
  }

  inner = as_edits(@agreements.filter(it => bracket.span.encloses(it.span)))
  kept = edits.apply(@draft, bracket.span, inner)
  if opening.drops_space(@draft, inner) { trim_start(kept) } else { kept }
}

// An option is spaced for its proposers' versions, where other words may be beside it than those
// in the text as agreed so far.
fn Paragraph.set_apart(self, span: Span, words: Str) -> Text {
  outside = as_edits(@agreements.filter(it => not span.covers(it.span)))
  (before, after) = edits.around(@draft, span, outside)
  parted(before, words, after)
}

// The earlier agreements all stay, except for those inside the new one, and there are no others.
spec fn adds_only(new: Agreement, earlier: [Agreement], later: [Agreement]) -> Bool {
  (every it in earlier { later.has(it) == not new.span.encloses(it.span) })
    and every it in later { it == new or earlier.has(it) }
}

spec fn Paragraph.has_option(self, id: Int) -> Bool {
  any bracket in @brackets {
    any option in bracket.options { option.id == id }
  }
}

pub fn Paragraph.close(edit self, option_id: Int, participants: [DelegationId]) {
  claim if fails { identical(self, old self) }
  claim keeps_all(old @versions, @versions)
  claim if succeeds {
    any at, bracket in old @brackets {
      any position, option in bracket.options {
        option.id == option_id
          and (old self).is_ready(at, position, participants)
          and any new in @agreements {
            new.span == bracket.span
              and new.accepted_by == participants
              and (old self).is_wording_of(new.words, at, position)
              and adds_only(new, old @agreements, @agreements)
          }
      }
    }
  }

  // It's refused only if there's no such option, or it isn't ready.
  claim if fails and (old self).has_option(option_id) {
    any at, bracket in @brackets {
      any position, option in bracket.options {
        option.id == option_id and not @is_ready(at, position, participants)
      }
    }
  }

  claim if succeeds {
    every i in 1..@agreements.size {
      @agreements[i - 1].span.order() <= @agreements[i].span.order()
    }
  }

  (at, position) = @locate(option_id)
  if @obstacle(at, position, participants) is some(refusal) { fail refusal }

  (span, words) = (@brackets[at].span, @closing_words(at, position))
  struck_as = @struck_as(at, words)
  put_agreement(edit @agreements, Agreement { span, words, accepted_by: participants, struck_as })
  @recombine()
}

// `Agreement.struck_as`, for closing `brackets[at]` on these words.
fn Paragraph.struck_as(self, at: Int, words: Str) -> Text? {
  is_amended = @agreements.any(it => @brackets[at].span.encloses(it.span))
  if words.is_empty() and is_amended { @closing_words(at, 0) } else { none }
}

// Whether the bracket at this span has one of these options.
spec fn is_chosen(all: [Bracket], option_ids: [Int], span: Span) -> Bool {
  any bracket in all {
    bracket.span == span and any option in bracket.options { option_ids.has(option.id) }
  }
}

// Closes each option's bracket on it, for a package that all of the participants have accepted.
pub fn Paragraph.close_together(edit self, option_ids: [Int], participants: [DelegationId]) {
  claim if fails { identical(self, old self) }
  claim keeps_all(old @versions, @versions)

  // Only the brackets of these options close, and what was agreed outside them stays.
  claim every it in @agreements {
    (old @agreements).has(it)
      or (it.accepted_by == participants and is_chosen(old @brackets, option_ids, it.span))
  }

  claim every it in old @agreements {
    @agreements.has(it) or any bracket in old @brackets {
      is_chosen(old @brackets, option_ids, bracket.span) and bracket.span.covers(it.span)
    }
  }

  places = @locate_together(option_ids).sorted()

  // The new words go in first, so that neighbors are spaced for each other and not for the draft.
  for (at, position) in places {
    if position == 0 { continue }
    (span, words) = (@brackets[at].span, @brackets[at].options[position].words)
    struck_as = @struck_as(at, words)
    put_agreement(edit @agreements, Agreement { span, words, accepted_by: participants, struck_as })
  }

  // Going backwards settles what's inside a passage before the passage.
  for (at, position) in reverse places {
    (span, words) = (@brackets[at].span, @closing_words(at, position))
    struck_as = @agreement_at(span)?.struck_as
    put_agreement(edit @agreements, Agreement { span, words, accepted_by: participants, struck_as })
    @turned_down = @all_turned_down()
  }

  @recombine()
}

// It replaces the agreements in its span.
fn put_agreement(edit agreements: List<Agreement>, take new: Agreement) {
  agreements.retain(it => not new.span.covers(it.span))
  agreements.push(new)
  agreements.sort_by(it => it.span.order())
}

// Locates options that can be agreed together, whoever accepts them.
pub fn Paragraph.locate_together(self, option_ids: [Int]) -> List<(Size, Size)> {
  claim if succeeds {
    every (at, position) in result {
      at < @brackets.size
        and position < @brackets[at].options.size
        and option_ids.has(@brackets[at].options[position].id)
    }
  }

  if not option_ids.all(id => @brackets.any(it => it.options.any(option => option.id == id))) {
    fail Refusal.no_such_option
  }

  places = option_ids.map(id => @locate(id))
  var kept = List<Span>(), replaced = List<Span>()
  for (at, position) in places {
    if position == 0 { kept.push(@brackets[at].span) } else { replaced.push(@brackets[at].span) }
  }

  chosen = Set.of(kept + replaced)
  if chosen.size < places.size or chosen.any(span => replaced.any(it => it.encloses(span))) {
    fail Refusal.clashing_options
  }

  for bracket in @brackets {
    span = bracket.span
    is_settled = chosen.has(span) or replaced.any(it => it.encloses(span))
    if kept.any(it => it.encloses(span)) and not is_settled and @is_open(span) {
      fail Refusal.open_inside
    }
  }

  places
}

// The position of an option's bracket, which has to be open, and its own position in that.
fn Paragraph.locate(self, option_id: Int) -> (Size, Size) {
  for at, bracket in @brackets {
    if bracket.options.find_where(it => it.id == option_id) is some(position) {
      if not @is_open(bracket.span) { fail Refusal.already_closed }
      return (at, position)
    }
  }

  fail Refusal.no_such_option
}
