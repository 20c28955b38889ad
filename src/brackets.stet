// Combines the delegations' edits to a draft into brackets.
import ./edits { Edit, Span }
import ./measure { DelegationId }
import ./opening
import ./words { space_after, space_before, trim_start }

// One wording for a bracket's span. `proposers` are the delegations whose versions have it.
// `combine` leaves `id` and `endorsers` for continuity.stet to fill in.
pub data Option {
  words: Text,
  proposers: List<DelegationId>,
  id: Int = 0,
  endorsers: List<DelegationId> = [],
}

// A disputed span of the draft. The first option keeps the draft's words, and any brackets whose
// spans this one encloses are nested in that option.
pub data Bracket { span: Span, options: List<Option> } where not options.is_empty()

// Whether a space parts this bracket from the word before it. That space is in its options' words.
pub fn Bracket.follows_space(self) -> Bool { @options.any(option => option.words.starts_with(" ")) }

// That space, or whichever other kind the options begin with.
pub fn Bracket.space_before(self) -> Str {
  @options.map(it => space_before(it.words)).first_where(it => not it.is_empty()) else ""
}

// The space that parts an opener's bracket from the word after it. It's in its options' words too.
pub fn Bracket.space_after(self) -> Str {
  if not opening.is_opener(@span) { return "" }
  @options.map(it => space_after(it.words)).first_where(it => not it.is_empty()) else ""
}

// A delegation no longer stands by its own wording in this span. Or, if there's an `option_id`, it
// has only dropped that option, which wasn't listed as its own. That's kept because the option may
// be listed as its own later, when a wider bracket goes away.
pub data Withdrawal { span: Span, option_id: Int? }

// What a delegation submitted, and the edits that turn the draft into it.
pub data Version {
  delegation: DelegationId,
  text: Text,
  edits: List<Edit>,
  withdrawals: List<Withdrawal> = [],

  // The brackets that had closed without the delegation when it submitted this, in order. It's none
  // in a version that was saved before these were recorded, which is judged by its words alone.
  submitted_after: List<Span>? = none,
}

// Whether it was submitted since that agreement, and has its words.
pub fn Version.takes_up(self, draft: Str, agreement: Agreement) -> Bool {
  span = agreement.span
  if @submitted_after is some(seen)
      and seen.get(seen.partition_point(it => it.order() < span.order())) != span {
    return false
  }

  if agreement.words == span.text_in(draft) { return not edits.any_overlaps(@edits, span) }
  edits.touching(@edits, span).has(agreement.as_edit())
}

// Whether it's the same delegation's text, submitted after the same closings, with all of the same
// withdrawals. If it had any, it may have gained some from insertions. This says nothing of its
// edits, which pooling may cut. The store checks those on every change (`is_recut` in
// conduct.stet).
pub spec fn Version.keeps_text_and_withdrawals_of(self, was: Version) -> Bool {
  @delegation == was.delegation
    and @text == was.text
    and @submitted_after == was.submitted_after
    and (every it in was.withdrawals { @withdrawals.has(it) })
    and every it in @withdrawals {
      was.withdrawals.has(it) or (it.span.is_empty() and was.withdrawals.size > 0)
    }
}

// Whether it has a space that opening.stet would take out, or lacks one that it would put in.
fn Version.is_verbatim(self, draft: Str) -> Bool { opening.apply(draft, @edits) != @text }

// The draft with these edits made, and spaced at its start in the way that this version is.
pub fn Version.apply(self, draft: Str, made: [Edit]) -> Text {
  if @is_verbatim(draft) {
    edits.apply(draft, Span.whole(draft), made)
  } else {
    opening.apply(draft, made)
  }
}

// Whether it deletes the draft's first words, and has no need of the space after them.
fn Version.drops_space(self, draft: Str) -> Bool {
  count = @edits.partition_point(it => opening.is_opener(it.span))
  (openers, rest) = (copy @edits[..count], @edits[count..])
  opening.drops_space(draft, rest)
    and @apply(
      draft,
      openers + [Edit { span: Span.whole(draft), words: opening.apply(draft, rest) }],
    ) == @text
}

// The wording that a bracket was closed on.
pub data Agreement {
  span: Span,
  words: Text,
  accepted_by: List<DelegationId>,

  // How the passage read when this struck it out, if something had been agreed inside it. It's none
  // in an agreement that was saved before this was recorded, so that protects just the draft's
  // words.
  struck_as: Text? = none,
}

pub fn Agreement.as_edit(self) -> Edit { Edit { span: @span, words: @words } }

// Most code needs only an agreement's place and words, and calls a list of these `agreed`.
pub fn as_edits(agreements: [Agreement]) -> List<Edit> { agreements.map(Agreement.as_edit) }

// One delegation's edit, or with no `by`, an agreement.
data Mark { span: Span, words: Str, by: DelegationId? }

fn Mark.is_by(self, ids: Set<DelegationId>) -> Bool { @by is some(id) and ids.has(id) }

// Returns the brackets sorted by `Span.order`, so each is followed by those nested in it. Each
// agreement keeps a bracket of its own, with nothing nested, as a record of what was proposed.
pub fn combine(draft: Str, versions: [Version], agreements: [Agreement] = []) -> List<Bracket> {
  var marks = agreements.map(it => Mark { span: it.span, words: it.words, by: none })
  var brackets = List<Bracket>()
  for version in versions {
    for one in version.edits {
      marks.push(Mark { span: one.span, words: one.words, by: version.delegation })
    }
  }

  marks.sort_by(mark => mark.span.order())
  trimmed = Set.of(versions.filter(it => it.drops_space(draft)).map(it => it.delegation))
  add_brackets(edit brackets, draft, marks, versions.map(it => it.delegation).sorted(), trimmed)
  brackets
}

// `present` are the delegations whose versions keep the passage that these marks are in. `trimmed`
// are those that delete the draft's first words, and drop the space after them.
fn add_brackets(
  edit brackets: List<Bracket>,
  draft: Str,
  marks: [Mark],
  present: [DelegationId],
  trimmed: Set<DelegationId>,
) {
  for cluster in clusters(marks) {
    inside = marks[cluster.start..cluster.end]
    is_closed = inside.any(mark => mark.by is none and mark.span == cluster.span)
    replacing = if is_closed { Set.of(present) } else { replacers(inside, cluster.span) }
    options = pool(draft, cluster.span, inside, present, replacing, trimmed)

    // These can include a replacer, if its edits cancel out.
    keeping = copy options[0].proposers
    brackets.push(Bracket { span: cluster.span, options })
    if is_closed { continue }

    nested = inside.filter(mark => not mark.is_by(replacing))

    // allow(may-not-terminate): each level has marks from fewer of the measure's 100 delegations.
    add_brackets(edit brackets, draft, nested, keeping, trimmed)
  }
}

fn clusters(marks: [Mark]) -> List<edits.Cluster> { edits.clusters(marks.map(mark => mark.span)) }

// The delegations that get an option for the whole of a cluster's span. They're those with the
// widest edits, taken until the edits that are left fit in smaller brackets.
fn replacers(marks: [Mark], whole: Span) -> Set<DelegationId> {
  var found = Set<DelegationId>(), rest = copy marks
  while clusters(rest).first()?.span == whole {
    var widest: Span? = none
    for mark in rest {
      id = mark.by else continue
      if widest is some(span) and span.encloses(mark.span) { continue }
      widest = mark.span
      found.add(id)
    }

    rest.retain(mark => not mark.is_by(found))
  }

  found
}

// Gives each different wording one option. After the draft's, they're sorted by their words, so
// that their order says nothing about who proposed them.
fn pool(
  draft: Str,
  span: Span,
  marks: [Mark],
  present: [DelegationId],
  replacing: Set<DelegationId>,
  trimmed: Set<DelegationId>,
) -> List<Option> {
  var proposers = Map<Text, List<DelegationId>>()
  proposers[span.text_in(draft)] = []
  for id in present {
    own = if replacing.has(id) { edits_by(marks, id) } else { [] }
    var words = edits.apply(draft, span, own)
    if span.from == 0 < span.to and trimmed.has(id) { words = copy trim_start(words) }
    proposers.get_or_insert(words, []).push(id)
  }

  var options = proposers.map((words, ids) => Option { words, proposers: ids })
  options[1..].sort_by(option => option.words[..])
  options
}

fn edits_by(marks: [Mark], id: DelegationId) -> List<Edit> {
  marks.filter(mark => mark.by == id).map(mark => Edit { span: mark.span, words: mark.words })
}

// The text that results from taking, in each bracket, the option that this version proposed.
pub fn select(draft: Str, brackets: [Bracket], version: Version) -> Text {
  version.apply(draft, choices(brackets, version.delegation))
}

// The options that a delegation proposed in place of the draft's.
pub fn choices(brackets: [Bracket], delegation: DelegationId) -> List<Edit> {
  var chosen = List<Edit>()
  for bracket in brackets {
    for option in bracket.options[1..] {
      if option.proposers.has(delegation) {
        chosen.push(Edit { span: bracket.span, words: option.words })
      }
    }
  }

  chosen
}

// A bracket is given by its position, along with the brackets that are nested in it.
pub type Segment = text(Span) | bracket(at: Size, nested: [Bracket])

// Cuts a span of the draft into its outermost brackets and the undisputed text between them.
// `inside` are all of the brackets in that span.
pub fn segments(span: Span, inside: [Bracket]) -> List<Segment> {
  var found = List<Segment>(), from = span.from, at = 0
  while at < inside.size {
    (bracket, nested) = (inside[at], nested_in(inside, at))
    if from < bracket.span.from { found.push(:text(Span { from, to: bracket.span.from })) }
    found.push(:bracket(at, nested))
    from = bracket.span.to
    at += 1 + nested.size
  }

  if from < span.to { found.push(:text(Span { from, to: span.to })) }
  found
}

// The brackets at any depth inside `brackets[at]`.
pub fn nested_in(brackets: [Bracket], at: Int) -> [Bracket] {
  claim result == brackets[at + 1..at + 1 + result.size]
  claim every inner in result { brackets[at].span.encloses(inner.span) }
  claim if brackets.get(at + 1 + result.size) is some(next) {
    not brackets[at].span.encloses(next.span)
  }

  later = brackets[at + 1..]
  later[..later.find_where(it => not brackets[at].span.encloses(it.span)) else later.size]
}
