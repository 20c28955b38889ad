// What one change may do to a paragraph. The store asks these of every change (state.stet), so they
// look only at the paragraph before and after, and never rebuild it as the routes do.
import ./brackets { Agreement, Bracket, Option, Version }
import ./edits { Edit, Span }
import ./joining
import ./layout { Layout }
import ./measure { DelegationId, Role }
import ./paragraph { Paragraph }
import ./words { trim_start }

// The parts that a program is sent give every version exactly, so nobody is counted as proposing
// what they didn't. A paragraph that was saved before this was checked may fail it, as where a
// delegation's edits to a passage cancel out and it has no option in the brackets inside. That can
// still be endorsed, and the next version or closing lays it out afresh.
pub fn reproduces_versions(before: Paragraph, after: Paragraph) -> Bool {
  shown = Layout(after)
  joining.is_exact(shown, after.versions)
    or (shown == Layout(before)
      and after.versions.map(it => it.text) == before.versions.map(it => it.text)
      and not joining.is_exact(shown, before.versions))
}

// Other delegations' versions stay as they are, and so do their endorsements of unchanged words.
pub fn speaks_only_for_self(actor: Role, before: Paragraph, after: Paragraph) -> Bool {
  actor is not :observer
    and after.draft == before.draft
    and are_same_versions(others_versions(before, actor), others_versions(after, actor))
    and follows_wording(actor, before, after)
}

fn others_versions(paragraph: Paragraph, actor: Role) -> List<Version> {
  paragraph.versions.filter(version => actor != :delegate(version.delegation))
}

fn are_same_versions(earlier: [Version], later: [Version]) -> Bool {
  if later.size != earlier.size { return false }
  for at, was in earlier {
    if later[at] != was and not is_recut(was, later[at]) { return false }
  }

  true
}

// Whether it has the same text, with insertions cut off its replacements. It changes no other
// passage, and has withdrawn from no more than those insertions.
fn is_recut(was: Version, now: Version) -> Bool {
  (known, passages) = (Set.of(was.edits), Set.of(was.edits.map(it => it.span)))
  changed = now.edits.filter(it => not known.has(it)).map(it => it.span)
  points = Set.of(changed.filter(span => span.is_empty()))
  now == Version { ..was, edits: now.edits, withdrawals: now.withdrawals }
    and not points.is_empty()
    and changed.all(span => span.is_empty() or passages.has(span))
    and now.withdrawals.first_items(was.withdrawals.size) == was.withdrawals[..]
    and now.withdrawals[was.withdrawals.size..].all(
      it => it.option_id is none and points.has(it.span)
    )
}

fn others_endorsing(option: Option, actor: Role) -> List<DelegationId> {
  option.endorsers.filter(id => actor != :delegate(id))
}

// An option whose wording was there before has the id that it had, and the same endorsements from
// others. Any other has an id that's never been used, and none of theirs.
fn follows_wording(actor: Role, before: Paragraph, after: Paragraph) -> Bool {
  places = Map.of_pairs(List.filled_by(before.brackets.size, at => (before.brackets[at].span, at)))
  var new_ids = Set<Int>()
  for at, bracket in after.brackets {
    for position, option in bracket.options {
      if places.get(bracket.span) is some(was)
          and same_words(before.brackets[was], option, position) is some(earlier)
          and (position > 0
            or disputed_inside(before, was, after.agreements)
              == disputed_inside(after, at, after.agreements)) {
        if option.id != earlier.id { return false }
        if others_endorsing(option, actor) != others_endorsing(earlier, actor) { return false }
      } else {
        if new_ids.has(option.id) or not others_endorsing(option, actor).is_empty() { return false }
        new_ids.add(option.id)
      }
    }
  }

  before.first_unused_id() <= after.first_unused_id()
    and new_ids.all(id => before.first_unused_id() <= id < after.first_unused_id())
}

// Most options haven't moved, so this looks at the `likely` position first.
fn same_words(bracket: Bracket, option: Option, likely: Int) -> read Option? {
  from bracket

  if bracket.options.get(likely) is some(it) and it.words == option.words { return it }
  bracket.options.first_where(it => it.words == option.words)
}

// The alternatives that are part of the wording of a bracket's first option.
fn disputed_inside(
  paragraph: Paragraph,
  at: Int,
  settled: [Agreement],
) -> List<(Span, List<Text>)> {
  outer = paragraph.brackets[at].span
  var disputed = List<(Span, List<Text>)>()
  for inner in brackets.nested_in(paragraph.brackets, at) {
    if settled.any(it => it.span.covers(inner.span) and outer.encloses(it.span)) { continue }
    disputed.push((inner.span, inner.options.map(it => it.words)))
  }

  disputed
}

// There's one new agreement, on an option that every participant supported. The others stay, in
// their order, except for those inside it.
pub fn is_by_consensus(
  before: Paragraph,
  agreements: [Agreement],
  participants: [DelegationId],
) -> Bool {
  at = agreements.find_where(it => not before.agreements.has(it)) else return false
  (earlier, new, later) = (copy agreements[..at], agreements[at], copy agreements[at + 1..])
  earlier.all(it => it.span.order() < new.span.order())
    and later.all(it => new.span.order() < it.span.order())
    and earlier + later == before.agreements.filter(it => not new.span.encloses(it.span))
    and new.accepted_by == participants
    and not accepted_options(before, agreements).is_empty()
}

// The ids of the options that have the new agreement's words, and were supported by all of those
// that it names. It has to name at least one.
pub fn accepted_options(before: Paragraph, agreements: [Agreement]) -> List<Int> {
  new = agreements.first_where(it => not before.agreements.has(it)) else return []
  bracket = before.brackets.first_where(it => it.span == new.span) else return []
  if new.accepted_by.is_empty() { return [] }

  var ids = List<Int>()
  for position, option in bracket.options {
    if not new.accepted_by.all(id => before.supports(id, bracket.span, option)) { continue }
    if position == 0 and keeps_passage(before, new) { ids.push(option.id) }
    if position > 0 and spaced_copies(option.words).has(new.words) { ids.push(option.id) }
  }

  ids
}

fn spaced_copies(words: Str) -> List<Text> { [copy words, " {words}", "{words} ", " {words} "] }

// Whether it has the draft's words as they were settled inside, where no bracket is still open.
fn keeps_passage(paragraph: Paragraph, new: Agreement) -> Bool {
  inner = paragraph.agreements.filter(it => new.span.encloses(it.span))
  nested = paragraph.brackets.map(it => it.span).filter(span => new.span.encloses(span))
  kept = edits.apply(paragraph.draft, new.span, inner.map(Agreement.as_edit))
  nested == inner.map(it => it.span)
    and (new.words == kept or (new.span.from == 0 and new.words == trim_start(kept)))
}

// The agreements are what closing all of these options' brackets on them leaves, and nothing else.
// Whether everyone accepted the package is for package_conduct.stet to say.
pub fn is_by_package(
  before: Paragraph,
  agreements: [Agreement],
  option_ids: [Int],
  participants: [DelegationId],
) -> Bool {
  var chosen = List<Span>(), replacements = List<Edit>()
  for bracket in before.brackets {
    position = bracket.options.find_where(it => option_ids.has(it.id)) else continue
    if before.agreement_at(bracket.span) is not none or is_replaced(replacements, bracket.span) {
      return false
    }

    chosen.push(bracket.span)
    words = bracket.options[position].words
    if position > 0 { replacements.push(Edit { span: bracket.span, words }) }
  }

  outermost = chosen.filter(span => not chosen.any(it => it.encloses(span)))
  new = agreements.filter(it => outermost.has(it.span))
  chosen.size == option_ids.size
    and agreements.map(it => it.span.order()).is_sorted()
    and new.map(it => it.span) == outermost
    and agreements.filter(it => not outermost.has(it.span))
      == before.agreements.filter(it => not outermost.any(span => span.encloses(it.span)))
    and new.all(it => it.accepted_by == participants and settles(before, it, chosen, replacements))
}

fn is_replaced(replacements: [Edit], span: Span) -> Bool {
  replacements.any(it => it.span.encloses(span))
}

// Whether it has the draft's words with the replacements made, and with what was agreed in between.
// Every other bracket in it has to be `chosen`, and so kept.
fn settles(paragraph: Paragraph, new: Agreement, chosen: [Span], replacements: [Edit]) -> Bool {
  var ends = Ends { words: new.words, is_first: new.span.from == 0 }, from = new.span.from
  for bracket in paragraph.brackets {
    span = bracket.span
    if not new.span.covers(span) or is_replaced(replacements, span) { continue }
    forms = if replacements.first_where(it => it.span == span) is some(replacement) {
      spaced_copies(replacement.words)
    } else if paragraph.agreement_at(span) is some(earlier) {
      [earlier.words]
    } else if chosen.has(span) {
      continue
    } else {
      return false
    }

    ends.pass([paragraph.draft[from..span.from]])
    ends.pass(forms)
    from = span.to
  }

  ends.pass([paragraph.draft[from..new.span.to]])
  ends.offsets.has(new.words.size)
}

// The `offsets` in the words at which the pieces so far can end. If they're the paragraph's first,
// they may have lost the space before them.
data Ends { words: Str, is_first: Bool, offsets: Set<Int> = Set.of([0]) }

// The next piece has one of these forms.
fn Ends.pass(edit self, forms: [Text]) {
  var reached = Set<Int>()
  for offset in @offsets {
    for form in forms {
      if @words[offset..].starts_with(form) { reached.add(offset + form.size) }
      bare = trim_start(form)
      if @is_first and offset == 0 and @words.starts_with(bare) { reached.add(bare.size) }
    }
  }

  @offsets = reached
}
