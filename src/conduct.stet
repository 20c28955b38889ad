// What one change may do to a paragraph. The store asks these of every change (state.stet), so they
// look only at the paragraph before and after, and never rebuild it as the routes do.
import ./brackets { Agreement, Bracket }
import ./edits
import ./measure { DelegationId }
import ./paragraph { Paragraph }
import ./words { trim_start }

// There's one new agreement, on an option that every participant supported. The others stay, in
// their order, except for those inside it.
pub fn is_by_consensus(
  before: Paragraph,
  agreements: [Agreement],
  participants: [DelegationId],
) -> Bool {
  at = agreements.find_where(it => not before.agreements.has(it)) else return false
  (earlier, new, later) = (copy agreements[..at], agreements[at], copy agreements[at + 1..])
  bracket = before.brackets.first_where(it => it.span == new.span) else return false
  earlier.all(it => it.span.order() < new.span.order())
    and later.all(it => new.span.order() < it.span.order())
    and earlier + later == before.agreements.filter(it => not new.span.encloses(it.span))
    and new.accepted_by == participants
    and has_accepted(before, bracket, new)
}

// Whether all of those that the agreement names, and at least one, supported its words.
fn has_accepted(paragraph: Paragraph, bracket: Bracket, new: Agreement) -> Bool {
  if new.accepted_by.is_empty() { return false }
  for position, option in bracket.options {
    if not new.accepted_by.all(id => paragraph.supports(id, bracket.span, option)) { continue }
    if position == 0 and keeps_passage(paragraph, new) { return true }
    if position > 0 and is_spaced_copy(new.words, option.words) { return true }
  }

  false
}

fn is_spaced_copy(agreed: Str, words: Str) -> Bool {
  [copy words, " {words}", "{words} ", " {words} "].has(agreed)
}

// Whether it has the draft's words as they were settled inside, where no bracket is still open.
fn keeps_passage(paragraph: Paragraph, new: Agreement) -> Bool {
  inner = paragraph.agreements.filter(it => new.span.encloses(it.span))
  nested = paragraph.brackets.map(it => it.span).filter(span => new.span.encloses(span))
  kept = edits.apply(paragraph.draft, new.span, inner.map(Agreement.as_edit))
  nested == inner.map(it => it.span)
    and (new.words == kept or (new.span.from == 0 and new.words == trim_start(kept)))
}
