// How the text that a delegation submits becomes edits to the draft. `edits_for` has the steps in
// order. `Paragraph.submit` then refuses any that put back rejected words (rejected_words.stet),
// and as it rebuilds the brackets, pools insertions among all of the versions (insertions.stet).
import ./agreed_text { Baseline }
import ./brackets { Version, as_edits }
import ./edits { Edit, Span }
import ./insertions
import ./measure { DelegationId }
import ./paragraph { Paragraph }
import ./pooling { Proposals }
import ./words { are_apart }

// `open` are the spans of the open brackets.
data Submission { text: Str, draft: Str, agreed: [Edit], open: [Span] }

// Returns none if the text changes agreed words.
pub fn edits_for(paragraph: Paragraph, delegation: DelegationId, text: Str) -> List<Edit>? {
  // 1. Its own version needs no comparing, which could cut it differently or misread it.
  own = paragraph.up_to_date(delegation)
  if own is some(version) and version.text == text { return version.edits }

  (draft, agreed) = (paragraph.draft, as_edits(paragraph.agreements))
  open = paragraph.brackets.map(it => it.span).filter(span => paragraph.is_open(span))
  earlier = paragraph.version_of(delegation)?.edits else []

  // 2. Compare any other text with the text as agreed so far.
  compared = agreed_text.edits_to_draft(draft, agreed, open, earlier, text)

  // 3. If that has it changing agreed words, try it as building on the delegation's open options.
  submission = Submission { text, draft, agreed, open }
  changes =
    try (compared else submission.as_building_on(try own, paragraph.open_proposals(delegation)))

  // 4. Join up edits that give a passage the same words as a wider edit that has been proposed.
  joined = Proposals(draft, paragraph.versions, agreed).join_as_proposed(changes, text)

  // 5. Cut replacements where pooling had cut them in the delegation's last version.
  insertions.cut_as_before(draft, agreed, earlier, joined)
}

// Compared with the words that they replace, a submission can seem to give up the delegation's open
// `options` for a change to agreed words. This reads it as adding to one of them, or else as
// keeping those that would replace something that's been agreed, or else all of them. `own` is the
// delegation's version, brought up to date.
fn Submission.as_building_on(self, own: Version, options: [Edit]) -> List<Edit>? {
  proposed = own.edits.filter(it => edits.any_covers(options, it.span) and not @agreed.has(it))
  if @as_adding_to(own, proposed) is some(found) { return found }

  // An insertion replaces nothing, unless a bracket has closed at its place.
  replacing = proposed.filter(it => not it.span.is_empty() or edits.any_covers(@agreed, it.span))
  over_agreed = options.filter(it => edits.any_overlaps(@agreed, it.span))
  @as_keeping(replacing.filter(it => edits.any_covers(over_agreed, it.span)))
    else @as_keeping(replacing)
}

// Its edits, if it only adds words to the end of one of the version's `proposed` edits. Words in
// the place of a deletion give it up, so they don't count.
fn Submission.as_adding_to(self, own: Version, proposed: [Edit]) -> List<Edit>? {
  whole = edits.apply(@draft, Span.whole(@draft), own.edits)
  for at, place in edits.spans_after(own.edits) {
    after = whole[place.to..]
    before = own.text.strip_suffix(after) else continue
    added = @text.strip_prefix(before)?.strip_suffix(after) else continue
    if place.is_empty() or not proposed.has(own.edits[at]) or not are_apart(added, after) {
      continue
    }

    var extended = copy own.edits
    extended[at].words += added
    if own.apply(@draft, extended) == @text { return extended }
  }

  none
}

// Its edits, if it has the `kept` ones in place of the agreed ones that they overlap. They have to
// be in order, and words that are added at the end of one join it.
fn Submission.as_keeping(self, kept: [Edit]) -> List<Edit>? {
  var fixed = @agreed.filter(it => not edits.any_overlaps(kept, it.span)) + kept
  fixed.sort_by(it => it.span.order())

  compared = try Baseline(@draft, fixed, @open).edits_to(@text)
  if not kept.all(it => compared.has(it)) { return none }

  known = Set.of(fixed)
  var found = List<Edit>()
  for one in compared {
    beside = if known.has(one) { [] } else { edits.touching(kept, one.span) }
    if beside.any(it => it.words.is_empty()) { return none }
    if one.span.is_empty() and edit found.last() is some(last) and beside.has(last) {
      last.words += one.words
    } else {
      found.push(one)
    }
  }

  found
}
