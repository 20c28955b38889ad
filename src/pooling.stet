// A rewording is one edit that fills its bracket, while a submission is cut into the smallest
// edits. So the same words can be proposed in two shapes, and only edits of the same shape are
// pooled. These give new edits the shape that's already been proposed.
//
// Neither takes another delegation's word for how to cut a passage up. It could then count a
// delegation as deleting words that it meant to keep.
import ./agreed_text { Baseline }
import ./brackets { Version }
import ./edits { Edit, Span }
import ./opening

// The edits of all the versions, and those that were agreed, which are in order.
pub type Proposals { draft: Str, proposed: Set<Edit>, agreed: [Edit] }

pub fn Proposals.new(draft: Str, versions: [Version], agreed: [Edit]) -> Proposals {
  from draft, agreed

  var proposed = Set<Edit>()
  for version in versions { proposed.extend(version.edits) }
  Proposals { draft, proposed, agreed }
}

fn Proposals.is_near_agreement(self, span: Span) -> Bool {
  not edits.touching(@agreed, span).is_empty()
}

// Joins up a submission's edits where they give a passage the words of a wider edit.
pub fn Proposals.join_as_proposed(self, take changes: List<Edit>, text: Str) -> List<Edit> {
  for span in Set.of(@proposed.map(it => it.span)).keys().sorted_by(it => it.order()) {
    whole = @as_one_edit(span, edits.touching(changes, span)) else continue
    if not @proposed.has(whole) or @is_near_agreement(span) { continue }
    var joined = changes.filter(it => it.span.to < span.from or span.to < it.span.from) + [whole]
    joined.sort_by(it => it.span.order())
    if opening.apply(@draft, joined) == text { changes = joined }
  }

  changes
}

// Returns none if one of the pieces reaches outside the span, or is pooled as it is.
fn Proposals.as_one_edit(self, span: Span, pieces: [Edit]) -> Edit? {
  if span.is_empty() or pieces.is_empty() { return none }
  if pieces.any(it => it.span.from < span.from or span.to < it.span.to or @proposed.has(it)) {
    return none
  }

  if span.from == 0 {
    return Edit { span, words: opening.apply(@draft[..span.to], pieces) }
  }

  Edit { span, words: edits.apply(@draft, span, pieces) }
}

// Cuts up the `new` one of a version's edits as a submission would be, if each of the pieces has
// been proposed.
pub fn Proposals.cut_as_proposed(self, version: Version, new: Edit) -> List<Edit>? {
  if new.span.is_empty() or @proposed.has(new) or @is_near_agreement(new.span) { return none }
  found = try Baseline(new.span.text_in(@draft), [], []).edits_to(new.words)
  pieces = found.map(it => Edit { ..it, span: it.span.moved(new.span.from) })
  others = version.edits.filter(it => it != new)
  if not pieces.all(it => @proposed.has(it) and not others.any(other => other.span == it.span)) {
    return none
  }

  cut = (others + pieces).sorted_by(it => it.span.order())
  if version.apply(@draft, cut) == version.text { cut } else { none }
}
