// New words beside changed ones are compared as one replacement, so "shall not retain" hides the
// "not" that "shall not discard" inserts. Left in two brackets, it could enter the measure twice.
// This cuts such an insertion off the replacement, so that it's pooled like any other.
import unicode
import ./brackets { Version, Withdrawal }
import ./edits { Edit, Span }
import ./opening
import ./words { are_apart, space_after, trim_start }

pub type Insertions {
  draft: Str,
  agreed: [Edit],

  // The words that are proposed or agreed at each point, longest first, by the point's offset.
  wordings: Map<Int, Map<Span, List<Text>>>,
}

pub fn Insertions.new(draft: Str, versions: [Version], agreed: [Edit]) -> Insertions {
  from draft, agreed

  var found = Set.of(agreed.filter(it => it.span.is_empty()))
  for version in versions {
    for one in version.edits {
      if one.span.is_empty() and not edits.any_covers(agreed, one.span) { found.add(one) }
    }
  }

  var wordings = Map<Int, Map<Span, List<Text>>>()
  for it in found.keys().sorted_by(it => (-it.words.size, it.words[..])) {
    wordings.get_or_insert(it.span.from, Map()).get_or_insert(it.span, []).push(it.words)
  }

  Insertions { draft, agreed, wordings }
}

// Gives the version each insertion that begins or ends one of its replacements.
pub fn Insertions.share_with(self, edit version: Version) {
  claim version.keeps_text_and_withdrawals_of(old version)

  if @wordings.is_empty() { return }

  var edges = List<Int>()
  for one in version.edits {
    if not one.span.is_empty() { edges.extend([one.span.from, one.span.to]) }
  }

  for offset in edges {
    for point, wordings in @wordings.get(offset) else continue {
      @share_at(edit version, point, wordings)
    }
  }
}

fn Insertions.share_at(self, edit version: Version, point: Span, wordings: [Text]) {
  require point.is_empty()
  claim version.keeps_text_and_withdrawals_of(old version)

  at = version.edits.partition_point(it => it.span.order() < point.order())
  held = if version.edits.get(at) is some(own) and own.span == point { own.words } else { "" }
  beside = neighbors(version.edits, at, point).filter(it => @may_cut(it.span, point))
  for words in wordings {
    if words.size <= held.size { return }
    for whole in beside {
      rest = without(whole, point, words, held) else continue
      pieces = [Edit { span: point, words }, Edit { span: whole.span, words: rest }]

      // Spaces move at a paragraph's start, so there the pieces may not give the same text.
      if (point.from == 0 or whole.span.from == 0) and not @keeps_text(copy version, pieces) {
        continue
      }

      @put(edit version.edits, pieces)
      if version.withdrawals.any(it => it.option_id is none and it.span.overlaps(whole.span)) {
        version.withdrawals.push_unique(Withdrawal { span: point, option_id: none })
      }

      return
    }
  }
}

// The edits whose words come just before and just after a point, with only deletions between.
// `own[..at]` are those before it.
fn neighbors(own: [Edit], at: Int, point: Span) -> List<Edit> {
  var found = List<Edit>(), from = point.from, to = point.to
  for one in own[at..] {
    if one.span.from != to { break }
    to = one.span.to
    if one.span == point or one.words.is_empty() { continue }
    found.push(one)
    break
  }

  for one in reverse own[..at] {
    if one.span.to != from { break }
    from = one.span.from
    if one.words.is_empty() { continue }
    found.push(one)
    break
  }

  found
}

// Whether it's a passage that's still open, with no agreed words between it and the point.
fn Insertions.may_cut(self, span: Span, point: Span) -> Bool {
  if span.is_empty() or edits.any_covers(@agreed, span) { return false }
  (first, last) = if point.to <= span.from { (point, span) } else { (span, point) }
  edits.touching(@agreed, Span { from: first.to, to: last.from }).all(it => {
    is_between = first.order() < it.span.order() < last.order() and not it.span.overlaps(span)
    it.words.is_empty() or not is_between
  })
}

// What's left of a replacement once the point beside it has these words, if they're at that edge.
// Its version may already have the `held` part of them there.
fn without(whole: Edit, point: Span, words: Str, held: Str) -> Text? {
  if whole.span.to <= point.from {
    tail = try words.strip_suffix(held)
    if whole.span.from == 0 and whole.words == trim_start(tail) { return "" }
    rest = try whole.words.strip_suffix(tail)
    return if are_apart(rest, tail) and not tail.is_blank() { rest } else { none }
  }

  // An opener carries its space after it.
  is_opener = opening.is_opener(point)
  head = try words.strip_prefix(held)
  bare = if is_opener { unicode.trim(head) } else { head }
  rest = try (if is_opener { trim_start(whole.words) } else { whole.words[..] }).strip_prefix(bare)
  if head.is_blank() or not are_apart(bare, rest) { return none }
  if whole.span.from == 0 { rest.trim_prefix(space_after(head)) } else { rest }
}

fn Insertions.keeps_text(self, take version: Version, pieces: [Edit]) -> Bool {
  @put(edit version.edits, pieces)
  version.apply(@draft, version.edits) == version.text
}

// Each piece takes the place of any edit that has its span.
fn Insertions.put(self, edit own: List<Edit>, pieces: [Edit]) {
  for piece in pieces {
    at = own.partition_point(it => it.span.order() < piece.span.order())
    if own.get(at)?.span == piece.span { _ = own.remove(at) }
    if piece.words != piece.span.text_in(@draft) { own.insert(at, piece) }
  }
}

// A delegation's new edits, with each replacement cut up as it is among its `earlier` ones. So it
// keeps those options even if the insertion's other proposers have gone.
pub fn cut_as_before(draft: Str, agreed: [Edit], earlier: [Edit], changes: [Edit]) -> List<Edit> {
  var cut = List<Edit>(), taken = Set.of(changes.map(it => it.span))
  for new in changes {
    pieces = edits.touching(earlier, new.span).filter(it => {
      is_free = it.span == new.span or (it.span.is_empty() and not taken.has(it.span))
      is_free and not edits.any_covers(agreed, it.span)
    })

    if pieces.any(it => it.span == new.span) and edits.apply(draft, new.span, pieces) == new.words {
      taken.extend(pieces.map(it => it.span))
      cut += pieces
    } else {
      cut.push(new)
    }
  }

  cut.sort_by(it => it.span.order())
  if opening.apply(draft, cut) == opening.apply(draft, changes) { cut } else { changes }
}
