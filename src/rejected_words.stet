// Words that a closing struck out, and insertions that it turned down, can't be proposed again at
// that place. This says whether a version or a rewording puts any back.
import unicode
import ./brackets { Agreement, Bracket, as_edits }
import ./edits { Edit, Span }
import ./opening
import ./words { has_at_edge, has_passage, is_punctuation, space_after, trim_start }

pub type Rejected {
  draft: Str,
  agreements: [Agreement],
  turned_down: [Edit],

  // Each agreement as an edit, and where its words are in the text as agreed so far.
  agreed: List<Edit>,
  places: List<Span>,
}

pub fn Rejected.new(draft: Str, agreements: [Agreement], turned_down: [Edit]) -> Rejected {
  from draft, agreements, turned_down

  agreed = as_edits(agreements)
  Rejected { draft, agreements, turned_down, places: edits.spans_after(agreed), agreed }
}

// What was proposed at each point where a bracket has closed on inserting nothing, along with what
// was `recorded` earlier.
pub fn turned_down_in(all: [Bracket], agreements: [Agreement], recorded: [Edit]) -> List<Edit> {
  emptied = agreements.filter(it => it.span.is_empty() and it.words.is_empty())
  points = Set.of(emptied.map(it => it.span))
  var found = Set.of(recorded)
  for bracket in all {
    if not points.has(bracket.span) { continue }
    for option in bracket.options[1..] {
      found.add(Edit { span: bracket.span, words: option.words })
    }
  }

  found.keys()
}

// An edit that's already agreed, or is among the delegation's `earlier` ones, brings nothing back.
pub fn Rejected.come_back_in(self, changes: [Edit], earlier: [Edit]) -> Bool {
  known = Set.of(earlier + @agreed)
  changes.any(new => not known.has(new) and @are_put_back_by(new))
}

fn Rejected.are_put_back_by(self, new: Edit) -> Bool {
  if not new.span.is_empty() { return @replacement_has_struck_words(new) }
  @insertion_has_struck_words(new)
    or @insertion_slides_onto_struck_words(new)
    or @insertion_was_turned_down(new)
    or @opener_has_words_struck_by_replacement(new)
}

// Whether it has struck words at the edge that touches their place.
fn Rejected.replacement_has_struck_words(self, new: Edit) -> Bool {
  for at, one in @agreed {
    (is_before, is_after) = (one.span.to == new.span.from, one.span.from == new.span.to)
    if not one.is_deletion() or not (is_before or is_after) { continue }
    for wording in [@as_drafted(at), @as_last_read(at)] {
      struck = trim_start(wording)
      is_at_edge = (is_before and trim_start(new.words).starts_with(struck))
        or (is_after and new.words.ends_with(struck))
      if is_at_edge and has_struck(new.words, struck) { return true }
    }
  }

  false
}

// Whether it begins or ends with words that were struck out at its place.
fn Rejected.insertion_has_struck_words(self, new: Edit) -> Bool {
  offset = @offset_in_agreed_text(new.span)
  var drafted = List<Text>(), last_read = List<Text>()
  for at, one in @agreed {
    if not one.is_deletion() or @places[at].from != offset { continue }
    drafted.push(@as_drafted(at))
    last_read.push(@as_last_read(at))
  }

  // Neighbors that were struck out one at a time can't come back together either.
  passages = Set.of(drafted + last_read + [drafted.join(""), last_read.join("")])
  passages.any(struck => has_struck_at_edge(new.words, struck))
}

// An amended passage may begin as the words after it do, or end as those before it do. Putting it
// back is then read as an insertion on the far side of those, so this slides one to the passage.
fn Rejected.insertion_slides_onto_struck_words(self, new: Edit) -> Bool {
  if @agreements.all(it => it.struck_as is none) or edits.any_covers(@agreed, new.span) {
    return false
  }

  text = edits.apply(@draft, Span.whole(@draft), @agreed)
  offset = @offset_in_agreed_text(new.span)
  for at, place in @places {
    struck = @agreements[at].struck_as else continue
    between = text[min(offset, place.from)..max(offset, place.from)]
    slid = if place.from < offset {
      between + (new.words.strip_suffix(between) else continue)
    } else {
      (new.words.strip_prefix(between) else continue) + between
    }

    if has_struck_at_edge(slid, struck) { return true }
  }

  false
}

// Whether the same words were turned down at its place, or across words agreed there since.
fn Rejected.insertion_was_turned_down(self, new: Edit) -> Bool {
  words = unicode.trim(new.words)
  @turned_down.any(it => {
    unicode.trim(it.words) == words
      and (new.span.descends_from(it.span)
        or @offset_in_agreed_text(new.span) == @offset_in_agreed_text(it.span))
  })
}

// This serves agreements that were saved before a paragraph's first words could be bracketed alone.
// Those strike out "Fish." by replacing "Fish. Logs" with "Logs", so putting it back looks like new
// words before agreed ones.
fn Rejected.opener_has_words_struck_by_replacement(self, new: Edit) -> Bool {
  if not opening.is_opener(new.span) { return false }
  @agreed.any(one => {
    if one.span.from > 0 or one.words.is_empty() { return false }
    struck = one.span.text_in(@draft).strip_suffix(one.words) else return false
    not space_after(struck).is_empty() and has_struck_at_edge(new.words, unicode.trim(struck))
  })
}

// The passage that `agreements[at]` struck out, as the draft has it.
fn Rejected.as_drafted(self, at: Int) -> Str { @agreements[at].span.text_in(@draft) }

// The same passage, with what had been agreed inside it when it was struck.
fn Rejected.as_last_read(self, at: Int) -> Str {
  if @agreements[at].struck_as is some(words) { words } else { @as_drafted(at) }
}

// Two points of the draft have the same offset there if all that's between them was struck out.
fn Rejected.offset_in_agreed_text(self, point: Span) -> Int {
  earlier = @agreed.partition_point(it => it.span.order() < point.order())
  point.from + @agreed[..earlier].sum(Edit.growth)
}

// Whether these words have the struck ones. Punctuation only counts if it's by itself.
fn has_struck(words: Str, struck: Str) -> Bool {
  has_passage(words, struck)
    and (not is_punctuation(struck) or unicode.trim(words) == unicode.trim(struck))
}

fn has_struck_at_edge(words: Str, struck: Str) -> Bool {
  has_struck(words, struck) and has_at_edge(words, struck)
}
