// When a paragraph's brackets can close, singly or together, and the words that they close on.
part of paragraph

spec fn Paragraph.is_unanimous(
  self,
  span: Span,
  option: Option,
  participants: [DelegationId],
) -> Bool {
  participants.size > 0 and every id in participants { @supports(id, span, option) }
}

spec fn Paragraph.is_ready(self, at: Int, position: Int, participants: [DelegationId]) -> Bool {
  0 <= at < @brackets.size
    and 0 <= position < @brackets[at].options.size
    and @is_unanimous(@brackets[at].span, @brackets[at].options[position], participants)
    and not @is_closed(@brackets[at].span)
    and (position > 0
      or every inner in brackets.nested_in(@brackets, at) { @is_closed(inner.span) })
}

// Why `brackets[at]` can't close on the option at `position`, or none if it's ready to.
pub fn Paragraph.obstacle(self, at: Int, position: Int, participants: [DelegationId]) -> Refusal? {
  claim (result == :no_consensus)
    == not @is_unanimous(@brackets[at].span, @brackets[at].options[position], participants)
  claim (result is none) == @is_ready(at, position, participants)

  (span, option) = (@brackets[at].span, @brackets[at].options[position])
  inside = @agreed_inside(span, option)
  if participants.is_empty() or not participants.all(id => @stands_by(id, span, option, inside)) {
    return :no_consensus
  }

  if not @is_open(span) { return :already_closed }

  // Keeping a passage has no definite wording until the brackets inside it have closed.
  if position == 0 and brackets.nested_in(@brackets, at).any(it => @is_open(it.span)) {
    return :open_inside
  }

  none
}

// Whether these are an option's words. Those of the first are the draft's, with what was agreed
// inside it. If that struck out the paragraph's first words, the space after them may go too.
spec fn Paragraph.is_wording_of(self, words: Str, at: Int, position: Int) -> Bool {
  if not (0 <= at < @brackets.size and 0 <= position < @brackets[at].options.size) { return false }
  if position > 0 {
    return is_padded(words, @brackets[at].options[position].words)
  }

  span = @brackets[at].span
  inner = @agreements.filter(it => span.encloses(it.span)).map(Agreement.as_edit)
  kept = edits.spliced(@draft, span.from, span.to, inner)
  words.bytes == kept
    or ((any whole: Text { whole.bytes == kept and words == trim_start(whole) })
      and any one in inner { one.span.from == 0 and one.words == "" })
}

// The words that closing on this option would put in the measure.
pub fn Paragraph.closing_words(self, at: Int, position: Int) -> Text {
  claim if 0 <= position < @brackets[at].options.size { @is_wording_of(result, at, position) }

  bracket = @brackets[at]
  if position > 0 {
    return @part_from_neighbors(bracket.span, bracket.options[position].words)
  }

  inner = as_edits(@agreements.filter(it => bracket.span.encloses(it.span)))
  kept = edits.apply(@draft, bracket.span, inner)
  if opening.drops_space(@draft, inner) { trim_start(kept) } else { kept }
}

// An option is spaced for its proposers' versions, where other words may be beside it than those
// in the text as agreed so far.
fn Paragraph.part_from_neighbors(self, span: Span, words: Str) -> Text {
  outside = as_edits(@agreements.filter(it => not span.covers(it.span)))
  (before, after) = edits.around(@draft, span, outside)
  parted(before, words, after)
}

// The earlier agreements all stay, except for those inside the new one, and there are no others.
spec fn adds_only(new: Agreement, earlier: [Agreement], later: [Agreement]) -> Bool {
  (every it in earlier { later.has(it) == not new.span.encloses(it.span) })
    and every it in later { it == new or earlier.has(it) }
}

spec fn Paragraph.has_option(self, id: Int) -> Bool {
  any bracket in @brackets {
    any option in bracket.options { option.id == id }
  }
}

pub fn Paragraph.close(edit self, option_id: Int, participants: [DelegationId]) {
  claim if fails { identical(self, old self) }
  claim keeps_all(old @versions, @versions)
  claim if succeeds {
    any at, bracket in old @brackets {
      any position, option in bracket.options {
        option.id == option_id
          and (old self).is_ready(at, position, participants)
          and any new in @agreements {
            new.span == bracket.span
              and new.accepted_by == participants
              and (old self).is_wording_of(new.words, at, position)
              and adds_only(new, old @agreements, @agreements)
          }
      }
    }
  }

  // It's refused only if there's no such option, or it isn't ready.
  claim if fails and (old self).has_option(option_id) {
    any at, bracket in @brackets {
      any position, option in bracket.options {
        option.id == option_id and not @is_ready(at, position, participants)
      }
    }
  }

  claim if succeeds {
    every i in 1..@agreements.size {
      @agreements[i - 1].span.order() <= @agreements[i].span.order()
    }
  }

  (at, position) = @locate(option_id)
  if @obstacle(at, position, participants) is some(refusal) { fail refusal }

  (span, words) = (@brackets[at].span, @closing_words(at, position))
  struck_as = @struck_as(at, words)
  put_agreement(edit @agreements, Agreement { span, words, accepted_by: participants, struck_as })
  @recombine()
}

// `Agreement.struck_as`, for closing `brackets[at]` on these words.
fn Paragraph.struck_as(self, at: Int, words: Str) -> Text? {
  is_amended = @agreements.any(it => @brackets[at].span.encloses(it.span))
  if words.is_empty() and is_amended { @closing_words(at, 0) } else { none }
}

// Whether the bracket at this span has one of these options.
spec fn is_chosen(all: [Bracket], option_ids: [Int], span: Span) -> Bool {
  any bracket in all {
    bracket.span == span and any option in bracket.options { option_ids.has(option.id) }
  }
}

// Closes each option's bracket on it, for a package that all of the participants have accepted.
pub fn Paragraph.close_together(edit self, option_ids: [Int], participants: [DelegationId]) {
  claim if fails { identical(self, old self) }
  claim keeps_all(old @versions, @versions)

  // Only the brackets of these options close, and what was agreed outside them stays.
  claim every it in @agreements {
    (old @agreements).has(it)
      or (it.accepted_by == participants and is_chosen(old @brackets, option_ids, it.span))
  }

  claim every it in old @agreements {
    @agreements.has(it) or any bracket in old @brackets {
      is_chosen(old @brackets, option_ids, bracket.span) and bracket.span.covers(it.span)
    }
  }

  places = @locate_together(option_ids).sorted()

  // The new words go in first, so that neighbors are spaced for each other and not for the draft.
  for (at, position) in places {
    if position == 0 { continue }
    (span, words) = (@brackets[at].span, @brackets[at].options[position].words)
    struck_as = @struck_as(at, words)
    put_agreement(edit @agreements, Agreement { span, words, accepted_by: participants, struck_as })
  }

  // Going backwards settles what's inside a passage before the passage.
  for (at, position) in reverse places {
    (span, words) = (@brackets[at].span, @closing_words(at, position))
    struck_as = @agreement_at(span)?.struck_as
    put_agreement(edit @agreements, Agreement { span, words, accepted_by: participants, struck_as })
    @turned_down = @all_turned_down()
  }

  @recombine()
}

// It replaces the agreements in its span.
fn put_agreement(edit agreements: List<Agreement>, take new: Agreement) {
  agreements.retain(it => not new.span.covers(it.span))
  agreements.push(new)
  agreements.sort_by(it => it.span.order())
}

// Locates options that can be agreed together, whoever accepts them.
pub fn Paragraph.locate_together(self, option_ids: [Int]) -> List<(Size, Size)> {
  claim if succeeds {
    every (at, position) in result {
      at < @brackets.size
        and position < @brackets[at].options.size
        and option_ids.has(@brackets[at].options[position].id)
    }
  }

  if not option_ids.all(id => @brackets.any(it => it.options.any(option => option.id == id))) {
    fail Refusal.no_such_option
  }

  places = option_ids.map(id => @locate(id))
  var kept = List<Span>(), replaced = List<Span>()
  for (at, position) in places {
    if position == 0 { kept.push(@brackets[at].span) } else { replaced.push(@brackets[at].span) }
  }

  chosen = Set.of(kept + replaced)
  if chosen.size < places.size or chosen.any(span => replaced.any(it => it.encloses(span))) {
    fail Refusal.clashing_options
  }

  for bracket in @brackets {
    span = bracket.span
    is_settled = chosen.has(span) or replaced.any(it => it.encloses(span))
    if kept.any(it => it.encloses(span)) and not is_settled and @is_open(span) {
      fail Refusal.open_inside
    }
  }

  places
}
