// Who supports each of a paragraph's options, and endorsing or withdrawing from one.
part of paragraph

// A delegation supports what it has endorsed, and its own wording unless it has withdrawn that,
// or has missed a closing inside it. `span` is the span of the option's bracket.
pub fn Paragraph.supports(self, delegation: DelegationId, span: Span, option: Option) -> Bool {
  // Silence is never taken for consent.
  claim if result {
    option.endorsers.has(delegation) or option.proposers.has(delegation)
  }

  // Nor is absence. To keep a passage is to accept all that has been agreed inside it.
  claim if result
      and not option.endorsers.has(delegation)
      and @draft.slice(span.from, span.to) == option.words {
    every it in @agreements {
      if span.encloses(it.span) and it.words != it.span.text_in(@draft) {
        it.accepted_by.has(delegation) or any version in @versions {
          version.delegation == delegation and version.edits.has(it.as_edit())
        }
      }
    }
  }

  // Nor is consent ever ignored. A closing that it missed counts only against keeping the passage.
  claim if option.endorsers.has(delegation) { result }
  claim if option.proposers.has(delegation) and not result {
    (any version in @versions {
      version.delegation == delegation and version.withdrawals.size > 0
    })
      or (@draft.slice(span.from, span.to) == option.words and any it in @agreements {
        span.encloses(it.span) and not it.accepted_by.has(delegation)
      })
  }

  @stands_by(delegation, span, option, @agreed_inside(span, option))
}

// The agreements that are part of an option's wording, as they are if it keeps the draft's.
fn Paragraph.agreed_inside(self, span: Span, option: Option) -> List<Agreement> {
  if @draft.slice(span.from, span.to) != option.words { return [] }
  @agreements.filter(it => span.encloses(it.span))
}

// `supports`, for a caller that asks about many delegations, and so finds what's `inside` once.
fn Paragraph.stands_by(
  self,
  delegation: DelegationId,
  span: Span,
  option: Option,
  inside: [Agreement],
) -> Bool {
  if option.endorsers.has(delegation) { return true }
  option.proposers.has(delegation)
    and not @has_withdrawn(delegation, span, option.id)
    and inside.all(it => @has_accepted(delegation, it))
}

fn Paragraph.has_accepted(self, delegation: DelegationId, agreement: Agreement) -> Bool {
  agreement.accepted_by.has(delegation)
    or (@version_of(delegation) is some(version) and version.takes_up(@draft, agreement))
}

fn Paragraph.has_withdrawn(self, delegation: DelegationId, span: Span, option_id: Int) -> Bool {
  version = @version_of(delegation) else return false
  version.withdrawals.any(it => if it.option_id is some(id) {
    id == option_id
  } else {
    it.span.overlaps(span)
  })
}

pub fn Paragraph.supporters(self, span: Span, option: Option) -> List<DelegationId> {
  inside = @agreed_inside(span, option)
  var found =
    (option.proposers + option.endorsers).filter(id => @stands_by(id, span, option, inside))
  found.sort()
  found.dedup()
  found
}

// The brackets are the same, except perhaps in whether this delegation endorses that option.
spec fn differ_only_in(
  earlier: [Bracket],
  later: [Bracket],
  delegation: DelegationId,
  option_id: Int,
) -> Bool {
  earlier.size == later.size and every at, bracket in later {
    bracket.span == earlier[at].span
      and bracket.options.size == earlier[at].options.size
      and every position, option in bracket.options {
        was = earlier[at].options[position]
        (option.id, option.words, option.proposers) == (was.id, was.words, was.proposers)
          and every id: DelegationId {
            option.endorsers.has(id) == was.endorsers.has(id)
              or (id == delegation and option.id == option_id)
          }
      }
  }
}

// A delegation may support several of a bracket's options at once.
pub fn Paragraph.endorse(edit self, delegation: DelegationId, option_id: Int) {
  claim @versions == old @versions
  claim differ_only_in(old @brackets, @brackets, delegation, option_id)
  claim if succeeds {
    any bracket in @brackets {
      any option in bracket.options {
        option.id == option_id and @supports(delegation, bracket.span, option)
      }
    }
  }

  (at, position) = @locate(option_id)
  @brackets[at].options[position].endorsers.push_unique(delegation)
}

// Ends the delegation's support for an option, whether it endorsed it or proposed it.
pub fn Paragraph.withdraw(edit self, delegation: DelegationId, option_id: Int) {
  claim every it in old @versions { it.delegation == delegation or @versions.has(it) }
  claim every it in @versions { it.delegation == delegation or (old @versions).has(it) }
  claim differ_only_in(old @brackets, @brackets, delegation, option_id)
  claim if succeeds {
    any bracket in @brackets {
      any option in bracket.options {
        option.id == option_id and not @supports(delegation, bracket.span, option)
      }
    }
  }

  (at, position) = @locate(option_id)
  @brackets[at].options[position].endorsers.retain(id => id != delegation)

  // This is kept with the version, so that it lasts when others' versions reshape the brackets.
  is_own = @brackets[at].options[position].proposers.has(delegation)
  edit version = @versions.first_where(it => it.delegation == delegation) else {
    if is_own { panic("a proposer has a version") }
    return
  }

  withdrawal = Withdrawal {
    span: @brackets[at].span,
    option_id: if is_own { none } else { option_id },
  }

  version.withdrawals.push_unique(withdrawal)
}

// Whether the delegation has proposed or endorsed anything in a bracket that's still open.
pub fn Paragraph.has_open_position(self, delegation: DelegationId) -> Bool {
  claim every bracket in @brackets {
    every option in bracket.options {
      result or @is_closed(bracket.span) or not @supports(delegation, bracket.span, option)
    }
  }

  @brackets.any(bracket => {
    bracket.options.any(it => it.proposers.has(delegation) or it.endorsers.has(delegation))
      and @is_open(bracket.span)
  })
}
