// A method of `Change` for each of the store's rules, in the order that `State.rules` has them.
part of state

// The rules' names in state.stet repeat these numbers.
const max_measures_chaired = 100
const max_seats = 2_000
const max_paragraphs = 1_000
const max_changes = 500
const max_brackets = 2_000

// A measure's id, and the number of one of its paragraphs or packages.
type RowKey = (Text, Int)

// One change to the tables, which was made for this member. A pass over a table's changes copies
// their rows, and a paragraph can be large, so what several rules need is found once.
type Change {
  before: read State,
  after: read State,
  member_id: Text,
  edited_paragraphs: List<RowKey> = [],
  added_or_removed_paragraphs: List<RowKey> = [],

  // The packages that it marks as agreed.
  agreed_packages: List<(RowKey, Package)> = [],

  // The packages that were open, and have lost an option in one of the edited paragraphs.
  outdated_packages: Set<RowKey> = Set(),
}

fn Change.new(before: State, after: State, member_id: Str) -> Change {
  from before, after

  var change = Change { before, after, member_id }
  _ = after.paragraphs.all_changes(before.paragraphs, (key, was, now) => {
    if was is not none and opened(now) is some(edited) {
      change.edited_paragraphs.push(key)
      change.outdated_packages.extend(packages_outdated_by(before, key, edited))
    } else {
      change.added_or_removed_paragraphs.push(key)
    }

    true
  })

  _ = after.packages.all_changes(before.packages, (key, _, now) => {
    if opened(now) is some(it) and it.status is :agreed { change.agreed_packages.push((key, it)) }
    true
  })

  change
}

// The open packages that lose an option if a paragraph is changed to this.
fn packages_outdated_by(before: State, key: RowKey, edited: Paragraph) -> List<RowKey> {
  (measure_id, number) = key
  open = before.packages.all_with_key(it => it.open, measure_id).to_list()
  if open.is_empty() { return [] }

  open_ids = edited.open_option_ids()
  open
    .filter(((_, row)) => opened(row) is some(it) and it.is_outdated(number, open_ids))
    .map(it => it.0)
}

// Whether `rule` holds of each edited paragraph, as it was and as it is. This copies neither.
fn Change.all_edits(self, rule: fn(RowKey, Paragraph, Paragraph) -> Bool) -> Bool {
  @edited_paragraphs.all(key => {
    holds = @before.paragraphs.read(key, was => {
      @after.paragraphs.read(key, now => rule(key, contents_of(was), contents_of(now))) == true
    })

    holds == true
  })
}

// The member's role, before the change.
fn Change.role_at(self, measure_id: Str) -> Role? {
  opened(@before.seats.get((measure_id, @member_id)))?.role
}

// A measure's participants, before the change.
fn Change.participants_in(self, measure_id: Str) -> List<DelegationId>? {
  opened(@before.measures.get(measure_id)).map(it => it.participants())
}

// The options that agreed packages close on in a paragraph.
fn Change.packaged_options_in(self, paragraph: RowKey) -> List<Int> {
  (measure_id, number) = paragraph
  @agreed_packages.flat_map(((key, package)) => {
    if key.0 == measure_id { package.option_ids_in(number) } else { [] }
  })
}

fn Change.only_chair_sets_up(self) -> Bool {
  @after.measures.all_changes(@before.measures, (id, _, _) => @may_set_up(id))
    and @after.seats.all_changes(@before.seats, ((id, _), _, _) => @may_set_up(id))
}

fn Change.may_set_up(self, measure_id: Str) -> Bool {
  not @before.measures.has(measure_id) or @role_at(measure_id) == :chair
}

fn Change.keeps_delegations_in_place(self) -> Bool {
  @after.measures.all_changes(
    @before.measures,
    (_, was, now) => keeps_places(opened(was), opened(now)),
  )
}

// Paragraphs and seats know a delegation by its position, so another can never take that. A change
// that renames one does nothing else to the list, or it could be moving them.
fn keeps_places(before: Measure?, after: Measure?) -> Bool {
  was = before else return true
  now = after else return false
  if now.delegations.size < was.delegations.size { return false }
  id = renamed(was, now).first() else return true

  var expected = copy was.delegations
  expected[id].name = now.delegations[id].name
  now.delegations == expected
}

// The delegations that no longer have the name that they had.
fn renamed(before: Measure, after: Measure) -> List<DelegationId> {
  var ids = List<DelegationId>()
  for id, delegation in before.delegations {
    if after.delegations.get(id)?.name != delegation.name { ids.push(id) }
  }

  ids
}

fn Change.gives_unique_names(self) -> Bool {
  @after.measures.all_changes(
    @before.measures,
    (_, was, now) => are_new_names_unique(opened(was), opened(now)),
  )
}

// A list that was saved while the spaces between words still told names apart may have one name in
// two spacings, so only the names that are new are tested.
fn are_new_names_unique(before: Measure?, after: Measure?) -> Bool {
  now = after else return true
  keys = now.delegations.map(it => key_of(it.name))
  for id, delegation in now.delegations {
    is_given = before?.delegations.get(id)?.name != delegation.name
    if is_given and keys.count(it => it == keys[id]) > 1 { return false }
  }

  true
}

// No former name is altered, a new one is the name that was in use at the end of the roll, and no
// renaming lacks one.
fn Change.keeps_former_names(self) -> Bool {
  are_kept = @after.former_names.all_old_rows(@before.former_names, _ => false)
  are_true = @after.former_names.all_changes(
    @before.former_names,
    ((id, delegation, end), _, now) => {
      end == @before.roll.count_under(id)
        and opened(now) == opened(@before.measures.get(id))?.delegations.get(delegation)?.name
    },
  )

  are_kept and are_true and @after.measures.all_changes(@before.measures, (id, was, now) => {
    (some(earlier), some(later)) = (opened(was), opened(now)) else return true
    renamed(earlier, later)
      .all(it => @after.former_names.has((id, it, @before.roll.count_under(id))))
  })
}

fn Change.adds_entries_at_end(self) -> Bool {
  @after.roll.all_changes(@before.roll, ((id, number), _, _) => {
    @before.roll.count_under(id) < number <= @after.roll.count_under(id)
  })
}

fn Change.keeps_ended_packages(self) -> Bool {
  @after.packages.all_old_rows(@before.packages, was => opened(was)?.status == :open)
}

fn Change.speaks_for_self_in_packages(self) -> Bool {
  @after.packages.all_changes(@before.packages, ((id, _), was, now) => {
    (some(actor), some(later)) = (@role_at(id), opened(now)) else return false
    package_conduct.speaks_only_for_self(actor, opened(was), later)
  })
}

fn Change.keeps_offered_words(self) -> Bool {
  @after.offered_words.all_old_rows(@before.offered_words, _ => false)
    and @after.packages.all_changes(@before.packages, (key, _, _) => @after.offered_words.has(key))
}

// No paragraph is removed, and a new one is the chair's and has only its draft.
fn Change.speaks_for_self_in_paragraphs(self) -> Bool {
  are_drafts = @added_or_removed_paragraphs.all(key => {
    @role_at(key.0) == :chair
      and opened(@after.paragraphs.get(key)) is some(new)
      and new == Paragraph(new.draft)
  })

  are_drafts and @all_edits(((id, _), was, now) => {
    @role_at(id) is some(actor) and conduct.speaks_only_for_self(actor, was, now)
  })
}

fn Change.reproduces_versions(self) -> Bool {
  @all_edits((_, was, now) => conduct.reproduces_versions(was, now))
}

fn Change.agrees_by_consensus(self) -> Bool {
  @agreed_packages.all(((key, _)) => @may_agree_package(key))
    and @all_edits((key, was, now) => @may_have_agreements(key, was, now.agreements))
}

fn Change.may_agree_package(self, key: RowKey) -> Bool {
  @role_at(key.0) == :chair
    and @participants_in(key.0) is some(participants)
    and opened(@before.packages.get(key)) is some(was)
    and package_conduct.is_by_consensus(was, participants)
}

// They're what an agreed package gives, or else they're unchanged, or the chair closed one bracket.
fn Change.may_have_agreements(self, key: RowKey, was: Paragraph, agreements: [Agreement]) -> Bool {
  packaged = @packaged_options_in(key)
  if packaged.is_empty() and agreements == was.agreements[..] { return true }

  participants = @participants_in(key.0) else return false
  if packaged.is_empty() {
    @role_at(key.0) == :chair and conduct.is_by_consensus(was, agreements, participants)
  } else {
    conduct.is_by_package(was, agreements, packaged, participants)
  }
}

// Each of its paragraphs is edited, and so `agrees_by_consensus` has looked at what closed there.
fn Change.closes_packages_whole(self) -> Bool {
  @agreed_packages.all((((id, _), package)) => {
    package.paragraphs().all(number => @edited_paragraphs.has((id, number)))
  })
}

// Each new entry is ticked off against something that the change did.
fn Change.records_what_it_did(self) -> Bool {
  var tally = Tally()
  _ = @after.roll.all_changes(@before.roll, ((id, _), _, now) => {
    if opened(now) is some(entry) { tally.add(id, entry) }
    true
  })

  @tick_off_set_up(edit tally)
  for ((id, number), package) in @agreed_packages { tally.tick_off_package(id, number, package) }
  @tick_off_single_closings(edit tally)
  tally.adds_up()
}

// Nobody gives the chair its seat, which comes with the measure.
fn Change.tick_off_set_up(self, edit tally: Tally) {
  _ = @after.measures.all_changes(@before.measures, (id, was, now) => {
    if opened(now) is some(later) { tally.tick_off_delegations(id, opened(was), later) }
    true
  })

  _ = @after.seats.all_changes(@before.seats, ((id, _), was, now) => {
    is_opening = not @before.measures.has(id) and opened(now)?.role == :chair
    if not is_opening { tally.tick_off_seat(id, opened(was), opened(now)) }
    true
  })
}

fn Change.tick_off_single_closings(self, edit tally: Tally) {
  _ = @all_edits((key, was, now) => {
    if @packaged_options_in(key).is_empty() and now.agreements != was.agreements {
      (id, number) = key
      accepted = conduct.accepted_options(was, now.agreements)
      tally.tick_off(id, it => accepted.any(option_id => it == :closed(number, option_id)))
    }

    true
  })
}

fn Change.leaves_no_package_outdated(self) -> Bool {
  @outdated_packages.all(key => opened(@after.packages.get(key))?.status != :open)
    and @after.packages.all_changes(@before.packages, ((id, _), was, now) => {
      was is not none or (opened(now) is some(new) and has_open_options(@after, id, new))
    })
}

fn has_open_options(state: State, measure_id: Str, package: Package) -> Bool {
  package.paragraphs().all(number => {
    opened(state.paragraphs.get((measure_id, number))) is some(it)
      and not package.is_outdated(number, it.open_option_ids())
  })
}

fn Change.lapses_packages_for_cause(self) -> Bool {
  @after.packages.all_changes(@before.packages, (key, _, now) => {
    later = opened(now) else return true
    later.status is not :lapsed
      or @outdated_packages.has(key)
      or (@role_at(key.0) is some(actor) and package_conduct.is_offerer(actor, later))
  })
}

fn Change.is_within_measures_chaired(self) -> Bool {
  @after.seats.count_by(it => it.chair, @member_id) <= max_measures_chaired
}

fn Change.is_within_seats(self) -> Bool {
  @after.seats.all_changes(
    @before.seats,
    ((id, _), _, _) => @after.seats.count_under(id) <= max_seats,
  )
}

fn Change.is_within_paragraphs(self) -> Bool {
  changed = @edited_paragraphs + @added_or_removed_paragraphs
  changed.all(((id, _)) => @after.paragraphs.count_under(id) <= max_paragraphs)
}

// Every write to a paragraph works through all of its edits and brackets while other writes wait,
// so these are limited. Only a new version is ever refused. Its edits repeat the agreements.
fn Change.is_within_changes_and_brackets(self) -> Bool {
  @all_edits((_, was, now) => now.versions.all(version => {
    was.version_of(version.delegation)?.text == version.text
      or (count_changes(version.edits) <= max_changes + now.agreements.size
        and now.brackets.size <= max(max_brackets, was.brackets.size))
  }))
}

// An insertion at the edge of another change counts as part of it, as it does until it's pooled.
fn count_changes(own: [Edit]) -> Int {
  own.count(one => {
    not one.span.is_empty() or edits.touching(own, one.span).all(it => it.span.is_empty())
  })
}
