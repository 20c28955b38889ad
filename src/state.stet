// The stored data, and the rules that every change to it has to pass.
import server/private_rows { Private }
import server/saved_state { Tx }
import server/store
import ./conduct
import ./edits { Edit }
import ./measure { DelegationId, DelegationName, Measure, Role, Seat, key_of }
import ./package_conduct
import ./packages { Package }
import ./paragraph { Paragraph }
import ./roll { Entry, Tally }

pub data SeatIndexes { member: store.Index<Text>, chair: store.Index<Text> }

pub SeatIndexes is store.Indexes<(Text, Text), Private<Seat>> {
  fn add_keys(edit self, key: (Text, Text), seat: Private<Seat>) {
    @member.add(key.1)
    if seat.read_for_index(@chair).role is :chair { @chair.add(key.1) }
  }
}

// The packages that are open, by measure.
pub data PackageIndexes { open: store.Index<Text> }

pub PackageIndexes is store.Indexes<(Text, Int), Private<Package>> {
  fn add_keys(edit self, key: (Text, Int), package: Private<Package>) {
    if package.read_for_index(@open).status is :open { @open.add(key.0) }
  }
}

// Each row is owned by its measure's id, and handlers read it through access.stet.
pub type State {
  pub measures: store.Table<Text, Private<Measure>> = store.Table(),

  // By measure and member.
  pub seats: store.Table<(Text, Text), Private<Seat>, store.InMemory, SeatIndexes> = store.Table(),

  // By measure and number, which counts from 1.
  pub paragraphs: store.Table<(Text, Int), Private<Paragraph>> = store.Table(),

  // By measure and number, which counts from 1.
  pub roll: store.Table<(Text, Int), Private<Entry>> = store.Table(),

  // The names that the roll still shows, since a seat or a listing holds only an id. By measure,
  // delegation and the number of entries that the roll had when the name was given up.
  pub former_names: store.Table<(Text, Int, Int), Private<DelegationName>> = store.Table(),

  // By measure and number, which counts from 1.
  pub packages: store.Table<(Text, Int), Private<Package>, store.InMemory, PackageIndexes> =
    store.Table(),

  // The words of each package's options. They can be long, and one rewording may end thousands of
  // packages, so they're kept apart from the rows that it has to save.
  pub offered_words: store.Table<(Text, Int), Private<List<Text>>> = store.Table(),
}

// Adds an entry at the end of a measure's roll.
pub fn State.record(edit self, measure_id: Str, take entry: Entry) {
  @roll.insert((measure_id, @roll.count_under(measure_id) + 1), Private(measure_id, entry))
}

// Renames a delegation of `measure`, which is the one that's stored under `measure_id`.
pub fn State.rename_delegation(
  edit self,
  measure_id: Str,
  measure: Measure,
  id: DelegationId,
  new_name: DelegationName,
) {
  // Every wording, version, endorsement, acceptance and seat is in one of the other tables.
  claim identical(self, State {
    ..old self,
    measures: @measures,
    former_names: @former_names,
    roll: @roll,
  })

  claim @measures.differs_only_at(old @measures, measure_id)
  claim if fails or new_name == measure.delegations[id].name {
    identical(self, old self)
  } else {
    opened(@measures.row(measure_id)) is some(saved) and saved.is_renaming_of(measure, id, new_name)
  }

  var changed = copy measure
  changed.rename(id, new_name)
  if changed == measure { return }
  @measures.put(measure_id, Private(measure_id, changed))

  // An older build may have renamed it since the last entry, and then none has the name that it's
  // giving up.
  key = (copy measure_id, Int(id), @roll.count_under(measure_id))
  if not @former_names.has(key) {
    @former_names.insert(key, Private(measure_id, measure.delegations[id].name))
  }

  @record(measure_id, :renamed(measure.delegations[id].name, new_name))
}

// The name that a delegation had when an entry of the roll was made, if it has been renamed since.
pub fn State.former_name(
  self,
  measure_id: Str,
  id: DelegationId,
  entry_number: Int,
) -> Private<DelegationName>? {
  since = @former_names.all().under((measure_id, id)).from((measure_id, id, entry_number))
  since.limit(1).values().first()
}

pub State is store.Tables

pub const database = saved_state.Database<State>.new()

pub State is saved_state.Stored {
  keeps_members = true

  fn rules(before: State, after: State, edit tx: Tx) {
    // A new table won't compile until it's listed here.
    State { measures, seats, paragraphs, roll, former_names, packages, offered_words } = after

    by_chair = measures.all_changes(
      before.measures,
      (id, _, _) => may_set_up(before, id, tx.user_id),
    ) and seats.all_changes(before.seats, ((id, _), _, _) => may_set_up(before, id, tx.user_id))
    tx.guard_rule("only its chair changes a measure's delegations and seats", by_chair)

    tx.guard_rule(
      "a delegation keeps its place in the list",
      measures.all_changes(
        before.measures,
        (_, was, now) => keeps_delegations(opened(was), opened(now)),
      ),
    )

    tx.guard_rule(
      "no two of a measure's delegations have the same name",
      measures.all_changes(
        before.measures,
        (_, was, now) => gives_unique_names(opened(was), opened(now)),
      ),
    )

    kept_entries = tx.keeps_rule(
      "nobody alters or removes an entry of the roll",
      roll.all_old_rows(before.roll, _ => false),
    )
    proved require kept_entries

    tx.guard_rule(
      "an entry of the roll keeps the name that it was made with",
      former_names.all_old_rows(before.former_names, _ => false)
        and keeps_former_names(before, after),
    )

    var tally = Tally()
    at_end = roll.all_changes(before.roll, ((id, number), _, now) => {
      if opened(now) is some(entry) { tally.add(id, entry) }
      before.roll.count_under(id) < number <= roll.count_under(id)
    })

    tx.guard_rule("a new entry goes at the end of the roll", at_end)
    tick_off_set_up(edit tally, before, after)

    tx.guard_rule(
      "a package that has ended stays as it is",
      packages.all_old_rows(before.packages, was => opened(was)?.status == :open),
    )

    tx.guard_rule(
      "a package keeps its options, and a delegation offers and accepts only for itself",
      packages.all_changes(before.packages, ((id, _), was, now) => {
        (some(actor), some(later)) =
          (role_of(before, id, tx.user_id), opened(now)) else return false
        package_conduct.speaks_only_for_self(actor, opened(was), later)
      }),
    )

    tx.guard_rule(
      "a package keeps the words that it was offered with",
      offered_words.all_old_rows(before.offered_words, _ => false)
        and packages.all_changes(before.packages, (key, _, _) => offered_words.has(key)),
    )

    // The options that packages close on, by paragraph. The pass below takes out each that it sees.
    var closing = Map<(Text, Int), List<Int>>(), by_consensus = true
    _ = packages.all_changes(before.packages, ((id, number), was, now) => {
      later = opened(now) else return true
      if later.status is not :agreed { return true }
      role = role_of(before, id, tx.user_id)
      by_consensus =
        by_consensus and may_agree_package(role, opened(before.measures.get(id)), opened(was))
      tally.tick_off_package(id, number, later)
      for it in later.choices {
        closing.get_or_insert((id, it.paragraph), []).push(it.option_id)
      }

      true
    })

    // Each pass over a change copies its rows, and a paragraph can be large, so these share one.
    var for_self = true, is_exact = true, within_quota = true, has_room = true
    var outdated = Set<(Text, Int)>()
    _ = paragraphs.all_changes(before.paragraphs, ((id, number), was, now) => {
      role = role_of(before, id, tx.user_id)
      for_self = for_self and may_change(role, opened(was), opened(now))
      has_room = has_room and paragraphs.count_under(id) <= 1_000

      (some(earlier), some(later)) = (opened(was), opened(now)) else return true
      is_exact = is_exact and conduct.reproduces_versions(earlier, later)
      within_quota = within_quota and is_within_quota(earlier, later)
      outdated.extend(outdated_packages(before, id, number, later))

      measure = before.measures.get(id)
      if closing.swap_remove((id, number)) is some(option_ids) {
        by_consensus = by_consensus
          and opened(measure) is some(known)
          and conduct.is_by_package(earlier, later.agreements, option_ids, known.participants())
      } else if later.agreements != earlier.agreements {
        by_consensus = by_consensus and may_agree(role, opened(measure), earlier, later)
        accepted = conduct.accepted_options(earlier, later.agreements)
        tally.tick_off(id, it => accepted.any(option_id => it == :closed(number, option_id)))
      }

      true
    })

    tx.guard_rule("the chair adds drafts, and a delegation speaks only for itself", for_self)
    tx.guard_rule("a delegation's options give its version, and it has no others", is_exact)
    tx.guard_rule("agreements change only when the chair records a consensus", by_consensus)
    tx.guard_rule("a package closes whole", closing.is_empty())
    tx.guard_rule(
      "the roll gains each seat, listing, renaming and closing, and no more",
      tally.adds_up(),
    )

    tx.guard_rule(
      "an open package's options are all in open brackets",
      outdated.all(key => opened(packages.get(key))?.status != :open)
        and packages.all_changes(before.packages, ((id, _), was, now) => {
          was is not none or (opened(now) is some(new) and has_open_options(after, id, new))
        }),
    )

    tx.guard_rule(
      "a package lapses only if it loses an option, or is taken back",
      packages.all_changes(before.packages, (key, _, now) => {
        later = opened(now) else return true
        later.status is not :lapsed
          or outdated.has(key)
          or (role_of(before, key.0, tx.user_id) is some(actor)
            and package_conduct.is_offerer(actor, later))
      }),
    )

    tx.guard_rule(
      "a member chairs at most 100 measures",
      seats.count_by(it => it.chair, tx.user_id) <= 100,
      message: "You chair too many measures.",
    )

    tx.guard_rule(
      "a measure has at most 2,000 seats",
      seats.all_changes(before.seats, ((id, _), _, _) => seats.count_under(id) <= 2_000),
      message: "This measure has too many seats.",
    )

    tx.guard_rule(
      "a measure has at most 1,000 paragraphs",
      has_room,
      message: "This measure has too many paragraphs.",
    )

    tx.guard_rule(
      "a version makes at most 500 changes, and a paragraph has at most 2,000 brackets",
      within_quota,
      message: "That version has too many separate changes.",
    )
  }
}

fn may_set_up(before: State, measure_id: Str, member_id: Str) -> Bool {
  not before.measures.has(measure_id) or role_of(before, measure_id, member_id) == :chair
}

// Nobody gives the chair its seat, which comes with the measure.
fn tick_off_set_up(edit tally: Tally, before: State, after: State) {
  _ = after.measures.all_changes(before.measures, (id, was, now) => {
    if opened(now) is some(later) { tally.tick_off_delegations(id, opened(was), later) }
    true
  })

  _ = after.seats.all_changes(before.seats, ((id, _), was, now) => {
    is_opening = not before.measures.has(id) and opened(now)?.role == :chair
    if not is_opening { tally.tick_off_seat(id, opened(was), opened(now)) }
    true
  })
}

fn role_of(state: State, measure_id: Str, member_id: Str) -> Role? {
  opened(state.seats.get((measure_id, member_id)))?.role
}

fn may_change(role: Role?, before: Paragraph?, after: Paragraph?) -> Bool {
  (some(actor), some(now)) = (role, after) else return false
  was = before else return actor == :chair and now == Paragraph(now.draft)
  conduct.speaks_only_for_self(actor, was, now)
}

fn may_agree(role: Role?, measure: Measure?, before: Paragraph, after: Paragraph) -> Bool {
  role == :chair
    and measure is some(known)
    and conduct.is_by_consensus(before, after.agreements, known.participants())
}

fn may_agree_package(role: Role?, measure: Measure?, before: Package?) -> Bool {
  (some(known), some(was)) = (measure, before) else return false
  role == :chair and package_conduct.is_by_consensus(was, known.participants())
}

// The keys of the open packages that lose an option if a paragraph is changed to this.
fn outdated_packages(
  before: State,
  measure_id: Str,
  number: Int,
  changed: Paragraph,
) -> List<(Text, Int)> {
  open = before.packages.all_with_key(it => it.open, measure_id).to_list()
  if open.is_empty() { return [] }

  open_ids = changed.open_option_ids()
  open
    .filter(((_, row)) => opened(row) is some(it) and it.is_outdated(number, open_ids))
    .map(it => it.0)
}

fn has_open_options(state: State, measure_id: Str, package: Package) -> Bool {
  package.paragraphs().all(number => {
    opened(state.paragraphs.get((measure_id, number))) is some(it)
      and not package.is_outdated(number, it.open_option_ids())
  })
}

// Paragraphs and seats know a delegation by its position, so another can never take that. A change
// that renames one does nothing else to the list, or it could be moving them.
fn keeps_delegations(before: Measure?, after: Measure?) -> Bool {
  was = before else return true
  now = after else return false
  if now.delegations.size < was.delegations.size { return false }
  id = renamed(was, now).first() else return true

  var expected = copy was.delegations
  expected[id].name = now.delegations[id].name
  now.delegations == expected
}

// The delegations that no longer have the name that they had.
fn renamed(before: Measure, after: Measure) -> List<DelegationId> {
  var ids = List<DelegationId>()
  for id, delegation in before.delegations {
    if after.delegations.get(id)?.name != delegation.name { ids.push(id) }
  }

  ids
}

// A new former name is the one that was in use at the end of the roll, and no renaming lacks one.
fn keeps_former_names(before: State, after: State) -> Bool {
  are_true = after.former_names.all_changes(
    before.former_names,
    ((id, delegation, end), _, now) => {
      end == before.roll.count_under(id)
        and opened(now) == opened(before.measures.get(id))?.delegations.get(delegation)?.name
    },
  )

  are_true and after.measures.all_changes(before.measures, (id, was, now) => {
    (some(earlier), some(later)) = (opened(was), opened(now)) else return true
    renamed(earlier, later).all(it => after.former_names.has((id, it, before.roll.count_under(id))))
  })
}

// An older build could list one name in two spacings, so only the names that are new are tested.
fn gives_unique_names(before: Measure?, after: Measure?) -> Bool {
  now = after else return true
  keys = now.delegations.map(it => key_of(it.name))
  for id, delegation in now.delegations {
    is_given = before?.delegations.get(id)?.name != delegation.name
    if is_given and keys.count(it => it == keys[id]) > 1 { return false }
  }

  true
}

// Every write to a paragraph works through all of its edits and brackets while other writes wait,
// so these are limited. Only a new version is ever refused. Its edits repeat the agreements.
fn is_within_quota(before: Paragraph, after: Paragraph) -> Bool {
  after.versions.all(version => {
    before.version_of(version.delegation)?.text == version.text
      or (count_changes(version.edits) <= 500 + after.agreements.size
        and after.brackets.size <= max(2_000, before.brackets.size))
  })
}

// An insertion at the edge of another change counts as part of it, as it does until it's pooled.
fn count_changes(own: [Edit]) -> Int {
  own.count(one => {
    not one.span.is_empty() or edits.touching(own, one.span).all(it => it.span.is_empty())
  })
}

fn opened<T: Copy + Owned>(row: Private<T>?) -> read T? {
  from row

  stored = try row
  stored.read(private_rows.read_as(stored.owner))
}
