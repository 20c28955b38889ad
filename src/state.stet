// The stored data, and the rules that every change to it has to pass. rules.stet has a function
// for each rule.
part rules

import server/private_rows { Private }
import server/saved_state { Tx }
import server/store
import ./brackets { Agreement }
import ./conduct
import ./edits { Edit }
import ./measure { DelegationId, DelegationName, Measure, Role, Seat, key_of }
import ./package_conduct
import ./packages { Package }
import ./paragraph { Paragraph }
import ./roll { Entry, Tally }

pub data SeatIndexes { member: store.Index<Text>, chair: store.Index<Text> }

pub SeatIndexes is store.Indexes<(Text, Text), Private<Seat>> {
  fn add_keys(edit self, key: (Text, Text), seat: Private<Seat>) {
    @member.add(key.1)
    if seat.read_for_index(@chair).role is :chair { @chair.add(key.1) }
  }
}

// The packages that are open, by measure.
pub data PackageIndexes { open: store.Index<Text> }

pub PackageIndexes is store.Indexes<(Text, Int), Private<Package>> {
  fn add_keys(edit self, key: (Text, Int), package: Private<Package>) {
    if package.read_for_index(@open).status is :open { @open.add(key.0) }
  }
}

// Each row is owned by its measure's id, and handlers read it through access.stet.
pub type State {
  pub measures: store.Table<Text, Private<Measure>> = store.Table(),

  // By measure and member.
  pub seats: store.Table<(Text, Text), Private<Seat>, store.InMemory, SeatIndexes> = store.Table(),

  // By measure and number, which counts from 1.
  pub paragraphs: store.Table<(Text, Int), Private<Paragraph>> = store.Table(),

  // By measure and number, which counts from 1.
  pub roll: store.Table<(Text, Int), Private<Entry>> = store.Table(),

  // The names that the roll still shows, since a seat or a listing holds only an id. By measure,
  // delegation and the number of entries that the roll had when the name was given up.
  pub former_names: store.Table<(Text, Int, Int), Private<DelegationName>> = store.Table(),

  // By measure and number, which counts from 1.
  pub packages: store.Table<(Text, Int), Private<Package>, store.InMemory, PackageIndexes> =
    store.Table(),

  // The words of each package's options. They can be long, and one rewording may end thousands of
  // packages, so they're kept apart from the rows that it has to save.
  pub offered_words: store.Table<(Text, Int), Private<List<Text>>> = store.Table(),
}

// Adds an entry at the end of a measure's roll.
pub fn State.record(edit self, measure_id: Str, take entry: Entry) {
  @roll.insert((measure_id, @roll.count_under(measure_id) + 1), Private(measure_id, entry))
}

// Renames a delegation of `measure`, which is the one that's stored under `measure_id`.
pub fn State.rename_delegation(
  edit self,
  measure_id: Str,
  measure: Measure,
  id: DelegationId,
  new_name: DelegationName,
) {
  // Every wording, version, endorsement, acceptance and seat is in one of the other tables.
  claim identical(self, State {
    ..old self,
    measures: @measures,
    former_names: @former_names,
    roll: @roll,
  })

  claim @measures.differs_only_at(old @measures, measure_id)
  claim if fails or new_name == measure.delegations[id].name {
    identical(self, old self)
  } else {
    opened(@measures.row(measure_id)) is some(saved) and saved.is_renaming_of(measure, id, new_name)
  }

  var changed = copy measure
  changed.rename(id, new_name)
  if changed == measure { return }
  @measures.put(measure_id, Private(measure_id, changed))

  // A renaming that was saved before the roll recorded them left a former name and no entry. If
  // none has been added since, that name is the one to keep, and no entry has the present one.
  key = (copy measure_id, Int(id), @roll.count_under(measure_id))
  if not @former_names.has(key) {
    @former_names.insert(key, Private(measure_id, measure.delegations[id].name))
  }

  @record(measure_id, :renamed(measure.delegations[id].name, new_name))
}

// The name that a delegation had when an entry of the roll was made, if it has been renamed since.
pub fn State.former_name(
  self,
  measure_id: Str,
  id: DelegationId,
  entry_number: Int,
) -> Private<DelegationName>? {
  since = @former_names.all().under((measure_id, id)).from((measure_id, id, entry_number))
  since.limit(1).values().first()
}

pub State is store.Tables

pub const database = saved_state.Database<State>.new()

pub State is saved_state.Stored {
  keeps_members = true

  fn rules(before: State, after: State, edit tx: Tx) {
    // A new table won't compile until it's listed here.
    State {
      measures: _,
      seats: _,
      paragraphs: _,
      roll,
      former_names: _,
      packages: _,
      offered_words: _,
    } = after

    change = Change(before, after, tx.user_id)
    tx.guard_rule(
      "only its chair changes a measure's delegations and seats",
      change.only_chair_sets_up(),
    )
    tx.guard_rule("a delegation keeps its place in the list", change.keeps_delegations_in_place())
    tx.guard_rule(
      "no two of a measure's delegations have the same name",
      change.gives_unique_names(),
    )

    // This rule is proved too, which takes writing it out here.
    kept_entries = tx.keeps_rule(
      "nobody alters or removes an entry of the roll",
      roll.all_old_rows(before.roll, _ => false),
    )
    proved require kept_entries

    tx.guard_rule(
      "an entry of the roll keeps the name that it was made with",
      change.keeps_former_names(),
    )
    tx.guard_rule("a new entry goes at the end of the roll", change.adds_entries_at_end())
    tx.guard_rule("a package that has ended stays as it is", change.keeps_ended_packages())
    tx.guard_rule(
      "a package keeps its options, and a delegation offers and accepts only for itself",
      change.speaks_for_self_in_packages(),
    )

    tx.guard_rule(
      "a package keeps the words that it was offered with",
      change.keeps_offered_words(),
    )
    tx.guard_rule(
      "the chair adds drafts, and a delegation speaks only for itself",
      change.speaks_for_self_in_paragraphs(),
    )
    tx.guard_rule(
      "a delegation's options give its version, and it has no others",
      change.reproduces_versions(),
    )
    tx.guard_rule(
      "agreements change only when the chair records a consensus",
      change.agrees_by_consensus(),
    )
    tx.guard_rule("a package closes whole", change.closes_packages_whole())
    tx.guard_rule(
      "the roll gains each seat, listing, renaming and closing, and no more",
      change.records_what_it_did(),
    )
    tx.guard_rule(
      "an open package's options are all in open brackets",
      change.leaves_no_package_outdated(),
    )
    tx.guard_rule(
      "a package lapses only if it loses an option, or is taken back",
      change.lapses_packages_for_cause(),
    )
    tx.guard_rule(
      "a member chairs at most 100 measures",
      change.is_within_measures_chaired(),
      message: "You chair too many measures.",
    )

    tx.guard_rule(
      "a measure has at most 2,000 seats",
      change.is_within_seats(),
      message: "This measure has too many seats.",
    )

    tx.guard_rule(
      "a measure has at most 1,000 paragraphs",
      change.is_within_paragraphs(),
      message: "This measure has too many paragraphs.",
    )

    tx.guard_rule(
      "a version makes at most 500 changes, and a paragraph has at most 2,000 brackets",
      change.is_within_changes_and_brackets(),
      message: "That version has too many separate changes.",
    )
  }
}

fn opened<T: Copy + Owned>(row: Private<T>?) -> read T? {
  from row

  stored = try row
  stored.read(private_rows.read_as(stored.owner))
}

fn contents_of<T: Copy + Owned>(row: Private<T>) -> read T {
  from row

  row.read(private_rows.read_as(row.owner)) else panic("a row can be read as its owner")
}
