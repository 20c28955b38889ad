// These tests break each rule in `State.rules` on purpose, since the routes never do.
import ./measure { DelegationId }
import ./packages { Choice }
import ./paragraph { forged }

fn seat(edit state: State, measure_id: Str, member: Str, role: Role) {
  given = Seat { member_name: member, role }
  state.seats.put((measure_id, member), Private(measure_id, given))
  if role is not :chair { state.record(measure_id, :seated(given)) }
}

fn open_measure(edit state: State, id: Str) {
  var opened = Measure { title: "Bigeye tuna" }
  for name in ["Chile", "Japan"] { _ = opened.find_or_add_delegation(name) }
  state.measures.put(id, Private(id, opened))
  for delegation in 0..2 { state.record(id, :listed(delegation, true)) }
  seat(edit state, id, "chair", :chair)
}

// Returns whether the rules let `member` make this edit to a State that has the measure "m".
fn is_allowed(member: Str, make_edit: fn(edit State)) -> Bool {
  is_allowed_after(_ => {}, member, make_edit)
}

fn is_allowed_after(prepare: fn(edit Paragraph), member: Str, make_edit: fn(edit State)) -> Bool {
  broken_rule(prepare, member, make_edit) is none
}

// The first rule that the edit breaks.
fn broken_rule(prepare: fn(edit Paragraph), member: Str, make_edit: fn(edit State)) -> Text? {
  var before = State {}
  open_measure(edit before, "m")
  seat(edit before, "m", "carla", :delegate(0))
  seat(edit before, "m", "olga", :observer)
  before.paragraphs.put(("m", 1), Private("m", Paragraph("Vessels shall report.")))
  edit_paragraph(edit before, it => it.submit(1, "Vessels should report."))
  edit_paragraph(edit before, prepare)
  first_broken(before, member, make_edit)
}

fn first_broken(before: State, member: Str, make_edit: fn(edit State)) -> Text? {
  var after = copy before, tx = saved_state.fake_tx(member, Moment.epoch())
  make_edit(edit after)
  saved_state.run_rules(before, after, edit tx)
  tx.broken_rule.map(it => "{it.text()}")
}

fn list(edit state: State, names: [Text]) {
  delegations = names.map(name => measure.Delegation { name })
  state.measures.put("m", Private("m", Measure { title: "Bigeye tuna", delegations }))
  for delegation in 2..names.size { state.record("m", :listed(delegation, true)) }
}

test "a delegation keeps its place in the list" {
  lists: List<List<Text>> = [[], ["Chile"], ["Japan", "Chile"], ["Chile", "Ghana", "Japan"]]
  names = lists[each(0..4)]
  expect not is_allowed(each("chair", "carla"), state => list(edit state, names))
  expect broken_rule(_ => {}, "chair", state => list(edit state, names))
    == "a delegation keeps its place in the list"
  expect not is_allowed("chair", state => state.measures.remove("m"))
}

const needs_unique_names = "no two of a measure's delegations have the same name"

test "no delegation is listed under another's name" {
  lists: List<List<Text>> = [
    ["Japan"],
    ["JAPAN"],
    [" Chile"],
    ["Peru", "Peru"],
    ["New Zealand", "New  Zealand"],
  ]
  names: List<Text> = ["Chile", "Japan"] + lists[each(0..lists.size)]
  expect broken_rule(_ => {}, "chair", state => list(edit state, names)) == needs_unique_names
}

test "a measure can still change if it was saved with one name in two spacings" {
  var before = State {}
  open_measure(edit before, "m")
  list(edit before, ["New Zealand", "New  Zealand"])
  expect first_broken(before, "chair", state => {
    list(edit state, ["New Zealand", "New  Zealand", "Ghana"])
  }) is none
}

fn stored_measure(state: State) -> Measure {
  opened(state.measures.get("m")) else panic("the measure exists")
}

fn rename(edit state: State, id: DelegationId, new_name: DelegationName) {
  state.rename_delegation("m", stored_measure(state), id, new_name)
}

test "only the chair renames a delegation, and that changes nothing else in the list" {
  member = each("chair", "carla", "olga", "stranger")
  expect is_allowed(member, state => rename(edit state, 0, "Peru")) == (member == "chair")
  expect broken_rule(_ => {}, "chair", state => {
    rename(edit state, 0, "Peru")
    act = each(Act.list, Act.excuse)
    act.carry_out(edit state)
    state.record("m", entry_for(act) else panic("it has an entry"))
  }) == "a delegation keeps its place in the list"
}

test "no delegation is renamed as another" {
  expect broken_rule(_ => {}, "chair", state => {
    rename(edit state, 0, "Peru")
    list(edit state, [each("Japan", "japan "), "Japan"])
  }) == needs_unique_names
}

const needs_former_names = "an entry of the roll keeps the name that it was made with"

// The roll has four entries.
test "a renaming has to leave the roll the old name, and no other" {
  (delegation, end, name) = (each(0, 1), each(3, 4, 5), each("Chile", "Japan", "Peru"))
  broken = broken_rule(_ => {}, "chair", state => {
    list(edit state, ["Peru", "Japan"])
    state.former_names.put(("m", delegation, end), Private<DelegationName>("m", name))
    state.record("m", :renamed("Chile", "Peru"))
  })

  expect broken
    == if (delegation, end, name) == (0, 4, "Chile") { none } else { needs_former_names }
  expect broken_rule(_ => {}, "chair", state => list(edit state, ["Peru", "Japan"]))
    == needs_former_names
}

test "a delegation whose renaming was saved without an entry can be renamed again" {
  var state = State {}
  open_measure(edit state, "m")
  rename(edit state, 0, "Peru")
  state.roll.remove(("m", 3))
  expect first_broken(state, "chair", it => rename(edit it, 0, "Ghana")) is none

  rename(edit state, 0, "Ghana")
  expect opened(state.former_name("m", 0, 1)) == "Chile"
  expect opened(state.roll.get(("m", 3))) == Entry.renamed("Peru", "Ghana")
}

test "nobody alters or removes a former name" {
  var before = State {}
  open_measure(edit before, "m")
  rename(edit before, 0, "Peru")
  expect first_broken(before, "chair", state => rename(edit state, 0, "Ghana")) is none
  expect first_broken(before, each(members), state => if each(true, false) {
    state.former_names.remove(("m", 0, 2))
  } else {
    state.former_names.put(("m", 0, 2), Private<DelegationName>("m", "Peru"))
  }) == needs_former_names
}

test "only its chair changes a measure's delegations and seats" {
  member = each("chair", "carla", "olga", "stranger")
  expect is_allowed(member, state => list(edit state, ["Chile", "Japan", "Ghana"]))
    == (member == "chair")
  expect is_allowed(member, state => seat(edit state, "m", "jun", :observer)) == (member == "chair")
}

fn edit_paragraph(edit state: State, make_edit: fn(edit Paragraph)) {
  var changed: Paragraph = opened(state.paragraphs.get(("m", 1))) else panic("the paragraph exists")
  make_edit(edit changed)
  state.paragraphs.put(("m", 1), Private("m", changed))
}

fn put_draft(edit state: State, number: Int) {
  state.paragraphs.put(("m", number), Private("m", Paragraph("Fish.")))
}

test "the chair adds drafts, and nobody replaces or removes one" {
  member = each("chair", "carla", "olga", "stranger")
  expect is_allowed(member, state => put_draft(edit state, 2)) == (member == "chair")
  expect not is_allowed(member, state => put_draft(edit state, 1))
  expect not is_allowed(member, state => state.paragraphs.remove(("m", 1)))
}

test "a delegation submits and endorses only for itself" {
  (member, delegation) = (each("chair", "carla", "olga", "stranger"), each(0, 1))
  allowed = is_allowed(member, state => edit_paragraph(edit state, it => it.submit(delegation, "")))
  expect allowed == (member == "carla" and delegation == 0)
  expect allowed
    == is_allowed(member, state => edit_paragraph(edit state, it => it.endorse(delegation, 1)))
}

test "nobody is listed as a proposer of words that aren't in their version" {
  (position, delegation) = each((0, 0), (1, 0), (0, 1))
  expect not is_allowed(each("chair", "carla"), state => edit_paragraph(edit state, it => {
    it = forged(it, all => all[0].options[position].proposers.push(delegation))
  }))
}

// Closes the bracket on "should", which is option 2, as if these delegations took part.
fn close_with(edit state: State, participants: [DelegationId]) {
  edit_paragraph(edit state, it => it.close(2, participants))
  state.record("m", :closed(1, 2))
}

test "agreements change only when the chair records a consensus" {
  member = each("chair", "carla")
  allowed =
    is_allowed_after(it => it.endorse(0, 2), member, state => close_with(edit state, [0, 1]))
  expect allowed == (member == "chair")
  expect not is_allowed("chair", state => close_with(edit state, [1]))

  var reopened = Paragraph("Vessels shall report.")
  reopened.submit(1, "Vessels should report.")
  expect broken_rule(
    it => it.close(2, [1]),
    "chair",
    state => edit_paragraph(edit state, it => it = copy reopened),
  ) == "agreements change only when the chair records a consensus"
}

test "a change can't drop a delegation and close a bracket without it" {
  var measure = Measure { title: "Bigeye tuna" }
  for name in ["Chile", "Japan"] { _ = measure.find_or_add_delegation(name) }
  measure.delegations[0].is_participating = false
  expect not is_allowed("chair", state => {
    state.measures.put("m", Private("m", measure))
    state.record("m", :listed(0, false))
    close_with(edit state, [1])
  })
}

type Act = nothing | seat | reseat | unseat | list | excuse | rename | close

// Does it without touching the roll.
fn Act.carry_out(self, edit state: State) {
  var listed = stored_measure(state)
  member_name = if self is :seat { "jun" } else { "olga" }
  match self {
    :nothing => {}
    :seat | :reseat =>
      state.seats.put(("m", member_name), Private("m", Seat { member_name, role: :delegate(1) }))
    :unseat => state.seats.remove(("m", member_name))
    :list => _ = listed.find_or_add_delegation("Ghana")
    :excuse => listed.delegations[1].is_participating = false
    :rename => {
      listed.delegations[0].name = "Peru"
      state.former_names.put(("m", 0, 4), Private<DelegationName>("m", "Chile"))
    }
    :close => edit_paragraph(edit state, it => it.close(2, [0, 1]))
  }

  state.measures.put("m", Private("m", listed))
}

table entry_for(act: Act) -> Entry? {
  :nothing => none
  :seat    => Entry.seated(Seat { member_name: "jun", role: :delegate(1) })
  :reseat  => Entry.seated(Seat { member_name: "olga", role: :delegate(1) })
  :unseat  => Entry.unseated("olga")
  :list    => Entry.listed(2, true)
  :excuse  => Entry.listed(1, false)
  :rename  => Entry.renamed("Chile", "Peru")
  :close   => Entry.closed(1, 2)
}

test "a change adds to its measure's roll exactly what it did" {
  near_misses: List<Entry> = [
    :seated(Seat { member_name: "jun", role: :delegate(0) }),
    :unseated("carla"),
    :listed(1, true),
    :renamed("Japan", "Peru"),
    :renamed("Chile", "PERU"),
    :closed(1, 1),
    :closed(2, 2),
  ]
  entries = Act.all.filter_map(entry_for) + near_misses
  (act, entry) = (each(Act.all), entries[each(0..entries.size)])
  (measure_id, copies) = each(("m", 0), ("m", 1), ("m", 2), ("other", 1))
  allowed = is_allowed_after(it => it.endorse(0, 2), "chair", state => {
    act.carry_out(edit state)
    for _ in 0..copies { state.record(measure_id, entry) }
  })

  expect allowed == match entry_for(act) {
    none => copies == 0
    some(wanted) => (measure_id, copies, entry) == ("m", 1, wanted)
  }
}

test "nobody alters or removes an entry of the roll" {
  (member, number) = (each("chair", "carla", "olga", "stranger"), each(1..=4))
  expect broken_rule(_ => {}, member, state => if each(true, false) {
    state.roll.remove(("m", number))
  } else {
    state.roll.put(("m", number), Private("m", Entry.unseated("olga")))
  }) == "nobody alters or removes an entry of the roll"
}

test "a new entry goes at the end of the roll" {
  number = each(-1, 0, 5, 6)
  allowed = is_allowed("chair", state => {
    Act.unseat.carry_out(edit state)
    state.roll.insert(("m", number), Private("m", Entry.unseated("olga")))
  })

  expect allowed == (number == 5)
}

test "a measure has at most 1,000 paragraphs" {
  expect is_allowed("chair", state => for i in 2..=1000 { put_draft(edit state, i) })
  expect not is_allowed("chair", state => for i in 2..=1001 { put_draft(edit state, i) })
}

test "a member chairs at most 100 measures" {
  expect is_allowed("chair", state => for i in 1..100 { open_measure(edit state, "{i}") })
  expect not is_allowed("chair", state => for i in 1..101 { open_measure(edit state, "{i}") })
}

test "a measure has at most 2,000 seats" {
  expect is_allowed("chair", state => for i in 3..2000 { seat(edit state, "m", "{i}", :observer) })
  expect not is_allowed(
    "chair",
    state => for i in 3..2001 { seat(edit state, "m", "{i}", :observer) },
  )
}

// Numbered words, of which `count` are changed: every other one, starting at `first`.
fn with_changes(first: Int, count: Int) -> Text {
  List
    .filled_by(2_002, at => {
      is_changed = first <= at < first + 2 * count and (at - first) % 2 == 0
      if is_changed { " x" } else { " {at}" }
    })
    .join("")
}

test "a version makes at most 500 changes, and a paragraph has at most 2,000 brackets" {
  long = Paragraph(with_changes(0, 0))
  count = each(500, 501)
  submit_many = is_allowed_after(it => it = copy long, "carla", state => {
    edit_paragraph(edit state, it => it.submit(0, with_changes(0, count)))
  })

  expect submit_many == (count == 500)

  var full = copy long
  for at, start in [0, 1, 1_000, 1_001] { full.submit(at + 1, with_changes(start, 500)) }
  first = each(0, 2_001)
  one_more = is_allowed_after(it => it = copy full, "carla", state => {
    edit_paragraph(edit state, it => it.submit(0, with_changes(first, 1)))
  })

  expect one_more == (first == 0)
}

test "a change counts once, though an insertion is cut off it" {
  var long = Paragraph(with_changes(0, 0))
  long.submit(
    1,
    List.filled_by(2_002, at => if at < 10 and at % 2 == 0 { " x {at}" } else { " {at}" }).join(""),
  )
  count = each(500, 501)
  submit_many = is_allowed_after(it => it = copy long, "carla", state => {
    edit_paragraph(edit state, it => it.submit(0, with_changes(0, count)))
  })

  expect submit_many == (count == 500)
}

// A package of option 2 in the first paragraph, and this option in the second.
fn trade(offered_by: DelegationId?, option_id: Int = 2) -> Package {
  Package([Choice { paragraph: 1, option_id: 2 }, Choice { paragraph: 2, option_id }], offered_by)
}

fn offer(edit state: State, number: Int, package: Package) {
  state.packages.put(("m", number), Private("m", package))
  put_words(edit state, number, [" should", " should"])
}

fn put_words(edit state: State, number: Int, words: [Text]) {
  state.offered_words.put(("m", number), Private("m", copy words))
}

fn edit_package(edit state: State, make_edit: fn(edit Package)) {
  var changed: Package = opened(state.packages.get(("m", 1))) else panic("the package exists")
  make_edit(edit changed)
  state.packages.put(("m", 1), Private("m", changed))
}

// Japan has proposed "should" in two paragraphs, and offered both as package 1.
fn with_package() -> State {
  var state = State {}, proposed = Paragraph("Vessels shall report.")
  open_measure(edit state, "m")
  seat(edit state, "m", "carla", :delegate(0))
  seat(edit state, "m", "jun", :delegate(1))
  seat(edit state, "m", "olga", :observer)
  proposed.submit(1, "Vessels should report.")
  for number in 1..=2 { state.paragraphs.put(("m", number), Private("m", proposed)) }
  offer(edit state, 1, trade(1))
  state
}

const members: List<Text> = ["chair", "carla", "jun", "olga", "stranger"]

test "a package is offered, accepted and taken back only in one's own name" {
  (before, member) = (with_package(), each(members))
  expect (first_broken(before, member, state => offer(edit state, 2, trade(none))) is none)
    == (member == "chair")
  expect (first_broken(before, member, state => offer(edit state, 2, trade(0))) is none)
    == (member == "carla")
  expect (first_broken(before, member, state => edit_package(edit state, it => it.accept(0)))
      is none)
    == (member == "carla")
  expect (first_broken(before, member, state => edit_package(edit state, it => {
    if each(true, false) { it.withdraw(1) } else { it.lapse() }
  })) is none) == (member == "jun")
}

test "nobody changes a package's options or its offerer, or offers one that others have accepted" {
  var accepted = trade(1)
  accepted.accept(0)
  expect first_broken(with_package(), "jun", state => match each(0..3) {
    0 => edit_package(edit state, it => it = trade(1, option_id: 1))
    1 => edit_package(edit state, it => it = trade(none))
    else => offer(edit state, 2, accepted)
  }) == "a package keeps its options, and a delegation offers and accepts only for itself"
}

test "a package keeps the words that it was offered with" {
  expect first_broken(with_package(), "jun", state => match each(0..3) {
    0 => put_words(edit state, 1, [" should", " must"])
    1 => state.offered_words.remove(("m", 1))
    else => state.packages.put(("m", 2), Private("m", trade(1)))
  }) == "a package keeps the words that it was offered with"
}

test "a package that has ended stays as it is" {
  var before = with_package()
  edit_package(edit before, it => it.lapse())
  expect first_broken(before, each(members), state => if each(true, false) {
    edit_package(edit state, it => it = trade(1))
  } else {
    state.packages.remove(("m", 1))
  }) == "a package that has ended stays as it is"
}

test "an open package's options are all in open brackets" {
  rule = "an open package's options are all in open brackets"
  expect first_broken(with_package(), "jun", state => offer(edit state, 2, trade(1, option_id: 3)))
    == rule

  var before = with_package()
  offer(edit before, 1, trade(0))
  lapses = each(true, false)
  broken = first_broken(before, "jun", state => {
    edit_paragraph(edit state, it => it.reword(1, 2, "may"))
    if lapses { edit_package(edit state, it => it.lapse()) }
  })

  expect broken == if lapses { none } else { rule }
}

fn close_paragraph(edit state: State, number: Int, option_id: Int) {
  var changed: Paragraph = opened(state.paragraphs.get(("m", number))) else panic("it exists")
  changed.close_together([option_id], [0, 1])
  state.paragraphs.put(("m", number), Private("m", changed))
}

// Marks package 1 as agreed, closes these (paragraph, option) pairs, and puts these paragraphs on
// the roll.
fn close_package(edit state: State, closed: [(Int, Int)], recorded: [Int] = [1, 2]) {
  edit_package(edit state, it => it.agree([1]))
  for (number, option_id) in closed { close_paragraph(edit state, number, option_id) }
  for number in recorded { state.record("m", :closed_in_package(number, 2, 1)) }
}

fn with_accepted_package() -> State {
  var state = with_package()
  edit_package(edit state, it => it.accept(0))
  state
}

const needs_consensus = "agreements change only when the chair records a consensus"

test "only the chair closes a package, and only once everyone has accepted it" {
  (member, is_accepted) = (each("chair", "jun"), each(true, false))
  var before = if is_accepted { with_accepted_package() } else { with_package() }

  // Single support doesn't count.
  edit_paragraph(edit before, it => it.endorse(0, 2))
  expect first_broken(before, member, state => close_package(edit state, [(1, 2), (2, 2)]))
    == if member == "chair" and is_accepted { none } else { needs_consensus }
}

test "a package closes whole, and on its own options" {
  before = with_accepted_package()
  expect first_broken(before, "chair", state => close_package(edit state, [(each(1, 2), 2)]))
    == "a package closes whole"
  expect first_broken(before, "chair", state => close_package(edit state, [(1, 2), (2, 1)]))
    == needs_consensus
}

test "accepting a package counts towards no other closing" {
  var before = with_accepted_package()
  before.paragraphs.put(("m", 3), before.paragraphs.get(("m", 1)) else panic("it exists"))
  expect first_broken(before, "chair", state => if each(true, false) {
    close_package(edit state, [(1, 2), (2, 2), (3, 2)])
  } else {
    close_paragraph(edit state, 1, 2)
    edit_package(edit state, it => it.lapse())
    state.record("m", :closed(1, 2))
  }) == needs_consensus
}

test "the roll gains a package's options in their order" {
  rolls: List<List<Int>> = [[], [1], [2, 1], [1, 2, 2], [1, 3, 2]]
  expect first_broken(with_accepted_package(), "chair", state => {
    close_package(edit state, [(1, 2), (2, 2)], rolls[each(0..rolls.size)])
  }) == "the roll gains each seat, listing, renaming and closing, and no more"
}
