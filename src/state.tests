// These tests break each rule in `State.rules` on purpose, since the routes never do.
import ./paragraph { forged }

fn seat(edit state: State, measure_id: Str, member: Str, role: Role) {
  state.seats.put((measure_id, member), Private(measure_id, Seat { member_name: member, role }))
}

fn open_measure(edit state: State, id: Str) {
  var opened = Measure { title: "Bigeye tuna" }
  for name in ["Chile", "Japan"] { _ = opened.find_or_add_delegation(name) }
  state.measures.put(id, Private(id, opened))
  seat(edit state, id, "chair", :chair)
}

// Returns whether the rules let `member` make this edit to a State that has the measure "m".
fn is_allowed(member: Str, make_edit: fn(edit State)) -> Bool {
  is_allowed_after(_ => {}, member, make_edit)
}

fn is_allowed_after(prepare: fn(edit Paragraph), member: Str, make_edit: fn(edit State)) -> Bool {
  var before = State {}
  open_measure(edit before, "m")
  seat(edit before, "m", "carla", :delegate(0))
  seat(edit before, "m", "olga", :observer)
  before.paragraphs.put(("m", 1), Private("m", Paragraph("Vessels shall report.")))
  edit_paragraph(edit before, it => it.submit(1, "Vessels should report."))
  edit_paragraph(edit before, prepare)

  var after = copy before, tx = saved_state.fake_tx(member, Moment.epoch())
  make_edit(edit after)
  saved_state.run_rules(before, after, edit tx)
  tx.broken_rule is none
}

fn list(edit state: State, names: [Text]) {
  delegations = names.map(name => measure.Delegation { name })
  state.measures.put("m", Private("m", Measure { title: "Bigeye tuna", delegations }))
}

test "a delegation keeps its name and its place in the list" {
  lists: List<List<Text>> = [[], ["Chile"], ["Japan", "Chile"], ["Chile", "Ghana", "Japan"]]
  expect not is_allowed(each("chair", "carla"), state => list(edit state, lists[each(0..4)]))
  expect not is_allowed("chair", state => state.measures.remove("m"))
}

test "only its chair changes a measure's delegations and seats" {
  member = each("chair", "carla", "olga", "stranger")
  expect is_allowed(member, state => list(edit state, ["Chile", "Japan", "Ghana"]))
    == (member == "chair")
  expect is_allowed(member, state => seat(edit state, "m", "jun", :observer)) == (member == "chair")
}

fn edit_paragraph(edit state: State, make_edit: fn(edit Paragraph)) {
  var changed: Paragraph = opened(state.paragraphs.get(("m", 1))) else panic("the paragraph exists")
  make_edit(edit changed)
  state.paragraphs.put(("m", 1), Private("m", changed))
}

fn put_draft(edit state: State, number: Int) {
  state.paragraphs.put(("m", number), Private("m", Paragraph("Fish.")))
}

test "the chair adds drafts, and nobody replaces or removes one" {
  member = each("chair", "carla", "olga", "stranger")
  expect is_allowed(member, state => put_draft(edit state, 2)) == (member == "chair")
  expect not is_allowed(member, state => put_draft(edit state, 1))
  expect not is_allowed(member, state => state.paragraphs.remove(("m", 1)))
}

test "a delegation submits and endorses only for itself" {
  (member, delegation) = (each("chair", "carla", "olga", "stranger"), each(0, 1))
  allowed = is_allowed(member, state => edit_paragraph(edit state, it => it.submit(delegation, "")))
  expect allowed == (member == "carla" and delegation == 0)
  expect allowed
    == is_allowed(member, state => edit_paragraph(edit state, it => it.endorse(delegation, 1)))
}

test "nobody is listed as a proposer of words that aren't in their version" {
  (position, delegation) = each((0, 0), (1, 0), (0, 1))
  expect not is_allowed(each("chair", "carla"), state => edit_paragraph(edit state, it => {
    it = forged(it, all => all[0].options[position].proposers.push(delegation))
  }))
}

// Closes the bracket on "should", which is option 2, as if only Japan took part.
fn force_close(edit state: State) { edit_paragraph(edit state, it => it.close(2, [1])) }

test "agreements change only when the chair records a consensus" {
  member = each("chair", "carla")
  allowed = is_allowed_after(it => it.endorse(0, 2), member, state => {
    edit_paragraph(edit state, it => it.close(2, [0, 1]))
  })

  expect allowed == (member == "chair")
  expect not is_allowed("chair", force_close)

  var reopened = Paragraph("Vessels shall report.")
  reopened.submit(1, "Vessels should report.")
  expect not is_allowed_after(
    it => it.close(2, [1]),
    "chair",
    state => edit_paragraph(edit state, it => it = copy reopened),
  )
}

test "a change can't drop a delegation and close a bracket without it" {
  var measure = Measure { title: "Bigeye tuna" }
  for name in ["Chile", "Japan"] { _ = measure.find_or_add_delegation(name) }
  measure.delegations[0].is_participating = false
  expect not is_allowed("chair", state => {
    state.measures.put("m", Private("m", measure))
    edit_paragraph(edit state, it => it.close(2, [1]))
  })
}

test "a measure has at most 1,000 paragraphs" {
  expect is_allowed("chair", state => for i in 2..=1000 { put_draft(edit state, i) })
  expect not is_allowed("chair", state => for i in 2..=1001 { put_draft(edit state, i) })
}

test "a member chairs at most 100 measures" {
  expect is_allowed("chair", state => for i in 1..100 { open_measure(edit state, "{i}") })
  expect not is_allowed("chair", state => for i in 1..101 { open_measure(edit state, "{i}") })
}

test "a measure has at most 2,000 seats" {
  expect is_allowed("chair", state => for i in 3..2000 { seat(edit state, "m", "{i}", :observer) })
  expect not is_allowed(
    "chair",
    state => for i in 3..2001 { seat(edit state, "m", "{i}", :observer) },
  )
}

// Numbered words, of which `count` are changed: every other one, starting at `first`.
fn with_changes(first: Int, count: Int) -> Text {
  List
    .filled_by(2_002, at => {
      is_changed = first <= at < first + 2 * count and (at - first) % 2 == 0
      if is_changed { " x" } else { " {at}" }
    })
    .join("")
}

test "a version makes at most 500 changes, and a paragraph has at most 2,000 brackets" {
  long = Paragraph(with_changes(0, 0))
  count = each(500, 501)
  submit_many = is_allowed_after(it => it = copy long, "carla", state => {
    edit_paragraph(edit state, it => it.submit(0, with_changes(0, count)))
  })

  expect submit_many == (count == 500)

  var full = copy long
  for at, start in [0, 1, 1_000, 1_001] { full.submit(at + 1, with_changes(start, 500)) }
  first = each(0, 2_001)
  one_more = is_allowed_after(it => it = copy full, "carla", state => {
    edit_paragraph(edit state, it => it.submit(0, with_changes(first, 1)))
  })

  expect one_more == (first == 0)
}
