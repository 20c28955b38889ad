// The routes that set up a measure, its delegations and its seats.
import error
import json { Json }
import server/http { Created, Reply, Request, Response, SignedIn }
import server/members
import server/private_rows { Private }
import server/saved_state { Tx }
import server/verbs { Verbs }
import ./access
import ./measure { DelegationId, DelegationName, Measure, Role, Seat, Title }
import ./paging { PageStart, measures_per_page, rows_per_page }
import ./roll { Entry }
import ./state { database, State }

pub fn add_routes(edit router: http.Router<Text>) {
  router.write("POST /measures", create)
  router.read("GET /measures", list)
  router.read("GET /measures/:id", show)
  router.write("PUT /measures/:id/delegations", put_delegation)
  router.write("POST /measures/:id/delegations/rename", rename_delegation)
  router.read("GET /measures/:id/seats", list_seats)
  router.write("PUT /measures/:id/seats/:member", put_seat)
  router.write("DELETE /measures/:id/seats/:member", remove_seat)
  router.read("GET /measures/:id/roll", show_roll)
}

pub type RoleName = chair | delegate | observer

table role_name(role: Role) -> RoleName {
  :chair       => :chair
  :delegate(_) => :delegate
  :observer    => :observer
}

pub data DelegationView is Json { name: DelegationName, participating: Bool = true }

// `role` and `delegation` are the caller's own. Observers aren't sent `delegations`.
pub data MeasureView is Json {
  id: Text,
  title: Text,
  role: RoleName,
  delegation: Text?,
  delegations: List<DelegationView>?,
}

pub fn measure_view(state: State, id: Str, member_id: Str) -> MeasureView {
  viewer = access.viewer_for(state, id, member_id)
  named = viewer.named_measure(state)
  MeasureView {
    id,
    title: viewer.title(state),
    role: role_name(viewer.role),
    delegation: if named is some(known) { delegation_name(known, viewer.role) } else { none },
    delegations: named.map(it => it.delegations.map(one => DelegationView {
      name: one.name,
      participating: one.is_participating,
    })),
  }
}

fn delegation_name(named: Measure, role: Role) -> Text? {
  if role is :delegate(id) { named.delegations[id].name } else { none }
}

data NewMeasure is Json { title: Title }

fn create(caller: SignedIn<Text>, request: Request, new: NewMeasure) -> Response {
  database.write(request, caller, (state, tx) => {
    id = tx.new_id()
    member_name = error.found(tx.members.get(tx.user_id)).name
    state.measures.insert(id, Private(id, Measure { title: new.title }))
    state.seats.insert((id, tx.user_id), Private(id, Seat { member_name, role: :chair }))
    Created(measure_view(state, id, tx.user_id)).respond()
  })
}

data MeasureList is Json { measures: List<MeasureView>, next: Text? }

fn list(caller: SignedIn<Text>, request: Request, start: PageStart) -> MeasureList {
  database.read(request, state => {
    seats = state.seats.all_with_key(it => it.member, caller.id)
    page =
      seats.page(start.from, measures_per_page, ((id, _), _) => measure_view(state, id, caller.id))
    MeasureList { measures: page.items, next: page.next }
  })
}

fn show(caller: SignedIn<Text>, request: Request, id: Str) -> MeasureView {
  database.read(request, state => measure_view(state, id, caller.id))
}

fn put_delegation(
  caller: SignedIn<Text>,
  request: Request,
  id: Str,
  wanted: DelegationView,
) -> Response {
  database.write(request, caller, (state, tx) => {
    viewer = access.viewer_for(state, id, tx.user_id)
    viewer.require_chair()
    earlier = viewer.measure(state)
    var changed = copy earlier
    delegation = changed.find_or_add_delegation(wanted.name) else fail error.conflict(
      "This measure has too many delegations.",
      code: "too_many_delegations",
    )

    // Otherwise the chair could reach consensus by dropping whoever disagrees.
    if not wanted.participating and has_open_position(state, viewer, delegation) {
      fail error.conflict("It has a position in an open bracket or package.", code: "has_position")
    }

    changed.delegations[delegation].is_participating = wanted.participating
    if changed != earlier { state.record(id, :listed(delegation, wanted.participating)) }
    state.measures.put(id, Private(id, changed))
    http.json_of(200, measure_view(state, id, tx.user_id))
  })
}

fn has_open_position(state: State, viewer: access.Viewer, delegation: DelegationId) -> Bool {
  if viewer.open_packages(state).any((_, it) => it.accepted_by.has(delegation)) { return true }

  for row in state.paragraphs.all().under(viewer.measure_id()) {
    stored = row.value()
    if viewer.read_paragraph(stored).has_open_position(delegation) { return true }
  }

  false
}

data Renaming is Json { name: DelegationName, new_name: DelegationName }

fn rename_delegation(
  caller: SignedIn<Text>,
  request: Request,
  id: Str,
  body: http.Later<Renaming>,
) -> Response {
  database.write(request, caller, (state, tx) => {
    viewer = access.viewer_for(state, id, tx.user_id)
    viewer.require_chair()
    (wanted, named) = (body.read(), viewer.measure(state))
    delegation =
      named.find_delegation(wanted.name) else fail error.not_found("No delegation has that name.")
    state.rename_delegation(id, named, delegation, wanted.new_name) catch _ {
      fail error.conflict("Another delegation has that name.", code: "name_taken")
    }

    http.json_of(200, measure_view(state, id, tx.user_id))
  })
}

data SeatView is Json { member: Text, role: RoleName, delegation: Text? }
data SeatList is Json { seats: List<SeatView> }

fn seat_view(named: Measure, seat: Seat) -> SeatView {
  delegation = delegation_name(named, seat.role)
  SeatView { member: seat.member_name, role: role_name(seat.role), delegation }
}

fn list_seats(caller: SignedIn<Text>, request: Request, id: Str) -> SeatList {
  database.read(request, state => {
    viewer = access.viewer_for(state, id, caller.id)
    (seats, named) = (viewer.seats(state), viewer.measure(state))
    SeatList { seats: seats.map(seat => seat_view(named, seat)) }
  })
}

data NewSeat is Json { role: RoleName, delegation: DelegationName? }

fn put_seat(
  caller: SignedIn<Text>,
  request: Request,
  id: Str,
  member: Str,
  new: NewSeat,
) -> Response {
  database.write(request, caller, (state, tx) => {
    viewer = access.viewer_for(state, id, tx.user_id)
    viewer.require_chair()
    named = viewer.measure(state)
    role: Role = match (new.role, new.delegation) {
      (:delegate, some(name)) => :delegate(
        named.find_delegation(name)
          else fail error.bad_request("That delegation isn't listed.", code: "unknown_delegation")
      )
      (:observer, none) => :observer
      else => fail error.bad_request("Seat an observer, or a delegate with a delegation.")
    }

    (holder, earlier) = vacate_seat(edit state, edit tx, id, member)
    seat = Seat { member_name: holder.name, role }
    if earlier != Private(id, seat) { state.record(id, :seated(seat)) }
    state.seats.insert((id, holder.id), Private(id, seat))
    http.json_of(200, seat_view(named, seat))
  })
}

fn remove_seat(caller: SignedIn<Text>, request: Request, id: Str, member: Str) -> Response {
  database.write(request, caller, (state, tx) => {
    access.viewer_for(state, id, tx.user_id).require_chair()
    (holder, earlier) = vacate_seat(edit state, edit tx, id, member)
    if earlier is not none {
      state.record(id, :unseated(holder.name))
      tx.allow_when_full()  // The entry takes room, and that mustn't keep anyone in their seat.
    }

    http.empty(204)
  })
}

// Takes away and returns any seat that this member has, in a change that the chair is making.
fn vacate_seat(
  edit state: State,
  edit tx: Tx,
  id: Str,
  member_name: Str,
) -> (members.Member, Private<Seat>?) {
  holder = tx.members.by_name(member_name) else fail error.not_found("Nobody has that name.")
  if holder.id == tx.user_id {
    fail error.conflict("The chair keeps the chair.", code: "is_chair")
  }

  earlier = state.seats.get((id, holder.id))
  if earlier is not none {
    state.seats.remove((id, holder.id))
    tx.withhold_stored_responses(holder.id)  // A repeated request mustn't show what the seat could.
  }

  (holder, earlier)
}

type EntryView =
  | seated(SeatView)
  | unseated(Unseating)
  | listed(Listing)
  | renamed(NameChange)
  | closed(Closing)

EntryView is Json { tag = :member("event") }

data Unseating { member: Text }
data Listing { delegation: Text, participating: Bool }
data NameChange { delegation: Text, new_name: Text }
data Closing { paragraph: Int, option: Int, package: Int? = none }
data Roll is Json { entries: List<EntryView>, next: Text? }

// `name_then` gives the name that a delegation had when the entry was made.
fn entry_view(entry: Entry, name_then: fn(DelegationId) -> Text fails error.Error) -> EntryView {
  match entry {
    :seated(seat) => :seated(SeatView {
      member: seat.member_name,
      role: role_name(seat.role),
      delegation: if seat.role is :delegate(id) { name_then(id) } else { none },
    })
    :unseated(member) => :unseated(Unseating { member })
    :listed(id, participating) => :listed(Listing { delegation: name_then(id), participating })
    :renamed(delegation, new_name) => :renamed(NameChange { delegation, new_name })
    :closed(paragraph, option) => :closed(Closing { paragraph, option })
    :closed_in_package(paragraph, option, package) =>
      :closed(Closing { paragraph, option, package })
  }
}

fn show_roll(caller: SignedIn<Text>, request: Request, id: Str, start: PageStart) -> Roll {
  database.read(request, state => {
    viewer = access.viewer_for(state, id, caller.id)
    named = viewer.measure(state)
    page = state.roll.all().under(id).page(start.from, rows_per_page, ((_, number), stored) => {
      entry_view(viewer.roll_entry(stored), delegation => {
        viewer.former_name(state, delegation, number) else named.delegations[delegation].name
      })
    })

    Roll { entries: page.items, next: page.next }
  })
}
