// Who may see and do what. Handlers look inside rows only through this module.
import error
import server/private_rows { Private, Reader }
import ./measure { DelegationId, Measure, Role, Seat }
import ./packages { Package }
import ./paragraph { Paragraph }
import ./roll { Entry }
import ./state { State }

// A member who has a seat at one measure.
pub check Viewer { reader: Reader, pub readonly role: Role }

// Someone who has no seat gets 404, as if the measure didn't exist.
pub fn viewer_for(state: State, measure_id: Str, member_id: Str) -> Viewer {
  claim if succeeds { state.seats.has((measure_id, member_id)) }
  claim if succeeds { result.reader.owner == measure_id }

  reader = private_rows.read_as(measure_id)
  stored = error.found(state.seats.get((measure_id, member_id)))
  role = error.found(stored.read(reader)).role
  Viewer { reader, role }
}

pub fn Viewer.require_chair(self) {
  claim succeeds == (@role is :chair)

  if @role is not :chair {
    fail error.forbidden("Only the chair may do that.", code: "not_chair")
  }
}

// The delegation that the viewer speaks for.
pub fn Viewer.delegation(self, state: State) -> DelegationId {
  claim if succeeds { @role == :delegate(result) }

  :delegate(id) =
    @role else fail error.forbidden("Only a delegate may do that.", code: "not_delegate")
  if not @whole_measure(state).delegations[id].is_participating {
    fail error.forbidden("Your delegation isn't participating.", code: "not_participating")
  }

  id
}

// Whose offer it is if the viewer offers a package: a delegation's, or with none, the chair's.
pub fn Viewer.offerer(self, state: State) -> DelegationId? {
  if @role is :chair { none } else { @delegation(state) }
}

pub fn Viewer.require_offerer(self, state: State, number: Int) {
  if @offerer(state) != @package(state, number).offered_by {
    fail error.forbidden("Only whoever offered a package may do that.", code: "not_offerer")
  }
}

pub fn Viewer.measure_id(self) -> Str { @reader.owner }

pub fn Viewer.paragraph(self, state: State, number: Int) -> Paragraph {
  stored = error.found(state.paragraphs.get((@reader.owner, number)))
  @open(stored)
}

pub fn Viewer.read_paragraph(self, stored: Private<Paragraph>) -> read Paragraph {
  from stored

  @open(stored)
}

pub fn Viewer.package(self, state: State, number: Int) -> Package {
  @open(error.found(state.packages.get((@reader.owner, number))))
}

pub fn Viewer.read_package(self, stored: Private<Package>) -> read Package {
  from stored

  @open(stored)
}

// By number, oldest first.
pub fn Viewer.open_packages(self, state: State) -> Map<Int, Package> {
  var found = Map<Int, Package>()
  for row in state.packages.all_with_key(it => it.open, @reader.owner) {
    found[row.key().1] = @open(row.value())
  }

  found
}

// The ids of the options that are in open packages, by their paragraph's number.
pub fn Viewer.packaged_options(self, state: State) -> Map<Int, Set<Int>> {
  var ids = Map<Int, Set<Int>>()
  for _, package in @open_packages(state) {
    for it in package.choices { ids.get_or_insert(it.paragraph, Set()).add(it.option_id) }
  }

  ids
}

pub fn Viewer.offered_words(self, state: State, number: Int) -> List<Text> {
  @open(state.offered_words.get((@reader.owner, number)) else panic("a package has its words"))
}

// Fails for an observer.
pub fn Viewer.roll_entry(self, stored: Private<Entry>) -> Entry {
  claim if @role is :observer { fails }

  if @role is :observer { fail not_for_observers() }
  @open(stored)
}

// The name that an entry of the roll has for a delegation that has been renamed since. Fails for an
// observer.
pub fn Viewer.former_name(self, state: State, id: DelegationId, entry_number: Int) -> Text? {
  claim if @role is :observer { fails }

  if @role is :observer { fail not_for_observers() }
  stored = try state.former_name(@reader.owner, id, entry_number)
  @open(stored)
}

pub fn Viewer.title(self, state: State) -> Text { @whole_measure(state).title }

// The measure with its delegations' present names, which is the only source of those.
pub fn Viewer.named_measure(self, state: State) -> Measure? {
  claim (result is none) == (@role is :observer)

  if @role is :observer { none } else { @whole_measure(state) }
}

// Fails for an observer.
pub fn Viewer.measure(self, state: State) -> Measure {
  claim if @role is :observer { fails }

  @named_measure(state) else fail not_for_observers()
}

fn not_for_observers() -> error.Error {
  error.forbidden("Observers may not see that.", code: "observer")
}

// Everyone's seats are for the chair alone.
pub fn Viewer.seats(self, state: State) -> List<Seat> {
  claim if succeeds { @role is :chair }

  @require_chair()
  state.seats.all().under(@reader.owner).map(row => @open(row.value()))
}

fn Viewer.whole_measure(self, state: State) -> Measure {
  @open(state.measures.get(@reader.owner) else panic("a seat's measure exists"))
}

fn Viewer.open<T: Copy + Owned>(self, stored: Private<T>) -> read T {
  from stored

  stored.read(@reader) else panic("a row is owned by the measure that it's filed under")
}
