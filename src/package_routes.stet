// The routes for agreeing several brackets together.
import error
import json { Json }
import server/http { Created, Reply, Request, Response, SignedIn }
import server/private_rows { Private }
import server/verbs { Verbs }
import ./access { Viewer }
import ./layout { Layout }
import ./measure { DelegationId, Measure }
import ./packages { Choice, Package, Status }
import ./paging { PageStart, rows_per_page }
import ./paragraph { Refusal }
import ./paragraph_routes
import ./state { database, State }

pub fn add_routes(edit router: http.Router<Text>) {
  router.read("GET /measures/:id/packages", list)
  router.write("DELETE /measures/:id/packages/:number", take_back)
  router.write("PUT /measures/:id/packages/:number/support", accept)
  router.write("DELETE /measures/:id/packages/:number/support", withdraw)

  // These work through up to 50 paragraphs, where other writes have one.
  router.with(http.Options { cpu: 25s, memory: 2 << 30 }, group => {
    group.write("POST /measures/:id/packages", offer)
    group.write("POST /measures/:id/packages/:number/close", close)
  })
}

// For the chair, and for each delegation.
const max_open = 20

pub data OfferedOption { paragraph: Int, option: Int, words: Text }

// Observers are sent none of the last three.
pub data PackageView is Json {
  number: Int,
  status: Status,
  options: List<OfferedOption>,
  offered_by: Text? = none,
  accepted_by: List<Text>? = none,
  waiting_for: List<Text>? = none,
}

// `names` is none for an observer.
fn package_view(number: Int, package: Package, words: [Text], names: Measure?) -> PackageView {
  claim if names is none {
    result.offered_by is none and result.accepted_by is none and result.waiting_for is none
  }

  options = List.filled_by(package.choices.size, at => OfferedOption {
    paragraph: package.choices[at].paragraph,
    option: package.choices[at].option_id,
    words: words[at],
  })

  var view = PackageView { number, status: package.status, options }
  if names is some(named) {
    view.offered_by = package.offered_by.map(id => named.delegations[id].name)
    view.accepted_by = named.names_of(package.accepted_by)
    if package.status is :open {
      view.waiting_for = named.names_of(package.waiting_for(named.participants()))
    }
  }

  view
}

pub data PackageList is Json { packages: List<PackageView>, next: Text? }

fn list(caller: SignedIn<Text>, request: Request, id: Str, start: PageStart) -> PackageList {
  database.read(request, state => package_list(state, id, caller.id, start.from))
}

pub fn package_list(state: State, id: Str, member_id: Str, from: Str) -> PackageList {
  viewer = access.viewer_for(state, id, member_id)
  names = viewer.named_measure(state)
  page = state.packages.all().under(id).page(from, rows_per_page, ((_, number), stored) => {
    package_view(number, viewer.read_package(stored), viewer.offered_words(state, number), names)
  })

  PackageList { packages: page.items, next: page.next }
}

data Pair { paragraph: Int, option: Int }
type Pairs = List<Pair> where 2 <= it.size <= 50, "must list 2 to 50 options"
data Offer is Json { options: Pairs }

fn offer(caller: SignedIn<Text>, request: Request, id: Str, new: Offer) -> Response {
  database.write(request, caller, (state, tx) => {
    viewer = access.viewer_for(state, id, tx.user_id)
    choices = new.options.map(it => Choice { paragraph: it.paragraph, option_id: it.option })
    package = Package(choices, viewer.offerer(state))
    words = words_to_offer(state, viewer, package)
    own = viewer.open_packages(state).count((_, it) => it.offered_by == package.offered_by)
    if own >= max_open {
      fail error.conflict("You have too many open packages.", code: "too_many_packages")
    }

    number = state.packages.count_under(id) + 1
    state.packages.insert((id, number), Private(id, package))
    state.offered_words.insert((id, number), Private(id, words))
    Created(package_view(number, package, words, viewer.named_measure(state))).respond()
  })
}

// An offer gets the first of these that any of its paragraphs gives.
const refusal_order: List<Refusal> = [
  :no_such_option,
  :already_closed,
  :clashing_options,
  :open_inside,
]

// The words that are shown for each of its options. Fails unless they can be agreed together.
fn words_to_offer(state: State, viewer: Viewer, package: Package) -> List<Text> {
  var words = Map<Choice, Text>(), refusals = List<Refusal>()
  for number in package.paragraphs() {
    found = viewer.paragraph(state, number)
    places = found.locate_together(package.option_ids_in(number)) catch refusal {
      refusals.push(refusal)
      continue
    }

    shown = Layout(found)
    for (at, position) in places {
      listing = shown.brackets[at].options.first_where(it => it.position == position)
        else panic("every option is listed")
      option_id = found.brackets[at].options[position].id
      words[Choice { paragraph: number, option_id }] = listing.words
    }
  }

  if refusal_order.first_where(it => refusals.has(it)) is some(first) {
    fail paragraph_routes.error_for(first)
  }

  package.choices.map(it => words.get(it) else panic("every option was found"))
}

fn take_back(caller: SignedIn<Text>, request: Request, id: Str, number: Int) -> Response {
  database.write(request, caller, (state, tx) => {
    viewer = access.viewer_for(state, id, tx.user_id)
    viewer.require_offerer(state, number)
    change(edit state, viewer, number, it => it.lapse())
  })
}

fn accept(caller: SignedIn<Text>, request: Request, id: Str, number: Int) -> Response {
  as_delegate(caller, request, id, number, (it, delegation) => it.accept(delegation))
}

fn withdraw(caller: SignedIn<Text>, request: Request, id: Str, number: Int) -> Response {
  as_delegate(caller, request, id, number, (it, delegation) => it.withdraw(delegation))
}

fn close(caller: SignedIn<Text>, request: Request, id: Str, number: Int) -> Response {
  database.write(request, caller, (state, tx) => {
    viewer = access.viewer_for(state, id, tx.user_id)
    viewer.require_chair()
    (package, participants) = (viewer.package(state, number), viewer.measure(state).participants())

    // It's agreed first, so that it doesn't lapse with the others as its brackets close.
    response = change(edit state, viewer, number, it => it.agree(participants))
    for paragraph_number in package.paragraphs() {
      var changed = viewer.paragraph(state, paragraph_number)
      changed.close_together(package.option_ids_in(paragraph_number), participants) catch _ {
        panic("an open package's options can be agreed together")
      }

      paragraph_routes.lapse_outdated(edit state, viewer, paragraph_number, changed)
      state.paragraphs.put((id, paragraph_number), Private(id, changed))
    }

    for it in package.choices {
      state.record(id, :closed_in_package(it.paragraph, it.option_id, number))
    }

    response
  })
}

// Edits a package on behalf of the caller's delegation.
fn as_delegate(
  caller: SignedIn<Text>,
  request: Request,
  id: Str,
  number: Int,
  make_edit: pure fn(edit Package, DelegationId) fails packages.Refusal,
) -> Response {
  database.write(request, caller, (state, tx) => {
    viewer = access.viewer_for(state, id, tx.user_id)
    delegation = viewer.delegation(state)
    change(edit state, viewer, number, it => make_edit(edit it, delegation))
  })
}

// Saves an edit to a package, and replies with the package as it then stands.
fn change(
  edit state: State,
  viewer: Viewer,
  number: Int,
  make_edit: fn(edit Package) fails packages.Refusal,
) -> Response {
  var changed = viewer.package(state, number)
  make_edit(edit changed) catch refusal { fail error_for(refusal) }
  words = viewer.offered_words(state, number)
  view = package_view(number, changed, words, viewer.named_measure(state))
  state.packages.put((viewer.measure_id(), number), Private(viewer.measure_id(), changed))
  http.json_of(200, view)
}

fn error_for(refusal: packages.Refusal) -> error.Error {
  match refusal {
    :package_ended => error.conflict("That package has ended.", code: "package_ended")
    :no_consensus =>
      error.conflict("Not every delegation accepts that package.", code: "no_consensus")
  }
}
