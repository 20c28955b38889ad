// The routes for negotiating a measure's paragraphs.
import error
import json { Json }
import server/http { Created, Reply, Request, Response, SignedIn }
import server/private_rows { Private }
import server/verbs { Verbs }
import ./access { Viewer }
import ./measure { DelegationId, DelegationName }
import ./paging { PageStart, rows_per_page }
import ./paragraph { Draft, Paragraph, Refusal, Wording }
import ./printing
import ./state { database, State }
import ./views { ParagraphView, ReadyBracket }

pub fn add_routes(edit router: http.Router<Text>) {
  router.read("GET /measures/:id/text", show_text)
  router.read("GET /measures/:id/ready", list_ready)
  router.write("POST /measures/:id/paragraphs", add)
  router.read("GET /measures/:id/paragraphs/:number", show)
  router.read("GET /measures/:id/paragraphs/:number/version", show_version)
  router.write("PUT /measures/:id/paragraphs/:number/version", submit)
  router.write("DELETE /measures/:id/paragraphs/:number/version", withdraw_version)
  router.write("PUT /measures/:id/paragraphs/:number/options/:option", reword)
  router.write("PUT /measures/:id/paragraphs/:number/options/:option/support", endorse)
  router.write("DELETE /measures/:id/paragraphs/:number/options/:option/support", withdraw)
  router.write("POST /measures/:id/paragraphs/:number/options/:option/close", close)
}

pub data PrintedParagraph is Json { number: Int, text: Text }
pub data CombinedText is Json { title: Text, paragraphs: List<PrintedParagraph>, next: Text? }

fn show_text(caller: SignedIn<Text>, request: Request, id: Str, start: PageStart) -> CombinedText {
  database.read(request, state => combined_text(state, id, caller.id, start.from))
}

pub fn combined_text(state: State, id: Str, member_id: Str, from: Str) -> CombinedText {
  viewer = access.viewer_for(state, id, member_id)
  (names, packaged) = (viewer.named_measure(state), viewer.packaged_options(state))
  page = state.paragraphs.all().under(id).page(from, rows_per_page, ((_, number), stored) => {
    text = printing.print(viewer.read_paragraph(stored), names, packaged.get(number) else Set())
    PrintedParagraph { number, text }
  })

  CombinedText { title: viewer.title(state), paragraphs: page.items, next: page.next }
}

data ReadyParagraph is Json { number: Int, brackets: List<ReadyBracket> }
data ReadyList is Json { paragraphs: List<ReadyParagraph>, packages: List<Int>, next: Text? }

fn list_ready(caller: SignedIn<Text>, request: Request, id: Str, start: PageStart) -> ReadyList {
  database.read(request, state => {
    viewer = access.viewer_for(state, id, caller.id)
    viewer.require_chair()
    participants = viewer.measure(state).participants()
    page = state.paragraphs.all()
      .under(id)
      .page(start.from, rows_per_page, ((_, number), stored) => {
        brackets = views.ready_brackets(viewer.read_paragraph(stored), participants)
        if brackets.is_empty() { none } else { ReadyParagraph { number, brackets } }
      })

    open = viewer.open_packages(state)
    packages =
      open.filter_map((number, it) => if it.is_ready(participants) { number } else { none })
    ReadyList { paragraphs: page.items, packages, next: page.next }
  })
}

data NewParagraph is Json { draft: Draft }

fn add(caller: SignedIn<Text>, request: Request, id: Str, new: NewParagraph) -> Response {
  database.write(request, caller, (state, tx) => {
    viewer = access.viewer_for(state, id, tx.user_id)
    viewer.require_chair()
    (number, added) = (state.paragraphs.count_under(id) + 1, Paragraph(new.draft))
    state.paragraphs.insert((id, number), Private(id, added))
    Created(views.paragraph_view(number, added, viewer.named_measure(state))).respond()
  })
}

fn show(caller: SignedIn<Text>, request: Request, id: Str, number: Int) -> ParagraphView {
  database.read(request, state => one_paragraph(state, id, caller.id, number))
}

pub fn one_paragraph(state: State, id: Str, member_id: Str, number: Int) -> ParagraphView {
  viewer = access.viewer_for(state, id, member_id)
  view_of(state, viewer, number, viewer.paragraph(state, number))
}

fn view_of(state: State, viewer: Viewer, number: Int, shown: Paragraph) -> ParagraphView {
  packaged = viewer.packaged_options(state).get(number) else Set()
  views.paragraph_view(number, shown, viewer.named_measure(state), packaged)
}

data Whose is http.Query { delegation: DelegationName }

// `up_to_date` has the wording that has since been agreed, so it's where a new version starts from.
data VersionView is Json { text: Text, up_to_date: Text }

fn show_version(
  caller: SignedIn<Text>,
  request: Request,
  id: Str,
  number: Int,
  whose: Whose,
) -> VersionView {
  database.read(request, state => {
    viewer = access.viewer_for(state, id, caller.id)
    delegation = error.found(viewer.measure(state).find_delegation(whose.delegation))
    found = viewer.paragraph(state, number)
    latest = found.up_to_date(delegation) else fail error.not_found("It has submitted no version.")
    VersionView { text: found.selection(delegation), up_to_date: latest.text }
  })
}

data NewVersion is Json { text: Wording }

fn submit(
  caller: SignedIn<Text>,
  request: Request,
  id: Str,
  number: Int,
  new: NewVersion,
) -> Response {
  as_delegate(caller, request, id, number, (it, delegation) => it.submit(delegation, new.text))
}

fn withdraw_version(caller: SignedIn<Text>, request: Request, id: Str, number: Int) -> Response {
  as_delegate(caller, request, id, number, (it, delegation) => it.withdraw_version(delegation))
}

data NewWords is Json { words: Wording }

fn reword(
  caller: SignedIn<Text>,
  request: Request,
  id: Str,
  number: Int,
  option: Int,
  new: NewWords,
) -> Response {
  as_delegate(
    caller,
    request,
    id,
    number,
    (it, delegation) => it.reword(delegation, option, new.words),
  )
}

fn endorse(
  caller: SignedIn<Text>,
  request: Request,
  id: Str,
  number: Int,
  option: Int,
) -> Response {
  as_delegate(caller, request, id, number, (it, delegation) => it.endorse(delegation, option))
}

fn withdraw(
  caller: SignedIn<Text>,
  request: Request,
  id: Str,
  number: Int,
  option: Int,
) -> Response {
  as_delegate(caller, request, id, number, (it, delegation) => it.withdraw(delegation, option))
}

fn close(caller: SignedIn<Text>, request: Request, id: Str, number: Int, option: Int) -> Response {
  database.write(request, caller, (state, tx) => {
    viewer = access.viewer_for(state, id, tx.user_id)
    viewer.require_chair()
    participants = viewer.measure(state).participants()
    response = change(edit state, viewer, number, it => it.close(option, participants))
    state.record(id, :closed(number, option))
    response
  })
}

// Edits a paragraph on behalf of the caller's delegation.
fn as_delegate(
  caller: SignedIn<Text>,
  request: Request,
  id: Str,
  number: Int,
  make_edit: pure fn(edit Paragraph, DelegationId) fails Refusal,
) -> Response {
  database.write(request, caller, (state, tx) => {
    viewer = access.viewer_for(state, id, tx.user_id)
    delegation = viewer.delegation(state)
    change(edit state, viewer, number, it => make_edit(edit it, delegation))
  })
}

// Saves an edit to a paragraph, and replies with the paragraph as it then stands.
fn change(
  edit state: State,
  viewer: Viewer,
  number: Int,
  make_edit: fn(edit Paragraph) fails Refusal,
) -> Response {
  var changed = viewer.paragraph(state, number)
  make_edit(edit changed) catch refusal { fail error_for(refusal) }
  lapse_outdated(edit state, viewer, number, changed)
  view = view_of(state, viewer, number, changed)
  state.paragraphs.put((viewer.measure_id(), number), Private(viewer.measure_id(), changed))
  http.json_of(200, view)
}

// Ends each open package that has lost one of its options in this paragraph.
pub fn lapse_outdated(edit state: State, viewer: Viewer, number: Int, changed: Paragraph) {
  var open = viewer.open_packages(state)
  if open.is_empty() { return }

  (id, open_ids) = (viewer.measure_id(), changed.open_option_ids())
  for package_number, edit package in open {
    if not package.is_outdated(number, open_ids) { continue }
    package.lapse() catch _ { panic("the package is open") }
    state.packages.put((id, package_number), Private(id, package))
  }
}

pub fn error_for(refusal: Refusal) -> error.Error {
  match refusal {
    :no_such_option =>
      error.new(404, "There's no such option. Its words may have changed.", code: "no_such_option")
    :already_closed => error.conflict("That bracket has closed.", code: "already_closed")
    :no_consensus =>
      error.conflict("Not every delegation accepts that option.", code: "no_consensus")
    :changes_agreed =>
      error.conflict("That would change wording that has been agreed.", code: "changes_agreed")
    :not_proposer =>
      error.forbidden("Only its proposer may reword an option.", code: "not_proposer")
    :too_long => error.conflict("That would make your version too long.", code: "too_long")
    :open_inside =>
      error.conflict("Close the brackets inside that option first.", code: "open_inside")
    :clashing_options =>
      error.conflict("Those options can't all be agreed.", code: "clashing_options")
  }
}
