// What the tests share that call the server, inside main.tests's `with_server`.
import json
import server/scenarios { Reply, TestClient, anonymous, as_user }

// A measure in which Chile and Japan participate. `measure` is its path, and `first` is its first
// paragraph's. The accounts are chair, carla for Chile, jun for Japan, and the observer olga.
pub data Talks {
  measure: Text,
  first: Text,
  chair: TestClient,
  chile: TestClient,
  japan: TestClient,
  observer: TestClient,
}

// The roll then has five entries. `prefix` begins the title and each account's name.
pub fn open_talks(drafts: [Str] = ["Vessels shall report."], prefix: Str = "") -> Talks {
  (chair, observer) = (sign_up("{prefix}chair"), sign_up("{prefix}olga"))
  measure = open_measure(chair, "{prefix}Bigeye")
  chile = seat_delegate(chair, measure, "{prefix}carla", "Chile")
  japan = seat_delegate(chair, measure, "{prefix}jun", "Japan")
  expect chair.put("{measure}/seats/{prefix}olga", `{"role":"observer"}`).status() == 200
  talks = Talks { measure, first: "{measure}/paragraphs/1", chair, chile, japan, observer }
  for draft in drafts { talks.add(draft) }
  talks
}

pub fn Talks.add(self, draft: Str) {
  body = json.object().put("draft", draft).finish()
  expect @chair.post("{@measure}/paragraphs", body).status() == 201
}

pub fn sign_up(name: Str) -> TestClient {
  as_user(name).with_login(anonymous().post("/join", "name={name}&password={name}+password", :form))
}

// Returns its path.
pub fn open_measure(chair: TestClient, title: Str) -> Text {
  "/measures/{chair.post("/measures", json.object().put("title", title).finish()).text_at("id")}"
}

// Opens an account, lists the delegation if it's new, and seats the account for it.
pub fn seat_delegate(chair: TestClient, measure: Str, name: Str, delegation: Str) -> TestClient {
  delegate = sign_up(name)
  listed = json.object().put("name", delegation).finish()
  expect chair.put("{measure}/delegations", listed).status() == 200
  seat = json.object().put("role", "delegate").put("delegation", delegation).finish()
  expect chair.put("{measure}/seats/{name}", seat).status() == 200
  delegate
}

pub fn send_version(delegate: TestClient, paragraph_path: Str, text: Str) -> Reply {
  delegate.put("{paragraph_path}/version", json.object().put("text", text).finish())
}

// The JSON of each entry on the first page of the roll.
pub fn roll_of(reader: TestClient, measure: Str) -> List<Text> {
  page = reader.get("{measure}/roll")
  expect page.status() == 200
  List.filled_by(page.int_at("entries.size"), at => page.json_at("entries.{at}"))
}

// As in "409 no_consensus".
pub fn refusal(reply: Reply) -> Text { "{reply.status()} {reply.text_at("error")}" }
