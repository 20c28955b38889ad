// What the scripts share, to start the built server and call it.
import exec
import json { Json }
import settings
import web

data Login is Json { name: Text, password: Text }
data Joined is Json { token: Text }
pub data Pair { paragraph: Int, option: Int }
data Offer is Json { options: List<Pair> }

pub const delegations = 100

// Starts the server, and waits until it says that it's ready.
pub fn start() -> exec.Child {
  program = settings.program("PROGRAM") else panic("PROGRAM isn't set")
  options = exec.Start { output: :pipe, error: :inherit, overrides: exec.any_environment() }
  :started(server) = exec.start(program, options) else panic("the server didn't start")
  if Exec.stream(server, :output)?.next() is none { panic("the server didn't start") }
  server
}

pub fn join(url: Url, name: Str) -> web.Client {
  var api = web.Client { site: web.site(url) }
  login = json.encode(Login { name, password: "a long password" })
  api.auth = web.bearer_from_secret(api.post_json<Joined>("/join", login).token, url)
  api
}

pub fn send(api: web.Client, method: Str, path: Url, body: Str = "") -> json.Doc {
  request = web.Request { method, body: :bytes("application/json", body), max_body: 100 << 20 }
  api.request(path, request).json()
}

pub fn field(name: Str, value: Str) -> Text { json.object().put(name, value).finish() }

pub fn country(number: Int) -> Text { "Country{number}".pad_end(80, 'x') }

// Lists as many delegations as a measure can have, and returns a delegate of each.
pub fn seat_delegates(url: Url, chair: web.Client, id: Str) -> List<web.Client> {
  var delegates = List<web.Client>()
  for number in 0..delegations {
    name = "delegate{number}"
    delegates.push(join(url, name))
    _ = send(chair, "PUT", "/measures/{id}/delegations", field("name", country(number)))
    seat = json.object().put("role", "delegate").put("delegation", country(number)).finish()
    _ = send(chair, "PUT", "/measures/{id}/seats/{name}", seat)
  }

  delegates
}

// 2,000 words of five bytes. A delegation's version has its own word in place of every fourth.
pub fn wording(delegation: Int?) -> Text {
  List
    .filled_by(2_000, at => {
      if delegation is some(number) and at % 4 == 0 {
        " x{number.zero_pad(3)}"
      } else {
        " {at.zero_pad(4)}"
      }
    })
    .join("")
}

// The option at `position` in each of a paragraph's last `count` brackets.
pub fn last_options(
  chair: web.Client,
  id: Str,
  paragraph: Int,
  count: Int,
  position: Int,
) -> List<Pair> {
  shown = send(chair, "GET", "/measures/{id}/paragraphs/{paragraph}")
  var pairs = List<Pair>()
  for bracket in shown.at("brackets").items() {
    pairs.push(Pair { paragraph, option: bracket.at("options").item(position).at("id").int() })
  }

  pairs.last_items(count)
}

// Returns the package's number.
pub fn offer(by: web.Client, id: Str, options: [Pair]) -> Int {
  send(by, "POST", "/measures/{id}/packages", json.encode(Offer { options })).at("number").int()
}

pub fn agree(chair: web.Client, delegates: [web.Client], id: Str, number: Int) {
  for delegate in delegates {
    _ = send(delegate, "PUT", "/measures/{id}/packages/{number}/support")
  }

  _ = send(chair, "POST", "/measures/{id}/packages/{number}/close")
}

pub fn printed(chair: web.Client, id: Str, paragraph: Int) -> Text {
  send(chair, "GET", "/measures/{id}/paragraphs/{paragraph}").at("text").text()
}
