// Runs the built server on real sockets and files, with a paragraph at the limits: 10,000 bytes and
// 100 delegations, each of which makes 500 changes of its own.
import exec
import json { Json }
import settings
import web

data Login is Json { name: Text, password: Text }
data Joined is Json { token: Text }
data Measure is Json { id: Text }
data Version is Json { text: Text }

const delegations = 100

// Starts the server, and waits until it says that it's ready.
fn start() -> exec.Child {
  program = settings.program("PROGRAM") else panic("PROGRAM isn't set")
  options = exec.Start { output: :pipe, error: :inherit, overrides: exec.any_environment() }
  :started(server) = exec.start(program, options) else panic("the server didn't start")
  if Exec.stream(server, :output)?.next() is none { panic("the server didn't start") }
  server
}

fn join(url: Url, name: Str) -> web.Client {
  var api = web.Client { site: web.site(url) }
  login = json.encode(Login { name, password: "a long password" })
  api.auth = web.bearer_from_secret(api.post_json<Joined>("/join", login).token, url)
  api
}

fn send(api: web.Client, method: Str, path: Url, body: Str = "") -> json.Doc {
  request = web.Request { method, body: :bytes("application/json", body), max_body: 100 << 20 }
  api.request(path, request).json()
}

fn field(name: Str, value: Str) -> Text { json.object().put(name, value).finish() }

fn country(number: Int) -> Text { "Country{number}".pad_end(80, 'x') }

// 2,000 words of five bytes. A delegation's version has its own word in place of every fourth.
fn wording(delegation: Int?) -> Text {
  List
    .filled_by(2_000, at => {
      if delegation is some(number) and at % 4 == 0 {
        " x{number.zero_pad(3)}"
      } else {
        " {at.zero_pad(4)}"
      }
    })
    .join("")
}

fn main() {
  url = settings.url("URL") else panic("URL isn't set")
  var server = start()
  chair = join(url, "chair")
  id = chair.post_json<Measure>("/measures", field("title", "Bigeye tuna")).id
  _ = send(chair, "POST", "/measures/{id}/paragraphs", field("draft", wording(none)))

  var delegates = List<web.Client>()
  for number in 0..delegations {
    name = "delegate{number}"
    delegates.push(join(url, name))
    _ = send(chair, "PUT", "/measures/{id}/delegations", field("name", country(number)))
    seat = json.object().put("role", "delegate").put("delegation", country(number)).finish()
    _ = send(chair, "PUT", "/measures/{id}/seats/{name}", seat)
  }

  // Everyone accepts the first delegation's first word, and then submits a version too.
  version_path: Url = "/measures/{id}/paragraphs/1/version"
  first = send(delegates[0], "PUT", version_path, field("text", wording(0)))
  option = first.at("brackets").item(0).at("options").item(1).at("id").int()
  for delegate in delegates {
    _ = send(delegate, "PUT", "/measures/{id}/paragraphs/1/options/{option}/support")
  }

  for number in 1..delegations {
    _ = send(delegates[number], "PUT", version_path, field("text", wording(number)))
  }

  ready = send(chair, "GET", "/measures/{id}/ready")
  if ready.at("paragraphs").item(0).at("brackets").items().count() != 1 {
    panic("one bracket should be ready")
  }

  _ = send(chair, "POST", "/measures/{id}/paragraphs/1/options/{option}/close")

  _ = exec.stop(server, :kill, 0s)
  server = start()
  combined = send(chair, "GET", "/measures/{id}/text")
  if not combined.at("paragraphs").item(0).at("text").text().starts_with(" x000 0001") {
    panic("the closing is lost")
  }

  for number in 0..delegations {
    version =
      chair.get_json<Version>("/measures/{id}/paragraphs/1/version?delegation={country(number)}")
    if version.text != wording(number) { panic("a version wasn't reproduced") }
  }

  // Each delegation deletes more of a second paragraph's start, so the brackets nest 100 deep.
  draft = wording(none)[1..]
  _ = send(chair, "POST", "/measures/{id}/paragraphs", field("draft", draft))
  for number, delegate in delegates {
    text = draft[50 * (number + 1)..]
    reply = send(delegate, "PUT", "/measures/{id}/paragraphs/2/version", field("text", text))
    if reply.at("parts").item(1).at("text").text() != text {
      panic("an unchanged word is in brackets")
    }
  }

  if exec.stop(server, :term, 10s) is not :exited(0) { panic("the server didn't stop cleanly") }
}
