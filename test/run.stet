// Runs the built server on real sockets and files, with a paragraph at the limits: 10,000 bytes and
// 100 delegations, each of which makes 500 changes of its own.
import exec
import json { Json }
import settings
import web
import ./client {
  agree, country, delegations, field, join, last_options, offer, printed, send, start, wording,
}

data Measure is Json { id: Text }
data Version is Json { text: Text }

// 1,500 words of five bytes, with every third one changed.
fn shorter(change: fn(Text) -> Text) -> Text {
  List
    .filled_by(1_500, at => {
      word = " {at.zero_pad(4)}"
      if at % 3 == 0 { change(word) } else { word }
    })
    .join("")
}

fn roll_of(chair: web.Client, id: Str) -> List<Text> {
  page = send(chair, "GET", "/measures/{id}/roll")
  page.at("entries").items().map(entry => "{entry.json()}")
}

fn main() {
  url = settings.url("URL") else panic("URL isn't set")
  var server = start()
  chair = join(url, "chair")
  id = chair.post_json<Measure>("/measures", field("title", "Bigeye tuna")).id
  _ = send(chair, "POST", "/measures/{id}/paragraphs", field("draft", wording(none)))

  delegates = client.seat_delegates(url, chair, id)

  // Everyone accepts the first delegation's first word, and then submits a version too.
  version_path: Url = "/measures/{id}/paragraphs/1/version"
  first = send(delegates[0], "PUT", version_path, field("text", wording(0)))
  option = first.at("brackets").item(0).at("options").item(1).at("id").int()
  for delegate in delegates {
    _ = send(delegate, "PUT", "/measures/{id}/paragraphs/1/options/{option}/support")
  }

  for number in 1..delegations {
    _ = send(delegates[number], "PUT", version_path, field("text", wording(number)))
  }

  ready = send(chair, "GET", "/measures/{id}/ready")
  if ready.at("paragraphs").item(0).at("brackets").items().count() != 1 {
    panic("one bracket should be ready")
  }

  _ = send(chair, "POST", "/measures/{id}/paragraphs/1/options/{option}/close")

  _ = exec.stop(server, :kill, 0s)
  server = start()
  combined = send(chair, "GET", "/measures/{id}/text")
  if not combined.at("paragraphs").item(0).at("text").text().starts_with(" x000 0001") {
    panic("the closing is lost")
  }

  for number in 0..delegations {
    version =
      chair.get_json<Version>("/measures/{id}/paragraphs/1/version?delegation={country(number)}")
    if version.text != wording(number) { panic("a version wasn't reproduced") }
  }

  // Each delegation deletes more of a second paragraph's start, so the brackets nest 100 deep.
  draft = wording(none)[1..]
  _ = send(chair, "POST", "/measures/{id}/paragraphs", field("draft", draft))
  for number, delegate in delegates {
    text = draft[50 * (number + 1)..]
    reply = send(delegate, "PUT", "/measures/{id}/paragraphs/2/version", field("text", text))
    if reply.at("parts").item(1).at("text").text() != text {
      panic("an unchanged word is in brackets")
    }
  }

  // A package of 50 options closes in each of them.
  agree(chair, delegates, id, offer(chair, id, last_options(chair, id, 1, 50, 1)))
  if not printed(chair, id, 1).ends_with(wording(0).last_bytes(1_000)) {
    panic("the package didn't close whole")
  }

  agree(chair, delegates, id, offer(chair, id, last_options(chair, id, 2, 50, 0)))
  if printed(chair, id, 2).count("[") != 50 { panic("the nested passages weren't kept") }

  // The last version of a third paragraph cuts an insertion off every other version's 500 changes.
  _ = send(chair, "POST", "/measures/{id}/paragraphs", field("draft", shorter(word => word)))
  for number, delegate in delegates {
    own = shorter(
      word => " both" + if number < delegations - 1 { " x{number.zero_pad(3)}" } else { word }
    )
    _ = send(delegate, "PUT", "/measures/{id}/paragraphs/3/version", field("text", own))
  }

  if printed(chair, id, 3).count("both") != 500 { panic("the insertions weren't pooled") }

  // Every delegation gets another name of the greatest length, which adds one entry to the roll.
  text = printed(chair, id, 1)
  var roll = roll_of(chair, id)
  for number in 0..delegations {
    (name, new_name) = (country(number), country(number).replace("Country", "Renamed"))
    body = json.object().put("name", name).put("new_name", new_name)
    _ = send(chair, "POST", "/measures/{id}/delegations/rename", body.finish())
    entry = json.object().put("event", "renamed").put("delegation", name).put("new_name", new_name)
    roll.push(entry.finish())
  }

  _ = exec.stop(server, :kill, 0s)
  server = start()
  if printed(chair, id, 1) != text.replace("Country", "Renamed") {
    panic("the text should differ by just the names")
  }

  if roll_of(chair, id) != roll { panic("the roll should gain just the renamings") }

  if exec.stop(server, :term, 10s) is not :exited(0) { panic("the server didn't stop cleanly") }
}
