// Runs the built server with packages at the limits: one over 50 long paragraphs, and as many open
// as a measure can have.
import exec
import settings
import web
import ./client { Pair, agree, field, join, last_options, offer, printed, send, start, wording }

// Adds 50 paragraphs, numbered from `first`, and submits the versions of each. Returns a proposal
// in each one's last bracket.
fn add_paragraphs(
  chair: web.Client,
  id: Str,
  first: Int,
  draft: Str,
  delegates: [web.Client],
  versions: [Text],
) -> List<Pair> {
  var options = List<Pair>()
  for number in first..first + 50 {
    _ = send(chair, "POST", "/measures/{id}/paragraphs", field("draft", draft))
    for at, text in versions {
      _ = send(
        delegates[at],
        "PUT",
        "/measures/{id}/paragraphs/{number}/version",
        field("text", text),
      )
    }

    options += last_options(chair, id, number, 1, 1)
  }

  options
}

fn main() {
  url = settings.url("URL") else panic("URL isn't set")
  server = start()
  chair = join(url, "chair")
  id = send(chair, "POST", "/measures", field("title", "Bigeye tuna")).at("id").text()
  delegates = client.seat_delegates(url, chair, id)

  // Closing one of 2,020 open packages ends all of the others.
  short = add_paragraphs(chair, id, 1, "Tag cod.", delegates, ["Tag tuna."])
  for _ in 0..20 {
    for delegate in delegates { _ = offer(delegate, id, short) }
    _ = offer(chair, id, short)
  }

  agree(chair, delegates, id, 2_020)
  if send(chair, "GET", "/measures/{id}/packages").at("packages").item(0).at("status").text()
      != "lapsed" {
    panic("the other packages should have lapsed")
  }

  // This takes longer to close than any other write is given.
  versions = List.filled_by(12, at => wording(at))
  agree(
    chair,
    delegates,
    id,
    offer(chair, id, add_paragraphs(chair, id, 51, wording(none), delegates, versions)),
  )
  for number in 51..=100 {
    if not printed(chair, id, number).ends_with(wording(0).last_bytes(20)) {
      panic("the package didn't close whole")
    }
  }

  if exec.stop(server, :term, 10s) is not :exited(0) { panic("the server didn't stop cleanly") }
}
