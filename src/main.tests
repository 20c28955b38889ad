// These tests run the real server on a simulated network, disk and clock.
import json
import tasks
import server/access_test { Customer }
import server/request_search
import server/scenarios { Reply, TestClient, anonymous, as_user, power_loss, start }
import server/two_worlds
import ./server_helpers {
  Talks, open_measure, open_talks, refusal, roll_of, seat_delegate, send_version, sign_up,
}

pub fn with_server(scenario: fn()) { scenarios.run(main, scenario) }

test "a member can open a measure that has a title" with scenarios {
  with_server(() => {
    chair = sign_up("chair")
    expect chair.post("/measures", `{"title":"Bigeye tuna"}`).text_at("title") == "Bigeye tuna"
    expect chair.post("/measures", `{"title":" "}`).status() == 400
    expect anonymous().post("/measures", `{"title":"Bigeye tuna"}`).status() == 401
  })
}

test "each member sees the measure as their seat allows" with scenarios {
  with_server(() => {
    Talks { measure, chair, japan, observer, .. } = open_talks()
    expect chair.get("{measure}/seats").int_at("seats.size") == 4
    expect japan.get(measure).text_at("delegation") == "Japan"
    expect japan.get("/measures").text_at("measures.0.delegations.0.name") == "Chile"
    expect observer.get(measure).text_at("role") == "observer"
    expect not observer.get(measure).contains("Chile")
    expect sign_up("stranger").get(measure).status() == 404

    expect chair.delete("{measure}/seats/jun").status() == 204
    expect japan.get(measure).status() == 404
    expect japan.get("/measures").int_at("measures.size") == 0
  })
}

test "a measure with 100 delegations lists no more, but those can still be marked" with scenarios {
  with_server(() => {
    Talks { measure, chair, .. } = open_talks([])
    delegations = "{measure}/delegations"
    for number in 0..98 {
      expect chair.put(delegations, json.object().put("name", "Country {number}").finish()).status()
        == 200
    }

    entries = roll_of(chair, measure)
    expect refusal(chair.put(delegations, `{"name":"Peru"}`)) == "409 too_many_delegations"
    expect roll_of(chair, measure) == entries
    expect chair.put(delegations, `{"name":"JAPAN","participating":false}`).status() == 200
  })
}

test "an account's measures come 50 to a page" with scenarios {
  with_server(() => {
    chair = sign_up("chair")
    for number in 0..51 { _ = open_measure(chair, "Measure {number}") }

    page = chair.get("/measures")
    expect page.int_at("measures.size") == 50
    rest = chair.get("/measures?from={page.text_at("next").percent_encode()}")
    expect rest.int_at("measures.size") == 1 and not rest.contains(`"next"`)
    expect not page.contains(rest.text_at("measures.0.id"))
  })
}

test "a seat has to be a member's, with a role that the chair can give" with scenarios {
  with_server(() => {
    Talks { measure, chair, .. } = open_talks()
    for seat in [
      `{"role":"chair"}`,
      `{"role":"delegate"}`,
      `{"role":"delegate","delegation":"Peru"}`,
      `{"role":"observer","delegation":"Chile"}`,
    ] {
      expect chair.put("{measure}/seats/olga", seat).status() == 400
    }

    expect chair.put("{measure}/seats/nobody", `{"role":"observer"}`).status() == 404
    expect chair.put("{measure}/seats/chair", `{"role":"observer"}`).status() == 409
    expect chair.delete("{measure}/seats/chair").status() == 409
  })
}

fn send_name(path: Str, name: Str) -> Reply {
  anonymous()
    .post(path, json.object().put("name", name).put("password", "a long password").finish())
}

test "nobody can join under an email address, which the chair couldn't seat" with scenarios {
  with_server(() => {
    refused = send_name("/join", "jun@mofa.example")
    expect refused.status() == 400
    expect refused.text_at("message").contains("email address")
    expect send_name("/login", "jun@mofa.example").status() == 401
  })
}

test "whoever can join can be seated and unseated, whatever marks their name has" with scenarios {
  (before, after) = each(("aki", "mofa.example"), ("", "aki"), ("aki", ""), ("", ""))
  with_server(() => {
    Talks { measure, chair, .. } = open_talks()
    for mark in `@.+-_%/\?#:;&='" é日＠`.chars {
      name = "{before}{mark}{after}"
      joined = send_name("/join", name)
      if joined.status() == 400 and name != "aki.mofa.example" { continue }

      (member, seat) =
        (as_user("new").with_login(joined), "{measure}/seats/{name.percent_encode()}")
      expect chair.put(seat, `{"role":"observer"}`).status() == 200
      expect member.get(measure).status() == 200
      expect chair.delete(seat).status() == 204
      expect member.get(measure).status() == 404
    }
  })
}

test "logging out ends that token, and no other" with scenarios {
  with_server(() => {
    Talks { measure, chile, .. } = open_talks()
    login = anonymous().post("/login", "name=carla&password=carla+password", :form)
    second = as_user("carla again").with_login(login)
    expect second.post("/logout", "").status() == 204
    expect second.get(measure).status() == 401
    expect chile.get(measure).status() == 200
  })
}

test "versions are combined, and each can be selected again" with scenarios {
  with_server(() => {
    Talks { measure, first, chair, chile, japan, observer } = open_talks()
    _ = send_version(chile, first, "Vessels should  report.\n")
    combined = send_version(japan, first, "Vessels should report.")
    expect combined.json_at("parts.1") == `{"bracket":0}`
    expect combined.json_at("brackets.0.options.0.parts") == `[{"bracket":1},{"text":" report"}]`
    expect chair.get("{first}/version?delegation=Chile").text_at("text")
      == "Vessels should  report.\n"

    expect chile.delete("{first}/version").status() == 200
    expect chair.get("{first}/version?delegation=Chile").status() == 404
    expect chair.get("{measure}/text").text_at("paragraphs.0.text")
      == `Vessels [shall | should {Japan}] report.`
    expect observer.get("{measure}/text").text_at("paragraphs.0.text")
      == "Vessels [shall | should] report."
  })
}

// The path of one of a paragraph's options, as in `option_path(talks, "0.options.1")`.
fn option_path(talks: Talks, which: Str) -> Text {
  "{talks.first}/options/{talks.chair.get(talks.first).int_at("brackets.{which}.id")}"
}

test "delegates endorse and withdraw wording" with scenarios {
  with_server(() => {
    talks = open_talks()
    _ = send_version(talks.chile, talks.first, "Vessels should report.")
    support = "{option_path(talks, "0.options.1")}/support"
    expect talks.japan.put(support, "").text_at("text")
      == `Vessels [shall | should {Chile, Japan}] report.`

    withdrawn = talks.chile.delete(support)
    expect withdrawn.json_at("brackets.0.options.1.proposed_by") == `["Chile"]`
    expect withdrawn.json_at("brackets.0.options.1.supported_by") == `["Japan"]`
    expect talks.japan.delete(support).text_at("text") == "Vessels [shall] report."
  })
}

test "a reworded option loses its endorsements and its id" with scenarios {
  with_server(() => {
    talks = open_talks()
    _ = send_version(talks.chile, talks.first, "Vessels should report.")
    should = option_path(talks, "0.options.1")
    _ = talks.japan.put("{should}/support", "")
    expect talks.japan.put(should, `{"words":"may"}`).status() == 403
    expect talks.chile.put(should, `{"words":"may"}`).text_at("text")
      == `Vessels [shall | may {Chile}] report.`
    expect talks.chair.post("{should}/close", "").status() == 404
  })
}

test "an endorsement that races a change of words never lands on the new words" with scenarios {
  with_server(() => {
    talks = open_talks()
    _ = send_version(talks.chile, talks.first, "Vessels should report.")
    support = "{option_path(talks, "0.options.1")}/support"
    replies = simulate(only: [], () => tasks.map_index(2, i => {
      if i == 0 {
        talks.japan.put(support, "")
      } else {
        send_version(talks.chile, talks.first, "Vessels may report.")
      }
    }))

    expect replies[0].status() is 200 | 404
    expect talks.chair.get(talks.first).text_at("text") == `Vessels [shall | may {Chile}] report.`
  })
}

test "the chair is told which brackets are ready, and closes them" with scenarios {
  with_server(() => {
    talks = open_talks()
    Talks { measure, first, chair, chile, japan, observer } = talks
    _ = send_version(chile, first, "Vessels should report.")
    should = option_path(talks, "0.options.1")
    expect chair.get("{measure}/ready").int_at("paragraphs.size") == 0
    expect chair.post("{should}/close", "").text_at("error") == "no_consensus"

    _ = japan.put("{should}/support", "")
    expect chair.get("{measure}/ready").json_at("paragraphs")
      == `[{"number":1,"brackets":[{"bracket":0,"options":[{"id":2,"words":" should"}]}]}]`
    expect japan.post("{should}/close", "").status() == 403
    expect chair.post("{should}/close", "").json_at("brackets.0.agreed.accepted_by")
      == `["Chile","Japan"]`
    expect chair.get("{measure}/ready").int_at("paragraphs.size") == 0

    seen = observer.get(first)
    expect seen.text_at("text") == "Vessels should report."
    expect not seen.contains("Chile") and not seen.contains("Japan")
  })
}

test "after a closing, a delegation carries on from its version brought up to date" with scenarios {
  with_server(() => {
    talks = open_talks()
    _ = send_version(talks.chile, talks.first, "Vessels should report.")
    _ = send_version(talks.japan, talks.first, "Ships shall report.")
    should = option_path(talks, "1.options.1")
    _ = talks.japan.put("{should}/support", "")
    expect talks.chair.post("{should}/close", "").status() == 200

    version = talks.japan.get("{talks.first}/version?delegation=Japan")
    expect version.text_at("text") == "Ships shall report."
    expect version.text_at("up_to_date") == "Ships should report."
    expect send_version(talks.japan, talks.first, "Boats shall report.").text_at("error")
      == "changes_agreed"
    expect send_version(talks.japan, talks.first, "Boats should report.").status() == 200
  })
}

test "brackets on both sides of an agreed sentence outlast a restart" with scenarios {
  with_server(() => {
    talks = open_talks()
    Talks { measure, first, chair, chile, japan, .. } = talks
    _ = send_version(chile, first, "Vessels shall report. Logs are kept.")
    logs = option_path(talks, "0.options.1")
    _ = (japan.put("{logs}/support", ""), chair.post("{logs}/close", ""))
    _ = send_version(japan, first, "Vessels shall report. Fines apply. Logs are kept.")
    _ = send_version(chile, first, "Vessels shall report. Logs are kept. Ports inspect.")

    power_loss()
    start([])
    expect chair.get(first).text_at("text")
      == `Vessels shall report. [{Chile} | Fines apply. {Japan}] Logs are kept. `
        + `[{Japan} | Ports inspect. {Chile}]`
    expect chair.get("{measure}/ready").int_at("paragraphs.size") == 0
    expect chair.get("{first}/version?delegation=Japan").text_at("text")
      == "Vessels shall report. Fines apply. Logs are kept."
  })
}

test "a silent delegation blocks a closing until it stops participating" with scenarios {
  with_server(() => {
    talks = open_talks()
    Talks { measure, first, chair, chile, japan, .. } = talks
    _ = send_version(chile, first, "Vessels should report.")
    _ = send_version(japan, first, "Vessels should report.")
    should = option_path(talks, "0.options.1")
    ghana = seat_delegate(chair, measure, "gifty", "Ghana")
    expect chair.post("{should}/close", "").text_at("error") == "no_consensus"

    // While it objects, the chair can't drop it.
    drop_ghana = `{"name":"Ghana","participating":false}`
    objection = "{option_path(talks, "0.options.0")}/support"
    _ = ghana.put(objection, "")
    expect chair.put("{measure}/delegations", drop_ghana).text_at("error") == "has_position"

    _ = ghana.delete(objection)
    expect chair.put("{measure}/delegations", drop_ghana).status() == 200
    expect ghana.put(objection, "").text_at("error") == "not_participating"
    expect chair.post("{should}/close", "").json_at("brackets.0.agreed.accepted_by")
      == `["Chile","Japan"]`
  })
}

test "a delegation that was away doesn't accept a passage that changed meanwhile" with scenarios {
  with_server(() => {
    Talks { measure, chair, chile, japan, .. } = open_talks()
    ghana = seat_delegate(chair, measure, "gifty", "Ghana")
    (draft, second) = ("Vessels shall report. Logs are kept 2 years.", "{measure}/paragraphs/2")
    _ = chair.post("{measure}/paragraphs", json.object().put("draft", draft).finish())
    _ = send_version(ghana, second, draft)
    _ = chair.put("{measure}/delegations", `{"name":"Ghana","participating":false}`)
    _ = send_version(chile, second, draft.replace("2", "5"))
    _ = send_version(japan, second, "Vessels shall report.")
    _ = japan.put("{second}/options/2/support", "")
    expect chair.post("{second}/options/2/close", "").status() == 200

    _ = chair.put("{measure}/delegations", `{"name":"Ghana"}`)
    sentence = "{second}/options/3"
    expect japan.put("{sentence}/support", "").text_at("text")
      == `Vessels shall report. [Logs are kept 5 years. {Chile, Japan} | {Japan}]`
    expect chair.get("{measure}/ready").int_at("paragraphs.size") == 0
    expect chair.post("{sentence}/close", "").text_at("error") == "no_consensus"
    expect chair.get("{second}/version?delegation=Ghana").text_at("text") == draft

    _ = ghana.put("{sentence}/support", "")
    expect chair.post("{sentence}/close", "").status() == 200
  })
}

test "a delegation that missed a closing inside a passage still supports deleting it"
    with scenarios {
  with_server(() => {
    Talks { measure, first, chair, chile, japan, .. } =
      open_talks(["Vessels shall report. Logs are kept 2 years."])
    _ = send_version(chile, first, "Vessels shall report. Logs are kept 5 years.")
    _ = send_version(japan, first, "Vessels shall report.")
    _ = japan.put("{first}/options/2/support", "")
    expect chair.post("{first}/options/2/close", "").status() == 200

    ghana = seat_delegate(chair, measure, "gifty", "Ghana")
    expect send_version(ghana, first, "Vessels shall report.").text_at("text")
      == `Vessels shall report. [Logs are kept 5 years. {Chile} | {Japan, Ghana}]`
    _ = chile.put("{first}/options/4/support", "")
    closed = chair.post("{first}/options/4/close", "")
    expect closed.text_at("text") == "Vessels shall report."
    expect closed.json_at("brackets.0.agreed.accepted_by") == `["Chile","Japan","Ghana"]`
  })
}

// Chile wants "should" in the first paragraph, and the chair gets it agreed by speaking for Japan
// through another account, which is returned too.
fn bypass_japan() -> (Talks, TestClient) {
  talks = open_talks()
  Talks { measure, first, chair, chile, .. } = talks
  _ = send_version(chile, first, "Vessels should report.")

  extra = seat_delegate(chair, measure, "extra", "Japan")
  _ = extra.put("{first}/options/2/support", "")
  expect chair.post("{first}/options/2/close", "").status() == 200
  _ = chair.delete("{measure}/seats/extra")
  (talks, extra)
}

test "a delegation can find out who spoke for it" with scenarios {
  with_server(() => {
    (talks, extra) = bypass_japan()
    entries = roll_of(talks.japan, talks.measure)
    expect entries == [
      `{"event":"listed","delegation":"Chile","participating":true}`,
      `{"event":"seated","member":"carla","role":"delegate","delegation":"Chile"}`,
      `{"event":"listed","delegation":"Japan","participating":true}`,
      `{"event":"seated","member":"jun","role":"delegate","delegation":"Japan"}`,
      `{"event":"seated","member":"olga","role":"observer"}`,
      `{"event":"seated","member":"extra","role":"delegate","delegation":"Japan"}`,
      `{"event":"closed","paragraph":1,"option":2}`,
      `{"event":"unseated","member":"extra"}`,
    ]
    expect talks.observer.get("{talks.measure}/roll").status() == 403
    expect extra.get("{talks.measure}/roll").status() == 404

    power_loss()
    start([])
    expect roll_of(talks.chair, talks.measure) == entries
  })
}

test "a delegation can find out that a bracket closed while it was marked absent" with scenarios {
  with_server(() => {
    Talks { measure, chair, chile, japan, .. } = bypass_japan().0
    second = "{measure}/paragraphs/2"
    _ = chair.post("{measure}/paragraphs", `{"draft":"Logs are kept."}`)
    _ = send_version(chile, second, "Logs are public.")
    expect chair.post("{second}/options/2/close", "").status() == 409
    for _ in 0..2 {
      _ = chair.put("{measure}/delegations", `{"name":"Japan","participating":false}`)
    }

    expect chair.post("{second}/options/2/close", "").status() == 200
    expect roll_of(japan, measure).size == 10
    _ = chair.put("{measure}/delegations", `{"name":"Japan","participating":true}`)
    expect roll_of(japan, measure)[8..] == [
      `{"event":"listed","delegation":"Japan","participating":false}`,
      `{"event":"closed","paragraph":2,"option":2}`,
      `{"event":"listed","delegation":"Japan","participating":true}`,
    ]
  })
}

test "a request that's refused, changes nothing or is a retry adds nothing to the roll"
    with scenarios {
  with_server(() => {
    Talks { measure, first, chair, japan, .. } = bypass_japan().0
    with_key = chair.with_header("idempotency-key", "seat-extra-as-an-observer")
    _ = with_key.put("{measure}/seats/EXTRA", `{"role":"observer"}`)
    _ = chair.put("{measure}/seats/extra", `{"role":"delegate","delegation":"CHILE"}`)
    _ = chair.put("{measure}/delegations", `{"name":"Ghana","participating":false}`)
    _ = chair.delete("{measure}/seats/olga")
    entries = roll_of(japan, measure)
    expect entries[8..] == [
      `{"event":"seated","member":"extra","role":"observer"}`,
      `{"event":"seated","member":"extra","role":"delegate","delegation":"Chile"}`,
      `{"event":"listed","delegation":"Ghana","participating":false}`,
      `{"event":"unseated","member":"olga"}`,
    ]

    replies = [
      with_key.put("{measure}/seats/EXTRA", `{"role":"observer"}`),
      chair.put("{measure}/seats/jun", `{"role":"delegate","delegation":"japan"}`),
      chair.put("{measure}/delegations", `{"name":"JAPAN"}`),
      chair.delete("{measure}/seats/olga"),
      chair.put("{measure}/seats/jun", `{"role":"delegate","delegation":"Peru"}`),
      japan.delete("{measure}/seats/carla"),
      chair.delete("{measure}/seats/chair"),
      chair.post("{first}/options/2/close", ""),
    ]

    expect replies.map(it => it.status()) == [200, 200, 200, 204, 400, 403, 409, 409]
    expect roll_of(japan, measure) == entries
  })
}

test "each measure's roll starts empty, and a long one comes in pages" with scenarios {
  set_time_limit(2m)
  with_server(() => {
    Talks { chair, .. } = open_talks()
    measure = open_measure(chair, "Sharks")
    expect chair.get("{measure}/roll").body == `{"entries":[]}`
    _ = chair.put("{measure}/seats/olga", `{"role":"observer"}`)
    for at in 0..1_001 {
      listing = json.object().put("name", "Peru").put("participating", at % 2 == 0).finish()
      expect chair.put("{measure}/delegations", listing).status() == 200
    }

    page = chair.get("{measure}/roll")
    expect page.int_at("entries.size") == 1_000 and page.text_at("entries.0.event") == "seated"
    expect chair.get("{measure}/roll?from={page.text_at("next").percent_encode()}").body
      == `{"entries":[{"event":"listed","delegation":"Peru","participating":false},`
        + `{"event":"listed","delegation":"Peru","participating":true}]}`
  })
}

test "whatever races or fails, the roll has what took effect, in that order" with scenarios {
  with_server(() => {
    Talks { measure, first, chair, chile, japan, .. } = open_talks()
    _ = send_version(chile, first, "Vessels should report.")
    earlier = roll_of(japan, measure)
    replies = simulate(() => tasks.map_index(3, i => match i {
      0 => chair.put("{measure}/delegations", `{"name":"Japan","participating":false}`)
      1 => chair.post("{first}/options/2/close", "")
      else => chair.delete("{measure}/seats/olga")
    }))

    power_loss()
    start([])
    took_effect = [
      chair.get(measure).json_at("delegations.1.participating") == "false",
      chair.get(first).contains("agreed"),
      not chair.get("{measure}/seats").contains("olga"),
    ]
    entries = roll_of(japan, measure)
    places = [`"participating":false`, "closed", "unseated"].map(
      word => entries.find_where(it => it.contains(word))
    )
    for at, reply in replies {
      if reply.end is :status(200 | 204) { expect took_effect[at] }
      expect (places[at] is not none) == took_effect[at]
    }

    expect entries[..earlier.size] == earlier[..]
    expect entries.size == earlier.size + took_effect.count(it => it)

    // Japan is silent, so the bracket can only have closed after it was marked absent.
    if places[1] is some(closed) { expect places[0] is some(marked) and marked < closed }
  })
}

test "when a closing races a withdrawal, exactly one of them succeeds" with scenarios {
  with_server(() => {
    talks = open_talks()
    _ = send_version(talks.chile, talks.first, "Vessels should report.")
    should = option_path(talks, "0.options.1")
    _ = talks.japan.put("{should}/support", "")
    statuses = simulate(only: [], () => tasks.map_index(2, i => {
      if i == 0 {
        talks.chair.post("{should}/close", "").status()
      } else {
        talks.japan.delete("{should}/support").status()
      }
    }))

    expect statuses.has(200) and statuses.has(409)
    expect talks.chair.get(talks.first).contains("agreed") == (statuses[0] == 200)
  })
}

// Each run has a different fault inside `simulate`: a crash, a power loss or a failing disk.
test "whatever fails, what was acknowledged is kept" with scenarios {
  with_server(() => {
    talks = open_talks()
    Talks { first, chair, chile, japan, .. } = talks
    _ = send_version(chile, first, "Ships shall notify.")
    (ships, notify) = (option_path(talks, "0.options.1"), option_path(talks, "1.options.1"))
    _ = japan.put("{ships}/support", "")
    replies = simulate(() => tasks.map_index(3, i => match i {
      0 => chair.post("{ships}/close", "")
      1 => japan.put("{notify}/support", "")
      else => send_version(chile, first, "Ships shall notify. Fish.")
    }))

    power_loss()
    start([])
    text = chair.get(first).text_at("text")
    if replies[0].end is :status(200) { expect text.starts_with("Ships ") }
    if replies[1].end is :status(200) { expect text.contains("Japan") }
    if replies[2].end is :status(200) { expect text.contains("Fish") }
  })
}

test "versions that arrive together are all kept" with scenarios {
  with_server(() => {
    Talks { first, chair, chile, japan, .. } = open_talks()
    sent = [(chile, "Ships shall report."), (japan, "Vessels may report.")]
    _ = simulate(only: [], () => tasks.map_index(2, i => send_version(sent[i].0, first, sent[i].1)))
    expect chair.get(first).text_at("text")
      == `[Vessels {Japan} | Ships {Chile}] [shall {Chile} | may {Japan}] report.`
  })
}

test "a version has to be a delegate's, and of a paragraph that exists" with scenarios {
  with_server(() => {
    Talks { measure, first, chair, chile, observer, .. } = open_talks()
    expect send_version(chair, first, "Fish.").status() == 403
    expect send_version(observer, first, "Fish.").status() == 403
    expect send_version(chile, "{measure}/paragraphs/2", "Fish.").status() == 404
    expect send_version(chile, first, "a".repeat(10_001)).status() == 400
    expect send_version(chile, first, "a".repeat(10_000)).status() == 200
  })
}

test "a rewording may fill a version to 10,000 bytes, and no further" with scenarios {
  with_server(() => {
    Talks { first, chair, chile, .. } = open_talks()
    before = send_version(chile, first, "Vessels should report.").body
    expect reword_as_letters(chile, first, 10_001).status() == 400
    expect refusal(reword_as_letters(chile, first, 9_985)) == "409 too_long"
    expect chair.get(first).body == before

    expect reword_as_letters(chile, first, 9_984).status() == 200
    expect chair.get("{first}/version?delegation=Chile").text_at("text").size == 10_000
  })
}

fn reword_as_letters(delegate: TestClient, paragraph_path: Str, count: Int) -> Reply {
  delegate.put("{paragraph_path}/options/2", json.object().put("words", "a".repeat(count)).finish())
}

const offer_in_first = `{"options":[{"paragraph":1,"option":1},{"paragraph":1,"option":2}]}`

test "an observer can't tell which delegation proposed some wording" with scenarios {
  two_worlds.run(with_server, worlds => {
    Talks { measure, first, chair, chile, japan, observer } = open_talks()
    _ = worlds.secretly_either(
      owner: chair,
      outsiders: [observer],
      () => send_version(chile, first, "Vessels should report."),
      () => send_version(japan, first, "Vessels should report."),
    )
    _ = observer.post("{first}/options/2/close", "")
    _ = observer.post("{measure}/packages", offer_in_first)
    worlds.also_get(["{first}/version?delegation=Chile", "{first}/version?delegation=Japan"])
  })
}

type Move = endorse | withdraw | reword | withdraw_version

// The paragraph's options 1, 2 and 3 are "shall", "should" and "may".
fn Move.make(self, delegate: TestClient, path: Str) -> Reply {
  reply = match self {
    :endorse => delegate.put("{path}/options/3/support", "")
    :withdraw => delegate.delete("{path}/options/2/support")
    :reword => delegate.put("{path}/options/2", `{"words":"must"}`)
    :withdraw_version => delegate.delete("{path}/version")
  }

  expect reply.status() == 200
  reply
}

// Each move has a scene of its own, so that none hides what another might give away. An offer would
// take these scenes past the test runner's size limit, so the observer makes it in the others.
test "an observer can't tell which delegation endorsed, withdrew or reworded" with scenarios {
  set_time_limit(5m)
  move = each(Move.all)
  two_worlds.run(
    with_server,
    worlds => {
      Talks { measure, first, chair, chile, japan, observer } = open_talks()
      ghana = seat_delegate(chair, measure, "gifty", "Ghana")
      for delegate in [chile, japan] { _ = send_version(delegate, first, "Vessels should report.") }
      _ = send_version(ghana, first, "Vessels may report.")
      _ = worlds.secretly_either(
        owner: chair,
        outsiders: [observer],
        () => move.make(chile, first),
        () => move.make(japan, first),
      )
      _ = observer.post("{first}/options/3/close", "")
      worlds.also_get([first])
    },
    except: ["POST /measures/:id/packages"],
  )
}

test "an observer can't tell who is behind each listing of an option that's listed twice"
    with scenarios {
  set_time_limit(5m)
  two_worlds.run(with_server, worlds => {
    Talks { measure, chair, chile, japan, observer, .. } = open_talks()
    ghana = seat_delegate(chair, measure, "gifty", "Ghana")
    second = "{measure}/paragraphs/2"
    _ = chair.post("{measure}/paragraphs", `{"draft":"Fish. Log."}`)
    _ = send_version(ghana, second, "Log.")
    _ = worlds.secretly_either(
      owner: chair,
      outsiders: [observer],
      () => {
        _ = send_version(chile, second, "Fish.")
        send_version(japan, second, "Fish. Log.")
      },
      () => {
        _ = send_version(japan, second, "Fish.")
        send_version(chile, second, "Fish. Log.")
      },
    )

    _ = observer.post("{second}/options/1/close", "")
    _ = observer.post("{measure}/packages", offer_in_first)
    seen = observer.get(second)
    expect seen.int_at("brackets.0.options.0.id") == seen.int_at("brackets.0.options.1.id")
  })
}

// The next tests find each route by themselves, and copy the requests that are sent here.
fn set_up_customer(name: Str) -> Customer {
  talks = open_talks(prefix: name)
  Talks { measure, first, chair, chile, japan, observer } = talks
  _ = send_version(chile, first, "{name} shall notify.")
  agreed = option_path(talks, "1.options.1")
  _ = (japan.put("{agreed}/support", ""), chair.post("{agreed}/close", ""))
  _ = chair.get("{first}/version?delegation=Chile")
  _ = chile.put(
    option_path(talks, "0.options.1"),
    json.object().put("words", "{name} ships").finish(),
  )
  support = "{option_path(talks, "0.options.1")}/support"
  _ = (japan.put(support, ""), japan.delete(support), japan.put(support, ""))

  // A bracket that stays ready to close.
  second = "{measure}/paragraphs/2"
  _ = chair.post("{measure}/paragraphs", `{"draft":"Fish."}`)
  for delegate in [chile, japan] { _ = send_version(delegate, second, "{name} fishes.") }

  // A package that stays ready to close, one that stays open, and one that's taken back.
  (third, packages) = ("{measure}/paragraphs/3", "{measure}/packages")
  _ = chair.post("{measure}/paragraphs", `{"draft":"Tag all cod."}`)
  _ = send_version(chile, third, "{name} all tuna.")
  offer = `{"options":[{"paragraph":3,"option":2},{"paragraph":3,"option":4}]}`
  for offerer in [chile, chair, chair] { expect offerer.post(packages, offer).status() == 201 }
  accepted = "{packages}/1/support"
  _ = (japan.put(accepted, ""), japan.delete(accepted), japan.put(accepted, ""))
  _ = chair.delete("{packages}/3")

  _ = chair.put("{measure}/delegations", `{"name":"Gana","participating":false}`)
  _ = chair.post("{measure}/delegations/rename", `{"name":"Gana","new_name":"Ghana"}`)
  spare = seat_delegate(chair, measure, "{name}spare", "Chile")
  Customer {
    people: [chair, chile, japan, observer],
    refused: [
      (chile, "/measures/:id/seats/*"),
      (chile, "/measures/:id/delegations"),
      (chile, "/measures/:id/delegations/rename"),
      (chile, "POST /measures/:id/paragraphs/*"),
      (chile, "/measures/:id/packages/:number/close"),
      (chile, "/measures/:id/ready"),
      (observer, "/measures/:id/ready"),
      (observer, "/measures/:id/roll"),
      (observer, "/measures/:id/paragraphs/:number/version"),
      (observer, "POST PUT DELETE /measures/:id/*"),
    ],
    leavers: [(spare, chair.new_request("DELETE", "{measure}/seats/{name}spare", ""))],
  }
}

test "each route keeps measures apart, and refuses the wrong seats" with scenarios {
  set_time_limit(5m)

  // Accounts belong to no measure, so any chair may name any of them.
  access_test.run(with_server, set_up_customer, [
    :shared_input("PUT /measures/:id/seats/:member", "member"),
    :shared_input("DELETE /measures/:id/seats/:member", "member"),
  ])
}

test "no sequence of requests breaks a rule" (seed: request_search.Seed) with scenarios {
  request_search.run(with_server, seed, set_up_customer)
}
