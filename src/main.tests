// These tests run the real server on a simulated network, disk and clock.
import json
import server/access_test { Customer }
import server/request_search
import server/scenarios { TestClient, anonymous, as_user }

fn with_server(scenario: fn()) { scenarios.run(main, scenario) }

fn sign_up(name: Str) -> TestClient {
  as_user(name).with_login(anonymous().post("/join", "name={name}&password={name}+password", :form))
}

// A measure with two delegations and an observer. `measure` is its path.
data Talks {
  measure: Text,
  chair: TestClient,
  chile: TestClient,
  japan: TestClient,
  observer: TestClient,
}

// `prefix` begins each account's name.
fn open_talks(prefix: Str = "") -> Talks {
  chair = sign_up("{prefix}chair")
  id = chair.post("/measures", json.object().put("title", "{prefix}Bigeye").finish()).text_at("id")
  measure = "/measures/{id}"
  observer = sign_up("{prefix}olga")
  expect chair.put("{measure}/seats/{prefix}olga", `{"role":"observer"}`).status() == 200
  chile = seat_delegate(chair, measure, "{prefix}carla", "Chile")
  japan = seat_delegate(chair, measure, "{prefix}jun", "Japan")
  Talks { measure, chair, chile, japan, observer }
}

fn seat_delegate(chair: TestClient, measure: Str, name: Str, delegation: Str) -> TestClient {
  delegate = sign_up(name)
  listed = json.object().put("name", delegation).finish()
  expect chair.put("{measure}/delegations", listed).status() == 200
  seat = json.object().put("role", "delegate").put("delegation", delegation).finish()
  expect chair.put("{measure}/seats/{name}", seat).status() == 200
  delegate
}

test "a member can open a measure that has a title" with scenarios {
  with_server(() => {
    chair = sign_up("chair")
    expect chair.post("/measures", `{"title":"Bigeye tuna"}`).text_at("title") == "Bigeye tuna"
    expect chair.post("/measures", `{"title":" "}`).status() == 400
    expect anonymous().post("/measures", `{"title":"Bigeye tuna"}`).status() == 401
  })
}

test "each member sees the measure as their seat allows" with scenarios {
  with_server(() => {
    Talks { measure, chair, japan, observer, .. } = open_talks()
    expect chair.get("{measure}/seats").int_at("seats.size") == 4
    expect japan.get(measure).text_at("delegation") == "Japan"
    expect japan.get("/measures").text_at("measures.0.delegations.0.name") == "Chile"
    expect observer.get(measure).text_at("role") == "observer"
    expect not observer.get(measure).contains("Chile")
    expect sign_up("stranger").get(measure).status() == 404

    expect chair.delete("{measure}/seats/jun").status() == 204
    expect japan.get(measure).status() == 404
    expect japan.get("/measures").int_at("measures.size") == 0
  })
}

test "a seat has to be a member's, with a role that the chair can give" with scenarios {
  with_server(() => {
    Talks { measure, chair, .. } = open_talks()
    for seat in [
      `{"role":"chair"}`,
      `{"role":"delegate"}`,
      `{"role":"delegate","delegation":"Peru"}`,
      `{"role":"observer","delegation":"Chile"}`,
    ] {
      expect chair.put("{measure}/seats/olga", seat).status() == 400
    }

    expect chair.put("{measure}/seats/nobody", `{"role":"observer"}`).status() == 404
    expect chair.put("{measure}/seats/chair", `{"role":"observer"}`).status() == 409
    expect chair.delete("{measure}/seats/chair").status() == 409
  })
}

// The next tests find each route by themselves, and copy the requests that are sent here.
fn set_up_customer(name: Str) -> Customer {
  Talks { measure, chair, chile, japan, observer } = open_talks(name)
  spare = seat_delegate(chair, measure, "{name}spare", "Chile")
  Customer {
    people: [chair, chile, japan, observer],
    refused: [
      (chile, "/measures/:id/seats/*"),
      (chile, "/measures/:id/delegations"),
      (observer, "POST PUT DELETE /measures/:id/*"),
    ],
    leavers: [(spare, chair.new_request("DELETE", "{measure}/seats/{name}spare", ""))],
  }
}

test "each route keeps measures apart, and refuses the wrong seats" with scenarios {
  set_time_limit(5m)

  // Accounts belong to no measure, so any chair may name any of them.
  access_test.run(with_server, set_up_customer, [
    :shared_input("PUT /measures/:id/seats/:member", "member"),
    :shared_input("DELETE /measures/:id/seats/:member", "member"),
  ])
}

test "no sequence of requests breaks a rule" (seed: request_search.Seed) with scenarios {
  request_search.run(with_server, seed, set_up_customer)
}
