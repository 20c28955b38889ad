// These tests run the real server, as those in main.tests do.
import tasks
import server/scenarios { TestClient, power_loss, start }
import server/two_worlds
import ./main { with_server }
import ./server_helpers {
  Talks, open_measure, open_talks, refusal, roll_of, seat_delegate, send_version,
}
import ./views { ParagraphView }

fn Talks.submit(self, by: TestClient, number: Int, text: Str) {
  expect send_version(by, "{@measure}/paragraphs/{number}", text).status() == 200
}

// In each paragraph, option 1 is the draft's and option 2 is the new one.
fn the_trade() -> Talks {
  talks = open_talks(["The catch limit is 60,000 tonnes.", "The closure lasts 72 days."])
  talks.submit(talks.chile, 1, "The catch limit is 70,000 tonnes.")
  talks.submit(talks.japan, 2, "The closure lasts 90 days.")
  talks
}

// The options are 1 "shall", 2 "should", 3 "2", 4 "5", 5 keeping the second sentence and 6
// deleting it.
fn the_logs() -> Talks {
  talks = open_talks(["Vessels shall report. Logs are kept 2 years."])
  talks.submit(talks.chile, 1, "Vessels should report. Logs are kept 5 years.")
  talks.submit(talks.japan, 1, "Vessels shall report.")
  talks
}

// In `options`, "2/1" is paragraph 2's option 1.
fn Talks.offer(self, by: TestClient, options: Str) -> scenarios.Reply {
  pairs = options.words().map(pair => { `{"paragraph":` + pair.replace("/", `,"option":`) + "}" })

  by.post("{@measure}/packages", `{"options":[` + pairs.join(",") + "]}")
}

fn Talks.option(self, pair: Str) -> Text {
  "{@measure}/paragraphs/{pair.replace("/", "/options/")}"
}

fn Talks.agree_singly(self, pair: Str) {
  for delegate in [@chile, @japan] { _ = delegate.put("{@option(pair)}/support", "") }
  expect @chair.post("{@option(pair)}/close", "").status() == 200
}

fn Talks.accept(self, by: TestClient, number: Int) -> scenarios.Reply {
  by.put("{@measure}/packages/{number}/support", "")
}

fn Talks.withdraw(self, by: TestClient, number: Int) -> scenarios.Reply {
  by.delete("{@measure}/packages/{number}/support")
}

fn Talks.take_back(self, by: TestClient, number: Int) -> scenarios.Reply {
  by.delete("{@measure}/packages/{number}")
}

fn Talks.close(self, number: Int) -> scenarios.Reply {
  @chair.post("{@measure}/packages/{number}/close", "")
}

fn Talks.ready(self) -> Text { @chair.get("{@measure}/ready").body }

// A package's JSON, as the chair reads it.
fn Talks.listed(self, number: Int) -> Text {
  @chair.get("{@measure}/packages").json_at("packages.{number - 1}")
}

fn Talks.statuses(self) -> List<Text> {
  page = @chair.get("{@measure}/packages")
  List.filled_by(page.int_at("packages.size"), at => page.text_at("packages.{at}.status"))
}

fn Talks.text(self, number: Int) -> Text {
  @chair.get("{@measure}/text").text_at("paragraphs.{number - 1}.text")
}

fn Talks.excuse(self, delegation: Str) -> scenarios.Reply {
  body = json.object().put("name", delegation).put("participating", false).finish()
  @chair.put("{@measure}/delegations", body)
}

test "an offer is listed for every seat, and without names for an observer" with scenarios {
  with_server(() => {
    talks = the_trade()
    Talks { measure, chile, japan, observer, .. } = talks
    expect japan.get("{measure}/packages").body == `{"packages":[]}`

    offered = talks.offer(chile, "1/2 2/2")
    public = `{"number":1,"status":"open","options":[{"paragraph":1,"option":2,"words":" 70,000"},`
      + `{"paragraph":2,"option":2,"words":" 90"}]`
    expect offered.status() == 201
    expect offered.body
      == public + `,"offered_by":"Chile","accepted_by":["Chile"],"waiting_for":["Japan"]}`
    expect japan.get("{measure}/packages").json_at("packages") == "[{offered.body}]"
    expect observer.get("{measure}/packages").json_at("packages") == "[{public}}]"
    expect talks.offer(observer, "1/2 2/2").status() == 403
  })
}

test "an offer needs 2 to 50 options that can be agreed together" with scenarios {
  with_server(() => {
    talks = the_logs()
    chair = talks.chair
    expect talks.offer(chair, "1/2").status() == 400
    expect talks.offer(chair, "1/2 ".repeat(51)).status() == 400
    expect talks.offer(chair, "1/2 1/99").status() == 404
    expect talks.offer(chair, "1/2 2/1").status() == 404
    for options in ["1/1 1/2", "1/6 1/4", "1/3 1/6", "1/2 ".repeat(50)] {
      expect refusal(talks.offer(chair, options)) == "409 clashing_options"
    }

    expect refusal(talks.offer(chair, "1/2 1/5")) == "409 open_inside"
    expect talks.offer(chair, "1/5 1/4").body
      == `{"number":1,"status":"open","options":[`
        + `{"paragraph":1,"option":5,"words":" Logs are kept 2 years."},`
        + `{"paragraph":1,"option":4,"words":" 5"}],`
        + `"accepted_by":[],"waiting_for":["Chile","Japan"]}`

    talks.agree_singly("1/4")
    expect talks.offer(chair, "1/2 1/5").status() == 201
  })
}

test "an offer's refusals go in order, wherever they are in its list" with scenarios {
  with_server(() => {
    talks = the_logs()
    for number in 2..=3 {
      talks.add("Tag cod.")
      talks.submit(talks.chile, number, "Log tuna daily.")
    }

    talks.agree_singly("3/2")
    expect refusal(talks.offer(talks.chair, "1/5 2/1 2/2")) == "409 clashing_options"
    expect refusal(talks.offer(talks.chair, "1/5 2/1 2/2 3/2")) == "409 already_closed"
    for unknown in ["3/99", "1/99", "4/1"] {
      expect talks.offer(talks.chair, "1/5 2/1 2/2 3/2 {unknown}").status() == 404
    }
  })
}

test "an option is offered with the words that its paragraph shows" with scenarios {
  with_server(() => {
    talks = open_talks(["Fish. Log it."])
    talks.submit(talks.chile, 1, "Log it.")
    talks.submit(talks.japan, 1, "Fish. Tag it.")
    expect talks.offer(talks.japan, "1/4 1/1").json_at("options")
      == `[{"paragraph":1,"option":4,"words":"Tag"},{"paragraph":1,"option":1,"words":"Fish. "}]`
  })
}

test "the chair and each delegation may have 20 open packages" with scenarios {
  with_server(() => {
    talks = the_trade()
    for at, offerer in [talks.chile, talks.japan, talks.chair] {
      for count in 1..=20 {
        expect talks.offer(offerer, "1/2 2/2").int_at("number") == 20 * at + count
      }

      expect refusal(talks.offer(offerer, "1/2 2/2")) == "409 too_many_packages"
      expect refusal(talks.offer(offerer, "1/1 1/2")) == "409 clashing_options"
    }

    _ = talks.take_back(talks.chile, 7)
    expect talks.offer(talks.chile, "1/2 2/2").int_at("number") == 61
  })
}

test "accepting a package and supporting its options are separate" with scenarios {
  with_server(() => {
    talks = the_trade()
    Talks { measure, chair, chile, japan, observer, .. } = talks
    text = chair.get("{measure}/text").body
    _ = talks.offer(japan, "1/2 2/2")
    for _ in 0..2 {
      expect talks.accept(chile, 1).body
        .ends_with(`"offered_by":"Japan","accepted_by":["Chile","Japan"],"waiting_for":[]}`)
    }

    expect chair.get("{measure}/text").body == text
    for _ in 0..2 {
      expect talks.withdraw(japan, 1).json_at("waiting_for") == `["Japan"]`
    }

    expect chair.get("{measure}/text").body == text

    listed = talks.listed(1)
    for pair in ["1/2", "2/2"] {
      expect japan.put("{talks.option(pair)}/support", "").status() == 200
      expect chile.delete("{talks.option(pair)}/support").status() == 200
    }

    for other in [chair, observer] {
      expect talks.accept(other, 1).status() == 403 and talks.withdraw(other, 1).status() == 403
    }

    expect talks.accept(chile, 2).status() == 404
    expect talks.listed(1) == listed
  })
}

test "only whoever offered a package takes it back, and it then stays as it ended" with scenarios {
  with_server(() => {
    talks = the_trade()
    Talks { measure, chair, chile, japan, observer, .. } = talks
    for at, offerer in [chile, chair] {
      number = talks.offer(offerer, "1/2 2/2").int_at("number")
      for other in [[chair, chile][at], japan, observer] {
        expect talks.take_back(other, number).status() == 403
      }
    }

    colleague = seat_delegate(chair, measure, "claudio", "Chile")
    ended = talks.take_back(colleague, 1)
    expect ended.text_at("status") == "lapsed" and ended.body.ends_with(`"accepted_by":["Chile"]}`)
    for reply in [talks.accept(japan, 1), talks.withdraw(chile, 1), talks.take_back(chile, 1)] {
      expect refusal(reply) == "409 package_ended"
    }

    expect talks.listed(1) == ended.body
    expect talks.take_back(chair, 2).text_at("status") == "lapsed"
    expect talks.take_back(chair, 3).status() == 404
  })
}

test "accepting a package is a position for as long as it's open" with scenarios {
  with_server(() => {
    talks = the_trade()
    ghana = seat_delegate(talks.chair, talks.measure, "ghana", "Ghana")
    for _ in 0..2 { _ = talks.offer(ghana, "1/2 2/2") }
    _ = talks.take_back(ghana, 1)
    expect refusal(talks.excuse("Ghana")) == "409 has_position"

    _ = talks.withdraw(ghana, 2)
    expect talks.excuse("Ghana").status() == 200
    expect talks.listed(2).ends_with(`"accepted_by":[],"waiting_for":["Chile","Japan"]}`)
    for reply in [
      talks.offer(ghana, "1/2 2/2"),
      talks.accept(ghana, 2),
      talks.withdraw(ghana, 2),
      talks.take_back(ghana, 2),
    ] {
      expect refusal(reply) == "403 not_participating"
    }
  })
}

test "a package lapses when one of its options goes or loses its id, and not before"
    with scenarios {
  with_server(() => {
    talks = the_logs()
    Talks { measure, chair, chile, japan, .. } = talks
    for options in ["1/5 1/3", "1/2 1/6", "1/1 1/3", "1/2 1/4"] { _ = talks.offer(japan, options) }

    // The passage that's kept gets a new id too, since its alternatives change.
    _ = chile.put(talks.option("1/4"), `{"words":"7"}`)
    expect talks.statuses() == ["lapsed", "open", "open", "lapsed"]

    // Deleting more is another option.
    talks.submit(japan, 1, "Vessels shall")
    expect talks.statuses() == ["lapsed", "lapsed", "open", "lapsed"]
    expect talks.listed(3).ends_with(`"accepted_by":["Japan"],"waiting_for":["Chile"]}`)

    _ = chile.delete("{measure}/paragraphs/1/version")
    expect talks.statuses() == ["lapsed", "lapsed", "lapsed", "lapsed"]
    expect refusal(talks.accept(chile, 3)) == "409 package_ended"
    expect talks.offer(chair, "1/1 1/3").status() == 404
  })
}

test "pooling an insertion takes the replacement's id, its endorsements and its packages"
    with scenarios {
  with_server(() => {
    talks = open_talks(["Vessels shall discard sharks.", "The closure lasts 72 days."])
    Talks { measure, first, chair, chile, japan, .. } = talks
    ghana = seat_delegate(chair, measure, "gifty", "Ghana")
    talks.submit(japan, 1, "Vessels shall not retain sharks.")
    talks.submit(japan, 2, "The closure lasts 90 days.")
    support = "{talks.option("1/2")}/support"
    expect ghana.put(support, "").status() == 200
    expect talks.offer(japan, "1/2 2/2").status() == 201

    expect send_version(chile, first, "Vessels shall not discard sharks.").text_at("text")
      == `Vessels shall [ | not {Chile, Japan}] [discard {Chile} | retain {Japan}] sharks.`
    expect refusal(ghana.put(support, "")) == "404 no_such_option"
    expect talks.statuses() == ["lapsed"] and talks.listed(1).contains(`"words":" not retain"`)
  })
}

test "a package lapses when the passage around one of its brackets is deleted" with scenarios {
  with_server(() => {
    talks = the_logs()
    _ = talks.offer(talks.chile, "1/2 1/4")
    talks.agree_singly("1/6")
    expect talks.statuses() == ["lapsed"]
  })
}

test "a package lapses when one of its brackets closes without it, even on the same option"
    with scenarios {
  with_server(() => {
    talks = the_trade()
    Talks { measure, chair, chile, japan, .. } = talks
    for _ in 0..20 { expect talks.offer(chile, "1/2 2/2").status() == 201 }
    expect refusal(talks.offer(chile, "1/2 2/2")) == "409 too_many_packages"
    expect talks.offer(japan, "1/2 2/2").int_at("number") == 21

    _ = chile.put("{talks.option("2/2")}/support", "")
    expect chair.post("{talks.option("2/2")}/close", "").status() == 200
    expect roll_of(japan, measure).last() == `{"event":"closed","paragraph":2,"option":2}`
    expect talks.statuses() == List.filled(21, "lapsed")
    expect talks.text(1) == `The catch limit is [60,000 | 70,000 {Chile}] tonnes.`
    expect refusal(talks.offer(chile, "1/2 2/2")) == "409 already_closed"
  })
}

const transshipment = "A vessel may transship at sea only with an observer."

// Chile has offered its three changes as package 1, and withdrawn from each of them singly.
fn the_rewrite() -> Talks {
  talks = open_talks(["No vessel shall transship at sea without an observer."])
  talks.submit(talks.chile, 1, transshipment)
  _ = talks.offer(talks.chile, "1/2 1/4 1/6")
  for pair in ["1/2", "1/4", "1/6"] { _ = talks.chile.delete("{talks.option(pair)}/support") }
  talks
}

test "an option that nobody supports singly is printed while it's in an open package"
    with scenarios {
  with_server(() => {
    talks = the_rewrite()
    Talks { measure, chair, chile, japan, observer, .. } = talks
    printed = "[No | A] vessel [shall | may] transship at sea [without | only with] an observer."
    expect talks.listed(1).contains(`"accepted_by":["Chile"]`)
    for reader in [chair, chile, japan, observer] {
      expect reader.get("{measure}/text").text_at("paragraphs.0.text") == printed
      expect reader.get("{measure}/paragraphs/1").text_at("text") == printed
    }

    expect chile.delete("{talks.option("1/2")}/support").text_at("text") == printed

    // The reply to the write that ends the package already leaves its options out.
    for delegate in [chile, japan] { _ = delegate.put("{talks.option("1/1")}/support", "") }
    expect chair.post("{talks.option("1/1")}/close", "").text_at("text")
      == "No vessel [shall] transship at sea [without] an observer."
  })
}

test "a trade closes as one, once everyone accepts it" with scenarios {
  with_server(() => {
    talks = the_trade()
    Talks { measure, chair, chile, japan, observer, .. } = talks
    _ = talks.offer(chile, "1/2 2/2")
    expect refusal(talks.close(1)) == "409 no_consensus"
    _ = talks.accept(japan, 1)
    expect talks.ready() == `{"paragraphs":[],"packages":[1]}`
    expect refusal(chair.post("{talks.option("2/2")}/close", "")) == "409 no_consensus"
    expect japan.post("{measure}/packages/1/close", "").status() == 403

    public =
      `{"number":1,"status":"agreed","options":[{"paragraph":1,"option":2,"words":" 70,000"},`
        + `{"paragraph":2,"option":2,"words":" 90"}]`
    agreed = public + `,"offered_by":"Chile","accepted_by":["Chile","Japan"]}`
    expect talks.close(1).body == agreed
    for _ in 0..2 {
      expect talks.text(1) == "The catch limit is 70,000 tonnes."
      expect talks.text(2) == "The closure lasts 90 days."
      expect roll_of(japan, measure)[5..] == [
        `{"event":"closed","paragraph":1,"option":2,"package":1}`,
        `{"event":"closed","paragraph":2,"option":2,"package":1}`,
      ]
      expect japan.get("{measure}/paragraphs/2/version?delegation=Japan").text_at("text")
        == "The closure lasts 90 days."
      expect refusal(
        send_version(japan, "{measure}/paragraphs/1", "The catch limit is 60,000 tonnes.")
      ) == "409 changes_agreed"
      for reply in [talks.close(1), talks.withdraw(japan, 1), talks.take_back(chile, 1)] {
        expect refusal(reply) == "409 package_ended"
      }

      expect talks.listed(1) == agreed and talks.ready() == `{"paragraphs":[],"packages":[]}`
      expect observer.get("{measure}/packages").json_at("packages.0") == public + "}"
      power_loss()
      start([])
    }
  })
}

test "a package stays ready through other changes, but never outlives its words" with scenarios {
  with_server(() => {
    talks = the_trade()
    Talks { measure, chile, japan, .. } = talks
    _ = (talks.offer(chile, "1/2 2/2"), talks.accept(japan, 1))
    talks.submit(chile, 2, "The fishing closure lasts 72 days.")
    expect talks.statuses() == ["open"] and talks.ready().ends_with(`"packages":[1]}`)

    eighty = japan.put(talks.option("2/2"), `{"words":"80"}`).int_at("brackets.1.options.1.id")
    expect talks.statuses() == ["lapsed"] and talks.ready().ends_with(`"packages":[]}`)
    expect talks.listed(1).contains(`"words":" 90"`)

    expect japan.put(talks.option("2/{eighty}"), `{"words":"90"}`).status() == 200
    for reply in [talks.accept(japan, 1), talks.close(1)] {
      expect refusal(reply) == "409 package_ended"
    }

    expect talks.text(1) == `The catch limit is [60,000 | 70,000 {Chile}] tonnes.`
  })
}

test "supporting every option singly isn't accepting the package" with scenarios {
  with_server(() => {
    talks = the_rewrite()
    for pair in ["1/2", "1/4", "1/6"] { _ = talks.japan.put("{talks.option(pair)}/support", "") }
    expect talks.listed(1).ends_with(`"waiting_for":["Japan"]}`)
    expect talks.ready() == `{"paragraphs":[],"packages":[]}`
    expect refusal(talks.close(1)) == "409 no_consensus"

    _ = (talks.accept(talks.japan, 1), talks.close(1))
    expect talks.text(1) == transshipment
  })
}

test "a package keeps a passage with what it chooses inside" with scenarios {
  with_server(() => {
    talks = the_logs()
    Talks { measure, chair, chile, japan, .. } = talks
    _ = (talks.offer(chair, "1/5 1/4"), talks.accept(chile, 1), talks.accept(japan, 1))
    expect talks.close(1).text_at("status") == "agreed"
    expect talks.text(1)
      == `Vessels [shall {Japan} | should {Chile}] report. Logs are kept 5 years.`
    expect roll_of(japan, measure)[5..] == [
      `{"event":"closed","paragraph":1,"option":5,"package":1}`,
      `{"event":"closed","paragraph":1,"option":4,"package":1}`,
    ]
  })
}

test "a package lists a passage with the draft's words, and keeps it with the agreed ones"
    with scenarios {
  with_server(() => {
    talks =
      open_talks(["Vessels shall report. Logs are kept 2 years.", "The closure lasts 72 days."])
    Talks { chile, japan, .. } = talks
    talks.submit(chile, 1, "Vessels shall report. Logs are kept 5 years.")
    talks.submit(japan, 1, "Vessels shall report.")
    talks.submit(japan, 2, "The closure lasts 90 days.")
    talks.agree_singly("1/2")
    expect talks.offer(chile, "1/3 2/2").text_at("options.0.words") == " Logs are kept 2 years."

    _ = (talks.accept(japan, 1), talks.close(1))
    expect talks.text(1) == "Vessels shall report. Logs are kept 5 years."
  })
}

test "words that a package struck out or turned down can't come back" with scenarios {
  with_server(() => {
    talks = open_talks(["Tag all cod.", "Log tuna."])
    Talks { measure, chile, japan, .. } = talks
    talks.submit(chile, 1, "Tag cod.")
    talks.submit(japan, 2, "Log tuna daily.")
    _ = (talks.offer(chile, "1/2 2/1"), talks.accept(japan, 1), talks.close(1))
    talks.submit(japan, 2, "Log tuna.")
    for at, text in ["Tag all cod.", "Log tuna daily."] {
      expect refusal(send_version(japan, "{measure}/paragraphs/{at + 1}", text))
        == "409 changes_agreed"
    }
  })
}

test "a package waits for a delegation that's listed later" with scenarios {
  with_server(() => {
    talks = the_trade()
    _ = (talks.offer(talks.chile, "1/2 2/2"), talks.accept(talks.japan, 1))
    ghana = seat_delegate(talks.chair, talks.measure, "ghana", "Ghana")
    expect talks.listed(1).ends_with(`"waiting_for":["Ghana"]}`)
    expect refusal(talks.close(1)) == "409 no_consensus"

    _ = talks.accept(ghana, 1)
    expect refusal(talks.excuse("Ghana")) == "409 has_position"
    _ = talks.withdraw(ghana, 1)
    expect talks.excuse("Ghana").status() == 200
    expect talks.accept(ghana, 1).status() == 403
    expect talks.close(1).json_at("accepted_by") == `["Chile","Japan"]`
  })
}

test "closing a package ends those that share a bracket with it" with scenarios {
  with_server(() => {
    talks = the_trade()
    Talks { chair, chile, japan, observer, .. } = talks
    _ = (
      talks.offer(chile, "1/2 2/2"),
      talks.offer(japan, "1/1 2/2"),
      talks.offer(chair, "1/1 2/1"),
    )
    for reply in [
      talks.take_back(chile, 2),
      talks.take_back(chair, 2),
      talks.offer(observer, "1/2 2/2"),
      talks.accept(observer, 2),
    ] {
      expect reply.status() == 403
    }

    expect talks.take_back(chair, 3).text_at("status") == "lapsed"
    _ = (talks.accept(chile, 2), talks.close(2))
    expect talks.statuses() == ["lapsed", "agreed", "lapsed"]
    expect talks.listed(1).ends_with(`"offered_by":"Chile","accepted_by":["Chile"]}`)
    expect talks.text(1) == "The catch limit is 60,000 tonnes."
    expect talks.text(2) == "The closure lasts 90 days."
  })
}

test "a long list of packages comes in pages, and each measure counts its own" with scenarios {
  set_time_limit(2m)
  with_server(() => {
    talks = the_trade()
    Talks { measure, chair, observer, .. } = talks
    for number in 1..=1_001 {
      _ = (talks.offer(chair, "1/2 2/2"), talks.take_back(chair, number))
    }

    page = observer.get("{measure}/packages")
    expect page.int_at("packages.size") == 1_000 and page.int_at("packages.0.number") == 1
    rest = observer.get("{measure}/packages?from={page.text_at("next").percent_encode()}")
    expect rest.int_at("packages.0.number") == 1_001 and not rest.contains("next")

    other = Talks { ..talks, measure: open_measure(chair, "Sharks") }
    delegate = seat_delegate(chair, other.measure, "ghana", "Ghana")
    other.add("Tag all cod.")
    other.submit(delegate, 1, "Log all tuna.")
    expect other.offer(delegate, "1/2 1/4").int_at("number") == 1
    expect talks.ready().ends_with(`"packages":[]}`) and other.ready().ends_with(`"packages":[1]}`)
  })
}

test "when a package's closing races a change that would stop it, just one succeeds"
    with scenarios {
  rival = each(0..4)
  with_server(() => {
    talks = the_trade()
    Talks { chile, japan, .. } = talks
    for options in ["1/2 2/2", "1/1 2/1"] {
      _ = talks.accept(japan, talks.offer(chile, options).int_at("number"))
    }

    statuses = simulate(only: [], () => tasks.map_index(2, i => match (i, rival) {
      (0, _) => talks.close(1).status()
      (_, 0) => talks.withdraw(japan, 1).status()
      (_, 1) => talks.take_back(chile, 1).status()
      (_, 2) => japan.put(talks.option("2/2"), `{"words":"80"}`).status()
      else => talks.close(2).status()
    }))

    expect statuses.sorted() == [200, 409]
    expect (talks.text(1) == "The catch limit is 70,000 tonnes.") == (statuses[0] == 200)
    expect (talks.text(2) == "The closure lasts 90 days.") == (statuses[0] == 200)
  })
}

test "whatever fails, a package closes whole or not at all" with scenarios {
  with_server(() => {
    talks = the_trade()
    Talks { measure, chile, japan, .. } = talks
    _ = (talks.offer(chile, "1/2 2/2"), talks.offer(japan, "1/1 2/2"))
    replies = simulate(() => [talks.accept(japan, 1), talks.close(1)])

    power_loss()
    start([])
    is_agreed = talks.statuses()[0] == "agreed"
    if replies[0].end is :status(200) { expect talks.listed(1).contains(`["Chile","Japan"]`) }
    if replies[1].end is :status(200) { expect is_agreed }
    expect talks.statuses() == if is_agreed { ["agreed", "lapsed"] } else { ["open", "open"] }
    for number in 1..=2 { expect talks.text(number).contains("[") == not is_agreed }
    expect roll_of(japan, measure).size == if is_agreed { 7 } else { 5 }
  })
}

test "an observer can't tell who offered a package, or who accepts it" with scenarios {
  set_time_limit(5m)
  two_worlds.run(with_server, worlds => {
    talks = the_trade()
    Talks { chair, chile, japan, observer, .. } = talks
    _ = worlds.secretly_either(
      owner: chair,
      outsiders: [observer],
      () => talks.offer(chile, "1/2 2/2"),
      () => {
        _ = talks.offer(japan, "1/2 2/2")
        talks.accept(chile, 1)
      },
    )

    _ = talks.offer(observer, "1/2 2/2")
    for path in [talks.option("1/2"), "{talks.measure}/packages/1"] {
      _ = observer.post("{path}/close", "")
    }
  })
}

// The rest plays random negotiations through the API, beside a model of the rules on packages
// that reads only the paragraphs that the API shows.
type Party = chile | japan
type Small = Int where 0 <= it <= 11

// Each `Small` picks among the versions, the options of both paragraphs, or the packages.
type Step =
  | submit(by: Party, version: Small)
  | endorse(by: Party, option: Small)
  | close_singly(option: Small)
  | offer(by: Party?, options: [Small; 2], third: Small?)
  | accept(by: Party, package: Small)
  | withdraw(by: Party, package: Small)
  | take_back(by: Party?, package: Small)
  | close(package: Small, after_accepting: Bool)

const versions: List<Text> = [
  "Ships shall report. Logs are kept 2 years.",
  "Vessels should report. Logs are kept 5 years.",
  "Vessels shall report.",
  "Vessels should report. Logs are public 5 years.",
  "Vessels may report. Logs are kept.",
  "Vessels shall report. Logs are kept 2 years.",
]

// An option of an open bracket. `inside` are the open brackets nested in its bracket, at any depth.
data Shown {
  pair: Text,
  bracket: (Int, Int),
  is_draft: Bool,
  inside: List<(Int, Int)>,
  support: Int,
}

fn open_inside(view: ParagraphView, at: Int) -> List<(Int, Int)> {
  nested = (view.brackets[at].options[0].parts else []).filter_map(it => it.bracket)
  nested
    .filter(inner => view.brackets[inner].agreed is none)
    .flat_map(inner => open_inside(view, inner) + [(view.number, inner)])
}

fn Talks.open_options(self) -> List<Shown> {
  var found = List<Shown>()
  for number in 1..=2 {
    view = json.decode<ParagraphView>(@chair.get("{@measure}/paragraphs/{number}").body)
    for at, bracket in view.brackets {
      if bracket.agreed is not none { continue }
      for option in bracket.options {
        found.push(Shown {
          pair: "{number}/{option.id}",
          bracket: (number, at),
          is_draft: option.id == bracket.options[0].id,
          inside: open_inside(view, at),
          support: option.supported_by?.size else 0,
        })
      }
    }
  }

  found
}

fn offer_refusal(options: [Shown]) -> Text? {
  named = options.map(it => it.bracket)
  removed = options.filter(it => not it.is_draft).flat_map(it => it.inside)
  if Set.of(named).size < named.size or named.any(it => removed.has(it)) {
    return "409 clashing_options"
  }

  unsettled = options.flat_map(it => it.inside).filter(it => not (named + removed).has(it))
  if unsettled.is_empty() { none } else { "409 open_inside" }
}

data Modeled { pairs: List<Text>, by: Party?, accepted: Set<Party>, status: Status = :open }
type Model { talks: Talks, packages: List<Modeled> = [] }

fn Model.client(self, by: Party?) -> TestClient {
  match by {
    some(:chile) => @talks.chile
    some(:japan) => @talks.japan
    none => @talks.chair
  }
}

fn outcome(reply: scenarios.Reply) -> Text {
  if reply.status() < 300 { "done" } else { refusal(reply) }
}

// Expects a write to a package to get this answer while it's open. Returns whether it was done.
fn Model.is_done(self, at: Int, reply: scenarios.Reply, while_open: Str = "done") -> Bool {
  wanted = if @packages[at].status is :open { while_open } else { "409 package_ended" }
  expect outcome(reply) == wanted
  wanted == "done"
}

fn Model.play(edit self, step: Step) {
  (options, count) = (@talks.open_options(), @packages.size)
  match step {
    :submit(by, n) =>
      _ = send_version(@client(by), "{@talks.measure}/paragraphs/{n / 6 + 1}", versions[n % 6])
    :endorse(by, n) if not options.is_empty() =>
      _ = @client(by).put("{@talks.option(options[n % options.size].pair)}/support", "")
    :close_singly(n) if not options.is_empty() => {
      option = options[n % options.size]
      reply = @talks.chair.post("{@talks.option(option.pair)}/close", "")
      expect (reply.status() == 200)
        == (option.support == 2 and (not option.is_draft or option.inside.is_empty()))
    }
    :offer(by, two, third) if not options.is_empty() => {
      picks = [some(two[0]), some(two[1]), third].filter_map(it => it)
      chosen = picks.map(n => options[n * options.size / 12])
      pairs = chosen.map(it => it.pair)
      open = @packages.count(it => it.by == by and it.status is :open)
      wanted = offer_refusal(chosen) else if open < 20 { "done" } else { "409 too_many_packages" }
      expect outcome(@talks.offer(@client(by), pairs.join(" "))) == wanted
      accepted = Set.of(Party.all.filter(it => it == by))
      if wanted == "done" { @packages.push(Modeled { pairs, by, accepted }) }
    }
    :accept(by, n) if count > 0 => if @is_done(
      n % count,
      @talks.accept(@client(by), n % count + 1),
    ) {
      @packages[n % count].accepted.add(by)
    }
    :withdraw(by, n) if count > 0 => if @is_done(
      n % count,
      @talks.withdraw(@client(by), n % count + 1),
    ) {
      @packages[n % count].accepted.swap_remove(by)
    }
    :take_back(by, n) if count > 0 => {
      reply = @talks.take_back(@client(by), n % count + 1)
      if @packages[n % count].by != by {
        expect reply.status() == 403
      } else if @is_done(n % count, reply) {
        @packages[n % count].status = :lapsed
      }
    }
    :close(n, after_accepting) if count > 0 => {
      if after_accepting {
        for by in Party.all { @play(:accept(by, n)) }
      }

      wanted = if @packages[n % count].accepted.size == 2 { "done" } else { "409 no_consensus" }
      if @is_done(n % count, @talks.close(n % count + 1), wanted) {
        @packages[n % count].status = :agreed
      }
    }
    else => {}
  }
}

fn Model.check(edit self) {
  open = @talks.open_options().map(it => it.pair)
  listed = json.decode<PackageList>(@talks.chair.get("{@talks.measure}/packages").body).packages
  var ready = List<Int>()
  expect listed.size == @packages.size
  for at, edit it in @packages {
    if it.status is :open and not it.pairs.all(pair => open.has(pair)) { it.status = :lapsed }
    if it.status is :agreed { expect not it.pairs.any(pair => open.has(pair)) }
    if it.status is :open and it.accepted.size == 2 { ready.push(at + 1) }
    expect listed[at].status == it.status
    expect (listed[at].accepted_by else []).map(name => name.lower_ascii())
      == Party.all.filter(party => it.accepted.has(party)).map(party => copy party.name)
  }

  expect @talks.ready().ends_with(`"packages":` + json.encode(ready) + "}")
}

test "packages follow the model throughout any negotiation" (
  offers: [(Party?, [Small; 2], Small?); 4],
  steps: [Step; 12],
) with scenarios {
  set_time_limit(2m)
  with_server(() => {
    var model = Model { talks: open_talks([versions[5], versions[5]]) }
    for step in [
      Step.submit(:chile, 1),
      :submit(:japan, 2),
      :submit(:chile, 9),
      :submit(:japan, 10),
    ] {
      model.play(step)
    }

    for (by, two, third) in offers { model.play(:offer(by, two, third)) }
    for step in steps {
      model.play(step)
      model.check()
    }
  })
}
