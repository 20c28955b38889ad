// These tests rename delegations on the real server, which is run as in main.tests.
import tasks
import server/scenarios { TestClient, power_loss, start }
import ./main { with_server }
import ./server_helpers { Talks, open_measure, open_talks, refusal, roll_of, send_version, sign_up }

fn Talks.send_renaming(self, by: TestClient, name: Str, new_name: Str) -> scenarios.Reply {
  body = json.object().put("name", name).put("new_name", new_name).finish()
  by.post("{@measure}/delegations/rename", body)
}

fn Talks.rename(self, name: Str, new_name: Str) {
  expect @send_renaming(@chair, name, new_name).status() == 200
}

fn Talks.names(self) -> List<Text> {
  shown = @chair.get(@measure)
  List.filled_by(shown.int_at("delegations.size"), at => shown.text_at("delegations.{at}.name"))
}

fn Talks.seat(self, member: Str, delegation: Str) -> scenarios.Reply {
  body = json.object().put("role", "delegate").put("delegation", delegation).finish()
  @chair.put("{@measure}/seats/{member}", body)
}

test "a renamed delegation keeps its version and its support, also after a restart" with scenarios {
  with_server(() => {
    talks = open_talks(["Vessels shall report. Logs are kept 2 years."])
    Talks { measure, first, chair, chile, japan, .. } = talks
    submitted = "Vessels should report. Logs are kept 5 years."
    _ = send_version(chile, first, submitted)
    _ = send_version(japan, first, "Vessels shall report.")
    _ = japan.put("{first}/options/2/support", "")

    renamed = talks.send_renaming(chair, "Chile", "República de Chile")
    expect renamed.status() == 200
    expect renamed.json_at("delegations")
      == `[{"name":"República de Chile","participating":true},{"name":"Japan","participating":true}]`
    for _ in 0..2 {
      expect chair.get(measure).body == renamed.body
      expect chair.get(first).text_at("text")
        == `Vessels [shall {Japan} | should {República de Chile, Japan}] report. `
          + `[Logs are kept [2 | 5 {República de Chile}] years. {República de Chile} | {Japan}]`
      expect chair.get("{measure}/ready").json_at("paragraphs.0.brackets")
        == `[{"bracket":0,"options":[{"id":2,"words":" should"}]}]`
      expect chair.get("{first}/version?delegation=Rep%C3%BAblica%20de%20Chile").text_at("text")
        == submitted
      expect chair.get("{first}/version?delegation=Chile").status() == 404
      power_loss()
      start([])
    }
  })
}

test "a renamed delegation's delegates carry on, and new ones are seated by its new name"
    with scenarios {
  with_server(() => {
    talks = open_talks(["The closure lasts 72 days."])
    Talks { measure, first, chair, chile, .. } = talks
    talks.rename("Chile", "República de Chile")
    expect chile.get(measure).text_at("delegation") == "República de Chile"
    expect chair.get("{measure}/seats").body
      .contains(`{"member":"carla","role":"delegate","delegation":"República de Chile"}`)
    expect send_version(chile, first, "The closure lasts 90 days.").text_at("text")
      == `The closure lasts [72 | 90 {República de Chile}] days.`

    _ = sign_up("ali")
    expect refusal(talks.seat("ali", "Chile")) == "400 unknown_delegation"
    expect talks.seat("ali", "República de Chile").status() == 200
  })
}

test "open and ended packages, and closed brackets, have the new name" with scenarios {
  with_server(() => {
    talks = open_talks(["The catch limit is 60,000 tonnes.", "The closure lasts 72 days."])
    Talks { measure, first, chair, chile, japan, .. } = talks
    (second, packages) = ("{measure}/paragraphs/2", "{measure}/packages")
    _ = send_version(chile, first, "The catch limit is 70,000 tonnes.")
    _ = send_version(japan, second, "The closure lasts 90 days.")
    _ = chile.post(packages, `{"options":[{"paragraph":1,"option":2},{"paragraph":2,"option":2}]}`)
    _ = japan.put("{packages}/1/support", "")
    _ = japan.post(packages, `{"options":[{"paragraph":1,"option":1},{"paragraph":2,"option":2}]}`)

    talks.rename("Chile", "República de Chile")
    listed = chair.get(packages)
    for at in 0..2 { expect listed.text_at("packages.{at}.status") == "open" }
    expect chair.get("{measure}/ready").json_at("packages") == "[1]"
    expect listed.text_at("packages.0.offered_by") == "República de Chile"
    expect listed.json_at("packages.1.waiting_for") == `["República de Chile"]`

    expect chair.post("{packages}/1/close", "").status() == 200
    talks.rename("República de Chile", "Republic of Chile")
    both = `["Republic of Chile","Japan"]`
    expect chair.get(packages).json_at("packages.0.accepted_by") == both
    for path in [first, second] {
      expect chair.get(path).json_at("brackets.0.agreed.accepted_by") == both
    }
  })
}

test "a renaming has to be the chair's, of a listed delegation, to a name that's free"
    with scenarios {
  with_server(() => {
    talks = open_talks([])
    Talks { measure, chair, chile, observer, .. } = talks
    stranger = sign_up("stranger")
    for new_name in ["República de Chile", "Japan", ""] {
      for seated in [chile, observer] {
        expect refusal(talks.send_renaming(seated, "Chile", new_name)) == "403 not_chair"
      }

      expect talks.send_renaming(stranger, "Chile", new_name).status() == 404
    }

    for new_name in ["Peru", "Japan"] {
      expect talks.send_renaming(chair, "Ghana", new_name).status() == 404
    }

    expect refusal(talks.send_renaming(chair, "Chile", "JAPAN")) == "409 name_taken"
    for body in [`{"name":"Chile"}`, `{"new_name":"República de Chile"}`] {
      expect chair.post("{measure}/delegations/rename", body).status() == 400
    }

    bad_names: List<Text> = ["", " ", "a".repeat(81), "Chi\nle"]
    for bad in bad_names {
      for (name, new_name) in [("Chile", bad[..]), ("Ghana", bad[..]), (bad[..], "Peru")] {
        expect talks.send_renaming(chair, name, new_name).status() == 400
      }
    }

    expect talks.names() == ["Chile", "Japan"]
    talks.rename("Chile", "a".repeat(80))
  })
}

test "a delegation can be given another case, its present name or one that it had" with scenarios {
  with_server(() => {
    talks = open_talks([])
    Talks { measure, chair, .. } = talks
    _ = chair.put("{measure}/delegations", `{"name":"Gana","participating":false}`)
    for (name, new_name) in [("gana", "GHANA"), ("GHANA", "Ghana"), ("Ghana", "Ghana")] {
      talks.rename(name, new_name)
      expect talks.names() == ["Chile", "Japan", new_name]
    }

    before = chair.get(measure)
    expect before.json_at("delegations.2.participating") == "false"
    talks.rename("Chile", "República de Chile")
    talks.rename("República de Chile", "Chile")
    expect chair.get(measure).body == before.body
  })
}

test "a renaming changes no wording, and no other measure" with scenarios {
  with_server(() => {
    talks = open_talks(["Chile shall report monthly."])
    Talks { measure, first, chair, chile, observer, .. } = talks
    other = open_measure(chair, "Bigeye")
    _ = chair.put("{other}/delegations", `{"name":"Chile"}`)
    _ = send_version(chile, first, "Chile shall report yearly.")

    talks.rename("Chile", "República de Chile")
    expect chair.get("{measure}/text").text_at("paragraphs.0.text")
      == `Chile shall report [monthly | yearly {República de Chile}].`
    expect observer.get("{measure}/text").text_at("paragraphs.0.text")
      == "Chile shall report [monthly | yearly]."
    expect chair.get(other).text_at("delegations.0.name") == "Chile"
  })
}

test "each entry of the roll keeps the name that it was made with" with scenarios {
  with_server(() => {
    talks = open_talks([])
    Talks { measure, chair, japan, .. } = talks
    var earlier = roll_of(japan, measure)
    expect earlier[0] == `{"event":"listed","delegation":"Chile","participating":true}`
    talks.rename("Chile", "Republica de Chile")
    talks.rename("Republica de Chile", "República de Chile")
    earlier += [
      renaming("Chile", "Republica de Chile"),
      renaming("Republica de Chile", "República de Chile"),
    ]
    expect roll_of(japan, measure) == earlier

    _ = talks.seat("olga", "República de Chile")
    talks.rename("República de Chile", "Republic of Chile")
    talks.rename("Japan", "Chile")
    _ = chair.put("{measure}/delegations", `{"name":"Chile","participating":false}`)
    power_loss()
    start([])
    expect roll_of(japan, measure)
      == earlier + [
        `{"event":"seated","member":"olga","role":"delegate","delegation":"República de Chile"}`,
        renaming("República de Chile", "Republic of Chile"),
        renaming("Japan", "Chile"),
        `{"event":"listed","delegation":"Chile","participating":false}`,
      ]
  })
}

fn renaming(name: Str, new_name: Str) -> Text {
  json.object().put("event", "renamed").put("delegation", name).put("new_name", new_name).finish()
}

test "the roll shows which delegation a seat was given for, whatever it was called" with scenarios {
  with_server(() => {
    talks = open_talks([])
    Talks { measure, chair, japan, .. } = talks
    _ = sign_up("ali")
    var roll = roll_of(japan, measure)
    talks.rename("japan", "Nauru")
    _ = talks.seat("ali", "Nauru")
    talks.rename("Nauru", "Japan")
    roll += [
      `{"event":"renamed","delegation":"Japan","new_name":"Nauru"}`,
      `{"event":"seated","member":"ali","role":"delegate","delegation":"Nauru"}`,
      `{"event":"renamed","delegation":"Nauru","new_name":"Japan"}`,
    ]
    expect roll_of(japan, measure) == roll

    talks.rename("Japan", "Japan")
    expect talks.send_renaming(chair, "Japan", "Chile").status() == 409
    talks.rename("Japan", "JAPAN")
    power_loss()
    start([])
    expect roll_of(japan, measure) == roll + [renaming("Japan", "JAPAN")]
  })
}

test "a renaming that's retried under its key isn't done again" with scenarios {
  with_server(() => {
    talks = open_talks([])
    with_key = talks.chair.with_header("idempotency-key", "rename-chile-as-republica")
    first = talks.send_renaming(with_key, "Chile", "República de Chile")
    talks.rename("Japan", "Chile")
    earlier = roll_of(talks.japan, talks.measure)
    expect talks.send_renaming(with_key, "Chile", "República de Chile").body == first.body
    expect roll_of(talks.japan, talks.measure) == earlier
    expect talks.names() == ["República de Chile", "Chile"]
  })
}

test "when a renaming races another claim to its name, only one delegation gets it" with scenarios {
  rival_lists = each(true, false)
  with_server(() => {
    talks = open_talks([])
    Talks { measure, chair, .. } = talks
    statuses = simulate(only: [], () => tasks.map_index(2, i => match (i, rival_lists) {
      (0, _) => talks.send_renaming(chair, "Chile", "Peru").status()
      (_, true) => chair.put("{measure}/delegations", `{"name":"PERU"}`).status()
      else => talks.send_renaming(chair, "Japan", "PERU").status()
    }))

    outcome = (statuses[0], statuses[1], talks.names().join(" "))
    expect outcome == match (statuses[0], rival_lists) {
      (200, true) => (200, 200, "Peru Japan")
      (200, false) => (200, 409, "Peru Japan")
      (_, true) => (409, 200, "Chile Japan PERU")
      else => (409, 200, "Chile PERU")
    }
  })
}

test "whatever races or fails, a renaming loses no version and alters no entry" with scenarios {
  with_server(() => {
    talks = open_talks(["Vessels shall report."])
    Talks { measure, first, chair, chile, japan, .. } = talks
    earlier = roll_of(japan, measure)
    replies = simulate(() => tasks.map_index(3, i => match i {
      0 => talks.send_renaming(chair, "Chile", "República de Chile")
      1 => send_version(chile, first, "Vessels should report.")
      else => talks.seat("olga", "Chile")
    }))

    power_loss()
    start([])
    name = talks.names()[0]
    if replies[0].end is :status(200) { expect name == "República de Chile" }
    if replies[1].end is :status(200) {
      expect chair.get(first).text_at("text") == "Vessels [shall | should \{{name}}] report."
    }

    // The seat can only have been given before the renaming.
    is_seated = talks.observer.get(measure).text_at("role") == "delegate"
    if replies[2].end is :status(200) { expect is_seated }
    seating = `{"event":"seated","member":"olga","role":"delegate","delegation":"Chile"}`
    var added = List<Text>()
    if is_seated { added.push(seating) }
    if name != "Chile" { added.push(renaming("Chile", name)) }
    expect roll_of(japan, measure) == earlier + added
  })
}

// The rest renames, lists and seats at random, beside a model of the rules on names and the roll.
table Country | usual: Str    | untidy: Str {
  chile       | "Chile"       | " CHILE"
  turkiye     | "Türkiye"     | "TÜRKIYE "
  japan       | "Japan"       | "japan"
  new_zealand | "New Zealand" | "new  zealand"
}

data Name { country: Country, is_untidy: Bool = false }

fn Name.text(self) -> Text {
  if @is_untidy { @country.untidy } else { @country.usual }
}

type Step = rename(Name, Name) | list(Name) | seat(Name)

// Its roll is plain text, which nothing alters. `seated` is the place of the delegation that olga
// speaks for.
type Model { talks: Talks, listed: List<Name>, roll: List<Text>, seated: Int? = none }

fn Model.find(self, name: Name) -> Int? { @listed.find_where(it => it.country == name.country) }

fn Model.play(edit self, step: Step) {
  match step {
    :rename(name, new_name) => {
      status = @talks.send_renaming(@talks.chair, name.text(), new_name.text()).status()
      match (@find(name), @find(new_name)) {
        (none, _) => expect status == 404
        (some(at), some(other)) if at != other => expect status == 409
        (some(at), _) => {
          expect status == 200
          if @listed[at] != new_name { @roll.push(renaming(@listed[at].text(), new_name.text())) }
          @listed[at] = new_name
        }
      }
    }
    :list(name) => {
      body = json.object().put("name", name.text()).finish()
      expect @talks.chair.put("{@talks.measure}/delegations", body).status() == 200
      if @find(name) is not none { return }
      @listed.push(name)
      @roll.push(`{"event":"listed","delegation":"` + name.text() + `","participating":true}`)
    }
    :seat(name) => {
      found = @find(name)
      expect @talks.seat("olga", name.text()).status() == if found is none { 400 } else { 200 }
      at = found else return
      if @seated == at { return }
      @seated = at
      seating = `{"event":"seated","member":"olga","role":"delegate","delegation":"`
      @roll.push(seating + @listed[at].text() + `"}`)
    }
  }
}

test "names and the roll follow the model through any renamings" (steps: [Step; 16])
    with scenarios {
  with_server(() => {
    talks = open_talks(["Chile shall report monthly."])
    Talks { measure, first, chair, chile, japan, .. } = talks
    _ = send_version(chile, first, "Chile shall report yearly.")
    _ = japan.put("{first}/options/1/support", "")

    listed = [Name { country: :chile }, Name { country: :japan }]
    var model = Model { talks, listed, roll: roll_of(japan, measure) }
    for step in steps {
      model.play(step)
      names = model.listed.map(it => it.text())
      expect talks.names() == names
      expect roll_of(japan, measure) == model.roll
      expect chair.get(first).text_at("text")
        == "Chile shall report [monthly \{{names[1]}} | yearly \{{names[0]}}]."
    }
  })
}
