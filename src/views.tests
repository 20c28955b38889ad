// Plays random negotiations, and checks the rules in NOTES.md on what the API would show. The
// checks read only the views, and a ledger of what each delegation did.
import ./agreed_text
import ./words

type Party = Int where 0 <= it <= 2
type Small = Int where 0 <= it <= 11
type Few = Int where 0 <= it <= 5

// With so few, proposals are often identical.
table Phrase | words: Str {
  nothing    | ""
  cod        | " cod"
  ban        | " ban"
  sentence   | " tuna ban."
}

// `option` picks among all of the paragraph's options.
type Step =
  | submit(by: Party, from: Small, count: Few, phrase: Phrase)
  | withdraw_version(by: Party)
  | reword(by: Party, option: Small, phrase: Phrase)
  | endorse(by: Party, option: Small)
  | withdraw(by: Party, option: Small)
  | close(option: Small)
  | endorse_and_close(option: Small)

const draft = " Log the tuna catch. Tag the shark catch."
const countries: List<Text> = ["Chile", "Japan", "Ghana"]
const everyone: List<DelegationId> = [0, 1, 2]

type Talks {
  paragraph: Paragraph = Paragraph(draft),
  submitted: Map<Text, Text> = Map(),
  endorsed: Set<(Text, Int)> = Set(),
  withdrawn: Set<(Text, Int)> = Set(),
  words_by_id: Map<Int, Text> = Map(),
  turned_down: Set<Text> = Set(),
}

fn Talks.view(self) -> ParagraphView {
  delegations = countries.map(name => measure.Delegation { name })
  paragraph_view(1, @paragraph, Measure { title: "Tuna", delegations })
}

fn has_name(names: List<Text>?, country: Str) -> Bool { names is some(all) and all.has(country) }

// Takes the country's option in each bracket, or `changed.1` in place of the option `changed.0`.
fn select(
  view: ParagraphView,
  parts: [PartView],
  country: Str,
  changed: (Int, Str)? = none,
) -> Text {
  var text = ""
  for part in parts {
    text += part.text else ""
    at = part.bracket else continue
    own = view.brackets[at].options.filter(option => has_name(option.proposed_by, country))
    expect own.size == 1
    if changed is some((id, words)) and id == own[0].id {
      text += words
    } else if own[0].parts is some(inner) {
      text += select(view, inner, country, changed)
    } else {
      text += own[0].words
    }
  }

  text
}

fn is_settled(view: ParagraphView, parts: [PartView]) -> Bool {
  parts.filter_map(part => part.bracket).all(at => view.brackets[at].agreed is not none)
}

fn agreed_words(view: ParagraphView) -> List<Text> {
  view.brackets.filter_map(it => it.agreed?.words)
}

// An option of an open bracket.
fn pick(view: ParagraphView, n: Int) -> OptionView? {
  open = view.brackets.filter(it => it.agreed is none).flat_map(it => it.options)
  if open.is_empty() { none } else { open[n % open.size] }
}

fn Talks.submit(edit self, by: Party, from: Int, count: Int, phrase: Phrase) {
  own = @paragraph.version_of(by) else brackets.Version { delegation: by, text: draft, edits: [] }
  start = agreed_text.bring_up_to_date(draft, @paragraph.agreements, own)
  all = words.split(start)
  at = from % (all.size + 1)
  text = all[..at].join("") + phrase.words + all[min(at + count, all.size)..].join("")
  @paragraph.submit(by, text) catch refusal {
    expect refusal is :changes_agreed and not @paragraph.agreements.is_empty()
    return
  }

  @submitted[countries[by]] = text
  @withdrawn.retain(((country, _)) => country != countries[by])
}

fn Talks.endorse(edit self, by: Party, id: Int) {
  @paragraph.endorse(by, id)
  @endorsed.add((countries[by], id))
  @withdrawn.swap_remove((countries[by], id))
}

fn Talks.close(edit self, id: Int) {
  view = @view()
  option =
    view.brackets.flat_map(it => it.options).first_where(it => it.id == id) else panic("no option")
  is_ready = option.supported_by == countries and is_settled(view, option.parts else [])
  expect ready_brackets(@paragraph, everyone).any(it => it.options.any(one => one.id == id))
    == is_ready
  has_closed = {
    @paragraph.close(id, everyone)
    true
  } catch _ {
    false
  }

  expect has_closed == is_ready
}

fn Talks.play(edit self, step: Step) {
  view = @view()
  match step {
    :submit(by, from, count, phrase) => @submit(by, from, count, phrase)
    :withdraw_version(by) => {
      @paragraph.withdraw_version(by)
      @submitted.swap_remove(countries[by])
    }
    :reword(by, n, phrase) => {
      option = pick(view, n) else return
      if not has_name(option.proposed_by, countries[by]) { return }
      @paragraph.reword(by, option.id, phrase.words) catch refusal {
        expect refusal is :changes_agreed and @turned_down.has(phrase.words.trim())
        return
      }

      @submitted[countries[by]] = select(view, view.parts, countries[by], (option.id, phrase.words))
      @withdrawn.retain(((country, _)) => country != countries[by])
    }
    :endorse(by, n) => @endorse(by, pick(view, n)?.id else return)
    :withdraw(by, n) => {
      id = pick(view, n)?.id else return
      @paragraph.withdraw(by, id)
      @endorsed.swap_remove((countries[by], id))
      @withdrawn.add((countries[by], id))
    }
    :close(n) => @close(pick(view, n)?.id else return)
    :endorse_and_close(n) => {
      id = pick(view, n)?.id else return
      for by in everyone { @endorse(by, id) }
      @close(id)
    }
  }

  if step is not :close(_) | :endorse_and_close(_) {
    expect agreed_words(@view()) == agreed_words(view)
  }
}

fn Talks.check_rules(edit self) {
  view = @view()
  for country, text in @submitted { expect select(view, view.parts, country) == text }

  for option in view.brackets.flat_map(it => it.options) {
    expect @words_by_id.get_or_insert(option.id, option.words) == option.words
    for country in option.supported_by else [] {
      expect @endorsed.has((country, option.id)) or has_name(option.proposed_by, country)
      expect not @withdrawn.has((country, option.id))
    }
  }

  for bracket in view.brackets {
    if bracket.agreed?.words == "" and bracket.options[0].words == "" {
      for option in bracket.options[1..] { @turned_down.add(option.words.trim()) }
    }
  }

  seen_by_observer = json.encode(paragraph_view(1, @paragraph, none))
  expect not countries.any(country => seen_by_observer.contains(country))
}

test "the rules hold throughout any negotiation" (
  openings: [(Small, Few, Phrase); 6],
  steps: List<Step>,
) {
  var talks = Talks {}
  for at, (from, count, phrase) in openings { talks.submit(at % 3, from, count, phrase) }
  for step in steps {
    talks.play(step)
    talks.check_rules()
  }
}
