// Plays random negotiations, and checks the rules in NOTES.md on what the API would show. The
// checks read only the views, and a ledger of what each delegation did.
import ./conduct
import ./measure { Role }
import ./paragraph { Refusal }
import ./paragraph_helpers {
  after_versions, agree_on_id, countries, everyone, final_text, measure_of_three, open_brackets,
  up_to_date_text,
}
import ./words

type Party = Int where 0 <= it <= 2
type Small = Int where 0 <= it <= 11
type Few = Int where 0 <= it <= 5

// With so few, proposals are often identical.
table Phrase | plain: Str   | odd: Str {
  nothing    | ""           | ""
  cod        | " cod"       | " (cod) "
  ban        | " ban"       | ", ban"
  sentence   | " tuna ban." | "\ntuna ban."
  mark       | ","          | "/"
  unspaced   | " Cod"       | "cod"
}

// Where the draft has no space before its first word, that place needs more care.
table Setting | draft: Str {
  indented    | " Log the tuna catch. Tag the shark catch."
  flush       | "Log the tuna catch. Tag the shark catch."
  short       | "Log. Tag"
  odd         | "(a) Log.\nTag, log."
}

// `option` picks among all of the paragraph's options.
type Step =
  | submit(by: Party, from: Small, count: Few, phrase: Phrase)
  | withdraw_version(by: Party)
  | reword(by: Party, option: Small, phrase: Phrase)
  | endorse(by: Party, option: Small)
  | withdraw(by: Party, option: Small)
  | close(option: Small)
  | endorse_and_close(option: Small)

type Talks {
  setting: Setting,
  paragraph: Paragraph,

  // The same talks, with the delegations listed in the opposite order.
  mirrored: Paragraph? = none,

  submitted: Map<Text, Text> = Map(),
  endorsed: Set<(Text, Int)> = Set(),
  withdrawn: Set<(Text, Int)> = Set(),
  words_by_id: Map<Int, Text> = Map(),
  turned_down: Set<Text> = Set(),

  // How each passage that had brackets inside it read when it was struck out.
  struck_as: List<Text> = [],
}

fn Talks.view(self) -> ParagraphView { paragraph_view(1, @paragraph, measure_of_three()) }

fn Talks.words(self, phrase: Phrase) -> Text {
  if @setting is :odd { phrase.odd } else { phrase.plain }
}

// Near a start that has no space, the view may move the spaces around an option's words.
fn Talks.lasting(self, words: Str) -> Text {
  if @setting is :indented { words } else { words.trim() }
}

// Each run of letters, and each mark. Two texts that have the same differ only in their spaces, and
// in no space that parts two words.
fn tokens(text: Str) -> List<Text> {
  var spaced = ""
  for c in text.chars {
    spaced += if c is 'a'..='z' | 'A'..='Z' { "{c}" } else { " {c} " }
  }

  spaced.words().map(it => copy it)
}

fn has_name(names: List<Text>?, country: Str) -> Bool { names is some(all) and all.has(country) }

// Takes the country's option in each bracket, or `changed.1` in place of the option `changed.0`.
fn select(view: ParagraphView, parts: [Part], country: Str, changed: (Int, Str)? = none) -> Text {
  var text = ""
  for part in parts {
    text += part.text else ""
    at = part.bracket else continue
    own = view.brackets[at].options.filter(option => has_name(option.proposed_by, country))
    expect own.size == 1
    if changed is some((id, words)) and id == own[0].id {
      text += words
    } else if own[0].parts is some(inner) {
      text += select(view, inner, country, changed)
    } else {
      text += own[0].words
    }
  }

  text
}

fn is_settled(view: ParagraphView, parts: [Part]) -> Bool {
  parts.filter_map(part => part.bracket).all(at => view.brackets[at].agreed is not none)
}

fn Talks.agreed_words(self, view: ParagraphView) -> List<Text> {
  view.brackets.filter_map(it => it.agreed?.words).map(words => @lasting(words))
}

// Whether `new` begins or ends with all the words of a passage that was struck out.
fn has_struck_words(view: ParagraphView, new: Str) -> Bool {
  all = tokens(new)
  view.brackets.any(it => {
    struck = tokens(it.options[0].words)
    it.agreed is some(agreed)
      and agreed.words.is_blank()
      and not struck.is_empty()
      and (all.first_items(struck.size) == struck[..] or all.last_items(struck.size) == struck[..])
  })
}

// An option of an open bracket.
fn pick(view: ParagraphView, n: Int) -> OptionView? {
  open = view.brackets.filter(it => it.agreed is none).flat_map(it => it.options)
  if open.is_empty() { none } else { open[n % open.size] }
}

// Makes a change for a delegation, or with no `by`, for the chair. The store's rules have to allow
// it, and an observer has to see the same whichever delegation it was.
fn Talks.change(edit self, by: Party?, make: fn(edit Paragraph, DelegationId) fails Refusal) {
  (before, was) = (copy @paragraph, @view())
  make(edit @paragraph, by else 0)
  if by is some(id) { @forget_abandoned(countries[id], was) }
  actor: Role = if by is some(id) { :delegate(id) } else { :chair }
  expect conduct.reproduces_versions(before, @paragraph)
  expect conduct.speaks_only_for_self(actor, before, @paragraph)
  expect @paragraph.agreements == before.agreements
    or conduct.is_by_consensus(before, @paragraph.agreements, everyone)

  if edit @mirrored is some(mirrored) {
    make(edit mirrored, 2 - (by else 0)) catch refusal { panic("only the mirror got {refusal}") }
    expect observed(mirrored) == observed(@paragraph)
  }
}

// The ids of the options that the country's version has.
fn own_ids(view: ParagraphView, country: Str) -> Set<Int> {
  options = view.brackets.flat_map(it => it.options)
  Set.of(options.filter(it => has_name(it.proposed_by, country)).map(it => it.id))
}

// A delegation that takes an option out of its version no longer endorses it.
fn Talks.forget_abandoned(edit self, country: Str, was: ParagraphView) {
  for id in own_ids(was, country).difference(own_ids(@view(), country)) {
    @endorsed.swap_remove((country, id))
  }
}

fn observed(paragraph: Paragraph) -> Text { json.encode(paragraph_view(1, paragraph, none)) }

fn Talks.submit(edit self, by: Party, from: Int, count: Int, phrase: Phrase) {
  start: Text = @paragraph.up_to_date(by)?.text else @setting.draft
  all = words.split(start)
  at = from % (all.size + 1)
  before = all[..at].join("") + @words(phrase)
  after = all[min(at + count, all.size)..].join("")
  var text = before + after

  // Most people space the start properly, but some leave it as it falls.
  if @setting is not :indented and by < 2 {
    space = if at == 0 and words.begins_with_word(after) { " " } else { "" }
    text = copy (before + space + after).trim_start()
  }

  @change(by, (it, who) => it.submit(who, text)) catch refusal {
    expect refusal is :changes_agreed and not @paragraph.agreements.is_empty()
    return
  }

  @submitted[countries[by]] = text
  @withdrawn.retain(((country, _)) => country != countries[by])
}

fn Talks.endorse(edit self, by: Party, id: Int) {
  @change(by, (it, who) => it.endorse(who, id))
  @endorsed.add((countries[by], id))
  @withdrawn.swap_remove((countries[by], id))
}

fn Talks.withdraw(edit self, by: Party, id: Int) {
  @change(by, (it, who) => it.withdraw(who, id))
  @endorsed.swap_remove((countries[by], id))
  @withdrawn.add((countries[by], id))
}

fn Talks.close(edit self, id: Int) {
  view = @view()
  option =
    view.brackets.flat_map(it => it.options).first_where(it => it.id == id) else panic("no option")
  is_ready = option.supported_by == countries and is_settled(view, option.parts else [])
  expect ready_brackets(@paragraph, everyone).any(it => it.options.any(one => one.id == id))
    == is_ready
  has_closed = {
    @change(none, (it, _) => it.close(id, everyone))
    true
  } catch _ {
    false
  }

  expect has_closed == is_ready
  if not has_closed { return }
  @check_closing(view, option)

  bracket = view.brackets.first_where(it => it.options.has(option)) else panic("no bracket")
  if option.words.is_blank() and bracket.options[0].parts is some(inner) {
    @struck_as.push(pieces_with(view, inner, option).join(""))
  }
}

// Whether `new` begins with one of those, if it's moved past the words beside it that it repeats.
fn Talks.has_amended_words(self, new: Str) -> Bool {
  all = tokens(new)
  for struck in @struck_as.map(it => tokens(it)).filter(it => not it.is_empty()) {
    for at in 0..all.size {
      if (all + all)[at..at + all.size].first_items(struck.size) == struck[..] { return true }
    }
  }

  false
}

// The pieces of the text as agreed so far, with the draft's words in each open bracket but the one
// that has the `chosen` option.
fn pieces_with(view: ParagraphView, parts: [Part], chosen: OptionView) -> List<Text> {
  var pieces = List<Text>()
  for part in parts {
    if part.text is some(text) { pieces.push(text) }
    bracket = view.brackets[part.bracket else continue]
    option = bracket.options.first_where(it => it.id == chosen.id) else bracket.options[0]
    if bracket.agreed is some(agreed) {
      pieces.push(agreed.words)
    } else if option.parts is some(inner) {
      pieces += pieces_with(view, inner, chosen)
    } else {
      pieces.push(option.words)
    }
  }

  pieces
}

// A closing changes the text by just the option that everyone was shown. However its spaces had
// moved, it joins no two words and splits none.
fn Talks.check_closing(self, before: ParagraphView, option: OptionView) {
  (pieces, text) = (pieces_with(before, before.parts, option), final_text(@paragraph))
  expect tokens(text) == pieces.flat_map(piece => tokens(piece))
  if @setting is :indented { expect text == pieces.join("") }
  expect @view().brackets.filter_map(it => it.agreed).all(it => it.accepted_by == countries)
}

fn observed_after_endorsing(take paragraph: Paragraph, by: DelegationId, option_id: Int) -> Text {
  paragraph.endorse(by, option_id)
  observed(paragraph)
}

// Tries each option that's left, as if the talks had gone on to agree on it.
fn Talks.check_endings(self) {
  for bracket in @view().brackets.filter(it => it.agreed is none) {
    for option in bracket.options {
      seen = everyone.map(by => observed_after_endorsing(@paragraph, by, option.id))
      expect seen[0] == seen[1] == seen[2]

      var ending = copy self
      for by in everyone { ending.endorse(by, option.id) }
      ending.close(option.id)
    }
  }
}

// A delegation can always submit its version brought up to date. If that's the text that it had,
// every open option stays, and so do their endorsements.
fn Talks.check_resubmitting(self) {
  for version in @paragraph.versions {
    text = up_to_date_text(@paragraph, version.delegation)
    var ending = copy self
    ending.change(version.delegation, (it, who) => it.submit(who, text))
    if text == version.text { expect open_ids(ending.view()) == open_ids(@view()) }
  }
}

fn open_ids(view: ParagraphView) -> List<Int> {
  view.brackets.filter(it => it.agreed is none).flat_map(it => it.options).map(it => it.id)
}

fn Talks.play(edit self, step: Step) {
  view = @view()
  match step {
    :submit(by, from, count, phrase) => @submit(by, from, count, phrase)
    :withdraw_version(by) => {
      @change(by, (it, who) => it.withdraw_version(who))
      @submitted.swap_remove(countries[by])
    }
    :reword(by, n, phrase) => {
      option = pick(view, n) else return
      if not has_name(option.proposed_by, countries[by]) { return }
      new = @words(phrase)
      @change(by, (it, who) => it.reword(who, option.id, new)) catch refusal {
        expect refusal is :changes_agreed
        expect @turned_down.has(new.trim())
          or has_struck_words(view, new)
          or @has_amended_words(new)
        return
      }

      wanted = select(view, view.parts, countries[by], (option.id, new))
      apart = select(view, view.parts, countries[by], (option.id, " {new} "))
      reworded = @paragraph.selection(by)
      expect tokens(reworded) == tokens(apart)
      @submitted[countries[by]] = if @setting is :indented { wanted } else { reworded }
      @withdrawn.retain(((country, _)) => country != countries[by])
    }
    :endorse(by, n) => @endorse(by, pick(view, n)?.id else return)
    :withdraw(by, n) => @withdraw(by, pick(view, n)?.id else return)
    :close(n) => @close(pick(view, n)?.id else return)
    :endorse_and_close(n) => {
      id = pick(view, n)?.id else return
      for by in everyone { @endorse(by, id) }
      @close(id)
    }
  }

  if step is not :close(_) | :endorse_and_close(_) {
    expect @agreed_words(@view()) == @agreed_words(view)
  }
}

fn Talks.check_rules(edit self) {
  view = @view()
  for country, text in @submitted { expect select(view, view.parts, country) == text }

  options = view.brackets.flat_map(it => it.options)
  for option in options {
    expect @words_by_id.get_or_insert(option.id, @lasting(option.words)) == @lasting(option.words)
    for country in option.supported_by else [] {
      expect @endorsed.has((country, option.id))
        or options.any(it => it.id == option.id and has_name(it.proposed_by, country))
      expect not @withdrawn.has((country, option.id))
    }

    for country in countries {
      if @endorsed.has((country, option.id)) { expect has_name(option.supported_by, country) }
    }
  }

  for bracket in view.brackets {
    if bracket.agreed is some(agreed) and @lasting(agreed.words + bracket.options[0].words) == "" {
      for option in bracket.options[1..] { @turned_down.add(option.words.trim()) }
    }
  }

  if is_settled(view, view.parts) {
    agreed = view.parts.map(part => if part.bracket is some(at) {
      view.brackets[at].agreed?.words
    } else {
      part.text
    })

    expect agreed.filter_map(words => words).join("") == view.text
  }

  seen_by_observer = observed(@paragraph)
  expect not countries.any(country => seen_by_observer.contains(country))
}

fn Talks.after(setting: Setting, openings: [(Small, Few, Phrase)]) -> Talks {
  paragraph = Paragraph(setting.draft)
  var talks = Talks { setting, paragraph, mirrored: paragraph }
  for at, (from, count, phrase) in openings { talks.submit(at % 3, from, count, phrase) }
  talks
}

test "the rules hold throughout any negotiation" (
  openings: [(Small, Few, Phrase); 6],
  steps: List<Step>,
) {
  var talks = Talks.after(each(Setting.all), openings)
  for step in steps {
    talks.play(step)
    talks.check_rules()
  }

  talks.check_endings()
  talks.check_resubmitting()
}

test "an endorsement lasts for as long as its option, whatever anyone does to another" (
  openings: [(Small, Few, Phrase); 6],
  step: Step,
) {
  var talks = Talks.after(each(Setting.all), openings)

  // From here on, all support rests on endorsements, and none on the versions.
  for option in talks.view().brackets.flat_map(it => it.options) {
    for by in everyone {
      talks.withdraw(by, option.id)
      talks.endorse(by, option.id)
    }
  }

  talks.play(step)
  talks.check_rules()
}

test "a version that came from rewordings can be submitted again" (
  openings: [(Small, Few, Phrase); 3],
  rewordings: [(Party, Small, Phrase); 4],
  closed: Small?,
) {
  var talks = Talks.after(each(Setting.all), openings)
  for (by, option, phrase) in rewordings { talks.play(:reword(by, option, phrase)) }
  if closed is some(option) { talks.play(:endorse_and_close(option)) }
  talks.check_resubmitting()
}

test "the same words for a passage are pooled, whether they're reworded or submitted" {
  // Each of the passage's words may stay or go, and new ones may come before, between or after.
  pieces = [
    each("", " now"),
    each("", " tuna"),
    each("", " or"),
    each("", " cod"),
    each("", " too"),
  ]
  (head, new) = (each("Tag", ""), pieces.join(""))
  (own_end, other_end) = (" at sea.", each(" at sea.", " at port."))
  var talks = Talks { setting: :flush, paragraph: Paragraph("{head} tuna cod{own_end}".trim()) }
  submitted = "{head}{new}{other_end}".trim()
  talks.paragraph.submit(0, "{head} shark{own_end}".trim())
  is_reworded_first = each(true, false)
  if not is_reworded_first { talks.paragraph.submit(1, submitted) }
  shark = talks.paragraph.brackets
    .flat_map(it => it.options)
    .first_where(it => it.words.contains("shark"))
  talks.paragraph.reword(0, shark?.id else panic("Chile has an option"), new.trim())
  if is_reworded_first { talks.paragraph.submit(1, submitted) }

  apart = own_ids(talks.view(), "Chile").difference(own_ids(talks.view(), "Japan"))
  expect apart.size == if own_end == other_end { 0 } else { 1 }
}

// Reads the printed text with the option at `position` in its bracket `number`, and the draft's in
// the others. Returns what's before that option, and then its own words. Marks stay, and so does
// the end of each bracket.
fn read_to_option(printed: Str, number: Int, position: Int) -> (Text, Text) {
  var before = "", own = "", seen = 0, levels = List<(Int, Int)>()
  for c in printed.replace(" | ", "|").chars {
    if c == '[' {
      levels.push((seen, 0))
      seen += 1
    } else if c == '|' {
      levels[levels.size - 1].1 += 1
    } else {
      if c == ']' and levels.pop()?.0 == number { break }
      if not levels.all(((at, option)) => option == if at == number { position } else { 0 }) {
        continue
      }

      if seen > number { own.push_char(c) } else { before.push_char(c) }
    }
  }

  (before, own)
}

// Cuts the text after this many characters, not counting spaces.
fn cut_after(text: Str, count: Int) -> (Text, Text) {
  var head = "", left = count
  for c in text.chars {
    if left == 0 { break }
    if not c.is_space() { left -= 1 }
    head.push_char(c)
  }

  (head, text[head.size..])
}

// `agreed` is the measure's text if that option is accepted. A reader has to be able to tell
// whether it will be parted from the words before it.
fn check_gap(before: Str, own: Str, agreed: Str) {
  marks = "{before.chars.last() else ' '}{own.chars.first() else ' '}".count("⁀")
  (lead, wording) = (before.trim_suffix("⁀"), own.trim_prefix("⁀"))
  if marks > 0 { expect marks == 1 and not words.space_after(lead).is_empty() }
  if wording.is_empty() { expect not own.starts_with("⁀") }

  count = lead.char_list().count(c => not c.is_space() and c != '⁀' and c != ']')
  if count == 0 or wording.is_blank() or wording.trim_start().starts_with("]") { return }
  (head, tail) = cut_after(agreed, count)
  has_own_space = not words.space_before(wording).is_empty()
  if words.space_before(tail).is_empty() {
    expect marks == 1 or (words.space_after(lead).is_empty() and not has_own_space)
  } else if not words.ends_with_word(head) or not words.begins_with_word(tail.trim_start()) {
    // Between two words, it may be the closing that added the space.
    expect marks == 0
    expect has_own_space or not words.space_after(lead.trim_chars("]")).is_empty()
  }
}

fn Talks.check_printed_gaps(self) {
  printed = printing.print(@paragraph, none)
  open = open_brackets(@paragraph)
  for number, bracket in open {
    supported =
      bracket.options[1..].filter(it => not @paragraph.supporters(bracket.span, it).is_empty())
    for position, option in (copy bracket.options[..1]) + supported {
      var ending = copy @paragraph
      if position > 0 { agree_on_id(edit ending, option.id, everyone) }

      (before, own) = read_to_option(printed, number, position)
      check_gap(before, own, final_text(ending))
    }
  }
}

test "the printed text shows whether each option would be parted from the words before it" (
  openings: [(Small, Few, Phrase); 6],
  steps: List<Step>,
) {
  var talks = Talks.after(each(Setting.all), openings)
  talks.check_printed_gaps()
  for step in steps {
    talks.play(step)
    talks.check_rules()
  }

  talks.check_printed_gaps()
}

fn view_after(draft: Str, texts: [Str]) -> ParagraphView {
  view = paragraph_view(1, after_versions(draft, texts), measure_of_three())
  for by, text in texts { expect select(view, view.parts, countries[by]) == text }
  view
}

test "a first sentence that may be deleted has the space after it" {
  view = view_after("Fish. Log it.", ["Log it.", "Fish. Tag it."])
  expect view.brackets.map(it => it.options.map(option => option.words))
    == [["Fish. ", ""], ["Log", "Tag"]]
}

test "a reworded opening is parted from a passage that its version begins by deleting" {
  var talks = Talks { setting: :flush, paragraph: Paragraph("Log the tuna catch.") }
  talks.paragraph.submit(0, "tuna ban. tuna catch.")
  talks.paragraph.submit(2, " ban.")
  talks.play(:endorse_and_close(1))
  talks.paragraph.submit(1, "Now ban.")
  talks.paragraph.reword(0, talks.paragraph.brackets[0].options[0].id, "cod")
  view = talks.view()
  expect select(view, view.parts, "Chile") == "cod tuna ban. tuna catch."
}

test "an option is listed twice if only some of its proposers have a space after it" {
  options = view_after("Fish. Log.", ["Log.", "Fish.", "Fish. Log."]).brackets[0].options
  expect options.map(it => "{it.id}: {it.words}{(it.proposed_by else []).join("")}")
    == ["1: Fish.Japan", "1: Fish. Ghana", "2: Chile"]
}

test "a delegation whose edits to a passage cancel out has an option in each bracket inside it" {
  var talks = Talks { setting: :flush, paragraph: Paragraph("a b c d e f") }
  talks.paragraph.submit(0, "a b e f")
  talks.paragraph.submit(1, "a b c d X e f")
  talks.paragraph.reword(0, talks.paragraph.brackets[1].options[0].id, " c d")
  talks.paragraph.submit(2, "a b c f")
  view = talks.view()
  expect select(view, view.parts, "Chile") == "a b c d e f"
}

test "an option whose space has moved doesn't run into the word before it when it's agreed" {
  var talks = Talks { setting: :flush, paragraph: Paragraph("Log catch") }
  talks.paragraph.submit(0, "catch")
  talks.paragraph.submit(1, "Log, catch")
  talks.paragraph.reword(0, talks.paragraph.brackets[1].options[0].id, " all")
  for step in [Step.endorse_and_close(0), :endorse_and_close(2)] { talks.play(step) }
  expect talks.view().text == "Log all catch"
}

test "neighboring brackets don't run together, whichever closes first" {
  var talks = Talks { setting: :flush, paragraph: Paragraph("Tag tuna/* daily") }
  talks.paragraph.submit(0, "Tag tuna and* daily")
  talks.paragraph.submit(1, "Tag tuna/cod daily")
  for step in [Step.endorse_and_close(each(1, 3)), :endorse_and_close(1)] { talks.play(step) }
  expect talks.view().text == "Tag tuna and cod daily"
}

// The ids of a choice of options in these parts, innermost first. `picks` says which to take in
// each bracket, or with none to leave it open, unless it's inside a passage that's kept.
fn choose(view: ParagraphView, parts: [Part], picks: [Few?], is_inside: Bool) -> List<Int> {
  var ids = List<Int>()
  for at in parts.filter_map(it => it.bracket) {
    (options, pick) = (view.brackets[at].options, picks[at % picks.size])
    if view.brackets[at].agreed is not none { continue }
    if pick is none and not is_inside {
      ids += choose(view, options[0].parts else [], picks, is_inside: false)
      continue
    }

    option = options[(pick else 0) % options.size]
    ids += choose(view, option.parts else [], picks, is_inside: true) + [option.id]
  }

  ids
}

// The store's rules have to allow it.
fn closed_together(before: Paragraph, ids: [Int]) -> Paragraph {
  var after = copy before
  after.close_together(ids, everyone)
  expect conduct.is_by_package(before, after.agreements, ids, everyone)
  expect conduct.reproduces_versions(before, after)
  expect conduct.speaks_only_for_self(:chair, before, after)
  after
}

test "closing options together is like closing each of them singly, in any order of listing" (
  openings: [(Small, Few, Phrase); 6],
  steps: [Step; 4],
  picks: [Few?; 6],
  later: (Party, Small, Few, Phrase),
) {
  var singly = Talks.after(each(Setting.all), openings)
  for step in steps { singly.play(step) }
  singly.mirrored = none

  (before, view) = (copy singly.paragraph, singly.view())
  ids = choose(view, view.parts, picks, is_inside: false)
  var together = Talks { ..singly, paragraph: closed_together(before, ids) }
  expect together.paragraph == closed_together(before, ids.reversed())
  together.check_rules()

  for id in ids {
    for by in everyone { singly.endorse(by, id) }
    singly.close(id)
  }

  expect open_ids(together.view()) == open_ids(singly.view())
  expect together.paragraph.agreements.map(it => (it.span, tokens(it.words), it.accepted_by))
    == singly.paragraph.agreements.map(it => (it.span, tokens(it.words), it.accepted_by))
  expect tokens(final_text(together.paragraph)) == tokens(final_text(singly.paragraph))

  // Only a space between neighbors can differ, and here no option needs one.
  if singly.setting is :indented {
    expect together.paragraph.agreements == singly.paragraph.agreements
    together.submit(later.0, later.1, later.2, later.3)
    singly.submit(later.0, later.1, later.2, later.3)
    expect together.submitted == singly.submitted
  }
}

test "a package of all of a delegation's options gives the words that it submitted" (
  openings: [(Small, Few, Phrase); 6],
  by: Party,
) {
  talks = Talks.after(each(Setting.all), openings)
  ids = own_ids(talks.view(), countries[by]).keys()
  agreed = printing.print(closed_together(talks.paragraph, ids), none)
  submitted = talks.submitted.get(countries[by]) else panic("it has a version")
  expect tokens(agreed) == tokens(submitted)
  if talks.setting is :indented { expect agreed == submitted }
}

test "neighbors in a package don't run together" {
  var paragraph = Paragraph("Tag tuna/* daily")
  paragraph.submit(0, "Tag tuna and* daily")
  paragraph.submit(1, "Tag tuna/cod daily")
  expect printing.print(closed_together(paragraph, [2, 4]), none) == "Tag tuna and cod daily"
}

test "neighbors in a package get no space for the draft's words that they replace" {
  var paragraph = Paragraph("Tag tuna/cod daily")
  paragraph.submit(0, "Tag (/cod daily")
  paragraph.submit(1, "Tag tuna+cod daily")
  paragraph.reword(0, 3, "red")
  expect printing.print(paragraph, none) == "Tag [tuna | (][/ | + | red ]cod daily"
  expect printing.print(closed_together(paragraph, [2, 5]), none) == "Tag (red cod daily"
}
