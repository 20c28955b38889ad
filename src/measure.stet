// A conservation measure under negotiation, and who takes part in it.
import unicode

const max_delegations = 100

pub type Title = Text where it.size <= 500 and is_one_line(it), "must be one line of 1 to 500 bytes"

pub type DelegationName = Text
  where it.size <= 80 and is_one_line(it), "must be one line of 1 to 80 bytes"

// A delegation's position in its measure's list. Paragraphs hold only these, so that a reply can't
// name a country without the list, which access.stet keeps from observers.
pub type DelegationId = Int where 0 <= it < max_delegations

pub data Delegation { name: DelegationName, is_participating: Bool = true }

// Delegations are only ever added at the end, so their ids don't change.
pub data Measure { title: Title, delegations: List<Delegation> = [] }
  where delegations.size <= max_delegations

pub type Role = chair | delegate(DelegationId) | observer

pub data Seat { member_name: Text, role: Role }

fn is_one_line(text: Str) -> Bool {
  not unicode.trim(text).is_empty()
    and text.chars.all(c => not c.is_unsafe_to_print() and c != '\n')
}

// Names that differ only in case or spacing have the same key, and are the same delegation.
pub fn key_of(name: Str) -> Text { unicode.name_key(unicode.words(name).join(" ")) }

// A list that was saved while the spaces between words still told names apart may have both
// "New Zealand" and "New  Zealand". So a name that's spaced just like `name` comes first.
pub fn Measure.find_delegation(self, name: Str) -> DelegationId? {
  (as_spaced, key) = (unicode.name_key(name), key_of(name))
  try (@delegations.find_where(it => unicode.name_key(it.name) == as_spaced)
    else @delegations.find_where(it => key_of(it.name) == key))
}

// The delegations whose consent it takes to close a bracket.
pub fn Measure.participants(self) -> List<DelegationId> {
  claim every id, delegation in @delegations { result.has(id) == delegation.is_participating }

  var ids = List<DelegationId>()
  for id, delegation in @delegations {
    if delegation.is_participating { ids.push(id) }
  }

  ids
}

pub spec fn Measure.names_are(self, names: [Text], ids: [DelegationId]) -> Bool {
  names.size == ids.size and every at, id in ids { @delegations.get(id)?.name == names[at] }
}

pub fn Measure.names_of(self, ids: [DelegationId]) -> List<Text> {
  claim @names_are(result, ids)

  ids.map(id => @delegations[id].name)
}

// Returns none if the measure has no room for another.
pub fn Measure.find_or_add_delegation(edit self, name: DelegationName) -> DelegationId? {
  claim if (old self).has_unique_names() { @has_unique_names() }

  if @find_delegation(name) is some(id) { return id }
  id = try DelegationId.of(@delegations.size)
  @delegations.push(Delegation { name })
  id
}

pub data NameTaken {}

spec fn Measure.has_unique_names(self) -> Bool {
  every a, one in @delegations {
    every b, other in @delegations { a == b or key_of(one.name) != key_of(other.name) }
  }
}

// Just the one name differs. Everyone keeps their place, and their say in what closes.
pub spec fn Measure.is_renaming_of(self, before: Measure, id: DelegationId, name: Str) -> Bool {
  @title == before.title
    and @delegations.size == before.delegations.size
    and every at, was in before.delegations {
      @delegations[at].is_participating == was.is_participating
        and if at == id { @delegations[at].name == name } else { @delegations[at].name == was.name }
    }
}

pub fn Measure.rename(edit self, id: DelegationId, new_name: DelegationName) {
  claim fails
    == ((old @delegations)[id].name != new_name
      and any other, it in old @delegations { other != id and key_of(it.name) == key_of(new_name) })

  claim if fails { self == old self } else { @is_renaming_of(old self, id, new_name) }
  claim if (old self).has_unique_names() { @has_unique_names() }

  if new_name == @delegations[id].name { return }

  key = key_of(new_name)
  for other, delegation in @delegations {
    if other != id and key_of(delegation.name) == key { fail NameTaken {} }
  }

  @delegations[id].name = new_name
}

test "a delegation is listed once, however its name is typed" {
  var measure = Measure { title: "Bigeye tuna" }
  expect measure.find_or_add_delegation("Chile") == 0
  expect measure.find_or_add_delegation("Côte d'Ivoire") == 1
  expect measure.find_or_add_delegation("CÔTE D'IVOIRE") == 1
  expect measure.find_delegation("Japan") is none
}

test "the spaces around and between a name's words make no difference" {
  measure = Measure { title: "Bigeye tuna", delegations: [Delegation { name: "New Zealand" }] }
  name = each(" new zealand ", "New  Zealand", "New\u{a0}Zealand", "NEW \u{3000}ZEALAND")
  expect measure.find_delegation(name) == 0
  expect measure.find_delegation("NewZealand") is none
}

test "names that were saved in two spacings are each found by their own" {
  delegations = [Delegation { name: "New Zealand" }, Delegation { name: "New  Zealand" }]
  measure = Measure { title: "Bigeye tuna", delegations }
  expect measure.find_delegation("new zealand") == 0
  expect measure.find_delegation("new  zealand") == 1
}

test "a delegation can take any name but another's" {
  var measure = Measure { title: "Bigeye tuna" }
  for name in ["Turkey", "New Zealand"] { _ = measure.find_or_add_delegation(name) }
  expect measure.rename(0, each("New Zealand", " new  ZEALAND")) fails NameTaken {}

  name: DelegationName = each("Türkiye", "Turkey", " TURKEY ")
  measure.rename(0, name)
  expect measure.names_of([0, 1]) == [name, "New Zealand"]
}

test "names that were saved in two spacings can be kept, or parted by a renaming" {
  delegations = [Delegation { name: "New Zealand" }, Delegation { name: "New  Zealand" }]
  var measure = Measure { title: "Bigeye tuna", delegations }
  measure.rename(1, "New  Zealand")
  expect measure.rename(1, "NEW  ZEALAND") fails NameTaken {}
  measure.rename(1, "Tokelau")
  expect measure.names_of([0, 1]) == ["New Zealand", "Tokelau"]
}

test "a measure has room for 100 delegations" {
  var measure = Measure { title: "Bigeye tuna" }
  for i in 0..100 {
    expect measure.find_or_add_delegation("Country {i}") is not none
  }

  expect measure.find_or_add_delegation("Japan") is none
  expect measure.find_or_add_delegation("Country 99") == 99
}
