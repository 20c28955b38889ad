// A package is a choice of options in several brackets, which are agreed together or not at all.
import server/store
import ./measure { DelegationId }

// An option's id stands for its words, since it gets a new one when they change.
pub data Choice { paragraph: Int, option_id: Int }

pub type Status = open | agreed | lapsed

pub type Refusal = package_ended | no_consensus

pub type Package {
  pub readonly choices: List<Choice>,

  // None if the chair offered it.
  pub readonly offered_by: DelegationId?,

  // In the order that the delegations are listed in.
  pub readonly accepted_by: List<DelegationId>,

  pub readonly status: Status,
}
  claim every method { @choices == old @choices and @offered_by == old @offered_by }
  claim every method { old @status == :open or identical(self, old self) }
  claim every method except [accept, withdraw] { @accepted_by == old @accepted_by }
  claim every method except [agree, lapse] { @status == old @status }

pub Package is store.Row, Equal

pub fn Package.new(choices: [Choice], offered_by: DelegationId?) -> Package {
  claim result.status is :open and result.choices == choices and result.offered_by == offered_by
  claim every id: DelegationId { result.accepted_by.has(id) == (offered_by == id) }

  accepted_by: List<DelegationId> = if offered_by is some(id) { [id] } else { [] }
  Package { choices, offered_by, accepted_by, status: :open }
}

// Each paragraph that it names, once.
pub fn Package.paragraphs(self) -> List<Int> { Set.of(@choices.map(it => it.paragraph)).keys() }

pub fn Package.option_ids_in(self, paragraph: Int) -> List<Int> {
  @choices.filter(it => it.paragraph == paragraph).map(it => it.option_id)
}

pub fn Package.waiting_for(self, participants: [DelegationId]) -> List<DelegationId> {
  participants.filter(id => not @accepted_by.has(id))
}

pub fn Package.accept(edit self, delegation: DelegationId) {
  claim succeeds == (@status is :open)
  claim every id: DelegationId {
    @accepted_by.has(id) == ((old @accepted_by).has(id) or (succeeds and id == delegation))
  }

  @require_open()
  @accepted_by.push_unique(delegation)
  @accepted_by.sort()
}

pub fn Package.withdraw(edit self, delegation: DelegationId) {
  claim succeeds == (@status is :open)
  claim every id: DelegationId {
    @accepted_by.has(id) == ((old @accepted_by).has(id) and (fails or id != delegation))
  }

  @require_open()
  @accepted_by.retain(id => id != delegation)
}

spec fn Package.is_unanimous(self, participants: [DelegationId]) -> Bool {
  participants.size > 0 and every id in participants { @accepted_by.has(id) }
}

pub fn Package.is_ready(self, participants: [DelegationId]) -> Bool {
  claim result == (@status is :open and @is_unanimous(participants))

  @status is :open and not participants.is_empty() and @waiting_for(participants).is_empty()
}

pub fn Package.agree(edit self, participants: [DelegationId]) {
  claim succeeds == (old @status == :open and @is_unanimous(participants))
  claim @status == if succeeds { :agreed } else { old @status }

  @require_open()
  if not @is_ready(participants) { fail Refusal.no_consensus }
  @status = :agreed
}

pub fn Package.lapse(edit self) {
  claim if old @status == :open { succeeds and @status is :lapsed } else { fails }

  @require_open()
  @status = :lapsed
}

// Whether it chooses an option in this paragraph that isn't among the `open_ids`. An id is never
// used again, and a bracket never reopens, so that's for good.
pub fn Package.is_outdated(self, paragraph: Int, open_ids: Set<Int>) -> Bool {
  @choices.any(it => it.paragraph == paragraph and not open_ids.has(it.option_id))
}

fn Package.require_open(self) {
  if @status is not :open { fail Refusal.package_ended }
}

test "a package can't close while nobody participates" {
  var package = Package([1, 2].map(paragraph => Choice { paragraph, option_id: 2 }), none)
  expect package.agree([]) fails :no_consensus
}
