// A package is a choice of options in several brackets, which are agreed together or not at all.
import server/store
import ./measure { DelegationId }

// An option's id stands for its words, since it gets a new one when they change.
pub data Choice { paragraph: Int, option_id: Int }

pub type Status = open | agreed | lapsed

pub type Refusal = package_ended | no_consensus

pub type Package {
  pub readonly choices: List<Choice>,

  // None if the chair offered it.
  pub readonly offered_by: DelegationId?,

  // In the order that the delegations are listed in.
  pub readonly accepted_by: List<DelegationId>,

  pub readonly status: Status,
}

pub Package is store.Row, Equal

pub fn Package.new(choices: [Choice], offered_by: DelegationId?) -> Package {
  accepted_by: List<DelegationId> = if offered_by is some(id) { [id] } else { [] }
  Package { choices, offered_by, accepted_by, status: :open }
}

// Each paragraph that it names, once.
pub fn Package.paragraphs(self) -> List<Int> { Set.of(@choices.map(it => it.paragraph)).keys() }

pub fn Package.option_ids_in(self, paragraph: Int) -> List<Int> {
  @choices.filter(it => it.paragraph == paragraph).map(it => it.option_id)
}

pub fn Package.waiting_for(self, participants: [DelegationId]) -> List<DelegationId> {
  participants.filter(id => not @accepted_by.has(id))
}

pub fn Package.accept(edit self, delegation: DelegationId) {
  @require_open()
  @accepted_by.push_unique(delegation)
  @accepted_by.sort()
}

pub fn Package.withdraw(edit self, delegation: DelegationId) {
  @require_open()
  @accepted_by.retain(id => id != delegation)
}

pub fn Package.is_ready(self, participants: [DelegationId]) -> Bool {
  @status is :open and not participants.is_empty() and @waiting_for(participants).is_empty()
}

pub fn Package.agree(edit self, participants: [DelegationId]) {
  @require_open()
  if not @is_ready(participants) { fail Refusal.no_consensus }
  @status = :agreed
}

pub fn Package.lapse(edit self) {
  @require_open()
  @status = :lapsed
}

// Whether it chooses an option in this paragraph that isn't among the `open_ids`. An id is never
// used again, and a bracket never reopens, so that's for good.
pub fn Package.is_outdated(self, paragraph: Int, open_ids: Set<Int>) -> Bool {
  @choices.any(it => it.paragraph == paragraph and not open_ids.has(it.option_id))
}

fn Package.require_open(self) {
  if @status is not :open { fail Refusal.package_ended }
}

test "a package can't close while nobody participates" {
  var package = Package([1, 2].map(paragraph => Choice { paragraph, option_id: 2 }), none)
  expect package.agree([]) fails :no_consensus
}
