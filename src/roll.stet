// The record of how the chair has used its powers, so that a delegation can find out who spoke for
// it, and what closed while it was marked absent.
import ./measure { DelegationId, DelegationName, Measure, Seat }
import ./packages { Package }

pub type Entry =
  | seated(Seat)
  | unseated(member_name: Text)
  | listed(delegation: DelegationId, is_participating: Bool)
  | closed(paragraph: Int, option_id: Int)
  | closed_in_package(paragraph: Int, option_id: Int, package: Int)
  | renamed(old_name: DelegationName, new_name: DelegationName)

// The entries that one change adds, by measure. The store's rules tick each off against something
// that the change did, and none may be missing or left over.
pub type Tally { left: List<(Text, Entry)> = [], has_gap: Bool = false }

pub fn Tally.new() -> Tally { Tally {} }

pub fn Tally.add(edit self, measure_id: Str, entry: Entry) { @left.push((measure_id, entry)) }

pub fn Tally.adds_up(self) -> Bool { @left.is_empty() and not @has_gap }

pub fn Tally.tick_off(edit self, measure_id: Str, is_wanted: fn(Entry) -> Bool) {
  match @left.find_where(((id, entry)) => id == measure_id and is_wanted(entry)) {
    some(at) => _ = @left.remove(at)
    none => @has_gap = true
  }
}

pub fn Tally.tick_off_delegations(edit self, measure_id: Str, before: Measure?, after: Measure) {
  for id, delegation in after.delegations {
    if before?.delegations.get(id) is some(was) and was.name != delegation.name {
      @tick_off(measure_id, it => it == :renamed(was.name, delegation.name))
    }

    if before?.delegations.get(id)?.is_participating == delegation.is_participating { continue }
    @tick_off(measure_id, it => it == :listed(id, delegation.is_participating))
  }
}

pub fn Tally.tick_off_seat(edit self, measure_id: Str, before: Seat?, after: Seat?) {
  if after is some(seat) {
    if before != seat { @tick_off(measure_id, it => it == :seated(seat)) }
  } else if before is some(seat) {
    @tick_off(measure_id, it => it == :unseated(seat.member_name))
  }
}

// Its entries have to come in its own order, with no others between.
pub fn Tally.tick_off_package(edit self, measure_id: Str, number: Int, package: Package) {
  wanted = package.choices.map(it => {
    (copy measure_id, Entry.closed_in_package(it.paragraph, it.option_id, number))
  })

  match @left.find(wanted[0]) {
    some(at) if @left[at..].first_items(wanted.size) == wanted[..] =>
      @left.remove_range(at, at + wanted.size)
    else => @has_gap = true
  }
}
