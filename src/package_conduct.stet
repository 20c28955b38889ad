// What one change may do to a package. As in conduct.stet, the store asks these of every change.
import ./measure { DelegationId, Role }
import ./packages { Package }

// A package is offered in the actor's own name. From then on its choices and its offerer are fixed,
// and so are other delegations' acceptances.
pub fn speaks_only_for_self(actor: Role, before: Package?, after: Package) -> Bool {
  was = before
    else return is_offerer(actor, after)
      and after.status is :open
      and others_accepting(after, actor).is_empty()

  (after.choices, after.offered_by) == (was.choices, was.offered_by)
    and others_accepting(after, actor) == others_accepting(was, actor)
}

pub fn is_offerer(actor: Role, package: Package) -> Bool {
  actor == if package.offered_by is some(id) { Role.delegate(id) } else { Role.chair }
}

fn others_accepting(package: Package, actor: Role) -> List<DelegationId> {
  package.accepted_by.filter(id => actor != :delegate(id))
}

// Every participant had accepted it before the change, and there's at least one.
pub fn is_by_consensus(before: Package, participants: [DelegationId]) -> Bool {
  not participants.is_empty() and participants.all(id => before.accepted_by.has(id))
}
