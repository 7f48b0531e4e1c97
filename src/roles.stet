// Each account has one role, which is saved as its rank (`user.role`). An export that takes `Staff`
// in place of `User` is only for auditors.
import calls

pub type Role = employee | auditor | lead_auditor

// The gap is for roles that are added later, since a saved rank can't change its meaning.
pub table Role.rank(self) -> Int {
  :employee     => 0
  :auditor      => 1
  :lead_auditor => 5
}

pub fn with_rank(rank: Int) -> Role {
  Role.all.filter(role => role.rank() <= rank).max_by(role => role.rank()) else :employee
}

pub fn is_auditor(rank: Int) -> Bool {
  // The rules and the code both call this, so only this claim would notice a mistake in it.
  claim result == (rank > Role.employee.rank())

  rank >= Role.auditor.rank()
}

pub fn is_lead(rank: Int) -> Bool { rank >= Role.lead_auditor.rank() }

pub fn check_is_lead(rank: Int) {
  if not is_lead(rank) { fail calls.forbidden("Only a lead auditor can give roles.") }
}
