// Finds backups that share a weak point. The inputs of an all-of branch back each other up, so a
// fault that alone brings about two or more of them has taken away protection that was counted on.
import ./logic { Logic, occurs }

// An all-of branch, and those of its inputs that one fault brings about.
pub data Defeat { branch: Int, backups: List<Int> }

spec fn backups_lost(logic: Logic, branch: Int, fault: Int) -> [Int] {
  if 0 <= branch < logic.causes.size and logic.causes[branch].kind == :all_of {
    logic.causes[branch].inputs.filter(input => occurs(logic.causes, input, fault, fault))
  } else {
    []
  }
}

// Returns the branches for which `fault` is a shared weak point.
pub fn defeats_by(logic: Logic, fault: Int) -> List<Defeat> {
  claim every defeat in result {
    defeat.backups == backups_lost(logic, defeat.branch, fault) and defeat.backups.size >= 2
  }

  claim every branch in 0..logic.causes.size {
    if backups_lost(logic, branch, fault).size >= 2 { result.any(each => each.branch == branch) }
  }

  // No branch is listed twice.
  claim every at in 0..result.size {
    every earlier in 0..at { result[earlier].branch < result[at].branch }
  }

  claim never panics

  effects = logic.effects_of(fault)
  var defeats = List<Defeat>()
  for branch, cause in logic.causes {
    if cause.kind != :all_of { continue }
    backups = cause.inputs.filter(input => effects[input])
    if backups.size >= 2 { defeats.push(Defeat { branch, backups }) }
  }

  defeats
}

// Whether `branches` has just those in which the fault takes out two or more backups, each once.
pub spec fn lists_defeats(logic: Logic, fault: Int, branches: [Int]) -> Bool {
  (every branch in branches { backups_lost(logic, branch, fault).size >= 2 })
    and (every branch in 0..logic.causes.size {
      if backups_lost(logic, branch, fault).size >= 2 { branches.has(branch) }
    })
    and (every i in 1..branches.size { branches[i - 1] < branches[i] })
}

pub fn branches_defeated_by(logic: Logic, fault: Int) -> List<Int> {
  claim lists_defeats(logic, fault, result)

  defeats_by(logic, fault).map(defeat => defeat.branch)
}

// ## Grouping

spec fn is_all_of(logic: Logic, at: Int) -> Bool {
  0 <= at < logic.causes.size and logic.causes[at].kind == :all_of
}

// Whether `part` is the cause at `at`, or is beneath it with only all-of branches between.
spec fn holds(logic: Logic, at: Int, part: Int) -> Bool {
  decreases max(at, 0)

  part == at
    or (is_all_of(logic, at)
      and any input in logic.causes[at].inputs { 0 <= input < at and holds(logic, input, part) })
}

// A fault that brings about two backups is found, however deeply each has been grouped.
pub proof fn grouping_hides_nothing(logic: Logic, fault: Int, branch: Int, one: Int, other: Int) {
  require occurs(logic.causes, one, fault, fault), occurs(logic.causes, other, fault, fault)
  require is_all_of(logic, branch)
  require any first in logic.causes[branch].inputs {
    any second in logic.causes[branch].inputs {
      first != second and holds(logic, first, one) and holds(logic, second, other)
    }
  }

  claim defeats_by(logic, fault).any(defeat => defeat.branch == branch)
}
