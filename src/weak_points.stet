// Finds backups that share a weak point. The inputs of an all-of branch back each other up, so a
// fault that weakens two or more of them has taken away protection that was counted on. That
// makes the fault a weak point, and the branch one of its weak branches, though it may still hold.
import sql { Row }
import ./logic { Logic, occurs }

// What a fault has to do to a backup for that to count. An analysis keeps the rule that it was made
// by, and older builds' analyses have the first.
pub type Rule = brings_about | weakens
pub Rule is Row

pub const current_rule = Rule.weakens

// An all-of branch, and those of its inputs that one fault counts against.
pub data WeakBranch { branch: Int, backups: List<Int> }

spec fn is_all_of(logic: Logic, at: Int) -> Bool {
  0 <= at < logic.causes.size and logic.causes[at].kind == :all_of
}

// Whether the fault alone brings the cause about, or weakens an input of it if it's all-of.
spec fn weakens(logic: Logic, at: Int, fault: Int) -> Bool {
  decreases max(at, 0)

  occurs(logic.causes, at, fault, fault)
    or (is_all_of(logic, at)
      and any input in logic.causes[at].inputs { 0 <= input < at and weakens(logic, input, fault) })
}

spec fn is_lost(logic: Logic, at: Int, fault: Int, rule: Rule) -> Bool {
  match rule {
    :brings_about => occurs(logic.causes, at, fault, fault)
    :weakens => weakens(logic, at, fault)
  }
}

spec fn backups_lost(logic: Logic, branch: Int, fault: Int, rule: Rule) -> [Int] {
  if is_all_of(logic, branch) {
    logic.causes[branch].inputs.filter(input => is_lost(logic, input, fault, rule))
  } else {
    []
  }
}

// Says for each position whether the fault weakens its cause.
fn weakened_by(logic: Logic, fault: Int) -> List<Bool> {
  claim result.size == logic.causes.size
  claim every at in 0..result.size { result[at] == weakens(logic, at, fault) }

  effects = logic.effects_of(fault)
  var weakened = List<Bool>()
  for at, cause in logic.causes {
    is_weakened =
      effects[at] or (cause.kind == :all_of and cause.inputs.any(input => weakened[input]))
    weakened.push(is_weakened)
  }

  weakened
}

// Returns the branches for which `fault` is a shared weak point.
pub fn weak_branches_of(logic: Logic, fault: Int, rule: Rule) -> List<WeakBranch> {
  claim every weak in result {
    weak.backups == backups_lost(logic, weak.branch, fault, rule) and weak.backups.size >= 2
  }

  claim every branch in 0..logic.causes.size {
    if backups_lost(logic, branch, fault, rule).size >= 2 {
      result.any(each => each.branch == branch)
    }
  }

  // No branch is listed twice.
  claim every at in 0..result.size {
    every earlier in 0..at { result[earlier].branch < result[at].branch }
  }

  claim never panics

  lost = match rule {
    :brings_about => logic.effects_of(fault)
    :weakens => weakened_by(logic, fault)
  }

  var weak_branches = List<WeakBranch>()
  for branch, cause in logic.causes {
    if cause.kind != :all_of { continue }
    backups = cause.inputs.filter(input => lost[input])
    if backups.size >= 2 { weak_branches.push(WeakBranch { branch, backups }) }
  }

  weak_branches
}

// Whether `branches` has just those in which the fault weakens two or more backups, each once.
pub spec fn lists_weak_branches(logic: Logic, fault: Int, branches: [Int]) -> Bool {
  (every branch in branches { backups_lost(logic, branch, fault, :weakens).size >= 2 })
    and (every branch in 0..logic.causes.size {
      if backups_lost(logic, branch, fault, :weakens).size >= 2 { branches.has(branch) }
    })
    and (every i in 1..branches.size { branches[i - 1] < branches[i] })
}

pub fn weak_branch_positions(logic: Logic, fault: Int) -> List<Int> {
  claim lists_weak_branches(logic, fault, result)

  weak_branches_of(logic, fault, current_rule).map(weak => weak.branch)
}

// ## Grouping

// Whether `part` is the cause at `at`, or is beneath it with only all-of branches between.
spec fn holds(logic: Logic, at: Int, part: Int) -> Bool {
  decreases max(at, 0)

  part == at
    or (is_all_of(logic, at)
      and any input in logic.causes[at].inputs { 0 <= input < at and holds(logic, input, part) })
}

// A fault that brings about two backups is found, however deeply each has been grouped.
pub proof fn grouping_hides_nothing(logic: Logic, fault: Int, branch: Int, one: Int, other: Int) {
  require occurs(logic.causes, one, fault, fault), occurs(logic.causes, other, fault, fault)
  require is_all_of(logic, branch)
  require any first in logic.causes[branch].inputs {
    any second in logic.causes[branch].inputs {
      first != second and holds(logic, first, one) and holds(logic, second, other)
    }
  }

  claim weak_branches_of(logic, fault, current_rule).any(weak => weak.branch == branch)

  prove every input in logic.causes[branch].inputs {
    if holds(logic, input, one) or holds(logic, input, other) { weakens(logic, input, fault) }
  } by {
    weakens_holder(logic, fault, input, one)
    weakens_holder(logic, fault, input, other)  // The same goes for the other backup.
  }
}

proof fn weakens_holder(logic: Logic, fault: Int, at: Int, part: Int) {
  require occurs(logic.causes, part, fault, fault)
  claim if holds(logic, at, part) { weakens(logic, at, fault) }
  decreases max(at, 0)

  prove every input in 0..at {
    if holds(logic, input, part) { weakens(logic, input, fault) }
  } by {
    weakens_holder(logic, fault, input, part)
  }
}
