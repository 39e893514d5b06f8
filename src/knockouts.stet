// Finds the faults that knock a safeguard out, by bringing about the cause that it fails with.
import ./expansion
import ./logic { Logic, occurs, only_faults_count }

// A safeguard on `fault`, which has failed once the cause `fails_with` occurs.
pub data Guard { fault: Text, fails_with: Text }

// A support needn't have the guarded fault. No cause is at -1, so that fault then has no effect.
fn position_of(support: Logic, code: Str) -> Int {
  claim if result == -1 {
    every cause in support.causes { cause.code != code }
  } else {
    0 <= result < support.causes.size and support.causes[result].code == code
  }

  support.causes.find_where(cause => cause.code == code) else -1
}

// Whether the safeguard fails when its own fault and `other` happen, and no others.
pub spec fn knocks_out(support: Logic, guard: Guard, other: Text) -> Bool {
  occurs(
    support.causes,
    position_of(support, guard.fails_with),
    position_of(support, guard.fault),
    position_of(support, other),
  )
}

// Returns the guards that their own fault, alone, knocks out. `supports` has each one's
// `fails_with`. A fault's effects are worked out once, however many guards it has.
pub fn defeated(supports: Logic, guards: [Guard]) -> Set<Guard> {
  claim every guard in guards {
    result.has(guard) == knocks_out(supports, guard, guard.fault)
  }

  var effects = Map<Int, List<Bool>>(), found = Set<Guard>()
  for guard in guards {
    invariant every fault, known in effects { known == supports.effects_of(fault) }
    invariant every each in found { knocks_out(supports, each, each.fault) }

    fault = position_of(supports, guard.fault)
    if not effects.has(fault) { effects[fault] = supports.effects_of(fault) }
    if effects[fault][position_of(supports, guard.fails_with)] { found.add(guard) }
  }

  found
}

// Returns the other basic faults that knock the safeguard out when its own fault is present too.
// There are none if it's defeated. `support` is the tree of its `fails_with`.
pub fn second_faults(support: Logic, guard: Guard) -> List<Text> {
  require support.causes[support.event()].code == guard.fails_with
  claim if knocks_out(support, guard, guard.fault) { result.size == 0 }
  claim every other in result {
    other != guard.fault
      and knocks_out(support, guard, other)
      and any cause in support.causes { cause.code == other and cause.kind == :fault }
  }

  // A safeguard that passes for sound can't be knocked out by any fault that isn't listed.
  claim every other: Text {
    if knocks_out(support, guard, other) and not knocks_out(support, guard, guard.fault) {
      result.has(other)
    }
  } by {
    only_faults_count(
      support.causes,
      support.event(),
      position_of(support, guard.fault),
      position_of(support, other),
    )
  }

  var found = List<Text>()
  fault = position_of(support, guard.fault)
  if support.effects_of(fault)[support.event()] { return found }

  knocks_it_out = expansion.triggers_with(support, fault)
  for at, cause in support.causes {
    if cause.kind == :fault and knocks_it_out[at] { found.push(cause.code) }
  }

  found
}
