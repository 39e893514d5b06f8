// Finds the faults that knock a safeguard out, by bringing about the cause that it fails with.
import ./logic { Logic, occurs }

// A safeguard on `fault`, which has failed once the cause `fails_with` occurs.
pub data Guard { fault: Text, fails_with: Text }

// A support needn't have the guarded fault. No cause is at -1, so that fault then has no effect.
fn position_of(support: Logic, code: Str) -> Int {
  claim if result == -1 {
    every cause in support.causes { cause.code != code }
  } else {
    0 <= result < support.causes.size and support.causes[result].code == code
  }

  support.causes.find_where(cause => cause.code == code) else -1
}

// Whether the safeguard fails when its own fault and `other` happen, and no others.
pub spec fn knocks_out(support: Logic, guard: Guard, other: Text) -> Bool {
  occurs(
    support.causes,
    position_of(support, guard.fails_with),
    position_of(support, guard.fault),
    position_of(support, other),
  )
}

// Says for each guard whether its own fault, alone, knocks it out. `supports` has each one's
// `fails_with`. A fault's effects are worked out once, however many guards it has.
pub fn defeated(supports: Logic, guards: [Guard]) -> List<Bool> {
  claim result.size == guards.size
  claim every at in 0..guards.size {
    result[at] == knocks_out(supports, guards[at], guards[at].fault)
  }

  var effects = Map<Int, List<Bool>>(), verdicts = List<Bool>()
  for guard in guards {
    invariant every fault, found in effects { found == supports.effects_of(fault) }

    fault = position_of(supports, guard.fault)
    if not effects.has(fault) { effects[fault] = supports.effects_of(fault) }
    verdicts.push(effects[fault][position_of(supports, guard.fails_with)])
  }

  verdicts
}
