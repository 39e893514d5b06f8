// A fault tree's logic, and what it means for a cause to occur. This module knows nothing of the
// server or the database.
import json { Json }
import sql { Row }
import ./ordering { descends, has_distinct_codes, is_whole }

// A cause is a basic fault, or a branch that joins other causes.
pub type Kind = fault | all_of | any_of
pub Kind is Json
pub Kind is Row

// A cause as an engineer draws it. Its code is its identity, and `inputs` holds other causes'
// codes.
pub data Definition { code: Text, kind: Kind, inputs: List<Text> }

// The same, with its inputs as positions in a Logic.
pub data Cause { code: Text, kind: Kind, inputs: List<Int> }

// The causes of one tree, of which the last is its unwanted event, or those of several trees.
pub type Logic { pub readonly causes: List<Cause> }
  claim @causes.size > 0

  // Each cause comes after its inputs, so none is its own cause.
  claim every at in 0..@causes.size {
    every input in @causes[at].inputs { 0 <= input < at }
  }

  // A cause has one position, however many branches reach it.
  claim every at in 0..@causes.size {
    every earlier in 0..at { @causes[earlier].code != @causes[at].code }
  }

pub fn Logic.event(self) -> Int { @causes.size - 1 }

// Whether the cause at `at` occurs when the faults at `first` and `second` happen, and no others.
// For a single fault, the two are the same.
pub spec fn occurs(causes: [Cause], at: Int, first: Int, second: Int) -> Bool {
  decreases max(at, 0)

  if not (0 <= at < causes.size) { return false }
  match causes[at].kind {
    :fault => at == first or at == second
    :all_of => every input in causes[at].inputs {
      0 <= input < at and occurs(causes, input, first, second)
    }
    :any_of => any input in causes[at].inputs {
      0 <= input < at and occurs(causes, input, first, second)
    }
  }
}

// So a pair only has to be tried in one order.
pub proof fn order_is_ignored(causes: [Cause], at: Int, first: Int, second: Int) {
  claim occurs(causes, at, first, second) == occurs(causes, at, second, first)
  decreases max(at, 0)

  prove every input in 0..at {
    occurs(causes, input, first, second) == occurs(causes, input, second, first)
  } by {
    order_is_ignored(causes, input, first, second)
  }
}

// So only a tree's own faults have to be tried.
pub proof fn only_faults_count(causes: [Cause], at: Int, first: Int, second: Int) {
  claim if not (0 <= second < causes.size and causes[second].kind == :fault) {
    occurs(causes, at, first, second) == occurs(causes, at, first, first)
  }

  decreases max(at, 0)

  prove every input in 0..at {
    if not (0 <= second < causes.size and causes[second].kind == :fault) {
      occurs(causes, input, first, second) == occurs(causes, input, first, first)
    }
  } by {
    only_faults_count(causes, input, first, second)
  }
}

pub spec fn is_as_drawn(causes: [Cause], cause: Cause, drawn: Definition) -> Bool {
  cause.code == drawn.code
    and cause.kind == drawn.kind
    and cause.inputs.size == drawn.inputs.size
    and every i in 0..drawn.inputs.size {
      0 <= cause.inputs[i] < causes.size and causes[cause.inputs[i]].code == drawn.inputs[i]
    }
}

// Whether each code is defined once, and before it's used.
pub spec fn is_in_order(ordered: [Definition]) -> Bool {
  every at in 0..ordered.size {
    (every earlier in 0..at { ordered[earlier].code != ordered[at].code })
      and every input in ordered[at].inputs {
        any earlier in 0..at { ordered[earlier].code == input }
      }
  }
}

// Replaces each input's code by its position. Returns none if there are no definitions, a code is
// defined twice, or an input isn't defined before it's used.
pub fn link(ordered: [Definition]) -> Logic? {
  claim if ordered.size > 0 and is_in_order(ordered) { result is not none }
  claim if result is some(logic) {
    logic.causes.size == ordered.size
      and every at in 0..ordered.size { is_as_drawn(logic.causes, logic.causes[at], ordered[at]) }
  }

  if ordered.is_empty() { return none }
  var causes = List<Cause>(), positions = Map<Text, Int>()
  for at, drawn in ordered {
    invariant every code, position in positions {
      0 <= position < at and causes[position].code == code
    }

    // Every earlier cause can be looked up, so a list that's in order is never refused.
    invariant every i in 0..at { positions.get(causes[i].code) == some(i) }

    if positions.has(drawn.code) { return none }
    inputs = try look_up(positions, drawn.inputs)
    causes.push(Cause { code: drawn.code, kind: drawn.kind, inputs })
    positions[drawn.code] = at
  }

  Logic { causes }
}

fn look_up(positions: Map<Text, Int>, codes: [Text]) -> List<Int>? {
  claim (result is not none) == every code in codes { positions.has(code) }
  claim if result is some(found) {
    found.size == codes.size
      and every i in 0..codes.size { positions.get(codes[i]) == some(found[i]) }
  }

  var found = List<Int>()
  for code in codes { found.push(try positions.get(code)) }
  found
}

// Whether these are the causes of one tree: whole, with no cycle, and with only `event` at the top.
pub spec fn is_tree(event: Str, definitions: [Definition]) -> Bool {
  definitions.size > 0
    and is_whole(definitions)
    and (any heights: Map<Text, Int> { descends(definitions, heights) })
    and every drawn in definitions {
      drawn.code == event or any branch in definitions { branch.inputs.has(drawn.code) }
    }
}

// Builds the logic of `event` from its definition and those of the causes below it, in any order.
// The faults come first, in order of their codes. Returns none if a code is missing or defined
// twice, a fault has inputs, the definitions have a cycle, or `event` isn't at their top.
pub fn arrange(event: Str, definitions: [Definition]) -> Logic? {
  claim if is_tree(event, definitions) { result is not none }
  claim if result is not none { has_distinct_codes(definitions) }
  claim if result is some(logic) { logic.causes[logic.event()].code == event }
  claim if result is some(logic) {
    every cause in logic.causes {
      any drawn in definitions { is_as_drawn(logic.causes, cause, drawn) }
    }
  }

  claim if result is some(logic) {
    every drawn in definitions {
      any cause in logic.causes { is_as_drawn(logic.causes, cause, drawn) }
    }
  }

  claim if result is some(logic) {
    every at in 0..logic.causes.size {
      every earlier in 0..at {
        if logic.causes[at].kind == :fault { logic.causes[earlier].code < logic.causes[at].code }
      }
    }
  }

  claim never panics except ["deep recursion"]
  claim terminates

  ordered = try ordering.inputs_first(definitions)
  logic = try link(ordered)
  if logic.causes[logic.event()].code != event { return none }
  logic
}

// Builds one logic from the definitions of any number of trees, which may share causes. Returns
// none if there are no definitions, they aren't whole, or they have a cycle.
pub fn arrange_together(definitions: [Definition]) -> Logic? {
  claim every heights: Map<Text, Int> {
    if definitions.size > 0 and is_whole(definitions) and descends(definitions, heights) {
      result is not none
    }
  }

  claim if result is some(logic) {
    every cause in logic.causes {
      any drawn in definitions { is_as_drawn(logic.causes, cause, drawn) }
    }
  }

  claim if result is some(logic) {
    every drawn in definitions {
      any cause in logic.causes { is_as_drawn(logic.causes, cause, drawn) }
    }
  }

  link(try ordering.inputs_first(definitions))
}

// Says for each position whether its cause occurs when `fault` happens alone.
pub fn Logic.effects_of(self, fault: Int) -> List<Bool> {
  claim result.size == @causes.size
  claim every at in 0..result.size { result[at] == occurs(@causes, at, fault, fault) }

  var effects = List<Bool>()
  for at, cause in @causes {
    does_occur = match cause.kind {
      :fault => at == fault
      :all_of => cause.inputs.all(input => effects[input])
      :any_of => cause.inputs.any(input => effects[input])
    }

    effects.push(does_occur)
  }

  effects
}
