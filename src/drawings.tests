// Trees for tests, and a plain model of what they mean. The model shares no code with the program.
import ./logic { Definition }

pub fn fault(code: Str) -> Definition { Definition { code, kind: :fault, inputs: [] } }

pub fn any_of(code: Str, take inputs: List<Text>) -> Definition {
  Definition { code, kind: :any_of, inputs }
}

pub fn all_of(code: Str, take inputs: List<Text>) -> Definition {
  Definition { code, kind: :all_of, inputs }
}

// Two brakes that look independent, but take their power from one supply.
pub fn brakes() -> List<Definition> {
  [
    fault("power"),
    fault("pad-worn"),
    fault("coil-open"),
    any_of("main-brake", ["pad-worn", "power"]),
    any_of("spare-brake", ["coil-open", "power"]),
    all_of("arm-drops", ["main-brake", "spare-brake"]),
  ]
}

// Two brakes that share a supply, and the parts that can be grouped with them.
pub fn brake_parts() -> List<Definition> {
  ["coil", "latch", "pad", "pin", "power"].map(code => fault(code))
    + [any_of("main", ["pad", "power"]), any_of("spare", ["coil", "power"])]
}

// The same two brakes, with the spare grouped with a pin. The event is "drop".
pub fn grouped_brakes() -> List<Definition> {
  brake_parts().filter(part => part.code != "latch")
    + [all_of("group", ["pin", "spare"]), all_of("drop", ["group", "main"])]
}

// A recipe for a branch. Each pick chooses among the causes that come before it.
pub data Sketch { is_all_of: Bool, first_pick: u8, more_picks: Picks }
pub type Picks = List<u8> where it.size <= 3
pub type Sketches = List<Sketch> where 1 <= it.size <= 8

// Returns five faults, and then a branch for each sketch. The last is the event.
pub fn drawn_from(sketches: Sketches) -> List<Definition> {
  var drawn = List.filled_by(5, at => fault("f{at}"))
  for at, sketch in sketches {
    var inputs = List<Text>()
    for pick in [sketch.first_pick] + sketch.more_picks {
      inputs.push_unique(drawn[drawn.size - 1 - pick % drawn.size].code)
    }

    drawn.push(if sketch.is_all_of { all_of("b{at}", inputs) } else { any_of("b{at}", inputs) })
  }

  drawn
}

// The codes of a cause and of all those below it, in order.
pub fn reached(drawn: [Definition], code: Str) -> List<Text> {
  cause = drawn.first_where(each => each.code == code) else panic("it's drawn")
  var codes = cause.inputs.flat_map(input => reached(drawn, input))
  codes.push(code)
  Set.of(codes).keys().sorted()
}

// The textbook method: multiplies out the combinations of any size, and keeps the minimal ones.
pub fn minimal_cut_sets(drawn: [Definition], code: Str) -> List<List<Text>> {
  cause = drawn.first_where(each => each.code == code) else panic("it's drawn")
  var sets = List<List<Text>>()
  match cause.kind {
    :fault => sets.push([code])
    :any_of => for input in cause.inputs { sets.append(minimal_cut_sets(drawn, input)) }
    :all_of => {
      sets.push([])
      for input in cause.inputs {
        others = minimal_cut_sets(drawn, input)
        sets = sets.flat_map(set => others.map(other => Set.of(set + other).keys().sorted()))
      }
    }
  }

  distinct = Set.of(sets).keys().sorted()
  distinct.filter(set => not distinct.any(other => other != set and other.all(f => set.has(f))))
}
