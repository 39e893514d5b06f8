// Puts a tree's definitions in an order that `logic.link` accepts. The graph library could sort
// them too, but it doesn't claim to accept every graph that has no cycle.
import ./logic { Definition, is_in_order }

// Whether each cause stands higher than its inputs. Definitions have no cycle exactly when there
// are such heights, as the longest path down from each cause shows.
pub spec fn descends(definitions: [Definition], heights: Map<Text, Int>) -> Bool {
  every drawn in definitions {
    0 <= height_of(heights, drawn.code) < definitions.size
      and every input in drawn.inputs { height_of(heights, input) < height_of(heights, drawn.code) }
  }
}

spec fn height_of(heights: Map<Text, Int>, code: Str) -> Int { heights.get(code) else 0 }

// Whether each code is defined once, each input is defined, and only branches have inputs.
pub spec fn is_whole(definitions: [Definition]) -> Bool {
  has_distinct_codes(definitions) and every drawn in definitions {
    (drawn.kind != :fault or drawn.inputs.size == 0) and every input in drawn.inputs {
      any other in definitions { other.code == input }
    }
  }
}

pub spec fn has_distinct_codes(definitions: [Definition]) -> Bool {
  every at in 0..definitions.size {
    every earlier in 0..at { definitions[earlier].code != definitions[at].code }
  }
}

pub spec fn has_faults_first(ordered: [Definition]) -> Bool {
  every at in 0..ordered.size {
    every earlier in 0..at {
      if ordered[at].kind == :fault {
        ordered[earlier].kind == :fault and ordered[earlier].code < ordered[at].code
      }
    }
  }
}

// Returns the faults in order of their codes, and then each branch after its inputs. Returns none
// if the definitions aren't whole, or have a cycle.
pub fn inputs_first(definitions: [Definition]) -> List<Definition>? {
  claim every heights: Map<Text, Int> {
    if is_whole(definitions) and descends(definitions, heights) { result is not none }
  }

  claim if result is not none { has_distinct_codes(definitions) }
  claim if result is some(ordered) { is_in_order(ordered) and has_faults_first(ordered) }
  claim if result is some(ordered) {
    every drawn in ordered { definitions.has(drawn) }
  }

  claim if result is some(ordered) {
    every drawn in definitions { ordered.has(drawn) }
  }

  claim never panics except ["deep recursion"]
  claim terminates

  by_code = definitions.sorted_by(drawn => drawn.code[..])
  catalog = try catalog_of(by_code)
  var order = try order_faults(by_code)
  for drawn in by_code {
    if not order.place(catalog, drawn.code, by_code.size) { return none }
  }

  order.ordered
}

type Catalog = Map<Text, Definition>

fn catalog_of(definitions: [Definition]) -> Catalog? {
  claim (result is not none) == has_distinct_codes(definitions)
  claim if result is some(catalog) {
    (every drawn in definitions { catalog.get(drawn.code) == some(drawn) })
      and every code, drawn in catalog { drawn.code == code and definitions.has(drawn) }
  }

  var catalog = Catalog()
  for at, drawn in definitions {
    invariant every code, _ in catalog {
      any earlier in 0..at { definitions[earlier].code == code }
    }

    if catalog.has(drawn.code) { return none }
    catalog[drawn.code] = drawn
  }

  catalog
}

// The definitions that have been placed so far, and their codes.
type Order { ordered: List<Definition> = [], placed: Set<Text> = Set() }
  claim is_in_order(@ordered) and has_faults_first(@ordered)
  claim every drawn in @ordered { @placed.has(drawn.code) }
  claim every code in @placed {
    any drawn in @ordered { drawn.code == code }
  }

fn order_faults(by_code: [Definition]) -> Order? {
  proved require every at in 0..by_code.size {
    every earlier in 0..at { by_code[earlier].code < by_code[at].code }
  }

  claim (result is not none)
    == every drawn in by_code { drawn.kind != :fault or drawn.inputs.size == 0 }
  claim if result is some(order) {
    every drawn in order.ordered { by_code.has(drawn) }
  }

  claim if result is some(order) {
    every drawn in by_code {
      if drawn.kind == :fault { order.placed.has(drawn.code) }
    }
  }

  faults = by_code.filter(drawn => drawn.kind == :fault)
  if faults.any(drawn => not drawn.inputs.is_empty()) { return none }
  placed = Set.of(faults.map(drawn => copy drawn.code))
  Order { ordered: faults, placed }
}

spec fn catalog_descends(catalog: Catalog, heights: Map<Text, Int>) -> Bool {
  every code, drawn in catalog {
    0 <= height_of(heights, code) and every input in drawn.inputs {
      catalog.has(input) and height_of(heights, input) < height_of(heights, code)
    }
  }
}

// Whether all that's placed is from the catalog, and all of the catalog's faults are placed.
spec fn Order.is_from(self, catalog: Catalog) -> Bool {
  (every drawn in @ordered { catalog.get(drawn.code) == some(drawn) })
    and every code, drawn in catalog {
      drawn.code == code and (drawn.kind != :fault or @placed.has(code))
    }
}

// Places a cause, after all those below it. Returns false if one is missing, or if they go more
// than `levels` deep, as a cycle does.
fn Order.place(edit self, catalog: Catalog, code: Str, levels: Size) -> Bool {
  proved require @is_from(catalog)
  claim @is_from(catalog)
  claim every earlier in (old @placed) { @placed.has(earlier) }
  claim if result { @placed.has(code) }
  claim every heights: Map<Text, Int> {
    if catalog_descends(catalog, heights)
        and catalog.has(code)
        and height_of(heights, code) < levels {
      result
    }
  }

  decreases levels

  if @placed.has(code) { return true }
  if levels == 0 { return false }
  drawn = catalog.get(code) else return false
  for at, input in drawn.inputs {
    invariant @is_from(catalog)
    invariant every done in 0..at { @placed.has(drawn.inputs[done]) }

    // allow(deep-input): it goes no deeper than the tree has causes, and an analysis limits those.
    if not @place(catalog, input, levels - 1) { return false }
  }

  // Only a cycle could have placed it meanwhile.
  if @placed.has(code) { return true }
  @placed.add(code)
  @ordered.push(drawn)
  true
}
