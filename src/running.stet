// Runs an analysis: reads a tree as it is at one moment, expands it, and saves what was found.
import error
import sql { Row }
import server/db { Tx }
import server/http { SignedIn }
import server/row
import ./access
import ./causes { Code }
import ./expansion { is_single, lists_pairs }
import ./logic { Cause, Definition, Kind, Logic }
import ./trees
import ./weak_points { lists_weak_branches }

// The work grows with the square of the causes, times the links.
const max_causes = 3000
const max_links = 20_000

// One revision of a cause.
pub data Drawn is Row { code: Text, revision: Int, kind: Kind, inputs: List<Text> }

spec fn is_as_read(tree: Logic, cause: Cause, read: Drawn) -> Bool {
  cause.code == read.code
    and cause.kind == read.kind
    and cause.inputs.size == read.inputs.size
    and every i in 0..read.inputs.size {
      0 <= cause.inputs[i] < tree.causes.size
        and tree.causes[cause.inputs[i]].code == read.inputs[i]
    }
}

pub fn logic_of(event: Str, drawn: [Drawn]) -> Logic {
  claim result.causes[result.event()].code == event
  claim every cause in result.causes {
    any each in drawn { is_as_read(result, cause, each) }
  }

  claim every each in drawn {
    any cause in result.causes { is_as_read(result, cause, each) }
  }

  claim every at in 0..drawn.size {
    every earlier in 0..at { drawn[earlier].code != drawn[at].code }
  }

  definitions =
    drawn.map(each => Definition { code: each.code, kind: each.kind, inputs: each.inputs })
  logic.arrange(event, definitions) else panic("a stored tree is whole, and has no cycle")
}

data TreeSize is Row { cause_count: Int, link_count: Int }

pub fn check_size(edit tx: Tx, rows: sql.Rows<causes.Cause>, subject: Literal) {
  size = row.required(tx.one<TreeSize>("""
    select count(*) as cause_count, coalesce(sum(cardinality(inputs)), 0) as link_count
    from {rows} cause
    """))

  if size.cause_count > max_causes or size.link_count > max_links {
    fail error.new(
      422,
      "{subject} can have {max_causes} causes and {max_links} links",
      code: "tree_too_large",
    )
  }
}

fn read_tree(edit tx: Tx, event: Code) -> List<Drawn> {
  rows = trees.causes_of(edit tx, event)
  check_size(edit tx, rows, "a tree")
  tx.all<Drawn>("select code, revision, kind, inputs from {rows} cause")
}

// A row of the table `finding`, without its analysis.
data Found {
  position: Int,
  code: Text,
  revision: Int,
  is_single: Bool,
  partners: List<Int>,
  weak_branches: List<Int>,
}

// The column keeps an older name, which has nothing to do with a defeated safeguard. Renaming it
// would break the copies of the last build that still serve during an upgrade.
Found is Row { weak_branches as "defeated_branches" }

data NewFinding is Row { analysis_id: Int, found: Found }

pub type Outcome { event: Text, found: Frozen<List<Found>> }

// Whether `found` has a row for each of the tree's positions, with that position's own results.
spec fn describes(found: [Found], tree: Logic) -> Bool {
  found.size == tree.causes.size and every at in 0..found.size {
    found[at].position == at
      and found[at].code == tree.causes[at].code
      and found[at].is_single == is_single(tree, at)
      and lists_pairs(tree, at, found[at].partners, tree.causes.size)
      and lists_weak_branches(tree, at, found[at].weak_branches)
  }
}

fn find_all(event: Str, drawn: [Drawn]) -> List<Found> {
  claim describes(result, logic_of(event, drawn))

  // A cause that was left out, or saved with another revision, could be edited unnoticed.
  claim every each in drawn {
    any found in result { found.code == each.code and found.revision == each.revision }
  }

  claim every found in result {
    any each in drawn { found.code == each.code and found.revision == each.revision }
  }

  claim every at in 0..result.size {
    every earlier in 0..at { result[earlier].code != result[at].code }
  }

  claim never panics except [logic_of, "deep recursion"]

  tree = logic_of(event, drawn)
  revisions = Map.of(drawn, each => (copy each.code, each.revision))
  var found = List<Found>()
  for position, finding in take expansion.expand(tree) {
    code = tree.causes[position].code
    found.push(Found {
      position,
      code,
      revision: revisions[code],
      is_single: finding.is_single,
      partners: finding.partners,
      weak_branches: weak_points.weak_branch_positions(tree, position),
    })
  }

  found
}

// This holds no transaction while it computes. If the tree is edited meanwhile, the analysis is
// saved with the revisions that it read, just as if the edit had come after it.
pub fn compute(request: http.Request, event: Code) -> Outcome {
  claim if succeeds {
    result.event == event and any read_tree(_, asked) returned drawn {
      asked == event and result.found == find_all(event, drawn)
    }
  }

  drawn = db.snapshot(tx => read_tree(edit tx, event))
  Outcome { event, found: request.compute(() => Frozen.of(find_all(event, drawn))) }
}

// Returns the new analysis's id.
pub fn save(author: SignedIn<Text>, edit tx: Tx, outcome: Outcome) -> Int {
  claim if succeeds {
    any Tx.insert_all<access.Findings, sql.Everyone, NewFinding>(_, _, items, _) returned _ {
      items.size == outcome.found.size and every at in 0..items.size {
        items[at].analysis_id == result and items[at].found == outcome.found[at]
      }
    }
  }

  single_count = outcome.found.count(each => each.is_single)
  pair_count = outcome.found.sum(each => each.partners.size)
  weak_point_count = outcome.found.count(each => not each.weak_branches.is_empty())
  id = row.required(tx.execute_one<Int>("""
    insert into {access.new_analyses(author)}
      (event, author_id, single_count, pair_count, weak_point_count, weak_point_rule)
    values ({outcome.event}, {access.account_id(author)}, {single_count}, {pair_count},
      {weak_point_count}, {weak_points.current_rule})
    returning id
    """))

  _ = tx.insert_all(
    access.new_findings(author),
    outcome.found.map(found => NewFinding { analysis_id: id, found }),
  )
  id
}
