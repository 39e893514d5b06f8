// Runs an analysis: reads a tree as it is at one moment, expands it, and saves what was found.
import sql { Row }
import server/db { Tx }
import server/http { SignedIn }
import server/row
import ./access
import ./causes { Code }
import ./expansion { is_single, lists_pairs }
import ./logic { Logic }
import ./stored_logic { Drawn, logic_of }
import ./trees
import ./weak_points { lists_weak_branches }

fn read_tree(edit tx: Tx, event: Code) -> List<Drawn> {
  rows = trees.causes_of(edit tx, event)
  stored_logic.check_size(edit tx, rows, "a tree")
  stored_logic.read_drawn(edit tx, rows)
}

// A row of the table `finding`, without its analysis.
data Found {
  position: Int,
  code: Text,
  revision: Int,
  is_single: Bool,
  partners: List<Int>,
  weak_branches: List<Int>,
}

// The column keeps an older name, which has nothing to do with a defeated safeguard. Renaming it
// would break the copies of the last build that still serve during an upgrade.
Found is Row { weak_branches as "defeated_branches" }

data NewFinding is Row { analysis_id: Int, found: Found }

pub type Outcome { event: Text, found: Frozen<List<Found>> }

// Whether `found` has a row for each of the tree's positions, with that position's own results.
spec fn describes(found: [Found], tree: Logic) -> Bool {
  found.size == tree.causes.size and every at in 0..found.size {
    found[at].position == at
      and found[at].code == tree.causes[at].code
      and found[at].is_single == is_single(tree, at)
      and lists_pairs(tree, at, found[at].partners, tree.causes.size)
      and lists_weak_branches(tree, at, found[at].weak_branches)
  }
}

fn find_all(event: Str, drawn: [Drawn]) -> List<Found> {
  claim describes(result, logic_of(event, drawn))

  // A cause that was left out, or saved with another revision, could be edited unnoticed.
  claim every each in drawn {
    any found in result { found.code == each.code and found.revision == each.revision }
  }

  claim every found in result {
    any each in drawn { found.code == each.code and found.revision == each.revision }
  }

  claim every at in 0..result.size {
    every earlier in 0..at { result[earlier].code != result[at].code }
  }

  claim never panics except [logic_of, "deep recursion"]

  tree = logic_of(event, drawn)
  revisions = Map.of(drawn, each => (copy each.code, each.revision))
  var found = List<Found>()
  for position, finding in take expansion.expand(tree) {
    code = tree.causes[position].code
    found.push(Found {
      position,
      code,
      revision: revisions[code],
      is_single: finding.is_single,
      partners: finding.partners,
      weak_branches: weak_points.weak_branch_positions(tree, position),
    })
  }

  found
}

// This holds no transaction while it computes. If the tree is edited meanwhile, the analysis is
// saved with the revisions that it read, just as if the edit had come after it.
pub fn compute(request: http.Request, event: Code) -> Outcome {
  claim if succeeds {
    result.event == event and any read_tree(_, asked) returned drawn {
      asked == event and result.found == find_all(event, drawn)
    }
  }

  drawn = db.snapshot(tx => read_tree(edit tx, event))
  Outcome { event, found: request.compute(() => Frozen.of(find_all(event, drawn))) }
}

// Returns the new analysis's id.
pub fn save(author: SignedIn<Text>, edit tx: Tx, outcome: Outcome) -> Int {
  claim if succeeds {
    any Tx.insert_all<access.Findings, sql.Everyone, NewFinding>(_, _, items, _) returned _ {
      items.size == outcome.found.size and every at in 0..items.size {
        items[at].analysis_id == result and items[at].found == outcome.found[at]
      }
    }
  }

  single_count = outcome.found.count(each => each.is_single)
  pair_count = outcome.found.sum(each => each.partners.size)
  weak_point_count = outcome.found.count(each => not each.weak_branches.is_empty())
  id = row.required(tx.execute_one<Int>("""
    insert into {access.new_analyses(author)}
      (event, author_id, single_count, pair_count, weak_point_count, weak_point_rule)
    values ({outcome.event}, {access.account_id(author)}, {single_count}, {pair_count},
      {weak_point_count}, {weak_points.current_rule})
    returning id
    """))

  _ = tx.insert_all(
    access.new_findings(author),
    outcome.found.map(found => NewFinding { analysis_id: id, found }),
  )
  id
}
