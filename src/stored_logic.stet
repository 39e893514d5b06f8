// Reads logic from the database, and turns it into the `Logic` that the proved code works on. The
// rows that these functions take have one revision of each cause, which may be the catalog's
// current one, or one that an analysis kept.
import error
import sql { Row }
import server/db { Tx }
import server/row
import ./logic { Cause, Definition, Kind, Logic }

pub data Reached is Row { code: Text }

// The causes in `tops`, and all that `rows` has below them. Each appears once. The inner `select`
// hides how many tops there are, since for thousands Postgres would spend 0.2 s compiling this.
pub fn reached_from<R: sql.Named>(tops: [Text], rows: sql.Rows<R>) -> sql.Rows<Reached> {
  """
    with recursive reached (code) as (
      select unnest((select {tops}::text[])) collate "C"
      union
      select unnest((select inputs from {rows} cause where cause.code = reached.code))
      from reached)
    select code from reached
    """
}

// One revision of a cause.
pub data Drawn is Row { code: Text, revision: Int, kind: Kind, inputs: List<Text> }

pub fn read_drawn<R: sql.Named>(edit tx: Tx, rows: sql.Rows<R>) -> List<Drawn> {
  tx.all<Drawn>("select code, revision, kind, inputs from {rows} cause")
}

fn Drawn.definition(self) -> Definition { Definition { code: @code, kind: @kind, inputs: @inputs } }

spec fn is_as_read(tree: Logic, cause: Cause, read: Drawn) -> Bool {
  cause.code == read.code
    and cause.kind == read.kind
    and cause.inputs.size == read.inputs.size
    and every i in 0..read.inputs.size {
      0 <= cause.inputs[i] < tree.causes.size
        and tree.causes[cause.inputs[i]].code == read.inputs[i]
    }
}

pub fn logic_of(event: Str, drawn: [Drawn]) -> Logic {
  claim result.causes[result.event()].code == event
  claim every cause in result.causes {
    any each in drawn { is_as_read(result, cause, each) }
  }

  claim every each in drawn {
    any cause in result.causes { is_as_read(result, cause, each) }
  }

  claim every at in 0..drawn.size {
    every earlier in 0..at { drawn[earlier].code != drawn[at].code }
  }

  logic.arrange(event, drawn.map(each => each.definition()))
    else panic("a stored tree is whole, and has no cycle")
}

// The same, for several trees that may share causes.
pub fn joint_logic_of(drawn: [Drawn]) -> Logic {
  logic.arrange_together(drawn.map(each => each.definition()))
    else panic("the catalog is whole, and has no cycle")
}

// The work grows with the square of the causes, times the links.
const max_causes = 3000
const max_links = 20_000

data TreeSize is Row { cause_count: Int, link_count: Int }

// Fails with 422 if there are too many causes or links.
pub fn check_size<R: sql.Named>(edit tx: Tx, rows: sql.Rows<R>, subject: Literal) {
  size = row.required(tx.one<TreeSize>("""
    select count(*) as cause_count, coalesce(sum(cardinality(inputs)), 0) as link_count
    from {rows} cause
    """))

  if size.cause_count > max_causes or size.link_count > max_links {
    fail error.new(
      422,
      "{subject} can have {max_causes} causes and {max_links} links",
      code: "tree_too_large",
    )
  }
}
