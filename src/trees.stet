// A tree is a cause that has been declared an unwanted event, with all the causes below it. It
// holds no copy of them, so an edit to a shared branch shows in every tree that reaches it.
import error
import json { Json }
import sql { Row }
import server/db { Page, Tx }
import server/http { Created, SignedIn }
import server/owned
import server/row_ids { Id }
import server/verbs { Verbs }
import ./access { Causes, Engineer }
import ./causes { Cause, Code }

pub fn add_routes(edit router: http.Router<Text>) {
  router.read("GET /trees", list_trees)
  router.change("POST /trees", add_tree)
  router.query("GET /trees/:event/causes", list_causes)
}

data Tree is Json, Row { event: Id<Causes>, title: Text, team_id: Int }

fn list_trees(_: SignedIn<Text>, paging: owned.Wanted<100>) -> Page<Tree> {
  rows: sql.Rows<Tree> = """
    select event, title, team_id
    from {access.trees()} join {causes.current()} cause on cause.code = tree.event
    """
  db.page<Tree>(rows, "event", paging.page())
}

data NewTree is Json { event: Code }

fn add_tree(engineer: Engineer, edit tx: Tx, new: NewTree) -> Created<Tree> {
  top = error.check_field("event", causes.find(edit tx, new.event), "isn't a cause's code")
  added = tx.execute_one<Text>("""
    insert into {access.trees_for_engineer(engineer)} (event) values ({new.event})
    on conflict (event) do nothing returning event
    """)
  if added is none {
    fail error.conflict("that event has a tree already", code: "tree_exists")
  }

  Created(Tree { event: top.code, title: top.title, team_id: top.team_id })
}

// Returns the event's code, if it has been declared one.
pub fn find(edit tx: Tx, event: Code) -> Text? {
  tx.one<Text>("select event from {access.trees()} where event = {event}")
}

// The tree's causes as they are now. Fails with 404 if the event has no tree.
pub fn causes_of(edit tx: Tx, event: Code) -> sql.Rows<Cause> {
  _ = error.found(find(edit tx, event))
  causes.with_all_below([event])
}

fn list_causes(
  _: SignedIn<Text>,
  edit tx: Tx,
  event: Code,
  paging: owned.Wanted<100>,
) -> Page<Cause> {
  rows = causes_of(edit tx, event)
  tx.page<Cause>(rows, "code", paging.page())
}
