// How writes are kept apart. Postgres does all of it, so it holds across every copy of the server.
//
// **Most writes are serializable.** That's each `router.change`, and so each write to a safeguard
// and each signature. They behave as if they ran one at a time, and one that conflicts with another
// is run again. That doesn't cover the next two kinds, which run at read committed.
//
// **Saving an analysis waits for no turn.** A large one takes seconds to save, so if it were
// serializable, it would lose to every write that it overlaps. It needn't be, since it reads its
// tree from one snapshot, and only adds rows, about revisions that never change.
//
// **Writes to the catalog of causes go through `change_catalog`.** Postgres tracks a large read by
// its table, so a serializable write to any cause would conflict with each large copy, support or
// signature. Instead, edits and handovers take turns, so that none overwrites another, and two
// can't each close half of a cycle. Adding a cause needs no turn, since its inputs exist already,
// and the table's key refuses a second cause with its code.
//
// An analysis, a new safeguard or a copy that overlaps an edit counts as having come first. It
// keeps the revisions that it read, and an analysis's status is worked out from those, so the edit
// outdates it.
//
// **A signature and an edit have to see each other, so both lock the cause's row.** `edit_cause`
// locks its cause before it looks for signatures. As a signature commits, the trigger
// check_signed_tree locks each cause of its tree and its supports, and rewrites it as it is.
// - If the signature has the lock first, the edit waits, and then reports it as reopened.
// - If the edit has, the signature finds a row that has changed. So it's run again, and is refused.
// - Two signatures of one tree both rewrite its event. So the second is run again too, and sees the
//   first, which the rule signed_is_latest relies on.
import error
import type_parts
import server/db { Tx }
import server/http { Input, Reply }
import server/kept_replies
import server/marks
import server/repeats
import server/row_ids
import server/verbs { Caller }

// Takes the request's idempotency key. If the request is a repeat, this returns what was kept of
// the first reply. `router.change` does that by itself, but is always serializable.
pub fn claim_key(edit tx: Tx, key: repeats.Key?) -> repeats.Kept? {
  match tx.claim_key(key) {
    :first | :lapsed => none
    :same(kept) => kept
    :different(refusal) => fail refusal
    :running => fail repeats.still_running()
    :unsettled => fail repeats.unsettled()
  }
}

// What a write reads of the catalog in its turn stays true until it commits.
pub type Pace = in_turn | at_once

// Adds a route like `router.change`, which shares its idempotency keys but isn't serializable.
//
// It admits the caller twice, as that does. The first time is before the body is read, so that the
// server reads none from someone in the wrong role. The handler gets the second, from after the
// wait for the body and the turn, since an engineer may have been moved to another team meanwhile.
pub fn change_catalog<W: Caller<Text>, A: record of Input, R: Reply + row_ids.Searchable>(
  edit router: http.Router<Text>,
  route: Route<W, A, R>,
  handler: pure fn(W, edit Tx, ..A) -> R fails error.Error allowing marks.InTx,
  pace: Pace = :in_turn,
) {
  from handler

  router.writes(
    route.planned,
    call => {
      key = repeats.key_sent(call)
      db.read_committed(tx => {
        if pace == :in_turn { wait_for_turn(edit tx) }
        caller =
          W.Tx.within(edit tx, own => W.admit(call.verified(), call.inputs<W.Given>(), edit own))
        inputs = call.inputs<A>()
        if claim_key(edit tx, key) is some(kept) {
          return kept_replies.again<R>(edit tx, kept, caller.rank()).respond()
        }

        reply = handler(caller, edit tx, ..inputs)
        shown = kept_replies.rows_shown(reply)
        response = reply.respond()
        kept_replies.keep(edit tx, :passed(response), caller.rank(), shown)
        response
      })
    },
    before_body: call => W.Tx.by_itself(own => {
      _ = W.admit(call.verified(), call.inputs<W.Given>(), edit own)
    }),
  )
}

// Advisory locks belong to the whole database, which another installation may share.
fn wait_for_turn(edit tx: Tx) {
  _ = tx.one<Int>("select 1 from pg_advisory_xact_lock(hashtext(current_schema() || ' catalog'))")
}

// A method and a path, which are checked against the handler.
pub type Route<W: Caller<Text>, A, R> { planned: read http.Planned<http.Writes, W.By> }

pub Route<W: Caller<Text>, A: record of Input, R: Reply> is FromLiteral<()> {
  fn plan(pieces: [Str], _known: [type_parts.Nothing?]) -> http.Planned<http.Writes, W.By>
      fails type_parts.Refused {
    http.plan<http.Writes, Text, W.By>(
      pieces[0],
      W.checks,
      http.taken_by<A>,
      http.taken_by<W.Given>,
      W.role,
      R.sends,
    )
  }

  fn fill(plan: http.Planned<http.Writes, W.By>, .._holes: ()) -> Route<W, A, R> {
    Route { planned: plan }
  }
}
