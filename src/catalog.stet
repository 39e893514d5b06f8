// The kind of route that writes to the catalog of causes. It's like `router.change`, and shares its
// idempotency keys, but isn't serializable.
//
// Postgres tracks a large read by its table. So a serializable write to any cause would conflict
// with each large copy, support or signature that it overlapped, and one of them would start again.
// Instead, a review that overlaps an edit counts as having come first, and is outdated by it. A
// signature and an edit have to see each other, so they both lock the cause.
import error
import type_parts
import server/db { Tx }
import server/http { Input, Reply }
import server/kept_replies
import server/marks
import server/repeats
import server/row_ids
import server/verbs { Caller }

// A write that checks what another could change has to take its turn. What it reads of the catalog
// then stays true until it commits, on every copy of the server.
pub type Pace = in_turn | at_once

pub fn change<W: Caller<Text>, A: record of Input, R: Reply + row_ids.Searchable>(
  edit router: http.Router<Text>,
  route: Route<W, A, R>,
  handler: pure fn(W, edit Tx, ..A) -> R fails error.Error allowing marks.InTx,
  pace: Pace = :in_turn,
) {
  from handler

  router.writes(
    route.planned,
    call => {
      key = repeats.key_sent(call)
      db.read_committed(tx => {
        if pace == :in_turn { wait_for_turn(edit tx) }
        caller =
          W.Tx.within(edit tx, own => W.admit(call.verified(), call.inputs<W.Given>(), edit own))
        inputs = call.inputs<A>()
        match tx.claim_key(key) {
          :first | :lapsed => {}
          :same(kept) => return kept_replies.again<R>(edit tx, kept, caller.rank()).respond()
          :different(refusal) => fail refusal
          :running => fail repeats.still_running()
          :unsettled => fail repeats.unsettled()
        }

        reply = handler(caller, edit tx, ..inputs)
        shown = kept_replies.rows_shown(reply)
        response = reply.respond()
        kept_replies.keep(edit tx, :passed(response), caller.rank(), shown)
        response
      })
    },
    before_body: call => W.Tx.by_itself(own => {
      _ = W.admit(call.verified(), call.inputs<W.Given>(), edit own)
    }),
  )
}

// Advisory locks belong to the whole database, which another installation may share.
fn wait_for_turn(edit tx: Tx) {
  _ = tx.one<Int>("select 1 from pg_advisory_xact_lock(hashtext(current_schema() || ' catalog'))")
}

// A method and a path, which are checked against the handler.
pub type Route<W: Caller<Text>, A, R> { planned: read http.Planned<http.Writes, W.By> }

pub Route<W: Caller<Text>, A: record of Input, R: Reply> is FromLiteral<()> {
  fn plan(pieces: [Str], _known: [type_parts.Nothing?]) -> http.Planned<http.Writes, W.By>
      fails type_parts.Refused {
    http.plan<http.Writes, Text, W.By>(
      pieces[0],
      W.checks,
      http.taken_by<A>,
      http.taken_by<W.Given>,
      W.role,
      R.sends,
    )
  }

  fn fill(plan: http.Planned<http.Writes, W.By>, .._holes: ()) -> Route<W, A, R> {
    Route { planned: plan }
  }
}
