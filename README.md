# Fault Tree Review

Fault Tree Review is an HTTP service for the safety engineers and reviewers of a surgical robot. Engineers describe how something unwanted could happen, such as an arm dropping. The service finds every single fault and every pair of faults that can cause it, and shows where backups that look independent share a weak point. Reviewers record what guards against those faults, sign the result, and learn when a later edit has made that signature stale. Combinations of three or more faults aren't reported.

## How a review goes
**Engineers draw a tree.** They share one catalog of *causes*, each of which has a `code` and is maintained by one team. A cause is either a basic *fault*, or a *branch* that happens when all of its inputs do (`all_of`), or when any of them does (`any_of`). Each edit to a cause makes a new *revision*. A *tree* is a cause that has been declared an unwanted *event*, with all the causes beneath it.

**Anyone analyzes it.** An *analysis* keeps the tree as it was at that moment, and lists three things:
- A *single fault* causes the event alone.
- A *pair* is two faults that cause it together, though neither does alone.
- A *weak point* of an all-of branch is a fault that weakens two or more of that branch's own inputs, which are its *backups*. A fault *weakens* a cause if it alone brings that cause about, or if the cause is an all-of branch with an input that it weakens.

**Reviewers attach safeguards.** A *safeguard* describes what guards against one fault. It may also give `fails_with`, the code of a cause that means "this safeguard has failed". It then keeps that cause and all that's beneath it, as they are when it's attached or copied. That's its *support*, which never changes. The safeguard is *defeated* if its own fault, alone, brings about `fails_with`, and that *verdict* is shown as `is_defeated`. If it isn't defeated, its *second faults* are the other faults that would knock it out when its own is present too. A *correction* changes the words of a safeguard's description.

**A reviewer signs.** That's allowed once each single fault is *addressed*, which means that it has a safeguard that isn't defeated.

**An edit calls for a new review.** An analysis is `open` until it's `signed`. An edit to any cause in its tree, or in the support of one of its safeguards, makes an open one `outdated`, and a signed one `reopened`. Either way, run a new analysis, *copy* to it the safeguards that still apply, and sign that. Once an analysis is signed, the earlier ones of its tree, which have lower ids, are `superseded` if they were signed, and `outdated` if they weren't. Only an open analysis can be signed or have its safeguards changed, but any can be copied from.

## An example
Two brakes hold an arm, and both take their power from one supply. Run these blocks in one shell, from the project's top. You need Stet, Postgres 14 or later, and curl 7.82 or later. The first block builds the service, starts it on a new, empty database with its log in tmp/server.log, and adds an engineer and a reviewer.

```sh
stet build
export ADMIN_TOKEN=$(openssl rand -hex 16)
DATA=$(mktemp -d) kit/bin/with-database tmp/main 2> tmp/server.log &
curl -s --retry 30 --retry-delay 1 --retry-connrefused 127.0.0.1:8080/healthz; echo

get()  { curl -s "127.0.0.1:8080$2" -H "Authorization: Bearer $1"; echo; }
send() { curl -s -X "$2" "127.0.0.1:8080$3" -H "Authorization: Bearer $1" --json "$4"; echo; }

send $ADMIN_TOKEN POST /teams '{"name":"Arm"}'
send $ADMIN_TOKEN POST /accounts '{"name":"Ann","role":"engineer","team_id":1}'
send $ADMIN_TOKEN POST /accounts '{"name":"Rita","role":"reviewer"}'
ANN=$(send $ADMIN_TOKEN POST /accounts/2/token '' | cut -d'"' -f4)
RITA=$(send $ADMIN_TOKEN POST /accounts/3/token '' | cut -d'"' -f4)
```

Ann draws the tree and analyzes it. Rita sees that `power` is a single fault, that `coil` makes a pair with `pad`, and that `power` is a weak point of both brakes.

```sh
send $ANN POST /causes '{"code":"power","title":"24 V supply surges","kind":"fault"}'
send $ANN POST /causes '{"code":"pad","title":"Pad is worn","kind":"fault"}'
send $ANN POST /causes '{"code":"coil","title":"Coil sticks","kind":"fault"}'
send $ANN POST /causes '{"code":"main","title":"Main brake fails","kind":"any_of","inputs":["pad","power"]}'
send $ANN POST /causes '{"code":"spare","title":"Spare brake fails","kind":"any_of","inputs":["coil","power"]}'
send $ANN POST /causes '{"code":"drop","title":"Arm drops","kind":"all_of","inputs":["main","spare"]}'
send $ANN POST /trees '{"event":"drop"}'
send $ANN POST /trees/drop/analyses ''

get $RITA /analyses/1/singles
get $RITA /analyses/1/pairs
get $RITA /analyses/1/weak-points/power
```

Rita's first safeguard is a monitor that runs on the same supply. So it's defeated, and her signature is refused. Her second is a crowbar circuit, whose only second fault is `thyristor`, and then she can sign.

```sh
send $ANN POST /causes '{"code":"monitor","title":"Safety monitor fails","kind":"any_of","inputs":["power"]}'
send $RITA POST /analyses/1/safeguards '{"fault":"power","description":"The safety monitor catches it","fails_with":"monitor"}'
send $RITA POST /analyses/1/signature '{"statement":"Reviewed","safeguard_ids":[1]}'

send $ANN POST /causes '{"code":"thyristor","title":"Thyristor is open","kind":"fault"}'
send $RITA POST /analyses/1/safeguards '{"fault":"power","description":"A crowbar circuit cuts the supply","fails_with":"thyristor"}'
get $RITA /analyses/1/safeguards/2/second-faults
send $RITA POST /analyses/1/signature '{"statement":"Reviewed","safeguard_ids":[1,2]}'
```

Ann takes the spare brake off that supply, which reopens the analysis. Rita sees what was edited, and the last line stops the service.

```sh
send $ANN PUT /causes/spare '{"revision":1,"title":"Spare brake fails","kind":"any_of","inputs":["coil"]}'
get $RITA '/analyses?status=reopened'
get $RITA /analyses/1/edits
kill $!
```

## What reviewers have to watch for
**Two codes are two causes.** One part that's entered under two codes can pass for two independent faults. It's then reported as a pair, and the analysis can be signed with no safeguard for it. The service can't tell, so reviewers have to spot it.

**A safeguard without `fails_with` isn't checked.** It's only words, so it addresses its fault even if that fault would knock it out, and no edit to what it depends on reopens anything.

**A correction keeps its verdict,** even if its words now describe another safeguard. It's still judged by its old `fails_with`, so to change what a safeguard is, remove it and attach a new one.

**Weak points aren't followed through an any-of branch that still holds.** So if a backup is any of a latch and an all-of group, a fault that takes out only part of that group doesn't count against it.

## Running it on your own database
The service creates its own tables, and any number of servers can share the database.

    DATABASE_URL=postgres://user:password@localhost/fault_trees tmp/main

It listens on 127.0.0.1:8080, unless you set HOST or PORT. Set HOSTS to the names that it answers to. Set ADMIN_TOKEN to a secret of at least 16 bytes. Only that signs in as account 1, the first admin, so to revoke it, change the setting and restart every server.

**Upgrading.** Older builds counted only the backups that a fault alone brings about, and so missed weak points among backups that are grouped under another all-of branch. To upgrade from such a build, stop all of its servers first, since they'd hide those weak points, and their edits wouldn't take turns with this build's. It won't start on the database afterwards. Its analyses keep their status, and show the same weak points and backups as before. **Analyze each tree again to see the new ones.**

## Routes
Each route takes a bearer token, apart from `GET /healthz`. "Anyone" means anyone with an account.

| Who | Route | What it does |
|-|-|-|
| Admin | `POST /teams`, `POST /accounts` | Adds a team, or an `engineer`, `reviewer` or `admin` |
| Admin | `POST` or `DELETE /accounts/:id/token` | Replaces or revokes a token. For account 1, both get 409 `set_by_admin_token` |
| Admin | `PUT /accounts/:id/team`, `PUT /causes/:code/team` | Moves an engineer, or hands a cause over, to another `team_id` |
| Engineer | `POST /causes` | Adds a cause for their team |
| Engineer | `PUT /causes/:code` | Edits the current `revision` of their team's cause, and lists the analyses that this `reopened` |
| Engineer | `POST /trees` | Declares a cause an unwanted `event` |
| Anyone | `GET /teams`, `/accounts`, `/trees`, `/trees/:event/causes` | Lists them |
| Anyone | `GET /causes`, `/causes/:code`, `/causes/:code/revisions` | Shows the catalog, which can be filtered by `team_id` and `kind` |
| Anyone | `POST /trees/:event/analyses` | Analyzes the tree as it is now |
| Anyone | `GET /analyses`, `/analyses/:id` | Shows analyses, which can be filtered by `event`, `status`, and a `cause` in the tree or a support |
| Anyone | `GET /analyses/:id/singles` | Lists the single faults, and whether each is addressed |
| Anyone | `GET /analyses/:id/pairs` | Lists each pair once, among the `partners` of the fault whose code sorts first |
| Anyone | `GET /analyses/:id/weak-points`, `…/weak-points/:fault` | Lists the weak points, or the backups that one of them weakens |
| Anyone | `GET /analyses/:id/causes`, `…/edits`, `…/safeguards` | Lists the causes that were analyzed, the edits since to those or to a support, and the safeguards, which can be filtered by `fault` |
| Anyone | `GET /analyses/:id/safeguards/:safeguard_id/causes`, `…/second-faults` | Lists a safeguard's support, or its second faults |
| Reviewer | `POST /analyses/:id/safeguards`, `DELETE …/safeguards/:safeguard_id` | Attaches a safeguard, or removes one |
| Reviewer | `PUT /analyses/:id/safeguards/:safeguard_id` | Corrects its `description` |
| Reviewer | `POST /analyses/:id/safeguards/copies` | Copies those that still apply `from_analysis`, another of the same tree |
| Reviewer | `POST /analyses/:id/signature` | Signs it, with a `statement` and the `safeguard_ids` that the signer read |

**Lists and refusals.** A list returns up to 100 `items`, and if there are more, a `next` to pass as `?after=`. A refusal has an `error`, and may have a `code` or the `field` that's wrong. A filter gets 400, with its name as the `field`, if it names a cause, an event or a team that doesn't exist, or a `fault` that isn't a basic fault of the analysis's tree.

**Retrying a write.** Send an `Idempotency-Key` header of your choice, and a repeat of that request gets the first reply and isn't done again. A key lasts 24 hours, and after that a repeat counts as a new request. **A repeat shows the `status` of the first reply, even if that's no longer true,** so read the analysis to learn its status now. If the first reply shows a safeguard that has since been removed or corrected, a repeat gets 409. Replacing or revoking a token ignores the key, and is done each time.

**Corrections.** A corrected safeguard keeps its place in the list, its fault, its support and its verdict, and takes the `reviewer_id` and `made_at` of the correction. The reply shows it with a new `id`, so that nobody signs over words that they haven't read, and the old id then gets 404. Sending exactly the same description changes nothing.

**Copies.** The reply says how many safeguards were `copied`. Its `left_out` has each of the source's that wasn't copied and isn't there already, in the source's order. An item has that safeguard's `id` and `fault`, and the first `reason` that applies: `left_tree` if this analysis's tree doesn't have the fault's code, `fault_edited` if the two analyses have different revisions of it, or `now_single` if it's a single fault here and wasn't in the source.

**Signatures.** `safeguard_ids` has to name all of the analysis's safeguards, even defeated ones, and no others. Order and repeats don't matter, and leaving it out names none. A signature gets 409 `not_open` if the analysis isn't open, or else `unaddressed_faults` if a single fault isn't addressed, or else `safeguards_differ` if the ids aren't those that are there when it's saved.

**Limits.** A tree can be analyzed if it has at most 3,000 causes, and 20,000 links from a branch to an input. The supports of one analysis may together have as many again. Analyzing, attaching or copying beyond that gets 422 `tree_too_large`. The largest tree, with over four million pairs, takes about 5 seconds and 120 MB. At both limits, copying 3,000 safeguards takes up to about 3 seconds.

## What's proved, and what's only tested
`stet prove` checks the proofs, which hold for every input. They're about what's worked out from a tree, a support or a review once it has been read.

**These are proved of a tree** (src/stored_logic.stet, src/ordering.stet, src/logic.stet, src/expansion.stet and src/weak_points.stet):
- A tree that has all of its causes and no cycle is accepted, in whatever order they're read.
- No cause is lost or made up, or has its kind or its inputs changed. A code is one cause, however many branches reach it.
- Every single fault and pair that's found triggers the event, none is missed, and no pair contains a single fault. Each pair is found once, under the code that sorts first.
- A fault is found to be a weak point of an all-of branch exactly when it weakens two or more of that branch's inputs. Each such branch is found once, with just those inputs. By the older builds' rule, the same holds of the inputs that it alone brings about.
- A fault that brings about a backup within each of two inputs of an all-of branch is found to be its weak point, however many all-of branches those backups are grouped under.

**These are proved of a safeguard's support** (src/logic.stet and src/knockouts.stet):
- Supports that have all of their causes and no cycle are accepted together, with no cause lost, made up or changed.
- A safeguard is found to be defeated exactly when its own fault, alone, brings about its `fails_with`.
- Every second fault that's found is another basic fault, and knocks the safeguard out when the guarded fault is present too. None is missed, except that a defeated safeguard lists none.

**These are proved of editing, saving, copying and signing:**
- If a branch is accepted, its inputs are exactly those that were given, with none twice. So one input can't pass for two backups (src/causes.stet).
- An analysis has one *finding* for each cause that was read, and no others. That holds the revision that was read, whether the cause is a single fault, its pairs, and the branches of which it's a weak point. All the findings are sent to the database unchanged, under the new analysis's id (src/running.stet). The analysis's counts aren't part of this proof.
- Each safeguard that a copy reads from its source is there already, is chosen to be copied, or is put in `left_out` (src/copying.stet). Which of those it is, and that the chosen ones are then stored, are only tested.
- A signature is allowed exactly when the analysis is open, each single fault has a safeguard that isn't marked as defeated, and the signer named the ids of all its safeguards and no others (src/clearance.stet). Working out whether it's open is only tested, and so is the rule that an id stands for the words that the signer read.

**The database checks some rules again at each commit,** and the top of src/database.stet lists them. It refuses to change what was signed. It also refuses a signature if a single fault isn't addressed, if the tree or a support is out of date or isn't whole, or if a later analysis of the tree is signed. It doesn't check that the findings or the verdicts are right, or go back over signatures from before it had a rule.

**Everything else is only tested,** by `stet test --scripts`:
- Handing the proved code the right values from a request and the database, storing its answers and showing them are tested, and so is the rule that a stored tree has all of its causes and no cycle. Generated trees are compared with a textbook method.
- Statuses, reopening, corrections and copies are tested by comparing generated reviews with a plain model.
- Roles, tokens, idempotency keys, refusals, writes that race each other, and databases from older builds have tests of their own.
- The scripts in test/ run the largest and the deepest trees and supports through the built program. It isn't proved that a very deep one fits on the stack. The two in slow/, which are run by hand, time the largest copies.
