# Fault Tree Review

An HTTP service that expands fault trees into every single fault and pair of faults that can cause an unwanted event, and shows where backups share a weak point. Engineers draw the trees from a shared catalog of causes. Reviewers attach safeguards, sign analyses, and see which ones a later edit has reopened. Combinations of three or more faults aren't reported.

**Two codes are two causes.** One part that's entered under two codes can pass for two independent faults. It's then reported as a pair, and the analysis can be signed with no safeguard for it. The service can't tell, so reviewers have to spot it.

**A safeguard without `fails_with` isn't checked.** It's only words, so it addresses its fault even if that fault would knock it out, and no edit to what it depends on reopens anything.

**A correction keeps its verdict,** even if its words now describe another safeguard. It's still judged by its old `fails_with`, so to change what a safeguard is, remove it and attach a new one.

**Weak points aren't followed through an any-of branch that still holds.** A fault *weakens* a cause if it alone brings that cause about, or if the cause is an all-of branch with an input that it weakens. It's a weak point of an all-of branch if it weakens two or more of that branch's own inputs, which are its `backups`. Nothing else weakens an any-of branch. So if a backup is any of a latch and an all-of group, a fault that takes out only part of that group doesn't count against it.

## Running it
It needs Postgres 14 or later, and creates its own tables. Any number of copies can share the database.

    stet build
    export ADMIN_TOKEN=$(openssl rand -hex 16)
    DATABASE_URL=postgres://user:password@localhost/fault_trees tmp/main

It listens on 127.0.0.1:8080, unless you set HOST or PORT. Set HOSTS to the names that it answers to. To try it with no database of your own, make the last line `kit/bin/with-database tmp/main`.

Only ADMIN_TOKEN signs in as account 1, the first admin. To revoke it, change the setting and restart every copy.

To upgrade from a build that doesn't find the weak points of grouped backups, stop all of its copies first, since they'd hide those, and their edits wouldn't take turns with this build's. Such a build won't start on the database afterwards. Its analyses keep their status, and show the same weak points and backups as before, which count only the inputs that a fault alone brings about. **Analyze each tree again to see the new ones.**

## An example
Two brakes hold an arm, and both take their power from one supply. Run this on an empty database, in a shell that has the same ADMIN_TOKEN.

```sh
get()  { curl -s "127.0.0.1:8080$2" -H "Authorization: Bearer $1"; echo; }
send() { curl -s -X "$2" "127.0.0.1:8080$3" -H "Authorization: Bearer $1" --json "$4"; echo; }

send $ADMIN_TOKEN POST /teams '{"name":"Arm"}'
send $ADMIN_TOKEN POST /accounts '{"name":"Ann","role":"engineer","team_id":1}'
send $ADMIN_TOKEN POST /accounts '{"name":"Rita","role":"reviewer"}'
ANN=$(send $ADMIN_TOKEN POST /accounts/2/token '' | cut -d'"' -f4)
RITA=$(send $ADMIN_TOKEN POST /accounts/3/token '' | cut -d'"' -f4)

send $ANN POST /causes '{"code":"power","title":"24 V supply surges","kind":"fault"}'
send $ANN POST /causes '{"code":"pad","title":"Pad is worn","kind":"fault"}'
send $ANN POST /causes '{"code":"coil","title":"Coil sticks","kind":"fault"}'
send $ANN POST /causes '{"code":"main","title":"Main brake fails","kind":"any_of","inputs":["pad","power"]}'
send $ANN POST /causes '{"code":"spare","title":"Spare brake fails","kind":"any_of","inputs":["coil","power"]}'
send $ANN POST /causes '{"code":"drop","title":"Arm drops","kind":"all_of","inputs":["main","spare"]}'
send $ANN POST /trees '{"event":"drop"}'
send $ANN POST /trees/drop/analyses ''

get $RITA /analyses/1/singles            # power
get $RITA /analyses/1/pairs              # coil with pad
get $RITA /analyses/1/weak-points/power  # it takes out both main and spare
send $RITA POST /analyses/1/signature '{"statement":"Reviewed"}'  # 409, since power has no safeguard

send $ANN POST /causes '{"code":"ram","title":"Memory is corrupted","kind":"fault"}'
send $ANN POST /causes '{"code":"monitor","title":"Safety monitor fails","kind":"any_of","inputs":["power","ram"]}'
send $ANN POST /causes '{"code":"thyristor","title":"Thyristor is open","kind":"fault"}'
send $ANN POST /causes '{"code":"crowbar","title":"Crowbar fails","kind":"any_of","inputs":["thyristor"]}'

send $RITA POST /analyses/1/safeguards '{"fault":"power","description":"The safety monitor catches it","fails_with":"monitor"}'
send $RITA POST /analyses/1/signature '{"statement":"Reviewed","safeguard_ids":[1]}'  # 409, since power defeats the monitor
send $RITA POST /analyses/1/safeguards '{"fault":"power","description":"A crowbar circuit cuts the supply","fails_with":"crowbar"}'
get $RITA /analyses/1/safeguards                  # 1 is defeated, and 2 isn't
get $RITA /analyses/1/safeguards/2/causes         # crowbar and thyristor
get $RITA /analyses/1/safeguards/2/second-faults  # thyristor
send $RITA POST /analyses/1/signature '{"statement":"Reviewed","safeguard_ids":[1,2]}'

send $ANN PUT /causes/crowbar '{"revision":1,"title":"Crowbar fails","kind":"any_of","inputs":["ram","thyristor"]}'
get $RITA '/analyses?status=reopened'    # analysis 1, though the crowbar isn't in its tree
send $ANN PUT /causes/spare '{"revision":1,"title":"Spare brake fails","kind":"any_of","inputs":["coil"]}'
get $RITA /analyses/1/edits              # Ann's edits to crowbar and spare
```

## Routes
Each takes a bearer token, apart from `GET /healthz`. A list returns up to 100 `items`, and if there are more, a `next` to pass as `?after=`. A write that repeats an `Idempotency-Key` header gets the first reply, unless it replaces or revokes a token, which is done each time, or that reply shows a safeguard that has since been removed or corrected, which gets 409. A refusal has an `error`, and may have a `code` or the `field` that's wrong. A filter gets 400, with its name as the `field`, if it names a cause, an event or a team that doesn't exist, or a `fault` that isn't a basic fault of the analysis's tree.

| Who | Route | What it does |
|-|-|-|
| Admin | `POST /teams`, `POST /accounts` | Adds a team, or an `engineer`, `reviewer` or `admin` |
| Admin | `POST` or `DELETE /accounts/:id/token` | Replaces or revokes a token. For account 1, both get 409 `set_by_admin_token` |
| Admin | `PUT /accounts/:id/team`, `PUT /causes/:code/team` | Moves an engineer or a cause to another `team_id` |
| Engineer | `POST /causes` | Adds a `fault`, or an `all_of` or `any_of` branch, for their team |
| Engineer | `PUT /causes/:code` | Edits the current `revision` of their team's cause. The reply lists the analyses that this `reopened` |
| Engineer | `POST /trees` | Declares a cause an unwanted `event` |
| Anyone | `GET /teams`, `/accounts`, `/trees`, `/trees/:event/causes` | Lists them |
| Anyone | `GET /causes`, `/causes/:code`, `/causes/:code/revisions` | Shows the catalog, which can be filtered by `team_id` and `kind` |
| Anyone | `POST /trees/:event/analyses` | Expands the tree as it is now |
| Anyone | `GET /analyses`, `/analyses/:id` | Shows analyses, which can be filtered by `event`, `status`, and a `cause` in the tree or a support |
| Anyone | `GET /analyses/:id/singles` | The faults that are sufficient alone, and whether each is addressed |
| Anyone | `GET /analyses/:id/pairs` | Faults with their `partners`. Each pair is listed once, under the code that sorts first |
| Anyone | `GET /analyses/:id/weak-points`, `…/weak-points/:fault` | The faults that weaken two or more inputs of an all-of branch, and which inputs those are |
| Anyone | `GET /analyses/:id/causes`, `…/edits`, `…/safeguards` | The logic that was analyzed, the edits since to that or to a support, and its safeguards, which can be filtered by `fault` |
| Anyone | `GET /analyses/:id/safeguards/:safeguard_id/causes` | The safeguard's support |
| Anyone | `GET /analyses/:id/safeguards/:safeguard_id/second-faults` | Each other basic `fault` that brings about `fails_with` when the guarded fault is present too. A defeated safeguard has none |
| Reviewer | `POST /analyses/:id/safeguards`, `DELETE …/safeguards/:safeguard_id` | Attaches a safeguard to a `fault`, with a `description` and perhaps a `fails_with`, or removes one |
| Reviewer | `PUT /analyses/:id/safeguards/:safeguard_id` | Corrects its `description`. The reply has the safeguard, with its new `id` |
| Reviewer | `POST /analyses/:id/safeguards/copies` | Copies those that still apply `from_analysis`, another of the same tree. The reply has how many were `copied`, and which were `left_out` |
| Reviewer | `POST /analyses/:id/signature` | Signs it, with a `statement` and the `safeguard_ids` that the signer read |

`fails_with` is the code of a cause that means "this safeguard has failed". The safeguard keeps that cause and all that's beneath it, as they are when it's attached or copied. That's its *support*, which never changes. If its own fault, alone, brings about `fails_with`, it has `is_defeated: true`, and doesn't address that fault.

A corrected safeguard keeps its place in the list, its fault, its support and its verdict, and takes the `reviewer_id` and `made_at` of the correction. **It gets a new `id`,** so that nobody signs over words that they haven't read, and the old id then gets 404. Sending exactly the same description changes nothing.

A copy's `left_out` has each of the source's safeguards that wasn't copied and isn't there already, in the source's order. An item has that safeguard's `id` and `fault`, and the first `reason` that applies: `left_tree` if this analysis's tree doesn't have the fault's code, `fault_edited` if the two analyses have different revisions of it, or `now_single` if it's sufficient alone here and wasn't in the source.

`safeguard_ids` has to name exactly the analysis's safeguards, including defeated ones and those on faults that aren't sufficient alone. Order and repeats don't matter, and leaving it out names none. A signature gets 409 `not_open` if the analysis isn't open, or else `unaddressed_faults` if a single fault has no safeguard or only defeated ones, or else `safeguards_differ` if the ids aren't those that are there when it's saved.

An analysis is `open` until it's `signed`. An edit to any cause in its tree, or in the support of one of its safeguards, makes an open one `outdated`, and a signed one `reopened`. Either way, run a new analysis and sign that. Once an analysis is signed, the earlier ones of its tree, which are those with lower ids, are `superseded` if they were signed, and `outdated` if they weren't. Only an open analysis can be signed or have its safeguards changed, but any can be copied from.

A tree can be analyzed if it has at most 3,000 causes and 20,000 links. The largest, with over four million pairs, takes about 5 seconds and 120 MB. The supports of one analysis may together have as many again, and attaching or copying beyond that gets 422 `tree_too_large`. At both limits, copying 3,000 safeguards takes up to about 3 seconds, however often other causes are added or edited meanwhile.

## What's proved, and what isn't
The proofs are about what's worked out from a tree, a support or a review once it has been read. Handing the proved code the right values from a request and the database, storing its answers and showing them are only tested. So is the rule that a stored tree has all of its causes and no cycle.

**Proved of a tree** (src/ordering.stet, src/logic.stet, src/expansion.stet and src/weak_points.stet):
- A tree that has all of its causes and no cycle is accepted, in whatever order they're read.
- No cause is lost or made up, or has its kind or its inputs changed. A code is one cause, however many branches reach it.
- Every single fault and pair that's found triggers the event, none is missed, and no pair contains a fault that is sufficient alone. Each pair is found once, under the code that sorts first.
- A fault is found to be a weak point of an all-of branch exactly when it weakens two or more of that branch's inputs. Each such branch is found once, with just those inputs. By the older builds' rule, the same holds of the inputs that it alone brings about.
- A fault that brings about a backup within each of two inputs of an all-of branch is found to be its weak point, however many all-of branches those backups are grouped under.

**Proved of a safeguard's support** (src/logic.stet and src/knockouts.stet):
- Supports that have all of their causes and no cycle are accepted together, with no cause lost, made up or changed.
- A safeguard is found to be defeated exactly when its own fault, alone, brings about its `fails_with`.
- Every second fault that's found is another basic fault, and knocks the safeguard out when the guarded fault is present too. None is missed, except that a defeated safeguard lists none.

It isn't proved that a very deep tree or support fits on the stack. The deepest that the limits allow are tested.

**Proved of editing, saving, copying and signing:**
- If a branch is accepted, its inputs are exactly those that were given, with none twice. So one input can't pass for two backups (src/causes.stet).
- An analysis has one *finding* for each cause that was read, and no others. That holds the revision that was read, whether the cause is a single fault, its pairs, and the branches of which it's a weak point. All the findings are sent to the database unchanged, under the new analysis's id (src/running.stet). The analysis's counts aren't part of this proof.
- Each safeguard that a copy reads from its source is there already, is chosen to be copied, or is put in `left_out` (src/safeguards.stet). Which of those it is, and that the chosen ones are then stored, are only tested.
- A signature is allowed exactly when the analysis is open, each single fault has a safeguard that isn't marked as defeated, and the signer named the ids of all its safeguards and no others (src/clearance.stet). Working out whether it's open is only tested, and so is the rule that an id stands for the words that the signer read.

**Checked by the database at each commit** (src/database.stet), with a test that tries to break each rule:
- A signed analysis has a safeguard that isn't marked as defeated for every single fault, and its tree and supports were current when it was signed. The database doesn't check that the mark is right.
- An analysis can only be signed if it has kept each safeguard's `fails_with` and all the causes beneath them, and no others.
- An analysis can't be signed once a later one of its tree has been. Signatures from before this rule stay as they are.
- An analysis can only be signed if it has a finding for its event and for each input in its tree, has none for a cause that's neither, and has counts that match its findings. The database doesn't check that the findings are right, or go back over analyses that were signed before it had this rule.
- Revisions, results and signatures can't be changed or deleted, and a signed analysis can't gain a finding, or gain, lose or change a safeguard or a cause of a support.
- Account 1 has no stored token.

**Only tested:**
- Reading a tree from the database, storing the findings, and showing them. Generated trees are compared with a textbook model, both in memory and through the API, down to the counts and each weak point's backups.
- That regrouping a tree's backups leaves it with the same weak points. Each all-of branch of a generated tree is grouped in every way.
- Reading and keeping a support, storing each safeguard's verdict, and showing those and its second faults. The generated reviews below compare them with the textbook model.
- That a correction keeps a safeguard's place, support and verdict, changes no other safeguard, and gives new words a new id. The generated reviews below compare that with the plain model.
- Reading the facts that a signature is cleared on, and that the safeguards are still those when it's saved. Attaching, correcting, removing and copying are tried two at a time between a reading and a signature.
- An analysis's status, an edit's `reopened` list, an analysis's `/edits`, and which safeguards are copied or left out, and why. Generated reviews are compared with a plain model. They have two teams, edits to faults and branches, handovers, safeguards with and without supports that are attached, corrected, removed and copied, and restarts. A copy is also tried after each kind of edit to a tree or a support.
- That a token stops working once it's revoked or replaced, over generated histories of both, with repeated idempotency keys.
- Opening a database from before corrections and supports, and before the rules on later signatures and on account 1's token. That an analysis from before grouped backups is shown by its own rule, and a new one by the new.
- Roles, teams, and refusing cycles, stale edits, blank text, NUL characters and filters that name nothing.
- Races: of an edit with another edit, a handover, an analysis or a signature, of a signature with a new safeguard, a removal or a copy, of two signatures of one tree, and of copies with each other. An edit to a support also races a signature, new safeguards and a copy, and a removal races a safeguard with the same causes. A correction races a signature, another correction, a removal and a copy.
- That saving an analysis conflicts with no other write, and that no write of a reviewer's conflicts with adding, editing or handing over an unrelated cause.
- The largest and the deepest trees, the deepest groups of backups, the limits on supports, copying and signing 3,000 safeguards, and correcting some of those and leaving them all out, which the scripts in test/ run through the built program. The largest tree is also analyzed while causes are being added. slow/most_supports.py, which the gate doesn't run, copies and signs 3,000 safeguards whose supports all differ and are together at both limits. Nor does it run slow/busy_catalog.py, which copies 2,999 safeguards again and again while other causes are added and edited.
