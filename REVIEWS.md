# Reviews

## 2027-01-07, at 22f70a0
**No bug found.**

### What was tried
All of it ran against a real server and Postgres. The gate wasn't run.
- README.md's example, and 5,400 random steps compared with a new model: edits, analyses, signatures, and safeguards that were attached, corrected, removed and copied. Lists were read in pages of one to three.
- Odd codes (`null`, `-`, `copies`), odd text (NUL, half a surrogate pair, invisible characters, 4,000 and 4,001 emoji), bad ids, bodies and cursors, and corrections by a stranger, an engineer and an admin.
- Repeated idempotency keys, also four at once, and 25 kills of the server during corrections. Nothing was lost or done twice.
- 300 races of a signature with a correction, a removal or an edit to a support. 16 reviewers signing trees that share causes. Copying and signing 2,999 safeguards beside other writes.
- A signature whose body was held back until 2 seconds to 5 minutes after its token was revoked. It got 503, and wasn't saved.
- Signing and copying 25,000 safeguards, pages of 100 branches with 2,999 inputs each, 800 analyses of a tree of 2,999 causes, and a large tree in a database whose statistics were of small ones. In the last, copying took 2 seconds, and reading all 30 pages of the tree took 6.

### For the owner to decide
*The owner has since settled all five as the program behaved then. README.md now warns of the second.*

These follow README.md, NOTES.md or the ticket, so they aren't bugs, but each could hurt a user. In the first two, `clock` is a single fault, and `monitor` is any of `clock`.
1. **Leaving out `fails_with` gets round a defeat.** "The monitor catches it" on `clock`, with `fails_with: "monitor"`, is defeated, and signing gets 409. Attach the same words again with no `fails_with`, and signing gets 201, with the defeated twin still in the list. Should a safeguard on a single fault need a `fails_with`?
2. **A correction can describe another safeguard, and keep the old verdict.** Attach "A crowbar" on `clock`, with `fails_with: "crowbar"`, and correct it to "The monitor catches it". It still has `is_defeated: false`, and can be signed. Only a signer who compares the words with `fails_with` would notice. Should README.md warn of that?
3. **Copying again brings back wording that was corrected.** Copy "5 A" from A into B, correct B's to "2 A", and copy from A again. B lists both "2 A" and "5 A", and nothing marks the second as replaced. Should a copy skip a safeguard that it has taken before?
4. **A repeated signature can show a status that's no longer true.** Sign with an `Idempotency-Key`, edit a cause, and repeat the request. It gets 201 with `status: "signed"`, though the analysis is `reopened`. Should a repeat show the status as it is now?
5. **Nothing shows that three faults can cause the event.** An event that's all of three faults has no singles and no pairs, and is signed with no safeguard. The spec asks for no more, but should a reply say that it stops at pairs?

These are as you've already decided, and were seen again: one part under two codes is signed as a pair, an admin can sign in a reviewer's name, and one team's edit can make another's tree too large to analyze.

## 2027-01-07, at ecf1011
**One bug found.** It loses no data, and gives no wrong verdict.

*The bug and the three gaps below have since been fixed.*

### Bug: edits to an unrelated cause make a large copy fail
**Input,** on an empty database with Postgres 15's default settings:
1. Add the faults `f0` to `f2998`, `g0` to `g2998` and `unrelated`. Add `big`, which is any of the `f`s, and declare it an event.
2. Analyze `big`, and attach a safeguard to each `fN`, with `fails_with: "gN"`.
3. Analyze `big` again, and copy from the analysis before.
4. Have an engineer give `unrelated` a new title once a second. It's in no tree and no support. Meanwhile, analyze `big` again, and copy from the analysis of step 3.
5. Stop the edits, and repeat steps 3 and 4 a few times.

**The right answer** is 200 with `copied: 2999`, in a second or two. README.md says that at both limits, copying 3,000 safeguards takes about a second, and the edits touch nothing that's being copied.

**What it did:** in 11 of 16 rounds, the copy in step 4 ran for 17 to 23 seconds, got 503 "it can't be done now", and copied nothing. That was 6 of 8 rounds with one server, and 5 of 8 with two. One copy failed three times in a row, and went through at the fourth try, after a minute. The five that went through at the first try took 6 to 8 seconds. No other request was running, and every edit got 200.

With no edits, the same copy took 0.3 to 2.5 seconds. It never failed with 1,000 safeguards, with no `fails_with`, or with an edit every 5 seconds.

### What else was tried
All of it ran against real servers and Postgres. The gate wasn't run.
- Upgrading the databases of 5d6fcfa, 9480351 and 4d45469, the last while it was serving. Everything read the same afterwards, and the two builds without `fails_with` then refused to start. Four servers starting at once on an empty database, and kills during startup.
- 1,000 cuts of the database's connections, some at a commit, during 100 whole reviews on two servers. With retries under the same key, nothing was lost or done twice. Then a dump and a restore.
- Up to 20 callers at once analyzing, reading and attaching to a tree of four million pairs. Twenty analyses at once took 15 seconds, and the server's memory peaked at 900 MB.
- Editing, analyzing, attaching, removing and signing large trees beside streams of other writes, on one server and on two. All went through, in up to 6 seconds.
- 1,900 signed analyses of 20 trees with 1,000 faults each, where edits and lists stayed under a second. Large reviews under four kinds of stale statistics. A tree of 30,000 causes, which is refused at once.
- One key used for another tree, by another reviewer and on another route. Odd keys, filters and JSON names, and a tree that's one fault.

Two other 503s were seen. With two to four scripts adding causes as fast as they could beside large copies, about one in 1,000 additions got one. And four busy installations in one Postgres used up its predicate locks, so that a write in each got one. One installation alone never did that.

### For the owner to decide
These follow README.md or NOTES.md, or neither speaks of them, but each could hurt a user. In the first two, `main` is any of `pad` and `power`, and `spare` is any of `coil` and `power`.
1. **Grouping backups hides their weak point.** If the event is all of `main`, `spare` and `pin`, `power` is listed as a weak point. If it's all of `main` and `backups`, and that's all of `spare` and `pin`, the logic is the same, but `weak_point_count` is 0. The pair of `pin` and `power` is listed both times. Should an all-of branch inside another count as part of it?
2. **A copy doesn't say what it left behind.** In that tree, attach safeguards to `power` and `pin`, and sign. Give `power` a new title, analyze again and copy. The reply is just `copied: 1`. `power` isn't a single fault, so the new analysis can be signed with no safeguard on it, and supersedes the one that had one. Should the reply list those that were left out?
3. **A mistyped filter looks like good news.** `GET /analyses?status=reopened&cause=…` with a code that doesn't exist gets 200 and an empty list, as if nothing had been reopened. `?event=` does the same. Should an unknown code get 400?
