# Reviews

## 2027-01-07, at 22f70a0
**No bug found.**

### What was tried
All of it ran against a real server and Postgres. The gate wasn't run.
- README.md's example, and 5,400 random steps compared with a new model: edits, analyses, signatures, and safeguards that were attached, corrected, removed and copied. Lists were read in pages of one to three.
- Odd codes (`null`, `-`, `copies`), odd text (NUL, half a surrogate pair, invisible characters, 4,000 and 4,001 emoji), bad ids, bodies and cursors, and corrections by a stranger, an engineer and an admin.
- Repeated idempotency keys, also four at once, and 25 kills of the server during corrections. Nothing was lost or done twice.
- 300 races of a signature with a correction, a removal or an edit to a support. 16 reviewers signing trees that share causes. Copying and signing 2,999 safeguards beside other writes.
- A signature whose body was held back until 2 seconds to 5 minutes after its token was revoked. It got 503, and wasn't saved.
- Signing and copying 25,000 safeguards, pages of 100 branches with 2,999 inputs each, 800 analyses of a tree of 2,999 causes, and a large tree in a database whose statistics were of small ones. In the last, copying took 2 seconds, and reading all 30 pages of the tree took 6.

### For the owner to decide
These follow README.md, NOTES.md or the ticket, so they aren't bugs, but each could hurt a user. In the first two, `clock` is a single fault, and `monitor` is any of `clock`.
1. **Leaving out `fails_with` gets round a defeat.** "The monitor catches it" on `clock`, with `fails_with: "monitor"`, is defeated, and signing gets 409. Attach the same words again with no `fails_with`, and signing gets 201, with the defeated twin still in the list. Should a safeguard on a single fault need a `fails_with`?
2. **A correction can describe another safeguard, and keep the old verdict.** Attach "A crowbar" on `clock`, with `fails_with: "crowbar"`, and correct it to "The monitor catches it". It still has `is_defeated: false`, and can be signed. Only a signer who compares the words with `fails_with` would notice. Should README.md warn of that?
3. **Copying again brings back wording that was corrected.** Copy "5 A" from A into B, correct B's to "2 A", and copy from A again. B lists both "2 A" and "5 A", and nothing marks the second as replaced. Should a copy skip a safeguard that it has taken before?
4. **A repeated signature can show a status that's no longer true.** Sign with an `Idempotency-Key`, edit a cause, and repeat the request. It gets 201 with `status: "signed"`, though the analysis is `reopened`. Should a repeat show the status as it is now?
5. **Nothing shows that three faults can cause the event.** An event that's all of three faults has no singles and no pairs, and is signed with no safeguard. The spec asks for no more, but should a reply say that it stops at pairs?

These are as you've already decided, and were seen again: one part under two codes is signed as a pair, an admin can sign in a reviewer's name, and one team's edit can make another's tree too large to analyze.
