# Notes

## Open questions about the spec
None.

## Rules that must always hold
1. Every combination that I'm shown really triggers the event. No single fault or pair of faults that triggers it is missing, and no listed pair contains a fault that is sufficient alone.
2. A cause that is reached through two branches counts as one cause, so backups that share it aren't taken for independent.
3. Grouping some of an all-of branch's inputs under another all-of branch never hides a weak point.
4. Every second fault that I'm shown really knocks the safeguard out, and none is missing.
5. Nobody can sign an analysis while a single sufficient fault has no safeguard, or only safeguards that this same fault knocks out.
6. A signature never vouches for logic that has changed, whatever is being edited at that moment. An edit anywhere in the tree or in a support reopens the signed analysis, and an analysis of older logic can't be signed.
7. A signature is saved over exactly the safeguards that its signer named, whatever other reviewers are doing at that moment.
8. No signature is accepted for an analysis once a later analysis of its tree has been signed.
9. What was signed stays on record as it was, with its logic, results, safeguards and their supports.
10. A correction never changes which faults are addressed, or which faults knock a safeguard out. It changes no other safeguard, not even its own copy or original in another analysis.
11. After a copy, each of the source's safeguards has been copied, was there already, or is in `left_out`.
12. Writes to unrelated causes can't make a copy fail.
13. Only the team that maintains a cause can edit it, and no edit silently overwrites another.
14. When I'm told that an account's token is revoked or replaced, no earlier token signs in as that account.

## Other rules

### Causes
- A code is 1 to 64 lower-case letters, digits and hyphens, and never changes.
- A branch has 1 to 3,000 inputs, which must exist already and can't lead back to it. Their order doesn't matter, and one that's given twice counts once.
- An edit may turn a fault into a branch, or a branch into a fault.
- For an analysis's status and for a copy, every change to a cause counts as an edit, even a new title, one that leaves the combinations as they were, or one that is later undone. A request that changes nothing makes no revision and reopens nothing, and nor does handing a cause to another team.
- An edit isn't refused for making some tree or support too large, even another team's. Analyzing, attaching or copying then is, and saves nothing.

### Safeguards
- A safeguard belongs to one basic fault of one analysis's tree, so a new analysis starts with none. Any reviewer may correct or remove it. Identical safeguards stay separate, so a copy takes both, and removing one leaves the other.
- `fails_with` may be any team's fault or branch, inside or outside the tree. A null is the same as leaving it out.
- A support adds nothing to its analysis's own causes, single faults, pairs, weak points or counts.
- An edit to a support counts once, however many safeguards have that cause, and only if it came after the revision that was kept. A safeguard that has been removed counts for nothing.
- Toward the limit on an analysis's supports, a cause and its links count once, even if the tree has them too. Attaching checks the limit last, after an unknown `fails_with`. In a copy, only the safeguards that it would take count.
- A correction isn't an edit to a cause, and the old wording isn't kept. Going back to earlier words gives a new id too, and of two corrections to one id, the second gets 404. Even a correction that changes nothing is refused if the analysis isn't open.
- Copies go at the end of the list, in the order of the list that they came from, and the reviewer who copies them is recorded as their author. A copy keeps `fails_with` and is judged afresh, so it may be defeated where the original wasn't, or the reverse.
- For a copy, a safeguard is there already if one has the same fault, description and `fails_with`, or none on both. That goes by the wording as it is now, so once either is corrected, copying again takes the safeguard again.

### Signatures
- One safeguard that isn't defeated addresses a fault. Whether it's good enough is the signer's judgment, and its author may sign. Pairs and weak points need no safeguard, and a copy's `left_out` doesn't keep an analysis from being signed.
- An analysis has one signature, which can't be withdrawn. To correct one, sign a new analysis of the tree.
- A signature has to fit in a request of 256 KiB, which has room for 3,000 ids of any size, or some 25,000 of six digits. A number that's too large for 64 bits isn't taken for an id, and gets 400.

### Writes at the same moment
- Other writes can't keep a tree from being analyzed, and writes to causes outside its tree and supports can't make an analysis's safeguards or signature fail. Neither an analysis nor a copy holds those writes up.
- If a tree is edited while it's being analyzed, or a support while it's being attached or copied, the analysis has the new logic or is outdated.
- Edits and handovers take turns. So while an edit waits for a signature on its cause to be saved, the others wait too.

### Accounts
- An account's role never changes, and an engineer is in exactly one team.
- An admin can't edit or sign, but is trusted with every token, and so could issue a reviewer's and sign in that name.
- A request that had already signed in when its token was revoked may still finish. So after a leak, look at what that account last did.

### Any request
- Causes, trees, analyses, teams and accounts are never deleted.
- A name has up to 100 characters, a title 500, and a safeguard or a statement 4,000. Each needs a character that can be seen, so spaces, control characters and zero-width ones aren't enough. None can have a NUL character.
- A filter with an empty value filters nothing, and a query parameter that isn't a filter's name is ignored.
- Running an analysis has its own idempotency keys. Among the other writes, a key can only be used for one request.
- A reply over 1 MiB, which takes more than 8,000 in a copy's `left_out`, isn't kept, so repeating its idempotency key gets 409.
