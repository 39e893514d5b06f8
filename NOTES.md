# Notes

## Open questions about the spec
None.

## Rules that must always hold
1. Every combination that I'm shown really triggers the event.
2. No single fault or pair of faults that triggers the event is missing, and no listed pair contains a fault that is sufficient alone.
3. A cause that is reached through two branches counts as one cause, so backups that share it aren't taken for independent.
4. Nobody can sign an analysis while a single sufficient fault has no safeguard, or only safeguards that this same fault knocks out.
5. A signature never vouches for logic that has changed: an edit anywhere in the tree reopens the signed analysis, and an analysis of older logic can't be signed.
6. What was signed stays on record as it was, with its logic, results, safeguards and their supports.
7. Only the team that maintains a cause can edit it, and no edit silently overwrites another.
8. A signature is saved over exactly the safeguards that its signer named, whatever other reviewers are doing at that moment.
9. No signature is accepted for an analysis once a later analysis of its tree has been signed.
10. When I'm told that an account's token is revoked or replaced, no earlier token signs in as that account.
11. A signature never vouches for a support that has changed, whatever is being edited at that moment.
12. Every second fault that I'm shown really knocks the safeguard out, and none is missing.
13. A correction never changes which faults are addressed, or which faults knock a safeguard out.
14. A correction changes no other safeguard, not even its own copy or original in another analysis.
15. Grouping some of an all-of branch's inputs under another all-of branch never hides a weak point.
16. After a copy, each of the source's safeguards has been copied, was there already, or is in `left_out`.
17. Writes to unrelated causes can't make a copy fail.

## Other rules
- A code is 1 to 64 lower-case letters, digits and hyphens, and never changes. Two codes are two causes, even if they describe the same part.
- A branch has 1 to 3,000 inputs, which must exist already and can't lead back to it. Their order doesn't matter, and one that's given twice counts once.
- An edit may turn a fault into a branch, or a branch into a fault.
- Every change to a cause reopens the signed analyses that have it, in their tree or in a safeguard's support, even a new title, an edit that leaves the combinations as they were, or one that is later undone.
- An edit that changes nothing makes no revision and reopens nothing. Nor does handing a cause to another team.
- Causes, trees, analyses, teams and accounts are never deleted.
- An edit isn't refused for making some tree too large, even another team's. Analyzing that tree is, with 422, and no partial result is saved. The same goes for a support that has grown too large to attach or copy.
- Other writes can't keep a tree from being analyzed, and an analysis doesn't hold them up. If the tree is edited meanwhile, the analysis has the new logic or is outdated.
- Writes to causes outside an analysis's tree and supports don't make its safeguards or its signature fail either, and a copy doesn't hold them up. If a support is edited while it's being attached or copied, the safeguard has the new one, or the analysis is outdated.
- Edits and handovers take turns. So while an edit waits for a signature on its cause to be saved, the others wait too.
- Running an analysis has its own idempotency keys. Replacing or revoking a token ignores them. Among the other writes, a key can only be used for one request.
- A safeguard belongs to one basic fault in one analysis. Pairs and weak points may have safeguards on their faults, but don't need them for a signature.
- One safeguard that isn't defeated addresses a fault. Whether it's good enough is the signer's judgment, and its author may sign.
- A safeguard's `fails_with` may be any team's fault or branch, inside or outside the tree. A null is the same as leaving it out.
- A support adds nothing to its analysis's own causes, single faults, pairs, weak points or counts. A fault that's only in a support can't be given a safeguard.
- An edit to a support counts once, however many safeguards have that cause, and only if it came after the revision that was kept. A safeguard that has been removed counts for nothing.
- The supports of one analysis may have 3,000 different causes and 20,000 links between them. A cause and its links count once, even if the tree has them too. Attaching checks this last, after an unknown `fails_with`. A copy that's too large adds nothing, and only the safeguards that it would take count.
- Identical safeguards stay separate. A copy takes both, and removing one leaves the other.
- Safeguards can only be changed while the analysis is open, and then by any reviewer.
- A correction changes a safeguard's description, and records who made it and when. The safeguard keeps its place in the list and all else but its id. The old wording isn't kept, and a correction isn't an edit to a cause.
- A corrected safeguard gets a new id, even if it goes back to earlier words, since rule 8 needs an id to stand for the words that were read. The old id is then like a removed one. So of two corrections to one id, the second gets 404, and repeating the idempotency key of a write that showed the old id gets 409.
- A correction to exactly the same description changes nothing, not even the id. It's still refused if the analysis isn't open.
- A new analysis starts with no safeguards. A fault counts as edited for a copy even if the edit was undone. A safeguard is there already if one has the same fault, description and `fails_with`, or none on both. The reviewer who copies one is recorded as its author.
- Leaving a safeguard out doesn't keep the analysis from being signed. A reply over 1 MiB, which takes more than 8,000 in `left_out`, isn't kept, so repeating its idempotency key gets 409.
- Copies go at the end of the list, in the order of the list that they came from. Copying goes by the wording on both sides as it is now, so once either is corrected, copying again takes the safeguard again.
- A copy keeps `fails_with`, takes its support as it is now, and is judged afresh. So it may be defeated where the original wasn't, or the reverse.
- A signature has to fit in a request of 256 KiB, which has room for 3,000 ids of any size, or some 25,000 of six digits. A number that's too large for 64 bits isn't taken for an id, and gets 400.
- An analysis has one signature, which can't be withdrawn. To correct one, sign a new analysis of the tree.
- A filter with an empty value filters nothing, and a query parameter that isn't a filter's name is ignored.
- Everyone with an account reads everything. Engineers edit their own team's causes, and only reviewers attach safeguards and sign.
- An account's role never changes, and an engineer is in exactly one team.
- An admin can't edit or sign, but is trusted with every token, and so could issue a reviewer's and sign in that name.
- A request that had already signed in when its token was revoked may still finish. So after a leak, look at what that account last did.
- A name has up to 100 characters, a title 500, and a safeguard or a statement 4,000. Each needs a character that can be seen, so spaces, control characters and zero-width ones aren't enough. None can have a NUL character.
