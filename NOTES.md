# Notes

## Open questions about the spec
- **What does it take to address a single fault?** The spec doesn't say. Here it takes at least one safeguard, attached to that fault in that analysis. Whether the safeguard is good enough is the signer's judgment, and the signer may be the reviewer who attached it.
- **Which edits reopen an analysis?** Here, every change to a cause in its tree does, even a new title, an edit that leaves the combinations as they were, or one that is later undone. A title says what a fault means, so a needless review seemed safer than a missed one.
- **Who may do what?** The spec names engineers, teams and reviewers, and no rights. Here everyone with an account reads everything, engineers edit their own team's causes, and only reviewers attach safeguards and sign.
- **Should a signature name the safeguards that its signer saw?** It covers those that are there when it's saved. So if one reviewer replaces a safeguard just before another signs, the signer vouches for words they never read. A signature could list the safeguards' ids, and be refused if they differ.
- **Who notices one part that's entered under two codes?** Nothing here does. If two teams each enter the same supply, it's reported as a pair, not a single fault, and the analysis can be signed with no safeguard. Reviewers have to spot that, unless faults are given part numbers.
- **Should an edit be refused if it makes a tree too large?** Here it isn't, even for another team's tree. That tree's signed analysis is reopened, and no new one can be run until the tree is made smaller.
- **May an older analysis be signed after a newer one?** If both are open it may, and it's `superseded` at once, though its signature is the later one. It could be refused instead.
- **Should identical safeguards be merged?** A fault can be given the same one twice, and a copy then takes both. Removing one leaves the fault addressed.
- **Can the admin be trusted with signatures?** An admin can issue a reviewer's token, and so sign in that reviewer's name. `DELETE /accounts/1/token` also succeeds without stopping ADMIN_TOKEN.

## Rules that must always hold
1. Every combination that I'm shown really triggers the event.
2. No single fault or pair of faults that triggers the event is missing, and no listed pair contains a fault that is sufficient alone.
3. A cause that is reached through two branches counts as one cause, so backups that share it aren't taken for independent.
4. Nobody can sign an analysis while a single sufficient fault has no safeguard.
5. A signature never vouches for logic that has changed: an edit anywhere in the tree reopens the signed analysis, and an analysis of older logic can't be signed.
6. What was signed stays on record as it was, with its logic, results and safeguards.
7. Only the team that maintains a cause can edit it, and no edit silently overwrites another.

## Other rules
- A code is 1 to 64 lower-case letters, digits and hyphens, and never changes. Two codes are two causes, even if they describe the same part.
- A branch has 1 to 3,000 inputs, which must exist already and can't lead back to it. Their order doesn't matter, and one that's given twice counts once.
- An edit may turn a fault into a branch, or a branch into a fault.
- An edit that changes nothing makes no revision and reopens nothing. Nor does handing a cause to another team.
- Causes, trees, analyses, teams and accounts are never deleted.
- An edit isn't refused for making some tree too large. Analyzing that tree is, with 422, and no partial result is saved.
- Other writes can't keep a tree from being analyzed, and an analysis doesn't hold them up. If the tree is edited meanwhile, the analysis has the new logic or is outdated.
- Running an analysis has its own idempotency keys. Among the other writes, a key can only be used for one request.
- A safeguard belongs to one basic fault in one analysis. Pairs and weak points may have safeguards on their faults, but don't need them for a signature.
- Safeguards can only be changed while the analysis is open, and then by any reviewer.
- A new analysis starts with no safeguards. A copy leaves out those whose fault has been edited (even if that was undone), has left the tree or has become sufficient alone, and those that are there already, with the same fault and description. The reviewer who copies one is recorded as its author.
- An analysis has one signature, which can't be withdrawn. To correct one, sign a new analysis of the tree.
- An account's role never changes, and an engineer is in exactly one team. An admin can't edit or sign, but can issue any account's token, and so has to be trusted.
- ADMIN_TOKEN signs in as account 1. Only changing the setting revokes it.
- A name has up to 100 characters, a title 500, and a safeguard or a statement 4,000. Each needs a character that can be seen, so spaces, control characters and zero-width ones aren't enough.
