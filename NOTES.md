# Notes

## Open questions about the spec
- **What does it take to address a single fault?** The spec doesn't say. Here it takes at least one safeguard, attached to that fault in that analysis. Whether the safeguard is good enough is the signer's judgment, and the signer may be the reviewer who attached it.
- **Which edits reopen an analysis?** Here, every change to a cause in its tree does, even a new title, an edit that leaves the combinations as they were, or one that is later undone. A title says what a fault means, so a needless review seemed safer than a missed one.
- **Who may do what?** The spec names engineers, teams and reviewers, and no rights. Here everyone with an account reads everything, engineers edit their own team's causes, and only reviewers attach safeguards and sign.

## Rules that must always hold
1. Every combination that I'm shown really triggers the event.
2. No single fault or pair of faults that triggers the event is missing, and no listed pair contains a fault that is sufficient alone.
3. A cause that is reached through two branches counts as one cause, so backups that share it aren't taken for independent.
4. Nobody can sign an analysis while a single sufficient fault has no safeguard.
5. A signature never vouches for logic that has changed: an edit anywhere in the tree reopens the signed analysis, and an analysis of older logic can't be signed.
6. What was signed stays on record as it was, with its logic, results and safeguards.
7. Only the team that maintains a cause can edit it, and no edit silently overwrites another.
