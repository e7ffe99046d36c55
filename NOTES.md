# Notes

## Open questions about the spec
- **Does a change of severity or exposure restart the clock?** Here it doesn't. The deadline always counts from the first sighting, so an old finding that turns critical can be overdue at once.
- **Whose scan may close a finding?** Here any scanner's. If two scanners disagree about a place, the finding closes and returns by turns, and keeps its age.
- **What are the periods?** The spec gives none, so an admin sets them. The return period counts from the scan that closed the finding, and includes its last instant.
- **Does "the most urgent findings" mean the worst or the most?** Here the update that clears the most critical findings comes first, then the most high ones, and so on.

## Rules that must always hold
1. A finding closes only when a later scan covers the same machine and package, and no longer sees it.
2. A flaw that returns within the set period keeps its original age.
3. Sending the same report twice changes no count or deadline.
4. The deadline follows the flaw's severity and the machine's exposure, and a worse risk never gets more time.
5. Only an approver can excuse a finding, and never for good: once the exception expires, the finding is overdue again.
6. Every overdue finding counts once in its owner's list, under an update that would clear it if there is one.
7. An owner sees only the findings on their own machines.
