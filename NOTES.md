# Notes

## Open questions about the spec
- **Does a change of severity or exposure restart the clock?** Here it doesn't. The deadline always counts from the first sighting, so an old finding that turns critical can be overdue at once.
- **Whose scan may close a finding?** Here any scanner's. If two scanners disagree about a place, the finding closes and returns by turns, and keeps its age while it's seen within the return period. So a scanner of system packages that says `all_packages` also closes another scanner's findings in libraries, until that one runs again.
- **Should an age be exact when reports arrive out of order?** Here it isn't always, as README.md says. A flaw that was seen 181, 91 and 1 days ago is a day old if the newest report comes first, and so isn't overdue. Exact ages would take a record of every scan of every machine, which grows each night, and would let a late report make an open finding younger.
- **Should an approver say which risk they accept?** Here an exception covers the finding's risk at the moment of the grant. So if a scan makes it critical just after the approver read it as medium, the critical finding is excused. The reply shows the new severity.
- **Should scanners say which scheme a version follows?** Here they don't, so one order serves all. It can't tell a semantic prerelease such as `2.0.0-1` from a Debian revision, and may name it as the update where `2.0.0` is needed.
- **What are the periods?** The spec gives none, so an admin sets them. The return period counts from the scan that closed the finding, and includes its last instant.
- **Does "the most urgent findings" mean the worst or the most?** Here the update that clears the most critical findings comes first, then the most high ones, and so on.

## Rules that must always hold
1. A finding closes only when a later scan covers the same machine and package, and no longer sees it.
2. A flaw that returns within the set period keeps its original age.
3. Sending the same report twice changes no count or deadline.
4. The deadline follows the flaw's severity and the machine's exposure, and a worse risk never gets more time.
5. Only an approver can excuse a finding, and never for good: once the exception expires, the finding is overdue again.
6. Every overdue finding counts once in its owner's list, under an update that would clear it if there is one.
7. An owner sees only the findings on their own machines.

## Other rules
- **Later** goes by `scanned_at`, and not by arrival. Of two scans at one instant, the one that sees the flaw wins, with the worse severity.
- **A late report** never overrules a newer scan. If only it saw a flaw, the finding opens and closes at once, as of the newest scan of that place. It makes a finding older if it joins a run of sightings, each within the return period of the next, that leads up to the finding's age. It never makes an open finding younger.
- **A wrong clock** gets the whole report refused: `scanned_at` can't be over 5 minutes ahead, or before 2000. So does any bad or unknown field.
- **The same report** means the same time, places and problems, whatever their order or sender. A repeat gets the first receipt, for good.
- **Names.** Machines' and flaws' names ignore case, and packages' don't. A package's version isn't part of a finding's place, so an update that leaves the flaw leaves its age.
- **A package that's listed twice** has all the flaws of both entries. A flaw that's in both has the worse severity, and the later fix. It has no fix if a copy without one is already at that version or past it. The same goes for two scans at one instant.
- **A return after the period** starts a new age, under the same id and history.
- **An unknown machine** is added with no owner, as `internet`. Only admins and approvers see it until it's described.
- **Nothing is deleted,** apart from keys and exceptions. To retire a machine, report it with `all_packages` and no packages.
- **A new policy or exposure** applies to every deadline at once. A new `return_days` or `max_exception_days` applies only to later reports and grants.
- **A finding is overdue** from just after its deadline. An exception ends at the instant that it expires, and never moves the deadline.
- **An exception** is granted only for an open finding. It doesn't apply while the severity or exposure is worse than when it was granted. It lasts through a closing and a return, and after its approver's key is revoked.
- **A finding's history** names each event's report only to admins and approvers, since the id depends on every machine in that report.
- **Admins** can't grant exceptions or submit reports, though they can issue keys that do.
- **An update** is for one package, and names for each machine the lowest version that fixes all of its overdue findings that have a fix. Ties between updates go by earliest deadline, and then by name.
- **Each group in the overdue list** counts all of its findings, and lists the 50 most urgent. `GET /findings?status=overdue` has the rest.
- **Versions** have one order, which follows the usual Debian, RPM, semantic, Python and Maven forms. A prerelease needs a `~`, a common word such as `rc`, `beta` or `canary`, or `a`, `b` or `M` before a number. Any other ending, as in `2.0-1` or `2.0-r1`, counts as after `2.0`, and so does `2.0.0rc1`.
