# Notes

## Rules that must always hold
Comments and README.md cite these by number, so add a new one at the end.

1. A finding closes only when a later scan covers the same machine and package, and no longer sees it.
2. A flaw that returns within the set period keeps its original age.
3. Sending the same report twice changes no count or deadline.
4. The deadline follows the flaw's severity and the machine's exposure, and a worse risk never gets more time.
5. Only an approver can excuse a finding, and never for good: once the exception expires, the finding is overdue again.
6. Every overdue finding counts once in its owner's list, under an update that would clear it if there is one.
7. An owner sees only the findings on their own machines.
8. A scanner that has never reported a finding can't close it by leaving its package out. The one exception is a finding that was saved before scanners were recorded, until it's next reported.
9. A grant that names a severity or an exposure never excuses a worse one.
10. A request excuses only findings that it held when it was made, and never at a worse severity or exposure than they had then.
11. A request changes no finding until an approver approves it, and is approved at most once.
12. Revoking a request never removes an exception that came from elsewhere.
13. A flaw that no scan has rated never becomes a finding.
14. A report that an earlier release accepted keeps its id, and is still a repeat if it's sent again. That leaves out a report that lists a flaw twice and came before today's way of merging such copies.
15. A finding is never closed while the newest scan that covers it lists its flaw, unless the flaw came back unrated after the return period. One that an earlier release left closed may wait for its next scan.
16. In any 24 hours, no owner makes over 500 requests, or requests that hold over 400,000 findings in all, whichever keys they use. None counts against another owner.
17. A finding's fix clears every rated copy that was seen at its latest rated sighting. Scans that an earlier release received aren't worked out again.

## Other rules
SPEC.md and README.md give the rest.

### Reports
- **Names.** Machines' and flaws' names ignore case, and packages' don't. A package's version isn't part of a finding's place, so an update that leaves the flaw leaves its age.
- **A wrong clock** gets the whole report refused: `scanned_at` can't be over 5 minutes ahead, or before 2000. So does any bad or unknown field.
- **The same report** means the same time, places and problems, whatever their order, spelling or sender. A skipped flaw is part of that, but its fix and installed version aren't. A repeat gets the first receipt, for good, and doesn't count as its sender's scan or sighting.
- **Later** goes by `scanned_at`, and not by arrival. Of two scanners that disagree about a package that both list, the newer scan wins. Of two scans at one instant, the one that sees the flaw wins, with the worse severity.
- **A finding's scanners** are those that have reported it in any report received so far, even a late one or one from before a closing. So if a late report is a scanner's first of a finding, that scanner's newer `all_packages` scan now covers the finding, and may close it.
- **A late report** never overrules a newer scan that covers its finding. If only it saw a flaw, the finding opens and closes at once, as of the newest such scan. It never makes an open finding younger.
- **Copies.** A package that's listed twice has all the flaws of both entries. A flaw that's in both has the worse severity, and the later fix. It has no fix if a copy without one is already at that version or past it. A report that differs from an earlier one only by a newer copy of a flaw that has no fix is a new report.
- **A skipped flaw** is still seen (rule 1), and counts as `skipped` whether or not it has a finding. Neither that scan nor one that's no later closes its finding, even a finding that a late report opens afterwards. It reopens a closed finding exactly when a rating in its place would have left it open with its old age, and only then does its scanner become one of the finding's. So a late `unknown` reopens nothing if its own scanner has a newer `all_packages` scan without the package, even if that scanner has never reported the finding. Rule 15 counts that scan as covering it.
- **An unknown machine** is added with no owner, as `internet`. Only admins and approvers see it until it's described.

### Findings and deadlines
- **Nothing is deleted,** apart from keys and exceptions.
- **The return period** counts from the scan that closed the finding, and includes its last instant. A return after it starts a new age, under the same id and history.
- **A change of severity, exposure or policy** applies to every deadline at once, and doesn't restart the clock, so an old finding that turns critical can be overdue at once. But a new `return_days` or `max_exception_days` applies only to later reports and grants.
- **A finding is overdue** from just after its deadline.
- **A finding's history** names each event's report only to admins and approvers, since the id depends on every machine in that report.

### The overdue list
- **An update** is for one package, and names for each machine the lowest version that fixes all of its overdue findings that have a fix. The update that clears the most critical findings comes first, then the most high ones, and so on. Ties go by earliest deadline, and then by name.
- **Each group** counts all of its findings, and lists the 50 most urgent. `GET /findings?status=overdue` has the rest.
- **A prerelease** version needs a `~`, a common word such as `rc`, `beta` or `canary`, or `a`, `b` or `M` before a number. Any other ending, as in `2.0-1` or `2.0-r1`, counts as after `2.0`.

### Exceptions and requests
- **An exception** is granted only for an open finding, and never moves the deadline. It doesn't apply while the severity or exposure is worse than when it was granted, and ends at the instant that it expires. It lasts through a closing and a return, and after its approver's key is revoked.
- **A grant** gets `risk_changed` only after any other refusal. A `severity` or an `exposure` that's `null`, or isn't a known one, gets 400.
- **A request** belongs to its owner's name, whichever key made it. With both a `package` and a `vulnerability`, it holds the findings that match both, including those that are already excepted. They count toward the owner's limits even after their machines change owner. A `null` for either field, for `machines` or for an approval's `expires_at` gets 400, since it would ask for or grant more than was meant.
- **A request's refusals** come in this order. Asking: 403, 400 for the body, `bad_expiry`, 404, `no_findings` or 413, and then 429. Deciding: 403, 400 for the body, 404, 409, and then `bad_expiry`.
- **A decision's** `action` is `approve`, `reject`, `withdraw` or `revoke`, and its `by` has the role, as in `approver:val`. An approval stands even if it grants nothing.
- **Revoking a request** also removes its exceptions that have expired, or whose findings have closed or changed owner. Its `outcomes` stay as they were at approval.
- **A machine's new owner** sees the reason and the request's id in its findings' exceptions and histories, but can't read the request. In a history, the id is the `request` of the grant's `change`, and a direct grant leaves it out.

### Data from earlier releases
- **What an earlier release didn't record** is treated as follows.
  - Once a finding from before scanners were recorded is next reported, its scanners are those of that report and of the ones received after it. A closing that it already has stands until a later sighting.
  - An `all_packages` scan from that time counts as a scanner's if every receipt with its `scanned_at` is that scanner's. That matters only to a late sighting from before that scan. Otherwise the finding stays open until the next scan that may close it, as it does if that old scan was another scanner's and listed the package, since its list wasn't kept.
  - If a receipt doesn't say which copies its report had, a report that differs from it only by a newer copy is its repeat (rule 14).
  - Requests from before an owner had limits count toward them.
