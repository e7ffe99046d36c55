# Reviews

## 2027-01-07, at e75d491

Two bugs, both narrow. Neither loses data or moved a deadline. The cases use the default policy, and `openssl` on `web-1`, which is `internet` and belongs to `ann`.

**Tried on the built server,** with nothing else found:
- Spellings of severities and fixes, odd times and duplicate members. Paging over the longest and oddest names. Each role, and a stranger, on the read routes.
- Twelve callers at once on one report and on one request, and restarts after a kill.
- 4,000 machines' random scans in order, by two scanners, with `unknown` and `all_packages`. Whether each finding is open, its severity and its age all matched a separate model.
- 26,311 pairs of versions from Debian's changelogs. Only 11, all LLVM snapshots, differ from `dpkg`.
- A million findings (the overdue list takes 2 s), a report of 500,000 machines, 1.2 million packages on one machine, and a queue of 150 requests of 20,000 findings (1.5 s).

### Bug 1: two scans at one instant can name an update that doesn't clear the flaw
**Input.** Two reports have the same `scanned_at`, 40 days ago. They may arrive in either order.
- One lists `openssl` twice, at 1.1.1 and at 3.0.2. Both have `CVE-1` as `high`, with no fix.
- The other lists it at 1.1.1, with `CVE-1` as `high`, fixed in 1.1.2.

**Right answer.** The finding has no fix, and is under `without_fix`. NOTES.md says "It has no fix if a copy without one is already at that version or past it. The same goes for two scans at one instant", and 3.0.2 is past 1.1.2. The same three entries in one report do give that answer.

**What it did.** The finding has `fixed_in` 1.1.2, and ann's overdue list says that updating to 1.1.2 clears it. `without_fix` is empty. README.md called this case proved.

### Bug 2: a report that an early release accepted isn't always a repeat
**Input.** Send the build of 6629fea a report that lists `openssl` twice: at 1.1.1 with `CVE-1` as `high`, fixed in 1.1.2, and at 3.0.2 with `CVE-1` as `medium`, fixed in 3.0.13. Start today's build on that data, and send the same report with the same key.

**Right answer.** 200 and the first receipt, with nothing changed. Rule 14 says that a report that an earlier release accepted keeps its id, and is still a repeat.

**What it did.** 201 and another id, so `GET /reports` has two receipts. The finding's `installed` and `fixed_in` changed, to 3.0.2 and 3.0.13. The message of ff71c7c accepts such new ids, but rule 14 came later and makes no exception. If no data is that old, the owner may prefer to narrow the rule.

### Gaps for the owner to decide
README.md or NOTES.md allows each of these, but each could hurt a user. Times are in days ago.

1. **A flaw that's back as `unknown` is on no overdue list.** It's `high` at 60, clean at 50, and `unknown` at 49 and at 1. The finding stays `closed`. With `high` at 60, clean at 2 and `unknown` at 1, it's `closed` if the clean scan arrives first and `overdue` if it arrives last, and the same goes for two scans at one instant. README.md's way to retire a scanner also leads here: a shared finding doesn't "return at that one's next scan" if the other scanner lists it as `unknown`. This is the open question in NOTES.md.
2. **An `unknown` keeps a stale update on the list.** At 40, version 3.0.2 has the flaw as `high`, fixed in 3.0.13. At 1, version 3.0.13 has it as `unknown`, fixed in 3.0.14. The list still says that 3.0.2 is installed, and to update to 3.0.13.
3. **A scanner that has only listed a flaw as `unknown` can keep its age, but can't end it by `all_packages`.** Scanner `a` rates it at 200, finds it gone at 199, and stops. Scanner `b` lists it as `unknown` at 198, leaves its package out of `all_packages` scans at 197, 100 and 2, and rates it at 1. It's 200 days old, and overdue at once. Had `b` rated it at 198, it would be a day old.
4. **Late reports give wrong ages, with no warning.** Sightings at 1, 91 and 181, sent in that order, leave a `high` finding a day old and not overdue. So do late `unknown` sightings that fill the gap before a return. Sightings at 100 and 1, followed by a clean scan of 99, leave it 100 days old and overdue, where in order it's a day old.
5. **A prerelease can be named as the update where the release is needed.** With fixes in `1.2.4` and in Go's `1.2.4-0.20260315160706-3147a52a75dd`, the list names the second, which lacks the first's fix. It also prefers `2.0.0-1` to `2.0.0`, `2.0.0rc1` to `2.0`, and `1.0.0-alpha.1` to `1.0.0-alpha.beta`.
6. **Revoking a request can undo a direct grant.** A finding has a direct exception for 10 more days. A request for 20 is approved and then revoked, and the finding is overdue at once.
7. **A second scanner's identical report doesn't count as its own.** Scanners `a` and `b` send the same report, and `b` gets 200. Once the package is removed, `b`'s `all_packages` scan doesn't close the finding.
8. **A machine's new owner reads the old owner's reason** in its findings' exceptions, even though that text may be about other machines.

## 2027-01-07, a second look, at 9c223ad

Four more bugs, all on fleets of thousands of machines. Each ends in a refusal or a long wait, and none gave a wrong deadline or lost saved data. The numbers go on from above. Times are from a machine with 4 cores.

**Tried on the built server,** with nothing else found:
- 15,000 random steps of requests, decisions, grants, changes of owner, exposure and policy, kills, and three scanners' scans in order. Statuses, ages, receipts, outcomes, histories and what each owner reads of requests all matched a separate model.
- Data written by the builds of 6629fea, 647f516, db1c14e and a2d639e, opened directly and through each in turn. Findings, histories and receipts stayed the same, and every report was still a repeat. None listed a flaw twice.
- A full disk, a second server on the same data, and a damaged or missing journal, which are all refused. A journal that's cut short opens without its later reports, and the log says that it was torn.
- Idempotency keys across callers, odd queries, README.md's commands, 32 pairs of versions mostly from outside Debian, and reads during four scanners' large reports.

### Bug 3: a small report gets 413 because of what earlier reports listed
**Input.** Scanner `system` reports 2,000 machines with `all_packages`, each with 1,500 clean packages named like `libexample-pkg-0001`. That takes 16 reports of 125 machines, and each gets 201. Scanner `libraries` then sends one report of 349 KB, from 20 days ago: on each machine, `log4j-core` has one `critical` flaw.

**Right answer.** 201, and 2,000 overdue findings. README.md allows 16 MiB, and gives 413 to a report that changes "much over 300,000" findings. This one gets 201 on a fresh service, and from the build of 647f516 after the same 16 reports.

**What it did.** 413 `too_large`, also after a restart, so none of the flaws is tracked. Retiring those machines in one report of 109 KB, with no packages, gets 413 too. Two reports of 1,000 machines each get 201.

### Bug 4: a large overdue list can't be read at all
**Input.** `ann` owns 9,000 machines named like `host-00001.prod.eu-west-1.example.com`. A scan of 40 days ago, sent as 9 reports, gives each the same 100 packages. Each package has one `high` flaw, fixed in `3.0.2-0ubuntu1.10`. Ann asks for `GET /overdue?limit=1`.

**Right answer.** 200, with 900,000 overdue and the first update. Rule 6 puts every overdue finding in its owner's list. README.md sizes the service for a million findings, and gives no limit for the list.

**What it did.** 507 `over_memory`, with "ask for less at a time", though she can't ask for less. The server has gigabytes free, and a restart doesn't help. Without `limit` it fails at 8,000 machines, and works at 7,000. An admin's list of a fleet that size fails in the same way.

### Bug 5: a report within the limits is dropped if another write waits for it
**Input.** The service has 400,000 overdue findings. A report of 12 MiB opens 360,000 more, on 3,000 machines. Four seconds in, another scanner sends a report of one package.

**Right answer.** 201 for both. README.md says "Other writes wait for it, 3 to 4 seconds for each 100,000 findings", and the large report gets 201 when it's alone.

**What it did.** The large report got 503 `unavailable` after 15 s, and saved nothing. The log says that it took over 10 s, and that the writers who were waiting went first. One of 300,000 findings did the same in all four tries while four callers kept reading `/overdue`, and got 201 without the other write. It's accepted if it's sent again at a quiet time.

### Bug 6: after an upgrade, a late report takes minutes
**Input.** Send the build of 647f516 10,000 reports from one scanner, all with the same `scanned_at` of 5 days ago. Each has one machine, with `all_packages` and one clean package. Start today's build on that data. The same scanner sends one report of 1.2 MB, from 6 days ago, with one flaw on each of those machines.

**Right answer.** 201 in about 0.3 s, as when either build gets all of the reports. README.md says that reports may arrive in any order, and that such data opens as it is.

**What it did.** 201 after 49 s. If another write comes meanwhile, that waits 10 s, and the report gets 503 as in bug 5. With 20,000 machines and another write, the 503 came after 2 minutes. It matters only if there's data from before scanners were recorded.

### More gaps for the owner to decide
The documents allow each of these, or say nothing, but each could hurt a user. Times are in days ago.

9. **Two packages that share a name are one package.** One scanner reports npm's `tar` 6.1.0 with a `critical` flaw at 40 and at 2. Just after each, another lists Debian's `tar` 1.34 as clean. The unfixed flaw is `closed`. If one report gives each `tar` a flaw of its own, the list says that updating to 6.2.1 clears both.
10. **The last scanner to run sets the severity and the fix.** Scanner `a` rates a flaw `critical`, with a fix, at 40 and at 1. A quarter of an hour later, `b` calls it `negligible`, with none. It's now `low`, has no fix and isn't overdue, with no approver involved.
11. **One owner can stop all reports for good.** Requests have no quota, and are never deleted. With `STET_MEMORY=1G`, ann sent the same request of 20,000 findings about 1,400 times, in 90 s. Every new report then got 507, and the first page of the approvers' queue got 500. Rejecting requests and restarting didn't help.
12. **Any text counts as one fixed version.** With 2.14.1 installed, and fixes of `2.15.0` and `2.12.2, 2.16.0` (one for each branch), the list says that 2.15.0 clears both. A flaw whose `fixed_in` is `not fixed` counts as cleared by its package's update. A fix of 1.1.2 is named as the update for 3.0.2.
13. **Revoking one request can undo another that's still approved.** Requests for 20 days and for 10 hold one finding, and are approved in that order, so the second gets `already_excepted`. Once the first is revoked, the finding is overdue.
14. **More versions are out of order** than in gap 5. The list prefers Python's `2.0.0` to `2.0.post1`, `2024.1` to `1!1.0` and `1.0c1` to `1.0`, and RPM's `1.2^20240101-1.el9` to `1.2.1-1.el9`.
