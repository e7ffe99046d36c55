# Reviews

## 2027-01-07, at e75d491

Two bugs, both narrow. Neither loses data or moved a deadline. The cases use the default policy, and `openssl` on `web-1`, which is `internet` and belongs to `ann`.

**Tried on the built server,** with nothing else found:
- Spellings of severities and fixes, odd times and duplicate members. Paging over the longest and oddest names. Each role, and a stranger, on the read routes.
- Twelve callers at once on one report and on one request, and restarts after a kill.
- 4,000 machines' random scans in order, by two scanners, with `unknown` and `all_packages`. Whether each finding is open, its severity and its age all matched a separate model.
- 26,311 pairs of versions from Debian's changelogs. Only 11, all LLVM snapshots, differ from `dpkg`.
- A million findings (the overdue list takes 2 s), a report of 500,000 machines, 1.2 million packages on one machine, and a queue of 150 requests of 20,000 findings (1.5 s).

### Bug 1: two scans at one instant can name an update that doesn't clear the flaw
**Input.** Two reports have the same `scanned_at`, 40 days ago. They may arrive in either order.
- One lists `openssl` twice, at 1.1.1 and at 3.0.2. Both have `CVE-1` as `high`, with no fix.
- The other lists it at 1.1.1, with `CVE-1` as `high`, fixed in 1.1.2.

**Right answer.** The finding has no fix, and is under `without_fix`. NOTES.md says "It has no fix if a copy without one is already at that version or past it. The same goes for two scans at one instant", and 3.0.2 is past 1.1.2. The same three entries in one report do give that answer.

**What it did.** The finding has `fixed_in` 1.1.2, and ann's overdue list says that updating to 1.1.2 clears it. `without_fix` is empty. README.md called this case proved.

### Bug 2: a report that an early release accepted isn't always a repeat
**Input.** Send the build of 6629fea a report that lists `openssl` twice: at 1.1.1 with `CVE-1` as `high`, fixed in 1.1.2, and at 3.0.2 with `CVE-1` as `medium`, fixed in 3.0.13. Start today's build on that data, and send the same report with the same key.

**Right answer.** 200 and the first receipt, with nothing changed. Rule 14 says that a report that an earlier release accepted keeps its id, and is still a repeat.

**What it did.** 201 and another id, so `GET /reports` has two receipts. The finding's `installed` and `fixed_in` changed, to 3.0.2 and 3.0.13. The message of ff71c7c accepts such new ids, but rule 14 came later and makes no exception. If no data is that old, the owner may prefer to narrow the rule.

### Gaps for the owner to decide
README.md or NOTES.md allows each of these, but each could hurt a user. Times are in days ago.

1. **A flaw that's back as `unknown` is on no overdue list.** It's `high` at 60, clean at 50, and `unknown` at 49 and at 1. The finding stays `closed`. With `high` at 60, clean at 2 and `unknown` at 1, it's `closed` if the clean scan arrives first and `overdue` if it arrives last, and the same goes for two scans at one instant. README.md's way to retire a scanner also leads here: a shared finding doesn't "return at that one's next scan" if the other scanner lists it as `unknown`. This is the open question in NOTES.md.
2. **An `unknown` keeps a stale update on the list.** At 40, version 3.0.2 has the flaw as `high`, fixed in 3.0.13. At 1, version 3.0.13 has it as `unknown`, fixed in 3.0.14. The list still says that 3.0.2 is installed, and to update to 3.0.13.
3. **A scanner that has only listed a flaw as `unknown` can keep its age, but can't end it by `all_packages`.** Scanner `a` rates it at 200, finds it gone at 199, and stops. Scanner `b` lists it as `unknown` at 198, leaves its package out of `all_packages` scans at 197, 100 and 2, and rates it at 1. It's 200 days old, and overdue at once. Had `b` rated it at 198, it would be a day old.
4. **Late reports give wrong ages, with no warning.** Sightings at 1, 91 and 181, sent in that order, leave a `high` finding a day old and not overdue. So do late `unknown` sightings that fill the gap before a return. Sightings at 100 and 1, followed by a clean scan of 99, leave it 100 days old and overdue, where in order it's a day old.
5. **A prerelease can be named as the update where the release is needed.** With fixes in `1.2.4` and in Go's `1.2.4-0.20260315160706-3147a52a75dd`, the list names the second, which lacks the first's fix. It also prefers `2.0.0-1` to `2.0.0`, `2.0.0rc1` to `2.0`, and `1.0.0-alpha.1` to `1.0.0-alpha.beta`.
6. **Revoking a request can undo a direct grant.** A finding has a direct exception for 10 more days. A request for 20 is approved and then revoked, and the finding is overdue at once.
7. **A second scanner's identical report doesn't count as its own.** Scanners `a` and `b` send the same report, and `b` gets 200. Once the package is removed, `b`'s `all_packages` scan doesn't close the finding.
8. **A machine's new owner reads the old owner's reason** in its findings' exceptions, even though that text may be about other machines.
