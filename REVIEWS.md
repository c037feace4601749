# Reviews

## 2027-01-07, of 464f3da
**No bug found.** I ran the built program on a real Postgres, against a scripted log.

### What I tried
- **Odd input:** deep nesting, repeated members, broken escapes, a 14 MB entry, the longest names and versions, names that look like formulas or query strings, odd filters, bodies and settings, and each route with no token and with each kind.
- **A failing log:** error statuses, cut-off and dropped replies, and `Retry-After` as seconds, as a date and as a huge number, across a restart and with two copies.
- **Races:** 6,071 random entries and 312 requests for a poll through three copies, with nine callers deciding at once, while copies were killed and database connections cut. Every request for a poll was served, all 3,446 findings and their backports matched a model of my own, no decision that got 200 was lost, and the log's limit held.
- **Restarts:** four copies starting at once on a new database, a copy stopped in a request, one frozen in a request or a save, a database that was dumped and restored, and upgrades from two older builds.
- **Size:** 150,000 entries took a minute at 1,000 a batch with a high request limit. Their 108,405 findings downloaded in about 2 seconds, and a download that was read slowly for 150 seconds was whole.

### Gaps for the owner to decide
None of these breaks a rule as it's written, and README.md or NOTES.md gives or implies each. I saw them all, and each could hurt an auditor. The worst come first.

1. **A rewrite before the last entry is missed.** After `a 1 (A), z 1` was examined, the log changed the first digest to B and grew. There was no finding or error. The same happens if the whole log is replaced, and the last position examined is unreadable in both.
2. **One yank excuses every later swap.** `yank a 1.0`, then `a 1.0` with A, B and C, has no finding. Nor has `c 1.0+linux (A), yank c 1.0+mac, c 1.0+linux (B)`, though SPEC.md asks for a yank of "that exact version".
3. **A change that was caught is forgotten.** The log changed its last entry, and `/status` said so. Once the entry was put back, neither `/status` nor the sheet had a trace of it.
4. **A new `polled_at` doesn't show that a request was served.** With a poll under way, the log gained a swap and ann asked. `polled_at` then moved past her request, with no error, though the swap wasn't examined for another 9 seconds (at 6 requests a minute). Nothing in `/status` says "caught up", so a sheet that's fetched as in the morning's routine can be early.
5. **A request doesn't cut short the wait before a retry.** The log failed for 66 seconds and recovered, and ann got 202. The new entry was examined 62 seconds later, and after a longer outage that can be 5 minutes.
6. **One bad entry stops the whole audit.** With an entry of 17 MiB, or one with no position, the swap after it wasn't examined. `/status` says why, but there's no way past it.
7. **Upgrades.** With an old copy still running, a request got 202 and the old copy's poll overlooked it, with no error. A database from before the last entry was saved accepted a log whose digests had all been replaced. Its old backports are listed by `backport=no`.
8. **Honest releases can be flagged.** `1.0+linux` and `1.0+mac` with different digests give a `changed_digest`. A, B, A gives two, though SPEC.md says that republishing the same digest is never flagged.
9. **Reviewers' tokens can be read from the process's environment** by its own user. The owner has already accepted this.
