# Reviews

## 2027-01-07, of 464f3da
**No bug found.** I ran the built program on a real Postgres, against a scripted log.

### What I tried
- **Odd input:** deep nesting, repeated members, broken escapes, a 14 MB entry, the longest names and versions, names that look like formulas or query strings, odd filters, bodies and settings, and each route with no token and with each kind.
- **A failing log:** error statuses, cut-off and dropped replies, and `Retry-After` as seconds, as a date and as a huge number, across a restart and with two copies.
- **Races:** 6,071 random entries and 312 requests for a poll through three copies, with nine callers deciding at once, while copies were killed and database connections cut. Every request for a poll was served, all 3,446 findings and their backports matched a model of my own, no decision that got 200 was lost, and the log's limit held.
- **Restarts:** four copies starting at once on a new database, a copy stopped in a request, one frozen in a request or a save, a database that was dumped and restored, and upgrades from two older builds.
- **Size:** 150,000 entries took a minute at 1,000 a batch with a high request limit. Their 108,405 findings downloaded in about 2 seconds, and a download that was read slowly for 150 seconds was whole.

### Gaps for the owner to decide
None of these breaks a rule as it's written, and README.md or NOTES.md gives or implies each. I saw them all, and each could hurt an auditor. The worst come first.

1. **A rewrite before the last entry is missed.** After `a 1 (A), z 1` was examined, the log changed the first digest to B and grew. There was no finding or error. The same happens if the whole log is replaced, and the last position examined is unreadable in both.
2. **One yank excuses every later swap.** `yank a 1.0`, then `a 1.0` with A, B and C, has no finding. Nor has `c 1.0+linux (A), yank c 1.0+mac, c 1.0+linux (B)`, though SPEC.md asks for a yank of "that exact version".
3. **A change that was caught is forgotten.** The log changed its last entry, and `/status` said so. Once the entry was put back, neither `/status` nor the sheet had a trace of it.
4. **A new `polled_at` doesn't show that a request was served.** With a poll under way, the log gained a swap and ann asked. `polled_at` then moved past her request, with no error, though the swap wasn't examined for another 9 seconds (at 6 requests a minute). Nothing in `/status` says "caught up", so a sheet that's fetched as in the morning's routine can be early.
5. **A request doesn't cut short the wait before a retry.** The log failed for 66 seconds and recovered, and ann got 202. The new entry was examined 62 seconds later, and after a longer outage that can be 5 minutes.
6. **One bad entry stops the whole audit.** With an entry of 17 MiB, or one with no position, the swap after it wasn't examined. `/status` says why, but there's no way past it.
7. **Upgrades.** With an old copy still running, a request got 202 and the old copy's poll overlooked it, with no error. A database from before the last entry was saved accepted a log whose digests had all been replaced. Its old backports are listed by `backport=no`.
8. **Honest releases can be flagged.** `1.0+linux` and `1.0+mac` with different digests give a `changed_digest`. A, B, A gives two, though SPEC.md says that republishing the same digest is never flagged.
9. **Reviewers' tokens can be read from the process's environment** by its own user. The owner has already accepted this.

## 2027-01-07, a second review, of 7df5de2
**One bug found, and it's a small one.** It loses no finding. I ran the built program on a real Postgres, and looked where the first review didn't.

### The bug
**The log's `Retry-After` is dropped if its error reply is cut off.**
- **Input:** a new database, `POLL_INTERVAL=1h`, and a log with one entry. The log answers the first two requests as usual. It answers the third (`/entries?start=1&limit=500`) with 429, `Retry-After: 3600` and `Content-Length: 100`, sends 4 bytes of the body, and closes the connection.
- **The right answer:** no copy asks the log again for an hour. NOTES.md says that a reply which is an error or is cut off is retried after "as long as `Retry-After` asks, up to a day". That's what happens if the body is whole, or if the same cut-off reply answers the second request.
- **What it did:**

| With | The log was asked again after |
|-|-|
| A restart | 3 seconds, and the same with 503 |
| A second copy running | 63 to 128 seconds, in three runs of four that were each watched for 140 seconds |
| One copy, no restart, and 500 in place of 429 | 1 second |
| One copy, no restart, and a cut-off 403 to every request from the first on | 1, 2, 4, 8 and 16 seconds |

After the 429, a lone copy that kept running did hold off. But `last_error` said "it couldn't get a turn under max_rate in time: no_turn", and not that the log had asked for a pause.

### What else I tried
- **The log's replies:** HTTPS, an untrusted certificate, one-byte chunks, a 103, a redirect, a 204, gzip, a byte-order mark, `"entries": null`, positions such as 7.0, and a `LOG_URL` with a path or a key in its query. Whole replies with `Retry-After` were obeyed with six different statuses, and three copies kept to the limit of a log that only said 429 or 503.
- **Entries:** 20,000 random ones, with members that were missing, repeated, escaped or of the wrong type. Just those that my own model calls unreadable were reported so. Each of 36 odd names was confirmed as the last entry, and found by the `package` filter.
- **The database:** 10 ms of delay on each message while reviewers asked, decided and downloaded, a connection that went silent in a save or a decision, an outage as the server started, a read-only spell, and another time zone, date style and client encoding. I had no database that isn't UTF-8 to try.
- **Crashes:** seven in a row in one poll, and one after two minutes of retries. Polling resumed in about 22 seconds each time.
- **Size:** 60,000 digests for one version, 30,000 versions that were each yanked, a burst of 60,000 entries into a tiny database, and 177,000 decisions, whose 277 MB sheet took 9 seconds. A download that was cut short by the database or a stop never looked whole, even over HTTP/1.0.
- **Requests:** the ticket's seven cases (the last with a minute for its hour), odd headers and bodies for `POST /poll`, and tokens with spaces, colons and accents.

### More gaps for the owner to decide
I saw each of these, and none breaks a rule as it's written. The worst come first.

1. **The log can pause its own audit for a day, and so hide that it changed.** `/status` said "the log has changed at position 0". The log then answered one retry with 503 and `Retry-After: 86400`, and `/status` said only that it had asked for a pause. Neither a restart nor a reviewer's request ended that.
2. **Some working logs can't be audited at all,** and README.md's account of the log's API doesn't say so. One took 32 seconds over every reply. Another was on HTTPS, and ended a whole page by closing the connection, with no length or TLS close_notify, as Python's `http.server` does. The same replies over plain HTTP were accepted. In both cases `last_error` said why.
3. **An `AUDITOR_TOKEN` that ends in a newline is accepted at startup,** and the auditors' token then gets 401. Such a token can easily come from a file. With a newline or a space after it, a reviewer's token also passes the check that the two differ, so whoever is given it as the auditors' token is that reviewer.
4. **The morning's routine hides a failed download.** Its `curl -o today.csv` has no `--fail`. With a wrong token it exited with 0, and `today.csv` had a line of JSON and no rows.
5. **A stop can delay polling for longer than a crash does.** The log had failed for two minutes, and the server got SIGTERM during the next request, which was slow. Polling resumed 133 seconds later, against 22 after SIGKILL.
6. **A reviewer's name can't have a `}`,** though NOTES.md doesn't rule that out. The server won't start, and its error suggests a JSON form of `REVIEWERS` that this program refuses.
