# Notes

## Open questions
- May `AUDITOR_TOKEN` stay in the process's environment, as `REVIEWERS` does? To refuse a stray space, the server has to read the token. The runtime only wipes a setting from there, or takes it from a file in `STET_KEYS`, if the program can't read it. So for now it stays, and root or the server's own user can read it.

## Rules that must always hold
1. Any two versions can be compared, and the order never contradicts itself. Numbers compare as numbers, so 1.10 follows 1.9, and a pre-release comes before its release.
2. Every log position is examined exactly once. No crash, retry, bad reply or second copy of the service loses a finding or reports one twice.
3. A version that's published again with a changed digest is flagged, unless that exact version was yanked at an earlier position.
4. Publishing the same digest again is never flagged.
5. A new version that's lower than one already published is flagged, unless every higher one has been yanked.
6. A finding names the package, both positions and both digests, and the spreadsheet has every finding.
7. The log server is never asked more often than its limit allows.
8. The audit never moves on from an entry that the log has lost or changed, while that's the last one that it examined.
9. Reading an entry again never examines it again. A log that only grows is never reported as changed.
10. A finding's state changes only by a named reviewer's decision, from the state that the reviewer expected. A decision that got 200 is never lost, changed or removed, whatever crashes, and however many reviewers and copies there are.
11. A filtered sheet has exactly the full sheet's rows that match, in the same order.
12. No request changes what the audit has established, or what's flagged later.
13. Each download shows things as they stood at one moment, so it never has half of a request's decisions.
14. Once a request for a poll has got 202, every entry that was in the log is examined without waiting out `POLL_INTERVAL`, whichever copy answered, and even if that copy then stops.
15. Asking for a poll changes neither which entries are flagged nor any decision.
16. The auditors' token can never decide a finding or ask for a poll.
17. Once `/status` has shown that the log changed, it always shows that it did, whatever the log does next and whatever restarts. A log that only grows is never shown so.
18. After a request for a poll has got 202, `caught_up` is never true until every entry that was then in the log has been examined.

## Other rules
- A version is one or more dotted numbers, then perhaps a `-pre.release` and a `+build`, in up to 255 bytes. Pre-releases are ordered as in Semantic Versioning. There's no leading `v`.
- A package's name and a digest are each 1 to 1000 bytes of valid text with no NUL, and are compared exactly, including their case. U+FFFD counts as invalid, since that's how a bad byte or an unescaped control byte is read, and how a finding shows it.
- An entry that breaks either of those rules, or has an unknown kind, is `unreadable`. It establishes nothing, and its finding has only its position, the reason and its first 1000 bytes.
- One yank excuses every later change of that version's digest, even if it came before the first publication.
- Spellings that the order can't tell apart are one version, builds included: 1.0, 1.0.0, 1.00 and 1.0+linux. They share their digest and their yanks.
- A digest is compared with that of the version's latest publication. So A, B, B has one finding, and A, B, A has two.
- A backport is a regression: 1.9.1 is flagged if 2.0 is already out and isn't yanked.
- A regression's *line* is those of its package's versions that stood just before it (published, and not yanked since) and share its first two numbers. If there are none, it's those that share its first number. A missing number counts as 0.
- A regression is a backport if its line isn't empty, and it's above every version there. `backport_of` is then the highest of those, spelled as last published, and later entries never change it.
- No position is ever skipped. If the log keeps serving an entry that's over 16 MiB by itself, hasn't exactly one position that's a whole number, or isn't JSON, the audit waits there until the log mends it, and `/status` says why.
- An entry has at most one finding. Only a version's first publication can be a regression, and it names the latest publication of the highest version that isn't yanked.
- Publishing a yanked version again restores it, so lower ones are regressions once more.
- A finding is never changed or withdrawn, even by a later yank. Only its state moves, and that starts as `open`.
- A reply that's an error, is cut off, is over 16 MiB, isn't JSON (bad bytes or unescaped control bytes inside a string aside), or has an entry out of place or with no position, saves nothing. It's retried for ever, with waits that double up to 5 minutes, or as long as `Retry-After` asks, up to a day. Each retry asks for half as many entries, down to one.
- `Retry-After` counts on any 4xx or 5xx, whichever request it answers, even if the body is cut off, stalls or is too large.
- The last entry is the same if it has the same kind, package, version as written and, for a publication, digest. Any two unreadable entries are the same. If it's missing or different, that's retried like a bad reply, and there's no finding.
- Until a poll next succeeds, `last_error` begins with `the log has changed at position N`. Any later failure, pause or stall follows that, after a semicolon.
- Each retry that finds the last entry missing or different is a new discovery, so it moves `changed_at`.
- A change that an older build was still showing in `last_error` is kept, with the upgrade's time as its `changed_at`.
- A poll's page begins with the last entry. If that page has nothing else, the poll asks again from the next position, and if that brings entries, it confirms the last entry once more. So a poll that finds nothing new makes two requests, and a log with one entry in a page takes three for each.
- If that page is over 16 MiB, it serves only to confirm the last entry, as if it had nothing else.
- A database from a build that didn't save the last entry has none to confirm, until it has examined one more.
- A batch has 10 seconds in which to be examined. If the database is too slow for that, the entries examined so far are saved, and the rest are fetched again.
- Once a poll has been due for 2 minutes without being saved, `last_error` says `stalled`, unless a try has failed and it shows that instead. Time with no server running counts. At a limit of one request a minute it's 2½ minutes, since the gaps in one poll can take 2.
- A try that fails because the cursor can't be read says `stalled` too.
- After a crash in the middle of a batch, polling resumes within about 20 seconds plus two gaps between requests.
- A new `POLL_INTERVAL` applies once the poll that's already queued has run.
- A request for a poll cuts short only `POLL_INTERVAL`. It still gets 202, but the poll waits for the gap between requests (rule 7), for the log's `Retry-After`, and for the wait before a retry.
- A poll that's been brought forward is due from then, so it can stall 2 minutes later. Asking again never puts a poll off, or hides a stall or an error.
- A poll that has begun, or is being retried, may have read the log too early for a request. So it's neither stopped nor relied on: if it finds nothing new, one more follows it, and `caught_up` waits for that.
- The body of a request for a poll is ignored, but one over 1 KiB gets 413.
- To audit another log, use another database.
- The server won't start if `AUDITOR_TOKEN` is under 16 bytes, begins or ends with a space, has a control character or isn't valid text. The error names the setting, and doesn't show the token.
- In `REVIEWERS`, a name ends at the first colon. Neither it nor the token may be empty, have a control character or a `"`, or begin or end with a space. A name has up to 255 bytes, doesn't begin with `{`, and may have several tokens. An empty setting is the same as none.
- A request to decide is refused for its token first (401, 403), then its body (413, 400), then a position with no finding (404), and last a finding in another state (409).
- A negative position or an unknown member makes a bad body. A note may have U+FFFD, unlike a package's name.
- A request to decide that's sent again is judged again, even with an `Idempotency-Key`.
- A `package` filter that couldn't be a package's name is a bad value. `/decisions.csv` has no filters, so any parameter there gets 400.
- In both spreadsheets, a `'` comes before a version such as 1.10, and before any cell that a spreadsheet would run as a formula or change as a number. One also comes before what could start a formula after a comma, a semicolon, a tab or a line ending inside a cell.
