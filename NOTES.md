# Notes

## Rules that must always hold
1. Any two versions can be compared, and the order never contradicts itself. Numbers compare as numbers, so 1.10 follows 1.9, and a pre-release comes before its release.
2. Every log position is examined exactly once, however often its entry is read. No crash, retry, bad reply or second copy of the service loses a finding or reports one twice.
3. A version that's published again with a changed digest is flagged, unless that exact version was yanked at an earlier position.
4. Publishing the same digest again is never flagged.
5. A new version that's lower than one already published is flagged, unless every higher one has been yanked.
6. A finding names the package, both positions and both digests, and the spreadsheet has every finding.
7. The log server is never asked more often than its limit allows.
8. The audit never moves on from an entry that the log has lost or changed, while that's the last one that it examined.
9. Once `/status` has shown that the log changed, it always shows that it did, whatever the log does next and whatever restarts. A log that only grows is never reported as changed.
10. A finding's state changes only by a named reviewer's decision, from the state that the reviewer expected. A decision that got 200 is never lost, changed or removed, whatever crashes, and however many reviewers and copies there are.
11. A filtered sheet has exactly the full sheet's rows that match, in the same order.
12. No request changes what the audit has established or which entries are flagged, and a request for a poll changes no decision.
13. Each download shows things as they stood at one moment, so it never has half of a request's decisions.
14. Once a request for a poll has got 202, every entry that was then in the log is examined without waiting out `POLL_INTERVAL`, whichever copy answered, and even if that copy then stops. `caught_up` is never true until that's done.
15. The auditors' token can never decide a finding or ask for a poll.

## Other rules

### Entries and findings
- A version is one or more dotted numbers, then perhaps a `-pre.release` and a `+build`, in up to 255 bytes. There's no leading `v`.
- A package's name and a digest are each 1 to 1000 bytes of valid text with no NUL, and are compared exactly, including their case. U+FFFD counts as invalid, since that's how a bad byte or an unescaped control byte is read, and how a finding shows it.
- An entry that breaks either of those rules, or has an unknown kind, is `unreadable`. It establishes nothing, and its finding has only its position, the reason and its first 1000 bytes.
- A digest is compared with that of the version's latest publication. So A, B, B has one finding, and A, B, A has two.
- An entry has at most one finding, and only a version's first publication can be a regression. Publishing a yanked version again restores it, so lower ones are regressions once more.
- A regression is a backport if its *line* isn't empty and it's above every version there. `backport_of` is then the highest of those, spelled as last published. The line is those of its package's versions that stood just before it (published, and not yanked since) and share its first two numbers, or if there are none, its first number. A missing number counts as 0.
- No later entry changes or withdraws a finding, not even a yank.

### Polling
- A poll's page begins with the last entry that was examined. If that page has nothing else, or is over 16 MiB, it only confirms that entry. The poll then asks again from the next position, and if that brings entries, it confirms the last entry once more. So a poll that finds nothing new makes two requests, and a log with one entry in a page takes three for each.
- A reply that's an error, is cut off, is over 16 MiB, isn't JSON (bad bytes or unescaped control bytes inside a string aside), or has an entry that's out of place or hasn't exactly one position that's a whole number, saves nothing. It's retried for ever, with waits that double up to 5 minutes, and each retry asks for half as many entries, down to one. So the audit waits at such an entry until the log mends it, and `/status` says why.
- After any 4xx or 5xx, the retry waits as long as `Retry-After` asks, up to a day. That holds whichever request it answers, and even if the body is cut off, stalls or is too large.
- A batch has 10 seconds in which to be examined. If the database is too slow for that, the entries examined so far are saved, and the rest are fetched again.
- A poll has stalled once it has been due for 2 minutes without being saved, or when a try can't read the cursor. If a try has failed in another way, `last_error` shows that instead. Time with no server running counts, and a poll that's been brought forward is due from then. At a limit of one request a minute it takes 2½ minutes, since the gaps in one poll can take 2.
- After a crash in the middle of a batch, polling resumes within about 20 seconds plus two gaps between requests.
- A new `POLL_INTERVAL` applies once the poll that's already queued has run.
- A request for a poll never puts one off, or hides a stall or an error. A poll that has begun, or is being retried, may have read the log too early for the request. So it's neither stopped nor relied on: if it finds nothing new, one more follows it. The request's body is ignored, but one over 1 KiB gets 413.

### A log that changes
- The last entry is the same if it has the same kind, package, version as written and, for a publication, digest. If it's missing or different, that's retried like a bad reply, and each retry that finds it so moves `changed_at`.
- In `last_error`, the change comes first, and any later failure, pause or stall follows a semicolon.
- To audit another log, use another database.

### Upgrades
- A database from a build that didn't save the last entry has none to confirm, until it has examined one more.
- A change that an older build was still showing in `last_error` is kept, with the upgrade's time as its `changed_at`.

### Tokens
- Every token is 16 to 16,384 bytes of valid text, with no space at either end. Otherwise the server won't start, and the error names the setting but doesn't show the token.
- `AUDITOR_TOKEN` can't have any control character: U+0000 to U+001F, or U+007F to U+009F.
- In `REVIEWERS`, a name or a token can't have a `"` or one of ASCII's control characters: U+0000 to U+001F, and U+007F. Those from U+0080 to U+009F are accepted, though a token that has one can't sign in.
- A reviewer's name ends at the first colon, has 1 to 255 bytes of valid text with no space at either end, and may have several tokens. An empty `REVIEWERS` is the same as none.

### Decisions and sheets
- A request to decide is refused for its token first (401, 403), then its body (413, 400), and last its positions (404, 409). One that's sent again is judged again, even with an `Idempotency-Key`.
- A negative position or an unknown member makes a bad body. A note may have U+FFFD, unlike a package's name.
- A `package` filter that couldn't be a package's name is a bad value. `/decisions.csv` has no filters, so any parameter there gets 400.
- In both spreadsheets, a `'` comes before a version such as 1.10, and before any cell that a spreadsheet would run as a formula or change as a number. One also comes before what could start a formula after a comma, a semicolon, a tab or a line ending inside a cell.
