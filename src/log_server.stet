// The client for the transparency log. README.md describes the log's API.
import error
import rate_limit
import web
import ./batch { BadPage, Batch, Entry }

// `request_gap` is the least time between two requests.
pub type LogServer { api: web.Client, pub readonly request_gap: Duration }
  claim @request_gap > 0s

// The log has lost or changed the entry at `position`.
pub data Changed { position: Int }

pub type RequestsPerMinute = Int where 1 <= it <= 60_000

// Requests are evenly spaced, so that they're within the limit however the log counts its minutes.
pub fn LogServer.new(site: web.Site, limit: RequestsPerMinute) -> LogServer {
  claim result.request_gap * limit >= 1m

  request_gap = Duration.from_ms(60_000.ceil_div(limit))
  max_rate = rate_limit.WindowLimit { n: 1, per: request_gap }
  LogServer { api: web.Client { site, max_rate, timeout: 30s }, request_gap }
}

// Asks once for up to `limit` entries from `start` on. The batch is empty if there are none yet.
pub fn LogServer.fetch(self, start: Int, limit: Int) -> Batch fails error.Error {
  claim if succeeds { result.start == start }

  reply = @ask(start, limit)
  if reply.truncated { fail too_large() }
  batch.parse(start, reply.body) catch problem { fail refusal(problem) }
}

// Fetches up to `limit` entries after `last`, and fails unless the log still has that one. Usually
// that takes one request, for a page of `overlap_limit` entries that begins with `last`. It calls
// `between` before each further request.
pub fn LogServer.fetch_after(
  self,
  last: Entry,
  overlap_limit: Int,
  limit: Int,
  between: fn() fails error.Error,
) -> Batch fails error.Error | Changed {
  claim if succeeds { result.start == last.position + 1 }
  claim if fails Changed(change) { change.position == last.position }

  // The first request finds `last`. New entries come with it, or else it's found again after them.
  claim before LogServer.confirm(_, entry, _) { entry == last }
  claim before LogServer.fetch(_, _, _) { LogServer.confirm returned _ }
  claim if succeeds { LogServer.confirm called and LogServer.confirm never failed }
  claim after LogServer.fetch(_, _, _) returned next {
    fails or next.entries.is_empty() or LogServer.confirm called
  }

  page = @confirm(last, overlap_limit)
  if not page.entries.is_empty() { return page }

  // Either there's nothing new, or the page had no room for it.
  between()
  next = @fetch(page.start, limit)

  // The log may have changed between the two replies.
  if not next.entries.is_empty() {
    between()
    _ = @confirm(last, 1)
  }

  next
}

// Asks once for a page that begins with `last`, and returns the rest of it.
fn LogServer.confirm(self, last: Entry, limit: Int) -> Batch fails error.Error | Changed {
  claim if succeeds { result.start == last.position + 1 }
  claim if fails Changed(change) { change.position == last.position }
  claim if succeeds {
    any read_overlap(_, _) returned page { page.after(last) == result }
  }

  reply = @ask(last.position, limit)
  page = read_overlap(last.position, reply) catch BadPage(problem) {
    if problem is :out_of_place(expected, found)
        and expected == last.position
        and found > expected {
      fail Changed { position: last.position }
    }

    fail refusal(problem)
  }

  page.after(last) else fail Changed { position: last.position }
}

// The last entry can make a page too large that would have fit without it, and the log may not send
// a shorter one. Then the page only serves to confirm that entry.
fn read_overlap(start: Int, reply: web.Response) -> Batch {
  if reply.truncated {
    batch.parse_first(start, reply.body) else fail too_large()
  } else {
    batch.parse(start, reply.body)
  }
}

// A body that's too large is returned as `truncated`.
fn LogServer.ask(self, start: Int, limit: Int) -> web.Response {
  // If a reused connection is dropped, a plain GET is sent again at once, outside the request
  // limit. Without `truncate_body`, an error whose body isn't whole loses its Retry-After.
  request = web.Request { effect: :once, truncate_body: true }
  @api.request("/entries?start={start}&limit={limit}", request)
}

fn refusal(problem: BadPage) -> error.Error {
  match problem {
    :malformed(e) => error.other("the log's page is malformed: {e}")
    :out_of_place(expected, found) =>
      error.other("the log sent position {found} in place of {expected}")
  }
}

fn too_large() -> error.Error { error.other("the log's page is too large") }
