// The client for the transparency log. README.md describes the log's API.
import error
import rate_limit
import web
import ./batch { Batch }

// `request_gap` is the least time between two requests.
pub type LogServer { api: web.Client, pub readonly request_gap: Duration }

pub type RequestsPerMinute = Int where 1 <= it <= 60_000

// Requests are evenly spaced, so that they're within the limit however the log counts its minutes.
pub fn LogServer.new(site: web.Site, limit: RequestsPerMinute) -> LogServer {
  claim result.request_gap * limit >= 1m

  request_gap = Duration.from_ms(60_000.ceil_div(limit))
  max_rate = rate_limit.WindowLimit { n: 1, per: request_gap }
  LogServer { api: web.Client { site, max_rate, timeout: 30s }, request_gap }
}

// Asks once for up to `limit` entries from `start` on. The batch is empty if there are none yet.
pub fn LogServer.fetch(self, start: Int, limit: Int) -> Batch fails error.Error {
  claim if succeeds { result.start == start }

  // If a reused connection is dropped, a plain GET is sent again at once, outside the request
  // limit.
  reply = @api.request("/entries?start={start}&limit={limit}", web.Request { effect: :once })
  body = reply.full_body()
  batch.parse(start, body) catch problem {
    fail match problem {
      :malformed(e) => error.other("the log's page is malformed: {e}")
      :out_of_place(expected, found) =>
        error.other("the log sent position {found} in place of {expected}")
    }
  }
}
