// These script the log server's replies, byte by byte.
import client
import error
import fake_net
import test_peers { Step, response_steps, send, with_peers }

with fake_net, Http = client.new_pool(quiet: true)

const page: Str = `{"entries":[{"position":4,"kind":"yank","package":"a","version":"1"}]}`

// `result` is what the code under test returned, and `is_script_done` is whether the log had taken
// every step of its replies by then.
data Run<T> { result: T, requests: List<Text>, times_ms: List<Int>, is_script_done: Bool }

// Calls `f` with a log that sends `replies`, all of which have to be asked for.
fn with_replies<T: Owned>(
  replies: [List<Step>],
  limit: RequestsPerMinute = 600,
  f: fn(LogServer) -> T fails Changed,
) -> Run<T> {
  log = LogServer.new(web.site("http://log:80/v1"), limit)
  var requests = List<Text>(), times_ms = List<Int>()
  outcome = with_peers(
    1h,
    [test_peers.Server { port: 80 }],
    [],
    (event, received) => {
      requests.push(test_peers.read_http_message(edit received) else return [])
      times_ms.push(event.at_ms)
      copy replies[requests.size - 1]
    },
    () => f(log),
  )

  expect requests.size == replies.size
  is_script_done = outcome.unfinished_steps.is_empty()
  Run {
    result: take outcome.result else panic("the fetches ended"),
    requests,
    times_ms,
    is_script_done,
  }
}

fn end_of(batch: Batch) -> Int { batch.start + batch.entries.size }

// Fetches from position 4 once for each of `replies`, with no pause of its own. The result has
// where each fetch's batch ended, or none if it failed.
fn fetch_each(replies: [List<Step>], limit: RequestsPerMinute = 600) -> Run<List<Int?>> {
  run = with_replies(replies, limit, log => {
    replies.map(_ => some(end_of(log.fetch(4, 50))) catch _ { none })
  })

  expect run.is_script_done
  run
}

fn good_reply() -> List<Step> { response_steps(5, 200, page) }

fn send_and_close(text: Str) -> List<Step> { [send(5, text), Step { after_ms: 5, action: :close }] }

test "a page is asked for by its start and limit" {
  run = fetch_each([good_reply()])
  expect run.result == [some(5)]
  expect run.requests[0].starts_with("GET /v1/entries?start=4&limit=50 ")
}

test "an error is a failure, even if its body is a page" {
  run = fetch_each([response_steps(5, each(302, 404, 429, 500, 503), page), good_reply()])
  expect run.result == [none, some(5)]
}

test "a reply that breaks off is a failure" {
  ok = "HTTP/1.1 200 OK\r\n"
  broken: List<List<Step>> = [
    send_and_close("{ok}content-length: {page.size}\r\n\r\n{page.first_bytes(40)}"),
    send_and_close("{ok}content-length: {page.size + 1}\r\n\r\n{page}"),
    send_and_close("{ok}transfer-encoding: chunked\r\n\r\n{page.size.hex(1)}\r\n{page}\r\n"),
    send_and_close("{ok}connection: close\r\n\r\n{page.first_bytes(page.size - 2)}"),
    send_and_close("{ok}content-le"),
    [Step { action: :reset }],
    [send(5, "{ok}content-length: {page.size}\r\n\r\n")],  // Then it stalls.
  ]

  expect fetch_each([broken[each(0..broken.size)], good_reply()]).result == [none, some(5)]
}

test "a reply may have 16 MiB, but no more" {
  set_time_limit(120s)
  largest = page + " ".repeat((16 << 20) - page.size)

  // With no length, a client that kept just the first 16 MiB would take them for the whole page.
  has_length = each(true, false)
  replies = [largest + " ", largest].map(body => {
    if has_length {
      response_steps(5, 200, body)
    } else {
      send_and_close("HTTP/1.1 200 OK\r\nconnection: close\r\n\r\n{body}")
    }
  })

  expect fetch_each(replies).result == [none, some(5)]
}

test "a page from elsewhere in the log is a failure" {
  expect fetch_each([response_steps(5, 200, page.replace("4", each("3", "5")))]).result == [none]
}

type Outcome = ends_at(Int) | changed_at(Int) | refused(Text)

// Fetches what follows the entry in `page`.
fn fetch_after_page(replies: [List<Step>]) -> Outcome {
  last = batch.parse(4, page).entries[0]
  run = with_replies(
    replies,
    log => Outcome.ends_at(end_of(log.fetch_after(last, 50, 50, () => {}))) catch e {
      match e {
        Changed(change) => Outcome.changed_at(change.position)
        error.Error(other) => Outcome.refused("{other}")
      }
    },
  )

  run.result
}

test "a page that skips the last entry shows a change, and one that's otherwise bad doesn't" {
  expect fetch_after_page([response_steps(5, 200, page.replace("4", "5"))]) == :changed_at(4)
  expect fetch_after_page([response_steps(5, 200, page.replace("4", "3"))]) is :refused(why)
    and why.contains("position 3 in place of 4")
}

test "a page that breaks off confirms nothing, though it has the last entry" {
  sent = page.replace("]}", `,{"position":5`)
  header = each("content-length: {sent.size + 3}", "connection: close")
  expect fetch_after_page([send_and_close("HTTP/1.1 200 OK\r\n{header}\r\n\r\n{sent}")])
    is :refused(_)
}

test "the last entry is confirmed even if the log only sends it in a page that's too large" {
  set_time_limit(120s)
  padding = `"notes":"` + "n".repeat(9 << 20) + `"`
  last = `{"position":4,"kind":"yank","package":"a","version":"1",` + padding + "}"
  next = `{"position":5,` + padding + "}"
  both = `{"entries":[` + last + "," + next + "]}"
  if each(true, false) {
    replies = [both, `{"entries":[` + next + "]}", both].map(body => response_steps(5, 200, body))
    expect fetch_after_page(replies) == :ends_at(6)
  } else {
    expect fetch_after_page([response_steps(5, 200, both.replace(`"1"`, `"2"`))]) == :changed_at(4)
  }
}

test "a page of new entries that's too large is refused, and the error says so" {
  set_time_limit(120s)
  oversize = response_steps(5, 200, page.replace("4", "5") + " ".repeat(16 << 20))
  expect fetch_after_page([good_reply(), oversize]) is :refused(why) and why.contains("too large")
}

test "no minute has more requests than the limit, counting those that fail" {
  limit = each(1, 7)
  replies = List.filled_by(20, i => response_steps(5, if i % 3 == 0 { 500 } else { 200 }, page))
  times_ms = fetch_each(replies, limit).times_ms
  expect times_ms.size == 20
  for i in limit..20 { expect 60_000 <= times_ms[i] - times_ms[i - limit] <= 70_000 }
}

test "a request that's dropped on a reused connection isn't sent again at once" {
  keeps_open = [send(5, "HTTP/1.1 200 OK\r\ncontent-length: {page.size}\r\n\r\n{page}")]
  dropped = [Step { after_ms: 5, action: each(:close, :reset) }]
  run = fetch_each([keeps_open, dropped, good_reply(), good_reply()], limit: 6)
  for i in 1..run.times_ms.size { expect run.times_ms[i] - run.times_ms[i - 1] >= 10_000 }
  expect run.result == [some(5), none, some(5), some(5)]
}

test "the log's Retry-After holds up the next request" {
  busy = "HTTP/1.1 429 Too Many Requests\r\nretry-after: 20\r\ncontent-length: 0\r\n\r\n"
  run = fetch_each([send_and_close(busy), good_reply()])
  expect run.result == [none, some(5)] and run.times_ms[1] - run.times_ms[0] >= 20_000
}

test "an error's Retry-After is passed on, however its body ends and whichever request it answers" {
  set_time_limit(120s)
  status = each(400, 403, 404, 408, 429, 500, 503, 507)
  head = "HTTP/1.1 {status} No\r\nretry-after: 3600\r\n"
  begun = send(5, "{head}content-length: 100\r\n\r\nslow")
  errors: List<List<Step>> = [
    send_and_close("{head}content-length: 4\r\n\r\nslow"),
    send_and_close("{head}content-length: 100\r\n\r\nslow"),
    send_and_close("{head}content-length: 100\r\n\r\n"),
    send_and_close("{head}content-length: {17 << 20}\r\n\r\nslow"),
    send_and_close("{head}transfer-encoding: chunked\r\n\r\n64\r\nslow"),
    send_and_close("{head}transfer-encoding: chunked\r\n\r\nslow\r\n"),
    send_and_close("{head}connection: close\r\n\r\nslow"),
    [copy begun, Step { after_ms: 5, action: :reset }],
    [begun],  // Then it stalls.
  ]

  // It answers an audit's first request, or any of a later poll's three.
  is_first = each(true, false)
  pages = [good_reply(), response_steps(5, 200, page.replace("4", "5"))]
  var replies = copy pages[..if is_first { 0 } else { each(0..3) }]
  replies.push(errors[each(0..errors.size)])
  last = batch.parse(4, page).entries[0]
  run = with_replies(replies, log => {
    {
      _ = if is_first {
        log.fetch(0, 50)
      } else {
        log.fetch_after(last, 50, 50, () => {})
      }

      0s
    } catch error.Error(e) {
      e.wait()
    }
  })

  expect run.result == 1h
}
