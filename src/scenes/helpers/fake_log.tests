// The log that the server polls in a scene, where it goes by the name `Peers`. Its entries are
// written as src/sample_log.tests says.
import server/scenarios { FakeResponse, PeerRequest, Peers }
import ../../sample_log

with scenarios, Peers = FakeLog {}

// Where an entry has this, the log sends the bytes FF FE.
pub const not_text: Str = "<FF-FE>"

// `page_limit` is the log's own limit on a page, and it cuts off any that has over `breaks_after`.
// Its entries become `replacement` once it has answered `replaced_after` requests. `scripted` has
// replies that it sends in place of a page, by how many requests came before. `asked_at` and
// `asked_for` have the time and the query of each request.
pub shared type FakeLog {
  pub entries: List<Text> = [],
  pub page_limit: Int = 1000,
  pub breaks_after: Int = 1000,
  pub delay_ms: Int = 0,
  pub retry_after: Text? = none,
  pub asked_at: List<Moment> = [],
  pub asked_for: List<Text> = [],
  pub replacement: List<Text> = [],
  pub replaced_after: Int? = none,
  pub scripted: Map<Int, FakeResponse> = Map(),
}

pub FakeLog is Peers {
  fn respond(edit self, request: PeerRequest) -> FakeResponse {
    expect request.route == ["GET", "entries"]
    if @replaced_after == some(@asked_at.size) { @entries = @replacement }
    @asked_at.push(request.at)
    @asked_for.push(request.query.map((name, value) => "{name}={value}").join("&"))
    if @scripted.get(@asked_at.size - 1) is some(reply) { return copy reply }
    if @retry_after is some(seconds) {
      return FakeResponse { status: 429, headers: [("retry-after", seconds)] }
    }

    first = request.query["start"].to_int() else panic("the start is a number")
    limit = min(request.query["limit"].to_int() else panic("the limit is a number"), @page_limit)
    page = sample_log.page(@entries, first, limit)
    sent = if limit > @breaks_after { page.first_bytes(page.size - 2) } else { page }
    FakeResponse { binary_body: sent.bytes.replace(not_text, [0xff, 0xfe]), delay_ms: @delay_ms }
  }
}

pub fn answer_next(reply: FakeResponse) { Peers.scripted[Peers.asked_at.size] = reply }

pub fn busy_for(pause: Duration) -> FakeResponse {
  FakeResponse { status: 503, headers: [("retry-after", "{pause.seconds()}")] }
}

pub fn expect_requests_apart(gap: Duration) {
  for i in 1..Peers.asked_at.size { expect Peers.asked_at[i] - Peers.asked_at[i - 1] >= gap }
}

// ## Sample logs

// This one has no findings.
pub const honest_log: List<Text> = ["a 1 x", "a 2 x", "a 3 x"]

pub const story: List<Text> = ["a 1.10 x", "a 1.9 x", "a 1.10 y", "a 1.10", "a 1.10 z", "a 1.9 y"]

pub const story_findings: List<Text> = [
  "1 regression 0", "2 changed_digest 0", "5 changed_digest 1",
]
