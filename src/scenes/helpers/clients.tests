// Those who call the server in a scene, and what they read and send.
import csv
import json
import server/scenarios { Peers, TestClient, as_user, becomes_true }
import ./fake_log { FakeLog }

with scenarios, Peers = FakeLog {}

pub const auditor_token: Str = "the auditors' token for tests"

pub const ann_token: Str = "the-token-of-ann"
pub const bob_token: Str = "bob's:longer token"
pub const reviewers: Text = "REVIEWERS=ann:{ann_token},bob:{bob_token}"

pub fn holder_of(token: Str, name: Str = "stranger") -> TestClient {
  as_user(name).with_header("authorization", "Bearer {token}")
}

pub fn auditor() -> TestClient { holder_of(auditor_token, "auditor") }

pub fn ann() -> TestClient { holder_of(ann_token, "ann") }

pub fn bob() -> TestClient { holder_of(bob_token, "bob") }

// ## The status

pub fn next_position() -> Int { auditor().get("/status").int_at("next_position") }

pub fn polled_at() -> Text { auditor().get("/status").text_at("polled_at") }

pub fn last_error() -> Text? {
  json.decode<Text?>(auditor().get("/status").json_at("last_error"))
}

pub fn error_has(words: Str) -> Bool { last_error() is some(text) and text.contains(words) }

pub fn reports_change_at(position: Int) -> Bool {
  error_has("the log has changed at position {position}")
}

// Returns the status's `changed_position` and `changed_at`.
pub fn latest_change() -> (Int, Moment)? {
  status = auditor().get("/status")
  position = json.decode<Int?>(status.json_at("changed_position"))
  at = json.decode<Moment?>(status.json_at("changed_at"))
  expect (position is none) == (at is none)
  (try position, try at)
}

// Returns `next_position` if the status says `caught_up`.
pub fn caught_up_at() -> Int? {
  status = auditor().get("/status")
  if status.json_at("caught_up") == "false" { return none }
  expect status.json_at("caught_up") == "true" and status.json_at("last_error") == "null"
  status.int_at("next_position")
}

// Reads the status until it says `caught_up`, and returns that reply's `next_position`.
pub fn next_caught_up_at(time: Duration) -> Int? {
  var position: Int? = none
  _ = becomes_true(time, () => {
    position = caught_up_at()
    position is not none
  })

  position
}

// Waits for the cursor to pass every entry. The status may not say `caught_up` until a poll later.
pub fn reaches_log_end(time: Duration) -> Bool {
  becomes_true(time, () => next_position() == Peers.entries.size)
}

// ## The sheets

const findings_header: Str = "kind,package,position,version,digest,earlier_position,earlier_version,earlier_digest,detail,backport_of,state,reviewer,decided_at,note"

pub fn downloaded_rows() -> List<List<Text>> {
  rows_of(auditor().get("/findings.csv"), "findings.csv", findings_header)
}

pub fn filtered_rows(query: Str) -> List<List<Text>> {
  rows_of(auditor().get("/findings.csv?{query}"), "findings.csv", findings_header)
}

pub fn filtered_positions(query: Str) -> Text { filtered_rows(query).map(row => row[2]).join(" ") }

pub fn downloaded_decisions() -> List<List<Text>> {
  rows_of(
    auditor().get("/decisions.csv"),
    "decisions.csv",
    "position,from,to,reviewer,decided_at,note",
  )
}

fn rows_of(reply: scenarios.Reply, file_name: Str, columns: Str) -> List<List<Text>> {
  expect reply.status() == 200 and reply.header("content-type") == "text/csv; charset=utf-8"
  expect reply.header("content-disposition").contains(file_name)
  expect reply.body.starts_with("\u{feff}{columns}\r\n")
  copy csv.rows(reply.body, ',')[1..]
}

// Returns the cells in `columns` of each row.
pub fn cells(rows: [List<Text>], columns: [Int]) -> List<Text> {
  rows.map(row => columns.map(column => row[column]).join(" ").trim())
}

// ## What reviewers send

pub fn move(positions: [Int], from: Str, to: Str, note: Str = "seen") -> Text {
  json.object()
    .put("positions", copy positions)
    .text("from", from)
    .text("to", to)
    .text("note", note)
    .finish()
}

pub fn decide(
  client: TestClient,
  positions: [Int],
  from: Str,
  to: Str,
  note: Str = "seen",
) -> scenarios.Reply {
  client.post("/decisions", move(positions, from, to, note))
}

pub fn is_refused(reply: scenarios.Reply, status: Int, position: Int) -> Bool {
  reply.status() == status and "{reply.text_at("error")} ".contains("position {position} ")
}

pub fn ask_for_poll(client: TestClient = ann()) {
  reply = client.post("/poll", "")
  expect reply.status() == 202 and reply.body == `{"requested":true}`
}
