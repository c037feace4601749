// The routes that auditors read.
import csv
import json { Json }
import tasks
import server/db { Tx }
import server/http { SignedIn }
import server/sheets
import server/verbs { Verbs }
import ./ledger { Finding }
import ./polling { Poller }

pub fn add_routes(edit router: http.Router<Text>, poller: Poller) {
  router.query("GET /status", (_: SignedIn<Text>, edit tx: Tx) => status_of(edit tx, poller))
  router.stream("GET /findings.csv", download_findings)
}

data Status { next_position: Int, polled_at: Moment?, last_error: Text? }
Status is Json { writes_null = true }

fn status_of(edit tx: Tx, poller: Poller) -> Status {
  (cursor, last_error) = poller.progress(edit tx)
  Status { next_position: cursor.next_position, polled_at: cursor.polled_at, last_error }
}

// Versions are marked as codes, or a spreadsheet would show 1.10 as 1.1.
table Column       | format: csv.ColumnFormat {
  kind             | :words
  package          | :words
  position         | :general
  version          | :codes
  digest           | :words
  earlier_position | :general
  earlier_version  | :codes
  earlier_digest   | :words
  detail           | :words
  backport_of      | :codes
}

fn Column.cell(self, finding: Finding) -> Text? {
  match self {
    :kind => copy finding.kind.name
    :package => finding.package
    :position => "{finding.position}"
    :version => finding.version
    :digest => finding.digest
    :earlier_position => finding.earlier_position.map(position => "{position}")
    :earlier_version => finding.earlier_version
    :earlier_digest => finding.earlier_digest
    :detail => finding.detail
    :backport_of => finding.backport_of
  }
}

const findings_per_query = 500
const query_time_limit = 30s

// Excel needs this to read the file as UTF-8.
const byte_order_mark: Str = "\u{feff}"

// The sheet is sent as it's read, so it may be any size. Findings behind the cursor never change,
// so it's complete as of the start of the download, though no transaction stays open.
fn download_findings(_: SignedIn<Text>, edit out: http.Stream) {
  end = tasks.limit_waits(
    query_time_limit,
    () => db.snapshot(tx => ledger.cursor(edit tx)),
  ).next_position
  out.send_with(http.bytes(200, sheets.content_type, []).as_attachment("findings.csv"), body => {
    var sheet = csv.Writer.for_people(',', Column.all.map(column => column.format))
    sheet.write_row(Column.all.map(column => copy column.name))
    body.add("{byte_order_mark}{sheet.take_text()}")

    var start = 0
    loop {
      findings =
        tasks.limit_waits(query_time_limit, () => ledger.findings(start, end, findings_per_query))
      start = (findings.last() else break).position + 1
      for finding in findings {
        sheet.write_row(Column.all.map(column => column.cell(finding) else ""))
      }

      body.add(sheet.take_text())
    }
  })
}
