// The two spreadsheets that auditors download.
import csv
import error
import tasks
import url
import server/db
import server/http { SignedIn }
import server/sheets
import server/verbs { Verbs }
import ./batch
import ./decisions { Decision, Position, State }
import ./ledger { Finding, FindingKind }

pub fn add_routes(edit router: http.Router<Text>) {
  router.stream("GET /findings.csv", download_findings)
  router.stream("GET /decisions.csv", download_decisions)
}

// ## The findings

// A row of the sheet, with the finding's latest decision.
data Reviewed { finding: Finding, decision: Decision? }

// Versions are marked as codes, or a spreadsheet would show 1.10 as 1.1.
table FindingColumn | format: csv.ColumnFormat {
  kind              | :words
  package           | :words
  position          | :general
  version           | :codes
  digest            | :words
  earlier_position  | :general
  earlier_version   | :codes
  earlier_digest    | :words
  detail            | :words
  backport_of       | :codes
  state             | :words
  reviewer          | :words
  decided_at        | :general
  note              | :words
}

fn FindingColumn.cell(self, row: Reviewed) -> Text? {
  finding = row.finding
  match self {
    :kind => copy finding.kind.name
    :package => finding.package
    :position => "{finding.position}"
    :version => finding.version
    :digest => finding.digest
    :earlier_position => finding.earlier_position.map(position => "{position}")
    :earlier_version => finding.earlier_version
    :earlier_digest => finding.earlier_digest
    :detail => finding.detail
    :backport_of => finding.backport_of
    :state => copy decisions.state_after(row.decision).name
    :reviewer => row.decision?.reviewer
    :decided_at => row.decision.map(decision => "{decision.decided_at}")
    :note => row.decision?.note
  }
}

type YesOrNo = yes | no

data Filter {
  state: State? = none,
  kind: FindingKind? = none,
  package: batch.Name? = none,
  backport: YesOrNo? = none,
  start: Position = 0,
}

Filter is http.Query { null_is_none = false }

// `start` isn't tested here, since no row before it is read.
fn Filter.matches(self, row: Reviewed) -> Bool {
  finding = row.finding
  (@state is none or @state == decisions.state_after(row.decision))
    and (@kind is none or @kind == finding.kind)
    and (@package is not some(package) or finding.package == package)
    and (@backport is none or (@backport == :yes) == (finding.backport_of is not none))
}

// Findings behind the cursor never change, and nor do decisions up to the last number. So the sheet
// is as of the start of the download, though no transaction stays open.
fn download_findings(
  _: SignedIn<Text>,
  edit out: http.Stream,
  request: http.Request,
  filter: Filter,
) {
  allow_only_parameters(request, ["state", "kind", "package", "backport", "start"])
  (end, as_of) = tasks.limit_waits(
    query_time_limit,
    () => db.snapshot(tx => (ledger.cursor(edit tx).next_position, decisions.last_number(edit tx))),
  )

  var start: Int = filter.start
  columns = FindingColumn.all.map(column => (copy column.name, column.format))
  send_sheet(edit out, "findings.csv", columns, sheet => {
    rows = reviewed_findings(start, end, as_of)
    start = (rows.last() else return false).finding.position + 1
    for row in rows {
      if filter.matches(row) {
        sheet.write_row(FindingColumn.all.map(column => column.cell(row) else ""))
      }
    }

    true
  })
}

fn reviewed_findings(start: Int, end: Int, as_of: Int) -> List<Reviewed> {
  findings = ledger.findings(start, end, rows_per_query)
  positions = findings.map(finding => finding.position)
  latest = db.snapshot(tx => decisions.latest(edit tx, positions, as_of))
  findings.map(finding => Reviewed { finding, decision: latest.get(finding.position) })
}

// ## The decisions

table DecisionColumn | format: csv.ColumnFormat {
  position           | :general
  from               | :words
  to                 | :words
  reviewer           | :words
  decided_at         | :general
  note               | :words
}

fn DecisionColumn.cell(self, decision: Decision) -> Text {
  match self {
    :position => "{decision.position}"
    :from => copy decision.from_state.name
    :to => copy decision.to_state.name
    :reviewer => decision.reviewer
    :decided_at => "{decision.decided_at}"
    :note => decision.note
  }
}

fn download_decisions(_: SignedIn<Text>, edit out: http.Stream, request: http.Request) {
  allow_only_parameters(request, [])
  as_of =
    tasks.limit_waits(query_time_limit, () => db.snapshot(tx => decisions.last_number(edit tx)))
  var previous: Decision? = none
  columns = DecisionColumn.all.map(column => (copy column.name, column.format))
  send_sheet(edit out, "decisions.csv", columns, sheet => {
    rows = decisions.after(previous, as_of, rows_per_query)
    previous = rows.last() else return false
    for row in rows {
      sheet.write_row(DecisionColumn.all.map(column => column.cell(row)))
    }

    true
  })
}

// ## Sending a sheet

const rows_per_query = 500
const query_time_limit = 30s

// Excel needs this to read the file as UTF-8.
const byte_order_mark: Str = "\u{feff}"

// The library ignores an unknown parameter, so a misspelled filter would let every row through.
fn allow_only_parameters(request: http.Request, names: [Str]) {
  query = request.target().cut('?').1 else return
  if not url.parse_query(query).all(parameter => names.has(parameter.name)) {
    fail error.bad_request("the query has an unknown parameter")
  }
}

// The sheet is sent as it's read, so it may be any size. `write_more` adds the next rows, or
// returns false at the end.
fn send_sheet(
  edit out: http.Stream,
  file_name: Str,
  columns: [(Text, csv.ColumnFormat)],
  write_more: fn(edit csv.Writer) -> Bool fails error.Error,
) {
  out.send_with(http.bytes(200, sheets.content_type, []).as_attachment(file_name), body => {
    var sheet = csv.Writer.for_people(',', columns.map(((_, format)) => format))
    sheet.write_row(columns.map(((name, _)) => name))
    body.add("{byte_order_mark}{sheet.take_text()}")
    while tasks.limit_waits(query_time_limit, () => write_more(edit sheet)) {
      body.add(sheet.take_text())
    }
  })
}
