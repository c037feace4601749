// What reviewers have decided of the findings. Decisions are only ever added, and a finding's state
// is that of its latest one. Only this module reaches their tables.
import error
import json { Json }
import sql { Row }
import server/db { Tx }
import server/http { Staff }
import server/row
import server/tables
import server/verbs { Verbs }
import ./ledger

pub type State = open | benign | confirmed
pub State is Row

// Requests are numbered from 1, and the decisions of one share its `number`.
pub data Decision is Row {
  position: Int,
  number: Int,
  from_state: State,
  to_state: State,
  reviewer: Text,
  decided_at: Moment,
  note: Text,
}

Decision is tables.Shared { name = "decision" }

pub fn state_after(latest: Decision?) -> State { latest?.to_state else :open }

// Returns the number of the last request that was saved. Any that's saved later has a higher one.
pub fn last_number(edit tx: Tx) -> Int {
  row.required(tx.one<Int>("select last_number from {Counter.rows()}"))
}

// Returns up to `limit` of the decisions that follow `previous`, by position and then oldest first,
// as of the request numbered `as_of`.
pub fn after(previous: Decision?, as_of: Int, limit: Int) -> List<Decision> {
  db.all<Decision>("""
    select * from {Decision.rows()}
    where (position, number) > ({previous?.position else 0}, {previous?.number else 0})
      and number <= {as_of}
    order by position, number limit {limit}
    """)
}

// Returns the latest decision of each of `positions` that had one, as of the request `as_of`.
pub fn latest(edit tx: Tx, positions: [Int], as_of: Int) -> Map<Int, Decision> {
  found = tx.all<Decision>("""
    select distinct on (position) * from {Decision.rows()}
    where position = any({positions}) and number <= {as_of}
    order by position desc, number desc
    """)

  Map.of(found, decision => (decision.position, decision))
}

// ## Deciding

pub fn add_routes(edit router: http.Router<Text>) {
  // The largest request is about 27 KB, apart from its spaces.
  router.with(
    http.Options { max_body: 64 * 1024 },
    group => group.change("POST /decisions", decide),
  )
}

pub type Position = Int where 0 <= it

type Positions = List<Position>
  where 1 <= it.size <= 1000 and Set.of(it).size == it.size, "must be 1 to 1000 different positions"

type Note = Text
  where 1 <= it.size <= 1000 and not it.has('\0'), "must be 1 to 1000 bytes, with no NUL"

data Request is Json { positions: Positions, from: State, to: State, note: Note }
  where from != to, "from and to must differ"

data Decided is Json { decided: Int }

fn decide(reviewer: Staff<Text>, edit tx: Tx, request: Request) -> Decided {
  turn = take_turn(edit tx)
  flagged = ledger.flagged_among(edit tx, request.positions)
  current = latest(edit tx, request.positions, turn.number)
  match refusal(request, flagged, current) {
    some(:no_finding(position)) => fail error.not_found("there's no finding at position {position}")
    some(:other_state(position)) =>
      fail error.conflict("the finding at position {position} isn't {request.from}")
    none => save(edit tx, request.positions.map(position => Decision {
      position,
      number: turn.number,
      from_state: request.from,
      to_state: request.to,
      reviewer: reviewer.id,
      decided_at: turn.time,
      note: request.note,
    }))
  }

  Decided { decided: request.positions.size }
}

type Refusal = no_finding(position: Int) | other_state(position: Int)

// `flagged` has the positions that have findings, and `current` their latest decisions.
fn refusal(request: Request, flagged: Set<Int>, current: Map<Int, Decision>) -> Refusal? {
  missing = request.positions.filter(position => not flagged.has(position))
  if missing.min() is some(position) { return :no_finding(position) }
  moved = request.positions.filter(position => state_after(current.get(position)) != request.from)
  :other_state(try moved.min())
}

fn save(edit tx: Tx, decisions: [Decision]) { _ = tx.insert_all(Decision.rows(), decisions) }

type Counter {}
Counter is tables.Shared { name = "decision_counter" }

data Turn is Row { number: Int, time: Moment }

// The counter is locked until the commit, so requests take turns, and commit in their numbers'
// order.
fn take_turn(edit tx: Tx) -> Turn {
  row.required(tx.execute_one<Turn>("""
    update {Counter.rows()} set last_number = last_number + 1
    returning last_number as number, clock_timestamp() as time
    """))
}
