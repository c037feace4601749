// What reviewers have decided of the findings. Decisions are only ever added, and a finding's state
// is that of its latest one. Only this module reaches their tables.
import error
import json { Json }
import sql { Row }
import server/db { Tx }
import server/http { Staff }
import server/row
import server/tables
import server/verbs { Verbs }
import ./ledger

pub type State = open | benign | confirmed
pub State is Row

// Requests are numbered from 1, and the decisions of one share its `number`.
pub data Decision is Row {
  position: Int,
  number: Int,
  from_state: State,
  to_state: State,
  reviewer: Text,
  decided_at: Moment,
  note: Text,
}

Decision is tables.Shared { name = "decision" }

pub fn state_after(latest: Decision?) -> State { latest?.to_state else :open }

// Returns the number of the last request that was saved. Any that's saved later has a higher one.
pub fn last_number(edit tx: Tx) -> Int {
  row.required(tx.one<Int>("select last_number from {Counter.rows()}"))
}

// Returns up to `limit` of the decisions that follow `previous`, by position and then oldest first,
// as of the request numbered `as_of`.
pub fn after(previous: Decision?, as_of: Int, limit: Int) -> List<Decision> {
  db.all<Decision>("""
    select * from {Decision.rows()}
    where (position, number) > ({previous?.position else 0}, {previous?.number else 0})
      and number <= {as_of}
    order by position, number limit {limit}
    """)
}

// Returns the latest decision of each of `positions` that had one, as of the request `as_of`.
pub fn latest(edit tx: Tx, positions: [Int], as_of: Int) -> Map<Int, Decision> {
  found = tx.all<Decision>("""
    select distinct on (position) * from {Decision.rows()}
    where position = any({positions}) and number <= {as_of}
    order by position desc, number desc
    """)

  Map.of(found, decision => (decision.position, decision))
}

// ## Deciding

pub fn add_routes(edit router: http.Router<Text>) {
  // The largest request is about 27 KB, apart from its spaces.
  router.with(
    http.Options { max_body: 64 * 1024 },
    group => group.change("POST /decisions", decide),
  )
}

pub type Position = Int where 0 <= it

type Positions = List<Position>
  where 1 <= it.size <= 1000 and Set.of(it).size == it.size, "must be 1 to 1000 different positions"

type Note = Text
  where 1 <= it.size <= 1000 and not it.has('\0'), "must be 1 to 1000 bytes, with no NUL"

data Request is Json { positions: Positions, from: State, to: State, note: Note }
  where from != to, "from and to must differ"

data Decided is Json { decided: Int }

fn decide(reviewer: Staff<Text>, edit tx: Tx, request: Request) -> Decided {
  // The findings' states are read once it's this request's turn, and none is left out.
  claim before latest(_, positions, as_of) {
    positions == request.positions and last take_turn(_) returned turn and as_of == turn.number
  }

  // A request that's refused saves nothing, and one that's answered has saved once.
  claim save.calls.size <= 1
  claim if succeeds { save returned _ and result.decided == request.positions.size }

  // Each position gets the decision that was asked for, in the caller's name, and only if it has a
  // finding that's in the state which they expected.
  claim before save(_, decisions) {
    last take_turn(_) returned turn
      and last ledger.flagged_among(_, request.positions) returned flagged
      and last latest(_, _, _) returned current
      and decisions.size == request.positions.size
      and every at, decision in decisions {
        decision.position == request.positions[at]
          and decision.number == turn.number
          and decision.from_state == request.from
          and decision.to_state == request.to
          and decision.reviewer == reviewer.id
          and decision.note == request.note
          and flagged.has(decision.position)
          and is_in(current, decision.position, request.from)
      }
  }

  turn = take_turn(edit tx)
  flagged = ledger.flagged_among(edit tx, request.positions)
  current = latest(edit tx, request.positions, turn.number)
  match refusal(request, flagged, current) {
    some(:no_finding(position)) => fail error.not_found("there's no finding at position {position}")
    some(:other_state(position)) =>
      fail error.conflict("the finding at position {position} isn't {request.from}")
    none => save(edit tx, request.positions.map(position => Decision {
      position,
      number: turn.number,
      from_state: request.from,
      to_state: request.to,
      reviewer: reviewer.id,
      decided_at: turn.time,
      note: request.note,
    }))
  }

  Decided { decided: request.positions.size }
}

type Refusal = no_finding(position: Int) | other_state(position: Int)

// `flagged` has the positions that have findings, and `current` their latest decisions.
fn refusal(request: Request, flagged: Set<Int>, current: Map<Int, Decision>) -> Refusal? {
  claim (result is none) == every position in request.positions {
    flagged.has(position) and is_in(current, position, request.from)
  }

  claim if result is some(:no_finding(named)) {
    request.positions.has(named)
      and not flagged.has(named)
      and every position in request.positions { flagged.has(position) or named <= position }
  }

  claim if result is some(:other_state(named)) {
    request.positions.has(named)
      and not is_in(current, named, request.from)
      and every position in request.positions {
        flagged.has(position) and (is_in(current, position, request.from) or named <= position)
      }
  }

  missing = request.positions.filter(position => not flagged.has(position))
  if missing.min() is some(position) { return :no_finding(position) }
  moved = request.positions.filter(position => state_after(current.get(position)) != request.from)
  :other_state(try moved.min())
}

spec fn is_in(current: Map<Int, Decision>, position: Int, state: State) -> Bool {
  if current.get(position) is some(decision) { decision.to_state == state } else { state == :open }
}

fn save(edit tx: Tx, decisions: [Decision]) { _ = tx.insert_all(Decision.rows(), decisions) }

type Counter {}
Counter is tables.Shared { name = "decision_counter" }

data Turn is Row { number: Int, time: Moment }

// The counter is locked until the commit, so requests take turns, and commit in their numbers'
// order.
fn take_turn(edit tx: Tx) -> Turn {
  row.required(tx.execute_one<Turn>("""
    update {Counter.rows()} set last_number = last_number + 1
    returning last_number as number, clock_timestamp() as time
    """))
}
