// The two spreadsheets, and the filters on the findings.
import json
import tasks
import server/scenarios { Peers, anonymous, set_peer, wait }
import ../main { with_reviewers, with_server, with_story_findings }
import ./helpers/clients {
  ann, ann_token, auditor, bob, cells, decide, downloaded_decisions, downloaded_rows,
  filtered_positions, filtered_rows, reaches_log_end, reviewers,
}
import ./helpers/fake_log { FakeLog, not_text, story, story_findings }
import ./helpers/tables { saved_decisions, saved_findings }

with scenarios, Peers = FakeLog {}

// ## Findings

test "with no findings, the sheet has only its header" {
  with_server(() => { expect downloaded_rows().is_empty() })
}

test "a row names the package, both positions, both versions and both digests" {
  Peers.entries = ["pad 1.10 sha256:a1", "pad 1.9 sha256:b2", "pad 1.10.0 sha256:c3", "?"]
  with_server(() => {
    expect reaches_log_end(10s)
    expect downloaded_rows().map(row => row.join("|")) == [
      "regression|pad|1|'1.9|sha256:b2|0|'1.10|sha256:a1|||open|||",
      "changed_digest|pad|2|'1.10.0|sha256:c3|0|'1.10|sha256:a1|||open|||",
      `unreadable||3||||||"kind": is needed, in {"position":3}||open|||`,
    ]
  })
}

test "a backport is a regression whose row names the version that it follows" {
  Peers.entries = ["pad 1.10 a", "pad 2 b", "pad 1.10.1 c"]
  with_server(() => {
    expect reaches_log_end(10s)
    expect downloaded_rows().map(row => row.join("|"))
      == ["regression|pad|2|'1.10.1|c|1|2|b||'1.10|open|||"]
  })
}

test "what a maintainer wrote can't run as a formula, or break out of its cell" {
  Peers.entries = ["=cmd() 1 é,\"\nx", "=cmd() 1 @sum(1)"]
  with_server(() => {
    expect reaches_log_end(10s)
    expect downloaded_rows().map(row => row.join("|"))
      == ["changed_digest|'=cmd()|1|1|'@sum(1)|0|1|é,\"\nx|||open|||"]
  })
}

test "a name or a digest that looks like a number stays as it was written" {
  Peers.entries = ["007 1 00123", "007 1 1e5"]
  with_server(() => {
    expect reaches_log_end(10s)
    expect downloaded_rows().map(row => row.join("|"))
      == ["changed_digest|'007|1|1|'1e5|0|1|'00123|||open|||"]
  })
}

test "a name that looks like a date isn't guarded" {
  Peers.entries = ["mar12 1.0.0 A", "mar12 1.0.0 B"]
  with_server(() => {
    expect reaches_log_end(10s)
    expect cells(downloaded_rows(), [1, 3]) == ["mar12 '1.0.0"]
  })
}

test "a name that isn't valid text is reported, and the audit gets past it" {
  Peers.entries = ["a 1 x", "{not_text} 1 x", "a 1 y"]
  with_server(() => {
    expect reaches_log_end(10s)
    expect saved_findings() == ["1 unreadable", "2 changed_digest 0"]
    expect downloaded_rows()[0][8].contains("\"package\":\"\u{fffd}\u{fffd}\"")
  })
}

// ## Decisions

test "one sheet has each finding's latest decision, and the other has them all" {
  with_story_findings(() => {
    expect downloaded_decisions().is_empty()
    began = Clock.now()
    expect decide(ann(), [5, 2], "open", "benign", "first").status() == 200
    wait(1500ms)
    expect decide(bob(), [2], "benign", "open", "second").status() == 200

    listed = downloaded_decisions()
    (first, second) = (listed[0][4], listed[1][4])
    expect listed.map(row => row.join("|")) == [
      "2|open|benign|ann|{first}|first",
      "2|benign|open|bob|{second}|second",
      "5|open|benign|ann|{first}|first",
    ]
    expect downloaded_rows().map(row => row[10..].join("|"))
      == ["open|||", "open|bob|{second}|second", "benign|ann|{first}|first"]

    // JSON is how /status writes a time.
    times = [first, second].map(text => json.decode<Moment>(json.quote(text)))
    expect json.encode(times) == json.encode([first, second])
    expect began <= times[0] and times[0] + 1500ms <= times[1] <= Clock.now()
  })
}

test "both sheets guard a reviewer's name and note, and otherwise keep them as written" {
  Peers.entries = ["?"]
  notes: List<(Text, Text)> = [
    ("=cmd()", "'=cmd()"),
    ("007", "'007"),
    ("a,\"b\"\n@c", "a,\"b\"\n'@c"),
    (" \u{fffd} ", " \u{fffd} "),
    ("é".repeat(500), "é".repeat(500)),
  ]

  (note, cell) = notes[each(0..notes.size)]
  with_server(["REVIEWERS=@zoë:{ann_token}"], () => {
    expect reaches_log_end(10s)
    expect decide(ann(), [0], "open", "benign", note).status() == 200
    expect downloaded_rows() is [row] and row[11] == "'@zoë" and row[13] == cell
    expect downloaded_decisions() is [listed] and listed[3] == "'@zoë" and listed[5] == cell
  })
}

// ## Long downloads, and those that fail

test "a sheet that takes several queries has each finding once, in order" {
  Peers.entries = List.filled(1001, "?")
  with_server(() => {
    expect reaches_log_end(10s)
    expect downloaded_rows().map(row => row[2]) == List.filled_by(1001, position => "{position}")
  })
}

test "a download that takes several queries shows the moment at which it began" {
  set_time_limit(120s)
  Peers.entries = List.filled(1001, "?")
  path = each("/findings.csv", "/decisions.csv")
  with_reviewers(() => {
    expect reaches_log_end(10s)

    // The first query of the decisions ends between two of position 499.
    expect decide(ann(), List.filled_by(1000, at => at), "open", "benign").int_at("decided") == 1000
    expect decide(bob(), [499], "benign", "confirmed").status() == 200
    expect downloaded_decisions().map(row => "{row[0]} {row[1]} {row[2]} {row[3]}")
      == saved_decisions()
    before = auditor().get(path).body

    // The request is saved while the download waits for its second answer from the database.
    set_peer("sql", :slow(1s))
    tasks.all(
      () => { expect auditor().get(path).body == before },
      () => {
        wait(1500ms)
        set_peer("sql", :ok)
        expect decide(bob(), [0, 600, 999], "benign", "open").status() == 200
      },
    )

    expect auditor().get(path).body != before
  })
}

test "whatever fails, a download that seems whole has every finding" {
  set_time_limit(5m)
  Peers.entries = story
  with_server(() => {
    expect reaches_log_end(10s)
    reply = simulate(() => auditor().get("/findings.csv"))
    if reply.end is :status(200) { expect reply.body.lines().size == 1 + story_findings.size }
  })
}

test "whatever fails, a download that seems whole has every decision" {
  set_time_limit(5m)
  Peers.entries = story
  path = each("/findings.csv?state=benign", "/decisions.csv")
  with_server([reviewers], () => {
    expect reaches_log_end(10s)
    expect decide(ann(), [2, 5], "open", "benign").status() == 200
    whole = auditor().get(path).body
    reply = simulate(() => auditor().get(path))
    if reply.end is :status(200) { expect reply.body == whole }
  })
}

// ## Filters

// This goes only by what the full sheet shows.
fn shows(row: [Text], parameter: Str) -> Bool {
  match parameter.split('=').list() {
    ["state", state] => row[10] == state
    ["kind", kind] => row[0] == kind
    ["package", package] => row[1] == package
    ["backport", answer] => row[9].is_empty() == (answer == "no")
    ["start", first] => (row[2].to_int() else panic("it's a position"))
      >= (first.to_int() else panic("it's a position"))
    else => parameter.is_empty()
  }
}

test "with any filters, the sheet has exactly the full sheet's rows that match, in order" {
  set_time_limit(120s)
  for package in ["a", "ab"] {
    for entry in ["1.0 x", "2 x", "1.1 x", "0.1 x", "2 y", "1.2 x"] {
      Peers.entries.push("{package} {entry}")
    }

    Peers.entries.push("?")
  }

  choices: List<List<Text>> = [
    ["", "state=open", "state=benign", "state=confirmed"],
    ["", "kind=regression", "kind=changed_digest", "kind=unreadable"],
    ["", "package=a", "package=ab"],
    ["", "backport=yes", "backport=no"],
    ["", "start=5"],
  ]

  var queries: List<List<Text>> = [[]]
  for parameters in choices {
    queries = queries.flat_map(query => parameters.map(parameter => query + [parameter]))
  }

  with_reviewers(() => {
    expect reaches_log_end(10s)
    expect decide(ann(), [2, 3, 6, 9, 11], "open", "benign").status() == 200
    expect decide(ann(), [4, 12, 13], "open", "confirmed").status() == 200
    expect decide(bob(), [3, 9], "benign", "open").status() == 200
    all = downloaded_rows()
    expect all.size == 10
    for query in queries {
      expect filtered_rows(query.filter(parameter => not parameter.is_empty()).join("&"))
        == all.filter(row => query.all(parameter => shows(row, parameter)))
    }
  })
}

test "a filter finds rows beyond any number of queries that match nothing" {
  Peers.entries = List.filled(1001, "?")
  Peers.entries.append(["a 1 x", "a 1 y"])
  with_server(() => {
    expect reaches_log_end(10s)
    expect filtered_positions("package=a") == "1002"
    expect filtered_positions("start=1000") == "1000 1002"
    expect filtered_positions("start={Int.max_value()}") == ""
  })
}

test "a package is found by just its own name, and not by its guarded cell" {
  names: List<Text> = [
    "=a",
    "'=a",
    "a+b",
    "a%",
    "a_",
    "a&b=c",
    "a?b;c",
    "é",
    "e\u{301}",
    "é".repeat(500),
  ]
  for name in names { Peers.entries.append(["{name} 1 x", "{name} 1 y"]) }
  with_server(() => {
    expect reaches_log_end(10s)
    for at, name in names {
      expect filtered_positions("package={name.percent_encode()}") == "{at * 2 + 1}"
    }
  })
}

test "an unknown or repeated parameter, or an empty or bad value, is refused" {
  with_server(() => {
    var bad: List<Text> = [
      "color",
      "=open",
      "State=open",
      "state=open&color=",
      "state[]=open",
      "state=Open",
      "state=open,benign",
      "kind=backport",
      "backport=true",
      "start=1.5",
      "start=x",
      "start=9223372036854775808",
      "package=%00",
      "package=%ff",
      "package={"a".repeat(1001)}",
      "start=1&%73tart=1",
    ]

    for good in ["state=open", "kind=regression", "package=a", "backport=no", "start=0"] {
      expect filtered_rows(good).is_empty()
      name = good.cut('=').0
      bad.append(["{name}", "{name}=", "{good}&{good}", "{name}=&{good}", "{good}&{name}="])
    }

    for query in bad {
      expect auditor().get("/findings.csv?{query}").status() == 400
      expect anonymous().get("/findings.csv?{query}").status() == 401
    }

    expect auditor().get("/decisions.csv?start=1").status() == 400
  })
}
