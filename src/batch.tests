fn page(entries: [Str]) -> Text { `{"entries":[` + entries.join(",") + "]}" }

// Reads an entry at position 0 that has these other members.
fn content_of(members: Str) -> Content {
  copy parse(0, page([`{"position":0,` + members + "}"])).entries[0].content
}

test "a page has publications and yanks" {
  batch = parse(7, page([
    `{"position":7,"kind":"publish","package":"left-pad","version":"1.2","digest":"d","by":"ann"}`,
    `{"position":8,"kind":"yank","package":"left-pad","version":"1.2"}`,
  ]))

  released = version.parse("1.2") else panic("it's a version")
  expect batch.entries == [
    Entry { position: 7, content: :publish("left-pad", released, "d") },
    Entry { position: 8, content: :yank("left-pad", released) },
  ]
  expect batch.start == 7
}

expect parse(7, page([])) is Batch { start: 7, entries: [] }

test "a page that skips, repeats or reorders a position is refused" {
  (seven, eight, nine) = (`{"position":7}`, `{"position":8}`, `{"position":9}`)
  expect parse(7, page([eight])) fails :out_of_place(7, 8)
  expect parse(8, page([seven, eight])) fails :out_of_place(8, 7)
  expect parse(7, page([seven, nine, eight])) fails :out_of_place(8, 9)
  expect parse(7, page([seven, seven])) fails :out_of_place(8, 7)
}

test "a page that's cut off anywhere is refused" {
  whole = page([`{"position":0,"kind":"yank","package":"a","version":"1"}`, `{"position":1}`])
  for size in 0..whole.size { expect parse(0, whole.bytes[..size]) fails :malformed(_) }
}

test "the first entry of a page that's cut off is read exactly when the next has begun" {
  first = `{"position":0,"kind":"publish","package":"é","version":"1","digest":"xy"}`
  whole = page([first, `{"position":1,"kind":"yank","package":"é\u00e9","version":"1"}`])
  begun = page([first, "\{"]).size - 2
  for size in 0..=whole.size {
    expect parse_first(0, whole.bytes[..size]).map(batch => batch.entries)
      == if size >= begun { some(parse(0, page([first])).entries) } else { none }
  }
}

test "a reply that isn't a page is never taken for an empty one" {
  for body in [`{}`, `{"entries":null}`, `{"error":"busy"}`, "<html>", page([`{}`]), page(["3"])] {
    expect parse(0, body) fails :malformed(_)
  }
}

test "a bad entry is kept as unreadable, in words that Postgres can store" {
  bad: List<Text> = [
    `"kind":"transfer","package":"a","version":"1"`,
    `"kind":"\u0000","package":"a","version":"1"`,
    `"kind":"publish","package":"a","version":"1"`,
    `"kind":"publish","package":"a","version":"1","digest":""`,
    `"kind":"publish","package":"a","version":"1","digest":"x","digest":"y"`,
    `"kind":"publish","package":"a","version":"nightly","digest":"d"`,
    `"kind":"yank","package":"a","version":1.10`,
    `"kind":"yank","package":"a\u0000","version":"1"`,
    `"kind":"yank","package":"\ud800","version":"1"`,
    `"kind":"yank","version":"1","package":` + json.quote("é".repeat(5000)),
    `"kind":"yank","version":"1","package":` + "[".repeat(5000) + "]".repeat(5000),
    `"\ud800":1`,
  ]

  for members in bad {
    expect content_of(members) is :unreadable(detail)
      and detail.contains(members.first_bytes(30))
      and detail.size < 2000
      and not detail.has('\0')
  }
}

expect content_of(`"kind":"yank","package":"a","version":"x"`) == :unreadable(
  `"version": isn't a version, in {"position":0,"kind":"yank","package":"a","version":"x"}`
)

// Returns a page whose second entry has these bytes, unescaped, between `before` and `after`.
fn page_with_bytes(before: Str, bytes: [u8], after: Str) -> List<u8> {
  concat([
    `{"entries":[{"position":0,"kind":"yank","package":"é","version":"1"},{"position":1,`,
    before,
    bytes,
    after,
    `},{"position":2,"kind":"yank","package":"é","version":"1"}]}`,
  ])
}

test "bytes that aren't valid text, or a NUL, spoil only their own entry" {
  // These are bytes that UTF-8 never has, a character cut short, a surrogate, an overlong /, a NUL.
  bad: List<List<u8>> = [[0xff, 0xfe], ['a', 0xf0, 0x9f], [0xed, 0xa0, 0x80], [0xc0, 0xaf], [0]]
  for bytes in bad {
    for field in [
      `"kind":"yank","version":"1","package":"`,
      `"kind":"publish","package":"a","version":"1","digest":"`,
      `"kind":"yank","package":"a","version":"1-`,
      `"package":"a","version":"1","kind":"yank`,
    ] {
      contents = parse(0, page_with_bytes(field, bytes, `"`)).entries.map(entry => entry.content)
      expect contents is [:yank("é", _), :unreadable(detail), :yank("é", _)]
        and detail.contains(field)
        and not detail.has('\0')
    }
  }
}

test "a tab that isn't escaped spoils only its own entry" {
  body = page_with_bytes(`"kind":"yank","version":"1","package":"a`, "\t", `"`)
  contents = parse(0, body).entries.map(entry => entry.content)
  expect contents is [:yank("é", _), :unreadable(_), :yank("é", _)]
}

test "no bytes in a name hold up the page, if its quotes and backslashes are escaped" (
  name: List<u8>,
) {
  escaped = name.replace(`\`, `\\`).replace(`"`, `\"`)

  // Outside a string, a tab or a line ending is only space.
  body = page_with_bytes("\r\n\t" + `"kind":"yank","version":"1","package":"`, escaped, "\"\n")
  contents = parse(0, body).entries.map(entry => entry.content)
  expect contents is [:yank("é", _), _, :yank("é", _)]
  if name.utf8() is some(text)
      and 1 <= text.size <= 1000
      and text.chars.all(c => Int(c) is not (0..=31 | 0xfffd)) {
    expect contents[1] is :yank(package, _) and package == text
  } else {
    expect contents[1] is :unreadable(detail) and not detail.has('\0')
  }
}

test "bad bytes in a member that the audit doesn't read are ignored" {
  body = page_with_bytes(`"kind":"yank","package":"a","version":"1","by":"`, [0xff, 0], `"`)
  expect parse(0, body).entries[1].content is :yank("a", _)
}

test "bad bytes outside a string damage the page" {
  body = page_with_bytes(`"kind":"yank","package":"a","version":"1"`, [each(0xff, 0)], "")
  expect parse(0, body) fails :malformed(_)
}

fn publication_of(package: Str, digest: Str) -> Content {
  content_of(
    `"kind":"publish","version":"1","package":`
      + json.quote(package)
      + `,"digest":`
      + json.quote(digest)
  )
}

test "a name or a digest may have 1000 bytes, but not 1001" {
  longest = each("a".repeat(1000), "é".repeat(500))
  expect publication_of(longest, longest) is :publish(package, _, digest)
    and package == longest
    and digest == longest

  for bad in ["{longest}a", ""] {
    expect publication_of(bad, "d") is :unreadable(detail) and detail.starts_with(`"package": must`)
    expect publication_of("a", bad) is :unreadable(detail) and detail.starts_with(`"digest": must`)
    expect content_of(`"kind":"yank","version":"1","package":` + json.quote(bad)) is :unreadable(_)
  }
}

test "any name is read exactly as it's written, or else is unreadable" (name: Text) {
  if 1 <= name.size <= 1000 and name.chars.all(c => Int(c) is not (0 | 0xfffd)) {
    expect publication_of(name, name) is :publish(package, _, digest)
      and package == name
      and digest == name
  } else {
    expect publication_of(name, "d") is :unreadable(detail) and not detail.has('\0')
    expect publication_of("a", name) is :unreadable(detail) and not detail.has('\0')
  }
}
