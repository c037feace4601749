// Reads a page of the log. A page that's damaged, or that skips or repeats a position, is refused
// whole, and asked for again. A bad entry in a good page is kept as unreadable, since the log will
// never mend it, and refusing it would stop the audit for good.
import json { Json }
import ./version { Version }

pub type Content =
  | publish(package: Text, version: Version, digest: Text)
  | yank(package: Text, version: Version)
  | unreadable(detail: Text)

pub data Entry { position: Int, content: Content }

pub type Batch { pub readonly start: Int, pub readonly entries: List<Entry> }
  claim every at, entry in @entries { entry.position == @start + at }

// Returns the rest of the batch, or none unless it begins with the same entry as `last`.
pub fn Batch.after(self, last: Entry) -> Batch? {
  claim (result is not none)
    == (@start == last.position
      and @entries.size > 0
      and is_same(@entries[0].content, last.content))

  claim if result is some(rest) { rest.start == @start + 1 and rest.entries == @entries[1..] }

  first = try @entries.first()
  if first.position != last.position or not is_same(first.content, last.content) { return none }
  Batch { start: @start + 1, entries: copy @entries[1..] }
}

// Versions are only equal if they're written alike.
fn is_same(one: Content, other: Content) -> Bool {
  one == other or (one is :unreadable(_) and other is :unreadable(_))
}

pub type BadPage = malformed(json.Error) | out_of_place(expected: Int, found: Int)

data Page is Json { entries: List<json.RawJson> }
data Placed is Json { position: Int }

// Reads the reply to a request for the entries from `start` on.
pub fn parse(start: Int, body: [u8]) -> Batch fails BadPage {
  claim if succeeds { result.start == start }

  page = json.decode<Page>(mark_bad_bytes(body)) catch e { fail BadPage.malformed(e) }
  read_entries(start, page.entries)
}

// Reads just the first entry of a page that was cut off, or returns none if that may not be whole.
pub fn parse_first(start: Int, body: [u8]) -> Batch? fails BadPage {
  page = try json.try_decode<Page>(try json.complete_partial(mark_bad_bytes(body)))
  if page.entries.size < 2 { return none }
  read_entries(start, page.entries[..1])
}

fn read_entries(start: Int, raws: [json.RawJson]) -> Batch fails BadPage {
  var entries = List<Entry>()
  for raw in raws {
    position = (raw.decode<Placed>() catch e { fail BadPage.malformed(e) }).position
    expected = start + entries.size
    if position != expected { fail BadPage.out_of_place(expected, found: position) }
    entries.push(Entry { position, content: read_content(raw) })
  }

  Batch { start, entries }
}

// The JSON reader would refuse a whole page for one control byte in a string, or one byte that
// isn't UTF-8. As U+FFFD, such a byte spoils only the string that it's in.
fn mark_bad_bytes(body: [u8]) -> Text {
  var marked = List<u8>(), is_in_string = false, is_escaped = false
  for byte in body {
    if is_in_string and byte < ' ' { marked.extend("\u{fffd}") } else { marked.push(byte) }
    if byte == '"' and not is_escaped { is_in_string = not is_in_string }
    is_escaped = byte == '\\' and not is_escaped
  }

  marked.utf8_lossy()
}

// Postgres can't store a NUL, or index a text of any size. U+FFFD is what any bad byte or broken
// escape is read as, so two names that have it could differ in the log and still be equal here.
pub type Name = Text
  where 1 <= it.size <= 1000 and not it.has('\0') and not it.contains("\u{fffd}"),
    "must be 1 to 1000 bytes of valid text, with no NUL"

type Kind = publish | yank
data Subject is Json { kind: Kind, package: Name, version: Text }
data Contents is Json { digest: Name }

fn read_content(raw: json.RawJson) -> Content {
  subject = raw.decode<Subject>() catch e { return unreadable(raw, "{e}") }
  parsed = version.parse(subject.version) else return unreadable(raw, `"version": isn't a version`)
  match subject.kind {
    :yank => :yank(subject.package, parsed)
    :publish => {
      contents = raw.decode<Contents>() catch e { return unreadable(raw, "{e}") }
      :publish(subject.package, parsed, contents.digest)
    }
  }
}

const max_quoted_bytes = 1000

fn unreadable(raw: json.RawJson, reason: Str) -> Content {
  :unreadable("{reason}, in {raw.text().first_bytes(max_quoted_bytes)}")
}
