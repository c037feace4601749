// Builds the log's JSON for tests. An entry is written short, as "pad 1.0 abc" for a publication
// with the digest abc, or "pad 1.0" for a yank. One that starts with a quote is the JSON of all its
// members but the position. Anything else is unreadable.
import json

fn entry_json(position: Int, entry: Str) -> Text {
  if entry.starts_with(`"`) { return "\{{entry},\"position\":{position}}" }
  object = json.object().int("position", position)
  match entry.split(' ').list() {
    [package, version] =>
      object.text("kind", "yank").text("package", package).text("version", version).finish()
    [package, version, digest] => object
      .text("kind", "publish")
      .text("package", package)
      .text("version", version)
      .text("digest", digest)
      .finish()
    else => object.finish()
  }
}

// Returns the page that has up to `limit` of the log's entries from `start` on.
pub fn page(log: [Text], start: Int, limit: Int) -> Text {
  var entries = List<Text>()
  for position in start..min(start + limit, log.size) {
    entries.push(entry_json(position, log[position]))
  }

  `{"entries":[` + entries.join(",") + "]}"
}
