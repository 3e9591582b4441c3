// Builds the output that the end-to-end tests expect. The JSON is spelled out here, and not encoded
// by the program's own types, so that a change to the format fails the tests. Keys and rows are
// passed as JSON.
import server/scenarios { CommandResult }

pub fn text_of(lines: [Str]) -> Text { lines.map(line => "{line}\n").join("") }

// A run that succeeds, and prints just these lines.
pub fn printed(lines: [Str]) -> CommandResult { CommandResult { stdout: text_of(lines) } }

// A run that stops at a mistake, having printed the lines `after`.
pub fn refused(message: Str, after: [Str] = []) -> CommandResult {
  CommandResult { exit_code: 1, stdout: text_of(after), stderr: "liveq: {message}\n" }
}

pub fn committed(version: Int, writer: Str = "w") -> Text {
  `{"committed":{"writer":"` + writer + `","version":` + "{version}}}"
}

pub fn query_result(version: Int, rows: [Str]) -> Text {
  `{"result":{"version":` + "{version}" + `,"rows":[` + rows.join(",") + "]}}"
}

pub fn compacted(oldest: Int, version: Int) -> Text {
  `{"compacted":{"oldest":` + "{oldest}" + `,"version":` + "{version}}}"
}

pub fn renumbered(from: Int, to: Int) -> Text {
  `{"renumbered":{"from":` + "{from}" + `,"to":` + "{to}}}"
}

pub fn first_bundle(client: Str, to: Int, updates: [Str]) -> Text {
  `{"bundle":{"client":"` + client + `","to":` + "{to}" + `,"updates":[` + updates.join(",") + "]}}"
}

pub fn bundle(client: Str, from: Int, to: Int, updates: [Str]) -> Text {
  first_bundle(client, to, updates).replace(`"to":`, `"from":` + "{from}" + `,"to":`)
}

// Each removal is a position and a key, and each addition a position and a row.
pub fn update(query: Str, removed: [(Int, Text)], added: [(Int, Text)]) -> Text {
  removals = removed.map(((at, key)) => `{"at":` + "{at}" + `,"key":` + key + "}").join(",")
  additions = added.map(((at, row)) => `{"at":` + "{at}" + `,"row":` + row + "}").join(",")
  `{"query":"` + query + `","reset":false,"removed":[` + removals + `],"added":[` + additions + "]}"
}

pub fn reset(query: Str, rows: [Str]) -> Text {
  added = List.filled_by(rows.size, at => (Int(at), copy rows[at]))
  update(query, [], added).replace(`"reset":false`, `"reset":true`)
}

// A line of `explain`. `via` is empty for a query's own interval, and `by` is the index's field, or
// empty for the table itself.
pub fn examined(
  query: Str,
  via: Str,
  table: Str,
  ends: Str,
  by: Str = "",
  due: Bool = false,
) -> Text {
  `{"examined":{"query":"QUERY",VIA"index":{"table":"TABLE","fields":[BY]},ENDS,"due":DUE}}`
    .replace("QUERY", query)
    .replace("VIA", if via.is_empty() { "" } else { `"via":[` + via + "]," })
    .replace("TABLE", table)
    .replace("BY", if by.is_empty() { "" } else { "\"{by}\"" })
    .replace("ENDS", ends)
    .replace("DUE", "{due}")
}

// The ends of the interval that has just this key, or the whole index if it's empty.
pub fn around(key: Str) -> Text {
  `"low":{"before":[KEY]},"high":{"after":[KEY]}`.replace("KEY", key)
}
