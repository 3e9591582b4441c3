// Reads the script language, which has one command on each line. README.md describes it.
import json
import scan { Scanner }
import ./keys { Index }
import ./queries { NamedQuery, Query, Term }
import ./revisions { Version }
import ./rows { Fields, Value }
import ./scans { Direction, Limit }
import ./selections { Bound }
import ./store { Write }

pub type Command =
  | add_index(Index)
  | stage(writer: Text, Write)
  | commit(writer: Text)
  | abort(writer: Text)
  | query(Query, at: Version?)
  | subscribe(client: Text, List<NamedQuery>)
  | unsubscribe(client: Text, query: Text)
  | resize(client: Text, query: Text, count: Limit)
  | pause(client: Text)
  | resume(client: Text)
  | disconnect(client: Text)
  | reconnect(client: Text, Version, List<NamedQuery>)
  | explain(client: Text)
  | compact(oldest: Version?)
  | renumber(Version)

const word_characters =
  ascii_set_where(c => c is 'a'..='z' | 'A'..='Z' | '0'..='9' | '_' | '-' | '.')

// How many parentheses a query may be inside.
const deepest = 3

const comments = scan.Comments { line: "#" }

// Says whether the line has nothing but white space and perhaps a comment.
pub fn is_blank(line: Str) -> Bool {
  var input = scan.new(line, comments)
  is_done(edit input)
}

// Returns none for a blank line or a comment.
pub fn parse(line: Str) -> Command? {
  check_comment(line)
  var input = scan.new(line, comments)
  if is_done(edit input) { return none }

  command = read_command(edit input)
  if not is_done(edit input) { fail input.error("expected the end of the line") }
  command
}

// The scanner would take the `#` of `lang=C#` for a comment, and skip the rest of the line.
fn check_comment(line: Str) {
  if not line.has('#') { return }

  var input = scan.new(line), is_after_space = true
  while input.next() is some(character) {
    if character == '#' and is_after_space { return }
    if character == '#' {
      fail input.error_at(input.offset() - 1, "a # has to be in quotes, or follow white space")
    }

    if character == '"' { _ = close_quote(edit input) }
    is_after_space = character.is_space()
  }
}

fn read_command(edit input: Scanner) -> Command {
  start = input.offset()
  match input.eat_word(word_characters) {
    "index" => :add_index(read_index(edit input))
    "put" => :stage(read_name(edit input, "writer"), read_put(edit input))
    "delete" => :stage(read_name(edit input, "writer"), read_delete(edit input))
    "commit" => :commit(read_name(edit input, "writer"))
    "abort" => :abort(read_name(edit input, "writer"))
    "query" => {
      at = if eat_keyword(edit input, "at") { read_version(edit input) } else { none }
      :query(read_query(edit input, depth: 0), at)
    }
    "subscribe" => :subscribe(read_name(edit input, "client"), read_named_queries(edit input))
    "unsubscribe" => :unsubscribe(read_name(edit input, "client"), read_name(edit input, "query"))
    "resize" => {
      (client, query) = (read_name(edit input, "client"), read_name(edit input, "query"))
      :resize(client, query, read_limit(edit input))
    }
    "pause" => :pause(read_name(edit input, "client"))
    "resume" => :resume(read_name(edit input, "client"))
    "disconnect" => :disconnect(read_name(edit input, "client"))
    "reconnect" => {
      client = read_name(edit input, "client")
      if not eat_keyword(edit input, "at") { fail input.error("expected `at` and a version") }
      :reconnect(client, read_version(edit input), read_named_queries(edit input))
    }
    "explain" => :explain(read_name(edit input, "client"))
    "compact" => :compact(if is_done(edit input) { none } else { read_version(edit input) })
    "renumber" => :renumber(read_version(edit input))
    else => fail input.error_at(start, "expected a command")
  }
}

fn read_index(edit input: Scanner) -> Index {
  var index = Index { table: read_name(edit input, "table") }
  loop {
    index.fields.push(read_name(edit input, "field"))
    if is_done(edit input) { return index }
  }
}

fn read_put(edit input: Scanner) -> Write {
  table = read_name(edit input, "table")
  key = read_value(edit input)
  var fields = Map<Text, Value>()
  while not is_done(edit input) {
    start = input.offset()
    (field, value) = (read_assigned_field(edit input), read_value(edit input))
    if fields.has(field) { fail input.error_at(start, "this field is given twice") }
    fields[field] = value
  }

  Write { table, key, fields: Fields.of(fields) }
}

fn read_delete(edit input: Scanner) -> Write {
  table = read_name(edit input, "table")
  Write { table, key: read_value(edit input), fields: none }
}

fn read_named_queries(edit input: Scanner) -> List<NamedQuery> {
  var named = List<NamedQuery>(), names = Set<Text>()
  loop {
    name = read_new_name(edit input, "query", edit names)
    input.expect_token(":")
    named.push(NamedQuery { name, query: read_query(edit input, depth: 0) })
    if not input.eat_token(";") { return named }
  }
}

// `depth` is the number of parentheses around the query.
fn read_query(edit input: Scanner, depth: Int) -> Query {
  var query = read_selection(edit input, depth), names = Set<Text>()
  while eat_keyword(edit input, "with") {
    name = read_new_name(edit input, "list", edit names)
    start = next_offset(edit input)
    input.expect_token("(")
    if depth >= deepest {
      fail input.error_at(start, "a query can be at most {deepest} parentheses deep")
    }

    query.inner.push(NamedQuery { name, query: read_query(edit input, depth + 1) })
    input.expect_token(")")
  }

  query.inner.sort_by(named => named.name[..])
  query
}

// Reads a query as far as its first `with`.
fn read_selection(edit input: Scanner, depth: Int) -> Query {
  if eat_keyword(edit input, "get") {
    Query.lookup(read_name(edit input, "table"), read_term(edit input, depth))
  } else if eat_keyword(edit input, "range") {
    read_range(edit input, depth, :ascending, none)
  } else if eat_keyword(edit input, "top") {
    limit = read_limit(edit input)
    read_range(edit input, depth, :descending, limit)
  } else if eat_keyword(edit input, "bottom") {
    limit = read_limit(edit input)
    read_range(edit input, depth, :ascending, limit)
  } else {
    fail input.error("expected get, range, top or bottom")
  }
}

fn read_range(edit input: Scanner, depth: Int, direction: Direction, limit: Limit?) -> Query {
  var index = Index { table: read_name(edit input, "table") }, equal = List<Term>()
  while eat_keyword(edit input, if equal.is_empty() { "where" } else { "and" }) {
    index.fields.push(read_assigned_field(edit input))
    equal.push(read_term(edit input, depth))
  }

  if eat_keyword(edit input, "by") { index.fields.push(read_name(edit input, "field")) }
  low = read_bound(edit input, depth, including: "from", excluding: "above")
  high = read_bound(edit input, depth, including: "to", excluding: "below")
  Query { index, equal, low, high, direction, limit }
}

fn read_bound(edit input: Scanner, depth: Int, including: Str, excluding: Str) -> Bound<Term> {
  if eat_keyword(edit input, including) { return :including(read_term(edit input, depth)) }
  if eat_keyword(edit input, excluding) { return :excluding(read_term(edit input, depth)) }
  :open
}

fn read_assigned_field(edit input: Scanner) -> Text {
  field = read_name(edit input, "field")
  input.expect_token("=")
  field
}

fn read_term(edit input: Scanner, depth: Int) -> Term {
  start = next_offset(edit input)
  if not input.eat("$") { return :value(read_value(edit input)) }
  if depth == 0 {
    fail input.error_at(start, "a $ has to be in quotes, or in an inner query")
  }

  field = input.eat_while(word_characters)
  if field.is_empty() { :key } else { :field(field) }
}

fn read_value(edit input: Scanner) -> Value {
  first = input.skip_to_token()
  if first == '"' { return :text(read_quoted(edit input)) }

  start = input.offset()
  word = input.eat_word(word_characters)
  if word.is_empty() { fail input.error("expected a value") }

  // Otherwise 1.5 would quietly be a text, and sort after every number.
  if word[0] is not '0'..='9' | '-' | '.' { return :text(word) }
  number = word.to_int()
    else fail input.error_at(start, "expected a 64-bit whole number, or a text in quotes")

  // Otherwise 01234 and 1234 would be the same key.
  if "{number}" != word {
    fail input.error_at(start, "write this as {number}, or put it in quotes to make it a text")
  }

  :number(number)
}

fn read_quoted(edit input: Scanner) -> Text {
  start = input.offset()
  input.expect_token("\"")
  if not close_quote(edit input) { fail input.error_at(start, "this quote is never closed") }

  quoted = input.text_since(start)

  // Each would be decoded as U+FFFD, so different keys would name the same row.
  if json.has_lone_surrogate(quoted) {
    fail input.error_at(start, "this text has half of a surrogate pair")
  }

  json.try_decode<Text>(quoted)
    else fail input.error_at(start, "expected a text with JSON's escapes")
}

// Skips the rest of a quoted text. Returns false if the line ends first.
fn close_quote(edit input: Scanner) -> Bool {
  loop {
    character = input.next() else return false
    if character == '"' { return true }
    if character == '\\' { _ = input.next() }
  }
}

fn read_version(edit input: Scanner) -> Version { read_number(edit input, 0, "a version") }
fn read_limit(edit input: Scanner) -> Limit { read_number(edit input, 1, "a count of 1 or more") }

fn read_number(edit input: Scanner, least: Int, expected: Str) -> Int {
  claim if succeeds { result >= least }

  start = next_offset(edit input)
  if input.eat_word(word_characters).to_int() is some(number) and number >= least { return number }
  fail input.error_at(start, "expected {expected}")
}

fn read_name(edit input: Scanner, kind: Str) -> Text {
  name = input.eat_word(word_characters)
  if name.is_empty() { fail input.error("expected the name of a {kind}") }
  name
}

fn read_new_name(edit input: Scanner, kind: Str, edit taken: Set<Text>) -> Text {
  start = next_offset(edit input)
  name = read_name(edit input, kind)
  if not taken.add(name) { fail input.error_at(start, "this name is given twice") }
  name
}

fn eat_keyword(edit input: Scanner, keyword: Str) -> Bool {
  input.eat_keyword(keyword, word_characters)
}

// Returns where the next token starts.
fn next_offset(edit input: Scanner) -> Size {
  _ = input.skip_to_token()
  input.offset()
}

fn is_done(edit input: Scanner) -> Bool { input.skip_to_token() is none }
