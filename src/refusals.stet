import ./keys { Index }
import ./revisions { Version }

// Why a command was refused. Such a command changes nothing.
pub type Refusal =
  | no_index(Index)
  | no_writes(writer: Text)
  | future_version(Version)
  | forgotten_version(Version, oldest: Version)
  | not_above_latest(Version, latest: Version)
  | too_high(Version, highest: Version)
  | not_connected(client: Text)
  | not_subscribed(client: Text, query: Text)
  | already_subscribed(client: Text, query: Text)
  | no_count(query: Text)

pub fn Refusal.message(self) -> Text {
  match self {
    :no_index(index) => "this query needs `index {index.table} {index.fields.join(" ")}`"
    :no_writes(writer) => "the writer {writer} has no writes waiting"
    :future_version(version) => "there's no version {version} yet"
    :forgotten_version(version, oldest) =>
      "version {version} was compacted, and {oldest} is the oldest"
    :not_above_latest(version, latest) => "{version} isn't above the latest version, {latest}"
    :too_high(version, highest) => "{version} is too high, and {highest} is the most allowed"
    :not_connected(client) => "the client {client} isn't connected"
    :not_subscribed(client, query) => "the client {client} has no query named {query}"
    :already_subscribed(client, query) => "the client {client} already has a query named {query}"
    :no_count(query) => "the query {query} isn't a top or a bottom, so it can't be resized"
  }
}
