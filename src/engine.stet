// Carries out commands. It uses no ports, and returns what has to be saved and printed.
part engine_terms

import json { Json }
import ./clients { Bundle, Cause, Clients, Examined, SubscriptionId, updates_in }
import ./keys { Index }
import ./queries { NamedQuery, Query }
import ./refusals { Refusal }
import ./results { ResultRow }
import ./revisions { Version }
import ./script { Command }
import ./store { Change, Store, Write }

const highest_renumbering = 1_000_000_000_000_000

// One line of output.
pub type Event =
  | committed(Committed)
  | result(QueryResult)
  | bundle(Bundle)
  | examined(Examined)
  | compacted(Compacted)
  | renumbered(Renumbered)

pub data Committed { writer: Text, version: Version }
pub data QueryResult { version: Version, rows: List<ResultRow> }
pub data Compacted { oldest: Version, version: Version }
pub data Renumbered { from: Version, to: Version }

pub Event is Json

// What a command did. Nobody may see the events until the change or the checkpoint is saved.
pub data Outcome {
  change: Change? = none,
  needs_checkpoint: Bool = false,
  events: List<Event> = [],
}

pub type Engine {
  pub readonly store: Store,
  staged: Map<Text, List<Write>> = Map(),  // Each writer's uncommitted writes.
  clients: Clients,
}
  // Between commands, each client that isn't paused has what fresh queries would return.
  claim @clients.follow(@store, @store.version)

// No event depends on `first_id`, which should be random.
pub fn Engine.new(take store: Store, first_id: SubscriptionId) -> Engine {
  claim identical(result.store, store)

  Engine { store, clients: Clients.new(first_id) }
}

pub fn Engine.execute(edit self, take command: Command) -> Outcome {
  claim fails == (old self).refuses(command)
  claim if fails { identical(self, old self) }

  // The store changes only as the outcome says, so saving that is enough to rebuild it.
  claim if succeeds { @store_is_as_reported(old self, command, result) }

  // It has each index that's asked for, and forgets just the versions that it's asked to.
  claim if succeeds and command is :add_index(index) { @store.has_index(index) }
  claim if succeeds { @store.oldest == (old self).oldest_after(command) }

  // A writer's writes are unseen until it commits, and then they're just what's committed.
  claim if succeeds {
    every writer: Text {
      @staged_by(writer) == (old self).staged_after(command, writer)
    }
  }

  claim if succeeds {
    (result.change is some(:commit(_, _))) == (command is :commit(_))
  }

  claim if succeeds and command is :commit(writer) {
    result.change is some(:commit(version, writes))
      and writes == (old self).staged_by(writer)
      and result.events.first() == :committed(Committed { writer, version })
  }

  // Nobody is told of a commit, a compaction or a renumbering that didn't happen.
  claim if succeeds {
    every at, event in result.events {
      match event {
        :committed(_) => at == 0 and command is :commit(_)
        :compacted(told) => result.needs_checkpoint
          and told.oldest == @store.oldest
          and told.version == @store.version
        :renumbered(_) => command is :renumber(_)
        else => true
      }
    }
  }

  claim if succeeds and command is :renumber(version) {
    result.events == [:renumbered(Renumbered { from: old @store.version, to: version })]
  }

  // No command brings back a version that has been forgotten, or frees a number to be used again.
  claim @store.oldest >= old @store.oldest and @store.version >= old @store.version

  claim if succeeds and command is :query(query, at) {
    result.events is [:result(found)]
      and found.version == (at else @store.version)
      and @store.answers(query, found.version, found.rows)
  }

  // Each client has the queries that it asked for, and is only paused if it asked to be.
  claim if succeeds { @clients_are_as_asked(old self, command) }

  // What each client is sent agrees, is exact and is complete, and nothing is rerun needlessly.
  claim if succeeds {
    if command is :reconnect(client, version, _) {
      result.events is [:bundle(bundle)]
        and bundle.client == client
        and @clients.catch_up(bundle, version, @store)
        and @clients.leaves_others(old @clients, client)
    } else {
      @clients.keep_promises(old @clients, bundles_in(result.events), @store, cause_in(command))
    }
  }

  // A resize is answered at once, with no row that the client has, and affects nobody else.
  claim if succeeds and command is :resize(client, query, _) {
    result.events is [:bundle(bundle)]
      and bundle.client == client
      and @clients.answer_resize(old @clients, bundle, query)
      and bundle.resends_nothing(old @clients)
      and @clients.leaves_others(old @clients, client)
      and identical(@store, old @store)
  }

  // No query is read but for an update that's sent, a `query` or a reconnection.
  claim Store.read.calls.size
    == if succeeds {
      (old self).reads_asked_by(command) + updates_in(bundles_in(result.events))
    } else {
      0
    }

  match take command {
    :add_index(index) => return @add_index(index)
    :stage(writer, write) => @staged.get_or_insert(writer, []).push(write)
    :commit(writer) => return @commit(writer)
    :abort(writer) => _ = @take_writes(writer)
    :query(query, at) => return Outcome { events: [:result(@query(query, at else @store.version))] }
    :subscribe(client, queries) => {
      @check_indexes(queries)
      if @clients.subscribe(client, queries, @store) is some(bundle) { return sending(bundle) }
    }
    :unsubscribe(client, query) => @clients.unsubscribe(client, query)
    :resize(client, query, count) => return sending(@clients.resize(client, query, count, @store))
    :pause(client) => @clients.pause(client)
    :resume(client) => return sending(@clients.resume(client, @store))
    :disconnect(client) => @clients.disconnect(client)
    :reconnect(client, version, queries) => {
      @check_indexes(queries)
      return sending(@clients.reconnect(client, version, queries, @store))
    }
    :explain(client) => return Outcome {
      events: @clients.explain(client).map(found => Event.examined(found)),
    }
    :compact(oldest) => return @compact(oldest else @store.version)
    :renumber(version) => return @renumber(version)
  }

  Outcome {}
}

fn sending(take bundle: Bundle) -> Outcome { Outcome { events: [:bundle(bundle)] } }

fn Engine.add_index(edit self, index: Index) -> Outcome {
  if @store.has_index(index) { return Outcome {} }
  @store.add_index(index)
  proof clients.keep_following(@clients, old @store, @store.version, @store, @store.version)
  Outcome { change: :add_index(index) }
}

fn Engine.commit(edit self, writer: Str) -> Outcome {
  writes = @take_writes(writer)
  touched = @store.commit(writes)
  proof clients.keep_following(@clients, old @store, old @store.version, @store, old @store.version)
  version = @store.version
  var events: List<Event> = [:committed(Committed { writer, version })]
  bundles = @clients.after_commit(touched, @store)
  spec sent = bundles
  for done, bundle in take bundles {
    invariant bundles_in(events) == sent[..done]
      and events.first() == :committed(Committed { writer, version })
    invariant every at in 1..events.size { events[at] is :bundle(_) }

    events.push(:bundle(bundle))
  }

  Outcome { change: :commit(version, writes), events }
}

// Connected clients don't need the history, since we hold their last results.
fn Engine.compact(edit self, oldest: Version) -> Outcome {
  if oldest > @store.version { fail Refusal.future_version(oldest) }
  if oldest > @store.oldest { @store.forget_before(oldest) }
  proof clients.keep_following(@clients, old @store, @store.version, @store, @store.version)
  compacted = Compacted { oldest: @store.oldest, version: @store.version }
  Outcome { needs_checkpoint: true, events: [:compacted(compacted)] }
}

// Each client keeps its version, which will be the `from` of its next bundle.
fn Engine.renumber(edit self, version: Version) -> Outcome {
  from = @store.version
  if version <= from { fail Refusal.not_above_latest(version, from) }
  if version > highest_renumbering { fail Refusal.too_high(version, highest_renumbering) }
  @store.renumber(version)
  proof clients.keep_following(@clients, old @store, from, @store, version)
  Outcome { needs_checkpoint: true, events: [:renumbered(Renumbered { from, to: version })] }
}

fn Engine.take_writes(edit self, writer: Str) -> List<Write> {
  @staged.swap_remove(writer) else fail Refusal.no_writes(writer)
}

fn Engine.check_indexes(self, queries: [NamedQuery]) {
  for named in queries {
    if @store.missing_index(named.query) is some(index) { fail Refusal.no_index(index) }
  }
}

fn Engine.query(self, query: Query, version: Version) -> QueryResult {
  if @store.missing_index(query) is some(index) { fail Refusal.no_index(index) }
  if version > @store.version { fail Refusal.future_version(version) }
  if version < @store.oldest { fail Refusal.forgotten_version(version, @store.oldest) }
  QueryResult { version, rows: @store.read(query, version).rows }
}
