// What each command should do. The claims of `Engine.execute` are in these terms.
part of engine

pub spec fn Engine.refuses(self, command: Command) -> Bool {
  match command {
    :add_index(_) | :stage(_, _) => false
    :commit(writer) | :abort(writer) => not @staged.has(writer)
    :query(query, at) =>
      not (@store.has_indexes_for(query) and @store.has_version(at else @store.version))
    :subscribe(client, queries) => queries.any(named => {
      not @store.has_indexes_for(named.query) or @clients.live(client, named.name) is not none
    })
    :unsubscribe(client, name) => @clients.live(client, name) is none
    :resize(client, name, _) => @clients.query_of(client, name)?.limit is none
    :pause(client) | :resume(client) | :disconnect(client) | :explain(client) =>
      @clients.connection(client) is none
    :reconnect(_, _, queries) => queries.any(named => not @store.has_indexes_for(named.query))
    :compact(oldest) => (oldest else 0) > @store.version
    :renumber(version) => not (@store.version < version <= 1_000_000_000_000_000)
  }
}

pub spec fn Engine.store_is_as_reported(
  self,
  before: Engine,
  command: Command,
  outcome: Outcome,
) -> Bool {
  if command is :renumber(version) {
    return outcome.needs_checkpoint
      and outcome.change is none
      and @store.has_renumbered(before.store, version)
  }

  if outcome.change is some(change) { return @store.has_made(before.store, change) }
  if not outcome.needs_checkpoint { return identical(@store, before.store) }

  @store.version == before.store.version
    and @store.oldest >= before.store.oldest
    and @store.has_indexes_of(before.store)
    and @store.keeps_rows_of(before.store, @store.oldest, @store.version)
}

pub spec fn Engine.oldest_after(self, command: Command) -> Int {
  match command {
    :compact(oldest) => max(@store.oldest, oldest else @store.version)
    :renumber(version) => version
    else => @store.oldest
  }
}

pub spec fn Engine.staged_by(self, writer: Text) -> [Write] { @staged.get(writer) else [] }

pub spec fn Engine.staged_after(self, command: Command, writer: Text) -> [Write] {
  match command {
    :stage(name, write) if name == writer => @staged_by(writer) + [write]
    :commit(name) | :abort(name) if name == writer => []
    else => @staged_by(writer)
  }
}

pub spec fn Engine.clients_are_as_asked(self, before: Engine, command: Command) -> Bool {
  (every client: Text {
    @clients.is_paused(client) == is_paused_after(command, client, before.clients.is_paused(client))
  })
    and every client: Text {
      every name: Text {
        @clients.query_of(client, name)
          == query_after(command, client, name, before.clients.query_of(client, name))
      }
    }
}

spec fn is_paused_after(command: Command, client: Text, was_paused: Bool) -> Bool {
  match command {
    :pause(asker) if asker == client => true
    :resume(asker) | :disconnect(asker) | :reconnect(asker, _, _) if asker == client => false
    else => was_paused
  }
}

spec fn query_after(command: Command, client: Text, name: Text, had: Query?) -> Query? {
  match command {
    :subscribe(asker, queries) if asker == client => clients.query_named(queries, name) else had
    :reconnect(asker, _, queries) if asker == client => clients.query_named(queries, name)
    :unsubscribe(asker, dropped) if asker == client and dropped == name => none
    :resize(asker, resized, count) if asker == client and resized == name => Query {
      ..try had,
      limit: count,
    }
    :disconnect(asker) if asker == client => none
    else => had
  }
}

pub spec fn cause_in(command: Command) -> Cause {
  match command {
    :commit(_) => :commit
    :resize(client, name, _) => :resize(client, name)
    else => :other
  }
}

// A reconnection reads each query at the client's version, to find what the client holds.
pub spec fn Engine.reads_asked_by(self, command: Command) -> Int {
  match command {
    :query(_, _) => 1
    :reconnect(_, version, queries) if @store.has_version(version) => queries.size
    else => 0
  }
}

pub spec fn bundles_in(events: [Event]) -> [Bundle] {
  events.filter_map(event => if event is :bundle(bundle) { some(bundle) } else { none })
}
