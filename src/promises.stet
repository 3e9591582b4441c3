// What clients are promised. The claims of the clients and the engine are in these terms.
part of clients

// What the claims see of a subscription, and of a client.
pub data Live { query: Query, held: Answer?, is_due: Bool }
pub data Connection { version: Version?, is_paused: Bool }

pub spec fn Clients.live(self, client: Text, name: Text) -> Live? {
  opaque
  state = try @by_name.get(client)
  id = try state.subscriptions.get(name)
  subscription = try @subscriptions.get(id)
  Live { query: subscription.query, held: subscription.held, is_due: state.due.has(id) }
}

pub spec fn Clients.connection(self, client: Text) -> Connection? {
  state = try @by_name.get(client)
  Connection { version: state.version, is_paused: state.is_paused }
}

pub spec fn Live.after_writes_to(self, touched: [IndexKey]) -> Live {
  Live {
    ..self,
    is_due: @is_due
      or (@held is some(held) and touched.any(key => keys.any_spans(held.examined, key))),
  }
}

pub spec fn Clients.query_of(self, client: Text, name: Text) -> Query? {
  @live(client, name)?.query
}

// The list that the client has for a query, or none if it hasn't been sent one.
pub spec fn Clients.rows_of(self, client: Text, name: Text) -> [ResultRow]? {
  (try (try @live(client, name)).held).rows
}

pub spec fn Clients.is_paused(self, client: Text) -> Bool {
  @connection(client) is some(found) and found.is_paused
}

// Each subscription is right for that version, or else it's due and its client is paused.
pub spec fn Clients.follow(self, store: Store, version: Int) -> Bool {
  every client: Text {
    every name: Text {
      if @live(client, name) is some(live) {
        if live.is_due { @is_paused(client) } else { live.is_right(store, version) }
      }
    }
  }
}

pub spec fn Live.is_right(self, store: Store, version: Int) -> Bool {
  opaque
  @held is some(held) and store.gives(@query, version, held)
}

// What a client's list is after it applies the update, or none if the update doesn't fit it.
pub spec fn Update.applied(self, rows: [ResultRow]?) -> [ResultRow]? {
  delta = deltas.Delta { removed: @removed, added: @added }
  if @reset { deltas.applied([], delta) } else { deltas.applied(try rows, delta) }
}

pub spec fn Bundle.applied(self, name: Text, rows: [ResultRow]?) -> [ResultRow]? {
  opaque
  update = @updates.first_where(update => update.query == name) else return rows
  update.applied(rows)
}

pub spec fn Bundle.runs(self, name: Text) -> Bool { @updates.any(update => update.query == name) }

pub spec fn are_for_different_queries(updates: [Update]) -> Bool {
  every j in 0..updates.size {
    every i in 0..j { updates[i].query != updates[j].query }
  }
}

// The bundle is for the latest version, and has at most one update for each of its client's
// queries.
pub spec fn Clients.can_send(self, bundle: Bundle, store: Store) -> Bool {
  bundle.to == store.version
    and @connection(bundle.client) is some(found)
    and found.version == bundle.to
    and are_for_different_queries(bundle.updates)
    and every update in bundle.updates { @live(bundle.client, update.query) is not none }
}

// Applying the bundle to `had` gives the query's answer at the bundle's version, and we know that.
pub spec fn Clients.brings_up(
  self,
  bundle: Bundle,
  name: Text,
  had: [ResultRow]?,
  store: Store,
) -> Bool {
  if @live(bundle.client, name) is some(live) {
    live.held is some(held)
      and bundle.applied(name, had) == held.rows
      and store.answers(live.query, bundle.to, held.rows)
  }
}

// The bundle takes every one of its client's lists, from what they were `before`, to one version.
pub spec fn Clients.deliver(self, before: Clients, bundle: Bundle, store: Store) -> Bool {
  opaque
  @can_send(bundle, store)
    and bundle.from == version_in(before.connection(bundle.client))
    and every name: Text {
      @brings_up(bundle, name, before.rows_of(bundle.client, name), store)
    }
}

pub spec fn version_in(connection: Connection?) -> Version? { (try connection).version }

// Each client is sent one bundle that delivers, or else we take it to have just what it had.
pub spec fn Clients.are_told(self, before: Clients, bundles: [Bundle], store: Store) -> Bool {
  opaque
  (every bundle in bundles { @deliver(before, bundle, store) })
    and (every j in 0..bundles.size {
      every i in 0..j { bundles[i].client != bundles[j].client }
    })
    and every client: Text {
      every name: Text {
        if @live(client, name) is not none and not bundles.any(bundle => bundle.client == client) {
          @rows_of(client, name) == before.rows_of(client, name)
        }
      }
    }
}

// What a step did that could have a query rerun.
pub type Cause = commit | resize(client: Text, name: Text) | other

// A query that was up to date is rerun, or becomes due, just when the step resizes it, or is a
// commit that changes a row that it examined.
pub spec fn Clients.rerun_only_touched(
  self,
  before: Clients,
  bundles: [Bundle],
  store: Store,
  cause: Cause,
) -> Bool {
  opaque
  every client: Text {
    every name: Text {
      if before.live(client, name) is some(was)
          and not was.is_due
          and was.held is some(held)
          and @live(client, name) is some(now) {
        (now.is_due or bundles.any(bundle => bundle.client == client and bundle.runs(name)))
          == match cause {
            :commit => store.touches(was.query, held.rows, store.version)
            :resize(asker, resized) => asker == client and resized == name
            :other => false
          }
      }
    }
  }
}

// All that a step promises, unless it's a reconnection.
pub spec fn Clients.keep_promises(
  self,
  before: Clients,
  bundles: [Bundle],
  store: Store,
  cause: Cause,
) -> Bool {
  @follow(store, store.version)
    and @are_told(before, bundles, store)
    and @rerun_only_touched(before, bundles, store, cause)
}

// The bundle has an update for the resized query, and for another only if that was due already.
// Afterward they're all watched, even if the client is paused.
pub spec fn Clients.answer_resize(self, before: Clients, bundle: Bundle, resized: Text) -> Bool {
  bundle.runs(resized) and every name: Text {
    if before.live(bundle.client, name) is some(was) {
      bundle.runs(name) == (name == resized or was.is_due)
        and @live(bundle.client, name) is some(now)
        and not now.is_due
    }
  }
}

// No update resets a list that the client had, or adds a row that was in it and hasn't changed.
pub spec fn Bundle.resends_nothing(self, before: Clients) -> Bool {
  every update in @updates {
    if before.rows_of(@client, update.query) is some(rows) {
      not update.reset and deltas.are_new(update.added, rows)
    }
  }
}

// A client that comes back at `version` is brought up from the answers that it got then, and only
// the queries touched since are rerun. If that version isn't kept, whatever it holds is replaced.
pub spec fn Clients.catch_up(self, bundle: Bundle, version: Version, store: Store) -> Bool {
  opaque
  @can_send(bundle, store) and bundle.from == version and every name: Text {
    every had: List<ResultRow> {
      if @query_of(bundle.client, name) is some(query) {
        if store.has_version(version) {
          if store.answers(query, version, had) {
            @brings_up(bundle, name, had, store)
              and (not bundle.runs(name) or store.has_touched(query, had, version))
          }
        } else {
          @brings_up(bundle, name, had, store)
        }
      }
    }
  }
}

pub spec fn Clients.have_same_queries(self, before: Clients) -> Bool {
  every client: Text {
    every name: Text { @query_of(client, name) == before.query_of(client, name) }
  }
}

pub spec fn Clients.have_same_pauses(self, before: Clients) -> Bool {
  every client: Text { @is_paused(client) == before.is_paused(client) }
}

pub spec fn Clients.has_same_connections(self, before: Clients) -> Bool {
  every client: Text { @connection(client) == before.connection(client) }
}

// One subscription is now `live`, and the rest are as they were.
pub spec fn Clients.sets(self, before: Clients, client: Text, name: Text, live: Live?) -> Bool {
  every other: Text {
    every other_name: Text {
      @live(other, other_name)
        == if other == client and other_name == name {
          live
        } else {
          before.live(other, other_name)
        }
    }
  }
}

pub spec fn Clients.leaves_others(self, before: Clients, client: Text) -> Bool {
  (every other: Text {
    other == client or @connection(other) == before.connection(other)
  })
    and every other: Text {
      every name: Text {
        other == client or @live(other, name) == before.live(other, name)
      }
    }
}

pub spec fn Clients.has_same_subscriptions(self, before: Clients) -> Bool {
  every client: Text {
    every name: Text { @live(client, name) == before.live(client, name) }
  }
}

pub spec fn query_named(queries: [NamedQuery], name: Text) -> Query? {
  queries.first_where(named => named.name == name)?.query
}

pub spec fn as_list(bundle: Bundle?) -> [Bundle] {
  if bundle is some(sent) { [sent] } else { [] }
}

pub spec fn updates_in(bundles: [Bundle]) -> Int { bundles.sum(bundle => bundle.updates.size) }

// The clients go on following a store that has at `to` the rows that they followed at `from`.
pub proof fn keep_following(all: Clients, before: Store, from: Version, after: Store, to: Version) {
  require all.follow(before, from), after.has_rows_of(to, before, from)
  require every index: Index {
    if before.has_index(index) { after.has_index(index) }
  }

  claim all.follow(after, to)

  prove every live: Live {
    if live.is_right(before, from) { live.is_right(after, to) }
  } by {
    if live.held is some(held) {
      answer_stays_right(before, from, after, to, live.query, held.rows)
    }
  }
}
