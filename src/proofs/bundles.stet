// Why running a client's due queries brings all of its lists to the latest version.
part of clients

// The update takes a due subscription to what it gives at the latest version.
spec fn is_rerun(before: Live?, after: Live?, update: Update, store: Store) -> Bool {
  (some(was), some(now)) = (before, after) else return false
  was.is_due
    and not now.is_due
    and now.query == was.query
    and now.is_right(store, store.version)
    and update.reset == (was.held is none)
    and now.held is some(held)
    and update.applied(was.held?.rows) == held.rows
    and if was.held is some(had) { deltas.are_new(update.added, had.rows) }
}

spec fn Clients.has_rerun(
  self,
  before: Clients,
  client: Text,
  updates: [Update],
  store: Store,
) -> Bool {
  opaque
  are_for_different_queries(updates)
    and (every update in updates {
      is_rerun(before.live(client, update.query), @live(client, update.query), update, store)
    })
    and every name: Text {
      updates.any(update => update.query == name)
        or @live(client, name) == before.live(client, name)
    }
}

proof fn rerunning_one_more(
  first: Clients,
  before: Clients,
  after: Clients,
  client: Text,
  updates: [Update],
  update: Update,
  store: Store,
) {
  require before.has_rerun(first, client, updates, store)
  require after.sets(before, client, update.query, after.live(client, update.query))
  require is_rerun(
    before.live(client, update.query),
    after.live(client, update.query),
    update,
    store,
  )
  claim after.has_rerun(first, client, updates + [update], store)
}

proof fn reordering(
  first: Clients,
  before: Clients,
  after: Clients,
  client: Text,
  unsorted: [Update],
  updates: [Update],
  store: Store,
) {
  require before.has_rerun(first, client, unsorted, store),
    after.has_same_subscriptions(before),
    is_permutation(updates, unsorted)
  claim after.has_rerun(first, client, updates, store)
}

// The bundle has an update for each of its client's queries that was due.
spec fn Clients.is_advanced(self, before: Clients, bundle: Bundle, store: Store) -> Bool {
  bundle.to == store.version
    and bundle.from == version_in(before.connection(bundle.client))
    and @connection(bundle.client)
      == Connection { version: bundle.to, is_paused: before.is_paused(bundle.client) }
    and @has_rerun(before, bundle.client, bundle.updates, store)
    and every name: Text {
      not (@live(bundle.client, name) is some(live) and live.is_due)
    }
}

// What advancing does to one subscription.
proof fn advancing_query(
  before: Clients,
  after: Clients,
  bundle: Bundle,
  name: Text,
  store: Store,
) {
  require after.is_advanced(before, bundle, store)
  claim advances_query(before, after, bundle, name, store)
}

spec fn advances_query(
  before: Clients,
  after: Clients,
  bundle: Bundle,
  name: Text,
  store: Store,
) -> Bool {
  was = before.live(bundle.client, name)
    else return after.live(bundle.client, name) is none and not bundle.runs(name)
  now = after.live(bundle.client, name) else return false
  bundle.runs(name) == was.is_due
    and not now.is_due
    and now.query == was.query
    and (if was.is_due { now.is_right(store, store.version) } else { now == was })
    and bundle.applied(name, before.rows_of(bundle.client, name))
      == after.rows_of(bundle.client, name)
}

proof fn advancing_queries(before: Clients, after: Clients, bundle: Bundle, store: Store) {
  require after.is_advanced(before, bundle, store)
  claim after.can_send(bundle, store)
  claim every name: Text { advances_query(before, after, bundle, name, store) }
}

// Each of the client's queries is due or right, and it holds the lists that it held `before`.
spec fn Clients.can_advance(self, before: Clients, client: Text, store: Store) -> Bool {
  version_in(@connection(client)) == version_in(before.connection(client)) and every name: Text {
    @rows_of(client, name) == before.rows_of(client, name)
      and if @live(client, name) is some(live) {
        live.is_due or live.is_right(store, store.version)
      }
  }
}

proof fn advancing_delivers(
  first: Clients,
  ready: Clients,
  after: Clients,
  bundle: Bundle,
  store: Store,
) {
  require ready.can_advance(first, bundle.client, store), after.is_advanced(ready, bundle, store)
  claim after.deliver(first, bundle, store)
}

// The client may have been given new queries, which are due. Nothing else has changed but its
// pause.
spec fn Clients.is_ready(self, before: Clients, client: Text, store: Store) -> Bool {
  before.follow(store, store.version)
    and @leaves_others(before, client)
    and version_in(@connection(client)) == version_in(before.connection(client))
    and every name: Text {
      @live(client, name) == before.live(client, name)
        or (before.live(client, name) is none
          and @live(client, name) is some(live)
          and live.is_due
          and live.held is none)
    }
}

proof fn advancing_one(
  first: Clients,
  ready: Clients,
  after: Clients,
  bundle: Bundle,
  store: Store,
) {
  require ready.is_ready(first, bundle.client, store)
  require after.leaves_others(ready, bundle.client), after.is_advanced(ready, bundle, store)
  claim after.keep_promises(first, [bundle], store, :other) and after.have_same_queries(ready)

  advancing_queries(ready, after, bundle, store)
  advancing_delivers(first, ready, after, bundle, store)
}

spec fn Clients.has_set_count(
  self,
  before: Clients,
  client: Text,
  name: Text,
  count: Limit,
) -> Bool {
  was = before.live(client, name) else return false
  now = Live { query: Query { ..was.query, limit: count }, held: was.held, is_due: true }
  @has_same_connections(before) and @sets(before, client, name, now)
}

proof fn resizing(
  first: Clients,
  ready: Clients,
  after: Clients,
  bundle: Bundle,
  name: Text,
  count: Limit,
  store: Store,
) {
  require first.follow(store, store.version), ready.has_set_count(first, bundle.client, name, count)
  require after.leaves_others(ready, bundle.client), after.is_advanced(ready, bundle, store)
  claim after.keep_promises(first, [bundle], store, :resize(bundle.client, name))
  claim after.answer_resize(first, bundle, name) and after.have_same_queries(ready)
  claim bundle.resends_nothing(first)

  advancing_queries(ready, after, bundle, store)
  advancing_delivers(first, ready, after, bundle, store)
}

proof fn lists_its_names(all: Clients, client: Text) {
  claim every name: Text {
    (all.live(client, name) is not none) == (all.id_of(client, name) is not none)
  }
}

spec fn Clients.has_added(self, before: Clients, client: Text, name: Text, added: Query?) -> Bool {
  query = added else return @live(client, name) == before.live(client, name)
  before.live(client, name) is none
    and @live(client, name) == Live { query, held: none, is_due: true }
}

proof fn naming_one_more(queries: [NamedQuery], done: Int) {
  require 0 <= done < queries.size
  claim every name: Text {
    query_named(queries[..done + 1], name)
      == (query_named(queries[..done], name)
        else if queries[done].name == name { some(queries[done].query) } else { none })
  }
}

// We've worked out what a client that comes back at `version` holds, and whether that's stale.
spec fn Live.is_recalled(self, store: Store, version: Version) -> Bool {
  opaque
  if not store.has_version(version) { return @held is none and @is_due }
  @held is some(held)
    and store.answers(@query, version, held.rows)
    and if @is_due {
      store.has_touched(@query, held.rows, version)
    } else {
      @is_right(store, store.version)
    }
}

proof fn catching_up(
  first: Clients,
  ready: Clients,
  after: Clients,
  bundle: Bundle,
  version: Version,
  store: Store,
) {
  require first.follow(store, store.version),
    ready.leaves_others(first, bundle.client),
    after.leaves_others(ready, bundle.client)
  require version_in(ready.connection(bundle.client)) == version,
    after.is_advanced(ready, bundle, store)
  require every name: Text {
    if ready.live(bundle.client, name) is some(live) { live.is_recalled(store, version) }
  }

  claim after.follow(store, store.version) and after.have_same_queries(ready)
  claim after.catch_up(bundle, version, store)

  advancing_queries(ready, after, bundle, store)
  prove every name: Text {
    every had: List<ResultRow> {
      if after.query_of(bundle.client, name) is some(query)
          and (not store.has_version(version) or store.answers(query, version, had)) {
        after.brings_up(bundle, name, had, store)
          and (not store.has_version(version)
            or not bundle.runs(name)
            or store.has_touched(query, had, version))
      }
    }
  } by {
    catching_up_query(ready, after, bundle, name, had, version, store)
  }
}

proof fn catching_up_query(
  ready: Clients,
  after: Clients,
  bundle: Bundle,
  name: Text,
  had: List<ResultRow>,
  version: Version,
  store: Store,
) {
  require after.is_advanced(ready, bundle, store)
  require if ready.live(bundle.client, name) is some(live) { live.is_recalled(store, version) }
  claim if after.query_of(bundle.client, name) is some(query)
      and (not store.has_version(version) or store.answers(query, version, had)) {
    after.brings_up(bundle, name, had, store)
      and (not store.has_version(version)
        or not bundle.runs(name)
        or store.has_touched(query, had, version))
  }

  advancing_query(ready, after, bundle, name, store)
  if ready.live(bundle.client, name) is some(live)
      and live.held is some(held)
      and store.answers(live.query, version, had) {
    has_one_answer(store, live.query, version, held.rows, had)
  }
}

// The latest commit has made due just the subscriptions that it touches, and the rest are right.
spec fn Clients.is_marked(self, before: Clients, store: Store) -> Bool {
  opaque
  @has_same_connections(before) and every client: Text {
    every name: Text {
      is_marked_live(before.live(client, name), @live(client, name), store)
    }
  }
}

spec fn is_marked_live(before: Live?, after: Live?, store: Store) -> Bool {
  (some(was), some(now)) = (before, after) else return before == after
  now.query == was.query
    and now.held == was.held
    and (now.is_due or now.is_right(store, store.version))
    and now.is_due
      == (was.is_due
        or (was.held is some(held) and store.touches(was.query, held.rows, store.version)))
}

proof fn marking_follows(before: Clients, after: Clients, touched: List<IndexKey>, store: Store) {
  require store.oldest < store.version,
    before.follow(store, store.version - 1),
    store.reports_changes(touched)
  require after.has_same_connections(before)
  require every client: Text {
    every name: Text {
      after.live(client, name) == before.live(client, name).map(was => was.after_writes_to(touched))
    }
  }

  claim after.is_marked(before, store)

  prove every client: Text {
    every name: Text {
      is_marked_live(before.live(client, name), after.live(client, name), store)
    }
  } by {
    if before.live(client, name) is some(was) and not was.is_due and was.held is some(held) {
      reports_touches(store, touched, was.query, held)
    }
  }
}

// These bundles have advanced their clients, once each, and the other clients are as they were.
spec fn Clients.has_advanced(self, before: Clients, bundles: [Bundle], store: Store) -> Bool {
  opaque

  claim if result { @have_same_pauses(before) }

  (every bundle in bundles { @is_advanced(before, bundle, store) })
    and (every j in 0..bundles.size {
      every i in 0..j { bundles[i].client != bundles[j].client }
    })
    and every client: Text {
      bundles.any(bundle => bundle.client == client) or @has_same_client(before, client)
    }
}

spec fn Clients.has_same_client(self, before: Clients, client: Text) -> Bool {
  @connection(client) == before.connection(client)
    and every name: Text { @live(client, name) == before.live(client, name) }
}

proof fn still_advanced(
  a: Clients,
  b: Clients,
  first: Clients,
  last: Clients,
  bundle: Bundle,
  store: Store,
) {
  require b.is_advanced(a, bundle, store),
    first.has_same_client(a, bundle.client),
    last.has_same_client(b, bundle.client)
  claim last.is_advanced(first, bundle, store)
}

proof fn advancing_one_more(
  first: Clients,
  before: Clients,
  after: Clients,
  bundles: [Bundle],
  bundle: Bundle,
  store: Store,
) {
  require before.has_advanced(first, bundles, store),
    every earlier in bundles { earlier.client != bundle.client }
  require after.leaves_others(before, bundle.client), after.is_advanced(before, bundle, store)
  claim after.has_advanced(first, bundles + [bundle], store)

  prove every earlier in bundles { after.is_advanced(first, earlier, store) } by {
    still_advanced(first, before, first, after, earlier, store)
  }
}

proof fn advancing_all(
  first: Clients,
  marked: Clients,
  after: Clients,
  bundles: [Bundle],
  store: Store,
) {
  require marked.is_marked(first, store), after.has_advanced(marked, bundles, store)
  require every client: Text {
    every name: Text {
      if marked.live(client, name) is some(live) and live.is_due {
        marked.is_paused(client) or bundles.any(bundle => bundle.client == client)
      }
    }
  }

  claim after.keep_promises(first, bundles, store, :commit) and after.have_same_queries(first)

  prove every bundle in bundles { after.deliver(first, bundle, store) } by {
    advancing_delivers(first, marked, after, bundle, store)
  }

  prove every bundle in bundles {
    every name: Text { advances_query(marked, after, bundle, name, store) }
  } by {
    advancing_query(marked, after, bundle, name, store)
  }
}
