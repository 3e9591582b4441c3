// The connected clients, what each of their queries last read, and the bundles that advance them.
part promises, proofs/clients, proofs/bundles

import ./deltas { Addition, Removal }
import ./keys { Index, IndexKey, Interval, Position }
import ./queries { Answer, NamedQuery, Query }
import ./refusals { Refusal }
import ./results { ResultRow }
import ./revisions { Version }
import ./rows { Value }
import ./scans { Limit }
import ./store { Store, answer_is_ordered, answer_stays_right, has_one_answer, reports_touches }
import ./watches { Watches }

// Takes all of a client's results to the version `to`. It has an update for each query that was
// run, and the rest are unchanged. `from` is the client's last version, or none if it's new.
pub data Bundle { client: Text, from: Version?, to: Version, updates: List<Update> }

// With `reset`, the client empties the query's list before it applies the update.
pub data Update { query: Text, reset: Bool, removed: List<Removal>, added: List<Addition> }

// An interval that a query examined when it last ran, with a `via` if it's an inner query's. The
// query is due if a write has fallen within any of its intervals.
pub data Examined {
  query: Text,
  via: List<Value>?,
  index: Index,
  low: Position,
  high: Position,
  due: Bool,
}

pub type SubscriptionId = Int

// `held` is the result that the client has, or none if it hasn't been sent one.
type Subscription { client: Text, name: Text, query: Query, held: Answer? }
  claim if @held is some(held) { @query.order().is_order_of(held.rows) }

type Client {
  version: Version? = none,
  subscriptions: Map<Text, SubscriptionId> = Map(),
  due: Set<SubscriptionId> = Set(),  // These have to be run for the next bundle.
  is_paused: Bool = false,
}

pub type Clients {
  by_name: Map<Text, Client> = Map(),
  subscriptions: Map<SubscriptionId, Subscription> = Map(),
  watches: Watches = Watches.new(),
  next_id: SubscriptionId,
}
  // Each subscription is listed by its client, and is either due, or else watched where it looked.
  claim every id, subscription in @subscriptions {
    id < @next_id
      and @by_name.get(subscription.client) is some(client)
      and client.subscriptions.get(subscription.name) == id
      and if client.due.has(id) {
        @watches.intervals_of(id) is none
      } else {
        subscription.held is some(held) and @watches.intervals_of(id) == held.examined
      }
  }

  // Nothing else is listed, due or watched.
  claim every name, client in @by_name {
    every query, id in client.subscriptions {
      @subscriptions.get(id) is some(subscription)
        and subscription.client == name
        and subscription.name == query
    }
  }
  claim every name, client in @by_name {
    every id in client.due {
      @subscriptions.get(id) is some(subscription) and subscription.client == name
    }
  }
  claim every id: SubscriptionId { @watches.intervals_of(id) is none or @subscriptions.has(id) }

// Ids set the shape of the tree of watches, so anyone who could guess them could unbalance it.
pub fn Clients.new(first_id: SubscriptionId) -> Clients {
  claim every client: Text { result.connection(client) is none }
  claim every client: Text {
    every name: Text { result.live(client, name) is none }
  }

  Clients { next_id: first_id }
}

// Connects the client if it's new. The queries have different names.
pub fn Clients.subscribe(edit self, client: Text, queries: [NamedQuery], store: Store) -> Bundle? {
  proved require @follow(store, store.version)
  claim fails == queries.any(named => (old self).live(client, named.name) is not none)
  claim if fails { identical(self, old self) }
  claim if succeeds { @keep_promises(old self, as_list(result), store, :other) }
  claim if succeeds { (result is none) == @is_paused(client) }
  claim if succeeds {
    @have_same_pauses(old self) and @leaves_others(old self, client)
  }

  claim if succeeds {
    every name: Text {
      @query_of(client, name) == (query_named(queries, name) else (old self).query_of(client, name))
    }
  }

  claim Store.read.calls.size == if succeeds { updates_in(as_list(result)) } else { 0 }

  proof lists_its_names(self, client)
  if @by_name.get(client) is some(known)
      and queries.first_where(named => known.subscriptions.has(named.name)) is some(repeat) {
    fail Refusal.already_subscribed(client, repeat.name)
  }

  @connect(client, none)
  spec connected = self
  for done, named in queries {
    invariant @has_same_connections(connected) and @leaves_others(old self, client)
    invariant every name: Text {
      @has_added(old self, client, name, query_named(queries[..done], name))
    }

    @add(client, named, none, is_due: true)
    proof naming_one_more(queries, done)
  }

  spec ready = self
  prove ready.is_ready(old self, client, store)
  bundle = if @by_name[client].is_paused { none } else { some(@advance(client, store)) }
  proof if bundle is some(sent) { advancing_one(old self, ready, self, sent, store) }
  bundle
}

// Takes over from any earlier connection. The client says that it holds these queries' results as
// of `version`, so we work out what those were, and send only what has changed. If the store
// doesn't have that version, the bundle resets them all.
pub fn Clients.reconnect(
  edit self,
  client: Text,
  version: Version,
  queries: [NamedQuery],
  store: Store,
) -> Bundle {
  proved require @follow(store, store.version)
  claim @follow(store, store.version)
    and @leaves_others(old self, client)
    and not @is_paused(client)
  claim every name: Text { @query_of(client, name) == query_named(queries, name) }
  claim result.client == client and @catch_up(result, version, store)
  claim Store.read.calls.size
    == result.updates.size + if store.has_version(version) { queries.size } else { 0 }

  if @by_name.has(client) { @forget(client) }

  @connect(client, version)
  for done, named in queries {
    invariant @leaves_others(old self, client)
      and @connection(client) == Connection { version, is_paused: false }
    invariant every name: Text {
      @query_of(client, name) == query_named(queries[..done], name)
    }

    invariant every name: Text {
      if @live(client, name) is some(live) { live.is_recalled(store, version) }
    }

    invariant Store.read.calls.size == if store.has_version(version) { done } else { 0 }

    if store.has_version(version) {
      held = store.read(named.query, version)
      proof answer_is_ordered(store, named.query, version, held.rows)
      is_due = store.has_changed(held.examined, version)
      prove Live { query: named.query, held, is_due }.is_recalled(store, version)
      @add(client, named, held, is_due)
    } else {
      @add(client, named, none, is_due: true)
    }
  }

  spec ready = self
  bundle = @advance(client, store)
  proof catching_up(old self, ready, self, bundle, version, store)
  bundle
}

// Nothing is queued or run for a paused client, however many commits it misses.
pub fn Clients.pause(edit self, client: Text) {
  claim fails == ((old self).connection(client) is none)
  claim if fails { identical(self, old self) }
  claim @has_same_subscriptions(old self)
  claim if succeeds { @is_paused(client) and @leaves_others(old self, client) }

  edit state = @by_name.get(client) else fail Refusal.not_connected(client)
  state.is_paused = true
}

// Skips the client to the latest version. It gets a bundle even if none of its results has changed.
pub fn Clients.resume(edit self, client: Text, store: Store) -> Bundle {
  proved require @follow(store, store.version)
  claim fails == ((old self).connection(client) is none)
  claim if fails { identical(self, old self) }
  claim if succeeds {
    result.client == client and @keep_promises(old self, [result], store, :other)
  }

  claim if succeeds {
    not @is_paused(client) and @leaves_others(old self, client) and @have_same_queries(old self)
  }

  claim Store.read.calls.size == if succeeds { result.updates.size } else { 0 }

  edit state = @by_name.get(client) else fail Refusal.not_connected(client)
  state.is_paused = false
  spec ready = self
  prove ready.has_same_subscriptions(old self)
  bundle = @advance(client, store)
  proof advancing_one(old self, ready, self, bundle, store)
  bundle
}

// Gives a `top` or `bottom` list a new count, and answers at once, even if the client is paused. A
// bundle takes all of its client's lists to one version, so any others that are due are run too.
pub fn Clients.resize(edit self, client: Text, name: Text, count: Limit, store: Store) -> Bundle {
  proved require @follow(store, store.version)
  claim fails == ((old self).query_of(client, name)?.limit is none)
  claim if fails { identical(self, old self) }
  claim if succeeds {
    result.client == client
      and @keep_promises(old self, [result], store, :resize(client, name))
      and @answer_resize(old self, result, name)
      and result.resends_nothing(old self)
  }

  claim if succeeds {
    @have_same_pauses(old self) and @leaves_others(old self, client)
  }

  claim if succeeds {
    every other: Text {
      @query_of(client, other) == (old self).query_of(client, other)
        .map(had => if other == name { Query { ..had, limit: count } } else { had })
    }
  }

  claim Store.read.calls.size == if succeeds { result.updates.size } else { 0 }

  state = @by_name.get(client) else fail Refusal.not_connected(client)
  id = state.subscriptions.get(name) else fail Refusal.not_subscribed(client, name)
  if @subscriptions[id].query.limit is none { fail Refusal.no_count(name) }

  @set_count(id, count)
  spec ready = self
  bundle = @advance(client, store)
  proof resizing(old self, ready, self, bundle, name, count, store)
  bundle
}

// The subscription keeps the rows that it holds, and is due.
fn Clients.set_count(edit self, id: SubscriptionId, count: Limit) {
  claim (old @subscriptions).get(id) is some(found)
    and @has_set_count(old self, found.client, found.name, count)

  @make_due(id)
  @subscriptions[id].query.limit = count
}

pub fn Clients.unsubscribe(edit self, client: Text, name: Text) {
  claim fails == ((old self).live(client, name) is none)
  claim if fails { identical(self, old self) }
  claim if succeeds {
    @has_same_connections(old self) and @sets(old self, client, name, none)
  }

  state = @by_name.get(client) else fail Refusal.not_connected(client)
  if not state.subscriptions.has(name) { fail Refusal.not_subscribed(client, name) }
  @remove(client, name)
}

pub fn Clients.disconnect(edit self, client: Text) {
  claim fails == ((old self).connection(client) is none)
  claim if fails { identical(self, old self) }
  claim @connection(client) is none and @leaves_others(old self, client)
  claim every name: Text { @live(client, name) is none }

  if not @by_name.has(client) { fail Refusal.not_connected(client) }
  @forget(client)
}

// Call this after each commit, with the keys that it touched. It returns one bundle for each client
// that examined any of them and isn't paused, in order of name.
pub fn Clients.after_commit(edit self, touched: List<IndexKey>, store: Store) -> List<Bundle> {
  proved require store.oldest < store.version,
    @follow(store, store.version - 1),
    store.reports_changes(touched)
  claim @keep_promises(old self, result, store, :commit)
  claim @have_same_queries(old self) and @have_same_pauses(old self)
  claim Store.read.calls.size == updates_in(result)

  affected = @mark_due(touched)
  spec marked = self
  proof marking_follows(old self, marked, touched, store)

  names = affected.keys().sorted()
  prove every j in 0..names.size {
    every i in 0..j { names[i] != names[j] }
  }

  prove every client: Text {
    if affected.has(client) { names.has(client) }
  }

  var bundles = List<Bundle>()
  for done, client in names {
    // Each client that isn't paused is advanced once, and that leaves the others alone.
    invariant @has_advanced(marked, bundles, store)
    invariant Store.read.calls.size == updates_in(bundles)
    invariant every bundle in bundles { names[..done].has(bundle.client) }
    invariant every i in 0..done {
      marked.is_paused(names[i]) or bundles.any(bundle => bundle.client == names[i])
    }

    if @by_name[client].is_paused { continue }

    spec before = self
    bundle = @advance(client, store)
    proof advancing_one_more(marked, before, self, bundles, bundle, store)
    bundles.push(bundle)
  }

  proof advancing_all(old self, marked, self, bundles, store)
  bundles
}

// Makes each subscription due that examined one of the keys. Returns the clients of those that
// weren't due already.
fn Clients.mark_due(edit self, touched: [IndexKey]) -> Set<Text> {
  claim @has_same_connections(old self)
  claim every client: Text {
    every name: Text {
      @live(client, name) == (old self).live(client, name).map(was => was.after_writes_to(touched))
    }
  }

  claim every client: Text {
    result.has(client) == any name: Text { @live(client, name) != (old self).live(client, name) }
  }

  var affected = Set<Text>()
  for done, key in touched {
    // A watch has gone just when one of the keys so far is in its interval.
    invariant @has_marked(old self, affected)
    invariant every id: SubscriptionId {
      (@watches.intervals_of(id) is not none)
        == ((old @watches).intervals_of(id) is some(intervals)
          and not touched[..done].any(earlier => keys.any_spans(intervals, earlier)))
    }

    // A due subscription isn't watched, so the commit's other keys won't find it again.
    spec before = @watches
    found = @watches.containing(key)
    for at, id in found {
      invariant every other: SubscriptionId {
        (@watches.intervals_of(other) is not none)
          == (before.intervals_of(other) is not none and not found[..at].has(other))
      }

      spec (earlier, was_affected) = (self, affected)
      @make_due(id)
      _ = affected.add(@subscriptions[id].client)
      proof marking_one_more(old self, earlier, self, was_affected, affected, id)
    }
  }

  proof marking_all(old self, self, affected, touched)
  affected
}

// Does nothing if it's due already, as it is when a key is in several of its intervals.
fn Clients.make_due(edit self, id: SubscriptionId) {
  claim @has_same_connections(old self) and identical(@subscriptions, old @subscriptions)
  claim every other: SubscriptionId {
    @watches.intervals_of(other)
      == if other == id { none } else { (old @watches).intervals_of(other) }
  }

  subscription = @subscriptions[id]
  if @by_name[subscription.client].due.add(id) { @watches.remove(id, subscription.examined()) }
}

// Returns what each of the client's queries examined, leaving out any that hasn't run yet.
pub fn Clients.explain(self, client: Str) -> List<Examined> {
  claim fails == (@connection(client) is none)

  state = @by_name.get(client) else fail Refusal.not_connected(client)
  var found = List<Examined>()
  for name, id in state.subscriptions {
    subscription = @subscriptions[id]
    held = subscription.held else continue
    due = state.due.has(id)
    for at, source in subscription.query.sources(held) {
      (index, interval) = (source.index, held.examined[at])
      (low, high) = (index.decode(interval.low), index.decode(interval.high))
      via = if source.via.is_empty() { none } else { some(source.via) }
      found.push(Examined { query: name, via, index, low, high, due })
    }
  }

  // The sort is stable, so each query's lines stay in order.
  found.sort_by(examined => examined.query[..])
  found
}

// Does nothing if the client is connected already.
fn Clients.connect(edit self, client: Text, version: Version?) {
  claim @connection(client)
    == ((old self).connection(client) else Connection { version, is_paused: false })
  claim @leaves_others(old self, client) and @has_same_subscriptions(old self)
  claim if (old self).connection(client) is none {
    every name: Text { @live(client, name) is none }
  }

  _ = @by_name.get_or_insert(client, Client { version })
}

fn Clients.add(edit self, client: Text, named: NamedQuery, take held: Answer?, is_due: Bool) {
  proved require if held is some(answer) { named.query.order().is_order_of(answer.rows) }
  claim (old self).live(client, named.name) is none and @has_same_connections(old self)
  claim @sets(old self, client, named.name, Live { query: named.query, held, is_due })

  id = @next_id
  @next_id += 1
  @subscriptions[id] = Subscription { client, name: named.name, query: named.query, held }

  edit state = @by_name[client]
  if state.subscriptions.put(named.name, id) is not none {
    panic("a client's queries have different names")
  }

  if is_due { _ = state.due.add(id) } else { @watches.add(id, @subscriptions[id].examined()) }
}

fn Clients.remove(edit self, client: Text, name: Text) {
  claim @has_same_connections(old self) and @sets(old self, client, name, none)

  edit state = @by_name[client]
  id = state.subscriptions.swap_remove(name) else panic("the client has this query")
  subscription = @subscriptions.swap_remove(id) else panic("a client's subscriptions exist")
  if not state.due.swap_remove(id) { @watches.remove(id, subscription.examined()) }
}

fn Clients.forget(edit self, client: Text) {
  claim @connection(client) is none and @leaves_others(old self, client)

  names = @by_name[client].subscriptions.keys()
  for done, name in names {
    invariant @leaves_others(old self, client) and @by_name.has(client)
    invariant every other: Text { @live(client, other) is none or names[done..].has(other) }

    @remove(client, name)
  }

  prove every name, _ in @by_name[client].subscriptions { @live(client, name) is not none }
  spec emptied = self
  _ = @by_name.swap_remove(client)
  prove @leaves_others(emptied, client)
}

// Runs the client's due queries. The store can't change meanwhile, so they all see one version.
fn Clients.advance(edit self, client: Text, store: Store) -> Bundle {
  claim result.client == client
    and @leaves_others(old self, client)
    and @is_advanced(old self, result, store)
  claim Store.read.calls.size == result.updates.size

  due = @by_name[client].due.keys()
  var updates = List<Update>()
  for done, id in due {
    invariant @leaves_others(old self, client) and @has_same_connections(old self)
    invariant @has_rerun(old self, client, updates, store)
    invariant Store.read.calls.size == updates.size
    invariant every other in @by_name[client].due { due[done..].has(other) }

    spec before = self
    update = @rerun(client, id, store)
    proof rerunning_one_more(old self, before, self, client, updates, update, store)
    updates.push(update)
  }

  prove every name: Text { not (@live(client, name) is some(live) and live.is_due) }
  spec (unsorted, all_run) = (updates, self)
  updates.sort_by(update => update.query[..])
  from = replace(edit @by_name[client].version, store.version)
  prove @has_same_subscriptions(all_run)
  proof reordering(old self, all_run, self, client, unsorted, updates, store)
  Bundle { client, from, to: store.version, updates }
}

// Runs one of the client's due subscriptions, and watches it again.
fn Clients.rerun(edit self, client: Text, id: SubscriptionId, store: Store) -> Update {
  claim @has_same_connections(old self)
    and @sets(old self, client, result.query, @live(client, result.query))
  claim is_rerun((old self).live(client, result.query), @live(client, result.query), result, store)
  claim Store.read.calls.size == 1
  claim @by_name.has(client) and every other in @by_name[client].due {
    other != id and (old @by_name)[client].due.has(other)
  }

  if not @by_name[client].due.swap_remove(id) { panic("only a due query is run") }
  edit subscription = @subscriptions[id]
  update = subscription.run(store)
  @watches.add(id, subscription.examined())
  update
}

fn Subscription.run(edit self, store: Store) -> Update {
  // The update takes the client from what it held to exactly what the query gives now.
  claim @client == old @client and @name == old @name and @query == old @query
  claim result.query == @name and result.reset == (old @held is none)
  claim @held is some(now)
    and store.gives(@query, store.version, now)
    and result.applied((old @held)?.rows) == now.rows
  claim if old @held is some(had) { deltas.are_new(result.added, had.rows) }
  claim Store.read.calls.size == 1

  answer = store.read(@query, store.version)
  proof answer_is_ordered(store, @query, store.version, answer.rows)
  reset = @held is none
  before = if @held.take() is some(held) { held.rows } else { [] }
  delta = deltas.between(before, answer.rows, @query)
  @held = answer
  Update { query: @name, reset, removed: delta.removed, added: delta.added }
}

fn Subscription.examined(self) -> read List<Interval> {
  held = @held else panic("only a query that has run is watched")
  held.examined
}
