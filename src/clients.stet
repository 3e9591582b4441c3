// The connected clients, what each of their queries last read, and the bundles that advance them.
import ./deltas { Addition, Removal }
import ./entries { Reading, Version }
import ./keys { Index, IndexKey, Position }
import ./queries { NamedQuery, Query }
import ./refusals { Refusal }
import ./store { Store }
import ./watches { Watch, Watches }

// Takes all of a client's results to the version `to`. It has an update for each query that was
// run, and the rest are unchanged. `from` is the client's last version, or none if it's new.
pub data Bundle { client: Text, from: Version?, to: Version, updates: List<Update> }

// With `reset`, the client empties the query's list before it applies the update.
pub data Update { query: Text, reset: Bool, removed: List<Removal>, added: List<Addition> }

// The interval that a query examined when it last ran. It's due if a write has fallen within that.
pub data Examined { query: Text, index: Index, low: Position, high: Position, due: Bool }

type SubscriptionId = Int

// `held` is the result that the client has, or none if it hasn't been sent one.
type Subscription { client: Text, name: Text, query: Query, held: Reading? }

type Client {
  version: Version? = none,
  subscriptions: Map<Text, SubscriptionId> = Map(),
  due: Set<SubscriptionId> = Set(),  // These have to be run for the next bundle.
  is_paused: Bool = false,
}

// Each subscription is either due, or else right for the latest version and watched.
pub type Clients {
  by_name: Map<Text, Client> = Map(),
  subscriptions: Map<SubscriptionId, Subscription> = Map(),
  watches: Watches = Watches.new(),
  next_id: SubscriptionId = 0,
}

pub fn Clients.new() -> Clients { Clients {} }

// Connects the client if it's new. The queries have different names.
pub fn Clients.subscribe(edit self, client: Str, queries: [NamedQuery], store: Store) -> Bundle? {
  if @by_name.get(client) is some(known)
      and queries.first_where(named => known.subscriptions.has(named.name)) is some(repeat) {
    fail Refusal.already_subscribed(client, repeat.name)
  }

  _ = @by_name.get_or_insert(client, Client {})
  for named in queries { @add(client, named, none, is_due: true) }
  @advance_unless_paused(client, store)
}

// Takes over from any earlier connection. The client says that it holds these queries' results as
// of `version`, so we work out what those were, and send only what has changed. If the store
// doesn't have that version, the bundle resets them all.
pub fn Clients.reconnect(
  edit self,
  client: Str,
  version: Version,
  queries: [NamedQuery],
  store: Store,
) -> Bundle {
  if @by_name.swap_remove(client) is some(earlier) { @forget_all(earlier) }

  @by_name[client] = Client { version }
  for named in queries {
    if store.has_version(version) {
      held = store.read(named.query, version)
      is_due = store.has_changed(held.examined, version)
      @add(client, named, held, is_due)
    } else {
      @add(client, named, none, is_due: true)
    }
  }

  @advance(client, store)
}

// Nothing is queued or run for a paused client, however many commits it misses.
pub fn Clients.pause(edit self, client: Str) {
  edit state = @by_name.get(client) else fail Refusal.not_connected(client)
  state.is_paused = true
}

// Skips the client to the latest version. It gets a bundle even if none of its results has changed.
pub fn Clients.resume(edit self, client: Str, store: Store) -> Bundle {
  edit state = @by_name.get(client) else fail Refusal.not_connected(client)
  state.is_paused = false
  @advance(client, store)
}

pub fn Clients.unsubscribe(edit self, client: Str, name: Str) {
  edit state = @by_name.get(client) else fail Refusal.not_connected(client)
  id = state.subscriptions.swap_remove(name) else fail Refusal.not_subscribed(client, name)
  is_due = state.due.swap_remove(id)
  @forget(id, is_due)
}

pub fn Clients.disconnect(edit self, client: Str) {
  state = @by_name.swap_remove(client) else fail Refusal.not_connected(client)
  @forget_all(state)
}

// Call this after each commit, with the keys that it touched. It returns one bundle for each client
// that examined any of them and isn't paused, in order of name.
pub fn Clients.after_commit(edit self, touched: [IndexKey], store: Store) -> List<Bundle> {
  var affected = Set<Text>()
  for key in touched {
    // A due subscription isn't watched, so the commit's other keys won't find it again.
    for id in @watches.containing(key) {
      subscription = @subscriptions[id]
      @watches.remove(subscription.watch(id))
      _ = @by_name[subscription.client].due.add(id)
      _ = affected.add(subscription.client)
    }
  }

  affected.keys().sorted().filter_map(client => @advance_unless_paused(client, store))
}

// Returns what each of the client's queries examined, leaving out any that hasn't run yet.
pub fn Clients.explain(self, client: Str) -> List<Examined> {
  state = @by_name.get(client) else fail Refusal.not_connected(client)
  var found = List<Examined>()
  for name, id in state.subscriptions {
    subscription = @subscriptions[id]
    held = subscription.held else continue
    index = subscription.query.index
    (low, high) = (index.decode(held.examined.low), index.decode(held.examined.high))
    found.push(Examined { query: name, index, low, high, due: state.due.has(id) })
  }

  found.sort_by(examined => examined.query[..])
  found
}

fn Clients.add(edit self, client: Str, named: NamedQuery, take held: Reading?, is_due: Bool) {
  id = @next_id
  @next_id += 1
  @subscriptions[id] = Subscription { client, name: named.name, query: named.query, held }

  edit state = @by_name[client]
  state.subscriptions[named.name] = id
  if is_due { _ = state.due.add(id) } else { @watches.add(@subscriptions[id].watch(id)) }
}

fn Clients.forget_all(edit self, client: Client) {
  for _, id in client.subscriptions { @forget(id, client.due.has(id)) }
}

fn Clients.forget(edit self, id: SubscriptionId, is_due: Bool) {
  subscription = @subscriptions.swap_remove(id) else panic("a client's subscriptions exist")
  if not is_due { @watches.remove(subscription.watch(id)) }
}

fn Clients.advance_unless_paused(edit self, client: Str, store: Store) -> Bundle? {
  if @by_name[client].is_paused { none } else { @advance(client, store) }
}

// Runs the client's due queries. The store can't change meanwhile, so they all see one version.
fn Clients.advance(edit self, client: Str, store: Store) -> Bundle {
  edit state = @by_name[client]
  var updates = List<Update>()
  for id in replace(edit state.due, Set()) {
    edit subscription = @subscriptions[id]
    updates.push(subscription.run(store))
    @watches.add(subscription.watch(id))
  }

  updates.sort_by(update => update.query[..])
  Bundle { client, from: replace(edit state.version, store.version), to: store.version, updates }
}

fn Subscription.run(edit self, store: Store) -> Update {
  // The update takes the client from what it held to exactly what the query gives now.
  claim result.query == @name and result.reset == (old @held is none)
  claim @held is some(now)
    and store.gives(@query, store.version, now)
    and deltas.applied(if old @held is some(earlier) { earlier.rows } else { [] }, deltas.Delta {
      removed: result.removed,
      added: result.added,
    }) == now.rows

  reading = store.read(@query, store.version)
  reset = @held is none
  before = if @held.take() is some(held) { held.rows } else { [] }
  delta = deltas.between(before, reading.rows, (a, b) => @query.precedes(a, b))
  @held = reading
  Update { query: @name, reset, removed: delta.removed, added: delta.added }
}

fn Subscription.watch(self, id: SubscriptionId) -> Watch {
  held = @held else panic("only a query that has run is watched")
  Watch { id, interval: held.examined }
}
