// Plays random scripts, and checks each event against the model. The clients here know only what
// their bundles have told them.
import sim { Sim }
import ./model { Card, Order, Question, Rank, Snapshot, Task }
import ./rows { Row, Value }
import ./script
import ./store

const client_names: List<Text> = ["ann", "bob", "cy"]
const query_names: List<Text> = ["p", "q", "r", "s"]
const writer_names: List<Text> = ["v", "w"]

// `cards` is none until the first result arrives. `is_resized` lasts until the next one does.
type LiveList { question: Question, cards: List<Card>? = none, is_resized: Bool = false }
type Screen { version: Int? = none, lists: Map<Text, LiveList> = Map(), is_paused: Bool = false }

// What one run of the program is given, and should print. It leaves out the refused commands.
pub data Run { folder: Folder = :as_left, script: Text = "", output: Text = "" }

// What's done to the store's folder before a run.
pub type Folder = as_left | backed_up | restored

// What outlasts a kill, and so what a backup has. It begins as an empty folder.
type Durable {
  // What the model says that the store has.
  history: List<Snapshot> = [Map()],
  oldest: Int = 0,
  indexes: List<Order> = [],
  // What the engine has asked to have saved.
  checkpoint: List<store.Piece> = [],
  changes: List<Change> = [],
}

type World {
  engine: Engine = Engine.new(Store.new(), first_id: 0),
  durable: Durable = Durable {},
  backup: Durable = Durable {},
  staged: Map<Text, List<(Text, Rank, Task?)>> = Map(),
  screens: Map<Text, Screen> = Map(),
  // What clients held when they lost their connections. They may come back much later.
  offline: Map<Text, Screen> = Map(),
  runs: List<Run> = [Run {}],
}

fn World.latest(self) -> Int { @durable.history.size - 1 }

fn World.run(edit self, line: Str) -> List<Event> {
  Log.line("{line}")
  command = script.parse(line) else panic("the line has a command")
  outcome = @engine.execute(command)
  if outcome.change is some(change) { @durable.changes.push(change) }
  if outcome.needs_checkpoint {
    (@durable.checkpoint, @durable.changes) = ([], [])
    @engine.store.each_piece(piece => @durable.checkpoint.push(piece))
  }

  edit run = @runs[@runs.size - 1]
  run.script += "{line}\n"
  for event in outcome.events { run.output += "{json.encode(event)}\n" }
  outcome.events
}

fn task_of(row: Row) -> Task {
  fields = model.field_names.map(name => row.fields.get(name).map(value => rank_of(value)))
  Task { key: rank_of(row.key), fields }
}

fn card_of(found: ResultRow) -> Card {
  related = found.related else return Card { task: task_of(found.row), lists: [] }
  expect not related.value.is_empty()
  lists = related.value.map(list => (copy list.name, list.rows.map(row => card_of(row))))
  Card { task: task_of(found.row), lists }
}

fn rank_of(value: Value) -> Rank {
  model.values.find(json.encode(value)) else panic("the store has only the model's values")
}

// Returns the queries that have to be run for the client's next bundle: the new or resized ones,
// and those that a write has fallen within since its last.
fn World.due(self, screen: Screen) -> List<Text> {
  screen.lists.keys().sorted().filter(name => {
    list = screen.lists[name]
    list.cards is none or list.is_resized or @is_touched(list.question, screen.version else 0)
  })
}

fn World.is_touched(self, question: Question, since: Int) -> Bool {
  steps = question.steps(@durable.history[since])
  for version in since..@latest() {
    (before, after) = (@durable.history[version], @durable.history[version + 1])
    for (side, other) in [(before, after), (after, before)] {
      for place, task in side {
        if other.get(place) == task { continue }
        if steps.any(step => step.question.examines(step.tasks, place.0, task)) { return true }
      }
    }
  }

  false
}

// Expects one bundle for each of these clients and nothing else, and applies them.
fn World.deliver(edit self, events: [Event], clients: [Text]) {
  expect events.size == clients.size
  for at, event in events {
    :bundle(bundle) = event else panic("expected a bundle")
    expect bundle.client == clients[at] and bundle.to == @latest()
    expect bundle.updates.map(update => update.query) == @due(@screens[bundle.client])
    @screens[bundle.client].apply(bundle)
  }
}

fn Screen.apply(edit self, bundle: Bundle) {
  expect bundle.from == @version
  @version = bundle.to
  for update in bundle.updates {
    edit list = @lists[update.query]
    expect update.reset == (list.cards is none)
    var cards: List<Card> = list.cards else []
    removed = update.removed.map(removal => cards.remove(removal.at))
    expect removed.map(card => card.task.key) == update.removed.map(gone => rank_of(gone.key))
    for addition in update.added {
      expect not removed.has(card_of(addition.row))  // A row that stays isn't sent again.
      cards.insert(addition.at, card_of(addition.row))
    }

    (list.cards, list.is_resized) = (cards, false)
  }
}

fn World.check_screens(self) {
  for _, screen in @screens {
    for _, list in screen.lists {
      if list.cards is some(cards) {
        expect cards == list.question.answer(@durable.history[screen.version else 0])
      }

      expect screen.is_paused or list.cards == list.question.answer(@durable.history[@latest()])
    }
  }
}

fn World.write(edit self, writer: Str) {
  (table, key) = (sim.one_of(model.tables), model.any_key())
  task = if Sim.below(4) == 0 { none } else { model.any_task(key) }
  line = match task {
    some(new) => "put {writer} {table} {new.text()}"
    none => "delete {writer} {table} {model.values[key]}"
  }

  expect @run(line).is_empty()
  @staged.get_or_insert(writer, []).push((table, key, task))
}

fn World.commit(edit self, writer: Str) {
  writes = @staged.swap_remove(writer) else return
  if Sim.below(10) == 0 {
    expect @run("abort {writer}").is_empty()
    return
  }

  var snapshot = copy @durable.history[@latest()]
  for (table, key, task) in writes {
    if task is some(new) {
      snapshot[(table, key)] = new
    } else {
      _ = snapshot.swap_remove((table, key))
    }
  }

  @durable.history.push(snapshot)

  events = @run("commit {writer}")
  expect events[0] == :committed(Committed { writer, version: @latest() })
  touched = @screens.keys().filter(name => {
    not @screens[name].is_paused and not @due(@screens[name]).is_empty()
  })

  @deliver(events[1..], touched.sorted())
}

// Until an index is added, a query that needs it is refused, and so is all of a `subscribe`.
fn World.add_index(edit self, client: Str) {
  index = model.any_order()
  question = model.question_on(index)
  if not @durable.indexes.has(index) {
    expect @run("query {question.text()}") fails Refusal.no_index(_)
    expect @run("subscribe {client} x: range a; y: {question.text()}") fails Refusal.no_index(_)
    expect @run("subscribe {client} x: get a 0 with y ({question.text()})") fails Refusal.no_index(
      _
    )
    @durable.indexes.push(index)
  }

  expect @run("index {index.text()}").is_empty()
  @query(question)
}

fn World.query(edit self, question: Question) {
  version = Sim.below(@durable.history.size)
  if version < @durable.oldest {
    expect @run("query at {version} {question.text()}") fails Refusal.forgotten_version(_, _)
    return
  }

  [:result(found)] = @run("query at {version} {question.text()}") else panic("expected a result")
  expect found.rows.map(row => card_of(row)) == question.answer(@durable.history[version])
}

// Subscribes to some queries at once. A name that's in use has the whole command refused.
fn World.subscribe(edit self, client: Str) {
  var lists = Map<Text, LiveList>()
  for _ in 0..=Sim.below(3) {
    lists[sim.one_of(query_names)] = LiveList { question: model.any_question(@durable.indexes) }
  }

  if @screens.get(client) is some(known) and lists.any((name, _) => known.lists.has(name)) {
    expect @run("subscribe {client} {declared(lists)}") fails Refusal.already_subscribed(_, _)
    lists.retain((name, _) => not @screens[client].lists.has(name))
    if lists.is_empty() { return }
  }

  edit screen = @screens.get_or_insert(client, Screen {})
  for name, list in lists { screen.lists[name] = list }
  receivers: List<Text> = if screen.is_paused { [] } else { [client] }
  @deliver(@run("subscribe {client} {declared(lists)}"), receivers)
}

fn declared(lists: Map<Text, LiveList>) -> Text {
  lists.map((name, list) => "{name}: {list.question.text()}").join("; ")
}

fn World.unsubscribe(edit self, client: Str, name: Str) {
  edit screen = @screens.get(client) else return
  if screen.lists.swap_remove(name) is none {
    expect @run("unsubscribe {client} {name}") fails Refusal.not_subscribed(_, _)
  } else {
    expect @run("unsubscribe {client} {name}").is_empty()
  }
}

// Tries each name in turn, until one is that of a live `top` or `bottom`.
fn World.resize(edit self, client: Str) {
  count = sim.one_of([1, 2, 3, 4, Int.max_value()])
  first = Sim.below(query_names.size)
  for name in query_names[first..] + query_names[..first] {
    line = "resize {client} {name} {count}"
    if not @screens.has(client) {
      expect @run(line) fails Refusal.not_connected(_)
    } else if not @screens[client].lists.has(name) {
      expect @run(line) fails Refusal.not_subscribed(_, _)
    } else if @screens[client].lists[name].question.resized(count) is some(question) {
      edit list = @screens[client].lists[name]
      (list.question, list.is_resized) = (question, true)
      return @deliver(@run(line), [client])
    } else {
      expect @run(line) fails Refusal.no_count(_)
    }
  }
}

fn World.pause(edit self, client: Str) {
  edit screen = @screens.get(client) else return
  screen.is_paused = true
  expect @run("pause {client}").is_empty()
}

fn World.resume(edit self, client: Str) {
  edit screen = @screens.get(client) else return
  screen.is_paused = false
  @deliver(@run("resume {client}"), [client])
}

fn World.explain(edit self, client: Str) {
  screen = copy @screens.get(client) else return
  due = @due(screen)
  var expected = List<(Text, List<Text>, Text, Bool)>()
  for name in screen.lists.keys().sorted() {
    list = screen.lists[name]
    if list.cards is none { continue }

    for step in list.question.steps(@durable.history[screen.version else 0]) {
      expected.push((name, step.via, step.question.order.text(), due.has(name)))
    }
  }

  lines = @run("explain {client}").map(event => {
    :examined(line) = event else panic("expected an interval")
    via = (line.via else []).map(value => json.encode(value))
    (copy line.query, via, "{line.index.table} {line.index.fields.join(" ")}", line.due)
  })

  expect lines == expected
}

fn World.disconnect(edit self, client: Str) {
  @offline[client] = @screens.swap_remove(client) else return
  expect @run("disconnect {client}").is_empty()
}

// The engine forgets all that it hasn't saved.
fn World.kill(edit self, folder: Folder = :as_left) {
  Log.line("kill")
  var recovered = Store.new()
  for piece in @durable.checkpoint { recovered.load(piece) }
  for change in @durable.changes { expect recovered.replay(change) }
  @engine = Engine.new(recovered, first_id: 0)
  @runs.push(Run { folder })
  for index in copy @durable.indexes { @query(model.question_on(index)) }
  @staged.clear()
  for client, screen in replace(edit @screens, Map()) { @offline[client] = screen }
}

// The engine may think that the client is still connected, and is further ahead.
fn World.reconnect(edit self, client: Str) {
  var screen = copy @offline.get(client) else return
  screen.is_paused = false
  screen.lists.retain((_, list) => list.cards is not none)
  if screen.lists.is_empty() { return }

  line = "reconnect {client} at {screen.version else 0} {declared(screen.lists)}"
  for index in screen.lists.values().flat_map(list => list.question.orders()) {
    if index.fields.is_empty() or @durable.indexes.has(index) { continue }

    // The index was lost in a restore.
    expect @run(line) fails Refusal.no_index(_)
    expect @run("index {index.text()}").is_empty()
    @durable.indexes.push(index)
  }

  if (screen.version else 0) < @durable.oldest {
    for _, edit list in screen.lists { list.cards = none }  // So we expect each to be reset.
  }

  @screens[client] = screen
  @deliver(@run(line), [client])
}

fn World.compact(edit self) {
  version = Sim.below(@durable.history.size)
  @durable.oldest = max(@durable.oldest, version)
  expect @run("compact {version}")
    == [:compacted(Compacted { oldest: @durable.oldest, version: @latest() })]
}

// The numbers that are skipped stand for the latest rows, so that nothing is touched between them.
fn World.renumber(edit self, above: Int) {
  from = @latest()
  expect @run("renumber {Sim.below(from + 1)}") fails Refusal.not_above_latest(_, _)

  to = above + 1 + Sim.below(3)
  @durable.history.grow_to(to + 1, copy @durable.history[from])
  @durable.oldest = to
  expect @run("renumber {to}") == [:renumbered(Renumbered { from, to })]
}

fn World.back_up(edit self) {
  @kill(:backed_up)
  @backup = @durable
}

// The clients keep what they were told of the versions that are lost.
fn World.restore(edit self) {
  highest_reported = @latest()
  @durable = @backup
  @kill(:restored)
  @renumber(above: highest_reported)
}

// What a step may do, and how many times it's tried in a thousand steps.
table Action  | weight: Int {
  write       | 362
  commit      | 163
  subscribe   | 63
  unsubscribe | 63
  resize      | 60
  reconnect   | 54
  resume      | 46
  add_index   | 46
  query       | 36
  pause       | 27
  explain     | 20
  disconnect  | 18
  compact     | 18
  kill        | 9
  renumber    | 5
  back_up     | 5
  restore     | 5
}

// Has each action as many times as its weight.
const weighted_actions: List<Action> =
  Action.all.flat_map(action => List.filled(action.weight, action))

expect weighted_actions.size == 1000

fn World.step(edit self) {
  client = sim.one_of(client_names)
  match sim.one_of(weighted_actions) {
    :write => @write(sim.one_of(writer_names))
    :commit => @commit(sim.one_of(writer_names))
    :subscribe => @subscribe(client)
    :unsubscribe => @unsubscribe(client, sim.one_of(query_names))
    :resize => @resize(client)
    :reconnect => @reconnect(client)
    :resume => @resume(client)
    :add_index => @add_index(client)
    :query => @query(model.any_question(@durable.indexes))
    :pause => @pause(client)
    :explain => @explain(client)
    :disconnect => @disconnect(client)
    :compact => @compact()
    :kill => @kill()
    :renumber => @renumber(above: @latest())
    :back_up => @back_up()
    :restore => @restore()
  }
}

// Plays a random script against the model, and returns its runs. Each kill begins a new one.
pub fn play(steps: Int) -> List<Run> {
  var world = World {}
  for _ in 0..steps {
    world.step()
    world.check_screens()
  }

  world.kill()
  world.runs
}

test "every client's lists match fresh queries, and only touched queries are rerun" (steps: u8) {
  _ = play(Int(steps) + 200)
}
