// Plays random scripts, and checks each event against the model. The clients here know only what
// their bundles have told them.
import sim { Sim }
import ./model { Question, Snapshot, Task }
import ./rows { Row }
import ./script
import ./store

const client_names: List<Text> = ["ann", "bob", "cy"]
const query_names: List<Text> = ["p", "q", "r"]
const writer_names: List<Text> = ["v", "w"]

// `tasks` is none until the first result arrives.
type LiveList { question: Question, tasks: List<Task>? = none }
type Screen { version: Int? = none, lists: Map<Text, LiveList> = Map(), is_paused: Bool = false }

type World {
  engine: Engine = Engine.new(Store.new()),
  history: List<Snapshot> = [List.filled(model.key_count, none)],
  staged: Map<Text, List<(Int, Task?)>> = Map(),
  screens: Map<Text, Screen> = Map(),
  // What clients held when they lost their connections. They may come back much later.
  offline: Map<Text, Screen> = Map(),
  checkpoint: List<store.Piece> = [],
  saved: List<Change> = [],
  oldest: Int = 0,
}

fn World.latest(self) -> Int { @history.size - 1 }

fn World.run(edit self, line: Str) -> List<Event> {
  Log.line("{line}")
  command = script.parse(line) else panic("the line has a command")
  outcome = @engine.execute(command)
  if outcome.change is some(change) { @saved.push(change) }
  if outcome.needs_checkpoint {
    (@checkpoint, @saved) = ([], [])
    @engine.store.each_piece(piece => @checkpoint.push(piece))
  }

  outcome.events
}

fn task_of(row: Row) -> Task {
  :number(key) = row.key else panic("a task's key is a number")
  (some(rank), some(note)) = (number_in(row, "rank"), number_in(row, "note")) else panic("no task")
  Task { key, group: number_in(row, "group"), rank, note }
}

fn number_in(row: Row, field: Str) -> Int? {
  if row.fields.get(field) is some(:number(number)) { number } else { none }
}

// Returns the queries that have to be run for the client's next bundle: the new ones, and those
// that a write has fallen within since its last.
fn World.due(self, screen: Screen) -> List<Text> {
  screen.lists.keys().sorted().filter(name => {
    list = screen.lists[name]
    list.tasks is none or @is_touched(list.question, screen.version else 0)
  })
}

fn World.is_touched(self, question: Question, since: Int) -> Bool {
  for version in since..@latest() {
    for key, before in @history[version] {
      after = @history[version + 1][key]
      if before == after { continue }
      for side in [before, after] {
        if side is some(task) and question.examines(@history[since], task) { return true }
      }
    }
  }

  false
}

// Expects one bundle for each of these clients and nothing else, and applies them.
fn World.deliver(edit self, events: [Event], clients: [Text]) {
  expect events.size == clients.size
  for at, event in events {
    :bundle(bundle) = event else panic("expected a bundle")
    expect bundle.client == clients[at] and bundle.to == @latest()
    expect bundle.updates.map(update => update.query) == @due(@screens[bundle.client])
    @screens[bundle.client].apply(bundle)
  }
}

fn Screen.apply(edit self, bundle: Bundle) {
  expect bundle.from == @version
  @version = bundle.to
  for update in bundle.updates {
    edit list = @lists[update.query]
    expect update.reset == (list.tasks is none)
    var tasks: List<Task> = list.tasks else []
    removed = update.removed.map(removal => tasks.remove(removal.at))
    expect removed.map(task => rows.Value.number(task.key)) == update.removed.map(gone => gone.key)
    for addition in update.added {
      expect not removed.has(task_of(addition.row))  // A row that stays isn't sent again.
      tasks.insert(addition.at, task_of(addition.row))
    }

    list.tasks = tasks
  }
}

fn World.check_screens(self) {
  for _, screen in @screens {
    for _, list in screen.lists {
      if list.tasks is some(tasks) {
        expect tasks == list.question.answer(@history[screen.version else 0])
      }

      expect screen.is_paused or list.tasks == list.question.answer(@history[@latest()])
    }
  }
}

fn World.write(edit self, writer: Str) {
  key = Sim.below(model.key_count)
  task = if Sim.below(4) == 0 { none } else { model.any_task(key) }
  line = if task is some(new) { "put {writer} t {new.text()}" } else { "delete {writer} t {key}" }
  expect @run(line).is_empty()
  @staged.get_or_insert(writer, []).push((key, task))
}

fn World.commit(edit self, writer: Str) {
  writes = @staged.swap_remove(writer) else return
  if Sim.below(10) == 0 {
    expect @run("abort {writer}").is_empty()
    return
  }

  var snapshot = copy @history[@latest()]
  for (key, task) in writes { snapshot[key] = task }
  @history.push(snapshot)

  events = @run("commit {writer}")
  expect events[0] == :committed(Committed { writer, version: @latest() })
  touched = @screens.keys().filter(name => {
    not @screens[name].is_paused and not @due(@screens[name]).is_empty()
  })

  @deliver(events[1..], touched.sorted())
}

fn World.query(edit self) {
  question = model.any_question()
  version = Sim.below(@history.size)
  if version < @oldest {
    expect @run("query at {version} {question.text()}") fails Refusal.forgotten_version(_, _)
    return
  }

  [:result(found)] = @run("query at {version} {question.text()}") else panic("expected a result")
  expect found.rows.map(row => task_of(row)) == question.answer(@history[version])
}

// Subscribes to a query, or unsubscribes if the client has one of that name.
fn World.toggle(edit self, client: Str, name: Str) {
  edit screen = @screens.get_or_insert(client, Screen {})
  if screen.lists.swap_remove(name) is not none {
    expect @run("unsubscribe {client} {name}").is_empty()
    return
  }

  question = model.any_question()
  screen.lists[name] = LiveList { question }
  receivers: List<Text> = if screen.is_paused { [] } else { [client] }
  @deliver(@run("subscribe {client} {name}: {question.text()}"), receivers)
}

fn World.pause(edit self, client: Str) {
  edit screen = @screens.get(client) else return
  screen.is_paused = true
  expect @run("pause {client}").is_empty()
}

fn World.resume(edit self, client: Str) {
  edit screen = @screens.get(client) else return
  screen.is_paused = false
  @deliver(@run("resume {client}"), [client])
}

fn World.disconnect(edit self, client: Str) {
  @offline[client] = @screens.swap_remove(client) else return
  expect @run("disconnect {client}").is_empty()
}

// The engine forgets all that it hasn't saved.
fn World.kill(edit self) {
  Log.line("kill")
  var recovered = Store.new()
  for piece in @checkpoint { recovered.load(piece) }
  for change in @saved { expect recovered.replay(change) }
  @engine = Engine.new(recovered)
  @staged.clear()
  for client, screen in replace(edit @screens, Map()) { @offline[client] = screen }
}

// The engine may think that the client is still connected, and is further ahead.
fn World.reconnect(edit self, client: Str) {
  var screen = copy @offline.get(client) else return
  screen.is_paused = false
  screen.lists.retain((_, list) => list.tasks is not none)
  if screen.lists.is_empty() { return }

  held = screen.lists.map((name, list) => "{name}: {list.question.text()}").join("; ")
  line = "reconnect {client} at {screen.version else 0} {held}"
  if (screen.version else 0) < @oldest {
    for _, edit list in screen.lists { list.tasks = none }  // So we expect each to be reset.
  }

  @screens[client] = screen
  @deliver(@run(line), [client])
}

fn World.compact(edit self) {
  version = Sim.below(@history.size)
  @oldest = max(@oldest, version)
  expect @run("compact {version}")
    == [:compacted(Compacted { oldest: @oldest, version: @latest() })]
}

fn World.step(edit self) {
  client = sim.one_of(client_names)
  match Sim.below(100) {
    0..=34 => @write(sim.one_of(writer_names))
    35..=59 => @commit(sim.one_of(writer_names))
    60..=63 => @query()
    64..=67 => @pause(client)
    68..=73 => @resume(client)
    74..=75 => @disconnect(client)
    76 => @kill()
    77..=81 => @reconnect(client)
    82 => @compact()
    else => @toggle(client, sim.one_of(query_names))
  }
}

test "every client's lists match fresh queries, and only touched queries are rerun" (steps: u8) {
  var world = World {}
  for line in model.index_lines { _ = world.run(line) }
  for _ in 0..Int(steps) + 50 {
    world.step()
    world.check_screens()
  }
}
