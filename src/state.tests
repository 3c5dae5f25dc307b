import ./archive { Limit }
import ./estimate
import ./rack { Plates }
import ./tally { Rewash }

fn load(name: Name, batch: Name? = none) -> Load {
  Load { name, plates: 18, soil_grams: 60, celsius: 15, batch }
}

test "a full pile refuses racks until one comes out" {
  var state = State {}
  for i in 0..1000 { expect state.feed(load("r{i}")) == i }

  expect state.feed(load("extra")) fails :pile_full
  expect state.feed(load("extra", "x")) fails :pile_full
  expect state.locate("extra") is none and state.progress("x") is none

  while state.locate("r0") is not some(:finished(_)) { state.run(1) }

  expect state.feed(load("extra")) == 999
}

test "the oldest record is forgotten first, which frees its name" {
  var state = State { archive: Archive(2) }
  for i in 0..3 { _ = state.feed(load("r{i}")) }
  state.run(600)

  expect state.locate("r0") is none
  expect state.feed(load("r0", each(none, Name("x")))) == 0

  known: Name = each("r1", "r2")
  expect state.feed(load(known)) fails :name_taken
  expect state.feed(load(known, "x")) fails :name_conflict
}

test "the latest 100,000 records are kept" {
  set_time_limit(120s)
  var state = State {}
  for i in 0..=100_000 {
    _ = state.feed(Load { name: "r{i}", plates: 6, soil_grams: 10, celsius: 30 })
    state.run(20)
  }

  state.run(600)
  expect state.locate("r0") is none
  expect state.locate("r1") is some(:finished(_)) and state.locate("r100000") is some(:finished(_))
}

fn State.wash(edit self, load: Load) {
  _ = @feed(load)
  while not @machine.conveyor.racks.is_empty() { @run(1) }
}

// Soil doesn't make sure of a rewash, since dirty water slows the belt.
fn State.run_out(edit self, load: Load) {
  _ = @feed(load)
  while @machine.conveyor.slots.is_empty() { @run(1) }
  @handle(:run_out)
  while not @machine.conveyor.racks.is_empty() { @run(1) }
}

test "a batch counts just the racks that are still known, and is forgotten with the last" {
  var state = State { archive: Archive(2) }
  state.wash(load("a", "x"))
  state.run_out(load("b", "x"))
  expect state.progress("x")?.finished is some(Tally { clean: 1, rewash: 1, clean_plates: 18, .. })

  state.wash(load("c"))
  expect state.progress("x")?.finished is some(Tally { clean: 0, rewash: 1, clean_plates: 0, .. })

  state.wash(load("d"))
  expect state.progress("x") is none
}

fn State.rewashed_names(self, batch: Name) -> List<Name> {
  progress = @progress(batch) else panic("the batch is known")
  progress.finished.latest_rewashes.map(rewash => rewash.rack)
}

test "the latest 100 rewashes are listed, until their records are forgotten" {
  var state = State { archive: Archive(103) }
  names = List.filled_by(103, i => Name("r{i}"))
  for i, name in names {
    state.run_out(load(name, "x"))
    expect state.rewashed_names("x") == names[..i + 1].last_items(100)
  }

  for i in 1..103 {
    state.wash(load("other{i}"))
    expect state.rewashed_names("x") == names[i..].last_items(100)
    expect state.progress("x")?.finished.rewash == 103 - i
  }
}

test "a batch stays rushed when its last record is forgotten, if another of its racks is known" {
  var state = State { archive: Archive(1) }
  state.wash(load("x1", "x"))
  expect state.rush("x") == 0

  // x1 is forgotten while x2 is on the belt, or else in the second that x2 comes out.
  if each(true, false) {
    _ = state.feed(load("a"))
    state.run(1)
  }

  state.wash(load("x2", "x"))
  expect state.locate("x1") is none and state.progress("x")?.is_rushed == true

  state.wash(load("b"))
  expect state.rush("x") is none

  state.wash(load("x3", "x"))
  expect state.progress("x")?.is_rushed == false
}

// ## A slow model
// A clerk follows random batches in a notebook, by the words of README.md, and checks the state
// against it. It takes only the verdicts, and when racks go in and come out, from the state.

type Label = x | y | z
type RackCount = Int where 1 <= it <= 30
type Seconds = Int where 1 <= it <= 300

type Step =
  | feed(RackCount, Label?, Plates)
  | rush(Label)
  | next(Label)
  | happen(Event)
  | wait(Seconds)

type Steps = List<Step> where it.size <= 30

// `number` counts the racks as they're fed.
type Entry { load: Load, number: Int }

type Clerk {
  state: State,
  record_limit: Limit,
  unfinished: List<Entry> = [],
  finished: List<Entry> = [],
  records: List<Record> = [],  // of all the racks that have come out
  rushed: Set<Name> = Set(),
  moved_up: Set<Int> = Set(),
}

fn Clerk.on_belt(self) -> Int { @state.machine.conveyor.slots.size }

fn Clerk.known_records(self, batch: Name) -> List<Record> {
  @records.last_items(@record_limit).filter(record => record.rack.load.batch == batch)
}

fn Clerk.knows(self, batch: Name) -> Bool {
  @unfinished.any(entry => entry.load.batch == batch) or not @known_records(batch).is_empty()
}

fn Clerk.is_rushed(self, entry: Entry) -> Bool {
  entry.load.batch is some(batch) and @rushed.has(batch)
}

// Whether the rack has as many later racks before it as it may, counted afresh from the order.
fn Clerk.has_waited_enough(self, entry: Entry) -> Bool {
  ahead = @unfinished[..@place_of(entry.number)]
  @finished.count(other => other.number > entry.number)
      + ahead.count(other => other.number > entry.number)
    >= 50
}

fn Clerk.move_up(edit self, from: Int) -> Int {
  stop =
    @unfinished[..from].find_last_where(other => @is_rushed(other) or @has_waited_enough(other))
  @move_behind(stop, from)
}

fn Clerk.move_behind(edit self, stop: Int?, from: Int) -> Int {
  entry = @unfinished.remove(from)
  place = max(stop.map(i => i + 1) else 0, @on_belt())
  if place < from { @moved_up.add(entry.number) }
  @unfinished.insert(place, entry)
  place
}

fn Clerk.feed(edit self, batch: Name?, plates: Plates) {
  number = @finished.size + @unfinished.size
  entry = Entry {
    load: Load { name: "r{number}", plates, soil_grams: 60, celsius: 30, batch },
    number,
  }

  @unfinished.push(entry)
  back = @unfinished.size - 1
  ahead = if @is_rushed(entry) { @move_up(back) } else { back }
  expect @state.feed(entry.load) == ahead
}

// A second rush goes through the racks again, and has to find that none can move.
fn Clerk.rush(edit self, batch: Name) {
  moved = @state.rush(batch)
  expect (moved is not none) == @knows(batch)
  if moved is none { return }

  @rushed.add(batch)
  before = copy self
  for entry in before.unfinished[@on_belt()..] {
    if entry.load.batch == batch { _ = @move_up(@place_of(entry.number)) }
  }

  expect moved
    == @unfinished.count(entry => @place_of(entry.number) < before.place_of(entry.number))
}

fn Clerk.put_next(edit self, batch: Name) {
  machine = copy @state.machine
  counts = @state.put_next(batch)
  expect (counts is not none) == @knows(batch)
  expect @state.machine.conveyor.slots == machine.conveyor.slots
  expect @state.machine.conveyor.racks[..@on_belt()] == machine.conveyor.racks[..@on_belt()]
  expect @state.machine.tanks == machine.tanks
  if counts is none { return }

  @rushed.add(batch)
  var gained = 0
  for from in @on_belt()..@unfinished.size {
    entry = @unfinished[from]
    if entry.load.batch != batch { continue }
    stop = @unfinished[..from].find_last_where(
      other => other.load.batch == batch
        or (other.number < entry.number and @has_waited_enough(other))
    )
    gained += Int(@move_behind(stop, from) < from)
  }

  pile = @unfinished[@on_belt()..]
  var held = 0
  for i, entry in pile {
    held += Int(entry.load.batch == batch and pile[..i].any(other => other.load.batch != batch))
  }

  expect counts == NextCounts { moved: gained, held }
}

fn Clerk.place_of(self, number: Int) -> Int {
  @unfinished.find_where(entry => entry.number == number) else panic("it hasn't come out")
}

fn Clerk.wait_one_second(edit self) {
  @state.run(1)
  if @state.machine.conveyor.racks.size == @unfinished.size { return }

  entry = @unfinished.remove(0)
  some(:finished(record)) = @state.locate(entry.load.name) else panic("a rack came out of turn")
  expect record.rack.load == entry.load

  // No rack is starved.
  overtakers = @finished.filter(other => other.number > entry.number)
  expect overtakers.size <= 50
  for other in overtakers {
    expect other.load.batch is not none and other.load.batch != entry.load.batch
    expect @moved_up.has(other.number)
  }

  @finished.push(entry)
  @records.push(record)
  for label in Label.all {
    if not @knows(label.name) { @rushed.swap_remove(label.name) }
  }

  @check_batches()
}

fn Clerk.take_step(edit self, step: Step) {
  match step {
    :feed(count, label, plates) => for _ in 0..count {
      @feed(label.map(it => Name(it.name)), plates)
    }
    :rush(label) => @rush(label.name)
    :next(label) => @put_next(label.name)
    :happen(event) => @state.handle(event)
    :wait(seconds) => for _ in 0..seconds { @wait_one_second() }
  }

  for i, entry in @unfinished[@on_belt()..] {
    expect @state.locate(entry.load.name) == :waiting(@on_belt() + i)
  }

  @check_batches()
}

fn Clerk.check_batches(self) {
  for label in Label.all {
    batch: Name = label.name
    expect (@state.progress(batch) is not none) == @knows(batch)
    progress = @state.progress(batch) else continue
    expect progress.is_rushed == @rushed.has(batch)
    expect progress.on_belt == @unfinished[..@on_belt()].count(entry => entry.load.batch == batch)
    expect progress.waiting == @unfinished[@on_belt()..].count(entry => entry.load.batch == batch)

    clean = @known_records(batch).filter(record => record.verdict is :clean)
    rewashes = @known_records(batch).filter(record => record.verdict is not :clean)
    expect progress.finished.clean == clean.size and progress.finished.rewash == rewashes.size
    expect progress.finished.clean_plates == clean.sum(record => record.rack.load.plates)
    expect progress.finished.latest_rewashes
      == rewashes.last_items(100).map(it => Rewash { rack: it.rack.load.name, verdict: it.verdict })
  }
}

fn follow(steps: [Step], record_limit: Limit) {
  var clerk = Clerk { state: State { archive: Archive(record_limit) }, record_limit }
  for step in steps { clerk.take_step(step) }

  (now, racks_out) = (copy clerk.state.machine.now, clerk.records.size)
  estimates = Label.all.map(label => estimate.of(clerk.state.machine, Name(label.name)))
  clerk.take_step(:happen(:exit_cleared))
  clerk.take_step(:happen(:water_on))
  while not clerk.unfinished.is_empty() { clerk.wait_one_second() }

  for i, label in Label.all {
    records = clerk.records[racks_out..].filter(record => record.rack.load.batch == label.name)
    expect estimates[i].racks == records.size
    expect estimates[i].clear_at == (records.last()?.left_at else now)
  }
}

type FewRecords = Int where 1 <= it <= 40

test "batches are counted, rushed and timed as the clerk says" (steps: Steps, limit: FewRecords) {
  set_time_limit(120s)
  follow(steps, limit)
}

// Random steps seldom pass a rack 50 times, and then rush its batch too.
test "three long batches are rushed in any order" {
  (first, second) = (each(Label.all), each(Label.all))
  round: List<Step> = [
    :feed(2, none, 1),
    :feed(9, :x, 18),
    :feed(20, :y, 1),
    :wait(each(1, 200)),
    :feed(25, :z, 6),
  ]
  follow(round + round + [:rush(first)] + round + [:rush(second)] + round + [:rush(first)], 20)
}

// The rounds are short enough that some racks are held back by the limit of 50, and others aren't.
test "three batches go next in any order, again and again" {
  set_time_limit(120s)
  (first, second) = (each(Label.all), each(Label.all))
  round: List<Step> = [
    :feed(1, none, 1),
    :feed(9, :x, 18),
    :feed(12, :y, 1),
    :wait(each(1, 200)),
    :feed(15, :z, 6),
  ]
  turns: List<Step> = [:next(first), :next(first), :rush(second), :next(second), :rush(first)]
  follow(round + turns + round + turns + round + [:next(:z), :next(:y), :next(:x)] + turns, 20)
}
