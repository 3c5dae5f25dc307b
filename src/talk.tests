// Requests and their replies at exact seconds, on a machine whose clock the test moves by hand.
import ./rack { Load }

with Shared = state.new()

fn ask(line: Str) -> Text {
  run_command(protocol.parse(line.bytes) else panic("bad line: {line}"))
}

fn run_until(second: Int) {
  shared_state.change(Shared, (state, _) => state.run(second - state.machine.now))
}

// Feeds `count` racks, whose names are the batch's first letter and a number from 1.
fn feed_batch(batch: Str, count: Int, values: Str = "18 40 10") {
  for i in 1..=count {
    expect ask("FEED {batch[..1]}{i} {values} {batch}").starts_with("OK ahead=")
  }
}

fn left_at(rack: Str) -> Int {
  second = ask("RACK {rack}").words().filter_map(word => word.strip_prefix("left_at=")?.to_int())
  second.first() else panic("{rack} hasn't come out")
}

test "a rushed dessert comes out before the mains, when its estimate said" {
  _ = ask("EXIT BLOCKED")
  feed_batch("mains", 60)
  feed_batch("dessert", 5, "18 20 10")
  expect ask("ESTIMATE dessert") == "OK racks=5 seconds=2195 clear_at=2195 assuming=exit_clear"

  expect ask("RUSH dessert") == "OK moved=5"
  expect ask("RUSH dessert") == "OK moved=0"
  expect ask("RACK d1") == "OK state=waiting ahead=0"
  expect ask("RACK m1") == "OK state=waiting ahead=5"
  expect ask("ESTIMATE dessert") == "OK racks=5 seconds=221 clear_at=221 assuming=exit_clear"
  expect ask("ESTIMATE mains") == "OK racks=60 seconds=2193 clear_at=2193 assuming=exit_clear"
  expect ask("ESTIMATE") == "OK racks=65 seconds=2193 clear_at=2193 assuming=exit_clear"

  _ = ask("EXIT CLEAR")
  run_until(221)
  expect left_at("d5") == 221
  expect ask("BATCH dessert")
    == "OK waiting=0 on_belt=0 clean=5 rewash=0 clean_plates=90 rushed=yes"
  expect ask("REWASHES dessert") == "OK 0"
}

test "a rushed rack doesn't pass a rack of any rushed batch" {
  _ = ask("EXIT BLOCKED")
  for (rack, batch) in [("a", ""), ("x1", "x"), ("y1", "y"), ("b", ""), ("x2", "x")] {
    _ = ask("FEED {rack} 18 40 10 {batch}")
  }

  expect ask("RUSH y") == "OK moved=1"
  expect ask("RUSH x") == "OK moved=2"
  expect ask("FEED y2 18 40 10 y") == "OK ahead=3"

  _ = ask("EXIT CLEAR")
  run_until(600)
  expect ["y1", "x1", "x2", "y2", "a", "b"].map(rack => left_at(rack)).is_sorted()
}

test "a rushed rack doesn't pass the racks on the belt" {
  for rack in ["a", "b", "c"] { _ = ask("FEED {rack} 18 40 10") }
  run_until(30)
  expect ask("FEED x1 18 40 10 x") == "OK ahead=3"
  expect ask("RUSH x") == "OK moved=1"
  expect ask("RACK x1") == "OK state=waiting ahead=2"
  expect ask("ESTIMATE x") == "OK racks=1 seconds=124 clear_at=154 assuming=nothing"

  run_until(600)
  expect ["a", "b", "x1", "c"].map(rack => left_at(rack)) == [106, 132, 154, 174]
}

test "a rack that has been passed 50 times keeps its place" {
  _ = ask("EXIT BLOCKED")
  _ = ask("FEED a 18 40 10")
  feed_batch("x", 51)
  expect ask("RUSH x") == "OK moved=50"
  expect ask("RACK x50") == "OK state=waiting ahead=49"
  expect ask("RACK a") == "OK state=waiting ahead=50"
  expect ask("RACK x51") == "OK state=waiting ahead=51"

  expect ask("FEED b 18 40 10") == "OK ahead=52"
  expect ask("FEED x52 18 40 10 x") == "OK ahead=52"
  expect ask("RACK b") == "OK state=waiting ahead=53"
}

test "a batch's rewashes are listed in the order they came out" {
  _ = ask("FEED p 18 40 10 x")
  run_until(200)
  _ = ask("FEED q 1 100 10 x")
  run_until(600)
  _ = ask("FEED r 12 40 10 x")
  run_until(610)
  expect ask("BATCH x") == "OK waiting=0 on_belt=1 clean=1 rewash=1 clean_plates=18 rushed=no"

  _ = ask("RUNOUT")
  run_until(800)
  expect ask("REWASHES x") == "OK 2\nrack=q reason=still_soiled\nrack=r reason=short_wash"
  expect ask("ESTIMATE x") == "OK racks=0 seconds=0 clear_at=800 assuming=nothing"
  expect ask("RUSH x") == "OK moved=0"
}

test "a rushed rack counts toward the limit of 1,000, and one that's refused passes nobody" {
  feed_batch("mains", 999)
  feed_batch("x", 1)
  expect ask("RUSH x") == "OK moved=1"
  expect ask("FEED x2 18 40 10 x") == "ERR pile_full"
  expect ask("FEED x1 18 40 10 x") == "ERR name_taken"
  expect ask("RACK m1") == "OK state=waiting ahead=1"
}

// Washes light racks with no batch, until the last has come out.
fn wash_others(first: Int, count: Int) {
  shared_state.change(Shared, (state, _) => {
    for i in first..first + count {
      _ = state.feed(Load { name: "r{i}", plates: 6, soil_grams: 10, celsius: 30 })
      state.run(20)
    }

    while not state.machine.conveyor.racks.is_empty() { state.run(1) }
  })
}

test "a batch is forgotten with its last record, and its name then starts a new one" {
  set_time_limit(120s)
  feed_batch("x", 2, "1 0 60")
  _ = ask("RUSH x")
  run_until(200)

  wash_others(0, 99_999)
  expect ask("RACK x1") == "ERR unknown_rack"
  expect ask("BATCH x") == "OK waiting=0 on_belt=0 clean=1 rewash=0 clean_plates=1 rushed=yes"

  wash_others(99_999, 1)
  expect ask("BATCH x") == "ERR unknown_batch"

  _ = ask("FEED x3 1 0 60 x")
  expect ask("BATCH x") == "OK waiting=1 on_belt=0 clean=0 rewash=0 clean_plates=0 rushed=no"
}
