// Requests and their replies at exact seconds, on a machine whose clock the test moves by hand.
import ./helpers { number }
import ./rack { Load }

with Shared = state.new()

fn ask(line: Str) -> Text {
  run_command(protocol.parse(line.bytes) else panic("bad line: {line}"))
}

fn run_until(second: Int) {
  shared_state.change(Shared, (state, _) => state.run(second - state.machine.now))
}

// Feeds `count` racks, whose names are the batch's first letter and a number from 1.
fn feed_batch(batch: Str, count: Int, values: Str = "18 40 10") {
  for i in 1..=count {
    expect ask("FEED {batch[..1]}{i} {values} {batch}").starts_with("OK ahead=")
  }
}

fn left_at(rack: Str) -> Int { number(ask("RACK {rack}"), "left_at") }

test "a rushed dessert comes out before the mains, when its estimate said" {
  _ = ask("EXIT BLOCKED")
  feed_batch("mains", 60)
  feed_batch("dessert", 5, "18 20 10")
  expect ask("ESTIMATE dessert") == "OK racks=5 seconds=2195 clear_at=2195 assuming=exit_clear"

  expect ask("RUSH dessert") == "OK moved=5"
  expect ask("RUSH dessert") == "OK moved=0"
  expect ask("RACK d1") == "OK state=waiting ahead=0"
  expect ask("RACK m1") == "OK state=waiting ahead=5"
  expect ask("ESTIMATE dessert") == "OK racks=5 seconds=221 clear_at=221 assuming=exit_clear"
  expect ask("ESTIMATE mains") == "OK racks=60 seconds=2193 clear_at=2193 assuming=exit_clear"
  expect ask("ESTIMATE") == "OK racks=65 seconds=2193 clear_at=2193 assuming=exit_clear"

  _ = ask("EXIT CLEAR")
  run_until(221)
  expect left_at("d5") == 221
  expect ask("BATCH dessert")
    == "OK waiting=0 on_belt=0 clean=5 rewash=0 clean_plates=90 rushed=yes"
  expect ask("REWASHES dessert") == "OK 0"
}

test "a rushed rack doesn't pass a rack of any rushed batch" {
  _ = ask("EXIT BLOCKED")
  for (rack, batch) in [("a", ""), ("x1", "x"), ("y1", "y"), ("b", ""), ("x2", "x")] {
    _ = ask("FEED {rack} 18 40 10 {batch}")
  }

  expect ask("RUSH y") == "OK moved=1"
  expect ask("RUSH x") == "OK moved=2"
  expect ask("FEED y2 18 40 10 y") == "OK ahead=3"

  _ = ask("EXIT CLEAR")
  run_until(600)
  expect ["y1", "x1", "x2", "y2", "a", "b"].map(rack => left_at(rack)).is_sorted()
}

test "a rushed rack doesn't pass the racks on the belt" {
  for rack in ["a", "b", "c"] { _ = ask("FEED {rack} 18 40 10") }
  run_until(30)
  expect ask("FEED x1 18 40 10 x") == "OK ahead=3"
  expect ask("RUSH x") == "OK moved=1"
  expect ask("RACK x1") == "OK state=waiting ahead=2"
  expect ask("ESTIMATE x") == "OK racks=1 seconds=124 clear_at=154 assuming=nothing"

  run_until(600)
  expect ["a", "b", "x1", "c"].map(rack => left_at(rack)) == [106, 132, 154, 174]
}

test "a rack that has been passed 50 times keeps its place" {
  _ = ask("EXIT BLOCKED")
  _ = ask("FEED a 18 40 10")
  feed_batch("x", 51)
  expect ask("RUSH x") == "OK moved=50"
  expect ask("RACK x50") == "OK state=waiting ahead=49"
  expect ask("RACK a") == "OK state=waiting ahead=50"
  expect ask("RACK x51") == "OK state=waiting ahead=51"

  expect ask("FEED b 18 40 10") == "OK ahead=52"
  expect ask("FEED x52 18 40 10 x") == "OK ahead=52"
  expect ask("RACK b") == "OK state=waiting ahead=53"
}

test "a batch's rewashes are listed in the order they came out" {
  _ = ask("FEED p 18 40 10 x")
  run_until(200)
  _ = ask("FEED q 1 100 10 x")
  run_until(600)
  _ = ask("FEED r 12 40 10 x")
  run_until(610)
  expect ask("BATCH x") == "OK waiting=0 on_belt=1 clean=1 rewash=1 clean_plates=18 rushed=no"

  _ = ask("RUNOUT")
  run_until(800)
  expect ask("REWASHES x") == "OK 2\nrack=q reason=still_soiled\nrack=r reason=short_wash"
  expect ask("ESTIMATE x") == "OK racks=0 seconds=0 clear_at=800 assuming=nothing"
  expect ask("RUSH x") == "OK moved=0"
}

test "a rushed rack counts toward the limit of 1,000, and one that's refused passes nobody" {
  feed_batch("mains", 999)
  feed_batch("x", 1)
  expect ask("RUSH x") == "OK moved=1"
  expect ask("FEED x2 18 40 10 x") == "ERR pile_full"
  expect ask("FEED x1 18 40 10 x") == "ERR name_taken"
  expect ask("RACK m1") == "OK state=waiting ahead=1"
}

// Feeds racks whose names are one letter to no batch, and the others to that of their first letter.
fn feed_each(racks: [Str]) {
  for rack in racks {
    batch = if rack.size > 1 { rack[..1] } else { "" }
    expect ask("FEED {rack} 18 40 10 {batch}").starts_with("OK ahead=")
  }
}

fn expect_pile(racks: [Str]) {
  for i, rack in racks { expect ask("RACK {rack}") == "OK state=waiting ahead={i}" }
}

test "the top table's racks go next, ahead of the rushed mains" {
  _ = ask("EXIT BLOCKED")
  feed_batch("mains", 40)
  feed_batch("top", 2, "18 20 10")
  expect ask("RUSH mains") == "OK moved=0" and ask("RUSH top") == "OK moved=0"
  expect ask("ESTIMATE top") == "OK racks=2 seconds=1411 clear_at=1411 assuming=exit_clear"

  expect ask("NEXT top") == "OK moved=2"
  expect ask("NEXT top") == "OK moved=0"
  expect_pile(["t1", "t2", "m1"])
  expect ask("ESTIMATE top") == "OK racks=2 seconds=134 clear_at=134 assuming=exit_clear"
  expect ask("ESTIMATE mains") == "OK racks=40 seconds=1403 clear_at=1403 assuming=exit_clear"

  _ = ask("EXIT CLEAR")
  run_until(1403)
  expect ask("RACK t2").starts_with("OK state=finished verdict=clean ")
  expect left_at("t2") == 134 and left_at("m40") == 1403
}

test "the latest NEXT wins, and a RUSH doesn't undo it" {
  _ = ask("EXIT BLOCKED")
  feed_each(["a", "x1", "y1", "b", "x2", "y2"])
  expect ask("NEXT x") == "OK moved=2"
  expect ask("BATCH x") == "OK waiting=2 on_belt=0 clean=0 rewash=0 clean_plates=0 rushed=yes"

  expect ask("NEXT y") == "OK moved=2"
  expect_pile(["y1", "y2", "x1", "x2", "a", "b"])
  expect ask("RUSH x") == "OK moved=0"
  expect ask("NEXT x") == "OK moved=2"

  _ = ask("EXIT CLEAR")
  run_until(600)
  expect ["x1", "x2", "y1", "y2", "a", "b"].map(rack => left_at(rack)).is_sorted()
}

test "NEXT acts once, so a rack that's fed afterwards is only rushed" {
  _ = ask("EXIT BLOCKED")
  _ = ask("WATER OFF")
  feed_each(["a", "y1", "x1"])
  expect ask("RUSH y") == "OK moved=1" and ask("NEXT x") == "OK moved=1"
  expect ask("FEED x2 18 40 10 x") == "OK ahead=2"
  expect_pile(["x1", "y1", "x2", "a"])

  expect ask("NEXT x") == "OK moved=1"
  expect_pile(["x1", "x2", "y1", "a"])
}

test "NEXT doesn't pass the racks on the belt" {
  feed_batch("y", 3)
  _ = ask("RUSH y")
  run_until(30)
  expect ask("FEED x1 18 40 10 x") == "OK ahead=3"
  expect ask("NEXT x") == "OK moved=1"
  expect ask("RACK x1") == "OK state=waiting ahead=2"
  expect ask("ESTIMATE x") == "OK racks=1 seconds=124 clear_at=154 assuming=nothing"
  expect ask("ESTIMATE y") == "OK racks=3 seconds=144 clear_at=174 assuming=nothing"

  run_until(600)
  expect ["y1", "y2", "x1", "y3"].map(rack => left_at(rack)) == [106, 132, 154, 174]
}

test "NEXT works during a run-out or a dump, and changes nothing on the belt or in the tanks" {
  feed_batch("mains", 12, "18 400 10")
  feed_batch("x", 1)
  if each(true, false) {
    run_until(30)
    _ = ask("RUNOUT")
  } else {
    while not ask("STATUS").contains(" limited_by=dump ") {
      shared_state.change(Shared, (state, _) => state.run(1))
    }
  }

  requests = ["STATUS", "TANKS", "RACK m1", "RACK m2"]
  before = requests.map(line => ask(line))
  expect ask("NEXT x") == "OK moved=1"
  expect requests.map(line => ask(line)) == before

  on_belt = shared_state.read(Shared, state => state.machine.conveyor.slots.size)
  expect ask("RACK x1") == "OK state=waiting ahead={on_belt}"
  estimate = ask("ESTIMATE x")
  run_until(3600)
  expect estimate.ends_with(" clear_at={left_at("x1")} assuming=nothing")
}

test "NEXT makes a batch rushed even if none of its racks is waiting" {
  feed_batch("x", 1)
  run_until(10)
  expect ask("NEXT x") == "OK moved=0"
  expect ask("BATCH x") == "OK waiting=0 on_belt=1 clean=0 rewash=0 clean_plates=0 rushed=yes"
}

test "NEXT doesn't put a 51st later rack before any rack, rushed or not" {
  first = each("a", "y1")
  feed_each([first])
  _ = ask("RUSH y")
  feed_batch("x", 51)
  expect ask("NEXT x") == "OK moved=50 held=1"
  expect ask("NEXT x") == "OK moved=0 held=1"
  expect ask("RACK {first}") == "OK state=waiting ahead=50"
  expect ask("RACK x51") == "OK state=waiting ahead=51"

  // Another batch still gets as far as it can.
  feed_batch("top", 1)
  expect ask("NEXT top") == "OK moved=1 held=1"
  expect ask("RACK t1") == "OK state=waiting ahead=51"
}

test "two batches can take the front from each other any number of times" {
  feed_each(["a"])
  feed_batch("x", 20)
  feed_batch("y", 30)
  for _ in 0..60 {
    expect ask("NEXT y") == "OK moved=30" and ask("RACK y1") == "OK state=waiting ahead=0"
    expect ask("NEXT x") == "OK moved=20" and ask("RACK x1") == "OK state=waiting ahead=0"
  }
}

test "a batch of over 50 goes next in full, past racks that were fed after it" {
  feed_batch("mains", 60)
  feed_batch("top", 2)
  expect ask("NEXT top") == "OK moved=2"
  expect ask("NEXT mains") == "OK moved=60"
  expect ask("RACK t1") == "OK state=waiting ahead=60"
}

test "racks that NEXT moved count toward the 50 that stop a RUSH" {
  feed_each(["a"])
  feed_batch("x", 49)
  feed_batch("y", 2)
  expect ask("NEXT x") == "OK moved=49" and ask("RUSH y") == "OK moved=1"
  expect ask("RACK a") == "OK state=waiting ahead=50"
}

// Blocks the exit, and feeds `a` with no batch and then this many mains.
fn feed_mains_behind_one_rack(count: Int) {
  _ = ask("EXIT BLOCKED")
  feed_each(["a"])
  feed_batch("mains", count)
}

test "NEXT says that it was held back, until the rack that held it has gone in" {
  feed_mains_behind_one_rack(50)
  feed_batch("top", 2, "18 20 10")
  expect ask("RUSH mains") == "OK moved=50"
  expect ask("NEXT top") == "OK moved=0 held=2"
  expect ask("NEXT top") == "OK moved=0 held=2"
  expect ask("RACK t1") == "OK state=waiting ahead=51"
  expect ask("RUSH top") == "OK moved=0"

  _ = ask("EXIT CLEAR")
  while ask("RACK a").starts_with("OK state=waiting ") {
    expect ask("NEXT top") == "OK moved=0 held=2"
    shared_state.change(Shared, (state, _) => state.run(1))
  }

  expect ask("NEXT top") == "OK moved=0"
}

test "NEXT counts just the racks that didn't reach the front as held" {
  (mains, held, t2_ahead) = each((49, " held=1", 51), (48, "", 1))
  feed_mains_behind_one_rack(mains)
  feed_batch("top", 2, "18 20 10")
  expect ask("RUSH mains") == "OK moved={mains}"
  expect ask("NEXT top") == "OK moved={50 - mains}{held}"
  expect ask("NEXT top") == "OK moved=0{held}"
  expect ask("RACK t1") == "OK state=waiting ahead=0"
  expect ask("RACK t2") == "OK state=waiting ahead={t2_ahead}"
}

test "a rack that NEXT moves part of the way counts as both moved and held" {
  feed_mains_behind_one_rack(50)
  feed_each(["b"])
  feed_batch("top", 1)
  _ = ask("RUSH mains")
  expect ask("NEXT top") == "OK moved=1 held=1"
  expect ask("RACK t1") == "OK state=waiting ahead=51"
}

type Label = x | y | z
type RackCount = Int where 1 <= it <= 60
type Seconds = Int where 1 <= it <= 300
type Step = feed(RackCount, Label?) | rush(Label) | next(Label) | wait(Seconds)
type Steps = List<Step> where it.size <= 16

// The batches of the racks that RACK says are waiting, frontmost first. Rack i is in `batches[i]`.
fn waiting_batches(batches: [Label?]) -> List<Label?> {
  var pile = List<(Int, Label?)>()
  for i, batch in batches {
    ahead = ask("RACK r{i}").strip_prefix("OK state=waiting ahead=")?.to_int() else continue
    pile.push((ahead, batch))
  }

  pile.sorted_by(((ahead, _)) => ahead).map(((_, batch)) => batch)
}

test "NEXT owns up to each of its racks that RACK shows behind another batch's" (steps: Steps) {
  set_time_limit(120s)
  var batches = List<Label?>(), now = 0
  for step in steps + Label.all.map(label => Step.next(label)) {
    match step {
      :feed(count, batch) => for _ in 0..count {
        expect ask("FEED r{batches.size} 6 10 30 {batch?.name else ""}").starts_with("OK ")
        batches.push(batch)
      }
      :rush(batch) => expect not ask("RUSH {batch.name}").contains("held")
      :next(batch) => {
        reply = ask("NEXT {batch.name}")
        var held = 0, is_behind_another = false
        for waiting in waiting_batches(batches) {
          if waiting != batch { is_behind_another = true } else if is_behind_another { held += 1 }
        }

        expect if held == 0 { not reply.contains("held") } else { reply.ends_with(" held={held}") }
      }
      :wait(seconds) => {
        now += seconds
        run_until(now)
      }
    }
  }
}

test "a dirty rack that reuses a clean one's name isn't taken for a retry" {
  _ = ask("FEED table-1 18 40 10 mains")
  run_until(200)
  expect ask("FEED table-1 20 300 5 mains") == "ERR name_conflict"
  expect ask("FEED table-1 18 40 10 mains") == "ERR name_taken"
  expect ask("RACK table-1").contains(" verdict=clean fed_at=0 entered_at=0 left_at=94 ")
  expect ask("BATCH mains") == "OK waiting=0 on_belt=0 clean=1 rewash=0 clean_plates=18 rushed=no"
}

test "STATUS shows a run-out from when it's asked for until its last rack comes out" {
  for i in 1..=5 { _ = ask("FEED r{i} 18 40 10") }
  run_until(78)
  _ = ask("EXIT BLOCKED")
  blocked = "OK now=78 pile=1 on_belt=4 belt_mm_s=0 limited_by=exit_blocked sprays=off supply=on"
    + " water_used_ml=160600 detergent_used_mg=104854"
  expect ask("STATUS") == blocked

  _ = ask("RUNOUT")
  expect ask("STATUS") == "{blocked} runout=waiting"

  run_until(100)
  _ = ask("EXIT CLEAR")
  for second in 100..=180 {
    run_until(second)
    expect ask("STATUS").ends_with(" runout=running")
  }

  run_until(181)
  expect left_at("r4") == 181 and not ask("STATUS").contains("runout")

  run_until(275)
  for i in 1..=4 { expect ask("RACK r{i}").contains(" verdict=rewash ") }
  expect ask("RACK r5").contains(" verdict=clean ") and left_at("r5") == 275
}

test "STATUS shows no run-out for an empty tunnel, and one that's under way can be made to wait" {
  for line in ["EXIT BLOCKED", "FEED a 18 40 10", "RUNOUT"] { _ = ask(line) }
  expect not ask("STATUS").contains("runout")

  _ = ask("EXIT CLEAR")
  run_until(10)
  expect ask("RACK a").starts_with("OK state=on_belt ")
  expect ask("FEED a 18 40 10 x") == "ERR name_conflict"

  _ = ask("RUNOUT")
  expect ask("STATUS").ends_with(" runout=running")

  _ = ask("EXIT BLOCKED")
  expect ask("STATUS").ends_with(" runout=waiting")
}

test "a batch carries over to a later banquet only if its name does" {
  _ = ask("FEED earlier 18 40 10 mains")
  _ = ask("RUSH mains")
  run_until(24 * 3600)

  (mains, moved, seconds, earlier) = each(
    ("mains", 0, 1418, "clean=1 rewash=0 clean_plates=18 rushed=yes"),
    ("mains-2027-01-10", 2, 134, "clean=0 rewash=0 clean_plates=0 rushed=no"),
  )
  _ = ask("EXIT BLOCKED")
  feed_batch(mains, 40)
  feed_batch("dessert", 2, "18 20 10")
  expect ask("RUSH dessert") == "OK moved={moved}"
  expect ask("ESTIMATE dessert").starts_with("OK racks=2 seconds={seconds} ")
  expect ask("BATCH {mains}") == "OK waiting=40 on_belt=0 {earlier}"
}

// Washes light racks with no batch, until the last has come out.
fn wash_others(first: Int, count: Int) {
  shared_state.change(Shared, (state, _) => {
    for i in first..first + count {
      _ = state.feed(Load { name: "r{i}", plates: 6, soil_grams: 10, celsius: 30 })
      state.run(20)
    }

    while not state.machine.conveyor.racks.is_empty() { state.run(1) }
  })
}

test "a batch is forgotten with its last record, and its name then starts a new one" {
  set_time_limit(120s)
  feed_batch("x", 2, "1 0 60")
  _ = ask("RUSH x")
  run_until(200)

  wash_others(0, 99_999)
  expect ask("RACK x1") == "ERR unknown_rack"
  expect ask("BATCH x") == "OK waiting=0 on_belt=0 clean=1 rewash=0 clean_plates=1 rushed=yes"

  wash_others(99_999, 1)
  expect ask("BATCH x") == "ERR unknown_batch"

  _ = ask("FEED x3 1 0 60 x")
  expect ask("BATCH x") == "OK waiting=1 on_belt=0 clean=0 rewash=0 clean_plates=0 rushed=no"
}

test "a rack that's run out is clean if it has had its last second of rinse" {
  _ = ask("FEED a 20 500 10 x")
  run_until(140)
  _ = ask("RUNOUT")
  run_until(150)
  expect ask("RACK a")
    == "OK state=finished verdict=clean fed_at=0 entered_at=0 left_at=145 wash_s=64 rinse_s=10"
      + " rinse_c=86.0 plates_c=79.2 soil_mg=12 detergent_mg=0"
  expect ask("REWASHES x") == "OK 0"
}

test "a rack that's run out a second sooner has had a short rinse" {
  _ = ask("FEED a 20 500 10 x")
  run_until(139)
  _ = ask("RUNOUT")
  run_until(150)
  record = ask("RACK a")
  expect record.starts_with("OK state=finished verdict=rewash reason=short_rinse ")
  expect record.contains(" left_at=145 ") and record.contains(" rinse_s=9 ")
  expect ask("REWASHES x") == "OK 1\nrack=a reason=short_rinse"
}

test "a dump waits for the water, and STATUS blames it only once a rack is waiting" {
  for rack in ["a", "b"] { _ = ask("FEED {rack} 20 500 10") }
  run_until(260)
  _ = ask("WATER OFF")
  run_until(400)
  wash = copy ask("TANKS").lines()[2]
  expect wash.starts_with("tank=wash ")
  expect wash.contains(" soil_ppm=6858 ") and wash.ends_with(" dumps=0")
  expect ask("STATUS").contains(" limited_by=no_racks ")

  _ = ask("FEED c 18 40 10")
  expect ask("STATUS").contains(" limited_by=dump ")
  expect ask("ESTIMATE") == "OK racks=1 seconds=235 clear_at=635 assuming=water_on"

  _ = ask("WATER ON")
  run_until(635)
  expect ask("RACK c").contains(" verdict=clean fed_at=400 entered_at=491 left_at=635 ")
}

test "an estimate allows for a run-out, and repeating the RUNOUT changes nothing" {
  for i in 1..=5 { _ = ask("FEED r{i} 18 40 10") }
  run_until(78)
  for line in ["EXIT BLOCKED", "RUNOUT"] { _ = ask(line) }
  expect ask("ESTIMATE") == "OK racks=5 seconds=175 clear_at=253 assuming=exit_clear"

  run_until(100)
  for line in ["RUNOUT", "EXIT CLEAR"] { _ = ask(line) }
  run_until(130)
  _ = ask("RUNOUT")
  expect ask("ESTIMATE") == "OK racks=4 seconds=145 clear_at=275 assuming=nothing"

  run_until(275)
  expect ask("RACK r5").contains(" verdict=clean fed_at=0 entered_at=181 left_at=275 ")
}

test "a rack is rewashed under a new name, and its batch still lists the first try" {
  _ = ask("FEED q 1 100 10 x")
  run_until(200)
  expect ask("RACK q").contains(" reason=still_soiled ")
  expect ask("FEED q 1 100 10 x") == "ERR name_taken"
  expect ask("NEXT x") == "OK moved=0"

  _ = ask("EXIT BLOCKED")
  expect ask("FEED a 18 40 10") == "OK ahead=0"
  expect ask("FEED q2 1 5 50 x") == "OK ahead=0"

  _ = ask("EXIT CLEAR")
  run_until(400)
  expect ask("BATCH x") == "OK waiting=0 on_belt=0 clean=1 rewash=1 clean_plates=1 rushed=yes"
  expect ask("REWASHES x") == "OK 1\nrack=q reason=still_soiled"
}
