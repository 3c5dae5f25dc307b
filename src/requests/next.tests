// NEXT: where it puts a batch, and what it says of the racks that it had to leave behind.
import shared_state
import ../state { Shared }
import ../talk { ask, feed_batch, feed_each, left_at, run_one_second, run_until }

with Shared = state.new()

fn expect_pile(racks: [Str]) {
  for i, rack in racks { expect ask("RACK {rack}") == "OK state=waiting ahead={i}" }
}

// ## Going to the front

test "the top table's racks go next, ahead of the rushed mains" {
  _ = ask("EXIT BLOCKED")
  feed_batch("mains", 40)
  feed_batch("top", 2, "18 20 10")
  expect ask("RUSH mains") == "OK moved=0" and ask("RUSH top") == "OK moved=0"
  expect ask("ESTIMATE top") == "OK racks=2 seconds=1411 clear_at=1411 assuming=exit_clear"

  expect ask("NEXT top") == "OK moved=2"
  expect ask("NEXT top") == "OK moved=0"
  expect_pile(["t1", "t2", "m1"])
  expect ask("ESTIMATE top") == "OK racks=2 seconds=134 clear_at=134 assuming=exit_clear"
  expect ask("ESTIMATE mains") == "OK racks=40 seconds=1403 clear_at=1403 assuming=exit_clear"

  _ = ask("EXIT CLEAR")
  run_until(1403)
  expect ask("RACK t2").starts_with("OK state=finished verdict=clean ")
  expect left_at("t2") == 134 and left_at("m40") == 1403
}

test "the latest NEXT wins, and a RUSH doesn't undo it" {
  _ = ask("EXIT BLOCKED")
  feed_each(["a", "x1", "y1", "b", "x2", "y2"])
  expect ask("NEXT x") == "OK moved=2"
  expect ask("BATCH x") == "OK waiting=2 on_belt=0 clean=0 rewash=0 clean_plates=0 rushed=yes"

  expect ask("NEXT y") == "OK moved=2"
  expect_pile(["y1", "y2", "x1", "x2", "a", "b"])
  expect ask("RUSH x") == "OK moved=0"
  expect ask("NEXT x") == "OK moved=2"

  _ = ask("EXIT CLEAR")
  run_until(600)
  expect ["x1", "x2", "y1", "y2", "a", "b"].map(rack => left_at(rack)).is_sorted()
}

test "NEXT acts once, so a rack that's fed afterwards is only rushed" {
  _ = ask("EXIT BLOCKED")
  _ = ask("WATER OFF")
  feed_each(["a", "y1", "x1"])
  expect ask("RUSH y") == "OK moved=1" and ask("NEXT x") == "OK moved=1"
  expect ask("FEED x2 18 40 10 x") == "OK ahead=2"
  expect_pile(["x1", "y1", "x2", "a"])

  expect ask("NEXT x") == "OK moved=1"
  expect_pile(["x1", "x2", "y1", "a"])
}

test "NEXT doesn't pass the racks on the belt" {
  feed_batch("y", 3)
  _ = ask("RUSH y")
  run_until(30)
  expect ask("FEED x1 18 40 10 x") == "OK ahead=3"
  expect ask("NEXT x") == "OK moved=1"
  expect ask("RACK x1") == "OK state=waiting ahead=2"
  expect ask("ESTIMATE x") == "OK racks=1 seconds=124 clear_at=154 assuming=nothing"
  expect ask("ESTIMATE y") == "OK racks=3 seconds=144 clear_at=174 assuming=nothing"

  run_until(600)
  expect ["y1", "y2", "x1", "y3"].map(rack => left_at(rack)) == [106, 132, 154, 174]
}

test "NEXT works during a run-out or a dump, and changes nothing on the belt or in the tanks" {
  feed_batch("mains", 12, "18 400 10")
  feed_batch("x", 1)
  if each(true, false) {
    run_until(30)
    _ = ask("RUNOUT")
  } else {
    while not ask("STATUS").contains(" limited_by=dump ") { run_one_second() }
  }

  requests = ["STATUS", "TANKS", "RACK m1", "RACK m2"]
  before = requests.map(line => ask(line))
  expect ask("NEXT x") == "OK moved=1"
  expect requests.map(line => ask(line)) == before

  on_belt = shared_state.read(Shared, state => state.machine.conveyor.slots.size)
  expect ask("RACK x1") == "OK state=waiting ahead={on_belt}"
  estimate = ask("ESTIMATE x")
  run_until(3600)
  expect estimate.ends_with(" clear_at={left_at("x1")} assuming=nothing")
}

test "NEXT makes a batch rushed even if none of its racks is waiting" {
  feed_batch("x", 1)
  run_until(10)
  expect ask("NEXT x") == "OK moved=0"
  expect ask("BATCH x") == "OK waiting=0 on_belt=1 clean=0 rewash=0 clean_plates=0 rushed=yes"
}

// ## The limit of 50

test "NEXT doesn't put a 51st later rack before any rack, rushed or not" {
  first = each("a", "y1")
  feed_each([first])
  _ = ask("RUSH y")
  feed_batch("x", 51)
  expect ask("NEXT x") == "OK moved=50 held=1"
  expect ask("NEXT x") == "OK moved=0 held=1"
  expect ask("RACK {first}") == "OK state=waiting ahead=50"
  expect ask("RACK x51") == "OK state=waiting ahead=51"

  // Another batch still gets as far as it can.
  feed_batch("top", 1)
  expect ask("NEXT top") == "OK moved=1 held=1"
  expect ask("RACK t1") == "OK state=waiting ahead=51"
}

test "two batches can take the front from each other any number of times" {
  feed_each(["a"])
  feed_batch("x", 20)
  feed_batch("y", 30)
  for _ in 0..60 {
    expect ask("NEXT y") == "OK moved=30" and ask("RACK y1") == "OK state=waiting ahead=0"
    expect ask("NEXT x") == "OK moved=20" and ask("RACK x1") == "OK state=waiting ahead=0"
  }
}

test "a batch of over 50 goes next in full, past racks that were fed after it" {
  feed_batch("mains", 60)
  feed_batch("top", 2)
  expect ask("NEXT top") == "OK moved=2"
  expect ask("NEXT mains") == "OK moved=60"
  expect ask("RACK t1") == "OK state=waiting ahead=60"
}

test "racks that NEXT moved count toward the 50 that stop a RUSH" {
  feed_each(["a"])
  feed_batch("x", 49)
  feed_batch("y", 2)
  expect ask("NEXT x") == "OK moved=49" and ask("RUSH y") == "OK moved=1"
  expect ask("RACK a") == "OK state=waiting ahead=50"
}

// ## Held racks

test "NEXT says that it was held back, until the rack that held it has gone in" {
  _ = ask("EXIT BLOCKED")
  feed_each(["a"])
  feed_batch("mains", 50)
  feed_batch("top", 2, "18 20 10")
  expect ask("RUSH mains") == "OK moved=50"
  expect ask("NEXT top") == "OK moved=0 held=2"
  expect ask("NEXT top") == "OK moved=0 held=2"
  expect ask("RACK t1") == "OK state=waiting ahead=51"
  expect ask("RUSH top") == "OK moved=0"

  _ = ask("EXIT CLEAR")
  while ask("RACK a").starts_with("OK state=waiting ") {
    expect ask("NEXT top") == "OK moved=0 held=2"
    run_one_second()
  }

  expect ask("NEXT top") == "OK moved=0"
}

test "NEXT counts just the racks that didn't reach the front as held" {
  (mains, held, t2_ahead) = each((49, " held=1", 51), (48, "", 1))
  _ = ask("EXIT BLOCKED")
  feed_each(["a"])
  feed_batch("mains", mains)
  feed_batch("top", 2, "18 20 10")
  expect ask("RUSH mains") == "OK moved={mains}"
  expect ask("NEXT top") == "OK moved={50 - mains}{held}"
  expect ask("NEXT top") == "OK moved=0{held}"
  expect ask("RACK t1") == "OK state=waiting ahead=0"
  expect ask("RACK t2") == "OK state=waiting ahead={t2_ahead}"
}

test "a rack that NEXT moves part of the way counts as both moved and held" {
  _ = ask("EXIT BLOCKED")
  feed_each(["a"])
  feed_batch("mains", 50)
  feed_each(["b"])
  feed_batch("top", 1)
  _ = ask("RUSH mains")
  expect ask("NEXT top") == "OK moved=1 held=1"
  expect ask("RACK t1") == "OK state=waiting ahead=51"
}

// ## Held racks in random piles

type Label = x | y | z
type RackCount = Int where 1 <= it <= 60
type Seconds = Int where 1 <= it <= 300
type Step = feed(RackCount, Label?) | rush(Label) | next(Label) | wait(Seconds)
type Steps = List<Step> where it.size <= 16

// The batches of the racks that RACK says are waiting, frontmost first. Rack i is in `batches[i]`.
fn waiting_batches(batches: [Label?]) -> List<Label?> {
  var pile = List<(Int, Label?)>()
  for i, batch in batches {
    ahead = ask("RACK r{i}").strip_prefix("OK state=waiting ahead=")?.to_int() else continue
    pile.push((ahead, batch))
  }

  pile.sorted_by(((ahead, _)) => ahead).map(((_, batch)) => batch)
}

test "NEXT owns up to each of its racks that RACK shows behind another batch's" (steps: Steps) {
  set_time_limit(120s)
  var batches = List<Label?>(), now = 0
  for step in steps + Label.all.map(label => Step.next(label)) {
    match step {
      :feed(count, batch) => for _ in 0..count {
        expect ask("FEED r{batches.size} 6 10 30 {batch?.name else ""}").starts_with("OK ")
        batches.push(batch)
      }
      :rush(batch) => expect not ask("RUSH {batch.name}").contains("held")
      :next(batch) => {
        reply = ask("NEXT {batch.name}")
        var held = 0, is_behind_another = false
        for waiting in waiting_batches(batches) {
          if waiting != batch { is_behind_another = true } else if is_behind_another { held += 1 }
        }

        expect if held == 0 { not reply.contains("held") } else { reply.ends_with(" held={held}") }
      }
      :wait(seconds) => {
        now += seconds
        run_until(now)
      }
    }
  }
}
