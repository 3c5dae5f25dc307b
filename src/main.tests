// These tests run the real main on a simulated network and clock.
import tasks
import server/scenarios { checkpoint, close, send_sigterm, wait, write_bytes }
import ./conveyor { Urgency }
import ./estimate
import ./helpers { number, run_for }
import ./machine { Event, Machine }
import ./rack { Celsius, Load, Name, Plates, SoilGrams }
import ./record { Record }
import ./replies
import ./rushing { Rushed }

// A real second is a minute for the machine, so each `ask` takes it about six seconds.
fn with_server(scenario: fn()) {
  scenarios.run(main, settings: ["--listen", "127.0.0.1:8090", "--speed", "60"], scenario)
}

// Sends a line on the named connection, which stays open, and returns the reply.
fn ask(line: Str, connection: Str = "kitchen") -> Text {
  copy write_bytes(connection, "{line}\n", 1s).bytes().utf8_lossy().trim_suffix("\n")
}

// ## Starting, stopping and the clock

test "the machine's clock runs at the speed that was asked for" with scenarios {
  with_server(() => {
    before = number(ask("STATUS"), "now")
    wait(9900ms)  // `ask` waits for the other 100 ms.
    expect 598 <= number(ask("STATUS"), "now") - before <= 602
  })
}

test "the machine catches up after the server is held up" with scenarios {
  scenarios.run(main, settings: ["--listen", "127.0.0.1:8090", "--speed", "100"], () => {
    wait(20m, jumps: 4)
    wait(1s)
    expect 120_100 <= number(ask("STATUS"), "now") <= 120_120
  })
}

test "the machine runs in real time by default" with scenarios {
  scenarios.run(main, settings: ["--listen", "127.0.0.1:8090"], () => {
    wait(30_500ms)
    expect number(ask("STATUS"), "now") == 30
  })
}

test "a speed that's out of range is refused" with scenarios {
  with_server(() => {
    speed = each(0, 1001)
    expect scenarios.run_command("--listen 127.0.0.1:8091 --speed {speed}").exit_code == 2
  })
}

test "a server that can't have its address says so by its exit code" with scenarios {
  with_server(() => {
    expect scenarios.run_command("--listen 127.0.0.1:8090").exit_code == 1
  })
}

test "a shutdown doesn't wait for an idle client" with scenarios {
  with_server(() => {
    expect ask("TANKS").starts_with("OK 4")
    since = checkpoint()
    send_sigterm()
    expect since.exit_codes() == [0]
    elapsed_ms = checkpoint().at - since.at
    expect elapsed_ms < 1000
  })
}

// ## Lines and connections

test "a line that isn't a command closes the connection" with scenarios {
  with_server(() => {
    line = each(
      "",
      "tanks",
      "TANKS now",
      "x".repeat(300),
      "RUSH",
      "BATCH x y",
      "FEED b 18 40 10 x!",
      "NEXT",
      "NEXT x y",
      "NEXT x!",
    )
    reply = write_bytes("kitchen", "{line}\nTANKS\n", 1s)
    expect reply.bytes() == "ERR bad_command\n"
    expect reply.is_closed()
  })
}

test "nothing after a bad line is carried out, and nor is a line with no newline" with scenarios {
  with_server(() => {
    _ = ask("EXIT BLOCKED")
    reply = write_bytes("kitchen", "FEED c 18 40 10\nFEED d 21 40 10\nFEED e 18 40 10\n", 1s)
    expect reply.bytes() == "OK ahead=0\nERR bad_command\n"
    expect reply.is_closed()

    _ = write_bytes("second", "FEED f 18 40 10", 1s)
    close("second")

    expect ask("RACK c", "third") == "OK state=waiting ahead=0"
    for rack in ["d", "e", "f"] { expect ask("RACK {rack}", "third") == "ERR unknown_rack" }
  })
}

test "any white space parts a line's words, and capitals differ from small letters" with scenarios {
  with_server(() => {
    _ = ask("EXIT BLOCKED")
    expect ask("  FEED\ta  18 40 10 x \r") == "OK ahead=0"
    expect ask("RACK A") == "ERR unknown_rack"
    expect ask("BATCH X") == "ERR unknown_batch"
    expect ask("FEED A 18 40 10") == "OK ahead=1"

    // A bare CR doesn't end the line.
    expect ask("FEED b 18 40 10\ry") == "OK ahead=2"
    expect ask("BATCH y").starts_with("OK waiting=1 ")
  })
}

test "a line may have 256 bytes, and no more" with scenarios {
  with_server(() => {
    expect ask("RACK a".pad_end(256)) == "ERR unknown_rack"
    expect ask("RACK a".pad_end(257)) == "ERR bad_command"
  })
}

test "a connection that's silent for a minute is closed" with scenarios {
  with_server(() => {
    _ = ask("TANKS")
    expect not write_bytes("kitchen", "", 59s).is_closed()
    expect write_bytes("kitchen", "", 2s).is_closed()
  })
}

// ## Racks

test "idle tanks stay full and hot" with scenarios {
  with_server(() => {
    wait(5s)
    expect ask("TANKS").lines() == [
      "OK 4",
      "tank=prewash water_ml=40000 temp_c=40.0 soil_ppm=0 detergent_ppm=0 heater=on dumps=0",
      "tank=wash water_ml=60000 temp_c=66.0 soil_ppm=0 detergent_ppm=1500 heater=on dumps=0",
      "tank=power_rinse water_ml=40000 temp_c=74.0 soil_ppm=0 detergent_ppm=0 heater=on dumps=0",
      "tank=final_rinse water_ml=20000 temp_c=86.0 soil_ppm=0 detergent_ppm=0 heater=on dumps=0",
    ]
  })
}

test "a rack waits its turn, rides the belt and comes out with a record" with scenarios {
  with_server(() => {
    expect ask("RACK b") == "ERR unknown_rack"
    expect ask("FEED a 6 20 30\nFEED b 6 20 30") == "OK ahead=0\nOK ahead=1"
    expect ask("RACK a").starts_with("OK state=on_belt zone=prewash position_mm=")
    expect ask("RACK b") == "OK state=waiting ahead=1"

    wait(5s)
    (first, second) = (ask("RACK a"), ask("RACK b"))

    expect first.starts_with("OK state=finished verdict=clean ")
    expect number(first, "rinse_s") == 10
    expect number(first, "left_at") - number(first, "entered_at") == 94
    expect number(second, "entered_at") - number(first, "entered_at") == 20
    expect ask("FEED a 1 1 1\nFEED a 6 20 30") == "ERR name_conflict\nERR name_taken"
  })
}

test "a FEED that differs in any one value is a conflict, even when the pile is full"
    with scenarios {
  with_server(() => {
    _ = ask("EXIT BLOCKED\nFEED a 18 40 10 x")
    for values in ["17 40 10 x", "18 41 10 x", "18 40 11 x", "18 40 10 y", "18 40 10"] {
      expect ask("FEED a {values}") == "ERR name_conflict"
    }

    expect ask("FEED a 018 40 10 x") == "ERR name_taken"
    expect ask("BATCH y") == "ERR unknown_batch"

    expect ask(List.filled_by(999, i => "FEED r{i} 18 40 10").join("\n")).count("OK ahead=") == 999
    expect ask("FEED a 17 40 10 x") == "ERR name_conflict"
    expect ask("FEED a 18 40 10 x") == "ERR name_taken"
    expect ask("FEED b 18 40 10 x") == "ERR pile_full"
  })
}

test "a blocked exit holds each rack where it is, until it's cleared" with scenarios {
  with_server(() => {
    _ = ask("FEED a 18 40 10\nFEED b 18 40 10")
    wait(1s)
    expect ask("EXIT BLOCKED", "exit sensor") == "OK"
    places = ask("RACK a\nRACK b")
    expect places.count("state=on_belt") == 2
    expect ask("FEED c 18 40 10") == "OK ahead=2"

    wait(10s)
    expect ask("RACK a\nRACK b") == places
    expect ask("STATUS").contains(" pile=1 on_belt=2 belt_mm_s=0 limited_by=exit_blocked ")

    expect ask("EXIT CLEAR", "exit sensor") == "OK"
    wait(5s)
    expect ask("RACK a\nRACK b\nRACK c").count("verdict=clean") == 3
  })
}

test "racks that are stranded without water can be run out, and aren't clean" with scenarios {
  with_server(() => {
    expect ask("WATER OFF") == "OK"
    _ = ask("FEED a 18 40 10\nFEED b 18 40 10\nFEED c 18 40 10")
    wait(10s)
    expect ask("STATUS").contains(" belt_mm_s=0 limited_by=low_water sprays=off supply=off ")

    expect ask("RUNOUT") == "OK"
    wait(2s)
    expect ask("RACK c").starts_with("OK state=finished verdict=rewash reason=short_rinse ")

    _ = ask("WATER ON\nFEED c-again 18 0 60")
    wait(5s)
    expect ask("RACK c-again").contains(" verdict=clean ")
  })
}

test "the last rack comes out when the estimate said it would" with scenarios {
  with_server(() => {
    expect ask("ESTIMATE").starts_with("OK racks=0 seconds=0 ")
    _ = ask(List.filled_by(20, i => "FEED r{i} 18 200 5").join("\n"))
    estimate = ask("ESTIMATE")
    expect estimate.starts_with("OK racks=20 ") and estimate.ends_with(" assuming=nothing")

    wait(Duration.from_seconds(number(estimate, "seconds") / 60 + 1))
    expect number(ask("RACK r19"), "left_at") == number(estimate, "clear_at")

    _ = ask("EXIT BLOCKED\nWATER OFF")
    expect ask("ESTIMATE").ends_with(" assuming=exit_clear,water_on")
  })
}

// ## Batches

test "a batch's racks are counted as they wait, ride the belt and come out" with scenarios {
  with_server(() => {
    _ = ask("FEED x 18 40 10 x\nFEED other 18 40 10\nFEED q 1 100 10 x")
    expect ask("BATCH x") == "OK waiting=1 on_belt=1 clean=0 rewash=0 clean_plates=0 rushed=no"
    expect ask("REWASHES x") == "OK 0"

    wait(5s)
    expect ask("BATCH x") == "OK waiting=0 on_belt=0 clean=1 rewash=1 clean_plates=18 rushed=no"
    expect ask("REWASHES x") == "OK 1\nrack=q reason=still_soiled"
  })
}

test "a batch's last rack comes out when its estimate said it would" with scenarios {
  with_server(() => {
    _ = ask("FEED x1 18 40 10 x\nFEED a 18 400 10\nFEED x2 18 40 10 x\nFEED b 18 40 10")
    estimate = ask("ESTIMATE x")
    expect estimate.starts_with("OK racks=2 ") and estimate.ends_with(" assuming=nothing")

    wait(Duration.from_seconds(number(estimate, "seconds") / 60 + 1))
    expect number(ask("RACK x2"), "left_at") == number(estimate, "clear_at")

    finished = ask("EXIT BLOCKED\nWATER OFF\nESTIMATE x")
    expect finished.starts_with("OK\nOK\nOK racks=0 seconds=0 ")
    expect finished.ends_with(" assuming=exit_clear,water_on")
  })
}

test "a refused rack starts no batch, and an unknown batch leaves the connection open"
    with scenarios {
  with_server(() => {
    expect ask("FEED a 18 40 10\nFEED a 18 40 10 x") == "OK ahead=0\nERR name_conflict"
    for request in ["BATCH", "REWASHES", "ESTIMATE", "RUSH", "NEXT"] {
      expect ask("{request} x\n{request} a") == "ERR unknown_batch\nERR unknown_batch"
    }

    expect ask("STATUS").starts_with("OK now=")
    expect ask("FEED x1 18 40 10 x\nBATCH x").ends_with(" rushed=no")
  })
}

// ## Several clients at once

test "clients that feed at once each get their own place in the pile" with scenarios {
  with_server(() => {
    replies = simulate(only: [], () => tasks.map_index(3, i => ask("FEED r{i} 18 60 15", "c{i}")))
    expect replies.sorted() == ["OK ahead=0", "OK ahead=1", "OK ahead=2"]
  })
}

test "a rack that several clients feed at once is only taken once" with scenarios {
  with_server(() => {
    replies = simulate(only: [], () => tasks.map_index(3, i => ask("FEED a 18 60 15", "c{i}")))
    expect replies.sorted() == ["ERR name_taken", "ERR name_taken", "OK ahead=0"]
  })
}

test "of two racks that are fed under one name at once, only the winner's retry is name_taken"
    with scenarios {
  with_server(() => {
    lines = ["FEED a 18 60 15", "FEED a 20 300 5"]
    replies = simulate(only: [], () => tasks.map_index(4, i => ask(lines[i % 2], "c{i}")))
    winner = replies.find("OK ahead=0") else panic("no rack was taken")
    for i, reply in replies {
      if i == winner { continue }
      expect reply == if i % 2 == winner % 2 { "ERR name_taken" } else { "ERR name_conflict" }
    }
  })
}

test "a batch that's rushed while others feed it ends up in front, in the order fed"
    with scenarios {
  with_server(() => {
    _ = ask("EXIT BLOCKED\nFEED a 18 40 10\nFEED x0 18 40 10 x")
    lines = ["RUSH x", "FEED x1 18 40 10 x", "RUSH x", "FEED x2 18 40 10 x"]
    replies = simulate(only: [], () => tasks.map_index(4, i => ask(lines[i], "c{i}")))
    expect (replies[0] == "OK moved=0") != (replies[2] == "OK moved=0")

    // A rack that was fed before the rush was told that `a` was ahead of it, and then moved.
    moved = number(replies[0], "moved") + number(replies[2], "moved")
    places = ["x0", "x1", "x2", "a"].map(name => number(ask("RACK {name}"), "ahead"))
    expect places is [0, 1, 2, 3] | [0, 2, 1, 3]
    for (reply, place) in [(replies[1], places[1]), (replies[3], places[2])] {
      expect number(reply, "ahead") == place + Int(place < moved)
    }
  })
}

test "batches that are sent next at once each end up in one piece" with scenarios {
  with_server(() => {
    _ = ask("EXIT BLOCKED\nFEED a 18 40 10")
    _ = ask(["x1", "y1", "x2", "y2"].map(name => "FEED {name} 18 40 10 {name[..1]}").join("\n"))
    lines = ["NEXT x", "NEXT y"]
    replies = simulate(only: [], () => tasks.map_index(2, i => ask(lines[i], "c{i}")))
    expect replies == ["OK moved=2", "OK moved=2"]

    places = ["x1", "x2", "y1", "y2", "a"].map(name => number(ask("RACK {name}"), "ahead"))
    expect places is [0, 1, 2, 3, 4] | [2, 3, 0, 1, 4]
  })
}

// ## A twin machine

// With only a few names, steps often reuse one.
type Label = a | b | c | d | e | f
type RealSeconds = Int where 1 <= it <= 4
type Batch = a | x

type Step =
  | feed(Label, Plates, SoilGrams, Celsius, Batch?)
  | rush(Batch)
  | next(Batch)
  | happen(Event)
  | pause(RealSeconds)

type Steps = List<Step> where it.size <= 24

table line_for(event: Event) -> Str {
  :exit_blocked => "EXIT BLOCKED"
  :exit_cleared => "EXIT CLEAR"
  :water_off    => "WATER OFF"
  :water_on     => "WATER ON"
  :run_out      => "RUNOUT"
}

// A second machine, which is given the server's commands at the same simulated seconds.
type Twin {
  machine: Machine = Machine(),
  records: List<Record> = [],
  rushed: Rushed = Rushed(),
  feed_lines: Map<Name, Text> = Map(),  // the line that fed each rack
}

fn Twin.run_until(edit self, now: Int) {
  @records.append(run_for(edit @machine, now - @machine.now))
}

fn Twin.rack_reply(self, name: Str) -> Text {
  if @records.first_where(record => record.rack.load.name == name) is some(record) {
    return replies.whereabouts(:finished(record))
  }

  index = @machine.conveyor.racks.find_where(rack => rack.load.name == name)
    else return "ERR unknown_rack"
  slot = @machine.conveyor.slots.get(index) else return "OK state=waiting ahead={index}"
  replies.whereabouts(:on_belt(slot))
}

// The replies to BATCH, REWASHES and ESTIMATE, worked out from the twin's replies to RACK.
fn Twin.batch_replies(self, batch: Name) -> Text {
  loads = (
    @records.map(record => record.rack.load) + @machine.conveyor.racks.map(rack => rack.load)
  ).filter(load => load.batch == batch)
  if loads.is_empty() { return List.filled(3, "ERR unknown_batch").join("\n") }

  (waiting, on_belt, clean, rewash) = (
    @loads_with(loads, "state=waiting"),
    @loads_with(loads, "state=on_belt"),
    @loads_with(loads, "verdict=clean"),
    @loads_with(loads, "verdict=rewash"),
  )
  lines = rewash.map(load => "\nrack={load.name} {@rack_reply(load.name).words().list()[3]}")
  "OK waiting={waiting.size} on_belt={on_belt.size} clean={clean.size} rewash={rewash.size}"
    + " clean_plates={clean.sum(load => load.plates)}"
    + " rushed={if @rushed.has(batch) { "yes" } else { "no" }}"
    + "\nOK {lines.size}{lines.join("")}\n{replies.forecast(estimate.of(@machine, batch))}"
}

fn Twin.loads_with(self, loads: [Load], field: Str) -> List<Load> {
  loads.filter(load => @rack_reply(load.name).contains(field))
}

// Sends a line, and runs the twin up to the second at which the server carried it out.
fn Twin.ask(edit self, line: Str) -> Text {
  (status, reply) = ask("STATUS\n{line}").cut('\n')
  @run_until(number(status, "now"))
  expect status == replies.status(@machine)
  copy reply else panic("no reply to {line}")
}

fn Twin.take_step(edit self, step: Step) {
  match step {
    :feed(label, plates, soil_grams, celsius, chosen) => {
      name: Name = label.name
      batch = chosen.map(it => Name(it.name))
      line = "FEED {name} {plates} {soil_grams} {celsius} {chosen?.name else ""}"
      reply = @ask(line.trim())
      if @feed_lines.get(name) is some(first) {
        expect reply == if line == first { "ERR name_taken" } else { "ERR name_conflict" }
      } else {
        var ahead = @machine.conveyor.racks.size
        @machine.feed(Load { name, plates, soil_grams, celsius, batch })
        if @rushed.has(batch) { ahead = @machine.move_up(ahead, :rush, @rushed) }
        expect reply == "OK ahead={ahead}"
        @feed_lines[name] = line
      }
    }
    :rush(batch) => {
      reply = @ask("RUSH {batch.name}")
      expect reply == @rush(batch.name, :rush)
    }
    :next(batch) => {
      reply = @ask("NEXT {batch.name}")
      expect reply == @rush(batch.name, :next)
    }
    :happen(event) => {
      expect @ask(line_for(event)) == "OK"
      @machine.handle(event)
    }
    :pause(seconds) => wait(Duration.from_seconds(seconds))
  }
}

// NEXT's reply never has `held` here. A rack is only held behind one that 50 others have overtaken,
// and there are just six labels. The clerk in state.tests and requests/next.tests check `held`.
fn Twin.rush(edit self, batch: Name, urgency: Urgency) -> Text {
  if @batch_replies(batch).starts_with("ERR") { return "ERR unknown_batch" }
  @rushed.add(batch)
  var moved = 0
  for i, rack in copy @machine.conveyor.racks {
    is_waiting = i >= @machine.conveyor.slots.size
    if is_waiting and rack.load.batch == batch {
      moved += Int(@machine.move_up(i, urgency, @rushed) < i)
    }
  }

  "OK moved={moved}"
}

fn Twin.compare(edit self) {
  racks = Label.all.map(label => "RACK {label.name}").join("\n")
  reply = @ask("TANKS\n{racks}\nESTIMATE")
  places = Label.all.map(label => @rack_reply(label.name)).join("\n")
  forecast = replies.forecast(estimate.of(@machine))
  expect reply == "{replies.tank_list(@machine.tanks)}\n{places}\n{forecast}"

  for batch in Batch.all.map(it => Name(it.name)) {
    batch_reply = @ask("BATCH {batch}\nREWASHES {batch}\nESTIMATE {batch}")
    expect batch_reply == @batch_replies(batch)
  }

  // A random FEED seldom has just the same values, so each rack's is retried, wherever it now is.
  if not @feed_lines.is_empty() {
    retries = @ask(@feed_lines.values().join("\n"))
    expect retries == List.filled(@feed_lines.size, "ERR name_taken").join("\n")
  }
}

test "every reply is that of a twin machine that gets the same commands" (steps: Steps)
    with scenarios {
  set_time_limit(120s)
  with_server(() => {
    var twin = Twin {}
    for step in steps + [:happen(:exit_cleared), :happen(:water_on), :pause(4)] {
      twin.take_step(step)
      twin.compare()
    }
  })
}
