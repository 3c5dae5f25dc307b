// Washes the largest pile that the built server takes, while a hundred clients poll it. Then it
// rushes a batch through another, and sends each of its two batches next. On a new server, it
// fills the pile behind one rack that holds a batch back.
import net
import tasks
import ./server { connect, with_server }

const max_racks = 1000
const full_speed: List<Text> = ["--speed", "1000"]

fn number(reply: Str, key: Str) -> Int {
  value = reply.words().filter_map(word => word.strip_prefix("{key}=")?.to_int()).first()
  value else panic("no {key} in {reply}")
}

fn longest_name(i: Int) -> Text { i.zero_pad(64) }

// A reply isn't held back by the estimates that were sent after it, which take seconds in all. So
// it arrives before the server has got to the line that follows them.
fn clear_exit_after_estimates(port: net.Port, request: Str, racks: Int) {
  estimates = 400  // Few enough that the server reads them all at once.
  var kitchen = connect(port), watcher = connect(port)
  kitchen.send("EXIT BLOCKED\n{"{request}\n".repeat(estimates)}EXIT CLEAR")
  _ = kitchen.reply_to("EXIT BLOCKED", "OK")
  if not watcher.ask("STATUS", "OK now=").contains(" limited_by=exit_blocked ") {
    panic("a reply waited for the estimates that were sent after it")
  }

  for _ in 0..estimates { _ = kitchen.reply_to(request, "OK racks={racks} ") }
  _ = kitchen.reply_to("EXIT CLEAR", "OK")
}

fn wash_largest_pile(port: net.Port) {
  var kitchen = connect(port)
  _ = kitchen.ask("EXIT BLOCKED", "OK")
  for i in 0..max_racks {
    _ = kitchen.ask("FEED {longest_name(i)} 20 20 20", "OK ahead={i}")
  }

  _ = kitchen.ask("FEED extra 20 20 20", "ERR pile_full")
  clear_exit_after_estimates(port, "ESTIMATE", max_racks)
  clear_at = number(kitchen.ask("ESTIMATE", "OK racks="), "clear_at")

  _ = tasks.map_index(100, _ => {
    var poller = connect(port)
    estimate = poller.ask("ESTIMATE", "OK racks=")
    if number(estimate, "clear_at") != clear_at { panic("the estimate changed to {estimate}") }
    while number(poller.ask("STATUS", "OK now="), "now") < clear_at { _ = tasks.sleep(200ms) }
  })

  // The first connection may have been idle for long enough to be closed.
  var reader = connect(port), left_at = 0
  for i in 0..max_racks {
    record = reader.ask("RACK {longest_name(i)}", "OK state=finished verdict=clean ")
    if number(record, "left_at") <= left_at { panic("rack {i} came out too soon") }
    left_at = number(record, "left_at")
  }

  if left_at != clear_at {
    panic("the pile was cleared at {left_at}, and not at {clear_at}")
  }
}

// This is the most passing that a pile allows, since each of the mains is passed 50 times.
fn rush_through_largest_pile(port: net.Port) {
  (mains, dessert) = (max_racks - 50, longest_name(0))
  var kitchen = connect(port)
  _ = kitchen.ask("EXIT BLOCKED", "OK")
  for i in 0..max_racks {
    batch = if i < mains { "m" } else { dessert }
    _ = kitchen.ask("FEED {longest_name(max_racks + i)} 20 20 20 {batch}", "OK ahead={i}")
  }

  _ = kitchen.ask("RUSH {dessert}", "OK moved=50")
  _ = kitchen.ask("RACK {longest_name(max_racks)}", "OK state=waiting ahead=50")

  // The mains win all their places back, and lose them again.
  _ = kitchen.ask("NEXT m", "OK moved={mains}")
  _ = kitchen.ask("RACK {longest_name(max_racks)}", "OK state=waiting ahead=0")
  _ = kitchen.ask("NEXT {dessert}", "OK moved=50")
  _ = kitchen.ask("RACK {longest_name(max_racks)}", "OK state=waiting ahead=50")
  clear_exit_after_estimates(port, "ESTIMATE m", mains)
  clear_at = number(kitchen.ask("ESTIMATE {dessert}", "OK racks="), "clear_at")

  _ = tasks.map_index(100, _ => {
    var poller = connect(port)
    while number(poller.ask("BATCH {dessert}", "OK waiting="), "clean") < 50 {
      _ = tasks.sleep(200ms)
    }
  })

  _ = kitchen.ask("REWASHES {dessert}", "OK 0")
  last = kitchen.ask("RACK {longest_name(2 * max_racks - 1)}", "OK state=finished verdict=clean ")
  if number(last, "left_at") != clear_at { panic("the estimate was {clear_at}, for {last}") }
}

// All but 50 of the batch stay behind the first rack. Then the pile's last rack is fed again.
fn hold_back_largest_pile(port: net.Port) {
  (batch, last) = (longest_name(0), longest_name(max_racks - 1))
  var kitchen = connect(port)
  _ = kitchen.ask("EXIT BLOCKED", "OK")
  _ = kitchen.ask("FEED {longest_name(0)} 20 20 20", "OK ahead=0")
  for i in 1..max_racks {
    _ = kitchen.ask("FEED {longest_name(i)} 20 20 20 {batch}", "OK ahead={i}")
  }

  _ = kitchen.ask("NEXT {batch}", "OK moved=50 held=949")
  _ = kitchen.ask("NEXT {batch}", "OK moved=0 held=949")
  _ = kitchen.ask("FEED {last} 20 20 20 {batch}", "ERR name_taken")
  _ = kitchen.ask("FEED {last} 20 20 20 {longest_name(1)}", "ERR name_conflict")
}

fn main() {
  with_server(full_speed, max_files: none, port => {
    wash_largest_pile(port)
    rush_through_largest_pile(port)
  })

  with_server(full_speed, max_files: none, port => hold_back_largest_pile(port))
}
