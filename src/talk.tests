// The helpers for the tests in requests/, which send requests at exact seconds to a machine whose
// clock they move by hand.
import ./helpers { number }

pub fn ask(line: Str) -> Text {
  run_command(protocol.parse(line.bytes) else panic("bad line: {line}"))
}

pub fn run_until(second: Int) {
  shared_state.change(Shared, (state, _) => state.run(second - state.machine.now))
}

pub fn run_one_second() { shared_state.change(Shared, (state, _) => state.run(1)) }

pub fn left_at(rack: Str) -> Int { number(ask("RACK {rack}"), "left_at") }

// Feeds `count` racks, whose names are the batch's first letter and a number from 1.
pub fn feed_batch(batch: Str, count: Int, values: Str = "18 40 10") {
  for i in 1..=count {
    expect ask("FEED {batch[..1]}{i} {values} {batch}").starts_with("OK ahead=")
  }
}

// Feeds racks whose names are one letter to no batch, and the others to that of their first letter.
pub fn feed_each(racks: [Str]) {
  for rack in racks {
    batch = if rack.size > 1 { rack[..1] } else { "" }
    expect ask("FEED {rack} 18 40 10 {batch}").starts_with("OK ahead=")
  }
}
