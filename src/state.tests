fn load(name: Name, batch: Name? = none) -> Load {
  Load { name, plates: 18, soil_grams: 60, celsius: 15, batch }
}

test "a full pile refuses racks until one comes out" {
  var state = State {}
  for i in 0..1000 { expect state.feed(load("r{i}")) == i }

  expect state.feed(load("extra")) fails :pile_full
  expect state.feed(load("extra", "x")) fails :pile_full
  expect state.locate("extra") is none and state.progress("x") is none

  while state.locate("r0") is not some(:finished(_)) { state.run(1) }

  expect state.feed(load("extra")) == 999
}

test "the oldest record is forgotten first, which frees its name" {
  var state = State { archive: Archive(2) }
  for i in 0..3 { _ = state.feed(load("r{i}")) }
  state.run(600)

  expect state.locate("r0") is none
  expect state.feed(load("r0")) == 0
  expect state.feed(load(each("r1", "r2"))) fails :name_taken
}

test "the latest 100,000 records are kept" {
  set_time_limit(120s)
  var state = State {}
  for i in 0..=100_000 {
    _ = state.feed(Load { name: "r{i}", plates: 6, soil_grams: 10, celsius: 30 })
    state.run(20)
  }

  state.run(600)
  expect state.locate("r0") is none
  expect state.locate("r1") is some(:finished(_)) and state.locate("r100000") is some(:finished(_))
}

fn State.wash(edit self, load: Load) {
  _ = @feed(load)
  while not @machine.conveyor.racks.is_empty() { @run(1) }
}

// Soil doesn't make sure of a rewash, since dirty water slows the belt.
fn State.run_out(edit self, load: Load) {
  _ = @feed(load)
  while @machine.conveyor.slots.is_empty() { @run(1) }
  @handle(:run_out)
  while not @machine.conveyor.racks.is_empty() { @run(1) }
}

test "a batch counts just the racks that are still known, and is forgotten with the last" {
  var state = State { archive: Archive(2) }
  state.wash(load("a", "x"))
  state.run_out(load("b", "x"))
  expect state.progress("x")?.finished is some(Tally { clean: 1, rewash: 1, clean_plates: 18, .. })

  state.wash(load("c"))
  expect state.progress("x")?.finished is some(Tally { clean: 0, rewash: 1, clean_plates: 0, .. })

  state.wash(load("d"))
  expect state.progress("x") is none
}

fn State.rewashed_names(self, batch: Name) -> List<Name> {
  progress = @progress(batch) else panic("the batch is known")
  progress.finished.latest_rewashes.map(rewash => rewash.rack)
}

test "the latest 100 rewashes are listed, until their records are forgotten" {
  var state = State { archive: Archive(103) }
  names = List.filled_by(103, i => Name("r{i}"))
  for i, name in names {
    state.run_out(load(name, "x"))
    expect state.rewashed_names("x") == names[..i + 1].last_items(100)
  }

  for i in 1..103 {
    state.wash(load("other{i}"))
    expect state.rewashed_names("x") == names[i..].last_items(100)
    expect state.progress("x")?.finished.rewash == 103 - i
  }
}

test "a batch stays rushed when its last record is forgotten, if another of its racks is known" {
  var state = State { archive: Archive(1) }
  state.wash(load("x1", "x"))
  expect state.rush("x") == 0

  // x1 is forgotten while x2 is on the belt, or else in the second that x2 comes out.
  if each(true, false) {
    _ = state.feed(load("a"))
    state.run(1)
  }

  state.wash(load("x2", "x"))
  expect state.locate("x1") is none and state.progress("x")?.is_rushed == true

  state.wash(load("b"))
  expect state.rush("x") is none

  state.wash(load("x3", "x"))
  expect state.progress("x")?.is_rushed == false
}
