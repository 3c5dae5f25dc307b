import ./rack { Rack }

fn load(name: Name) -> Load { Load { name, plates: 18, soil_grams: 60, celsius: 15 } }

test "a full pile refuses racks until one comes out" {
  var state = State {}
  for i in 0..1000 { expect state.feed(load("r{i}")) == i }

  expect state.feed(load("extra")) fails :pile_full
  expect state.locate("extra") is none

  while state.locate("r0") is not some(:finished(_)) { state.run(1) }

  expect state.feed(load("extra")) == 999
}

test "the oldest record is forgotten first, which frees its name" {
  var state = State {}
  for i in 0..3 { state.keep(Record(Rack(load("r{i}"), 0), 0, 0), 2) }

  expect state.locate("r0") is none
  expect state.feed(load("r0")) == 0
  expect state.feed(load(each("r1", "r2"))) fails :name_taken
}
