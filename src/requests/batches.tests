// What BATCH and REWASHES say of a batch, and for how long.
import shared_state
import ../rack { Load }
import ../state { Shared }
import ../talk { ask, feed_batch, run_until }

with Shared = state.new()

test "a batch's rewashes are listed in the order they came out" {
  _ = ask("FEED p 18 40 10 x")
  run_until(200)
  _ = ask("FEED q 1 100 10 x")
  run_until(600)
  _ = ask("FEED r 12 40 10 x")
  run_until(610)
  expect ask("BATCH x") == "OK waiting=0 on_belt=1 clean=1 rewash=1 clean_plates=18 rushed=no"

  _ = ask("RUNOUT")
  run_until(800)
  expect ask("REWASHES x") == "OK 2\nrack=q reason=still_soiled\nrack=r reason=short_wash"
  expect ask("ESTIMATE x") == "OK racks=0 seconds=0 clear_at=800 assuming=nothing"
  expect ask("RUSH x") == "OK moved=0"
}

// Washes light racks with no batch, until the last has come out.
fn wash_others(first: Int, count: Int) {
  shared_state.change(Shared, (state, _) => {
    for i in first..first + count {
      _ = state.feed(Load { name: "r{i}", plates: 6, soil_grams: 10, celsius: 30 })
      state.run(20)
    }

    while not state.machine.conveyor.racks.is_empty() { state.run(1) }
  })
}

test "a batch is forgotten with its last record, and its name then starts a new one" {
  set_time_limit(120s)
  feed_batch("x", 2, "1 0 60")
  _ = ask("RUSH x")
  run_until(200)

  wash_others(0, 99_999)
  expect ask("RACK x1") == "ERR unknown_rack"
  expect ask("BATCH x") == "OK waiting=0 on_belt=0 clean=1 rewash=0 clean_plates=1 rushed=yes"

  wash_others(99_999, 1)
  expect ask("BATCH x") == "ERR unknown_batch"

  _ = ask("FEED x3 1 0 60 x")
  expect ask("BATCH x") == "OK waiting=1 on_belt=0 clean=0 rewash=0 clean_plates=0 rushed=no"
}
