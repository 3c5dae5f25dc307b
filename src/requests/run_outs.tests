// RUNOUT: what STATUS and ESTIMATE say of one, and the verdicts of the racks that it carries out.
import ../state { Shared }
import ../talk { ask, left_at, run_until }

with Shared = state.new()

test "STATUS shows a run-out from when it's asked for until its last rack comes out" {
  for i in 1..=5 { _ = ask("FEED r{i} 18 40 10") }
  run_until(78)
  _ = ask("EXIT BLOCKED")
  blocked = "OK now=78 pile=1 on_belt=4 belt_mm_s=0 limited_by=exit_blocked sprays=off supply=on"
    + " water_used_ml=160600 detergent_used_mg=104854"
  expect ask("STATUS") == blocked

  _ = ask("RUNOUT")
  expect ask("STATUS") == "{blocked} runout=waiting"

  run_until(100)
  _ = ask("EXIT CLEAR")
  for second in 100..=180 {
    run_until(second)
    expect ask("STATUS").ends_with(" runout=running")
  }

  run_until(181)
  expect left_at("r4") == 181 and not ask("STATUS").contains("runout")

  run_until(275)
  for i in 1..=4 { expect ask("RACK r{i}").contains(" verdict=rewash ") }
  expect ask("RACK r5").contains(" verdict=clean ") and left_at("r5") == 275
}

test "STATUS shows no run-out for an empty tunnel, and one that's under way can be made to wait" {
  for line in ["EXIT BLOCKED", "FEED a 18 40 10", "RUNOUT"] { _ = ask(line) }
  expect not ask("STATUS").contains("runout")

  _ = ask("EXIT CLEAR")
  run_until(10)
  expect ask("RACK a").starts_with("OK state=on_belt ")
  expect ask("FEED a 18 40 10 x") == "ERR name_conflict"

  _ = ask("RUNOUT")
  expect ask("STATUS").ends_with(" runout=running")

  _ = ask("EXIT BLOCKED")
  expect ask("STATUS").ends_with(" runout=waiting")
}

test "an estimate allows for a run-out, and repeating the RUNOUT changes nothing" {
  for i in 1..=5 { _ = ask("FEED r{i} 18 40 10") }
  run_until(78)
  for line in ["EXIT BLOCKED", "RUNOUT"] { _ = ask(line) }
  expect ask("ESTIMATE") == "OK racks=5 seconds=175 clear_at=253 assuming=exit_clear"

  run_until(100)
  for line in ["RUNOUT", "EXIT CLEAR"] { _ = ask(line) }
  run_until(130)
  _ = ask("RUNOUT")
  expect ask("ESTIMATE") == "OK racks=4 seconds=145 clear_at=275 assuming=nothing"

  run_until(275)
  expect ask("RACK r5").contains(" verdict=clean fed_at=0 entered_at=181 left_at=275 ")
}

test "a rack that's run out is clean if it has had its last second of rinse" {
  _ = ask("FEED a 20 500 10 x")
  run_until(140)
  _ = ask("RUNOUT")
  run_until(150)
  expect ask("RACK a")
    == "OK state=finished verdict=clean fed_at=0 entered_at=0 left_at=145 wash_s=64 rinse_s=10"
      + " rinse_c=86.0 plates_c=79.2 soil_mg=12 detergent_mg=0"
  expect ask("REWASHES x") == "OK 0"
}

test "a rack that's run out a second sooner has had a short rinse" {
  _ = ask("FEED a 20 500 10 x")
  run_until(139)
  _ = ask("RUNOUT")
  run_until(150)
  record = ask("RACK a")
  expect record.starts_with("OK state=finished verdict=rewash reason=short_rinse ")
  expect record.contains(" left_at=145 ") and record.contains(" rinse_s=9 ")
  expect ask("REWASHES x") == "OK 1\nrack=a reason=short_rinse"
}
