// RUSH, and a FEED to a rushed batch.
import ../state { Shared }
import ../talk { ask, feed_batch, feed_each, left_at, run_until }

with Shared = state.new()

test "a rushed dessert comes out before the mains, when its estimate said" {
  _ = ask("EXIT BLOCKED")
  feed_batch("mains", 60)
  feed_batch("dessert", 5, "18 20 10")
  expect ask("ESTIMATE dessert") == "OK racks=5 seconds=2195 clear_at=2195 assuming=exit_clear"

  expect ask("RUSH dessert") == "OK moved=5"
  expect ask("RUSH dessert") == "OK moved=0"
  expect ask("RACK d1") == "OK state=waiting ahead=0"
  expect ask("RACK m1") == "OK state=waiting ahead=5"
  expect ask("ESTIMATE dessert") == "OK racks=5 seconds=221 clear_at=221 assuming=exit_clear"
  expect ask("ESTIMATE mains") == "OK racks=60 seconds=2193 clear_at=2193 assuming=exit_clear"
  expect ask("ESTIMATE") == "OK racks=65 seconds=2193 clear_at=2193 assuming=exit_clear"

  _ = ask("EXIT CLEAR")
  run_until(221)
  expect left_at("d5") == 221
  expect ask("BATCH dessert")
    == "OK waiting=0 on_belt=0 clean=5 rewash=0 clean_plates=90 rushed=yes"
  expect ask("REWASHES dessert") == "OK 0"
}

test "a rushed rack doesn't pass a rack of any rushed batch" {
  _ = ask("EXIT BLOCKED")
  feed_each(["a", "x1", "y1", "b", "x2"])
  expect ask("RUSH y") == "OK moved=1"
  expect ask("RUSH x") == "OK moved=2"
  expect ask("FEED y2 18 40 10 y") == "OK ahead=3"

  _ = ask("EXIT CLEAR")
  run_until(600)
  expect ["y1", "x1", "x2", "y2", "a", "b"].map(rack => left_at(rack)).is_sorted()
}

test "a rushed rack doesn't pass the racks on the belt" {
  feed_each(["a", "b", "c"])
  run_until(30)
  expect ask("FEED x1 18 40 10 x") == "OK ahead=3"
  expect ask("RUSH x") == "OK moved=1"
  expect ask("RACK x1") == "OK state=waiting ahead=2"
  expect ask("ESTIMATE x") == "OK racks=1 seconds=124 clear_at=154 assuming=nothing"

  run_until(600)
  expect ["a", "b", "x1", "c"].map(rack => left_at(rack)) == [106, 132, 154, 174]
}

test "a rack that has been passed 50 times keeps its place" {
  _ = ask("EXIT BLOCKED")
  _ = ask("FEED a 18 40 10")
  feed_batch("x", 51)
  expect ask("RUSH x") == "OK moved=50"
  expect ask("RACK x50") == "OK state=waiting ahead=49"
  expect ask("RACK a") == "OK state=waiting ahead=50"
  expect ask("RACK x51") == "OK state=waiting ahead=51"

  expect ask("FEED b 18 40 10") == "OK ahead=52"
  expect ask("FEED x52 18 40 10 x") == "OK ahead=52"
  expect ask("RACK b") == "OK state=waiting ahead=53"
}

test "a rushed rack counts toward the limit of 1,000, and one that's refused passes nobody" {
  feed_batch("mains", 999)
  feed_batch("x", 1)
  expect ask("RUSH x") == "OK moved=1"
  expect ask("FEED x2 18 40 10 x") == "ERR pile_full"
  expect ask("FEED x1 18 40 10 x") == "ERR name_taken"
  expect ask("RACK m1") == "OK state=waiting ahead=1"
}
