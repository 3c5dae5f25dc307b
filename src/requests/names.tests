// What a name stands for: a retry, a conflict, a rewash or a later banquet.
import ../state { Shared }
import ../talk { ask, feed_batch, run_until }

with Shared = state.new()

test "a dirty rack that reuses a clean one's name isn't taken for a retry" {
  _ = ask("FEED table-1 18 40 10 mains")
  run_until(200)
  expect ask("FEED table-1 20 300 5 mains") == "ERR name_conflict"
  expect ask("FEED table-1 18 40 10 mains") == "ERR name_taken"
  expect ask("RACK table-1").contains(" verdict=clean fed_at=0 entered_at=0 left_at=94 ")
  expect ask("BATCH mains") == "OK waiting=0 on_belt=0 clean=1 rewash=0 clean_plates=18 rushed=no"
}

test "a rack is rewashed under a new name, and its batch still lists the first try" {
  _ = ask("FEED q 1 100 10 x")
  run_until(200)
  expect ask("RACK q").contains(" reason=still_soiled ")
  expect ask("FEED q 1 100 10 x") == "ERR name_taken"
  expect ask("NEXT x") == "OK moved=0"

  _ = ask("EXIT BLOCKED")
  expect ask("FEED a 18 40 10") == "OK ahead=0"
  expect ask("FEED q2 1 5 50 x") == "OK ahead=0"

  _ = ask("EXIT CLEAR")
  run_until(400)
  expect ask("BATCH x") == "OK waiting=0 on_belt=0 clean=1 rewash=1 clean_plates=1 rushed=yes"
  expect ask("REWASHES x") == "OK 1\nrack=q reason=still_soiled"
}

test "a batch carries over to a later banquet only if its name does" {
  _ = ask("FEED earlier 18 40 10 mains")
  _ = ask("RUSH mains")
  run_until(24 * 3600)

  (mains, moved, seconds, earlier) = each(
    ("mains", 0, 1418, "clean=1 rewash=0 clean_plates=18 rushed=yes"),
    ("mains-2027-01-10", 2, 134, "clean=0 rewash=0 clean_plates=0 rushed=no"),
  )
  _ = ask("EXIT BLOCKED")
  feed_batch(mains, 40)
  feed_batch("dessert", 2, "18 20 10")
  expect ask("RUSH dessert") == "OK moved={moved}"
  expect ask("ESTIMATE dessert").starts_with("OK racks=2 seconds={seconds} ")
  expect ask("BATCH {mains}") == "OK waiting=40 on_belt=0 {earlier}"
}
