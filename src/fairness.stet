// The rule that no rack is starved. It's about all the racks that were ever fed, in the order that
// they came out or are due to, so only proofs keep that list.
import ./rack { Load }

// `number` is how many racks were fed before this one.
pub spec data Turn { number: Int, load: Load }

pub spec fn times_overtaken(turns: [Turn], at: Int) -> Int {
  if not (0 <= at < turns.size) { return 0 }
  turns[..at].count(turn => turn.number > turns[at].number)
}

// Each rack has one turn. At most 50 racks that were fed after it come before it, and those are all
// from batches other than its own.
pub spec fn is_fair(turns: [Turn]) -> Bool {
  every at, turn in turns {
    0 <= turn.number < turns.size
      and times_overtaken(turns, at) <= 50
      and every earlier in turns[..at] {
        earlier.number < turn.number
          or (earlier.number > turn.number
            and earlier.load.batch is not none
            and earlier.load.batch != turn.load.batch)
      }
  }
}

// The rack at `from` passes the one ahead of it.
pub proof fn passing_is_fair(turns: [Turn], from: Int) {
  require is_fair(turns) and 0 < from < turns.size and times_overtaken(turns, from - 1) < 50
  require turns[from].load.batch is not none
    and turns[from].load.batch != turns[from - 1].load.batch

  spec after = turns.swapped(from - 1, from)
  claim is_fair(after)
  spec is_overtaking = turns[from - 1].number < turns[from].number
  claim every at in 0..turns.size {
    if at == from - 1 {
      times_overtaken(after, at) == times_overtaken(turns, from) - Int(not is_overtaking)
    } else if at == from {
      times_overtaken(after, at) == times_overtaken(turns, from - 1) + Int(is_overtaking)
    } else {
      times_overtaken(after, at) == times_overtaken(turns, at)
    }
  }
}
