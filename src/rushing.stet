// Which batches are rushed, and which racks theirs may pass.
import shared_state { Table, Visitor }
import ./rack { Load, Name, Rack }

// No more racks than this that were fed after a rack come out before it, so none waits forever.
const max_overtakers = 50

pub type Rushed { batches: Table<Name, ()> = Table() }

pub fn Rushed.new() -> Rushed { Rushed {} }

pub fn Rushed.only(batch: Name) -> Rushed {
  var rushed = Rushed()
  rushed.add(batch)
  rushed
}

pub fn Rushed.visit_tables(edit self, edit visitor: Visitor) { @batches.visit(edit visitor) }

// A rack with no batch is never rushed.
pub fn Rushed.has(self, batch: Name?) -> Bool { batch is some(name) and @batches.has(name) }

pub fn Rushed.add(edit self, batch: Name) { @batches.put(batch, ()) }

pub fn Rushed.remove(edit self, batch: Name) { @batches.remove(batch) }

pub fn can_be_passed(rack: Rack, rushed: Rushed) -> Bool {
  claim result == not holds_its_place(rack, rushed)

  rack.overtakers < max_overtakers and not rushed.has(rack.load.batch)
}

// ## The rules for moving up
// These repeat the limit on purpose, so that a slip in the code above is caught.

pub spec fn holds_its_place(rack: Rack, rushed: Rushed) -> Bool {
  rack.overtakers >= 50 or rushed.has(rack.load.batch)
}

// Whether the rack at `from` has gone to `to`, past racks that it may pass. Each of those is a
// place further back, and nothing else has changed but their counts of overtakers and its own.
pub spec fn has_moved_up(
  before: [Rack],
  after: [Rack],
  from: Int,
  to: Int,
  rushed: Rushed,
) -> Bool {
  0 <= to <= from < before.size
    and after.size == before.size
    and after[to].is_same_but_for_overtakers(before[from])
    and (to < from or after[to] == before[from])
    and (every i in 0..after.size { to <= i <= from or after[i] == before[i] })
    and every i in to + 1..from + 1 {
      after[i].is_same_but_for_overtakers(before[i - 1])
        and not holds_its_place(before[i - 1], rushed)
    }
}

pub spec fn others(batch: Name, loads: [Load]) -> [Load] {
  loads.filter(load => load.batch != batch)
}

// How many of the batch's racks before `end` are no longer where they were.
pub spec fn count_moved(batch: Name, before: [Load], after: [Load], end: Int) -> Int {
  range_list(0, end).count(i => before.get(i)?.batch == batch and after.get(i) != before.get(i))
}

// ## Lemmas for rushing a whole batch

// Whether one of the batch's racks has gone from `from` to `to`, past racks that aren't in it.
pub spec fn is_one_move(batch: Name, before: [Load], after: [Load], from: Int, to: Int) -> Bool {
  0 <= to <= from < before.size
    and after.size == before.size
    and before[from].batch == batch
    and after[to] == before[from]
    and (every i in 0..after.size { to <= i <= from or after[i] == before[i] })
    and every i in to + 1..from + 1 { after[i] == before[i - 1] and after[i].batch != batch }
}

pub proof fn keeps_the_others(batch: Name, before: [Load], after: [Load], from: Int, to: Int) {
  require is_one_move(batch, before, after, from, to)

  claim is_permutation(after, before) and others(batch, after) == others(batch, before)

  (front, passed, back) = (before[..to], before[to..from], before[from + 1..])

  // The rack just changes places with those that it passed.
  prove before == front + passed + [before[from]] + back
  prove after == front + [before[from]] + passed + back
}

pub proof fn counts_one_move(
  batch: Name,
  first: [Load],
  before: [Load],
  after: [Load],
  from: Int,
  to: Int,
) {
  require is_one_move(batch, before, after, from, to)
  require first.size == before.size and first[from] == before[from]
  require every i in 0..from { first[i] != first[from] }

  claim count_moved(batch, first, after, from + 1)
    == count_moved(batch, first, before, from) + Int(to < from)
}
