// The order of the pile: how a rushed rack moves up, and where it has to stop. This is a part of
// the conveyor because the pile is the end of its list of racks. fairness.stet says what it means
// for no rack to be starved.
part of conveyor

// No more racks than this that were fed after a rack come out before it, so none waits forever.
const max_overtakers = 50

// RUSH and NEXT differ in which racks a batch's may pass. A FEED to a rushed batch is a `:rush`.
pub type Urgency =
  | rush  // Pass only the racks that aren't rushed.
  | next  // Pass the racks of other rushed batches too.

// Whether a rack of this batch may pass the one that's just ahead of it.
fn may_pass(batch: Name?, ahead: Rack, urgency: Urgency, rushed: Rushed) -> Bool {
  proved require rushed.has(batch)

  claim result == not must_stay_ahead(ahead, batch, urgency, rushed)

  if ahead.overtakers >= max_overtakers { return false }
  match urgency {
    :rush => not rushed.has(ahead.load.batch)
    :next => ahead.load.batch != batch
  }
}

// Moves the waiting rack at `from` past all the racks that it may pass, and returns its new index.
pub fn Conveyor.move_up(edit self, from: Size, urgency: Urgency, rushed: Rushed) -> Size {
  proved require @slots.size <= from < @racks.size and rushed.has(@racks[from].load.batch)

  claim @has_only_reordered_the_pile(old self)
  claim has_moved_up(old @racks, @racks, from, result, urgency, rushed)
  claim if result == from { identical(self, old self) }
  claim result >= @slots.size and @is_rack_fully_up(result, urgency, rushed)

  var place = from
  while place > @slots.size
      and may_pass(@racks[place].load.batch, @racks[place - 1], urgency, rushed) {
    invariant place >= @slots.size
      and has_moved_up(old @racks, @racks, from, place, urgency, rushed)

    spec turn = @turns.size - @racks.size + place
    proof fairness.passing_is_fair(@turns, turn)
    @turns = proof_only(@turns.swapped(turn - 1, turn))
    @racks[place].pass(edit @racks[place - 1])
    @racks.swap(place - 1, place)
    place -= 1
  }

  place
}

// Moves a batch's waiting racks up, frontmost first, and returns the number that gained a place.
pub fn Conveyor.move_batch_up(edit self, batch: Name, urgency: Urgency, rushed: Rushed) -> Size {
  proved require rushed.has(batch) and are_names_distinct(@loads())

  claim @has_only_reordered_the_pile(old self)
  claim is_permutation(@loads(), old @loads())
  claim @is_batch_fully_up(batch, urgency, rushed)
  claim every i, rack in old @racks {
    if rack.load.batch != batch and must_stay_ahead(rack, batch, urgency, rushed) {
      @racks[i] == rack
    }
  }

  claim if (old self).is_batch_fully_up(batch, urgency, rushed) {
    result == 0 and identical(self, old self)
  }

  claim others(batch, @loads()) == others(batch, old @loads())
  claim result == count_moved(batch, old @loads(), @loads(), @racks.size)

  // A rack that moves up leaves those that were behind it where they are, so none is skipped.
  var moved: Size = 0
  for i in @slots.size..@racks.size {
    // The claims hold for the racks before `i`, and the rest are as they were.
    invariant is_permutation(@loads(), old @loads())
    invariant every j in i..@racks.size { @racks[j] == old @racks[j] }
    invariant moved == count_moved(batch, old @loads(), @loads(), i)

    if @racks[i].load.batch != batch { continue }
    spec before = @loads()
    place = @move_up(i, urgency, rushed)
    if place < i { moved += 1 }
    proof keeps_the_others(batch, before, @loads(), i, place)
    proof counts_one_move(batch, old @loads(), before, @loads(), i, place)
  }

  moved
}

// How many of the batch's waiting racks have a waiting rack from outside the batch ahead of them.
pub fn Conveyor.count_held(self, batch: Name) -> Size {
  claim result == range_list(@slots.size, @racks.size).count(i => @is_held(batch, i))
  claim (result == 0) == @has_no_held_racks(batch)

  var count: Size = 0, has_seen_another = false
  for i in @slots.size..@racks.size {
    invariant has_seen_another == any j in @slots.size..i { @racks[j].load.batch != batch }
    invariant count == range_list(@slots.size, i).count(j => @is_held(batch, j))
    invariant (count == 0) == every j in @slots.size..i { not @is_held(batch, j) }

    if @racks[i].load.batch != batch {
      has_seen_another = true
    } else if has_seen_another {
      count += 1
    }
  }

  count
}

// ## The rules for moving up
// These repeat the limit on purpose, so that a slip in the code above is caught.

// Moving up doesn't touch the racks that are on the belt or have come out, or what any rack
// carries.
pub spec fn Conveyor.has_only_reordered_the_pile(self, before: Conveyor) -> Bool {
  @slots == before.slots
    and before.racks[..before.slots.size].is_prefix_of(@racks)
    and @turns.size == before.turns.size
    and (every at in 0..@turns.size - @racks.size { @turns[at] == before.turns[at] })
    and every quantity: Quantity { @amount(quantity) == before.amount(quantity) }
}

// Whether no rack of this batch may pass `rack`.
pub spec fn must_stay_ahead(rack: Rack, batch: Name?, urgency: Urgency, rushed: Rushed) -> Bool {
  rack.overtakers >= 50
    or rack.load.batch == batch
    or (urgency is :rush and rushed.has(rack.load.batch))
}

// Whether the rack at `from` has gone to `to`, past racks that it may pass. Each of those is a
// place further back, and nothing else has changed but their counts of overtakers and its own.
pub spec fn has_moved_up(
  before: [Rack],
  after: [Rack],
  from: Int,
  to: Int,
  urgency: Urgency,
  rushed: Rushed,
) -> Bool {
  0 <= to <= from < before.size
    and after.size == before.size
    and after[to].is_same_but_for_overtakers(before[from])
    and (to < from or after[to] == before[from])
    and (every i in 0..after.size { to <= i <= from or after[i] == before[i] })
    and every i in to + 1..from + 1 {
      after[i].is_same_but_for_overtakers(before[i - 1])
        and not must_stay_ahead(before[i - 1], before[from].load.batch, urgency, rushed)
    }
}

// The racks from outside the batch, in order.
pub spec fn others(batch: Name, loads: [Load]) -> [Load] {
  loads.filter(load => load.batch != batch)
}

// How many of the batch's racks before `end` are no longer where they were.
pub spec fn count_moved(batch: Name, before: [Load], after: [Load], end: Int) -> Int {
  range_list(0, end).count(i => before.get(i)?.batch == batch and after.get(i) != before.get(i))
}

// Whether the waiting rack at this index is as far up as it may go, which is at the front of the
// pile or behind one that it can't pass.
pub spec fn Conveyor.is_rack_fully_up(self, index: Int, urgency: Urgency, rushed: Rushed) -> Bool {
  index == @slots.size
    or (0 < index < @racks.size
      and must_stay_ahead(@racks[index - 1], @racks[index].load.batch, urgency, rushed))
}

// Whether each of the batch's waiting racks is as far up as it may go.
pub spec fn Conveyor.is_batch_fully_up(
  self,
  batch: Name,
  urgency: Urgency,
  rushed: Rushed,
) -> Bool {
  every i in @slots.size..@racks.size {
    if @racks[i].load.batch == batch { @is_rack_fully_up(i, urgency, rushed) }
  }
}

// Whether only the limit keeps any of the batch's waiting racks from the front of the pile. The
// only other rack that one may be just behind was fed before it, and has been overtaken by 50
// already.
pub spec fn Conveyor.is_stopped_only_by_limit(self, batch: Name) -> Bool {
  every i in @slots.size + 1..@racks.size {
    (ahead, rack) = (@racks[i - 1], @racks[i])
    if rack.load.batch == batch {
      ahead.load.batch == batch or (ahead.number < rack.number and ahead.overtakers == 50)
    }
  }
}

// Whether NEXT's reply counts this rack as held, for being behind a waiting rack of no batch or of
// another.
pub spec fn Conveyor.is_held(self, batch: Name, index: Int) -> Bool {
  0 <= index < @racks.size
    and @racks[index].load.batch == batch
    and any ahead in @slots.size..index { @racks[ahead].load.batch != batch }
}

// Whether no waiting rack from outside the batch is ahead of one of its racks.
pub spec fn Conveyor.has_no_held_racks(self, batch: Name) -> Bool {
  every first in @slots.size..@racks.size {
    every second in first + 1..@racks.size {
      @racks[first].load.batch == batch or @racks[second].load.batch != batch
    }
  }
}

// ## Lemmas

// Whether one of the batch's racks has gone from `from` to `to`, past racks that aren't in it.
spec fn is_one_move(batch: Name, before: [Load], after: [Load], from: Int, to: Int) -> Bool {
  0 <= to <= from < before.size
    and after.size == before.size
    and before[from].batch == batch
    and after[to] == before[from]
    and (every i in 0..after.size { to <= i <= from or after[i] == before[i] })
    and every i in to + 1..from + 1 { after[i] == before[i - 1] and after[i].batch != batch }
}

proof fn keeps_the_others(batch: Name, before: [Load], after: [Load], from: Int, to: Int) {
  require is_one_move(batch, before, after, from, to)

  claim is_permutation(after, before) and others(batch, after) == others(batch, before)

  (front, passed, back) = (before[..to], before[to..from], before[from + 1..])

  // The rack just changes places with those that it passed.
  prove before == front + passed + [before[from]] + back
  prove after == front + [before[from]] + passed + back
}

proof fn counts_one_move(
  batch: Name,
  first: [Load],
  before: [Load],
  after: [Load],
  from: Int,
  to: Int,
) {
  require is_one_move(batch, before, after, from, to)
  require first.size == before.size and first[from] == before[from]
  require every i in 0..from { first[i] != first[from] }

  claim count_moved(batch, first, after, from + 1)
    == count_moved(batch, first, before, from) + Int(to < from)
}

// The limit never stops a rack from winning its place back.
pub proof fn stops_only_for_earlier_racks(conveyor: Conveyor) {
  claim every i in 1..conveyor.racks.size {
    (ahead, rack) = (conveyor.racks[i - 1], conveyor.racks[i])
    if ahead.overtakers >= 50 { ahead.number < rack.number and ahead.overtakers == 50 }
  }
}
