// The state that all connections share. A change runs on a draft, so if it fails or panics, the
// state stays as it was and the other connections carry on.
import shared_state { SharedState, Visitor }
import ./archive { Archive }
import ./conveyor { Conveyor, Slot }
import ./machine { Event, Machine }
import ./rack { Load, Name, are_names_distinct }
import ./record { Record }
import ./rushing { Rushed }
import ./tally { Tally }

const max_unfinished_racks = 1000
const max_records = 100_000

pub shared port Shared = SharedState<State>

pub type State {
  pub readonly machine: Machine = Machine(),
  archive: Archive = Archive(max_records),
  rushed: Rushed = Rushed(),
}
  // A name means one rack, so a rack in the machine is never mistaken for one that's already clean.
  claim every load in @machine.conveyor.loads() { @archive.find(load.name) is none }
  claim are_names_distinct(@machine.conveyor.loads())
  // A rack only leaves the machine for the archive.
  claim every method except [feed] {
    @machine.conveyor.racks.size + @archive.racks_out
      == old @machine.conveyor.racks.size + old @archive.racks_out
  }
  // Only the kitchen's events change what the kitchen set, and no rack moves past a blocked exit.
  claim every method except [handle] { @machine.is_left_alone_since(old @machine) }
  claim every method {
    if old @machine.is_exit_blocked { @machine.conveyor.slots == old @machine.conveyor.slots }
  }
  // Only time moves the belt or changes a tank.
  claim every method except [run, tick] {
    @machine.conveyor.slots == old @machine.conveyor.slots and @machine.tanks == old @machine.tanks
  }
  // Only RUSH or NEXT makes a batch rushed, and it stays so for just as long as it's known.
  claim every batch: Name {
    if @rushed.has(batch) { @knows_batch(batch) }
  }
  claim every method except [rush, put_next] {
    every batch: Name {
      @rushed.has(batch) == ((old @rushed).has(batch) and @knows_batch(batch))
    }
  }

fn State.visit_tables(edit self, edit visitor: Visitor) {
  @archive.visit_tables(edit visitor)
  @rushed.visit_tables(edit visitor)
}

pub fn new() -> SharedState<State> { shared_state.new(State {}, State.visit_tables) }

pub type Refusal = name_taken | name_conflict | pile_full

pub type Whereabouts = waiting(racks_ahead: Size) | on_belt(Slot) | finished(Record)

pub fn State.locate(self, name: Name) -> Whereabouts? {
  claim if @archive.find(name) is some(record) { result == :finished(record) }
  claim every i, rack in @machine.conveyor.racks {
    if rack.load.name == name {
      match result {
        some(:on_belt(slot)) => @machine.conveyor.slots.get(i) == slot
        some(:waiting(racks_ahead)) => racks_ahead == i and i >= @machine.conveyor.slots.size
        else => false
      }
    }
  }

  claim (result is not none) == @knows(name)

  if @archive.find(name) is some(record) { return :finished(record) }
  conveyor = @machine.conveyor
  index = try conveyor.find(name)
  if conveyor.slots.get(index) is some(slot) { :on_belt(slot) } else { :waiting(index) }
}

// What the kitchen said about the rack that has this name.
fn State.find_load(self, name: Name) -> read Load? {
  if @archive.find(name) is some(record) { return record.rack.load }
  @machine.conveyor.racks[try @machine.conveyor.find(name)].load
}

spec fn State.knows(self, name: Name) -> Bool {
  @archive.find(name) is not none or @machine.conveyor.loads().any(load => load.name == name)
}

// Whether a rack with just this name, these values and this batch is in the machine or has a
// record.
spec fn State.holds(self, load: Load) -> Bool {
  @machine.conveyor.loads().has(load) or @archive.kept.any(record => record.rack.load == load)
}

// A batch is known for just as long as one of its racks is.
fn is_known(batch: Name, conveyor: Conveyor, archive: Archive) -> Bool {
  claim result == has_a_rack(batch, conveyor.loads(), archive.kept)

  archive.tally(batch) is not none or conveyor.racks.any(rack => rack.load.batch == batch)
}

spec fn has_a_rack(batch: Name, loads: [Load], records: [Record]) -> Bool {
  loads.any(load => load.batch == batch) or records.any(record => record.rack.load.batch == batch)
}

spec fn State.knows_batch(self, batch: Name) -> Bool {
  has_a_rack(batch, @machine.conveyor.loads(), @archive.kept)
}

pub data Progress { waiting: Size, on_belt: Size, finished: Tally, is_rushed: Bool }

pub fn State.progress(self, batch: Name) -> Progress? {
  claim (result is not none) == @knows_batch(batch)
  claim if result is some(progress) {
    loads = @machine.conveyor.loads()
    progress.on_belt == loads[..@machine.conveyor.slots.size].count(load => load.batch == batch)
      and progress.waiting + progress.on_belt == loads.count(load => load.batch == batch)
      and progress.finished.records == archive.in_batch(@archive.kept, batch)
      and progress.is_rushed == @rushed.has(batch)
  }

  conveyor = @machine.conveyor
  if not is_known(batch, conveyor, @archive) { return none }
  Progress {
    waiting: conveyor.racks[conveyor.slots.size..].count(rack => rack.load.batch == batch),
    on_belt: conveyor.racks[..conveyor.slots.size].count(rack => rack.load.batch == batch),
    finished: @archive.tally(batch) else Tally(),
    is_rushed: @rushed.has(batch),
  }
}

// Returns a copy of the machine to make an estimate from, or none if the batch is unknown.
pub fn State.machine_for(self, batch: Name?) -> Machine? {
  claim result == if batch is some(name) and not @knows_batch(name) { none } else { @machine }

  if batch is some(name) and not is_known(name, @machine.conveyor, @archive) { return none }
  @machine
}

// Returns the number of racks that will come out before this one.
pub fn State.feed(edit self, load: Load) -> Size fails Refusal {
  // `name_taken` tells the kitchen that its plates are in hand, so it's only for this very rack.
  claim if (old self).holds(load) {
    fails Refusal.name_taken
  } else if (old self).knows(load.name) {
    fails Refusal.name_conflict
  } else if old @machine.conveyor.racks.size >= 1000 {
    fails Refusal.pile_full
  } else if @rushed.has(load.batch) {
    succeeds
      and @machine.conveyor.slots.size <= result <= old @machine.conveyor.racks.size
      and @machine.conveyor.is_rack_fully_up(result, :rush, @rushed)
      and (old @machine.conveyor.racks)[result..].all(
        rack => not conveyor.must_stay_ahead(rack, load.batch, :rush, @rushed)
      )
      and @machine.conveyor.loads()
        == (old @machine.conveyor.loads())[..result]
          + [load]
          + (old @machine.conveyor.loads())[result..]
  } else {
    succeeds
      and result == old @machine.conveyor.racks.size
      and @machine.conveyor.loads() == old @machine.conveyor.loads() + [load]
  }

  claim if fails { identical(self, old self) }
  claim identical(@archive, old @archive)

  if @find_load(load.name) is some(known) {
    fail if known == load { Refusal.name_taken } else { Refusal.name_conflict }
  }

  racks_ahead = @machine.conveyor.racks.size
  if racks_ahead >= max_unfinished_racks { fail Refusal.pile_full }
  @machine.feed(load)
  if @rushed.has(load.batch) { @machine.move_up(racks_ahead, :rush, @rushed) } else { racks_ahead }
}

// ## RUSH and NEXT
// Both make a batch rushed and move its waiting racks up. They differ in the racks that those may
// pass, in that a batch can only be rushed once, and in that NEXT counts the racks that were held.

// What both have to do. `moved` is none if the command was refused.
spec fn State.has_rushed(self, batch: Name, moved: Size?, before: State) -> Bool {
  // Only an unknown batch is refused, and that changes nothing.
  if not before.knows_batch(batch) { return moved is none and identical(self, before) }

  (was, now) = (before.machine.conveyor.loads(), @machine.conveyor.loads())
  (every other: Name {
    @rushed.has(other) == (before.rushed.has(other) or other == batch)
  })
    // No rack is lost, and those from outside the batch keep their order.
    and identical(@archive, before.archive)
    and is_permutation(now, was)
    and conveyor.others(batch, now) == conveyor.others(batch, was)
    // `moved` counts the batch's racks that left their place.
    and moved is some(count)
    and count == conveyor.count_moved(batch, was, now, now.size)
}

// Returns the number of racks that gained a place, or none if the batch is unknown.
pub fn State.rush(edit self, batch: Name) -> Size? {
  claim @has_rushed(batch, result, old self)

  // The first time, each of the batch's waiting racks goes as far as it may. A repeat does nothing.
  claim if (old @rushed).has(batch) {
    result == 0 and identical(self, old self)
  } else {
    @machine.conveyor.is_batch_fully_up(batch, :rush, @rushed)
  }

  // It passes no rack that was already rushed, or that 50 others had overtaken.
  claim every i, rack in old @machine.conveyor.racks {
    if rack.load.batch != batch and conveyor.must_stay_ahead(rack, batch, :rush, @rushed) {
      @machine.conveyor.racks[i] == rack
    }
  }

  if not is_known(batch, @machine.conveyor, @archive) { return none }
  if @rushed.has(batch) { return 0 }
  @rushed.add(batch)
  @machine.move_batch_up(batch, :rush, @rushed)
}

// What NEXT reports: how many of the batch's racks gained a place, and how many still wait behind
// others.
pub data NextCounts { moved: Size, held: Size }

// Rushes a batch past the other rushed batches too, though never so far that a rack is starved.
// Returns none if the batch is unknown.
pub fn State.put_next(edit self, batch: Name) -> NextCounts? {
  claim @has_rushed(batch, result?.moved, old self)

  // The batch goes to the front as far as the limit allows, so sending it again changes nothing.
  claim @machine.conveyor.is_stopped_only_by_limit(batch)
  claim if (old @rushed).has(batch) and (old @machine.conveyor).is_stopped_only_by_limit(batch) {
    result?.moved == 0 and identical(self, old self)
  }

  // `held` counts the batch's racks that didn't reach the front.
  claim if result is some(counts) {
    counts.held == range_list(@machine.conveyor.slots.size, @machine.conveyor.racks.size)
      .count(i => @machine.conveyor.is_held(batch, i))
  }

  // A kitchen that's told of no held racks never waits for another batch's to go in first.
  claim if result?.held == 0 { @machine.conveyor.has_no_held_racks(batch) }

  if not is_known(batch, @machine.conveyor, @archive) { return none }
  if not @rushed.has(batch) { @rushed.add(batch) }
  moved = @machine.move_batch_up(batch, :next, @rushed)
  proof conveyor.stops_only_for_earlier_racks(@machine.conveyor)
  NextCounts { moved, held: @machine.conveyor.count_held(batch) }
}

pub fn State.handle(edit self, event: Event) {
  claim @machine.has_handled(event, old @machine)

  @machine.handle(event)
}

pub fn State.run(edit self, seconds: Size) {
  claim @machine.now == old @machine.now + seconds

  for _ in 0..seconds { @tick() }
}

fn State.tick(edit self) {
  // The rack that comes out is found by its name, with the record that the machine gave it.
  claim if @machine.conveyor.racks.size < old @machine.conveyor.racks.size {
    any Machine.tick returned some(record) {
      record.rack.load == old @machine.conveyor.racks[0].load
        and @archive.find(record.rack.load.name) == record
    }
  }

  // No other record changes, except that the oldest may be forgotten to make room.
  claim every name: Name {
    if (old @archive).find(name) is some(record) {
      @archive.find(name) == record
        or (@archive.racks_out > old @archive.racks_out and (old @archive).is_next_forgotten(name))
    }
  }

  record = @machine.tick() else return

  // Saving this record may push out the oldest, which may have been the last of its batch.
  batch_of_forgotten = @archive.add(record)
  if batch_of_forgotten is some(batch) and not is_known(batch, @machine.conveyor, @archive) {
    @rushed.remove(batch)
  }
}
