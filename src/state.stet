// The state that all connections share. A change runs on a draft, so if it fails or panics, the
// state stays as it was and the other connections carry on.
import shared_state { Queue, SharedState, Table, Visitor }
import ./conveyor { Slot }
import ./machine { Event, Machine }
import ./rack { Load, Name }
import ./record { Record }

const max_unfinished_racks = 1000
const max_records = 100_000

pub shared port Shared = SharedState<State>

pub type State {
  pub readonly machine: Machine = Machine(),
  records: Table<Name, Record> = Table(),
  exit_order: Queue<Name> = Queue(),  // the keys of `records`, oldest first
}

fn State.visit_tables(edit self, edit visitor: Visitor) {
  @records.visit(edit visitor)
  @exit_order.visit(edit visitor)
}

pub fn new() -> SharedState<State> { shared_state.new(State {}, State.visit_tables) }

pub type Refusal = name_taken | pile_full

pub type Whereabouts = waiting(racks_ahead: Size) | on_belt(Slot) | finished(Record)

pub fn State.locate(self, name: Name) -> Whereabouts? {
  if @records.get(name) is some(record) { return :finished(record) }
  conveyor = @machine.conveyor
  index = try conveyor.find(name)
  if conveyor.slots.get(index) is some(slot) { :on_belt(slot) } else { :waiting(index) }
}

// Returns the number of racks that will come out before this one.
pub fn State.feed(edit self, load: Load) -> Size fails Refusal {
  if @locate(load.name) is not none { fail Refusal.name_taken }
  racks_ahead = @machine.conveyor.racks.size
  if racks_ahead >= max_unfinished_racks { fail Refusal.pile_full }
  @machine.feed(load)
  racks_ahead
}

pub fn State.handle(edit self, event: Event) { @machine.handle(event) }

pub fn State.run(edit self, seconds: Int) {
  for _ in 0..seconds {
    if @machine.tick() is some(record) { @keep(record, max_records) }
  }
}

// Saves a record, and forgets the oldest if there are then more than `limit`.
fn State.keep(edit self, take record: Record, limit: Size) {
  name = copy record.rack.load.name
  @records.put(name, record)
  @exit_order.push_back(name)
  if @exit_order.size() > limit {
    @records.remove(@exit_order.pop_front() else panic("a name was just added"))
  }
}
