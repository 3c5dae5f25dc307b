// Which batches are rushed, and which racks theirs may pass.
import shared_state { Table, Visitor }
import ./rack { Name, Rack }

// No rack is passed more often than this, so none waits forever.
const max_times_passed = 50

pub type Rushed { batches: Table<Name, ()> = Table() }

pub fn Rushed.new() -> Rushed { Rushed {} }

pub fn Rushed.visit_tables(edit self, edit visitor: Visitor) { @batches.visit(edit visitor) }

// A rack with no batch is never rushed.
pub fn Rushed.has(self, batch: Name?) -> Bool { batch is some(name) and @batches.has(name) }

pub fn Rushed.add(edit self, batch: Name) { @batches.put(batch, ()) }

pub fn Rushed.remove(edit self, batch: Name) { @batches.remove(batch) }

pub fn can_be_passed(rack: Rack, rushed: Rushed) -> Bool {
  rack.times_passed < max_times_passed and not rushed.has(rack.load.batch)
}
