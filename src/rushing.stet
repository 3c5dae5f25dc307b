// Which batches are rushed. What that does to their racks is in pile.stet.
import shared_state { Table, Visitor }
import ./rack { Name }

pub type Rushed { batches: Table<Name, ()> = Table() }

pub fn Rushed.new() -> Rushed { Rushed {} }

pub fn Rushed.visit_tables(edit self, edit visitor: Visitor) { @batches.visit(edit visitor) }

// A rack with no batch is never rushed.
pub fn Rushed.has(self, batch: Name?) -> Bool { batch is some(name) and @batches.has(name) }

pub fn Rushed.add(edit self, batch: Name) { @batches.put(batch, ()) }

pub fn Rushed.remove(edit self, batch: Name) { @batches.remove(batch) }
