// The records of the latest racks to come out, by name, and their totals for each batch.
import shared_state { Table, Visitor }
import ./rack { Name }
import ./record { Record }
import ./tally { Tally }

pub type Limit = Int where it >= 1

// Racks are numbered from 0 as they come out. `names` is a Table and not a Queue because a proof
// can follow what a Table holds.
pub type Archive {
  pub readonly limit: Limit,
  pub readonly racks_out: Size = 0,
  records: Table<Name, Record> = Table(),
  names: Table<Int, Name> = Table(),      // by number
  tallies: Table<Name, Tally> = Table(),  // by batch, for just those that have a record
}
  // Each of the latest `limit` racks has a record of its own, and no more are kept.
  claim every number in max(@racks_out - @limit, 0)..@racks_out {
    @names.get(number) is some(name) and @records.has(name)
  }
  claim every first in max(@racks_out - @limit, 0)..@racks_out {
    every second in first + 1..@racks_out { @names.get(first) != @names.get(second) }
  }
  claim @records.size() <= min(@racks_out, @limit) and @names.size() <= min(@racks_out, @limit)
  // A name never leads to another rack's record.
  claim every name: Name {
    if @records.get(name) is some(record) { record.rack.load.name == name }
  }

pub fn Archive.new(limit: Limit) -> Archive { Archive { limit } }

pub fn Archive.visit_tables(edit self, edit visitor: Visitor) {
  claim every name: Name { @find(name) == (old self).find(name) }

  @records.visit(edit visitor)
  @names.visit(edit visitor)
  @tallies.visit(edit visitor)
}

pub fn Archive.find(self, name: Name) -> read Record? { @records.get(name) }

pub fn Archive.tally(self, batch: Name) -> read Tally? { @tallies.get(batch) }

// Whether this rack's record is the one that the next to be added will push out.
pub spec fn Archive.is_next_forgotten(self, name: Name) -> Bool {
  @racks_out >= @limit and @names.get(@racks_out - @limit) == name
}

// Saves a record, and forgets the oldest if there are then more than `limit`. Returns the batch
// of the one that was forgotten, if it had one.
pub fn Archive.add(edit self, take record: Record) -> Name? {
  proved require @find(record.rack.load.name) is none

  claim @racks_out == old @racks_out + 1 and @names.get(old @racks_out) == record.rack.load.name
  claim every name: Name {
    if name == record.rack.load.name {
      @find(name) == record
    } else if (old self).is_next_forgotten(name) {
      @find(name) is none
    } else {
      @find(name) == (old self).find(name)
    }
  }

  claim every number in max(@racks_out - @limit, 0)..old @racks_out {
    @names.get(number) == (old @names).get(number)
  }

  var forgotten_batch: Name? = none
  if @racks_out >= @limit {
    oldest = @racks_out - @limit
    forgotten_batch = @records.at(@names.at(oldest)).rack.load.batch
    remove_from_tally(edit @tallies, @records.at(@names.at(oldest)))
    @records.remove(@names.at(oldest))
    @names.remove(oldest)
  }

  add_to_tally(edit @tallies, record)
  name = copy record.rack.load.name
  @records.put(name, record)
  @names.put(@racks_out, name)
  @racks_out += 1
  forgotten_batch
}

fn add_to_tally(edit tallies: Table<Name, Tally>, record: Record) {
  batch = record.rack.load.batch else return
  tallies.get_or_insert(batch, Tally()).add(record)
}

fn remove_from_tally(edit tallies: Table<Name, Tally>, oldest: Record) {
  batch = oldest.rack.load.batch else return
  edit tally = tallies.at_to_edit(batch)
  tally.remove_oldest(oldest)
  if tally.is_empty() { tallies.remove(batch) }
}
