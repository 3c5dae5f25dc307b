// The records of the latest racks to come out, by name, and their totals for each batch.
import shared_state { Table, Visitor }
import ./rack { Name }
import ./record { Record }
import ./tally { Tally }

pub type Limit = Int where it >= 1

// Only proofs keep this list, to say what the tallies count.
type Kept = ProofOnly<List<Record>>

// Racks are numbered from 0 as they come out. `names` is a Table and not a Queue because a proof
// can follow what a Table holds.
pub type Archive {
  pub readonly limit: Limit,
  pub readonly racks_out: Size = 0,
  records: Table<Name, Record> = Table(),
  names: Table<Int, Name> = Table(),         // by number
  tallies: Table<Name, Tally> = Table(),     // by batch, for just those that have a record
  pub readonly kept: Kept = proof_only([]),  // oldest first
}
  // Each of the latest `limit` racks has a record of its own, and no more are kept.
  claim every number in max(@racks_out - @limit, 0)..@racks_out {
    @names.get(number) is some(name) and @records.has(name)
  }
  claim every first in max(@racks_out - @limit, 0)..@racks_out {
    every second in first + 1..@racks_out { @names.get(first) != @names.get(second) }
  }
  claim @records.size() <= min(@racks_out, @limit) and @names.size() <= min(@racks_out, @limit)
  // A name never leads to another rack's record.
  claim every name: Name {
    if @records.get(name) is some(record) { record.rack.load.name == name }
  }
  // `kept` lists just the records that can be found, in the order they came out.
  claim @kept.size == min(@racks_out, @limit)
  claim every i, record in @kept {
    @names.get(@racks_out - @kept.size + i) == record.rack.load.name
      and @records.get(record.rack.load.name) == record
  }
  claim every name: Name {
    if @records.get(name) is some(record) { @kept.has(record) }
  }
  // A batch's tally counts just its records that are kept.
  claim are_tallies_of(@kept, @tallies)

pub spec fn in_batch(records: [Record], batch: Name) -> [Record] {
  records.filter(record => record.rack.load.batch == batch)
}

spec fn are_tallies_of(records: [Record], tallies: Table<Name, Tally>) -> Bool {
  every batch: Name {
    match tallies.get(batch) {
      some(tally) => tally.records == in_batch(records, batch) and tally.records.size > 0
      none => in_batch(records, batch).size == 0
    }
  }
}

pub fn Archive.new(limit: Limit) -> Archive { Archive { limit } }

pub fn Archive.visit_tables(edit self, edit visitor: Visitor) {
  claim every name: Name { @find(name) == (old self).find(name) }

  @records.visit(edit visitor)
  @names.visit(edit visitor)
  @tallies.visit(edit visitor)
}

pub fn Archive.find(self, name: Name) -> read Record? { @records.get(name) }

pub fn Archive.tally(self, batch: Name) -> read Tally? { @tallies.get(batch) }

// Whether this rack's record is the one that the next to be added will push out.
pub spec fn Archive.is_next_forgotten(self, name: Name) -> Bool {
  @racks_out >= @limit and @names.get(@racks_out - @limit) == name
}

// Saves a record, and forgets the oldest if there are then more than `limit`. Returns the batch
// of the one that was forgotten, if it had one.
pub fn Archive.add(edit self, take record: Record) -> Name? {
  proved require @find(record.rack.load.name) is none

  claim @racks_out == old @racks_out + 1 and @names.get(old @racks_out) == record.rack.load.name
  claim every name: Name {
    if name == record.rack.load.name {
      @find(name) == record
    } else if (old self).is_next_forgotten(name) {
      @find(name) is none
    } else {
      @find(name) == (old self).find(name)
    }
  }

  claim every number in max(@racks_out - @limit, 0)..old @racks_out {
    @names.get(number) == (old @names).get(number)
  }

  claim @kept == (old @kept)[Int(old @racks_out >= @limit)..] + [record]
  claim result == if old @racks_out >= @limit { old @kept[0].rack.load.batch } else { none }

  var batch_of_forgotten: Name? = none
  if @racks_out >= @limit {
    oldest = @racks_out - @limit
    batch_of_forgotten = @records.at(@names.at(oldest)).rack.load.batch
    remove_from_tally(edit @tallies, edit @kept, @records.at(@names.at(oldest)))
    @records.remove(@names.at(oldest))
    @names.remove(oldest)
  }

  add_to_tally(edit @tallies, edit @kept, record)
  name = copy record.rack.load.name
  @records.put(name, record)
  @names.put(@racks_out, name)
  @racks_out += 1
  batch_of_forgotten
}

fn add_to_tally(edit tallies: Table<Name, Tally>, edit kept: Kept, record: Record) {
  proved require are_tallies_of(kept, tallies)

  claim kept == old kept + [record] and are_tallies_of(kept, tallies)

  kept = proof_only(kept + [record])
  batch = record.rack.load.batch else return
  tallies.get_or_insert(batch, Tally()).add(record)
}

fn remove_from_tally(edit tallies: Table<Name, Tally>, edit kept: Kept, oldest: Record) {
  proved require are_tallies_of(kept, tallies) and kept.first() == oldest

  claim kept == (old kept)[1..] and are_tallies_of(kept, tallies)

  prove kept == [oldest] + kept[1..]
  kept = proof_only(kept[1..])
  batch = oldest.rack.load.batch else return
  edit tally = tallies.at_to_edit(batch)
  tally.remove_oldest(oldest)
  if tally.is_empty() { tallies.remove(batch) }
}
