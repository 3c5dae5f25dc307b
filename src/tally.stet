// Running totals of one batch's records, so that asking about a batch doesn't search the archive.
import ./rack { Name }
import ./record { Record, Verdict }

const max_listed_rewashes = 100

pub data Rewash { rack: Name, verdict: Verdict }

pub type Tally {
  pub readonly clean: Size = 0,
  pub readonly rewash: Size = 0,
  pub readonly clean_plates: Size = 0,
  pub readonly latest_rewashes: List<Rewash> = [],                 // in the order they came out
  pub readonly records: ProofOnly<List<Record>> = proof_only([]),  // those that it counts
}
  claim @clean == @records.count(record => record.verdict is :clean)
  claim @clean + @rewash == @records.size
  claim @clean_plates
    == @records.sum(record => if record.verdict is :clean { record.rack.load.plates } else { 0 })
  claim @rewash == rewashes_in(@records).size
  claim @latest_rewashes == rewashes_in(@records)[max(@rewash - 100, 0)..]

spec fn rewashes_in(records: [Record]) -> [Rewash] {
  records
    .filter(record => record.verdict is not :clean)
    .map(record => Rewash { rack: record.rack.load.name, verdict: record.verdict })
}

pub fn Tally.new() -> Tally { Tally {} }

pub fn Tally.is_empty(self) -> Bool { @clean == 0 and @rewash == 0 }

pub fn Tally.add(edit self, record: Record) {
  claim @records == old @records + [record]

  @records = proof_only(@records + [record])
  if record.verdict is :clean {
    @clean += 1
    @clean_plates += record.rack.load.plates
  } else {
    @rewash += 1
    if @latest_rewashes.size == max_listed_rewashes { _ = @latest_rewashes.remove(0) }
    @latest_rewashes.push(Rewash { rack: record.rack.load.name, verdict: record.verdict })
  }
}

pub fn Tally.remove_oldest(edit self, record: Record) {
  proved require @records.first() == record

  claim @records == (old @records)[1..]

  @records = proof_only(@records[1..])
  if record.verdict is :clean {
    @clean -= 1
    @clean_plates -= record.rack.load.plates
  } else {
    // The oldest rewash is only listed if they all are.
    if @rewash <= max_listed_rewashes { _ = @latest_rewashes.remove(0) }
    @rewash -= 1
  }
}
