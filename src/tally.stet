// Running totals of one batch's records, so that asking about a batch doesn't search the archive.
import ./record { Record }

pub type Tally {
  pub readonly clean: Size = 0,
  pub readonly rewash: Size = 0,
  pub readonly clean_plates: Size = 0,
}

pub fn Tally.new() -> Tally { Tally {} }

pub fn Tally.is_empty(self) -> Bool { @clean == 0 and @rewash == 0 }

pub fn Tally.add(edit self, record: Record) {
  if record.verdict is :clean {
    @clean += 1
    @clean_plates += record.rack.load.plates
  } else {
    @rewash += 1
  }
}

pub fn Tally.remove_oldest(edit self, record: Record) {
  if record.verdict is :clean {
    @clean -= 1
    @clean_plates -= record.rack.load.plates
  } else {
    @rewash -= 1
  }
}
