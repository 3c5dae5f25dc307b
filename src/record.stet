// The record that a rack comes out with. Only this module can mark a rack clean.
import ./rack { Rack }
import ./treatment { Shortfall }

const max_soil_mg_per_plate = 100

pub type Verdict = clean | undertreated(Shortfall) | still_soiled

pub type Record {
  pub readonly rack: Rack,
  pub readonly entered_at: Int,
  pub readonly left_at: Int,
  pub readonly verdict: Verdict,
}
  // A rack is marked clean only if it got the full wash time and rinse temperature.
  claim if @verdict is :clean { @rack.treatment.is_full() }
  // Nobody is served on a plate that's still dirty, however well it was treated.
  claim if @verdict is :clean { @rack.amount(:soil) <= 100 * @rack.load.plates }
  // A rack is only sent around again for the first thing that it really lacks.
  claim match @verdict {
    :clean => true
    :undertreated(shortfall) => @rack.treatment.lacks_first(shortfall)
    :still_soiled => @rack.treatment.is_full() and @rack.amount(:soil) > 100 * @rack.load.plates
  }

pub fn Record.new(take rack: Rack, entered_at: Int, left_at: Int) -> Record {
  // A rack that passes both tests isn't sent around again.
  claim if rack.treatment.is_full() and rack.amount(:soil) <= 100 * rack.load.plates {
    result.verdict is :clean
  }

  verdict = judge(rack)
  Record { rack, entered_at, left_at, verdict }
}

fn judge(rack: Rack) -> Verdict {
  if rack.treatment.shortfall() is some(shortfall) { return :undertreated(shortfall) }
  if rack.contents().soil > max_soil_mg_per_plate * rack.load.plates {
    :still_soiled
  } else {
    :clean
  }
}
