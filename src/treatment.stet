// What counts as washing and rinsing a rack. The claims repeat the numbers on purpose, so that a
// slip in a constant can't lower the standard unnoticed.
import ./tank { Zone }
import ./water { Amount, Water, degree }

pub const min_wash_temperature = 60 * degree
pub const min_detergent_ppm = 1000
pub const min_rinse_temperature = 82 * degree
const full_wash_seconds = 40
const full_rinse_seconds = 10

pub type Treatment {
  pub readonly wash_seconds: Amount = 0,  // only those in which the water was hot and soapy
  pub readonly rinse_seconds: Amount = 0,
  pub readonly coldest_rinse: Amount? = none,
}

pub fn Treatment.new() -> Treatment { Treatment {} }

// Notes one second under this spray.
pub fn Treatment.note(edit self, zone: Zone, spray: Water) {
  claim counts_one_second(old self, self, zone, spray)

  temperature = spray.temperature() else return
  match zone {
    :prewash | :power_rinse => {}
    :wash => {
      is_soapy = spray.detergent_ppm() is some(ppm) and ppm >= min_detergent_ppm
      if is_soapy and temperature >= min_wash_temperature { @wash_seconds += 1 }
    }
    :final_rinse => {
      @rinse_seconds += 1
      @coldest_rinse = min(@coldest_rinse else temperature, temperature)
    }
  }
}

// A second of washing needs the wash zone's spray, at 60 °C and with 1 mg of detergent in each ml.
// The coldest second of final rinse is never forgotten, and nor is one below 82 °C.
pub spec fn counts_one_second(
  before: Treatment,
  after: Treatment,
  zone: Zone,
  spray: Water,
) -> Bool {
  is_wet = spray.ml > 0
  is_wash =
    is_wet and zone is :wash and spray.heat >= 60_000 * spray.ml and spray.detergent >= spray.ml
  is_rinse = is_wet and zone is :final_rinse
  is_cold_rinse = is_rinse and spray.heat < 82_000 * spray.ml

  after.wash_seconds == before.wash_seconds + Int(is_wash)
    and after.rinse_seconds == before.rinse_seconds + Int(is_rinse)
    and after.had_cold_rinse() == (before.had_cold_rinse() or is_cold_rinse)
    and if is_rinse {
      temperature = spray.heat / spray.ml
      after.coldest_rinse is some(coldest)
        and coldest == min(before.coldest_rinse else temperature, temperature)
    } else {
      after.coldest_rinse == before.coldest_rinse
    }
}

pub spec fn Treatment.is_blank(self) -> Bool {
  @wash_seconds == 0 and @rinse_seconds == 0 and @coldest_rinse is none
}

pub spec fn Treatment.had_cold_rinse(self) -> Bool {
  @coldest_rinse is some(coldest) and coldest < 82_000
}

pub spec fn Treatment.is_full(self) -> Bool {
  @wash_seconds >= 40 and @rinse_seconds >= 10 and not @had_cold_rinse()
}

pub type Shortfall = short_wash | short_rinse | cold_rinse

pub spec fn Treatment.lacks_first(self, shortfall: Shortfall) -> Bool {
  match shortfall {
    :short_wash => @wash_seconds < 40
    :short_rinse => @wash_seconds >= 40 and @rinse_seconds < 10
    :cold_rinse => @wash_seconds >= 40 and @rinse_seconds >= 10 and @had_cold_rinse()
  }
}

// Returns the first thing that the treatment lacks, or none if it's the full one.
pub fn Treatment.shortfall(self) -> Shortfall? {
  claim (result is none) == @is_full()
  claim if result is some(shortfall) { @lacks_first(shortfall) }

  if @wash_seconds < full_wash_seconds { return :short_wash }
  if @rinse_seconds < full_rinse_seconds { return :short_rinse }
  if @coldest_rinse is some(coldest) and coldest < min_rinse_temperature { return :cold_rinse }
  none
}
