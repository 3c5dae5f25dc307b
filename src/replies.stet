// The text of each reply, without its last newline.
import ./estimate { Estimate }
import ./machine { Machine }
import ./record { Record, Verdict }
import ./state { Whereabouts }
import ./tank { Tank }
import ./tanks { Tanks }
import ./water { Amount, degree }

pub fn status(machine: Machine) -> Text {
  pace = machine.pace()
  used = machine.meters.came_in
  "OK now={machine.now} pile={machine.conveyor.pile_size()} on_belt={machine.conveyor.slots.size}"
    + " belt_mm_s={pace.speed} limited_by={pace.limit?.name else "none"}"
    + " sprays={on_off(machine.is_spraying(pace.speed))} supply={on_off(machine.has_supply)}"
    + " water_used_ml={used.ml} detergent_used_mg={used.detergent}"
}

pub fn forecast(estimate: Estimate) -> Text {
  assumptions = estimate.assumptions.map(assumption => assumption.name).join(",")
  "OK racks={estimate.racks} seconds={estimate.clear_at - estimate.made_at}"
    + " clear_at={estimate.clear_at}"
    + " assuming={if assumptions.is_empty() { "nothing" } else { assumptions }}"
}

pub fn whereabouts(place: Whereabouts) -> Text {
  match place {
    :waiting(racks_ahead) => "OK state=waiting ahead={racks_ahead}"
    :on_belt(slot) => "OK state=on_belt zone={slot.zone().name} position_mm={slot.position_mm}"
    :finished(record) => "OK state=finished {record_fields(record)}"
  }
}

fn record_fields(record: Record) -> Text {
  rack = record.rack
  treatment = rack.treatment
  "{verdict_fields(record.verdict)}"
    + " fed_at={rack.fed_at} entered_at={record.entered_at} left_at={record.left_at}"
    + " wash_s={treatment.wash_seconds} rinse_s={treatment.rinse_seconds}"
    + " rinse_c={celsius(treatment.coldest_rinse)} plates_c={celsius(rack.temperature())}"
    + " soil_mg={rack.contents().soil} detergent_mg={rack.contents().detergent}"
}

fn verdict_fields(verdict: Verdict) -> Text {
  match verdict {
    :clean => "verdict=clean"
    :undertreated(shortfall) => "verdict=rewash reason={shortfall.name}"
    :still_soiled => "verdict=rewash reason=still_soiled"
  }
}

pub fn tank_list(tanks: Tanks) -> Text {
  lines = tanks.all().map(tank => tank_line(tank))
  "OK {lines.size}\n{lines.join("\n")}"
}

fn tank_line(tank: Tank) -> Text {
  water = tank.water
  "tank={tank.zone.name} water_ml={water.ml} temp_c={celsius(water.temperature())}"
    + " soil_ppm={number(water.soil_ppm())} detergent_ppm={number(water.detergent_ppm())}"
    + " heater={on_off(tank.is_heating)} dumps={tank.dumps}"
}

fn on_off(is_on: Bool) -> Str {
  if is_on { "on" } else { "off" }
}

fn number(reading: Amount?) -> Text { "{reading else return "none"}" }

// This rounds down, so that a temperature just under a limit never looks as if it met it.
fn celsius(reading: Amount?) -> Text {
  temperature = reading else return "none"
  "{temperature / degree}.{temperature % degree * 10 / degree}"
}

expect celsius(81_999) == "81.9"
expect celsius(none) == "none"
