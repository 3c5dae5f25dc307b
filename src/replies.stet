// The text of each reply, without its last newline. The claims spell each reply out again from the
// machine's own fields, so that a slip here can't tell a caller something that didn't happen.
import ./controller { Pace }
import ./conveyor
import ./estimate { Estimate }
import ./machine { Machine }
import ./record { Record, Verdict }
import ./state { Progress, NextCounts, Refusal, Whereabouts }
import ./tally { Rewash }
import ./tank { Tank }
import ./tanks { Tanks }
import ./water { Amount, degree }

// The errors, apart from those that refuse a FEED.
pub type Error = unknown_rack | unknown_batch | busy | bad_command

pub fn error(reason: Error) -> Text {
  claim result == match reason {
    :unknown_rack => "ERR unknown_rack"
    :unknown_batch => "ERR unknown_batch"
    :busy => "ERR busy"
    :bad_command => "ERR bad_command"
  }

  "ERR {reason.name}"
}

pub fn feed_refused(refusal: Refusal) -> Text {
  claim result == match refusal {
    :name_taken => "ERR name_taken"
    :name_conflict => "ERR name_conflict"
    :pile_full => "ERR pile_full"
  }

  "ERR {refusal.name}"
}

pub fn feed_taken(racks_ahead: Size) -> Text {
  claim gives_number(result, "OK ahead=", racks_ahead)

  "OK ahead={racks_ahead}"
}

// The reply to EXIT, WATER and RUNOUT.
pub const event_handled = "OK"

pub fn status(machine: Machine) -> Text {
  claim if machine.pace() returns pace { result == status_text(machine, pace) }

  pace = machine.pace()
  used = machine.meters.came_in
  "OK now={machine.now} pile={machine.conveyor.pile_size()} on_belt={machine.conveyor.slots.size}"
    + " belt_mm_s={pace.speed} limited_by={pace.limit?.name else "none"}"
    + " sprays={on_off(machine.is_spraying(pace.speed))} supply={on_off(machine.has_supply)}"
    + " water_used_ml={used.ml} detergent_used_mg={used.detergent}"
    + run_out_field(machine)
}

fn run_out_field(machine: Machine) -> Str {
  if not machine.is_running_out { return "" }
  if machine.is_exit_blocked { " runout=waiting" } else { " runout=running" }
}

pub fn forecast(estimate: Estimate) -> Text {
  claim result.starts_with(
    "OK racks={estimate.racks} seconds={estimate.clear_at - estimate.made_at}"
      + " clear_at={estimate.clear_at} assuming="
  )

  // The caller is told all that the estimate supposes, and no more.
  claim match estimate.assumptions {
    [] => result.ends_with(" assuming=nothing")
    [:exit_clear] => result.ends_with(" assuming=exit_clear")
    [:water_on] => result.ends_with(" assuming=water_on")
    [:exit_clear, :water_on] => result.ends_with(" assuming=exit_clear,water_on")
    else => true
  }

  assumptions = estimate.assumptions.map(assumption => assumption.name).join(",")
  "OK racks={estimate.racks} seconds={estimate.clear_at - estimate.made_at}"
    + " clear_at={estimate.clear_at}"
    + " assuming={if assumptions.is_empty() { "nothing" } else { assumptions }}"
}

pub fn whereabouts(place: Whereabouts) -> Text {
  claim result == place_text(place)

  // A caller is told that a rack is clean only if it got the full treatment and has little soil.
  claim result.starts_with("OK state=finished verdict=clean")
    == (place is :finished(record)
      and record.rack.treatment.is_full()
      and record.rack.amount(:soil) <= 100 * record.rack.load.plates)

  proof tells_clean_by_its_start(place)
  match place {
    :waiting(racks_ahead) => "OK state=waiting ahead={racks_ahead}"
    :on_belt(slot) => "OK state=on_belt zone={slot.zone().name} position_mm={slot.position_mm}"
    :finished(record) => "OK state=finished {record_fields(record)}"
  }
}

fn record_fields(record: Record) -> Text {
  rack = record.rack
  treatment = rack.treatment
  "{verdict_fields(record.verdict)}"
    + " fed_at={rack.fed_at} entered_at={record.entered_at} left_at={record.left_at}"
    + " wash_s={treatment.wash_seconds} rinse_s={treatment.rinse_seconds}"
    + " rinse_c={celsius(treatment.coldest_rinse)} plates_c={celsius(rack.temperature())}"
    + " soil_mg={rack.contents().soil} detergent_mg={rack.contents().detergent}"
}

fn verdict_fields(verdict: Verdict) -> Text {
  "verdict=rewash reason={rewash_reason(verdict) else return "verdict=clean"}"
}

fn rewash_reason(verdict: Verdict) -> Str? {
  match verdict {
    :clean => none
    :undertreated(shortfall) => shortfall.name
    :still_soiled => "still_soiled"
  }
}

pub fn batch_counts(progress: Progress) -> Text {
  claim result == batch_text(progress)

  finished = progress.finished
  "OK waiting={progress.waiting} on_belt={progress.on_belt} clean={finished.clean}"
    + " rewash={finished.rewash} clean_plates={finished.clean_plates}"
    + " rushed={if progress.is_rushed { "yes" } else { "no" }}"
}

pub fn rush_count(moved: Size) -> Text {
  claim gives_number(result, "OK moved=", moved)

  "OK moved={moved}"
}

pub fn next_counts(counts: NextCounts) -> Text {
  claim result
    == if counts.held > 0 {
      "OK moved={counts.moved} held={counts.held}"
    } else {
      "OK moved={counts.moved}"
    }

  var text = "OK moved={counts.moved}"
  if counts.held != 0 { text.add(" held={counts.held}") }
  text
}

pub fn rewash_list(rewashes: [Rewash]) -> Text {
  claim result == "OK {rewashes.size}" + rewashes.flat_map(rewash => rewash_text(rewash))

  var text = "OK {rewashes.size}"
  for rewash in rewashes {
    reason = rewash_reason(rewash.verdict) else panic("a clean rack is never listed")
    text.add("\nrack={rewash.rack} reason={reason}")
  }

  text
}

pub fn tank_list(tanks: Tanks) -> Text {
  claim result
    == "OK 4\n"
      + tank_text("prewash", tanks.prewash)
      + "\n"
      + tank_text("wash", tanks.wash)
      + "\n"
      + tank_text("power_rinse", tanks.power_rinse)
      + "\n"
      + tank_text("final_rinse", tanks.final_rinse)

  lines = tanks.all().map(tank => tank_line(tank))
  "OK {lines.size}\n{lines.join("\n")}"
}

fn tank_line(tank: Tank) -> Text {
  claim result == tank_text(tank.zone.name, tank)

  water = tank.water
  "tank={tank.zone.name} water_ml={water.ml} temp_c={celsius(water.temperature())}"
    + " soil_ppm={number(water.soil_ppm())} detergent_ppm={number(water.detergent_ppm())}"
    + " heater={on_off(tank.is_heating)} dumps={tank.dumps}"
}

fn on_off(is_on: Bool) -> Str {
  if is_on { "on" } else { "off" }
}

fn number(reading: Amount?) -> Text { "{reading else return "none"}" }

// This rounds down, so that a temperature just under a limit never looks as if it met it.
fn celsius(reading: Amount?) -> Text {
  temperature = reading else return "none"
  "{temperature / degree}.{temperature % degree * 10 / degree}"
}

// ## What each reply has to say

// Whether a caller who reads the number after `start` gets this one, and finds nothing more.
spec fn gives_number(reply: [u8], start: [u8], number: Int) -> Bool {
  start.is_prefix_of(reply) and parsed_int(reply[start.size..]) == number
}

spec fn status_text(machine: Machine, pace: Pace) -> [u8] {
  on_belt = machine.conveyor.slots.size
  "OK now={machine.now} pile={machine.conveyor.racks.size - on_belt} on_belt={on_belt}"
    + " belt_mm_s={pace.speed} limited_by={pace.limit?.name else "none"}"
    + " sprays={if pace.speed > 0 and not machine.is_running_out { "on" } else { "off" }}"
    + " supply={if machine.has_supply { "on" } else { "off" }}"
    + " water_used_ml={machine.meters.came_in.ml}"
    + " detergent_used_mg={machine.meters.came_in.detergent}"
    + (if machine.is_running_out and machine.is_exit_blocked { " runout=waiting" } else { "" })
    + (if machine.is_running_out and not machine.is_exit_blocked { " runout=running" } else { "" })
}

spec fn place_text(place: Whereabouts) -> [u8] {
  match place {
    :waiting(racks_ahead) => "OK state=waiting ahead={racks_ahead}"
    :on_belt(slot) => "OK state=on_belt zone={conveyor.zone_at(slot.position_mm).name}"
      + " position_mm={slot.position_mm}"
    :finished(record) => record_text(record)
  }
}

spec fn record_text(record: Record) -> [u8] {
  rack = record.rack
  given = rack.treatment
  verdict = if given.wash_seconds < 40 {
    "rewash reason=short_wash"
  } else if given.rinse_seconds < 10 {
    "rewash reason=short_rinse"
  } else if given.had_cold_rinse() {
    "rewash reason=cold_rinse"
  } else if rack.amount(:soil) > 100 * rack.load.plates {
    "rewash reason=still_soiled"
  } else {
    "clean"
  }

  "OK state=finished verdict={verdict}"
    + " fed_at={rack.fed_at} entered_at={record.entered_at} left_at={record.left_at}"
    + " wash_s={given.wash_seconds} rinse_s={given.rinse_seconds} rinse_c="
    + (if given.coldest_rinse is some(coldest) { tenths(coldest) } else { "none" })
    + " plates_c="
    + tenths(rack.temperature())
    + " soil_mg={rack.amount(:soil)} detergent_mg={rack.amount(:detergent)}"
}

proof fn tells_clean_by_its_start(place: Whereabouts) {
  claim place_text(place).starts_with("OK state=finished verdict=clean")
    == (place is :finished(record) and record.verdict is :clean)

  // The verdict's first letter settles it.
  text = place_text(place)
  if place is :finished(record) {
    prove text[26] == if record.verdict is :clean { 'c' } else { 'r' }
  }
}

spec fn batch_text(progress: Progress) -> [u8] {
  "OK waiting={progress.waiting} on_belt={progress.on_belt} clean={progress.finished.clean}"
    + " rewash={progress.finished.rewash} clean_plates={progress.finished.clean_plates}"
    + if progress.is_rushed { " rushed=yes" } else { " rushed=no" }
}

spec fn rewash_text(rewash: Rewash) -> [u8] {
  "\nrack={rewash.rack} reason=" + match rewash.verdict {
    :undertreated(:short_wash) => "short_wash"
    :undertreated(:short_rinse) => "short_rinse"
    :undertreated(:cold_rinse) => "cold_rinse"
    :still_soiled => "still_soiled"
    :clean => ""
  }
}

spec fn tank_text(name: [u8], tank: Tank) -> [u8] {
  water = tank.water
  readings = if water.ml == 0 {
    "none soil_ppm=none detergent_ppm=none"
  } else {
    tenths(water.heat / water.ml)
      + " soil_ppm={water.soil * 1000 / water.ml}"
      + " detergent_ppm={water.detergent * 1000 / water.ml}"
  }

  "tank="
    + name
    + " water_ml={water.ml} temp_c="
    + readings
    + " heater={if tank.is_heating { "on" } else { "off" }} dumps={tank.dumps}"
}

spec fn tenths(thousandths: Int) -> [u8] { "{thousandths / 1000}.{thousandths / 100 % 10}" }

expect celsius(81_999) == "81.9"
expect celsius(none) == "none"
