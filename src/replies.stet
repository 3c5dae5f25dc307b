// The text of each reply, without its last newline.
import ./machine { Machine }
import ./tank { Tank }
import ./tanks { Tanks }
import ./water { Amount, degree }

pub fn status(machine: Machine) -> Text { "OK now={machine.now}" }

pub fn tank_list(tanks: Tanks) -> Text {
  lines = tanks.all().map(tank => tank_line(tank))
  "OK {lines.size}\n{lines.join("\n")}"
}

fn tank_line(tank: Tank) -> Text {
  water = tank.water
  "tank={tank.zone.name} water_ml={water.ml} temp_c={celsius(water.temperature())}"
    + " soil_ppm={number(water.soil_ppm())} detergent_ppm={number(water.detergent_ppm())}"
    + " heater={if tank.is_heating { "on" } else { "off" }}"
}

fn number(reading: Amount?) -> Text { "{reading else return "none"}" }

// This rounds down, so that a temperature just under a limit never looks as if it met it.
fn celsius(reading: Amount?) -> Text {
  temperature = reading else return "none"
  "{temperature / degree}.{temperature % degree * 10 / degree}"
}

expect celsius(81_999) == "81.9"
expect celsius(none) == "none"
