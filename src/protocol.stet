// Parses a line into a command. README.md describes the protocol.
import ./machine { Event }
import ./rack { Celsius, Load, Name, Plates, SoilGrams }

pub type Command =
  | feed(Load)
  | rack(Name)
  | batch(Name)
  | rewashes(Name)
  | rush(Name)
  | next(Name)
  | tanks
  | status
  | estimate(batch: Name?)
  | event(Event)

// Returns none if the line isn't a command, or has a value that's out of range.
pub fn parse(line: [u8]) -> Command? {
  match (try line.utf8()).words().list() {
    ["FEED", name, plates, soil_grams, celsius] =>
      :feed(try parse_load(name, plates, soil_grams, celsius))
    ["FEED", name, plates, soil_grams, celsius, batch] =>
      :feed(Load { ..try parse_load(name, plates, soil_grams, celsius), batch: try Name.of(batch) })
    ["RACK", name] => :rack(try Name.of(name))
    ["BATCH", batch] => :batch(try Name.of(batch))
    ["REWASHES", batch] => :rewashes(try Name.of(batch))
    ["RUSH", batch] => :rush(try Name.of(batch))
    ["NEXT", batch] => :next(try Name.of(batch))
    ["TANKS"] => :tanks
    ["STATUS"] => :status
    ["ESTIMATE"] => :estimate(none)
    ["ESTIMATE", batch] => :estimate(try Name.of(batch))
    ["EXIT", "BLOCKED"] => :event(:exit_blocked)
    ["EXIT", "CLEAR"] => :event(:exit_cleared)
    ["WATER", "OFF"] => :event(:water_off)
    ["WATER", "ON"] => :event(:water_on)
    ["RUNOUT"] => :event(:run_out)
    else => none
  }
}

fn parse_load(name: Str, plates: Str, soil_grams: Str, celsius: Str) -> Load? {
  Load {
    name: try Name.of(name),
    plates: try Plates.of(try plates.parse_digits(10)),
    soil_grams: try SoilGrams.of(try soil_grams.parse_digits(10)),
    celsius: try Celsius.of(try celsius.parse_digits(10)),
  }
}
