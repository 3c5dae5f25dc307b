// One tank of water.
import ./water { Amount, Water, degree }

// The tunnel's zones, in the order that a rack meets them. Each has a tank of its own.
pub table Zone | full_ml: Amount | setpoint: Amount {
  prewash      | 40_000          | 40 * degree
  wash         | 60_000          | 66 * degree
  power_rinse  | 40_000          | 74 * degree
  final_rinse  | 20_000          | 86 * degree
}

pub type Tank { pub readonly zone: Zone, pub readonly water: Water }

// A tank starts full and hot, as it would be when a banquet is about to end.
pub fn Tank.new(zone: Zone) -> Tank {
  Tank { zone, water: water.fresh(zone.full_ml, zone.setpoint) }
}
