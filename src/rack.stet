// One rack of plates, from the moment it's fed.

const name_characters = ascii_set_where(c => c is 'a'..='z' | 'A'..='Z' | '0'..='9' | '-' | '_')

pub type Name = Text where 1 <= it.size <= 64 and it.bytes.all(c => name_characters.has(c))
pub type Plates = Int where 1 <= it <= 20
pub type SoilGrams = Int where 0 <= it <= 500
pub type Celsius = Int where 0 <= it <= 60

// What the kitchen says about a rack. The soil is the total on all of its plates.
pub data Load { name: Name, plates: Plates, soil_grams: SoilGrams, celsius: Celsius }

pub type Rack { pub readonly load: Load, pub readonly fed_at: Int }

pub fn Rack.new(load: Load, now: Int) -> Rack { Rack { load, fed_at: now } }
