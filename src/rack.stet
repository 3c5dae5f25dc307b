// One rack of plates, from the moment it's fed, and what the sprays do to it.
import ./tank { Zone }
import ./treatment { Treatment }
import ./water { Amount, Quantity, Water, degree }

const name_characters = ascii_set_where(c => c is 'a'..='z' | 'A'..='Z' | '0'..='9' | '-' | '_')

pub type Name = Text where 1 <= it.size <= 64 and it.bytes.all(c => name_characters.has(c))
pub type Plates = Int where 1 <= it <= 20
pub type SoilGrams = Int where 0 <= it <= 500
pub type Celsius = Int where 0 <= it <= 60

// What the kitchen says about a rack. The soil is the total on all of its plates.
pub data Load {
  name: Name,
  plates: Plates,
  soil_grams: SoilGrams,
  celsius: Celsius,
  batch: Name? = none,
}

pub spec fn are_names_distinct(loads: [Load]) -> Bool {
  every i in 0..loads.size {
    every j in i + 1..loads.size { loads[i].name != loads[j].name }
  }
}

// A rack and a plate each hold as much heat as this much water.
const rack_equivalent_ml = 800
const plate_equivalent_ml = 120

// The water that clings to a rack, and rides with it into the next zone.
const film_ml = 150

pub type Rack {
  pub readonly load: Load,
  pub readonly fed_at: Int,
  pub readonly number: Size,          // of racks that were fed before it
  pub readonly overtakers: Size = 0,  // racks fed after it that are ahead of it, or have come out
  pub readonly treatment: Treatment = Treatment(),
  heat: Amount,        // in the rack and its plates
  stuck_soil: Amount,  // mg
  film: Water = Water {},
}
  claim @film.ml <= film_ml

pub fn Rack.new(load: Load, now: Int, number: Size) -> Rack {
  claim result.is_as_fed(load, now) and result.number == number

  heat = load.equivalent_ml() * load.celsius * degree
  Rack { load, fed_at: now, number, heat, stuck_soil: load.soil_grams * 1000 }
}

// Whether the rack is dry, and just as dirty and as warm as the kitchen said.
pub spec fn Rack.is_as_fed(self, load: Load, now: Int) -> Bool {
  @load == load
    and @fed_at == now
    and @overtakers == 0
    and @film == Water {}
    and @stuck_soil == 1000 * load.soil_grams
    and @temperature() == 1000 * load.celsius
}

// Passing a rack that was fed later only wins back the place that it took.
pub fn Rack.pass(edit self, edit ahead: Rack) {
  if ahead.number < @number { ahead.overtakers += 1 } else { @overtakers -= 1 }
}

pub spec fn Rack.is_same_but_for_overtakers(self, before: Rack) -> Bool {
  Rack { ..self, overtakers: before.overtakers } == before
}

fn Load.equivalent_ml(self) -> Amount { rack_equivalent_ml + @plates * plate_equivalent_ml }

pub fn Rack.temperature(self) -> Amount { @heat / @load.equivalent_ml() }

// All the water, heat, soil and detergent that's in or on the rack.
pub fn Rack.contents(self) -> Water {
  Water { ..@film, heat: @film.heat + @heat, soil: @film.soil + @stuck_soil }
}

pub spec fn Rack.amount(self, quantity: Quantity) -> Int {
  match quantity {
    :heat => @film.heat + @heat
    :soil => @film.soil + @stuck_soil
    :ml | :detergent => @film.amount(quantity)
  }
}

// Sprays the rack for one second. Afterward `spray` is what ran off it.
pub fn Rack.spray(edit self, zone: Zone, edit spray: Water) {
  // The treatment goes by the water as it reaches the rack.
  claim treatment.counts_one_second(old @treatment, @treatment, zone, old spray)
  claim spray.ml <= old spray.ml + film_ml

  @treatment.note(zone, spray)

  loosened = (@stuck_soil * cleaning_power(spray)).ceil_div(1000)
  @stuck_soil -= loosened
  spray.soil += loosened
  spray.add(@film)

  // The plates and the water that touches them end up at the same temperature.
  total_heat = @heat + spray.heat
  spray.heat = total_heat * spray.ml / (spray.ml + @load.equivalent_ml())
  @heat = total_heat - spray.heat

  @film = spray.draw(film_ml)
}

// The thousandths of a rack's soil that one second of this spray loosens. Grease needs both heat
// and detergent, and soil that's already in the water ties up a quarter of its weight in detergent.
fn cleaning_power(spray: Water) -> Int {
  claim 0 <= result <= 1000

  if spray.ml == 0 { return 0 }
  free_ppm = max(spray.detergent - spray.soil / 4, 0) * 1000 / spray.ml
  celsius = spray.heat / spray.ml / degree
  (50 + min(free_ppm, 2000) / 25) * min(celsius, 70) / 70
}
