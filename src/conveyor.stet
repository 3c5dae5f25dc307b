// Keeps track of every rack that hasn't come out yet, whether it's in the pile or on the belt.
// This file runs the belt and the sprays, and pile.stet puts the pile in order.
part pile

import ./fairness { Turn }
import ./rack { Load, Name, Rack, are_names_distinct }
import ./record { Record }
import ./rushing { Rushed }
import ./tank { Zone }
import ./tanks { Tanks }
import ./treatment
import ./water { Quantity }

const rack_length_mm = 500
pub const tunnel_length_mm = Zone.final_rinse.end_mm

// At this speed, a rack spends 40 seconds in the wash and 10 in the final rinse.
pub const top_speed = 25

// In mm a second.
pub type BeltSpeed = Int where 0 <= it <= top_speed

// A rack's place on the belt. Its position is how far its middle is from the entrance.
pub data Slot { position_mm: Int, entered_at: Int }

// All racks are in one list, in the order they will come out, so none is ever handed from the pile
// to the belt. `slots[i]` is where `racks[i]` is, and the racks that have no slot are the pile.
pub type Conveyor {
  pub readonly racks: List<Rack> = [],
  pub readonly slots: List<Slot> = [],
  pub readonly racks_fed: Size = 0,
  pub readonly turns: ProofOnly<List<Turn>> = proof_only([]),  // of all racks ever fed
}
  // No rack is starved. The last of `turns` are those of `racks`, and the rest have come out.
  claim fairness.is_fair(@turns) and @racks.size <= @turns.size and @turns.size == @racks_fed
  claim every i, rack in @racks {
    at = @turns.size - @racks.size + i
    @turns[at] == Turn { number: rack.number, load: rack.load }
      and fairness.times_overtaken(@turns, at) == rack.overtakers
  }
  claim every method except [feed, move_up, move_batch_up] { @turns == old @turns }
  claim @slots.size <= @racks.size
  claim every slot in @slots { 0 <= slot.position_mm < tunnel_length_mm }
  // A rack has no treatment to its name until it's on the belt.
  claim every i in @slots.size..@racks.size { @racks[i].treatment.is_blank() }
  // No rack overlaps the one ahead of it.
  claim every i in 1..@slots.size {
    @slots[i - 1].position_mm - @slots[i].position_mm >= rack_length_mm
  }

pub fn Conveyor.new() -> Conveyor { Conveyor {} }

pub fn Conveyor.pile_size(self) -> Int { @racks.size - @slots.size }

pub fn Conveyor.find(self, name: Name) -> Size? {
  @racks.find_where(rack => rack.load.name == name)
}

pub spec fn Conveyor.loads(self) -> [Load] { @racks.map(rack => rack.load) }

pub spec fn Conveyor.amount(self, quantity: Quantity) -> Int {
  @racks.sum(rack => rack.amount(quantity))
}

// Whether each rack on the belt has had all that it would have had at top speed, by the time that
// it's `lead_mm` further on. A rack's first second in a zone may begin up to 24 mm inside it.
pub spec fn Conveyor.is_on_track(self, lead_mm: Int) -> Bool {
  every i in 0..@slots.size {
    mm = @slots[i].position_mm + lead_mm
    given = @racks[i].treatment
    25 * given.wash_seconds >= min(mm, 1600) - 624
      and 25 * given.rinse_seconds >= min(mm, 2350) - 2124
      and not given.had_cold_rinse()
  }
}

pub fn Conveyor.feed(edit self, take rack: Rack) {
  proved require rack.treatment.is_blank() and rack.number == @racks_fed and rack.overtakers == 0

  claim @turns == old @turns + [Turn { number: old @turns.size, load: rack.load }]

  @turns = proof_only(@turns + [Turn { number: @turns.size, load: rack.load }])
  @racks.push(rack)
  @racks_fed += 1
}

// Whether a rack is waiting, and the one before it has gone its own length into the tunnel.
pub spec fn Conveyor.can_admit(self) -> Bool {
  @racks.size > @slots.size and (@slots.is_empty() or @slots[@slots.size - 1].position_mm >= 500)
}

// Puts the pile's first rack on the belt, if there's room for it.
pub fn Conveyor.admit(edit self, now: Int) {
  if @pile_size() == 0 { return }
  if @slots.last() is some(last) and last.position_mm < rack_length_mm { return }
  @slots.push(Slot { position_mm: 0, entered_at: now })
}

// Sprays each rack on the belt for one second.
pub fn Conveyor.spray(edit self, edit tanks: Tanks) {
  proved require tanks.are_ready()

  claim is_sprayed_once(old self, @racks, old tanks)
  claim if (old self).is_on_track(0) { @is_on_track(25) }
  claim @loads() == old @loads()
  claim every i in @slots.size..@racks.size { @racks[i] == old @racks[i] }
  claim every quantity: Quantity {
    @amount(quantity) + tanks.amount(quantity) == old @amount(quantity) + old tanks.amount(quantity)
  }

  claim every zone: Zone {
    tanks.at(zone).dumps == old tanks.at(zone).dumps
      and tanks.at(zone).is_draining == old tanks.at(zone).is_draining
  }

  for i, slot in @slots {
    // No rack comes or goes.
    invariant @racks.size == old @racks.size

    // The racks from `i` on are as they were.
    invariant every j in i..@racks.size { @racks[j] == old @racks[j] }

    // Those before it have had their second.
    invariant every j in 0..i {
      zone = zone_at(@slots[j].position_mm)
      treatment.counts_one_second(
        old @racks[j].treatment,
        @racks[j].treatment,
        zone,
        old tanks.at(zone).water,
      )
    }

    // Only the first rack can be in the final rinse. Two can be in the wash, where the second gets
    // the water that the first has left.
    invariant if i == 0 { tanks == old tanks }
    invariant if i > 0 and @slots[i - 1].position_mm >= 1600 { tanks.wash == old tanks.wash }
    invariant if i > 0 and @slots[i - 1].position_mm >= 1100 {
      tanks.wash.water.is_as_hot_as(60) and tanks.wash.water.has_detergent(1000)
    }

    tanks.spray(slot.zone(), edit @racks[i])
  }
}

// Whether `racks` are those of `before`, once each that's on the belt has had one second under the
// water of the zone that it's in. The others have had nothing.
pub spec fn is_sprayed_once(before: Conveyor, racks: [Rack], tanks: Tanks) -> Bool {
  racks.size == before.racks.size and every i in 0..racks.size {
    (was, now) = (before.racks[i].treatment, racks[i].treatment)
    if i < before.slots.size {
      zone = zone_at(before.slots[i].position_mm)
      treatment.counts_one_second(was, now, zone, tanks.at(zone).water)
    } else {
      now == was
    }
  }
}

// This repeats the zones' lengths on purpose.
pub spec fn zone_at(mm: Int) -> Zone {
  if mm < 600 {
    :prewash
  } else if mm < 1600 {
    :wash
  } else if mm < 2100 {
    :power_rinse
  } else {
    :final_rinse
  }
}

// Moves the belt for one second, and returns the record of the rack that came out, if one did.
pub fn Conveyor.advance(edit self, speed: BeltSpeed, now: Int) -> Record? {
  claim match result {
    some(record) => old @racks == [record.rack] + @racks
    none => @racks == old @racks
  }

  claim every quantity: Quantity {
    @amount(quantity) + (result?.rack.amount(quantity) else 0) == old @amount(quantity)
  }

  claim if result is some(record) {
    old @slots.first()?.entered_at == record.entered_at and record.left_at == now
  }

  claim has_advanced(old @slots, @slots, speed, result is not none)
  claim @slots.size + Int(result is not none) == old @slots.size
  claim if (old self).is_on_track(25) {
    @is_on_track(0) and if result is some(record) { record.rack.treatment.is_full() }
  }

  for edit slot in @slots { slot.position_mm += speed }

  if (try @slots.first()).position_mm < tunnel_length_mm { return none }
  Record(@racks.remove(0), @slots.remove(0).entered_at, now)
}

// Whether each rack in `before` has gone `mm` further, which may have taken the first one out.
pub spec fn has_advanced(before: [Slot], after: [Slot], mm: Int, has_one_left: Bool) -> Bool {
  gone = Int(has_one_left)
  has_one_left == (before.size > 0 and before[0].position_mm + mm >= 2350)
    and after.size >= before.size - gone
    and every i in gone..before.size {
      after[i - gone].position_mm == before[i].position_mm + mm
        and after[i - gone].entered_at == before[i].entered_at
    }
}

pub fn Slot.zone(self) -> Zone {
  claim result == zone_at(@position_mm)

  Zone.all.first_where(zone => @position_mm < zone.end_mm) else panic("the rack is in the tunnel")
}
