// Totals of all that has entered and left the machine: through its pipes, heaters and walls, and on
// its racks. What's inside it is the difference.
import ./water { Quantity, Water }

pub data Meters { came_in: Water = Water {}, went_out: Water = Water {} }

pub spec fn Meters.balance(self, quantity: Quantity) -> Int {
  @came_in.amount(quantity) - @went_out.amount(quantity)
}
