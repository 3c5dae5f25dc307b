// Totals of all that has entered and left the machine: through its pipes, heaters and walls, and on
// its racks. What's inside it is the difference.
import ./water { Water }

pub data Meters { came_in: Water = Water {}, went_out: Water = Water {} }
