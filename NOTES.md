# Notes

## Open questions
- **What are the full wash time and rinse temperature?** SPEC.md gives no numbers. These are modeled
  on commercial hot-water machines: 40 seconds in wash water of at least 60 °C that has detergent in
  it, and a final rinse of 10 seconds that is never below 82 °C.
- **Should the machine survive a restart?** It's a simulation, so it's kept in memory, and a restart
  gives a new machine. Callers name their own racks, so a name from before a restart is unknown, and
  is never mistaken for a number that the new machine gave to another rack.
- **Who may use it?** There's no sign-in. Anyone who can reach the address may send any command.

## What must always hold
1. A rack is marked clean only if it got the full wash time and rinse temperature.
2. While the exit is blocked, no rack moves, goes in or comes out.
3. No rack is lost. Each comes out once, in the order it was fed, with a record of its treatment.
4. A heater never runs in a tank whose water is too low.
5. Used water never gets into the final rinse. Tanks overflow only toward the entrance.
6. No water, heat, soil or detergent appears from nowhere, or vanishes.
7. If nobody interferes, the pile is cleared when the estimate said it would be.
