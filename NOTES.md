# Notes

## Open questions
- **What are the full wash time and rinse temperature?** SPEC.md gives no numbers. These are modeled
  on commercial hot-water machines: 40 seconds in wash water of at least 60 °C that has detergent in
  it, and a final rinse of 10 seconds that is never below 82 °C.
- **Should the machine survive a restart?** It's a simulation, so it's kept in memory, and a restart
  gives a new machine. Callers name their own racks, so a name from before a restart is unknown, and
  is never mistaken for a number that the new machine gave to another rack.
- **Who may use it?** There's no sign-in. Anyone who can reach the address may send any command.
- **Should estimates be rationed?** Each one simulates the whole pile, which takes up to 20 ms of a
  core. None is refused, so when thousands of callers ask at once, they wait for seconds, though
  other commands don't. The alternative is to say `ERR busy` after some time limit.
- **Should racks go in while the water is off?** They do, until the final rinse runs low, and those
  in the tunnel are then stranded until it's back or they're run out. The alternative is to keep
  them in the pile, which would also hold up a rack that there was enough water for.

## What must always hold
1. A rack is marked clean only if it got the full wash time and rinse temperature.
2. While the exit is blocked, no rack moves, goes in or comes out.
3. No rack is lost. Each comes out once, in the order it was fed, with a record of its treatment.
4. A heater never runs in a tank whose water is too low.
5. Used water never gets into the final rinse. Tanks overflow only toward the entrance.
6. No water, heat, soil or detergent appears from nowhere, or vanishes.
7. If nobody interferes, the pile is cleared when the estimate said it would be, provided that what
   it lists under `assuming` is put right at once.
8. Only a `RUNOUT` cuts a rack's treatment short.

## Other rules that a user would notice
- The machine starts full, hot and dosed. The water and detergent for that count as used.
- The belt runs at up to 25 mm a second, which is a rack every 20 seconds. It slows as far as 8 when
  a tank is cool, or is over half of its soil limit. It stops while a tank is too cold, is less than
  three quarters full or is being drained, or while the wash has less than 1,100 ppm of detergent.
- From the prewash to the final rinse, the tanks are cool below 30, 65, 71 and 85 °C, and too cold
  below 25, 61, 66 and 83 °C.
- The sprays stop whenever the belt does, and that time doesn't count toward a rack's treatment.
- The soil limits are 20,000 ppm in the prewash, 5,000 in the wash and 500 in the power rinse. Once
  a tank is over its limit, no rack goes in until the tunnel has emptied. Then, or after a minute
  with no racks, each tank that's over half of its limit is dumped. No dump begins while the water
  is off, or while there's a rack in the tunnel.
- With an empty tunnel, `limited_by` is `dump` while a dump is due, even if it's waiting for the
  water to come back. Once the tanks have drained, it's `low_water` until they're three quarters
  full.
- The wash is dosed to 1,500 ppm of detergent, plus a quarter of its soil, at up to 3 g a second.
- A `RUNOUT` waits for a blocked exit, can't be called off, and does nothing if the tunnel is empty.
  Racks in the pile wait until it's over.
- A rack that needs rewashing isn't fed again automatically, and has to be fed under a new name.
