# Notes

## Open questions
None.

## What must always hold
1. A rack is marked clean only if it got the full wash time and rinse temperature.
2. While the exit is blocked, no rack on the belt moves, and none goes in or comes out.
3. No rack is lost or starved. Each comes out once, with a record of its treatment. At most 50 racks
   that were fed after it have come out or are ahead of it, whichever command moved them, and all
   are from rushed batches other than its own.
4. A heater never runs in a tank whose water is too low.
5. Used water never gets into the final rinse. Tanks overflow only toward the entrance.
6. No water, heat, soil or detergent appears from nowhere, or vanishes.
7. If nobody interferes, the last rack of the pile, or of a batch, comes out at the second that its
   estimate gave, provided that what it lists under `assuming` is put right at once.
8. Only a `RUNOUT` cuts a rack's treatment short.
9. A batch's counts and rewashes always agree with what `RACK` says of its racks.
10. Only moving up, by `RUSH`, `NEXT` or a `FEED` to a rushed batch, changes the order of the racks.
    It changes nothing on the belt or in the tanks, so it also works with the exit blocked, with the
    water off, and during a dump or a run-out.
11. `ERR name_taken` means that a rack with just that name, those values and that batch has been fed.
12. `STATUS` shows `runout` just when a run-out is waiting or under way.
13. When `NEXT` replies `OK` without `held`, no waiting rack from outside the batch is ahead of one
    of its racks.

## Other rules that a user would notice
- The machine starts full, hot and dosed. The water and detergent for that count as used.
- The soil limits are 20,000 ppm in the prewash, 5,000 in the wash and 500 in the power rinse. A tank
  is dirty when it's over half of its limit.
- From the prewash to the final rinse, the tanks are cool below 30, 65, 71 and 85 °C, and too cold
  below 25, 61, 66 and 83 °C.
- The belt runs at up to 25 mm a second, which is a rack every 20 seconds. It slows as far as 8 when
  a tank is cool or dirty. It stops while a tank is too cold, is less than three quarters full or is
  being drained, or while the wash has less than 1,100 ppm of detergent.
- The sprays stop whenever the belt does, and that time doesn't count toward a rack's treatment.
- Once a tank is over its limit, a dump is due, and no rack goes in until the tunnel has emptied.
  Then, or after a minute with no racks, each dirty tank is dumped. No dump begins while the water
  is off, or while there's a rack in the tunnel.
- With racks waiting, an empty tunnel and a clear exit, `limited_by` is `dump` while a dump is due,
  even if it's waiting for the water to come back. Once the tanks have drained, it's `low_water`
  until they're three quarters full.
- The wash is dosed to 1,500 ppm of detergent, plus a quarter of its soil, at up to 3 g a second.
- Racks go in while the water is off, until the final rinse runs low. Those in the tunnel are then
  stranded until it's back or they're run out.
- A `RUNOUT` waits for a blocked exit and can't be called off, and racks in the pile wait until it's
  over. It does nothing if the tunnel is empty, or if one is already waiting or under way. A rack
  that had its full treatment before the `RUNOUT` can still come out clean.
- A rack that needs rewashing isn't fed again automatically, and has to be fed under a new name. Its
  first record still counts as a rewash in its batch.
- If a batch's only record is forgotten in the second that another of its racks comes out, it's
  still the same batch, and stays rushed if it was.
- Estimates aren't rationed. When thousands are asked for at once, they wait their turn, and can
  delay other commands too. After 5,000 estimates of a full pile, a new connection's `STATUS` waited
  5.6 seconds, and an open one's 44 ms at most.
