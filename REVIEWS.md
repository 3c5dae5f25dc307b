# Reviews

## 2027-01-09, of 8668895 (after `NEXT`)

No bug was found.

### For the owner to decide
1. **One ordinary rack can make `NEXT` do nothing, and the reply doesn't say so.** This is the open
   question in NOTES.md, and it arises in the very situation that the ticket was written for.
   - Send `EXIT BLOCKED`. Feed `a` with no batch, m1 to m50 in `mains` (all `18 40 10`), and t1 and
     t2 (`18 20 10`) in `top`. Send `RUSH mains`, and then `NEXT top`.
   - The reply is `OK moved=0`, just as if they were at the front already. But t1 has `ahead=51`,
     and `ESTIMATE top` gives 1,793 seconds. Without `a`, it's `moved=2` and 134 seconds.
   - With 49 mains, the batch is split: `moved=1`, t1 has `ahead=0` and t2 has `ahead=51`.
   - The `NEXT` ticket says that they go to the front. The ticket before it says that at most 50
     later racks may come out before `a`. Both can't hold here, and the program keeps the limit.
     Should `NEXT` override it, or else say that it was held back?
2. **A `RUNOUT` that waits behind a blocked exit can't be seen.** NOTES.md says that it waits and
   can't be called off. Feed five racks of `18 40 10`, and at second 78 send `EXIT BLOCKED` and
   `RUNOUT`. `STATUS` is the same before and after the `RUNOUT`. Whoever later sends `EXIT CLEAR`
   gets four racks to rewash, though the water was on all along. They are rightly marked `rewash`.
   Should `STATUS` show that a run-out is waiting?

### A sentence in NOTES.md that says too much
It says that with an empty tunnel, `limited_by` is `dump` while a dump is due, even if it's waiting
for water. That's so only if a rack is waiting. With the wash at 7,725 ppm, the water off and no
racks, `STATUS` gave `no_racks`, and after one `FEED` it gave `dump`. Both answers are sensible.

### What was tried, on the built server
- 16,000 random `FEED`, `RUSH` and `NEXT` commands, against a separate model of the pile. Every
  `ahead` and `moved` agreed, and no repeat moved anything.
- 24 banquets with three callers at once, who fed extreme racks, reordered them, blocked the exit,
  cut the water and ran racks out. All 119 final estimates were exact, the batch counts matched the
  records, no rack was wrongly marked clean, and no heater was seen on in low water.
- 101,600 racks with 64-byte names, in some 50,000 batches. Just 100,000 records were kept, a large
  batch's counts and rewashes matched `RACK`, and a forgotten rushed batch started afresh. Memory
  leveled off at 64 MB, and no `FEED` took over 10 ms.
- Lines of 256 and 257 bytes, CR LF, tabs, bad UTF-8, values just out of range, a `FEED` cut short
  with no newline (it's ignored), a bad line after 500 good ones, and a silent minute.
- 5,000 estimates at once, of 1,000 of the dirtiest racks. All were answered, in 37 s and about
  480 MB. A `STATUS` sent just after them waited 1.6 s, though NOTES.md says that other commands
  don't wait. After 1,500 it waited 0.2 s.
- A shutdown during 800 estimates, where each caller got its answer or `ERR busy`, and a 12 s pause
  of the process, after which the last rack still came out at its estimated second.

## 2027-01-09, of 7045395 (a second review of the same code)

No bug was found. This one looked where the first didn't: a second banquet, a restart, the water and
heat over long runs, and callers that misbehave. The first review's two questions are still open.

### For the owner to decide
1. **A rack that reuses an earlier banquet's name is reported clean without being washed.**
   - Send `FEED table-1 18 40 10 mains`, and let it come out. Later, send
     `FEED table-1 20 300 5 mains` for a different, dirty rack.
   - The reply is `ERR name_taken`, just as for a repeat of a `FEED` whose reply was lost, which
     README.md says is safe. `RACK table-1` then gives the first rack's `verdict=clean`.
   - That's as documented, but software that retries takes `name_taken` for success, and only the
     record's times give it away. README.md's own example uses such names, and each stays taken for
     100,000 racks. Should a `FEED` with different values get a different error, or should README.md
     tell kitchens never to reuse a name?
2. **A batch that was rushed at one banquet is still rushed at the next, and that can't be undone.**
   - Feed one rack in `mains`, send `RUSH mains`, and let it come out. Later, send `EXIT BLOCKED`,
     and feed 40 racks of `18 40 10` in `mains` and two of `18 20 10` in `dessert`.
   - `RUSH dessert` gives `moved=0`, and the two take 1,418 seconds. Without the earlier `RUSH`, it's
     `moved=2` and 134 seconds. `NEXT dessert` does get them through. Either way, `BATCH mains` counts
     the earlier banquet's 18 clean plates.
   - The ticket asks for this: a batch is rushed for as long as it's known. But a name that's used
     every night is never forgotten. Should there be a way to close a batch?
3. **A rack doesn't cool while the belt is stopped,** though the tanks do. Feed `18 40 10`, block the
   exit as it reaches the power rinse, and an hour later send `RUNOUT` and `EXIT CLEAR`. Its record
   says `plates_c=66.3`. No verdict depends on that number, but neither README.md nor NOTES.md says
   that it leaves cooling out.

### What was tried
On the machine itself, through a caller that isn't committed:
- 120 piles of 200 like racks, across the ranges of plates, soil and temperature. Every pile cleared.
  Just two racks needed a rewash, both with 100 g on a single plate.
- 3,000 random runs of 133,000 racks in all, with blocked exits, run-outs and water cuts of up to 11
  hours at a stretch. The machine never stuck: the slowest of 450,000 estimates gave 768 seconds a
  rack, against the 3,600 at which one gives up. No tank overfilled or passed 86 °C, and no rack that
  was fed without soil came out `still_soiled`.

On the built server:
- The water cut at three stages of a dump, and then `RUNOUT`, `NEXT` and `WATER ON`. The heaters
  were off in the low tanks, and both kinds of estimate were exact.
- A kill and a restart on the same port. It forgets the racks and the blocked exit, as the owner
  settled. A second server on that port exits with 1, and a bad `--speed` with 2.
- One caller sending, without waiting, 10,000 `NEXT`s on a full pile, a million `STATUS`es, 100,000
  `EXIT BLOCKED`s or 500 estimates, at `--speed 1000`. Another's `STATUS` waited 16 ms at most, and
  the clock kept up.
- A caller that half-closes before its estimates are answered, 300 that reset during theirs, one that
  sends a byte at a time, and one that leaves 10,000 `REWASHES` of 100 lines unread for 5 s. No
  caller that stayed lost a reply. Nothing sent after a bad line or an HTTP request was carried out.
- Signed, fractional, full-width and 20-digit numbers, a NUL and a byte order mark, all refused. A
  bare CR counts as a space, so `FEED a 5 1 1`, CR, `RUNOUT` feeds a rack in the batch `RUNOUT`.
