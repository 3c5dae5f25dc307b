# Reviews

## 2027-01-09, of 8668895 (after `NEXT`)

No bug was found.

### For the owner to decide
1. **One ordinary rack can make `NEXT` do nothing, and the reply doesn't say so.** This is the open
   question in NOTES.md, and it arises in the very situation that the ticket was written for.
   - Send `EXIT BLOCKED`. Feed `a` with no batch, m1 to m50 in `mains` (all `18 40 10`), and t1 and
     t2 (`18 20 10`) in `top`. Send `RUSH mains`, and then `NEXT top`.
   - The reply is `OK moved=0`, just as if they were at the front already. But t1 has `ahead=51`,
     and `ESTIMATE top` gives 1,793 seconds. Without `a`, it's `moved=2` and 134 seconds.
   - With 49 mains, the batch is split: `moved=1`, t1 has `ahead=0` and t2 has `ahead=51`.
   - The `NEXT` ticket says that they go to the front. The ticket before it says that at most 50
     later racks may come out before `a`. Both can't hold here, and the program keeps the limit.
     Should `NEXT` override it, or else say that it was held back?
2. **A `RUNOUT` that waits behind a blocked exit can't be seen.** NOTES.md says that it waits and
   can't be called off. Feed five racks of `18 40 10`, and at second 78 send `EXIT BLOCKED` and
   `RUNOUT`. `STATUS` is the same before and after the `RUNOUT`. Whoever later sends `EXIT CLEAR`
   gets four racks to rewash, though the water was on all along. They are rightly marked `rewash`.
   Should `STATUS` show that a run-out is waiting?

### A sentence in NOTES.md that says too much
It says that with an empty tunnel, `limited_by` is `dump` while a dump is due, even if it's waiting
for water. That's so only if a rack is waiting. With the wash at 7,725 ppm, the water off and no
racks, `STATUS` gave `no_racks`, and after one `FEED` it gave `dump`. Both answers are sensible.

### What was tried, on the built server
- 16,000 random `FEED`, `RUSH` and `NEXT` commands, against a separate model of the pile. Every
  `ahead` and `moved` agreed, and no repeat moved anything.
- 24 banquets with three callers at once, who fed extreme racks, reordered them, blocked the exit,
  cut the water and ran racks out. All 119 final estimates were exact, the batch counts matched the
  records, no rack was wrongly marked clean, and no heater was seen on in low water.
- 101,600 racks with 64-byte names, in some 50,000 batches. Just 100,000 records were kept, a large
  batch's counts and rewashes matched `RACK`, and a forgotten rushed batch started afresh. Memory
  leveled off at 64 MB, and no `FEED` took over 10 ms.
- Lines of 256 and 257 bytes, CR LF, tabs, bad UTF-8, values just out of range, a `FEED` cut short
  with no newline (it's ignored), a bad line after 500 good ones, and a silent minute.
- 5,000 estimates at once, of 1,000 of the dirtiest racks. All were answered, in 37 s and about
  480 MB. A `STATUS` sent just after them waited 1.6 s, though NOTES.md says that other commands
  don't wait. After 1,500 it waited 0.2 s.
- A shutdown during 800 estimates, where each caller got its answer or `ERR busy`, and a 12 s pause
  of the process, after which the last rack still came out at its estimated second.
