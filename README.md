# Banquet conveyor dishwasher

A simulated tunnel dishwasher that kitchen software feeds and polls over TCP. It carries heat, soil
and detergent between the tanks and the plates, while its controller chooses the belt's speed, the
dose of detergent and the moment to dump dirty water.

    racks      pile  →  prewash  →  wash   →  power rinse  →  final rinse  →  exit
    water      drain ←  40 °C    ←  66 °C  ←  74 °C        ←  86 °C        ←  supply

## Running it

    stet build
    tmp/main --listen 127.0.0.1:9000 --speed 60

`--speed` is the number of simulated seconds in a real one, from 1 (the default) to 1000. All times
in the protocol are simulated seconds since the server started. Nothing is saved, and there's no
sign-in.

**Give each banquet new rack names and new batch names,** such as ones with its date in them. The
machine can't know where a banquet ends, and it knows a name until 100,000 racks have come out
after the last one that used it.
- A rack under an old name isn't washed, and `RACK` gives the earlier rack's record, which may say
  `verdict=clean`. Its `FEED` gets `ERR name_conflict`, or if its values and batch are the same too,
  `ERR name_taken`, just as a retry does.
- A batch under an old name is still the old batch. `BATCH` and `REWASHES` include the earlier
  banquet's racks. If it was rushed, it still is, and that can't be undone: its new racks move up
  by themselves, and a `RUSH` of another batch can't pass them.

Here is a session, in which the numbers depend on when each line arrives:

    > FEED 2027-01-09-gala-table-1 18 40 10 2027-01-09-gala-mains
    OK ahead=0
    > FEED 2027-01-09-gala-table-2 18 40 10 2027-01-09-gala-mains
    OK ahead=1
    > FEED 2027-01-09-gala-table-3 18 40 10 2027-01-09-gala-mains
    OK ahead=2
    > ESTIMATE
    OK racks=3 seconds=145 clear_at=145 assuming=nothing
    > STATUS
    OK now=71 pile=0 on_belt=3 belt_mm_s=20 limited_by=heat sprays=on supply=on water_used_ml=160450 detergent_used_mg=103028
    > RACK 2027-01-09-gala-table-1
    OK state=on_belt zone=power_rinse position_mm=1706
    > TANKS
    OK 4
    tank=prewash water_ml=40000 temp_c=35.7 soil_ppm=1406 detergent_ppm=0 heater=on dumps=0
    tank=wash water_ml=60000 temp_c=63.9 soil_ppm=818 detergent_ppm=1704 heater=on dumps=0
    tank=power_rinse water_ml=40000 temp_c=73.8 soil_ppm=3 detergent_ppm=6 heater=on dumps=0
    tank=final_rinse water_ml=20000 temp_c=86.0 soil_ppm=0 detergent_ppm=0 heater=on dumps=0
    > RACK 2027-01-09-gala-table-1
    OK state=finished verdict=clean fed_at=0 entered_at=0 left_at=104 wash_s=42 rinse_s=12 rinse_c=86.0 plates_c=80.0 soil_mg=26 detergent_mg=0

## The protocol

A request is one line, of up to 256 bytes. The reply is `OK …` or `ERR reason`.

| Request | What it does |
|-|-|
| `FEED name plates grams celsius [batch]` | Adds a rack to the pile: 1 to 20 plates, with 0 to 500 g of soil in all, at 0 to 60 °C. The name is 1 to 64 ASCII letters, digits, `-` or `_`, and so is the batch's, which may be left out. `ahead`, here and in `RACK`, counts the racks due out before it as the order now stands. |
| `RACK name` | Says whether the rack is `waiting`, `on_belt` or `finished`, and gives its place or its record. |
| `TANKS` | Replies `OK 4`, and then a line for each tank. An empty tank's readings are `none`. |
| `STATUS` | Gives the belt's speed, and what limits it: `none`, `heat`, `soil`, `detergent`, `low_water`, `dump`, `exit_blocked` or `no_racks`. From a `RUNOUT` that finds racks in the tunnel until the last of them comes out, it ends with `runout=waiting` while the exit is blocked, and `runout=running` while it's clear. At other times that field is left out. |
| `ESTIMATE` | Says when the last rack will come out if no more are fed. If the exit is blocked or the water is off, it supposes that's put right at once, and `assuming` lists `exit_clear`, `water_on` or both. |
| `ESTIMATE batch` | The same for the last of a batch's racks, allowing for all the others in the machine. `racks` counts the batch's that have yet to come out. With none, `clear_at` is now. |
| `BATCH batch` | Replies `OK waiting=W on_belt=B clean=C rewash=R clean_plates=P rushed=no` (or `yes`). The first four count racks, and P is the plates on the clean ones. |
| `REWASHES batch` | Replies `OK n`, and then n lines of `rack=NAME reason=REASON`: the batch's racks that are marked rewash, in the order they came out. With over 100, it gives the latest 100. |
| `RUSH batch` | Makes the batch rushed, and moves its waiting racks up. Replies `OK moved=N`, the number that gained a place. Repeating it changes nothing. |
| `NEXT batch` | Makes the batch rushed, and puts its waiting racks at the front of the pile, ahead of other rushed batches too, unless that would starve a rack (see below). Replies `OK moved=N held=H`, with N as for `RUSH`. H counts the batch's waiting racks that still have a waiting rack from outside the batch ahead of them, and is left out when it's 0. A rack may count in both. |
| `EXIT BLOCKED`, `EXIT CLEAR` | Blocks the exit, which stops the belt, or clears it. |
| `WATER OFF`, `WATER ON` | Turns the fresh water supply off or on. |
| `RUNOUT` | Carries out the racks that are in the tunnel with the sprays off, as when they're stranded without water. |

| Error | Why |
|-|-|
| `name_taken` | A rack with just that name, those values and that batch has been fed already. So it's safe to repeat a `FEED` whose reply was lost. |
| `name_conflict` | `RACK` knows a different rack by that name: its plates, grams, temperature or batch aren't these. This rack wasn't taken, so feed it under a new name. |
| `pile_full` | 1,000 racks have yet to come out. |
| `unknown_rack` | It was never fed, or its record is older than the latest 100,000. |
| `unknown_batch` | `RACK` knows none of the batch's racks. |
| `busy` | The server has no room for another connection, and closes it, or it stopped during an `ESTIMATE`. Try again. |
| `bad_command` | The line isn't a request, or a value is out of range. The connection is closed. |

`name_taken` and `name_conflict` come before `pile_full`, change nothing, and leave the connection
open. Numbers are compared by value, so `018` is `18`, and having no batch differs from having one.
**A new rack with the same name, values and batch as a known one can't be told from a retry.** It
gets `name_taken` and isn't washed, and `RACK` gives the earlier rack's record.

A connection that's silent for a real minute is closed.

### Batches

A batch is known, and stays rushed, for just as long as `RACK` knows one of its racks, and only
those racks are counted. After that, its name starts a new batch. A batch may have the same name as
a rack.

`RUSH` takes the batch's waiting racks frontmost first. Each passes the waiting racks ahead of it
until it reaches the front of the pile, a rack of any rushed batch, or a rack that has already been
passed 50 times in all. A rack that's fed to a rushed batch joins the back, and moves up at once in
the same way.

`NEXT` keeps the batch's racks in their order, and the other racks in theirs. It also works on a
batch that's already rushed, so the latest `NEXT` wins, and sent twice in a row, the second changes
nothing. It acts once: a rack that's fed to the batch afterwards moves up as in any rushed batch.

Even `NEXT` lets no more than 50 racks that were fed after a rack come out before it. Once 50 have
come out or are ahead of that rack, later ones stop behind it. The reply counts them as `held`, so
that urgent plates can be washed by hand, and `RACK` shows where they are. Passing a rack that was
fed later doesn't count, so batches can take the front from each other any number of times.

### A rack's record

The verdict is `clean`, or `rewash` with the first of these reasons that applies:

| Reason | What the rack lacked |
|-|-|
| `short_wash` | 40 seconds in wash water of at least 60 °C and 1,000 ppm of detergent. `wash_s` counts only those seconds. |
| `short_rinse` | 10 seconds of final rinse (`rinse_s`). |
| `cold_rinse` | A final rinse that was never below 82 °C. `rinse_c` is its coldest. |
| `still_soiled` | Plates with no more than 100 mg of soil each. `soil_mg` is what's left on the whole rack. |

`plates_c` is the plates' temperature at the end of their last second under a spray. In this
simulation, plates gain and lose heat only under the sprays, and not in the pile, on a stopped belt
or during a run-out. So a rack that stood in the power rinse for an hour and was then run out may
show `plates_c=70.2`, though real plates would have cooled. No verdict depends on it.

## What's proved

These hold for every sequence of commands. The numbers are those above and in NOTES.md.

The proofs are about the machine and the wording of its replies, and stop short of the connection.
That each line is read as the right command, that this command is the one carried out, and that its
reply is the one sent back, is only tested.

**Clean racks**
- A rack is marked clean if, and only if, its record shows the full wash time and rinse temperature,
  and no more than 100 mg of soil a plate. Any other gets the first reason that applies.
- A rack starts as dirty and as warm as its `FEED` said, with no wash or rinse time.
- `wash_s` counts just the seconds that the rack was sprayed in the wash, with water that was hot and
  soapy enough. `rinse_s` counts those in the final rinse, and `rinse_c` is the coldest of them.
- The sprays only run while the wash is hot and soapy enough, and the final rinse is hot enough.
- Every rack that comes out has had the full wash and rinse, unless a `RUNOUT` carried it out.

**The belt**
- While the exit is blocked, no rack on the belt moves, and none goes in or comes out. Only clearing
  it unblocks it.
- No rack is lost or comes out twice, and each that comes out has a record. Only `RUSH`, `NEXT` and a
  `FEED` to a rushed batch change their order.
- Each rack on the belt moves at the speed that `STATUS` gave, and leaves when it reaches the end.
- The belt stops for a blocked exit, when there are no racks, and when the tunnel is empty and a dump
  is due. Otherwise it stops, slows and runs at top speed just when NOTES.md says, except that a
  run-out goes at top speed whatever the state of the tanks.
- `limited_by` names a cause that's true. It says `dump` only while a tank is draining, or is dirty
  enough to be dumped.
- `STATUS` shows `runout` just from a `RUNOUT` that finds racks in the tunnel until the last of them
  comes out, and says `waiting` just while the exit is blocked.
- The next rack goes in whenever the sprays are on and there's room, unless a dump is due. With an
  empty tunnel, one goes in just when `STATUS` said that the belt would move.
- The belt's exact speed between 8 and 25 is only tested. So is that a stopped belt starts again, and
  therefore that every rack comes out in the end.

**Batches**
- At most 50 racks that were fed after a rack come out before it. Each was in a rushed batch when it
  passed, and never in the rack's own.
- `RUSH` moves the batch's waiting racks, and a `FEED` to a rushed batch moves the new rack, just as
  far as the section on batches says.
- `NEXT` puts the batch's waiting racks at the front of the pile, as far as that limit of 50 allows.
  They stop behind an earlier rack that 50 later ones have already gone before, so some or all of
  them may not move.
- `held` counts just the batch's waiting racks that are then behind a waiting rack from outside it,
  and the text for `NEXT` leaves it out only when there are none.
- All three keep the batch's racks in their order and the other racks in theirs, and don't touch the
  belt or the tanks. `moved` counts the racks that gained a place.
- Only `RUSH` and `NEXT` make a batch rushed, and it stays so for just as long as it's known.
- A repeated `RUSH`, or a second `NEXT` in a row, changes nothing. Nor does a `RUSH`, `NEXT` or `FEED`
  that's refused.
- A batch is known just when one of its racks is. Its counts, plates and latest 100 rewashes are
  those of the racks and records that `RACK` finds, and the text for `BATCH` and `REWASHES` gives
  them.

**The tanks**
- A heater is never on, and adds no heat, while its tank is less than half full.
- No soil or detergent ever gets into the final rinse's tank. An overflow goes into the tank before,
  or from the prewash to the drain, and never toward the exit.
- Each tank is dumped just when NOTES.md says, and never with a rack in the tunnel. No rack goes in
  while a tank is over its limit.
- The water, heat, soil and detergent in the tanks and on the racks always equal what was counted
  coming in, less what was counted going out. No water is used while it's off.
- The dose is worked out as NOTES.md says. That the wash gets it each second is only tested.

**Callers**
- A `FEED` is taken unless its name is in use or the pile is full. It's refused as `name_taken` just
  when a rack with that name, those values and that batch is in the machine or has a record. Any
  other whose name is in use is refused as `name_conflict`.
- A name finds that rack and no other: in the pile, on the belt, or with the record that it came out
  with.
- Records are forgotten oldest first, and only to stay within the limit. That the limit is 100,000
  is only tested.
- The text for `RACK`, `TANKS` and `STATUS` gives the machine's own value in each field, and `RACK`
  says `verdict=clean` only for a clean rack. Working out `plates_c`, and that `fed_at` and
  `entered_at` are the right seconds, is only tested.
- An estimate counts the racks of the machine or the batch rightly, and lists an assumption just
  when the exit is blocked or the water is off. Its time is only tested.

## What's only tested

Besides what's named above: the rates of heating and cleaning, the simulated clock and the options.

- src/inspector.tests watches random and extreme banquets every second. It checks each record against
  its own stopwatch, `runout` against its own notes, and that the pile is cleared at exactly the
  estimated second.
- src/state.tests follows random batches with a slow model, on a machine that keeps few records. It
  checks the order after each `FEED`, `RUSH` and `NEXT`, the counts, and that a batch's last rack
  comes out at exactly the estimated second.
- src/talk.tests reads random piles back by `RACK` after each `NEXT`, and checks `held` against them.
- src/main.tests sends the server random commands, and compares every reply with that of a second
  machine that gets the same commands at the same seconds.
- test/run.stet washes 1,000 racks on the built server while 100 clients poll it, and then rushes a
  batch through 950 more, and sends each batch next. It also checks that a reply doesn't wait for
  the estimates that were sent after it, and the replies to `NEXT` and a repeated `FEED` when 949
  racks are held.
- test/busy.stet fills the built server with connections, and checks that the next gets `ERR busy`.

The `ERR busy` for an `ESTIMATE` that a shutdown interrupts is neither proved nor tested. That
`BATCH` stays quick with 100,000 records was only measured by hand.

## What's checked at run time

Arithmetic ranges, so the proofs are about the calls that stay within them. A bug that broke one
while the machine was running would stop the server, and so would its heat meter overflowing, after
some ten years of nonstop washing at `--speed 1000`. An estimate gives up after an hour of simulated
time for each rack in the machine, which would end only that connection.
