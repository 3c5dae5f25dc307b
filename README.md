# Banquet conveyor dishwasher

This program simulates a tunnel dishwasher, for kitchen software that has to clear hundreds of cold,
greasy plates when a banquet ends. The software feeds it racks of plates over TCP. It can then ask
where each rack is and when the pile will be cleared, and can have an urgent batch washed first.
Each rack comes out with a record of its treatment, which says whether its plates are clean or have
to be washed again.

Racks wait in a pile, and then ride a belt through four zones, while the water flows the other way.
The simulation carries heat, soil and detergent between the tanks and the plates. Its controller
slows the belt when heat or cleanliness falls behind, doses the detergent and dumps dirty water.

    racks      pile  →  prewash  →  wash   →  power rinse  →  final rinse  →  exit
    water      drain ←  40 °C    ←  66 °C  ←  74 °C        ←  86 °C        ←  supply

## Running it

Build the server and start it. It's ready when it prints `listening on 127.0.0.1:9000`, and Ctrl-C
stops it.

    stet build
    tmp/main --listen 127.0.0.1:9000 --speed 60

`--speed` is the number of simulated seconds in a real one, from 1 (the default) to 1000. All times
in the protocol are simulated seconds since the server started. Nothing is saved, and there's no
sign-in.

To connect, open a TCP connection to that address, send a line of text, and read the reply. Any
client will do, such as `nc 127.0.0.1 9000`. This example needs only bash. Paste it into a second
terminal, to wash three racks that each hold 18 plates, with 40 g of soil, at 10 °C.

    # Sends one request and prints its reply, with T for each reading of the server's clock.
    ask() (
      exec 3<>/dev/tcp/127.0.0.1/9000
      echo "$1" >&3
      head -n 1 <&3 | sed -E 's/_at=[0-9]+/_at=T/g'
    )

    ask 'EXIT BLOCKED'
    ask 'FEED 2027-01-09-gala-table-1 18 40 10 2027-01-09-gala-mains'
    ask 'FEED 2027-01-09-gala-table-2 18 40 10 2027-01-09-gala-mains'
    ask 'FEED 2027-01-09-gala-table-3 18 40 10 2027-01-09-gala-mains'
    ask 'ESTIMATE'
    ask 'EXIT CLEAR'
    sleep 4
    ask 'BATCH 2027-01-09-gala-mains'
    ask 'RACK 2027-01-09-gala-table-1'

On a new server, it prints just these lines. The last is the first rack's record.

    OK
    OK ahead=0
    OK ahead=1
    OK ahead=2
    OK racks=3 seconds=145 clear_at=T assuming=exit_clear
    OK
    OK waiting=0 on_belt=0 clean=3 rewash=0 clean_plates=54 rushed=no
    OK state=finished verdict=clean fed_at=T entered_at=T left_at=T wash_s=42 rinse_s=12 rinse_c=86.0 plates_c=80.0 soil_mg=26 detergent_mg=0

A kitchen needn't block the exit to feed racks. The example does that to keep the belt still until
all three are in the pile, so that the replies are the same however slowly the lines arrive.

**Give each banquet new rack names and new batch names,** such as ones with its date in them. The
machine can't know where a banquet ends, and it knows a name until 100,000 racks have come out
after the last one that used it.
- A rack under an old name isn't washed, and `RACK` gives the earlier rack's record, which may say
  `verdict=clean`. Its `FEED` gets `ERR name_conflict`, or if its values and batch are the same too,
  `ERR name_taken`, just as a retry does.
- A batch under an old name is still the old batch. `BATCH` and `REWASHES` include the earlier
  banquet's racks. If it was rushed, it still is, and that can't be undone: its new racks move up
  by themselves, and a `RUSH` of another batch can't pass them.

## The protocol

A request is one line, and its reply begins with `OK` or is `ERR reason`. A connection can send many
lines without waiting, and they're carried out and answered in order.

- A line ends with LF or CR LF, and may have up to 256 bytes before that. If the connection closes
  before a line has ended, that line isn't carried out.
- Any run of spaces, tabs, form feeds or bare CRs parts two words, and is ignored at either end of
  the line. So a bare CR doesn't end a line.
- Requests are in capitals. Names are compared exactly, so `a` and `A` are different racks, and `x`
  and `X` are different batches.
- A line that isn't a request, even an empty one, gets `ERR bad_command` and closes the connection.
  The lines before it have been carried out, and those after it aren't.
- A connection that's silent for a real minute is closed.

| Request | What it does |
|-|-|
| `FEED name plates grams celsius [batch]` | Adds a rack to the pile: 1 to 20 plates, with 0 to 500 g of soil in all, at 0 to 60 °C. The name is 1 to 64 ASCII letters, digits, `-` or `_`, and so is the batch's, which may be left out. `ahead`, here and in `RACK`, counts the racks due out before it as the order now stands. |
| `RACK name` | Says whether the rack is `waiting`, `on_belt` or `finished`, and gives its place or its record. |
| `TANKS` | Replies `OK 4`, and then a line for each tank. An empty tank's readings are `none`. |
| `STATUS` | Gives the belt's speed, and what limits it: `none`, `heat`, `soil`, `detergent`, `low_water`, `dump`, `exit_blocked` or `no_racks`. From a `RUNOUT` that finds racks in the tunnel until the last of them comes out, it ends with `runout=waiting` while the exit is blocked, and `runout=running` while it's clear. At other times that field is left out. |
| `ESTIMATE` | Says when the last rack will come out if no more are fed. If the exit is blocked or the water is off, it supposes that's put right at once, and `assuming` lists `exit_clear`, `water_on` or both. |
| `ESTIMATE batch` | The same for the last of a batch's racks, allowing for all the others in the machine. `racks` counts the batch's that have yet to come out. With none, `clear_at` is now. |
| `BATCH batch` | Replies `OK waiting=W on_belt=B clean=C rewash=R clean_plates=P rushed=no` (or `yes`). The first four count racks, and P is the plates on the clean ones. |
| `REWASHES batch` | Replies `OK n`, and then n lines of `rack=NAME reason=REASON`: the batch's racks that are marked rewash, in the order they came out. With over 100, it gives the latest 100. |
| `RUSH batch` | Makes the batch rushed, and moves its waiting racks up. Replies `OK moved=N`, the number that gained a place. Repeating it changes nothing. |
| `NEXT batch` | Makes the batch rushed, and puts its waiting racks at the front of the pile, ahead of other rushed batches too, as far as the passing limit allows (see below). Replies `OK moved=N held=H`, with N as for `RUSH`. H counts the batch's waiting racks that still have a waiting rack from outside the batch ahead of them, and is left out when it's 0. A rack may count in both. |
| `EXIT BLOCKED`, `EXIT CLEAR` | Blocks the exit, which stops the belt, or clears it. |
| `WATER OFF`, `WATER ON` | Turns the fresh water supply off or on. |
| `RUNOUT` | Carries out the racks that are in the tunnel with the sprays off, as when they're stranded without water. |

These are the replies to `STATUS`, to `RACK` for the first rack, and to `TANKS`, 71 seconds into the
example's wash if it begins at second 0:

    OK now=71 pile=0 on_belt=3 belt_mm_s=20 limited_by=heat sprays=on supply=on water_used_ml=160450 detergent_used_mg=103028

    OK state=on_belt zone=power_rinse position_mm=1706

    OK 4
    tank=prewash water_ml=40000 temp_c=35.7 soil_ppm=1406 detergent_ppm=0 heater=on dumps=0
    tank=wash water_ml=60000 temp_c=63.9 soil_ppm=818 detergent_ppm=1704 heater=on dumps=0
    tank=power_rinse water_ml=40000 temp_c=73.8 soil_ppm=3 detergent_ppm=6 heater=on dumps=0
    tank=final_rinse water_ml=20000 temp_c=86.0 soil_ppm=0 detergent_ppm=0 heater=on dumps=0

| Error | Why |
|-|-|
| `name_taken` | A rack with just that name, those values and that batch has been fed already. So it's safe to repeat a `FEED` whose reply was lost. |
| `name_conflict` | `RACK` knows a different rack by that name: its plates, grams, temperature or batch aren't these. This rack wasn't taken, so feed it under a new name. |
| `pile_full` | 1,000 racks have yet to come out. |
| `unknown_rack` | It was never fed, or its record is older than the latest 100,000. |
| `unknown_batch` | `RACK` knows none of the batch's racks. |
| `busy` | The server has no room for another connection, and closes it, or it stopped during an `ESTIMATE`. Try again. |
| `bad_command` | The line isn't a request, or a value is out of range. The connection is closed. |

`name_taken` and `name_conflict` come before `pile_full`, change nothing, and leave the connection
open. A refused `FEED` starts no batch. Numbers are compared by value, so `018` is `18`, and
having no batch differs from having one.
**A new rack with the same name, values and batch as a known one can't be told from a retry.** It
gets `name_taken` and isn't washed, and `RACK` gives the earlier rack's record.

### Batches

A batch is known, and stays rushed, for just as long as `RACK` knows one of its racks, and only
those racks are counted. After that, its name starts a new batch. A batch may have the same name as
a rack.

**The passing limit** keeps any rack from waiting forever. Once 50 racks that were fed after it are
ahead of it or have come out, no other later rack can pass it, by any command. Passing a rack that
was fed later doesn't count, so batches can take the front from each other any number of times.

`RUSH` takes the batch's waiting racks frontmost first. Each passes the waiting racks ahead of it
until it reaches the front of the pile, a rack of any rushed batch, or a rack that's at the passing
limit. A rack that's fed to a rushed batch joins the back, and moves up at once in the same way.

`NEXT` also passes the racks of other rushed batches, so only the passing limit keeps its racks from
the front. The reply counts those as `held`, so that urgent plates can be washed by hand, and `RACK`
shows where they are. It keeps the batch's racks in their order, and the other racks in theirs. It
also works on a batch that's already rushed, so the latest `NEXT` wins, and sent twice in a row, the
second changes nothing. It acts once: a rack that's fed to the batch afterwards moves up as in any
rushed batch.

### A rack's record

The verdict is `clean`, or `rewash` with the first of these reasons that applies:

| Reason | What the rack lacked |
|-|-|
| `short_wash` | 40 seconds in wash water of at least 60 °C and 1,000 ppm of detergent. `wash_s` counts only those seconds. |
| `short_rinse` | 10 seconds of final rinse (`rinse_s`). |
| `cold_rinse` | A final rinse that was never below 82 °C. `rinse_c` is its coldest. |
| `still_soiled` | Plates with no more than 100 mg of soil each. `soil_mg` is what's left on the whole rack. |

`plates_c` is the plates' temperature at the end of their last second under a spray. In this
simulation, plates gain and lose heat only under the sprays, and not in the pile, on a stopped belt
or during a run-out. So a rack that stood in the power rinse for an hour and was then run out may
show `plates_c=70.2`, though real plates would have cooled. No verdict depends on it.

## What's proved

These hold for every sequence of commands. The numbers are those above and in NOTES.md. The proofs
are about the machine, and about the text that's made from its answers. They stop short of the
connection.

**Clean racks**
- A rack is marked clean if, and only if, its record shows the full wash time and rinse temperature,
  and no more than 100 mg of soil a plate. Any other gets the first reason that applies.
- A rack starts as dirty and as warm as its `FEED` said, with no wash or rinse time.
- `wash_s` counts just the seconds that the rack was sprayed in the wash, with water that was hot and
  soapy enough. `rinse_s` counts those in the final rinse, and `rinse_c` is the coldest of them.
- The sprays only run while the wash is hot and soapy enough, and the final rinse is hot enough.
- Every rack that comes out has had the full wash and rinse, unless a `RUNOUT` carried it out.

**The belt**
- While the exit is blocked, no rack on the belt moves, and none goes in or comes out. Only clearing
  it unblocks it.
- No rack is lost or comes out twice, and each that comes out has a record. Only `RUSH`, `NEXT` and a
  `FEED` to a rushed batch change their order.
- Each rack on the belt moves at the speed that `STATUS` gave, and leaves when it reaches the end.
- The belt stops for a blocked exit, when there are no racks, and when the tunnel is empty and a dump
  is due. Otherwise it stops, slows and runs at top speed just when NOTES.md says, except that a
  run-out goes at top speed whatever the state of the tanks.
- `limited_by` names a cause that's true. It says `dump` only while a tank is draining, or is dirty
  enough to be dumped.
- `STATUS` shows `runout` just from a `RUNOUT` that finds racks in the tunnel until the last of them
  comes out, and says `waiting` just while the exit is blocked.
- The next rack goes in whenever the sprays are on and there's room, unless a dump is due. With an
  empty tunnel, one goes in just when `STATUS` said that the belt would move.

**Batches**
- No rack is overtaken by more racks than the passing limit allows. Each of those was in a rushed
  batch when it passed, and never in the rack's own.
- `RUSH` moves the batch's waiting racks, and a `FEED` to a rushed batch moves the new rack, just as
  far as the section on batches says.
- `NEXT` puts the batch's waiting racks at the front of the pile, except that they stop behind an
  earlier rack that's at the passing limit. So some or all of them may not move.
- `held` counts just the batch's waiting racks that are then behind a waiting rack from outside it.
- `RUSH`, `NEXT` and `FEED` keep the batch's racks in their order and the other racks in theirs, and
  don't touch the belt or the tanks. `moved` counts the racks that gained a place.
- Only `RUSH` and `NEXT` make a batch rushed, and it stays so for just as long as it's known.
- A repeated `RUSH`, or a second `NEXT` in a row, changes nothing. Nor does a `RUSH`, `NEXT` or `FEED`
  that's refused.
- A batch is known just when one of its racks is. Its counts, plates and latest 100 rewashes are
  those of the racks and records that `RACK` finds.

**The tanks**
- A heater is never on, and adds no heat, while its tank is less than half full.
- No soil or detergent ever gets into the final rinse's tank. An overflow goes into the tank before,
  or from the prewash to the drain, and never toward the exit.
- Each tank is dumped just when NOTES.md says, and never with a rack in the tunnel. No rack goes in
  while a tank is over its limit.
- The water, heat, soil and detergent in the tanks and on the racks always equal what was counted
  coming in, less what was counted going out. No water is used while it's off.
- The dose is worked out as NOTES.md says.

**Callers**
- A `FEED` is taken unless its name is in use or the pile is full. It's refused as `name_taken` just
  when a rack with that name, those values and that batch is in the machine or has a record. Any
  other whose name is in use is refused as `name_conflict`.
- A name finds that rack and no other: in the pile, on the belt, or with the record that it came out
  with.
- Records are forgotten oldest first, and only to stay within the limit.
- An estimate counts the racks of the machine or the batch rightly, and lists an assumption just
  when the exit is blocked or the water is off.

**The text of replies**
- The text for `RACK`, `TANKS`, `STATUS`, `BATCH` and `REWASHES` gives the machine's own value in each
  field, and `RACK` says `verdict=clean` only for a clean rack.
- The text for `FEED`, `RUSH` and `NEXT` gives the machine's own `ahead`, `moved` and `held`, and
  leaves `held` out only when it's 0.
- The text for `ESTIMATE` begins with the estimate's own numbers, and ends with its assumptions.
- Each error is spelled as in the table above.

## What's only tested

Tests check the following, but no proof does:

- Each line is read as the right command, that command is the one carried out, and the right reply
  or error is sent back, including the plain `OK` for `EXIT`, `WATER` and `RUNOUT`.
- The last rack comes out at the second that its estimate gave.
- A stopped belt starts again, so every rack comes out in the end.
- The belt's exact speed between 8 and 25 is right, and so are the rates of heating and cleaning.
- The wash gets its dose each second.
- A record's `plates_c` is worked out rightly, and its `fed_at` and `entered_at` are the right seconds.
- The limit on records is 100,000.
- The simulated clock keeps time, and the server's options work.

These are the broadest tests:

- src/inspector.tests watches random and extreme banquets every second. It checks each record against
  its own stopwatch, `runout` against its own notes, and that the pile is cleared at exactly the
  estimated second.
- src/state.tests follows random batches with a slow model, on a machine that keeps few records. It
  checks the order after each `FEED`, `RUSH` and `NEXT`, the counts, and that a batch's last rack
  comes out at exactly the estimated second.
- src/requests/ checks replies at exact seconds, with a file for each subject. next.tests there also
  reads random piles back by `RACK` after each `NEXT`, and checks `held` against them.
- src/main.tests sends the server random commands, and compares every reply with that of a second
  machine that gets the same commands at the same seconds.
- test/run.stet washes 1,000 racks on the built server while 100 clients poll it, and then rushes a
  batch through 950 more, and sends each batch next. It also checks that a reply doesn't wait for
  the estimates that were sent after it, and the replies to `NEXT` and a repeated `FEED` when 949
  racks are held.
- test/busy.stet fills the built server with connections, and checks that the next gets `ERR busy`.

The `ERR busy` for an `ESTIMATE` that a shutdown interrupts is neither proved nor tested. That
`BATCH` stays quick with 100,000 records was only measured by hand.

## What's checked at run time

Arithmetic ranges are checked as the server runs, so the proofs are about the calls that stay within
them. A bug that broke one while the machine was running would stop the server, and so would its heat
meter overflowing, after some ten years of nonstop washing at `--speed 1000`. An estimate gives up
after an hour of simulated time for each rack in the machine, which would end only that connection.
