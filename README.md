# Banquet conveyor dishwasher

A simulated tunnel dishwasher that kitchen software feeds and polls over TCP. It carries heat, soil
and detergent between the tanks and the plates, while its controller chooses the belt's speed, the
dose of detergent and the moment to dump dirty water.

    racks      pile  →  prewash  →  wash   →  power rinse  →  final rinse  →  exit
    water      drain ←  40 °C    ←  66 °C  ←  74 °C        ←  86 °C        ←  supply

## Running it

    stet build
    tmp/main --listen 127.0.0.1:9000 --speed 60

`--speed` is the number of simulated seconds in a real one, from 1 (the default) to 1000. All times
in the protocol are simulated seconds since the server started. Nothing is saved, and there's no
sign-in. Here is a session, in which the numbers depend on when each line arrives:

    > FEED table-1 18 40 10
    OK ahead=0
    > FEED table-2 18 40 10
    OK ahead=1
    > FEED table-3 18 40 10
    OK ahead=2
    > ESTIMATE
    OK racks=3 seconds=145 clear_at=145 assuming=nothing
    > STATUS
    OK now=71 pile=0 on_belt=3 belt_mm_s=20 limited_by=heat sprays=on supply=on water_used_ml=160450 detergent_used_mg=103028
    > RACK table-1
    OK state=on_belt zone=power_rinse position_mm=1706
    > TANKS
    OK 4
    tank=prewash water_ml=40000 temp_c=35.7 soil_ppm=1406 detergent_ppm=0 heater=on dumps=0
    tank=wash water_ml=60000 temp_c=63.9 soil_ppm=818 detergent_ppm=1704 heater=on dumps=0
    tank=power_rinse water_ml=40000 temp_c=73.8 soil_ppm=3 detergent_ppm=6 heater=on dumps=0
    tank=final_rinse water_ml=20000 temp_c=86.0 soil_ppm=0 detergent_ppm=0 heater=on dumps=0
    > RACK table-1
    OK state=finished verdict=clean fed_at=0 entered_at=0 left_at=104 wash_s=42 rinse_s=12 rinse_c=86.0 plates_c=80.0 soil_mg=26 detergent_mg=0

## The protocol

A request is one line, of up to 256 bytes. The reply is `OK …` or `ERR reason`.

| Request | What it does |
|-|-|
| `FEED name plates grams celsius` | Adds a rack to the pile: 1 to 20 plates, with 0 to 500 g of soil in all, at 0 to 60 °C. The name is 1 to 64 ASCII letters, digits, `-` or `_`. |
| `RACK name` | Says whether the rack is `waiting`, `on_belt` or `finished`, and gives its place or its record. |
| `TANKS` | Replies `OK 4`, and then a line for each tank. An empty tank's readings are `none`. |
| `STATUS` | Gives the belt's speed, and what limits it: `none`, `heat`, `soil`, `detergent`, `low_water`, `dump`, `exit_blocked` or `no_racks`. |
| `ESTIMATE` | Says when the last rack will come out if no more are fed. If the exit is blocked or the water is off, it supposes that's put right at once, and `assuming` lists `exit_clear`, `water_on` or both. |
| `EXIT BLOCKED`, `EXIT CLEAR` | Blocks the exit, which stops the belt, or clears it. |
| `WATER OFF`, `WATER ON` | Turns the fresh water supply off or on. |
| `RUNOUT` | Carries out the racks that are in the tunnel with the sprays off, as when they're stranded without water. |

| Error | Why |
|-|-|
| `name_taken` | That rack has been fed already. So it's safe to repeat a `FEED` whose reply was lost. |
| `pile_full` | 1,000 racks have yet to come out. |
| `unknown_rack` | It was never fed, or its record is older than the latest 100,000. |
| `busy` | The server is overloaded. Try again. |
| `bad_command` | The line isn't a request, or a value is out of range. The connection is closed. |

A connection that's silent for a real minute is closed.

### A rack's record

The verdict is `clean`, or `rewash` with the first of these reasons that applies:

| Reason | What the rack lacked |
|-|-|
| `short_wash` | 40 seconds in wash water of at least 60 °C and 1,000 ppm of detergent. `wash_s` counts only those seconds. |
| `short_rinse` | 10 seconds of final rinse (`rinse_s`). |
| `cold_rinse` | A final rinse that was never below 82 °C. `rinse_c` is its coldest. |
| `still_soiled` | Plates with no more than 100 mg of soil each. `soil_mg` is what's left on the whole rack. |

## What's proved

- A rack is marked clean only if its record shows the full wash time and rinse temperature, and
  little enough soil. One that has all those is marked clean. A second of spray adds to that record
  exactly as the table above says. That each rack gets one spray a second, from the zone that it's
  in, is only tested.
- While the exit is blocked, no rack moves, goes in or comes out, and only clearing it unblocks it.
- The machine never loses, repeats or reorders a rack, and one that leaves has a record. That racks
  do get through, and that records are kept and found by name, is only tested.
- A heater is never on, and adds no heat, while its tank is below its low mark. That the mark is at
  half full is only tested.
- No soil or detergent ever gets into the final rinse's tank, and an overflow never carries soil
  toward the exit.
- The water, heat, soil and detergent in the tanks and on the racks always equal what was metered
  in, less what was metered out.

## What's only tested

The controller's choices, the estimate, the rates of heating and cleaning, and the protocol.
src/inspector.tests watches random and extreme banquets every second. It checks each record against
its own stopwatch, that only a `RUNOUT` cuts a treatment short, that no tank is drained under a rack,
and that the pile is cleared at exactly the estimated second. test/run.stet washes 1,000 racks on the
built server while 100 clients poll it.

Arithmetic ranges are checked at run time. A bug that broke one while the machine was running would
stop the server.
