// The whole dishwasher, which moves forward one simulated second at a time. It uses no clock of its
// own, so the same commands at the same seconds always give the same results.
import ./controller { Pace }
import ./conveyor { BeltSpeed, Conveyor, Urgency }
import ./dumping { DumpPlan }
import ./meters { Meters }
import ./rack { Load, Name, Rack, are_names_distinct }
import ./record { Record }
import ./rushing { Rushed }
import ./tank { Zone }
import ./tanks { Tanks }
import ./water { Quantity }

pub type Machine {
  pub readonly now: Int = 0,  // simulated seconds since it started
  pub readonly conveyor: Conveyor = Conveyor(),
  pub readonly tanks: Tanks,
  pub readonly meters: Meters,
  pub readonly is_exit_blocked: Bool = false,
  pub readonly has_supply: Bool = true,  // of fresh water
  pub readonly is_running_out: Bool = false,
  pub readonly dump_plan: DumpPlan = DumpPlan(),
}
  // No water, heat, soil or detergent appears from nowhere, or vanishes.
  claim every quantity: Quantity {
    @tanks.amount(quantity) + @conveyor.amount(quantity) == @meters.balance(quantity)
  }
  // No tank is ever drained while there's a rack in the tunnel.
  claim if @tanks.is_draining() { @conveyor.slots.is_empty() }
  // A run-out ends when the tunnel is empty. Outside of one, no rack falls behind in its treatment.
  claim if @is_running_out { not @conveyor.slots.is_empty() } else { @conveyor.is_on_track(0) }
  // Only time moves or treats a rack, or changes a tank. Any other method can just change the pile.
  claim every method except [tick] {
    @now == old @now
      and @tanks == old @tanks
      and @dump_plan == old @dump_plan
      and @conveyor.slots == old @conveyor.slots
      and (old @conveyor.racks)[..@conveyor.slots.size].is_prefix_of(@conveyor.racks)
  }
  // Only moving up changes the order of the pile.
  claim every method except [tick, move_up, move_batch_up] {
    (old @conveyor.racks).is_prefix_of(@conveyor.racks)
  }
  claim every method except [handle] { @is_left_alone_since(old self) }
  // Only time ends a run-out.
  claim every method except [tick] { @is_running_out or not old @is_running_out }

// Only the kitchen blocks or clears the exit, turns the water off or on, and starts a run-out.
pub spec fn Machine.is_left_alone_since(self, before: Machine) -> Bool {
  @is_exit_blocked == before.is_exit_blocked
    and @has_supply == before.has_supply
    and (before.is_running_out or not @is_running_out)
}

// A new machine is ready to wash.
pub fn Machine.new() -> Machine {
  claim result.conveyor.racks.is_empty()

  var tanks = Tanks(), meters = Meters { came_in: tanks.contents() }
  tanks.dose(controller.missing_detergent(tanks.wash), edit meters)
  Machine { tanks, meters }
}

pub fn Machine.feed(edit self, load: Load) {
  claim @conveyor.loads() == old @conveyor.loads() + [load]
  claim @conveyor.racks.last() is some(rack) and rack.is_as_fed(load, @now)

  rack = Rack(load, @now, @conveyor.racks_fed)
  @meters.came_in.add(rack.contents())
  @conveyor.feed(rack)
}

// Only the machine can change its conveyor, so these two pass the call on to pile.stet.
pub fn Machine.move_up(edit self, from: Size, urgency: Urgency, rushed: Rushed) -> Size {
  proved require @conveyor.slots.size <= from < @conveyor.racks.size
  proved require rushed.has(@conveyor.racks[from].load.batch)

  claim conveyor.has_moved_up(old @conveyor.racks, @conveyor.racks, from, result, urgency, rushed)

  @conveyor.move_up(from, urgency, rushed)
}

pub fn Machine.move_batch_up(edit self, batch: Name, urgency: Urgency, rushed: Rushed) -> Size {
  proved require rushed.has(batch) and are_names_distinct(@conveyor.loads())

  @conveyor.move_batch_up(batch, urgency, rushed)
}

// What the kitchen can do to the machine, apart from feeding it and ordering its pile.
pub type Event =
  | exit_blocked
  | exit_cleared
  | water_off
  | water_on
  | run_out  // Carry out the racks that are in the tunnel, without washing them any further.

pub fn Machine.handle(edit self, event: Event) {
  claim @has_handled(event, old self)

  match event {
    :exit_blocked => @is_exit_blocked = true
    :exit_cleared => @is_exit_blocked = false
    :water_off => @has_supply = false
    :water_on => @has_supply = true
    :run_out => @is_running_out = not @conveyor.slots.is_empty()
  }
}

// No event loses or moves a rack, only clearing the exit unblocks it, and none calls a run-out off.
pub spec fn Machine.has_handled(self, event: Event, before: Machine) -> Bool {
  @conveyor == before.conveyor
    and @is_exit_blocked
      == (event is :exit_blocked or (before.is_exit_blocked and event is not :exit_cleared))
    and @has_supply == (event is :water_on or (before.has_supply and event is not :water_off))
    and @is_running_out
      == (before.is_running_out or (event is :run_out and not @conveyor.slots.is_empty()))
}

// How the belt will run in the next second.
pub fn Machine.pace(self) -> Pace {
  claim @has_pace(result)

  // Nobody is told to wait for a dump when there's nothing to dump.
  claim if result.limit == :dump { @tanks.is_draining() or dumping.is_any_dirty(@tanks) }

  if @is_exit_blocked { return controller.stopped_by(:exit_blocked) }
  if @conveyor.racks.is_empty() { return controller.stopped_by(:no_racks) }
  if @is_running_out { return Pace { speed: conveyor.top_speed } }
  if @conveyor.slots.is_empty() and @dump_plan.is_due_now(@tanks, @conveyor) {
    return controller.stopped_by(:dump)
  }

  controller.pace(@tanks)
}

pub spec fn Machine.has_pace(self, pace: Pace) -> Bool {
  if @is_exit_blocked { return pace.is_stop_for(:exit_blocked) }
  if @conveyor.racks.is_empty() { return pace.is_stop_for(:no_racks) }
  if @is_running_out { return pace.speed == 25 and pace.limit is none }
  if @conveyor.slots.is_empty() and @dump_plan.keeps_racks_out(@tanks, @conveyor) {
    return pace.is_stop_for(:dump)
  }

  controller.is_right_pace(pace, @tanks)
}

// The sprays stop with the belt, so that a stop doesn't use up water and heat.
pub fn Machine.is_spraying(self, speed: BeltSpeed) -> Bool { speed > 0 and not @is_running_out }

// Runs the machine for one second, and returns the record of the rack that came out, if one did.
pub fn Machine.tick(edit self) -> Record? {
  claim @now == old @now + 1

  // While the exit is blocked, no rack moves, goes in or comes out.
  claim if old @is_exit_blocked { result is none and @conveyor == old @conveyor }

  // The other rules are spelled out below, by subject.
  claim @has_kept_track_of_racks(old self, result)
  claim if (old self).pace() returns pace { @has_run_at(pace.speed, old self, result) }
  claim @has_followed_run_out_rules(old self, result)
  claim @has_followed_dump_rules(old self, result)
  claim @has_kept_within_supplies(old self)

  spec was_over_limit = dumping.is_any_over_limit(@tanks)
  if @dump_plan.tick(@tanks, @conveyor, @has_supply) { @tanks.dump_where(dumping.is_dirty) }
  prove if was_over_limit { @dump_plan.is_due or @tanks.is_draining() }

  speed = @pace().speed
  prove if @tanks.is_draining() { not @is_spraying(speed) }
  if @is_spraying(speed) {
    if not @dump_plan.is_due { @conveyor.admit(@now) }
    @conveyor.spray(edit @tanks)
  }

  @tanks.dose(controller.dose(@tanks.wash), edit @meters)
  @tanks.tick(@has_supply, edit @meters)
  @now += 1
  if speed == 0 { return none }

  record = try @conveyor.advance(speed, @now)
  @meters.went_out.add(record.rack.contents())
  if @conveyor.slots.is_empty() { @is_running_out = false }
  record
}

// ## The rules for one second
// `before` is the machine as the second began, and `finished` is the record of the rack that came
// out in it, if one did.

spec fn Machine.has_kept_track_of_racks(self, before: Machine, finished: Record?) -> Bool {
  // No rack is lost, repeated or overtaken. Only the first can leave, and only with its record,
  // which says when it went in and came out.
  is_each_accounted_for = match finished {
    some(record) => before.conveyor.loads() == [record.rack.load] + @conveyor.loads()
      and before.conveyor.slots.first()?.entered_at == record.entered_at
      and record.left_at == @now
    none => @conveyor.loads() == before.conveyor.loads()
  }

  // Time does nothing to a rack that's still in the pile, so it's only ever passed by moving up.
  is_each_accounted_for and every i in @conveyor.slots.size..@conveyor.racks.size {
    before.conveyor.racks.get(i + Int(finished is not none)) == @conveyor.racks[i]
  }
}

// Whether the belt and the sprays did what `pace` said they would.
spec fn Machine.has_run_at(self, speed: Int, before: Machine, finished: Record?) -> Bool {
  is_spraying = speed > 0 and not before.is_running_out

  // Each rack that's on the belt moves at that speed, and only leaves at the tunnel's end.
  has_moved =
    conveyor.has_advanced(before.conveyor.slots, @conveyor.slots, speed, finished is not none)

  // The next rack goes in whenever the sprays are on and there's room, unless a dump is due. So an
  // empty belt does what `pace` said too.
  should_let_in = if before.conveyor.slots.is_empty() {
    speed > 0
  } else {
    is_spraying and before.conveyor.can_admit() and not @dump_plan.is_due
  }

  // Each rack on the belt gets one second from its own zone if the sprays are on, and otherwise
  // no rack's record changes.
  racks = with_finished(finished, @conveyor.racks)
  has_treated = if is_spraying {
    conveyor.is_sprayed_once(before.conveyor, racks, before.tanks)
  } else {
    racks.map(rack => rack.treatment) == before.conveyor.racks.map(rack => rack.treatment)
  }

  has_moved and (@racks_let_in(before, finished) > 0) == should_let_in and has_treated
}

spec fn Machine.has_followed_run_out_rules(self, before: Machine, finished: Record?) -> Bool {
  if before.is_running_out {
    // A run-out lets no rack in, and lasts until the tunnel is empty.
    @racks_let_in(before, finished) == 0 and @is_running_out == not @conveyor.slots.is_empty()
  } else {
    // None begins by itself, and nothing else ever cuts a rack's treatment short.
    not @is_running_out and if finished is some(record) { record.rack.treatment.is_full() }
  }
}

spec fn Machine.has_followed_dump_rules(self, before: Machine, finished: Record?) -> Bool {
  plan = before.dump_plan
  is_time = plan.is_time_to_dump(before.tanks, before.conveyor, before.has_supply)
  is_due = plan.keeps_racks_out(before.tanks, before.conveyor) and not is_time
  idle_seconds = if before.conveyor.racks.is_empty() { plan.idle_seconds + 1 } else { 0 }

  // Each tank is dumped just when NOTES.md says.
  (every zone: Zone {
    dumping.is_dumped_rightly(before.tanks.at(zone), @tanks.at(zone), is_time)
  })
    and @dump_plan.is_due == is_due
    and @dump_plan.idle_seconds == idle_seconds
    // Once a tank is over its limit, no rack goes in until the tunnel has emptied.
    and if dumping.is_any_over_limit(before.tanks) or is_due {
      @racks_let_in(before, finished) == 0
    }
}

// No water is used while it's off, and the detergent pump has its limit.
spec fn Machine.has_kept_within_supplies(self, before: Machine) -> Bool {
  (@has_supply or @meters.came_in.ml == before.meters.came_in.ml)
    and 0 <= @meters.came_in.detergent - before.meters.came_in.detergent <= 3000
}

spec fn Machine.racks_let_in(self, before: Machine, finished: Record?) -> Int {
  @conveyor.slots.size + Int(finished is not none) - before.conveyor.slots.size
}

// The racks that are in the machine, and before them the one that just came out, if one did.
spec fn with_finished(finished: Record?, racks: [Rack]) -> [Rack] {
  if finished is some(record) { [record.rack] + racks } else { racks }
}
