// Trip plans and dead zones, and the deadlines that follow from them.
import ./escalation { Wait }

pub type Interval = Duration where it > 0s

pub data Plan {
  // Every plan has one, so a party still owes a contact when its listed times have run out.
  longest_silence: Interval,
  calls: List<Moment> = [],
  back: Moment? = none,
  route: Text = "",  // One that's blank is no route.
}

// Returns whether everything that the plan promises is later than `time`.
pub fn Plan.is_ahead_of(self, time: Moment) -> Bool {
  @calls.all(call => call > time) and not (@back is some(back) and back <= time)
}

// Returns whether two plans say the same, with their calls in any order. Blank routes are all
// alike.
pub fn Plan.is_same_as(self, other: Plan) -> Bool {
  claim result
    == (@longest_silence == other.longest_silence
      and @back == other.back
      and (@route == other.route or (@route.is_blank() and other.route.is_blank()))
      and every call: Moment { @calls.has(call) == other.calls.has(call) })

  @outline() == other.outline() and Set.of(@calls) == Set.of(other.calls)
}

// Returns the plan without its calls, and without a route that's blank.
fn Plan.outline(self) -> Plan {
  Plan { ..self, calls: [], route: if @route.is_blank() { "" } else { @route } }
}

// Returns whether a contact at `heard` stands in for a call that's still to come. It has to be
// nearer to that call than to any before it, or a late call would also cancel the next one.
fn Plan.is_made_early(self, call: Moment, agreed: Moment, heard: Moment, early: Wait) -> Bool {
  claim result == @is_covered(call, agreed, heard, early)

  ahead = call - heard
  ahead <= early
    and ahead < heard - agreed
    and @calls.all(other => other >= call or ahead < heard - other)
}

// The claims' own version of `is_made_early`: the call is within `early`, and is nearer to the
// contact than the plan's start and every earlier call are.
spec fn Plan.is_covered(self, call: Moment, agreed: Moment, heard: Moment, early: Wait) -> Bool {
  call - heard <= early
    and call - heard < heard - agreed
    and not any other in @calls { other < call and heard - other <= call - heard }
}

// Returns whether the plan asks for a contact after `start`, and no later than `time`.
pub spec fn Plan.asks_by(
  self,
  agreed: Moment,
  heard: Moment,
  start: Moment,
  early: Wait,
  time: Moment,
) -> Bool {
  start + @longest_silence <= time
    or (@back is some(back) and start < back <= time)
    or any call in @calls {
      start < call <= time and not @is_covered(call, agreed, heard, early)
    }
}

// Returns the next contact that's promised by someone who was last heard at `heard`. They have owed
// this plan's contacts since `start`, which is later if they took it up without being heard.
pub fn Plan.next_contact(
  self,
  agreed: Moment,
  heard: Moment,
  start: Moment,
  early: Wait,
) -> Moment {
  // It's the first time by which the plan asks for one.
  claim every time: Moment {
    (result <= time) == @asks_by(agreed, heard, start, early, time)
  }

  var next = start + @longest_silence
  if @back is some(back) and back > start { next = min(next, back) }
  for call in @calls {
    if call > start and not @is_made_early(call, agreed, heard, early) { next = min(next, call) }
  }

  next
}

// A time in which a party can't be reached. It includes `from` but not `until`.
pub data DeadZone { from: Moment, until: Moment }

pub data DeclaredZone { declared: Moment, zone: DeadZone }

// A zone says nothing about the time before it was declared.
pub spec fn DeclaredZone.excuses(self, time: Moment) -> Bool {
  @zone.from <= time < @zone.until and time >= @declared
}

fn DeclaredZone.covers(self, time: Moment) -> Bool {
  claim result == @excuses(time)

  max(@declared, @zone.from) <= time < @zone.until
}

// Returns the first time from `promised` on at which the party can be reached.
pub fn allow_for_dead_zones(promised: Moment, zones: [DeclaredZone]) -> Moment {
  claim result >= promised
  claim every zone in zones { not zone.excuses(result) }

  // No time at which they could have called is skipped.
  claim every time: Moment {
    if promised <= time < result {
      any zone in zones { zone.excuses(time) }
    }
  }

  var due = promised
  while zones.first_where(zone => zone.covers(due)) is some(covering) { due = covering.zone.until }
  due
}
