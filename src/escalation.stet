// The expedition's escalation table, and how far down it a missed contact has gone.

pub type Weather = fair | poor | storm
pub type Wait = Duration where it >= 0s

// One row of the table. It's reached once a contact is late by the wait for the weather.
pub data Stage { name: Text, action: Text, fair: Wait, poor: Wait, storm: Wait }

pub fn Stage.wait(self, weather: Weather) -> Wait {
  claim result == [@fair, @poor, @storm][Int(weather)]

  match weather {
    :fair => @fair
    :poor => @poor
    :storm => @storm
  }
}

// The weather now, and when each kind last ended. That's all of the past that a stage depends on.
pub type Sky {
  pub readonly current: Weather = :fair,
  fair_ended: Moment? = none,
  poor_ended: Moment? = none,
  storm_ended: Moment? = none,
}

pub fn Sky.new() -> Sky { Sky {} }

// Returns the latest time up to `now` that had this weather, or none if there has been none.
pub fn Sky.last_had(self, weather: Weather, now: Moment) -> Moment? {
  if weather == @current { return now }
  match weather {
    :fair => @fair_ended
    :poor => @poor_ended
    :storm => @storm_ended
  }
}

// Returns whether all the changes of weather were made by this time.
pub spec fn Sky.is_known_by(self, time: Moment) -> Bool {
  (@fair_ended else time) <= time
    and (@poor_ended else time) <= time
    and (@storm_ended else time) <= time
}

pub fn Sky.change(edit self, weather: Weather, at: Moment) {
  claim @current == weather

  // The weather that has just ended is remembered, and so is all that came before it.
  claim every other: Weather {
    other == weather or @last_had(other, at) == (old self).last_had(other, at)
  }

  match @current {
    :fair => @fair_ended = at
    :poor => @poor_ended = at
    :storm => @storm_ended = at
  }

  @current = weather
}

fn Stage.is_reached_in(self, weather: Weather, due: Moment, sky: Sky, now: Moment) -> Bool {
  sky.last_had(weather, now) is some(last) and last >= due + @wait(weather)
}

// Past weather counts too, so a stage that a storm brought on stays reached when it clears.
pub fn Stage.is_reached(self, due: Moment, sky: Sky, now: Moment) -> Bool {
  now > due
    and (@is_reached_in(:fair, due, sky, now)
      or @is_reached_in(:poor, due, sky, now)
      or @is_reached_in(:storm, due, sky, now))
}

pub type Table { pub readonly stages: List<Stage> }
  claim is_mildest_first(@stages)
  claim every j in 0..@stages.size {
    every i in 0..j { @stages[i].name != @stages[j].name }
  }

spec fn is_mildest_first(stages: [Stage]) -> Bool {
  every j in 0..stages.size {
    every i in 0..j {
      stages[i].fair <= stages[j].fair
        and stages[i].poor <= stages[j].poor
        and stages[i].storm <= stages[j].storm
    }
  }
}

pub type BadTable = no_stages | repeated(Text) | slower_in_worse_weather(Text) | out_of_order(Text)

BadTable is Shown {
  fn text(self) -> Text {
    match self {
      :no_stages => "the escalation table has no stages"
      :repeated(name) => "there are two stages named {name}"
      :slower_in_worse_weather(name) => "stage {name} waits longer in worse weather"
      :out_of_order(name) => "stage {name} comes sooner than the stage above it"
    }
  }
}

// Takes the stages from the mildest to the gravest.
pub fn Table.new(take stages: List<Stage>) -> Table fails BadTable {
  claim if succeeds { result.stages == old stages and result.stages.size > 0 }

  if stages.is_empty() { fail BadTable.no_stages }
  for index, stage in stages {
    if stages[..index].any(above => above.name == stage.name) { fail BadTable.repeated(stage.name) }

    if not stage.storm <= stage.poor <= stage.fair {
      fail BadTable.slower_in_worse_weather(stage.name)
    }

    if index > 0 and Weather.all.any(kind => stage.wait(kind) < stages[index - 1].wait(kind)) {
      fail BadTable.out_of_order(stage.name)
    }
  }

  Table { stages }
}

// Returns how many stages a contact that was due at `due` has reached, which is 0 for none.
pub fn Table.level(self, due: Moment, sky: Sky, now: Moment) -> Size {
  claim result <= @stages.size
  claim every i, stage in @stages { (i < result) == stage.is_reached(due, sky, now) }

  @stages.count(stage => stage.is_reached(due, sky, now))
}

// A stage is never late, whatever the weather was before, and never comes before its shortest wait.
pub proof fn stages_are_on_time(stage: Stage, due: Moment, sky: Sky, now: Moment) {
  require sky.is_known_by(now)

  claim if now > due and now >= due + stage.wait(sky.current) { stage.is_reached(due, sky, now) }
  claim if stage.is_reached(due, sky, now) {
    now > due and now >= due + min(stage.fair, min(stage.poor, stage.storm))
  }
}
