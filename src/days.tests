// Gives days of drawn entries to the library and to the slow model, which have to agree.
import random
import ./draws {
  any_echo, any_event, any_long_message, any_regrouping, any_repeated_plan, any_trouble, is_slip,
  parties, people,
}
import ./entries { Entry, Event }
import ./escalation { Table }
import ./expedition { Expedition, Status }
import ./model { Model, Routes, moment, stages, ticks }

fn compare(camp: Expedition, model: Model, now: Int) {
  expect camp.statuses(moment(now)) == model.statuses(now)
  for party in parties { expect camp.route(party) == model.route(party) }
  for walker in model.walkers {
    expect camp.route_when_heard(walker.name) == model.route_when_heard(walker)
  }
}

// Gives an entry to both. They have to agree on whether it's refused, and on why.
fn enter(edit camp: Expedition, edit model: Model, event: Event, at: Int) {
  entry = Entry { at: moment(at), event }
  faults = model.faults(event, at)
  camp.record(entry) catch refusal {
    expect faults.has(refusal)
    return
  }

  expect faults == []
  model.record(event, at)
  model.accepted.push(entry)
}

// The entries that were accepted, and the model's statuses and routes at the end of each tick.
pub data Day {
  early: Int,
  entries: List<Entry>,
  statuses: List<List<Status>>,
  routes: List<Routes>,
}

pub fn play(
  seed: u64,
  entries_per_tick: Int,
  has_reports: Bool = false,
  has_long_messages: Bool = false,
) -> Day {
  var rng = random.new(seed), model = Model { early: [0, 2, 2, 6][rng.below(4)] }
  var camp = Expedition(Table(stages), 1m * model.early), statuses = List<List<Status>>()
  var routes = List<Routes>()
  enter(edit camp, edit model, :arrive(people), 0)
  for now in 0..ticks {
    model.weather.push((model.weather.last()?.0 else :fair, now))
    compare(camp, model, now)
    for _ in 0..rng.below(entries_per_tick + 1) {
      at = if is_slip(edit rng) { model.latest - 1 } else { now }
      enter(edit camp, edit model, any_event(edit rng, now), at)
      compare(camp, model, now)
      if rng.below(8) == 0 and any_repeated_plan(edit rng, model, now) is some(event) {
        enter(edit camp, edit model, event, now)
        compare(camp, model, now)
      }

      if rng.below(4) == 0 and any_echo(edit rng, model) is some(event) {
        enter(edit camp, edit model, event, now)
        compare(camp, model, now)
      }

      if has_reports and rng.below(2) == 0 {
        enter(edit camp, edit model, any_trouble(edit rng, now), now)
        compare(camp, model, now)
      }

      if has_long_messages and rng.below(2) == 0 {
        enter(edit camp, edit model, any_long_message(edit rng, model, now), now)
        compare(camp, model, now)
      }

      if has_long_messages and any_regrouping(edit rng, model, now) is some(event) {
        enter(edit camp, edit model, event, now)
        compare(camp, model, now)
      }
    }

    statuses.push(model.statuses(now))
    routes.push(model.routes())
  }

  Day { early: model.early, entries: model.accepted, statuses, routes }
}

test "quiet days and busy ones match the model" (seed: u64) {
  for entries_per_tick in [1, 3, 8, 24] { _ = play(seed, entries_per_tick) }
}

test "so do days on which people are reported" (seed: u64) {
  for entries_per_tick in [1, 3, 8] { _ = play(seed, entries_per_tick, has_reports: true) }
}

test "so do days on which a message has several changes" (seed: u64) {
  for entries_per_tick in [1, 4] { _ = play(seed, entries_per_tick, has_long_messages: true) }
}
