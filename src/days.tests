// Gives days of drawn entries to the library and to the slow model, which have to agree.
import random
import ./draws { Kind, any_entry, parties, people }
import ./entries { Entry }
import ./escalation { Table }
import ./expedition { Expedition, Status }
import ./model { Model, Routes, moment, stages, tick, ticks }

fn compare(camp: Expedition, model: Model, now: Int) {
  expect camp.statuses(moment(now)) == model.statuses(now)
  for party in parties { expect camp.route(party) == model.route(party) }
  for walker in model.walkers {
    expect camp.route_when_heard(walker.name) == model.route_when_heard(walker)
  }
}

// Gives an entry to both. They have to agree on whether it's refused, and on why.
fn enter(edit camp: Expedition, edit model: Model, entry: Entry) {
  faults = model.faults(entry.event, tick(entry.at))
  camp.record(entry) catch refusal {
    expect faults.has(refusal)
    return
  }

  expect faults == []
  model.record(entry.event, tick(entry.at))
  model.accepted.push(entry)
}

// The entries that were accepted, and the model's statuses and routes at the end of each tick.
pub data Day {
  early: Int,
  entries: List<Entry>,
  statuses: List<List<Status>>,
  routes: List<Routes>,
}

// The kinds of entry that a day is drawn from.
pub const everyday: List<Kind> = [:ordinary, :repeated_plan, :echo]
pub const with_reports: List<Kind> = everyday + [:trouble]
pub const with_several_changes: List<Kind> = everyday + [:long_message, :regrouping]

// Each tick has up to `most_rounds` rounds, and in a round each of the kinds has its turn.
pub fn play(seed: u64, most_rounds: Int, kinds: [Kind]) -> Day {
  var rng = random.new(seed), model = Model { early: [0, 2, 2, 6][rng.below(4)] }
  var camp = Expedition(Table(stages), 1m * model.early), statuses = List<List<Status>>()
  var routes = List<Routes>()
  enter(edit camp, edit model, Entry { at: moment(0), event: :arrive(people) })
  for now in 0..ticks {
    model.weather.push((model.weather.last()?.0 else :fair, now))
    compare(camp, model, now)
    for _ in 0..rng.below(most_rounds + 1) {
      for kind in kinds {
        entry = any_entry(edit rng, kind, model, now) else continue
        enter(edit camp, edit model, entry)
        compare(camp, model, now)
      }
    }

    statuses.push(model.statuses(now))
    routes.push(model.routes())
  }

  Day { early: model.early, entries: model.accepted, statuses, routes }
}

test "quiet days and busy ones match the model" (seed: u64) {
  for most_rounds in [1, 3, 8, 24] { _ = play(seed, most_rounds, everyday) }
}

test "days on which people are reported match the model" (seed: u64) {
  for most_rounds in [1, 3, 8] { _ = play(seed, most_rounds, with_reports) }
}

test "days on which a message has several changes match the model" (seed: u64) {
  for most_rounds in [1, 4] { _ = play(seed, most_rounds, with_several_changes) }
}
