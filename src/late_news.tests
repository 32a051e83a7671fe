// News reaches camp late, and often more than once. These tests say what that mustn't do to the
// people in the field, without going by the library's rules or the model's.
import ./entries { Entry, Message }
import ./escalation { Table }
import ./expedition { Expedition }
import ./model { play, stages }

test "hearing any message again changes nobody's status" (seed: u64) {
  day = play(seed, 24)
  var camp = Expedition(Table(stages), 1m * day.early), messages = List<Message>()
  for entry in day.entries {
    camp.record(entry)
    if entry.event is :message(message) { messages.push(message) }

    for message in messages.last_items(5) {
      var again = copy camp
      repeat = Message { who: message.who, heard: message.heard, via: "Refugio" }

      // It's refused if they came back, or the party emptied, in the minute that they were heard.
      again.record(Entry { at: entry.at, event: :message(repeat) }) catch e {
        expect e is :empty_party(_) | :not_in_field(_)
      }

      expect again.statuses(entry.at) == camp.statuses(entry.at)
    }
  }
}
