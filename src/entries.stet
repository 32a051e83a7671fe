// What the keeper of the log can enter, and why an entry may be refused.
import ./escalation { Weather }
import ./plans { DeadZone, Plan }

// Names of people or of parties. A party stands for everyone who was in it at the time.
pub type Who = List<Text>

// `at` is when it was written down.
pub data Entry { at: Moment, event: Event }

pub type Event =
  | arrive(List<Text>)  // people join the expedition, at camp
  | depart(NewParty)    // people leave camp
  | message(Message)    // people are heard, by camp or by someone else
  | change(Change)      // camp notes a change, without hearing from anyone
  | come_back(Who)      // people are back at camp
  | weather(Weather)
  | done(stage: Text, Who)  // camp has taken a stage's action for these people
  | stand_down(List<Text>)  // camp ends every report that these people are hurt

pub data NewParty { who: Who, name: Text, plan: Plan }

// A check-in, or with `via` a relayed message. `who` lists just those that it accounts for.
// The changes that it reports also count from when they were heard, in the order given. A relay can
// repeat a plan from that time, but can't correct it.
pub data Message { who: Who, heard: Moment, via: Text? = none, changes: List<Change> = [] }

pub type Change =
  | plan(party: Text, Plan)
  | dead_zone(party: Text, DeadZone)
  | split(NewParty)
  | join(Who, party: Text)
  | report(Report)

pub type ReportKind = missing | hurt

// Says that people are missing or hurt. `who` can't name a party.
pub data Report { kind: ReportKind, stage: Text, who: List<Text>, note: Text }

pub fn Entry.changes(self) -> List<Change> {
  claim if @event is :change(change) { result == [change] }
  claim if @event is :message(message) { result == message.changes }
  claim if @event is not :change(_) | :message(_) { result.is_empty() }

  match @event {
    :change(change) => [change]
    :message(message) => message.changes
    else => []
  }
}

pub fn Entry.is_relay(self) -> Bool { @event is :message(message) and message.via is not none }

// Returns whether the entry has a plan, dead zone, split or join.
pub spec fn Entry.changes_plans(self) -> Bool {
  any change in @changes() { change is not :report(_) }
}

pub spec fn Entry.has_dead_zone(self) -> Bool {
  any change in @changes() { change is :dead_zone(_, _) }
}

// Returns whether the entry makes this kind of report of the person with this name.
pub spec fn Entry.has_report(self, kind: ReportKind, name: Text) -> Bool {
  any change in @changes() {
    change is :report(report) and report.kind == kind and report.who.has(name)
  }
}

// Returns the dead zones that these changes declare for the last party that they give this name.
pub spec fn zones_declared(changes: [Change], name: Text) -> [DeadZone] {
  last = changes.last() else return []
  earlier = zones_declared(changes[..changes.size - 1], name)
  match last {
    :dead_zone(party, zone) if party == name => earlier + [zone]
    :split(party) if party.name == name => []
    else => earlier
  }
}

// Returns when the thing happened, which for a relayed message is before it was written down.
pub fn Entry.happened(self) -> Moment {
  claim if @event is :message(message) { result == message.heard } else { result == @at }

  if @event is :message(message) { message.heard } else { @at }
}

// Returns the last moment before this one, when nothing that's dated `time` had happened yet.
pub fn just_before(time: Moment) -> Moment {
  claim result <= time and every other: Moment {
    if other < time { other <= result < time }
  }

  time - 1us
}

pub type Refusal =
  | out_of_order
  | heard_in_future
  | nobody_named
  | unknown(Text)
  | unknown_stage(Text)
  | name_taken(Text)
  | empty_party(Text)
  | not_in_field(Text)
  | not_at_camp(Text)
  | plan_in_past
  | different_plan(party: Text)
  | plan_after_dead_zone(party: Text)
  | erases_plan(party: Text)
  | undoes_move(person: Text, party: Text)
  | bad_dead_zone
  | newer_news(Text)
  | not_a_person(Text)
  | no_note
  | returned_since(Text)
  | heard_since(Text)
  | not_hurt(Text)

Refusal is Shown {
  fn text(self) -> Text {
    match self {
      :out_of_order => "this is earlier than the entry before it"
      :heard_in_future => "they can't be heard later than the entry was made"
      :nobody_named => "nobody is named"
      :unknown(name) => "no person or party is named {name}"
      :unknown_stage(name) => "no stage is named {name}"
      :name_taken(name) => "the name {name} is in use"
      :empty_party(name) => "nobody was in {name} at that time"
      :not_in_field(name) => "{name} wasn't in the field at that time"
      :not_at_camp(name) => "{name} isn't at camp"
      :plan_in_past => "a plan's calls and return have to be later than when it's agreed"
      :different_plan(party) =>
        "the log has a different plan for {party} in that minute: correct whichever is wrong"
      :plan_after_dead_zone(party) =>
        "the plan for {party} has to come first, or it would drop the dead zone before it"
      :erases_plan(party) =>
        "the log has a plan or dead zone for {party} from that minute or later, "
          + "which this split would erase: correct whichever is wrong"
      :undoes_move(person, party) =>
        "the log moves {person} in that minute and leaves them in {party}: "
          + "correct whichever is wrong"
      :bad_dead_zone => "a dead zone has to end after it starts, and after it's declared"
      :newer_news(name) =>
        "the log has newer news of {name}: correct that, or enter this change by itself"
      :not_a_person(name) => "no person is named {name}"
      :no_note => "a report needs a note"
      :returned_since(name) => "{name} has returned to camp since that time"
      :heard_since(name) =>
        "the log has {name} heard since then: correct that, or enter this report by itself"
      :not_hurt(name) => "{name} has no hurt report standing"
    }
  }
}
