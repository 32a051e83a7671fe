// What an entry's earlier changes will have done, so that the next can be checked as if they had
// been made. None is really made until all have passed, since a refused entry changes nothing.
import ./entries { Change, Who }
import ./party { Party }
import ./person { Person }
import ./plans { Plan }

pub type Draft {
  pub readonly time: Moment,       // when the entry happened
  moved: Map<Text, Text> = Map(),  // the party that each person was last moved to
  plans: Map<Text, Plan> = Map(),  // the plan that each party was last given
  formed: Set<Text> = Set(),
  with_dead_zones: Set<Text> = Set(),
}

pub fn Draft.new(time: Moment) -> Draft { Draft { time } }

pub fn Draft.add(edit self, change: Change, people: [Person]) {
  match change {
    :plan(party, plan) => @plans[party] = plan
    :dead_zone(party, _) => @with_dead_zones.add(party)
    :split(party) => {
      @move(party.who, party.name, people)
      @plans[party.name] = party.plan
      @formed.add(party.name)
      _ = @with_dead_zones.swap_remove(party.name)  // Any was for an earlier party with this name.
    }
    :join(who, party) => @move(who, party, people)
    :report(_) => {}
  }
}

fn Draft.move(edit self, who: Who, party: Text, people: [Person]) {
  for person in people {
    if @is_among(person, who) { @moved[person.name] = party }
  }
}

pub fn Draft.has_formed(self, party: Str) -> Bool { @formed.has(party) }
pub fn Draft.has_dead_zone(self, party: Str) -> Bool { @with_dead_zones.has(party) }

// Returns none if they weren't in the field.
pub fn Draft.party_of(self, person: Person) -> Str? {
  if @moved.get(person.name) is some(party) { party } else { person.party_at(@time) }
}

pub fn Draft.is_among(self, person: Person, who: Who) -> Bool {
  who.has(person.name) or (@party_of(person) is some(party) and who.any(name => name == party))
}

// Returns whether they're in the party, or have been at any point since. Nobody is moved who has
// moved since.
pub fn Draft.has_been_in(self, person: Person, party: Str) -> Bool {
  if @moved.get(person.name) is some(last) {
    last == party
  } else {
    person.has_been_in(party, @time)
  }
}

// Returns the plan that the party got at this very time.
pub fn Draft.plan_of(self, party: Str, parties: Map<Text, Party>) -> read Plan? {
  if @plans.get(party) is some(plan) { plan } else { (try parties.get(party)).plan_from(@time) }
}
