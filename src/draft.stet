// What an entry's earlier changes will have done, so that the next can be checked as if they had
// been made. None is really made until all have passed, since a refused entry changes nothing.
import ./entries { Change, Who, zones_declared }
import ./party { Party, terms_after_changes }
import ./person { Person, takes_in }
import ./plans { Plan }

pub type Draft {
  pub readonly time: Moment,  // when the entry happened
  pub readonly changes: List<Change> = [],
  moved: Map<Text, Text> = Map(),  // the party that each person was last moved to
  plans: Map<Text, Plan> = Map(),  // the plan that each party was last given
  formed: Set<Text> = Set(),
  with_dead_zones: Set<Text> = Set(),
}

pub fn Draft.new(time: Moment) -> Draft { Draft { time } }

pub spec fn Draft.has_no_moves(self) -> Bool { @moved.is_empty() }

// Returns whether it has everyone where its changes would put them.
pub spec fn Draft.has_moves(self, people: [Person]) -> Bool {
  every person in people {
    @moved.get(person.name) == person.moves(@changes, @time).last()
  }
}

// Returns whether it has the plans and dead zones that its changes would give each party.
pub spec fn Draft.has_plans(self, parties: Map<Text, Party>) -> Bool {
  every name: Text {
    @has_dead_zone(name) == (zones_declared(@changes, name).size > 0)
      and if terms_after_changes(parties, @changes, @time, name, @time) is some(terms)
          and terms.agreed == @time {
            @plan_of(name, parties) == terms.plan
          } else {
            @plan_of(name, parties) is none
          }
  }
}

pub spec fn have_own_names(people: [Person]) -> Bool {
  every i in 0..people.size {
    every j in 0..i { people[i].name != people[j].name }
  }
}

pub fn Draft.add(
  edit self,
  change: Change,
  people: [Person],
  parties: ProofOnly<Map<Text, Party>>,
) {
  proved require have_own_names(people) and @has_moves(people) and @has_plans(parties)
  proved require if change is :plan(name, _) {
    terms_after_changes(parties, @changes, @time, name, @time) is not none
  }

  claim @time == old @time and @changes == old @changes + [change]
  claim @has_moves(people)
  claim @has_plans(parties)

  match change {
    :plan(party, plan) => @plans[party] = plan
    :dead_zone(party, _) => @with_dead_zones.add(party)
    :split(party) => {
      @move(party.who, party.name, people)
      @plans[party.name] = party.plan
      @formed.add(party.name)
      _ = @with_dead_zones.swap_remove(party.name)  // Any was for an earlier party with this name.
    }
    :join(who, party) => @move(who, party, people)
    :report(_) => {}
  }

  @changes.push(change)
}

fn Draft.move(edit self, who: Who, party: Text, people: [Person]) {
  proved require have_own_names(people)
  claim identical(self, Draft { ..old self, moved: @moved })
  claim every person in people {
    @moved.get(person.name)
      == if (old self).is_among(person, who) { party } else { (old @moved).get(person.name) }
  }

  for index, person in people {
    invariant every i, each in people {
      @moved.get(each.name)
        == if i < index and (old self).is_among(each, who) {
          party
        } else {
          (old @moved).get(each.name)
        }
    }

    if @is_among(person, who) { @moved[person.name] = party }
  }
}

pub fn Draft.has_formed(self, party: Str) -> Bool { @formed.has(party) }
pub fn Draft.has_dead_zone(self, party: Str) -> Bool { @with_dead_zones.has(party) }

// Returns none if they weren't in the field.
pub fn Draft.party_of(self, person: Person) -> Str? {
  if @moved.get(person.name) is some(party) { party } else { person.party_at(@time) }
}

pub fn Draft.is_among(self, person: Person, who: Who) -> Bool {
  who.has(person.name) or (@party_of(person) is some(party) and who.any(name => name == party))
}

// Returns whether they're in the party, or have been at any point since. Nobody is moved who has
// moved since.
pub fn Draft.has_been_in(self, person: Person, party: Str) -> Bool {
  if @moved.get(person.name) is some(last) {
    last == party
  } else {
    person.has_been_in(party, @time)
  }
}

// Returns the plan that the party got at this very time.
pub fn Draft.plan_of(self, party: Str, parties: Map<Text, Party>) -> read Plan? {
  if @plans.get(party) is some(plan) { plan } else { (try parties.get(party)).plan_from(@time) }
}
