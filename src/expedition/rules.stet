// What the claims on `record` say, in the same order. Each compares the expedition with how it was
// `earlier`, before the entry. The numbers are those of the rules in NOTES.md.
part of expedition

// Rule 1: everyone is in exactly one party or at camp.

// Nobody drops off the list.
spec fn Expedition.keeps_everyone(self, earlier: Expedition) -> Bool {
  @people.size >= earlier.people.size
    and every i, before in earlier.people { @people[i].name == before.name }
}

spec fn Expedition.adds_just_arrivals(self, earlier: Expedition, entry: Entry) -> Bool {
  if entry.event is :arrive(names) {
    @people.size == earlier.people.size + names.size
      and every i, name in names { @people[earlier.people.size + i].name == name }
  } else {
    @people.size == earlier.people.size
  }
}

// Someone who arrives has only been at camp, was last seen on arriving, and has no report or
// action.
spec fn Expedition.starts_arrivals_at_camp(self, earlier: Expedition, entry: Entry) -> Bool {
  every person in @people[earlier.people.size..] {
    person.last_contact == Contact { heard: entry.at }
      and person.reports.standing.is_empty()
      and every time: Moment {
        person.place_at(time) is :camp and every stage: Text { not person.is_done(stage, time) }
      }
  }
}

// Everyone is where the entries put them, now and at every time in the past.
spec fn Expedition.follows_place_rules(self, earlier: Expedition, entry: Entry) -> Bool {
  every i, before in earlier.people { @people[i].follows_place_rules(before, entry) }
}

// Rules 2 and 3: deadlines are what the plans and dead zones make them.

// No dead zone is lost to a later change in its message, while its party lasts.
spec fn Expedition.has_zones_declared(self, entry: Entry) -> Bool {
  every name: Text {
    every zone in zones_declared(entry.changes(), name) {
      terms_of(@parties, name, entry.happened()) is some(terms)
        and terms.zones.has(DeclaredZone { declared: entry.happened(), zone })
    }
  }
}

spec fn has_plan_after_dead_zone(entry: Entry) -> Bool {
  any i, change in entry.changes() {
    change is :plan(name, _) and zones_declared(entry.changes()[..i], name).size > 0
  }
}

// Word of someone releases them from every earlier deadline, and no entry makes up a missed one.
spec fn Expedition.makes_up_no_deadline(self, earlier: Expedition, news: News) -> Bool {
  every i, before in earlier.people {
    is_never_early(@people[i], @parties, @early, news.entry.at)
      or (not before.has_word_in(news) and @people[i].promise == before.promise)
  }
}

// A plan, split or join doesn't put off what someone owes under an earlier plan, if they weren't
// heard.
spec fn Expedition.keeps_what_is_owed(self, earlier: Expedition, news: News) -> Bool {
  every i, before in earlier.people {
    if has_no_excuse(before, news) {
      still_owes(@people[i], before, earlier.parties, @early, news.entry)
    }
  }
}

// Nobody's deadline is later than it was, unless there's word of them.
spec fn Expedition.puts_off_no_deadline(self, earlier: Expedition, news: News) -> Bool {
  every i, before in earlier.people {
    if not before.has_word_in(news) and before.promise is some(owed) {
      @people[i].promise is some(promise) and promise.due <= owed.due
    }
  }
}

// Rules 4 and 5: a message counts from when it was heard, and only for those it accounts for.

spec fn Expedition.follows_contact_rules(self, earlier: Expedition, news: News) -> Bool {
  every i, before in earlier.people { @people[i].follows_contact_rules(before, news) }
}

// A name is a repeat just if an earlier message gave it for the same time.
spec fn follows_mention_rules(mentions: Mentions, before: Mentions, entry: Entry) -> Bool {
  every name: Text {
    every time: Moment {
      mentions.has((name, time))
        == (before.has((name, time))
          or (entry.event is :message(message) and message.heard == time and message.who.has(name)))
    }
  }
}

// So a message that gives only repeats changes nobody's last contact.
spec fn Expedition.clears_nobody_by_repeats(self, earlier: Expedition, entry: Entry) -> Bool {
  if entry.event is :message(message)
      and every name in message.who { earlier.mentions.has((name, message.heard)) } {
    every i, before in earlier.people { @people[i].last_contact == before.last_contact }
  }
}

// Rules 5 to 7: a relay clears no newcomer, and overrules no earlier line.

// It clears nobody who only came into their party when it was heard, unless it names them.
spec fn Expedition.clears_no_newcomer(self, earlier: Expedition, relay: Entry) -> Bool {
  every i, before in earlier.people {
    if before.place_at(relay.happened()) != before.place_at(just_before(relay.happened())) {
      gives_name(relay, before.name) or @people[i].last_contact == before.last_contact
    }
  }
}

// It never erases or replaces a plan that the log has, for any party and from any time.
spec fn Expedition.keeps_every_plan(self, earlier: Expedition, relay: Entry) -> Bool {
  every name: Text {
    every time: Moment {
      keeps_plan_from(@parties, earlier.parties, name, time, relay.happened())
    }
  }
}

// Returns whether a relay gives another plan for the time that it was heard.
spec fn Expedition.has_different_plan(self, entry: Entry) -> Bool {
  any i, change in entry.changes() {
    @compare_relayed_plan(entry, @new_changes(entry, entry.changes()[..i]), change) is :different
  }
}

// Returns whether a relay splits off a party whose name has a plan or dead zone from when it was
// heard, or later.
spec fn Expedition.has_erasing_split(self, entry: Entry) -> Bool {
  entry.is_relay() and any change in entry.changes() {
    change is :split(party) and has_terms_since(@parties, party.name, entry.happened())
  }
}

// Everyone's latest split or join is remembered, even if it was undone.
spec fn Expedition.follows_move_rules(self, earlier: Expedition, entry: Entry) -> Bool {
  every i, before in earlier.people { @people[i].follows_move_rules(before, entry) }
}

// If that's from when a relay was heard, or later, the relay leaves them where they were.
spec fn Expedition.undoes_no_move(self, earlier: Expedition, relay: Entry) -> Bool {
  every i, before in earlier.people {
    every time: Moment {
      if before.has_move_since(relay.happened()) {
        @people[i].place_at(time) == before.place_at(time)
      }
    }
  }
}

// Returns whether none of these changes would put such a person elsewhere, even for the next to put
// them back.
spec fn Expedition.keeps_moves(self, changes: [Change], time: Moment) -> Bool {
  every person in @people {
    if person.has_move_since(time) {
      every party in person.moves(changes, time) { person.place_at(time) == :party(party) }
    }
  }
}

// Rule 8: silence never lowers an alert.

// Without word of someone, their alert for being overdue or missing isn't lowered.
spec fn Expedition.keeps_overdue_alerts(self, earlier: Expedition, news: News) -> Bool {
  every i, before in earlier.people {
    before.has_word_in(news)
      or @gravity(@people[i], news.entry.at) >= earlier.gravity(before, news.entry.at)
  }
}

// Nor is the one for being hurt, except by their own return or a standdown.
spec fn Expedition.keeps_injury_alerts(self, earlier: Expedition, entry: Entry) -> Bool {
  every i, before in earlier.people {
    (entry.event is :come_back(_) | :stand_down(_) and gives_name(entry, before.name))
      or @injury_gravity(@people[i]) >= earlier.injury_gravity(before)
  }
}

// Rule 9: only a person's own name ends a report of them.

// Everyone has just the reports that the entries have made of them and haven't ended.
spec fn Expedition.follows_report_rules(self, earlier: Expedition, news: News) -> Bool {
  every i, before in earlier.people {
    @people[i].reports.follows_rules(before.reports, before.name, news.entry)
  }
}

// Only an entry that gives someone's own name ends a report of them, or brings them back to camp
// while one stands.
spec fn Expedition.ends_reports_only_by_name(self, earlier: Expedition, entry: Entry) -> Bool {
  every i, before in earlier.people {
    gives_name(entry, before.name) or every report in before.reports.standing {
      @people[i].reports.standing.has(report) and @people[i].place_at(@latest) is :party(_)
    }
  }
}

// Rule 10: an action counts only for those that it named.

// Only a `done` that names someone, or the party they were in, marks an action as taken for them.
spec fn Expedition.follows_action_rules(self, earlier: Expedition, news: News) -> Bool {
  every i, before in earlier.people { @people[i].follows_action_rules(before, news.entry) }
}
