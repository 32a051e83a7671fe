// Reads the log as the keeper writes it. README.md describes the format.
import time
import ./entries { Change, Entry, Event, Message, NewParty, Report, ReportKind, Who }
import ./escalation { Stage, Wait, Weather }
import ./plans { DeadZone, Interval, Plan }

pub type Line = blank | stage(Stage) | early(Wait) | day(time.Date) | entry(Entry)

pub data BadSyntax { message: Text }

BadSyntax is Shown {
  fn text(self) -> Text { @message }
}

// These end a list of names, so they can't be names themselves.
const keywords: [Str; 8] = ["as", "to", "heard", "via", "calls", "every", "back", ";"]

// `day` is the date on the last date line, if there has been one.
pub fn parse_line(text: Str, day: time.Date?) -> Line {
  var words = Words { left: split_words(text), day }
  if words.left.is_empty() { return :blank }
  line = words.line()
  if not words.left.is_empty() { fail words.expected("the end of the line") }
  line
}

// Parses a time such as 2027-01-08T18:00.
pub fn parse_date_and_time(text: Str) -> Moment? {
  (date, clock) = text.cut('T')
  (try time.Date.parse(date)).at(try parse_clock(try clock))
}

fn parse_clock(text: Str) -> time.TimeOfDay? {
  if text.size == "HH:MM".size { time.TimeOfDay.parse(text) } else { none }
}

type Word = plain(Text) | quoted(Text)

const blanks = ascii_set(" \t")

// A semicolon is a word by itself, and # begins a comment, unless they're in quotes.
fn split_words(text: Str) -> Deque<Word> {
  var words = Deque<Word>(), is_quoted = false
  if text.trim_start_chars(blanks).starts_with("#") { return words }
  for piece in text.split('"') {
    if is_quoted {
      words.push_back(:quoted(piece))
    } else {
      (before, comment) = piece.cut('#')
      spaced = before.replace(";", " ; ")
      for word in spaced.words() { words.push_back(:plain(word)) }
      if comment is some(after) {
        check_comment(before, after)
        return words
      }
    }

    is_quoted = not is_quoted
  }

  if not is_quoted { fail BadSyntax { message: "a quote isn't closed" } }
  words
}

// The # in Hut#2 or Hut #2 is meant as part of a name, and a comment would hide what follows it.
fn check_comment(before: Str, after: Str) {
  is_set_apart = before.bytes.last() is some(last) and blanks.has(last)
  is_number = after.get(0) is some(first) and first.is_digit()
  if not is_set_apart or is_number {
    fail BadSyntax {
      message: "a name can't have a #, and a comment's needs a space before it and no digit after",
    }
  }
}

// The part of a line that hasn't been read yet.
type Words { left: Deque<Word>, day: time.Date? }

fn Words.expected(self, what: Str) -> BadSyntax {
  found = match @left.first() {
    some(:plain(word)) | some(:quoted(word)) => "\"{word}\""
    none => "the end of the line"
  }

  BadSyntax { message: "expected {what}, but found {found}" }
}

// Reads the next word if `parse` accepts it.
fn Words.accept<T: Owned>(edit self, parse: fn(Str) -> T?) -> T? {
  some(:plain(word)) = @left.first() else return none
  value = try parse(word)
  _ = @left.pop_front()
  value
}

fn Words.skip(edit self, keyword: Str) -> Bool {
  @accept(word => if word == keyword { true } else { none }) is not none
}

fn Words.keyword(edit self, keyword: Str) {
  if not @skip(keyword) { fail @expected("\"{keyword}\"") }
}

fn Words.quoted(edit self) -> Text? {
  some(:quoted(_)) = @left.first() else return none
  some(:quoted(text)) = @left.pop_front() else return none
  text
}

fn parse_name(word: Str) -> Text? {
  if keywords.has(word) { none } else { word }
}

fn Words.name(edit self) -> Text { @accept(parse_name) else fail @expected("a name") }

fn Words.names(edit self) -> Who {
  var names: Who = [@name()]
  while @accept(parse_name) is some(name) { names.push(name) }
  names
}

fn parse_wait(word: Str) -> Wait? {
  duration = try time.parse_duration(word)
  if duration.round_down(1m) == duration { Wait.of(duration) } else { none }
}

fn Words.wait(edit self) -> Wait {
  @accept(parse_wait) else fail @expected("a length of time in whole minutes, such as 1h30m")
}

// A time without a date is on the current day. It's never guessed to be on the one before or after.
fn Words.accept_time(edit self) -> Moment? {
  day = try @day
  @accept(word => if parse_clock(word) is some(clock) {
    day.at(clock)
  } else {
    parse_date_and_time(word)
  })
}

fn Words.time(edit self) -> Moment {
  @accept_time() else fail @expected("a time, such as 18:00 or 2027-01-08T18:00")
}

fn Words.line(edit self) -> Line {
  if @skip("stage") { return :stage(@stage()) }
  if @skip("early") { return :early(@wait()) }
  if @accept(word => time.Date.parse(word)) is some(day) { return :day(day) }
  if @day is none { fail @expected("stage, early or a date such as 2027-01-08") }

  at = @time()
  :entry(Entry { at, event: @event(at) })
}

fn Words.stage(edit self) -> Stage {
  name = @name()
  @keyword("after")
  fair = @wait()
  poor = if @skip("poor") { @wait() } else { fair }
  storm = if @skip("storm") { @wait() } else { poor }
  action = @quoted() else fail @expected("the action, in quotes")
  Stage { name, action, fair, poor, storm }
}

fn Words.event(edit self, at: Moment) -> Event {
  if @skip("arrive") { return :arrive(@names()) }
  if @skip("depart") { return :depart(@new_party()) }
  if @skip("return") { return :come_back(@names()) }
  if @skip("done") { return :done(@name(), @names()) }
  if @skip("standdown") { return :stand_down(@names()) }
  if @skip("weather") {
    return :weather(@accept(Weather.from_name) else fail @expected("fair, poor or storm"))
  }

  if @skip("checkin") {
    return :message(Message { who: @names(), heard: at, changes: @reported_changes() })
  }

  if @skip("relay") {
    who = @names()
    @keyword("heard")
    heard = @time()
    @keyword("via")
    return :message(Message { who, heard, via: @name(), changes: @reported_changes() })
  }

  :change(@change() else fail @expected("an entry, such as checkin, relay, depart or return"))
}

fn Words.reported_changes(edit self) -> List<Change> {
  var changes = List<Change>()
  while @skip(";") {
    changes.push(@change() else fail @expected("plan, deadzone, split, join, missing or hurt"))
  }

  changes
}

fn Words.change(edit self) -> Change? {
  if @skip("plan") { return :plan(@name(), @plan()) }
  if @skip("split") { return :split(@new_party()) }
  if @accept(ReportKind.from_name) is some(kind) { return :report(@report(kind)) }
  if @skip("join") {
    who = @names()
    @keyword("to")
    return :join(who, @name())
  }

  if not @skip("deadzone") { return none }
  party = @name()
  from = @time()
  @keyword("to")
  :dead_zone(party, DeadZone { from, until: @time() })
}

fn Words.report(edit self, kind: ReportKind) -> Report {
  stage = @name()
  who = @names()
  Report { kind, stage, who, note: @quoted() else fail @expected("a note, in quotes") }
}

fn Words.new_party(edit self) -> NewParty {
  who = @names()
  @keyword("as")
  NewParty { who, name: @name(), plan: @plan() }
}

fn Words.plan(edit self) -> Plan {
  @keyword("every")
  longest_silence = Interval.of(@wait())
    else fail BadSyntax { message: "the time between contacts can't be zero" }

  var calls = List<Moment>()
  if @skip("calls") {
    calls.push(@time())
    while @accept_time() is some(call) { calls.push(call) }
  }

  back: Moment? = if @skip("back") { @time() } else { none }
  Plan { longest_silence, calls, back, route: @quoted() else "" }
}
