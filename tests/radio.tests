// Drives a Beach as a supervisor would, and gives back each report's orders as one line.

import ../lifeguard { Beach, Delay, Event, GuardAt, SignIn, errands_of }
import ../src/board { Assignment, Board }
import ../src/state { Policy, Tower }

pub const usual = Policy {
  watch_before_break: 30m,
  break_length: 15m,
  late_after: 5m,
  backups: 1,
  max_bumps: 0,
}

pub const hourly = Policy { ..usual, watch_before_break: 60m }
pub const hourly_with_bumps = Policy { ..hourly, max_bumps: 2 }

pub fn at(time: Duration) -> Moment { Moment.epoch() + time }

// Reads "A surf" as a name and its qualifications.
fn parse(entry: Str) -> (Text, List<Text>) {
  words: List<Text> = entry.words().map(word => "{word}")
  (words[0], words[1..])
}

pub data Radio { beach: Beach, board: Board }

pub fn Radio.new(towers: [Str], policy: Policy = usual, walking_times: [Duration] = []) -> Radio {
  layout = towers.map(parse).map(((name, needs)) => Tower { name, needs })
  var beach = Beach(layout, policy, at(0m), walking_times)
  board = beach.report(at(0m), :tick)
  Radio { beach, board }
}

pub fn arrival(guard: Str, tower: Str) -> Event { :arrived(GuardAt { guard, tower }) }

pub fn going_in(guard: Str, tower: Str) -> Event { :entered_water(GuardAt { guard, tower }) }

pub fn held_up(guard: Str, tower: Str, expected: Duration) -> Event {
  :held_up(Delay { guard, tower, expected: at(expected) })
}

pub fn Radio.send_at(edit self, time: Duration, event: Event) -> Text {
  @board = @beach.report(at(time), event)
  spoken(@board.orders)
}

pub fn Radio.send(edit self, event: Event) -> Text { @send_at(@board.now - at(0m), event) }

pub fn Radio.tick(edit self, time: Duration) -> Text { @send_at(time, :tick) }

pub fn Radio.sign_in(edit self, entry: Str) -> Text {
  (guard, qualifications) = parse(entry)
  @send(:signed_in(SignIn { guard, qualifications }))
}

pub fn Radio.sign_in_at(edit self, entry: Str, tower: Str) -> Text {
  (guard, qualifications) = parse(entry)
  @send(:signed_in(SignIn { guard, qualifications, tower }))
}

// Each guard in turn signs in at their tower, and takes it over.
pub fn Radio.staff(edit self, guards: [(Str, Str)], since: Duration = 0m) {
  _ = @tick(since)
  for (entry, tower) in guards {
    _ = @sign_in_at(entry, tower)
    _ = @arrive(parse(entry).0, tower)
  }
}

pub fn Radio.arrive(edit self, guard: Str, tower: Str) -> Text { @send(arrival(guard, tower)) }

pub fn Radio.enter(edit self, guard: Str, tower: Str) -> Text { @send(going_in(guard, tower)) }

// Each of the last report's orders that has a due time, with that time.
pub fn Radio.due_times(self) -> List<(Text, Duration)> {
  @board.orders.filter_map(order => order.until.map(until => (order.guard, until - at(0m))))
}

pub fn Radio.guard(self, name: Str) -> Assignment { @board.guards[@position_of(name)] }

fn Radio.position_of(self, name: Str) -> Int {
  @board.guards.find_where(entry => entry.guard == name) else panic("{name} hasn't signed in")
}

pub fn Radio.due_time_of(self, guard: Str) -> Duration? { (try @guard(guard).until) - at(0m) }

pub fn Radio.place_of(self, guard: Str) -> Text? { @guard(guard).place }

// What a guard's walk is for, such as "fill B" or "relieve ann".
pub fn Radio.errand_of(self, guard: Str) -> Text? {
  match try errands_of(@beach)[@position_of(guard)] {
    :fill(tower) => "fill {@board.stretches[tower].tower}"
    :relieve(id) => "relieve {@board.guards[id].guard}"
    :lapsed => "lapsed"
  }
}

pub fn Radio.watchers_of(self, tower: Str) -> List<Text> {
  @board.stretches.filter(stretch => stretch.tower == tower).flat_map(stretch => stretch.watchers)
}

pub fn Radio.roll_call(self) -> Text { spoken(@board.guards) }

pub fn Radio.water(self) -> Text {
  @board.stretches
    .map(stretch => ([stretch.tower, stretch.cover.name] + stretch.watchers).join(" "))
    .join(", ")
}

fn spoken(assignments: [Assignment]) -> Text { assignments.map(phrase).join(", ") }

fn phrase(entry: Assignment) -> Text {
  var words = "{entry.guard} {entry.task.name}"
  if entry.tower is some(tower) { words += " {tower}" }
  if entry.also_watches is some(stretch) { words += "+{stretch}" }
  words
}
