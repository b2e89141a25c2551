// Whole days on generated beaches, with the referee judging every report.

import random
import ../lifeguard { Beach, Delay, Event, GuardAt, SignIn, errands_of }
import ../src/board { Assignment, Board }
import ../src/state { Policy, Tower }
import ./radio { at, usual }
import ./referee { Referee }

type Day { rng: random.Rng, towers: List<Tower>, beach: Beach, referee: Referee, board: Board }

const skills: List<Text> = ["surf", "rocks", "boat"]

const wrong_times: List<Duration> = [24h, 24h + 1us, 24h * 365, -24h * 365]

fn some_skills(edit rng: random.Rng, percent: Int) -> List<Text> {
  var chosen = List<Text>()
  for skill in skills {
    if rng.below(100) < percent { chosen.push(skill) }
  }

  chosen
}

// A third of the beaches give none. The others have short ones, so that ties are common.
fn some_walking_times(edit rng: random.Rng, count: Int) -> List<Duration> {
  if rng.below(3) == 0 { return [] }

  var times = List<Duration>()
  for _ in 0..count { times.push(1m * rng.below(4)) }
  times
}

fn Day.new(seed: u32) -> Day {
  var rng = random.new(seed), towers = List<Tower>()
  for n in 0..=rng.below(7) {
    towers.push(Tower { name: "T{n}", needs: some_skills(edit rng, 25) })
  }

  Day.on(towers, rng)
}

fn Day.on(take towers: List<Tower>, take rng: random.Rng) -> Day {
  reach: Duration? = if rng.below(2) == 0 { none } else { 1m + 1m * rng.below(5) }
  policy = Policy { ..usual, backups: 1 + rng.below(2), max_bumps: rng.below(5), reach }
  times = some_walking_times(edit rng, towers.size - 1)
  var beach = Beach(towers, policy, at(0m), times)
  board = beach.report(at(0m), :tick)
  Day { rng, referee: Referee(towers, policy, at(0m), times), towers, beach, board }
}

fn Day.report(edit self, elapsed: Duration, event: Event) {
  time = @board.now + elapsed
  expected = @referee.refusal(time, event)
  @board = @beach.report(time, event) catch refusal {
    expect expected == refusal
    return
  }

  expect expected is none
  @referee.judge(time, event, @board, errands_of(@beach))
}

fn Day.sign_in(edit self, guard: Str, percent_skilled: Int) {
  qualifications = some_skills(edit @rng, percent_skilled)
  tower: Text? = @towers.get(@rng.below(@towers.size + 1))?.name
  @report(10s, :signed_in(SignIn { guard, qualifications, tower }))
}

fn Day.walkers(self) -> List<Assignment> {
  @board.guards.filter(entry => entry.task is :walk | :back_up)
}

// Any one walker arrives, or if there are none, time just passes.
fn Day.move_on(edit self, elapsed: Duration) {
  walkers = @walkers()
  if @rng.choice(walkers) is some(walker) and walker.tower is some(tower) {
    @report(elapsed, :arrived(GuardAt { guard: walker.guard, tower }))
  } else {
    @report(elapsed, :tick)
  }
}

// Any one walker or backup is held up. The time that they expect may be past, or too far ahead.
fn Day.hold_up(edit self, elapsed: Duration) {
  walkers = @walkers()
  walker = @rng.choice(walkers) else return
  tower = walker.tower else panic("a walk has a tower")
  minutes = if @rng.below(4) == 0 { @rng.below(40) } else { @rng.below(12) }
  expected = @board.now + 1m * (minutes - 3)
  @report(elapsed, :held_up(Delay { guard: walker.guard, tower, expected }))
}

// While no more breaks fall due, there's at most a chain for each guard and each empty tower.
fn Day.finish_walks(edit self, each_takes: Duration) {
  for _ in 0..(@board.guards.size + @towers.size) * @towers.size {
    if not @walkers().is_empty() { @move_on(each_takes) }
  }

  expect @walkers().is_empty()
}

fn Day.disturb(edit self) {
  entry = copy @board.guards[@rng.below(@board.guards.size)]
  tower = copy @towers[@rng.below(@towers.size)].name
  if entry.task == :absent { return @sign_in(entry.guard, 60) }

  event: Event = match @rng.below(12) {
    0 => :absent(entry.guard)
    1 => :entered_water(GuardAt { guard: entry.guard, tower })
    2 => :closed(tower)
    _ if entry.task == :rescue and entry.tower is some(scene) => :rescue_over(scene)
    3..=6 => :reopened(tower)
    else => :tick
  }

  elapsed = @some_time(8)
  @report(elapsed, event)
}

// A report that takes no account of who is where, and may have a name or a date that's wrong.
fn Day.garble(edit self) {
  guards = @board.guards.map(entry => entry.guard) + ["G0", " "]
  towers = @towers.map(tower => tower.name) + ["t0"]
  guard = guards[@rng.below(guards.size)]
  tower = towers[@rng.below(towers.size)]
  event: Event = match @rng.below(11) {
    0 => :signed_in(SignIn { guard, qualifications: skills, tower })
    1 => :absent(guard)
    2 => :entered_water(GuardAt { guard, tower })
    3 => :closed(tower)
    4 => :reopened(tower)
    5 | 6 => :rescue_over(tower)
    7 => :held_up(Delay { guard, tower, expected: @board.now + @some_time(60) })
    else => :arrived(GuardAt { guard, tower })
  }

  elapsed = if @rng.below(8) == 0 {
    wrong_times[@rng.below(wrong_times.size)]
  } else {
    @some_time(20)
  }

  @report(elapsed, event)
}

// Less than so many minutes. Now and then messages cross, and the time goes back.
fn Day.some_time(edit self, minutes: Int) -> Duration {
  if @rng.below(10) == 0 { -1m * @rng.below(60) } else { 1m * @rng.below(minutes) }
}

test "every rule holds all through a troubled day, and the walking comes to an end" (seed: u32) {
  var day = Day(seed)
  for n in 0..day.towers.size + day.rng.below(5) { day.sign_in("g{n}", 60) }
  for _ in 0..150 {
    elapsed = day.some_time(3)
    if day.rng.below(3) == 0 { day.disturb() } else { day.move_on(elapsed) }
    if day.rng.below(6) == 0 { day.garble() }
  }

  day.finish_walks(0s)
}

test "every rule holds on a day when walkers keep being held up" (seed: u32) {
  var day = Day(seed)
  for n in 0..day.towers.size + day.rng.below(5) { day.sign_in("g{n}", 60) }
  for _ in 0..100 {
    elapsed = day.some_time(4)
    match day.rng.below(5) {
      0 | 1 => day.hold_up(elapsed)
      2 => day.disturb()
      else => day.move_on(elapsed)
    }
  }

  day.finish_walks(0s)
}

test "a hold-up that's heard again later gives no time to a newer walk" (seed: u32) {
  var day = Day(seed), heard = List<(Moment, Event)>()
  for n in 0..day.towers.size + day.rng.below(3) { day.sign_in("g{n}", 60) }
  for _ in 0..60 {
    walkers = day.walkers()
    match day.rng.below(4) {
      0 if day.rng.choice(walkers) is some(walker) and walker.tower is some(tower) => {
        expected = day.board.now + 1m * day.rng.below(31)
        event: Event = :held_up(Delay { guard: walker.guard, tower, expected })
        heard.push((day.board.now, event))
        day.report(0s, event)
      }
      1 if day.rng.choice(walkers) is some(walker) => {
        day.report(0s, :absent(walker.guard))
        day.sign_in(walker.guard, 60)
      }
      2 if day.rng.choice(heard) is some((date, event)) => day.report(date - day.board.now, event)
      else => day.move_on(1m)
    }
  }
}

// Every tower needs one skill, so a guard who suits one may or may not suit the next.
fn patchwork_day(seed: u32) -> Day {
  var rng = random.new(seed), towers = List<Tower>()
  for n in 0..5 {
    towers.push(Tower { name: "T{n}", needs: [skills[rng.below(skills.size)]] })
  }

  Day.on(towers, rng)
}

// Some guards start rescues of their own. The rest all join one at T0, which then ends.
fn Day.free_together(edit self, count: Int, other_rescues: Int) {
  for n in 0..other_rescues + count {
    @sign_in("g{n}", 60)
    tower = if n < other_rescues { "T{n + 1}" } else { "T0" }
    @report(10s, :entered_water(GuardAt { guard: "g{n}", tower }))
  }

  @report(1m, :rescue_over("T0"))
  @finish_walks(0s)
}

test "guards who come free together fill as many towers as they can" (seed: u32) {
  var day = patchwork_day(seed)
  day.free_together(each(3..=6), other_rescues: 0)
}

test "guards who come free together give as much backup as they can" (seed: u32) {
  var day = patchwork_day(seed)
  day.free_together(each(3..=6), other_rescues: each(2..=4))
}

test "rescues are shared fairly when many walks run late" (seed: u32) {
  var day = patchwork_day(seed)
  for n in 0..10 { day.sign_in("g{n}", 60) }
  for _ in 0..40 {
    elapsed = day.some_time(7)
    guard = "g{day.rng.below(10)}"
    tower = "T{day.rng.below(3)}"
    match day.rng.below(6) {
      0 => day.report(elapsed, :entered_water(GuardAt { guard, tower }))
      1 => day.report(elapsed, :rescue_over(tower))
      2 => day.report(elapsed, :tick)
      else => day.move_on(elapsed / 3)
    }
  }
}

test "crossed messages never undo newer ones" (seed: u32) {
  var day = patchwork_day(seed)
  for n in 0..4 { day.sign_in("g{n}", 60) }
  for _ in 0..60 {
    elapsed = 1m * (day.rng.below(7) - 4)
    guard = "g{day.rng.below(4)}"
    tower = "T{day.rng.below(2)}"
    match day.rng.below(5) {
      0 => day.report(elapsed, :entered_water(GuardAt { guard, tower }))
      1 => day.report(elapsed, :rescue_over(tower))
      2 => day.report(elapsed, :closed(tower))
      3 => day.report(elapsed, :reopened(tower))
      else => day.move_on(elapsed)
    }
  }
}

test "on a quiet day with one spare, each break goes to whoever has watched longest" (seed: u32) {
  var day = Day(seed), rested = Set<Text>()
  for n in 0..=day.towers.size { day.sign_in("g{n}", 100) }
  for _ in 0..120 {
    day.move_on(2m)
    for order in day.board.orders.filter(entry => entry.task == :take_break) {
      expect day.board.guards.all(other => other.watched <= order.watched)
      _ = rested.add(order.guard)
    }
  }

  expect rested.size == day.board.guards.size
}

// Every tower has a guard who is due a break, and there are no spares.
fn overdue_day(seed: u32, percent_skilled: Int) -> Day {
  var day = Day(seed)
  while day.board.stretches.any(stretch => stretch.cover != :staffed) {
    day.sign_in("g{day.board.guards.size}", percent_skilled)
    day.finish_walks(1s)
    for entry in copy day.board.guards {
      if entry.task == :stand_by { day.report(0s, :absent(entry.guard)) }
    }
  }

  day.report(usual.watch_before_break, :tick)
  day
}

fn Day.on_break(self) -> List<Text> {
  @board.guards.filter(entry => entry.task == :take_break).map(entry => entry.guard).sorted()
}

test "however their walks cross, several spares free those who have watched longest" (seed: u32) {
  var day = overdue_day(seed, 100)
  spares = 1 + day.rng.below(day.towers.size)
  longest = day.board.guards.sorted_by(entry => -entry.watched)[..spares].map(entry => entry.guard)
  for n in 0..spares {
    day.report(0s, :signed_in(SignIn { guard: "spare{n}", qualifications: skills }))
    if day.rng.below(2) == 0 { day.move_on(0s) }
  }

  day.finish_walks(0s)
  expect day.on_break() == longest.sorted()
}

test "a chain that nothing disturbs ends with the break that it set out to give" (seed: u32) {
  var day = overdue_day(seed, 60)
  day.sign_in("spare", 30)
  promised: List<Text> = errands_of(day.beach)
    .filter_map(errand => if errand is some(:relieve(id)) {
      day.board.guards[id].guard
    } else {
      none
    })

  day.finish_walks(0s)
  expect day.on_break() == promised
}

test "a tower that empties while reliefs are walking gets the chain that it should" (seed: u32) {
  var day = overdue_day(seed, 60)
  watchers = day.board.guards.filter(entry => entry.task == :watch).map(entry => entry.guard)
  for n in 0..=day.rng.below(3) { day.sign_in("spare{n}", 20) }
  for _ in 0..2 {
    if day.rng.below(2) == 0 { day.hold_up(0s) }
    day.report(0s, :absent(watchers[day.rng.below(watchers.size)]))
  }

  day.finish_walks(0s)
}

test "spares give the breaks that they can while reliefs are held up" (seed: u32) {
  var day = overdue_day(seed, each(60, 100))
  for n in 0..12 {
    match day.rng.below(6) {
      0 | 1 => day.sign_in("spare{n}", 60)
      2 | 3 => day.hold_up(1m)
      4 => day.disturb()
      else => day.move_on(1m)
    }
  }

  day.finish_walks(0s)
}

test "guards who are absent stay off duty, whatever rescues they join" (seed: u32) {
  var day = patchwork_day(seed)
  for n in 0..4 { day.sign_in("g{n}", 60) }
  for _ in 0..40 {
    guard = "g{day.rng.below(4)}"
    tower = "T{day.rng.below(2)}"
    match day.rng.below(6) {
      0 => day.report(1m, :absent(guard))
      1 => day.sign_in(guard, 60)
      2 | 3 => day.report(1m, :entered_water(GuardAt { guard, tower }))
      4 => day.report(1m, :rescue_over(tower))
      else => day.move_on(5m)
    }
  }
}
