// How long it takes to walk along the shore.

import ./state { TowerId }

// The towers from `first` to `last`, at any of which a guard may be.
pub data Span { first: TowerId, last: TowerId }

pub fn Span.of(tower: TowerId) -> Span { Span { first: tower, last: tower } }

pub fn Span.including(self, tower: TowerId) -> Span {
  Span { first: min(@first, tower), last: max(@last, tower) }
}

// `offsets` has the walking time from the first tower to each.
pub type Shore { pub readonly offsets: List<Duration> }
  claim every b, offset in @offsets {
    offset >= 0s and every a in 0..b { @offsets[a] <= offset }
  }

// `times` has the walking time between each tower and the next.
pub fn Shore.new(times: [Duration]) -> Shore {
  proved require every time in times { time >= 0s }
  claim result.offsets.size == times.size + 1
  claim every at, time in times { result.offsets[at + 1] == result.offsets[at] + time }

  var offsets: List<Duration> = [0s]
  for at, time in times { offsets.push(offsets[at] + time) }
  Shore { offsets }
}

// The longest that it can take to get to a tower, from anywhere in the span.
pub fn Shore.walk(self, from: Span, to: TowerId) -> Duration {
  require from.first < @offsets.size, from.last < @offsets.size, to < @offsets.size

  max(@offsets[to] - @offsets[from.first], @offsets[from.last] - @offsets[to])
}
