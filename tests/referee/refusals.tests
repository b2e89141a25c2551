// Which reports should be refused, and why.

import ../../lifeguard { Delay, Event, GuardAt, Refusal }
import ./books { Books }

pub fn refusal(books: Books, date: Moment, event: Event) -> Refusal? {
  if books.is_too_far_ahead(date) and event is not :entered_water(_) {
    return Refusal { reason: :bad_time, subject: "{date}" }
  }

  mistake(books, event, max(date, books.now)) else out_of_date(books, date, event)
}

fn mistake(books: Books, event: Event, time: Moment) -> Refusal? {
  match event {
    :tick => none
    :signed_in(entry) if entry.guard.is_blank() => Refusal {
      reason: :blank_name,
      subject: entry.guard,
    }
    :signed_in(entry)
      if books.people.any(p => p.name == entry.guard and p.task != :absent) => Refusal {
        reason: :already_on_duty,
        subject: entry.guard,
      }
    :signed_in(entry) => unknown_tower(books, try entry.tower)
    :arrived(at) =>
      unknown_guard(books, at.guard) else unknown_tower(books, at.tower) else not_sent(books, at)
    :entered_water(at) => unknown_guard(books, at.guard) else unknown_tower(books, at.tower)
    :rescue_over(tower) if not books.rescues.has(tower) => unknown_tower(books, tower)
      else Refusal { reason: :no_rescue_there, subject: tower }
    :absent(guard) => unknown_guard(books, guard)
    :rescue_over(tower) | :closed(tower) | :reopened(tower) => unknown_tower(books, tower)
    :held_up(delay) => unknown_guard(books, delay.guard)
      else unknown_tower(books, delay.tower)
      else bad_delay(books, delay, time)
  }
}

fn unknown_guard(books: Books, name: Str) -> Refusal? {
  if books.people.any(p => p.name == name) { return none }
  Refusal { reason: :unknown_guard, subject: name }
}

fn unknown_tower(books: Books, name: Str) -> Refusal? {
  if books.towers.any(tower => tower.name == name) { return none }
  Refusal { reason: :unknown_tower, subject: name }
}

fn not_sent(books: Books, at: GuardAt) -> Refusal? {
  if books.people.any(p => p.name == at.guard and p.tower == at.tower) { return none }
  Refusal { reason: :not_sent_there, subject: at.guard }
}

fn bad_delay(books: Books, delay: Delay, time: Moment) -> Refusal? {
  if not books.people.any(
    p => p.name == delay.guard and p.task == :walk and p.tower == delay.tower
  ) {
    return Refusal { reason: :not_sent_there, subject: delay.guard }
  }

  if delay.expected <= time + 30m { return none }
  Refusal { reason: :bad_time, subject: "{delay.expected}" }
}

fn out_of_date(books: Books, date: Moment, event: Event) -> Refusal? {
  :rescue_over(tower) | :closed(tower) = event else return none
  would_undo = books.log.any(
    ((heard_at, heard)) => heard_at > date and match heard {
      :entered_water(at) => event == :rescue_over(at.tower)
      :reopened(stretch) => event == :closed(stretch)
      else => false
    }
  )

  if would_undo { Refusal { reason: :out_of_date, subject: tower } } else { none }
}
