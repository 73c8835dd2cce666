// Works out which dates a set of requirements allows. Events are known here by their positions.
part proofs/schedule

import time

pub type Day = time.DayNumber

const first_day: Day = -719_528  // 0000-01-01
const last_day: Day = 2_932_896  // 9999-12-31

// No two dates in the calendar are further apart than this.
pub type Days = Int where -3_652_424 <= it <= 3_652_424

// A run of days, which includes both ends.
pub data Span { first: Day, last: Day }

pub fn Span.has(self, day: Int) -> Bool { @first <= day <= @last }

pub spec fn covers(spans: [Span], day: Int) -> Bool {
  any span in spans { span.first <= day <= span.last }
}

// Returns the runs of days that are left when these days are taken out.
pub fn Span.without(self, days: [Day]) -> List<Span> {
  claim every span in result {
    @first <= span.first
      and span.last <= @last
      and every day in days { day < span.first or day > span.last }
  }

  claim every day in @first..=@last { days.has(day) or covers(result, day) }

  var spans = List<Span>(), first = Int(@first)
  for day in days.filter(day => @has(day)).sorted() {
    if first < day { spans.push(Span { first, last: day - 1 }) }
    first = day + 1
  }

  if first <= @last { spans.push(Span { first, last: @last }) }
  spans
}

// Returns the same days in order, with any spans that touch or overlap made one.
pub fn merged(spans: [Span]) -> List<Span> {
  claim every day: Day { covers(result, day) == covers(spans, day) }

  var joined = List<Span>()
  sorted = spans.sorted_by(span => span.first)
  for at, span in sorted {
    invariant every day: Day { covers(joined, day) == covers(sorted[..at], day) }
    invariant if joined.last() is some(previous) {
      every later in sorted[at..] { previous.first <= later.first }
    }

    if joined.last() is some(previous) and span.first <= previous.last + 1 {
      joined[joined.size - 1].last = max(previous.last, span.last)
    } else {
      joined.push(span)
    }
  }

  joined
}

pub type Requirement =
  | not_before(event: Size, day: Day)
  | not_after(event: Size, day: Day)
  | booked_on(event: Size, day: Day)
  | min_gap(from: Size, to: Size, days: Days)
  | max_gap(from: Size, to: Size, days: Days)
  | unavailable(event: Size, spans: List<Span>)

// What each requirement means. Only claims use this, so it can't share a slip with `demand`.
pub spec fn is_met(requirement: Requirement, dates: [Day]) -> Bool {
  match requirement {
    :not_before(event, day) => event < dates.size and dates[event] >= day
    :not_after(event, day) => event < dates.size and dates[event] <= day
    :booked_on(event, day) => event < dates.size and dates[event] == day
    :min_gap(from, to, days) => max(from, to) < dates.size and dates[to] - dates[from] >= days
    :max_gap(from, to, days) => max(from, to) < dates.size and dates[to] - dates[from] <= days
    :unavailable(event, spans) => event < dates.size
      and every span in spans { dates[event] < span.first or dates[event] > span.last }
  }
}

pub spec fn are_met(requirements: [Requirement], dates: [Day]) -> Bool {
  every requirement in requirements { is_met(requirement, dates) }
}

pub spec fn is_no_later(dates: [Day], others: [Day]) -> Bool {
  dates.size == others.size and every event in 0..dates.size { dates[event] <= others[event] }
}

// Whether no dates at all, for this many events, meet the requirements.
pub spec fn are_impossible(requirements: [Requirement], event_count: Size) -> Bool {
  every dates: List<Day> {
    dates.size != event_count or not are_met(requirements, dates)
  }
}

// What a requirement asks of dates that can only be moved later.
type Demand = nothing | postpone(event: Size, day: Int) | impossible

fn postpone_to(event: Size, day: Int, dates: [Day]) -> Demand {
  if dates[event] < day { :postpone(event, day) } else { :nothing }
}

fn demand(requirement: Requirement, dates: [Day]) -> Demand {
  claim (result is :nothing) == is_met(requirement, dates)
  claim if result is :postpone(event, day) { event < dates.size and dates[event] < day }

  match requirement {
    :not_before(event, day) => postpone_to(event, day, dates)
    :not_after(event, day) => if dates[event] > day { :impossible } else { :nothing }
    :booked_on(event, day) => if dates[event] > day {
      :impossible
    } else {
      postpone_to(event, day, dates)
    }
    :min_gap(from, to, days) => postpone_to(to, dates[from] + days, dates)
    :max_gap(from, to, days) => postpone_to(from, dates[to] - days, dates)
    :unavailable(event, spans) => {
      date = dates[event]
      span = spans.first_where(span => span.has(date)) else return :nothing
      :postpone(event, span.last + 1)
    }
  }
}

// Where a search begins when nothing is known.
pub fn start_of_calendar(event_count: Size) -> List<Day> { List.filled(event_count, first_day) }

// Returns the earliest dates, from `start` on, that meet every requirement, or none if none do.
//
// An event is only postponed when a requirement forces it to be, so no choice is ever undone.
pub fn earliest_dates(requirements: [Requirement], start: [Day]) -> List<Day>? {
  claim if result is some(dates) { is_no_later(start, dates) and are_met(requirements, dates) }
  claim if result is some(dates) {
    every others: List<Day> {
      if is_no_later(start, others) and are_met(requirements, others) { is_no_later(dates, others) }
    }
  }

  // It only gives none if no dates meet the requirements.
  claim if result is none {
    every others: List<Day> {
      not (is_no_later(start, others) and are_met(requirements, others))
    }
  }

  var dates = copy start, passes = 0
  spec var chains = start.map(_ => 0)  // proofs/schedule.stet explains these.
  loop {
    var has_moved = false
    for at, requirement in requirements {
      invariant 0 <= passes <= dates.size and is_no_later(start, dates)
      invariant is_on_course(requirements, start, dates, chains)
      invariant every index, each in requirements {
        is_due_after(if index < at { passes + 1 } else { passes }, each, dates, chains)
      }

      // A pass either lengthens a chain, or finds every requirement met.
      invariant if has_moved {
        any chain in chains { chain > passes }
      } else {
        are_met(requirements[..at], dates)
      }

      match demand(requirement, dates) {
        :nothing => {}
        :impossible => return none
        :postpone(event, day) => {
          spec before = dates
          dates[event] = try Day.of(day)
          spec longer = chains.with_item_at(event, chain_through(requirement, chains))
          prove every others: List<Day> {
            if is_no_later(start, others) and are_met(requirements, others) {
              slack_bounds_chains(longer, dates, others)
            }
          } by {
            moving_keeps_the_bound(chains, before, dates, others, requirement, event)
          }

          spec chains = longer
          has_moved = true
          if requirement is :unavailable(_, _) { passes = 0 }
        }
      }
    }

    if not has_moved { return dates }

    // A move passes along any chain of gaps within one pass for each event. Dates that still move
    // after that are being pushed around a circle of gaps, and would never settle.
    passes += 1
    if passes > dates.size { return none }
  }
}

// Turns the calendar back to front, so that the latest dates become the earliest.
fn mirror(day: Day) -> Day { first_day + last_day - day }

fn Requirement.mirrored(self) -> Requirement {
  claim every dates: List<Day> { is_met(result, dates.map(mirror)) == is_met(self, dates) }

  match self {
    :not_before(event, day) => :not_after(event, mirror(day))
    :not_after(event, day) => :not_before(event, mirror(day))
    :booked_on(event, day) => :booked_on(event, mirror(day))
    :min_gap(from, to, days) => :min_gap(to, from, days)
    :max_gap(from, to, days) => :max_gap(to, from, days)
    :unavailable(event, spans) => :unavailable(event, spans.map(span => Span {
      first: mirror(span.last),
      last: mirror(span.first),
    }))
  }
}

// Returns the latest dates that meet every requirement, or none if none do.
pub fn latest_dates(requirements: [Requirement], event_count: Size) -> List<Day>? {
  claim if result is some(dates) { dates.size == event_count and are_met(requirements, dates) }
  claim every others: List<Day> {
    if others.size == event_count and are_met(requirements, others) {
      result is some(dates) and is_no_later(others, dates)
    }
  }

  mirrored = requirements.map(requirement => requirement.mirrored())
  earliest_dates(mirrored, start_of_calendar(event_count))?.map(mirror)
}

// Returns each event's earliest and latest date, or none if no dates meet the requirements.
pub fn windows(requirements: [Requirement], event_count: Size) -> List<Span>? {
  claim if result is none { are_impossible(requirements, event_count) }

  // Both ends of each window can be had, and no date outside it.
  claim if result is some(spans) {
    spans.size == event_count
      and are_met(requirements, spans.map(span => span.first))
      and are_met(requirements, spans.map(span => span.last))
  }

  claim every dates: List<Day> {
    if result is some(spans) and dates.size == event_count and are_met(requirements, dates) {
      every event, date in dates { spans[event].first <= date <= spans[event].last }
    }
  }

  earliest = try earliest_dates(requirements, start_of_calendar(event_count))
  latest = try latest_dates(requirements, event_count)
  List.filled_by(event_count, event => Span { first: earliest[event], last: latest[event] })
}

// Given requirements that can't all be met, returns some that still can't, but could be if any one
// of them were dropped.
pub fn conflict_among(requirements: [Requirement], event_count: Size) -> List<Requirement> {
  proved require are_impossible(requirements, event_count)
  claim are_impossible(result, event_count)
  claim every requirement in result { requirements.has(requirement) }

  start = start_of_calendar(event_count)
  needed_among(requirements, others => earliest_dates(others, start) is none)
}

// Given items that conflict, returns some that still do, but wouldn't if any one were dropped.
pub fn needed_among<T: Copy + Owned>(items: [T], conflicts: fn([T]) -> Bool) -> List<T> {
  var needed = copy items

  // Most items have no part in a conflict, so they're dropped in large batches at first.
  var batch = needed.size
  while batch > 1 {
    batch = batch.ceil_div(2)
    var at = 0
    while at < needed.size {
      others = needed[..at] + needed[min(at + batch, needed.size)..]
      if conflicts(others) { needed = others } else { at += batch }
    }
  }

  needed
}
