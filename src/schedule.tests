fn solve(requirements: [Requirement], event_count: Size = 3) -> List<Day>? {
  earliest_dates(requirements, start_of_calendar(event_count))
}

test "a minimum gap pushes the later event, and a maximum gap pulls the earlier one" {
  requirements: List<Requirement> = [
    :not_before(0, 100),
    :not_before(1, 100),
    :min_gap(0, 2, 21),
    :max_gap(1, 2, 10),
  ]
  expect solve(requirements) == [100, 111, 121]
}

test "both ends of a gap are allowed" {
  expect solve([:booked_on(0, 0), :booked_on(1, 21), :min_gap(0, 1, 21)], 2) == [0, 21]
  expect solve([:booked_on(0, 0), :booked_on(1, 20), :min_gap(0, 1, 21)], 2) is none
  expect solve([:booked_on(0, 0), :booked_on(1, 10), :max_gap(0, 1, 10)], 2) == [0, 10]
  expect solve([:booked_on(0, 0), :booked_on(1, 11), :max_gap(0, 1, 10)], 2) is none
}

test "nothing is planned past the end of the calendar" {
  expect solve([:not_before(0, last_day), :min_gap(0, 1, 1)]) is none
}

test "a long chain settles even when it's listed backward" {
  var chain = List<Requirement>()
  for event in reverse 0..99 { chain.push(:min_gap(event, event + 1, 1)) }
  chain.push(:not_before(0, 0))
  expect solve(chain, 100)?.last() == 99
}

test "two calendars can push each other many times" {
  even = List.filled_by(50, i => Span { first: Day(2 * i), last: Day(2 * i) })
  odd = List.filled_by(50, i => Span { first: Day(2 * i + 1), last: Day(2 * i + 1) })
  requirements: List<Requirement> = [
    :not_before(0, 0),
    :min_gap(0, 1, 0),
    :max_gap(0, 1, 0),
    :unavailable(0, even),
    :unavailable(1, odd),
  ]
  expect solve(requirements, 2) == [100, 100]
}

test "a circle of gaps conflicts by itself, whatever the dates" {
  circle: List<Requirement> = [:min_gap(0, 1, 21), :min_gap(1, 2, 1), :max_gap(0, 2, 21)]
  bystanders: List<Requirement> = [:not_before(0, 0), :max_gap(1, 2, 10)]
  expect conflict_among(bystanders + circle, 3) == circle
}

test "taking days out of a span leaves the runs between them" {
  span = Span { first: 1, last: 9 }
  expect span.without([9, 4, 1, 4, 5, 20])
    == [Span { first: 2, last: 3 }, Span { first: 6, last: 8 }]
  expect Span { first: last_day, last: last_day }.without([last_day]) == []
}

test "spans are merged if they touch or overlap, in whatever order they come" {
  spans = [(8, 9), (1, 4), (2, 3), (5, 6)].map(((first, last)) => Span { first, last })
  expect merged(spans) == [Span { first: 1, last: 6 }, Span { first: 8, last: 9 }]
}

// ## Against a search of every schedule, for three events in one week

type Event = Int where 0 <= it <= 2
type Weekday = Int where 0 <= it <= 6
type Offset = Int where -3 <= it <= 4

type Small =
  | from(Event, Weekday)
  | until(Event, Weekday)
  | on(Event, Weekday)
  | at_least(Event, Event, Offset)
  | at_most(Event, Event, Offset)
  | closed(Event, Weekday, Weekday)

fn in_one_week(smalls: [Small]) -> List<Requirement> {
  var requirements = List<Requirement>()
  for small in smalls {
    requirements.push(match small {
      :from(event, day) => :not_before(event, day)
      :until(event, day) => :not_after(event, day)
      :on(event, day) => :booked_on(event, day)
      :at_least(from, to, days) => :min_gap(from, to, days)
      :at_most(from, to, days) => :max_gap(from, to, days)
      :closed(event, first, last) => :unavailable(event, [Span { first, last }])
    })
  }

  for event in 0..3 {
    requirements.append([:not_before(event, 0), :not_after(event, 6)])
  }

  requirements
}

fn allows(small: Small, dates: [Day]) -> Bool {
  match small {
    :from(event, day) => dates[event] >= day
    :until(event, day) => dates[event] <= day
    :on(event, day) => dates[event] == day
    :at_least(from, to, days) => dates[to] - dates[from] >= days
    :at_most(from, to, days) => dates[to] - dates[from] <= days
    :closed(event, first, last) => not (first <= dates[event] <= last)
  }
}

fn every_schedule(smalls: [Small]) -> List<List<Day>> {
  var schedules = List<List<Day>>()
  for code in 0..343 {
    dates: List<Day> = [code / 49, code / 7 % 7, code % 7]
    if smalls.all(small => allows(small, dates)) { schedules.push(dates) }
  }

  schedules
}

test "finds the earliest schedule whenever there is one" (smalls: List<Small>) {
  // Every prefix is tried, since a long list nearly always conflicts.
  for size in 0..=min(smalls.size, 10) {
    expect solve(in_one_week(smalls[..size])) == every_schedule(smalls[..size]).first()
  }
}

test "a window runs from the earliest schedule to the latest" (smalls: List<Small>) {
  for size in 0..=min(smalls.size, 10) {
    schedules = every_schedule(smalls[..size])
    found = windows(in_one_week(smalls[..size]), 3)
    expect found?.map(span => span.first) == schedules.first()
    expect found?.map(span => span.last) == schedules.last()
  }
}

test "a conflict can't be met, and needs every one of its requirements" (smalls: List<Small>) {
  if not every_schedule(smalls).is_empty() { return }
  requirements = in_one_week(smalls)
  conflict = conflict_among(requirements, 3)
  expect conflict.all(requirement => requirements.has(requirement))
  expect solve(conflict) is none
  for at in 0..conflict.size {
    expect solve(conflict[..at] + conflict[at + 1..]) is not none
  }
}
