import random

fn search_with(clashes: [Clash], event_count: Size) -> Search {
  var search = Search(event_count)
  for clash in clashes { search.add_clash(clash) }
  search
}

fn best_of(requirements: [Requirement], clashes: [Clash], event_count: Size) -> List<Day>? {
  var search = search_with(clashes, event_count)
  search.best(requirements)
}

const from_day_zero: List<Requirement> = [:not_before(0, 0), :not_before(1, 0), :not_before(2, 0)]

test "the event that's listed later waits, unless the journey would then end later" {
  clash = Clash { day: 0, events: [0, 1] }
  expect best_of(from_day_zero, [clash], 3) == [0, 1, 0]
  expect best_of(from_day_zero + [:min_gap(1, 2, 5)], [clash], 3) == [1, 0, 5]
}

test "a clash of three leaves room for any two" {
  expect best_of(from_day_zero, [Clash { day: 0, events: [0, 1, 2] }], 3) == [0, 0, 1]
}

test "nothing is postponed past the end of the calendar" {
  day: Day = 2_932_896
  clash = Clash { day, events: [0, 1] }
  expect best_of([:not_before(0, day), :not_before(1, day)], [clash], 2) is none
}

test "forty events that come in a set order are spread out without trying every choice" {
  var requirements: List<Requirement> = [:not_before(0, 0)], clashes = List<Clash>()
  for event in 0..39 {
    requirements.push(:min_gap(event, event + 1, 0))
    for day in 0..80 { clashes.push(Clash { day, events: [event, event + 1] }) }
  }

  expect best_of(requirements, clashes, 40) == List.filled_by(40, event => Day(event))
}

// ## Against a search of every schedule, for four events in four days

type Fact = requirement(Requirement) | clash(Clash)

fn draw_fact(edit rng: random.Rng) -> Fact {
  var events: List<Size> = [0, 1, 2, 3]
  rng.shuffle(edit events)
  day = Day(rng.below(4))
  match rng.below(12) {
    0 => :requirement(:min_gap(events[0], events[1], rng.below(3) - 1))
    1 => :requirement(:max_gap(events[0], events[1], rng.below(3)))
    2 | 3 => :requirement(:unavailable(events[0], [Span { first: day, last: day }]))
    4 => :clash(Clash { day, events: events[..3].sorted() })
    else => :clash(Clash { day, events: events[..2].sorted() })
  }
}

fn allows(fact: Fact, dates: [Day]) -> Bool {
  match fact {
    :requirement(:min_gap(from, to, days)) => dates[to] - dates[from] >= days
    :requirement(:max_gap(from, to, days)) => dates[to] - dates[from] <= days
    :requirement(:unavailable(event, spans)) => dates[event] != spans[0].first
    :requirement(_) => panic("no others are drawn")
    :clash(clash) => clash.events.any(event => dates[event] != clash.day)
  }
}

fn in_four_days() -> List<Requirement> {
  var requirements = List<Requirement>()
  for event in 0..4 {
    requirements.append([:not_before(event, 0), :not_after(event, 3)])
  }

  requirements
}

// The best comes first.
fn every_schedule() -> List<List<Day>> {
  schedules: List<List<Day>> = List.filled_by(256, code => {
    [Day(code / 64), Day(code / 16 % 4), Day(code / 4 % 4), Day(code % 4)]
  })

  schedules.sorted_by(dates => dates.max() else 0)
}

test "after each new fact, it finds the best schedule that's left" (seed: u64) {
  var rng = random.new(seed), search = Search(4)
  var requirements = in_four_days(), schedules = every_schedule()
  while not schedules.is_empty() {
    fact = draw_fact(edit rng)
    match fact {
      :requirement(requirement) => requirements.push(requirement)
      :clash(clash) => search.add_clash(clash)
    }

    schedules.retain(dates => allows(fact, dates))
    expect search.best(requirements) == schedules.first()
  }
}

test "it cancels the least that it can, and then takes the best schedule" (seed: u64) {
  var rng = random.new(seed), search = Search(4)
  var requirements = in_four_days(), schedules = every_schedule()
  fees = List.filled_by(4, _ => rng.below(3))
  bookings = List.filled_by(1 + rng.below(4), event => {
    Cancelable { event, date: rng.below(4), fee: Fee(calls.Money.units(fees[event])) }
  })

  while not schedules.is_empty() {
    fact = draw_fact(edit rng)
    match fact {
      :requirement(requirement) => requirements.push(requirement)
      :clash(clash) => search.add_clash(clash)
    }

    schedules.retain(dates => allows(fact, dates))
    by_loss = schedules.sorted_by(dates => {
      moved = bookings.filter(booking => dates[booking.event] != booking.date)
      (moved.sum(booking => fees[booking.event]), moved.size)
    })

    expect search.best_keeping(requirements, bookings) == by_loss.first()
  }
}

test "a conflict can't be met, and needs every one of its parts" (seed: u64) {
  var rng = random.new(seed), requirements = in_four_days(), clashes = List<Clash>()
  var schedules = every_schedule()
  while not schedules.is_empty() {
    fact = draw_fact(edit rng)
    match fact {
      :requirement(requirement) => requirements.push(requirement)
      :clash(clash) => clashes.push(clash)
    }

    schedules.retain(dates => allows(fact, dates))
  }

  Conflict { requirements: needed, clashes: blamed } =
    search_with(clashes, 4).conflict(requirements)
  expect needed.all(requirement => requirements.has(requirement))
  expect blamed.all(clash => clashes.has(clash))
  expect best_of(needed, blamed, 4) is none
  for at in 0..needed.size {
    expect best_of(needed[..at] + needed[at + 1..], blamed, 4) is not none
  }

  for at in 0..blamed.size {
    expect best_of(needed, blamed[..at] + blamed[at + 1..], 4) is not none
  }
}

// ## Long chains, against a model that only works for a chain

// An event's booking, and the gap from the event before it.
data Link { booking: Cancelable, min_days: schedule.Days, max_days: schedule.Days }

type GapChange = one_grows | one_shrinks | all_are_fixed

// The bookings met every gap until the change. The events are in any order in the file.
fn draw_chain(edit rng: random.Rng, size: Size, change: GapChange) -> List<Link> {
  var events = List.filled_by(size, event => Size(event)), date = 0
  if rng.below(2) == 0 { rng.shuffle(edit events) }
  most_slack = rng.below(3)
  most_fee = 1 + rng.below(2) * 50
  var links = List<Link>()
  for event in events {
    date += 40
    booking = Cancelable { event, date, fee: Fee(calls.Money.units(1 + rng.below(most_fee))) }
    links.push(Link {
      booking,
      min_days: 40 - rng.below(most_slack + 1),
      max_days: 40 + rng.below(most_slack + 1),
    })
  }

  at = size / 4 + rng.below(size / 2)
  days = 1 + rng.below(30)
  match change {
    :one_grows => links[at] = Link { ..links[at], min_days: 40 + days, max_days: 99 }
    :one_shrinks => links[at] = Link { ..links[at], min_days: 0, max_days: 40 - days }
    :all_are_fixed => for edit link in links { link = Link { ..link, min_days: 39, max_days: 39 } }
  }

  links
}

// In a chain, bookings can all be kept if each is a fitting distance from the last that's kept.
fn most_fees_kept(links: [Link]) -> Int {
  var ending_at = List<Int>()
  for last, link in links {
    var before = 0
    for previous in 0..last {
      between = links[previous + 1..=last]
      days = link.booking.date - links[previous].booking.date
      if between.sum(gap => gap.min_days) <= days <= between.sum(gap => gap.max_days) {
        before = max(before, ending_at[previous])
      }
    }

    ending_at.push(before + link.booking.fee.units)
  }

  ending_at.max() else 0
}

// A search whose work doubles with each event would never get through this.
test "whichever gap of a long chain changes, the least in fees is found in time" (
  seed: u64,
  change: GapChange,
) {
  var rng = random.new(seed), search = Search(40), requirements = List<Requirement>()
  links = draw_chain(edit rng, 40, change)
  for at in 1..links.size {
    (from, to) = (links[at - 1].booking.event, links[at].booking.event)
    requirements.push(:min_gap(from, to, links[at].min_days))
    requirements.push(:max_gap(from, to, links[at].max_days))
  }

  bookings = links.map(link => link.booking).sorted_by(booking => booking.event)
  dates = search.best_keeping(requirements, bookings) else panic("a chain always has room")
  kept = bookings.filter(booking => dates[booking.event] == booking.date)
  expect kept.sum(booking => booking.fee.units) == most_fees_kept(links)
}
