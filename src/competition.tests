// Plays the planner against drawn providers whose events compete for appointments, and compares
// what it does with a list of every itinerary.
import random
import ./calls { Call, Offer, Reply, Reservation }
import ./instants { Instant }
import ./journeys { Address }
import ./planner { Outcome, Planner }
import ./schedule { Day, Requirement }

const day_count = 7
const start = Instant { wall: Moment.epoch(), monotonic: MonotonicTime.distant_past() }

// Events compete if they're in the same room. Rooms 0 and 1 are one provider's, and 2 is another's.
data Event {
  room: Size,
  is_offered: List<Bool>,  // for each day
  is_refundable: Bool,
  fee: Int,
  refuses: Bool = false,  // its next confirmation, and gives that appointment to someone else
  hold: Reservation? = none,
  booking: Reservation? = none,
  turned_down: Text? = none,  // the latest request, if it found no date
}

data Gap { from: Size, to: Size, min_days: Int, max_days: Int }

data World {
  events: List<Event>,
  gaps: List<Gap>,
  appointments: List<List<Int>>,            // for each room, and each day
  before_refusal: List<Reservation?> = [],  // what had been confirmed when the last was heard of
}

fn pick(edit rng: random.Rng, choices: [Int]) -> Int { choices[rng.below(choices.size)] }

fn draw_world(edit rng: random.Rng) -> World {
  events = List.filled_by(2 + rng.below(4), _ => Event {
    room: pick(edit rng, [0, 0, 0, 0, 1, 2, 2]),
    is_offered: List.filled_by(day_count, _ => rng.below(6) > 0),
    is_refundable: rng.below(5) > 0,
    fee: pick(edit rng, [0, 0, 1, 2]),
  })

  gaps = List.filled_by(rng.below(events.size + 1), _ => {
    from = rng.below(events.size)
    to = (from + 1 + rng.below(events.size - 1)) % events.size
    min_days = pick(edit rng, [-2, 0, 0, 0, 1, 2])
    Gap { from, to, min_days, max_days: min_days + pick(edit rng, [0, 1, 3, 9, 9]) }
  })

  appointments = List.filled_by(3, _ => {
    List.filled_by(day_count, _ => pick(edit rng, [0, 0, 1, 1, 1, 2]))
  })

  World { events, gaps, appointments }
}

// ## What's right

// Whether these events can all be on this day, if the journey has nothing else on it.
fn World.has_room(self, events: [Int], day: Int) -> Bool {
  events.all(event => {
    room = @events[event].room
    @events[event].is_offered[day]
      and events.count(other => @events[other].room == room) <= @appointments[room][day]
  })
}

fn events_on(day: Int, dates: [Day]) -> List<Int> {
  List.filled_by(dates.size, event => Int(event)).filter(event => dates[event] == day)
}

// Returns every itinerary, the best first.
fn World.itineraries(self) -> List<List<Day>> {
  var found: List<List<Day>> = [[]]
  for _ in @events {
    var longer = List<List<Day>>()
    for begun in found {
      for day in 0..day_count {
        dates = begun + [Day(day)]
        meets_gaps = @gaps.all(gap => {
          max(gap.from, gap.to) >= dates.size
            or gap.min_days <= dates[gap.to] - dates[gap.from] <= gap.max_days
        })

        if meets_gaps and @has_room(events_on(day, dates), day) { longer.push(dates) }
      }
    }

    found = longer
  }

  // They're already in the order that breaks a tie, and the sort is stable.
  found.sorted_by(dates => dates.max() else 0)
}

fn World.best_keeping(self, bookings: [Reservation?]) -> List<Day>? {
  copy @itineraries().first_where(dates => {
    for event, booking in bookings {
      if booking is some(kept) and kept.offer.date != dates[event] { return false }
    }

    true
  })
}

// ## Playing a run

fn Event.date(self) -> Day? { (@hold else @booking)?.offer.date }

fn World.answer(edit self, event: Size, call: Call) -> Reply {
  match call {
    :hold(reference, window) => {
      expect @events[event].date() is none
      for date in window.first..=window.last {
        there = events_on(date, @events.map(other => other.date() else -1))
        if not @has_room(there + [event], date) { continue }
        cancellation_fee = calls.Fee(calls.Money.units(@events[event].fee))
        offer = Offer { date, is_refundable: @events[event].is_refundable, cancellation_fee }
        @events[event].hold = Reservation { reference, offer }
        return :held(offer, 10m)
      }

      @events[event].turned_down = reference
      :unavailable
    }
    :confirm(hold) => {
      expect @events[event].is_refundable or @events.all(other => other.date() is not none)
      expect @events[event].hold.take() == hold
      if replace(edit @events[event].refuses, false) {
        @appointments[@events[event].room][hold.offer.date] -= 1
        return :closed(0)
      }

      @events[event].booking = hold
      :booked(hold.offer)
    }
    :release(reference) => {
      expect (@events[event].hold.take()?.reference else @events[event].turned_down) == reference
      :closed(0)
    }
    :cancel(booking) => {
      expect @events[event].booking.take() == booking and booking.offer.is_refundable
      :closed(booking.offer.cancellation_fee)
    }
  }
}

fn World.planner(self) -> Planner {
  var requirements = List<Requirement>()
  for event in 0..@events.size {
    requirements.append([:not_before(event, 0), :not_after(event, day_count - 1)])
  }

  for gap in @gaps {
    requirements.push(:min_gap(gap.from, gap.to, gap.min_days))
    requirements.push(:max_gap(gap.from, gap.to, gap.max_days))
  }

  providers = @events.map(event => some(Address("provider {event.room / 2}")))
  var planner = Planner(requirements, providers, "r")
  for at, event in @events {
    if event.booking is some(booking) { planner.inherit(at, booking) }
  }

  planner
}

// A call takes effect at one time, and its reply arrives at a later one.
type Message = sent(Call) | answered(Reply)

fn World.play(edit self, edit rng: random.Rng) -> Outcome {
  var planner = @planner(), under_way = List<(Size, Message)>()
  var confirmed: List<Reservation?> = List.filled(@events.size, none)
  for _ in 0..10_000 {
    first = rng.below(@events.size)
    for turn in 0..@events.size {
      event = (first + turn) % @events.size
      call = planner.next_call(event, start) else continue
      under_way.push((event, :sent(call)))
      if call is :confirm(hold) { confirmed[event] = hold }
      if call is :cancel(_) {
        expect @best_keeping(confirmed) is none
        confirmed[event] = none
      }
    }

    if under_way.is_empty() { break }
    (event, message) = under_way.remove(rng.below(under_way.size))
    match message {
      :sent(call) => under_way.push((event, :answered(@answer(event, call))))
      :answered(reply) => {
        planner.record(event, reply)
        if reply is :closed(_) and confirmed[event].take() is not none {
          @before_refusal = confirmed
        }
      }
    }
  }

  outcome = planner.outcome()
  expect @events.all(event => event.hold is none)
  expect outcome.bookings == calls.by_event(@events.map(event => event.booking))
  outcome
}

fn World.expect_ending(self, outcome: Outcome, best: List<Day>?) {
  if best is some(dates) {
    expect outcome.ending == :confirmed(dates)
    return
  }

  :halted(:conflict(conflict)) = outcome.ending else panic("expected a conflict")
  for clash in conflict.clashes {
    expect not @has_room(clash.events.map(event => Int(event)), clash.day)
    expect clash.events.size >= 2 and clash.events.is_sorted()
  }

  for requirement in conflict.requirements {
    :unavailable(event, spans) = requirement else continue
    for span in spans {
      for day in span.first..=span.last { expect not @has_room([event], day) }
    }
  }
}

test "in any order of replies, it books the best itinerary, or gives a true conflict" (seed: u64) {
  var rng = random.new(seed)
  for _ in 0..5 {
    drawn = draw_world(edit rng)
    best = copy drawn.itineraries().first()
    for _ in 0..3 {
      var world = copy drawn
      outcome = world.play(edit rng)
      world.expect_ending(outcome, best)
    }
  }
}

test "it books the best itinerary around the bookings of an earlier run" (seed: u64) {
  var rng = random.new(seed)
  for _ in 0..5 {
    var world = draw_world(edit rng)
    event = rng.below(world.events.size)
    date = Day(rng.below(day_count))
    if not world.has_room([event], date) { continue }
    offer = Offer { date, is_refundable: true, cancellation_fee: 0 }
    world.events[event].booking = Reservation { reference: "earlier", offer }

    best = world.best_keeping(world.events.map(each => each.booking))
    outcome = world.play(edit rng)
    world.expect_ending(outcome, best)
  }
}

// `play` checks that nothing is canceled while an itinerary could keep every booking.
test "after refusals, it books the best itinerary around the bookings that it kept" (seed: u64) {
  var rng = random.new(seed)
  for _ in 0..10 {
    var world = draw_world(edit rng)
    for edit event in world.events { event.refuses = rng.below(3) == 0 }
    outcome = world.play(edit rng)

    var kept = copy world.before_refusal
    for event, edit booking in kept {
      if booking != world.events[event].booking { booking = none }
    }

    world.expect_ending(outcome, world.best_keeping(kept))
  }
}
