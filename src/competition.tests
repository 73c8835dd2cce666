// Plays the planner against drawn providers whose events compete for appointments, and compares
// what it does with a list of every itinerary.
import random
import ./budgets { Budget }
import ./calls { Call, Offer, Reply, Reservation }
import ./instants { Instant }
import ./journeys { Address }
import ./outcomes { Outcome }
import ./planner { Planner }
import ./schedule { Day, Requirement }

const day_count = 7
const start = Instant { wall: Moment.epoch(), monotonic: MonotonicTime.distant_past() }

// Events compete if they're in the same room. Rooms 0 and 1 are one provider's, and 2 is another's.
data Event {
  room: Size,
  is_offered: List<Bool>,  // for each day
  is_refundable: Bool,
  fee: Int,
  refuses: Bool = false,  // its next confirmation, and gives that appointment to someone else
  hold: Reservation? = none,
  booking: Reservation? = none,
  turned_down: Text? = none,  // the latest request, if it found no date
}

data Gap { from: Size, to: Size, min_days: Int, max_days: Int }

data World {
  events: List<Event>,
  gaps: List<Gap>,
  appointments: List<List<Int>>,            // for each room, and each day
  before_refusal: List<Reservation?> = [],  // what had been confirmed when the last was heard of
  allowance: Int? = none,                   // what's left of it in cents, if the run is a rebooking
}

fn pick(edit rng: random.Rng, choices: [Int]) -> Int { choices[rng.below(choices.size)] }

fn draw_world(edit rng: random.Rng) -> World {
  events = List.filled_by(2 + rng.below(4), _ => Event {
    room: pick(edit rng, [0, 0, 0, 0, 1, 2, 2]),
    is_offered: List.filled_by(day_count, _ => rng.below(6) > 0),
    is_refundable: rng.below(5) > 0,
    fee: pick(edit rng, [0, 0, 1, 2]),
  })

  gaps = List.filled_by(rng.below(events.size + 1), _ => {
    from = rng.below(events.size)
    to = (from + 1 + rng.below(events.size - 1)) % events.size
    min_days = pick(edit rng, [-2, 0, 0, 0, 1, 2])
    Gap { from, to, min_days, max_days: min_days + pick(edit rng, [0, 1, 3, 9, 9]) }
  })

  appointments = List.filled_by(3, _ => {
    List.filled_by(day_count, _ => pick(edit rng, [0, 0, 1, 1, 1, 2]))
  })

  World { events, gaps, appointments }
}

// ## What's right

// Whether these events can all be on this day, if the journey has nothing else on it.
fn World.has_room(self, events: [Int], day: Int) -> Bool {
  events.all(event => {
    room = @events[event].room
    @events[event].is_offered[day]
      and events.count(other => @events[other].room == room) <= @appointments[room][day]
  })
}

fn events_on(day: Int, dates: [Day]) -> List<Int> {
  List.filled_by(dates.size, event => Int(event)).filter(event => dates[event] == day)
}

// Returns every itinerary, the best first.
fn World.itineraries(self) -> List<List<Day>> {
  var found: List<List<Day>> = [[]]
  for _ in @events {
    var longer = List<List<Day>>()
    for begun in found {
      for day in 0..day_count {
        dates = begun + [Day(day)]
        meets_gaps = @gaps.all(gap => {
          max(gap.from, gap.to) >= dates.size
            or gap.min_days <= dates[gap.to] - dates[gap.from] <= gap.max_days
        })

        if meets_gaps and @has_room(events_on(day, dates), day) { longer.push(dates) }
      }
    }

    found = longer
  }

  // They're already in the order that breaks a tie, and the sort is stable.
  found.sorted_by(dates => dates.max() else 0)
}

fn World.best_keeping(self, bookings: [Reservation?]) -> List<Day>? {
  copy @itineraries().first_where(dates => {
    for event, booking in bookings {
      if booking is some(kept) and kept.offer.date != dates[event] { return false }
    }

    true
  })
}

// ## Playing a run

fn Event.date(self) -> Day? { (@hold else @booking)?.offer.date }

// An event that has a hold beside its booking takes two appointments.
fn World.takers_of(self, day: Int) -> List<Int> {
  events_on(day, @events.map(event => event.hold?.offer.date else -1))
    + events_on(day, @events.map(event => event.booking?.offer.date else -1))
}

fn World.offer(self, event: Size, date: Day) -> Offer {
  cancellation_fee = calls.Fee(calls.Money.units(@events[event].fee))
  Offer { date, is_refundable: @events[event].is_refundable, cancellation_fee }
}

fn World.answer(edit self, event: Size, call: Call) -> Reply {
  match call {
    :hold(reference, window) => {
      expect @events[event].hold is none
        and (@events[event].booking is none or @allowance is not none)
      for date in window.first..=window.last {
        if not @has_room(@takers_of(date) + [event], date) { continue }
        offer = @offer(event, date)
        @events[event].hold = Reservation { reference, offer }
        return :held(offer, 10m)
      }

      @events[event].turned_down = reference
      :unavailable
    }
    :confirm(hold) => {
      expect @events[event].is_refundable or @events.all(other => other.date() is not none)
      expect @events[event].hold.take() == hold and @events[event].booking is none
      if replace(edit @events[event].refuses, false) {
        @appointments[@events[event].room][hold.offer.date] -= 1
        return :closed(0)
      }

      @events[event].booking = hold
      :booked(hold.offer)
    }
    :release(reference) => {
      expect (@events[event].hold.take()?.reference else @events[event].turned_down) == reference
      :closed(0)
    }
    :cancel(booking) => {
      expect @events[event].booking.take() == booking
      expect booking.offer.is_refundable or @allowance is not none
      :closed(booking.offer.cancellation_fee)
    }
  }
}

fn World.planner(self) -> Planner {
  var requirements = List<Requirement>()
  for event in 0..@events.size {
    requirements.append([:not_before(event, 0), :not_after(event, day_count - 1)])
  }

  for gap in @gaps {
    requirements.push(:min_gap(gap.from, gap.to, gap.min_days))
    requirements.push(:max_gap(gap.from, gap.to, gap.max_days))
  }

  providers = @events.map(event => some(Address("provider {event.room / 2}")))
  var planner = Planner(requirements, providers, "r")
  if @allowance is some(cents) {
    names = List.filled_by(@events.size, event => "{9 - event}")
    bookings = calls.by_event(@events.map(event => event.booking))
    planner.allow_cancellations(Budget(calls.Money.units(cents), names), bookings)
    return planner
  }

  for at, event in @events {
    if event.booking is some(booking) { planner.inherit(at, booking) }
  }

  planner
}

// A call takes effect at one time, and its reply arrives at a later one.
type Message = sent(Call) | answered(Reply)

fn World.play(edit self, edit rng: random.Rng) -> Outcome {
  var planner = @planner(), under_way = List<(Size, Message)>()
  var confirmed: List<Reservation?> = List.filled(@events.size, none)
  for _ in 0..10_000 {
    first = rng.below(@events.size)
    for turn in 0..@events.size {
      event = (first + turn) % @events.size
      call = planner.next_call(event, start) else continue
      under_way.push((event, :sent(call)))
      if call is :confirm(hold) { confirmed[event] = hold }
      if call is :cancel(_) {
        expect @best_keeping(confirmed) is none
        confirmed[event] = none
      }
    }

    if under_way.is_empty() { break }
    (event, message) = under_way.remove(rng.below(under_way.size))
    match message {
      :sent(call) => under_way.push((event, :answered(@answer(event, call))))
      :answered(reply) => {
        planner.record(event, reply)
        if reply is :closed(_) and confirmed[event].take() is not none {
          @before_refusal = confirmed
        }
      }
    }
  }

  outcome = planner.outcome()
  expect @events.all(event => event.hold is none)
  expect outcome.bookings == calls.by_event(@events.map(event => event.booking))
  outcome
}

fn World.expect_ending(self, outcome: Outcome, best: List<Day>?) {
  if best is some(dates) {
    expect outcome.ending == :confirmed(dates)
    return
  }

  :halted(:conflict(conflict)) = outcome.ending else panic("expected a conflict")
  for clash in conflict.clashes {
    expect not @has_room(clash.events.map(event => Int(event)), clash.day)
    expect clash.events.size >= 2 and clash.events.is_sorted()
  }

  for requirement in conflict.requirements {
    :unavailable(event, spans) = requirement else continue
    for span in spans {
      for day in span.first..=span.last { expect not @has_room([event], day) }
    }
  }
}

test "in any order of replies, it books the best itinerary, or gives a true conflict" (seed: u64) {
  var rng = random.new(seed)
  for _ in 0..5 {
    drawn = draw_world(edit rng)
    best = copy drawn.itineraries().first()
    for _ in 0..3 {
      var world = copy drawn
      outcome = world.play(edit rng)
      world.expect_ending(outcome, best)
    }
  }
}

test "it books the best itinerary around the bookings of an earlier run" (seed: u64) {
  var rng = random.new(seed)
  for _ in 0..5 {
    var world = draw_world(edit rng)
    event = rng.below(world.events.size)
    date = Day(rng.below(day_count))
    if not world.has_room([event], date) { continue }
    offer = Offer { date, is_refundable: true, cancellation_fee: 0 }
    world.events[event].booking = Reservation { reference: "earlier", offer }

    best = world.best_keeping(world.events.map(each => each.booking))
    outcome = world.play(edit rng)
    world.expect_ending(outcome, best)
  }
}

// `play` checks that nothing is canceled while an itinerary could keep every booking.
test "after refusals, it books the best itinerary around the bookings that it kept" (seed: u64) {
  var rng = random.new(seed)
  for _ in 0..10 {
    var world = draw_world(edit rng)
    for edit event in world.events { event.refuses = rng.below(3) == 0 }
    outcome = world.play(edit rng)

    var kept = copy world.before_refusal
    for event, edit booking in kept {
      if booking != world.events[event].booking { booking = none }
    }

    world.expect_ending(outcome, world.best_keeping(kept))
  }
}

// ## Rebooking

// Returns the events whose bookings these dates would cancel, in the order that they have to go.
fn World.moved_by(self, dates: [Day]) -> List<Int> {
  List
    .filled_by(dates.size, event => Int(event))
    .filter(event => @events[event].booking is some(booking) and booking.offer.date != dates[event])
    .sorted_by(event => (@events[event].fee, @events[event].booking?.offer.date else 0, -event))
}

fn World.fees_for(self, dates: [Day]) -> Int { @moved_by(dates).sum(event => @events[event].fee) }

// The least in fees, the fewest bookings and then the best dates, while every booking stands.
fn World.best_move(self) -> List<Day>? {
  booked: List<Day> = @events.map(event => event.booking?.offer.date else -1)
  fitting = @itineraries().filter(dates => dates.all(day => {
    arriving = events_on(day, dates).filter(event => booked[event] != day)
    @has_room(events_on(day, booked) + arriving, day)
  }))

  copy fitting.sorted_by(dates => (@fees_for(dates), @moved_by(dates).size)).first()
}

fn World.secured_dates(self) -> List<Day> {
  @events.map(event => event.date() else panic("every event has to be held or booked"))
}

fn World.play_rebooking(edit self, edit rng: random.Rng) -> Outcome {
  var planner = @planner(), under_way = List<(Size, Call, Reply?)>(), is_searching = true
  for _ in 0..10_000 {
    was_quiet = under_way.is_empty()
    first = rng.below(@events.size + 1)
    for turn in 0..=@events.size {
      at = (first + turn) % (@events.size + 1)
      if at < @events.size {
        if planner.next_call(at, start) is some(call) { under_way.push((at, call, none)) }
      } else if planner.next_cancellation(start) is some(booked) {
        expect under_way.is_empty() and @moved_by(@secured_dates())[0] == booked.event
        left = @allowance else panic("it's a rebooking")
        expect @fees_for(@secured_dates()) <= left
        @allowance = left - @events[booked.event].fee
        under_way.push((booked.event, :cancel(booked.reservation), none))
      }
    }

    if planner.is_finished() { break }
    if under_way.is_empty() { continue }  // It may have just stopped, and have holds to release.
    if under_way[0].1 is :cancel(_) | :confirm(_)
        and was_quiet
        and replace(edit is_searching, false) {
      expect @secured_dates() == @best_move()
    }

    if under_way.any(sent => sent.1 is :confirm(_)) { is_searching = false }
    (event, call, answer) = under_way.remove(rng.below(under_way.size))
    reply = answer else {
      under_way.push((event, call, @answer(event, call)))
      continue
    }

    if call is :cancel(_) {
      planner.record_cancellation(reply)
    } else {
      planner.record(event, reply)
    }

    if call is :confirm(_) and reply is :closed(_) { is_searching = true }
  }

  outcome = planner.outcome()
  expect @events.all(event => event.hold is none)
  expect outcome.bookings == calls.by_event(@events.map(event => event.booking))
  outcome
}

fn draw_booked_world(edit rng: random.Rng) -> World {
  var world = World { ..draw_world(edit rng), allowance: rng.below(8) }
  for event in 0..world.events.size {
    date = Day(rng.below(day_count))
    if world.has_room(world.takers_of(date) + [event], date) {
      world.events[event].booking = Reservation {
        reference: "old-{event}",
        offer: world.offer(event, date),
      }
    }
  }

  world
}

// `play_rebooking` checks the order of the cancellations, and that each is for the best itinerary.
test "a rebooking ends with the best itinerary, its cost or a true conflict" (seed: u64) {
  var rng = random.new(seed)
  for _ in 0..10 {
    var world = draw_booked_world(edit rng)
    if rng.below(2) == 0 {
      for edit event in world.events { event.refuses = rng.below(3) == 0 }
    }

    match world.play_rebooking(edit rng).ending {
      :confirmed(dates) => expect world.secured_dates() == dates and world.best_move() == dates
      :halted(:conflict(conflict)) => {
        expect world.best_move() is none
        expect not conflict.requirements.any(requirement => requirement is :booked_on(_, _))
      }
      :halted(:over_allowance(quote)) => {
        best = world.best_move() else panic("it has just held one")
        expect world.allowance is some(left)
          and world.fees_for(best) > left
          and (quote.total - quote.allowance).units == world.fees_for(best) - left
        expect quote.to_book.all(held => best[held.event] == held.reservation.offer.date)
      }
      else => panic("nothing else goes wrong")
    }
  }
}
