const certificate = 0
const flight = 1
const start = Instant { wall: Moment.epoch(), monotonic: MonotonicTime.distant_past() }

fn apart(event_count: Size) -> List<Address?> {
  List.filled_by(event_count, event => some(Address("provider {event}")))
}

// Both are in days 0 to 60, and the flight is 1 to 10 days after the certificate.
fn two_events() -> Planner {
  Planner(
    [
      :not_before(certificate, 0),
      :not_after(certificate, 60),
      :not_after(flight, 60),
      :min_gap(certificate, flight, 1),
      :max_gap(certificate, flight, 10),
    ],
    apart(2),
    "r",
  )
}

fn free(date: Day) -> Offer { Offer { date, is_refundable: true, cancellation_fee: 0 } }

fn with_fee(date: Day, fee: Fee) -> Offer { Offer { ..free(date), cancellation_fee: fee } }

fn nonrefundable(date: Day, fee: Fee) -> Offer {
  Offer { date, is_refundable: false, cancellation_fee: fee }
}

// Starts the event's next call, which has to ask for a hold, and returns its window.
fn Planner.ask(edit self, event: Size) -> (Int, Int) {
  some(:hold(_, window)) = @next_call(event, start) else panic("expected a request for a hold")
  (window.first, window.last)
}

fn Planner.hold(edit self, event: Size, offer: Offer) {
  _ = @ask(event)
  @record(event, :held(offer, 10m))
}

// Answers the event's request with `unavailable`, and then the release that has to follow.
fn Planner.turn_down(edit self, event: Size) {
  @record(event, :unavailable)
  expect @next_call(event, start) is some(:release(_))
  @record(event, :closed(0))
}

// Starts the event's next call, which has to be a confirmation, and returns the offer.
fn Planner.confirm(edit self, event: Size) -> Offer {
  some(:confirm(hold)) = @next_call(event, start) else panic("expected a confirmation")
  hold.offer
}

fn Planner.book(edit self, event: Size) {
  offer = @confirm(event)
  @record(event, :booked(offer))
}

fn booking_of(outcome: Outcome, event: Size) -> Reservation? {
  outcome.bookings.first_where(booked => booked.event == event)?.reservation
}

fn holding(first: Offer, second: Offer) -> Planner {
  var planner = two_events()
  planner.hold(certificate, first)
  planner.hold(flight, second)
  planner
}

// ## Searching

test "every provider is asked at once, and only once" {
  var planner = two_events()
  expect planner.ask(certificate) == (0, 59)
  expect planner.ask(flight) == (1, 60)
  expect planner.next_call(certificate, start) is none
}

test "a hold narrows the other windows at both ends" {
  var planner = two_events()
  planner.hold(certificate, free(5))
  expect planner.ask(flight) == (6, 15)
}

test "a hold that leaves no room is released before its provider is asked again" {
  var planner = two_events()
  planner.hold(certificate, free(5))
  _ = planner.ask(flight)
  planner.turn_down(flight)
  expect planner.ask(flight) == (16, 60)
  expect planner.next_call(certificate, start) == :release("r-1-1")
  expect planner.next_call(certificate, start) is none

  planner.record(certificate, :closed(0))
  expect planner.next_call(certificate, start) == :hold("r-1-2", Span { first: 6, last: 59 })
}

test "a hold that arrives after the plan has moved on is released" {
  var planner = two_events()
  _ = planner.ask(certificate)
  planner.hold(flight, free(40))
  planner.record(certificate, :held(free(5), 10m))
  expect planner.next_call(certificate, start) == :release("r-1-1")
}

test "a hold that arrives after a conflict is released" {
  var planner = two_events()
  _ = planner.ask(certificate)
  _ = planner.ask(flight)
  planner.turn_down(flight)
  expect planner.halt is some(:conflict(_))

  planner.record(certificate, :held(free(0), 10m))
  expect planner.next_call(certificate, start) == :release("r-1-1")
}

test "a request with no answer, or with a date outside its window, is released" {
  var planner = two_events()
  _ = planner.ask(flight)
  planner.record(flight, each(Reply.no_answer("timed out"), :held(free(0), 10m), :closed(0)))
  expect planner.halt is some(:provider_failed(1, _))
  expect planner.next_call(flight, start) == :release("r-2-1")
  expect planner.next_call(certificate, start) is none
}

test "an event that the user has booked only narrows the others" {
  var planner = Planner([:booked_on(0, 7), :min_gap(0, 1, 21), :max_gap(0, 1, 30)], apart(2), "r")
  expect planner.next_call(0, start) is none
  expect planner.ask(1) == (28, 37)
}

// ## Sharing a provider

// Both are at one vet in days 0 to 60, in either order.
fn two_visits() -> Planner {
  requirements: List<Requirement> = [
    :not_before(0, 0),
    :not_after(0, 60),
    :not_before(1, 0),
    :not_after(1, 60),
  ]
  Planner(requirements, List.filled(2, some(Address("vet"))), "r")
}

test "rivals ask one at a time" {
  var planner = two_visits()
  _ = planner.ask(1)
  expect planner.next_call(0, start) is none
  planner.record(1, :held(free(5), 10m))
  expect planner.ask(0) == (0, 60)
}

test "a day that a rival had is asked for again, once the rival has let it go" {
  var planner = two_visits()
  planner.hold(1, free(5))
  planner.hold(0, free(9))
  expect planner.knowledge.unavailable[0]
    == [Span { first: 0, last: 4 }, Span { first: 6, last: 8 }]

  expect planner.next_call(0, start) is some(:release(_))
  planner.record(0, :closed(0))
  expect planner.next_call(1, start) is some(:release(_))
  expect planner.next_call(0, start) is none
  planner.record(1, :closed(0))
  expect planner.ask(0) == (5, 60)
}

test "a request that found only a rival's day is released, in case a copy of it comes late" {
  var planner = two_visits()
  planner.hold(1, free(60))
  _ = planner.ask(0)
  planner.record(0, :unavailable)
  expect planner.next_call(0, start) == :release("r-1-1")
}

// ## Confirming

test "nothing is confirmed until every event has a date" {
  var planner = two_events()
  planner.hold(certificate, each(free(5), nonrefundable(5, 10)))
  expect planner.next_call(certificate, start) is none
  _ = planner.ask(flight)
  expect planner.next_call(certificate, start) is none
}

test "holds that are free to cancel are confirmed together" {
  var planner = holding(free(5), free(8))
  expect planner.confirm(flight) == free(8)
  expect planner.confirm(certificate) == free(5)
}

test "the hold with less at stake is confirmed first, and alone" {
  (first, second) = each(
    (free(5), with_fee(8, 1)),
    (with_fee(5, 1), with_fee(8, 2)),
    (with_fee(5, 900), nonrefundable(8, 2)),
    (nonrefundable(5, 2), nonrefundable(8, 2)),
  )
  var planner = holding(first, second)
  expect planner.next_call(flight, start) is none
  _ = planner.confirm(certificate)
  expect planner.next_call(flight, start) is none

  planner.record(certificate, :booked(first))
  planner.book(flight)
  expect planner.outcome().ending == :confirmed([5, 8])
}

test "no hold is released while something nonrefundable is being confirmed" {
  var planner = holding(nonrefundable(5, 90), nonrefundable(8, 600))
  offer = planner.confirm(certificate)
  planner.interrupt()
  expect planner.next_call(flight, start) is none

  planner.record(certificate, :booked(offer))
  expect planner.next_call(flight, start) == :release("r-2-1")
}

test "the other holds outlast a nonrefundable confirmation that could still arrive" {
  var planner = holding(nonrefundable(5, 90), nonrefundable(8, 600))
  _ = planner.confirm(certificate)
  planner.record(certificate, :no_answer("500"))
  expect planner.next_call(flight, start) is none
  expect planner.next_call(certificate, start) == :release("r-1-1")

  planner.record(certificate, :no_answer("500"))
  expect planner.next_call(flight, start.plus(59s)) is none
  expect planner.next_call(flight, start.plus(60s)) == :release("r-2-1")
}

test "a refusal can move a booking, whose fee is then recorded" {
  var planner = holding(with_fee(5, 25), nonrefundable(8, 600))
  planner.book(certificate)
  _ = planner.confirm(flight)
  planner.record(flight, :closed(0))
  expect planner.ask(flight) == (8, 15)
  expect planner.next_call(certificate, start) is none

  planner.turn_down(flight)
  expect planner.next_call(certificate, start) is some(:cancel(_))
  planner.record(certificate, :closed(25))
  expect planner.charges == [Charge { event: certificate, reference: "r-1-1", fee: 25 }]
}

test "a fee that comes with a refusal or a release is reported" {
  var planner = holding(with_fee(5, 25), nonrefundable(8, 600))
  _ = planner.confirm(certificate)
  planner.record(certificate, :closed(3))
  planner.interrupt()
  expect planner.next_call(flight, start) == :release("r-2-1")
  planner.record(flight, :closed(7))
  expect planner.outcome().charges == [
    Charge { event: certificate, reference: "r-1-1", fee: 3 },
    Charge { event: flight, reference: "r-2-1", fee: 7 },
  ]
}

test "a cancellation that isn't answered with its fee is reported as unsettled" {
  var planner = holding(with_fee(5, 25), nonrefundable(8, 600))
  planner.book(certificate)
  _ = planner.confirm(flight)
  planner.record(flight, :closed(0))
  _ = planner.ask(flight)
  planner.turn_down(flight)
  expect planner.next_call(certificate, start) is some(:cancel(_))

  planner.record(certificate, each(Reply.no_answer("500"), :unavailable, :booked(with_fee(5, 25))))
  outcome = planner.outcome()
  expect outcome.ending is :halted(:provider_failed(0, _))
  expect outcome.unsettled[certificate] == ["r-1-1"] and outcome.charges.is_empty()
}

test "a nonrefundable booking stays, and is named in the conflict" {
  var planner = holding(nonrefundable(5, 90), nonrefundable(8, 600))
  planner.book(certificate)
  _ = planner.confirm(flight)
  planner.record(flight, :closed(0))
  _ = planner.ask(flight)
  planner.turn_down(flight)

  outcome = planner.outcome()
  expect outcome.ending is :halted(:conflict(conflict))
    and conflict.requirements.has(:booked_on(certificate, 5))
  expect booking_of(outcome, certificate)?.reference == "r-1-1"
}

test "a confirmation whose reply was lost still counts" {
  var planner = holding(free(5), nonrefundable(8, 600))
  planner.book(certificate)
  offer = planner.confirm(flight)
  planner.record(flight, :no_answer("timed out"))
  expect planner.next_call(certificate, start) is none
  expect planner.next_call(flight, start) == :release("r-2-1")

  planner.record(flight, :booked(offer))
  expect planner.outcome().ending == :confirmed([5, 8])
}

test "a booking for another date than was held isn't an itinerary" {
  var planner = holding(free(5), nonrefundable(8, 600))
  planner.book(certificate)
  _ = planner.confirm(flight)
  planner.record(flight, :booked(nonrefundable(30, 600)))
  _ = planner.next_call(flight, start)
  planner.record(flight, :booked(nonrefundable(30, 600)))
  expect planner.outcome().ending is :halted(:provider_failed(1, _))
  expect booking_of(planner.outcome(), flight)?.offer.date == 30
}

test "a hold that turns out to be booked beside a movable booking stops the run, which shows both" {
  var planner = two_events()
  earlier = Reservation { reference: "earlier", offer: free(70) }
  budget = Budget(0, ["certificate", "flight"])
  planner.allow_cancellations(budget, [Booked { event: flight, reservation: earlier }])
  _ = planner.ask(flight)
  planner.record(flight, :no_answer("timed out"))
  expect planner.next_call(flight, start) == :release("r-2-1")

  planner.record(flight, :booked(free(8)))
  expect planner.next_call(flight, start) is none and planner.next_cancellation(start) is none
  outcome = planner.outcome()
  expect outcome.ending is :halted(:provider_failed(1, _))
  expect outcome.bookings.map(booked => booked.reservation.reference) == ["r-2-1", "earlier"]
}

test "a provider that always refuses is given up on" {
  var planner = two_events()
  planner.hold(certificate, nonrefundable(5, 90))
  for _ in 0..3 {
    planner.hold(flight, free(8))
    _ = planner.confirm(flight)
    planner.record(flight, :closed(0))
  }

  expect planner.halt is some(:provider_failed(1, _))
}

test "the plan keeps the date of a confirmation that's under way, until it's refused" {
  // Event 2 is a flight, 21 days after the second of two visits to a vet.
  requirements: List<Requirement> = [:not_before(0, 0), :not_before(1, 0), :min_gap(1, 2, 21)]
  var planner = Planner(requirements, [Address("vet"), Address("vet"), Address("air")], "r")
  planner.hold(1, free(0))
  planner.hold(0, free(1))
  planner.hold(2, free(21))
  for event in 0..3 { _ = planner.confirm(event) }

  planner.record(2, :closed(0))
  planner.hold(2, free(40))
  expect planner.plan == [1, 0, 40]
  for event in 0..2 { planner.record(event, :closed(0)) }
  expect planner.plan == [0, 1, 40]
}

// ## Holds that run out

test "a hold that's about to run out on either clock is replaced before anything is confirmed" {
  var planner = two_events()
  planner.hold(certificate, nonrefundable(5, 90))
  _ = planner.ask(flight)
  planner.record(flight, :held(nonrefundable(8, 600), 2m))

  later = start.plus(1m)
  now = each(Instant { ..start, wall: later.wall }, Instant { ..start, monotonic: later.monotonic })
  expect planner.next_call(certificate, now) is none
  expect planner.next_call(flight, now) == :release("r-2-1")
  planner.record(flight, :closed(0))
  expect planner.next_call(flight, now) == :hold("r-2-2", Span { first: 8, last: 15 })
  planner.record(flight, :held(nonrefundable(8, 600), 2m))
  expect planner.next_call(certificate, now) is some(:confirm(_))
}

test "a provider whose holds are always too short is given up on" {
  var planner = two_events()
  for _ in 0..3 {
    _ = planner.ask(flight)
    planner.record(flight, :held(free(8), 30s))
    expect planner.next_call(flight, start) is some(:release(_))
    planner.record(flight, :closed(0))
  }

  expect planner.outcome().ending is :halted(:provider_failed(1, _))
}

test "holds may run short any number of times while the search makes progress" {
  var planner = two_events()
  for date in 8..14 {
    _ = planner.ask(flight)
    planner.record(flight, :held(free(date), 30s))
    expect planner.next_call(flight, start) is some(:release(_))
    planner.record(flight, :closed(0))
  }

  expect planner.ask(flight) == (13, 60)
}

// ## Against model providers, for three events in two weeks

type ModelEvent = Int where 0 <= it <= 2
type SmallNumber = Int where 0 <= it <= 5

data ModelGap { from: ModelEvent, to: ModelEvent, min_days: SmallNumber, slack: SmallNumber }

data ModelProvider {
  is_taken: [Bool; 14],
  is_refundable: Bool,
  fee: SmallNumber,
  loses_first_hold: Bool,  // it refuses its first confirmation, and gives that date to someone else
}

data Desk {
  provider: ModelProvider,
  hold: Reservation? = none,
  booking: Reservation? = none,
  turned_down: Text? = none,  // a request that found no date, until it's released
}

data World { desks: List<Desk>, fees_charged: Int = 0 }

fn World.answer(edit self, event: Size, call: Call) -> Reply {
  if call is :confirm(_) and not @desks[event].provider.is_refundable {
    expect @desks.all(desk => desk.hold is not none or desk.booking is not none)
  }

  edit desk = @desks[event]
  match call {
    :hold(reference, window) => {
      expect desk.hold is none and desk.booking is none and desk.turned_down is none
      for date in window.first..=window.last {
        if desk.provider.is_taken[date] { continue }
        fee = Fee(calls.Money.units(desk.provider.fee))
        offer = Offer { date, is_refundable: desk.provider.is_refundable, cancellation_fee: fee }
        desk.hold = Reservation { reference, offer }
        return :held(offer, 10m)
      }

      desk.turned_down = reference
      :unavailable
    }
    :confirm(hold) => {
      expect desk.hold.take() == hold
      if replace(edit desk.provider.loses_first_hold, false) {
        desk.provider.is_taken[hold.offer.date] = true
        return :closed(0)
      }

      desk.booking = hold
      :booked(hold.offer)
    }
    :release(reference) => {
      expect (desk.hold.take()?.reference else desk.turned_down.take()) == reference
      :closed(0)
    }
    :cancel(booking) => {
      expect desk.booking.take() == booking and desk.provider.is_refundable
      @fees_charged += desk.provider.fee
      :closed(booking.offer.cancellation_fee)
    }
  }
}

// Tries every schedule that the calendars still allow, earliest first.
fn World.first_schedule(self, gaps: [ModelGap]) -> List<Day>? {
  for code in 0..14 * 14 * 14 {
    dates: List<Day> = [code / 196, code / 14 % 14, code % 14]
    var fits = gaps.all(gap => 0 <= dates[gap.to] - dates[gap.from] - gap.min_days <= gap.slack)
    for event, desk in @desks {
      if desk.provider.is_taken[dates[event]] { fits = false }
      if desk.booking is some(booking) and booking.offer.date != dates[event] { fits = false }
    }

    if fits { return dates }
  }

  none
}

// Runs the planner to its end. `order` chooses which call is answered next, and the run is
// interrupted after `stop_after` replies.
fn play(edit world: World, gaps: [ModelGap], order: [u8], stop_after: Int) -> Outcome {
  var requirements = List<Requirement>()
  for event in 0..3 {
    requirements.append([:not_before(event, 0), :not_after(event, 13)])
  }

  for gap in gaps {
    requirements.push(:min_gap(gap.from, gap.to, gap.min_days))
    requirements.push(:max_gap(gap.from, gap.to, gap.min_days + gap.slack))
  }

  var planner = Planner(requirements, apart(3), "r"), under_way = List<(Size, Call)>(), replies = 0
  loop {
    if replies == stop_after { planner.interrupt() }
    for event in 0..3 {
      if planner.next_call(event, start) is some(call) { under_way.push((event, call)) }
    }

    if under_way.is_empty() { break }
    (event, call) = under_way.remove(Int(order.get(replies) else 0) % under_way.size)
    planner.record(event, world.answer(event, call))
    replies += 1
    expect replies < 200
  }

  outcome = planner.outcome()
  expect world.desks.all(desk => desk.hold is none and desk.turned_down is none)
  expect outcome.bookings == calls.by_event(world.desks.map(desk => desk.booking))
  expect outcome.charges.sum(charge => charge.fee.units) == world.fees_charged
  outcome
}

test "it books the earliest schedule, or there is none" (
  providers: [ModelProvider; 3],
  gaps: [ModelGap; 3],
  order: List<u8>,
) {
  // Random gaps mostly conflict, so each journey is also tried as a chain and with fewer of them.
  chain = [ModelGap { ..gaps[0], from: 0, to: 1 }, ModelGap { ..gaps[1], from: 1, to: 2 }]
  for tried in [chain[..], gaps[..1], gaps[..2], gaps[..]] {
    var world = World { desks: providers.map(provider => Desk { provider }) }
    match play(edit world, tried, order, -1).ending {
      :confirmed(dates) => {
        expect world.desks.all(desk => desk.booking is not none)
        expect world.first_schedule(tried) == dates
      }
      :called_off => panic("the plan has events")
      :halted(halt) => {
        expect halt is :conflict(_) and world.first_schedule(tried) is none
        expect world.desks.all(desk => desk.booking is none or not desk.provider.is_refundable)
      }
    }
  }
}

test "an interruption at any point leaves no hold, and hides no booking or fee" (
  providers: [ModelProvider; 3],
  gap: ModelGap,
  order: List<u8>,
) {
  for stop_after in 0..20 {
    var world = World { desks: providers.map(provider => Desk { provider }) }
    _ = play(edit world, [ModelGap { ..gap, from: 0, to: 1 }], order, stop_after)
  }
}
