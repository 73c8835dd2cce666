const certificate = 0
const flight = 1
const start = Instant { wall: Moment.epoch(), monotonic: MonotonicTime.distant_past() }

// Both are in days 0 to 60, and the flight is 1 to 10 days after the certificate.
fn two_events() -> Planner {
  Planner(
    [
      :not_before(certificate, 0),
      :not_after(certificate, 60),
      :not_after(flight, 60),
      :min_gap(certificate, flight, 1),
      :max_gap(certificate, flight, 10),
    ],
    2,
    "r",
  )
}

fn free(date: Day) -> Offer { Offer { date, is_refundable: true, cancellation_fee: 0 } }

fn with_fee(date: Day, fee: Fee) -> Offer { Offer { ..free(date), cancellation_fee: fee } }

fn nonrefundable(date: Day, fee: Fee) -> Offer {
  Offer { date, is_refundable: false, cancellation_fee: fee }
}

// Starts the event's next call, which has to ask for a hold, and returns its window.
fn Planner.ask(edit self, event: Size) -> (Int, Int) {
  some(:hold(_, window)) = @next_call(event, start) else panic("expected a request for a hold")
  (window.first, window.last)
}

fn Planner.hold(edit self, event: Size, offer: Offer) {
  _ = @ask(event)
  @record(event, :held(offer, 10m))
}

// Starts the event's next call, which has to be a confirmation, and returns the offer.
fn Planner.confirm(edit self, event: Size) -> Offer {
  some(:confirm(hold)) = @next_call(event, start) else panic("expected a confirmation")
  hold.offer
}

fn Planner.book(edit self, event: Size) {
  offer = @confirm(event)
  @record(event, :booked(offer))
}

fn holding(first: Offer, second: Offer) -> Planner {
  var planner = two_events()
  planner.hold(certificate, first)
  planner.hold(flight, second)
  planner
}

// ## Searching

test "every provider is asked at once, and only once" {
  var planner = two_events()
  expect planner.ask(certificate) == (0, 59)
  expect planner.ask(flight) == (1, 60)
  expect planner.next_call(certificate, start) is none
}

test "a hold narrows the other windows at both ends" {
  var planner = two_events()
  planner.hold(certificate, free(5))
  expect planner.ask(flight) == (6, 15)
}

test "a hold that leaves no room is released before its provider is asked again" {
  var planner = two_events()
  planner.hold(certificate, free(5))
  _ = planner.ask(flight)
  planner.record(flight, :unavailable)
  expect planner.ask(flight) == (16, 60)
  expect planner.next_call(certificate, start) == :release("r-1-1")
  expect planner.next_call(certificate, start) is none

  planner.record(certificate, :closed(0))
  expect planner.next_call(certificate, start) == :hold("r-1-2", Span { first: 6, last: 59 })
}

test "a hold that arrives after the plan has moved on is released" {
  var planner = two_events()
  _ = planner.ask(certificate)
  planner.hold(flight, free(40))
  planner.record(certificate, :held(free(5), 10m))
  expect planner.next_call(certificate, start) == :release("r-1-1")
}

test "a hold that arrives after a conflict is released" {
  var planner = two_events()
  _ = planner.ask(certificate)
  _ = planner.ask(flight)
  planner.record(flight, :unavailable)
  expect planner.halt is some(:conflict(_))

  planner.record(certificate, :held(free(0), 10m))
  expect planner.next_call(certificate, start) == :release("r-1-1")
}

test "a request with no answer, or with a date outside its window, is released" {
  var planner = two_events()
  _ = planner.ask(flight)
  planner.record(flight, each(Reply.no_answer("timed out"), :held(free(0), 10m), :closed(0)))
  expect planner.halt is some(:provider_failed(1, _))
  expect planner.next_call(flight, start) == :release("r-2-1")
  expect planner.next_call(certificate, start) is none
}

test "an event that the user has booked only narrows the others" {
  var planner = Planner([:booked_on(0, 7), :min_gap(0, 1, 21), :max_gap(0, 1, 30)], 2, "r")
  expect planner.next_call(0, start) is none
  expect planner.ask(1) == (28, 37)
}

// ## Confirming

test "nothing is confirmed until every event has a date" {
  var planner = two_events()
  planner.hold(certificate, each(free(5), nonrefundable(5, 10)))
  expect planner.next_call(certificate, start) is none
  _ = planner.ask(flight)
  expect planner.next_call(certificate, start) is none
}

test "holds that are free to cancel are confirmed together" {
  var planner = holding(free(5), free(8))
  expect planner.confirm(flight) == free(8)
  expect planner.confirm(certificate) == free(5)
}

test "the hold with less at stake is confirmed first, and alone" {
  (first, second) = each(
    (free(5), with_fee(8, 1)),
    (with_fee(5, 1), with_fee(8, 2)),
    (with_fee(5, 900), nonrefundable(8, 2)),
    (nonrefundable(5, 2), nonrefundable(8, 2)),
  )
  var planner = holding(first, second)
  expect planner.next_call(flight, start) is none
  _ = planner.confirm(certificate)
  expect planner.next_call(flight, start) is none

  planner.record(certificate, :booked(first))
  planner.book(flight)
  expect planner.outcome().ending == :confirmed([5, 8])
}

test "no hold is released while something nonrefundable is being confirmed" {
  var planner = holding(nonrefundable(5, 90), nonrefundable(8, 600))
  offer = planner.confirm(certificate)
  planner.stop(:interrupted)
  expect planner.next_call(flight, start) is none

  planner.record(certificate, :booked(offer))
  expect planner.next_call(flight, start) == :release("r-2-1")
}

test "a refusal can move a booking, whose fee is then recorded" {
  var planner = holding(with_fee(5, 25), nonrefundable(8, 600))
  planner.book(certificate)
  _ = planner.confirm(flight)
  planner.record(flight, :closed(0))
  expect planner.ask(flight) == (8, 15)
  expect planner.next_call(certificate, start) is none

  planner.record(flight, :unavailable)
  expect planner.next_call(certificate, start) is some(:cancel(_))
  planner.record(certificate, :closed(25))
  expect planner.charges == [Charge { event: certificate, reference: "r-1-1", fee: 25 }]
}

test "a nonrefundable booking stays, and is named in the conflict" {
  var planner = holding(nonrefundable(5, 90), nonrefundable(8, 600))
  planner.book(certificate)
  _ = planner.confirm(flight)
  planner.record(flight, :closed(0))
  _ = planner.ask(flight)
  planner.record(flight, :unavailable)

  outcome = planner.outcome()
  expect outcome.ending is :halted(:conflict(conflict)) and conflict.has(:booked_on(certificate, 5))
  expect outcome.bookings[certificate]?.reference == "r-1-1"
}

test "a confirmation whose reply was lost still counts" {
  var planner = holding(free(5), nonrefundable(8, 600))
  planner.book(certificate)
  offer = planner.confirm(flight)
  planner.record(flight, :no_answer("timed out"))
  expect planner.next_call(certificate, start) is none
  expect planner.next_call(flight, start) == :release("r-2-1")

  planner.record(flight, :booked(offer))
  expect planner.outcome().ending == :confirmed([5, 8])
}

test "a booking for another date than was held isn't an itinerary" {
  var planner = holding(free(5), nonrefundable(8, 600))
  planner.book(certificate)
  _ = planner.confirm(flight)
  planner.record(flight, :booked(nonrefundable(30, 600)))
  _ = planner.next_call(flight, start)
  planner.record(flight, :booked(nonrefundable(30, 600)))
  expect planner.outcome().ending is :halted(:provider_failed(1, _))
  expect planner.outcome().bookings[flight]?.offer.date == 30
}

test "a provider that always refuses is given up on" {
  var planner = two_events()
  planner.hold(certificate, nonrefundable(5, 90))
  for _ in 0..3 {
    planner.hold(flight, free(8))
    _ = planner.confirm(flight)
    planner.record(flight, :closed(0))
  }

  expect planner.halt is some(:provider_failed(1, _))
}

// ## Holds that run out

test "a hold that's about to run out on either clock is replaced before anything is confirmed" {
  var planner = two_events()
  planner.hold(certificate, nonrefundable(5, 90))
  _ = planner.ask(flight)
  planner.record(flight, :held(nonrefundable(8, 600), 2m))

  later = start.plus(1m)
  now = each(Instant { ..start, wall: later.wall }, Instant { ..start, monotonic: later.monotonic })
  expect planner.next_call(certificate, now) is none
  expect planner.next_call(flight, now) == :release("r-2-1")
  planner.record(flight, :closed(0))
  expect planner.next_call(flight, now) == :hold("r-2-2", Span { first: 8, last: 15 })
  planner.record(flight, :held(nonrefundable(8, 600), 2m))
  expect planner.next_call(certificate, now) is some(:confirm(_))
}

test "a provider whose holds are always too short is given up on" {
  var planner = two_events()
  for _ in 0..3 {
    _ = planner.ask(flight)
    planner.record(flight, :held(free(8), 30s))
    expect planner.next_call(flight, start) is some(:release(_))
    planner.record(flight, :closed(0))
  }

  expect planner.outcome().ending is :halted(:provider_failed(1, _))
}
