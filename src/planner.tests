import ./calls { Offer }

const certificate = 0
const flight = 1

// Both are in days 0 to 60, and the flight is 1 to 10 days after the certificate.
fn two_events() -> Planner {
  Planner(
    [
      :not_before(certificate, 0),
      :not_after(certificate, 60),
      :not_after(flight, 60),
      :min_gap(certificate, flight, 1),
      :max_gap(certificate, flight, 10),
    ],
    2,
    "r",
  )
}

fn free(date: Day) -> Offer { Offer { date, is_refundable: true, cancellation_fee: 0 } }

// Starts the event's next call, which has to ask for a hold, and returns its window.
fn Planner.ask(edit self, event: Size) -> (Int, Int) {
  some(:hold(_, window)) = @next_call(event) else panic("expected a request for a hold")
  (window.first, window.last)
}

fn Planner.hold(edit self, event: Size, offer: Offer) {
  _ = @ask(event)
  @record(event, :held(offer, 10m))
}

// ## Searching

test "every provider is asked at once, and only once" {
  var planner = two_events()
  expect planner.ask(certificate) == (0, 59)
  expect planner.ask(flight) == (1, 60)
  expect planner.next_call(certificate) is none
}

test "a hold narrows the other windows at both ends" {
  var planner = two_events()
  planner.hold(certificate, free(5))
  expect planner.ask(flight) == (6, 15)
}

test "a hold that leaves no room is released before its provider is asked again" {
  var planner = two_events()
  planner.hold(certificate, free(5))
  _ = planner.ask(flight)
  planner.record(flight, :unavailable)
  expect planner.ask(flight) == (16, 60)
  expect planner.next_call(certificate) == :release("r-1-1")
  expect planner.next_call(certificate) is none

  planner.record(certificate, :closed(0))
  expect planner.next_call(certificate) == :hold("r-1-2", Span { first: 6, last: 59 })
}

test "a hold that arrives after the plan has moved on is released" {
  var planner = two_events()
  _ = planner.ask(certificate)
  planner.hold(flight, free(40))
  planner.record(certificate, :held(free(5), 10m))
  expect planner.next_call(certificate) == :release("r-1-1")
}

test "a hold that arrives after a conflict is released" {
  var planner = two_events()
  _ = planner.ask(certificate)
  _ = planner.ask(flight)
  planner.record(flight, :unavailable)
  expect planner.halt is some(:conflict(_))

  planner.record(certificate, :held(free(0), 10m))
  expect planner.next_call(certificate) == :release("r-1-1")
}

test "a request with no answer, or with a date outside its window, is released" {
  var planner = two_events()
  _ = planner.ask(flight)
  planner.record(flight, each(Reply.no_answer("timed out"), :held(free(0), 10m), :closed(0)))
  expect planner.halt is some(:provider_failed(1, _))
  expect planner.next_call(flight) == :release("r-2-1")
  expect planner.next_call(certificate) is none
}

test "an event that the user has booked only narrows the others" {
  var planner = Planner([:booked_on(0, 7), :min_gap(0, 1, 21), :max_gap(0, 1, 30)], 2, "r")
  expect planner.next_call(0) is none
  expect planner.ask(1) == (28, 37)
}
