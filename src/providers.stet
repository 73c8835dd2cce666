// Calls to a provider over HTTP. PROVIDERS.md describes the API.
import json { Json }
import time
import web
import ./calls { Call, Fee, Offer, Reply }
import ./instants { Instant }
import ./journeys { Journey }
import ./schedule { Span }

// The planner's safety margin has to cover both of these.
pub const call_time_limit = 30s  // for a call and all its retries
pub const max_call_delay = 30s   // how long after it was sent a call may still take effect

const retry = web.Retry {
  statuses: [429, 500, 502, 503, 504],
  time_limit: call_time_limit,
  keep_last_response: true,
}

// The provider of one event.
pub type Provider { api: web.Client, journey: Text, event: Text, currency: Text }

// Returns none for an event that the user has booked.
pub fn of_event(journey: Journey, event: Size) -> Provider? {
  :provider(site, _) | :former(site, _) = journey.events[event].source else return none
  Provider(site, journey, event)
}

fn Provider.new(site: web.Site, journey: Journey, event: Size) -> Provider {
  Provider {
    api: web.Client { site, timeout: 10s, retry },
    journey: journey.name,
    event: journey.events[event].name,
    currency: journey.currency,
  }
}

data HoldRequest is Json {
  journey: Text,
  event: Text,
  currency: Text,
  earliest: time.Date,
  latest: time.Date,
}

// Every call about a reservation is answered with its state.
type State = held(Held) | booked(Booked) | unavailable | closed(Closed)
State is Json { tag = :member("status") }

data Held { date: time.Date, refundable: Bool, cancellation_fee: Fee, seconds_left: u32 }
data Booked { date: time.Date, refundable: Bool, cancellation_fee: Fee }
data Closed { fee_charged: Fee }

pub fn Provider.ask(self, call: Call) -> Reply {
  state = match call {
    :hold(reference, window) => @put_hold(reference, window)
    :confirm(hold) => @post_by(instants.now().plus(call_time_limit), hold.reference, "confirm")
    :release(reference) => @post(reference, "release")
    :cancel(booking) => @post(booking.reference, "cancel")
  } catch e {
    return :no_answer(e.operator_message())
  }

  reply_from(state)
}

// Cancels a booking that may only go while other events are held, so no try is sent after
// `deadline`.
pub fn Provider.cancel_by(self, deadline: Instant, reference: Str) -> Reply {
  state = @post_by(deadline, reference, "cancel") catch e {
    return :no_answer(e.operator_message())
  }

  reply_from(state)
}

fn reply_from(state: State) -> Reply {
  match state {
    :held(held) => :held(
      offer(held.date, held.refundable, held.cancellation_fee),
      Duration.from_seconds(held.seconds_left),
    )
    :booked(booked) => :booked(offer(booked.date, booked.refundable, booked.cancellation_fee))
    :unavailable => :unavailable
    :closed(closed) => :closed(closed.fee_charged)
  }
}

fn offer(date: time.Date, is_refundable: Bool, cancellation_fee: Fee) -> Offer {
  Offer { date: date.day_number(), is_refundable, cancellation_fee }
}

fn Provider.put_hold(self, reference: Str, window: Span) -> State {
  body = json.encode(HoldRequest {
    journey: @journey,
    event: @event,
    currency: @currency,
    earliest: time.Date.from_day_number(window.first),
    latest: time.Date.from_day_number(window.last),
  })

  request = web.Request { method: "PUT", body: :json(body), effect: :repeatable }
  @api.request("/reservations/{reference}", request).parse_json<State>()
}

// The client's time limit stops while the machine is asleep, but the other events' holds go on
// running out. So each try looks at the wall clock too.
fn Provider.post_by(self, deadline: Instant, reference: Str, action: Str) -> State {
  request = web.Request { method: "POST", effect: :repeatable }
  single_tries = web.Client { ..@api, retry: none }
  sent = web.with_retries(request, retry, () => {
    if not instants.now().is_before(deadline) { return :invalid("it's too late to {action}") }
    single_tries.send("/reservations/{reference}/{action}", request)
  })

  sent.require_success(request).parse_json<State>()
}

fn Provider.post(self, reference: Str, action: Str) -> State {
  request = web.Request { method: "POST", effect: :repeatable }
  @api.request("/reservations/{reference}/{action}", request).parse_json<State>()
}

pub data Leftover is Json { reference: Text, status: LeftoverStatus }
pub type LeftoverStatus = held | booked

// Returns this event's holds and bookings, whichever run made them.
pub fn Provider.list(self) -> List<Leftover> {
  @api.get_json<List<Leftover>>("/reservations?journey={@journey}&event={@event}")
}
