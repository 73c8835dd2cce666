// Calls to a provider over HTTP. PROVIDERS.md describes the API.
import json { Json }
import time
import web
import ./calls { Call, Fee, Offer, Reply }
import ./former_events { Recalled }
import ./instants { Instant }
import ./journeys { Journey }
import ./schedule { Span }

// The planner's safety margin has to cover both of these.
pub const call_time_limit = 30s  // for a call and all its retries
pub const max_call_delay = 30s   // how long after it was sent a call may still take effect

const retry = web.Retry {
  statuses: [429, 500, 502, 503, 504],
  time_limit: call_time_limit,
  keep_last_response: true,
}

// The provider of one event.
pub type Provider { api: web.Client, journey: Text, event: Text, currency: Text }

// Returns none for an event that the user has booked.
pub fn of_event(recalled: Recalled, event: Size) -> Provider? {
  :provider(site, _) = recalled.event(event).source else return none
  Provider(site, recalled.journey, recalled.name_of(event))
}

fn Provider.new(site: web.Site, journey: Journey, event: Str) -> Provider {
  Provider {
    api: web.Client { site, timeout: 10s },
    journey: journey.name,
    event,
    currency: journey.currency,
  }
}

data HoldRequest is Json {
  journey: Text,
  event: Text,
  currency: Text,
  earliest: time.Date,
  latest: time.Date,
}

// Every call about a reservation is answered with its state.
type State = held(HeldState) | booked(BookedState) | unavailable | closed(ClosedState)
State is Json { tag = :member("status") }

data HeldState { date: time.Date, refundable: Bool, cancellation_fee: Fee, seconds_left: u32 }
data BookedState { date: time.Date, refundable: Bool, cancellation_fee: Fee }
data ClosedState { fee_charged: Fee }

// No try is sent after `deadline`, which is for a call that's only safe while other events are
// held. A confirmation always has one.
pub fn Provider.ask(self, call: Call, deadline: Instant? = none) -> Reply {
  state = match call {
    :hold(reference, window) => @put_hold(reference, window, deadline)
    :confirm(hold) =>
      @post(hold.reference, "confirm", deadline else instants.now().plus(call_time_limit))
    :release(reference) => @post(reference, "release", deadline)
    :cancel(booking) => @post(booking.reference, "cancel", deadline)
  } catch e {
    return :no_answer(e.operator_message())
  }

  reply_from(state)
}

fn reply_from(state: State) -> Reply {
  match state {
    :held(held) => :held(
      offer(held.date, held.refundable, held.cancellation_fee),
      Duration.from_seconds(held.seconds_left),
    )
    :booked(booked) => :booked(offer(booked.date, booked.refundable, booked.cancellation_fee))
    :unavailable => :unavailable
    :closed(closed) => :closed(closed.fee_charged)
  }
}

fn offer(date: time.Date, is_refundable: Bool, cancellation_fee: Fee) -> Offer {
  Offer { date: date.day_number(), is_refundable, cancellation_fee }
}

fn Provider.put_hold(self, reference: Str, window: Span, deadline: Instant?) -> State {
  body = json.encode(HoldRequest {
    journey: @journey,
    event: @event,
    currency: @currency,
    earliest: time.Date.from_day_number(window.first),
    latest: time.Date.from_day_number(window.last),
  })

  request = web.Request { method: "PUT", body: :json(body), effect: :repeatable }
  @send("/reservations/{reference}", request, deadline).parse_json<State>()
}

fn Provider.post(self, reference: Str, action: Str, deadline: Instant?) -> State {
  request = web.Request { method: "POST", effect: :repeatable }
  @send("/reservations/{reference}/{action}", request, deadline).parse_json<State>()
}

pub data Leftover is Json { reference: Text, status: LeftoverStatus }
pub type LeftoverStatus = held | booked

// Returns this event's holds and bookings, whichever run made them.
pub fn Provider.list(self) -> List<Leftover> {
  request = web.Request { headers: [("accept", "application/json")], decompress: true }
  @send("/reservations?journey={@journey}&event={@event}", request).parse_json<List<Leftover>>()
}

// Makes any call, with its retries. None of them is sent after `deadline`.
fn Provider.send(self, path: Url, request: web.Request, deadline: Instant? = none) -> web.Response {
  sent = web.with_retries(request, retry, () => {
    // The retries' time limit stops while the machine is asleep, but the other events' holds go on
    // running out. So this looks at the wall clock too.
    if deadline is some(limit) and not instants.now().is_before(limit) {
      return :invalid("it's too late to send it")
    }

    // The library doesn't repeat a write whose status has come, but our answer is in the body.
    result = @api.send(path, request)
    if broke_off(result) { :lost(:unusable_body) } else { result }
  })

  sent.require_success(request)
}

fn broke_off(result: web.SendResult) -> Bool {
  :response(response) = result else return result is :truncated(_, _)

  // If a body has no length, only its JSON can show that the connection closed too soon.
  if response.ok() and response.maybe_truncated {
    _ = response.json() catch _ { return true }
  }

  response.truncated
}
