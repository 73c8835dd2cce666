// Fake providers that follow PROVIDERS.md, and check the rules of NOTES.md at every call.
import json
import server/scenarios { FakeResponse, PeerRequest, Peers }

// One event's calendar and terms. Events at one peer compete for its appointments.
pub data Service {
  dates: List<Text>,    // a date is listed once for each appointment
  peer: Text? = none,   // if it doesn't have the service's name
  event: Text? = none,  // likewise
  is_in_file: Bool = true,
  is_refundable: Bool = true,
  fee: Int = 0,
  hold_time: Duration = 15m,
  hold_delay_ms: Int = 0,
  breaks_off_holds: Bool = false,
  refuses: List<Text> = [],              // dates that it holds, and then sells to someone else
  release_fee: Int = 0,                  // which PROVIDERS.md doesn't allow
  release_answer: FakeResponse? = none,  // if it has one, a release gets that and has no effect
  cancel_answer: FakeResponse? = none,   // likewise
  declines_to_cancel: Bool = false,
  surcharge: Int = 0,  // what a cancellation costs on top of the fee that was quoted
}

pub type Status = held | booked | closed

pub data Record {
  service: Text,
  status: Status,
  date: Text = "",
  expiry: Moment = Moment.epoch(),
  journey: Text = "biscuit",  // the one that asked for it
  currency: Text = "EUR",
  charged: Int = 0,
  services_in_file: List<Text> = [],  // when it was asked for
  was_canceled_by_hand: Bool = false,
}

pub shared type Providers {
  pub services: Map<Text, Service>,
  pub records: Map<Text, Record> = Map(),
  pub journey: Text = "biscuit",  // the journey file's
  pub currency: Text = "EUR",     // likewise
  pub is_busy: Bool = false,      // the first try of each call is told to come back in two seconds
  pub tried: Set<List<Text>> = Set(),
  pub aliases: Map<Text, Text> = Map(),  // more names that peers answer to
  pub reply_delay_ms: Int = 0,           // between doing the work of any call and answering it
  pub calls: List<Text> = [],            // such as "vet list", "vet hold" and "vet cancel"
  pub allowance: Int? = none,            // what's left of the run's, if it has one
  pub is_rebooking: Bool = false,
  pub broken_call: Size? = none,  // the position in `calls` of one whose reply breaks off
}

// Returns "service date" for each reservation with this status, in order.
pub fn Providers.list(self, status: Status) -> List<Text> {
  @records.values()
    .filter(record => record.status == status)
    .map(record => "{record.service} {record.date}")
    .sorted()
}

pub fn Providers.peer_of(self, name: Str) -> Text { @services.get(name)?.peer else name }

pub fn Providers.peer_names(self) -> List<Text> {
  Set.of(@services.keys().map(name => @peer_of(name)) + @aliases.keys()).keys()
}

pub fn Providers.event_of(self, name: Str) -> Text { @services.get(name)?.event else name }

pub fn Providers.is_at(self, name: Str, peer: Str) -> Bool {
  @peer_of(name) == (@aliases.get(peer) else peer)
}

fn Providers.service_for(self, peer: Str, event: Str) -> Text? {
  @services.keys().first_where(name => @is_at(name, peer) and @event_of(name) == event)
}

pub Providers is Peers {
  fn respond(edit self, request: PeerRequest) -> FakeResponse {
    for _, edit record in @records {
      if record.status is :held and record.expiry <= request.at { record.status = :closed }
    }

    if @is_busy and not @tried.has(request.route) {
      @tried.add(request.route)
      return FakeResponse { status: 503, headers: [("retry-after", "2")] }
    }

    response = match request.route {
      ["GET", "reservations"] => @leftovers(request)
      ["PUT", "reservations", reference] => @hold(reference, request)
      ["POST", "reservations", reference, action] => @act(reference, action, request)
      else => FakeResponse { status: 404 }
    }

    if @broken_call == @calls.size - 1 { return broken_off(response) }
    FakeResponse { ..response, delay_ms: response.delay_ms + @reply_delay_ms }
  }
}

// Sends status 200, the whole reply's length and the start of its body, and drops the connection.
fn broken_off(response: FakeResponse) -> FakeResponse {
  FakeResponse {
    headers: [("content-length", "{response.body.size}"), ("connection", "close")],
    body: response.body.first_bytes(min(5, response.body.size - 1)),
  }
}

fn Providers.leftovers(edit self, request: PeerRequest) -> FakeResponse {
  @calls.push("{request.peer} list")
  name = @service_for(request.peer, request.query.get("event") else "")
    else return FakeResponse { body: "[]" }

  var items = List<Text>()
  for reference, record in @records {
    if is_live(record, name) and request.query.get("journey") == record.journey {
      items.push(
        json.object().put("reference", reference).put("status", record.status.name).finish()
      )
    }
  }

  FakeResponse { body: "[{items.join(", ")}]" }
}

fn Providers.hold(edit self, reference: Str, request: PeerRequest) -> FakeResponse {
  @calls.push("{request.peer} hold")
  name = @service_for(request.peer, request.text_at("event")) else panic("the wrong peer was asked")

  // Under any other name, a later run wouldn't find this reservation, and would book it again.
  expect request.text_at("journey") == @journey and request.text_at("currency") == @currency
  service = @services.get(name) else panic("it was just found")
  if not @records.has(reference) {
    date = service.dates.first_where(date => {
      request.text_at("earliest") <= date <= request.text_at("latest")
        and @count_taken(request.peer, date) < service.dates.count(listed => listed == date)
    }) else return FakeResponse { body: `{"status": "unavailable"}` }

    expiry = request.at + service.hold_time
    services_in_file = @services.keys().filter(other => @services.get(other)?.is_in_file == true)
    @records[reference] = Record {
      service: name,
      status: :held,
      date,
      expiry,
      journey: @journey,
      currency: @currency,
      services_in_file,
    }
  }

  response = FakeResponse { body: @state(reference, request.at), delay_ms: service.hold_delay_ms }
  if service.breaks_off_holds { broken_off(response) } else { response }
}

fn Providers.count_taken(self, peer: Str, date: Str) -> Int {
  @records.count((_, record) => {
    record.status != :closed and record.date == date and @is_at(record.service, peer)
  })
}

fn is_live(record: Record, name: Str) -> Bool {
  record.service == name and record.status != :closed
}

fn Providers.act(edit self, reference: Str, action: Str, request: PeerRequest) -> FakeResponse {
  @calls.push("{request.peer} {action}")
  var record = @records.get(reference)
    else Record { service: @first_service(request.peer), status: :closed }
  name = record.service
  expect @is_at(name, request.peer)
  edit service = @services.get(name) else panic("every event has a service")
  if action == "release" and service.release_answer is some(answer) { return answer }
  if action == "cancel" and service.cancel_answer is some(answer) { return answer }
  match (action, record.status) {
    ("confirm", :held) if service.refuses.has(record.date) => {
      service.dates.retain(date => date != record.date)
      record.status = :closed
    }
    ("confirm", :held) => {
      @check_confirmation(record)
      record.status = :booked
    }
    ("release", :held) => record = Record {
      ..record,
      status: :closed,
      charged: service.release_fee,
    }
    ("cancel", :booked) if not service.declines_to_cancel => {
      record = Record { ..record, status: :closed, charged: service.fee + service.surcharge }
      if @allowance is some(left) {
        expect service.fee <= left
        @allowance = left - record.charged
      } else {
        expect service.is_refundable
      }

      if @is_rebooking { @check_whole_itinerary(reference) }
    }
    else => {}
  }

  @records[reference] = record
  FakeResponse { body: @state(reference, request.at) }
}

// A reference that was never held is filed under this service.
fn Providers.first_service(self, peer: Str) -> Text {
  @services.keys().first_where(name => @is_at(name, peer)) else panic("no such peer")
}

fn Providers.check_confirmation(self, hold: Record) {
  owned = @records.values().filter(record => record.journey == hold.journey)

  // No event is booked twice, at any provider.
  expect not owned.any(
    record => @event_of(record.service) == @event_of(hold.service) and record.status is :booked
  )

  // Nothing nonrefundable is confirmed until every other event is held or booked.
  if @services.get(hold.service)?.is_refundable == false {
    for other in hold.services_in_file { expect owned.any(record => is_live(record, other)) }
  }
}

// No booking is given up unless every event in the file is held or booked without it.
fn Providers.check_whole_itinerary(self, canceled: Str) {
  for name, service in @services {
    if service.is_in_file {
      expect @records.any((reference, record) => reference != canceled and is_live(record, name))
    }
  }
}

fn Providers.state(self, reference: Str, now: Moment) -> Text {
  record = @records.get(reference) else panic("it has just been recorded")
  service = @services.get(record.service) else panic("every event has a service")
  terms = `"date": "`
    + record.date
    + `", `
    + "\"refundable\": {service.is_refundable}, \"cancellation_fee\": {service.fee}"
  fields = match record.status {
    :held => "{terms}, \"seconds_left\": {(record.expiry - now).seconds()}"
    :booked => terms
    :closed => "\"fee_charged\": {record.charged}"
  }

  "\{\"status\": \"{record.status.name}\", {fields}}"
}
