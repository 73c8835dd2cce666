// Fake providers that follow PROVIDERS.md, and check the rules of NOTES.md at every call.
import json
import server/scenarios { FakeResponse, PeerRequest, Peers }

// One event's calendar and terms. Its peer has the event's name.
pub data Service {
  dates: List<Text>,
  is_refundable: Bool = true,
  fee: Int = 0,
  hold_time: Duration = 15m,
  hold_delay_ms: Int = 0,
  refuses: List<Text> = [],  // dates that it holds, and then sells to someone else
}

pub type Status = held | booked | closed

pub data Record {
  event: Text,
  status: Status,
  date: Text = "",
  expiry: Moment = Moment.epoch(),
  charged: Int = 0,
}

pub shared type Providers {
  pub services: Map<Text, Service>,
  pub records: Map<Text, Record> = Map(),
}

// Returns "event date" for each reservation with this status, in order.
pub fn Providers.list(self, status: Status) -> List<Text> {
  @records.values()
    .filter(record => record.status == status)
    .map(record => "{record.event} {record.date}")
    .sorted()
}

pub Providers is Peers {
  fn respond(edit self, request: PeerRequest) -> FakeResponse {
    for _, edit record in @records {
      if record.status is :held and record.expiry <= request.at { record.status = :closed }
    }

    match request.route {
      ["GET", "reservations"] => @leftovers(request)
      ["PUT", "reservations", reference] => @hold(reference, request)
      ["POST", "reservations", reference, action] => @act(reference, action, request)
      else => FakeResponse { status: 404 }
    }
  }
}

fn Providers.leftovers(self, request: PeerRequest) -> FakeResponse {
  if request.query.get("journey") != "biscuit" or request.query.get("event") != request.peer {
    return FakeResponse { body: "[]" }
  }

  var items = List<Text>()
  for reference, record in @records {
    if is_live(record, request.peer) {
      items.push(
        json.object().put("reference", reference).put("status", record.status.name).finish()
      )
    }
  }

  FakeResponse { body: "[{items.join(", ")}]" }
}

fn Providers.hold(edit self, reference: Str, request: PeerRequest) -> FakeResponse {
  expect request.text_at("event") == request.peer
  service = @services.get(request.peer) else panic("every peer has a service")
  if not @records.has(reference) {
    date = service.dates.first_where(date => {
      request.text_at("earliest") <= date <= request.text_at("latest")
        and not @records.any((_, record) => is_live(record, request.peer) and record.date == date)
    }) else return FakeResponse { body: `{"status": "unavailable"}` }

    expiry = request.at + service.hold_time
    @records[reference] = Record { event: request.peer, status: :held, date, expiry }
  }

  FakeResponse { body: @state(reference, request.at), delay_ms: service.hold_delay_ms }
}

fn is_live(record: Record, event: Str) -> Bool {
  record.event == event and record.status != :closed
}

fn Providers.act(edit self, reference: Str, action: Str, request: PeerRequest) -> FakeResponse {
  event = request.peer
  var record = @records.get(reference) else Record { event, status: :closed }
  edit service = @services.get(event) else panic("every peer has a service")
  match (action, record.status) {
    ("confirm", :held) if service.refuses.has(record.date) => {
      service.dates.retain(date => date != record.date)
      record.status = :closed
    }
    ("confirm", :held) => {
      @check_confirmation(event)
      record.status = :booked
    }
    ("release", :held) => record.status = :closed
    ("cancel", :booked) => {
      expect service.is_refundable
      record = Record { ..record, status: :closed, charged: service.fee }
    }
    else => {}
  }

  @records[reference] = record
  FakeResponse { body: @state(reference, request.at) }
}

fn Providers.check_confirmation(self, event: Str) {
  // No event is booked twice.
  expect not @records.any((_, record) => record.event == event and record.status is :booked)

  // Nothing nonrefundable is confirmed until every other event is held or booked.
  if @services.get(event)?.is_refundable == false {
    for other, _ in @services { expect @records.any((_, record) => is_live(record, other)) }
  }
}

fn Providers.state(self, reference: Str, now: Moment) -> Text {
  record = @records.get(reference) else panic("it has just been recorded")
  service = @services.get(record.event) else panic("every peer has a service")
  terms = `"date": "`
    + record.date
    + `", `
    + "\"refundable\": {service.is_refundable}, \"cancellation_fee\": {service.fee}"
  fields = match record.status {
    :held => "{terms}, \"seconds_left\": {(record.expiry - now).seconds()}"
    :booked => terms
    :closed => "\"fee_charged\": {record.charged}"
  }

  "\{\"status\": \"{record.status.name}\", {fields}}"
}
