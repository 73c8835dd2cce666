// The journey that most tests of `rebook` and `cancel` start from: a vaccination, a certificate, a
// flight and boarding, with the edits that they make to its file.
import json
import server/scenarios { CommandResult, Peers, peer_address, run_command, write_file }
import ./fake_providers { Providers, Service }
import ./scenes { change_service, in_2027, no_fees, times_told, with_tool }

with scenarios, Peers = usual_providers()

pub fn usual_providers() -> Providers {
  flight = Service { dates: [], event: "flight", is_refundable: false }
  Providers {
    services: Map.of_pairs([
      ("vaccination", Service { dates: in_2027("04-06 04-13 04-20 04-27"), peer: "vet" }),
      ("certificate", Service { dates: in_2027("04-28 05-12 05-26"), peer: "ministry", fee: 25 }),
      ("a", Service { ..flight, dates: in_2027("05-03 05-17 05-31"), fee: 640 }),
      ("b", Service { ..flight, dates: in_2027("05-04"), fee: 700 }),
      ("boarding", Service { dates: in_2027("05-04 05-18 06-01"), peer: "kennel", fee: 15 }),
    ]),
    aliases: Map.of_pairs([("new_a", "a")]),
  }
}

// For a test that plays more than one scene.
pub fn reset_providers() {
  Peers.services = usual_providers().services
  Peers.records.clear()
  Peers.allowance = none
  Peers.is_rebooking = false
  Peers.reply_delay_ms = 0
}

pub data File {
  airline: Text = "a",
  earliest_flight: Text = "04-01",
  max_certificate_days: Int = 10,
  has_boarding: Bool = true,
  vaccinated_on: Text? = none,
  currency: Text = "EUR",
}

pub const put_off = File { earliest_flight: "05-15" }

pub fn gap(from: Str, to: Str, min_days: Int, max_days: Int = 999) -> Text {
  json.object()
    .put("from", from)
    .put("to", to)
    .put("min_days", min_days)
    .put("max_days", max_days)
    .finish()
}

pub fn event_at(name: Str, peer: Str, earliest: Str = "04-01") -> Text {
  json.object()
    .put("name", name)
    .put("provider", peer_address(peer))
    .put("earliest", "2027-{earliest}")
    .finish()
}

pub fn write_journey(events: [Text], gaps: [Text], currency: Str = "EUR") {
  Peers.currency = currency
  write_file(
    "move.json",
    `{"journey": "biscuit", "earliest": "2027-04-01", "latest": "2027-06-30",`
      + " \"currency\": \"{currency}\", \"events\": [{events.join(", ")}], \"gaps\": [{gaps.join(", ")}]}",
  )
}

pub fn File.write(self) {
  for name in ["a", "b"] {
    change_service(name, service => service.is_in_file = Peers.is_at(name, @airline))
  }

  change_service("boarding", service => service.is_in_file = @has_boarding)
  change_service("vaccination", service => service.is_in_file = @vaccinated_on is none)

  vaccination = if @vaccinated_on is some(day) {
    json.object().put("name", "vaccination").put("booked_on", "2027-{day}").finish()
  } else {
    event_at("vaccination", "vet")
  }

  var events: List<Text> = [
    vaccination,
    event_at("certificate", "ministry"),
    event_at("flight", @airline, @earliest_flight),
  ]
  var gaps: List<Text> = [
    gap("vaccination", "flight", 21),
    gap("certificate", "flight", 1, @max_certificate_days),
  ]
  if @has_boarding {
    events.push(event_at("boarding", "kennel"))
    gaps.push(gap("flight", "boarding", 0, 1))
  }

  write_journey(events, gaps, @currency)
}

// ## Running the commands

// Returns each booking as "service 04-06", by date.
pub fn booked() -> Text {
  Peers.list(:booked)
    .map(item => item.replace("2027-", ""))
    .sorted_by(item => item.last_bytes(5))
    .join(", ")
}

pub const first_bookings = "vaccination 04-06, certificate 04-28, a 05-03, boarding 05-04"

// Passes on what `book` printed.
pub fn with_booked_journey(scene: fn(Str)) {
  with_tool(() => {
    File {}.write()
    first = run_command("book move.json")
    expect first.exit_code == 0 and booked() == first_bookings
    scene(first.stdout)
  })
}

// Writes the file, tells the providers what they have to check, and returns the command line.
pub fn prepare(command: Str, file: File = put_off, allowance: Int = 680) -> Text {
  file.write()
  Peers.calls.clear()
  Peers.allowance = if command == "book" { none } else { allowance }
  Peers.is_rebooking = command == "rebook"
  if command == "book" or allowance == 0 { return "{command} move.json" }
  "{command} move.json --max-fees {allowance}"
}

pub fn run(command: Str, file: File, allowance: Int) -> CommandResult {
  result = run_command(prepare(command, file, allowance))
  expect Peers.list(:held) == []
  result
}

pub fn rebook(allowance: Int, file: File = put_off) -> CommandResult {
  run("rebook", file, allowance)
}

pub fn cancel(allowance: Int, file: File = File {}) -> CommandResult {
  run("cancel", file, allowance)
}

// Returns the peers that have had this call since the latest run began, in order.
pub fn asked_to(action: Str) -> List<Text> {
  Peers.calls.filter_map(call => call.strip_suffix(" {action}").map(peer => "{peer}"))
}

// Both events are the user's own, so no provider is needed.
pub fn run_arranged(line: Str, min_days: Int = 21) -> CommandResult {
  events: List<Text> = [
    `{"name": "vaccination", "booked_on": "2027-04-06"}`,
    `{"name": "flight", "booked_on": "2027-05-03"}`,
  ]
  write_journey(events, [gap("vaccination", "flight", min_days)])
  run_command(line)
}

pub fn either_command() -> Str { each("rebook", "cancel") }

// ## What they print

pub const nothing_to_cancel = CommandResult {
  stdout: no_fees,
  stderr: "no bookings of biscuit were found\n",
}

pub const first_rows = """
    2027-04-06  vaccination  free to cancel             REF
    2027-04-28  certificate  25.00 EUR to cancel        REF
    2027-05-03  flight       640.00 EUR, nonrefundable  REF
    2027-05-04  boarding     15.00 EUR to cancel        REF

  """

pub const all_stand = "These bookings still stand:\n{first_rows}{no_fees}"

pub const stopped_at_680 =
  "Stopped, because the fees would come to 680.00 EUR, and you allowed 0.00 EUR.\n"

pub const three_canceled = """
  These bookings were canceled:
    2027-04-28  certificate  25.00 EUR to cancel        REF
    2027-05-03  flight       640.00 EUR, nonrefundable  REF
    2027-05-04  boarding     15.00 EUR to cancel        REF

  """

pub const fees_of_680 = """
  Cancellation fees charged: 680.00 EUR
    boarding     15.00 EUR   REF
    certificate  25.00 EUR   REF
    flight       640.00 EUR  REF

  """

pub const moved_bookings = "vaccination 04-06, certificate 05-12, a 05-17, boarding 05-18"

pub const moved_itinerary = """
  Confirmed itinerary:
    2027-04-06  vaccination  free to cancel             REF
    2027-05-12  certificate  25.00 EUR to cancel        REF
    2027-05-17  flight       640.00 EUR, nonrefundable  REF
    2027-05-18  boarding     15.00 EUR to cancel        REF

  """

// With the vaccination out of the way, both commands cancel the same three bookings.
pub const vaccinated = File { ..put_off, vaccinated_on: "04-06" }

pub fn expect_each_fee_once(reports: [Text]) {
  for reference, record in Peers.records {
    expect times_told(reference, reports) == if record.charged > 0 { 1 } else { 0 }
  }
}

pub const arranged_itinerary = """
  Confirmed itinerary:
    2027-04-06  vaccination  booked by you
    2027-05-03  flight       booked by you
  {no_fees}
  """

// ## For tests that try many changes

pub type Command = rebook | cancel | book
pub type Edit = unchanged | later | other_airline | no_boarding | vaccinated
pub type CallNumber = Int where 1 <= it <= 32

pub table file_for(change: Edit) -> File {
  :unchanged     => File {}
  :later         => put_off
  :other_airline => File { airline: "b" }
  :no_boarding   => File { ..put_off, has_boarding: false }
  :vaccinated    => vaccinated
}

// ## With --csv

pub const header = "date,event,reference,refundable,cancellation_fee,currency\n"

pub fn run_csv(command: Str, file: File, allowance: Int = 0) -> CommandResult {
  result = run_command("{prepare(command, file, allowance)} --csv")
  expect Peers.list(:held) == []
  result
}

// The row that this service's booking should have, with the reference that its provider knows.
fn row_of(service: Str, terms: Str) -> Text {
  [(reference, date)] = Peers.records.filter_map((known, record) => {
    if record.service == service and record.status is :booked { (known, record.date) } else { none }
  }) else panic("it has one booking")

  "{date},{Peers.event_of(service)},{reference},{terms},EUR\n"
}

pub fn rows_after_vaccination() -> Text {
  row_of("certificate", "yes,25.00") + row_of("a", "no,640.00") + row_of("boarding", "yes,15.00")
}

pub fn whole_sheet() -> Text {
  header + row_of("vaccination", "yes,0.00") + rows_after_vaccination()
}
