// These tests run the real main, to move a journey that's booked or to call it off.
import json
import server/scenarios {
  Behavior, CommandResult, FakeResponse, Peers, peer_address, run_command, set_disk_fault, set_peer,
  set_peer_behavior, start_command, wait, write_file,
}
import ./fake_providers { Providers, Service }
import ./main

with scenarios, Peers = usual_providers()

fn in_2027(days: Str) -> List<Text> { days.words().map(day => "2027-{day}") }

fn usual_providers() -> Providers {
  flight = Service { dates: [], event: "flight", is_refundable: false }
  Providers {
    services: Map.of_pairs([
      ("vaccination", Service { dates: in_2027("04-06 04-13 04-20 04-27"), peer: "vet" }),
      ("certificate", Service { dates: in_2027("04-28 05-12 05-26"), peer: "ministry", fee: 25 }),
      ("a", Service { ..flight, dates: in_2027("05-03 05-17 05-31"), fee: 640 }),
      ("b", Service { ..flight, dates: in_2027("05-04"), fee: 700 }),
      ("boarding", Service { dates: in_2027("05-04 05-18 06-01"), peer: "kennel", fee: 15 }),
    ]),
  }
}

fn change_service(name: Str, change: fn(edit Service)) {
  var service = Peers.services.get(name) else panic("no such service")
  change(edit service)
  Peers.services[name] = service
}

data File {
  airline: Text = "a",
  earliest_flight: Text = "04-01",
  max_certificate_days: Int = 10,
  has_boarding: Bool = true,
  vaccinated_on: Text? = none,
  currency: Text = "EUR",
}

fn gap(from: Str, to: Str, min_days: Int, max_days: Int = 999) -> Text {
  json.object()
    .put("from", from)
    .put("to", to)
    .put("min_days", min_days)
    .put("max_days", max_days)
    .finish()
}

fn event_at(name: Str, peer: Str, earliest: Str = "04-01") -> Text {
  json.object()
    .put("name", name)
    .put("provider", peer_address(peer))
    .put("earliest", "2027-{earliest}")
    .finish()
}

fn write_journey(events: [Text], gaps: [Text], currency: Str = "EUR") {
  Peers.currency = currency
  write_file(
    "move.json",
    `{"journey": "biscuit", "earliest": "2027-04-01", "latest": "2027-06-30",`
      + " \"currency\": \"{currency}\", \"events\": [{events.join(", ")}], \"gaps\": [{gaps.join(", ")}]}",
  )
}

fn File.write(self) {
  for name in ["a", "b"] {
    change_service(name, service => service.is_in_file = name == @airline)
  }

  change_service("boarding", service => service.is_in_file = @has_boarding)
  change_service("vaccination", service => service.is_in_file = @vaccinated_on is none)

  vaccination = if @vaccinated_on is some(day) {
    json.object().put("name", "vaccination").put("booked_on", "2027-{day}").finish()
  } else {
    event_at("vaccination", "vet")
  }

  var events: List<Text> = [
    vaccination,
    event_at("certificate", "ministry"),
    event_at("flight", @airline, @earliest_flight),
  ]
  var gaps: List<Text> = [
    gap("vaccination", "flight", 21),
    gap("certificate", "flight", 1, @max_certificate_days),
  ]
  if @has_boarding {
    events.push(event_at("boarding", "kennel"))
    gaps.push(gap("flight", "boarding", 0, 1))
  }

  write_journey(events, gaps, @currency)
}

const peers: List<Text> = ["vet", "ministry", "a", "b", "kennel"]

fn with_tool(scene: fn()) {
  for peer in peers { _ = peer_address(peer) }
  scenarios.run(main.main, autostart: false, settings: ["HOME=/home/ann"], scene)
}

// Returns each booking as "service 04-06", by date.
fn booked() -> Text {
  Peers.list(:booked)
    .map(item => item.replace("2027-", ""))
    .sorted_by(item => item.last_bytes(5))
    .join(", ")
}

const first_bookings = "vaccination 04-06, certificate 04-28, a 05-03, boarding 05-04"

// Passes on what `book` printed.
fn with_booked_journey(scene: fn(Str)) {
  with_tool(() => {
    File {}.write()
    first = run_command("book move.json")
    expect first.exit_code == 0 and booked() == first_bookings
    scene(first.stdout)
  })
}

// Writes the file, tells the providers what they have to check, and returns the command line.
fn prepare(command: Str, file: File, allowance: Int) -> Text {
  file.write()
  Peers.calls.clear()
  Peers.allowance = allowance
  if allowance == 0 { "{command} move.json" } else { "{command} move.json --max-fees {allowance}" }
}

fn run(command: Str, file: File, allowance: Int) -> CommandResult {
  result = run_command(prepare(command, file, allowance))
  expect Peers.list(:held) == []
  result
}

fn cancel(allowance: Int, file: File = File {}) -> CommandResult { run("cancel", file, allowance) }

// Returns the peers that have had this call since the latest run began, in order.
fn asked_to(action: Str) -> List<Text> {
  Peers.calls.filter_map(call => call.strip_suffix(" {action}").map(peer => "{peer}"))
}

fn without_references(output: Str) -> Text {
  var text = copy output
  for reference in Peers.records.keys().sorted_by(known => -known.size) {
    text = text.replace(reference, "REF")
  }

  text
}

fn printed(result: CommandResult) -> Text { without_references(result.stdout) }

const no_fees = "Cancellation fees charged: none\n"

const first_rows = """
    2027-04-06  vaccination  free to cancel             REF
    2027-04-28  certificate  25.00 EUR to cancel        REF
    2027-05-03  flight       640.00 EUR, nonrefundable  REF
    2027-05-04  boarding     15.00 EUR to cancel        REF

  """

const all_stand = "These bookings still stand:\n{first_rows}{no_fees}"

const stopped_at_680 =
  "Stopped, because the fees would come to 680.00 EUR, and you allowed 0.00 EUR.\n"

const three_canceled = """
  These bookings were canceled:
    2027-04-28  certificate  25.00 EUR to cancel        REF
    2027-05-03  flight       640.00 EUR, nonrefundable  REF
    2027-05-04  boarding     15.00 EUR to cancel        REF

  """

const fees_of_680 = """
  Cancellation fees charged: 680.00 EUR
    boarding     15.00 EUR   REF
    certificate  25.00 EUR   REF
    flight       640.00 EUR  REF

  """

// ## Calling a journey off

test "cancel gives up nothing, not even what's free, if the fees are over the allowance" {
  with_booked_journey(_ => {
    result = cancel(0)
    expect result.exit_code == 4 and asked_to("cancel") == []
    expect printed(result) == "{stopped_at_680}It would cancel:\n{first_rows}{all_stand}"
  })
}

test "cancel gives up every booking, the cheapest first, and book then starts afresh" {
  with_booked_journey(_ => {
    result = cancel(680, File { max_certificate_days: each(10, -1) })
    expect result.exit_code == 0 and booked() == ""
    expect printed(result) == "These bookings were canceled:\n{first_rows}{fees_of_680}"
    expect asked_to("cancel") == ["vet", "kennel", "ministry", "a"] and asked_to("hold") == []

    expect cancel(0) == CommandResult { stdout: no_fees }
    File {}.write()
    expect run_command("book move.json").exit_code == 0 and booked() == first_bookings
  })
}

test "cancel leaves a booking whose event is now booked on its date" {
  with_booked_journey(_ => {
    result = cancel(680, File { vaccinated_on: "04-06" })
    expect result.exit_code == 0 and booked() == "vaccination 04-06"
    expect printed(result)
      == "These bookings still stand:\n"
        + "  2027-04-06  vaccination  free to cancel  REF\n{three_canceled}{fees_of_680}"
  })
}

test "cancel gives up stray bookings too" {
  with_booked_journey(_ => {
    result = cancel(680, File { airline: "b", has_boarding: false, vaccinated_on: "04-05" })
    expect result.exit_code == 0 and booked() == ""
    expect printed(result) == "These bookings were canceled:\n{first_rows}{fees_of_680}"
  })
}
