// These tests run the real main, to move a journey that's booked or to call it off.
import json
import server/scenarios {
  Behavior, CommandResult, FakeResponse, Peers, peer_address, run_command, set_disk_fault, set_peer,
  set_peer_behavior, start_command, wait, write_file,
}
import ./fake_providers { Providers, Service }
import ./main

with scenarios, Peers = usual_providers()

fn in_2027(days: Str) -> List<Text> { days.words().map(day => "2027-{day}") }

fn usual_providers() -> Providers {
  flight = Service { dates: [], event: "flight", is_refundable: false }
  Providers {
    services: Map.of_pairs([
      ("vaccination", Service { dates: in_2027("04-06 04-13 04-20 04-27"), peer: "vet" }),
      ("certificate", Service { dates: in_2027("04-28 05-12 05-26"), peer: "ministry", fee: 25 }),
      ("a", Service { ..flight, dates: in_2027("05-03 05-17 05-31"), fee: 640 }),
      ("b", Service { ..flight, dates: in_2027("05-04"), fee: 700 }),
      ("boarding", Service { dates: in_2027("05-04 05-18 06-01"), peer: "kennel", fee: 15 }),
    ]),
  }
}

fn change_service(name: Str, change: fn(edit Service)) {
  var service = Peers.services.get(name) else panic("no such service")
  change(edit service)
  Peers.services[name] = service
}

data File {
  airline: Text = "a",
  earliest_flight: Text = "04-01",
  max_certificate_days: Int = 10,
  has_boarding: Bool = true,
  vaccinated_on: Text? = none,
  currency: Text = "EUR",
}

const put_off = File { earliest_flight: "05-15" }

fn gap(from: Str, to: Str, min_days: Int, max_days: Int = 999) -> Text {
  json.object()
    .put("from", from)
    .put("to", to)
    .put("min_days", min_days)
    .put("max_days", max_days)
    .finish()
}

fn event_at(name: Str, peer: Str, earliest: Str = "04-01") -> Text {
  json.object()
    .put("name", name)
    .put("provider", peer_address(peer))
    .put("earliest", "2027-{earliest}")
    .finish()
}

fn write_journey(events: [Text], gaps: [Text], currency: Str = "EUR") {
  Peers.currency = currency
  write_file(
    "move.json",
    `{"journey": "biscuit", "earliest": "2027-04-01", "latest": "2027-06-30",`
      + " \"currency\": \"{currency}\", \"events\": [{events.join(", ")}], \"gaps\": [{gaps.join(", ")}]}",
  )
}

fn File.write(self) {
  for name in ["a", "b"] {
    change_service(name, service => service.is_in_file = name == @airline)
  }

  change_service("boarding", service => service.is_in_file = @has_boarding)
  change_service("vaccination", service => service.is_in_file = @vaccinated_on is none)

  vaccination = if @vaccinated_on is some(day) {
    json.object().put("name", "vaccination").put("booked_on", "2027-{day}").finish()
  } else {
    event_at("vaccination", "vet")
  }

  var events: List<Text> = [
    vaccination,
    event_at("certificate", "ministry"),
    event_at("flight", @airline, @earliest_flight),
  ]
  var gaps: List<Text> = [
    gap("vaccination", "flight", 21),
    gap("certificate", "flight", 1, @max_certificate_days),
  ]
  if @has_boarding {
    events.push(event_at("boarding", "kennel"))
    gaps.push(gap("flight", "boarding", 0, 1))
  }

  write_journey(events, gaps, @currency)
}

const peers: List<Text> = ["vet", "ministry", "a", "b", "kennel"]

fn with_tool(scene: fn()) {
  for peer in peers { _ = peer_address(peer) }
  scenarios.run(main.main, autostart: false, settings: ["HOME=/home/ann"], scene)
}

// Returns each booking as "service 04-06", by date.
fn booked() -> Text {
  Peers.list(:booked)
    .map(item => item.replace("2027-", ""))
    .sorted_by(item => item.last_bytes(5))
    .join(", ")
}

const first_bookings = "vaccination 04-06, certificate 04-28, a 05-03, boarding 05-04"

// Passes on what `book` printed.
fn with_booked_journey(scene: fn(Str)) {
  with_tool(() => {
    File {}.write()
    first = run_command("book move.json")
    expect first.exit_code == 0 and booked() == first_bookings
    scene(first.stdout)
  })
}

// Writes the file, tells the providers what they have to check, and returns the command line.
fn prepare(command: Str, file: File, allowance: Int) -> Text {
  file.write()
  Peers.calls.clear()
  Peers.allowance = allowance
  Peers.is_rebooking = command == "rebook"
  if allowance == 0 { "{command} move.json" } else { "{command} move.json --max-fees {allowance}" }
}

fn run(command: Str, file: File, allowance: Int) -> CommandResult {
  result = run_command(prepare(command, file, allowance))
  expect Peers.list(:held) == []
  result
}

fn rebook(allowance: Int, file: File = put_off) -> CommandResult { run("rebook", file, allowance) }

fn cancel(allowance: Int, file: File = File {}) -> CommandResult { run("cancel", file, allowance) }

// Returns the peers that have had this call since the latest run began, in order.
fn asked_to(action: Str) -> List<Text> {
  Peers.calls.filter_map(call => call.strip_suffix(" {action}").map(peer => "{peer}"))
}

fn without_references(output: Str) -> Text {
  var text = copy output
  for reference in Peers.records.keys().sorted_by(known => -known.size) {
    text = text.replace(reference, "REF")
  }

  text
}

fn printed(result: CommandResult) -> Text { without_references(result.stdout) }

const no_fees = "Cancellation fees charged: none\n"

const first_rows = """
    2027-04-06  vaccination  free to cancel             REF
    2027-04-28  certificate  25.00 EUR to cancel        REF
    2027-05-03  flight       640.00 EUR, nonrefundable  REF
    2027-05-04  boarding     15.00 EUR to cancel        REF

  """

const all_stand = "These bookings still stand:\n{first_rows}{no_fees}"

const stopped_at_680 =
  "Stopped, because the fees would come to 680.00 EUR, and you allowed 0.00 EUR.\n"

const three_canceled = """
  These bookings were canceled:
    2027-04-28  certificate  25.00 EUR to cancel        REF
    2027-05-03  flight       640.00 EUR, nonrefundable  REF
    2027-05-04  boarding     15.00 EUR to cancel        REF

  """

const fees_of_680 = """
  Cancellation fees charged: 680.00 EUR
    boarding     15.00 EUR   REF
    certificate  25.00 EUR   REF
    flight       640.00 EUR  REF

  """

// ## Calling a journey off

test "cancel gives up nothing, not even what's free, if the fees are over the allowance" {
  with_booked_journey(_ => {
    result = cancel(0)
    expect result.exit_code == 4 and asked_to("cancel") == []
    expect printed(result) == "{stopped_at_680}It would cancel:\n{first_rows}{all_stand}"
  })
}

test "cancel gives up every booking, the cheapest first, and book then starts afresh" {
  with_booked_journey(_ => {
    result = cancel(680, File { max_certificate_days: each(10, -1) })
    expect result.exit_code == 0 and booked() == ""
    expect printed(result) == "These bookings were canceled:\n{first_rows}{fees_of_680}"
    expect asked_to("cancel") == ["vet", "kennel", "ministry", "a"] and asked_to("hold") == []

    expect cancel(0) == CommandResult { stdout: no_fees }
    expect run("book", File {}, 0).exit_code == 0 and booked() == first_bookings
  })
}

test "cancel leaves a booking whose event is now booked on its date" {
  with_booked_journey(_ => {
    result = cancel(680, File { vaccinated_on: "04-06" })
    expect result.exit_code == 0 and booked() == "vaccination 04-06"
    expect printed(result)
      == "These bookings still stand:\n"
        + "  2027-04-06  vaccination  free to cancel  REF\n{three_canceled}{fees_of_680}"
  })
}

test "cancel gives up stray bookings too" {
  with_booked_journey(_ => {
    result = cancel(680, File { airline: "b", has_boarding: false, vaccinated_on: "04-05" })
    expect result.exit_code == 0 and booked() == ""
    expect printed(result) == "These bookings were canceled:\n{first_rows}{fees_of_680}"
  })
}

// ## Moving a journey

const moved_bookings = "vaccination 04-06, certificate 05-12, a 05-17, boarding 05-18"

const moved_itinerary = """
  Confirmed itinerary:
    2027-04-06  vaccination  free to cancel             REF
    2027-05-12  certificate  25.00 EUR to cancel        REF
    2027-05-17  flight       640.00 EUR, nonrefundable  REF
    2027-05-18  boarding     15.00 EUR to cancel        REF

  """

// Returns the events that have the same reference in both of these itineraries.
fn unmoved(first: Str, result: CommandResult) -> Text {
  itinerary = result.stdout.cut_text("These bookings were canceled:").0
  rows = first.lines().filter(line => line.starts_with("  ")).map(line => line.words().list())
  rows.filter(row => itinerary.words().has(row[row.size - 1])).map(row => row[1]).join(" ")
}

test "rebook says what a move would cost and book, and leaves every booking alone" {
  with_booked_journey(_ => {
    result = rebook(0)
    expect result.exit_code == 4 and asked_to("cancel") == [] and asked_to("confirm") == []
    expect printed(result) == stopped_at_680 + """
      It would cancel:
        2027-04-28  certificate  25.00 EUR to cancel        REF
        2027-05-03  flight       640.00 EUR, nonrefundable  REF
        2027-05-04  boarding     15.00 EUR to cancel        REF
      It would book:
        2027-05-12  certificate  25.00 EUR to cancel
        2027-05-17  flight       640.00 EUR, nonrefundable
        2027-05-18  boarding     15.00 EUR to cancel
      {all_stand}
      """

    nearly = start_command("rebook move.json --max-fees 679.99")
    expect nearly.wait_for_exit(500ms) == 4
      and nearly.stdout().contains("and you allowed 679.99 EUR.\n")
    expect booked() == first_bookings and Peers.list(:held) == []
  })
}

test "rebook cancels the cheapest first, and only then confirms the new dates" {
  with_booked_journey(first => {
    result = rebook(680)
    expect result.exit_code == 0 and booked() == moved_bookings
    expect printed(result) == moved_itinerary + three_canceled + fees_of_680
    expect unmoved(first, result) == "vaccination"
    expect Peers.calls.last_items(6).join(", ")
      == "kennel cancel, ministry cancel, a cancel, kennel confirm, ministry confirm, a confirm"
  })
}

test "rebook books a journey that has no bookings yet" {
  with_tool(() => {
    result = rebook(0)
    expect result.exit_code == 0 and printed(result) == moved_itinerary + no_fees
  })
}

test "rebook leaves a journey that fits, and moves no more than it has to for better dates" {
  with_booked_journey(first => {
    change_service("certificate", service => service.dates = in_2027("04-28 05-01 05-12 05-26"))
    change_service("a", service => service.dates = in_2027("04-30 05-03 05-17 05-31"))
    change_service("boarding", service => service.dates = in_2027("05-01 05-04 05-18 06-01"))
    expect rebook(0, File {}) == CommandResult { stdout: first }

    result = rebook(1000, File { max_certificate_days: 3 })
    expect result.exit_code == 0 and unmoved(first, result) == "vaccination flight boarding"
    expect booked() == first_bookings.replace("04-28", "05-01")
    expect printed(result).ends_with("charged: 25.00 EUR\n  certificate  25.00 EUR  REF\n")
  })
}

test "if no itinerary fits, rebook blames no booking and cancels none" {
  with_booked_journey(_ => {
    result = rebook(1000, File { earliest_flight: "06-05" })
    expect result.exit_code == 1 and asked_to("cancel") == []
    expect printed(result) == """
      These requirements can't all be met:
        flight must be on or after 2027-06-05
        flight must be on or before 2027-06-30
        flight isn't available: 2027-06-05 to 2027-06-30
      {all_stand}
      """
  })
}

test "a flight with another airline replaces the first, whose fee counts" {
  with_booked_journey(first => {
    stopped = rebook(0, File { airline: "b" })
    expect stopped.exit_code == 4
      and stopped.stdout.starts_with(stopped_at_680.replace("680", "640"))
    expect printed(stopped)
      .ends_with("  2027-05-03  flight       640.00 EUR, nonrefundable  REF\n{no_fees}")
    expect booked() == first_bookings

    result = rebook(640, File { airline: "b" })
    expect result.exit_code == 0 and unmoved(first, result) == "vaccination certificate boarding"
    expect booked() == first_bookings.replace("a 05-03", "b 05-04")
  })
}

test "a booking that's dropped from the file is canceled" {
  with_booked_journey(first => {
    result = rebook(15, File { has_boarding: false })
    expect result.exit_code == 0 and unmoved(first, result) == "vaccination certificate flight"
    expect asked_to("cancel") == ["kennel"] and asked_to("hold") == []
  })
}

test "rebook never cancels a booking whose event is now booked on its date" {
  with_booked_journey(_ => {
    result = rebook(680, File { ..put_off, vaccinated_on: "04-06" })
    expect result.exit_code == 0 and booked() == moved_bookings
    expect result.stdout.contains("  2027-04-06  vaccination  booked by you\n")
  })
}

test "after a refusal, rebook also moves the bookings that it has just made" {
  with_booked_journey(_ => {
    change_service("a", service => service.refuses = ["2027-05-17"])
    result = rebook(720)
    expect result.exit_code == 0
    expect booked() == "vaccination 04-06, certificate 05-26, a 05-31, boarding 06-01"
    expect printed(result).contains("""
      These bookings were canceled:
        2027-04-28  certificate  25.00 EUR to cancel        REF
        2027-05-03  flight       640.00 EUR, nonrefundable  REF
        2027-05-04  boarding     15.00 EUR to cancel        REF
        2027-05-12  certificate  25.00 EUR to cancel        REF
        2027-05-18  boarding     15.00 EUR to cancel        REF
      Cancellation fees charged: 720.00 EUR

      """)
  })
}

test "what a run has already canceled counts toward its allowance, and not toward the next's" {
  with_booked_journey(_ => {
    change_service("a", service => service.refuses = ["2027-05-17"])
    stopped = rebook(680)
    expect stopped.exit_code == 4
    expect stopped.stdout.contains("would come to 720.00 EUR, and you allowed 680.00 EUR.\n")
    expect printed(stopped).ends_with(three_canceled + fees_of_680)
    expect booked() == "vaccination 04-06, certificate 05-12, boarding 05-18"

    result = rebook(40)
    expect result.exit_code == 0 and result.stdout.contains("fees charged: 40.00 EUR\n")
    expect booked() == "vaccination 04-06, certificate 05-26, a 05-31, boarding 06-01"
  })
}

// Books a microchip and then a vaccination at the vet, and puts the journey off until 04-10.
fn with_two_visits(scene: fn()) {
  with_tool(() => {
    visit = Service { dates: in_2027("04-06 04-13 04-20 04-27"), peer: "vet" }
    Peers.services = Map.of_pairs([("microchip", visit), ("vaccination", visit)])
    gaps: List<Text> = [gap("microchip", "vaccination", 1)]
    write_journey([event_at("microchip", "vet"), event_at("vaccination", "vet")], gaps)
    expect run_command("book move.json").exit_code == 0
    expect booked() == "microchip 04-06, vaccination 04-13"

    write_journey(
      [event_at("microchip", "vet", "04-10"), event_at("vaccination", "vet", "04-10")],
      gaps,
    )
    Peers.allowance = 0
    Peers.is_rebooking = true
    scene()
    expect Peers.list(:held) == []
  })
}

test "an appointment that a booking takes is unavailable to other events" {
  with_two_visits(() => {
    result = run_command("rebook move.json")
    expect result.exit_code == 0 and printed(result) == """
      Confirmed itinerary:
        2027-04-20  microchip    free to cancel  REF
        2027-04-27  vaccination  free to cancel  REF
      These bookings were canceled:
        2027-04-06  microchip    free to cancel  REF
        2027-04-13  vaccination  free to cancel  REF
      Cancellation fees charged: none

      """
  })
}

test "after a refusal, an appointment that a cancellation has freed can be had" {
  with_two_visits(() => {
    change_service("microchip", service => service.refuses = ["2027-04-20"])
    expect run_command("rebook move.json").exit_code == 0
    expect booked() == "microchip 04-13, vaccination 04-27"
  })
}
