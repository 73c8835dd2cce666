// These tests run the real main, to move a journey that's booked, call it off or print it as CSV.
import file_details
import json
import sim
import tasks
import server/scenarios {
  Behavior, CommandResult, FakeResponse, Peers, main_host, move_clock, peer_address, read_file,
  run_command, set_disk_fault, set_peer, set_peer_behavior, start_command, wait, write_file,
}
import ./fake_providers { Providers, Record, Service }
import ./scenes {
  Percent, cancel_by_hand, change_service, in_2027, masked, memory_path, no_fees, printed,
  run_or_kill, start_slowly, start_until, times_told, with_tool,
}

with scenarios, Peers = usual_providers()

fn usual_providers() -> Providers {
  flight = Service { dates: [], event: "flight", is_refundable: false }
  Providers {
    services: Map.of_pairs([
      ("vaccination", Service { dates: in_2027("04-06 04-13 04-20 04-27"), peer: "vet" }),
      ("certificate", Service { dates: in_2027("04-28 05-12 05-26"), peer: "ministry", fee: 25 }),
      ("a", Service { ..flight, dates: in_2027("05-03 05-17 05-31"), fee: 640 }),
      ("b", Service { ..flight, dates: in_2027("05-04"), fee: 700 }),
      ("boarding", Service { dates: in_2027("05-04 05-18 06-01"), peer: "kennel", fee: 15 }),
    ]),
    aliases: Map.of_pairs([("new_a", "a")]),
  }
}

// For a test that plays more than one scene.
fn reset_providers() {
  Peers.services = usual_providers().services
  Peers.records.clear()
  Peers.allowance = none
  Peers.is_rebooking = false
  Peers.reply_delay_ms = 0
}

data File {
  airline: Text = "a",
  earliest_flight: Text = "04-01",
  max_certificate_days: Int = 10,
  has_boarding: Bool = true,
  vaccinated_on: Text? = none,
  currency: Text = "EUR",
}

const put_off = File { earliest_flight: "05-15" }

fn gap(from: Str, to: Str, min_days: Int, max_days: Int = 999) -> Text {
  json.object()
    .put("from", from)
    .put("to", to)
    .put("min_days", min_days)
    .put("max_days", max_days)
    .finish()
}

fn event_at(name: Str, peer: Str, earliest: Str = "04-01") -> Text {
  json.object()
    .put("name", name)
    .put("provider", peer_address(peer))
    .put("earliest", "2027-{earliest}")
    .finish()
}

fn write_journey(events: [Text], gaps: [Text], currency: Str = "EUR") {
  Peers.currency = currency
  write_file(
    "move.json",
    `{"journey": "biscuit", "earliest": "2027-04-01", "latest": "2027-06-30",`
      + " \"currency\": \"{currency}\", \"events\": [{events.join(", ")}], \"gaps\": [{gaps.join(", ")}]}",
  )
}

fn File.write(self) {
  for name in ["a", "b"] {
    change_service(name, service => service.is_in_file = Peers.is_at(name, @airline))
  }

  change_service("boarding", service => service.is_in_file = @has_boarding)
  change_service("vaccination", service => service.is_in_file = @vaccinated_on is none)

  vaccination = if @vaccinated_on is some(day) {
    json.object().put("name", "vaccination").put("booked_on", "2027-{day}").finish()
  } else {
    event_at("vaccination", "vet")
  }

  var events: List<Text> = [
    vaccination,
    event_at("certificate", "ministry"),
    event_at("flight", @airline, @earliest_flight),
  ]
  var gaps: List<Text> = [
    gap("vaccination", "flight", 21),
    gap("certificate", "flight", 1, @max_certificate_days),
  ]
  if @has_boarding {
    events.push(event_at("boarding", "kennel"))
    gaps.push(gap("flight", "boarding", 0, 1))
  }

  write_journey(events, gaps, @currency)
}

// Returns each booking as "service 04-06", by date.
fn booked() -> Text {
  Peers.list(:booked)
    .map(item => item.replace("2027-", ""))
    .sorted_by(item => item.last_bytes(5))
    .join(", ")
}

const first_bookings = "vaccination 04-06, certificate 04-28, a 05-03, boarding 05-04"

// Passes on what `book` printed.
fn with_booked_journey(scene: fn(Str)) {
  with_tool(() => {
    File {}.write()
    first = run_command("book move.json")
    expect first.exit_code == 0 and booked() == first_bookings
    scene(first.stdout)
  })
}

// Writes the file, tells the providers what they have to check, and returns the command line.
fn prepare(command: Str, file: File = put_off, allowance: Int = 680) -> Text {
  file.write()
  Peers.calls.clear()
  Peers.allowance = if command == "book" { none } else { allowance }
  Peers.is_rebooking = command == "rebook"
  if command == "book" or allowance == 0 { return "{command} move.json" }
  "{command} move.json --max-fees {allowance}"
}

fn run(command: Str, file: File, allowance: Int) -> CommandResult {
  result = run_command(prepare(command, file, allowance))
  expect Peers.list(:held) == []
  result
}

fn rebook(allowance: Int, file: File = put_off) -> CommandResult { run("rebook", file, allowance) }

fn cancel(allowance: Int, file: File = File {}) -> CommandResult { run("cancel", file, allowance) }

// Returns the peers that have had this call since the latest run began, in order.
fn asked_to(action: Str) -> List<Text> {
  Peers.calls.filter_map(call => call.strip_suffix(" {action}").map(peer => "{peer}"))
}

const nothing_to_cancel = CommandResult {
  stdout: no_fees,
  stderr: "no bookings of biscuit were found\n",
}

const first_rows = """
    2027-04-06  vaccination  free to cancel             REF
    2027-04-28  certificate  25.00 EUR to cancel        REF
    2027-05-03  flight       640.00 EUR, nonrefundable  REF
    2027-05-04  boarding     15.00 EUR to cancel        REF

  """

const all_stand = "These bookings still stand:\n{first_rows}{no_fees}"

const stopped_at_680 =
  "Stopped, because the fees would come to 680.00 EUR, and you allowed 0.00 EUR.\n"

const three_canceled = """
  These bookings were canceled:
    2027-04-28  certificate  25.00 EUR to cancel        REF
    2027-05-03  flight       640.00 EUR, nonrefundable  REF
    2027-05-04  boarding     15.00 EUR to cancel        REF

  """

const fees_of_680 = """
  Cancellation fees charged: 680.00 EUR
    boarding     15.00 EUR   REF
    certificate  25.00 EUR   REF
    flight       640.00 EUR  REF

  """

// ## The command line

// Both events are the user's own, so no provider is needed.
fn run_arranged(line: Str, min_days: Int = 21) -> CommandResult {
  events: List<Text> = [
    `{"name": "vaccination", "booked_on": "2027-04-06"}`,
    `{"name": "flight", "booked_on": "2027-05-03"}`,
  ]
  write_journey(events, [gap("vaccination", "flight", min_days)])
  run_command(line)
}

const arranged_itinerary = """
  Confirmed itinerary:
    2027-04-06  vaccination  booked by you
    2027-05-03  flight       booked by you
  {no_fees}
  """

test "a journey that the user has arranged is confirmed, conflicts or has nothing to cancel" {
  with_tool(() => {
    expect run_arranged("rebook move.json --max-fees 680.50")
      == CommandResult { stdout: arranged_itinerary }

    expect run_arranged("rebook move.json --max-fees 1000", 30) == CommandResult {
      exit_code: 1,
      stdout: """
        These requirements can't all be met:
          vaccination is already booked for 2027-04-06
          flight is already booked for 2027-05-03
          flight must be at least 30 days after vaccination
        {no_fees}
        """,
    }

    expect run_arranged("cancel move.json", 30) == nothing_to_cancel
  })
}

test "a bad allowance is refused before any call, and book takes none" {
  with_tool(() => {
    File {}.write()
    for command in ["rebook", "cancel", "book"] {
      for amount in ["1.005", "-5", "lots", if command == "book" { "680" } else { "1.000" }] {
        result = run_command("{command} move.json --max-fees {amount}")
        expect result.exit_code == 2 and result.stdout == "" and result.stderr.contains("max-fees")
      }
    }

    expect Peers.calls.is_empty()
  })
}

// ## Calling a journey off

test "cancel gives up nothing, not even what's free, if the fees are over the allowance" {
  with_booked_journey(_ => {
    result = cancel(0)
    expect result.exit_code == 4 and asked_to("cancel") == []
    expect printed(result) == "{stopped_at_680}It would cancel:\n{first_rows}{all_stand}"
  })
}

test "cancel gives up every booking, the cheapest first, and book then starts afresh" {
  with_booked_journey(_ => {
    result = cancel(680, File { max_certificate_days: each(10, -1) })
    expect result.exit_code == 0 and booked() == ""
    expect printed(result) == "These bookings were canceled:\n{first_rows}{fees_of_680}"
    expect asked_to("cancel") == ["vet", "kennel", "ministry", "a"] and asked_to("hold") == []

    expect cancel(0) == nothing_to_cancel
    expect run("book", File {}, 0).exit_code == 0 and booked() == first_bookings
  })
}

test "cancel leaves a booking whose event is now booked on its date" {
  with_booked_journey(_ => {
    result = cancel(680, File { vaccinated_on: "04-06" })
    expect result.exit_code == 0 and booked() == "vaccination 04-06"
    expect printed(result)
      == "These bookings still stand:\n"
        + "  2027-04-06  vaccination  free to cancel  REF\n{three_canceled}{fees_of_680}"
    expect not result.stderr.contains("no bookings")
    expect cancel(0, File { vaccinated_on: "04-06" }).stderr == ""
  })
}

test "cancel gives up stray bookings too" {
  with_booked_journey(_ => {
    result = cancel(680, File { airline: "b", has_boarding: false, vaccinated_on: "04-05" })
    expect result.exit_code == 0 and booked() == ""
    expect printed(result) == "These bookings were canceled:\n{first_rows}{fees_of_680}"
  })
}

// ## Moving a journey

const moved_bookings = "vaccination 04-06, certificate 05-12, a 05-17, boarding 05-18"

const moved_itinerary = """
  Confirmed itinerary:
    2027-04-06  vaccination  free to cancel             REF
    2027-05-12  certificate  25.00 EUR to cancel        REF
    2027-05-17  flight       640.00 EUR, nonrefundable  REF
    2027-05-18  boarding     15.00 EUR to cancel        REF

  """

// Returns the events that have the same reference in both of these itineraries.
fn unmoved(first: Str, result: CommandResult) -> Text {
  itinerary = result.stdout.cut_text("These bookings were canceled:").0
  rows = first.lines().filter(line => line.starts_with("  ")).map(line => line.words().list())
  rows.filter(row => itinerary.words().has(row[row.size - 1])).map(row => row[1]).join(" ")
}

test "rebook says what a move would cost and book, and leaves every booking alone" {
  with_booked_journey(_ => {
    result = rebook(0)
    expect result.exit_code == 4 and asked_to("cancel") == [] and asked_to("confirm") == []
    expect printed(result) == stopped_at_680 + """
      It would cancel:
        2027-04-28  certificate  25.00 EUR to cancel        REF
        2027-05-03  flight       640.00 EUR, nonrefundable  REF
        2027-05-04  boarding     15.00 EUR to cancel        REF
      It would book:
        2027-05-12  certificate  25.00 EUR to cancel
        2027-05-17  flight       640.00 EUR, nonrefundable
        2027-05-18  boarding     15.00 EUR to cancel
      {all_stand}
      """

    nearly = start_command("rebook move.json --max-fees 679.99")
    expect nearly.wait_for_exit(500ms) == 4
      and nearly.stdout().contains("and you allowed 679.99 EUR.\n")
    expect booked() == first_bookings and Peers.list(:held) == []
  })
}

test "rebook cancels the cheapest first, and only then confirms the new dates" {
  with_booked_journey(first => {
    result = rebook(680)
    expect result.exit_code == 0 and booked() == moved_bookings
    expect printed(result) == moved_itinerary + three_canceled + fees_of_680
    expect unmoved(first, result) == "vaccination"
    expect Peers.calls.last_items(6).join(", ")
      == "kennel cancel, ministry cancel, a cancel, kennel confirm, ministry confirm, a confirm"
  })
}

test "rebook books a journey that has no bookings yet" {
  with_tool(() => {
    result = rebook(0)
    expect result.exit_code == 0 and printed(result) == moved_itinerary + no_fees
  })
}

test "rebook leaves a journey that fits, and moves no more than it has to for better dates" {
  with_booked_journey(first => {
    change_service("certificate", service => service.dates = in_2027("04-28 05-01 05-12 05-26"))
    change_service("a", service => service.dates = in_2027("04-30 05-03 05-17 05-31"))
    change_service("boarding", service => service.dates = in_2027("05-01 05-04 05-18 06-01"))
    expect rebook(0, File {}) == CommandResult { stdout: first }

    result = rebook(1000, File { max_certificate_days: 3 })
    expect result.exit_code == 0 and unmoved(first, result) == "vaccination flight boarding"
    expect booked() == first_bookings.replace("04-28", "05-01")
    expect printed(result).ends_with("charged: 25.00 EUR\n  certificate  25.00 EUR  REF\n")
  })
}

test "if no itinerary fits, rebook blames no booking and cancels none" {
  with_booked_journey(_ => {
    result = rebook(1000, File { earliest_flight: "06-05" })
    expect result.exit_code == 1 and asked_to("cancel") == []
    expect printed(result) == """
      These requirements can't all be met:
        flight must be on or after 2027-06-05
        flight must be on or before 2027-06-30
        flight isn't available: 2027-06-05 to 2027-06-30
      {all_stand}
      """
  })
}

test "a flight with another airline replaces the first, whose fee counts" {
  with_booked_journey(first => {
    stopped = rebook(0, File { airline: "b" })
    expect stopped.exit_code == 4
      and stopped.stdout.starts_with(stopped_at_680.replace("680", "640"))
    expect printed(stopped)
      .ends_with("  2027-05-03  flight       640.00 EUR, nonrefundable  REF\n{no_fees}")
    expect booked() == first_bookings

    result = rebook(640, File { airline: "b" })
    expect result.exit_code == 0 and unmoved(first, result) == "vaccination certificate boarding"
    expect booked() == first_bookings.replace("a 05-03", "b 05-04")
  })
}

test "a booking that's dropped from the file is canceled" {
  with_booked_journey(first => {
    result = rebook(15, File { has_boarding: false })
    expect result.exit_code == 0 and unmoved(first, result) == "vaccination certificate flight"
    expect asked_to("cancel") == ["kennel"] and asked_to("hold") == []
  })
}

test "rebook never cancels a booking whose event is now booked on its date" {
  with_booked_journey(_ => {
    result = rebook(680, File { ..put_off, vaccinated_on: "04-06" })
    expect result.exit_code == 0 and booked() == moved_bookings
    expect result.stdout.contains("  2027-04-06  vaccination  booked by you\n")
  })
}

test "after a refusal, rebook also moves the bookings that it has just made" {
  with_booked_journey(_ => {
    change_service("a", service => service.refuses = ["2027-05-17"])
    result = rebook(720)
    expect result.exit_code == 0
    expect booked() == "vaccination 04-06, certificate 05-26, a 05-31, boarding 06-01"
    expect printed(result).contains("""
      These bookings were canceled:
        2027-04-28  certificate  25.00 EUR to cancel        REF
        2027-05-03  flight       640.00 EUR, nonrefundable  REF
        2027-05-04  boarding     15.00 EUR to cancel        REF
        2027-05-12  certificate  25.00 EUR to cancel        REF
        2027-05-18  boarding     15.00 EUR to cancel        REF
      Cancellation fees charged: 720.00 EUR

      """)
  })
}

test "what a run has already canceled counts toward its allowance, and not toward the next's" {
  with_booked_journey(_ => {
    change_service("a", service => service.refuses = ["2027-05-17"])
    stopped = rebook(680)
    expect stopped.exit_code == 4
    expect stopped.stdout.contains("would come to 720.00 EUR, and you allowed 680.00 EUR.\n")
    expect printed(stopped).ends_with(three_canceled + fees_of_680)
    expect booked() == "vaccination 04-06, certificate 05-12, boarding 05-18"

    result = rebook(40)
    expect result.exit_code == 0 and result.stdout.contains("fees charged: 40.00 EUR\n")
    expect booked() == "vaccination 04-06, certificate 05-26, a 05-31, boarding 06-01"
  })
}

// Books a microchip and then a vaccination at the vet, and puts the journey off until 04-10.
fn with_two_visits(scene: fn()) {
  with_tool(() => {
    visit = Service { dates: in_2027("04-06 04-13 04-20 04-27"), peer: "vet" }
    Peers.services = Map.of_pairs([("microchip", visit), ("vaccination", visit)])
    gaps: List<Text> = [gap("microchip", "vaccination", 1)]
    write_journey([event_at("microchip", "vet"), event_at("vaccination", "vet")], gaps)
    expect run_command("book move.json").exit_code == 0
    expect booked() == "microchip 04-06, vaccination 04-13"

    write_journey(
      [event_at("microchip", "vet", "04-10"), event_at("vaccination", "vet", "04-10")],
      gaps,
    )
    Peers.allowance = 0
    Peers.is_rebooking = true
    scene()
    expect Peers.list(:held) == []
  })
}

test "an appointment that a booking takes is unavailable to other events" {
  with_two_visits(() => {
    result = run_command("rebook move.json")
    expect result.exit_code == 0 and printed(result) == """
      Confirmed itinerary:
        2027-04-20  microchip    free to cancel  REF
        2027-04-27  vaccination  free to cancel  REF
      These bookings were canceled:
        2027-04-06  microchip    free to cancel  REF
        2027-04-13  vaccination  free to cancel  REF
      Cancellation fees charged: none

      """
  })
}

test "after a refusal, an appointment that a cancellation has freed can be had" {
  with_two_visits(() => {
    change_service("microchip", service => service.refuses = ["2027-04-20"])
    expect run_command("rebook move.json").exit_code == 0
    expect booked() == "microchip 04-13, vaccination 04-27"
  })
}

// ## Providers that fail

const only_boarding_canceled = """
  These bookings were canceled:
    2027-05-04  boarding  15.00 EUR to cancel  REF
  Cancellation fees charged: 15.00 EUR
    boarding  15.00 EUR  REF

  """

fn either_command() -> Str { each("rebook", "cancel") }

// With the vaccination out of the way, both commands cancel the same three bookings.
const vaccinated = File { ..put_off, vaccinated_on: "04-06" }

test "a cancellation that gets no answer stops the run, and the next one carries on" {
  with_booked_journey(_ => {
    command = either_command()
    answer = each(FakeResponse { delay_ms: 600_000 }, FakeResponse { status: 409 })
    change_service("certificate", service => service.cancel_answer = answer)
    result = run(command, vaccinated, 680)
    (reason, rest) = printed(result).cut('\n')
    expect result.exit_code == 3 and reason.contains("because of the provider of certificate: ")
    expect rest == """
      These bookings still stand:
        2027-05-03  flight       640.00 EUR, nonrefundable  REF
        2027-04-06  vaccination  free to cancel             REF
      These may still be held or booked, or have cost a fee, so ask their providers:
        certificate  REF
      {only_boarding_canceled}
      """
    expect asked_to("confirm") == [] and booked() == "vaccination 04-06, certificate 04-28, a 05-03"

    change_service("certificate", service => service.cancel_answer = none)
    next = run(command, vaccinated, 665)
    expect next.exit_code == 0 and next.stdout.contains("fees charged: 665.00 EUR\n")
  })
}

test "a cancellation that's declined stops the run at once, and its booking still stands" {
  with_booked_journey(_ => {
    change_service("certificate", service => service.declines_to_cancel = true)
    process = start_command(prepare(either_command(), vaccinated, 680))
    expect process.wait_for_exit(1s) == 3 and masked(process.stdout()) == """
      Not finished, because of the provider of certificate: it declined to cancel the booking
      These bookings still stand:
        2027-04-28  certificate  25.00 EUR to cancel        REF
        2027-05-03  flight       640.00 EUR, nonrefundable  REF
        2027-04-06  vaccination  free to cancel             REF
      {only_boarding_canceled}
      """
    expect asked_to("confirm") == [] and Peers.list(:held) == []
  })
}

test "a stray booking that may not have gone keeps the run from finishing" {
  with_booked_journey(_ => {
    change_service("boarding", service => service.cancel_answer = FakeResponse { status: 500 })
    result = rebook(15, File { has_boarding: false })
    expect result.exit_code == 3 and result.stdout.contains("of the old provider of boarding")
    expect printed(result).contains("ask their providers:\n  boarding  REF  <kennel>\n")
  })
}

// The fake providers check that the whole itinerary is still held when it lands.
test "the holds outlast a cancellation that lands after the run has given up on it" {
  with_booked_journey(_ => {
    process = start_until("ministry cancel", prepare("rebook"))
    change_service("a", service => service.cancel_answer = FakeResponse { delay_ms: 600_000 })
    wait(15s)  // The third try is the one that lands.
    change_service("a", service => service.cancel_answer = none)
    set_peer_behavior("a", Behavior { response: :slow(29s), path: "/reservations/" })
    wait(40s)
    expect booked() == "vaccination 04-06" and Peers.list(:held).size == 3

    set_peer("a", :ok)
    expect process.wait_for_exit(1m) == 3 and Peers.list(:held) == []
    expect printed(rebook(0)).ends_with("charged: 640.00 EUR\n  flight  640.00 EUR  REF\n")
  })
}

test "a release that gets no answer turns a 4 into a 3" {
  with_booked_journey(_ => {
    process = start_slowly(prepare("rebook", put_off, 0), () => asked_to("hold") != [])
    change_service("a", service => service.release_answer = FakeResponse { status: 500 })
    expect process.wait_for_exit(2m) == 3 and process.stdout().starts_with(stopped_at_680)
    expect Peers.list(:held) == ["a 2027-05-17"]
  })
}

test "a cancellation that costs more than was quoted leaves less for the others" {
  with_booked_journey(_ => {
    change_service("boarding", service => service.surcharge = 1)
    result = run(either_command(), vaccinated, 680)
    expect result.exit_code == 4 and result.stdout.contains("would come to 681.00 EUR")
    expect asked_to("cancel") == ["kennel"] and asked_to("confirm") == []
  })
}

test "a hold that runs short between two cancellations is replaced before the second" {
  with_booked_journey(_ => {
    change_service("a", service => service.hold_time = 70s)
    set_peer_behavior("kennel", Behavior { response: :slow(6s), path: "/reservations/" })
    process = start_command(prepare("rebook", put_off, 680))
    while asked_to("cancel") == [] { wait(100ms) }
    change_service("a", service => service.hold_time = 15m)
    expect process.wait_for_exit(2m) == 0 and booked() == moved_bookings
    expect Peers.calls.join(", ").contains("kennel cancel, a release, a hold, ministry cancel")
  })
}

test "a cancellation isn't sent again if the holds ran out while the machine was asleep" {
  with_booked_journey(_ => {
    process = start_until("ministry cancel", prepare("rebook"))
    set_peer("a", :stall)
    wait(3s)
    move_clock(20m)
    set_peer("a", :ok)
    expect process.wait_for_exit(2m) == 3 and booked() == "vaccination 04-06, a 05-03"
  })
}

test "nothing is canceled in another currency, or while a provider can't say what it has" {
  with_booked_journey(_ => {
    command = either_command()
    file = File { ..put_off, has_boarding: false }
    pounds = run(command, File { ..file, currency: "GBP" }, 680)
    expect pounds.exit_code == 2
      and pounds.stdout == run("book", File { ..file, currency: "GBP" }, 0).stdout

    set_peer(each("vet", "kennel"), :down)
    expect run(command, file, 680).exit_code == 3 and booked() == first_bookings
  })
}

test "nothing more is canceled once the memory can't be saved" {
  with_booked_journey(_ => {
    process = start_until("kennel cancel", prepare(either_command(), vaccinated))
    set_disk_fault(:full)
    expect process.wait_for_exit(2s) == 3 and asked_to("cancel") == ["kennel"]
    expect process.stdout().starts_with("Not finished, because the journey can't be remembered: ")
    expect not process.stdout().contains("may still be") and Peers.list(:held) == []
  })
}

// ## Replies that break off

test "a move goes on if the reply to the kennel's confirmation breaks off" {
  with_booked_journey(_ => {
    Peers.broken_call = 14
    result = rebook(680)
    expect Peers.calls[14] == "kennel confirm"
    expect result.exit_code == 0 and booked() == moved_bookings
  })
}

test "whichever reply breaks off, the run ends as it would have, with one more call" {
  set_time_limit(120s)
  (command, call_count, bookings, report) = each(
    ("book", 12, first_bookings, "Confirmed itinerary:\n{first_rows}{no_fees}"),
    ("rebook", 17, moved_bookings, moved_itinerary + three_canceled + fees_of_680),
    ("cancel", 12, "", "These bookings were canceled:\n{first_rows}{fees_of_680}"),
  )

  with_tool(() => {
    if command != "book" { expect run("book", File {}, 0).exit_code == 0 }
    Peers.broken_call = each(0..call_count)
    result = if command == "book" { run("book", File {}, 0) } else { run(command, put_off, 680) }
    expect result.exit_code == 0 and printed(result) == report and booked() == bookings
    expect Peers.calls.size == call_count + 1

    Peers.broken_call = none
    expect cancel(0).stdout.ends_with(no_fees)
  })
}

test "a hold whose every reply breaks off is asked for four times, and is then released" {
  with_tool(() => {
    change_service("a", service => service.breaks_off_holds = true)
    result = run("book", File {}, 0)
    expect result.exit_code == 3 and result.stdout.contains("because of the provider of flight: ")
    expect Peers.calls.count(call => call == "a hold") == 4 and booked() == ""
  })
}

// ## Signals, kills and other runs

test "nothing is canceled after a signal, and running again carries on" {
  with_booked_journey(_ => {
    command = either_command()
    process = start_until(
      each("a list", "kennel cancel", "ministry cancel", "a cancel"),
      prepare(command, vaccinated),
    )
    sent = asked_to("cancel")
    process.signal(each(:int, :term, :hup))
    is_finishing = command == "rebook" and sent.size == 3
    expect process.wait_for_exit(2s) == if sent.size == 3 { 0 } else { 3 }
    expect asked_to("cancel") == sent and Peers.list(:held) == []
    expect asked_to("confirm").size == if is_finishing { 3 } else { 0 }
    expect process.stderr().contains(finishing) == is_finishing
    expect process.stdout().contains("These bookings were canceled:") == (sent != [])

    next = run(command, vaccinated, 680)
    expect next.exit_code == 0
    expect booked() == if command == "cancel" { "vaccination 04-06" } else { moved_bookings }
    expect_each_fee_once([process.stdout(), next.stdout])
  })
}

test "a signal while the memory is being saved for a cancellation keeps it from being sent" {
  with_booked_journey(_ => {
    process =
      start_until(each("kennel cancel", "ministry cancel"), prepare(either_command(), vaccinated))
    sent = asked_to("cancel")
    set_disk_fault(:slow(2s))
    wait(2s)
    process.signal(:int)
    expect process.wait_for_exit(1m) == 3 and asked_to("cancel") == sent
    expect not process.stdout().contains("may still be") and Peers.list(:held) == []
  })
}

const finishing = "finishing, since the old bookings have been given up\n"

test "a signal once the last cancellation has been sent doesn't stop a move" {
  with_booked_journey(_ => {
    process = start_until(each("a cancel", "kennel confirm"), prepare("rebook"))
    process.signal(each(:int, :term, :hup))
    expect process.wait_for_exit(2s) == 0 and booked() == moved_bookings
    expect masked(process.stdout()) == moved_itinerary + three_canceled + fees_of_680
    expect process.stderr().contains(finishing) and not process.stderr().contains("stopping")
  })
}

test "a signal before the last cancellation leaves the old flight" {
  with_booked_journey(_ => {
    process = start_until("ministry cancel", prepare("rebook"))
    process.signal(:int)
    expect process.wait_for_exit(2s) == 3 and process.stdout().contains("charged: 40.00 EUR\n")
    expect booked() == "vaccination 04-06, a 05-03" and Peers.list(:held) == []
    expect process.stderr().contains("stopping") and not process.stderr().contains(finishing)
  })
}

test "if a plan falls through after a signal, no other is looked for" {
  with_booked_journey(_ => {
    change_service("a", service => service.refuses = ["2027-05-17"])
    process = start_until("a cancel", prepare("rebook"))
    process.signal(:int)
    expect process.wait_for_exit(2s) == 3
    expect process.stdout().starts_with("Not finished: interrupted.\n")
    expect masked(process.stdout()).ends_with(three_canceled + fees_of_680)
    expect booked() == "vaccination 04-06, certificate 05-12, boarding 05-18"
    expect asked_to("hold").size == 3 and Peers.list(:held) == []
  })
}

test "after a signal, a hold that runs short is only replaced by one for the same day" {
  with_booked_journey(_ => {
    change_service("a", service => service.hold_time = 64s)
    process = start_until("a cancel", prepare("rebook"))
    process.signal(:int)
    is_still_free = each(true, false)
    if not is_still_free {
      change_service("a", service => service.dates = in_2027("05-18 05-31"))
    }

    expect process.wait_for_exit(2s) == if is_still_free { 0 } else { 3 }
    expect booked() == if is_still_free { moved_bookings } else { "vaccination 04-06" }
    expect asked_to("hold")[3..] == ["a"] and Peers.list(:held) == []
  })
}

test "after a refusal, a signal stops the search, but not a new plan that's been paid for" {
  with_booked_journey(_ => {
    needs_more = each(false, true)
    change_service("a", service => {
      service.refuses = ["2027-05-17"]
      if not needs_more { service.dates = in_2027("05-03 05-17 05-18") }
    })

    (action, count, exit_code) = if needs_more {
      each(("hold", 4, 3), ("cancel", 4, 3), ("cancel", 5, 0))
    } else {
      each(("hold", 4, 3), ("confirm", 4, 0))
    }

    process = start_slowly(prepare("rebook", put_off, 720), () => asked_to(action).size >= count)
    expect process.exit_code() is none
    process.signal(:int)
    expect process.wait_for_exit(1m) == exit_code and Peers.list(:held) == []
    expect process.stderr().contains(finishing) == (exit_code == 0)
  })
}

test "a signal stops a rebooking that cancels nothing" {
  with_tool(() => {
    process = start_until("kennel confirm", prepare("rebook"))
    process.signal(:int)
    expect process.wait_for_exit(2s) == 3 and not process.stderr().contains(finishing)
    expect booked() == "vaccination 04-06, boarding 05-18" and Peers.list(:held) == []
  })
}

fn expect_each_fee_once(reports: [Text]) {
  for reference, record in Peers.records {
    expect times_told(reference, reports) == if record.charged > 0 { 1 } else { 0 }
  }
}

test "the fees of a run that's killed as it cancels are told once, and need no allowance" {
  with_booked_journey(_ => {
    start_until("a cancel", prepare("rebook")).signal(:kill)
    result = rebook(0)
    expect result.exit_code == 0 and booked() == moved_bookings
    expect printed(result).starts_with("{moved_itinerary}Cancellation fees charged: 680.00 EUR\n")
    expect printed(rebook(0)) == moved_itinerary + no_fees
  })
}

test "a booking that's canceled by hand after a run has left it standing shows no fee" {
  with_booked_journey(_ => {
    start_until("kennel cancel", prepare("rebook")).signal(:kill)
    expect cancel_by_hand("a").size == 1
    expect rebook(25).stdout.contains("fees charged: 40.00 EUR\n")
  })
}

test "of two runs at once, only one cancels or books anything" {
  with_booked_journey(_ => {
    sim.set_max_delay(100ms)
    Peers.reply_delay_ms = 1000
    _ = prepare("cancel", put_off, 680)
    lines: List<Text> = ["rebook move.json --max-fees 680", "cancel move.json --max-fees 680"]
    results = simulate(only: [], () => tasks.map_index(2, at => run_command(lines[at])))
    expect results.map(result => result.exit_code).sorted() == [0, 3]
    expect booked() == if results[0].exit_code == 0 { moved_bookings } else { "" }
  })
}

type Command = rebook | cancel | book
type Edit = unchanged | later | other_airline | no_boarding | vaccinated
type CallNumber = Int where 1 <= it <= 32
data Step { command: Command, change: Edit, allowance: u16, killed_at: CallNumber? }
type Story = List<Step> where it.size <= 3

table file_for(change: Edit) -> File {
  :unchanged     => File {}
  :later         => put_off
  :other_airline => File { airline: "b" }
  :no_boarding   => File { ..put_off, has_boarding: false }
  :vaccinated    => vaccinated
}

// How a move ended, and how many cancellations it had sent by its signal, if it had one.
data Move { exit_code: Int?, report: Text, booked: Text, calls: List<Text>, sent_first: Int }

fn move_with_signal(change: Edit, hold_time: Duration, signal_at: Int?) -> Move {
  reset_providers()
  var moves = List<Move>()
  with_booked_journey(_ => {
    change_service("a", service => service.hold_time = hold_time)
    line = prepare("rebook", file_for(change), 680)
    process = start_slowly(line, () => Peers.calls.size > (signal_at else 0))
    expect process.exit_code() is none
    sent_first = asked_to("cancel").size
    if signal_at is not none { process.signal(:int) }

    exit_code = process.wait_for_exit(1m)
    report = masked(process.stdout())
    expect Peers.list(:held) == []
    moves.push(Move { exit_code, report, booked: booked(), calls: Peers.calls, sent_first })
  })

  moves[0]
}

// The shorter hold runs short during the last of three cancellations, and has to be replaced.
test "whenever a signal comes, a move either cancels no more and stops, or ends as it would have" {
  set_time_limit(120s)
  change = each(Edit.later, :other_airline, :no_boarding, :vaccinated)
  hold_time = each(15m, 64s)
  usual = move_with_signal(change, hold_time, none)
  needed = usual.calls.count(call => call.ends_with(" cancel"))
  expect usual.exit_code == 0 and needed > 0

  for at in 0..usual.calls.size {
    move = move_with_signal(change, hold_time, at)
    if move.sent_first == needed {
      expect move.exit_code == 0 and move.report == usual.report and move.booked == usual.booked
    } else {
      expect move.exit_code == 3 and move.booked.contains("a 05-03")
      expect move.calls.count(call => call.ends_with(" cancel")) == move.sent_first
      expect not move.calls.any(call => call.ends_with(" confirm"))
    }
  }
}

// The fake providers check each cancellation against the allowance and the holds, and that no event
// is booked twice.
test "however the file is edited and runs are killed, each fee is told once" (
  story: Story,
  refuses: Bool,
) {
  set_time_limit(120s)
  with_booked_journey(_ => {
    if refuses {
      change_service("a", service => service.refuses = ["2027-05-17"])
    }

    var reports = List<Text>()
    for step in story {
      line = prepare(step.command.name, file_for(step.change), Int(step.allowance) * 20)
      (process, is_killed) = run_or_kill(line, step.killed_at)
      if not is_killed { reports.push(process.stdout()) }
    }

    last = cancel(2000)
    expect last.exit_code == 0 and booked() == ""
    expect_each_fee_once(reports + [last.stdout])
  })
}

test "however flaky the providers are, rebook hides nothing, and the next run finishes" (
  percent: Percent,
) {
  set_time_limit(120s)
  with_booked_journey(_ => {
    for peer in Peers.peer_names() { set_peer(peer, :flaky(percent), optional: true) }
    line = prepare("rebook", put_off, 680)
    result = simulate(only: [], () => run_command(line))
    expect result.exit_code is 0 | 3
    for reference, record in Peers.records {
      expect record.status is :closed
        or result.stdout.contains(reference)
        or result.stdout.contains("couldn't say")
    }

    for peer in Peers.peer_names() { set_peer(peer, :ok, optional: true) }
    next = rebook(680)
    expect next.exit_code == 0 and booked() == moved_bookings
    expect_each_fee_once([result.stdout, next.stdout])
  })
}

test "whatever fails, running again finishes the job, and no fee goes untold" {
  set_time_limit(120s)
  with_booked_journey(_ => {
    command = either_command()
    line = prepare(command, put_off, 680)
    reports = [simulate(() => run_command(line)).stdout, run_command(line).stdout]
    expect booked() == if command == "cancel" { "" } else { moved_bookings }
    for reference, record in Peers.records {
      expect record.charged == 0 or times_told(reference, reports) >= 1
    }

    expect run(command, put_off, 0).stdout.ends_with(no_fees)
  })
}

// ## Bookings that earlier runs left in a muddle

test "an event that's booked twice stops rebook, and cancel gives up both bookings" {
  with_booked_journey(_ => {
    Peers.records["elsewhere"] = Record {
      service: "certificate",
      status: :booked,
      date: "2027-05-12",
    }

    refused = rebook(1000)
    expect refused.exit_code == 3 and refused.stdout.contains("more than one booking")

    stopped = cancel(680)
    expect stopped.exit_code == 4 and stopped.stdout.count("  elsewhere\n") == 2
    result = cancel(705)
    expect result.exit_code == 0 and booked() == ""
    expect_each_fee_once([result.stdout, cancel(0).stdout])
  })
}

test "a booking that two old URLs both list is canceled and charged once" {
  with_booked_journey(_ => {
    start_until("a cancel", prepare("cancel")).signal(:kill)
    start_until("new_a confirm", prepare("rebook", File { airline: "new_a" })).signal(:kill)
    result = cancel(680, File { airline: "b" })
    expect result.exit_code == 0 and booked() == ""
    expect result.stdout.contains("fees charged: 1360.00 EUR\n") and cancel(0).stdout == no_fees
  })
}

// ## Bookings that have gone

const partly_booked =
  "this journey is partly booked, so waiting 30s in case a call is still on its way\n"

test "a flight that the airline has canceled is only replaced after saying so" {
  with_booked_journey(_ => {
    reference = cancel_by_hand("a", fee: 0)[0]
    process = start_command("{prepare("book", File {}, 0)} --csv")
    wait(29s)
    expect process.stderr()
      == "flight: booking {reference} is no longer at its provider\n{partly_booked}"
    expect asked_to("hold") == []

    expect process.wait_for_exit(2s) == 0 and booked() == first_bookings
    expect process.stderr().count("no longer") == 1 and process.stdout() == whole_sheet()
    expect run_csv("book", File {}) == CommandResult { stdout: whole_sheet() }
  })
}

test "a booking that goes just after it's listed is named too" {
  with_booked_journey(_ => {
    process = start_until("a list", prepare(each("book", "rebook", "cancel"), File {}))
    reference = cancel_by_hand("a", fee: 0)[0]
    expect process.wait_for_exit(1m) == 0
    expect process.stderr()
      .starts_with("flight: booking {reference} is no longer at its provider\n")
  })
}

test "no booking is said to have gone if a run canceled it" {
  with_booked_journey(_ => {
    if each(false, true) {
      expect cancel(680).exit_code == 0
    } else {
      start_until("a cancel", prepare("cancel")).signal(:kill)
    }

    result = run("book", File {}, 0)
    expect result.exit_code == 0 and not result.stderr.contains("no longer")
  })
}

test "a new provider isn't taken for an earlier run that didn't finish" {
  with_booked_journey(_ => {
    expect run("book", File { airline: "b" }, 0).stderr == partly_booked
  })
}

// ## Renaming a journey

// Saves the usual journey under this name, and tells the providers to expect that.
fn save_as(path: Str, name: Str) {
  File {}.write()
  text = read_file("move.json") else panic("it was just written")
  write_file(path, text.replace(`"biscuit"`, "\"{name}\""))
  Peers.journey = name
  Peers.calls.clear()
}

// Passes on what `book rex.json` printed.
fn with_rex(scene: fn(Str)) {
  with_tool(() => {
    save_as("rex.json", "rex")
    first = run_command("book rex.json")
    expect first.exit_code == 0 and booked() == first_bookings
    Peers.allowance = 680
    scene(first.stdout)
  })
}

fn last_run_as(name: Str) -> Text {
  "Nothing was booked or canceled, because this file was last run as the journey {name}.\n"
    + "Put that name back, or save a new journey in a file of its own.\n"
}

test "a journey that's renamed in its file calls no provider until its name is put back" {
  with_rex(first => {
    save_as("rex.json", "Rex")
    for line in ["book rex.json", "rebook ./rex.json", "cancel rex.json --max-fees 680"] {
      expect run_command(line) == CommandResult { exit_code: 2, stdout: last_run_as("rex") }
    }

    for line in ["book rex.json --csv", "rebook rex.json --csv"] {
      expect run_command(line) == CommandResult { exit_code: 2, stderr: last_run_as("rex") }
    }

    expect run_command("check rex.json").exit_code == 0 and Peers.calls.is_empty()

    save_as("rex.json", "rex")
    expect run_command("book rex.json") == CommandResult { stdout: first }
    expect asked_to("hold") == []
  })
}

test "a copy with a name of its own is another journey" {
  with_rex(_ => {
    save_as("fido.json", "fido")
    expect run_command("book fido.json").exit_code == 0
    expect booked()
      == "vaccination 04-06, vaccination 04-13, certificate 04-28, a 05-03,"
        + " boarding 05-04, certificate 05-12, a 05-17, boarding 05-18"
  })
}

test "a file may have any name once its journey has been canceled" {
  with_rex(_ => {
    expect run_command("cancel rex.json --max-fees 680").exit_code == 0
    save_as("rex.json", "Rex")
    result = run_command("book rex.json")
    expect result.exit_code == 0 and booked() == first_bookings
  })
}

test "a journey that the user has arranged may be renamed, and cancel says that it found nothing" {
  with_tool(() => {
    text = `{"journey": "rex-by-hand", "currency": "EUR", "earliest": "2027-04-01",`
      + ` "latest": "2027-06-30", "events": [{"name": "vaccination", "booked_on": "2027-04-06"},`
      + ` {"name": "flight", "booked_on": "2027-05-03"}],`
      + ` "gaps": [{"from": "vaccination", "to": "flight", "min_days": 21}]}`
    write_file("rex.json", text)
    expect run_command("book rex.json") == CommandResult { stdout: arranged_itinerary }

    write_file("rex.json", text.replace("rex", "Rex"))
    expect run_command("cancel rex.json")
      == CommandResult { stdout: no_fees, stderr: "no bookings of Rex-by-hand were found\n" }
  })
}

test "a journey is only tied to the file that it was last run from, which a link also names" {
  with_rex(_ => {
    save_as("moved.json", "rex")
    expect run_command("book moved.json").exit_code == 0
    save_as("moved.json", "Rex")
    main_host().run_function(() => file_details.make_symlink("moved.json", "link.json"))
    expect run_command("book link.json").stdout == last_run_as("rex")

    save_as("rex.json", "fido")
    expect run_command("book rex.json").exit_code == 0
  })
}

test "a damaged memory stops a run of its own file under any name, and of no other file" {
  with_rex(_ => {
    write_file(memory_path("rex"), "")
    save_as("rex.json", "Rex")
    result = run_command("book rex.json")
    expect result.exit_code == 2 and result.stderr.contains("can't remember the journey")
    expect Peers.calls.is_empty()

    save_as("fido.json", "fido")
    expect run_command("book fido.json").exit_code == 0
  })
}

type JourneyName = rex | king | prince
data Renaming { name: JourneyName, command: Command, is_path_dotted: Bool, killed_at: CallNumber? }
type Renamings = List<Renaming> where it.size <= 4

// The names under which anything is held or booked.
fn live_journeys() -> List<Text> {
  live = Peers.records.values().filter(record => record.status is not :closed)
  Set.of(live.map(record => record.journey)).keys()
}

test "however a file is renamed and its runs are killed, it never has two journeys at once" (
  story: Renamings,
) {
  set_time_limit(120s)
  with_rex(_ => {
    var was_killed = false
    for step in story {
      other = copy live_journeys().first_where(name => name != step.name.name)
      save_as("rex.json", step.name.name)
      Peers.allowance = 680
      path = if step.is_path_dotted { "./rex.json" } else { "rex.json" }
      option = if step.command is :book { "" } else { " --max-fees 680" }
      (process, is_killed) = run_or_kill("{step.command.name} {path}{option}", step.killed_at)
      expect live_journeys().size <= 1

      if other is some(name) {
        expect process.exit_code() == 2 and process.stdout() == last_run_as(name)
        expect Peers.calls.is_empty()
      } else if not was_killed {
        expect process.exit_code() != 2
      }

      was_killed = was_killed or is_killed
    }
  })
}

test "a journey that's renamed while it's being run isn't booked twice" {
  with_tool(() => {
    save_as("rex.json", "rex")
    Peers.reply_delay_ms = 1000
    process = start_command("book rex.json")
    has_asked_for_holds = each(false, true)
    wait(if has_asked_for_holds { 1500ms } else { 500ms })

    write_file("rex.json", (read_file("rex.json") else "").replace("rex", "Rex"))
    expect run_command("book rex.json").exit_code == if has_asked_for_holds { 2 } else { 3 }
    expect process.wait_for_exit(1m) == 0 and booked() == first_bookings
  })
}

// ## The itinerary as a spreadsheet

const header = "date,event,reference,refundable,cancellation_fee,currency\n"

test "with --csv, an arranged journey has only dates and names, and a conflict has no rows" {
  with_tool(() => {
    expect run_arranged("book move.json --csv")
      == CommandResult { stdout: header + "2027-04-06,vaccination,,,,\n2027-05-03,flight,,,,\n" }

    usual = run_arranged("book move.json", 30).stdout
    expect usual.contains("flight must be at least 30 days after vaccination")
    expect run_arranged("book move.json --csv", 30) == CommandResult { exit_code: 1, stderr: usual }
  })
}

test "with --csv, only a name with a comma or a double quote is quoted" {
  with_tool(() => {
    events: List<Text> = [
      `{"name": "vaccination, rabies", "booked_on": "2027-04-06"}`,
      `{"name": "microchip", "booked_on": "2027-04-06"}`,
      `{"name": "crate 36\" long", "booked_on": "2027-05-01"}`,
      `{"name": "Zoë's flight", "booked_on": "2027-05-03"}`,
    ]
    write_journey(events, [])
    expect run_command("rebook move.json --csv --max-fees 10") == CommandResult {
      stdout: header
        + "2027-04-06,microchip,,,,\n"
        + "2027-04-06,\"vaccination, rabies\",,,,\n"
        + "2027-05-01,\"crate 36\"\" long\",,,,\n"
        + "2027-05-03,Zoë's flight,,,,\n",
    }
  })
}

test "check and cancel refuse --csv" {
  with_tool(() => {
    result = run_arranged("{each("check", "cancel")} move.json --csv")
    expect result.exit_code == 2 and result.stdout == "" and result.stderr.contains("csv")
  })
}

fn run_csv(command: Str, file: File, allowance: Int = 0) -> CommandResult {
  result = run_command("{prepare(command, file, allowance)} --csv")
  expect Peers.list(:held) == []
  result
}

// The row that this service's booking should have, with the reference that its provider knows.
fn row_of(service: Str, terms: Str) -> Text {
  [(reference, date)] = Peers.records.filter_map((known, record) => {
    if record.service == service and record.status is :booked { (known, record.date) } else { none }
  }) else panic("it has one booking")

  "{date},{Peers.event_of(service)},{reference},{terms},EUR\n"
}

fn rows_after_vaccination() -> Text {
  row_of("certificate", "yes,25.00") + row_of("a", "no,640.00") + row_of("boarding", "yes,15.00")
}

fn whole_sheet() -> Text {
  header + row_of("vaccination", "yes,0.00") + rows_after_vaccination()
}

test "book --csv prints each booking, and so do later runs" {
  with_tool(() => {
    first = run_csv("book", File {})
    expect first.exit_code == 0 and booked() == first_bookings and first.stdout == whole_sheet()
    for command in ["book", "rebook"] {
      expect run_csv(command, File {}) == CommandResult { stdout: first.stdout }
    }

    expect run_csv("book", File { vaccinated_on: "04-06" }) == CommandResult {
      stdout: header + "2027-04-06,vaccination,,,,\n" + rows_after_vaccination(),
    }
  })
}

test "rebook --csv tells on standard error what it would cancel, or did, and each fee once" {
  with_booked_journey(_ => {
    usual = rebook(0).stdout
    stopped = run_csv("rebook", put_off)
    expect stopped.exit_code == 4 and stopped.stdout == ""
    expect usual.starts_with(stopped_at_680) and stopped.stderr.ends_with("\n{usual}")

    moved = run_csv("rebook", put_off, 680)
    expect moved.exit_code == 0 and booked() == moved_bookings and moved.stdout == whole_sheet()
    expect masked(moved.stderr).ends_with("\n{three_canceled}{fees_of_680}")
    expect printed(rebook(0)) == moved_itinerary + no_fees
  })
}

test "if the rows can't be written, the exit is 3, and the fees are still told once" {
  with_booked_journey(_ => {
    process = start_command("{prepare("rebook", put_off, 680)} --csv")
    process.close_output()
    expect process.wait_for_exit(1m) == 3 and booked() == moved_bookings
    expect process.stderr().contains("the output is incomplete")
    expect masked(process.stderr()).ends_with(three_canceled + fees_of_680)
    expect run_csv("rebook", put_off) == CommandResult { stdout: whole_sheet() }
  })
}

test "with --csv, a killed run's fees are told once, on standard error" {
  with_booked_journey(_ => {
    start_until("a cancel", prepare("rebook")).signal(:kill)
    result = run_csv(each("book", "rebook"), put_off)
    expect result.exit_code == 0 and result.stdout == whole_sheet()
    expect_each_fee_once([result.stderr, rebook(0).stdout])
  })
}

test "with --csv, an interrupted run prints no rows, though it has booked some events" {
  with_tool(() => {
    process = start_slowly("{prepare("book", File {})} --csv", () => asked_to("confirm") != [])
    process.signal(:int)
    expect process.wait_for_exit(1m) == 3 and process.stdout() == ""
    expect process.stderr().contains("Not finished: interrupted.\nThese bookings still stand:\n")
  })
}

type Trouble = nothing | refusal | provider_down | no_flights | other_currency

// What a run printed, and all that the providers saw of it. Only cancellations have a set order.
data Trial { result: CommandResult, calls: List<Text>, canceled: List<Text>, booked: Text }

fn trial(command: Str, change: Edit, allowance: Int, trouble: Trouble, option: Str) -> Trial {
  reset_providers()
  var trials = List<Trial>()
  with_booked_journey(_ => {
    var file = file_for(change)
    match trouble {
      :nothing => {}
      :refusal => change_service("a", service => service.refuses = ["2027-05-17"])
      :provider_down => set_peer("kennel", :down)
      :no_flights => file.earliest_flight = "06-05"
      :other_currency => file.currency = "GBP"
    }

    result = run_command(prepare(command, file, allowance) + option)
    trials.push(Trial {
      result: CommandResult { ..result, stdout: printed(result), stderr: masked(result.stderr) },
      calls: Peers.calls.sorted(),
      canceled: asked_to("cancel"),
      booked: booked(),
    })
  })

  trials[0]
}

test "--csv changes no call or exit code, and loses nothing from the report" {
  set_time_limit(120s)
  (command, allowance) = each(("book", 0), ("rebook", 0), ("rebook", 720))
  change = each(Edit.all)
  trouble = each(Trouble.all)
  usual = trial(command, change, allowance, trouble, "")
  sheet = trial(command, change, allowance, trouble, " --csv")
  expect sheet.calls == usual.calls and sheet.canceled == usual.canceled
  expect sheet.booked == usual.booked and sheet.result.exit_code == usual.result.exit_code

  var rest = usual.result.stdout
  if rest.strip_prefix("Confirmed itinerary:\n") is some(below) {
    itinerary = below.lines().first_items(if change is :no_boarding { 3 } else { 4 })
    expect sheet.result.stdout.lines()[1..].map(row => row.split(',').list()[..2].join(" "))
      == itinerary.map(row => row.words().list()[..2].join(" ")).sorted()
    rest = below.trim_prefix(itinerary.join("\n") + "\n")
    if rest == no_fees { rest = "" }
  } else {
    expect sheet.result.stdout == ""
  }

  expect sheet.result.stderr.strip_suffix(rest) is some(progress)
    and progress.lines().sorted() == usual.result.stderr.lines().sorted()
}
