// These tests run the real main, to move a journey that's booked or to call it off.
import server/scenarios {
  Behavior, CommandResult, FakeResponse, Peers, move_clock, run_command, set_disk_fault, set_peer,
  set_peer_behavior, start_command, wait,
}
import ./fake_providers { Service }
import ./scenes {
  change_service, in_2027, masked, no_fees, printed, start_slowly, start_until, with_tool,
}
import ./usual_journey {
  File, all_stand, arranged_itinerary, asked_to, booked, cancel, either_command, event_at,
  fees_of_680, first_bookings, first_rows, gap, moved_bookings, moved_itinerary, nothing_to_cancel,
  prepare, put_off, rebook, run, run_arranged, stopped_at_680, three_canceled, usual_providers,
  vaccinated, with_booked_journey, write_journey,
}

with scenarios, Peers = usual_providers()

// ## The command line

test "a journey that the user has arranged is confirmed, conflicts or has nothing to cancel" {
  with_tool(() => {
    expect run_arranged("rebook move.json --max-fees 680.50")
      == CommandResult { stdout: arranged_itinerary }

    expect run_arranged("rebook move.json --max-fees 1000", 30) == CommandResult {
      exit_code: 1,
      stdout: """
        These requirements can't all be met:
          vaccination is already booked for 2027-04-06
          flight is already booked for 2027-05-03
          flight must be at least 30 days after vaccination
        {no_fees}
        """,
    }

    expect run_arranged("cancel move.json", 30) == nothing_to_cancel
  })
}

test "a bad allowance is refused before any call, and book takes none" {
  with_tool(() => {
    File {}.write()
    for command in ["rebook", "cancel", "book"] {
      for amount in ["1.005", "-5", "lots", if command == "book" { "680" } else { "1.000" }] {
        result = run_command("{command} move.json --max-fees {amount}")
        expect result.exit_code == 2 and result.stdout == "" and result.stderr.contains("max-fees")
      }
    }

    expect Peers.calls.is_empty()
  })
}

// ## Calling a journey off

test "cancel gives up nothing, not even what's free, if the fees are over the allowance" {
  with_booked_journey(_ => {
    result = cancel(0)
    expect result.exit_code == 4 and asked_to("cancel") == []
    expect printed(result) == "{stopped_at_680}It would cancel:\n{first_rows}{all_stand}"
  })
}

test "cancel gives up every booking, the cheapest first, and book then starts afresh" {
  with_booked_journey(_ => {
    result = cancel(680, File { max_certificate_days: each(10, -1) })
    expect result.exit_code == 0 and booked() == ""
    expect printed(result) == "These bookings were canceled:\n{first_rows}{fees_of_680}"
    expect asked_to("cancel") == ["vet", "kennel", "ministry", "a"] and asked_to("hold") == []

    expect cancel(0) == nothing_to_cancel
    expect run("book", File {}, 0).exit_code == 0 and booked() == first_bookings
  })
}

test "cancel leaves a booking whose event is now booked on its date" {
  with_booked_journey(_ => {
    result = cancel(680, File { vaccinated_on: "04-06" })
    expect result.exit_code == 0 and booked() == "vaccination 04-06"
    expect printed(result)
      == "These bookings still stand:\n"
        + "  2027-04-06  vaccination  free to cancel  REF\n{three_canceled}{fees_of_680}"
    expect not result.stderr.contains("no bookings")
    expect cancel(0, File { vaccinated_on: "04-06" }).stderr == ""
  })
}

test "cancel gives up stray bookings too" {
  with_booked_journey(_ => {
    result = cancel(680, File { airline: "b", has_boarding: false, vaccinated_on: "04-05" })
    expect result.exit_code == 0 and booked() == ""
    expect printed(result) == "These bookings were canceled:\n{first_rows}{fees_of_680}"
  })
}

// ## Moving a journey

// Returns the events that have the same reference in both of these itineraries.
fn unmoved(first: Str, result: CommandResult) -> Text {
  itinerary = result.stdout.cut_text("These bookings were canceled:").0
  rows = first.lines().filter(line => line.starts_with("  ")).map(line => line.words().list())
  rows.filter(row => itinerary.words().has(row[row.size - 1])).map(row => row[1]).join(" ")
}

test "rebook says what a move would cost and book, and leaves every booking alone" {
  with_booked_journey(_ => {
    result = rebook(0)
    expect result.exit_code == 4 and asked_to("cancel") == [] and asked_to("confirm") == []
    expect printed(result) == stopped_at_680 + """
      It would cancel:
        2027-04-28  certificate  25.00 EUR to cancel        REF
        2027-05-03  flight       640.00 EUR, nonrefundable  REF
        2027-05-04  boarding     15.00 EUR to cancel        REF
      It would book:
        2027-05-12  certificate  25.00 EUR to cancel
        2027-05-17  flight       640.00 EUR, nonrefundable
        2027-05-18  boarding     15.00 EUR to cancel
      {all_stand}
      """

    nearly = start_command("rebook move.json --max-fees 679.99")
    expect nearly.wait_for_exit(500ms) == 4
      and nearly.stdout().contains("and you allowed 679.99 EUR.\n")
    expect booked() == first_bookings and Peers.list(:held) == []
  })
}

test "rebook cancels the cheapest first, and only then confirms the new dates" {
  with_booked_journey(first => {
    result = rebook(680)
    expect result.exit_code == 0 and booked() == moved_bookings
    expect printed(result) == moved_itinerary + three_canceled + fees_of_680
    expect unmoved(first, result) == "vaccination"
    expect Peers.calls.last_items(6).join(", ")
      == "kennel cancel, ministry cancel, a cancel, kennel confirm, ministry confirm, a confirm"
  })
}

test "rebook books a journey that has no bookings yet" {
  with_tool(() => {
    result = rebook(0)
    expect result.exit_code == 0 and printed(result) == moved_itinerary + no_fees
  })
}

test "rebook leaves a journey that fits, and moves no more than it has to for better dates" {
  with_booked_journey(first => {
    change_service("certificate", service => service.dates = in_2027("04-28 05-01 05-12 05-26"))
    change_service("a", service => service.dates = in_2027("04-30 05-03 05-17 05-31"))
    change_service("boarding", service => service.dates = in_2027("05-01 05-04 05-18 06-01"))
    expect rebook(0, File {}) == CommandResult { stdout: first }

    result = rebook(1000, File { max_certificate_days: 3 })
    expect result.exit_code == 0 and unmoved(first, result) == "vaccination flight boarding"
    expect booked() == first_bookings.replace("04-28", "05-01")
    expect printed(result).ends_with("charged: 25.00 EUR\n  certificate  25.00 EUR  REF\n")
  })
}

test "if no itinerary fits, rebook blames no booking and cancels none" {
  with_booked_journey(_ => {
    result = rebook(1000, File { earliest_flight: "06-05" })
    expect result.exit_code == 1 and asked_to("cancel") == []
    expect printed(result) == """
      These requirements can't all be met:
        flight must be on or after 2027-06-05
        flight must be on or before 2027-06-30
        flight isn't available: 2027-06-05 to 2027-06-30
      {all_stand}
      """
  })
}

test "a flight with another airline replaces the first, whose fee counts" {
  with_booked_journey(first => {
    stopped = rebook(0, File { airline: "b" })
    expect stopped.exit_code == 4
      and stopped.stdout.starts_with(stopped_at_680.replace("680", "640"))
    expect printed(stopped)
      .ends_with("  2027-05-03  flight       640.00 EUR, nonrefundable  REF\n{no_fees}")
    expect booked() == first_bookings

    result = rebook(640, File { airline: "b" })
    expect result.exit_code == 0 and unmoved(first, result) == "vaccination certificate boarding"
    expect booked() == first_bookings.replace("a 05-03", "b 05-04")
  })
}

test "a booking that's dropped from the file is canceled" {
  with_booked_journey(first => {
    result = rebook(15, File { has_boarding: false })
    expect result.exit_code == 0 and unmoved(first, result) == "vaccination certificate flight"
    expect asked_to("cancel") == ["kennel"] and asked_to("hold") == []
  })
}

test "rebook never cancels a booking whose event is now booked on its date" {
  with_booked_journey(_ => {
    result = rebook(680, File { ..put_off, vaccinated_on: "04-06" })
    expect result.exit_code == 0 and booked() == moved_bookings
    expect result.stdout.contains("  2027-04-06  vaccination  booked by you\n")
  })
}

test "after a refusal, rebook also moves the bookings that it has just made" {
  with_booked_journey(_ => {
    change_service("a", service => service.refuses = ["2027-05-17"])
    result = rebook(720)
    expect result.exit_code == 0
    expect booked() == "vaccination 04-06, certificate 05-26, a 05-31, boarding 06-01"
    expect printed(result).contains("""
      These bookings were canceled:
        2027-04-28  certificate  25.00 EUR to cancel        REF
        2027-05-03  flight       640.00 EUR, nonrefundable  REF
        2027-05-04  boarding     15.00 EUR to cancel        REF
        2027-05-12  certificate  25.00 EUR to cancel        REF
        2027-05-18  boarding     15.00 EUR to cancel        REF
      Cancellation fees charged: 720.00 EUR

      """)
  })
}

test "what a run has already canceled counts toward its allowance, and not toward the next's" {
  with_booked_journey(_ => {
    change_service("a", service => service.refuses = ["2027-05-17"])
    stopped = rebook(680)
    expect stopped.exit_code == 4
    expect stopped.stdout.contains("would come to 720.00 EUR, and you allowed 680.00 EUR.\n")
    expect printed(stopped).ends_with(three_canceled + fees_of_680)
    expect booked() == "vaccination 04-06, certificate 05-12, boarding 05-18"

    result = rebook(40)
    expect result.exit_code == 0 and result.stdout.contains("fees charged: 40.00 EUR\n")
    expect booked() == "vaccination 04-06, certificate 05-26, a 05-31, boarding 06-01"
  })
}

// Books a microchip and then a vaccination at the vet, and puts the journey off until 04-10.
fn with_two_visits(scene: fn()) {
  with_tool(() => {
    visit = Service { dates: in_2027("04-06 04-13 04-20 04-27"), peer: "vet" }
    Peers.services = Map.of_pairs([("microchip", visit), ("vaccination", visit)])
    gaps: List<Text> = [gap("microchip", "vaccination", 1)]
    write_journey([event_at("microchip", "vet"), event_at("vaccination", "vet")], gaps)
    expect run_command("book move.json").exit_code == 0
    expect booked() == "microchip 04-06, vaccination 04-13"

    write_journey(
      [event_at("microchip", "vet", "04-10"), event_at("vaccination", "vet", "04-10")],
      gaps,
    )
    Peers.allowance = 0
    Peers.is_rebooking = true
    scene()
    expect Peers.list(:held) == []
  })
}

test "an appointment that a booking takes is unavailable to other events" {
  with_two_visits(() => {
    result = run_command("rebook move.json")
    expect result.exit_code == 0 and printed(result) == """
      Confirmed itinerary:
        2027-04-20  microchip    free to cancel  REF
        2027-04-27  vaccination  free to cancel  REF
      These bookings were canceled:
        2027-04-06  microchip    free to cancel  REF
        2027-04-13  vaccination  free to cancel  REF
      Cancellation fees charged: none

      """
  })
}

test "after a refusal, an appointment that a cancellation has freed can be had" {
  with_two_visits(() => {
    change_service("microchip", service => service.refuses = ["2027-04-20"])
    expect run_command("rebook move.json").exit_code == 0
    expect booked() == "microchip 04-13, vaccination 04-27"
  })
}

// ## Providers that fail

const only_boarding_canceled = """
  These bookings were canceled:
    2027-05-04  boarding  15.00 EUR to cancel  REF
  Cancellation fees charged: 15.00 EUR
    boarding  15.00 EUR  REF

  """

test "a cancellation that gets no answer stops the run, and the next one carries on" {
  with_booked_journey(_ => {
    command = either_command()
    answer = each(FakeResponse { delay_ms: 600_000 }, FakeResponse { status: 409 })
    change_service("certificate", service => service.cancel_answer = answer)
    result = run(command, vaccinated, 680)
    (reason, rest) = printed(result).cut('\n')
    expect result.exit_code == 3 and reason.contains("because of the provider of certificate: ")
    expect rest == """
      These bookings still stand:
        2027-05-03  flight       640.00 EUR, nonrefundable  REF
        2027-04-06  vaccination  free to cancel             REF
      These may still be held or booked, or have cost a fee, so ask their providers:
        certificate  REF
      {only_boarding_canceled}
      """
    expect asked_to("confirm") == [] and booked() == "vaccination 04-06, certificate 04-28, a 05-03"

    change_service("certificate", service => service.cancel_answer = none)
    next = run(command, vaccinated, 665)
    expect next.exit_code == 0 and next.stdout.contains("fees charged: 665.00 EUR\n")
  })
}

test "a cancellation that's declined stops the run at once, and its booking still stands" {
  with_booked_journey(_ => {
    change_service("certificate", service => service.declines_to_cancel = true)
    process = start_command(prepare(either_command(), vaccinated, 680))
    expect process.wait_for_exit(1s) == 3 and masked(process.stdout()) == """
      Not finished, because of the provider of certificate: it declined to cancel the booking
      These bookings still stand:
        2027-04-28  certificate  25.00 EUR to cancel        REF
        2027-05-03  flight       640.00 EUR, nonrefundable  REF
        2027-04-06  vaccination  free to cancel             REF
      {only_boarding_canceled}
      """
    expect asked_to("confirm") == [] and Peers.list(:held) == []
  })
}

test "a stray booking that may not have gone keeps the run from finishing" {
  with_booked_journey(_ => {
    change_service("boarding", service => service.cancel_answer = FakeResponse { status: 500 })
    result = rebook(15, File { has_boarding: false })
    expect result.exit_code == 3 and result.stdout.contains("of the old provider of boarding")
    expect printed(result).contains("ask their providers:\n  boarding  REF  <kennel>\n")
  })
}

// The fake providers check that the whole itinerary is still held when it lands.
test "the holds outlast a cancellation that lands after the run has given up on it" {
  with_booked_journey(_ => {
    process = start_until("ministry cancel", prepare("rebook"))
    change_service("a", service => service.cancel_answer = FakeResponse { delay_ms: 600_000 })
    wait(15s)  // The third try is the one that lands.
    change_service("a", service => service.cancel_answer = none)
    set_peer_behavior("a", Behavior { response: :slow(29s), path: "/reservations/" })
    wait(40s)
    expect booked() == "vaccination 04-06" and Peers.list(:held).size == 3

    set_peer("a", :ok)
    expect process.wait_for_exit(1m) == 3 and Peers.list(:held) == []
    expect printed(rebook(0)).ends_with("charged: 640.00 EUR\n  flight  640.00 EUR  REF\n")
  })
}

test "a release that gets no answer turns a 4 into a 3" {
  with_booked_journey(_ => {
    process = start_slowly(prepare("rebook", put_off, 0), () => asked_to("hold") != [])
    change_service("a", service => service.release_answer = FakeResponse { status: 500 })
    expect process.wait_for_exit(2m) == 3 and process.stdout().starts_with(stopped_at_680)
    expect Peers.list(:held) == ["a 2027-05-17"]
  })
}

test "a cancellation that costs more than was quoted leaves less for the others" {
  with_booked_journey(_ => {
    change_service("boarding", service => service.surcharge = 1)
    result = run(either_command(), vaccinated, 680)
    expect result.exit_code == 4 and result.stdout.contains("would come to 681.00 EUR")
    expect asked_to("cancel") == ["kennel"] and asked_to("confirm") == []
  })
}

test "a hold that runs short between two cancellations is replaced before the second" {
  with_booked_journey(_ => {
    change_service("a", service => service.hold_time = 70s)
    set_peer_behavior("kennel", Behavior { response: :slow(6s), path: "/reservations/" })
    process = start_command(prepare("rebook", put_off, 680))
    while asked_to("cancel") == [] { wait(100ms) }
    change_service("a", service => service.hold_time = 15m)
    expect process.wait_for_exit(2m) == 0 and booked() == moved_bookings
    expect Peers.calls.join(", ").contains("kennel cancel, a release, a hold, ministry cancel")
  })
}

test "a cancellation isn't sent again if the holds ran out while the machine was asleep" {
  with_booked_journey(_ => {
    process = start_until("ministry cancel", prepare("rebook"))
    set_peer("a", :stall)
    wait(3s)
    move_clock(20m)
    set_peer("a", :ok)
    expect process.wait_for_exit(2m) == 3 and booked() == "vaccination 04-06, a 05-03"
  })
}

test "nothing is canceled in another currency, or while a provider can't say what it has" {
  with_booked_journey(_ => {
    command = either_command()
    file = File { ..put_off, has_boarding: false }
    pounds = run(command, File { ..file, currency: "GBP" }, 680)
    expect pounds.exit_code == 2
      and pounds.stdout == run("book", File { ..file, currency: "GBP" }, 0).stdout

    set_peer(each("vet", "kennel"), :down)
    expect run(command, file, 680).exit_code == 3 and booked() == first_bookings
  })
}

test "nothing more is canceled once the memory can't be saved" {
  with_booked_journey(_ => {
    process = start_until("kennel cancel", prepare(either_command(), vaccinated))
    set_disk_fault(:full)
    expect process.wait_for_exit(2s) == 3 and asked_to("cancel") == ["kennel"]
    expect process.stdout().starts_with("Not finished, because the journey can't be remembered: ")
    expect not process.stdout().contains("may still be") and Peers.list(:held) == []
  })
}
