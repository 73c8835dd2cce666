// These tests run the real main on a simulated machine.
import json
import sim
import tasks
import server/scenarios {
  Behavior, CommandResult, FakeResponse, Peers, move_clock, peer_address, power_loss, read_file,
  run_command, set_peer, set_peer_behavior, start_command, wait, write_file,
}
import ./fake_providers { Providers, Record, Service, Status }
import ./scenes { Percent, change_service, in_2027, printed, with_tool }

with scenarios, Peers = three_providers()

// ## Checking a journey

fn write_journey(events: Str, gaps: Str, earliest: Str = "2027-04-01", latest: Str = "2027-05-31") {
  write_file(
    "move.json",
    `{"journey": "biscuit", "currency": "EUR",`
      + " \"earliest\": \"{earliest}\", \"latest\": \"{latest}\","
      + " \"events\": [{events}], \"gaps\": [{gaps}]}",
  )
}

fn check_file(events: Str, gaps: Str = "") -> CommandResult {
  write_journey(events, gaps)
  run_command("check move.json")
}

const jab = `{"name": "jab", "provider": "https://vet.example"}`
const flight = `{"name": "flight", "provider": "https://air.example", "latest": "2027-05-10"}`
const chip = `{"name": "chip", "booked_on": "2026-02-28"}`

test "check shows each event's window" {
  with_tool(() => {
    gaps = `{"from": "chip", "to": "jab"}, {"from": "jab", "to": "flight", "min_days": 21}`
    expect check_file("{chip}, {jab}, {flight}", gaps) == CommandResult {
      stdout: """
        The requirements allow these dates:
          chip    2026-02-28
          jab     2027-04-01 to 2027-04-19
          flight  2027-04-22 to 2027-05-10

        """,
    }
  })
}

test "an event's own dates replace the journey's, and also limit one that's booked" {
  with_tool(() => {
    early = `{"name": "early", "provider": "https://vet.example", "earliest": "2027-03-01"}`
    late = `{"name": "late", "provider": "https://vet.example", "earliest": "2027-05-02",`
      + ` "latest": "2027-07-01"}`
    expect check_file("{early}, {late}").stdout == """
      The requirements allow these dates:
        early  2027-03-01 to 2027-05-31
        late   2027-05-02 to 2027-07-01

      """

    too_old = `{"name": "chip", "booked_on": "2026-02-28", "earliest": "2026-03-01"}`
    expect check_file(too_old).stdout == """
      These requirements can't all be met:
        chip is already booked for 2026-02-28
        chip must be on or after 2026-03-01

      """
  })
}

test "check shows only the requirements that conflict" {
  with_tool(() => {
    gaps = `{"from": "chip", "to": "jab"}, {"from": "jab", "to": "flight", "min_days": 40}`
    expect check_file("{chip}, {jab}, {flight}", gaps) == CommandResult {
      exit_code: 1,
      stdout: """
        These requirements can't all be met:
          jab must be on or after 2027-04-01
          flight must be on or before 2027-05-10
          flight must be at least 40 days after jab

        """,
    }
  })
}

test "a negative gap counts backward" {
  with_tool(() => {
    gap = `{"from": "flight", "to": "jab", "min_days": -1, "max_days": -2}`
    expect check_file("{jab}, {flight}", gap).stdout == """
      These requirements can't all be met:
        jab must be at most 1 day before flight
        jab must be at least 2 days before flight

      """
  })
}

test "a gap counts a leap day" {
  with_tool(() => {
    events = `{"name": "a", "booked_on": "2028-02-28"}, {"name": "b", "booked_on": "2028-03-01"}`
    expect check_file(events, `{"from": "a", "to": "b", "max_days": 2}`).exit_code == 0
    expect check_file(events, `{"from": "a", "to": "b", "max_days": 1}`).exit_code == 1
  })
}

test "a window can end before the event that it's measured from" {
  with_tool(() => {
    events = `{"name": "flight", "provider": "https://air.example"},`
      + ` {"name": "crate", "provider": "https://crates.example"}`
    gap = `{"from": "flight", "to": "crate", "min_days": -10, "max_days": -3}`
    expect check_file(events, gap) == CommandResult {
      stdout: """
        The requirements allow these dates:
          flight  2027-04-04 to 2027-05-31
          crate   2027-04-01 to 2027-05-28

        """,
    }
  })
}

test "windows count a leap day, and can reach outside the journey's dates" {
  with_tool(() => {
    events = `{"name": "titer", "provider": "https://vet.example", "earliest": "2028-01-15"},`
      + ` {"name": "flight", "provider": "https://air.example", "latest": "2028-04-15"}`
    gap = `{"from": "titer", "to": "flight", "min_days": 60}`
    write_journey(events, gap, "2028-02-01", "2028-03-31")
    expect run_command("check move.json") == CommandResult {
      stdout: """
        The requirements allow these dates:
          titer   2028-01-15 to 2028-02-15
          flight  2028-03-15 to 2028-04-15

        """,
    }
  })
}

test "gaps can conflict with each other, whatever the dates" {
  with_tool(() => {
    events = `{"name": "vaccination", "provider": "https://vet.example"},`
      + ` {"name": "certificate", "provider": "https://ministry.example"},`
      + ` {"name": "flight", "provider": "https://air.example"}`
    gaps = `{"from": "vaccination", "to": "certificate", "min_days": 21},`
      + ` {"from": "certificate", "to": "flight", "min_days": 1},`
      + ` {"from": "vaccination", "to": "flight", "max_days": 21}`
    expect check_file(events, gaps) == CommandResult {
      exit_code: 1,
      stdout: """
        These requirements can't all be met:
          certificate must be at least 21 days after vaccination
          flight must be at least 1 day after certificate
          flight must be at most 21 days after vaccination

        """,
    }
  })
}

fn is_refused(result: CommandResult, reason: Str) -> Bool {
  result.exit_code == 2 and result.stdout == "" and result.stderr.contains(reason)
}

test "a mistake in the file is refused" {
  with_tool(() => {
    expect is_refused(run_command("check missing.json"), "no such file")
    expect is_refused(check_file(""), "there are no events")
    expect is_refused(check_file("{jab}, {jab}"), "two events are named jab")
    expect is_refused(check_file(`{"name": "jab"}`), "needs a provider or booked_on")
    expect is_refused(check_file(`{"name": "jab", "provider": "vet"}`), "isn't an http")
    expect is_refused(check_file(`{"name": "a\nb", "booked_on": "2027-01-01"}`), "control")
    expect is_refused(check_file(`{"name": "jab", "booked_on": "2027-02-29"}`), "booked_on")
    expect is_refused(check_file(jab, `{"from": "jab", "to": "cab"}`), "cab, which isn't an event")
    expect is_refused(check_file(jab, `{"from": "jab", "to": "jab"}`), "to itself")

    // A gap that was misspelled or rounded would silently stop applying.
    for days in [`"max_day": 1`, `"max_days": 1.5`, `"max_days": 9223372036854775807`] {
      gap = `{"from": "jab", "to": "flight", ` + days + `}`
      expect is_refused(check_file("{jab}, {flight}", gap), "max_day")
    }
  })
}

// ## Events that the user has booked

const booked_flight = `{"name": "flight", "booked_on": "2027-05-03"}`

test "the user's own bookings on one day are shown in the file's order" {
  with_tool(() => {
    visits = `{"name": "vaccination", "booked_on": "2026-11-12"},`
      + ` {"name": "microchip", "booked_on": "2026-11-12"}`
    write_journey("{booked_flight}, {visits}", `{"from": "microchip", "to": "vaccination"}`)
    expect run_command("book move.json") == CommandResult {
      stdout: """
        Confirmed itinerary:
          2026-11-12  vaccination  booked by you
          2026-11-12  microchip    booked by you
          2027-05-03  flight       booked by you
        Cancellation fees charged: none

        """,
    }
  })
}

test "book reports a conflict with the user's own booking" {
  with_tool(() => {
    too_old = `{"name": "vaccination", "booked_on": "2026-02-28", "earliest": "2026-03-01"}`
    write_journey("{too_old}, {booked_flight}", "")
    expect run_command("book move.json") == CommandResult {
      exit_code: 1,
      stdout: """
        These requirements can't all be met:
          vaccination is already booked for 2026-02-28
          vaccination must be on or after 2026-03-01
        Cancellation fees charged: none

        """,
    }
  })
}

test "a mistake is refused even if there's nothing to book or cancel" {
  with_tool(() => {
    write_journey(
      `{"name": "vaccination", "booked_on": "2027-04-06"}, ` + booked_flight,
      `{"from": "vaccination", "to": "fligth", "min_days": 21}`,
    )
    expect is_refused(run_command("rebook move.json"), "a gap names fligth, which isn't an event")

    write_journey(booked_flight, "")
    expect is_refused(run_command("cancel move.json --max-fees 1.000"), "max-fees")
  })
}

// ## Booking a journey

// The certificate's first date is too early for either flight, so the search has to back up.
fn three_providers() -> Providers {
  Providers {
    services: Map.of_pairs([
      ("jab", Service { dates: ["2027-04-02", "2027-04-20"] }),
      ("certificate", Service { dates: ["2027-04-15", "2027-04-28", "2027-05-18"], fee: 25 }),
      ("flight", Service { dates: ["2027-05-03", "2027-05-20"], is_refundable: false, fee: 640 }),
    ]),
  }
}

const usual_bookings: List<Text> = ["certificate 2027-04-28", "flight 2027-05-03", "jab 2027-04-02"]

fn with_journey(scene: fn()) {
  with_tool(() => {
    events = ["flight", "certificate", "jab"].map(name => {
      json.object().put("name", name).put("provider", peer_address(name)).finish()
    })

    gaps = [
      `{"from": "chip", "to": "jab"}`,
      `{"from": "jab", "to": "flight", "min_days": 21}`,
      `{"from": "certificate", "to": "flight", "min_days": 1, "max_days": 10}`,
    ]
    write_journey("{events.join(", ")}, {chip}", gaps.join(", "))
    scene()
  })
}

test "book confirms an itinerary, and releases the holds that it backed away from" {
  with_journey(() => {
    result = run_command("book move.json")
    expect result.exit_code == 0
    expect printed(result) == """
      Confirmed itinerary:
        2026-02-28  chip         booked by you
        2027-04-02  jab          free to cancel             REF
        2027-04-28  certificate  25.00 EUR to cancel        REF
        2027-05-03  flight       640.00 EUR, nonrefundable  REF
      Cancellation fees charged: none

      """
    expect Peers.list(:booked) == usual_bookings and Peers.list(:held) == []
    expect Peers.list(:closed) == ["certificate 2027-04-15"]
  })
}

test "an itinerary comes with the fee for a booking that had to move" {
  with_journey(() => {
    change_service("flight", service => service.refuses = ["2027-05-03"])
    result = run_command("book move.json")
    expect result.exit_code == 0
    expect printed(result).ends_with("fees charged: 25.00 EUR\n  certificate  25.00 EUR  REF\n")
    expect Peers.list(:booked) == ["certificate 2027-05-18", "flight 2027-05-20", "jab 2027-04-02"]
  })
}

test "a conflict comes with the fees for the bookings that were canceled" {
  with_journey(() => {
    change_service("flight", service => service.refuses = service.dates)
    result = run_command("book move.json")
    expect result.exit_code == 1
    expect printed(result) == """
      These requirements can't all be met:
        flight must be on or before 2027-05-31
        jab must be on or after 2027-04-01
        flight must be at least 21 days after jab
        flight isn't available: 2027-04-22 to 2027-05-31
      Cancellation fees charged: 50.00 EUR
        certificate  25.00 EUR  REF
        certificate  25.00 EUR  REF

      """
    expect Peers.list(:booked) == [] and Peers.list(:held) == []
  })
}

// ## Visits that share a provider

fn at_vet(days: Str) -> Service { Service { dates: in_2027(days), peer: "vet" } }

const chip_then_jab = `{"from": "microchip", "to": "vaccination"}`

// Writes a journey of two visits to the vet, listed in this order, and a flight 21 days after the
// vaccination.
fn write_vet_journey(visits: [Str], vet_days: Str, flight_days: Str, gap: Str = chip_then_jab) {
  Peers.services = Map.of(visits, visit => ("{visit}", at_vet(vet_days)))
  Peers.services["flight"] = Service { dates: in_2027(flight_days), is_refundable: false, fee: 640 }
  events = Peers.services.keys().map(name => {
    json.object().put("name", name).put("provider", peer_address(Peers.peer_of(name))).finish()
  })

  write_journey(
    events.join(", "),
    gap + `, {"from": "vaccination", "to": "flight", "min_days": 21}`,
  )
}

fn either_order() -> [Str; 2] {
  if each(false, true) { ["microchip", "vaccination"] } else { ["vaccination", "microchip"] }
}

// Runs `book` with each event in turn as the slow one. No hold may be left, and no fee charged.
fn book_with_a_slow_reply() -> CommandResult {
  change_service(Peers.services.keys()[each(0..3)], service => service.hold_delay_ms = 700)
  result = run_command("book move.json")
  expect Peers.list(:held) == [] and result.stdout.ends_with("Cancellation fees charged: none\n")
  result
}

fn expect_to_book(bookings: [Str]) {
  expect book_with_a_slow_reply().exit_code == 0
  expect Peers.list(:booked) == bookings.map(booking => booking.replace(" ", " 2027-")).sorted()
}

test "two visits to one vet are booked, whichever is listed first" {
  with_tool(() => {
    write_vet_journey(either_order(), "04-06 04-13", "05-04")
    expect_to_book(["microchip 04-06", "vaccination 04-13", "flight 05-04"])
  })
}

test "two visits to one vet don't make the flight later than it has to be" {
  with_tool(() => {
    write_vet_journey(either_order(), "04-06 04-13 04-20", "05-04 05-25")
    expect_to_book(["microchip 04-06", "vaccination 04-13", "flight 05-04"])
  })
}

test "two visits share a day that has two appointments" {
  with_tool(() => {
    write_vet_journey(either_order(), "04-06 04-06 04-13", "04-27 05-04")
    expect_to_book(["microchip 04-06", "vaccination 04-06", "flight 04-27"])
  })
}

test "a conflict over one appointment names both visits, and doesn't call its day unavailable" {
  with_tool(() => {
    visits = either_order()
    write_vet_journey(visits, "04-06", "05-04")
    result = book_with_a_slow_reply()
    expect result.exit_code == 1 and Peers.list(:booked) == []
    expect result.stdout.contains("\n  {visits[0]} and {visits[1]} can't both be on 2027-04-06\n")
    for line in result.stdout.lines() {
      (event, some(spans)) = line.cut_text(" isn't available: ") else continue
      for span in spans.split_text(", ") {
        covers_it = span.first_bytes(10) <= "2027-04-06" <= span.last_bytes(10)
        expect event.trim() == "flight" or not covers_it
      }
    }
  })
}

test "a conflict can name three visits" {
  with_tool(() => {
    write_vet_journey(["vaccination", "checkup", "microchip"], "04-06 04-06", "05-04")
    result = book_with_a_slow_reply()
    expect result.exit_code == 1
    expect result.stdout.contains(
      "  vaccination, checkup and microchip can't all be on 2027-04-06\n"
    )
  })
}

const checkup_then_flight = `{"from": "checkup", "to": "flight", "min_days": 1}`

test "an earlier last event comes before the file's order" {
  with_tool(() => {
    write_vet_journey(["checkup", "vaccination"], "04-06 04-13", "04-27 05-04", checkup_then_flight)
    expect_to_book(["vaccination 04-06", "checkup 04-13", "flight 04-27"])
  })
}

test "the file's order breaks a tie" {
  with_tool(() => {
    write_vet_journey(["checkup", "vaccination"], "04-06 04-13", "05-04", checkup_then_flight)
    expect_to_book(["checkup 04-06", "vaccination 04-13", "flight 05-04"])
  })
}

test "a vet may offer different days for different visits" {
  with_tool(() => {
    write_vet_journey(either_order(), "04-06 04-13 04-20", "05-04 05-11")
    Peers.services["vaccination"] = at_vet("04-20")
    expect_to_book(["microchip 04-06", "vaccination 04-20", "flight 05-11"])
  })
}

test "a booking is kept after a refusal, even if moving it would give a better itinerary" {
  with_tool(() => {
    write_vet_journey(["checkup", "vaccination"], "04-06 04-13", "04-27 05-04", checkup_then_flight)
    change_service("flight", service => service.refuses = ["2027-04-27"])
    expect_to_book(["vaccination 04-06", "checkup 04-13", "flight 05-04"])
  })
}

// ## Slow providers, failures and interruptions

test "providers are asked at the same time" {
  with_journey(() => {
    for name in ["jab", "certificate", "flight"] {
      change_service(name, service => service.hold_delay_ms = 5000)
    }

    // There are four requests for a hold, in two rounds.
    expect start_command("book move.json").wait_for_exit(11s) == 0
  })
}

test "another provider is asked while visits take turns at theirs" {
  with_tool(() => {
    write_vet_journey(["microchip", "vaccination"], "04-06 04-06", "05-04")
    for name in ["microchip", "vaccination", "flight"] {
      change_service(name, service => service.hold_delay_ms = 5000)
    }

    expect start_command("book move.json").wait_for_exit(11s) == 0
  })
}

test "a hold that arrives after a conflict is released" {
  with_journey(() => {
    change_service("flight", service => service.dates = [])
    change_service("jab", service => service.hold_delay_ms = 8000)
    expect run_command("book move.json").exit_code == 1
    expect Peers.list(:closed).has("jab 2027-04-02") and Peers.list(:held) == []
  })
}

test "a hold whose reply never comes in time is released" {
  with_journey(() => {
    change_service("jab", service => service.hold_delay_ms = 20_000)
    result = run_command("book move.json")
    expect result.exit_code == 3
    expect result.stdout.starts_with("Not finished, because of the provider of jab: ")
    expect Peers.list(:closed).has("jab 2027-04-02")
    expect Peers.list(:held) == [] and Peers.list(:booked) == []
  })
}

test "a delayed copy of a request that was turned down doesn't take a day that comes free" {
  with_journey(() => {
    change_service("flight", service => service.dates = [])
    set_peer_behavior("flight", Behavior { response: :late(5s), path: "/reservations/" })
    process = start_command("book move.json")
    while Peers.records.is_empty() { wait(1ms) }
    wait(10ms)
    set_peer_behavior("flight", Behavior { path: "/reservations/" })
    expect process.wait_for_exit(1s) == 1

    change_service("flight", service => service.dates = ["2027-05-03"])
    wait(1m)
    expect Peers.list(:held) == []
  })
}

test "a hold that runs short while others are awaited is replaced" {
  with_journey(() => {
    change_service("jab", service => service.hold_time = 70s)
    change_service("certificate", service => service.hold_delay_ms = 8000)
    expect run_command("book move.json").exit_code == 0
    expect Peers.list(:closed).has("jab 2027-04-02") and Peers.list(:booked) == usual_bookings
  })
}

test "a hold that ran out while the machine was asleep is replaced before anything is confirmed" {
  with_journey(() => {
    change_service("flight", service => service.hold_delay_ms = 8000)
    process = start_command("book move.json")
    wait(1s)
    move_clock(20m)
    expect process.wait_for_exit(1m) == 0 and not process.stderr().contains("lost the hold")
    expect Peers.list(:closed).has("jab 2027-04-02") and Peers.list(:booked) == usual_bookings
  })
}

test "a confirmation isn't sent again if the other holds ran out while the machine was asleep" {
  with_journey(() => {
    change_service("jab", service => service.hold_delay_ms = 1000)
    change_service("certificate", service => service.is_refundable = false)
    change_service("certificate", service => service.hold_time = 24h)
    process = start_command("book move.json")
    wait(500ms)
    set_peer("certificate", :stall)
    wait(2s)
    expect Peers.list(:held) == ["certificate 2027-04-28", "flight 2027-05-03"]

    move_clock(20m)
    set_peer("certificate", :ok)
    expect process.wait_for_exit(1m) == 3
    expect Peers.list(:booked) == ["jab 2027-04-02"] and Peers.list(:held) == []
  })
}

// The fake providers check each confirmation as it arrives.
test "whenever the machine sleeps, nothing nonrefundable is confirmed without the other holds" {
  with_journey(() => {
    Peers.is_busy = true
    for name in ["jab", "certificate"] {
      change_service(name, service => service.is_refundable = false)
    }

    change_service(each("jab", "certificate", "flight"), service => service.hold_time = 24h)
    process = start_command("book move.json")
    wait(1s + 2s * each(0..7))
    expect process.exit_code() is none
    move_clock(20m)
    _ = process.wait_for_exit(2m)
    expect Peers.list(:held) == []

    expect run_command("book move.json").exit_code == 0
    expect Peers.list(:booked) == usual_bookings and Peers.list(:held) == []
  })
}

test "a provider has 10 seconds to answer" {
  with_journey(() => {
    change_service("jab", service => service.hold_delay_ms = 9900)
    expect run_command("book move.json").exit_code == 0
  })
}

test "a provider that never answers is given up on after 30 seconds" {
  with_journey(() => {
    change_service("jab", service => service.hold_delay_ms = 600_000)
    expect start_command("book move.json").wait_for_exit(31s) == 3
    expect Peers.list(:held) == []
  })
}

test "a confirmation that's never answered is given up on after 30 seconds" {
  with_journey(() => {
    change_service("jab", service => service.hold_delay_ms = 1000)
    process = start_command("book move.json")
    wait(500ms)
    set_peer("flight", :stall)
    wait(30s)
    expect not process.stderr().contains("flight: no usable answer")
    set_peer("flight", :ok)
    expect process.wait_for_exit(1s) == 3 and Peers.list(:held) == []
  })
}

test "a hold that can't be released is reported" {
  with_journey(() => {
    change_service("flight", service => service.dates = [])
    change_service("jab", service => service.hold_delay_ms = 5000)
    process = start_command("book move.json")
    wait(1s)
    set_peer("jab", :status(500))
    expect process.wait_for_exit(2m) == 3
    expect Peers.list(:held) == ["jab 2027-04-02"]
    for reference, record in Peers.records {
      expect process.stdout().contains(reference) == (record.status is :held)
    }
  })
}

test "a signal releases every hold, even one that's still on its way" {
  with_journey(() => {
    change_service("jab", service => service.hold_delay_ms = 8000)
    process = start_command("book move.json")
    wait(1s)
    process.signal(each(:int, :term, :hup))
    expect process.wait_for_exit(10s) == 3
    expect process.stdout() == "Not finished: interrupted.\nCancellation fees charged: none\n"
    expect Peers.list(:closed).has("jab 2027-04-02")
    expect Peers.list(:held) == [] and Peers.list(:booked) == []
  })
}

// The fake providers check the rules about confirming.
fn expect_nothing_hidden(result: CommandResult) {
  for reference, record in Peers.records {
    if record.status != :closed or record.charged > 0 { expect result.stdout.contains(reference) }
  }

  if result.exit_code == 0 {
    expect Peers.list(:booked).size == 3 and Peers.list(:held) == []
  } else {
    expect result.exit_code == 3
  }
}

test "however flaky the providers are, every hold, booking and fee that's left is reported" (
  percent: Percent,
) {
  with_journey(() => {
    change_service("flight", service => service.refuses = ["2027-05-03"])
    for name in ["jab", "certificate", "flight"] { set_peer(name, :flaky(percent)) }
    result = simulate(only: [], () => run_command("book move.json"))
    wait(1m)
    expect_nothing_hidden(result)
  })
}

test "however flaky a shared provider is, nothing is hidden, and no conflict is made up" (
  percent: Percent,
) {
  with_tool(() => {
    write_vet_journey(["vaccination", "microchip"], "04-06", "05-04")
    Peers.services["vaccination"] = at_vet("04-06 04-13")
    set_peer("vet", :flaky(percent))
    result = simulate(only: [], () => run_command("book move.json"))
    wait(1m)
    expect_nothing_hidden(result)
  })
}

// ## Running again

test "a second run prints the same itinerary, and books nothing more" {
  with_journey(() => {
    first = run_command("book move.json")
    records = copy Peers.records
    expect run_command("book move.json") == CommandResult { stdout: first.stdout }
    expect Peers.records == records
  })
}

test "a run doesn't wait for an earlier one that left nothing" {
  with_journey(() => {
    change_service("flight", service => service.dates = [])
    for _ in 0..2 {
      expect start_command("book move.json").wait_for_exit(5s) == 1
    }
  })
}

test "a booking from an earlier run is never canceled, even if it no longer fits" {
  with_journey(() => {
    _ = run_command("book move.json")
    write_file("move.json", (read_file("move.json") else "").replace(": 21}", ": 35}"))
    result = run_command("book move.json")
    expect result.exit_code == 1
    expect result.stdout.contains("flight is already booked for 2027-05-03")
    expect result.stdout.contains("These bookings still stand:")
    expect Peers.list(:booked) == usual_bookings
  })
}

test "nothing is held if a provider is down from the start" {
  with_journey(() => {
    set_peer("flight", :down)
    result = run_command("book move.json")
    expect result.exit_code == 3 and result.stdout.contains("the provider of flight")
    expect Peers.records.is_empty()
  })
}

// Gives the provider a reservation, as if an earlier run had been killed.
fn leave_behind(reference: Str, event: Str, status: Status, date: Str) {
  Peers.records[reference] = Record { service: event, status, date, expiry: Clock.now() + 15m }
}

test "a confirmation that lands just under 30 seconds after a kill is kept" {
  with_journey(() => {
    leave_behind("old-flight", "flight", :held, "2027-05-20")
    process = start_command("book move.json")
    wait(29s)
    expect Peers.list(:held) == ["flight 2027-05-20"] and Peers.records.size == 1

    leave_behind("old-flight", "flight", :booked, "2027-05-20")
    expect process.wait_for_exit(1m) == 0
    expect Peers.list(:booked) == ["certificate 2027-05-18", "flight 2027-05-20", "jab 2027-04-02"]
  })
}

test "a fee for releasing an earlier run's hold is reported" {
  with_journey(() => {
    leave_behind("old-hold", "jab", :held, "2027-04-20")
    change_service("jab", service => service.release_fee = 5)
    result = run_command("book move.json")
    expect result.exit_code == 0 and Peers.list(:booked) == usual_bookings
    expect result.stdout.ends_with("fees charged: 5.00 EUR\n  jab  5.00 EUR  old-hold\n")
  })
}

test "an old hold that can't be released is reported, and so is all else that was found" {
  with_journey(() => {
    leave_behind("old-jab", "jab", :booked, "2027-04-02")
    leave_behind("old-flight", "flight", :held, "2027-05-03")
    leave_behind("old-certificate", "certificate", :held, "2027-04-28")
    answer = each(FakeResponse { status: 404 }, FakeResponse { body: `{"status": "unavailable"}` })
    change_service("flight", service => service.release_answer = answer)
    change_service("certificate", service => service.release_fee = 5)
    set_peer("certificate", :slow(2s))

    result = run_command("book move.json")
    (reason, rest) = result.stdout.cut('\n')
    expect result.exit_code == 3 and reason.contains("because of the provider of flight: ")
    expect rest == """
      These bookings still stand:
        2027-04-02  jab  free to cancel  old-jab
      These may still be held or booked, or have cost a fee, so ask their providers:
        flight  old-flight
      Cancellation fees charged: 5.00 EUR
        certificate  5.00 EUR  old-certificate

      """
    expect Peers.list(:held) == ["flight 2027-05-03"] and Peers.records.size == 3
  })
}

test "providers that can't list what they have are named, and the others are still settled" {
  with_journey(() => {
    leave_behind("old-jab", "jab", :booked, "2027-04-02")
    leave_behind("spare-jab", "jab", :held, "2027-04-20")
    leave_behind("old-flight", "flight", :held, "2027-05-03")
    for name in ["flight", "certificate"] { set_peer(name, :down) }

    result = run_command("book move.json")
    (reason, rest) = result.stdout.cut('\n')
    expect result.exit_code == 3 and reason.contains("because of the provider of flight: ")
    expect rest == """
      These bookings still stand:
        2027-04-02  jab  free to cancel  old-jab
      The providers of these couldn't say whether an earlier run left a hold or a booking:
        flight
        certificate
      Cancellation fees charged: none

      """
    expect Peers.list(:held) == ["flight 2027-05-03"] and Peers.records.size == 3
  })
}

test "a signal while waiting for an earlier run still releases its holds and shows its bookings" {
  with_journey(() => {
    leave_behind("old-jab", "jab", :booked, "2027-04-02")
    leave_behind("old-flight", "flight", :held, "2027-05-03")
    process = start_command("book move.json")
    wait(1s)
    process.signal(each(:int, :term, :hup))
    wait(28s)
    expect process.stderr().contains("stopping, ") and Peers.list(:held) == ["flight 2027-05-03"]

    expect process.wait_for_exit(2s) == 3
    expect process.stdout() == """
      Not finished: interrupted.
      These bookings still stand:
        2027-04-02  jab  free to cancel  old-jab
      Cancellation fees charged: none

      """
    expect Peers.list(:held) == [] and Peers.records.size == 2
  })
}

test "a signal at any step of a second run leaves no hold, and hides no booking" {
  with_journey(() => {
    leave_behind("old-jab", "jab", :booked, "2027-04-02")
    leave_behind("old-flight", "flight", :held, "2027-05-03")
    for name in ["jab", "certificate", "flight"] { set_peer(name, :slow(6s)) }
    process = start_command("book move.json")
    step = each(0..13)
    wait(3s + 6s * step)
    expect process.exit_code() is none
    process.signal(:int)

    // The last step is the last confirmation, which is too late to stop.
    expect process.wait_for_exit(2m) == if step == 12 { 0 } else { 3 }
    expect Peers.list(:held) == []
    for reference, record in Peers.records {
      expect process.stdout().contains(reference) == (record.status is :booked)
    }
  })
}

test "an event that's found booked twice stops the run, and both bookings are reported" {
  with_journey(() => {
    leave_behind("first-jab", "jab", :booked, "2027-04-02")
    leave_behind("second-jab", "jab", :booked, "2027-04-20")
    leave_behind("third-jab", "jab", :held, "2027-04-21")
    expect run_command("book move.json").stdout == """
      Not finished, because of the provider of jab: it has more than one booking for this event
      These bookings still stand:
        2027-04-02  jab  free to cancel  first-jab
      These may still be held or booked, or have cost a fee, so ask their providers:
        jab  second-jab
      Cancellation fees charged: none

      """
    expect Peers.list(:booked) == ["jab 2027-04-02", "jab 2027-04-20"] and Peers.list(:held) == []
  })
}

test "two runs at once book each event once" {
  with_journey(() => {
    // The runs have to overlap, since one that began afterward would rightly succeed.
    sim.set_max_delay(100ms)
    change_service("jab", service => service.hold_delay_ms = 8000)
    results = simulate(only: [], () => tasks.map_index(2, _ => run_command("book move.json")))
    expect results.map(result => result.exit_code).sorted() == [0, 3]
    expect results.any(result => result.stderr.contains("another run is booking this journey"))
    expect Peers.list(:booked) == usual_bookings and Peers.list(:held) == []
  })
}

test "the lock covers a copy of the file, but not another journey or state folder" {
  with_journey(() => {
    change_service("jab", service => service.hold_delay_ms = 8000)
    text = read_file("move.json") else panic("it was just written")
    write_file("copy.json", text)
    only_chip =
      `{"currency": "EUR", "earliest": "2027-04-01", "latest": "2027-05-31", "events": [` + chip
    write_file("rex.json", only_chip + `], "journey": "rex"}`)
    write_file("chip.json", only_chip + `], "journey": "biscuit"}`)

    process = start_command("book move.json")
    wait(1s)
    expect run_command("book copy.json").stderr.contains("another run is booking this journey")
    expect run_command("book rex.json").exit_code == 0
    expect run_command("book chip.json").exit_code == 3
    expect run_command("XDG_STATE_HOME=/state book chip.json").exit_code == 0
    expect process.wait_for_exit(1m) == 0
  })
}

test "a run that's killed while it confirms is finished by the next" {
  with_journey(() => {
    change_service("jab", service => service.hold_delay_ms = 1000)
    process = start_command("book move.json")
    wait(500ms)
    set_peer("flight", :slow(8s))
    wait(2s)
    process.signal(:kill)
    expect Peers.list(:held) == ["flight 2027-05-03"]

    set_peer("flight", :ok)
    expect run_command("book move.json").exit_code == 0
    expect Peers.list(:booked) == usual_bookings and Peers.list(:held) == []
  })
}

test "a request that lands after a kill doesn't make the next run report a conflict" {
  with_journey(() => {
    change_service("flight", service => service.dates = ["2027-05-03"])
    for name in ["jab", "certificate", "flight"] {
      set_peer_behavior(name, Behavior { response: :slow(5s), path: "/reservations/" })
    }

    process = start_command("book move.json")
    wait(1s)
    process.signal(:kill)
    expect Peers.records.is_empty()

    expect run_command("book move.json").exit_code == 0
    expect Peers.list(:booked) == usual_bookings and Peers.list(:held) == []
  })
}

type EarlyEnd = kill | power_loss | providers_fail

test "however and whenever a run ends with calls on their way, the next gets the same itinerary" {
  set_time_limit(120s)
  with_journey(() => {
    names = ["jab", "certificate", "flight"]
    ending = each(EarlyEnd.all)
    process = start_command("book move.json")
    for name in names { set_peer(name, :slow(4s)) }
    wait(2s + 4s * each(0..7))
    expect process.exit_code() is none
    match ending {
      :kill => process.signal(:kill)
      :power_loss => power_loss()
      :providers_fail => {
        for name in names { set_peer(name, :late(20s), optional: true) }
        _ = process.wait_for_exit(2m)
      }
    }

    for name in names { set_peer(name, :ok) }
    expect run_command("book move.json").exit_code == 0
    wait(1m)
    expect Peers.list(:booked) == usual_bookings and Peers.list(:held) == []
  })
}

test "whatever fails, running again finishes the journey" {
  set_time_limit(120s)
  with_journey(() => {
    if each(false, true) {
      change_service("certificate", service => service.is_refundable = false)
    }

    _ = simulate(() => run_command("book move.json"))
    expect run_command("book move.json").exit_code == 0
    expect Peers.list(:booked) == usual_bookings and Peers.list(:held) == []
  })
}
