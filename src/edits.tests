// These tests run the real main several times, and edit the journey file between the runs.
import json
import server/scenarios {
  Behavior, CommandResult, Peers, set_peer_behavior, main_host, peer_address, read_file,
  remove_file, set_disk_fault, run_command, set_peer, start_command, wait, write_file,
}
import ./fake_providers { Providers, Record, Service }
import ./scenes {
  cancel_by_hand, change_service, memory_path, no_fees, printed, run_or_kill, start_slowly,
  start_until, times_told, with_tool,
}

with scenarios, Peers = vet_and_two_airlines()

fn vet_and_two_airlines() -> Providers {
  visit = Service { dates: ["2027-04-06", "2027-04-06"], peer: "vet", fee: 25 }
  flight = Service { dates: [], event: "flight", is_refundable: false }
  Providers {
    services: Map.of_pairs([
      ("vaccination", visit),
      ("rabies", visit),
      ("a", Service { ..flight, dates: ["2027-05-03"], fee: 640 }),
      ("b", Service { ..flight, dates: ["2027-05-04"], fee: 700 }),
    ]),
    aliases: Map.of_pairs([("new_a", "a")]),
  }
}

type Visit = vaccination | rabies | dropped | booked_on_the_6th | booked_on_the_5th
type Airline = a | b | new_a  // The last is airline A, at another URL.
type PeerName = vet | a | b | new_a

data File { visit: Visit = :vaccination, airline: Airline = :a, is_in_pounds: Bool = false }

fn File.services(self) -> List<Text> {
  flight = if @airline is :b { "b" } else { "a" }
  if @visit is :vaccination | :rabies { [@visit.name, flight] } else { [flight] }
}

fn File.currency(self) -> Str {
  if @is_in_pounds { "GBP" } else { "EUR" }
}

fn File.write(self) {
  Peers.currency = @currency()
  for name in Peers.services.keys() {
    change_service(name, service => service.is_in_file = @services().has(name))
  }

  var events = @services().map(name => {
    url = peer_address(if Peers.event_of(name) == "flight" { @airline.name } else { "vet" })
    json.object().put("name", Peers.event_of(name)).put("provider", url).finish()
  })

  if @visit is :booked_on_the_6th | :booked_on_the_5th {
    date = if @visit is :booked_on_the_6th { "2027-04-06" } else { "2027-04-05" }
    events.push(json.object().put("name", "vaccination").put("booked_on", date).finish())
  }

  visit = if @visit is :rabies { "rabies" } else { "vaccination" }
  gap = json.object().put("from", visit).put("to", "flight").put("min_days", 21).finish()
  write_file(
    "move.json",
    `{"journey": "biscuit", "earliest": "2027-04-01", "latest": "2027-05-31",`
      + " \"currency\": \"{@currency()}\","
      + " \"events\": [{events.join(", ")}], \"gaps\": [{if @visit is :dropped { "" } else { gap }}]}",
  )
}

fn book(file: File = File {}) -> CommandResult {
  file.write()
  run_command("book move.json")
}

const first_bookings: List<Text> = ["a 2027-05-03", "vaccination 2027-04-06"]

// Passes on what the first run printed.
fn with_booked_journey(scene: fn(Str)) {
  with_tool(() => {
    first = book()
    expect first.exit_code == 0 and Peers.list(:booked) == first_bookings
    Peers.calls.clear()
    scene(first.stdout)
  })
}

// Whether anything has been held, confirmed or canceled since the calls were last cleared.
fn has_changed_anything() -> Bool {
  Peers.calls.any(call => not call.ends_with(" list") and not call.ends_with(" release"))
}

fn kill_run(file: File, call: Str) {
  file.write()
  start_until(call, "book move.json").signal(:kill)
  Peers.calls.clear()
}

// ## The memory

fn remembered() -> Text { read_file(memory_path()) else panic("nothing is remembered") }

test "each reference is remembered by the time that its provider has it" {
  with_tool(() => {
    call = each("vet hold", "a hold", "a confirm")
    kill_run(File {}, call)
    for reference in Peers.records.keys() { expect remembered().contains(reference) }
  })
}

test "a journey that was booked with no memory carries on, and is remembered from then on" {
  with_booked_journey(first => {
    before = remembered()
    remove_file(memory_path())
    expect book() == CommandResult { stdout: first }
    expect remembered() == before
  })
}

test "a memory that doesn't say which file it was run from still opens" {
  with_booked_journey(first => {
    before = remembered()
    without = before.lines().filter(line => not line.contains("last_run_from")).join("\n")
    write_file(memory_path(), without)
    expect book(File { airline: :b }).exit_code == 2
    expect book() == CommandResult { stdout: first } and remembered() == before
  })
}

test "a memory that can't be read stops the run, is left alone, and makes no later run wait" {
  with_booked_journey(first => {
    good = remembered()
    bad = each("", "\{}", "{good.first_bytes(good.size / 2)}", good.replace("http:", "gopher:"))
    write_file(memory_path(), bad)
    result = book()
    expect result.exit_code == 2 and result.stderr.contains(memory_path())
    expect Peers.calls.is_empty() and remembered() == bad
    expect run_command("check move.json").exit_code == 0

    write_file(memory_path(), good)
    expect book() == CommandResult { stdout: first }
  })
}

test "a run that stops for its memory doesn't hide that the one before was killed" {
  with_tool(() => {
    kill_run(File {}, "a list")
    good = remembered()
    write_file(memory_path(), "")
    expect book().exit_code == 2

    write_file(memory_path(), good)
    expect book().stderr.contains("an earlier run didn't finish")
  })
}

test "nothing is asked of any provider if the memory can't be saved at the start" {
  with_tool(() => {
    File {}.write()
    main_host().edit_disk(disk => disk.max_file_size = 10)
    result = run_command("book move.json")
    expect result.exit_code == 2 and result.stderr.contains("can't remember the journey")
    expect Peers.calls.is_empty()
  })
}

test "nothing is held once the memory can't be saved" {
  with_tool(() => {
    File {}.write()
    Peers.reply_delay_ms = 1000
    process = start_command("book move.json")
    wait(500ms)
    set_disk_fault(:full)
    expect process.wait_for_exit(1m) == 3
    expect process.stdout().starts_with("Not finished, because the journey can't be remembered: ")
    expect not has_changed_anything()
  })
}

fn check(file: File) -> Text {
  file.write()
  result = run_command("check move.json")
  expect result.exit_code == 0 and Peers.calls.is_empty()
  result.stdout.trim_prefix("The requirements allow these dates:\n")
}

test "check goes by the file alone, whatever is remembered" {
  with_booked_journey(_ => {
    expect check(File {})
      == "  vaccination  2027-04-01 to 2027-05-10\n  flight       2027-04-22 to 2027-05-31\n"
    expect check(File { visit: :rabies, airline: :b, is_in_pounds: true })
      == "  rabies  2027-04-01 to 2027-05-10\n  flight  2027-04-22 to 2027-05-31\n"
    expect check(File { visit: :booked_on_the_5th })
      == "  flight       2027-04-26 to 2027-05-31\n  vaccination  2027-04-05\n"
    expect check(File { visit: :dropped }) == "  flight  2027-04-01 to 2027-05-31\n"
  })
}

// ## Stray bookings

const stray_flight = """
  Nothing was booked, because the file no longer has these bookings:
    2027-05-03  flight  640.00 EUR, nonrefundable  REF  <a>
  These bookings still stand:
    2027-04-06  vaccination  25.00 EUR to cancel  REF
  Cancellation fees charged: none

  """

const stray_vaccination = """
  Nothing was booked, because the file no longer has these bookings:
    2027-04-06  vaccination  25.00 EUR to cancel  REF  <vet>
  These bookings still stand:
    2027-05-03  flight  640.00 EUR, nonrefundable  REF
  Cancellation fees charged: none

  """

test "a flight isn't booked with another airline until the first is canceled" {
  with_booked_journey(_ => {
    result = book(File { airline: :b })
    expect result.exit_code == 2 and printed(result) == stray_flight
    expect not has_changed_anything()

    _ = cancel_by_hand("a")
    after = book(File { airline: :b })
    expect after.exit_code == 0 and after.stdout.ends_with("fees charged: none\n")
    expect Peers.list(:booked) == ["b 2027-05-04", "vaccination 2027-04-06"]
    expect not Peers.calls.has("vet hold")
  })
}

test "a booking that's renamed, dropped or given another date stops the run until it's put back" {
  with_booked_journey(first => {
    result = book(File { visit: each(Visit.rabies, :dropped, :booked_on_the_5th) })
    expect result.exit_code == 2 and printed(result) == stray_vaccination
    expect book() == CommandResult { stdout: first }
    expect not has_changed_anything()
  })
}

test "a confirmation that a killed run never heard of is stray too" {
  with_tool(() => {
    kill_run(File {}, "a confirm")
    result = book(File { airline: :b })
    expect result.exit_code == 2 and printed(result) == stray_flight
    expect not has_changed_anything()
  })
}

test "strays are shown by date and then by name" {
  with_booked_journey(_ => {
    reference = "{Peers.records.keys()[0].trim_suffix("1")}9"
    Peers.records[reference] = Record { service: "rabies", status: :booked, date: "2027-04-06" }
    _ = book(File { visit: :rabies })
    _ = book()
    expect printed(book(File { visit: :dropped, airline: :b })) == """
      Nothing was booked, because the file no longer has these bookings:
        2027-04-06  rabies       25.00 EUR to cancel        REF  <vet>
        2027-04-06  vaccination  25.00 EUR to cancel        REF  <vet>
        2027-05-03  flight       640.00 EUR, nonrefundable  REF  <a>
      Cancellation fees charged: none

      """
  })
}

test "a booking that the file now has as booked on its date isn't stray, and is still remembered" {
  with_booked_journey(_ => {
    result = book(File { visit: :booked_on_the_6th })
    expect result.exit_code == 0 and printed(result) == """
      Confirmed itinerary:
        2027-04-06  vaccination  booked by you
        2027-05-03  flight       640.00 EUR, nonrefundable  REF
      Cancellation fees charged: none

      """
    expect printed(book(File { visit: :booked_on_the_6th, airline: :b })) == stray_flight
    expect printed(book(File { visit: :rabies })) == stray_vaccination
    expect not has_changed_anything()
  })
}

test "a hold that was left under an old name or at an old provider is released" {
  with_tool(() => {
    kill_run(File {}, "a hold")
    expect Peers.list(:held) == first_bookings
    expect book(File { visit: :rabies, airline: :b }).exit_code == 0
    expect Peers.list(:booked) == ["b 2027-05-04", "rabies 2027-04-06"] and Peers.list(:held) == []
  })
}

test "nothing is booked while an old provider can't say what it has, until it's forgotten" {
  with_booked_journey(_ => {
    set_peer("a", :down)
    result = book(File { airline: :b })
    (reason, rest) = printed(result).cut('\n')
    expect result.exit_code == 3
    expect reason.starts_with("Not finished, because of the old provider of flight, <a>: ")
    expect rest == """
      These bookings still stand:
        2027-04-06  vaccination  25.00 EUR to cancel  REF
      The providers of these couldn't say whether an earlier run left a hold or a booking:
        flight  <a>
      Cancellation fees charged: none

      """
    expect book(File { airline: :b }).exit_code == 3 and not has_changed_anything()

    // These are the two ways that README.md gives.
    _ = cancel_by_hand("a")
    if each(false, true) {
      remove_file(memory_path())
    } else {
      (before, some(after)) =
        remembered().cut_last('{') else panic("the flight's references come last")
      write_file(memory_path(), "{before}\{}{after.cut('}').1 else ""}")
    }

    expect book(File { airline: :b }).exit_code == 0
  })
}

test "an old provider that was full, never answered or was found empty isn't asked again" {
  with_tool(() => {
    match each("full", "silent", "emptied") {
      "full" => {
        change_service("a", service => service.dates = [])
        expect book().exit_code == 1
      }
      "silent" => {
        set_peer("a", :down)
        expect book().exit_code == 3
      }
      else => {
        expect book().exit_code == 0
        _ = cancel_by_hand("a")
        expect book(File { visit: :dropped, airline: :b }).exit_code == 2
      }
    }

    set_peer("a", :down, optional: true)
    expect book(File { airline: :b }).exit_code == 0
    expect Peers.list(:booked) == ["b 2027-05-04", "vaccination 2027-04-06"]
  })
}

test "a booking that a killed run only listed is remembered" {
  with_booked_journey(_ => {
    remove_file(memory_path())
    _ = cancel_by_hand("vaccination")
    File {}.write()
    process = start_command("book move.json")
    wait(10s)
    process.signal(:kill)
    expect book(File { airline: :b }).exit_code == 2 and not has_changed_anything()
  })
}

// ## A provider that moves

test "a provider that has moved is known by its references, and its old URL isn't asked" {
  with_booked_journey(first => {
    set_peer("a", each(:ok, :down, :stall), optional: true)
    for _ in 0..2 {
      File { airline: :new_a }.write()
      process = start_command("book move.json")
      expect process.wait_for_exit(1s) == 0 and process.stdout() == first
    }

    expect not Peers.calls.has("a list")
    expect printed(book(File { airline: :b })) == stray_flight.replace("<a>", "<new_a>")
  })
}

test "a provider that moves after a run was killed is known by its hold or its booking" {
  with_tool(() => {
    call = each("a hold", "a confirm")
    kill_run(File {}, call)
    set_peer("a", :down, optional: true)
    expect book(File { airline: :new_a }).exit_code == 0
    expect Peers.list(:booked) == first_bookings and Peers.list(:held) == []
  })
}

test "a booking that both URLs list isn't stray, even if it was made from another machine" {
  with_booked_journey(_ => {
    _ = cancel_by_hand("a")
    Peers.records["elsewhere"] = Record { service: "a", status: :booked, date: "2027-05-03" }
    expect book(File { airline: :new_a }).exit_code == 0 and not has_changed_anything()
  })
}

test "a booking is stray while the new URL can't list it" {
  with_booked_journey(first => {
    set_peer("new_a", :down)
    result = book(File { airline: :new_a })
    expect result.exit_code == 2 and printed(result).contains("REF  <a>\n")
    expect result.stdout.contains("left a hold or a booking:\n  flight\n")

    set_peer("new_a", :ok)
    expect book(File { airline: :new_a }).stdout == first
  })
}

test "a booking hasn't gone if only its old URL doesn't list it, even while the new one is down" {
  with_booked_journey(first => {
    set_peer_behavior("a", Behavior { response: :status(200), body: "[]" })
    set_peer("new_a", :down)
    unsure = book(File { airline: :new_a })
    expect unsure.exit_code == 3 and said_to_be_gone(unsure.stderr) == []

    set_peer("new_a", :ok)
    if each(false, true) {
      expect book(File { airline: :new_a }) == CommandResult { stdout: first }
    } else {
      _ = cancel_by_hand("a")
      expect said_to_be_gone(book(File { airline: :new_a }).stderr).size == 1
    }
  })
}

test "another spelling of a URL is the same provider" {
  with_booked_journey(_ => {
    write_file(memory_path(), remembered().replace(peer_address("a"), peer_address("a") + "/"))
    _ = cancel_by_hand("a")
    expect book().exit_code == 0 and Peers.calls.count(call => call == "a list") == 2
  })
}

// ## Another currency

test "a journey isn't shown or booked in another currency until its bookings are canceled" {
  with_booked_journey(_ => {
    for _ in 0..2 {
      result = book(File { is_in_pounds: true })
      expect result.exit_code == 2 and printed(result) == """
        Nothing was booked, because this journey was booked in EUR.
        These bookings still stand:
          2027-04-06  vaccination  25.00 EUR to cancel        REF
          2027-05-03  flight       640.00 EUR, nonrefundable  REF
        Cancellation fees charged: none

        """
    }

    expect not has_changed_anything()

    for name in ["vaccination", "a"] { _ = cancel_by_hand(name) }
    afresh = book(File { is_in_pounds: true })
    expect afresh.exit_code == 0 and afresh.stdout.contains("640.00 GBP, nonrefundable")
    expect book().stdout
      .starts_with("Nothing was booked, because this journey was booked in GBP.\n")
  })
}

test "the currency comes first, and then any stray booking" {
  with_booked_journey(_ => {
    expect printed(book(File { airline: :b, is_in_pounds: true }))
      == "Nothing was booked, because this journey was booked in EUR.\n" + stray_flight
  })
}

test "holds in the old currency are released, and only a fee for that stops the run, once" {
  with_tool(() => {
    kill_run(File {}, "a hold")
    if each(false, true) {
      change_service("a", service => service.release_fee = 5)
      result = book(File { is_in_pounds: true })
      expect result.exit_code == 2 and printed(result) == """
        Nothing was booked, because this journey was booked in EUR.
        Cancellation fees charged: 5.00 EUR
          flight  5.00 EUR  REF

        """
    }

    afresh = book(File { is_in_pounds: true })
    expect afresh.exit_code == 0 and not afresh.stdout.contains("EUR")
    expect Peers.list(:booked) == first_bookings and Peers.list(:held) == []
  })
}

test "the old currency is kept while a provider can't say what it has" {
  with_booked_journey(_ => {
    _ = cancel_by_hand("vaccination")
    set_peer("a", :down)
    expect book(File { is_in_pounds: true }).exit_code == 3

    set_peer("a", :ok)
    result = book(File { is_in_pounds: true })
    expect result.exit_code == 2 and result.stdout.contains("640.00 EUR")
  })
}

// ## Fees that weren't told

const vaccination_fee = "Cancellation fees charged: 25.00 EUR\n  vaccination  25.00 EUR  REF\n"

// Airline A refuses to confirm its only flight, so a run cancels the vaccination.
fn with_refusal(scene: fn()) {
  with_tool(() => {
    change_service("a", service => service.refuses = service.dates)
    scene()
  })
}

test "a fee that a killed run was charged is told by the next, and by no other" {
  with_refusal(() => {
    kill_run(File {}, "vet cancel")
    for fees in [vaccination_fee, no_fees] {
      result = book()
      expect result.exit_code == 1 and printed(result).ends_with(fees)
    }
  })
}

test "a fee whose cancellation got no answer is told by the first run that can learn it" {
  with_refusal(() => {
    File {}.write()
    process = start_until("a confirm", "book move.json")
    set_peer_behavior("vet", Behavior { response: :late(1s), path: "/reservations/" })
    expect process.wait_for_exit(2m) == 3 and process.stdout().ends_with(no_fees)
    wait(2s)
    expect Peers.list(:booked) == []

    set_peer("vet", :down)
    expect book().stdout.ends_with(no_fees)
    set_peer("vet", :ok)
    for fees in [vaccination_fee, no_fees] { expect printed(book()).ends_with(fees) }
  })
}

test "a fee that couldn't be printed is told by the next run" {
  with_refusal(() => {
    File {}.write()
    process = start_command("book move.json")
    process.close_output()
    expect process.wait_for_exit(1m) == 3
    for fees in [vaccination_fee, no_fees] { expect printed(book()).ends_with(fees) }
  })
}

test "an untold fee is told in its own currency, even if its event has left the file" {
  with_refusal(() => {
    kill_run(File {}, "vet cancel")
    file = File { visit: :dropped, airline: :b, is_in_pounds: true }
    result = book(file)
    expect result.exit_code == 2 and not has_changed_anything()
    expect printed(result)
      == "Nothing was booked, because this journey was booked in EUR.\n" + vaccination_fee

    afresh = book(file)
    expect afresh.exit_code == 0 and afresh.stdout.ends_with(no_fees)
  })
}

test "a fee counts once if its provider answers at both its old URL and its new one" {
  with_tool(() => {
    change_service("a", service => service.release_fee = 5)
    kill_run(File {}, "a hold")
    kill_run(File { airline: :new_a }, "new_a release")
    expect printed(book(File { airline: :new_a }))
      .ends_with("charged: 5.00 EUR\n  flight  5.00 EUR  REF\n")
  })
}

test "a booking is still known as one after a killed run has listed it at another URL" {
  with_booked_journey(_ => {
    _ = cancel_by_hand("vaccination")
    File { airline: :new_a }.write()
    process = start_command("book move.json")
    wait(10s)
    process.signal(:kill)
    _ = cancel_by_hand("a")
    expect book(File { airline: :new_a, is_in_pounds: true }).exit_code == 0
  })
}

test "a cancellation that lands after the kill, while the next run waits, is told too" {
  with_refusal(() => {
    File {}.write()
    process = start_slowly("book move.json", () => Peers.calls.has("a confirm"))
    set_peer_behavior("vet", Behavior { response: :slow(25s), path: "/reservations/" })
    wait(5s)
    process.signal(:kill)
    expect Peers.list(:booked) == ["vaccination 2027-04-06"]

    set_peer("vet", :ok)
    expect printed(book()).ends_with(vaccination_fee)
  })
}

fn fees_that_runs_cost() -> List<Text> {
  Peers.records.filter_map((reference, record) => {
    if record.charged > 0 and not record.was_canceled_by_hand { some(reference) } else { none }
  })
}

test "wherever two runs are killed and however the file changes, each fee is told once" (
  first_kill: CallNumber,
  second_kill: CallNumber,
  files: [File; 3],
  release_fee: u8,
) {
  set_time_limit(120s)
  with_refusal(() => {
    for name in ServiceName.all {
      change_service(name.name, service => service.release_fee = release_fee)
    }

    steps = [
      Step { file: File {}, trouble: :killed(first_kill) },
      Step { file: files[0], trouble: :killed(second_kill) },
      Step { file: files[1] },
      Step { file: files[2] },
    ]

    var reports = List<Text>()
    for step in steps {
      result = step.play() else continue
      expect_true_currencies(result)
      reports.push(result.stdout)
      for reference in fees_that_runs_cost() { expect times_told(reference, reports) == 1 }
    }
  })
}

test "whatever fails, a fee is told by that run or the next, and not after that" {
  set_time_limit(120s)
  with_refusal(() => {
    File {}.write()
    reports = [simulate(() => run_command("book move.json")).stdout, book().stdout]
    for reference in fees_that_runs_cost() { expect times_told(reference, reports) >= 1 }
    expect book().stdout.ends_with(no_fees)
  })
}

// ## Any edits, kills and outages

// Both events save at the same time, and the disk or the power may fail at any write.
test "whatever fails in a first run, the next one finds all that it left at the old providers" {
  set_time_limit(120s)
  with_tool(() => {
    File {}.write()
    _ = simulate(() => run_command("book move.json"))
    result = book(File { visit: :rabies, airline: :b })
    for reference in bookings().keys() { expect result.stdout.contains(reference) }
    expect Peers.list(:held) == []
    if result.exit_code == 0 {
      expect Peers.list(:booked) == ["b 2027-05-04", "rabies 2027-04-06"]
    } else {
      expect result.exit_code == 2 and Peers.list(:booked).has("vaccination 2027-04-06")
      expect not Peers.calls.has("b hold")
    }
  })
}

type Trouble = killed(at_call: CallNumber) | down(PeerName)
type CallNumber = Int where 1 <= it <= 14
type ServiceName = vaccination | rabies | a | b

data Step { canceled_by_hand: ServiceName? = none, file: File, trouble: Trouble? = none }
type Story = List<Step> where it.size <= 4

fn File.accounts_for(self, booking: Record) -> Bool {
  is_mine = booking.service == "vaccination" and @visit is :booked_on_the_6th
  (is_mine or @services().has(booking.service)) and booking.currency == @currency()
}

fn bookings() -> Map<Text, Record> {
  var records = copy Peers.records
  records.retain((_, record) => record.status is :booked)
  records
}

// Returns the result of the step's run, unless it was killed.
fn Step.play(self) -> CommandResult? {
  (process, was_killed) = @run()
  if was_killed { return none }
  CommandResult { exit_code: try process.exit_code(), stdout: process.stdout() }
}

// Returns the step's run once it's over, and whether it was killed.
fn Step.run(self) -> (scenarios.HostProcess, Bool) {
  if @trouble is some(:down(peer)) { set_peer(peer.name, :down, optional: true) }
  @file.write()
  call_count: Int? = if @trouble is some(:killed(at_call)) { at_call } else { none }
  ran = run_or_kill("book move.json", call_count)
  if @trouble is some(:down(peer)) { set_peer(peer.name, :ok) }
  ran
}

// The provider of every booking has to be named, unless the booking itself is.
fn expect_every_booking_told(step: Step, result: CommandResult) {
  for reference, booking in bookings() {
    service = booking.service
    is_mine =
      result.exit_code == 0 and step.file.visit is :booked_on_the_6th and service == "vaccination"
    if result.stdout.contains(if is_mine { "vaccination  booked by you" } else { reference }) {
      continue
    }

    expect step.trouble is some(:down(peer)) and Peers.is_at(service, peer.name)
    expect result.exit_code >= 2 and result.stdout.contains("\n  {Peers.event_of(service)}")
  }
}

fn expect_true_currencies(result: CommandResult) {
  for line in result.stdout.lines() {
    for reference, record in Peers.records {
      if line.words().has(reference) and line.contains(".00 ") {
        expect line.contains(".00 {record.currency}")
      }
    }
  }
}

test "however the file is edited and runs end, nothing is booked twice and no booking is hidden" (
  story: Story,
  last_file: File,
) {
  set_time_limit(120s)
  with_tool(() => {
    var shown = Set<Text>()  // the bookings that a run has ended with
    for step in story + [Step { file: last_file }] {
      if step.canceled_by_hand is some(service) { _ = cancel_by_hand(service.name) }
      is_blocked = bookings().any((_, booking) => not step.file.accounts_for(booking))
      result = step.play()

      services = bookings().map((_, booking) => booking.service)
      expect services.count(name => Peers.event_of(name) == "flight") <= 1
      expect services.count(name => Peers.peer_of(name) == "vet") <= 1
      if is_blocked { expect not has_changed_anything() }

      ended = result else continue
      expect_every_booking_told(step, ended)
      expect_true_currencies(ended)

      // If the user cancels a booking that no run has ended with, that looks like a run's own fee.
      told = Peers.records.keys().filter(reference => times_told(reference, [ended.stdout]) > 0)
      expect not told.any(reference => shown.has(reference))
      shown.extend(bookings().keys().filter(reference => ended.stdout.contains(reference)))
      has_old_fee =
        told.any(reference => Peers.records.get(reference)?.currency != step.file.currency())
      if step.trouble is not some(:down(_)) {
        expect ended.exit_code == if is_blocked or has_old_fee { 2 } else { 0 }
        expect Peers.list(:held) == []
      }
    }
  })
}

// Returns the references that a run has said are gone.
fn said_to_be_gone(progress: Str) -> List<Text> {
  progress.lines().filter_map(line => {
    (_, reference) = (try line.strip_suffix(" is no longer at its provider")).cut_text(": booking ")
    "{try reference}"
  })
}

fn was_canceled_by_hand(reference: Str) -> Bool {
  Peers.records.get(reference)?.was_canceled_by_hand == true
}

test "whatever happens between runs, each says what has gone before it books, and nothing false" (
  story: Story,
) {
  set_time_limit(120s)
  with_booked_journey(_ => {
    var shown = Set.of(bookings().keys()), said = Set<Text>(), said_at_an_end = Set<Text>()
    var was_killed = false
    for step in story {
      if step.canceled_by_hand is some(service) { _ = cancel_by_hand(service.name) }
      (process, is_killed) = step.run()

      gone = said_to_be_gone(process.stderr())
      expect gone.all(
        reference => was_canceled_by_hand(reference) and not said_at_an_end.has(reference)
      )
      said.extend(gone)
      if has_changed_anything() or (not is_killed and step.trouble is not some(:down(_))) {
        expect shown.all(reference => said.has(reference) or not was_canceled_by_hand(reference))
      }

      blames_a_run = process.stderr().contains("an earlier run didn't finish")
      expect if is_killed { was_killed or not blames_a_run } else { blames_a_run == was_killed }

      was_killed = is_killed
      if not is_killed {
        said_at_an_end.extend(gone)
        shown.extend(bookings().keys().filter(reference => process.stdout().contains(reference)))
      }
    }
  })
}
