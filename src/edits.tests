// These tests run the real main several times, and edit the journey file between the runs.
import json
import server/scenarios {
  CommandResult, Peers, peer_address, run_command, set_peer, start_command, wait, write_file,
}
import ./fake_providers { Providers, Service }
import ./main

with scenarios, Peers = vet_and_two_airlines()

fn vet_and_two_airlines() -> Providers {
  visit = Service { dates: ["2027-04-06", "2027-04-06"], peer: "vet", fee: 25 }
  flight = Service { dates: [], event: "flight", is_refundable: false }
  Providers {
    services: Map.of_pairs([
      ("vaccination", visit),
      ("rabies", visit),
      ("a", Service { ..flight, dates: ["2027-05-03"], fee: 640 }),
      ("b", Service { ..flight, dates: ["2027-05-04"], fee: 700 }),
    ]),
  }
}

type Visit = vaccination | rabies | dropped | booked_on_the_6th | booked_on_the_5th
type Airline = a | b

data File { visit: Visit = :vaccination, airline: Airline = :a }

fn File.services(self) -> List<Text> {
  if @visit is :vaccination | :rabies { [@visit.name, @airline.name] } else { [@airline.name] }
}

fn File.write(self) {
  for name in Peers.services.keys() {
    change_service(name, service => service.is_in_file = @services().has(name))
  }

  var events = @services().map(name => {
    url = peer_address(Peers.peer_of(name))
    json.object().put("name", Peers.event_of(name)).put("provider", url).finish()
  })

  if @visit is :booked_on_the_6th | :booked_on_the_5th {
    date = if @visit is :booked_on_the_6th { "2027-04-06" } else { "2027-04-05" }
    events.push(json.object().put("name", "vaccination").put("booked_on", date).finish())
  }

  visit = if @visit is :rabies { "rabies" } else { "vaccination" }
  gap = json.object().put("from", visit).put("to", "flight").put("min_days", 21).finish()
  write_file(
    "move.json",
    `{"journey": "biscuit", "currency": "EUR", "earliest": "2027-04-01", "latest": "2027-05-31",`
      + " \"events\": [{events.join(", ")}], \"gaps\": [{if @visit is :dropped { "" } else { gap }}]}",
  )
}

fn change_service(name: Str, change: fn(edit Service)) {
  var service = Peers.services.get(name) else panic("no such service")
  change(edit service)
  Peers.services[name] = service
}

fn with_tool(scene: fn()) {
  scenarios.run(main.main, autostart: false, settings: ["HOME=/home/ann"], scene)
}

fn book(file: File = File {}) -> CommandResult {
  file.write()
  run_command("book move.json")
}

const first_bookings: List<Text> = ["a 2027-05-03", "vaccination 2027-04-06"]

// Passes on what the first run printed.
fn with_booked_journey(scene: fn(Str)) {
  with_tool(() => {
    first = book()
    expect first.exit_code == 0 and Peers.list(:booked) == first_bookings
    Peers.calls.clear()
    scene(first.stdout)
  })
}

// Returns what a run printed, with REF for each reference, and a peer's name for its URL.
fn printed(result: CommandResult) -> Text {
  var text = result.stdout
  for reference in Peers.records.keys() { text = text.replace(reference, "REF") }
  for peer in ["vet", "a", "b"] { text = text.replace(peer_address(peer), "<{peer}>") }
  text
}

fn cancel_by_hand(name: Str) {
  fee = Peers.services.get(name)?.fee else panic("no such service")
  for reference, record in copy Peers.records {
    if record.service == name and record.status is :booked {
      Peers.records[reference] = fake_providers.Record { ..record, status: :closed, charged: fee }
    }
  }
}

// Whether anything has been held, confirmed or canceled since the calls were last cleared.
fn has_changed_anything() -> Bool {
  Peers.calls.any(call => not call.ends_with(" list") and not call.ends_with(" release"))
}

// Kills a run once the providers have done the work of a call, and before it hears of that.
fn kill_run(file: File, is_time: fn() -> Bool) {
  file.write()
  Peers.calls.clear()
  Peers.reply_delay_ms = 1000
  process = start_command("book move.json")
  while not is_time() {
    expect process.exit_code() is none
    wait(500ms)
  }

  process.signal(:kill)
  Peers.reply_delay_ms = 0
  Peers.calls.clear()
}

// ## Stray bookings

const stray_flight = """
  Nothing was booked, because the file no longer has these bookings:
    2027-05-03  flight  640.00 EUR, nonrefundable  REF  <a>
  These bookings still stand:
    2027-04-06  vaccination  25.00 EUR to cancel  REF
  Cancellation fees charged: none

  """

const stray_vaccination = """
  Nothing was booked, because the file no longer has these bookings:
    2027-04-06  vaccination  25.00 EUR to cancel  REF  <vet>
  These bookings still stand:
    2027-05-03  flight  640.00 EUR, nonrefundable  REF
  Cancellation fees charged: none

  """

test "a flight isn't booked with another airline until the first is canceled" {
  with_booked_journey(_ => {
    result = book(File { airline: :b })
    expect result.exit_code == 2 and printed(result) == stray_flight
    expect not has_changed_anything()

    cancel_by_hand("a")
    after = book(File { airline: :b })
    expect after.exit_code == 0 and after.stdout.ends_with("fees charged: none\n")
    expect Peers.list(:booked) == ["b 2027-05-04", "vaccination 2027-04-06"]
    expect not Peers.calls.has("vet hold")
  })
}

test "a booking that's renamed, dropped or given another date stops the run until it's put back" {
  with_booked_journey(first => {
    result = book(File { visit: each(Visit.rabies, :dropped, :booked_on_the_5th) })
    expect result.exit_code == 2 and printed(result) == stray_vaccination
    expect book() == CommandResult { stdout: first }
    expect not has_changed_anything()
  })
}

test "a confirmation that a killed run never heard of is stray too" {
  with_tool(() => {
    kill_run(File {}, () => Peers.calls.has("a confirm"))
    result = book(File { airline: :b })
    expect result.exit_code == 2 and printed(result) == stray_flight
    expect not has_changed_anything()
  })
}
