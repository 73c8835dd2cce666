// What the tests that run the real main against the fake providers have in common.
import codec
import sha256
import server/scenarios { CommandResult, HostProcess, Peers, peer_address, start_command, wait }
import ./fake_providers { Providers, Record, Service }
import ./main

with scenarios, Peers = Providers { services: Map() }

pub fn with_tool(scene: fn()) {
  for peer in Peers.peer_names() { _ = peer_address(peer) }
  scenarios.run(main.main, autostart: false, settings: ["HOME=/home/ann"], scene)
}

pub fn memory_path(journey: Str = "biscuit") -> Text {
  "/home/ann/.local/state/petjourney/{codec.hex(sha256.sha256(journey))}.json"
}

// ## Providers

pub fn in_2027(days: Str) -> List<Text> { days.words().map(day => "2027-{day}") }

pub fn change_service(name: Str, change: fn(edit Service)) {
  var service = Peers.services.get(name) else panic("no such service")
  change(edit service)
  Peers.services[name] = service
}

// Closes the service's bookings behind the program's back, for its fee unless another is given, and
// returns their references.
pub fn cancel_by_hand(name: Str, fee: Int? = none) -> List<Text> {
  charged = fee else Peers.services.get(name)?.fee else panic("no such service")
  var references = List<Text>()
  for reference, record in copy Peers.records {
    if record.service == name and record.status is :booked {
      Peers.records[reference] = Record {
        ..record,
        status: :closed,
        charged,
        was_canceled_by_hand: true,
      }

      references.push(reference)
    }
  }

  references
}

// ## Catching a run at a call

// Starts a run whose providers each take a second to reply. Returns once `has_come`, which is after
// a call has done its work and before the run hears of that, or else at the run's end.
pub fn start_slowly(line: Str, has_come: fn() -> Bool) -> HostProcess {
  Peers.calls.clear()
  Peers.reply_delay_ms = 1000
  process = start_command(line)
  while process.exit_code() is none and not has_come() { wait(100ms) }
  process
}

// Returns once this call has come, as it has to. Later calls are answered at once.
pub fn start_until(call: Str, line: Str) -> HostProcess {
  process = start_slowly(line, () => Peers.calls.has(call))
  expect process.exit_code() is none
  Peers.reply_delay_ms = 0
  process
}

// Kills the run once it has made this many calls. Returns it when it's over, and whether it was
// killed.
pub fn run_or_kill(line: Str, call_count: Int?) -> (HostProcess, Bool) {
  process = start_slowly(line, () => call_count is some(count) and Peers.calls.size >= count)
  is_killed = process.exit_code() is none
  if is_killed { process.signal(:kill) }
  (process, is_killed)
}

// ## Reading what a run printed

pub const no_fees = "Cancellation fees charged: none\n"

// Puts REF for each random reference, and a peer's name for its URL.
pub fn masked(output: Str) -> Text {
  var text = copy output
  for reference in Peers.records.keys().sorted_by(known => -known.size) {
    text = text.replace(reference, "REF")
  }

  for peer in Peers.peer_names() { text = text.replace(peer_address(peer), "<{peer}>") }
  text
}

pub fn printed(result: CommandResult) -> Text { masked(result.stdout) }

// Returns how many of these reports have a fee for this reference.
pub fn times_told(reference: Str, reports: [Text]) -> Int {
  reports.count(
    report => report.cut_text("Cancellation fees charged: ").1?.words().has(reference) == true
  )
}

// A share of a provider's calls that go wrong.
pub type Percent = Int where 1 <= it <= 80
