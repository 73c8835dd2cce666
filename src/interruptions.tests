// These tests signal, kill and fail runs of `rebook` and `cancel`.
import sim
import tasks
import server/scenarios { Peers, run_command, set_disk_fault, set_peer, wait }
import ./scenes {
  Percent, cancel_by_hand, change_service, in_2027, masked, no_fees, printed, run_or_kill,
  start_slowly, start_until, times_told, with_tool,
}
import ./usual_journey {
  CallNumber, Command, Edit, asked_to, booked, cancel, either_command, expect_each_fee_once,
  fees_of_680, file_for, moved_bookings, moved_itinerary, prepare, put_off, rebook, reset_providers,
  run, three_canceled, usual_providers, vaccinated, with_booked_journey,
}

with scenarios, Peers = usual_providers()

// ## Signals

test "nothing is canceled after a signal, and running again carries on" {
  with_booked_journey(_ => {
    command = either_command()
    process = start_until(
      each("a list", "kennel cancel", "ministry cancel", "a cancel"),
      prepare(command, vaccinated),
    )
    sent = asked_to("cancel")
    process.signal(each(:int, :term, :hup))
    is_finishing = command == "rebook" and sent.size == 3
    expect process.wait_for_exit(2s) == if sent.size == 3 { 0 } else { 3 }
    expect asked_to("cancel") == sent and Peers.list(:held) == []
    expect asked_to("confirm").size == if is_finishing { 3 } else { 0 }
    expect process.stderr().contains(finishing) == is_finishing
    expect process.stdout().contains("These bookings were canceled:") == (sent != [])

    next = run(command, vaccinated, 680)
    expect next.exit_code == 0
    expect booked() == if command == "cancel" { "vaccination 04-06" } else { moved_bookings }
    expect_each_fee_once([process.stdout(), next.stdout])
  })
}

test "a signal while the memory is being saved for a cancellation keeps it from being sent" {
  with_booked_journey(_ => {
    process =
      start_until(each("kennel cancel", "ministry cancel"), prepare(either_command(), vaccinated))
    sent = asked_to("cancel")
    set_disk_fault(:slow(2s))
    wait(2s)
    process.signal(:int)
    expect process.wait_for_exit(1m) == 3 and asked_to("cancel") == sent
    expect not process.stdout().contains("may still be") and Peers.list(:held) == []
  })
}

const finishing = "finishing, since the old bookings have been given up\n"

test "a signal once the last cancellation has been sent doesn't stop a move" {
  with_booked_journey(_ => {
    process = start_until(each("a cancel", "kennel confirm"), prepare("rebook"))
    process.signal(each(:int, :term, :hup))
    expect process.wait_for_exit(2s) == 0 and booked() == moved_bookings
    expect masked(process.stdout()) == moved_itinerary + three_canceled + fees_of_680
    expect process.stderr().contains(finishing) and not process.stderr().contains("stopping")
  })
}

test "a signal before the last cancellation leaves the old flight" {
  with_booked_journey(_ => {
    process = start_until("ministry cancel", prepare("rebook"))
    process.signal(:int)
    expect process.wait_for_exit(2s) == 3 and process.stdout().contains("charged: 40.00 EUR\n")
    expect booked() == "vaccination 04-06, a 05-03" and Peers.list(:held) == []
    expect process.stderr().contains("stopping") and not process.stderr().contains(finishing)
  })
}

test "if a plan falls through after a signal, no other is looked for" {
  with_booked_journey(_ => {
    change_service("a", service => service.refuses = ["2027-05-17"])
    process = start_until("a cancel", prepare("rebook"))
    process.signal(:int)
    expect process.wait_for_exit(2s) == 3
    expect process.stdout().starts_with("Not finished: interrupted.\n")
    expect masked(process.stdout()).ends_with(three_canceled + fees_of_680)
    expect booked() == "vaccination 04-06, certificate 05-12, boarding 05-18"
    expect asked_to("hold").size == 3 and Peers.list(:held) == []
  })
}

test "after a signal, a hold that runs short is only replaced by one for the same day" {
  with_booked_journey(_ => {
    change_service("a", service => service.hold_time = 64s)
    process = start_until("a cancel", prepare("rebook"))
    process.signal(:int)
    is_still_free = each(true, false)
    if not is_still_free {
      change_service("a", service => service.dates = in_2027("05-18 05-31"))
    }

    expect process.wait_for_exit(2s) == if is_still_free { 0 } else { 3 }
    expect booked() == if is_still_free { moved_bookings } else { "vaccination 04-06" }
    expect asked_to("hold")[3..] == ["a"] and Peers.list(:held) == []
  })
}

test "after a refusal, a signal stops the search, but not a new plan that's been paid for" {
  with_booked_journey(_ => {
    needs_more = each(false, true)
    change_service("a", service => {
      service.refuses = ["2027-05-17"]
      if not needs_more { service.dates = in_2027("05-03 05-17 05-18") }
    })

    (action, count, exit_code) = if needs_more {
      each(("hold", 4, 3), ("cancel", 4, 3), ("cancel", 5, 0))
    } else {
      each(("hold", 4, 3), ("confirm", 4, 0))
    }

    process = start_slowly(prepare("rebook", put_off, 720), () => asked_to(action).size >= count)
    expect process.exit_code() is none
    process.signal(:int)
    expect process.wait_for_exit(1m) == exit_code and Peers.list(:held) == []
    expect process.stderr().contains(finishing) == (exit_code == 0)
  })
}

test "a signal stops a rebooking that cancels nothing" {
  with_tool(() => {
    process = start_until("kennel confirm", prepare("rebook"))
    process.signal(:int)
    expect process.wait_for_exit(2s) == 3 and not process.stderr().contains(finishing)
    expect booked() == "vaccination 04-06, boarding 05-18" and Peers.list(:held) == []
  })
}

// How a move ended, and how many cancellations it had sent by its signal, if it had one.
data Move { exit_code: Int?, report: Text, booked: Text, calls: List<Text>, sent_first: Int }

fn move_with_signal(change: Edit, hold_time: Duration, signal_at: Int?) -> Move {
  reset_providers()
  var moves = List<Move>()
  with_booked_journey(_ => {
    change_service("a", service => service.hold_time = hold_time)
    line = prepare("rebook", file_for(change), 680)
    process = start_slowly(line, () => Peers.calls.size > (signal_at else 0))
    expect process.exit_code() is none
    sent_first = asked_to("cancel").size
    if signal_at is not none { process.signal(:int) }

    exit_code = process.wait_for_exit(1m)
    report = masked(process.stdout())
    expect Peers.list(:held) == []
    moves.push(Move { exit_code, report, booked: booked(), calls: Peers.calls, sent_first })
  })

  moves[0]
}

// The shorter hold runs short during the last of three cancellations, and has to be replaced.
test "whenever a signal comes, a move either cancels no more and stops, or ends as it would have" {
  set_time_limit(120s)
  change = each(Edit.later, :other_airline, :no_boarding, :vaccinated)
  hold_time = each(15m, 64s)
  usual = move_with_signal(change, hold_time, none)
  needed = usual.calls.count(call => call.ends_with(" cancel"))
  expect usual.exit_code == 0 and needed > 0

  for at in 0..usual.calls.size {
    move = move_with_signal(change, hold_time, at)
    if move.sent_first == needed {
      expect move.exit_code == 0 and move.report == usual.report and move.booked == usual.booked
    } else {
      expect move.exit_code == 3 and move.booked.contains("a 05-03")
      expect move.calls.count(call => call.ends_with(" cancel")) == move.sent_first
      expect not move.calls.any(call => call.ends_with(" confirm"))
    }
  }
}

// ## Kills, faults and other runs

test "the fees of a run that's killed as it cancels are told once, and need no allowance" {
  with_booked_journey(_ => {
    start_until("a cancel", prepare("rebook")).signal(:kill)
    result = rebook(0)
    expect result.exit_code == 0 and booked() == moved_bookings
    expect printed(result).starts_with("{moved_itinerary}Cancellation fees charged: 680.00 EUR\n")
    expect printed(rebook(0)) == moved_itinerary + no_fees
  })
}

test "a booking that's canceled by hand after a run has left it standing shows no fee" {
  with_booked_journey(_ => {
    start_until("kennel cancel", prepare("rebook")).signal(:kill)
    expect cancel_by_hand("a").size == 1
    expect rebook(25).stdout.contains("fees charged: 40.00 EUR\n")
  })
}

test "of two runs at once, only one cancels or books anything" {
  with_booked_journey(_ => {
    sim.set_max_delay(100ms)
    Peers.reply_delay_ms = 1000
    _ = prepare("cancel", put_off, 680)
    lines: List<Text> = ["rebook move.json --max-fees 680", "cancel move.json --max-fees 680"]
    results = simulate(only: [], () => tasks.map_index(2, at => run_command(lines[at])))
    expect results.map(result => result.exit_code).sorted() == [0, 3]
    expect booked() == if results[0].exit_code == 0 { moved_bookings } else { "" }
  })
}

data Step { command: Command, change: Edit, allowance: u16, killed_at: CallNumber? }
type Story = List<Step> where it.size <= 3

// The fake providers check each cancellation against the allowance and the holds, and that no event
// is booked twice.
test "however the file is edited and runs are killed, each fee is told once" (
  story: Story,
  refuses: Bool,
) {
  set_time_limit(120s)
  with_booked_journey(_ => {
    if refuses {
      change_service("a", service => service.refuses = ["2027-05-17"])
    }

    var reports = List<Text>()
    for step in story {
      line = prepare(step.command.name, file_for(step.change), Int(step.allowance) * 20)
      (process, is_killed) = run_or_kill(line, step.killed_at)
      if not is_killed { reports.push(process.stdout()) }
    }

    last = cancel(2000)
    expect last.exit_code == 0 and booked() == ""
    expect_each_fee_once(reports + [last.stdout])
  })
}

test "however flaky the providers are, rebook hides nothing, and the next run finishes" (
  percent: Percent,
) {
  set_time_limit(120s)
  with_booked_journey(_ => {
    for peer in Peers.peer_names() { set_peer(peer, :flaky(percent), optional: true) }
    line = prepare("rebook", put_off, 680)
    result = simulate(only: [], () => run_command(line))
    expect result.exit_code is 0 | 3
    for reference, record in Peers.records {
      expect record.status is :closed
        or result.stdout.contains(reference)
        or result.stdout.contains("couldn't say")
    }

    for peer in Peers.peer_names() { set_peer(peer, :ok, optional: true) }
    next = rebook(680)
    expect next.exit_code == 0 and booked() == moved_bookings
    expect_each_fee_once([result.stdout, next.stdout])
  })
}

test "whatever fails, running again finishes the job, and no fee goes untold" {
  set_time_limit(120s)
  with_booked_journey(_ => {
    command = either_command()
    line = prepare(command, put_off, 680)
    reports = [simulate(() => run_command(line)).stdout, run_command(line).stdout]
    expect booked() == if command == "cancel" { "" } else { moved_bookings }
    for reference, record in Peers.records {
      expect record.charged == 0 or times_told(reference, reports) >= 1
    }

    expect run(command, put_off, 0).stdout.ends_with(no_fees)
  })
}
