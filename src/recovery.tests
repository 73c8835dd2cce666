// These tests run the real main, on bookings that are doubled or have gone since the last run.
import server/scenarios { CommandResult, Peers, start_command, wait }
import ./fake_providers { Record }
import ./scenes { cancel_by_hand, no_fees, start_until }
import ./usual_journey {
  File, asked_to, booked, cancel, expect_each_fee_once, first_bookings, prepare, rebook, run,
  run_csv, usual_providers, whole_sheet, with_booked_journey,
}

with scenarios, Peers = usual_providers()

// ## Bookings that earlier runs left in a muddle

test "an event that's booked twice stops rebook, and cancel gives up both bookings" {
  with_booked_journey(_ => {
    Peers.records["elsewhere"] = Record {
      service: "certificate",
      status: :booked,
      date: "2027-05-12",
    }

    refused = rebook(1000)
    expect refused.exit_code == 3 and refused.stdout.contains("more than one booking")

    stopped = cancel(680)
    expect stopped.exit_code == 4 and stopped.stdout.count("  elsewhere\n") == 2
    result = cancel(705)
    expect result.exit_code == 0 and booked() == ""
    expect_each_fee_once([result.stdout, cancel(0).stdout])
  })
}

test "a booking that two old URLs both list is canceled and charged once" {
  with_booked_journey(_ => {
    start_until("a cancel", prepare("cancel")).signal(:kill)
    start_until("new_a confirm", prepare("rebook", File { airline: "new_a" })).signal(:kill)
    result = cancel(680, File { airline: "b" })
    expect result.exit_code == 0 and booked() == ""
    expect result.stdout.contains("fees charged: 1360.00 EUR\n") and cancel(0).stdout == no_fees
  })
}

// ## Bookings that have gone

const partly_booked =
  "this journey is partly booked, so waiting 30s in case a call is still on its way\n"

test "a flight that the airline has canceled is only replaced after saying so" {
  with_booked_journey(_ => {
    reference = cancel_by_hand("a", fee: 0)[0]
    process = start_command("{prepare("book", File {}, 0)} --csv")
    wait(29s)
    expect process.stderr()
      == "flight: booking {reference} is no longer at its provider\n{partly_booked}"
    expect asked_to("hold") == []

    expect process.wait_for_exit(2s) == 0 and booked() == first_bookings
    expect process.stderr().count("no longer") == 1 and process.stdout() == whole_sheet()
    expect run_csv("book", File {}) == CommandResult { stdout: whole_sheet() }
  })
}

test "a booking that goes just after it's listed is named too" {
  with_booked_journey(_ => {
    process = start_until("a list", prepare(each("book", "rebook", "cancel"), File {}))
    reference = cancel_by_hand("a", fee: 0)[0]
    expect process.wait_for_exit(1m) == 0
    expect process.stderr()
      .starts_with("flight: booking {reference} is no longer at its provider\n")
  })
}

test "no booking is said to have gone if a run canceled it" {
  with_booked_journey(_ => {
    if each(false, true) {
      expect cancel(680).exit_code == 0
    } else {
      start_until("a cancel", prepare("cancel")).signal(:kill)
    }

    result = run("book", File {}, 0)
    expect result.exit_code == 0 and not result.stderr.contains("no longer")
  })
}

test "a new provider isn't taken for an earlier run that didn't finish" {
  with_booked_journey(_ => {
    expect run("book", File { airline: "b" }, 0).stderr == partly_booked
  })
}
