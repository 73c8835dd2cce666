// These tests run the real main against providers whose replies break off.
import server/scenarios { Peers }
import ./scenes { change_service, no_fees, printed, with_tool }
import ./usual_journey {
  File, booked, cancel, fees_of_680, first_bookings, first_rows, moved_bookings, moved_itinerary,
  put_off, rebook, run, three_canceled, usual_providers, with_booked_journey,
}

with scenarios, Peers = usual_providers()

test "a move goes on if the reply to the kennel's confirmation breaks off" {
  with_booked_journey(_ => {
    Peers.broken_call = 14
    result = rebook(680)
    expect Peers.calls[14] == "kennel confirm"
    expect result.exit_code == 0 and booked() == moved_bookings
  })
}

test "whichever reply breaks off, the run ends as it would have, with one more call" {
  set_time_limit(120s)
  (command, call_count, bookings, report) = each(
    ("book", 12, first_bookings, "Confirmed itinerary:\n{first_rows}{no_fees}"),
    ("rebook", 17, moved_bookings, moved_itinerary + three_canceled + fees_of_680),
    ("cancel", 12, "", "These bookings were canceled:\n{first_rows}{fees_of_680}"),
  )

  with_tool(() => {
    if command != "book" { expect run("book", File {}, 0).exit_code == 0 }
    Peers.broken_call = each(0..call_count)
    result = if command == "book" { run("book", File {}, 0) } else { run(command, put_off, 680) }
    expect result.exit_code == 0 and printed(result) == report and booked() == bookings
    expect Peers.calls.size == call_count + 1

    Peers.broken_call = none
    expect cancel(0).stdout.ends_with(no_fees)
  })
}

test "a hold whose every reply breaks off is asked for four times, and is then released" {
  with_tool(() => {
    change_service("a", service => service.breaks_off_holds = true)
    result = run("book", File {}, 0)
    expect result.exit_code == 3 and result.stdout.contains("because of the provider of flight: ")
    expect Peers.calls.count(call => call == "a hold") == 4 and booked() == ""
  })
}
