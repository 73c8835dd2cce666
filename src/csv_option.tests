// These tests run the real main with --csv. Those of the rows alone are in spreadsheet.tests.
import server/scenarios { CommandResult, Peers, run_command, set_peer, start_command }
import ./scenes { change_service, masked, no_fees, printed, start_slowly, start_until, with_tool }
import ./usual_journey {
  Edit, File, asked_to, booked, expect_each_fee_once, fees_of_680, file_for, first_bookings, header,
  moved_bookings, moved_itinerary, prepare, put_off, rebook, reset_providers,
  rows_after_vaccination, run_arranged, run_csv, stopped_at_680, three_canceled, usual_providers,
  whole_sheet, with_booked_journey, write_journey,
}

with scenarios, Peers = usual_providers()

test "with --csv, an arranged journey has only dates and names, and a conflict has no rows" {
  with_tool(() => {
    expect run_arranged("book move.json --csv")
      == CommandResult { stdout: header + "2027-04-06,vaccination,,,,\n2027-05-03,flight,,,,\n" }

    usual = run_arranged("book move.json", 30).stdout
    expect usual.contains("flight must be at least 30 days after vaccination")
    expect run_arranged("book move.json --csv", 30) == CommandResult { exit_code: 1, stderr: usual }
  })
}

test "with --csv, only a name with a comma or a double quote is quoted" {
  with_tool(() => {
    events: List<Text> = [
      `{"name": "vaccination, rabies", "booked_on": "2027-04-06"}`,
      `{"name": "microchip", "booked_on": "2027-04-06"}`,
      `{"name": "crate 36\" long", "booked_on": "2027-05-01"}`,
      `{"name": "Zoë's flight", "booked_on": "2027-05-03"}`,
    ]
    write_journey(events, [])
    expect run_command("rebook move.json --csv --max-fees 10") == CommandResult {
      stdout: header
        + "2027-04-06,microchip,,,,\n"
        + "2027-04-06,\"vaccination, rabies\",,,,\n"
        + "2027-05-01,\"crate 36\"\" long\",,,,\n"
        + "2027-05-03,Zoë's flight,,,,\n",
    }
  })
}

test "check and cancel refuse --csv" {
  with_tool(() => {
    result = run_arranged("{each("check", "cancel")} move.json --csv")
    expect result.exit_code == 2 and result.stdout == "" and result.stderr.contains("csv")
  })
}

test "book --csv prints each booking, and so do later runs" {
  with_tool(() => {
    first = run_csv("book", File {})
    expect first.exit_code == 0 and booked() == first_bookings and first.stdout == whole_sheet()
    for command in ["book", "rebook"] {
      expect run_csv(command, File {}) == CommandResult { stdout: first.stdout }
    }

    expect run_csv("book", File { vaccinated_on: "04-06" }) == CommandResult {
      stdout: header + "2027-04-06,vaccination,,,,\n" + rows_after_vaccination(),
    }
  })
}

test "rebook --csv tells on standard error what it would cancel, or did, and each fee once" {
  with_booked_journey(_ => {
    usual = rebook(0).stdout
    stopped = run_csv("rebook", put_off)
    expect stopped.exit_code == 4 and stopped.stdout == ""
    expect usual.starts_with(stopped_at_680) and stopped.stderr.ends_with("\n{usual}")

    moved = run_csv("rebook", put_off, 680)
    expect moved.exit_code == 0 and booked() == moved_bookings and moved.stdout == whole_sheet()
    expect masked(moved.stderr).ends_with("\n{three_canceled}{fees_of_680}")
    expect printed(rebook(0)) == moved_itinerary + no_fees
  })
}

test "if the rows can't be written, the exit is 3, and the fees are still told once" {
  with_booked_journey(_ => {
    process = start_command("{prepare("rebook", put_off, 680)} --csv")
    process.close_output()
    expect process.wait_for_exit(1m) == 3 and booked() == moved_bookings
    expect process.stderr().contains("the output is incomplete")
    expect masked(process.stderr()).ends_with(three_canceled + fees_of_680)
    expect run_csv("rebook", put_off) == CommandResult { stdout: whole_sheet() }
  })
}

test "with --csv, a killed run's fees are told once, on standard error" {
  with_booked_journey(_ => {
    start_until("a cancel", prepare("rebook")).signal(:kill)
    result = run_csv(each("book", "rebook"), put_off)
    expect result.exit_code == 0 and result.stdout == whole_sheet()
    expect_each_fee_once([result.stderr, rebook(0).stdout])
  })
}

test "with --csv, an interrupted run prints no rows, though it has booked some events" {
  with_tool(() => {
    process = start_slowly("{prepare("book", File {})} --csv", () => asked_to("confirm") != [])
    process.signal(:int)
    expect process.wait_for_exit(1m) == 3 and process.stdout() == ""
    expect process.stderr().contains("Not finished: interrupted.\nThese bookings still stand:\n")
  })
}

type Trouble = nothing | refusal | provider_down | no_flights | other_currency

// What a run printed, and all that the providers saw of it. Only cancellations have a set order.
data Trial { result: CommandResult, calls: List<Text>, canceled: List<Text>, booked: Text }

fn trial(command: Str, change: Edit, allowance: Int, trouble: Trouble, option: Str) -> Trial {
  reset_providers()
  var trials = List<Trial>()
  with_booked_journey(_ => {
    var file = file_for(change)
    match trouble {
      :nothing => {}
      :refusal => change_service("a", service => service.refuses = ["2027-05-17"])
      :provider_down => set_peer("kennel", :down)
      :no_flights => file.earliest_flight = "06-05"
      :other_currency => file.currency = "GBP"
    }

    result = run_command(prepare(command, file, allowance) + option)
    trials.push(Trial {
      result: CommandResult { ..result, stdout: printed(result), stderr: masked(result.stderr) },
      calls: Peers.calls.sorted(),
      canceled: asked_to("cancel"),
      booked: booked(),
    })
  })

  trials[0]
}

test "--csv changes no call or exit code, and loses nothing from the report" {
  set_time_limit(120s)
  (command, allowance) = each(("book", 0), ("rebook", 0), ("rebook", 720))
  change = each(Edit.all)
  trouble = each(Trouble.all)
  usual = trial(command, change, allowance, trouble, "")
  sheet = trial(command, change, allowance, trouble, " --csv")
  expect sheet.calls == usual.calls and sheet.canceled == usual.canceled
  expect sheet.booked == usual.booked and sheet.result.exit_code == usual.result.exit_code

  var rest = usual.result.stdout
  if rest.strip_prefix("Confirmed itinerary:\n") is some(below) {
    itinerary = below.lines().first_items(if change is :no_boarding { 3 } else { 4 })
    expect sheet.result.stdout.lines()[1..].map(row => row.split(',').list()[..2].join(" "))
      == itinerary.map(row => row.words().list()[..2].join(" ")).sorted()
    rest = below.trim_prefix(itinerary.join("\n") + "\n")
    if rest == no_fees { rest = "" }
  } else {
    expect sheet.result.stdout == ""
  }

  expect sheet.result.stderr.strip_suffix(rest) is some(progress)
    and progress.lines().sorted() == usual.result.stderr.lines().sorted()
}
