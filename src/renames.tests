// These tests run the real main, and rename the journey in its file.
import file_details
import server/scenarios {
  CommandResult, Peers, main_host, read_file, run_command, start_command, wait, write_file,
}
import ./scenes { memory_path, no_fees, run_or_kill, with_tool }
import ./usual_journey {
  CallNumber, Command, File, arranged_itinerary, asked_to, booked, first_bookings, usual_providers,
}

with scenarios, Peers = usual_providers()

// Saves the usual journey under this name, and tells the providers to expect that.
fn save_as(path: Str, name: Str) {
  File {}.write()
  text = read_file("move.json") else panic("it was just written")
  write_file(path, text.replace(`"biscuit"`, "\"{name}\""))
  Peers.journey = name
  Peers.calls.clear()
}

// Passes on what `book rex.json` printed.
fn with_rex(scene: fn(Str)) {
  with_tool(() => {
    save_as("rex.json", "rex")
    first = run_command("book rex.json")
    expect first.exit_code == 0 and booked() == first_bookings
    Peers.allowance = 680
    scene(first.stdout)
  })
}

fn last_run_as(name: Str) -> Text {
  "Nothing was booked or canceled, because this file was last run as the journey {name}.\n"
    + "Put that name back, or save a new journey in a file of its own.\n"
}

test "a journey that's renamed in its file calls no provider until its name is put back" {
  with_rex(first => {
    save_as("rex.json", "Rex")
    for line in ["book rex.json", "rebook ./rex.json", "cancel rex.json --max-fees 680"] {
      expect run_command(line) == CommandResult { exit_code: 2, stdout: last_run_as("rex") }
    }

    for line in ["book rex.json --csv", "rebook rex.json --csv"] {
      expect run_command(line) == CommandResult { exit_code: 2, stderr: last_run_as("rex") }
    }

    expect run_command("check rex.json").exit_code == 0 and Peers.calls.is_empty()

    save_as("rex.json", "rex")
    expect run_command("book rex.json") == CommandResult { stdout: first }
    expect asked_to("hold") == []
  })
}

test "a copy with a name of its own is another journey" {
  with_rex(_ => {
    save_as("fido.json", "fido")
    expect run_command("book fido.json").exit_code == 0
    expect booked()
      == "vaccination 04-06, vaccination 04-13, certificate 04-28, a 05-03,"
        + " boarding 05-04, certificate 05-12, a 05-17, boarding 05-18"
  })
}

test "a file that's given another journey's name cancels nothing of either" {
  with_rex(_ => {
    save_as("fido.json", "fido")
    expect run_command("book fido.json").exit_code == 0
    both = booked()

    save_as("rex.json", "fido")
    expect run_command("cancel rex.json --max-fees 680")
      == CommandResult { exit_code: 2, stdout: last_run_as("rex") }
    expect Peers.calls.is_empty() and booked() == both
  })
}

test "a file may have any name once its journey has been canceled" {
  with_rex(_ => {
    expect run_command("cancel rex.json --max-fees 680").exit_code == 0
    save_as("rex.json", "Rex")
    result = run_command("book rex.json")
    expect result.exit_code == 0 and booked() == first_bookings
  })
}

test "a journey that the user has arranged may be renamed, and cancel says that it found nothing" {
  with_tool(() => {
    text = `{"journey": "rex-by-hand", "currency": "EUR", "earliest": "2027-04-01",`
      + ` "latest": "2027-06-30", "events": [{"name": "vaccination", "booked_on": "2027-04-06"},`
      + ` {"name": "flight", "booked_on": "2027-05-03"}],`
      + ` "gaps": [{"from": "vaccination", "to": "flight", "min_days": 21}]}`
    write_file("rex.json", text)
    expect run_command("book rex.json") == CommandResult { stdout: arranged_itinerary }

    write_file("rex.json", text.replace("rex", "Rex"))
    expect run_command("cancel rex.json")
      == CommandResult { stdout: no_fees, stderr: "no bookings of Rex-by-hand were found\n" }
  })
}

test "a journey is only tied to the file that it was last run from, which a link also names" {
  with_rex(_ => {
    save_as("moved.json", "rex")
    expect run_command("book moved.json").exit_code == 0
    save_as("moved.json", "Rex")
    main_host().run_function(() => file_details.make_symlink("moved.json", "link.json"))
    expect run_command("book link.json").stdout == last_run_as("rex")

    save_as("rex.json", "fido")
    expect run_command("book rex.json").exit_code == 0
  })
}

test "a damaged memory stops a run of its own file under any name, and of no other file" {
  with_rex(_ => {
    write_file(memory_path("rex"), "")
    save_as("rex.json", "Rex")
    result = run_command("book rex.json")
    expect result.exit_code == 2 and result.stderr.contains("can't remember the journey")
    expect Peers.calls.is_empty()

    save_as("fido.json", "fido")
    expect run_command("book fido.json").exit_code == 0
  })
}

type JourneyName = rex | king | prince
data Renaming { name: JourneyName, command: Command, is_path_dotted: Bool, killed_at: CallNumber? }
type Renamings = List<Renaming> where it.size <= 4

// The names under which anything is held or booked.
fn live_journeys() -> List<Text> {
  live = Peers.records.values().filter(record => record.status is not :closed)
  Set.of(live.map(record => record.journey)).keys()
}

test "however a file is renamed and its runs are killed, it never has two journeys at once" (
  story: Renamings,
) {
  set_time_limit(120s)
  with_rex(_ => {
    var was_killed = false
    for step in story {
      other = copy live_journeys().first_where(name => name != step.name.name)
      save_as("rex.json", step.name.name)
      Peers.allowance = 680
      path = if step.is_path_dotted { "./rex.json" } else { "rex.json" }
      option = if step.command is :book { "" } else { " --max-fees 680" }
      (process, is_killed) = run_or_kill("{step.command.name} {path}{option}", step.killed_at)
      expect live_journeys().size <= 1

      if other is some(name) {
        expect process.exit_code() == 2 and process.stdout() == last_run_as(name)
        expect Peers.calls.is_empty()
      } else if not was_killed {
        expect process.exit_code() != 2
      }

      was_killed = was_killed or is_killed
    }
  })
}

test "a journey that's renamed while it's being run isn't booked twice" {
  with_tool(() => {
    save_as("rex.json", "rex")
    Peers.reply_delay_ms = 1000
    process = start_command("book rex.json")
    has_asked_for_holds = each(false, true)
    wait(if has_asked_for_holds { 1500ms } else { 500ms })

    write_file("rex.json", (read_file("rex.json") else "").replace("rex", "Rex"))
    expect run_command("book rex.json").exit_code == if has_asked_for_holds { 2 } else { 3 }
    expect process.wait_for_exit(1m) == 0 and booked() == first_bookings
  })
}
