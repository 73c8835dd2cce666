// These tests run the real main on a simulated machine.
import server/scenarios { CommandResult, run_command, write_file }

with scenarios

// ## Checking a journey

fn check_file(events: Str, gaps: Str = "") -> CommandResult {
  write_file(
    "move.json",
    `{"journey": "biscuit", "currency": "EUR", "earliest": "2027-04-01", "latest": "2027-05-31",`
      + `"events": [`
      + events
      + `], "gaps": [`
      + gaps
      + `]}`,
  )
  run_command("check move.json")
}

fn with_tool(scene: fn()) { scenarios.run(main, autostart: false, scene) }

const jab = `{"name": "jab", "provider": "https://vet.example"}`
const flight = `{"name": "flight", "provider": "https://air.example", "latest": "2027-05-10"}`
const chip = `{"name": "chip", "booked_on": "2026-02-28"}`

test "check shows each event's window" {
  with_tool(() => {
    gaps = `{"from": "chip", "to": "jab"}, {"from": "jab", "to": "flight", "min_days": 21}`
    expect check_file("{chip}, {jab}, {flight}", gaps) == CommandResult {
      stdout: """
        The requirements allow these dates:
          chip    2026-02-28
          jab     2027-04-01 to 2027-04-19
          flight  2027-04-22 to 2027-05-10

        """,
    }
  })
}

test "check shows only the requirements that conflict" {
  with_tool(() => {
    gaps = `{"from": "chip", "to": "jab"}, {"from": "jab", "to": "flight", "min_days": 40}`
    expect check_file("{chip}, {jab}, {flight}", gaps) == CommandResult {
      exit_code: 1,
      stdout: """
        These requirements can't all be met:
          jab must be on or after 2027-04-01
          flight must be on or before 2027-05-10
          flight must be at least 40 days after jab

        """,
    }
  })
}

test "a negative gap counts backward" {
  with_tool(() => {
    gap = `{"from": "flight", "to": "jab", "min_days": -1, "max_days": -2}`
    expect check_file("{jab}, {flight}", gap).stdout == """
      These requirements can't all be met:
        jab must be at most 1 day before flight
        jab must be at least 2 days before flight

      """
  })
}

test "a gap counts a leap day" {
  with_tool(() => {
    events = `{"name": "a", "booked_on": "2028-02-28"}, {"name": "b", "booked_on": "2028-03-01"}`
    expect check_file(events, `{"from": "a", "to": "b", "max_days": 2}`).exit_code == 0
    expect check_file(events, `{"from": "a", "to": "b", "max_days": 1}`).exit_code == 1
  })
}

fn is_refused(result: CommandResult, reason: Str) -> Bool {
  result.exit_code == 2 and result.stdout == "" and result.stderr.contains(reason)
}

test "a mistake in the file is refused" {
  with_tool(() => {
    expect is_refused(run_command("check missing.json"), "no such file")
    expect is_refused(check_file(""), "there are no events")
    expect is_refused(check_file("{jab}, {jab}"), "two events are named jab")
    expect is_refused(check_file(`{"name": "jab"}`), "needs a provider or booked_on")
    expect is_refused(check_file(`{"name": "jab", "provider": "vet"}`), "isn't an http")
    expect is_refused(check_file(`{"name": "a\nb", "booked_on": "2027-01-01"}`), "control")
    expect is_refused(check_file(`{"name": "jab", "booked_on": "2027-02-29"}`), "booked_on")
    expect is_refused(check_file(jab, `{"from": "jab", "to": "cab"}`), "cab, which isn't an event")
    expect is_refused(check_file(jab, `{"from": "jab", "to": "jab"}`), "to itself")

    // A gap that was misspelled or rounded would silently stop applying.
    for days in [`"max_day": 1`, `"max_days": 1.5`, `"max_days": 9223372036854775807`] {
      gap = `{"from": "jab", "to": "flight", ` + days + `}`
      expect is_refused(check_file("{jab}, {flight}", gap), "max_day")
    }
  })
}
