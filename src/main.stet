// petjourney book FILE [--csv]
// petjourney rebook FILE [--max-fees AMOUNT] [--csv]
// petjourney cancel FILE [--max-fees AMOUNT]
// petjourney check FILE
import cli
import client
import io
import semaphore { Semaphore }
import settings
import sockets { SignalQueue }
import system
import ./budgets { Allowance, Goal }
import ./dispatch
import ./former_events { Recalled }
import ./gone_bookings
import ./journeys { Journey }
import ./memory { Memory, Saves }
import ./outcomes { Outcome }
import ./providers
import ./report
import ./schedule
import ./search { Conflict }
import ./sessions { Refusal }
import ./spreadsheet
import ./turns { Turn }
import ./worker

claim never uses network except [worker.run]
claim never uses network except [providers.Provider.send]  // so every call gets its retries
claim never uses providers.Provider.ask except [dispatch.send]
claim never uses worker.run except [run_journey]
claim never uses Memory.forget except [dispatch.send, conclude]
claim never uses Memory.forget_unlisted_bookings except [gone_bookings.look_for]

// Books the appointments, papers and flights for a pet's move.
data Options { command: Command }

type Command =
  // hold and confirm every event, or show the requirements that conflict
  | book(file: cli.File, Output)
  // book as above, but cancel the bookings that no longer fit
  | rebook(file: cli.File, Fees, Output)
  // cancel every booking of the journey
  | cancel(file: cli.File, Fees)
  // show the dates that the requirements allow, without asking any provider
  | check(file: cli.File)

data Fees {
  max_fees: Allowance = budgets.nothing,  // the most that this run's cancellations may cost
}

data Output {
  is_csv: Bool,  // print a confirmed itinerary as CSV, and all else to standard error
}

Options is cli.Cli { command as "COMMAND" }
Fees is cli.Cli { max_fees as "--max-fees AMOUNT" }
Output is cli.Cli { is_csv as "--csv" }

fn Options.file(self) -> Path {
  match @command {
    :book(file, _) | :rebook(file, _, _) | :cancel(file, _) | :check(file) => file.path()
  }
}

fn Options.is_csv(self) -> Bool {
  @command is :book(_, output) | :rebook(_, _, output) and output.is_csv
}

table Exit       | code: u8 {
  done           | 0
  conflict       | 1
  bad_input      | 2
  unfinished     | 3
  over_allowance | 4
}

fn load_journey() -> Journey {
  file = settings.load(() => settings.read_json<journeys.JourneyFile>(cli.given<Options>().file()))
  journeys.from_file(file)
}

// Runs any of the commands that call providers.
fn run_journey(
  goal: Goal,
  file: Path,
  journey: Journey,
  is_csv: Bool,
  signals: SignalQueue,
) -> Exit {
  // No provider is called until this file and this journey have a session.
  claim before worker.run(aim, recalled, may_have_earlier_calls, _) {
    aim == goal
      and identical(recalled.journey, journey)
      and any sessions.begin(path, of) returned session {
        path.bytes == file.bytes
          and identical(of, journey)
          and identical(session.ledger.recalled, recalled)
          and session.turn.may_have_earlier_calls == may_have_earlier_calls
      }
  }

  claim before Turn.mark_as_settled(_) {
    last worker.run returned outcome and every left in outcome.unsettled { left.is_empty() }
  }

  // It only exits with 0 for a confirmed itinerary or a journey that's called off. It only exits
  // with 1 for a conflict, and 4 for fees over the allowance, and only if nothing is unsettled.
  claim if result is :done | :conflict | :over_allowance {
    last worker.run returned outcome and match outcome.ending {
      :confirmed(_) | :called_off => result is :done
      :halted(halt) => (result, halt) is (:conflict, :conflict(_))
          | (:over_allowance, :over_allowance(_))
        and every left in outcome.unsettled { left.is_empty() }
    }
  }

  // With --csv, only a confirmed itinerary goes to standard output.
  claim never uses Stdout except [conclude, refuse]
  claim before refuse(_, as_csv) { as_csv == is_csv }
  claim before conclude(_, concluded, as_csv) {
    as_csv == is_csv and last worker.run returned outcome and outcome == concluded
  }

  session = sessions.begin(file, journey) catch refusal { return refuse(refusal, is_csv) }
  recalled = session.ledger.recalled
  with Memory = take session.ledger, Saves = Semaphore.new(1) {
    outcome = with Http = client.new_pool(quiet: true) {
      worker.run(goal, recalled, session.turn.may_have_earlier_calls, signals)
    }

    if outcome.is_settled() { session.turn.mark_as_settled() }
    conclude(recalled, outcome, is_csv)
  }
}

fn refuse(refusal: Refusal, is_csv: Bool) -> Exit {
  claim result is :bad_input | :unfinished
  claim never uses Stdout except [try_print]
  claim if is_csv { try_print never called }

  match refusal {
    :journey_in_use => complain("another run is booking this journey", :unfinished)
    :file_in_use => complain("another run is using this file", :unfinished)
    :renamed(old_name) => if try_report(report.renamed(old_name), is_csv) {
      :bad_input
    } else {
      :unfinished
    }
    :cannot_lock(reason) => complain("can't lock the journey: {reason}", :bad_input)
    :cannot_remember(problem) => complain_of_memory(problem, :bad_input)
  }
}

fn exit_for(outcome: Outcome) -> Exit {
  match outcome.ending {
    :confirmed(_) | :called_off => :done
    :halted(:conflict(_)) if outcome.is_settled() => :conflict
    :halted(:over_allowance(_)) if outcome.is_settled() => :over_allowance
    :halted(:file_changed(_, _)) => :bad_input
    :halted(_) => :unfinished
  }
}

// Tells the user how the run ended, and saves what the next one has to know.
fn conclude(recalled: Recalled, outcome: Outcome, is_csv: Bool) -> Exit {
  claim result == exit_for(outcome) or result is :unfinished

  // A fee is only forgotten once a report that has it is out.
  claim before Memory.forget(event, reference) {
    (any charge in outcome.charges { charge.event == event and charge.reference == reference })
      and if not is_csv {
        any report.outcome(_, reported) returned text {
          reported == outcome and last try_print(printed) returned true and printed == text
        }
      } else {
        last try_print_error(printed) returned true
          and ((any report.outcome(_, reported) returned text {
            reported == outcome and printed == text
          })
            or any report.besides_itinerary(_, reported) returned text {
              reported == outcome and printed == text
            })
      }
  }

  // With --csv, standard output has a confirmed itinerary's rows once, or else nothing.
  claim never uses Stdout except [try_print]
  claim if is_csv {
    try_print.calls.size == if outcome.ending is :confirmed(_) { 1 } else { 0 }
  }

  claim before try_print(printed) {
    not is_csv or any spreadsheet.text(of, bookings) returned text {
      identical(of, recalled.journey) and bookings == outcome.bookings and printed == text
    }
  }

  claim if is_csv and outcome.ending is :confirmed(_) and result is :done {
    try_print returned true
  }

  if report.nothing_found(recalled.journey, outcome) is some(remark) { io.print_error(remark) }
  for booked in outcome.bookings {
    Memory.mark_as_booked(booked.event, booked.reservation.reference)
  }

  current = Recalled { ..recalled, currency: Memory.currency() }
  has_rows = is_csv and outcome.ending is :confirmed(_)
  are_rows_lost = has_rows and not try_print(spreadsheet.text(recalled.journey, outcome.bookings))
  text = if has_rows {
    report.besides_itinerary(current, outcome)
  } else {
    report.outcome(current, outcome)
  }

  is_told = try_report(text, is_csv)
  if is_told {
    for charge in outcome.charges { Memory.forget(charge.event, charge.reference) }
  }

  memory.save() catch e { return complain_of_memory(e, :unfinished) }
  if is_told and not are_rows_lost { exit_for(outcome) } else { :unfinished }
}

fn complain_of_memory(problem: memory.Unusable, exit: Exit) -> Exit {
  complain("can't remember the journey: {system.unquoted_line(problem.reason)}", exit)
}

fn check(journey: Journey) -> Exit {
  claim never uses network
  claim if result is :conflict {
    schedule.are_impossible(journey.requirements, journey.events.size)
  }

  if schedule.windows(journey.requirements, journey.events.size) is some(spans) {
    return print(report.windows(journey, spans), :done)
  }

  requirements = schedule.conflict_among(journey.requirements, journey.events.size)
  print(report.conflict(journey, Conflict { requirements }), :conflict)
}

fn print(text: Str, exit: Exit) -> Exit {
  if try_print(text) { exit } else { :unfinished }
}

// With --csv, standard output is only for the rows.
fn try_report(text: Str, is_csv: Bool) -> Bool {
  if is_csv { try_print_error(text) } else { try_print(text) }
}

fn try_print(text: Str) -> Bool {
  claim if result { io.write_stdout returned _ }

  io.write_stdout(text) catch e {
    _ = complain("the output is incomplete: {e}", :unfinished)
    return false
  }

  true
}

// io.print_error wouldn't say whether the text got out, and a fee is forgotten once it has.
fn try_print_error(text: Str) -> Bool {
  claim if result { text.is_empty() or Stderr.write(text.bytes) returned :done }

  text.is_empty() or Stderr.write(text) is :done
}

fn complain(message: LogLine, exit: Exit) -> Exit {
  _ = io.report(exit.code, "petjourney: {message}")
  exit
}

fn run(options: Options) -> Exit {
  // What a run sets out to do depends on the command and its allowance, and not on --csv.
  claim before run_journey(goal, _, _, _, _) {
    match options.command {
      :book(_, _) => goal == :book
      :rebook(_, fees, _) => goal == :rebook(fees.max_fees.amount)
      :cancel(_, fees) => goal == :cancel(fees.max_fees.amount)
      :check(_) => false
    }
  }

  journey = load_journey() catch e {
    return match e {
      settings.Invalid(invalid) => complain("{invalid}", :bad_input)
      cli.Error(_) => complain("the command line can't be read", :bad_input)
      journeys.Mistake(mistake) => complain(system.unquoted_line(mistake.message), :bad_input)
    }
  }

  goal: Goal = match options.command {
    :book(_, _) => :book
    :rebook(_, fees, _) => :rebook(fees.max_fees.amount)
    :cancel(_, fees) => :cancel(fees.max_fees.amount)
    :check(_) => return check(journey)
  }

  sockets.receive_signals(
    [:int, :term, :hup],
    signals => run_journey(goal, options.file(), journey, options.is_csv(), signals),
  )
}

fn main() -> u8 {
  options = cli.read<Options>("petjourney") catch e { return cli.report(e) }
  run(options).code
}
