// Runs a planner against the real providers, with one task for each event, and one more for the
// cancellations that an allowance covers.
import io
import sockets { SignalQueue }
import tasks
import uuid
import ./budgets { Budget, Goal }
import ./calls { Booked, Call, Reply }
import ./dispatch
import ./former_events { Recalled }
import ./instants
import ./memory { Memory }
import ./outcomes { Outcome }
import ./planner { Planner }
import ./providers { Provider }
import ./recovery
import ./report

shared port Plan = Planner {
  next_call,
  record,
  next_cancellation,
  send_cancellation,
  record_cancellation,
  interrupt,
  stop_for_failed_save,
  is_halted,
  is_finished,
  outcome,
}

const changed = tasks.Notify.new()

// Time can also make a call due, as when a hold runs short.
const poll_interval = 1s

// Does the work of `book`, `rebook` or `cancel`. The result covers the former events too.
pub fn run(
  goal: Goal,
  recalled: Recalled,
  may_have_earlier_calls: Bool,
  signals: SignalQueue,
) -> Outcome {
  // Providers are only called in recovery, and where the planner has chosen the call.
  claim never uses Provider.ask except [recovery.settle_all, work_on, work_on_cancellations]
  claim never uses network except [Provider.ask, Provider.list]

  claim before recovery.settle_all(aim, settled, has_to_wait) {
    aim == goal and identical(settled, recalled) and has_to_wait == may_have_earlier_calls
  }

  // The planner only runs once, after all that earlier runs left has been settled.
  claim carry_out.calls.size <= 1
  claim before plan_around(aim, known, settlements, _) {
    aim == goal
      and identical(known, recalled)
      and last recovery.settle_all returned found
      and found == settlements
      and recovery.early_outcome(goal, recalled, settlements) is none
  }

  claim before carry_out(aim, known, planner, _) {
    aim == goal
      and identical(known, recalled)
      and last plan_around returned planned
      and identical(planned, planner)
  }

  // The currency is only changed once nothing is left in the old one, and before any hold.
  claim before Memory.set_currency(currency) {
    currency == recalled.journey.currency and last recovery.early_outcome returned none
  }

  claim before carry_out(_, _, _, _) { Memory.set_currency called }

  // The result has all that recovery and the planner found, and leaves out no fee.
  claim succeeds
  claim every recovery.early_outcome(_, _, _) returned early { early is none or early == result }
  claim every recovery.settle_all(_, _, _) returned found {
    recovery.charges_in(found).is_prefix_of(result.charges)
  }

  claim every carry_out(_, _, _, _) returned outcome {
    result.ending == outcome.ending
      and (every recovery.settle_all(_, _, _) returned found {
        result.bookings == outcome.bookings + arranged_bookings(recalled, found)
      })
      and result.unsettled == outcome.unsettled
      and result.canceled == outcome.canceled
      and every charge in outcome.charges { result.charges.has(charge) }
  }

  // A signal doesn't cut recovery short, since that's what releases an earlier run's holds.
  (settlements, is_interrupted) = tasks.race(
    () => recovery.settle_all(goal, recalled, may_have_earlier_calls),
    () => watch(signals, () => io.print_error(stopping)),
  )

  if recovery.early_outcome(goal, recalled, settlements) is some(outcome) { return outcome }

  Memory.set_currency(recalled.journey.currency)
  planner = plan_around(goal, recalled, settlements, is_interrupted)
  outcome = carry_out(goal, recalled, planner, signals)
  Outcome {
    ..outcome,
    bookings: outcome.bookings + arranged_bookings(recalled, settlements),
    charges: recovery.charges_in(settlements) + outcome.charges,
  }
}

// The planner is never told of these.
fn arranged_bookings(recalled: Recalled, settlements: [recovery.Settlement]) -> List<Booked> {
  recovery.bookings_in(settlements)
    .filter(booked => recalled.is_arranged(booked.event, booked.reservation))
}

fn plan_around(
  goal: Goal,
  recalled: Recalled,
  settlements: [recovery.Settlement],
  is_interrupted: Bool,
) -> Planner {
  claim goal is :cancel(_) or result.requirements == recalled.journey.requirements
  claim result.event_count() == if goal is :cancel(_) { 0 } else { recalled.journey.events.size }

  // An event starts out with a booking if, and only if, recovery found one.
  claim if goal is :book {
    every event, settlement in settlements[..recalled.journey.events.size] {
      result.booking_to_keep(event) == settlement.booking
    }
  }

  // Only the other commands may cancel those, within their allowance. They may cancel all that
  // recovery found, except a booking that's no longer the file's to make and that it has on its
  // date.
  claim match goal {
    :book => result.budget is none
    :rebook(allowance) | :cancel(allowance) => result.budget is some(budget)
      and budget.allowance == allowance
      and budget.spent == 0
      and every booked: Booked {
        result.may_cancel(booked)
          == (booked.event < settlements.size
            and settlements[booked.event].has_booking(booked.reservation)
            and (booked.event < recalled.journey.events.size
              or not recalled.is_in_file(booked.event, booked.reservation)))
      }
  }

  run_id = "{uuid.v4(Random.bytes(16))}"

  // To call a journey off is to plan for no events at all, so that every booking has to go.
  var planner = if goal is :cancel(_) {
    Planner([], [], run_id)
  } else {
    Planner(recalled.journey.requirements, recalled.journey.addresses(), run_id)
  }

  match goal {
    :book => for event, settlement in settlements[..recalled.journey.events.size] {
      invariant every other in 0..recalled.journey.events.size {
        planner.booking_to_keep(other)
          == if other < event { settlements[other].booking } else { none }
      }

      if settlement.booking is some(booking) { planner.inherit(event, booking) }
    }
    :rebook(allowance) | :cancel(allowance) => {
      found = recovery.bookings_in(settlements)
        .filter(booked => not recalled.is_arranged(booked.event, booked.reservation))
      planner.allow_cancellations(Budget(allowance, recalled.names()), found)
    }
  }

  if is_interrupted { planner.interrupt() }
  planner
}

fn carry_out(
  goal: Goal,
  recalled: Recalled,
  take planner: Planner,
  signals: SignalQueue,
) -> Outcome {
  claim last Planner.outcome returned outcome and outcome == result
  claim if goal is :book { work_on_cancellations never called }

  with Plan = take planner {
    _ = tasks.race(
      () => tasks.all(
        () => if goal is not :cancel(_) { work_on_every_event(recalled) },
        () => if goal is not :book { work_on_cancellations(recalled) },
      ),
      () => watch(signals, interrupt),
    )

    Plan.outcome()
  }
}

// Answers each signal until its task is canceled, and returns whether there was one.
fn watch(signals: SignalQueue, on_signal: fn()) -> Bool {
  var was_signaled = false
  while signals.next() is not none {
    was_signaled = true
    on_signal()
  }

  was_signaled
}

const stopping = "stopping, once the calls under way have ended and the holds are released"
const finishing = "finishing, since the old bookings have been given up"

fn interrupt() {
  Plan.interrupt()
  io.print_error(if Plan.is_halted() { stopping } else { finishing })
  changed.wake_all()
}

fn work_on_every_event(recalled: Recalled) {
  tasks.each_index(recalled.journey.events.size, event => {
    if providers.of_event(recalled, event) is some(provider) {
      work_on(event, recalled.name_of(event), provider)
    }
  })
}

// A call is never canceled, even after the plan is abandoned, since its reply may bring a hold that
// has to be released.
fn work_on(event: Size, name: Str, provider: Provider) {
  claim never uses Provider.ask except [dispatch.ask]
  claim before dispatch.ask(asked, _, call) {
    asked == event and last Plan.next_call(event, _) returned some(chosen) and chosen == call
  }

  // Each call is made once, and its own reply is recorded before the next is chosen. One that
  // couldn't be sent has no answer.
  claim before Plan.record(recorded, reply) {
    recorded == event
      and Plan.record.calls.size + 1 == dispatch.ask.calls.size
      and if last dispatch.ask returned answer { answer == reply } else { reply is :no_answer(_) }
  }

  claim before Plan.next_call(_, _) { Plan.record.calls.size == dispatch.ask.calls.size }
  claim if succeeds { Plan.record.calls.size == dispatch.ask.calls.size }

  while not Plan.is_finished() {
    if Plan.next_call(event, instants.now()) is some(call) {
      reply = dispatch.ask(event, provider, call) catch e {
        Plan.stop_for_failed_save(e.reason)
        :no_answer("it wasn't sent")
      }

      tell_progress(name, call, reply)
      Plan.record(event, reply)
      changed.wake_all()
    } else {
      _ = changed.wait(poll_interval)
    }
  }
}

fn work_on_cancellations(recalled: Recalled) {
  // Each cancellation is the one that the planner chose, goes to the booking's own provider, and is
  // only sent for 30 seconds from when it was chosen.
  claim never uses Provider.ask except [dispatch.cancel]
  claim before dispatch.cancel(booked, asked, deadline, _) {
    last Plan.next_cancellation(now) returned some(chosen)
      and chosen == booked
      and deadline.wall == now.wall + 30s
      and deadline.monotonic == now.monotonic + 30s
      and providers.of_event(recalled, booked.event) is some(its_own)
      and identical(its_own, asked)
  }

  // The planner has the last word, and so knows whether a signal came before it was sent.
  claim before Provider.ask(_, _, _) {
    last Plan.send_cancellation returned true
      and after Plan.next_cancellation returned _ { Plan.send_cancellation called }
  }

  // It's made once, and its own reply is recorded before the next is chosen.
  claim before Plan.record_cancellation(reply) {
    Plan.record_cancellation.calls.size + 1 == dispatch.cancel.calls.size
      and if last dispatch.cancel returned answer { answer == reply } else { reply is none }
  }

  claim before Plan.next_cancellation(_) {
    Plan.record_cancellation.calls.size == dispatch.cancel.calls.size
  }

  claim if succeeds {
    Plan.record_cancellation.calls.size == dispatch.cancel.calls.size
  }

  while not Plan.is_finished() {
    now = instants.now()
    if Plan.next_cancellation(now) is some(booked) {
      provider = providers.of_event(recalled, booked.event) else panic("a booking has a provider")
      deadline = now.plus(providers.call_time_limit)
      reply = dispatch.cancel(booked, provider, deadline, () => Plan.send_cancellation()) catch e {
        Plan.stop_for_failed_save(e.reason)
        none
      }

      if reply is some(answer) {
        tell_progress(recalled.name_of(booked.event), :cancel(booked.reservation), answer)
      }

      Plan.record_cancellation(reply)
      changed.wake_all()
    } else if Plan.is_halted() {
      changed.wake_all()  // It may have just stopped for the allowance, so the holds can go.
      return
    } else {
      _ = changed.wait(poll_interval)
    }
  }
}

fn tell_progress(name: Str, call: Call, reply: Reply) {
  io.print_error("{name}: {report.progress(call, reply)}")
}
