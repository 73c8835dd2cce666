// Runs a planner against the real providers, with one task for each event.
import io
import sockets
import tasks
import uuid
import ./instants
import ./journeys { Journey }
import ./planner { Outcome, Planner }
import ./providers { Provider }
import ./recovery
import ./report

shared port Plan = Planner { next_call, record, interrupt, is_finished, outcome }

const changed = tasks.Notify.new()

// Time can also make a call due, as when a hold runs short.
const poll_interval = 1s

pub fn book(journey: Journey) -> Outcome {
  settlements = recovery.settle_all(journey)
  if recovery.early_outcome(settlements) is some(outcome) { return outcome }

  outcome = carry_out(journey, plan_around(journey, settlements))
  Outcome { ..outcome, charges: recovery.charges_in(settlements) + outcome.charges }
}

fn plan_around(journey: Journey, settlements: [recovery.Settlement]) -> Planner {
  run_id = "{uuid.v4(Random.bytes(16))}"
  var planner = Planner(journey.requirements, journey.addresses(), run_id)
  for event, settlement in settlements {
    if settlement.booking is some(booking) { planner.inherit(event, booking) }
  }

  planner
}

fn carry_out(journey: Journey, take planner: Planner) -> Outcome {
  with Plan = take planner {
    sockets.receive_signals(
      [:int, :term, :hup],
      signals => tasks.cancel_when(
        () => work_on_every_event(journey),
        () => while signals.next() is not none { interrupt() },
      ),
    )

    Plan.outcome()
  }
}

fn interrupt() {
  io.print_error("stopping, once the calls under way have ended and the holds are released")
  Plan.interrupt()
  changed.wake_all()
}

fn work_on_every_event(journey: Journey) {
  tasks.each_index(journey.events.size, event => {
    if providers.of_event(journey, event) is some(provider) {
      work_on(event, journey.events[event].name, provider)
    }
  })
}

// A call is never canceled, even after the plan is abandoned, since its reply may bring a hold that
// has to be released.
fn work_on(event: Size, name: Str, provider: Provider) {
  claim before Provider.ask(_, call) {
    last Plan.next_call(event, _) returned some(chosen) and chosen == call
  }

  while not Plan.is_finished() {
    if Plan.next_call(event, instants.now()) is some(call) {
      reply = provider.ask(call)
      io.print_error("{name}: {report.progress(call, reply)}")
      Plan.record(event, reply)
      changed.wake_all()
    } else {
      _ = changed.wait(poll_interval)
    }
  }
}
