// Finds what earlier runs of a journey left at its providers, so that nothing is booked twice.
import io
import tasks
import ./calls { Reply, Reservation }
import ./journeys { Journey }
import ./planner { Charge, Outcome }
import ./providers { Provider }

// A provider couldn't list its reservations, so nothing has been released.
pub data Failure { event: Size, reason: Text }

// What came of releasing all that was left for one event.
pub type Settlement {
  pub readonly booking: Reservation? = none,
  pub readonly charges: List<Charge> = [],
  unsettled: List<Text> = [],  // references that may still be held or booked
  problem: Text? = none,       // why the first of those is
}

// Releases any holds that were left, and finds each event's booking, if it has one.
pub fn settle_all(journey: Journey) -> List<Settlement> {
  var leftovers = list_leftovers(journey)
  if is_partly_done(journey, leftovers) {
    // If that run was killed, a confirmation or a cancellation may still be on its way.
    io.print_error(
      "an earlier run didn't finish, so waiting {providers.max_call_delay} for its calls"
    )
    _ = tasks.sleep(providers.max_call_delay)
    leftovers = list_leftovers(journey)
  }

  tasks.map_index(journey.events.size, event => {
    provider = providers.of_event(journey, event) else return Settlement {}
    settle(provider, event, leftovers[event])
  })
}

fn list_leftovers(journey: Journey) -> List<List<providers.Leftover>> {
  tasks.map_index(journey.events.size, event => {
    provider = providers.of_event(journey, event) else return []
    provider.list() catch e { fail Failure { event, reason: e.operator_message() } }
  })
}

fn is_partly_done(journey: Journey, leftovers: [List<providers.Leftover>]) -> Bool {
  if leftovers.all(found => found.is_empty()) { return false }
  for event, found in leftovers {
    is_done = found.size == 1 and found[0].status is :booked
    if journey.events[event].source is :provider(_, _) and not is_done { return true }
  }

  false
}

// A release that fails doesn't stop the others, so that as few holds as possible are left.
fn settle(provider: Provider, event: Size, leftovers: [providers.Leftover]) -> Settlement {
  var settlement = Settlement {}
  for leftover in leftovers {
    settlement.record(event, leftover.reference, provider.ask(:release(leftover.reference)))
  }

  settlement
}

// A release leaves a booking alone, and answers with its terms.
fn Settlement.record(edit self, event: Size, reference: Str, reply: Reply) {
  match reply {
    :closed(fee) => if fee > 0 { @charges.push(Charge { event, reference, fee }) }
    :booked(offer) if @booking is none => @booking = Reservation { reference, offer }
    :booked(_) => @give_up(reference, "it has more than one booking for this event")
    :no_answer(reason) => @give_up(reference, reason)
    :held(_, _) | :unavailable => @give_up(reference, "it didn't release an old hold")
  }
}

fn Settlement.give_up(edit self, reference: Str, reason: Str) {
  @unsettled.push(reference)
  if @problem is none { @problem = reason }
}

// Returns how the run ends, if what was found makes it unsafe to book anything.
pub fn early_outcome(settlements: [Settlement]) -> Outcome? {
  for event, settlement in settlements {
    reason = settlement.problem else continue
    return Outcome {
      ending: :halted(:provider_failed(event, reason)),
      bookings: settlements.map(each => each.booking),
      unsettled: settlements.map(each => each.unsettled),
      charges: charges_in(settlements),
    }
  }

  none
}

pub fn charges_in(settlements: [Settlement]) -> List<Charge> {
  settlements.flat_map(settlement => settlement.charges)
}
