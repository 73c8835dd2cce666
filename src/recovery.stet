// Finds what earlier runs of a journey left at its providers, so that nothing is booked twice.
import io
import tasks
import ./calls { Reservation }
import ./journeys { Journey }
import ./providers { Provider }

pub data Failure { event: Size, reason: Text }

// Releases any holds that were left, and returns each event's booking, if it has one.
pub fn find_bookings(journey: Journey) -> List<Reservation?> {
  var leftovers = list_leftovers(journey)
  if is_partly_done(journey, leftovers) {
    // If that run was killed, a confirmation or a cancellation may still be on its way.
    io.print_error(
      "an earlier run didn't finish, so waiting {providers.max_call_delay} for its calls"
    )
    _ = tasks.sleep(providers.max_call_delay)
    leftovers = list_leftovers(journey)
  }

  tasks.map_index(journey.events.size, event => {
    settle(try providers.of_event(journey, event), event, leftovers[event])
  })
}

fn list_leftovers(journey: Journey) -> List<List<providers.Leftover>> {
  tasks.map_index(journey.events.size, event => {
    provider = providers.of_event(journey, event) else return []
    provider.list() catch e { fail Failure { event, reason: e.operator_message() } }
  })
}

fn is_partly_done(journey: Journey, leftovers: [List<providers.Leftover>]) -> Bool {
  if leftovers.all(found => found.is_empty()) { return false }
  for event, found in leftovers {
    is_done = found.size == 1 and found[0].status is :booked
    if journey.events[event].source is :provider(_, _) and not is_done { return true }
  }

  false
}

// A release leaves a booking alone, and answers with its terms.
fn settle(provider: Provider, event: Size, leftovers: [providers.Leftover]) -> Reservation? {
  var booking: Reservation? = none
  for leftover in leftovers {
    match provider.ask(:release(leftover.reference)) {
      :closed(_) => {}
      :booked(offer) if booking is none => booking = Reservation {
        reference: leftover.reference,
        offer,
      }
      :booked(_) => fail Failure { event, reason: "it has more than one booking for this event" }
      :no_answer(reason) => fail Failure { event, reason }
      :held(_, _) | :unavailable => fail Failure { event, reason: "it didn't release an old hold" }
    }
  }

  booking
}
