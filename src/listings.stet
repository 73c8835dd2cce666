// Asks providers what earlier runs left with them.
import io
import tasks
import ./former_events { Recalled }
import ./gone_bookings
import ./memory { Memory }
import ./providers { Provider }

// What an event's provider says that it has, or why it couldn't say.
pub type Listing = listed(List<providers.Leftover>) | failed(reason: Text)

pub fn Listing.references(self) -> List<Text> { @leftovers().map(leftover => leftover.reference) }

fn Listing.overlaps(self, other: Listing) -> Bool {
  @references().any(reference => other.references().has(reference))
}

pub fn Listing.leftovers(self) -> [providers.Leftover] {
  if self is :listed(leftovers) { leftovers } else { [] }
}

// Returns the latest list for each event, once no earlier run's call can still land.
pub fn list_all(recalled: Recalled, may_have_earlier_calls: Bool) -> List<Listing> {
  claim succeeds and result.size == recalled.event_count()
  claim last add_former_listings returned listed and listed == result
  claim before add_former_listings(of, current) {
    identical(of, recalled) and last list_file_events returned listed and current == listed
  }

  // An earlier run that didn't finish is given time for its calls to land, and is then listed
  // again.
  claim before add_former_listings(_, _) {
    (not may_have_earlier_calls and is_partly_done returned false)
      or (wait_for_earlier_calls returned _
        and after wait_for_earlier_calls returned _ { list_file_events returned _ })
  }

  var current = list_file_events(recalled)
  gone_bookings.look_for(recalled, current)  // before any wait, so that the user has time to stop
  if may_have_earlier_calls or is_partly_done(recalled, current) {
    wait_for_earlier_calls(may_have_earlier_calls)
    current = list_file_events(recalled)
  }

  all = add_former_listings(recalled, current)
  gone_bookings.look_for(recalled, all)  // for what only the old URLs, or the wait, could show
  all
}

fn list_file_events(recalled: Recalled) -> List<Listing> {
  tasks.map_index(recalled.journey.events.size, event => list_event(recalled, event))
}

fn is_partly_done(recalled: Recalled, listings: [Listing]) -> Bool {
  claim if not result {
    (every listing in listings { listing.leftovers().is_empty() })
      or every event, listing in listings {
        recalled.event(event).source is :already_booked(_)
          or (listing is :listed(found) and found.size == 1 and found[0].status is :booked)
      }
  }

  if listings.all(listing => listing.leftovers().is_empty()) { return false }
  for event, listing in listings {
    found = listing.leftovers()
    is_done = found.size == 1 and found[0].status is :booked
    if recalled.event(event).source is not :already_booked(_) and not is_done { return true }
  }

  false
}

// If that run was killed, or gave up on a provider, any of its calls may still be on its way.
fn wait_for_earlier_calls(was_unfinished: Bool) {
  delay = providers.max_call_delay
  if was_unfinished {
    io.print_error("an earlier run didn't finish, so waiting {delay} for its calls")
  } else {
    io.print_error(
      "this journey is partly booked, so waiting {delay} in case a call is still on its way"
    )
  }

  _ = tasks.sleep(delay)
}

fn add_former_listings(recalled: Recalled, current: [Listing]) -> List<Listing> {
  proved require current.size == recalled.journey.events.size
  claim result.size == recalled.event_count()
  claim every event, listing in result { event >= current.size or listing == current[event] }

  var listings = tasks.map_index(recalled.event_count(), event => {
    if recalled.is_former(event) { list_former(recalled, event, current) } else { current[event] }
  })

  // If two old URLs listed the same reference, one has taken over all that the other had.
  for event in 0..listings.size {
    if recalled.is_former(event) and Memory.references_of(event).is_empty() {
      listings[event] = :listed([])
    }
  }

  listings
}

// If its provider has only moved, the event that listed the new URL has taken over all that it had.
fn list_former(recalled: Recalled, former: Size, current: [Listing]) -> Listing {
  // It's only passed over if nothing is left of it, or for a URL that lists the same reference.
  claim (last Memory.references_of(former) returned left and left.is_empty())
    or any list_event(_, listed) returned listing {
      listed == former
        and (listing == result or any event, new in current {
          recalled.name_of(event) == recalled.name_of(former) and listing.overlaps(new)
        })
    }

  if Memory.references_of(former).is_empty() { return :listed([]) }
  listing = list_event(recalled, former)

  // Both URLs may list a reference that wasn't remembered.
  name = recalled.name_of(former)
  event = recalled.journey.events.find_where(event => event.name == name) else return listing
  if not listing.overlaps(current[event]) { return listing }
  Memory.add_listed(event, current[event].references())
  :listed([])
}

fn list_event(recalled: Recalled, event: Size) -> Listing {
  // A failure is never taken for an empty list.
  claim if result is :listed(found) and recalled.event(event).source is not :already_booked(_) {
    last Provider.list returned answer and answer == found
  }

  provider = providers.of_event(recalled, event) else return :listed([])
  leftovers = provider.list() catch e { return :failed(e.operator_message()) }

  // A run with no memory may have made these. If this save fails, the run's next one says so.
  Memory.add_listed(event, leftovers.map(leftover => leftover.reference))
  memory.save() catch _ {}
  :listed(leftovers)
}
