// Names each booking that has gone though no run canceled it, before it can be booked again.
//
// A provider shows that by leaving it out of its list, or by answering its release with `closed`.
import io
import printf
import ./calls { Reply }
import ./dispatch
import ./former_events { Recalled }
import ./listings { Listing }
import ./memory { Memory }
import ./providers { Provider }

// Names each remembered booking that its provider no longer lists, and then forgets it. `listings`
// may stop short of the former events.
pub fn look_for(recalled: Recalled, listings: [Listing]) {
  claim before Memory.forget_unlisted_bookings(event, listed) {
    last Memory.bookings_of(event) returned known
      and every reference in known { listed.has(reference) or tell(_, reference) called }
  }

  for event, listing in listings {
    name = recalled.name_of(event)
    if not is_listed_everywhere(name, recalled, listings) { continue }

    listed = listing.references()
    for reference in Memory.bookings_of(event) {
      if not listed.has(reference) { tell(name, reference) }
    }

    Memory.forget_unlisted_bookings(event, listed)
  }
}

// Until each of an event's URLs has answered, a provider may only have moved from one to another.
fn is_listed_everywhere(name: Str, recalled: Recalled, listings: [Listing]) -> Bool {
  for event in 0..recalled.event_count() {
    if recalled.name_of(event) == name and listings.get(event) is not some(:listed(_)) {
      return false
    }
  }

  true
}

// Releases a reference for recovery. Its answer can show that a booking went just after it was
// listed.
pub fn release(recalled: Recalled, event: Size, provider: Provider, reference: Str) -> Reply {
  was_booked = Memory.bookings_of(event).has(reference)
  reply = dispatch.release(event, provider, reference)
  if was_booked and reply is :closed(_) { tell(recalled.name_of(event), reference) }
  reply
}

fn tell(name: Str, reference: Str) {
  shown = printf.replace_control_chars(reference)
  io.print_error("{name}: booking {shown} is no longer at its provider")
}
