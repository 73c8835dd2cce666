// Settles what earlier runs of a journey left at its providers, so that nothing is booked twice.
//
// It lists what each provider has (listings.stet), and releases all of it. That ends a hold, and
// shows a booking's terms or an untold fee. It then decides whether the run can go on.
import tasks
import ./budgets { Goal }
import ./calls { Booked, Reply, Reservation }
import ./former_events { Recalled }
import ./gone_bookings
import ./listings { Listing }
import ./memory { Memory }
import ./outcomes { Charge, Halt, Outcome }
import ./providers { Provider }

// What came of releasing all that was left for one event.
pub type Settlement {
  pub readonly booking: Reservation? = none,
  spares: List<Reservation> = [],  // any further bookings, which only `cancel` can deal with
  pub readonly charges: List<Charge> = [],
  unsettled: List<Text> = [],  // references that may still be held or booked
  is_listed: Bool = true,      // if it isn't, the provider may have anything
  problem: Text? = none,       // the first thing that went wrong
}
  claim (@problem is none) == (@is_listed and @unsettled.is_empty())
  claim @spares.is_empty() or @booking is not none

pub spec fn Settlement.has_booking(self, booking: Reservation) -> Bool {
  @booking == booking or @spares.has(booking)
}

// Whether it takes in this answer to a release: a fee, a booking, or a reference that's unsettled.
spec fn Settlement.accounts_for(self, event: Size, reference: Text, reply: Reply) -> Bool {
  match reply {
    :closed(fee) => fee == 0 or @charges.has(Charge { event, reference, fee })
    :booked(offer) => @has_booking(Reservation { reference, offer }) or @unsettled.has(reference)
    :held(_, _) | :unavailable | :no_answer(_) => @unsettled.has(reference)
  }
}

// Releases any holds that were left, and finds each event's booking, if it has one.
pub fn settle_all(
  goal: Goal,
  recalled: Recalled,
  may_have_earlier_calls: Bool,
) -> List<Settlement> {
  claim succeeds and result.size == recalled.event_count()

  // It holds, confirms and cancels nothing.
  claim before Provider.ask(_, call, _) { call is :release(_) }

  // Each event is settled, by the latest list of what its provider has.
  claim before settle(aim, settled, event, found) {
    aim == goal
      and identical(settled, recalled)
      and last listings.list_all returned listed
      and event < listed.size
      and found == listed[event]
  }

  claim before listings.list_all(of, has_to_wait) {
    identical(of, recalled) and has_to_wait == may_have_earlier_calls
  }

  // No provider's failure keeps another event from being settled.
  claim succeeds and every event in 0..recalled.event_count() {
    any settle(_, _, settled, _) returned settlement {
      settled == event and settlement == result[event]
    }
  }

  all = listings.list_all(recalled, may_have_earlier_calls)
  tasks.map_index(recalled.event_count(), event => settle(goal, recalled, event, all[event]))
}

// A release that fails doesn't stop the others, so that as few holds as possible are left.
fn settle(goal: Goal, recalled: Recalled, event: Size, listing: Listing) -> Settlement {
  require event < recalled.event_count()
  claim result.is_listed == (listing is :listed(_))
  claim goal is :cancel(_) or result.spares.is_empty()
  claim before Provider.ask(asked, call, _) {
    ((any leftover in listing.leftovers() { call == :release(leftover.reference) })
        or (last Memory.doubts_of(event) returned known
          and any reference in known { call == :release(reference) }))
      and providers.of_event(recalled, event) is some(its_own)
      and identical(its_own, asked)
  }

  // Every leftover is released, and nothing in the answer is lost.
  claim recalled.event(event).source is :already_booked(_)
    or every leftover in listing.leftovers() {
      any Provider.ask(_, call, _) returned reply {
        call == :release(leftover.reference)
          and result.accounts_for(event, leftover.reference, reply)
      }
    }

  // So is all that's in doubt, since that's how the fee for one that has closed is learned.
  claim recalled.event(event).source is :already_booked(_)
    or listing is :failed(_)
    or (last Memory.doubts_of(event) returned known and every reference in known {
      any Provider.ask(_, call, _) returned reply {
        call == :release(reference) and result.accounts_for(event, reference, reply)
      }
    })

  // A booking or a fee only counts if the provider said so.
  claim if result.booking is some(booking) {
    any Provider.ask(_, call, _) returned reply {
      call == :release(booking.reference) and reply == :booked(booking.offer)
    }
  }

  claim every booking in result.spares {
    any Provider.ask(_, call, _) returned reply {
      call == :release(booking.reference) and reply == :booked(booking.offer)
    }
  }

  claim every charge in result.charges {
    charge.event == event
      and any Provider.ask(_, call, _) returned reply {
        call == :release(charge.reference) and reply == :closed(charge.fee)
      }
  }

  if listing is :failed(reason) { return Settlement { is_listed: false, problem: reason } }
  provider = providers.of_event(recalled, event) else return Settlement {}
  listed = listing.references()
  references = listed + Memory.doubts_of(event).filter(known => not listed.has(known))
  var settlement = Settlement {}
  for at, reference in references {
    invariant every done in references[..at] {
      any Provider.ask(_, call, _) returned reply {
        call == :release(done) and settlement.accounts_for(event, done, reply)
      }
    }

    reply = gone_bookings.release(recalled, event, provider, reference)
    settlement.record(goal, event, reference, reply)
  }

  settlement
}

// A release leaves a booking alone, and answers with its terms.
fn Settlement.record(edit self, goal: Goal, event: Size, reference: Str, reply: Reply) {
  match reply {
    :closed(fee) => if fee > 0 { @charges.push(Charge { event, reference, fee }) }
    :booked(offer) if @booking is none => @booking = Reservation { reference, offer }
    :booked(offer) if goal is :cancel(_) => @spares.push(Reservation { reference, offer })
    :booked(_) => @give_up(reference, "it has more than one booking for this event")
    :no_answer(reason) => @give_up(reference, reason)
    :held(_, _) | :unavailable => @give_up(reference, "it didn't release an old hold")
  }
}

fn Settlement.give_up(edit self, reference: Str, reason: Str) {
  @unsettled.push(reference)
  if @problem is none { @problem = reason }
}

fn stray_events(recalled: Recalled, settlements: [Settlement]) -> List<Size> {
  claim every event: Size {
    result.has(event)
      == (event < settlements.size
        and settlements[event].booking is some(booking)
        and not recalled.is_in_file(event, booking))
  }

  var events = List<Size>()
  for event, settlement in settlements {
    if settlement.booking is some(booking) and recalled.is_stray(event, booking) {
      events.push(event)
    }
  }

  events
}

// Returns how the run ends, if what was found makes it unsafe to book or cancel anything.
pub fn early_outcome(goal: Goal, recalled: Recalled, settlements: [Settlement]) -> Outcome? {
  // The run only goes on if nothing is unknown, no amount is in another currency and, for `book`,
  // the file has every booking. Otherwise all that was found is reported.
  claim (result is none) == every event, settlement in settlements {
    settlement.is_listed
      and settlement.unsettled.is_empty()
      and (if goal is :book and settlement.booking is some(booking) {
        recalled.is_in_file(event, booking)
      })
      and if recalled.journey.currency != recalled.currency {
        settlement.booking is none and settlement.charges.is_empty()
      }
  }

  claim if result is some(outcome) {
    outcome.ending is :halted(:provider_failed(_, _) | :file_changed(_, _))
      and outcome.charges == charges_in(settlements)
      and outcome.bookings == bookings_in(settlements)
      and every event, settlement in settlements {
        outcome.unsettled[event] == settlement.unsettled
          and outcome.unlisted.has(event) == not settlement.is_listed
      }
  }

  // A booking is called stray if, and only if, the file doesn't have it. The other commands
  // aren't stopped by one, so they only say so if the currency has changed.
  claim if result is some(outcome)
      and (goal is :book or outcome.ending is :halted(:file_changed(_, _))) {
    every event, settlement in settlements {
      (outcome.ending is :halted(:file_changed(strays, _)) and strays.has(event))
        == (settlement.booking is some(booking) and not recalled.is_in_file(event, booking))
    }
  }

  Outcome {
    ending: :halted(try reason_to_halt(goal, recalled, settlements)),
    bookings: bookings_in(settlements),
    unsettled: settlements.map(each => each.unsettled),
    unlisted: unlisted_events(settlements),
    charges: charges_in(settlements),
  }
}

// What the user has to put right comes before what running again might.
fn reason_to_halt(goal: Goal, recalled: Recalled, settlements: [Settlement]) -> Halt? {
  strays = stray_events(recalled, settlements)
  has_other_currency = recalled.journey.currency != recalled.currency
    and settlements.any(
      settlement => settlement.booking is not none or not settlement.charges.is_empty()
    )
  if has_other_currency or (goal is :book and not strays.is_empty()) {
    return :file_changed(strays, has_other_currency)
  }

  for event, settlement in settlements {
    if settlement.problem is some(reason) { return :provider_failed(event, reason) }
  }

  none
}

fn unlisted_events(settlements: [Settlement]) -> List<Size> {
  var events = List<Size>()
  for event, settlement in settlements {
    if not settlement.is_listed { events.push(event) }
  }

  events
}

pub fn bookings_in(settlements: [Settlement]) -> List<Booked> {
  claim every booked: Booked {
    result.has(booked)
      == (booked.event < settlements.size
        and settlements[booked.event].has_booking(booked.reservation))
  }

  var bookings = calls.by_event(settlements.map(settlement => settlement.booking))
  for event, settlement in settlements {
    bookings.append(settlement.spares.map(reservation => Booked { event, reservation }))
  }

  bookings
}

pub fn charges_in(settlements: [Settlement]) -> List<Charge> {
  claim every settlement in settlements {
    every charge in settlement.charges { result.has(charge) }
  }

  settlements.flat_map(settlement => settlement.charges)
}
