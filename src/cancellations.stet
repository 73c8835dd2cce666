// Giving up bookings within the user's allowance. They go one at a time, and apart from each
// event's own calls, since a stray booking has no event in the plan.
part of planner

// One that has been begun, and hasn't been answered.
type Cancellation { booked: Booked, since: MonotonicTime, is_given_up: Bool = false }

// What a signal does to the plan. Once the user has paid for a plan, stopping would only leave them
// with neither the old bookings nor the new ones.
type Course =
  | free       // a signal abandons it
  | bound      // every cancellation that it needs has been sent, so a signal doesn't
  | finishing  // a signal has come since then, so the run stops if the plan falls through

// Whether it's one of the bookings that the run may cancel, and isn't known to have gone.
pub spec fn Planner.may_cancel(self, booked: Booked) -> Bool {
  @strays.has(booked)
    or (booked.event < @states.size
      and @states[booked.event].booking is :movable(reservation) | :twice(reservation, _)
      and reservation == booked.reservation)
}

// Whether it's such a booking, and the plan has no place for it.
spec fn Planner.has_to_cancel(self, booked: Booked) -> Bool {
  @may_cancel(booked)
    and not (booked.event < @plan.size and @plan[booked.event] == booked.reservation.offer.date)
}

// Whether nothing has to go, besides any booking whose cancellation is under way.
spec fn Planner.has_no_other_to_cancel(self) -> Bool {
  every booked: Booked {
    not @has_to_cancel(booked) or booked == @cancellation?.booked
  }
}

// Takes the place of `inherit`, for a run that may cancel what earlier runs booked.
pub fn Planner.allow_cancellations(edit self, take budget: Budget, bookings: [Booked]) {
  require @budget is none and every state in @states { state.is_as_in_file() }
  claim @budget == budget
  claim every booked: Booked { @may_cancel(booked) == bookings.has(booked) }

  @budget = budget
  for booked in bookings {
    if booked.event >= @states.size {
      @strays.push(booked)
    } else if @states[booked.event].booking is :unbooked {
      @states[booked.event].booking = :movable(booked.reservation)
    } else {
      panic("recovery stops a rebooking if an event has two bookings")
    }
  }

  @replan()
}

fn Planner.bookings_to_go(self) -> List<Booked> {
  claim every booked: Booked { result.has(booked) == @has_to_cancel(booked) }

  var to_go = List<Booked>()
  for event, state in @states {
    if state.booking.movable_booking() is some(reservation)
        and reservation.offer.date != @plan[event] {
      to_go.push(Booked { event, reservation })
    }
  }

  to_go + @strays
}

fn Planner.has_whole_itinerary(self, now: Instant) -> Bool {
  claim if result and @halt is none and @budget is not none {
    every event, state in @states {
      state.is_ready_for(@plan[event]) and if state.stage is :held(hold) { hold.is_fresh(now) }
    }
  }

  every event in 0..@states.size { @is_booked(event) or @is_held(event, now) }
}

// If its provider has gone silent, it may still act on the cancellation for a while.
fn Planner.awaits_cancellation(self, now: Instant) -> Bool {
  cancellation = @cancellation else return false
  not cancellation.is_given_up or now.monotonic < cancellation.since + safety_margin
}

// Returns the booking to cancel now, if there's one. Pass the reply to `record_cancellation`.
pub fn Planner.next_cancellation(edit self, now: Instant) -> Booked? {
  // A booking only goes if the plan has no place for it, no other is going, and the run hasn't been
  // stopped.
  claim if result is some(booked) {
    (old self).has_to_cancel(booked) and old @cancellation is none and old @halt is none
  }

  // Every event then has a date that fits, without that booking, and no hold is within a minute of
  // running out.
  claim if result is some(booked) {
    schedule.are_met(@requirements, @plan) and every event, state in @states {
      state.is_ready_for(@plan[event])
        and (event != booked.event or state.stage is :held(_))
        and if state.stage is :held(hold) {
          now.wall + 60s < hold.expiry.wall and now.monotonic + 60s < hold.expiry.monotonic
        }
    }
  }

  // The allowance covers all that has gone and all that has to, of which this comes first.
  claim if result is some(booked) {
    @budget is some(budget)
      and budget.total_with((old self).bookings_to_go()) <= budget.allowance.units
      and budget.spent.units + booked.reservation.offer.cancellation_fee.units
        <= budget.allowance.units
      and every other: Booked {
        not (@has_to_cancel(other) and budget.goes_before(other, booked))
      }
  }

  // It only stops the run if the allowance doesn't, and then says what would have gone.
  claim @halt == old @halt
    or (@halt is some(:over_allowance(quote))
      and @budget is some(budget)
      and quote.to_cancel == (old self).bookings_to_go()
      and quote.total.units == budget.total_with(quote.to_cancel)
      and quote.allowance == budget.allowance
      and quote.total > quote.allowance)

  claim @cancellation
    == if result is some(booked) {
      some(Cancellation { booked, since: now.monotonic })
    } else {
      old @cancellation
    }

  if @halt is not none or @cancellation is not none or not @has_whole_itinerary(now) { return none }
  budget = try @budget
  to_cancel = @bookings_to_go()
  match try budget.next_step(to_cancel) {
    :cancel(booked) => {
      @cancellation = Cancellation { booked, since: now.monotonic }
      booked
    }
    :stop(total) => {
      to_book = calls.by_event(@states.map(state => state.stage.hold()))
      @stop(:over_allowance(Quote { total, allowance: budget.allowance, to_cancel, to_book }))
      none
    }
  }
}

// Call this just before the chosen cancellation is sent, and only send it if this returns true.
pub fn Planner.send_cancellation(edit self) -> Bool {
  claim result == (old @halt is none) and @halt == old @halt

  // A plan that has events is bound as its last cancellation is sent, and no sooner.
  claim if old @course is :free {
    (@course is not :free) == (result and @event_count() > 0 and @has_no_other_to_cancel())
  } else {
    @course == old @course
  }

  if @halt is not none { return false }
  is_last = @bookings_to_go().all(booked => booked == @cancellation?.booked)
  if is_last and not @plan.is_empty() { @bind() }
  true
}

fn Planner.bind(edit self) {
  if @course is :free { @course = :bound }
}

// `reply` is none if the run was stopped before the cancellation could be sent.
pub fn Planner.record_cancellation(edit self, reply: Reply?) {
  // A booking has only gone if its provider says so. What that cost then counts toward the
  // allowance, and is recorded once.
  claim old @cancellation is some(cancellation)
    and old @budget is some(before)
    and @budget is some(budget)
    and budget.allowance == before.allowance
    and if reply is some(:closed(fee)) {
      booked = cancellation.booked
      charge = Charge { event: booked.event, reference: booked.reservation.reference, fee }
      budget.spent == before.spent + fee
        and budget.canceled == before.canceled + [booked]
        and @charges == (if fee > 0 { old @charges + [charge] } else { old @charges })
        and every other: Booked {
          @may_cancel(other) == ((old self).may_cancel(other) and other != booked)
        }
    } else {
      budget == before
        and @charges == old @charges
        and @states == old @states
        and @strays == old @strays
    }

  // Any other reply stops the run, and leaves it undecided unless the booking is said to stand.
  claim if reply is some(answer) and answer is not :closed(_) {
    @halt is not none
      and (answer is :booked(_)
        or (@cancellation is some(still)
          and old @cancellation == Cancellation { ..still, is_given_up: false }))
  }

  some(Cancellation { booked, since, is_given_up: false }) =
    @cancellation.take() else panic("a reply follows a call")
  match reply {
    none => {}
    some(:closed(fee)) => {
      edit budget = @budget else panic("nothing is canceled without a budget")
      budget.record(booked, fee)
      @knowledge.note_freed_day(booked.reservation.offer.date)
      if booked.event < @states.size {
        @states[booked.event].booking = :unbooked
      } else {
        @strays.retain(stray => stray != booked)
      }

      reference = booked.reservation.reference
      if fee > 0 {
        @charges.push(Charge { event: booked.event, reference, fee })
      }
    }
    some(:booked(_)) => @stop(:provider_failed(booked.event, "it declined to cancel the booking"))
    some(other) => {
      @stop(:provider_failed(booked.event, reason_in(other)))
      @cancellation = Cancellation { booked, since, is_given_up: true }
    }
  }
}

fn Planner.has_finished_canceling(self) -> Bool {
  if @cancellation is some(cancellation) { return cancellation.is_given_up }
  @halt is not none or @bookings_to_go().is_empty()
}
