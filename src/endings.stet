// When a plan's work is over, and what came of it.
part of planner

// Returns true once there are no more calls to make or to wait for.
pub fn Planner.is_finished(self) -> Bool {
  for event, state in @states {
    is_at_rest = match state.stage {
      :calling(_, _) | :held(_) | :in_doubt(_) => false
      :idle => not @needs_hold(event) and @abandoned_booking(event) is none
      :unsettled(_) => true
    }

    if not is_at_rest { return false }
  }

  @has_finished_canceling()
}

// Whether the booking is one of the journey's, and isn't known to have gone.
spec fn Planner.has_booking(self, booked: Booked) -> Bool {
  @strays.has(booked)
    or (booked.event < @states.size and @states[booked.event].booking.has(booked.reservation))
}

pub fn Planner.outcome(self) -> Outcome {
  require @is_finished()

  // A confirmed itinerary meets every requirement, and each event is booked for its date in it.
  claim if result.ending is :confirmed(dates) {
    schedule.are_met(@requirements, dates) and every event, date in dates {
      @states[event].booking == :by_user(date) or any booked in result.bookings {
        booked.event == event and booked.reservation.offer.date == date
      }
    }
  }

  // A run only succeeds once every booking that had to go has gone, which is all of them if it's
  // called off.
  claim result.ending is :halted(_) or every booked: Booked { not @has_to_cancel(booked) }
  claim if result.ending is :called_off { @states.is_empty() and result.bookings.is_empty() }

  // A run that's halted gives its own reason, and a conflict is never hidden.
  claim if result.ending is :halted(halt) { @halt == halt } else { @halt is not some(:conflict(_)) }

  // Each booking that it reports is one that a provider made.
  claim every booked in result.bookings { @has_booking(booked) }

  // Every fee is reported, and so is whatever may still be alive at a provider.
  claim result.charges == @charges
  claim if @budget is some(budget) {
    result.canceled == budget.canceled
  } else {
    result.canceled.is_empty()
  }

  claim every booked: Booked {
    if @has_booking(booked) {
      if @cancellation?.booked == booked {
        result.unsettled[booked.event].has(booked.reservation.reference)
      } else {
        result.bookings.has(booked)
      }
    }
  }

  claim every event, state in @states {
    if state.stage.live_reference() is some(reference) { result.unsettled[event].has(reference) }
  }

  ending = @ending()
  bookings = @standing_bookings()
  prove every event, state in @states {
    if ending is :confirmed(_)
        and state.booking is :kept(reservation)
          | :refundable(reservation)
          | :movable(reservation)
          | :twice(_, reservation) {
      bookings.has(Booked { event, reservation })
    }
  }

  prove if ending is :called_off and bookings.size > 0 { @has_to_cancel(bookings[0]) }
  Outcome {
    ending,
    bookings,
    unsettled: @unsettled(),
    canceled: @budget?.canceled else [],
    charges: @charges,
  }
}

// A run that was stopped too late to make a difference still has its itinerary.
fn Planner.ending(self) -> Ending {
  claim match result {
    :halted(halt) => @halt == halt
    :called_off => @states.is_empty()
    :confirmed(dates) => dates == @plan
  }

  claim result is :halted(_)
    or (@halt is not some(:conflict(_))
      and @is_all_booked()
      and every booked: Booked { not @has_to_cancel(booked) })

  if @halt is not some(:conflict(_)) and @is_all_booked() and @bookings_to_go().is_empty() {
    return if @plan.is_empty() { :called_off } else { :confirmed(@plan) }
  }

  :halted(@halt else panic("only a halt leaves an event unbooked"))
}

fn Planner.is_all_booked(self) -> Bool {
  claim if result {
    every event, state in @states { state.stage is :idle and state.is_secured_for(@plan[event]) }
  }

  every event in 0..@states.size { @is_booked(event) }
}

// Leaves out one whose cancellation got no answer, since it may have gone.
fn Planner.standing_bookings(self) -> List<Booked> {
  claim every booked: Booked {
    result.has(booked) == (@has_booking(booked) and @cancellation?.booked != booked)
  }

  var bookings = List<Booked>()
  for event, state in @states {
    invariant every booked: Booked {
      bookings.has(booked)
        == (booked.event < event and @states[booked.event].booking.has(booked.reservation))
    }

    bookings.append(state.booking.reservations().map(reservation => Booked { event, reservation }))
  }

  (bookings + @strays).filter(booked => booked != @cancellation?.booked)
}

fn Planner.unsettled(self) -> List<List<Text>> {
  claim result.size >= @states.size and every event, state in @states {
    if state.stage is :unsettled(reference) { result[event].has(reference) }
  }

  claim if @cancellation?.booked is some(booked) {
    booked.event < result.size and result[booked.event].has(booked.reservation.reference)
  }

  var references = @states.map(state => state.stage.unsettled_references())
  if @cancellation?.booked is some(booked) {
    references.grow_to(booked.event + 1, [])
    references[booked.event].push(booked.reservation.reference)
  }

  references
}
