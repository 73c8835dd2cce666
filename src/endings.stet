// When a plan's work is over, and what came of it.
part of planner

// Returns true once there are no more calls to make or to wait for.
pub fn Planner.is_finished(self) -> Bool {
  for event, stage in @stages {
    is_at_rest = match stage {
      :calling(_, _) | :held(_) | :in_doubt(_) => false
      :open => @halt is not none or @stays(event)
      :booked(_) => not @is_abandoned(event)
      :kept(_) | :already_booked(_) | :unsettled(_) => true
    }

    if not is_at_rest { return false }
  }

  @has_finished_canceling()
}

pub fn Planner.outcome(self) -> Outcome {
  require @is_finished()

  // A confirmed itinerary meets every requirement, and each event is booked for its date in it.
  claim if result.ending is :confirmed(dates) {
    schedule.are_met(@requirements, dates) and every event, date in dates {
      @stages[event] == :already_booked(date) or any booked in result.bookings {
        booked.event == event and booked.reservation.offer.date == date
      }
    }
  }

  // A run only succeeds once every booking that had to go has gone, which is all of them if it's
  // called off.
  claim result.ending is :halted(_) or every booked: Booked { not @has_to_cancel(booked) }
  claim if result.ending is :called_off { @stages.is_empty() and result.bookings.is_empty() }

  // A run that's halted gives its own reason, and a conflict is never hidden.
  claim if result.ending is :halted(halt) { @halt == halt } else { @halt is not some(:conflict(_)) }

  // Each booking that it reports is one that a provider made.
  claim every booked in result.bookings {
    @may_cancel(booked)
      or (booked.event < @stages.size
        and @stages[booked.event] is :booked(found) | :kept(found)
        and found == booked.reservation)
  }

  // Every fee is reported, and so is whatever may still be alive at a provider.
  claim result.charges == @charges
  claim if @budget is some(budget) {
    result.canceled == budget.canceled
  } else {
    result.canceled.is_empty()
  }

  claim every booked: Booked {
    if @may_cancel(booked) {
      if @cancellation?.booked == booked {
        result.unsettled[booked.event].has(booked.reservation.reference)
      } else {
        result.bookings.has(booked)
      }
    }
  }

  claim every event, stage in @stages {
    if live_reference(stage) is some(reference) {
      result.unsettled[event].has(reference) or any booked in result.bookings {
        booked.event == event and booked.reservation.reference == reference
      }
    }
  }

  ending = @ending()
  bookings = calls.by_event(@stages.map(stage => stage.booking())) + @standing_bookings()
  prove every event, stage in @stages {
    if stage is :booked(reservation) | :kept(reservation) {
      bookings.has(Booked { event, reservation })
    }
  }

  prove every event, movable in @movable {
    if ending is :confirmed(_) and movable is some(reservation) {
      bookings.has(Booked { event, reservation })
    }
  }

  prove if ending is :called_off and bookings.size > 0 { @has_to_cancel(bookings[0]) }
  Outcome {
    ending,
    bookings,
    unsettled: @unsettled(),
    canceled: @budget?.canceled else [],
    charges: @charges,
  }
}

// A run that was stopped too late to make a difference still has its itinerary.
fn Planner.ending(self) -> Ending {
  claim match result {
    :halted(halt) => @halt == halt
    :called_off => @stages.is_empty()
    :confirmed(dates) => dates == @plan
  }

  claim result is :halted(_)
    or (@halt is not some(:conflict(_))
      and @is_all_booked()
      and every booked: Booked { not @has_to_cancel(booked) })

  if @halt is not some(:conflict(_)) and @is_all_booked() and @bookings_to_go().is_empty() {
    return if @plan.is_empty() { :called_off } else { :confirmed(@plan) }
  }

  :halted(@halt else panic("only a halt leaves an event unbooked"))
}

fn Planner.is_all_booked(self) -> Bool {
  claim if result {
    every event, stage in @stages {
      if stage is :open {
        @stays(event)
      } else {
        stage.is_booked() and is_secured_for(stage, @plan[event])
      }
    }
  }

  for event, stage in @stages {
    is_booked = if stage is :open {
      @stays(event)
    } else {
      stage.is_booked() and @is_on_plan(event)
    }

    if not is_booked { return false }
  }

  true
}
