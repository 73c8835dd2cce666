// Giving up bookings within the user's allowance. They go one at a time, and apart from each
// event's own calls, since a stray booking has no event in the plan.
//
// A run with a budget keeps each booking beside its event's stage, so that the event can hold
// another date while the booking stands. The stage of an event that keeps its booking is `open`.
part of planner

// One that has been begun, and hasn't been answered.
type Cancellation { booked: Booked, since: MonotonicTime, is_given_up: Bool = false }

// Takes the place of `inherit`, for a run that may cancel what earlier runs booked.
pub fn Planner.allow_cancellations(edit self, take budget: Budget, bookings: [Booked]) {
  require @budget is none and every stage in @stages { stage is :open | :already_booked(_) }

  @budget = budget
  for booked in bookings {
    if booked.event < @movable.size {
      @movable[booked.event] = booked.reservation
    } else {
      @strays.push(booked)
    }
  }

  @replan()
}

// Whether the event has a movable booking, and the plan leaves it where it is.
fn Planner.stays(self, event: Size) -> Bool { @movable[event]?.offer.date == @plan[event] }

fn Planner.bookings_to_go(self) -> List<Booked> {
  calls.by_event(@movable).filter(booked => not @stays(booked.event)) + @strays
}

fn Planner.has_whole_itinerary(self, now: Instant) -> Bool {
  for event, stage in @stages {
    is_secured = match stage {
      :held(hold) => @is_on_plan(event) and hold.is_fresh(now)
      :open => @stays(event)
      else => stage is :already_booked(_)
    }

    if not is_secured { return false }
  }

  true
}

// If its provider has gone silent, it may still act on the cancellation for a while.
fn Planner.awaits_cancellation(self, now: Instant) -> Bool {
  cancellation = @cancellation else return false
  not cancellation.is_given_up or now.monotonic < cancellation.since + safety_margin
}

// Returns the booking to cancel now, if there's one. Pass the reply to `record_cancellation`.
pub fn Planner.next_cancellation(edit self, now: Instant) -> Booked? {
  if @halt is not none or @cancellation is not none or not @has_whole_itinerary(now) { return none }
  budget = try @budget
  to_cancel = @bookings_to_go()
  match try budget.next_step(to_cancel) {
    :cancel(booked) => {
      @cancellation = Cancellation { booked, since: now.monotonic }
      booked
    }
    :stop(total) => {
      to_book = calls.by_event(@stages.map(stage => stage.hold()))
      @stop(:over_allowance(Quote { total, allowance: budget.allowance, to_cancel, to_book }))
      none
    }
  }
}

// `reply` is none if the run was stopped before the cancellation could be sent.
pub fn Planner.record_cancellation(edit self, reply: Reply?) {
  cancellation = @cancellation.take() else panic("a reply follows a call")
  booked = cancellation.booked
  match reply {
    none => {}
    some(:closed(fee)) => {
      edit budget = @budget else panic("nothing is canceled without a budget")
      budget.record(booked, fee)
      @freed.push(booked.reservation.offer.date)
      if booked.event < @movable.size {
        @movable[booked.event] = none
      } else {
        @strays.retain(stray => stray != booked)
      }

      reference = booked.reservation.reference
      if fee > 0 {
        @charges.push(Charge { event: booked.event, reference, fee })
      }
    }
    some(:booked(_)) => @stop(:provider_failed(booked.event, "it declined to cancel the booking"))
    some(other) => {
      @stop(:provider_failed(booked.event, reason_in(other)))
      @cancellation = Cancellation { ..cancellation, is_given_up: true }
    }
  }
}

fn Planner.has_finished_canceling(self) -> Bool {
  if @cancellation is some(cancellation) { return cancellation.is_given_up }
  @halt is not none or @bookings_to_go().is_empty()
}

// Leaves out one whose cancellation got no answer, since it may have gone.
fn Planner.standing_bookings(self) -> List<Booked> {
  (calls.by_event(@movable) + @strays).filter(booked => booked != @cancellation?.booked)
}

fn Planner.unsettled(self) -> List<List<Text>> {
  var references = @stages.map(stage => stage.unsettled_references())
  if @cancellation?.booked is some(booked) {
    references.grow_to(booked.event + 1, [])
    references[booked.event].push(booked.reservation.reference)
  }

  references
}
