// Where one event stands: whether it's booked, who may cancel that booking, and what else it has
// at its provider.
import ./calls { Call, Reservation }
import ./instants { Instant }
import ./schedule { Day }

pub data EventState { booking: BookingStatus = :unbooked, stage: Stage = :idle }

// ## Its booking

pub type BookingStatus =
  | unbooked
  // The file says that it's `booked_on` this day. Nobody may cancel it.
  | by_user(Day)
  // `book` found it, or made it and it's nonrefundable. Nobody may cancel it.
  | kept(Reservation)
  // This run of `book` made it, and may cancel it by one of the event's own calls.
  | refundable(Reservation)
  // `rebook` found it or made it, and may cancel it within its allowance (cancellations.stet). The
  // event can hold another date while it stands.
  | movable(Reservation)
  // A provider said that such a hold was booked too. The run has stopped, and only reports both.
  | twice(movable: Reservation, extra: Reservation)

// Takes in a booking that this run's call has made, and so decides who may cancel it.
pub fn EventState.record_booking(edit self, take made: Reservation, has_allowance: Bool) {
  @stage = :idle
  @booking = if @booking is :movable(earlier) {
    :twice(earlier, made)
  } else if has_allowance {
    :movable(made)
  } else if made.offer.is_refundable {
    :refundable(made)
  } else {
    :kept(made)
  }
}

// Whether it's booked for this date, and has no hold or call beside that.
pub fn EventState.is_booked_for(self, date: Day) -> Bool {
  @stage is :idle and @booking.date() == date
}

pub fn BookingStatus.date(self) -> Day? {
  match self {
    :unbooked => none
    :by_user(day) => day
    :kept(made) | :refundable(made) | :movable(made) | :twice(_, made) => made.offer.date
  }
}

pub fn BookingStatus.movable_booking(self) -> read Reservation? {
  if self is :movable(found) | :twice(found, _) { found } else { none }
}

// Those that stand at its provider.
pub fn BookingStatus.reservations(self) -> List<Reservation> {
  claim every reservation: Reservation { result.has(reservation) == @has(reservation) }

  match self {
    :unbooked | :by_user(_) => []
    :kept(found) | :refundable(found) | :movable(found) => [found]
    :twice(movable, extra) => [extra, movable]
  }
}

// A confirmation that's under way can't be called back, so it counts as a booking.
pub fn EventState.cancelable_booking(self) -> read Reservation? {
  if @stage is :calling(:confirm(found), _) { return found }
  if @booking is :refundable(found) | :movable(found) { found } else { none }
}

// ## Its hold, or its call

// A hold with less time left than this is replaced. It could otherwise run out while another
// event's confirmation is on its way.
pub const safety_margin = 60s

pub data Hold { reservation: Reservation, expiry: Instant }

pub fn Hold.is_fresh(self, now: Instant) -> Bool { now.plus(safety_margin).is_before(@expiry) }

// An event has at most one hold at a time, and at most one call under way.
pub type Stage =
  | idle
  | calling(Call, since: Instant)
  | held(Hold)
  | in_doubt(reference: Text)   // a call may yet take effect, and a release will settle it
  | unsettled(reference: Text)  // the release failed too

fn Stage.date(self) -> Day? {
  match self {
    :held(hold) => hold.reservation.offer.date
    :calling(:confirm(hold), _) => hold.offer.date
    :idle | :calling(_, _) | :in_doubt(_) | :unsettled(_) => none
  }
}

pub fn Stage.hold(self) -> Reservation? {
  if self is :held(hold) { hold.reservation } else { none }
}

pub fn Stage.unsettled_references(self) -> List<Text> {
  if self is :unsettled(reference) { [reference] } else { [] }
}

// A booking that `book` cancels goes with its call, since it may no longer stand.
pub fn EventState.begin(edit self, take call: Call, now: Instant) {
  if call is :cancel(_) { @booking = :unbooked }
  @stage = :calling(call, now)
}

// Whether no provider has yet had any part in it.
pub fn EventState.is_as_in_file(self) -> Bool {
  @stage is :idle and @booking is :unbooked | :by_user(_)
}

pub fn EventState.can_take_hold(self) -> Bool {
  @stage is :idle and @booking is :unbooked | :movable(_)
}

// Whether its hold or its booking is for this date.
pub fn EventState.has_date(self, date: Day) -> Bool {
  @stage.date() == date or @booking.date() == date
}

// The date that it competes with its rivals for. That's never a movable booking's, which stands
// while the plan is searched for, so that its appointment is just unavailable to them.
pub fn EventState.contested_date(self) -> Day? {
  if @booking is :unbooked | :movable(_) { @stage.date() } else { @booking.date() }
}

// ## Terms for the planner's claims

// An event isn't confirmed while it has a booking, or asked for that booking's day. Only a movable
// booking has a hold or a call beside it.
pub spec fn EventState.is_sound(self) -> Bool {
  match @booking {
    :unbooked => true
    :by_user(_) | :kept(_) | :twice(_, _) => @stage is :idle
    :refundable(booking) => @stage is :idle and booking.offer.is_refundable
    :movable(booking) => match @stage {
      :held(hold) => hold.reservation.offer.date != booking.offer.date
      :calling(:hold(_, window), _) =>
        booking.offer.date < window.first or booking.offer.date > window.last
      else => @stage is not :calling(:confirm(_), _)
    }
  }
}

// Whether it can come of the state before with no reply to the event's own calls. Each call is
// about the reservation that the event has, on the terms that its provider gave.
pub spec fn EventState.may_follow(self, before: EventState) -> Bool {
  if @stage == before.stage {
    @booking == before.booking
      or (@booking is :unbooked | :movable(_) and before.booking is :unbooked | :movable(_))
  } else {
    @stage is :calling(call, _)
      and @booking == (if call is :cancel(_) { :unbooked } else { before.booking })
      and match call {
        :hold(_, _) => before.stage is :idle and before.booking is :unbooked | :movable(_)
        :confirm(reservation) => before.stage is :held(hold) and hold.reservation == reservation
        :release(reference) =>
          before.stage is :held(_) | :in_doubt(_) and before.stage.live_reference() == reference
        :cancel(booking) => before.stage is :idle and before.booking == :refundable(booking)
      }
  }
}

pub spec fn BookingStatus.has(self, reservation: Reservation) -> Bool {
  match self {
    :unbooked | :by_user(_) => false
    :kept(found) | :refundable(found) | :movable(found) => found == reservation
    :twice(movable, extra) => movable == reservation or extra == reservation
  }
}

// Whether it has just this booking more than before.
pub spec fn BookingStatus.adds(self, made: Reservation, before: BookingStatus) -> Bool {
  match self {
    :unbooked | :by_user(_) => false
    :kept(found) | :refundable(found) | :movable(found) => found == made and before is :unbooked
    :twice(movable, extra) => extra == made and before == :movable(movable)
  }
}

// The hold or the request that may be alive at the event's provider, or the booking being canceled.
pub spec fn Stage.live_reference(self) -> Text? {
  match self {
    :idle => none
    :held(hold) => hold.reservation.reference
    :in_doubt(reference) | :unsettled(reference) => reference
    :calling(call, _) => match call {
      :hold(reference, _) | :release(reference) => reference
      :confirm(reservation) | :cancel(reservation) => reservation.reference
    }
  }
}

pub spec fn EventState.has_reference(self, reference: Text) -> Bool {
  @stage.live_reference() == reference or match @booking {
    :unbooked | :by_user(_) => false
    :kept(found) | :refundable(found) | :movable(found) => found.reference == reference
    :twice(movable, extra) => movable.reference == reference or extra.reference == reference
  }
}

pub spec fn Stage.is_committing(self) -> Bool {
  self is :calling(:confirm(hold), _) and not hold.offer.is_refundable
}

pub spec fn EventState.is_held_or_booked(self) -> Bool {
  @stage is :held(_) or (@stage is :idle and @booking is not :unbooked)
}

// Whether it's held or booked for this date, or its hold for that date is being confirmed.
pub spec fn EventState.is_secured_for(self, date: Day) -> Bool {
  match @stage {
    :held(hold) => hold.reservation.offer.date == date
    :calling(call, _) => call is :confirm(hold) and hold.offer.date == date
    :in_doubt(_) | :unsettled(_) => false
    :idle => match @booking {
      :unbooked => false
      :by_user(day) => day == date
      :kept(made) | :refundable(made) | :movable(made) | :twice(_, made) => made.offer.date == date
    }
  }
}

// Whether it's so in a rebooking, with no call under way.
pub spec fn EventState.is_ready_for(self, date: Day) -> Bool {
  @is_secured_for(date)
    and (@stage is :held(_) or (@stage is :idle and @booking is :movable(_) | :by_user(_)))
}

// Whether it has anything at its provider besides a movable booking.
pub spec fn EventState.competes(self) -> Bool {
  @stage is not :idle or @booking is not :unbooked | :movable(_)
}

pub spec fn EventState.is_rival_for(self, date: Day) -> Bool {
  @competes() and @is_secured_for(date)
}

// The date of a booking that could be canceled, or of one that's being made.
pub spec fn EventState.confirmed_date(self) -> Day? {
  if @stage is :calling(:confirm(hold), _) {
    hold.offer.date
  } else if @booking is :refundable(found) | :movable(found) {
    found.offer.date
  } else {
    none
  }
}
