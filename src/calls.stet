// What can be asked of a provider, and what it can answer.
import ./schedule { Day, Span }

pub type Money = Decimal(2)
pub type Fee = Money where 0 <= it <= 1_000_000_000_000

pub data Offer { date: Day, is_refundable: Bool, cancellation_fee: Fee }

pub fn Offer.is_free_to_cancel(self) -> Bool { @is_refundable and @cancellation_fee == 0 }

// We choose the reference, so that we can release a hold even if we never hear of it.
pub data Reservation { reference: Text, offer: Offer }

// A booking, and the event that it was made for.
pub data Booked { event: Size, reservation: Reservation }

// Given the booking that each event has, if any, lists them in that order.
pub fn by_event(bookings: [Reservation?]) -> List<Booked> {
  claim every booked: Booked {
    result.has(booked)
      == (booked.event < bookings.size and bookings[booked.event] == booked.reservation)
  }

  var listed = List<Booked>()
  for event, booking in bookings {
    if booking is some(reservation) { listed.push(Booked { event, reservation }) }
  }

  listed
}

pub type Call =
  | hold(reference: Text, window: Span)  // asks for the earliest free date in the window
  | confirm(Reservation)
  | release(reference: Text)  // ends a hold, and leaves a booking alone
  | cancel(Reservation)       // ends a booking, which may cost its fee

pub fn Call.reference(self) -> Str {
  match self {
    :hold(reference, _) | :release(reference) => reference
    :confirm(reservation) | :cancel(reservation) => reservation.reference
  }
}

pub type Reply =
  | held(Offer, lasts: Duration)
  | booked(Offer)
  | unavailable
  | closed(charged: Fee)
  | no_answer(reason: Text)
