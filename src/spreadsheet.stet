// A confirmed itinerary as comma-separated values, with one row for each of the file's events.
import ./calls { Booked, Reservation }
import ./journeys { Event, Journey }
import ./report
import ./schedule { Day }

const header = "date,event,reference,refundable,cancellation_fee,currency\n"

// It has no booking if the user has arranged the event.
data Row { date: Day, name: Text, booking: Reservation? }

// `bookings` are those of a confirmed itinerary. A former event's has no row of its own, since the
// file now has it as booked by the user.
pub fn text(journey: Journey, bookings: [Booked]) -> Text {
  var lines = copy header
  for row in rows(journey, bookings) { lines.add(row.line(journey.currency)) }
  lines
}

// Whether it has the date that the user gave for this event, or a booking that was made for it.
spec fn Row.shows(self, at: Size, event: Event, bookings: [Booked]) -> Bool {
  @name == event.name and match event.source {
    :provider(_, _) => @booking is some(reservation)
      and bookings.has(Booked { event: at, reservation })
      and @date == reservation.offer.date
    :already_booked(day) => @booking is none and @date == day
  }
}

fn rows(journey: Journey, bookings: [Booked]) -> List<Row> {
  // Each of the file's events has a row, and there are no more rows than that.
  claim every at, event in journey.events {
    any row in result { row.shows(at, event, bookings) }
  }

  claim result.size == journey.events.size

  claim every at in 1..result.size {
    (result[at - 1].date, result[at - 1].name[..]) <= (result[at].date, result[at].name[..])
  }

  var found = List<Row>()
  for at, event in journey.events {
    match event.source {
      :provider(_, _) => {
        booked = bookings.first_where(booked => booked.event == at)
          else panic("a confirmed itinerary has every event booked")
        booking = booked.reservation
        found.push(Row { date: booking.offer.date, name: event.name, booking })
      }
      :already_booked(date) => found.push(Row { date, name: event.name, booking: none })
    }
  }

  found.sorted_by(row => (row.date, row.name[..]))
}

fn Row.line(self, currency: Str) -> Text {
  terms: List<Text> = if @booking is some(booking) {
    [
      report.as_shown(booking.reference),
      if booking.offer.is_refundable { "yes" } else { "no" },
      "{booking.offer.cancellation_fee}",
      currency,
    ]
  } else {
    ["", "", "", ""]
  }

  fields: List<Text> = [report.date_text(@date), @name]
  (fields + terms).map(field => quoted_if_needed(field)).join(",") + "\n"
}

// The csv library would also quote a field that begins with a byte-order mark.
fn quoted_if_needed(field: Str) -> Text {
  if not field.has(',') and not field.has('"') { return field }
  `"` + field.replace(`"`, `""`) + `"`
}
