// A journey together with its *former events*. An earlier run had an event of that name at that
// provider, the file no longer does, and something of it may be left.
import ./calls { Reservation }
import ./journeys { Event, Journey }

// Events go by number. The file's come first, in its order, and then the former ones.
pub data Recalled {
  journey: Journey,  // as the file has it
  former: List<Event> = [],
  currency: Text,  // that the remembered references were quoted in
}

pub fn Recalled.event_count(self) -> Int { @journey.events.size + @former.size }

pub fn Recalled.is_former(self, event: Size) -> Bool { event >= @journey.events.size }

pub fn Recalled.event(self, event: Size) -> read Event {
  if @is_former(event) { @former[event - @journey.events.size] } else { @journey.events[event] }
}

pub fn Recalled.name_of(self, event: Size) -> Str { @event(event).name }

pub fn Recalled.names(self) -> List<Text> {
  @journey.events.map(event => event.name) + @former.map(event => event.name)
}

// Returns the number of the event that has this name and provider, if there's one.
pub fn Recalled.find(self, name: Str, url: Str) -> Size? {
  for event in 0..@event_count() {
    if @event(event).is_at(name, url) { return event }
  }

  none
}

// Whether the file now has this former event's booking as `booked_on` its date.
pub fn Recalled.is_arranged(self, event: Size, booking: Reservation) -> Bool {
  @is_former(event) and @journey.events.any(other => {
    other.name == @name_of(event)
      and other.source is :already_booked(day)
      and day == booking.offer.date
  })
}

// Whether the file has lost sight of this event's booking, so that the user would have two.
pub fn Recalled.is_stray(self, event: Size, booking: Reservation) -> Bool {
  @is_former(event) and not @is_arranged(event, booking)
}

// Whether the file has this booking, as an event at its provider or as one that's booked that day.
pub spec fn Recalled.is_in_file(self, event: Size, booking: Reservation) -> Bool {
  at = event - @journey.events.size
  at < 0
    or (at < @former.size and any other in @journey.events {
      other.name == @former[at].name
        and other.source is :already_booked(day)
        and day == booking.offer.date
    })
}
