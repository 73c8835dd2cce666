// The user's journey file: the events, who provides each, and the gaps between them.
import json { Json }
import settings
import system
import time
import url
import web
import ./schedule { Day, Days, Requirement }

// Text that's safe to print on one line.
pub type Name = Text
  where not it.is_blank(), "can't be blank",
    not it.char_list().any(char => char.is_unsafe_to_print()), "can't have control characters"

pub data JourneyFile is Json {
  journey: Name,
  currency: Name,
  earliest: time.Date,
  latest: time.Date,
  events: List<EventEntry>,
  gaps: List<GapEntry> = [],
}

pub data EventEntry {
  name: Name,
  provider: system.Setting? = none,
  booked_on: time.Date? = none,
  earliest: time.Date? = none,
  latest: time.Date? = none,
}

pub data GapEntry { from: Name, to: Name, min_days: Days = 0, max_days: Days? = none }

// Whether these dates, in the order of the file's events, are all that the file asks for.
spec fn JourneyFile.allows(self, dates: [Day]) -> Bool {
  dates.size == @events.size
    and (every event, entry in @events { entry.allows(dates[event], self) })
    and every gap in @gaps { gap.allows(dates, @events) }
}

spec fn EventEntry.allows(self, day: Day, file: JourneyFile) -> Bool {
  is_to_book = @booked_on is none
  (if @booked_on is some(date) { day == date.day_number() })
    and (if @earliest is some(date) {
      day >= date.day_number()
    } else {
      not is_to_book or day >= file.earliest.day_number()
    })
    and (if @latest is some(date) {
      day <= date.day_number()
    } else {
      not is_to_book or day <= file.latest.day_number()
    })
}

spec fn GapEntry.allows(self, dates: [Day], events: [EventEntry]) -> Bool {
  dates.size == events.size and any from, first in events {
    any to, second in events {
      first.name == @from
        and second.name == @to
        and dates[to] - dates[from] >= @min_days
        and if @max_days is some(days) { dates[to] - dates[from] <= days }
    }
  }
}

pub data Journey {
  name: Text,
  currency: Text,
  events: List<Event>,
  requirements: List<Requirement>,
}

pub data Event { name: Text, source: Source }

pub type Source = provider(web.Site, url: Text) | already_booked(Day)

pub fn Source.url(self) -> Str? {
  if self is :provider(_, text) { text } else { none }
}

pub fn Event.is_at(self, name: Str, provider_url: Str) -> Bool {
  @name == name and @source.url() is some(own) and address_of(own) == address_of(provider_url)
}

// A provider's URL, in the one spelling that's used to see whether two events share it.
pub type Address = distinct Text

// Has none for an event that the user has booked.
pub fn Journey.addresses(self) -> List<Address?> {
  @events.map(event => if event.source is :provider(_, text) {
    some(address_of(text))
  } else {
    none
  })
}

pub data Mistake { message: Text }

pub fn from_file(file: JourneyFile) -> Journey {
  // The requirements ask for all that the file does, and for nothing more.
  claim if succeeds {
    every dates: List<Day> {
      file.allows(dates)
        == (dates.size == result.events.size and schedule.are_met(result.requirements, dates))
    }
  }

  // The events are the file's, and no two have the same name, by which providers know them.
  claim if succeeds {
    result.name == file.journey
      and result.currency == file.currency
      and result.events.size == file.events.size
      and every event, entry in file.events {
        result.events[event].name == entry.name
          and is_source_of(result.events[event].source, entry)
          and every earlier in file.events[..event] { earlier.name != entry.name }
      }
  }

  if file.events.is_empty() { fail Mistake { message: "there are no events" } }

  var events = List<Event>(), requirements = List<Requirement>(), positions = Map<Text, Size>()
  for position, entry in file.events {
    invariant events.size == position and are_positions(positions, file.events[..position])

    invariant every dates: List<Day> {
      if dates.size == file.events.size {
        schedule.are_met(requirements, dates)
          == every event in 0..position { file.events[event].allows(dates[event], file) }
      }
    }

    if positions.has(entry.name) {
      fail Mistake { message: "two events are named {entry.name}" }
    }

    positions[entry.name] = position
    events.push(Event { name: entry.name, source: source_of(entry) })
    requirements.append(date_requirements(file, entry, position))
  }

  spec of_dates = requirements
  for at, gap in file.gaps {
    invariant every dates: List<Day> {
      if dates.size == file.events.size {
        schedule.are_met(requirements, dates)
          == (schedule.are_met(of_dates, dates)
            and every done in file.gaps[..at] { done.allows(dates, file.events) })
      }
    }

    requirements.append(gap_requirements(gap, positions))
  }

  Journey { name: file.journey, currency: file.currency, events, requirements }
}

spec fn are_positions(positions: Map<Text, Size>, entries: [EventEntry]) -> Bool {
  (every position, entry in entries { positions.get(entry.name) == position })
    and every name, position in positions {
      position < entries.size and entries[position].name == name
    }
}

fn gap_requirements(gap: GapEntry, positions: Map<Text, Size>) -> List<Requirement> {
  claim every entries: List<EventEntry> {
    every dates: List<Day> {
      if succeeds and are_positions(positions, entries) and dates.size == entries.size {
        schedule.are_met(result, dates) == gap.allows(dates, entries)
      }
    }
  }

  from = position_of(gap.from, positions)
  to = position_of(gap.to, positions)
  if from == to {
    fail Mistake { message: "a gap runs from {gap.from} to itself" }
  }

  var requirements: List<Requirement> = [:min_gap(from, to, gap.min_days)]
  if gap.max_days is some(days) { requirements.push(:max_gap(from, to, days)) }
  requirements
}

spec fn is_source_of(source: Source, entry: EventEntry) -> Bool {
  match source {
    :provider(_, _) => entry.provider is not none and entry.booked_on is none
    :already_booked(day) => entry.booked_on is some(date) and date.day_number() == day
  }
}

fn position_of(name: Str, positions: Map<Text, Size>) -> Size {
  positions.get(name) else fail Mistake { message: "a gap names {name}, which isn't an event" }
}

fn source_of(entry: EventEntry) -> Source {
  claim if succeeds { is_source_of(result, entry) }

  match (entry.provider, entry.booked_on) {
    (some(setting), none) => {
      site = site_at(setting)
        else fail Mistake { message: "the provider of {entry.name} isn't an http or https URL" }
      :provider(site, "{setting}")
    }
    (none, some(date)) => :already_booked(date.day_number())
    else => fail Mistake { message: "{entry.name} needs a provider or booked_on, and not both" }
  }
}

pub fn site_at(setting: system.Setting) -> web.Site? {
  web.site(try settings.parse_url(setting)) catch _ { return none }
}

// A host's case, a default port and a final slash make no difference to who is called.
fn address_of(text: Str) -> Address {
  parts = url.parse(text) else return Address(text)
  scheme = parts.normalized_scheme() else return Address(text)
  host = parts.normalized_host() else return Address(text)
  port = parts.port else if scheme == "https" { 443 } else { 80 }
  Address("{scheme}://{host}:{port}{parts.path.trim_suffix("/")}?{parts.query else ""}")
}

// The journey's own dates only limit what's still to be booked, since a vaccination may be old.
fn date_requirements(file: JourneyFile, entry: EventEntry, event: Size) -> List<Requirement> {
  claim every dates: List<Day> {
    if event < dates.size {
      schedule.are_met(result, dates) == entry.allows(dates[event], file)
    }
  }

  var requirements = List<Requirement>(), earliest = entry.earliest, latest = entry.latest
  if entry.booked_on is some(date) {
    requirements.push(:booked_on(event, date.day_number()))
  } else {
    earliest = earliest else file.earliest
    latest = latest else file.latest
  }

  if earliest is some(date) { requirements.push(:not_before(event, date.day_number())) }
  if latest is some(date) { requirements.push(:not_after(event, date.day_number())) }
  requirements
}
