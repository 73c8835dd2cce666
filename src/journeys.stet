// The user's journey file: the events, who provides each, and the gaps between them.
import json { Json }
import settings
import system
import time
import url
import web
import ./schedule { Days, Requirement }

// Text that's safe to print on one line.
pub type Name = Text
  where not it.is_blank(), "can't be blank",
    not it.char_list().any(char => char.is_unsafe_to_print()), "can't have control characters"

pub data JourneyFile is Json {
  journey: Name,
  currency: Name,
  earliest: time.Date,
  latest: time.Date,
  events: List<EventEntry>,
  gaps: List<GapEntry> = [],
}

pub data EventEntry {
  name: Name,
  provider: system.Setting? = none,
  booked_on: time.Date? = none,
  earliest: time.Date? = none,
  latest: time.Date? = none,
}

pub data GapEntry { from: Name, to: Name, min_days: Days = 0, max_days: Days? = none }

pub data Journey {
  name: Text,
  currency: Text,
  events: List<Event>,
  requirements: List<Requirement>,
}

pub data Event { name: Text, source: Source }

pub type Source = provider(web.Site, Address) | already_booked(schedule.Day)

// A provider's URL, in the one spelling that's used to see whether two events share it.
pub type Address = distinct Text

// Has none for an event that the user has booked.
pub fn Journey.addresses(self) -> List<Address?> {
  @events.map(event => if event.source is :provider(_, address) { some(address) } else { none })
}

pub data Mistake { message: Text }

pub fn from_file(file: JourneyFile) -> Journey {
  if file.events.is_empty() { fail Mistake { message: "there are no events" } }

  var events = List<Event>(), requirements = List<Requirement>(), positions = Map<Text, Size>()
  for position, entry in file.events {
    if positions.has(entry.name) {
      fail Mistake { message: "two events are named {entry.name}" }
    }

    positions[entry.name] = position
    events.push(Event { name: entry.name, source: source_of(entry) })
    requirements.append(date_requirements(file, entry, position))
  }

  for gap in file.gaps {
    from = position_of(gap.from, positions)
    to = position_of(gap.to, positions)
    if from == to {
      fail Mistake { message: "a gap runs from {gap.from} to itself" }
    }

    requirements.push(:min_gap(from, to, gap.min_days))
    if gap.max_days is some(days) { requirements.push(:max_gap(from, to, days)) }
  }

  Journey { name: file.journey, currency: file.currency, events, requirements }
}

fn position_of(name: Str, positions: Map<Text, Size>) -> Size {
  positions.get(name) else fail Mistake { message: "a gap names {name}, which isn't an event" }
}

fn source_of(entry: EventEntry) -> Source {
  match (entry.provider, entry.booked_on) {
    (some(setting), none) => provider_at(setting)
      else fail Mistake { message: "the provider of {entry.name} isn't an http or https URL" }
    (none, some(date)) => :already_booked(date.day_number())
    else => fail Mistake { message: "{entry.name} needs a provider or booked_on, and not both" }
  }
}

fn provider_at(setting: system.Setting) -> Source? {
  site = web.site(try settings.parse_url(setting)) catch _ { return none }
  :provider(site, address_of(setting))
}

// A host's case, a default port and a final slash make no difference to who is called.
fn address_of(text: Str) -> Address {
  parts = url.parse(text) else return Address(text)
  scheme = parts.normalized_scheme() else return Address(text)
  host = parts.normalized_host() else return Address(text)
  port = parts.port else if scheme == "https" { 443 } else { 80 }
  Address("{scheme}://{host}:{port}{parts.path.trim_suffix("/")}?{parts.query else ""}")
}

// The journey's own dates only limit what's still to be booked, since a vaccination may be old.
fn date_requirements(file: JourneyFile, entry: EventEntry, event: Size) -> List<Requirement> {
  var requirements = List<Requirement>(), earliest = entry.earliest, latest = entry.latest
  if entry.booked_on is some(date) {
    requirements.push(:booked_on(event, date.day_number()))
  } else {
    earliest = earliest else file.earliest
    latest = latest else file.latest
  }

  if earliest is some(date) { requirements.push(:not_before(event, date.day_number())) }
  if latest is some(date) { requirements.push(:not_after(event, date.day_number())) }
  requirements
}
