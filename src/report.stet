// Puts results into words.
import time
import unicode
import ./journeys { Journey }
import ./schedule { Day, Requirement, Span }

pub fn date_text(day: Day) -> Text { "{time.Date.from_day_number(day)}" }

pub fn span_text(span: Span) -> Text {
  if span.first == span.last { return date_text(span.first) }
  "{date_text(span.first)} to {date_text(span.last)}"
}

fn section(title: Str, rows: [List<Text>]) -> Text {
  var text = "{title}\n"
  for line in unicode.format_table(rows, []).lines() { text.add("  {line}\n") }
  text
}

pub fn windows(journey: Journey, spans: [Span]) -> Text {
  var rows = List<List<Text>>()
  for event, span in spans { rows.push([journey.events[event].name, span_text(span)]) }
  section("The requirements allow these dates:", rows)
}

pub fn conflict(journey: Journey, requirements: [Requirement]) -> Text {
  names = journey.events.map(event => event.name)
  section("These requirements can't all be met:", requirements.map(requirement => [
    requirement_text(requirement, names),
  ]))
}

fn requirement_text(requirement: Requirement, names: [Text]) -> Text {
  match requirement {
    :not_before(event, day) => "{names[event]} must be on or after {date_text(day)}"
    :not_after(event, day) => "{names[event]} must be on or before {date_text(day)}"
    :booked_on(event, day) => "{names[event]} is already booked for {date_text(day)}"
    :min_gap(from, to, days) if days < 0 =>
      "{names[to]} must be at most {days_text(-days)} before {names[from]}"
    :min_gap(from, to, days) => "{names[to]} must be at least {days_text(days)} after {names[from]}"
    :max_gap(from, to, days) if days < 0 =>
      "{names[to]} must be at least {days_text(-days)} before {names[from]}"
    :max_gap(from, to, days) => "{names[to]} must be at most {days_text(days)} after {names[from]}"
    :unavailable(event, spans) =>
      "{names[event]} isn't available: {spans.map(span_text).join(", ")}"
  }
}

fn days_text(days: Int) -> Text { days.with_noun("day", "days") }
