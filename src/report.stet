// Puts results into words.
import printf
import time
import unicode
import ./calls { Booked, Call, Offer, Reply }
import ./former_events { Recalled }
import ./journeys { Journey }
import ./outcomes { Halt, Outcome, Quote }
import ./schedule { Day, Requirement, Span }
import ./search { Clash, Conflict }

pub fn date_text(day: Day) -> Text { "{time.Date.from_day_number(day)}" }

fn span_text(span: Span) -> Text {
  if span.first == span.last { return date_text(span.first) }
  "{date_text(span.first)} to {date_text(span.last)}"
}

fn section(title: Str, rows: [List<Text>]) -> Text {
  if rows.is_empty() { return "" }
  var text = "{title}\n"
  for line in unicode.format_table(rows, []).lines() { text.add("  {line}\n") }
  text
}

// A provider's text as a section shows it. A section and `replace_control_chars` both put U+FFFD
// for a control character, but a section leaves out the invisible marks of a text's direction.
pub fn as_shown(cell: Str) -> Text {
  var text = copy cell
  for mark in ["\u{200e}", "\u{200f}", "\u{61c}"] { text = text.replace(mark, "") }
  printf.replace_control_chars(text)
}

pub fn windows(journey: Journey, spans: [Span]) -> Text {
  var rows = List<List<Text>>()
  for event, span in spans { rows.push([journey.events[event].name, span_text(span)]) }
  section("The requirements allow these dates:", rows)
}

pub fn conflict(journey: Journey, found: Conflict) -> Text {
  names = journey.events.map(event => event.name)
  lines = found.requirements.map(requirement => requirement_text(requirement, names))
    + found.clashes.map(clash => clash_text(clash, names))
  section("These requirements can't all be met:", lines.map(line => [line]))
}

fn clash_text(clash: Clash, names: [Text]) -> Text {
  named = clash.events.map(event => names[event])
  last = named.size - 1
  both = if named.size == 2 { "both" } else { "all" }
  "{named[..last].join(", ")} and {named[last]} can't {both} be on {date_text(clash.day)}"
}

fn requirement_text(requirement: Requirement, names: [Text]) -> Text {
  match requirement {
    :not_before(event, day) => "{names[event]} must be on or after {date_text(day)}"
    :not_after(event, day) => "{names[event]} must be on or before {date_text(day)}"
    :booked_on(event, day) => "{names[event]} is already booked for {date_text(day)}"
    :min_gap(from, to, 0) => "{names[to]} can't be before {names[from]}"
    :min_gap(from, to, days) if days < 0 =>
      "{names[to]} must be at most {days_text(-days)} before {names[from]}"
    :min_gap(from, to, days) => "{names[to]} must be at least {days_text(days)} after {names[from]}"
    :max_gap(from, to, 0) => "{names[to]} can't be after {names[from]}"
    :max_gap(from, to, days) if days < 0 =>
      "{names[to]} must be at least {days_text(-days)} before {names[from]}"
    :max_gap(from, to, days) => "{names[to]} must be at most {days_text(days)} after {names[from]}"
    :unavailable(event, spans) =>
      "{names[event]} isn't available: {spans.map(span_text).join(", ")}"
  }
}

fn days_text(days: Int) -> Text { days.with_noun("day", "days") }

pub fn renamed(old_name: Str) -> Text {
  "Nothing was booked or canceled, because this file was last run as the journey {old_name}.\n"
    + "Put that name back, or save a new journey in a file of its own.\n"
}

pub fn progress(call: Call, reply: Reply) -> Text {
  match (call, reply) {
    (_, :no_answer(reason)) => "no usable answer: {reason}"
    (_, :held(offer, _)) => "holding {date_text(offer.date)}"
    (_, :booked(offer)) => "booked {date_text(offer.date)}"
    (:hold(_, window), :unavailable) => "not available {span_text(window)}"
    (:confirm(hold), :closed(_)) => "lost the hold on {date_text(hold.offer.date)}"
    (:release(_), :closed(_)) => "released"
    (:cancel(booking), :closed(fee)) =>
      "canceled {date_text(booking.offer.date)}, for a fee of {fee}"
    else => "an answer that doesn't fit the request"
  }
}

// For a `cancel` that would otherwise seem to have worked, as under a misspelled name.
pub fn nothing_found(journey: Journey, result: Outcome) -> Text? {
  if result.ending is :called_off and result.canceled.is_empty() and result.bookings.is_empty() {
    "no bookings of {journey.name} were found"
  } else {
    none
  }
}

pub fn outcome(recalled: Recalled, result: Outcome) -> Text {
  summary = match result.ending {
    :confirmed(_) => section("Confirmed itinerary:", itinerary_rows(recalled, result))
    :called_off => standing(recalled, result)
    :halted(halt) => halt_text(recalled, result, halt) + standing(recalled, result)
  }

  summary + after_summary(recalled, result)
}

// What a confirmed run has to tell besides its itinerary, which is often nothing.
pub fn besides_itinerary(recalled: Recalled, result: Outcome) -> Text {
  is_uneventful = result.is_settled()
    and result.unlisted.is_empty()
    and result.canceled.is_empty()
    and result.charges.is_empty()
  if is_uneventful { "" } else { after_summary(recalled, result) }
}

fn after_summary(recalled: Recalled, result: Outcome) -> Text {
  canceled = section("These bookings were canceled:", rows_by_date(recalled, result.canceled))
  unsettled(recalled, result) + unlisted(recalled, result) + canceled + fees(recalled, result)
}

fn halt_text(recalled: Recalled, result: Outcome, halt: Halt) -> Text {
  match halt {
    :conflict(found) => conflict(recalled.journey, found)
    :interrupted => "Not finished: interrupted.\n"
    :provider_failed(event, reason) => provider_failure(recalled, event, reason)
    :save_failed(reason) => "Not finished, because the journey can't be remembered: {printf.replace_control_chars(reason)}\n"
    :over_allowance(quote) => quote_text(recalled, quote)
    :file_changed(strays, has_other_currency) => {
      currency = "Nothing was booked, because this journey was booked in {recalled.currency}.\n"
      title = "Nothing was booked, because the file no longer has these bookings:"
      (if has_other_currency { currency } else { "" })
        + section(title, stray_rows(recalled, result, strays))
    }
  }
}

fn quote_text(recalled: Recalled, quote: Quote) -> Text {
  to_book = by_date_and_name(recalled, quote.to_book).map(held => offer_row(recalled, held))
  "Stopped, because the fees would come to {quote.total} {recalled.currency},"
    + " and you allowed {quote.allowance} {recalled.currency}.\n"
    + section("It would cancel:", rows_by_date(recalled, quote.to_cancel))
    + section("It would book:", to_book)
}

fn provider_failure(recalled: Recalled, event: Size, reason: Str) -> Text {
  name = recalled.name_of(event)
  provider = if former_url(recalled, event) is some(url) {
    "the old provider of {name}, {url}"
  } else {
    "the provider of {name}"
  }

  "Not finished, because of {provider}: {printf.replace_control_chars(reason)}\n"
}

fn former_url(recalled: Recalled, event: Size) -> Text? {
  if not recalled.is_former(event) { return none }
  printf.replace_control_chars(try recalled.event(event).source.url())
}

// The file no longer says who a former event's provider is, so its row ends with that.
fn with_former_url(take row: List<Text>, recalled: Recalled, event: Size) -> List<Text> {
  if former_url(recalled, event) is some(url) { row.push(url) }
  row
}

// Dates come from the bookings themselves. On one date the user's own events come first, and then
// the file's order decides. A former event's booking is one that the file has as the user's own.
fn itinerary_rows(recalled: Recalled, result: Outcome) -> List<List<Text>> {
  var rows = List<(Day, List<Text>)>()
  for event in recalled.journey.events {
    if event.source is :already_booked(day) {
      rows.push((day, [date_text(day), event.name, "booked by you"]))
    }
  }

  for booked in in_file_order(result.bookings) {
    if not recalled.is_former(booked.event) {
      rows.push((booked.reservation.offer.date, booking_row(recalled, booked)))
    }
  }

  rows.sorted_by(((day, _)) => day).map(((_, row)) => row)
}

fn stray_rows(recalled: Recalled, result: Outcome, strays: [Size]) -> List<List<Text>> {
  by_date_and_name(recalled, result.bookings.filter(booked => strays.has(booked.event)))
    .map(booked => with_former_url(booking_row(recalled, booked), recalled, booked.event))
}

fn rows_by_date(recalled: Recalled, bookings: [Booked]) -> List<List<Text>> {
  by_date_and_name(recalled, bookings).map(booked => booking_row(recalled, booked))
}

fn by_date_and_name(recalled: Recalled, bookings: [Booked]) -> List<Booked> {
  bookings.sorted_by(booked => (booked.reservation.offer.date, recalled.name_of(booked.event)))
}

fn in_file_order(bookings: [Booked]) -> List<Booked> { bookings.sorted_by(booked => booked.event) }

// Leaves out any that have been shown as stray.
fn standing(recalled: Recalled, result: Outcome) -> Text {
  rows = in_file_order(result.bookings)
    .filter(
      booked => not (result.ending is :halted(:file_changed(strays, _))
        and strays.has(booked.event))
    )
    .map(booked => booking_row(recalled, booked))
  section("These bookings still stand:", rows)
}

fn booking_row(recalled: Recalled, booked: Booked) -> List<Text> {
  offer_row(recalled, booked) + [booked.reservation.reference]
}

fn offer_row(recalled: Recalled, booked: Booked) -> List<Text> {
  offer = booked.reservation.offer
  [date_text(offer.date), recalled.name_of(booked.event), terms_text(offer, recalled.currency)]
}

fn terms_text(offer: Offer, currency: Str) -> Text {
  if offer.is_free_to_cancel() { return "free to cancel" }
  fee = "{offer.cancellation_fee} {currency}"
  if offer.is_refundable { "{fee} to cancel" } else { "{fee}, nonrefundable" }
}

fn unsettled(recalled: Recalled, result: Outcome) -> Text {
  var rows = List<List<Text>>()
  for event, references in result.unsettled {
    for reference in references {
      rows.push(with_former_url([recalled.name_of(event), reference], recalled, event))
    }
  }

  section("These may still be held or booked, or have cost a fee, so ask their providers:", rows)
}

fn unlisted(recalled: Recalled, result: Outcome) -> Text {
  section(
    "The providers of these couldn't say whether an earlier run left a hold or a booking:",
    result.unlisted.map(event => with_former_url([recalled.name_of(event)], recalled, event)),
  )
}

fn fees(recalled: Recalled, result: Outcome) -> Text {
  if result.charges.is_empty() { return "Cancellation fees charged: none\n" }

  var rows = List<List<Text>>()
  for charge in result.charges {
    name = recalled.name_of(charge.event)
    rows.push([name, "{charge.fee} {recalled.currency}", charge.reference])
  }

  total = result.charges.sum(charge => charge.fee)
  section("Cancellation fees charged: {total} {recalled.currency}", rows)
}
