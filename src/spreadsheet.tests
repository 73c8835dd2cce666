import csv
import system
import ./calls { Fee, Offer }
import ./former_events { Recalled }
import ./journeys { Event, Source }
import ./outcomes { Outcome }

const april_2: Day = 20_910

fn at_vet() -> Source {
  url = "https://vet.example"
  site = journeys.site_at(system.any_setting(url)) else panic("it's an https URL")
  :provider(site, url)
}

fn journey_of(events: [Event], currency: Str = "EUR") -> Journey {
  Journey { name: "rex", currency, events, requirements: [] }
}

fn booking_of(event: Size, reference: Str, date: Day, fee: Fee = 0) -> Booked {
  offer = Offer { date, is_refundable: fee < 100, cancellation_fee: fee }
  Booked { event, reservation: Reservation { reference, offer } }
}

test quoted_if_needed {
  ""                    => ""
  "Zoë's flight"        => "Zoë's flight"
  "vaccination, rabies" => `"vaccination, rabies"`
  `crate 36" long`      => `"crate 36"" long"`
  `"",`                 => `""""","`
  " =1+1; 007 "         => " =1+1; 007 "
  "\u{feff}jab"         => "\u{feff}jab"
}

test "rows go by date and then by name, whoever booked them and however they're quoted" {
  events = [
    Event { name: "c, d", source: :already_booked(april_2) },
    Event { name: "b", source: at_vet() },
    Event { name: "a", source: at_vet() },
    Event { name: "Z", source: at_vet() },
  ]

  bookings = [
    booking_of(3, "r-3", april_2, 0.5),
    booking_of(2, "r-2", april_2 + 1, 1_000_000_000_000),
    booking_of(1, "r-1", april_2),
  ]

  expect text(journey_of(events), bookings) == """
    date,event,reference,refundable,cancellation_fee,currency
    2027-04-02,Z,r-3,yes,0.50,EUR
    2027-04-02,b,r-1,yes,0.00,EUR
    2027-04-02,"c, d",,,,
    2027-04-03,a,r-2,no,1000000000000.00,EUR

    """
}

test "a reference and a currency are quoted too, and a reference can't split its row" {
  journey = journey_of([Event { name: "jab", source: at_vet() }], "euro, cash")
  expect text(journey, [booking_of(0, "r\"1\r\n2", april_2)])
    == header + "2027-04-02,jab,\"r\"\"1\u{fffd}\u{fffd}2\",yes,0.00,\"euro, cash\"\n"
}

type Maker = user | provider | provider_then_user
data Visit { maker: Maker, name: Text, reference: Text, delay: u8 }

test "read back, the rows have each event once, as the usual itinerary shows it" (
  visits: List<Visit>,
) {
  var events = List<Event>(), formers = List<Event>(), bookings = List<Booked>()
  for at, visit in visits {
    name = "{report.as_shown(visit.name)}<{at}>"
    date = april_2 + Int(visit.delay % 3)
    source = if visit.maker is :provider { at_vet() } else { :already_booked(date) }
    events.push(Event { name, source })
    if visit.maker is :provider { bookings.push(booking_of(at, visit.reference, date)) }
    if visit.maker is :provider_then_user {
      bookings.push(booking_of(visits.size + formers.size, visit.reference, date))
      formers.push(Event { name, source: at_vet() })
    }
  }

  journey = journey_of(events)
  recalled = Recalled { journey, former: formers, currency: journey.currency }
  outcome = Outcome { ending: :confirmed([]), bookings, unsettled: [], charges: [] }
  usual = report.outcome(recalled, outcome).lines()
  sheet = text(journey, bookings)
  read_back = csv.rows(sheet, ',')[1..]
  expect sheet.count("\n") == visits.size + 1
  expect read_back.map(row => row[1]).sorted() == events.map(event => event.name).sorted()
  expect read_back.map(row => (row[0], row[1])).is_sorted()
  for row in read_back {
    ending = if row[3] == "" { "  booked by you" } else { "  {row[2]}".trim_end() }
    expect row.size == 6
      and usual.any(
        line => line.starts_with("  {row[0]}  {row[1]}  ") and line.trim_end().ends_with(ending)
      )
  }
}
