# What a provider has to do

Each event's `provider` is a base URL, below which petjourney makes these calls. It chooses each reservation's reference itself, and may send any call twice, so a repeat must have no further effect.

| Call | What it does |
|-|-|
| `PUT /reservations/REF` | Holds the **earliest** free date from `earliest` to `latest`, both included. The body is `{"journey", "event", "currency", "earliest", "latest"}`. |
| `POST /reservations/REF/confirm` | Turns a hold into a booking, on the same terms. To refuse, close the hold. |
| `POST /reservations/REF/release` | Closes a hold, for free. It leaves a booking as it is. |
| `POST /reservations/REF/cancel` | Closes a booking, and charges its cancellation fee. |

Each is answered with status 200, and with the state that the reservation is then in:

    {"status": "held", "date": "2027-04-02", "refundable": true, "cancellation_fee": 25.00, "seconds_left": 900}
    {"status": "booked", "date": "2027-04-02", "refundable": true, "cancellation_fee": 25.00}
    {"status": "closed", "fee_charged": 0}
    {"status": "unavailable"}

One more call lets a run pick up from an earlier one. `GET /reservations?journey=J&event=E` lists that event's holds and bookings, as in `[{"reference": "REF", "status": "booked"}]`.

- `unavailable` answers a `PUT` whose window has no free date. Any other call about that reference, such as the release that follows, is answered with `closed`, as is one about a hold that has run out.
- **A release closes a reference for good, even one that you haven't seen yet.** A `PUT` that was delayed and arrives afterward must hold nothing.
- Fees are in the request's currency, with at most two decimal places. The fee of something nonrefundable is its whole price.
- An event may have a hold beside its booking, while it's being moved. The booking is canceled before the hold is confirmed, even if it's nonrefundable.
- Several events of a journey may have the same URL. Whether some of them fit on one day mustn't depend on the order in which they ask, and a release or a cancellation has to free its appointment before it's answered.
- A hold should last for ten minutes or more. One with a minute or less left isn't used.
- Answer within 10 seconds, and don't act on a call more than 30 seconds after it was sent.

Offering the earliest date is what lets the search rule out the days before it. If a provider offers a later one, an itinerary still meets every gap, but a conflict may be reported needlessly.
