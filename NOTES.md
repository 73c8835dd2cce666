# Notes

## Open questions about the spec
- **How are providers reached?** SPEC.md names no API, so this program defines a small one over HTTP, with no sign-in. A real vet or airline needs an adapter in front of it.
- **What happens to bookings when no itinerary is confirmed?** If the requirements conflict, the refundable bookings that this run made are canceled, and their fees are reported. If the run is only interrupted, or a provider is down, they're kept for the next run. A nonrefundable booking is never canceled, since that would gain nothing.
- **What if two events are nonrefundable?** The second can still be refused after the first is booked. The one that costs less to lose goes first, and the search then goes on around it.
- **Can two events compete for one slot?** Each event is taken to have its own calendar. If a provider's hold for one event takes the only slot that another could use, a conflict may be reported that a swap would have avoided.

## Rules that must always hold
1. My confirmed itinerary meets every gap and date that I gave, counted in whole days.
2. Nothing nonrefundable is confirmed until every other event is held or booked.
3. No hold is left behind, even one that arrives after its plan was abandoned. If a provider can't be reached to release it, I'm told.
4. I'm told that my requirements conflict only if they do, and I'm shown which ones.
5. I'm told of every cancellation fee that I was charged, and of every booking that still stands.
6. No event is booked twice, even if I run the command again.
