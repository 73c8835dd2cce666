# Notes

## Open questions about the spec
- **How are providers reached?** SPEC.md names no API, so this program defines a small one over HTTP, with no sign-in. A real vet or airline needs an adapter in front of it.
- **What happens to bookings when no itinerary is confirmed?** If the requirements conflict, the refundable bookings that this run made are canceled, and their fees are reported. If the run is only interrupted, or a provider is down, they're kept for the next run. A nonrefundable booking is never canceled, since that would gain nothing.
- **What if two events are nonrefundable?** The second can still be refused after the first is booked. The one that costs less to lose goes first, and the search then goes on around it.
- **Can two events compete for one slot?** Each event is taken to have its own calendar. If a provider's hold for one event takes the only slot that another could use, a conflict may be reported that a swap would have avoided.

## Rules that must always hold
1. My confirmed itinerary meets every gap and date that I gave, counted in whole days.
2. Nothing nonrefundable is confirmed until every other event is held or booked.
3. No hold is left behind, even one that arrives after its plan was abandoned. If a provider can't be reached to release it, I'm told.
4. I'm told that my requirements conflict only if they do, and I'm shown which ones.
5. I'm told of every cancellation fee that I was charged, and of every booking that still stands.
6. No event is booked twice, even if I run the command again.

## Other rules
- Holds that are free to cancel are confirmed together. The others go one at a time, the lowest fee first, and the nonrefundable ones last.
- If a confirmation is refused, that event is searched for again. A refundable booking is canceled, for its fee, only if no itinerary can keep it.
- A hold with a minute or less left is released and asked for again.
- A run gives up on a provider that refuses three confirmations, whose holds run short three times with no progress, or that gives no usable answer in four tries or 30 seconds.
- If a nonrefundable confirmation gets no answer, and nor does its release, the other holds are kept until a minute after it was sent.
- Ctrl-C, SIGTERM and SIGHUP wait for the calls under way, and then release the holds. If the last confirmation was already under way, the itinerary is still confirmed.
- A booking from an earlier run is never canceled. If it no longer fits, it's named in the conflict, for the user to cancel.
- A run that finds a journey partly done waits 30 seconds for the earlier run's calls to land, and then releases that run's holds. A hold that lands unseen after a kill runs out by itself, and until then its date looks taken.
- The fees that are printed are those of this run.
- A conflict exits with 3, and not 1, if a release or a cancellation got no answer.
- Only one run of a journey goes at a time for each user of a machine. Its lock is an empty file in `$XDG_STATE_HOME/petjourney` or `~/.local/state/petjourney`.
- Dates have no time zone, and aren't compared with today. It's for providers not to offer the past.
