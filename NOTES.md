# Notes

## Open questions about the spec
- **After a refusal, when is it too late for a signal to stop a new plan that needs no further cancellation?** It's taken to be once the first of its confirmations is begun. Until then `rebook` is still searching, and a signal stops it.

## Rules that must always hold
1. My confirmed itinerary meets every gap and date that I gave, counted in whole days.
2. Nothing nonrefundable is confirmed until every other event is held or booked.
3. No hold is left behind, even one that arrives after its plan was abandoned. If a provider can't be reached to release it, I'm told.
4. I'm told that my requirements conflict only if no itinerary fits, even when events share a provider. I'm shown which ones, and what the conflict says is true. For `rebook`, an appointment that one of my bookings takes is unavailable to other events.
5. I'm told of every booking that still stands and every fee that a run cost me, in the right currency. I'm told each fee once, even if a run is killed while it cancels.
6. No event is booked twice, even if I run the command again, edit the file between runs, or a run is killed, even while it cancels.
7. Unless a confirmation is refused, the dates that I get don't depend on which answer arrives first.
8. `rebook` gives up no booking unless I have a whole itinerary held or booked in its place.
9. Neither `rebook` nor `cancel` sends a cancellation that, as quoted, takes its fees over my allowance.
10. A booking whose event is now `booked_on` its date is never canceled.
11. The rows of `--csv` have every event once, with the date and reference that the usual itinerary shows. A run with no confirmed itinerary writes nothing to standard output.
12. `--csv` makes no difference to what's held, booked or canceled.
13. One lost or broken reply never stops a run.
14. A signal never makes `rebook` drop a plan once it has sent that plan's last cancellation.
15. Renaming a journey in its file books nothing twice.

## Other rules
- Holds that are free to cancel are confirmed together. The others go one at a time, the lowest fee first, and the nonrefundable ones last. A second nonrefundable event can still be refused after the first is booked, and `book` then searches on around the first.
- If a confirmation is refused, that event is searched for again. `book` cancels a refundable booking, for its fee, only if no itinerary can keep it along with the others.
- If there's a choice of bookings to cancel, the least in fees goes, and then the fewest. The choice goes by what providers have said so far, since a booking's appointment can't be tried for another event until it's canceled.
- If the requirements conflict, `book` cancels the refundable bookings that this run made, and reports their fees. If the run is only interrupted, or a provider is down, they're kept for the next run. `book` never cancels a nonrefundable booking.
- The order of holds is taken not to decide who fits on a day. A day that a provider passed over isn't asked for again in that run, so a conflict isn't checked again. The exception is a day that `rebook` has since freed by a cancellation, if it has to search again.
- An event that the user booked counts when working out which event is last.
- "Can't both be on" a day doesn't say that either event could have that day alone.
- A request that's answered `unavailable` is released too, in case a delayed copy of it finds a day that has come free.
- A hold with a minute or less left is released and asked for again.
- A run gives up on a provider that refuses three confirmations, whose holds run short three times with no progress, or that gives no usable answer in four tries or 30 seconds.
- A reply that breaks off counts as one that never came, whatever its status. So does a successful one that gives no length and isn't whole JSON. A whole reply that makes no sense isn't asked for again.
- Time asleep counts toward a confirmation's 30 seconds, so one isn't sent again after the other holds may have run out. The run then stops, with exit 3. A sleep that begins while a try is still connecting isn't noticed.
- If a nonrefundable confirmation gets no answer, and nor does its release, the other holds are kept until a minute after it was sent.
- Ctrl-C, SIGTERM and SIGHUP wait for the calls under way, including an earlier run's, and then release the holds, except as rule 14 says. If the last confirmation was already under way, the itinerary is still confirmed.
- After a signal that comes too late to stop `rebook`, a hold that runs short is still asked for again, by rule 14. The plan falls through if that gives another day or none, or if a confirmation is refused.
- `book` never cancels a booking from an earlier run. If it no longer fits, it's named in the conflict, for the user to cancel.
- A run waits 30 seconds for an earlier run's calls to land, if that run was killed or left a call unsettled, or if the file's providers show the journey partly done. It then releases that run's holds. Only in the first two cases does it say that an earlier run didn't finish, so after a clean stop for Ctrl-C it says that the journey is partly booked.
- If one of those can't be released, a provider can't list what it has, or an event is found booked twice, the run releases the rest, reports all that it found or couldn't find out, and books nothing.
- The fees that are printed are those of this run's calls, including any for releasing an earlier run's hold, and those that earlier runs never printed. Such a fee is learned by releasing its reference again, and if that gets no answer, the run books nothing.
- The fee for a booking that the user cancels by hand is only shown if no run had ended with that booking, as after a kill. It then counts as untold, so it stops one run in another currency.
- A booking is only said to have gone if a run had ended with it, and none has since begun to cancel it. Otherwise it can't be told from a hold that ran out, or a run's own cancellation.
- That's said once, by any of the three commands, and before the wait. If the event's URL has changed, it's said after the wait, and only once both URLs have answered.
- If the currency has changed and a booking is stray too, the line about the currency comes first, and then the stray bookings.
- If a provider also can't answer, a changed currency still gives exit 2, and so does a stray booking in `book`, since running again wouldn't help. The report names that provider too. So `book` takes a provider that has moved for a stray's while its old URL answers and its new one doesn't. `rebook` and `cancel` then cancel nothing, and exit with 3.
- The old provider of an event that's now `booked_on` still has to answer. If it's down, the run exits with 3 until it's back or forgotten.
- A booking whose event is now `booked_on` its date is still remembered. It's shown as "booked by you" in an itinerary, and otherwise among the bookings that stand, and it keeps the currency from changing.
- If the memory can't be saved during a run, no more holds are asked for, `rebook` and `cancel` cancel nothing more, and the run stops with exit 3. A failed save at the end gives 3 as well, after the report. A run that can't read or save it at the start doesn't make the next one wait.
- The allowance counts what this run's cancellations were really charged, even if that's more than was quoted. It doesn't count an earlier run's fees, or one for a release or a refusal.
- An allowance of `1.000` has three decimal places, and is refused. So is one too large to count in cents, which is over 92 quadrillion.
- A cancellation is declined if its provider answers that the booking stands, and it's then listed as standing. After any other answer but `closed`, it's listed among those that may still be booked.
- A cancellation by `rebook` or `cancel` isn't sent again after its 30 seconds, and time asleep counts. Ctrl-C waits for one that has been sent, with its retries. If that was the last thing to do, the exit is 0.
- After a cancellation that gets no answer, the holds aren't released until a minute after it was begun, since it may still take effect.
- If an event is found booked twice, `cancel` cancels both, and `rebook` stops with exit 3, as `book` does.
- The three lists of `rebook` and `cancel` have no URL in a stray booking's row. A successful `rebook` lists what it canceled after the itinerary.
- With `--csv`, names on one date go in the order of their code points, before any quoting, so `Zoo` comes before `airport`.
- With `--csv`, a reference is as the usual itinerary shows it, with U+FFFD for a control character, since a line break would split its row.
- With `--csv`, a fee counts as told once it's on standard error, even if the rows then can't be written. If the report there can't be written, the exit is 3, and the next run tells its fees. A confirmed itinerary's rows are written all the same, as they are if the last save fails.
- A conflict exits with 3, and not 1, if a release or a cancellation got no answer.
- Only one run of a journey goes at a time for each user of a machine. Its lock is an empty file in `$XDG_STATE_HOME/petjourney` or `~/.local/state/petjourney`. Another is kept beside it until the run's calls are settled, so only a run with the same folder can tell that it was killed.
- Only one run goes from a file at a time, whatever journey it names. A second exits with 3, unless it's refused for its new name.
- A reference whose fee is still untold counts as one that may be booked, so it keeps its file from being renamed. If the old journey's memory is damaged, a run of that file under a new name exits with 2 as well.
- A piped run leaves its journey tied to the file that it was last run from. Standard input that's redirected from a file counts as that file.
- `cancel` doesn't say that it found no bookings if it found one whose event is now `booked_on` its date.
- Dates have no time zone, and aren't compared with today. It's for providers not to offer the past.
