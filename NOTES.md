# Notes

## Rules that must always hold
1. My confirmed itinerary meets every gap and date that I gave, counted in whole days.
2. Nothing nonrefundable is confirmed until every other event is held or booked.
3. No hold is left behind, even one that arrives after its plan was abandoned. If a provider can't be reached to release it, I'm told.
4. I'm told that my requirements conflict only if no itinerary fits, even when events share a provider. I'm shown which ones, and what the conflict says is true. For `rebook`, an appointment that one of my bookings takes is unavailable to other events.
5. I'm told of every booking that still stands and every fee that a run cost me, in the right currency. I'm told each fee once, even if a run is killed while it cancels.
6. No event is booked twice, even if I run the command again, edit the file between runs, or a run is killed, even while it cancels.
7. Unless a confirmation is refused, the dates that I get don't depend on which answer arrives first.
8. `rebook` gives up no booking unless I have a whole itinerary held or booked in its place.
9. Neither `rebook` nor `cancel` sends a cancellation that, as quoted, takes its fees over my allowance.
10. A booking whose event is now `booked_on` its date is never canceled.
11. The rows of `--csv` have every event once, with the date and reference that the usual itinerary shows. A run with no confirmed itinerary writes nothing to standard output.
12. `--csv` makes no difference to what's held, booked or canceled.
13. One lost or broken reply never stops a run.
14. A signal never makes `rebook` drop a plan once it has sent that plan's last cancellation.
15. Renaming a journey in its file books nothing twice.

## Other rules
These are the ones that neither SPEC.md nor README.md gives.

**Searching**
- Dates have no time zone, and aren't compared with today. It's for providers not to offer the past.
- An event that the user booked counts when working out which event is last.
- A day that a provider passed over isn't asked for again in that run, so a conflict isn't checked again. The exception is a day that `rebook` has since freed by a cancellation, if it has to search again.
- In a conflict, an event "isn't available" on a day that was passed over while no other event had that day there. A booking that `rebook` may move isn't counted, and nor is one whose event is now `booked_on` its date. "Can't both be on" a day doesn't say that either event could have it alone.
- A request that's answered `unavailable` is released too, in case a delayed copy of it finds a day that has come free.
- A hold with a minute or less left is released and asked for again.

**Confirming and canceling**
- Holds that are free to cancel are confirmed together. The others go one at a time, the lowest fee first, and the nonrefundable ones last.
- After a refused confirmation, `book` only cancels a booking if no itinerary can keep it along with the others. It chooses among bookings as `rebook` does. Both go by what providers have said so far, since a booking's appointment can't be tried for another event until it's canceled.
- While a nonrefundable confirmation is undecided, no other event is released or canceled.
- The allowance counts what this run's cancellations were really charged. It doesn't count an earlier run's fees, or one for a release or a refusal.
- An allowance with over two decimal places, such as `1.000`, is refused. So is one too large to count in cents, which is over 92 quadrillion.
- A cancellation is declined if its provider answers that the booking stands, and it's then listed as standing. After any other answer but `closed`, it's listed among those that may still be booked.

**Providers that fail**
- A run gives up on a provider that refuses three confirmations, whose holds run short three times with no progress, or that gives no usable answer in four tries or 30 seconds.
- A reply that breaks off counts as one that never came, whatever its status. So does a successful one that gives no length and isn't whole JSON. A whole reply that makes no sense isn't asked for again.
- Time asleep counts toward the 30 seconds of a confirmation, and of a cancellation by `rebook` or `cancel`, so neither is sent again after the holds may have run out. The run then exits with 3. A sleep that begins while a try is still connecting isn't noticed.
- If a cancellation by `rebook` gets no answer, or a nonrefundable confirmation and its release get none, it may still take effect. So the other holds are kept until a minute after it was begun.
- A conflict, or a stop for the allowance, exits with 3 if a release or a cancellation got no answer.

**Signals**
- A signal waits for the calls under way, with their retries, and for an earlier run's. The holds are then released. If one of those calls was the last thing to do, the exit is 0.
- It's too late for a signal to stop `rebook` once the plan's last cancellation has been sent (rule 14). If a plan that follows a refusal needs no further cancellation, it's too late once its first confirmation is begun. A hold that runs short is then still asked for again, and the plan falls through if that gives another day or none, or if a confirmation is refused.

**Running again**
- A run waits 30 seconds for an earlier run's calls to land, if that run was killed or left a call unsettled, or if the file's providers show the journey partly done. It then releases that run's holds. Only in the first two cases does it say that an earlier run didn't finish, so after a clean stop for Ctrl-C it says that the journey is partly booked.
- If an old hold can't be released, a provider can't list what it has, or an event is found booked twice, the run releases the rest, reports all that it found or couldn't find out, books and cancels nothing, and exits with 3. But `cancel` cancels both bookings of an event that's booked twice.
- A run prints the fees of its own calls, including any for releasing an earlier run's hold, and each fee that's still untold. An untold fee is learned by releasing its reference again, and if that gets no answer, the run books nothing. Until it's told, it keeps the file from being renamed. The fee for a booking that the user cancels by hand only counts as untold if no run had ended with that booking, as after a kill.
- A booking is only said to have gone if a run had ended with it, and none has since begun to cancel it. That's said once, by any of the three commands, and before the wait. If the event's URL has changed, it's said after the wait, and only once both URLs have answered.
- If the memory can't be saved during a run, no more holds are asked for, `rebook` and `cancel` cancel nothing more, and the run exits with 3. A failed save at the end gives 3 as well, after the report. A run that can't read or save it at the start doesn't make the next one wait.
- Only one run of a journey goes at a time for each user of a machine, and only one from a file, whatever journey it names. A second exits with 3, unless it's refused for its new name. The locks and the mark of an unsettled run are in the memory's folder, so a run with another folder sees neither.

**A file that has changed**
- If the currency has changed and a booking is stray too, the line about the currency comes first, and then the stray bookings.
- If a provider also can't answer, a changed currency still gives exit 2, and so does a stray booking in `book`, since running again wouldn't help. The report names that provider too. So `book` takes a provider that has moved for a stray's while its old URL answers and its new one doesn't. `rebook` and `cancel` then cancel nothing, and exit with 3.
- A booking whose event is now `booked_on` its date is still remembered, so its provider still has to answer, and it keeps the currency from changing. It's shown as "booked by you" in an itinerary, and otherwise among the bookings that stand. If `cancel` finds one, it doesn't say that it found no bookings.
- A piped run leaves its journey tied to the file that it was last run from. Standard input that's redirected from a file counts as that file.
- If a journey's memory is damaged, a run of its file under a new name exits with 2 as well.

**Output**
- The lists of what would be canceled, what would be booked and what was canceled have no URL in a stray booking's row. A successful `rebook` lists what it canceled after the itinerary.
- With `--csv`, the last four fields are empty for an event that's `booked_on` a date. Names on one date go in the order of their code points, before any quoting, so `Zoo` comes before `airport`. A reference has U+FFFD for a control character, since a line break would split its row.
- With `--csv`, a fee counts as told once it's on standard error, even if the rows can't be written. If the report there can't be written, the exit is 3, and the next run tells its fees. A confirmed itinerary's rows are written all the same, as they are if the last save fails.
