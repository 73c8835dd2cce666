# Reviews

## 2027-01-07, of bf43c43
One bug was found, and it's about time. No run gave a wrong date, row or fee, or left a hold, outside the gaps listed below.

### Bug: `rebook` takes minutes when one gap of a chain grows by a day
**Input.** Use demo/providers.py, with 28 providers `e0` to `e27`. Each has every day from 2027-04-06 to 2028-08-12, and a fee of 10.

1. The journey, in EUR, runs from 2027-04-01 to 2028-08-12. Its events are `e0` to `e27`, each at the provider of its name, and each at least 7 days after the one before. `book` confirms it in 0.4 seconds.
2. Change the gap from `e13` to `e14` to `"min_days": 8`, and run `rebook`.

**Right answer.** Exit 4 with fees of 140.00, in about a second. Either the first 14 bookings go or the last 14 do. README.md counts "a gap grows and either end could give way" as one choice, and says that ten such choices take under a second. If the journey's `earliest` is 2027-04-06 throughout, that answer comes in 0.2 seconds.

**What it did.** It gave that answer after 324 seconds, and printed nothing while it worked. With the middle gap changed in the same way:

| Events | 20 | 24 | 26 | 28 |
|-|-|-|-|-|
| Seconds | 1 | 16 | 74 | 324 |

With 26 events, two Ctrl-Cs and a SIGTERM didn't end it for 75 seconds.

README.md also says that changing every gap of a chain takes 5 seconds for 60 events. With the same calendars, and every gap changed from exactly 7 days to exactly 6, it took 68 seconds for 24 events. With 60 it was killed after 8 minutes, having printed nothing.

### Known gaps that could hurt, for the owner to decide
README.md or NOTES.md allows each of these, and each was seen. The journey with a flight has a free vaccination, a certificate (25.00 to cancel), a flight on 05-03 or 05-17 (640.00, nonrefundable) and a kennel (15.00).

1. **`rebook` can charge for the old flight and leave no flight.** Put the flight off to 05-15, allow 680, and press Ctrl-C while the last cancellation is under way. It pays 680.00, releases the three new holds and exits with 3, so anyone can take those dates. If the airline refuses the new hold instead, and has no other day, it pays 680.00 and exits with 1, with a certificate and a kennel booked and no flight.
2. **Renaming the journey books it all again.** Changing `rex` to `Rex` bought a second nonrefundable flight, with exit 0 and no warning.
3. **A visit in the past can be canceled and booked again.** With a free-to-cancel booking for 2026-12-01, and `earliest` moved up to today, `rebook` replaced it and exited with 0. It needed no allowance. `rebook` also cancels a booking whose event is marked `booked_on` the wrong day.
4. **`rebook --csv 2>/dev/null` loses the report of its fees.** It exited with 0 after paying 680.00, and the next run said that no fees were charged.
5. **The allowance only limits quotes.** When the airline charged 900.00 for a quoted 640.00, a run that was allowed 680 paid 940.00, and exited with 0. The fees were reported.
6. **Another state folder shows old fees in a new currency.** With the file changed to USD, the flight's 640.00 EUR became `640.00,USD`.
7. **A conflict can call a day unavailable that only the user's own booking takes.** A microchip on 04-01 and a later vaccination on 04-08 are at a vet who also has 04-15. With `earliest` at 04-04, `rebook` says "microchip isn't available: 2027-04-04 to 2027-04-14", though 04-08 and 04-15 would do. One vet under two host names also gave `book` a false conflict.
8. **With two nonrefundable events, the first can be paid for in vain.** When the flight was refused after a nonrefundable certificate, `book` exited with 1 and the certificate stood.
9. **A spreadsheet can get part of a journey, or a formula.** A write that was cut short left half the rows in the file, with exit 3. A name such as `=1+1` is written as it is.

### What else was tried
All of it was with the built program, over HTTP.

- 4,200 runs of `book`, `rebook` and `cancel` on 600 random journeys, with shared providers, several appointments a day, and edits between runs. Each exit code and itinerary agreed with a search of every schedule, and each `--csv` row with the providers' own records.
- 2,800 more with refusals, lost replies, signals and kills. No event was booked twice, no hold outlasted a run that ended, and each fee was told once.
- Names with commas, quotes, URL characters, emoji and 3,000 letters. Odd URLs, allowances and replies, and misspelled, repeated or cut-off JSON.
- A journey file that's piped, linked or replaced during a run, a linked state folder, a memory that's cut short, a closed or full output, and two runs at once.
- 300 slow providers, up to four vets with several visits each, and a signal, a slow reply or a hold that runs short during a long search.
