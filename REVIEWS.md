# Reviews

## 2027-01-07, of bf43c43
One bug was found, and it's about time. No run gave a wrong date, row or fee, or left a hold, outside the gaps listed below.

### Bug: `rebook` takes minutes when one gap of a chain grows by a day
**Input.** Use demo/providers.py, with 28 providers `e0` to `e27`. Each has every day from 2027-04-06 to 2028-08-12, and a fee of 10.

1. The journey, in EUR, runs from 2027-04-01 to 2028-08-12. Its events are `e0` to `e27`, each at the provider of its name, and each at least 7 days after the one before. `book` confirms it in 0.4 seconds.
2. Change the gap from `e13` to `e14` to `"min_days": 8`, and run `rebook`.

**Right answer.** Exit 4 with fees of 140.00, in about a second. Either the first 14 bookings go or the last 14 do. README.md counts "a gap grows and either end could give way" as one choice, and says that ten such choices take under a second. If the journey's `earliest` is 2027-04-06 throughout, that answer comes in 0.2 seconds.

**What it did.** It gave that answer after 324 seconds, and printed nothing while it worked. With the middle gap changed in the same way:

| Events | 20 | 24 | 26 | 28 |
|-|-|-|-|-|
| Seconds | 1 | 16 | 74 | 324 |

With 26 events, two Ctrl-Cs and a SIGTERM didn't end it for 75 seconds.

README.md also says that changing every gap of a chain takes 5 seconds for 60 events. With the same calendars, and every gap changed from exactly 7 days to exactly 6, it took 68 seconds for 24 events. With 60 it was killed after 8 minutes, having printed nothing.

### Known gaps that could hurt, for the owner to decide
README.md or NOTES.md allows each of these, and each was seen. The journey with a flight has a free vaccination, a certificate (25.00 to cancel), a flight on 05-03 or 05-17 (640.00, nonrefundable) and a kennel (15.00).

1. **`rebook` can charge for the old flight and leave no flight.** Put the flight off to 05-15, allow 680, and press Ctrl-C while the last cancellation is under way. It pays 680.00, releases the three new holds and exits with 3, so anyone can take those dates. If the airline refuses the new hold instead, and has no other day, it pays 680.00 and exits with 1, with a certificate and a kennel booked and no flight.
2. **Renaming the journey books it all again.** Changing `rex` to `Rex` bought a second nonrefundable flight, with exit 0 and no warning.
3. **A visit in the past can be canceled and booked again.** With a free-to-cancel booking for 2026-12-01, and `earliest` moved up to today, `rebook` replaced it and exited with 0. It needed no allowance. `rebook` also cancels a booking whose event is marked `booked_on` the wrong day.
4. **`rebook --csv 2>/dev/null` loses the report of its fees.** It exited with 0 after paying 680.00, and the next run said that no fees were charged.
5. **The allowance only limits quotes.** When the airline charged 900.00 for a quoted 640.00, a run that was allowed 680 paid 940.00, and exited with 0. The fees were reported.
6. **Another state folder shows old fees in a new currency.** With the file changed to USD, the flight's 640.00 EUR became `640.00,USD`.
7. **A conflict can call a day unavailable that only the user's own booking takes.** A microchip on 04-01 and a later vaccination on 04-08 are at a vet who also has 04-15. With `earliest` at 04-04, `rebook` says "microchip isn't available: 2027-04-04 to 2027-04-14", though 04-08 and 04-15 would do. One vet under two host names also gave `book` a false conflict.
8. **With two nonrefundable events, the first can be paid for in vain.** When the flight was refused after a nonrefundable certificate, `book` exited with 1 and the certificate stood.
9. **A spreadsheet can get part of a journey, or a formula.** A write that was cut short left half the rows in the file, with exit 3. A name such as `=1+1` is written as it is.

### What else was tried
All of it was with the built program, over HTTP.

- 4,200 runs of `book`, `rebook` and `cancel` on 600 random journeys, with shared providers, several appointments a day, and edits between runs. Each exit code and itinerary agreed with a search of every schedule, and each `--csv` row with the providers' own records.
- 2,800 more with refusals, lost replies, signals and kills. No event was booked twice, no hold outlasted a run that ended, and each fee was told once.
- Names with commas, quotes, URL characters, emoji and 3,000 letters. Odd URLs, allowances and replies, and misspelled, repeated or cut-off JSON.
- A journey file that's piped, linked or replaced during a run, a linked state folder, a memory that's cut short, a closed or full output, and two runs at once.
- 300 slow providers, up to four vets with several visits each, and a signal, a slow reply or a hold that runs short during a long search.

## 2027-01-07, of edc0409
This looked where the review above didn't, and found one more bug. The code is the same, so that review's bug still stands. The journey with a flight is the one in TICKET.md.

### Bug: one reply that breaks off ends the run, and `rebook` can then leave no flight
**Input.** Use providers like demo/providers.py. Just once, one of them acts on a call, sends status 200, its `content-length` and five bytes of the body, and drops the connection. It answers every other call properly.

1. `book` the journey with a flight, and make the flight's `earliest` 2027-05-15.
2. Run `rebook --max-fees 680`. The reply that breaks off is the kennel's, to the confirmation of 05-18.

**Right answer.** The call is sent again, and the run exits with 0, with the certificate on 05-12, the flight on 05-17 and boarding on 05-18. NOTES.md gives up on a provider only after "no usable answer in four tries or 30 seconds", and PROVIDERS.md makes every call safe to repeat. That's also what happens if the connection drops before the status line.

**What it did.** It gave up after one try, in 0.1 seconds, and exited with 3: "the response was incomplete". It had paid 680.00 for the old bookings, and it released the holds on the new flight and certificate, so anyone could take those dates. Running it again booked them after the 30-second wait, since nobody had.

A cancellation's reply does the same: when the airline's broke off, `rebook` waited a minute, released all three new holds, and left only the vaccination. `book` exits with 3 after one such reply to a hold or to the certificate's confirmation. Only a list is asked for again.

### More known gaps that could hurt, for the owner to decide
README.md or NOTES.md allows each of these, and each was seen.

1. **`book --csv` can buy a flight when it's only run for the rows.** After the flight was canceled by hand, it booked another for 640.00, nonrefundable, and exited with 0. It didn't say that the old one had gone, but that "an earlier run didn't finish".
2. **`cancel` can exit with 0 having canceled nothing.** With `rex` changed to `Rex`, it printed only "Cancellation fees charged: none", and all four bookings stood.
3. **A copy of the file that keeps the journey's name cancels the original's bookings.** With a file for the return flight alone, never booked, `cancel --max-fees 700` canceled the whole outward journey for 680.00.
4. **`book` pays fees with no allowance.** When the airline refused the only flight, it canceled the certificate and a kennel with a fee of 400.00 that it had just confirmed, and paid 425.00.
5. **A busy airline can cost the new flight.** A 429 with `Retry-After: 40` to its confirmation made `rebook` release a hold that had 15 minutes left, after paying 680.00.
6. **Two pets booked at once can get a false conflict.** While one run held the vet's only day, which it then released, the other exited with 1. Run again, it booked that day.
7. **The limit of nine visits in any order counts across providers,** though README.md's table is for one. Seven visits to a weekly vet, each 21 days or more before a flight, book in a second. Six at each of two vets take 4 seconds. Seven at each of two, six at each of three and five at each of four were all killed after 150 seconds.

### What else was tried
All of it was with the built program, and nothing else was wrong.

- 2,400 runs on 300 random journeys whose providers move to new URLs, with kills, renamed events, `booked_on` and changes of currency. Each fee was told once and in its own currency, no event was booked twice, and no `booked_on` booking was canceled.
- 500 small random journeys, with negative gaps and shared providers. `check`'s windows were exact. Each of 339 printed conflicts was read back from its words, and was impossible, with no needless line. `book` and `rebook` gave the same dates under three patterns of delay.
- HTTPS, trusted and not, kept-alive and silently closed connections, chunked and dripping replies, a 429 or three 500s before each answer, and a provider's URL with a query.
- `nohup`, a terminal that closes during a cancellation, a run that's suspended for 35 seconds, a second run while the first is blocked on its output, too few file descriptors, and an empty or relative `XDG_STATE_HOME`.
- An airline that moves a booking, README.md's steps for forgetting a provider, a file with a byte-order mark, and names with joiners and odd spaces.
- The time for up to four pets at one vet, several appointments a day, and large conflicts. Nine visits for eight appointments took 28 seconds. A chain of 100 weekly providers whose last has no day late enough took 46 seconds and 27,000 requests for holds.
