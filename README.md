# petjourney

Moving a pet abroad can take a vaccination, a certificate, a flight and boarding, and each has to fall within a window set by the others. You list those events and the gaps between them in a file. petjourney asks their providers for dates, holds the dates until they all fit, and then confirms them. It prints the itinerary, or else the requirements that conflict, along with any cancellation fees.

## Book a journey
These commands build the program, start some pretend providers that run for ten minutes, and copy the demo's journey:

    $ stet build
    $ python3 demo/providers.py demo/calendars.json &
    $ cp demo/biscuit.json tmp/biscuit.json

`check` shows the dates that the file allows, and calls nobody. `book` books them. Its progress goes to standard error, and its result has a reference for each booking, which is shortened here.

    $ tmp/main check tmp/biscuit.json
    The requirements allow these dates:
      microchip    2026-11-12
      vaccination  2027-04-01 to 2027-05-10
      certificate  2027-04-12 to 2027-05-30
      flight       2027-04-22 to 2027-05-31
      boarding     2027-04-22 to 2027-05-31
    $ tmp/main book tmp/biscuit.json
    Confirmed itinerary:
      2026-11-12  microchip    booked by you
      2027-04-06  vaccination  free to cancel             b6a5…
      2027-05-12  certificate  25.00 EUR to cancel        b6a5…
      2027-05-17  flight       640.00 EUR, nonrefundable  b6a5…
      2027-05-18  boarding     15.00 EUR to cancel        b6a5…
    Cancellation fees charged: none

It picks the itinerary whose last event is earliest. A tie goes to the earliest date for the first event in the file, then for the second, and so on. Keeping a booking that's already made comes before all of that, so running `book` again prints the same itinerary.

**`book` can pay fees, and you can't set a limit on them.** If a provider refuses to confirm a hold, `book` searches again, and may cancel a refundable booking that this run made. If nothing fits any more, it cancels all of those. It never cancels a booking that's nonrefundable or from an earlier run, but names it in the conflict if it's in the way. So with two nonrefundable events, you can pay for the first and then be refused the second.

For a journey of your own, start from [demo/biscuit.json](demo/biscuit.json):

| Field | Meaning |
|-|-|
| `journey` | This is a name that no other journey has. Providers know a booking by this and its event's name. |
| `currency` | Providers quote their fees in this. |
| `earliest`, `latest` | Events are booked between these dates. An event can give its own instead. |
| `events` | Each has a `name`, and either the URL of a `provider` that follows [PROVIDERS.md](PROVIDERS.md), or a `booked_on` date if you've arranged it yourself. |
| `gaps` | The event `to` comes `min_days` to `max_days` after the event `from`, both included. The defaults are 0 and no limit, and a negative number means before. |

**Give every visit to one vet the same URL,** since only events with the same URL are taken to compete for appointments. The case of the host, a default port and a final slash make no difference. If there aren't enough appointments, the conflict says which visits can't share a day.

| Exit code | Meaning |
|-|-|
| 0 | The itinerary is confirmed, `cancel` has canceled every booking, or `check` found room for an itinerary. |
| 1 | The requirements conflict. |
| 2 | The command line or the file is wrong, the file no longer fits what's booked or has a new name, or the journey can't be locked or remembered. |
| 3 | It didn't finish, because of a provider, Ctrl-C, another run or a failed write. Run it again, and it keeps what's booked and carries on. |
| 4 | `rebook` or `cancel` stopped, because the fees would be over your allowance. |

## Get the itinerary as a spreadsheet
With `--csv`, `book` and `rebook` print a confirmed itinerary as one row for each event, by date and then by name.

    $ tmp/main book tmp/biscuit.json --csv
    date,event,reference,refundable,cancellation_fee,currency
    2026-11-12,microchip,,,,
    2027-04-06,vaccination,b6a5…,yes,0.00,EUR
    2027-05-12,certificate,b6a5…,yes,25.00,EUR
    2027-05-17,flight,b6a5…,no,640.00,EUR
    2027-05-18,boarding,b6a5…,yes,15.00,EUR

**What the run canceled, and the fees that it was charged, go to standard error.** They're told once, so don't discard it. If no itinerary is confirmed, the whole report goes there, and there are no rows.

The text is UTF-8, and a field with a comma or a double quote is quoted. A spreadsheet may take a name or a reference that begins with `=` for a formula, so import those columns as text.

## Move a journey, or call it off
To move a journey, edit its file and run `rebook`. The edit below puts the flight off, by giving it an `earliest` date of May 20.

    $ sed 's/"name": "flight",/& "earliest": "2027-05-20",/' demo/biscuit.json > tmp/biscuit.json
    $ tmp/main rebook tmp/biscuit.json
    Stopped, because the fees would come to 680.00 EUR, and you allowed 0.00 EUR.
    It would cancel:
      2027-05-12  certificate  25.00 EUR to cancel        b6a5…
      2027-05-17  flight       640.00 EUR, nonrefundable  b6a5…
      2027-05-18  boarding     15.00 EUR to cancel        b6a5…
    It would book:
      2027-05-26  certificate  25.00 EUR to cancel
      2027-05-30  flight       640.00 EUR, nonrefundable
      2027-05-31  boarding     15.00 EUR to cancel
    These bookings still stand:
      2027-04-06  vaccination  free to cancel             b6a5…
      2027-05-12  certificate  25.00 EUR to cancel        b6a5…
      2027-05-17  flight       640.00 EUR, nonrefundable  b6a5…
      2027-05-18  boarding     15.00 EUR to cancel        b6a5…
    Cancellation fees charged: none

`--max-fees` is your allowance for one run's cancellations, and is 0 by default. Before each cancellation, the run adds what it has paid to the quoted fees of all that still have to go. If that's too much, it releases its holds and stops. So with no allowance you see what a move would cost, but **a move that's free is made.** The first command below makes this move, and the second then calls the journey off.

    $ tmp/main rebook tmp/biscuit.json --max-fees 680
    $ tmp/main cancel tmp/biscuit.json --max-fees 680

`rebook` picks the itinerary that cancels the least in fees, then the fewest bookings, and then has the best dates, so a journey that still fits is left alone. It holds the whole new itinerary, cancels the old bookings one at a time, and only then confirms. `cancel` cancels every booking of the journey, whatever the gaps and dates say, and says on standard error if it finds none. Both cancel the lowest fee first, and then go by date and name. However a run ends, it lists what it canceled.

- **A nonrefundable booking is canceled for its whole price,** and a provider can charge more than it quoted.
- **A provider can still refuse a new date after the old booking has gone.** `rebook` then searches again, and may cancel what it has just booked. If nothing fits, it cancels nothing more.
- **Mark a visit that has already happened as `booked_on` its date,** in place of its `provider`. Neither command then cancels it. Otherwise they can't tell it from one that's still to come.
- **Your bookings stand while `rebook` searches, so their appointments are unavailable to other events.** It may choose later dates or higher fees, or report a conflict, where canceling first would have left room.
- If a cancellation is declined or gets no answer, nothing more is canceled or confirmed, and the exit is 3.
- Nothing is canceled after Ctrl-C, SIGTERM or SIGHUP, which stop the run with exit 3. **But once `rebook` has sent the last cancellation that it needs, it says that it's finishing, and confirms the new dates.** If those then fall through, it looks for no others, releases its holds and exits with 3.

## Change the file after booking
petjourney remembers a journey between runs, even runs that were killed. It releases the holds that they left, even under an old name or at an old provider. It also tells you of any fee that they never printed, and only repeats a fee if the run that told it died, or said that it couldn't print or save.

Three kinds of change stop a run with exit 2, before it books or cancels anything:

- **A booking is stray,** which means that the file no longer has an event of its name at its provider. This only stops `book`, since `rebook` and `cancel` cancel a stray booking. You can also cancel it yourself, or put the file back. It isn't stray if the event is now `booked_on` that date, or if the event's new URL lists the same reference.
- **The currency has changed,** while a booking stands or a fee is still untold. Every amount is then shown in the old currency.
- **The journey has a new name,** while the one that was last run from that file may still have a hold or a booking. The run calls no provider, and tells you the old name. Once `cancel` has canceled the old journey, the file may have any name, unless a booking still stands whose event is now `booked_on` its date. If you canceled by hand, run `cancel` under the old name, so that this is known.

**A new name still books everything again, with no warning,** in these cases:
- The file has been moved, renamed or copied, and hasn't been run from there under the old name. A file is known by its full path, with any links followed.
- The old journey was last run from another file, or the file is piped.
- The journey hasn't been run since petjourney began to remember files, or its memory has been deleted or is in another state folder.

**If a booking has gone, and no run canceled it, it's booked again,** even by a `book --csv` that you only run for the rows. The run first says on standard error that the booking is no longer at its provider.

**The memory goes by the journey's name, for one user of one machine.** So a copy of the file with the same name moves or cancels the same bookings. From another machine, user or state folder, a run only finds what the file's own providers list. If a journey was booked before petjourney had a memory, run it once before you edit it.

### Forget a provider that's gone for good
If an old provider may still have something and can't say, the run exits with 3, and names the event and the URL. Once you're sure that nothing stands there, find the journey's memory:

    $ grep -lF '"journey": "biscuit-to-lisbon"' "${XDG_STATE_HOME:-$HOME/.local/state}"/petjourney/*.json

While no run is going, delete the entry with that `url` from its `providers`, or set that entry's `references` to `{}`. Deleting the whole file also works, and is the way out if it's damaged, but that forgets the currency, every stray booking and every untold fee.

## What's proved, and what's only tested
The proofs cover the program's decisions, from when it has read your file and each reply until it puts the result into words. These are proved:

- A confirmed itinerary meets every gap and date in your file. Each event in it was booked by you, or its provider said that it was booked for that date.
- No confirmation is begun until every other event is held or booked on a date that fits.
- When something is confirmed, no possible itinerary that keeps the same bookings has better dates.
- A conflict is only reported if no itinerary is possible, and the lines that it shows can't all be met. The dates that `check` shows are exact, leaving providers aside.
- Each hold that a run asks for is closed, or else is in its result as a booking or as one that may still stand. The result also has each fee that comes with a cancellation, a release or a refusal.
- `book` never cancels a booking that's nonrefundable or from an earlier run, and no command cancels one whose event is now `booked_on` its date.
- `rebook` only begins a cancellation while a whole itinerary is held or booked without that booking. Each time that it chooses an itinerary, it cancels the least in fees of those that are still possible. That needn't be the least for the whole run.
- `rebook` and `cancel` only begin a cancellation if the fees, as quoted, stay within your allowance.
- Once `rebook` has sent the last cancellation that it needs, a signal only stops it if the new dates fall through.
- No hold is asked for until it has been noted for later runs, and a save has succeeded. If `book` finds an event's booking, it doesn't book that event again, and if it finds a stray one, it books nothing. Finding them is only tested.
- `--csv` gives one row for each event, with its booking, and prints none unless the itinerary is confirmed.

"Possible" goes by what providers have said in this run. It covers every real itinerary that keeps the bookings which can't be canceled, as long as providers follow PROVIDERS.md, events with different URLs don't compete, and no day comes free during the run. For `rebook`, it leaves out those that need an appointment which another of your bookings takes.

The rest is only tested. That includes:
- reading the command line and the file, telling which URLs are the same, and wording the result
- calling providers, trying again after a lost or broken reply, keeping to time limits and noticing a signal
- that a run ends, finds an itinerary if there is one, and goes on to cancel and confirm when it may
- the memory and the locks. So it's only tested that nothing is booked twice after a kill, an edit or a new name, and that each fee is told once and in the right currency.

The tests compare the search with one that tries every schedule. They also run the whole program against fake providers, with late, lost and broken replies, signals, sleep, kills, power cuts and edits between runs.

## How large a journey can be
These times are against local providers. A slow provider adds its delay to each call, and a slow disk adds to each request for a hold. A chain of 100 events books in about 3 seconds. The number of calls can grow with the square of a chain's length, and one of 300 takes minutes.

| Visits to one provider | Time | Calls to it |
|-|-|-|
| 6, in any order | under a second | up to about 700 |
| 8, in any order | 1 to 3 seconds | up to about 1,500 |
| 9, in any order | 10 to 20 seconds | up to about 2,300 |
| 10, in any order | 1 to 2 minutes | up to about 3,000 |
| 20, in an order that the gaps set | under a second | up to about 700 |

More than nine visits that can come in any order isn't practical, and **that limit counts across providers.** Six at each of two vets take about 6 seconds, and seven at each didn't finish in two minutes. Gaps that set their order help most. Ctrl-C has to wait while the search is working out its next dates.

Visits that nearly fit on day after day cost more, since each day has to be tried. The worst case found for six has them all within five days, at a vet with one appointment every day. That conflict takes about 6 seconds and 4,400 calls for a journey of two months, and over a minute for one of a year.

`rebook` puts off a chain of 100 in about 2 seconds, and eight visits to one provider in 3. `cancel` takes under a second for 100. When gaps change, `rebook` has to choose which bookings move:

| Change to a chain | Providers open | 28 events | 60 events | 100 events |
|-|-|-|-|-|
| One gap, or every gap alike | daily | under a second | under a second | under a second |
| Each gap by its own amount | daily | under a second | under a second | can be over 30 seconds |
| One gap, or every minimum alike | weekly | under a second | up to 4 seconds | up to 30 seconds |
| Every gap, so that nothing fits | weekly | a few seconds | a minute | not practical |

The time doubles with each separate choice, as when the gaps of unrelated pairs grow and either event of each could give way. Fifteen such choices take under a second, and 20 take about 20 seconds.
