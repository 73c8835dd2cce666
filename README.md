# petjourney

Books the appointments, papers and flights for a pet's move, when each has to fall within a window set by the others. It asks every provider for a date at once, narrows the other windows with each temporary hold, and backs up when an offer leaves no room. It prints the best itinerary that fits, confirmed, or else the requirements that conflict, along with any cancellation fees.

The best itinerary is the one whose last event is earliest. A tie goes to the earliest date for the first event in the file, then for the second, and so on. Keeping a booking that's already made comes before all of that.

## Try it

    stet build
    python3 demo/providers.py demo/calendars.json &    # pretend providers, for ten minutes
    tmp/main check demo/biscuit.json                   # shows each window, and calls nobody
    tmp/main book demo/biscuit.json

Progress goes to standard error. The result has a provider's reference for each booking, shortened here:

    Confirmed itinerary:
      2026-11-12  microchip    booked by you
      2027-04-06  vaccination  free to cancel             b6a58351-…-2-1
      2027-05-12  certificate  25.00 EUR to cancel        b6a58351-…-3-3
      2027-05-17  flight       640.00 EUR, nonrefundable  b6a58351-…-4-4
      2027-05-18  boarding     15.00 EUR to cancel        b6a58351-…-5-3
    Cancellation fees charged: none

**`book` can pay fees, and has no allowance.** If a provider refuses to confirm a hold, `book` searches again, and may cancel a refundable booking that this run made. If nothing fits any more, it cancels all of those. It never cancels a booking that's nonrefundable or from an earlier run, but names it in the conflict if it's in the way. So with two nonrefundable events, you can pay for the first and then be refused the second.

| Exit code | Meaning |
|-|-|
| 0 | The itinerary is confirmed, `cancel` has canceled every booking, or `check` found room for one. |
| 1 | The requirements conflict. |
| 2 | The command line or the journey file is wrong, the file no longer fits what's booked or has a new name, or the journey can't be locked or remembered. |
| 3 | It didn't finish, because of a provider, Ctrl-C, another run or a failed write. Run it again, and it keeps what's booked and carries on. |
| 4 | `rebook` or `cancel` stopped, because the fees would be over your allowance. |

## The journey file
[demo/biscuit.json](demo/biscuit.json) is an example.

| Field | Meaning |
|-|-|
| `journey` | A name that no other journey has. Providers know the bookings by this and the event's name. |
| `currency` | What providers quote their fees in. |
| `earliest`, `latest` | The dates between which events may be booked. An event can give its own instead. |
| `events` | Each has a `name`, and either the URL of a `provider` ([PROVIDERS.md](PROVIDERS.md)) or a `booked_on` date if you've arranged it yourself. |
| `gaps` | The event `to` comes `min_days` to `max_days` after the event `from`, both included. The defaults are 0 and no limit, and a negative number means before. |

## The itinerary as a spreadsheet

    tmp/main book demo/biscuit.json --csv > biscuit.csv

With `--csv`, `book` and `rebook` print a confirmed itinerary as one row for each event, by date and then by name:

    date,event,reference,refundable,cancellation_fee,currency
    2026-11-12,microchip,,,,
    2027-04-06,vaccination,b6a58351-…-2-1,yes,0.00,EUR
    2027-05-12,certificate,b6a58351-…-3-3,yes,25.00,EUR
    2027-05-17,flight,b6a58351-…-4-4,no,640.00,EUR
    2027-05-18,boarding,b6a58351-…-5-3,yes,15.00,EUR

- `cancellation_fee` is what canceling that booking would cost. The last four fields are empty for an event that's `booked_on` a date.
- **What the run canceled, and the fees that it was charged, go to standard error.** They're told once, so don't discard it.
- A run with no confirmed itinerary writes nothing to standard output, and its usual report goes to standard error. Exit codes are the same as without `--csv`.
- The text is UTF-8. A field with a comma or a double quote is quoted. Names and references are otherwise as the usual itinerary shows them, so a spreadsheet may take one that begins with `=` for a formula. Import those columns as text.

## Moving a journey, or calling it off

    tmp/main rebook demo/biscuit.json --max-fees 680    # after you've edited the file
    tmp/main cancel demo/biscuit.json --max-fees 680

`--max-fees` is your allowance for this run's cancellations, in the file's currency, and is 0 by default. Before each cancellation, what the run has already paid is added to the quoted fees of all that still have to go. If that's too much, it releases its holds and exits with 4, so run it with no allowance to see what a move would cost. If the move is free, it's made.

    Stopped, because the fees would come to 680.00 EUR, and you allowed 0.00 EUR.
    It would cancel:
      2027-04-28  certificate  25.00 EUR to cancel        b6a58351-…-2-2
      2027-05-03  flight       640.00 EUR, nonrefundable  b6a58351-…-3-1
      2027-05-04  boarding     15.00 EUR to cancel        b6a58351-…-4-1
    It would book:
      2027-05-12  certificate  25.00 EUR to cancel
      2027-05-17  flight       640.00 EUR, nonrefundable
      2027-05-18  boarding     15.00 EUR to cancel

**`rebook`** books the file as `book` does, but may cancel bookings to make room, even a nonrefundable one, for its whole price. It picks the itinerary that cancels the least in fees, then the fewest bookings, and then has the best dates, so a journey that still fits is left alone. Stray bookings (see below) always go. It holds the whole new itinerary first, then cancels one booking at a time, the lowest fee first and then by date and name, and only then confirms. If no itinerary fits, it cancels nothing more. If a confirmation is refused, it searches again by the same rules, and may cancel what it has just booked.

**`cancel`** cancels every booking of the journey, stray ones too, in the same order, whatever the gaps and dates say. If it finds none, it says so on standard error, and exits with 0.

- **Mark a visit that has already happened as `booked_on` its date,** in place of its `provider`. Neither command then cancels it. Otherwise they can't tell it from one that's still to come.
- **Your bookings stand while `rebook` searches, so an appointment that one takes is unavailable to other events.** It won't move the microchip into the vaccination's appointment, even if the vaccination is moving too. So it may choose later dates or higher fees, or report a conflict, where canceling first would have left room.
- If a cancellation is declined or gets no answer, nothing more is canceled or confirmed, and the exit is 3. Run it again to carry on.
- Nothing is canceled after Ctrl-C, SIGTERM or SIGHUP, which stop the run with exit 3. **But once `rebook` has sent the last cancellation that its plan needs, it says that it's finishing, and confirms that plan.** If the plan then falls through, it looks for no other, releases its holds and exits with 3.
- However a run ends, "These bookings were canceled:" lists what it canceled.

## Changing the file after booking
`book` remembers a journey between runs, even runs that were killed. It holds, confirms and cancels nothing, and exits with 2, if the journey has been renamed (see below), and in two other cases:

- **A booking is stray:** the file no longer has an event of its name at its provider. Run `rebook`, cancel it with its provider, or put the file back. It isn't stray if the event is now `booked_on` that date, or if the event's new URL lists the same reference, so that the provider has only moved.
- **The currency has changed,** while a booking stands or a fee is still untold. Every amount is then shown in the old currency. This stops `rebook` and `cancel` too.

Holds under an old name or at an old provider are released. A fee that a run was charged and never printed is among the fees of the next run that can learn it. It's only repeated if that run dies as it prints, or says that it couldn't print or save.

**If a booking has gone, and no run canceled it, it's booked again,** even by a `book --csv` that you only run for the rows. The run first says so on standard error, as in `flight: booking REF is no longer at its provider`. A provider that has only moved doesn't count.

**The memory goes by the journey's name, for one user of one machine.** From another machine, user or state folder, a run only finds what the file's own providers list. A journey that was booked before petjourney had a memory is remembered from its next run, so run it once before you edit it.

### Renaming a journey
A new name is a new journey, so petjourney remembers the file that each was last run from, by its full path with any links followed. If that file now has another name in it, while the old journey is remembered to have anything that may be held or booked, `book`, `rebook` and `cancel` call no provider, and exit with 2:

    Nothing was booked or canceled, because this file was last run as the journey rex.
    Put that name back, or save a new journey in a file of its own.

Once `cancel` has canceled the old journey, the file may have any name, unless a booking still stands whose event is now `booked_on` its date. If you canceled by hand, run `cancel` under the old name, so that this is known. **A new name still books everything again, with no warning, if:**
- the file has been moved, renamed or copied, and hasn't been run from there under the old name
- the old journey was last run from another file
- the file is piped, since that isn't remembered
- the journey hasn't been run since petjourney began to remember files, or its memory has been deleted or is in another state folder.

### Forgetting a provider that's gone for good
If an old provider may still have something and can't say, the run exits with 3, and names the event and the URL. Once you're sure that nothing stands there, find the journey's memory:

    grep -lF '"journey": "biscuit-to-lisbon"' "${XDG_STATE_HOME:-$HOME/.local/state}"/petjourney/*.json

While no run is going, delete the entry with that `url` from its `providers`, or set that entry's `references` to `{}`. Deleting the whole file also works, and is the way out if it's damaged, but that forgets the currency, every stray booking and every untold fee.

## Several visits to one provider
Events with the same provider URL may compete for its appointments, so they ask it one at a time, and swap days where that helps. The provider may have several appointments on a day, or different days for different events. If there aren't enough, the conflict has lines such as:

    vaccination and microchip can't both be on 2027-04-06

**Events with different URLs are taken not to compete,** so give every visit to one vet the same URL. The case of the host, a default port and a final slash make no difference.

## What's proved, and what's only tested
The proofs start from the journey file once it's parsed, and from each reply once it's read. They end at the result, before it's put into words. They don't say that a run ends, or that it doesn't give up on a provider too soon.

Below, an itinerary is *possible* if it meets the file, keeps every booking that can't be canceled, and needs nothing that a provider has passed over in this run. That covers every real itinerary as long as providers follow [PROVIDERS.md](PROVIDERS.md), events with different URLs don't compete, and no day comes free during the run. For `rebook`, it also leaves out those that need an appointment which another event's booking takes. Once `rebook` has canceled a booking, its day no longer counts as passed over if the plan has to change.

**The itinerary**
- If a file is accepted, the requirements ask for exactly its dates and gaps.
- A confirmed itinerary meets every gap and date, and each event is booked for its date in it. `book` only exits with 0 for one, and so does `rebook`.
- An event only counts as held or booked once its provider has said so, for that date and on those terms, or if the file says that you booked it.
- Whenever something is confirmed, no possible itinerary that keeps the same bookings has better dates, whichever replies came first.
- `check` shows each event's earliest and latest date exactly, leaving providers aside.

**Conflicts**
- A conflict is only reported if no itinerary is possible, and the lines that it shows can't all be met. That goes for `check` too.
- Each line is from the file, is a booking that can't be canceled, or comes from a provider's reply.
- An event only "isn't available" on a day that its provider passed over while no other event had that day there. Two kinds of booking aren't counted, so the day may be taken by one of your own: any booking during `rebook`, and one whose event is now `booked_on` its date.
- Events only "can't both be on" a day if one was passed over while the others had it.

**Holds, bookings and fees**
- No confirmation is begun until every other event has a date that fits, with over a minute left on each hold.
- While a nonrefundable confirmation is under way, no other event is released or canceled. If it gets no answer, that lasts until its provider says what became of it, or for a minute from when it was sent.
- `book` never cancels a booking that's nonrefundable, or from an earlier run. It only cancels any other for a conflict, or if no possible itinerary could keep it along with those that the plan keeps. A run that's stopping goes by its last plan.
- Each new plan of `book` or `rebook` cancels the least in fees, and then the fewest bookings, of the itineraries that are possible at that moment. That needn't be the least for the whole run, since a provider may yet turn the plan down.
- A hold whose plan was abandoned is released at its next turn, unless a nonrefundable confirmation is undecided, or a cancellation by `rebook` may still land. No request, hold or booking is forgotten until its provider has closed it, and the result lists any that's left. An event isn't asked for again until then.
- A fee that comes with a cancellation, a release or a refused confirmation is in the result. The planner records each once, and no others.
- After recovery (see below), providers only get the calls that these rules cover, and no reply is skipped.

**`rebook` and `cancel`**
- They may cancel each booking that recovery found, except one whose event is now `booked_on` its date. They only cancel one that the plan has no place for, one at a time, and begin none once the run is stopping. They only exit with 0 once all such bookings have gone.
- `rebook` only begins a cancellation while every event is held or booked on a date that fits, without that booking, and with over a minute left on each hold. No hold is let go until it's answered, or for a minute if it isn't.
- A cancellation is only begun if what this run's cancellations were charged, and the quoted fees of all that have to go, are within the allowance. A provider can still charge more than it quoted.
- The lowest fee goes first, and then the date and the name decide.
- A conflict only says that an event "is already booked" for a `booked_on` date in the file.
- Nothing is confirmed until every booking that has to go has gone, or while its own event has a booking.
- A booking only counts as canceled if its provider says so, and any other answer stops the run. The result has each one as canceled, standing or in doubt.
- No cancellation is sent until the memory has been told to ask for its fee, and a save has succeeded.
- Once `rebook` has sent the last cancellation that its plan needs, a signal only stops it if a confirmation is refused, or a hold can't be had again for its day. After such a signal it makes no other plan, and if that one falls through, it asks for no more holds. Any other signal stops the run, unless it has canceled something and begun to confirm its plan.

**`--csv`**
- Each of the file's events has one row, and there are no others. It has the event's `booked_on` date, or else the date, reference and terms of a booking that the result has for it. Rows go by date, and then by name.
- Once the file is read, a run only writes to standard output if its itinerary is confirmed, and then writes the rows once. It only exits with 0 if that write succeeded.
- The part that calls providers is given the same command and allowance with or without the option, and isn't told of it.

**Running again**

A run begins with *recovery*, which asks the providers what earlier runs left. If an event has since been renamed, dropped, given another URL or marked `booked_on`, it asks that event's old provider too. **It's only tested that an old provider's answer, or its failure to answer, is taken into account.** So finding a stray booking is only tested, and what's done once it's found is proved.

- No provider is called until the file has passed the check for a new name. What that check refuses is only tested.
- Recovery holds, confirms and cancels nothing. At each provider that gives its list, it releases every hold that's listed or remembered, even if another release or provider fails.
- If the file's providers show the journey partly done, or the last run is marked as unsettled, it first waits and lists again.
- `book` keeps each booking that it finds, so that event isn't booked again.
- The run books and cancels nothing if a provider can't give its list, or a release isn't settled. Nor does `book` or `rebook` if an event has two bookings at its provider. The result says what was found.
- Nor does the run go on if it found a booking or a fee, and the remembered currency isn't the file's.
- A booking that's found under an old name or at an old provider is stray, unless its event is `booked_on` that date. A stray booking stops `book`.
- No hold is asked for until its reference has been added to the memory and a save has succeeded.
- The reply to a confirmation, a release or a cancellation only makes the memory forget a reference if it closed with no fee. One with a fee is only forgotten at the end of a run whose report was written.

The rest is only tested:
- Reading the allowance, parsing the file, accepting a good one, telling which URLs are the same, sending each call to the right one over HTTP, reading the clocks and printing the result.
- Reading `--csv`, turning the rows into text, that they agree with the usual itinerary, and that standard error has the rest of the report.
- That any call is sent again if its reply is lost or breaks off, within four tries and 30 seconds.
- That a confirmation, or a cancellation by `rebook`, isn't sent again after its 30 seconds, even if the machine slept. That a signal reaches the planner, stops the run cleanly, and holds back a cancellation that's waiting for its save. That a `rebook` which says it's finishing cancels nothing more, and does go on to confirm.
- That `rebook` and `cancel` do go on to cancel when they may, and the lists that they show of what they would do.
- That a run ends, and with an itinerary if there is one. That a conflict has no needless line, and the order in which holds are confirmed.
- The memory itself: that it's saved and read back whole, that it leaves the file's events as they are, which events it takes for old ones, that a new URL takes over from an old one, and that a booking is named and dropped once it's no longer listed. So it's only tested, as a whole, that an edited file books nothing twice, and that each fee is told once and in the right currency.
- That a renamed journey is refused, and that `cancel` says when it found nothing.
- That the lock keeps a second run out, that a killed run stays marked as unsettled, that recovery's wait is 30 seconds, and that providers list what an earlier run left. So it's only tested, as a whole, that running again books nothing twice.

The tests compare the search and a whole rebooking with one that tries every schedule, and the least fees for a long chain with a model. They run the whole program against fake providers with late, lost and broken replies, signals, sleep, kills, power cuts, and edits and new names between runs.

## What's practical
These times are against local providers. A chain of 100 events books in about 3 seconds. The number of calls can grow with the square of a chain's length, and one of 300 takes minutes. Each request for a hold waits for the memory to be saved, which took a third of a millisecond here, so a disk that's slow to sync adds to these times.

| Visits to one provider | Time | Calls to it |
|-|-|-|
| 6, in any order | under a second | up to about 700 |
| 8, in any order | 1 to 3 seconds | up to about 1,500 |
| 9, in any order | 10 to 20 seconds | up to about 2,300 |
| 10, in any order | 1 to 2 minutes | up to about 3,000 |
| 20, in an order that the gaps set | under a second | up to about 700 |

More than nine visits that can come in any order isn't practical, and **that limit counts across providers.** Six at each of two vets take about 6 seconds, and seven at each didn't finish in two minutes. Ctrl-C has to wait while the search is working out its next plan. Gaps that set their order help most. A slow provider adds its delay to each call.

`rebook` puts off a chain of 100 in about 2 seconds, and eight visits to one provider in 3. `cancel` takes under a second for 100. When gaps change, `rebook` has to choose which bookings move, and it chooses again whenever a provider turns a day down:

| Change to a chain | Providers open | 28 events | 60 events | 100 events |
|-|-|-|-|-|
| One gap, or every gap alike | daily | under a second | under a second | under a second |
| Each gap by its own amount | daily | under a second | under a second | can be over 30 seconds |
| One gap, or every minimum alike | weekly | under a second | up to 4 seconds | up to 30 seconds |
| Every gap, so that nothing fits | weekly | a few seconds | a minute | not practical |

The time doubles with each separate choice, as when the gaps of unrelated pairs grow and either event of each could give way. Fifteen such choices take under a second, and 20 take about 20 seconds.

Visits that nearly fit on day after day cost more, since each day has to be tried. The worst case found for six has them all within five days, at a vet with one appointment every day. That conflict takes about 6 seconds and 4,400 calls for a journey of two months, and over a minute for one of a year.
