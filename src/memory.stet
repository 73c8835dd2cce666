// What's remembered of a journey between runs: each reference that may be held or booked, or have
// a fee that the user hasn't been told of, with the event and the URL that it was asked under. The
// providers say what has become of it, and dispatch.stet keeps it in step with each call.
import io
import json { Json }
import semaphore { Semaphore }
import system
import tasks
import ./former_events { Recalled }
import ./journeys { Event, Journey, Name }

// A user may edit this file, to forget a provider that's gone for good.
data MemoryFile {
  journey: Text,
  last_run_from: Text? = none,  // the journey file's full path
  currency: Name,
  providers: List<Entry>,
}

MemoryFile is Json { is_saved = true }

data Entry { event: Name, url: Text, references: Map<Text, Standing> }

type Standing =
  | in_doubt  // it may be anything, and if it has closed, that may have cost a run a fee
  // a run ended with it booked, and none has begun to cancel it, so no run can have
  | booked

pub type Ledger {
  file: Path,
  last_run_from: Text?,
  pub readonly recalled: Recalled,
  references: List<Map<Text, Standing>>,  // for each event
  version: Int = 0,                       // goes up with each change
  saved_version: Int = 0,
}

pub shared port Memory = Ledger {
  currency,
  set_currency,
  references_of,
  bookings_of,
  doubts_of,
  add,
  add_listed,
  forget,
  forget_unlisted_bookings,
  mark_as_booked,
  mark_as_in_doubt,
  versions,
  snapshot,
  mark_as_saved,
}

pub shared port Saves = Semaphore

pub data Unusable { reason: Text }

// Reads what earlier runs saved, and saves it again, to be sure that this run can. `run_from` is
// none if the journey was piped.
pub fn recall(file: Path, journey: Journey, run_from: Text?) -> Ledger fails Unusable {
  claim if succeeds { identical(result.recalled.journey, journey) }

  var ledger = Ledger {
    file,
    last_run_from: run_from,
    recalled: Recalled { journey, currency: journey.currency },
    references: List.filled(journey.events.size, Map()),
  }

  if read(file) is some(saved) {
    ledger.last_run_from = run_from else saved.last_run_from
    for entry in saved.providers {
      if entry.references.is_empty() { continue }
      ledger.take_in(entry)
      ledger.set_currency(saved.currency)
    }
  }

  write(ledger.snapshot())
  ledger
}

// Whether the journey was last run from this file, and has anything that may be held or booked.
pub fn is_tied_to(file: Path, journey_file: Str) -> Bool fails Unusable {
  saved = read(file) else return false
  saved.last_run_from == journey_file
    and saved.providers.any(entry => not entry.references.is_empty())
}

fn read(file: Path) -> MemoryFile? fails Unusable {
  saved = io.read(file) catch e {
    if e.reason is :missing { return none }
    fail Unusable { reason: "{e}" }
  }

  json.decode_saved<MemoryFile>(saved) catch e { fail Unusable { reason: "{file}: {e}" } }
}

// An entry that the journey file has no event for becomes a former event.
fn Ledger.take_in(edit self, entry: Entry) {
  event = @recalled.find(entry.event, entry.url) else {
    // The URL was in a journey file when a run saved it.
    site = journeys.site_at(system.any_setting(entry.url)) else fail Unusable {
      reason: "{@file}: the provider of {entry.event} isn't an http or https URL",
    }

    @recalled.former.push(Event { name: entry.event, source: :provider(site, entry.url) })
    @references.push(Map())
    @references.size - 1
  }

  @take_over(event, entry.references)
}

fn Ledger.currency(self) -> Text { @recalled.currency }

fn Ledger.set_currency(edit self, currency: Str) { @recalled.currency = currency }

fn Ledger.references_of(self, event: Size) -> List<Text> { @references[event].keys() }

fn Ledger.bookings_of(self, event: Size) -> List<Text> { @references_that_are(:booked, event) }

fn Ledger.doubts_of(self, event: Size) -> List<Text> { @references_that_are(:in_doubt, event) }

fn Ledger.references_that_are(self, standing: Standing, event: Size) -> List<Text> {
  @references_of(event).filter(reference => @references[event].get(reference) == standing)
}

fn Ledger.add(edit self, event: Size, reference: Str) {
  if not @references[event].has(reference) { @set(event, reference, :in_doubt) }
}

// A URL that lists a reference from another is the same provider, so it takes over all that the
// other had. Otherwise both would be asked, and a fee would count twice.
fn Ledger.add_listed(edit self, event: Size, listed: [Text]) {
  for other in 0..@references.size {
    is_namesake = other != event and @recalled.name_of(other) == @recalled.name_of(event)
    if is_namesake and listed.any(reference => @references[other].has(reference)) {
      @take_over(event, replace(edit @references[other], Map()))
    }
  }

  for reference in listed { @add(event, reference) }
}

fn Ledger.mark_as_booked(edit self, event: Size, reference: Str) { @set(event, reference, :booked) }

fn Ledger.mark_as_in_doubt(edit self, event: Size, reference: Str) {
  @set(event, reference, :in_doubt)
}

fn Ledger.set(edit self, event: Size, reference: Str, standing: Standing) {
  @references[event][reference] = standing
  @version += 1
}

fn Ledger.take_over(edit self, event: Size, references: Map<Text, Standing>) {
  for reference, standing in references { @set(event, reference, standing) }
}

fn Ledger.forget(edit self, event: Size, reference: Str) {
  @references[event].retain((known, _) => known != reference)
  @version += 1
}

// Forgets the bookings that the provider no longer lists. No run is to blame for their fees.
fn Ledger.forget_unlisted_bookings(edit self, event: Size, listed: [Text]) {
  @references[event].retain((known, standing) => standing is :in_doubt or listed.has(known))
  @version += 1
}

// ## Saving

data Snapshot { file: Path, contents: MemoryFile, version: Int }

fn Ledger.snapshot(self) -> Snapshot {
  var entries = List<Entry>()
  for at, references in @references {
    event = @recalled.event(at)
    if event.source.url() is some(url) and not references.is_empty() {
      entries.push(Entry { event: event.name, url, references })
    }
  }

  contents = MemoryFile {
    journey: @recalled.journey.name,
    last_run_from: @last_run_from,
    currency: @recalled.currency,
    providers: entries,
  }

  Snapshot { file: @file, contents, version: @version }
}

fn Ledger.versions(self) -> (Int, Int) { (@version, @saved_version) }

fn Ledger.mark_as_saved(edit self, version: Int) { @saved_version = version }

fn write(snapshot: Snapshot) fails Unusable {
  io.save_private(snapshot.file, json.pretty(json.encode(snapshot.contents)) + "\n") catch e {
    fail Unusable { reason: "{e}" }
  }
}

// Returns once every change so far is on the disk. Saves take turns, so that an older one can't
// land last, and the tasks that waited for one then share the next.
pub fn save() fails Unusable {
  (wanted, _) = Memory.versions()
  semaphore.with_permit(Saves, () => {
    (_, saved) = Memory.versions()
    if saved >= wanted { return }
    snapshot = Memory.snapshot()
    write(snapshot)
    Memory.mark_as_saved(snapshot.version)
  }) catch tasks.CancelReason(_) {
    fail Unusable { reason: "the save was canceled" }
  }
}
