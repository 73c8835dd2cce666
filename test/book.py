#!/usr/bin/env python3
"""Runs the built program against the demo's providers, over real HTTP."""
import datetime
import json
import os
import pathlib
import signal
import subprocess
import sys
import tempfile
import time

DEMO = pathlib.Path(__file__).resolve().parent.parent / "demo"
sys.dont_write_bytecode = True
sys.path.insert(0, str(DEMO))
from providers import Handler, Providers


def start(journey, calendars):
    """Starts new providers, and a run that books this journey with them and remembers no other."""
    os.environ["XDG_STATE_HOME"] = tempfile.mkdtemp(dir=os.getcwd())
    providers = Providers(calendars, 0)
    return providers, run_with(providers, journey)


def run_with(providers, journey, command="book", *options, errors="progress"):
    text = json.dumps(journey).replace(":8700/", f":{providers.server_port}/")
    pathlib.Path("move.json").write_text(text)
    with open(errors, "w") as progress:
        return subprocess.Popen([os.environ["PROGRAM"], command, "move.json", *options],
                                stdout=subprocess.PIPE, stderr=progress, text=True)


def finish(providers, run, exit_code, seconds=120):
    """Returns what the run printed, and each event's booked date. No hold may be left."""
    try:
        output, _ = run.communicate(timeout=seconds)
    finally:
        run.kill()
    assert run.returncode == exit_code, (run.returncode, output)
    live = [r for name in providers.calendars for r in providers.live(name).values()]
    assert all(r["status"] == "booked" for r in live), live
    assert len({r["event"] for r in live}) == len(live), live
    return output, {r["event"]: r["date"] for r in live}


def demo():
    return [json.loads((DEMO / name).read_text()) for name in ["biscuit.json", "calendars.json"]]


def day(number):
    return str(datetime.date(2027, 1, 1) + datetime.timedelta(number))


def chain(size, days, gap):
    """A journey whose events follow each other by this gap."""
    return {
        "journey": "long & winding?", "currency": "EUR", "earliest": day(0), "latest": day(days),
        "events": [{"name": f"e{i}", "provider": f"http://127.0.0.1:8700/e{i}"} for i in range(size)],
        "gaps": [{"from": f"e{i}", "to": f"e{i + 1}", **gap} for i in range(size - 1)],
    }


def the_demo_is_booked():
    output, booked = finish(*start(*demo()), 0)
    assert booked == {"vaccination": "2027-04-06", "certificate": "2027-05-12",
                      "flight": "2027-05-17", "boarding": "2027-05-18"}, booked
    for event, date in booked.items():
        assert f"  {date}  {event} " in output, output


def ctrl_c_releases_a_hold_that_is_on_its_way():
    journey, calendars = demo()
    calendars["vet"]["delay"] = 3
    providers, run = start(journey, calendars)
    while not providers.reservations["vet"] and run.poll() is None:
        time.sleep(0.01)
    run.send_signal(signal.SIGINT)
    output, booked = finish(providers, run, 3)
    assert booked == {} and output.startswith("Not finished: interrupted."), output


class BreaksEachFirstReply(Handler):
    """Acts on the first try of each call, and drops the connection partway through the body."""

    def end_headers(self):
        super().end_headers()
        call = (self.command, self.path)
        if call not in self.server.tried:
            self.server.tried.add(call)
            write = self.wfile.write
            self.wfile.write = lambda body: write(body[:min(5, len(body) - 1)])


class BreaksRepliesWithNoLength(BreaksEachFirstReply):
    def send_header(self, name, value):
        if name != "content-length":
            super().send_header(name, value)


def replies_that_break_off_are_asked_for_again():
    for handler in [BreaksEachFirstReply, BreaksRepliesWithNoLength]:
        journey, calendars = demo()
        os.environ["XDG_STATE_HOME"] = tempfile.mkdtemp(dir=os.getcwd())
        providers = Providers(calendars, 0)
        providers.RequestHandlerClass, providers.tried = handler, set()
        assert len(finish(providers, run_with(providers, journey), 0)[1]) == 4

        providers.tried.clear()
        output, left = finish(providers, run_with(providers, journey, "cancel", "--max-fees=680"), 0)
        assert left == {} and "Cancellation fees charged: 680.00 EUR" in output, output


def a_hundred_events_are_booked_put_off_and_canceled():
    # Each provider opens once a week, on its own day, so each hold unsettles the next.
    calendars = {f"e{i}": {"dates": [day(n) for n in range(3 * i % 7, 1000, 7)], "fee": i,
                           "refundable": i % 10 != 0} for i in range(100)}
    journey = chain(100, 1000, {"min_days": 2, "max_days": 5})
    providers, run = start(journey, calendars)
    _, booked = finish(providers, run, 0)
    assert booked == {f"e{i}": day(3 * i) for i in range(100)}, booked

    journey["events"][-1]["earliest"] = day(3 * 99 + 14)
    output, standing = finish(providers, run_with(providers, journey, "rebook"), 4)
    assert standing == booked and "would come to 4950.00 EUR" in output, output
    _, moved = finish(providers, run_with(providers, journey, "rebook", "--max-fees", "4950"), 0)
    assert moved == {f"e{i}": day(3 * i + 14) for i in range(100)}, moved
    output, left = finish(providers, run_with(providers, journey, "cancel", "--max-fees=4950"), 0)
    assert left == {} and "Cancellation fees charged: 4950.00 EUR" in output, output


def a_hundred_rows_are_printed_and_no_fee_is_lost_with_standard_error():
    calendars = {f"e{i}": {"dates": [day(i), day(i + 100)], "fee": 1.5} for i in range(100)}
    journey = chain(100, 200, {})
    providers, run = start(journey, calendars)
    finish(providers, run, 0)

    def run_csv(exit_code, errors, *arguments):
        run = run_with(providers, journey, *arguments, "--csv", errors=errors)
        rows = finish(providers, run, exit_code)[0].splitlines()[1:]
        assert rows == [f"{r['date']},{name},{reference},yes,1.50,EUR" for name in calendars
                        for reference, r in providers.live(name).items()], rows

    # A failed write only matters if there's something to tell.
    run_csv(0, "/dev/full", "book")
    journey["earliest"] = day(100)
    run_csv(3, "/dev/full", "rebook", "--max-fees", "150")
    run_csv(0, "progress", "book")
    assert "Cancellation fees charged: 150.00 EUR" in pathlib.Path("progress").read_text()
    run_csv(0, "progress", "book")
    assert pathlib.Path("progress").read_text() == ""


def ten_choices_of_a_booking_to_move_are_made():
    # Every other gap grows by a day, and either of its events could move. The first costs less.
    calendars = {f"e{i}": {"dates": [day(n) for n in range(250)], "fee": 1 + i % 2} for i in range(20)}
    journey = chain(20, 250, {"min_days": 10})
    providers, run = start({**journey, "earliest": day(5)}, calendars)
    finish(providers, run, 0)

    for at, gap in enumerate(journey["gaps"]):
        gap["min_days"] = 9 if at % 2 else 11
    _, moved = finish(providers, run_with(providers, journey, "rebook", "--max-fees", "10"), 0)
    assert moved == {f"e{i}": day(10 * i + 4 + i % 2) if i else day(0) for i in range(20)}, moved


def quote_for_new_gaps(size, old_gap, new_gaps):
    """Books a chain from 2027-04-06, changes these gaps, and returns the lines of rebook's quote."""
    calendars = {f"e{i}": {"dates": [day(n) for n in range(95, 590)], "fee": 10} for i in range(size)}
    journey = {**chain(size, 589, old_gap), "earliest": "2027-04-01"}
    providers, run = start(journey, calendars)
    finish(providers, run, 0)

    for at, gap in new_gaps.items():
        journey["gaps"][at].update(gap)
    output, _ = finish(providers, run_with(providers, journey, "rebook"), 4, seconds=10)
    moves = output.split("It would book:\n")[1].split("These bookings")[0]
    return output.splitlines()[0], [line.split()[:2] for line in moves.splitlines()]


def a_chain_is_quoted_in_seconds_when_its_gaps_change():
    reason, moves = quote_for_new_gaps(28, {"min_days": 7}, {13: {"min_days": 8}})
    assert "would come to 140.00 EUR" in reason and moves[0] == ["2027-07-14", "e14"], (reason, moves)
    assert moves == [[day(95 + 7 * i + 1), f"e{i}"] for i in range(14, 28)], moves

    shorter = {at: {"min_days": 6, "max_days": 6} for at in range(23)}
    reason, moves = quote_for_new_gaps(24, {"min_days": 7, "max_days": 7}, shorter)
    assert "would come to 230.00 EUR" in reason and moves[0] == ["2027-04-12", "e1"], (reason, moves)
    assert moves == [[day(95 + 6 * i), f"e{i}"] for i in range(1, 24)], moves


def a_hundred_bookings_move_and_then_stray():
    calendars = {f"e{i}": {"dates": [day(i)]} for i in range(100)}
    journey = chain(100, 100, {})
    old, run = start(journey, calendars)
    first, _ = finish(old, run, 0)

    moved = Providers(calendars, 0)
    moved.reservations = old.reservations
    old.shutdown()
    old.server_close()
    assert finish(moved, run_with(moved, journey), 0)[0] == first

    # The file now names no provider at all, so only the memory can say whom to ask.
    alone = {**journey, "events": [{"name": "e0", "booked_on": day(0)}], "gaps": []}
    output, _ = finish(moved, run_with(moved, alone), 2)
    strays = [line.split()[-1] for line in output.splitlines()[1:100]]
    assert strays == [f"http://127.0.0.1:{moved.server_port}/e{i}" for i in range(1, 100)], output


def a_new_name_is_refused_unless_the_file_is_piped():
    journey, calendars = demo()
    providers, run = start(journey, calendars)
    first, _ = finish(providers, run, 0)

    def run_piped(command, text):
        return subprocess.run([os.environ["PROGRAM"], command, "/dev/stdin"], input=text,
                              capture_output=True, text=True, timeout=60)

    # A piped run leaves the journey tied to its file, and isn't tied to anything itself.
    text = pathlib.Path("move.json").read_text()
    assert run_piped("book", text).stdout == first
    assert run_piped("cancel", text.replace(journey["journey"], "fido")).returncode == 0
    output, _ = finish(providers, run_with(providers, {**journey, "journey": "fido"}), 2)
    assert f"last run as the journey {journey['journey']}." in output, output


def two_years_of_near_misses_are_a_conflict():
    calendars = {f"e{i}": {"dates": [day(n) for n in range(i, 730, 2)]} for i in range(2)}
    output, booked = finish(*start(chain(2, 730, {"max_days": 0}), calendars), 1)
    assert booked == {} and "e1 can't be after e0" in output, output


def six_visits(vet_days, flight_days, gap, exit_code):
    """Books six visits to one vet, in any order, which each have this gap before a flight."""
    visits = [f"v{i}" for i in range(6)]
    journey = {
        "journey": "rex", "currency": "EUR", "earliest": day(0), "latest": day(60),
        "events": [{"name": visit, "provider": "http://127.0.0.1:8700/vet"} for visit in visits]
        + [{"name": "flight", "provider": "http://127.0.0.1:8700/air"}],
        "gaps": [{"from": visit, "to": "flight", **gap} for visit in visits],
    }
    calendars = {"vet": {"dates": [day(n) for n in vet_days]},
                 "air": {"dates": [day(n) for n in flight_days], "refundable": False}}
    began = time.time()
    result = finish(*start(journey, calendars), exit_code)
    assert time.time() - began < 30, "this takes a few seconds at most, even on a busy machine"
    return result


def six_visits_to_one_vet_are_booked():
    _, booked = six_visits(range(0, 60, 7), range(61), {"min_days": 21}, 0)
    assert booked == {**{f"v{i}": day(7 * i) for i in range(6)}, "flight": day(56)}, booked


def six_visits_in_five_days_are_a_conflict_before_every_flight():
    output, booked = six_visits(range(61), range(7, 61, 7), {"min_days": 1, "max_days": 5}, 1)
    assert booked == {} and f"v0 and v5 can't both be on {day(55)}" in output, output
    assert not any(f"v{i} isn't available" in output for i in range(6)), output


for check in [the_demo_is_booked, ctrl_c_releases_a_hold_that_is_on_its_way,
              replies_that_break_off_are_asked_for_again,
              a_hundred_events_are_booked_put_off_and_canceled,
              a_hundred_rows_are_printed_and_no_fee_is_lost_with_standard_error,
              ten_choices_of_a_booking_to_move_are_made, a_hundred_bookings_move_and_then_stray,
              a_chain_is_quoted_in_seconds_when_its_gaps_change,
              a_new_name_is_refused_unless_the_file_is_piped,
              two_years_of_near_misses_are_a_conflict, six_visits_to_one_vet_are_booked,
              six_visits_in_five_days_are_a_conflict_before_every_flight]:
    began = time.time()
    check()
    print(f"{check.__name__}: {time.time() - began:.1f} s")
