"""Pretend providers that follow PROVIDERS.md. They listen on this machine for ten minutes.

    python3 demo/providers.py demo/calendars.json
"""
import json
import sys
import threading
import time
from http.server import BaseHTTPRequestHandler, ThreadingHTTPServer
from urllib.parse import parse_qs, urlsplit

HOLD_SECONDS = 900


class Providers(ThreadingHTTPServer):
    request_queue_size = 1024

    def __init__(self, calendars, port):
        super().__init__(("127.0.0.1", port), Handler)
        self.calendars = calendars
        self.reservations = {name: {} for name in calendars}
        self.lock = threading.Lock()
        threading.Thread(target=self.serve_forever, daemon=True).start()

    def live(self, name):
        """Returns one provider's holds and bookings, by reference."""
        for reservation in self.reservations[name].values():
            if reservation["status"] == "held" and reservation["expiry"] <= time.time():
                reservation["status"] = "closed"
        return {ref: r for ref, r in self.reservations[name].items() if r["status"] != "closed"}

    def hold(self, name, reference, request):
        taken = {reservation["date"] for reservation in self.live(name).values()}
        if reference not in self.reservations[name]:
            free = [date for date in self.calendars[name]["dates"]
                    if request["earliest"] <= date <= request["latest"] and date not in taken]
            if not free:
                return {"status": "unavailable"}
            self.reservations[name][reference] = {
                **request, "status": "held", "date": min(free), "expiry": time.time() + HOLD_SECONDS}
        return self.state(name, reference)

    def act(self, name, reference, action):
        status = self.live(name).get(reference, {}).get("status")
        reservation = self.reservations[name].setdefault(reference, {"status": "closed"})
        if (action, status) == ("confirm", "held"):
            reservation["status"] = "booked"
        elif (action, status) == ("release", "held"):
            reservation["status"] = "closed"
        elif (action, status) == ("cancel", "booked"):
            reservation.update(status="closed", charged=self.calendars[name].get("fee", 0))
        return self.state(name, reference)

    def state(self, name, reference):
        reservation, calendar = self.reservations[name][reference], self.calendars[name]
        if reservation["status"] == "closed":
            return {"status": "closed", "fee_charged": reservation.get("charged", 0)}
        state = {"status": reservation["status"], "date": reservation["date"],
                 "refundable": calendar.get("refundable", True),
                 "cancellation_fee": calendar.get("fee", 0)}
        if reservation["status"] == "held":
            state["seconds_left"] = int(reservation["expiry"] - time.time())
        return state

    def list(self, name, query):
        return [{"reference": reference, "status": r["status"]}
                for reference, r in self.live(name).items()
                if [r["journey"]] == query["journey"] and [r["event"]] == query["event"]]


class Handler(BaseHTTPRequestHandler):
    def answer(self):
        url = urlsplit(self.path)
        name, _, *rest = url.path.strip("/").split("/")
        body = self.rfile.read(int(self.headers.get("content-length", 0)))
        with self.server.lock:
            if self.command == "PUT":
                result = self.server.hold(name, rest[0], json.loads(body))
            elif self.command == "POST":
                result = self.server.act(name, *rest)
            else:
                result = self.server.list(name, parse_qs(url.query))
        if self.command == "PUT":
            time.sleep(self.server.calendars[name].get("delay", 0))
        reply = json.dumps(result).encode()
        self.send_response(200)
        self.send_header("content-length", str(len(reply)))
        self.send_header("connection", "close")
        self.end_headers()
        self.wfile.write(reply)

    do_GET = do_PUT = do_POST = answer

    def log_message(self, *_):
        pass


if __name__ == "__main__":
    with open(sys.argv[1]) as file:
        Providers(json.load(file), 8700)
    time.sleep(600)
