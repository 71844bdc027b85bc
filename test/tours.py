"""Sets up a tour in the built server, for the scripts in this folder."""
import datetime

from service import ADMIN, OK, call, timed


def need(model, quantity=1, label=None, kind="microphone", alternatives=()):
    return {"label": label or model, "kind": kind, "quantity": quantity, "model": model,
            "alternatives": list(alternatives)}


def days_after(first, days):
    return first + datetime.timedelta(days=days)


class Party:
    """A party to a tour. Its methods take a path under that tour's."""

    def __init__(self, tour_path, added):
        self.tour_path, self.id, self.token = tour_path, added["id"], added["token"]

    def call(self, method, path, body=None, status=OK, key=None):
        return call(self.token, method, self.tour_path + path, body, status, key)

    def timed(self, method, path, body=None, key=None):
        return timed(self.token, method, self.tour_path + path, body, key)

    def offer(self, show, quantities, status=OK):
        """`quantities` has a number for each model."""
        offers = [{"model": model, "quantity": quantity} for model, quantity in quantities.items()]
        return self.call("PATCH", f"/shows/{show}/offers", {"offers": offers}, status)

    def quote(self, prices):
        """`prices` has the handling and the daily price for each model."""
        rates = [{"model": model, "handling_cents": handling, "day_cents": day}
                 for model, (handling, day) in prices.items()]
        self.call("PUT", "/rates", {"rates": rates})

    def answer(self, line, confirmed):
        self.call("PUT", f"/lines/{line}/answer", {"confirmed": confirmed}, [204])

    def order(self, total_cents, status=(201,)):
        return self.call("POST", "/orders", {"total_cents": total_cents}, status)

    def orders(self):
        """Returns each order in full."""
        return [self.call("GET", f"/orders/{order['id']}") for order in self.call("GET", "/orders")["items"]]

    def lines(self):
        return [line for order in self.orders() for line in order["lines"]]


class Tour:
    """A new tour, with an engineer who adds everyone else, and one venue."""

    def __init__(self):
        self.path = f"/tours/{call(ADMIN, 'POST', '/tours', {'name': 'Long'})['id']}"
        self.engineer = self.appoint("Ann")
        self.venue = self.invite("venue")

    def appoint(self, name):
        return Party(self.path, call(ADMIN, "POST", f"{self.path}/engineers", {"name": name}))

    def invite(self, role):
        return Party(self.path, self.engineer.call("POST", "/parties", {"name": role, "role": role}))

    def shut_out(self, party):
        self.engineer.call("DELETE", f"/parties/{party.id}/token")

    def send_list(self, needs):
        self.engineer.call("PUT", "/list", {"needs": needs})

    def book(self, date):
        return self.engineer.call("POST", "/shows", {"date": str(date), "venue_id": self.venue.id})["id"]

    def cancel_line(self, line):
        self.engineer.call("DELETE", f"/lines/{line}")

    def give_back_all(self):
        """Returns the surplus, once it has been given back with no change to the gaps."""
        engineer = self.engineer
        gaps = engineer.call("GET", "/gaps")
        surplus = engineer.timed("GET", "/surplus")
        print(f"         {len(surplus['lines'])} lines", flush=True)
        assert engineer.timed("POST", "/releases", {"saving_cents": surplus["saving_cents"]}) == surplus
        assert engineer.timed("GET", "/surplus")["lines"] == []
        assert engineer.timed("GET", "/gaps") == gaps
        return surplus
