#!/usr/bin/env python3
"""Orders and releases while others write. Holding one up takes a real lock, which a scene can't keep."""
import concurrent.futures
import itertools
import threading

from pauses import BEFORE_ORDERING, BEFORE_RELEASING, WHILE_ORDERING, WHILE_RELEASING, at_line
from service import running
from tours import Tour, need

TOTAL = 11000


class GapTour(Tour):
    """The venue has the SM57 on April 1 to 20, and North is cheapest for the SM58.

    Ann is the engineer who added them all. Bo is another, who outlasts her if she's shut out.
    """

    def __init__(self):
        super().__init__()
        self.bo, self.club = self.appoint("Bo"), self.invite("venue")
        self.north, self.south = self.invite("firm"), self.invite("firm")
        self.send_list([need("SM58"), need("SM57")])
        self.shows = [self.book(f"2035-04-{day:02}") for day in range(1, 21)]
        for show in self.shows:
            self.venue.offer(show, {"SM57": 1})
        self.north.quote({"SM58": (1000, 500)})
        self.south.quote({"SM58": (2000, 500)})

    def offer(self, model, quantity, day=1):
        self.venue.offer(self.shows[day - 1], {model: quantity})

    def move(self, status=200, **to):
        self.engineer.call("PATCH", f"/shows/{self.shows[0]}", to, [status])

    def move_away_and_back(self):
        """The first show ends up where it was, but without its offers."""
        self.move(venue_id=self.club.id)
        self.move(venue_id=self.venue.id)

    def order(self, engineer):
        return engineer.order(TOTAL, [201, 409])

    def lines(self):
        return self.bo.lines()


def try_busy_tour():
    tour, done = GapTour(), threading.Event()

    def repeat(write):
        for turn in itertools.count():
            write(turn)
            if done.is_set():
                return turn

    writes = [
        lambda turn: tour.south.quote({"SM58": (2000 + turn, 500)}),
        lambda turn: tour.north.quote({"SM58": (1000, 500), "D112": (turn, 500)}),
        lambda turn: tour.offer("SM57", 1 + turn % 2),
    ]
    refused = 0
    with concurrent.futures.ThreadPoolExecutor(len(writes)) as pool:
        writers = [pool.submit(repeat, write) for write in writes]
        try:
            for _ in range(50):
                placed = tour.order(tour.engineer).get("orders", [])
                refused += not placed
                for order in placed:
                    [line] = tour.engineer.call("GET", f"/orders/{order['id']}")["lines"]
                    tour.cancel_line(line["id"])
        finally:
            done.set()
    print(f"{refused} of 50 orders were refused, beside {[writer.result() for writer in writers]} writes")
    assert refused == 0


def try_racing_moves():
    tour = GapTour()

    def move(show, day):
        reply = tour.engineer.call("PATCH", f"/shows/{show}", {"date": f"2035-05-{day:02}"}, [200, 409])
        return reply.get("code", "moved")

    with concurrent.futures.ThreadPoolExecutor(len(tour.shows)) as pool:
        assert sorted(pool.map(move, tour.shows, itertools.repeat(31))) == ["date_taken"] * 19 + ["moved"]
        assert list(pool.map(move, tour.shows, itertools.count(1))) == ["moved"] * 20
    assert [show["id"] for show in tour.engineer.call("GET", "/shows")["shows"]] == tour.shows


def send_during(tour, send, pause, change):
    """Bo's request is worked out, and then waits until the change has been answered."""
    reply, _ = pause.run(lambda: send(tour.bo), lambda: change(tour))
    return reply


def order_during(tour, pause, change):
    return send_during(tour, tour.order, pause, change).get("code", "placed")


NOT_MOVES = {
    "a show's own date and venue": lambda tour: tour.move(date="2035-04-01", venue_id=tour.venue.id),
    "a move that's refused": lambda tour: tour.move(409, date="2035-04-02", venue_id=tour.club.id),
}
HARMLESS = {
    "an offer that fills the gap": lambda tour: tour.offer("SM58", 1),
    "a withdrawal": lambda tour: tour.offer("SM57", 0),
    "a rival's cheaper rate": lambda tour: tour.south.quote({"SM58": (1, 1)}),
    "a rival that's shut out": lambda tour: tour.shut_out(tour.south),
    "the firm's other rates": lambda tour: tour.north.quote({"SM58": (1000, 500), "SM57": (1, 1), "D112": (1, 1)}),
    "the firm's new spelling": lambda tour: tour.north.quote({"sm58": (1000, 500)}),
    "the firm's new token": lambda tour: tour.engineer.call("POST", f"/parties/{tour.north.id}/token"),
    "the same list again": lambda tour: tour.send_list([need("SM58"), need("SM57")]),
}
OF_THE_FIRM = {
    "a higher price": lambda tour: tour.north.quote({"SM58": (1000, 600)}),
    "lower handling": lambda tour: tour.north.quote({"SM58": (900, 500)}),
    "a rate that goes": lambda tour: tour.north.quote({}),
    "the firm is shut out": lambda tour: tour.shut_out(tour.north),
    "its token's issuer is shut out": lambda tour: tour.shut_out(tour.engineer),
}
OF_THE_TOUR = {
    "a new list": lambda tour: tour.send_list([need("SM57"), need("SM58")]),
    "a new show": lambda tour: tour.book("2035-04-25"),
    "a show that's removed": lambda tour: tour.engineer.call("DELETE", f"/shows/{tour.shows[5]}"),
    "a show's new date": lambda tour: tour.move(date="2035-03-31"),
    "a show's new venue": lambda tour: tour.move(venue_id=tour.club.id),
    "a show that's moved away and back": GapTour.move_away_and_back,
}


def try_orders(changes, pauses, expected):
    for (name, change), pause in itertools.product(changes.items(), pauses):
        tour = GapTour()
        outcome = order_during(tour, pause, change), [line["unit_cents"] for line in tour.lines()]
        assert outcome == expected, f"{name}, {pause.name}: {outcome}"


def try_line_changes():
    """South has a line for the SM57 that the venue withdrew, and it's refused or canceled meanwhile."""
    for is_refused in [True, False]:
        tour = GapTour()
        tour.offer("SM57", 0)
        tour.south.quote({"SM57": (1000, 500)})
        tour.engineer.order(TOTAL + 1500)
        lines = {line["model"]: line["id"] for line in tour.lines()}
        tour.cancel_line(lines["SM58"])

        def change(tour):
            if is_refused:
                tour.south.answer(lines["SM57"], 0)
            else:
                tour.cancel_line(lines["SM57"])

        assert order_during(tour, BEFORE_ORDERING, change) == "plan_changed" and len(tour.lines()) == 2


class SpareTour(GapTour):
    """North confirmed two SM58s on line 0, and an SM57 on line 1. The venue then had one of each on April 1."""

    def __init__(self):
        super().__init__()
        self.north.quote({"SM58": (1000, 500), "SM57": (1000, 500)})
        self.send_list([need("SM58", 2), need("SM57")])
        self.offer("SM57", 0)
        self.engineer.order(2 * TOTAL + 1500)
        by_model = {line["model"]: line["id"] for line in self.lines()}
        self.ids = [by_model["SM58"], by_model["SM57"]]
        self.answer(0, 2)
        self.answer(1, 1)
        self.offer("SM58", 1)
        self.offer("SM57", 1)

    def answer(self, line, confirmed):
        self.north.answer(self.ids[line], confirmed)

    def release(self, engineer, line=1):
        choice = {"saving_cents": [500, 1500][line], "line_ids": [self.ids[line]]}
        return engineer.call("POST", "/releases", choice, [200, 409])

    def order_what_is_withdrawn(self):
        self.offer("SM57", 0, day=2)
        self.engineer.order(1500)

    def released(self):
        return sum(line["released"] for line in self.lines())


HARMLESS_TO_A_RELEASE = {
    "a withdrawal": lambda tour: tour.offer("SM57", 0),
    "a new price": lambda tour: tour.north.quote({"SM57": (1, 1)}),
    "the same answer again": lambda tour: tour.answer(0, 2),
    "the same answer to this line": lambda tour: tour.answer(1, 1),
    "the same list again": lambda tour: tour.send_list(tour.engineer.call("GET", "/list")["needs"]),
    "the firm is shut out": lambda tour: tour.shut_out(tour.north),
}
OF_THE_LINES = {
    "a lower answer to another line": lambda tour: tour.answer(0, 1),
    "another line is canceled": lambda tour: tour.cancel_line(tour.ids[0]),
    "a new order": SpareTour.order_what_is_withdrawn,
}


def try_releases(changes, expected):
    for (name, change), pause in itertools.product(changes.items(), [BEFORE_RELEASING, WHILE_RELEASING]):
        tour = SpareTour()
        outcome = send_during(tour, tour.release, pause, change).get("code", "released"), tour.released()
        assert outcome == expected, f"{name}, {pause.name}: {outcome}"


def try_answer_to_a_line_being_released():
    """A release locks each line as it cuts it. This one has checked both, and waits for the first."""
    tour = SpareTour()

    def release(engineer):
        return engineer.call("POST", "/releases", {"saving_cents": 2000}, [200, 409])

    reply = send_during(tour, release, at_line(tour.ids[0]), lambda tour: tour.answer(1, 0))
    assert reply.get("code") == "surplus_changed" and tour.released() == 0


def try_release_during_order():
    """The order's plan counted on a day that's given back before it's saved."""
    tour = SpareTour()
    tour.offer("SM57", 0, day=2)

    def order(engineer):
        return engineer.order(1500, [201, 409])

    reply = send_during(tour, order, WHILE_ORDERING, lambda tour: tour.release(tour.engineer, 0)["lines"])
    assert reply.get("code") == "plan_changed" and len(tour.lines()) == 2


class UnlistedTour(SpareTour):
    """The SM58 is off the list, though its line stands, and the SM57 has a gap on April 2."""

    def __init__(self):
        super().__init__()
        self.send_list([need("SM57")])
        self.offer("SM57", 0, day=2)

    def order(self, engineer):
        return engineer.order(1500, [201, 409])

    def replace_line(self):
        """Line 1 is canceled, and a line just like it is ordered and confirmed."""
        self.cancel_line(self.ids[1])
        self.offer("SM57", 0)
        self.offer("SM57", 1, day=2)
        self.engineer.order(1500)
        self.north.answer(self.lines()[-1]["id"], 1)

    def release_unlisted(self, engineer):
        return engineer.call("POST", "/releases", {"saving_cents": 2 * TOTAL, "line_ids": self.ids[:1]}, [200, 409])


# Each has a release of a line that it leaves alone, since it would otherwise wait for that release.
OUTSIDE_THE_PLAN = {
    "a show that's past": (lambda tour: tour.book("2020-04-01"), UnlistedTour.release),
    "a lower answer for a model that isn't listed": (lambda tour: tour.answer(0, 1), UnlistedTour.release),
    "a line that's replaced by its like": (UnlistedTour.replace_line, UnlistedTour.release_unlisted),
}


def try_changes_outside_the_plan():
    """They don't refuse an order, but they do refuse a release."""
    for name, (change, release) in OUTSIDE_THE_PLAN.items():
        tour = UnlistedTour()
        assert order_during(tour, BEFORE_ORDERING, change) == "placed", name
        tour = UnlistedTour()
        reply = send_during(tour, lambda engineer: release(tour, engineer), BEFORE_RELEASING, change)
        assert reply.get("code") == "surplus_changed", name


def failures_beside(name, write, other_cuts=0):
    """Whatever makes a small release start again could do so at every try of a long one."""
    tour = SpareTour()
    reply, cuts = WHILE_RELEASING.run(lambda: tour.release(tour.bo), lambda: write(tour))
    outcome = reply.get("code", "released"), cuts - other_cuts
    return [] if outcome == ("released", 1) else [f"{name}: {outcome}"]


def try_undisturbed_releases():
    failures = []
    for name, write in (HARMLESS | OF_THE_FIRM | OF_THE_TOUR | OF_THE_LINES).items():
        other = SpareTour()
        failures += failures_beside(f"on another tour, {name}", lambda _: write(other))
    other = SpareTour()
    failures += failures_beside("another tour's release", lambda _: other.release(other.engineer)["lines"], 1)
    failures += failures_beside("a whole new tour", lambda _: SpareTour())
    for name, write in (HARMLESS_TO_A_RELEASE | NOT_MOVES).items():
        failures += failures_beside(name, write)
    assert not failures, "\n".join(failures)


with running():
    try_busy_tour()
    try_racing_moves()
    try_orders(HARMLESS | NOT_MOVES, [BEFORE_ORDERING, WHILE_ORDERING], ("placed", [TOTAL]))
    try_orders(OF_THE_FIRM, [BEFORE_ORDERING, WHILE_ORDERING], ("plan_changed", []))
    try_orders(OF_THE_TOUR, [BEFORE_ORDERING], ("plan_changed", []))
    try_line_changes()
    try_releases(HARMLESS_TO_A_RELEASE | NOT_MOVES, ("released", 1))
    try_releases(OF_THE_TOUR | OF_THE_LINES, ("surplus_changed", 0))
    try_answer_to_a_line_being_released()
    try_release_during_order()
    try_changes_outside_the_plan()
    try_undisturbed_releases()
