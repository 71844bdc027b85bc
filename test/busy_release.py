#!/usr/bin/env python3
"""Gives back 30,000 lines in the built server, while a firm or another tour writes once a second."""
import concurrent.futures
import datetime
import itertools
import threading

from service import call, open_tour, running, timed

NEEDS, SHOWS = 100, 300


def day(number):
    return str(datetime.date(2035, 1, 1) + datetime.timedelta(days=number))


class Tour:
    """Each need has a model of its own. Shows are too far apart to keep gear, and all of it is ordered."""

    def __init__(self, needs, shows, units=1):
        self.path, self.engineer, invite = open_tour()
        venue, self.firm = invite("venue")["id"], invite("firm")["token"]
        self.needs = [{"label": f"need {at}", "kind": "microphone", "quantity": units, "model": f"model {at}"}
                      for at in range(needs)]
        self.send("PUT", "/list", {"needs": self.needs})
        self.shows = [self.send("POST", "/shows", {"date": day(5 * at), "venue_id": venue})["id"]
                      for at in range(shows)]
        rates = [{"model": need["model"], "handling_cents": 10, "day_cents": 10} for need in self.needs]
        call(self.firm, "PUT", f"{self.path}/rates", {"rates": rates})
        self.order = self.send("POST", "/orders", {"total_cents": 20 * needs * shows * units})["orders"][0]["id"]

    def send(self, method, path, body=None, status=(200, 201, 204)):
        return call(self.engineer, method, self.path + path, body, status)

    def first_line(self):
        return self.send("GET", f"/orders/{self.order}")["lines"][0]

    def answer(self, line, confirmed):
        call(self.firm, "PUT", f"{self.path}/lines/{line['id']}/answer", {"confirmed": confirmed}, [204])

    def release_beside(self, write, lines):
        done = threading.Event()
        release = (self.engineer, "POST", f"{self.path}/releases", {"saving_cents": 20 * lines})

        def repeat():
            for turn in itertools.count(1):
                write(turn)
                if done.wait(1):
                    return

        with concurrent.futures.ThreadPoolExecutor() as pool:
            writer = pool.submit(repeat)
            try:
                reply = timed(*release, key="k")
            finally:
                done.set()
        writer.result()
        assert len(reply["lines"]) == lines and self.send("GET", "/surplus")["lines"] == []

        # The reply is too long to keep for a repeat.
        assert call(*release, [409], key="k")["code"] == "already_done"


def release_all_beside(write):
    tour = Tour(NEEDS, SHOWS)
    tour.send("PUT", "/list", {"needs": []})
    tour.release_beside(write, NEEDS * SHOWS)


def try_other_tours_answers():
    other = Tour(1, 1, units=999)
    line = other.first_line()
    release_all_beside(lambda turn: other.answer(line, 1000 - turn))


def try_other_tours_orders():
    other = Tour(1, 1)

    def move_and_order(turn):
        other.send("PATCH", f"/shows/{other.shows[0]}", {"date": day(turn)}, [200])
        other.send("POST", "/orders", {"total_cents": 20}, [201])

    release_all_beside(move_and_order)


def try_repeated_answer():
    tour = Tour(NEEDS, SHOWS)
    line = tour.first_line()
    tour.answer(line, 1)
    tour.send("PUT", "/list", {"needs": [need for need in tour.needs if need["model"] == line["model"]]})
    tour.release_beside(lambda _: tour.answer(line, 1), (NEEDS - 1) * SHOWS)
    assert tour.first_line()["confirmed"] == 1


with running():
    try_other_tours_answers()
    try_other_tours_orders()
    try_repeated_answer()
