#!/usr/bin/env python3
"""Gives back 30,000 lines in the built server, while a firm or another tour writes once a second."""
import concurrent.futures
import datetime
import itertools
import threading

from service import running
from tours import Tour, days_after, need

NEEDS, SHOWS = 100, 300
FIRST_DAY = datetime.date(2035, 1, 1)


def ordered_tour(needs, shows, units=1):
    """Each need has a model of its own. Shows are too far apart to keep gear, and all of it is ordered.

    Returns the tour and its firm.
    """
    tour, models = Tour(), [f"model {at}" for at in range(needs)]
    firm = tour.invite("firm")
    tour.send_list([need(model, units) for model in models])
    for at in range(shows):
        tour.book(days_after(FIRST_DAY, 5 * at))
    firm.quote({model: (10, 10) for model in models})
    tour.engineer.order(20 * needs * shows * units)
    return tour, firm


def release_beside(tour, write, lines):
    engineer, done = tour.engineer, threading.Event()
    release = ("POST", "/releases", {"saving_cents": 20 * lines})

    def repeat():
        for turn in itertools.count(1):
            write(turn)
            if done.wait(1):
                return

    with concurrent.futures.ThreadPoolExecutor() as pool:
        writer = pool.submit(repeat)
        try:
            reply = engineer.timed(*release, key="k")
        finally:
            done.set()
    writer.result()
    assert len(reply["lines"]) == lines and engineer.call("GET", "/surplus")["lines"] == []

    # The reply is too long to keep for a repeat.
    assert engineer.call(*release, [409], key="k")["code"] == "already_done"


def release_all_beside(write):
    tour, _ = ordered_tour(NEEDS, SHOWS)
    tour.send_list([])
    release_beside(tour, write, NEEDS * SHOWS)


def try_other_tours_answers():
    _, firm = ordered_tour(1, 1, units=999)
    [line] = firm.lines()
    release_all_beside(lambda turn: firm.answer(line["id"], 1000 - turn))


def try_other_tours_orders():
    other, _ = ordered_tour(1, 1)
    [show] = other.engineer.call("GET", "/shows")["shows"]

    def move_and_order(turn):
        other.engineer.call("PATCH", f"/shows/{show['id']}", {"date": str(days_after(FIRST_DAY, turn))}, [200])
        other.engineer.order(20)

    release_all_beside(move_and_order)


def try_repeated_answer():
    tour, firm = ordered_tour(NEEDS, SHOWS)
    line = firm.lines()[0]
    firm.answer(line["id"], 1)
    tour.send_list([need(line["model"])])
    release_beside(tour, lambda _: firm.answer(line["id"], 1), (NEEDS - 1) * SHOWS)
    assert firm.lines()[0]["confirmed"] == 1


with running():
    try_other_tours_answers()
    try_other_tours_orders()
    try_repeated_answer()
