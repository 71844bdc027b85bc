#!/usr/bin/env python3
"""Orders as many lines as a tour can have from the built server, and gives them all back."""
import datetime

from service import running
from tours import Tour, days_after, need

NEEDS, SHOWS, MOST_LINES = 100, 300, 50_000


def wide_model(number):
    """This character has four bytes, and its key has twelve, so it's slow to compare and to save."""
    return str(number).ljust(100, "\N{MUSICAL SYMBOL EIGHTH NOTE}")


def needs_for(numbers):
    return [need(wide_model(at), label=f"need {at}", kind="monitor") for at in numbers]


def try_most_lines():
    """Every need is rented for every night, and then again after the list has changed."""
    tour = Tour()
    engineer, firm = tour.engineer, tour.invite("firm")
    for at in range(SHOWS):
        tour.book(days_after(datetime.date.today(), 1 + at))
    firm.quote({wide_model(number): (1, 0) for number in range(2 * NEEDS)})

    choice = {"approach": "single_nights", "total_cents": NEEDS * SHOWS}
    tour.send_list(needs_for(range(NEEDS)))
    order = engineer.timed("POST", "/orders", choice)["orders"][0]["id"]
    assert len(firm.timed("GET", f"/orders/{order}")["lines"]) == NEEDS * SHOWS
    engineer.timed("GET", "/gaps")

    tour.send_list(needs_for(range(NEEDS, 2 * NEEDS)))
    assert engineer.call("POST", "/orders", choice, [409])["code"] == "too_many_lines"

    # This leaves no room for one more need. Then some lines are no longer listed, and then none is.
    extra = (MOST_LINES - NEEDS * SHOWS) // SHOWS
    tour.send_list(needs_for(range(NEEDS, NEEDS + extra)))
    engineer.call("POST", "/orders", {**choice, "total_cents": extra * SHOWS})
    tour.send_list(needs_for(range(extra, NEEDS + extra)))
    engineer.timed("GET", "/surplus")
    tour.send_list([])
    assert len(tour.give_back_all()["lines"]) == (NEEDS + extra) * SHOWS


with running():
    try_most_lines()
