#!/usr/bin/env python3
"""Orders as many lines as a tour can have from the built server, and gives them all back."""
import datetime

from service import call, give_back_all, open_tour, running, timed

NEEDS, SHOWS, MOST_LINES = 100, 300, 50_000


def wide_model(number):
    """This character has four bytes, and its key has twelve, so it's slow to compare and to save."""
    return str(number).ljust(100, "\N{MUSICAL SYMBOL EIGHTH NOTE}")


def try_most_lines():
    """Every need is rented for every night, and then again after the list has changed."""
    tour, engineer, invite = open_tour()
    venue, firm = invite("venue"), invite("firm")["token"]
    for at in range(SHOWS):
        day = datetime.date.today() + datetime.timedelta(days=1 + at)
        call(engineer, "POST", f"{tour}/shows", {"date": str(day), "venue_id": venue["id"]})
    rates = [{"model": wide_model(number), "handling_cents": 1, "day_cents": 0} for number in range(2 * NEEDS)]
    call(firm, "PUT", f"{tour}/rates", {"rates": rates})

    def send_list(numbers):
        needs = [{"label": f"need {at}", "kind": "monitor", "quantity": 1, "model": wide_model(at)} for at in numbers]
        call(engineer, "PUT", f"{tour}/list", {"needs": needs})

    choice = {"approach": "single_nights", "total_cents": NEEDS * SHOWS}
    send_list(range(NEEDS))
    order = timed(engineer, "POST", f"{tour}/orders", choice)["orders"][0]["id"]
    assert len(timed(firm, "GET", f"{tour}/orders/{order}")["lines"]) == NEEDS * SHOWS
    timed(engineer, "GET", f"{tour}/gaps")

    send_list(range(NEEDS, 2 * NEEDS))
    assert call(engineer, "POST", f"{tour}/orders", choice, [409])["code"] == "too_many_lines"

    # This leaves no room for one more need. Then some lines are no longer listed, and then none is.
    extra = (MOST_LINES - NEEDS * SHOWS) // SHOWS
    send_list(range(NEEDS, NEEDS + extra))
    call(engineer, "POST", f"{tour}/orders", {**choice, "total_cents": extra * SHOWS})
    send_list(range(extra, NEEDS + extra))
    timed(engineer, "GET", f"{tour}/surplus")
    send_list([])
    assert len(give_back_all(tour, engineer)["lines"]) == (NEEDS + extra) * SHOWS


with running():
    try_most_lines()
