#!/usr/bin/env python3
"""Takes the largest tour that the limits allow through the built server, from list to moves."""
import concurrent.futures
import datetime
import random
import time

from service import running
from tours import Tour, days_after, need

NEEDS, CHOICES, SHOWS, OFFERS, FIRMS = 100, 8, 300, 500, 25
rng = random.Random(1)


def model(number):
    return f"model {number} ".ljust(100, "x")


def try_tour(model_count):
    """With 800 models no two needs share one, and with fewer they compete."""
    tour = Tour()
    engineer, venue = tour.engineer, tour.venue
    needs = []
    for at in range(NEEDS):
        first = at * model_count // NEEDS
        models = [model((first + step) % model_count) for step in range(CHOICES)]
        needs.append(need(models[0], 999, f"need {at}", alternatives=models[1:]))
    engineer.timed("PUT", "/list", {"needs": needs})

    day, replies = datetime.date.today(), {}
    most = 1500 * NEEDS // min(model_count, OFFERS)
    for _ in range(SHOWS):
        day = days_after(day, rng.randint(1, 4))
        show = tour.book(day)
        replies[show] = {model(number): rng.randint(1, most)
                         for number in rng.sample(range(max(model_count, OFFERS)), OFFERS)}
        venue.offer(show, replies[show])

    last_show = show
    one_more = {"date": "9999-12-31", "venue_id": venue.id}
    assert engineer.call("POST", "/shows", one_more, [409])["code"] == "too_many_shows"
    assert venue.offer(last_show, {"x": 1}, [409])["code"] == "too_many_offers"

    firms = {}
    for _ in range(FIRMS):
        firm = tour.invite("firm")
        firms[firm.id] = firm
        firm.quote({model(number): (rng.randint(5_000_000, 10_000_000), rng.randint(500_000, 2_000_000))
                    for number in range(NEEDS * CHOICES)})
    engineer.timed("GET", "/rates")

    plan = engineer.timed("GET", "/plan")
    print(f"         {len(plan['cheapest']['lines'])} lines", flush=True)
    assert plan["saving_cents"] > 0 and plan["unrentable"] == []

    # Two requests race for the same gaps.
    total = plan["cheapest"]["total_cents"]
    began = time.monotonic()
    with concurrent.futures.ThreadPoolExecutor() as pool:
        answers = list(pool.map(lambda _: engineer.order(total, [201, 409]), [1, 2]))
    print(f"{time.monotonic() - began:5.2f} s  POST {tour.path}/orders, twice at once", flush=True)
    assert sorted(reply.get("code", "placed") for reply in answers) == ["placed", "plan_changed"]

    orders = engineer.orders()
    assert sum(order["total_cents"] for order in orders) == total

    gaps = [gap for each in engineer.timed("GET", "/gaps")["shows"] for gap in each["gaps"]]
    assert gaps and all(gap["not_yet_ordered"] == 0 for gap in gaps)
    engineer.timed("GET", f"/shows/{last_show}/assignment")
    assert engineer.timed("GET", "/plan")["cheapest"]["lines"] == []

    # One firm confirms its lines, and every venue finds that it has more.
    for line in orders[0]["lines"]:
        firms[orders[0]["firm_id"]].answer(line["id"], line["quantity"])
    for show, offers in replies.items():
        venue.offer(show, {name: units + rng.randint(0, most // 2) for name, units in offers.items()})
    saving = tour.give_back_all()["saving_cents"]
    totals = [order["total_cents"] for order in engineer.orders()]
    assert sum(totals) == total - saving

    # The tour is full, and can still move a show.
    path = f"/shows/{last_show}"
    engineer.timed("PATCH", path, {"date": "9999-12-31"})
    assert len(engineer.call("GET", f"{path}/offers")["offers"]) == OFFERS
    engineer.timed("PATCH", path, {"venue_id": tour.invite("venue").id})
    assert engineer.call("GET", f"{path}/offers")["offers"] == []
    assert totals == [order["total_cents"] for order in engineer.orders()]


with running():
    try_tour(model_count=NEEDS * CHOICES)
    try_tour(model_count=NEEDS)
