#!/usr/bin/env python3
"""Takes the largest tour that the limits allow through the built server, from list to moves."""
import concurrent.futures
import datetime
import random
import time

from service import call, give_back_all, open_tour, running, timed

NEEDS, CHOICES, SHOWS, OFFERS, FIRMS = 100, 8, 300, 500, 25
rng = random.Random(1)


def model(number):
    return f"model {number} ".ljust(100, "x")


def try_tour(model_count):
    """With 800 models no two needs share one, and with fewer they compete."""
    tour, engineer, invite = open_tour()
    needs = []
    for at in range(NEEDS):
        first = at * model_count // NEEDS
        models = [model((first + step) % model_count) for step in range(CHOICES)]
        needs.append({"label": f"need {at}", "kind": "microphone", "quantity": 999,
                      "model": models[0], "alternatives": models[1:]})
    timed(engineer, "PUT", f"{tour}/list", {"needs": needs})

    venue = invite("venue")
    day, replies = datetime.date.today(), {}
    for _ in range(SHOWS):
        day += datetime.timedelta(days=rng.randint(1, 4))
        show = call(engineer, "POST", f"{tour}/shows", {"date": str(day), "venue_id": venue["id"]})
        most = 1500 * NEEDS // min(model_count, OFFERS)
        offers = [{"model": model(number), "quantity": rng.randint(1, most)}
                  for number in rng.sample(range(max(model_count, OFFERS)), OFFERS)]
        call(venue["token"], "PATCH", f"{tour}/shows/{show['id']}/offers", {"offers": offers})
        replies[show["id"]] = offers

    one_more = {"date": "9999-12-31", "venue_id": venue["id"]}
    assert call(engineer, "POST", f"{tour}/shows", one_more, [409])["code"] == "too_many_shows"
    path, one_more = f"{tour}/shows/{show['id']}/offers", {"offers": [{"model": "x", "quantity": 1}]}
    assert call(venue["token"], "PATCH", path, one_more, [409])["code"] == "too_many_offers"

    firms = {}
    for _ in range(FIRMS):
        rates = [{"model": model(number), "handling_cents": rng.randint(5_000_000, 10_000_000),
                  "day_cents": rng.randint(500_000, 2_000_000)} for number in range(NEEDS * CHOICES)]
        firm = invite("firm")
        firms[firm["id"]] = firm["token"]
        call(firm["token"], "PUT", f"{tour}/rates", {"rates": rates})
    timed(engineer, "GET", f"{tour}/rates")

    plan = timed(engineer, "GET", f"{tour}/plan")
    print(f"         {len(plan['cheapest']['lines'])} lines", flush=True)
    assert plan["saving_cents"] > 0 and plan["unrentable"] == []

    # Two requests race for the same gaps.
    choice = {"total_cents": plan["cheapest"]["total_cents"]}
    began = time.monotonic()
    with concurrent.futures.ThreadPoolExecutor() as pool:
        answers = list(pool.map(lambda _: call(engineer, "POST", f"{tour}/orders", choice, [201, 409]), [1, 2]))
    print(f"{time.monotonic() - began:5.2f} s  POST {tour}/orders, twice at once", flush=True)
    assert sorted(reply.get("code", "placed") for reply in answers) == ["placed", "plan_changed"]

    orders = call(engineer, "GET", f"{tour}/orders")["items"]
    totals = [call(engineer, "GET", f"{tour}/orders/{order['id']}")["total_cents"] for order in orders]
    assert sum(totals) == choice["total_cents"]

    gaps = [gap for each in timed(engineer, "GET", f"{tour}/gaps")["shows"] for gap in each["gaps"]]
    assert gaps and all(gap["not_yet_ordered"] == 0 for gap in gaps)
    timed(engineer, "GET", f"{tour}/shows/{show['id']}/assignment")
    assert timed(engineer, "GET", f"{tour}/plan")["cheapest"]["lines"] == []

    # One firm confirms its lines, and every venue finds that it has more.
    for line in call(engineer, "GET", f"{tour}/orders/{orders[0]['id']}")["lines"]:
        call(firms[orders[0]["firm_id"]], "PUT", f"{tour}/lines/{line['id']}/answer", {"confirmed": line["quantity"]})
    for show_id, offers in replies.items():
        more = [{**offer, "quantity": offer["quantity"] + rng.randint(0, most // 2)} for offer in offers]
        call(venue["token"], "PATCH", f"{tour}/shows/{show_id}/offers", {"offers": more})
    saving = give_back_all(tour, engineer)["saving_cents"]
    totals = [call(engineer, "GET", f"{tour}/orders/{order['id']}")["total_cents"] for order in orders]
    assert sum(totals) == choice["total_cents"] - saving

    # The tour is full, and can still move a show.
    path = f"{tour}/shows/{show['id']}"
    timed(engineer, "PATCH", path, {"date": "9999-12-31"})
    assert len(call(engineer, "GET", f"{path}/offers")["offers"]) == OFFERS
    timed(engineer, "PATCH", path, {"venue_id": invite("venue")["id"]})
    assert call(engineer, "GET", f"{path}/offers")["offers"] == []
    assert totals == [call(engineer, "GET", f"{tour}/orders/{order['id']}")["total_cents"] for order in orders]


with running():
    try_tour(model_count=NEEDS * CHOICES)
    try_tour(model_count=NEEDS)
