#!/usr/bin/env python3
"""Fills a year of the built server's hours from eight connections at once.

Each day has room for 24 cakes and is asked for 26, so every day ends in a race for its last hour.
That makes 8,760 orders, which is years of a home baker's trade, and her screens still have to work.
The cakes keep for 90 days, so the search for one that could make room is as long as it can be.
"""
import datetime
import itertools
import json
import os
import subprocess
import time
import urllib.error
import urllib.request
from concurrent.futures import ThreadPoolExecutor

URL = os.environ["URL"]
EMAIL, PASSWORD = "baker@example.com", "only-for-this-test"
DAYS, ROOM, ASKED = 365, 24, 26

browser = urllib.request.build_opener(urllib.request.ProxyHandler({}))
headers = {"content-type": "application/json"}
callers = itertools.count()  # Each has a name of their own, so the baker isn't asked "Order another?"


def call(export, **arguments):
    request = urllib.request.Request(f"{URL}/_calls/{export}", json.dumps(arguments).encode(), headers)
    with browser.open(request, timeout=60) as reply:
        if cookies := reply.headers.get_all("set-cookie"):
            headers["cookie"] = "; ".join(cookie.split(";")[0] for cookie in cookies)
        return json.loads(reply.read() or "null")


def wait_for_server():
    for _ in range(300):
        try:
            return browser.open(f"{URL}/healthz").close()
        except OSError:
            time.sleep(0.1)
    raise SystemExit("the server didn't start")


def open_bakery():
    call("account/sign_in", email=EMAIL, password=PASSWORD)
    details = call("bakery/details")
    call("bakery/update", change={"was": details, "now": {**details, "open_days": DAYS}})
    week = call("calendar/month")["usual_week"]
    full_week = dict.fromkeys(week, ROOM)
    seen = call("calendar/preview_usual_week", week=full_week)
    call("calendar/set_usual_week", seen=seen, change={"was": week, "now": full_week})
    today = call("calendar/month")["today"]
    call("calendar/set_own_hours", seen=seen, date=today, change={"was": None, "now": 0})
    return add_cake("Bun", days_ahead=90)


def add_cake(name, days_ahead):
    return call("menu/add", cake={"name": name, "price": 5, "work": 1, "days_ahead": days_ahead})


def is_accepted(offer, pickup):
    name = str(next(callers)).rjust(100, "n")
    wording = {"name": name, "inscription": "i" * 50, "phone": "5" * 30, "note": "x" * 500}
    try:
        call("orders/place", seen=offer, pickup_date=str(pickup), wording=wording)
        return True
    except urllib.error.HTTPError as refusal:
        reason = refusal.read()
        assert b"enough baking time" in reason, reason
        return False


def fill_the_book():
    page = call("shop/one", id=open_bakery())
    today = datetime.date.fromisoformat(page["pickups"]["today"])
    dates = [today + datetime.timedelta(days) for days in range(1, DAYS + 1)]
    with ThreadPoolExecutor(8) as pool:
        for date in dates:
            accepted = sum(pool.map(is_accepted, [page["offer"]] * ASKED, [date] * ASKED))
            assert accepted == ROOM, f"{date} took {accepted} orders"

    started = time.monotonic()
    assert call("book/search", query={"search": "bun", "sort": "name"})["total"] == DAYS * ROOM
    assert len(call("kitchen/daily_list", date=str(dates[0]))["to_bake"]) == ROOM
    print(f"a search and a daily list took {time.monotonic() - started:.2f} s")
    return page["offer"], dates


def quickly(what, action):
    started = time.monotonic()
    result = action()
    seconds = time.monotonic() - started
    print(f"{what} took {seconds:.3f} s")
    assert seconds < 3, f"{what} is too slow"
    return result


def make_room(bun, dates):
    details = call("bakery/details")
    call("bakery/update", change={"was": details, "now": {**details, "moves_cakes": True}})
    cream = add_cake("Cream", days_ahead=0)
    for number in range(20):
        add_cake(f"Fruit {number}", days_ahead=90)

    shop = quickly("the shop", lambda: call("shop/cakes"))
    assert len(shop) == 22 and not any(cake.get("earliest_pickup") for cake in shop)
    assert not quickly("a refused order", lambda: is_accepted(bun, dates[-1]))

    # One free hour can take a Bun from any of the next 90 days, but only once.
    freed = call("kitchen/daily_list", date=str(dates[200]))["to_bake"][0]["order"]
    call("orders/cancel", seen=freed)
    page = quickly("a calendar", lambda: call("shop/one", id=cream))
    assert page["pickups"]["possible"] == [str(date) for date in dates[200:291]]
    assert not is_accepted(page["offer"], dates[291])
    assert quickly("an order that moves a cake", lambda: is_accepted(page["offer"], dates[290]))
    assert call("shop/one", id=cream)["pickups"]["possible"] == []


def bake_early(bun, date):
    def daily_list():
        return call("kitchen/daily_list", date=str(date))

    for listed in daily_list()["to_bake"]:
        call("kitchen/mark_ready", seen=listed["order"])
    baked = daily_list()
    assert float(baked["load"]["booked"]) == 0
    assert [listed["marks"] for listed in baked["to_bake"]] == [["baked_early"]] * ROOM

    # New orders and undos race for the hours that came back, and get just those between them.
    def is_undone(order):
        try:
            call("kitchen/undo", seen=order)
            return True
        except urllib.error.HTTPError as refusal:
            reason = refusal.read()
            assert b"no longer has the hours" in reason, reason
            return False

    def race():
        with ThreadPoolExecutor(8) as pool:
            tries = []
            for listed in baked["to_bake"]:
                tries += [pool.submit(is_accepted, bun, date), pool.submit(is_undone, listed["order"])]
            return sum(attempt.result() for attempt in tries)

    assert quickly("a day's orders and undos", race) == ROOM
    assert float(daily_list()["load"]["booked"]) == ROOM


def order_again(date):
    """Fills a day with one caller's smallest cakes, each of which says yes to all before it."""
    for listed in call("kitchen/daily_list", date=str(date))["to_bake"]:
        call("orders/cancel", seen=listed["order"])
    cake_id = call("menu/add", cake={"name": "Crumb", "price": 1, "work": 0.01, "days_ahead": 0})
    order = {"seen": call("shop/one", id=cake_id)["offer"], "pickup_date": str(date), "wording": {"name": "Cy"}}

    def place(shown_ids):
        try:
            return call("orders/place", **order, shown_ids=shown_ids)
        except urllib.error.HTTPError as refusal:
            reason = refusal.read()
            assert b"already_ordered" in reason, reason
            return None

    ids = []
    while len(ids) < ROOM * 100 - 1:
        ids.append(place(ids))
    shown = quickly("the question", lambda: call("orders/repeated", cake_id=cake_id, pickup=str(date), name="Cy"))
    assert [listed["id"] for listed in shown] == ids
    with ThreadPoolExecutor(8) as pool:
        assert quickly("eight presses of yes", lambda: list(pool.map(place, [ids] * 8))).count(None) == 7


settings = {**os.environ, "ADMIN_EMAIL": EMAIL, "ADMIN_PASSWORD": PASSWORD}
server = subprocess.Popen([os.environ["PROGRAM"]], env=settings, stderr=subprocess.DEVNULL)
try:
    wait_for_server()
    bun, dates = fill_the_book()
    make_room(bun, dates)
    bake_early(bun, dates[50])
    order_again(dates[100])
finally:
    server.terminate()
    server.wait()
