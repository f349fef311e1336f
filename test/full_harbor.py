#!/usr/bin/env python3
"""Fills the built server with the longest notices that it allows, and the most, and checks the money."""
import datetime
import http.cookiejar
import json
import os
import re
import subprocess
import time
import urllib.error
import urllib.request
import uuid
from decimal import Decimal

URL = os.environ["URL"]
PASSWORD = "a-long-password"
OWNERS = 30


class Client:
    def __init__(self):
        cookies = urllib.request.HTTPCookieProcessor(http.cookiejar.CookieJar())
        self.opener = urllib.request.build_opener(cookies, urllib.request.ProxyHandler({}))

    def call(self, export, /, **arguments):
        key = str(uuid.uuid4())
        headers = {"content-type": "application/json", "origin": URL, "idempotency-key": key}
        body = json.dumps(arguments, default=float).encode()
        request = urllib.request.Request(f"{URL}/_calls/{export}", body, headers)
        try:
            with self.opener.open(request, timeout=30) as reply:
                return json.loads(reply.read() or "null", parse_float=Decimal)
        except urllib.error.HTTPError as error:
            raise AssertionError(f"{export}: {error.code} {error.read()}") from None


def wait_for(pattern):
    """Returns the first match in the server's log, where it also prints its mail."""
    for _ in range(600):
        with open("server.log") as log:
            if found := re.search(pattern, log.read(), re.DOTALL):
                return found
        time.sleep(0.05)
    raise AssertionError(f"the log never had {pattern}")


def signed_in(email):
    client = Client()
    client.call("account/sign_in", email=email, password=PASSWORD)
    return client


def add_owner(office, number):
    email = f"owner{number}@example.com"
    office.call("people/invite", name=f"Owner {number:03}", email=email, role="member")
    code = wait_for(re.escape(email) + r".*?/reset#([\w-]+)")[1]
    Client().call("reset/set_password", code=code, password=PASSWORD)
    owner_id = next(it["id"] for it in office.call("people/list") if it["email"] == email)
    berth = {"name": f"A{number}", "boat": f"Boat {number}"}
    office.call("berths/assign", owner_id=owner_id, change={"was": None, "now": berth})
    return signed_in(email)


def change_settings(office, **changes):
    was = office.call("harbor/settings")
    office.call("harbor/configure", change={"was": was, "now": {**was, **changes}})


def set_up_harbor(office):
    # It's evening in this zone, so tonight can be recorded for as long as the script runs. And it's
    # already tomorrow in UTC+14, which check_payouts needs.
    hour = time.gmtime().tm_hour
    hours_behind = next(it for it in range(-9, 13) if 19 <= (hour - it) % 24 <= 21)
    zone = f"Etc/GMT{hours_behind:+d}"
    terms = {"capacity": 992, "fee": 10_000, "owners_percent": 100}
    change_settings(office, time_zone=zone, terms=terms)


def check_long_history(office, today):
    """Changes the terms 1,000 times, records the five years before that, and changes the currency."""
    first = office.call("harbor/settings")["terms"]
    for fee in range(9_001, 10_001):
        change_settings(office, terms={**first, "fee": fee})
    assert len(office.call("harbor/terms_history")) == 1_001
    for ago in range(1, 5 * 365):
        office.call("nights/record", date=str(today - datetime.timedelta(days=ago)), visitors=999)
    change_settings(office, currency="eur")


def check_strikes(office, owner):
    """Strikes every open night from the longest notice."""
    [notice] = owner.call("notices/mine")
    for night in notice["nights"][1:]:
        office.call("decisions/strike", notice_id=notice["id"], night=night)
    [notice] = owner.call("notices/mine")
    assert [it["signed"]["by"] for it in notice["struck"]] == ["Admin"] * 365


def check_payouts(office, owners, tonight, shares):
    """Pays every owner 12 times over, canceling it all in between, and then corrects the night."""
    change_settings(office, time_zone="Etc/GMT-14")
    for number in range(1, 13):
        dues = office.call("payouts/preview", last_night=tonight)["dues"]
        assert [it["amount"] for it in dues] == shares
        seen = {"last_night": tonight, "amounts": {it["owner_id"]: it["amount"] for it in dues}}
        assert office.call("payouts/make", seen=seen, note="x" * 300) == number
        for it in dues if number < 12 else []:
            office.call("payouts/cancel", number=number, owner_id=it["owner_id"], reason="x" * 300)
    record = office.call("payout_record/list", page=1)
    assert [it["total"] for it in record["payouts"]] == [70_000] + [0] * 9
    with office.opener.open(f"{URL}/downloads/payouts/12", timeout=30) as download:
        assert download.read().count(b"paid") == OWNERS

    overpaid = office.call("nights/overpaid", date=tonight, visitors=0, uses_current_terms=False)
    assert [it["amount"] for it in overpaid] == shares
    seen = {"date": tonight, "entry_count": 1, "current_terms": office.call("harbor/about")["terms"]}
    office.call("nights/correct", seen=seen, visitors=0, warned_of=overpaid)
    assert sum(it["balance"] for it in office.call("balances/all")) == -70_000
    history = owners[0].call("balances/mine")
    assert history["totals"]["balance"] == -shares[0] and len(history["payments"]) == 12


def check():
    wait_for("ready")
    office = signed_in("admin@example.com")
    set_up_harbor(office)
    owners = [add_owner(office, number) for number in range(OWNERS)]
    today = datetime.date.fromisoformat(office.call("harbor/about")["today"])
    check_long_history(office, today)
    last = today + datetime.timedelta(days=365)
    for owner in owners:
        owner.call("notices/hand_in", first=str(today), last=str(last), remark="x" * 300)
    for waiting in office.call("decisions/waiting"):
        notice = waiting["notice"]
        assert len(notice["nights"]) == 366
        office.call("decisions/accept", seen={"notice_id": notice["id"], "nights": notice["nights"]})
    office.call("nights/record", date=str(today), visitors=999)

    # Seven boats overflow, and 70,000.00 over 30 owners is 2,333.33 each with ten cents left.
    expected = [Decimal("2333.34")] * 10 + [Decimal("2333.33")] * 20
    assert [owner.call("credits/mine", season=today.year)["credit"] for owner in owners] == expected
    season = office.call("credits/season", season=today.year)
    assert [it["credit"] for it in season["owners"]] == expected
    with office.opener.open(f"{URL}/downloads/credits/{today.year}", timeout=30) as download:
        assert download.read().count(b"@example.com") == OWNERS
    check_strikes(office, owners[0])
    check_busiest_owner(office, add_owner(office, OWNERS), today)
    check_payouts(office, owners, str(today), expected)
    check_restless_owner(office, add_owner(office, OWNERS + 1))
    check_unlucky_owner(office, add_owner(office, OWNERS + 2), OWNERS + 2)


def check_busiest_owner(office, owner, today):
    """Hands in each of a year's nights by itself, and then does it all over again, four times."""
    nights = [str(today + datetime.timedelta(days=ahead)) for ahead in range(1, 366)]
    for _ in range(5):
        for notice in owner.call("notices/mine"):
            if notice["nights"]:
                owner.call("notices/withdraw", id=notice["id"], nights=notice["nights"])
        for night in nights:
            owner.call("notices/hand_in", first=night, last=night, remark="x" * 300)
    assert len(owner.call("notices/mine")) == 5 * 365
    assert len(office.call("decisions/waiting")) == 365
    assert owner.call("credits/mine", season=today.year)["credit"] == 0


def check_restless_owner(office, owner):
    """Stretches one trip to a whole year and cuts it back, 50 times, and then a night at a time."""
    today = datetime.date.fromisoformat(office.call("harbor/about")["today"])
    nights = [str(today + datetime.timedelta(days=ahead)) for ahead in range(1, 366)]
    dates = {"first": nights[0], "last": nights[0]}
    trip_id = owner.call("notices/hand_in", **dates, remark="x" * 300)
    for last in [nights[-1], nights[0]] * 50 + nights[1:]:
        change = {"was": dates, "now": {**dates, "last": last}}
        dates = owner.call("notices/change_dates", trip_id=trip_id, change=change)
    [trip] = owner.call("notices/mine")
    assert trip["waiting"] == nights and trip["withdrawn"] == []
    owner.call("notices/withdraw", id=trip_id, nights=nights)
    assert [it["standing"] for it in owner.call("notices/mine")] == ["withdrawn"]


def check_unlucky_owner(office, owner, number):
    """Loses 40 year-long trips, less a night withdrawn from each, to returns and releases in turn."""
    today = datetime.date.fromisoformat(office.call("harbor/about")["today"])
    nights = [str(today + datetime.timedelta(days=ahead)) for ahead in range(1, 366)]
    [resident] = [it for it in office.call("berths/residents") if it["name"] == f"Owner {number:03}"]
    tenancy = {"owner_id": resident["id"], "berth": resident["berth"]}
    for turn in range(40):
        trip_id = owner.call("notices/hand_in", first=nights[0], last=nights[-1], remark="")
        owner.call("notices/withdraw", id=trip_id, nights=nights[:1])
        if turn % 2 == 0:
            seen = {"notice_id": trip_id, "nights": nights[1:]}
            office.call("decisions/send_back", seen=seen, reason="x" * 300)
        else:
            office.call("berths/release", seen=tenancy)
            change = {"was": None, "now": resident["berth"]}
            office.call("berths/assign", owner_id=resident["id"], change=change)
    trips = owner.call("notices/mine")
    assert [it["standing"] for it in trips] == ["returned", "released"] * 20
    for trip in trips:
        [loss] = trip["returns"] + trip["releases"]
        assert loss["nights"] == nights[1:] and trip["withdrawn"] == nights[:1]


with open("server.log", "w") as log:
    admin = {"ADMIN_EMAIL": "admin@example.com", "ADMIN_PASSWORD": PASSWORD}
    environment = {**os.environ, **admin, "SMTP": "log"}
    server = subprocess.Popen([os.environ["PROGRAM"]], env=environment, stdout=log, stderr=log)
try:
    check()
finally:
    server.terminate()
    server.wait()
