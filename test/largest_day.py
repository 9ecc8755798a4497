#!/usr/bin/env python3
"""Sends, corrects, closes and amends days of 200 steps, whose notes are all as long as can be.

Each brand is sent every note, so a day that's half runs is the most work.
"""
import re, time
from support.server import PASSWORD, Client, running


def timed(export, /, **arguments):
    start = time.monotonic()
    result = pat.call(export, **arguments)
    seconds = time.monotonic() - start
    slowest[export] = max(seconds, slowest.get(export, 0))
    return result


# Each wide character is a word to screen, and these take four bytes each.
def note(number):
    return "𠮷" * 117 + f"{number:03}"


def entry(id):
    return timed("day_reports/one", id=id)["entry"]


def reword_last(id, number):
    step = entry(id)["sheet"]["steps"][-1]
    reworded = {"cleaning": dict(step["work"]["cleaning"], note=note(number))}
    timed("sheets/change_step", id=id, step_id=step["id"], change={"was": step["work"], "now": reworded})


def invite_buyer():
    pat.call("people/invite", name="al", email="al@example.com", role="buyer")
    while not (link := re.search(r"/reset#(\w+)", open("server.log").read())):
        time.sleep(0.1)
    Client().call("reset/set_password", code=link[1], password=PASSWORD)
    return Client("al")


# Al is moved to each brand in turn, so that nobody has to wait for 72 hours.
def accept_all(id, brand_ids, last_note):
    person = next(it for it in pat.call("people/list") if it["name"] == "al")
    was = person.get("brand_id")
    for brand_id in brand_ids:
        was = pat.call("people/set_brand", id=person["id"], change={"was": was, "now": brand_id})
        version = al.call("statements/one", brand_id=brand_id, day_id=id)["version"]
        notes = version["bill"]["notes"]
        assert (len(notes), notes[-1]["note"]) == (200 - len(brand_ids), last_note)
        al.call("statements/accept", seen=version)


def play(line, brand_ids):
    id = pat.call("days/start", heading={"date": "2026-02-26", "line": line})
    for number, brand_id in enumerate(brand_ids):
        pat.call("sheets/add_run", id=id, run={"brand_id": brand_id, "recipe": f"Dish {number}"})
        pat.call("sheets/set_stand_alone", id=id, brand_id=brand_id, change={"now": 1_000_000})
    for number in range(200 - len(brand_ids)):
        timed("sheets/add_cleaning", id=id, cleaning={"kind": "rinse", "cost": 70, "note": note(number)})

    timed("review/send", seen=entry(id))
    reword_last(id, 500)
    timed("review/send", seen=entry(id))
    accept_all(id, brand_ids, note(500))
    timed("closing/close", seen=entry(id))

    id = timed("amendments/start", day_id=id)
    pat.call("amendments/set_reason", id=id, change={"now": "A note was wrong"})
    reword_last(id, 600)
    timed("review/send", seen=entry(id))
    [report] = timed("day_reports/open")
    assert [it["charge"] for it in report["statements"]] == [0] * len(brand_ids)
    accept_all(id, brand_ids, note(600))
    timed("closing/close", seen=entry(id))
    timed("day_reports/closed")
    timed("charges/of_month")


# Every word of every note could begin every recipe, in the plural, and only the last word differs.
def send_near_misses(brand_ids):
    id = pat.call("days/start", heading={"date": "2026-02-26", "line": "Line 3"})
    for number, brand_id in enumerate(brand_ids):
        pat.call("sheets/add_run", id=id, run={"brand_id": brand_id, "recipe": "pie " * 19 + f"{number:04}"})
        pat.call("sheets/set_stand_alone", id=id, brand_id=brand_id, change={"now": 1_000_000})
        pat.call("sheets/add_cleaning", id=id, cleaning={"kind": "rinse", "cost": 70, "note": "pies " * 24})
    timed("review/send", seen=entry(id))

    al.call("statements/ask", brand_id=brand_ids[-1], day_id=id, question="?" * 2000)
    version = pat.call("statements/one", brand_id=brand_ids[-1], day_id=id)["version"]
    timed("statements/answer", seen=version, reply="pies " * 400)


slowest = {}
with running():
    pat = Client("pat")
    al = invite_buyer()
    brand_ids = [pat.call("brands/add", name=f"Brand {number}") for number in range(100)]
    play("Line 1", brand_ids[:1])
    play("Line 2", brand_ids)
    send_near_misses(brand_ids)

for export, seconds in slowest.items():
    print(f"{export}: {seconds:.3f} s")
