#!/usr/bin/env python3
"""Opens data that earlier releases saved. In each, Pat has sent a day that Al and Tess have accepted."""
import pathlib, re, shutil, tarfile, time
from support.server import Client, running


def wait_for_mail(expected):
    give_up_at = time.monotonic() + 60
    while True:
        sent = re.findall(r'to "(\w+)@example.com": "(.*)"', open("server.log").read())
        if sorted(sent) == sorted(expected):
            return
        assert time.monotonic() < give_up_at, sent
        time.sleep(0.1)


def open_and_close(release, charges, notes, waiting_mail=()):
    with tarfile.open(pathlib.Path(__file__).parent / f"support/{release}.tar.gz") as saved:
        saved.extractall()

    with running():
        wait_for_mail(waiting_mail)
        pat = Client("pat")
        [report] = pat.call("day_reports/open")
        for name, charge in charges.items():
            buyer = Client(name)
            [row] = buyer.call("charges/of_month")["charges"]
            shown = buyer.call("statements/one", brand_id=row["brand_id"], day_id=row["day_id"])
            bill = shown["version"]["bill"]
            assert (shown["status"], bill["charge"], bill["notes"]) == ("accepted", charge, notes), shown

        assert report["next"] == "close", report
        pat.call("closing/close", seen=report["entry"])
        assert pat.call("day_reports/open") == []

    shutil.rmtree("data")


open_and_close("before_notes", {"al": 225, "tess": 375}, notes=[])

# Alder ran "Fish cakes", so this note couldn't be sent today.
open_and_close("before_plurals", {"al": 168.75, "tess": 281.25},
               notes=[{"kind": "full_wash", "cost": 450, "note": "Fish cake residue"}])

# Both kinds of mail were waiting, and their types have been renamed since.
open_and_close("before_tidying", {"al": 225, "tess": 375}, notes=[], waiting_mail=[
    ("tess", "A buyer was removed for your brand"),
    ("tom", "You were removed as a buyer"),
    ("al", "Your cleaning charge for 2026-02-26"),
    ("tess", "Your cleaning charge for 2026-02-26"),
    ("pat", "A buyer has questioned the charge for 2026-02-26"),
    ("tess", "The factory has answered your question about 2026-02-26"),
])
