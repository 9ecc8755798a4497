#!/usr/bin/env python3
"""Opens data that the last release without notes saved.

In it, Pat has sent a day with two rinses and a wash for $600, and Al and Tess have accepted.
"""
import pathlib, tarfile
from support.server import Client, running

with tarfile.open(pathlib.Path(__file__).parent / "support/before_notes.tar.gz") as saved:
    saved.extractall()

with running():
    pat = Client("pat")
    [report] = pat.call("day_reports/open")
    for name, charge in [("al", 225), ("tess", 375)]:
        buyer = Client(name)
        [row] = buyer.call("charges/of_month")["charges"]
        shown = buyer.call("statements/one", brand_id=row["brand_id"], day_id=row["day_id"])
        bill = shown["version"]["bill"]
        assert (shown["status"], bill["charge"], bill["notes"]) == ("accepted", charge, []), shown

    assert report["next"] == "close", report
    pat.call("closing/close", seen=report["entry"])
    assert pat.call("day_reports/open") == []
