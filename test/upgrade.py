#!/usr/bin/env python3
"""Opens data that earlier releases saved. In each, Pat has sent a day that Al and Tess have accepted."""
import pathlib, shutil, tarfile
from support.server import Client, running


def open_and_close(release, charges, notes):
    with tarfile.open(pathlib.Path(__file__).parent / f"support/{release}.tar.gz") as saved:
        saved.extractall()

    with running():
        pat = Client("pat")
        [report] = pat.call("day_reports/open")
        for name, charge in charges.items():
            buyer = Client(name)
            [row] = buyer.call("charges/of_month")["charges"]
            shown = buyer.call("statements/one", brand_id=row["brand_id"], day_id=row["day_id"])
            bill = shown["version"]["bill"]
            assert (shown["status"], bill["charge"], bill["notes"]) == ("accepted", charge, notes), shown

        assert report["next"] == "close", report
        pat.call("closing/close", seen=report["entry"])
        assert pat.call("day_reports/open") == []

    shutil.rmtree("data")


open_and_close("before_notes", {"al": 225, "tess": 375}, notes=[])

# Alder ran "Fish cakes", so this note couldn't be sent today.
open_and_close("before_plurals", {"al": 168.75, "tess": 281.25},
               notes=[{"kind": "full_wash", "cost": 450, "note": "Fish cake residue"}])
