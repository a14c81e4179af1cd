#!/usr/bin/env python3
"""Starts the built server on data from before accounts were admitted or requirements recorded, and
on data from before bookings. In each, Trawl needs 10 sea days in 90, and Ann has joined and has
November 1 to 12, 2020 accepted. A third has two kinds, and a trip of the admin's with two species,
whose names differ only by a zero-width space."""
import shutil
from datetime import date, timedelta
from pathlib import Path

from built_server import PASSWORD, Client, running_server


def check_card(observer, days_needed):
    [held] = observer.call("cards/one", observer_id=None)["qualifications"]
    lapsed_on, needs = held["standing"]["lapsed"]
    assert (lapsed_on, needs["days"]) == ("2021-02-01", days_needed), held


def from_before_admission():
    shutil.unpack_archive(Path(__file__).with_name("before_admission.tar.gz"))
    with running_server() as admin:
        ann = Client()
        ann.call("account/sign_in", email="ann@example.com", password=PASSWORD)
        check_card(ann, days_needed=10)
        [trip] = ann.call("logbook/list", observer_id=None)
        ann.call("trips/log", report=ann.call("logbook/one", id=trip["id"])["report"])
        assert admin.call("people/count_waiting") == 0

        [kind] = admin.call("gear/list")
        stricter = kind["gear"] | {"requirement": {"days": 15, "period": 90}}
        admin.call("gear/update", id=kind["id"], change={"was": kind["gear"], "now": stricter})
        check_card(ann, days_needed=15)
        [latest, first] = ann.call("gear/records")[0]["entries"]
        assert latest["set_by"]["name"] == "Admin", latest
        assert first == {"requirement": {"days": 10, "period": 90}}, first


def from_before_bookings():
    shutil.unpack_archive(Path(__file__).with_name("before_bookings.tar.gz"))
    with running_server() as admin:
        ann = Client()
        ann.call("account/sign_in", email="ann@example.com", password=PASSWORD)
        check_card(ann, days_needed=10)
        assert ann.call("schedule/mine") == [] and admin.call("board/open") == []

        card = ann.call("cards/one", observer_id=None)
        tomorrow = str(date.fromisoformat(card["today"]) + timedelta(1))
        plan = {
            "vessel": "Kestrel",
            "port": "Kodiak",
            "gear_id": card["qualifications"][0]["kind"]["id"],
            "dates": {"sailed": tomorrow, "landed": tomorrow},
            "is_training": True,
        }
        admin.call("bookings/add", observer_id=card["observer_id"], plan=plan)
        assert [booking["plan"] for booking in ann.call("schedule/mine")] == [plan]


def with_lookalike_names():
    shutil.unpack_archive(Path(__file__).with_name("with_lookalike_names.tar.gz"))
    with running_server() as admin:
        kinds = admin.call("gear/list")
        assert sorted(kind["gear"]["name"] for kind in kinds) == ["Trawl", "Tr\u200bawl"], kinds
        stricter = {"requirement": {"days": 15, "period": 90}}
        for changes in [stricter, {"is_retired": True}, {"is_retired": False}]:
            for kind in kinds:
                change = {"was": kind["gear"], "now": kind["gear"] | changes}
                kind["gear"] = admin.call("gear/update", id=kind["id"], change=change)
                assert kind["gear"] == change["now"], kind
        change = {"was": kinds[1]["gear"], "now": kinds[1]["gear"] | {"name": "Old trawl"}}
        admin.call("gear/update", id=kinds[1]["id"], change=change)

        [trip] = admin.call("logbook/list", observer_id=None)
        report = admin.call("logbook/one", id=trip["id"])["report"]
        change = {"was": report, "now": report | {"vessel": "Petrel"}}
        admin.call("trips/update", id=trip["id"], change=change)


for check in [from_before_admission, from_before_bookings, with_lookalike_names]:
    check()
    shutil.rmtree("data")
