#!/usr/bin/env python3
"""Has a dozen observers fill their allowances with the largest trips, on the built server. That's
more than one request may hold in memory, and every query that reads trips still has to work. Each
is then booked for every day that a booking may sail on, and 100 of the trips are accepted together."""
import os
import shutil
from concurrent.futures import ThreadPoolExecutor
from datetime import date, timedelta
from pathlib import Path

from built_server import PASSWORD, Client, running_server, wait_for_log

OBSERVERS, ALLOWANCE = 12, 1000


def joined(admin, name):
    client, details = Client(), {"name": name, "email": f"{name}@example.com", "password": PASSWORD}
    client.call("account/join", code=None, **details)
    code = wait_for_log(rf'(?s)to "{name}@example.com".*?mail: +(\w{{4}}-\w{{4}}-\w{{4}})')[1]
    client.call("account/join", code=code, **details)
    admin.call("people/admit", id=client.call("account/me")["id"], name=name)
    return client


def largest_report(gear_id):
    # Each of these characters takes four bytes.
    names = [chr(0x1F400 + i) * 60 for i in range(60)]
    return {
        "vessel": names[0],
        "port": names[0],
        "gear_id": gear_id,
        "dates": {"sailed": "2000-01-01", "landed": "2000-12-31"},
        "hauls": {"total": 1, "sampled": 1},
        "catch_lines": [
            {"id": i, "species": name, "kept": 1, "discarded": 1} for i, name in enumerate(names)
        ],
        "notes": "🐟" * 2000,
    }


def fill_with_trips(observer, report):
    return [observer.call("trips/log", report=report) for _ in range(ALLOWANCE)]


def fill_with_edits(observer, report):
    trip_id = observer.call("trips/log", report=report)
    for total in range(2, ALLOWANCE + 1):
        edited = report | {"hauls": {"total": total, "sampled": 1}}
        report = observer.call("trips/update", id=trip_id, change={"was": report, "now": edited})
    return trip_id


def fill_with_bookings(admin, observer_id, report, days):
    coordinator = Client()
    coordinator.cookie = admin.cookie
    plan = {field: report[field] for field in ["vessel", "port", "gear_id"]} | {"is_training": True}
    for day in days:
        dates = {"sailed": day, "landed": day}
        coordinator.call("bookings/add", observer_id=observer_id, plan=plan | {"dates": dates})


def read_bookings(admin, gear_id, days):
    board = admin.call("board/open")
    assert len(board) == OBSERVERS * len(days)
    assert admin.call("board/count_needing_attention") == 0
    dates = {"sailed": days[-1], "landed": days[-1]}
    assert len(admin.call("candidates/list", gear_id=gear_id, dates=dates)) == OBSERVERS + 1

    # Saving one that isn't training reads the observer's trips too.
    last = admin.call("schedule/one", id=board[-1]["summary"]["id"])["summary"]
    assert last["verdict"] == "provisional", last
    plan = last["plan"] | {"is_training": False}
    admin.call("bookings/update", id=last["id"], change={"was": last["plan"], "now": plan})
    admin.call("bookings/cancel", seen={"id": last["id"], "plan": plan}, reason="🐟" * 2000)
    for search in [{}, {"words": ["🐟", "cancelled", days[-1][:4]]}]:
        assert admin.call("board/closed", search=search)["total"] == 1


def read_everyones(admin, gear_id):
    waiting = OBSERVERS * ALLOWANCE + 1
    assert len(admin.call("roster/everyone")["entries"]) == OBSERVERS + 1
    impact = admin.call("roster/impact", gear_id=gear_id, proposed={"days": 1, "period": 3650})
    assert impact == {"losing": [], "gaining": []}
    assert admin.call("reviews/count_to_decide") == waiting
    shared_days = sorted(trip["shared_days"] for trip in admin.call("reviews/queue"))
    assert shared_days == [0] + [366] * (waiting - 1)


def read_and_reject(admin, trip_id, trip_count):
    trip = admin.call("logbook/one", id=trip_id)
    owner, gear_id = trip["summary"]["observer_id"], trip["report"]["gear_id"]
    assert len(admin.call("trip_checks/one", id=trip_id)["overlaps"]) == trip_count - 1
    assert len(admin.call("logbook/list", observer_id=owner)) == trip_count
    assert len(admin.call("cards/one", observer_id=owner)["qualifications"]) == 1
    forecast = admin.call("cards/forecast", observer_id=owner, gear_id=gear_id)
    assert len(forecast["hoped_for_days"]) == 366
    admin.call("reviews/reject", seen=trip["version"], note="No")


def accept_the_most(admin):
    queue = admin.call("reviews/queue")
    # The ticks are spread through the queue, so that they reach every observer's trips.
    ticks = [{"id": trip["summary"]["id"], "revision": trip["revision"]} for trip in queue[::100]]
    outcomes = admin.call("reviews/accept_together", seen=ticks[:100], note="🐟" * 2000)
    assert outcomes == ["accepted"] * 100, outcomes
    assert admin.call("reviews/count_to_decide") == len(queue) - 100


def main():
    if shutil.disk_usage(".").free < 4 << 30:
        Path(os.environ["SKIP_FILE"]).write_text("it needs 4 GB of free disk")
        return

    with running_server() as admin:
        trawl = {"name": "Trawl", "requirement": {"days": 30, "period": 365}, "is_retired": False}
        report = largest_report(admin.call("gear/add", gear=trawl))
        observers = [joined(admin, f"observer{i}") for i in range(OBSERVERS)]
        with ThreadPoolExecutor(OBSERVERS) as pool:
            logbooks = pool.map(lambda observer: fill_with_trips(observer, report), observers)
            edited_id = fill_with_edits(joined(admin, "editor"), report)
            logged_id = list(logbooks)[0][0]
        assert len(observers[0].call("logbook/names_used")["species"]) == 60

        # These begin tomorrow, in case midnight comes meanwhile.
        today = date.fromisoformat(admin.call("program_time/current")["today"])
        days = [str(today + timedelta(ahead)) for ahead in range(1, 731)]
        ids = [observer.call("account/me")["id"] for observer in observers]
        with ThreadPoolExecutor(OBSERVERS) as pool:
            list(pool.map(lambda id: fill_with_bookings(admin, id, report, days), ids))
        assert len(observers[0].call("schedule/mine")) == len(days)

    with running_server() as admin:
        read_bookings(admin, report["gear_id"], days)
        read_everyones(admin, report["gear_id"])
        read_and_reject(admin, logged_id, trip_count=ALLOWANCE)
        read_and_reject(admin, edited_id, trip_count=1)
        accept_the_most(admin)


main()
