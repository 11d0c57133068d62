#!/usr/bin/env python3
"""Has the office move a day just as a head removes one of its calls, on the built server.

The simulation in src/races.tests doesn't find the order that matters for a move.
"""
import concurrent.futures, datetime, time
from serving import Client, running_server

TRIES = 400

with running_server(), concurrent.futures.ThreadPoolExecutor(1) as other:
    office, mover = Client("office"), Client("office")
    department = office.send("POST", "/departments", {"name": "Grip"}, 201)["id"]
    office.send("POST", "/heads", {"name": "gus", "password": "gus's password", "department_id": department}, 201)
    gus = Client("gus")

    for n in range(TRIES):
        date, to = (datetime.date(2127, 3, 1) + datetime.timedelta(days=2 * n + later) for later in [0, 1])
        office.send("PUT", f"/days/{date}", {"general_call": "07:00", "wrap": "19:00", "utc_offset_minutes": 0})
        call = {"role": "Rigger", "location": "Quarry", "offset_minutes": 0}
        bo, cy = (gus.send("POST", f"/days/{date}/calls", call | {"name": name}, 201) for name in ["Bo", "Cy"])

        # Most tries have a key, and each of ten in a row gives the office a longer start.
        if n >= TRIES // 4:
            mover.headers["idempotency-key"] = f"move-{n}"
        moved = other.submit(mover.send, "POST", f"/days/{date}/move", {"to": str(to)})
        time.sleep(n % 10 * 0.0001)
        gus.send("DELETE", f"/calls/{cy['id']}", status=204)
        assert moved.result()["date"] == str(to)
        assert [call["id"] for call in gus.send("GET", f"/days/{to}/calls")["items"]] == [bo["id"]]
