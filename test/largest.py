#!/usr/bin/env python3
"""Fills the built server to each of its quotas, with the longest texts, and reads it all back."""
import csv, datetime, io, os, subprocess, urllib.parse, uuid
from serving import Client, running_server

DAYS, CALLS, MINORS, MEMBERS = 10_000, 10_000, 2_000, 2_000


def load(table, rows):
    """Adds rows straight to the database, since a request for each would take most of a minute."""
    text = io.StringIO()
    csv.writer(text).writerows(rows)
    copy = f"copy {table} from stdin (format csv, encoding 'utf8')"
    subprocess.run(["psql", "-qXc", copy, os.environ["DATABASE_URL"]], input=text.getvalue().encode(), check=True)


def label(number):
    """Has 200 characters, most of them of four bytes."""
    return "\N{CLAPPER BOARD}" * 195 + f"{number:05}"


def hh_mm(minutes):
    return f"{minutes // 60:02}:{minutes % 60:02}"


def fill_days():
    office = Client("office")
    dates = [datetime.date(2027, 3, 1) + datetime.timedelta(days=n) for n in range(DAYS + 1)]
    times = {"general_call": "07:00", "wrap": "19:00", "utc_offset_minutes": 0}
    load("shoot_day", [(date, *times.values()) for date in dates[:-2]])
    office.send("PUT", f"/days/{dates[-2]}", times)
    assert office.send("PUT", f"/days/{dates[-1]}", times, 409)["code"] == "full"
    assert len(office.pages("/days?limit=200")) == DAYS
    return dates[:-1]


def fill_calls(date):
    office = Client("office")
    department = office.send("POST", "/departments", {"name": label(0)}, 201)
    head = {"name": "gus", "password": "gus's password", "department_id": department["id"]}
    office.send("POST", "/heads", head, 201)

    gus, path = Client("gus"), f"/days/{date}/calls"
    calls = [
        {"name": label(n), "role": label(n % 7), "location": label(0), "offset_minutes": n % 6000 - 420}
        for n in range(CALLS)
    ]
    columns = "department_id, date, name, role, location, offset_minutes"
    load(f"crew_call ({columns})", [(department["id"], date, *call.values()) for call in calls[:-1]])
    gus.send("POST", path, calls[-1], 201)
    assert gus.send("POST", path, calls[0], 409)["code"] == "full"

    # A full department takes no room from another, whose head could count its calls that way.
    camera = office.send("POST", "/departments", {"name": "Camera"}, 201)
    office.send("POST", "/heads", {"name": "cam", "password": "cam's password", "department_id": camera["id"]}, 201)
    cam = Client("cam")
    cam.send("POST", path, calls[10], 201)
    assert cam.send("GET", path)["total"] == 1

    expected = sorted((hh_mm(420 + call["offset_minutes"]), call["name"]) for call in calls)
    assert [(call["call_time"], call["name"]) for call in gus.pages(f"{path}?limit=200")] == expected
    search = urllib.parse.urlencode({"role": label(3), "location": label(0), "search": label(10)})
    assert gus.send("GET", f"{path}?{search}")["total"] == 1


def search_full_day(date):
    """Searches a full day whose texts are the slowest to fold, since each letter has three marks."""
    cam, path = Client("cam"), f"/days/{date}/calls"
    heads = Client("office").send("GET", "/heads")["items"]
    department = next(head["department_id"] for head in heads if head["name"] == "cam")
    texts = ["\u1faf" * 195 + f"{n:05}" for n in range(CALLS)]
    columns = "crew_call (department_id, date, name, role, location, offset_minutes)"
    load(columns, [(department, date, texts[0], texts[0], text, n % 60) for n, text in enumerate(texts)])
    for part, total in [("\u1fa7", CALLS), ("\u1fa7" * 195 + "09999", 1), ("\u03c9", 0)]:
        assert cam.send("GET", f"{path}?search={urllib.parse.quote(part)}")["total"] == total


def fill_crew(dates):
    """Calls a full crew on all the days that can count toward a turnaround, and one member on every day."""
    office = Client("office")
    department = office.send("POST", "/departments", {"name": "Electric"}, 201)["id"]
    office.send("POST", "/heads", {"name": "eli", "password": "eli's password", "department_id": department}, 201)

    eli = Client("eli")
    crew = [{"name": label(n), "role": label(n), "turnaround_minutes": 1 + n * 5} for n in range(MEMBERS)]
    ids = [str(uuid.uuid4()) for _ in crew[:-1]]
    columns = "id, department_id, name, role, turnaround_minutes"
    load(f"crew_member ({columns})", [(id, department, *member.values()) for id, member in zip(ids, crew)])
    ids.append(eli.send("POST", "/crew", crew[-1], 201)["id"])
    assert eli.send("POST", "/crew", crew[0], 409)["code"] == "full"
    assert [member["id"] for member in eli.pages("/crew?limit=200")] == ids

    # The limit is for each department.
    Client("cam").send("POST", "/crew", crew[0], 201)

    columns = "crew_call (department_id, date, crew_id, name, role, location, offset_minutes)"
    load(columns, [(department, dates[0], id, label(n), label(n), label(n), n % 60) for n, id in enumerate(ids)])
    for date in dates[1:12]:
        assert eli.send("POST", f"/days/{date}/calls/copy", {"from": str(dates[0])}) == {"copied": MEMBERS, "skipped": 0}
    load(columns, [(department, date, ids[0], label(0), label(0), label(0), 0) for date in dates[13:]])

    # There's one call too many for the copies, which is refused ahead of a copy that would be at 100:00.
    path, copy = f"/days/{dates[12]}/calls", {"from": str(dates[11]), "location": label(1)}
    load(columns, [(department, dates[12], None, label(n), label(n), label(n), 60) for n in range(CALLS - MEMBERS)])
    extra = eli.send("POST", path, {"name": "Cy", "role": "Spark", "location": "Quarry", "offset_minutes": 0}, 201)
    eli.send("POST", path, {"crew_id": ids[0], "location": "Quarry", "offset_minutes": -1}, 201)
    far = eli.send("GET", f"/days/{dates[11]}/calls?sort=-call_time")["items"][0]
    eli.send("PATCH", f"/calls/{far['id']}", {"offset_minutes": 5579})
    office.send("PUT", f"/days/{dates[12]}", {"general_call": "07:01", "wrap": "19:00", "utc_offset_minutes": 0})
    assert eli.send("POST", f"{path}/copy", copy, 409)["code"] == "full"
    eli.send("DELETE", f"/calls/{extra['id']}", status=204)
    eli.send("POST", f"{path}/copy", copy, 400)
    eli.send("PATCH", f"/calls/{far['id']}", {"offset_minutes": far["offset_minutes"]})
    assert eli.send("GET", path)["total"] == CALLS - MEMBERS + 1

    # Now there's just room for them.
    assert eli.send("POST", f"{path}/copy", copy) == {"copied": MEMBERS - 1, "skipped": 1}
    assert eli.send("POST", f"{path}/copy", copy) == {"copied": 0, "skipped": MEMBERS}
    assert eli.send("POST", path, {"crew_id": ids[0], "location": "Quarry", "offset_minutes": 0}, 409)["code"] == "full"

    # From the last wrap to this general call is 721 minutes.
    shorts = {id: crew[n]["turnaround_minutes"] - 721 - n % 60 for n, id in enumerate(ids)}
    shorts = {id: minutes for id, minutes in shorts.items() if minutes > 0}
    assert {call["crew_id"]: call["short_by_minutes"] for call in eli.pages(f"{path}?short=true&limit=200")} == shorts
    assert eli.send("GET", f"{path}?short=false")["total"] == CALLS - len(shorts)

    eli.send("PATCH", f"/crew/{ids[0]}", {"name": label(MEMBERS)})
    assert eli.send("GET", f"/days/{dates[-1]}/calls")["items"][0]["name"] == label(MEMBERS)
    eli.send("DELETE", f"/crew/{ids[0]}", status=204)
    assert eli.send("GET", f"/days/{dates[-1]}/calls")["items"][0]["crew_id"] is None


def fill_minors(day_before, date):
    teacher = Client("teacher")
    roll = [{"name": label(n), "rest_minutes": 720 - n % 720} for n in range(MINORS)]
    ids = [teacher.send("POST", "/minors", minor, 201)["id"] for minor in roll]
    columns = "minor_call (date, minor_id, role, location, planned_offset_minutes)"
    load(columns, [(date, ids[n], label(n), label(n), 0) for n in range(MINORS - 100)])
    for n in range(MINORS - 100, MINORS):
        call = {"role": label(n), "location": label(n), "offset_minutes": 0}
        teacher.send("PUT", f"/days/{date}/minors/{ids[n]}", call)
    assert teacher.send("POST", "/minors", {"name": "Zoe", "rest_minutes": 720}, 409)["code"] == "full"
    assert [minor["name"] for minor in teacher.send("GET", "/minors")["items"]] == [label(n) for n in range(MINORS)]

    late = {"general_call": "07:00", "wrap": "25:00", "utc_offset_minutes": 0}
    Client("office").send("PUT", f"/days/{day_before}", late)
    expected = sorted((hh_mm(max(420, 60 + 720 - n % 720)), label(n)) for n in range(MINORS))
    sheet = teacher.send("GET", f"/days/{date}/minors")["items"]
    assert [(call["call_time"], call["name"]) for call in sheet] == expected


def move_full_day(date):
    """Moves the day that has the most calls, in a shoot that has no room for another day."""
    office, gus, cam, teacher = map(Client, ["office", "gus", "cam", "teacher"])

    def calls_on(day):
        crew = [call for head in [gus, cam] for call in head.pages(f"/days/{day}/calls?limit=200")]
        assert all(call.pop("date") == str(day) for call in crew)
        return crew, teacher.send("GET", f"/days/{day}/minors")["items"]

    crew, minors = calls_on(date)
    assert (len(crew), len(minors)) == (CALLS + 1, MINORS)
    later = date + datetime.timedelta(days=7)
    assert office.send("POST", f"/days/{date}/move", {"to": str(later)})["date"] == str(later)
    gus.send("GET", f"/days/{date}/calls", status=404)

    # A week on, the late wrap holds nobody.
    moved_crew, moved_minors = calls_on(later)
    assert moved_crew == crew
    assert [(call["call_time"], call["name"]) for call in moved_minors] == [("07:00", label(n)) for n in range(MINORS)]

    office.send("POST", f"/days/{later}/move", {"to": str(date)})
    assert calls_on(date) == (crew, minors)


def change_full_day(date):
    office = Client("office")
    office.send("PUT", f"/days/{date}", {"general_call": "07:00", "wrap": "20:00", "utc_offset_minutes": 0})
    office.send("PUT", f"/days/{date}", {"general_call": "06:59", "wrap": "20:00", "utc_offset_minutes": 0}, 409)
    office.send("DELETE", f"/days/{date}", status=204)


def keep_yesterday():
    office = Client("office")
    date = datetime.datetime.now(datetime.timezone.utc).date() - datetime.timedelta(days=1)
    office.send("PUT", f"/days/{date}", {"general_call": "07:00", "wrap": "19:00", "utc_offset_minutes": 0})
    assert office.send("DELETE", f"/days/{date}", status=409)["code"] == "day_begun"
    assert office.send("POST", f"/days/{date}/move", {"to": "9999-12-31"}, 409)["code"] == "day_begun"


with running_server():
    dates = fill_days()
    day_before, date = dates[-2:]
    fill_calls(date)
    search_full_day(dates[0])
    fill_crew(dates)
    fill_minors(day_before, date)
    move_full_day(date)
    change_full_day(date)
    keep_yesterday()

assert "\N{CLAPPER BOARD}" not in open("server.log", encoding="utf-8").read(), "a name is in the log"
