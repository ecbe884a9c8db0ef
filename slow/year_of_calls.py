#!/usr/bin/env python3
"""Times a hall of 300 members after a year of daily calls, with the longest period.

Run it from the project's top. It builds the server itself, and takes about five minutes.
"""
import concurrent.futures
import datetime
import os
import pathlib
import random
import shutil
import subprocess
import sys
import tempfile

sys.path.append(os.path.abspath("test"))
os.environ.setdefault("PORT", "8097")
from full_hall import MEMBERS, clear_every_card, close_call, enroll, print_times, running_server, signed_in, slowest

DAYS, DAILY_JOBS, PERIOD = 365, 70, 90
days = [str(datetime.date.today() + datetime.timedelta(days=1 + number)) for number in range(DAYS + 1)]


def build_servers(folder):
    """Builds the real server, and one that differs only in letting calls be held a year ahead."""
    project = shutil.copytree(".", folder / "project", ignore=shutil.ignore_patterns(".git", "tmp", "data", "out"))
    subprocess.run(["stet", "build", "-o", folder / "real"], cwd=project, check=True)
    source = project / "src/dispatch.stet"
    source.write_text(source.read_text().replace("const days_ahead = 7\n", "const days_ahead = 400\n"))
    subprocess.run(["stet", "build", "-o", folder / "ahead"], cwd=project, check=True)


def open_call(dispatcher, date, jobs):
    dispatcher.call("dispatch/open", date=date, repeats_jobs=False)
    job = {"title": "Labor", "place": "Berth 4", "starts": "08:00:00", "length": 8}
    dispatcher.call("dispatch/post", date=date, job=job, count=jobs)


def correct(dispatcher, member_id, date):
    dispatcher.call("corrections/add", member_id=member_id, date=date, seen=8, credit=9.5, reason="x" * 100)


def take_jobs(dispatcher, members, date):
    """Starts the call and fills it. One credit in ten is corrected."""
    dispatcher.call("dispatch/start", date=date, serial=0)
    board = dispatcher.board()
    for number, (place, job_id) in enumerate(zip(board["line"], board["gangs"][0]["open_ids"])):
        members[place["id"]].call("member/pick", date=date, job_id=job_id)
        if number % 10 == 0:
            correct(dispatcher, place["id"], date)


def hold_a_year(dispatcher, members):
    # So short a period lets those who carry the fewest hours work daily, and have the longest statements.
    dispatcher.call("roster/set_period", change={"was": 28, "now": 1})
    with concurrent.futures.ThreadPoolExecutor(8) as pool:
        for date in days[:-1]:
            open_call(dispatcher, date, DAILY_JOBS)
            list(pool.map(lambda member: member.call("member/check_in", date=date), members.values()))
            take_jobs(dispatcher, members, date)
            close_call(dispatcher)
    dispatcher.call("roster/set_period", change={"was": 1, "now": PERIOD})
    open_call(dispatcher, days[-1], 500)


def run_the_next_call(dispatcher, members):
    for member in members.values():
        member.call("member/check_in", date=days[-1])
    for place in dispatcher.call("history/one", date=days[-2])["line"]:
        if place.get("credit", {}).get("hours") == 8:
            correct(dispatcher, place["id"], days[-2])

    totals = {member["id"]: member["total"] for member in dispatcher.call("roster/list")["members"]}
    line, longest = dispatcher.board()["line"], 0
    assert len(line) == MEMBERS
    for place in line:
        statement = members[place["id"]].call("statement/own")
        assert statement["total"] == totals[place["id"]] == place["hours"]
        counted = [job["credit"]["hours"] for job in statement["jobs"] if job["date"] >= days[-1 - PERIOD]]
        assert statement["total"] == statement["carried"] + sum(counted)
        longest = max(longest, len(dispatcher.call("statement/of", member_id=place["id"])["jobs"]))

    print(f"The longest statement has {longest} jobs.")
    clear_every_card(dispatcher)
    take_jobs(dispatcher, members, days[-1])
    dispatcher.board()
    dispatcher.call("history/list", query={})


with tempfile.TemporaryDirectory() as name:
    folder = pathlib.Path(name)
    build_servers(folder)
    os.chdir(folder)
    os.environ["PROGRAM"] = str(folder / "ahead")
    with running_server():
        dispatcher = signed_in("admin@example.com")
        certificates = ["Crane", "Lashing", "Reefer"]
        for certificate in certificates:
            dispatcher.call("certificates/add", name=certificate)
        members = enroll(dispatcher, certificates, random.Random(1))
        hold_a_year(dispatcher, members)

    slowest.clear()
    os.environ["PROGRAM"] = str(folder / "real")
    with running_server():
        run_the_next_call(dispatcher, members)

print_times()
assert max(slowest.values()) < 1, "something took over a second"
