#!/usr/bin/env python3
"""Runs and times calls through the built server, with the most jobs that a board can have."""
import contextlib
import datetime
import http.client
import json
import os
import random
import re
import subprocess
import time
import timeit
import uuid

MEMBERS, JOBS, CERTIFICATES = 300, 500, 20
PASSWORD = "a-long-test-password"
PORT = int(os.environ["PORT"])
slowest = {}
days_ahead = iter(range(1, 8))


class Client:
    def __init__(self):
        self.cookie = ""

    def call(self, name, /, **arguments):
        headers = {
            "Content-Type": "application/json",
            "Cookie": self.cookie,
            "Idempotency-Key": str(uuid.uuid4()),
            "Origin": f"http://127.0.0.1:{PORT}",
        }
        began = time.monotonic()
        connection = http.client.HTTPConnection("127.0.0.1", PORT, timeout=60)
        connection.request("POST", f"/_calls/{name}", json.dumps(arguments), headers)
        reply = connection.getresponse()
        body = reply.read()
        connection.close()
        slowest[name] = max(slowest.get(name, 0), time.monotonic() - began)
        assert reply.status < 300, f"{name} got {reply.status}: {body}"
        if cookie := reply.getheader("Set-Cookie"):
            self.cookie = cookie.split(";")[0]
        return json.loads(body) if body else None

    def board(self):
        return self.call("board/morning")["board"]


def signed_in(email):
    client = Client()
    client.call("account/sign_in", email=email, password=PASSWORD)
    return client


def wait_for(find):
    deadline = time.monotonic() + 120
    while not (found := find()):
        assert time.monotonic() < deadline, "the server didn't get there in time"
        time.sleep(0.05)
    return found


def is_serving():
    try:
        connection = http.client.HTTPConnection("127.0.0.1", PORT, timeout=5)
        connection.request("GET", "/healthz")
        return connection.getresponse().status == 200
    except OSError:
        return False


def mailed_codes():
    with open("server.log") as log:
        codes = re.findall(r"/reset#([\w-]+)", log.read())
    return codes if len(codes) >= MEMBERS else None


def enroll(dispatcher, certificates, chance):
    """Returns a client for each member, by her id."""
    for number in range(MEMBERS):
        dispatcher.call("people/invite", name=f"M{number}", email=f"m{number}@example.com", role="member")
    for code in wait_for(mailed_codes):
        Client().call("reset/set_password", code=code, password=PASSWORD)

    clients = {}
    for number, person in enumerate(dispatcher.call("roster/list")["newcomers"]):
        tickets = [{"certificate": name} for name in chance.sample(certificates, chance.randrange(4))]
        card = {"seniority": number + 1, "hours": chance.randrange(40), "tickets": tickets}
        dispatcher.call("roster/add", member_id=person["id"], card=card)
        clients[person["id"]] = signed_in(person["email"])
    return clients


def open_call(dispatcher, members, gangs, date):
    """Each gang is a certificate, or None, and a number of jobs. Every member checks in."""
    dispatcher.call("dispatch/open", date=date, repeats_jobs=False)
    for number, (needs, count) in enumerate(gangs):
        job = {"title": f"Gang {number}", "place": "", "starts": "08:00:00", "needs": needs}
        dispatcher.call("dispatch/post", date=date, job=job, count=count)
    for member in members.values():
        member.call("member/check_in", date=date)


def start_call(dispatcher, members, gangs, date=None):
    """Returns the call's date."""
    # A later day's call can't lapse while the script runs.
    date = date or str(datetime.date.today() + datetime.timedelta(days=next(days_ahead)))
    open_call(dispatcher, members, gangs, date)
    dispatcher.call("dispatch/start", date=date, serial=dispatcher.board()["progress"]["serial"])
    return date


def close_call(dispatcher):
    dispatcher.call("dispatch/close", seen=dispatcher.board()["progress"])


def skip_everyone_and_put_back(dispatcher, members, date):
    serial = dispatcher.board()["progress"]["serial"]
    for member_id in members:
        dispatcher.call("dispatch/skip", date=date, serial=serial, member_id=member_id)
        dispatcher.call("dispatch/admit", date=date, member_id=member_id)
    assert len(dispatcher.call("history/one", date=date)["record"]) == 2 * MEMBERS


def run_the_call(dispatcher, members, certificates, chance):
    gangs = [(chance.choice(certificates) if number % 2 else None, 5) for number in range(JOBS // 5)]
    date = start_call(dispatcher, members, gangs)
    skip_everyone_and_put_back(dispatcher, members, date)
    dispatcher.call("dispatch/discard", seen=dispatcher.board()["progress"])
    start_call(dispatcher, members, gangs, date)
    skip_everyone_and_put_back(dispatcher, members, date)

    # Whatever they choose from their offers, the board fills as far as it could at the start.
    board = dispatcher.board()
    for place in board["line"]:
        member = members[place["id"]]
        choices = member.board()["choices"]
        if offered := choices["offered"]:
            member.call("member/pick", date=date, job_id=chance.choice(offered)["open_ids"][0])
        else:
            member.call("member/pass", date=date, seen=choices)
    filled = dispatcher.board()["progress"]["filled"]
    assert filled == board["outlook"]["fillable"] > 0, f"{filled} were filled"
    close_call(dispatcher)


def check_board_is_quick(dispatcher, members, holdings, gangs):
    """Members check in in the order of `holdings`, which has each one's certificates."""
    cards = {member["id"]: member["card"] for member in dispatcher.call("roster/list")["members"]}
    for number, (member_id, held) in enumerate(zip(members, holdings)):
        dispatcher.call("roster/remove", member_id=member_id, seen=cards[member_id])

        # Whoever holds the most is up, since she has the most picks to judge.
        tickets = [{"certificate": name} for name in held]
        card = {"seniority": number + 1, "hours": CERTIFICATES - len(held), "tickets": tickets}
        dispatcher.call("roster/add", member_id=member_id, card=card)
    start_call(dispatcher, members, gangs)

    # An open page asks again every two seconds. The best of three tries allows for a busy machine.
    seconds = min(timeit.repeat(dispatcher.board, number=1, repeat=3))
    assert seconds < 1, f"the board took {seconds:.1f} s"


def clear_every_card(dispatcher):
    """Gives each card the most hours that it can carry, and clears them."""
    for member in dispatcher.call("roster/list")["members"]:
        change = {"was": member["card"]["hours"], "now": 999.99}
        dispatcher.call("roster/set_hours", member_id=member["id"], change=change)
    assert dispatcher.call("roster/clear_hours", seen=dispatcher.call("roster/to_clear")) == MEMBERS


def check_clearing_is_quick(dispatcher, members):
    """Every member is waiting in a full call, and each one's place has to follow."""
    open_call(dispatcher, members, [(None, JOBS)], str(datetime.date.today() + datetime.timedelta(days=7)))
    clear_every_card(dispatcher)
    seconds = slowest["roster/to_clear"] + slowest["roster/clear_hours"]
    assert seconds < 1, f"the clearing took {seconds:.1f} s"

    board, cleared = dispatcher.board(), dispatcher.call("roster/list")["members"]
    assert [member["card"]["hours"] for member in cleared] == [0] * MEMBERS
    assert {place["id"]: place["hours"] for place in board["line"]} == {it["id"]: it["total"] for it in cleared}
    dispatcher.call("dispatch/discard", seen=board["progress"])


def check_late_jobs_are_quick(dispatcher, members):
    """Whoever is up passes, and then the whole board is replaced in one post."""
    board = dispatcher.board()
    date, first = board["progress"]["date"], members[board["line"][0]["id"]]
    first.call("member/pass", date=date, seen=first.board()["choices"])
    open_ids = [job_id for gang in board["gangs"] for job_id in gang["open_ids"]]
    dispatcher.call("dispatch/withdraw", date=date, job_ids=open_ids)
    job = {"title": "Late ship", "place": "", "starts": "08:00:00", "needs": None}
    dispatcher.call("dispatch/post", date=date, job=job, count=JOBS)
    assert slowest["dispatch/post"] < 1, f"a post took {slowest['dispatch/post']:.1f} s"


def check_invitations_drop_quickly(dispatcher, admin_id):
    """Makes a member an admin, and demotes her while a hall's worth of invitations have roles."""
    dispatcher.call("people/set_role", id=admin_id, role="admin")
    for number in range(MEMBERS):
        dispatcher.call("people/invite", name=f"D{number}", email=f"d{number}@example.com", role="dispatcher")
    assert dispatcher.call("people/set_role", id=admin_id, role="member") == MEMBERS
    assert slowest["people/set_role"] < 1, f"the demotion took {slowest['people/set_role']:.1f} s"


def draw_hall(certificates, chance):
    """Each certificate needs an earlier one, and there's a job for each member's highest."""
    paths = [certificates[:1]]
    for name in certificates[1:]:
        paths.append([name] + chance.choice(paths[-2:]))

    drawn = [chance.choice(paths) for _ in range(MEMBERS - 1)]
    gangs = [(path[0], drawn.count(path)) for path in paths if path in drawn]
    gangs.append((chance.choice([None, certificates[-1]]), JOBS - MEMBERS))
    extras = chance.randrange(2)
    holdings = [sorted(set(path + chance.sample(certificates, extras))) for path in drawn]
    if chance.randrange(2):
        holdings.sort(key=len, reverse=True)
    return [certificates] + holdings, gangs


def run_the_hall():
    chance, dispatcher = random.Random(1), signed_in("admin@example.com")
    certificates = [f"Certificate {number}" for number in range(CERTIFICATES)]
    for name in certificates:
        dispatcher.call("certificates/add", name=name)
    members = enroll(dispatcher, certificates, chance)
    run_the_call(dispatcher, members, certificates, chance)
    check_clearing_is_quick(dispatcher, members)

    # Each grade needs those below it, and the veterans check in first.
    graded = [certificates[: CERTIFICATES - number // 15][::-1] for number in range(MEMBERS)]
    gangs = [(name, 15) for name in certificates] + [(certificates[-1], 200)]
    check_board_is_quick(dispatcher, members, graded, gangs)
    check_late_jobs_are_quick(dispatcher, members)
    close_call(dispatcher)
    for _ in range(5):
        check_board_is_quick(dispatcher, members, *draw_hall(certificates, chance))
        close_call(dispatcher)

    check_invitations_drop_quickly(dispatcher, next(iter(members)))


@contextlib.contextmanager
def running_server():
    settings = {
        "ADMIN_EMAIL": "admin@example.com",
        "ADMIN_PASSWORD": PASSWORD,
        "SMTP": "log",
    }
    with open("server.log", "w") as log:
        server = subprocess.Popen([os.environ["PROGRAM"]], env=os.environ | settings, stdout=log, stderr=log)
        try:
            wait_for(is_serving)
            yield
        finally:
            server.terminate()
            server.wait()


def print_times():
    for name, seconds in sorted(slowest.items()):
        print(f"{name}: at most {seconds * 1000:.0f} ms")


if __name__ == "__main__":
    with running_server():
        run_the_hall()
    print_times()
