#!/usr/bin/env python3
"""Runs the built server with the longest suggestions that it accepts, kills it, and then compares
its front page with one that's worked out in Python's exact fractions. It also reads the log, and
opens data that was saved before there were wins or covers, or before text was cleaned.

Each check is given a data folder of its own, so they can run in any order."""
import http.client
import json
import os
import random
import re
import subprocess
import tarfile
import time
import uuid
from contextlib import contextmanager
from datetime import datetime
from fractions import Fraction

LONGEST = {"title": "🌳" * 100, "details": "🌳" * 2000, "district": "🌳" * 40}
ADMIN, PASSWORD = "admin@example.com", "a-long-password"


# ## The server


def call(route, cookie="", **arguments):
    connection = http.client.HTTPConnection("127.0.0.1", int(os.environ["PORT"]), timeout=30)
    headers = {"content-type": "application/json", "idempotency-key": str(uuid.uuid4())}
    headers["cookie"] = cookie
    connection.request("POST", f"/_calls/{route}", json.dumps(arguments), headers)
    return connection.getresponse()


def result(route, cookie="", **arguments):
    response = call(route, cookie, **arguments)
    assert response.status == 200, (route, response.status, response.read())
    return json.load(response)


def wait_for(find):
    for _ in range(600):
        if found := find():
            return found
        time.sleep(0.05)
    raise TimeoutError(read_log())


def is_serving():
    try:
        return call("districts/all").status == 200
    except ConnectionError:
        return False


@contextmanager
def server(data, stop=subprocess.Popen.kill):
    settings = {"DATA": data, "SMTP": "log", "ADMIN_EMAIL": ADMIN, "ADMIN_PASSWORD": PASSWORD}
    with open("server.log", "w") as log:
        process = subprocess.Popen([os.environ["PROGRAM"]], env=os.environ | settings, stdout=log, stderr=log)
    try:
        wait_for(is_serving)
        yield
    finally:
        stop(process)
        process.wait()


def server_with_whole_log(data):
    """Some lines wait in a batch, which a kill would lose."""
    return server(data, stop=subprocess.Popen.terminate)


def read_log():
    """Each start of the server begins a new log."""
    with open("server.log") as log:
        return log.read()


# ## What people do


def mailed_codes():
    return re.findall(r"mail: +(\w{4}-\w{4}-\w{4})\n", read_log())


def cookie_of(response):
    return response.getheader("set-cookie").split(";")[0]


def join(name):
    account = {"name": name, "email": f"{name}@example.com", "password": PASSWORD}
    earlier = len(mailed_codes())
    result("account/join", **account)
    code = wait_for(lambda: mailed_codes()[earlier:])[0]
    return cookie_of(call("account/join", code=code, **account))


def sign_in(email):
    return cookie_of(call("account/sign_in", email=email, password=PASSWORD))


def decide(route, admin, id, **decision):
    card = result("suggestions/detail", id=id)["card"]
    seen = {field: card[field] for field in ["id", "wording", "status", "reply_count"]}
    result(f"planning/{route}", admin, seen=seen, message="🌳" * 2000, **decision)


# ## What they're shown


def placed_cards():
    return [place["card"] for place in result("ranking/front_page")["places"]]


def shown_places():
    return [(card["id"], card["supporters"]) for card in placed_cards()]


def shown_wins():
    return [card["id"] for card in result("ranking/front_page")["recent_wins"]]


def listed(shelf, search="", district=""):
    wanted = {"shelf": shelf, "search": search, "district": district, "order": "newest", "page": 1}
    return result("browsing/list", filter=wanted)["cards"]


def titles(cards):
    return [card["wording"]["title"] for card in cards]


def account_ids(admin):
    return {person["name"]: person["id"] for person in result("people/list", admin)}


# ## A board of the longest suggestions


def fill_board(data):
    """Five residents each post five suggestions and endorse 16, and then the server is killed."""
    with server(data):
        residents = [join(f"resident{number}") for number in range(5)]
        ids = [result("suggestions/post", resident, typed=LONGEST) for resident in residents * 5]
        ballots = [random.Random(seed).sample(ids, 16) for seed in range(len(residents))]
        for resident, ballot in zip(residents, ballots):
            for id in ballot:
                result("endorsing/endorse", resident, choice=id, seen=LONGEST)
    return ids, ballots, residents


def expected_places(ids, ballots, wins=()):
    """`wins` has the newest first."""
    placed = []

    def weight(id):
        supporters = [ballot for ballot in ballots if id in ballot]
        return sum(Fraction(1, 1 + len({*placed, *wins[:10]} & set(ballot))) for ballot in supporters)

    for _ in range(10):
        # Of several that tie, max gives the first, which is the oldest.
        placed.append(max((id for id in ids if id not in [*placed, *wins]), key=weight))
    return [(id, sum(id in ballot for ballot in ballots)) for id in placed]


def check_front_page_after_a_kill(data):
    ids, ballots, _ = fill_board(data)
    with server(data):
        assert shown_places() == expected_places(ids, ballots), shown_places()
        assert placed_cards()[0]["wording"] == LONGEST


def check_longer_details_are_refused(data):
    with server(data):
        too_long = LONGEST | {"details": "x" * 2001}
        assert call("suggestions/post", join("ann"), typed=too_long).status == 400


def check_longest_searches(data):
    ids, _, _ = fill_board(data)
    with server(data):
        assert len(listed("open", search=LONGEST["details"], district=LONGEST["district"])) == 20
        similar = result("browsing/similar", title=LONGEST["title"])
        assert len(similar) == 3 and all(card["id"] in ids for card in similar), similar


def make_twelve_wins(admin, ids, ballots):
    """Agrees to first place each time, and checks each new count. Returns the newest win first."""
    wins = []
    for _ in range(12):
        wins.insert(0, shown_places()[0][0])
        decide("retire", admin, wins[0], reason="adopted")
        assert shown_places() == expected_places(ids, ballots, wins)
    return wins


def check_wins(data):
    ids, ballots, residents = fill_board(data)
    with server(data):
        admin = sign_in(ADMIN)
        wins = make_twelve_wins(admin, ids, ballots)
        decide("follow_up", admin, wins[5], reason="done")
        accounts = account_ids(admin)

    assert {wins[0] in ballot for ballot in ballots} == {True, False}
    with server_with_whole_log(data):
        for resident, ballot in zip(residents, ballots):
            status = call("endorsing/take_back", resident, choice=wins[0]).status
            assert status == (403 if wins[0] in ballot else 200), status
        assert shown_wins() == wins[:10] and shown_places() == expected_places(ids, ballots, wins)
    assert_not_logged(*accounts.values())


def check_moves(data):
    """Everyone tries to move. The duplicate is then reopened, with no supporters."""
    ids, ballots, residents = fill_board(data)
    duplicate, cover = ids[1], ids[5]
    kinds = {(duplicate in ballot, cover in ballot) for ballot in ballots}
    assert kinds >= {(True, True), (True, False), (False, False)}, kinds

    with server(data):
        admin = sign_in(ADMIN)
        picked = {"id": cover, "title": LONGEST["title"], "district": LONGEST["district"]}
        decide("retire", admin, duplicate, reason="duplicate", covered_by=picked)
        accounts = account_ids(admin)

    with server_with_whole_log(data):
        seen = {"id": cover, "wording": LONGEST}
        stale = seen | {"wording": LONGEST | {"title": "Older words"}}
        for resident, ballot in zip(residents, ballots):
            answer = json.load(call("endorsing/move", resident, choice=duplicate, seen=stale))
            assert answer["code"] == "changed_elsewhere" if duplicate in ballot else answer is False
            has_moved = result("endorsing/move", resident, choice=duplicate, seen=seen)
            assert has_moved == (duplicate in ballot)
    assert_not_logged(*accounts.values(), duplicate, cover)

    moved = [{*ballot, cover} - {duplicate} if duplicate in ballot else ballot for ballot in ballots]
    with server(data):
        shown = result("suggestions/detail", id=duplicate)["cover"]
        assert shown["id"] == cover and shown["wording"] == LONGEST
        for resident, ballot in zip(residents, moved):
            assert result("endorsing/mine", resident) == sorted(ballot)
        decide("reopen", admin, duplicate)
        assert shown_places() == expected_places(ids, moved)

    # The moves and the reopening last through a kill, and the count goes on from them.
    with server(data):
        make_twelve_wins(admin, ids, moved)


# ## The log


def assert_not_logged(*secrets):
    leaks = [line for line in read_log().splitlines() if any(secret in line for secret in secrets)]
    assert not leaks, leaks[0]


def check_log_names_only_the_office(data):
    """Ann signs in before a restart, so that the log has only what follows."""
    with server(data):
        ann, bo, _, admin = join("annabel"), join("bo"), join("cy"), sign_in(ADMIN)
        park = result("suggestions/post", bo, typed=LONGEST)
        accounts = account_ids(admin)

    began = time.time()
    with server_with_whole_log(data):
        result("endorsing/endorse", ann, choice=park, seen=LONGEST)
        result("endorsing/take_back", ann, choice=park)
        result("people/set_role", admin, id=accounts["bo"], role="planner")
        result("people/set_disabled", admin, id=accounts["cy"], is_disabled=True)
    assert_not_logged(accounts["annabel"], "annabel", park)

    changes = [line.split(" people: ") for line in read_log().splitlines() if " people: " in line]
    assert [change for _, change in changes] == [
        f"{accounts['Admin']} changed the role of {accounts['bo']} to planner",
        f"{accounts['Admin']} disabled {accounts['cy']}",
    ], changes
    for stamp, _ in changes:
        assert began <= datetime.strptime(stamp, "%Y-%m-%dT%H:%M:%S.%f%z").timestamp() <= time.time()


def check_full_audit_is_refused(data):
    settings = os.environ | {"DATA": data, "STET_AUDIT": "all"}
    run = subprocess.run([os.environ["PROGRAM"]], env=settings, capture_output=True, timeout=30)
    assert run.returncode == 2 and b"who endorses" in run.stderr, run


# ## Boards that older builds saved


def unpack(name, data):
    with tarfile.open(os.path.join(os.path.dirname(__file__), f"data/{name}.tar.gz")) as saved:
        saved.extractall(data)


def check_data_from_before_wins(data):
    """The last build without wins saved this, just after a planner agreed to Park. Five residents
    endorse Park and Bus, and three others Shelter."""
    unpack("before_wins", data)
    with server(data):
        assert shown_wins() == [] and titles(placed_cards()) == ["Bus", "Shelter"]
        [park] = listed("retired")
        decide("follow_up", sign_in(ADMIN), park["id"], reason="done")
        assert result("suggestions/detail", id=park["id"])["card"]["status"] == {"retired": "done"}
        assert shown_wins() == [] and titles(placed_cards()) == ["Bus", "Shelter"]


def check_data_from_before_covers(data):
    """The last build without covers saved this. Pool is open, and Ann endorses Swim, a duplicate."""
    unpack("before_covers", data)
    with server(data):
        [swim], [(pool, _)] = listed("retired"), shown_places()
        assert swim["status"] == {"retired": "duplicate"} and swim["supporters"] == 1
        assert result("suggestions/detail", id=swim["id"]).get("cover") is None

        ann = sign_in("ann@example.com")
        seen = {"id": pool, "wording": {"title": "Pool", "details": "", "district": ""}}
        assert not result("endorsing/move", ann, choice=swim["id"], seen=seen)

        admin = sign_in(ADMIN)
        decide("reopen", admin, swim["id"])
        picked = {"id": pool, "title": "Pool", "district": "Citywide"}
        decide("retire", admin, swim["id"], reason="duplicate", covered_by=picked)
        assert result("endorsing/move", ann, choice=swim["id"], seen=seen)
        assert shown_places() == [(pool, 1)]


def check_data_from_before_clean_text(data):
    """The last build that saved text as it came saved this. Both of Anna's accounts endorse Ferry."""
    unpack("before_clean_text", data)
    backward = "\u202B" + "\u200F".join("Old Mill")
    with server(data):
        cards = placed_cards()
        assert [(it["wording"]["title"], it["wording"]["district"], it["supporters"]) for it in cards] == [
            ("Ferry", "Kadıköy", 2),
            ("Benches", backward, 0),
            ("New\nlibrary", "", 0),
            ("Tram", "KADIKÖY", 0),
        ], cards
        for email in ["anna@münchen.de", "anna@xn--mnchen-3ya.de"]:
            assert result("endorsing/mine", sign_in(email)) == [cards[0]["id"]]

        assert result("districts/all") == [backward, "Kadıköy"]
        assert titles(listed("open", district="Kadıköy")) == ["Tram", "Ferry"]

        typed = {"title": "Library", "details": "", "district": "Old Mill"}
        id = result("suggestions/post", join("bo"), typed=typed)
        assert result("suggestions/detail", id=id)["card"]["wording"] == typed
        assert result("districts/all") == ["Old Mill", "Kadıköy"]
        assert titles(listed("open", district="Old Mill")) == ["Library", "Benches"]

        # The page gives each of these lists one color.
        assert result("districts/with_spellings") == [[backward, "Old Mill"], ["Kadıköy", "KADIKÖY"]]

        picked = {"id": cards[1]["id"], "title": "Benches", "district": backward}
        decide("retire", sign_in(ADMIN), cards[2]["id"], reason="duplicate", covered_by=picked)
        assert listed("retired")[0]["wording"] == cards[2]["wording"]


CHECKS = [
    check_front_page_after_a_kill,
    check_longer_details_are_refused,
    check_longest_searches,
    check_wins,
    check_moves,
    check_log_names_only_the_office,
    check_full_audit_is_refused,
    check_data_from_before_wins,
    check_data_from_before_covers,
    check_data_from_before_clean_text,
]

for check in CHECKS:
    check(data=check.__name__)
