#!/usr/bin/env python3
"""Runs the built server with the longest suggestions that it accepts, kills it, and then compares
its front page with one that's worked out in Python's exact fractions. It also reads the log, and
opens data that was saved before there were wins or covers, or before text was cleaned."""
import http.client
import json
import os
import random
import re
import subprocess
import tarfile
import time
import uuid
from datetime import datetime
from fractions import Fraction

LONGEST = {"title": "🌳" * 100, "details": "🌳" * 2000, "district": "🌳" * 40}
ADMIN, PASSWORD = "admin@example.com", "a-long-password"


def call(route, cookie="", **arguments):
    connection = http.client.HTTPConnection("127.0.0.1", int(os.environ["PORT"]), timeout=30)
    headers = {"content-type": "application/json", "idempotency-key": str(uuid.uuid4())}
    headers["cookie"] = cookie
    connection.request("POST", f"/_calls/{route}", json.dumps(arguments), headers)
    return connection.getresponse()


def result(route, cookie="", **arguments):
    response = call(route, cookie, **arguments)
    assert response.status == 200, (route, response.status, response.read())
    return json.load(response)


def wait_for(find):
    for _ in range(600):
        if found := find():
            return found
        time.sleep(0.05)
    raise TimeoutError(open("server.log").read())


def is_serving():
    try:
        return call("districts/all").status == 200
    except ConnectionError:
        return False


def with_server(steps, stop=subprocess.Popen.kill):
    with open("server.log", "w") as log:
        settings = os.environ | {"SMTP": "log", "ADMIN_EMAIL": ADMIN, "ADMIN_PASSWORD": PASSWORD}
        server = subprocess.Popen([os.environ["PROGRAM"]], env=settings, stdout=log, stderr=log)
    try:
        wait_for(is_serving)
        return steps()
    finally:
        stop(server)
        server.wait()


def mailed_codes():
    return re.findall(r"mail: +(\w{4}-\w{4}-\w{4})\n", open("server.log").read())


def cookie_of(response):
    return response.getheader("set-cookie").split(";")[0]


def join(name):
    account = {"name": name, "email": f"{name}@example.com", "password": PASSWORD}
    earlier = len(mailed_codes())
    result("account/join", **account)
    code = wait_for(lambda: mailed_codes()[earlier:])[0]
    return cookie_of(call("account/join", code=code, **account))


def fill_board():
    residents = [join(f"resident{number}") for number in range(5)]
    too_long = LONGEST | {"details": "x" * 2001}
    assert call("suggestions/post", residents[0], typed=too_long).status == 400

    ids = [result("suggestions/post", resident, typed=LONGEST) for resident in residents * 5]
    ballots = [random.Random(seed).sample(ids, 16) for seed in range(len(residents))]
    for resident, ballot in zip(residents, ballots):
        for id in ballot:
            result("endorsing/endorse", resident, choice=id, seen=LONGEST)
    return ids, ballots, residents


def expected_places(ids, ballots, wins=()):
    """`wins` has the newest first."""
    placed = []

    def weight(id):
        supporters = [ballot for ballot in ballots if id in ballot]
        return sum(Fraction(1, 1 + len({*placed, *wins[:10]} & set(ballot))) for ballot in supporters)

    for _ in range(10):
        # Of several that tie, max gives the first, which is the oldest.
        placed.append(max((id for id in ids if id not in [*placed, *wins]), key=weight))
    return [(id, sum(id in ballot for ballot in ballots)) for id in placed]


def shown_places():
    places = result("ranking/front_page")["places"]
    return [(place["card"]["id"], place["card"]["supporters"]) for place in places]


def shown_wins():
    return [card["id"] for card in result("ranking/front_page")["recent_wins"]]


def sign_in_admin():
    return cookie_of(call("account/sign_in", email=ADMIN, password=PASSWORD))


def decide(route, admin, id, **decision):
    card = result("suggestions/detail", id=id)["card"]
    seen = {field: card[field] for field in ["id", "wording", "status", "reply_count"]}
    result(f"planning/{route}", admin, seen=seen, message="🌳" * 2000, **decision)


def sign_everyone_in():
    ann, _, _ = join("annabel"), join("bo"), join("cy")
    admin = sign_in_admin()
    return ann, admin, {person["name"]: person["id"] for person in result("people/list", admin)}


def check_log_names_only_the_office(park):
    """Ann signs in before a restart, so that the log has only what follows."""
    ann, admin, accounts = with_server(sign_everyone_in)

    def steps():
        result("endorsing/endorse", ann, choice=park, seen=LONGEST)
        result("endorsing/take_back", ann, choice=park)
        result("people/set_role", admin, id=accounts["bo"], role="planner")
        result("people/set_disabled", admin, id=accounts["cy"], is_disabled=True)

    # Some lines wait in a batch, which a kill would lose.
    began = time.time()
    with_server(steps, stop=subprocess.Popen.terminate)
    lines = open("server.log").readlines()
    secrets = [accounts["annabel"], "annabel", park]
    leaks = [line for line in lines if any(secret in line for secret in secrets)]
    assert not leaks, leaks[0]

    changes = [line.strip().split(" people: ") for line in lines if " people: " in line]
    assert [change for _, change in changes] == [
        f"{accounts['Admin']} changed the role of {accounts['bo']} to planner",
        f"{accounts['Admin']} disabled {accounts['cy']}",
    ], changes
    for stamp, _ in changes:
        assert began <= datetime.strptime(stamp, "%Y-%m-%dT%H:%M:%S.%f%z").timestamp() <= time.time()


def check_wins(ids, ballots, residents):
    wins = []

    def agree_to_first_place():
        admin = sign_in_admin()
        for _ in range(12):
            wins.insert(0, shown_places()[0][0])
            decide("retire", admin, wins[0], reason="adopted")
            assert shown_places() == expected_places(ids, ballots, wins)
        decide("follow_up", admin, wins[5], reason="done")
        return [person["id"] for person in result("people/list", admin)]

    def try_to_take_back():
        for resident, ballot in zip(residents, ballots):
            status = call("endorsing/take_back", resident, choice=wins[0]).status
            assert status == (403 if wins[0] in ballot else 200), status
        assert shown_wins() == wins[:10] and shown_places() == expected_places(ids, ballots, wins)

    accounts = with_server(agree_to_first_place)
    with_server(try_to_take_back, stop=subprocess.Popen.terminate)
    log = open("server.log").read()
    assert not any(account in log for account in accounts), log


def check_moves(ids, ballots, residents):
    """Everyone tries to move. The duplicate is then reopened, with no supporters."""
    duplicate, cover = ids[1], ids[5]
    kinds = {(duplicate in ballot, cover in ballot) for ballot in ballots}
    assert kinds >= {(True, True), (True, False), (False, False)}, kinds

    def pick():
        admin = sign_in_admin()
        picked = {"id": cover, "title": LONGEST["title"], "district": LONGEST["district"]}
        decide("retire", admin, duplicate, reason="duplicate", covered_by=picked)
        return admin, [person["id"] for person in result("people/list", admin)]

    def move():
        seen = {"id": cover, "wording": LONGEST}
        stale = seen | {"wording": LONGEST | {"title": "Older words"}}
        for resident, ballot in zip(residents, ballots):
            answer = json.load(call("endorsing/move", resident, choice=duplicate, seen=stale))
            assert answer["code"] == "changed_elsewhere" if duplicate in ballot else answer is False
            has_moved = result("endorsing/move", resident, choice=duplicate, seen=seen)
            assert has_moved == (duplicate in ballot)
            if has_moved:
                ballot[:] = {*ballot, cover} - {duplicate}

    def read_back():
        shown = result("suggestions/detail", id=duplicate)["cover"]
        assert shown["id"] == cover and shown["wording"] == LONGEST
        for resident, ballot in zip(residents, ballots):
            assert result("endorsing/mine", resident) == sorted(ballot)
        decide("reopen", admin, duplicate)
        assert shown_places() == expected_places(ids, ballots)

    admin, accounts = with_server(pick)
    with_server(move, stop=subprocess.Popen.terminate)
    log = open("server.log").read()
    assert not any(secret in log for secret in [*accounts, duplicate, cover]), log
    with_server(read_back)


def use_saved_data(name):
    os.environ["DATA"] = name
    with tarfile.open(os.path.join(os.path.dirname(__file__), f"data/{name}.tar.gz")) as saved:
        saved.extractall(name)


def listed(shelf, search="", district=""):
    wanted = {"shelf": shelf, "search": search, "district": district, "order": "newest", "page": 1}
    return result("browsing/list", filter=wanted)["cards"]


def check_data_from_before_wins():
    """The last build without wins saved this, just after a planner agreed to Park. Five residents
    endorse Park and Bus, and three others Shelter."""
    use_saved_data("before_wins")

    def titles():
        return [it["card"]["wording"]["title"] for it in result("ranking/front_page")["places"]]

    def steps():
        assert shown_wins() == [] and titles() == ["Bus", "Shelter"]
        [park] = listed("retired")
        decide("follow_up", sign_in_admin(), park["id"], reason="done")
        assert result("suggestions/detail", id=park["id"])["card"]["status"] == {"retired": "done"}
        assert shown_wins() == [] and titles() == ["Bus", "Shelter"]

    with_server(steps)


def check_data_from_before_covers():
    """The last build without covers saved this. Pool is open, and Ann endorses Swim, a duplicate."""
    use_saved_data("before_covers")

    def steps():
        [swim], [(pool, _)] = listed("retired"), shown_places()
        assert swim["status"] == {"retired": "duplicate"} and swim["supporters"] == 1
        assert result("suggestions/detail", id=swim["id"]).get("cover") is None

        ann = cookie_of(call("account/sign_in", email="ann@example.com", password=PASSWORD))
        seen = {"id": pool, "wording": {"title": "Pool", "details": "", "district": ""}}
        assert not result("endorsing/move", ann, choice=swim["id"], seen=seen)

        admin = sign_in_admin()
        decide("reopen", admin, swim["id"])
        picked = {"id": pool, "title": "Pool", "district": "Citywide"}
        decide("retire", admin, swim["id"], reason="duplicate", covered_by=picked)
        assert result("endorsing/move", ann, choice=swim["id"], seen=seen)
        assert shown_places() == [(pool, 1)]

    with_server(steps)


def check_data_from_before_clean_text():
    """The last build that saved text as it came saved this. Both of Anna's accounts endorse Ferry."""
    use_saved_data("before_clean_text")
    backward = "\u202B" + "\u200F".join("Old Mill")

    def titles_in(district):
        return [card["wording"]["title"] for card in listed("open", district=district)]

    def steps():
        cards = [place["card"] for place in result("ranking/front_page")["places"]]
        assert [(it["wording"]["title"], it["wording"]["district"], it["supporters"]) for it in cards] == [
            ("Ferry", "Kadıköy", 2),
            ("Benches", backward, 0),
            ("New\nlibrary", "", 0),
            ("Tram", "KADIKÖY", 0),
        ], cards
        for email in ["anna@münchen.de", "anna@xn--mnchen-3ya.de"]:
            anna = cookie_of(call("account/sign_in", email=email, password=PASSWORD))
            assert result("endorsing/mine", anna) == [cards[0]["id"]]

        assert result("districts/all") == [backward, "Kadıköy"]
        assert titles_in("Kadıköy") == ["Tram", "Ferry"]

        typed = {"title": "Library", "details": "", "district": "Old Mill"}
        id = result("suggestions/post", join("bo"), typed=typed)
        assert result("suggestions/detail", id=id)["card"]["wording"] == typed
        assert result("districts/all") == ["Old Mill", "Kadıköy"]
        assert titles_in("Old Mill") == ["Library", "Benches"]

        # The page gives each of these lists one color.
        assert result("districts/with_spellings") == [[backward, "Old Mill"], ["Kadıköy", "KADIKÖY"]]

        picked = {"id": cards[1]["id"], "title": "Benches", "district": backward}
        decide("retire", sign_in_admin(), cards[2]["id"], reason="duplicate", covered_by=picked)
        assert listed("retired")[0]["wording"] == cards[2]["wording"]

    with_server(steps)


def check_longest_searches(ids):
    def steps():
        assert len(listed("open", search=LONGEST["details"], district=LONGEST["district"])) == 20
        similar = result("browsing/similar", title=LONGEST["title"])
        assert len(similar) == 3 and all(card["id"] in ids for card in similar), similar

    with_server(steps)


def check_full_audit_is_refused():
    settings = os.environ | {"STET_AUDIT": "all"}
    run = subprocess.run([os.environ["PROGRAM"]], env=settings, capture_output=True, timeout=30)
    assert run.returncode == 2 and b"who endorses" in run.stderr, run


ids, ballots, residents = with_server(fill_board)
places = with_server(lambda: result("ranking/front_page"))["places"]
shown = [(place["card"]["id"], place["card"]["supporters"]) for place in places]
assert shown == expected_places(ids, ballots), shown
assert places[0]["card"]["wording"] == LONGEST
check_longest_searches(ids)
check_log_names_only_the_office(ids[0])
check_moves(ids, ballots, residents)
check_wins(ids, ballots, residents)
check_full_audit_is_refused()
check_data_from_before_wins()
check_data_from_before_covers()
check_data_from_before_clean_text()
