#!/usr/bin/env python3
# Anyone can start a family, and all of them share one server. So this makes a very large one, and
# fails if any screen's query then keeps the built server busy. Each takes 0.1 s or so by itself.
import http.client
import json
import os
import subprocess
import time
from concurrent.futures import ThreadPoolExecutor

CHILDREN, CHORES, MAX_SECONDS = 1000, 4000, 3
PASSWORD = "a-password"
QUERIES = {
    "account/me": {},
    "board/current": {},
    "chores/list": {},
    "history/season": {"ago": 0},
    "lineup/current": {},
    "people/overview": {},
    "standings/recent": {"period": "season"},
}


class Client:
    cookie = ""

    def call(self, name, /, **arguments):
        connection = http.client.HTTPConnection("127.0.0.1", int(os.environ["PORT"]), timeout=60)
        headers = {"content-type": "application/json", "cookie": self.cookie, "origin": os.environ["URL"]}
        connection.request("POST", f"/_calls/{name}", json.dumps(arguments), headers)
        reply = connection.getresponse()
        body = reply.read()
        connection.close()
        assert reply.status == 200, f"{name} got {reply.status}: {body}"
        self.cookie = reply.getheader("set-cookie", self.cookie).split(";")[0]
        return json.loads(body)


def start_family():
    mom = Client()
    for _ in range(300):
        try:
            mom.call("account/start_family", zone="UTC", family_name="Big", name="Mom",
                     email="mom@example.com", password=PASSWORD)
            return mom
        except ConnectionRefusedError:
            time.sleep(0.1)
    raise SystemExit("the server didn't start")


def fill(mom):
    ids = [
        mom.call("people/add", profile={"name": f"Child {n}", "color": "blue"}, role="child",
                 username=f"child{n}", password=PASSWORD)
        for n in range(CHILDREN)
    ]
    child = Client()
    child.call("account/sign_in", login="child0", password=PASSWORD)
    week = child.call("board/current")["this_week"]

    def add_and_claim(n):
        chore_id = mom.call("chores/add", setup={"title": f"Chore {n}", "owner_id": ids[0]})
        child.call("claims/hand_in", slot={"chore_id": chore_id, "week": week}, minutes=5)

    with ThreadPoolExecutor(8) as pool:
        list(pool.map(add_and_claim, range(CHORES)))
    return ids, child


def accept_everything(login):
    sibling = Client()
    sibling.call("account/sign_in", login=login, password=PASSWORD)
    first, *rest = [pending["terms"] for pending in sibling.call("board/current")["pending"]]
    timed(sibling, "claims/accept", seen=first)
    timed(sibling, "claims/accept_all", shown=rest)


def challenge_everything():
    rival = Client()
    rival.call("account/sign_in", login="child1", password=PASSWORD)

    def challenge(pending):
        rival.call("challenges/make", seen=pending["terms"], described=pending["description"], minutes=1)

    with ThreadPoolExecutor(8) as pool:
        list(pool.map(challenge, rival.call("board/current")["pending"]))


def cover_everything(mom, owner_id, child_id):
    first, *rest = [chore["id"] for chore in mom.call("chores/list")["chores"]]
    week = mom.call("board/current")["this_week"] + 1

    def arguments(chore_id):
        return {"told": {"slot": {"chore_id": chore_id, "week": week}, "child": owner_id}, "child_id": child_id}

    with ThreadPoolExecutor(8) as pool:
        list(pool.map(lambda chore_id: mom.call("covers/arrange", **arguments(chore_id)), rest))
    timed(mom, "covers/choices", id=first)
    timed(mom, "covers/arrange", **arguments(first))


def add_one_more(mom, owner_id):
    setup = {"title": "One more", "owner_id": owner_id}
    return mom.call("chores/add", setup=setup), setup


def claim_and_withdraw(mom, owner, slot):
    owner.call("claims/hand_in", slot=slot, minutes=5)
    pending = next(it for it in mom.call("board/current")["pending"] if it["slot"] == slot)
    timed(mom, "claims/withdraw", seen=pending["terms"], told=pending["if_withdrawn"])


def hand_over_from_next_week(mom, chore_id, setup, child_id):
    asked = timed(mom, "chores/cost_of_handover", id=chore_id, owner_id=child_id)
    change = {"was": setup, "now": {**setup, "owner_id": child_id}}
    timed(mom, "chores/update", id=chore_id, asked=asked, change=change, start="next_week")


def retire_with_cover_who_leaves(mom, slot, owner_id, cover_id):
    mom.call("covers/arrange", told={"slot": slot, "child": owner_id}, child_id=cover_id)
    mom.call("chores/retire", id=slot["chore_id"], told=[{"slot": slot, "child": cover_id}])
    mom.call("leaving/move_out", id=cover_id)


def timed(client, name, /, **arguments):
    started = time.monotonic()
    answer = client.call(name, **arguments)
    seconds = time.monotonic() - started
    print(f"{name}: {seconds:.3f} s")
    assert seconds < MAX_SECONDS, f"{name} took {seconds:.1f} s"
    return answer


server = subprocess.Popen([os.environ["PROGRAM"]], stdout=subprocess.DEVNULL, stderr=subprocess.DEVNULL)
try:
    mom = start_family()
    ids, owner = fill(mom)
    for name, arguments in QUERIES.items():
        timed(mom, name, **arguments)

    for n in range(3, 6):
        accept_everything(f"child{n}")
    for name, arguments in QUERIES.items():
        timed(mom, name, **arguments)

    challenge_everything()
    for name, arguments in QUERIES.items():
        timed(owner, name, **arguments)

    cover_everything(mom, ids[0], ids[6])
    for name, arguments in QUERIES.items():
        timed(mom, name, **arguments)

    chore_id = mom.call("chores/list")["chores"][0]["id"]
    timed(mom, "chores/cost_of_handover", id=chore_id, owner_id=ids[2])
    timed(mom, "chores/cost_of_retiring", id=chore_id)
    timed(mom, "leaving/cost", id=ids[2])

    standings = mom.call("standings/recent", period="season")
    assert len(standings) == CHILDREN and sum(row["unsettled"] for row in standings) == 5 * CHORES

    # This is as much as a parent could be told, for a child who had every chore last week.
    told = [{"slot": it["slot"], "child": ids[2]} for it in mom.call("board/current")["pending"]]
    timed(mom, "leaving/move_out", id=ids[2], told=told)

    # The other chores are all claimed and challenged, so a parent's changes need one more.
    chore_id, setup = add_one_more(mom, ids[0])
    slot = {"chore_id": chore_id, "week": mom.call("board/current")["this_week"]}
    claim_and_withdraw(mom, owner, slot)
    hand_over_from_next_week(mom, chore_id, setup, ids[7])
    retire_with_cover_who_leaves(mom, slot, ids[0], ids[8])
    timed(mom, "chores/bring_back", id=chore_id)

    timed(owner, "deals/pass_on", seen=owner.call("board/current")["pending"][0]["contest"]["offer"])
finally:
    server.terminate()
    server.wait()
