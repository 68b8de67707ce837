#!/usr/bin/env python3
"""Runs two copies of the built server on one database, and has a crowd use both at once."""
import collections
import http.client
import json
import os
import random
import subprocess
import time
import urllib.parse
from concurrent.futures import ThreadPoolExecutor

ADMIN = "the-admin-token-for-this-script"
PORTS = [int(os.environ["PORT"]), int(os.environ["PORT"]) + 1]
PANTRIES = 120  # more than a page of any list
Pantry = collections.namedtuple("Pantry", "id token")


def call(token, method, path, body=None, copy=0, key=None):
    connection = http.client.HTTPConnection("127.0.0.1", PORTS[copy % 2], timeout=60)
    try:
        headers = {"authorization": f"Bearer {token}", "content-type": "application/json"}
        if key:
            headers["idempotency-key"] = key
        connection.request(method, path, json.dumps(body) if body else None, headers)
        response = connection.getresponse()
        return response.status, response.read()
    finally:
        connection.close()


def ok(*request):
    status, body = call(*request)
    assert status in (200, 201), (request, status, body)
    return json.loads(body)


def outcome(*request):
    """Returns "ok", or the code of a 409."""
    status, body = call(*request)
    assert status in (200, 201, 409), (request, status, body)
    return json.loads(body)["code"] if status == 409 else "ok"


def at_once(count, act):
    with ThreadPoolExecutor(48) as pool:
        return list(pool.map(act, range(count)))


def wait_until_up(copy):
    deadline = time.monotonic() + 60
    while True:
        try:
            if call(ADMIN, "GET", "/healthz", None, copy)[0] == 200:
                return
        except OSError:
            pass
        assert time.monotonic() < deadline, "the server didn't start"
        time.sleep(0.1)


def add_account(role, **more):
    account = ok(ADMIN, "POST", "/accounts", {"name": role, "role": role, **more})
    return ok(ADMIN, "POST", f"/accounts/{account['id']}/token")["token"]


class FoodBank:
    def __init__(self):
        self.coordinator = add_account("coordinator")
        self.warehouse = add_account("warehouse")

    def add_pantry(self, name, grams):
        details = {"name": name, "contact_name": "Cook", "phone": "555-0100"}
        id = ok(self.coordinator, "POST", "/pantries", details)["id"]
        ok(self.coordinator, "PUT", f"/pantries/{id}/share", {"weekly_grams": grams})
        return Pantry(id, add_account("manager", pantry_id=id))

    def add_lot(self, cases, case_grams=1000, name="Beans"):
        lot = {"product": name, "source": name, "cases": cases, "case_grams": case_grams}
        return ok(self.warehouse, "POST", "/lots", lot)["id"]

    def recipients(self, lot):
        return ok(self.warehouse, "GET", f"/lots/{lot}/recipients")["recipients"]


def claim(pantry, lot, cases, copy):
    return outcome(pantry.token, "POST", "/claims", {"lot_id": lot, "cases": cases}, copy)


def last_cases_go_once(bank, pantries):
    lot = bank.add_lot(51)
    outcomes = at_once(PANTRIES, lambda i: claim(pantries[i], lot, 2, i))
    assert collections.Counter(outcomes) == {"ok": 25, "not_enough_stock": PANTRIES - 25}
    winners = {pantry.id for pantry, result in zip(pantries, outcomes) if result == "ok"}
    assert {each["pantry_id"] for each in bank.recipients(lot)} == winners


def cases_are_claimed_or_written_off(bank, pantries):
    lot = bank.add_lot(51)
    spoiled = {"cases": 2, "reason": "Mold"}

    def act(i):
        if i % 3 == 0:
            return outcome(bank.warehouse, "POST", f"/lots/{lot}/write-offs", spoiled, i)
        return claim(pantries[i], lot, 2, i)

    outcomes = at_once(PANTRIES, act)
    assert collections.Counter(outcomes) == {"ok": 25, "not_enough_stock": PANTRIES - 25}
    written_off = 2 * outcomes[::3].count("ok")
    shown = ok(bank.warehouse, "GET", f"/lots/{lot}")
    assert (shown["written_off_cases"], shown["cases_left"]) == (written_off, 1)
    assert sum(each["waiting_cases"] for each in bank.recipients(lot)) == 50 - written_off


def each_reason_is_kept_once(bank):
    """Each of these is as long as a reason may be, and is sent to both copies at once."""
    lot = bank.add_lot(1)
    reasons = [f"{i:03}" + "\U0001F95C" * 1997 for i in range(PANTRIES)]

    def act(i):
        return call(bank.warehouse, "POST", f"/lots/{lot}/recall", {"reason": reasons[i // 2]}, i)

    replies = at_once(2 * len(reasons), act)
    kept = ok(bank.warehouse, "GET", f"/lots/{lot}/recipients")["lot"]["recall_reasons"]
    assert len(kept) == len(set(kept) & set(reasons)) == 50
    for i, (status, body) in enumerate(replies):
        reply = json.loads(body)
        if reasons[i // 2] in kept:
            assert status == 200, (status, body)
            so_far = reply["recall_reasons"]
            assert reasons[i // 2] in so_far and so_far == kept[: len(so_far)]
        else:
            assert (status, reply["code"]) == (409, "too_many_reasons")


def report(token, lot, pantry, told, copy=0, **given):
    counts = dict.fromkeys(["held_cases", "destroyed_cases", "returned_cases", "given_out_cases"], 0)
    body = {"pantry_id": pantry.id, "reasons_told": told, **counts, **given}
    return ok(token, "POST", f"/lots/{lot}/reports", body, copy)


def last_reports_stand(bank, pantries):
    """Each pantry is reported clear on one copy and holding a case on the other, both at once."""
    lot = bank.add_lot(1)
    ok(bank.warehouse, "POST", f"/lots/{lot}/recall", {"reason": "Listeria"})

    def on_sheet():
        sheet = ok(bank.coordinator, "GET", f"/call-sheet?lots={lot}")
        return [row["pantry_id"] for row in sheet["pantries"]]

    def disagree(i):
        return report(bank.warehouse, lot, pantries[i // 2], 1, i, held_cases=i % 2)

    made = sorted(at_once(2 * PANTRIES, disagree), key=lambda each: each["id"])
    held = {each["pantry_id"]: each["held_cases"] for each in made}
    assert on_sheet() == [pantry.id for pantry in pantries if held[pantry.id]]

    page = ok(bank.coordinator, "GET", f"/lots/{lot}/reports")
    kept = page["items"]
    while "next" in page:
        page = ok(bank.coordinator, "GET", f"/lots/{lot}/reports?after={page['next']}")
        kept += page["items"]
    assert kept == made

    def settle_during_a_new_reason(i):
        if i == PANTRIES // 2:
            ok(bank.coordinator, "POST", f"/lots/{lot}/recall", {"reason": "Glass"})
        report(pantries[i].token, lot, pantries[i], 1, i)

    at_once(PANTRIES, settle_during_a_new_reason)
    assert on_sheet() == [pantry.id for pantry in pantries]


def share_is_spent_once(bank):
    pantry = bank.add_pantry("Small", 10_500)
    lots = [bank.add_lot(100) for _ in range(7)]
    outcomes = at_once(60, lambda i: claim(pantry, lots[i % 7], 1, i))
    assert collections.Counter(outcomes) == {"ok": 10, "over_share": 50}


def reserve(pantry, lot, cases):
    return ok(pantry.token, "POST", "/claims", {"lot_id": lot, "cases": cases})["id"]


def handover(bank, claim_id, pantry, copy=0):
    """Returns the request, to pass to `ok` or `outcome`."""
    return bank.coordinator, "POST", f"/claims/{claim_id}/handover", {"pantry_id": pantry.id}, copy


def handovers_and_claims_spend_a_share_once(bank, pantries):
    receiver = bank.add_pantry("Receiver", 10_500)
    lots = [bank.add_lot(100) for _ in range(7)]
    claims = at_once(60, lambda i: reserve(pantries[i], lots[i % 7], 1))

    def act(i):
        if i % 3 == 0:
            return claim(receiver, lots[i % 7], 1, i)
        return outcome(*handover(bank, claims[i], receiver, i))

    assert collections.Counter(at_once(60, act)) == {"ok": 10, "over_share": 50}


def handed_cases_are_never_on_offer(bank, pantries):
    """Two pantries pass claims to each other in both directions, while a third tries to take them."""
    lots = [bank.add_lot(8) for _ in range(3)]
    claims = [reserve(pantries[i % 2], lots[i % 3], 1) for i in range(24)]

    def act(i):
        for turn in range(i + 1, i + 6):
            claims[i] = ok(*handover(bank, claims[i], pantries[turn % 2], i // 2))["id"]
            assert claim(pantries[2], lots[i % 3], 1, turn) == "not_enough_stock"
            assert sum(each["waiting_cases"] for each in bank.recipients(lots[i % 3])) == 8

    at_once(len(claims), act)


def retries_keep_their_replies(bank, giver):
    """Two copies of a claim or a handover race the cancellation that makes room for it."""
    pantry = bank.add_pantry("Full", 3000)
    lot = bank.add_lot(9)
    waiting = reserve(pantry, lot, 3)
    for turn in range(200):
        if turn % 2:
            write = handover(bank, reserve(giver, lot, 3), pantry)[:4]
        else:
            write = pantry.token, "POST", "/claims", {"lot_id": lot, "cases": 3}

        def act(i):
            time.sleep(random.uniform(0, 0.004))
            if i == 2:
                return ok(pantry.token, "POST", f"/claims/{waiting}/cancel")
            return call(*write, i, f"turn {turn}")

        copies = at_once(3, act)[:2]
        third = call(*write, turn // 2, f"turn {turn}")
        assert third[0] == 201, third
        for reply in copies:
            assert reply == third or (reply[0], json.loads(reply[1])["code"]) == (409, "over_share"), reply
        waiting = json.loads(third[1])["id"]
        assert ok(pantry.token, "GET", f"/lots/{lot}")["cases_left"] == 6


def largest_reply_is_kept_for_a_retry(bank):
    """It has 50 reasons, in which each character takes six bytes of JSON."""
    path = f"/lots/{bank.add_lot(1)}/recall"
    for i in range(50):
        request = bank.warehouse, "POST", path, {"reason": f"{i:02}" + "\x01" * 1998}
        first = call(*request, 0, f"reason {i}")
    assert first[0] == 200 and call(*request, 1, "reason 49") == first


def longest_search_finds_its_lot(bank):
    lot = bank.add_lot(1, name="’\u00a0" * 99 + "ς’")
    words = urllib.parse.quote(" " + "'\u3000\n" * 99 + "Σ‘ ")
    assert [each["id"] for each in ok(bank.warehouse, "GET", f"/lots?search={words}")["items"]] == [lot]


def health_passes_in_a_rush(bank, pantries):
    lot = bank.add_lot(10**6, 1)
    deadline = time.monotonic() + 16  # longer than the check may lag

    def act(i):
        while time.monotonic() < deadline:
            if i < 40:
                assert claim(pantries[i], lot, 1, 0) == "ok"
            else:
                assert call("", "GET", "/healthz") == (200, b"ok")
                time.sleep(0.1)

    at_once(41, act)


def recall_stops_a_rush(bank, pantries):
    lot = bank.add_lot(10_000)
    order = {"lot_id": lot, "cases": 2}
    claims = at_once(PANTRIES, lambda i: ok(pantries[i].token, "POST", "/claims", order)["id"])
    list_at_recall = []

    def act(i):
        if i == PANTRIES // 2:
            ok(bank.coordinator, "POST", f"/lots/{lot}/recall", {"reason": "Listeria"})
            list_at_recall.extend(bank.recipients(lot))
        pickup = outcome(bank.warehouse, "POST", f"/claims/{claims[i]}/pickups", {"cases": 1}, i)
        return pickup, claim(pantries[i], lot, 1, i + 1)

    outcomes = at_once(PANTRIES, act)
    assert outcomes[PANTRIES // 2] == ("recalled", "recalled")
    assert list_at_recall == bank.recipients(lot)
    listed = {each["pantry_id"]: each for each in list_at_recall}
    for pantry, (pickup, claimed) in zip(pantries, outcomes):
        assert {pickup, claimed} <= {"ok", "recalled"}
        assert listed[pantry.id]["collected_cases"] == (1 if pickup == "ok" else 0)
        assert listed[pantry.id]["claimed_cases"] == (3 if claimed == "ok" else 2)


def revoking_stops_a_rush(bank):
    """A manager who never pauses can't hold off a revocation, or get a claim in after it."""
    pantry = bank.add_pantry("Leaked", 10**9)
    account = ok(pantry.token, "GET", "/me")["id"]
    lot = bank.add_lot(10**6)
    deadline = time.monotonic() + 20
    list_once_revoked = []

    def act(i):
        if i == 0:
            while not bank.recipients(lot) and time.monotonic() < deadline:
                time.sleep(0.3)
            assert call(ADMIN, "DELETE", f"/accounts/{account}/token")[0] == 204
            list_once_revoked.extend(bank.recipients(lot))
        status = 201
        while status == 201 and time.monotonic() < deadline:
            status, _ = call(pantry.token, "POST", "/claims", {"lot_id": lot, "cases": 1}, i)
        return status

    assert set(at_once(24, act)) == {401}
    assert list_once_revoked == bank.recipients(lot)


def largest_input_is_exact(bank):
    name = "\U0001F95C" * 200
    pantry = bank.add_pantry(name, 10**12)
    lot = bank.add_lot(10**6, 10**7, name)
    assert claim(pantry, lot, 10**6, 0) == "over_share"
    made = ok(pantry.token, "POST", "/claims", {"lot_id": lot, "cases": 10**5})
    assert outcome(*handover(bank, made["id"], bank.add_pantry("Short", 10**12 - 1))) == "over_share"
    for receiver in [bank.add_pantry("Vast", 10**12), pantry]:
        made = ok(*handover(bank, made["id"], receiver))
        assert made["grams"] == 10**12
    ok(bank.warehouse, "POST", f"/claims/{made['id']}/pickups", {"cases": 10**5})
    spoiled = {"cases": 9 * 10**5, "reason": name * 10}
    ok(bank.warehouse, "POST", f"/lots/{lot}/write-offs", spoiled)
    ok(bank.warehouse, "POST", f"/lots/{lot}/recall", {"reason": name * 10})
    assert [each["collected_grams"] for each in bank.recipients(lot)] == [10**12, 0]
    assert report(pantry.token, lot, pantry, 1, held_cases=10**6, note=name * 10)["note"] == name * 10
    assert ok(pantry.token, "GET", "/call-sheet")["pantries"][0]["cases_at_risk"] == 10**6


def largest_notice_fits_on_a_sheet(bank, pantry):
    """It has 100 lots, each with 50 reasons that are as long as a reason may be."""
    reasons = [f"{i:02}" + "\U0001F95C" * 1998 for i in range(50)]

    def recall_and_report(i):
        lot = bank.add_lot(10**6)
        for reason in reasons:
            assert call(bank.warehouse, "POST", f"/lots/{lot}/recall", {"reason": reason}, i)[0] == 200
        report(pantry.token, lot, pantry, 50, i, held_cases=10**6)
        return str(lot)

    lots = ",".join(at_once(100, recall_and_report))
    sheet = ok(bank.coordinator, "GET", f"/call-sheet?lots={lots}")
    assert [row["cases_at_risk"] for row in sheet["pantries"]] == [10**8]
    assert [lot["recall_reasons"] for lot in sheet["lots"]] == [reasons] * 100


def main():
    servers = []
    try:
        for port in PORTS:
            settings = {**os.environ, "PORT": str(port), "ADMIN_TOKEN": ADMIN}
            servers.append(subprocess.Popen([os.environ["PROGRAM"]], env=settings))
        for copy in range(2):
            wait_until_up(copy)

        bank = FoodBank()
        pantries = [bank.add_pantry(f"Pantry {i}", 100_000) for i in range(PANTRIES)]
        last_cases_go_once(bank, pantries)
        cases_are_claimed_or_written_off(bank, pantries)
        each_reason_is_kept_once(bank)
        last_reports_stand(bank, pantries)
        share_is_spent_once(bank)
        handovers_and_claims_spend_a_share_once(bank, pantries)
        handed_cases_are_never_on_offer(bank, pantries)
        retries_keep_their_replies(bank, pantries[3])
        largest_reply_is_kept_for_a_retry(bank)
        longest_search_finds_its_lot(bank)
        health_passes_in_a_rush(bank, pantries)
        recall_stops_a_rush(bank, pantries)
        revoking_stops_a_rush(bank)
        largest_input_is_exact(bank)
        largest_notice_fits_on_a_sheet(bank, pantries[0])
    finally:
        for server in servers:
            server.terminate()
        for server in servers:
            server.wait()


main()
