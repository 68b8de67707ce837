#!/usr/bin/env python3
"""Runs two copies of the built server on one database, and has a crowd use both at once."""
import collections
import json
import random
import time

from food_bank import (
    ADMIN, FoodBank, at_once, call, claim, handover, ok, outcome, report, reserve, two_copies,
)

PANTRIES = 120  # more than a page of any list


def last_cases_go_once(bank, pantries):
    lot = bank.add_lot(51)
    outcomes = at_once(PANTRIES, lambda i: claim(pantries[i], lot, 2, i))
    assert collections.Counter(outcomes) == {"ok": 25, "not_enough_stock": PANTRIES - 25}
    winners = {pantry.id for pantry, result in zip(pantries, outcomes) if result == "ok"}
    assert {each["pantry_id"] for each in bank.recipients(lot)} == winners


def cases_are_claimed_or_written_off(bank, pantries):
    lot = bank.add_lot(51)
    spoiled = {"cases": 2, "reason": "Mold"}

    def act(i):
        if i % 3 == 0:
            return outcome(bank.warehouse, "POST", f"/lots/{lot}/write-offs", spoiled, i)
        return claim(pantries[i], lot, 2, i)

    outcomes = at_once(PANTRIES, act)
    assert collections.Counter(outcomes) == {"ok": 25, "not_enough_stock": PANTRIES - 25}
    written_off = 2 * outcomes[::3].count("ok")
    shown = ok(bank.warehouse, "GET", f"/lots/{lot}")
    assert (shown["written_off_cases"], shown["cases_left"]) == (written_off, 1)
    assert sum(each["waiting_cases"] for each in bank.recipients(lot)) == 50 - written_off


def each_reason_is_kept_once(bank):
    """Each of these is as long as a reason may be, and is sent to both copies at once."""
    lot = bank.add_lot(1)
    reasons = [f"{i:03}" + "\U0001F95C" * 1997 for i in range(PANTRIES)]

    def act(i):
        return call(bank.warehouse, "POST", f"/lots/{lot}/recall", {"reason": reasons[i // 2]}, i)

    replies = at_once(2 * len(reasons), act)
    kept = ok(bank.warehouse, "GET", f"/lots/{lot}/recipients")["lot"]["recall_reasons"]
    assert len(kept) == len(set(kept) & set(reasons)) == 50
    for i, (status, body) in enumerate(replies):
        reply = json.loads(body)
        if reasons[i // 2] in kept:
            assert status == 200, (status, body)
            so_far = reply["recall_reasons"]
            assert reasons[i // 2] in so_far and so_far == kept[: len(so_far)]
        else:
            assert (status, reply["code"]) == (409, "too_many_reasons")


def last_reports_stand(bank, pantries):
    """Each pantry is reported clear on one copy and holding a case on the other, both at once."""
    lot = bank.add_lot(1)
    ok(bank.warehouse, "POST", f"/lots/{lot}/recall", {"reason": "Listeria"})

    def on_sheet():
        sheet = ok(bank.coordinator, "GET", f"/call-sheet?lots={lot}")
        return [row["pantry_id"] for row in sheet["pantries"]]

    def disagree(i):
        return report(bank.warehouse, lot, pantries[i // 2], 1, i, held_cases=i % 2)

    made = sorted(at_once(2 * PANTRIES, disagree), key=lambda each: each["id"])
    held = {each["pantry_id"]: each["held_cases"] for each in made}
    assert on_sheet() == [pantry.id for pantry in pantries if held[pantry.id]]

    page = ok(bank.coordinator, "GET", f"/lots/{lot}/reports")
    kept = page["items"]
    while "next" in page:
        page = ok(bank.coordinator, "GET", f"/lots/{lot}/reports?after={page['next']}")
        kept += page["items"]
    assert kept == made

    def settle_during_a_new_reason(i):
        if i == PANTRIES // 2:
            ok(bank.coordinator, "POST", f"/lots/{lot}/recall", {"reason": "Glass"})
        report(pantries[i].token, lot, pantries[i], 1, i)

    at_once(PANTRIES, settle_during_a_new_reason)
    assert on_sheet() == [pantry.id for pantry in pantries]


def share_is_spent_once(bank):
    pantry = bank.add_pantry("Small", 10_500)
    lots = [bank.add_lot(100) for _ in range(7)]
    outcomes = at_once(60, lambda i: claim(pantry, lots[i % 7], 1, i))
    assert collections.Counter(outcomes) == {"ok": 10, "over_share": 50}


def handovers_and_claims_spend_a_share_once(bank, pantries):
    receiver = bank.add_pantry("Receiver", 10_500)
    lots = [bank.add_lot(100) for _ in range(7)]
    claims = at_once(60, lambda i: reserve(pantries[i], lots[i % 7], 1))

    def act(i):
        if i % 3 == 0:
            return claim(receiver, lots[i % 7], 1, i)
        return outcome(*handover(bank, claims[i], receiver, i))

    assert collections.Counter(at_once(60, act)) == {"ok": 10, "over_share": 50}


def handed_cases_are_never_on_offer(bank, pantries):
    """Two pantries pass claims to each other in both directions, while a third tries to take them."""
    lots = [bank.add_lot(8) for _ in range(3)]
    claims = [reserve(pantries[i % 2], lots[i % 3], 1) for i in range(24)]

    def act(i):
        for turn in range(i + 1, i + 6):
            claims[i] = ok(*handover(bank, claims[i], pantries[turn % 2], i // 2))["id"]
            assert claim(pantries[2], lots[i % 3], 1, turn) == "not_enough_stock"
            assert sum(each["waiting_cases"] for each in bank.recipients(lots[i % 3])) == 8

    at_once(len(claims), act)


def retries_keep_their_replies(bank, giver):
    """Two copies of a claim or a handover race the cancellation that makes room for it."""
    pantry = bank.add_pantry("Full", 3000)
    lot = bank.add_lot(9)
    waiting = reserve(pantry, lot, 3)
    for turn in range(200):
        if turn % 2:
            write = handover(bank, reserve(giver, lot, 3), pantry)[:4]
        else:
            write = pantry.token, "POST", "/claims", {"lot_id": lot, "cases": 3}

        def act(i):
            time.sleep(random.uniform(0, 0.004))
            if i == 2:
                return ok(pantry.token, "POST", f"/claims/{waiting}/cancel")
            return call(*write, i, f"turn {turn}")

        copies = at_once(3, act)[:2]
        third = call(*write, turn // 2, f"turn {turn}")
        assert third[0] == 201, third
        for reply in copies:
            assert reply == third or (reply[0], json.loads(reply[1])["code"]) == (409, "over_share"), reply
        waiting = json.loads(third[1])["id"]
        assert ok(pantry.token, "GET", f"/lots/{lot}")["cases_left"] == 6


def health_passes_in_a_rush(bank, pantries):
    lot = bank.add_lot(10**6, 1)
    deadline = time.monotonic() + 16  # longer than the check may lag

    def act(i):
        while time.monotonic() < deadline:
            if i < 40:
                assert claim(pantries[i], lot, 1, 0) == "ok"
            else:
                assert call("", "GET", "/healthz") == (200, b"ok")
                time.sleep(0.1)

    at_once(41, act)


def recall_stops_a_rush(bank, pantries):
    lot = bank.add_lot(10_000)
    order = {"lot_id": lot, "cases": 2}
    claims = at_once(PANTRIES, lambda i: ok(pantries[i].token, "POST", "/claims", order)["id"])
    list_at_recall = []

    def act(i):
        if i == PANTRIES // 2:
            ok(bank.coordinator, "POST", f"/lots/{lot}/recall", {"reason": "Listeria"})
            list_at_recall.extend(bank.recipients(lot))
        pickup = outcome(bank.warehouse, "POST", f"/claims/{claims[i]}/pickups", {"cases": 1}, i)
        return pickup, claim(pantries[i], lot, 1, i + 1)

    outcomes = at_once(PANTRIES, act)
    assert outcomes[PANTRIES // 2] == ("recalled", "recalled")
    assert list_at_recall == bank.recipients(lot)
    listed = {each["pantry_id"]: each for each in list_at_recall}
    for pantry, (pickup, claimed) in zip(pantries, outcomes):
        assert {pickup, claimed} <= {"ok", "recalled"}
        assert listed[pantry.id]["collected_cases"] == (1 if pickup == "ok" else 0)
        assert listed[pantry.id]["claimed_cases"] == (3 if claimed == "ok" else 2)


def revoking_stops_a_rush(bank):
    """A manager who never pauses can't hold off a revocation, or get a claim in after it."""
    pantry = bank.add_pantry("Leaked", 10**9)
    account = ok(pantry.token, "GET", "/me")["id"]
    lot = bank.add_lot(10**6)
    deadline = time.monotonic() + 20
    list_once_revoked = []

    def act(i):
        if i == 0:
            while not bank.recipients(lot) and time.monotonic() < deadline:
                time.sleep(0.3)
            assert call(ADMIN, "DELETE", f"/accounts/{account}/token")[0] == 204
            list_once_revoked.extend(bank.recipients(lot))
        status = 201
        while status == 201 and time.monotonic() < deadline:
            status, _ = call(pantry.token, "POST", "/claims", {"lot_id": lot, "cases": 1}, i)
        return status

    assert set(at_once(24, act)) == {401}
    assert list_once_revoked == bank.recipients(lot)


def main():
    with two_copies():
        bank = FoodBank()
        pantries = [bank.add_pantry(f"Pantry {i}", 100_000) for i in range(PANTRIES)]
        last_cases_go_once(bank, pantries)
        cases_are_claimed_or_written_off(bank, pantries)
        each_reason_is_kept_once(bank)
        last_reports_stand(bank, pantries)
        share_is_spent_once(bank)
        handovers_and_claims_spend_a_share_once(bank, pantries)
        handed_cases_are_never_on_offer(bank, pantries)
        retries_keep_their_replies(bank, pantries[3])
        health_passes_in_a_rush(bank, pantries)
        recall_stops_a_rush(bank, pantries)
        revoking_stops_a_rush(bank)


main()
