#!/usr/bin/env python3
"""Sends the built server the largest inputs that its limits allow."""
import urllib.parse

from food_bank import FoodBank, at_once, call, claim, handover, ok, outcome, report, two_copies


def largest_reply_is_kept_for_a_retry(bank):
    """It has 50 reasons, in which each character takes six bytes of JSON."""
    path = f"/lots/{bank.add_lot(1)}/recall"
    for i in range(50):
        request = bank.warehouse, "POST", path, {"reason": f"{i:02}" + "\x01" * 1998}
        first = call(*request, 0, f"reason {i}")
    assert first[0] == 200 and call(*request, 1, "reason 49") == first


def longest_search_finds_its_lot(bank):
    lot = bank.add_lot(1, name="’\u00a0" * 99 + "ς’")
    words = urllib.parse.quote(" " + "'\u3000\n" * 99 + "Σ‘ ")
    assert [each["id"] for each in ok(bank.warehouse, "GET", f"/lots?search={words}")["items"]] == [lot]


def largest_input_is_exact(bank):
    name = "\U0001F95C" * 200
    pantry = bank.add_pantry(name, 10**12)
    lot = bank.add_lot(10**6, 10**7, name)
    assert claim(pantry, lot, 10**6, 0) == "over_share"
    made = ok(pantry.token, "POST", "/claims", {"lot_id": lot, "cases": 10**5})
    assert outcome(*handover(bank, made["id"], bank.add_pantry("Short", 10**12 - 1))) == "over_share"
    for receiver in [bank.add_pantry("Vast", 10**12), pantry]:
        made = ok(*handover(bank, made["id"], receiver))
        assert made["grams"] == 10**12
    ok(bank.warehouse, "POST", f"/claims/{made['id']}/pickups", {"cases": 10**5})
    spoiled = {"cases": 9 * 10**5, "reason": name * 10}
    ok(bank.warehouse, "POST", f"/lots/{lot}/write-offs", spoiled)
    ok(bank.warehouse, "POST", f"/lots/{lot}/recall", {"reason": name * 10})
    assert [each["collected_grams"] for each in bank.recipients(lot)] == [10**12, 0]
    assert report(pantry.token, lot, pantry, 1, held_cases=10**6, note=name * 10)["note"] == name * 10
    assert ok(pantry.token, "GET", "/call-sheet")["pantries"][0]["cases_at_risk"] == 10**6


def largest_notice_fits_on_a_sheet(bank, pantry):
    """It has 100 lots, each with 50 reasons that are as long as a reason may be."""
    reasons = [f"{i:02}" + "\U0001F95C" * 1998 for i in range(50)]

    def recall_and_report(i):
        lot = bank.add_lot(10**6)
        for reason in reasons:
            assert call(bank.warehouse, "POST", f"/lots/{lot}/recall", {"reason": reason}, i)[0] == 200
        report(pantry.token, lot, pantry, 50, i, held_cases=10**6)
        return str(lot)

    lots = ",".join(at_once(100, recall_and_report))
    sheet = ok(bank.coordinator, "GET", f"/call-sheet?lots={lots}")
    assert [row["cases_at_risk"] for row in sheet["pantries"]] == [10**8]
    assert [lot["recall_reasons"] for lot in sheet["lots"]] == [reasons] * 100


def main():
    with two_copies():
        bank = FoodBank()
        largest_reply_is_kept_for_a_retry(bank)
        longest_search_finds_its_lot(bank)
        largest_input_is_exact(bank)
        largest_notice_fits_on_a_sheet(bank, bank.add_pantry("North", 0))


main()
