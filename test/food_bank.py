"""What rush.py and largest.py share. It has no #! line, so it isn't run as a script."""
import collections
import contextlib
import http.client
import json
import os
import subprocess
import time
from concurrent.futures import ThreadPoolExecutor

ADMIN = "the-admin-token-for-this-script"
PORTS = [int(os.environ["PORT"]), int(os.environ["PORT"]) + 1]
Pantry = collections.namedtuple("Pantry", "id token")


def call(token, method, path, body=None, copy=0, key=None):
    connection = http.client.HTTPConnection("127.0.0.1", PORTS[copy % 2], timeout=60)
    try:
        headers = {"authorization": f"Bearer {token}", "content-type": "application/json"}
        if key:
            headers["idempotency-key"] = key
        connection.request(method, path, json.dumps(body) if body else None, headers)
        response = connection.getresponse()
        return response.status, response.read()
    finally:
        connection.close()


def ok(*request):
    status, body = call(*request)
    assert status in (200, 201), (request, status, body)
    return json.loads(body)


def outcome(*request):
    """Returns "ok", or the code of a 409."""
    status, body = call(*request)
    assert status in (200, 201, 409), (request, status, body)
    return json.loads(body)["code"] if status == 409 else "ok"


def at_once(count, act):
    with ThreadPoolExecutor(48) as pool:
        return list(pool.map(act, range(count)))


def wait_until_up(copy):
    deadline = time.monotonic() + 60
    while True:
        try:
            if call(ADMIN, "GET", "/healthz", None, copy)[0] == 200:
                return
        except OSError:
            pass
        assert time.monotonic() < deadline, "the server didn't start"
        time.sleep(0.1)


@contextlib.contextmanager
def two_copies():
    """Runs two copies of the server on one database, until the block ends."""
    servers = []
    try:
        for port in PORTS:
            settings = {**os.environ, "PORT": str(port), "ADMIN_TOKEN": ADMIN}
            servers.append(subprocess.Popen([os.environ["PROGRAM"]], env=settings))
        for copy in range(2):
            wait_until_up(copy)
        yield
    finally:
        for server in servers:
            server.terminate()
        for server in servers:
            server.wait()


def add_account(role, **more):
    account = ok(ADMIN, "POST", "/accounts", {"name": role, "role": role, **more})
    return ok(ADMIN, "POST", f"/accounts/{account['id']}/token")["token"]


class FoodBank:
    def __init__(self):
        self.coordinator = add_account("coordinator")
        self.warehouse = add_account("warehouse")

    def add_pantry(self, name, grams):
        details = {"name": name, "contact_name": "Cook", "phone": "555-0100"}
        id = ok(self.coordinator, "POST", "/pantries", details)["id"]
        ok(self.coordinator, "PUT", f"/pantries/{id}/share", {"weekly_grams": grams})
        return Pantry(id, add_account("manager", pantry_id=id))

    def add_lot(self, cases, case_grams=1000, name="Beans"):
        lot = {"product": name, "source": name, "cases": cases, "case_grams": case_grams}
        return ok(self.warehouse, "POST", "/lots", lot)["id"]

    def recipients(self, lot):
        return ok(self.warehouse, "GET", f"/lots/{lot}/recipients")["recipients"]


def claim(pantry, lot, cases, copy):
    return outcome(pantry.token, "POST", "/claims", {"lot_id": lot, "cases": cases}, copy)


def reserve(pantry, lot, cases):
    return ok(pantry.token, "POST", "/claims", {"lot_id": lot, "cases": cases})["id"]


def handover(bank, claim_id, pantry, copy=0):
    """Returns the request, to pass to `ok` or `outcome`."""
    return bank.coordinator, "POST", f"/claims/{claim_id}/handover", {"pantry_id": pantry.id}, copy


def report(token, lot, pantry, told, copy=0, **given):
    counts = dict.fromkeys(["held_cases", "destroyed_cases", "returned_cases", "given_out_cases"], 0)
    body = {"pantry_id": pantry.id, "reasons_told": told, **counts, **given}
    return ok(token, "POST", f"/lots/{lot}/reports", body, copy)
