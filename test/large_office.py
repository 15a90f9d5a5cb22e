#!/usr/bin/env python3
"""Runs the built server with 1,000 colleagues in one appeal, and a year of absence entered at once.
Then makes payroll runs for that year in 50 appeals, and adds up the days that were promised."""
import contextlib, datetime, json, os, subprocess, tempfile, time, urllib.error, urllib.request, uuid

site = os.environ["URL"].rstrip("/")
browser = urllib.request.build_opener(urllib.request.ProxyHandler({}), urllib.request.HTTPCookieProcessor())


def call(export, **arguments):
    headers = {"content-type": "application/json", "origin": site, "idempotency-key": str(uuid.uuid4())}
    request = urllib.request.Request(f"{site}/_calls/{export}", json.dumps(arguments).encode(), headers)
    try:
        return json.load(browser.open(request, timeout=30))
    except urllib.error.HTTPError as refusal:
        raise SystemExit(f"{export}: {refusal.code} {refusal.read().decode()}")


def refusal(export, **arguments):
    try:
        call(export, **arguments)
    except SystemExit as refused:
        return str(refused)
    raise SystemExit(f"{export} wasn't refused")


def make_run(cutoff):
    preview = call("payroll/preview", cutoff=cutoff)
    call("payroll/confirm", cutoff=cutoff, fingerprint=preview["fingerprint"], payroll_had_it=False)
    return preview["sheets"]


def promised(person):
    totals = call("promised/totals")
    return totals["on_offer"][person], totals["not_yet_sent"][person]


@contextlib.contextmanager
def serving(data):
    settings = dict(os.environ, DATA=data, SMTP="log",
                    ADMIN_EMAIL="admin@example.com", ADMIN_PASSWORD="a-long-password")
    server = subprocess.Popen([os.environ["PROGRAM"]], env=settings, stderr=subprocess.DEVNULL)
    try:
        for _ in range(300):
            with contextlib.suppress(OSError):
                browser.open(f"{site}/healthz", timeout=5)
                break
            time.sleep(0.1)
        call("account/sign_in", email="admin@example.com", password="a-long-password")
        yield
    finally:
        server.terminate()
        server.wait()


with tempfile.TemporaryDirectory() as data:
    with serving(data):
        for number in range(1000):
            call("people/invite", name=f"Colleague {number}", email=f"c{number}@example.com", role="employee")
        ids = {person["name"]: person["id"] for person in call("people/list")}
        recipient = ids.pop("Colleague 0")
        appeal = call("appeals/open", recipient_id=recipient, details={"days_needed": 365, "message": ""})
        call("donors/ask", id=appeal, donor_ids=list(ids.values()), limit=365)
        call("giving/offer", id=appeal, offered=0, count=365)
        year = [str(datetime.date.today() - datetime.timedelta(days)) for days in range(365)]
        call("absences/enter", id=appeal, dates=year)
        longest = f"{'s' * 64}@{'a' * 61}.{'b' * 61}.{'c' * 61}.com"  # 254 bytes
        call("people/correct_address", id=recipient, change={"was": "c0@example.com", "now": longest})
        call("people/invite", name="Colleague 0", email=longest.upper(), role="employee")
        assert "Colleague 0, an employee" in refusal("people/invite", name="é" * 100, email=longest, role="employee")
        call("people/set_disabled", id=ids["Colleague 1"], is_disabled=True)

        for number in range(2, 51):
            other = call("appeals/open", recipient_id=ids[f"Colleague {number}"], details={"days_needed": 365, "message": ""})
            call("donors/ask", id=other, donor_ids=[ids["Admin"]], limit=365)
            call("giving/offer", id=other, offered=0, count=365)
            call("absences/enter", id=other, dates=year)
        assert promised(ids["Admin"]) == (0, 50 * 365)
        first = make_run(year[0])
        call("absences/remove", id=other, seen=call("absences/list", id=other)[0])
        assert promised(ids["Admin"]) == (1, -1)
        assert sum(card["appeal"]["awaiting_refund"] for card in call("giving/mine")) == 1
        make_run(year[0])

    with serving(data):
        assert len(call("donors/list", id=appeal)) == 1000
        assert call("appeals/one", id=appeal)["totals"] == {"offered": 365, "used": 365, "available": 0, "released": 0}
        people = {person["name"]: person for person in call("people/list")}
        assert people["Colleague 0"]["email"] == longest and people["Colleague 1"]["is_disabled"]
        assert [(run["deducted"], run["refunded"]) for run in call("payroll/list")] == [(0, 1), (50 * 365, 0)]
        assert call("payroll/download", number=1) == first and len(first["recipients"]) == 50 * 365
