"""What the scripts in test/ and slow/ share. It starts the program in PROGRAM, and calls it on PORT."""
import http.client
import json
import os
import subprocess
import time

ADMIN = "token-of-the-administrator"
NAME, PROSE = "\U0001F35C" * 200, "\U0001F35C" * 4000
slowest = {}


def send(token, method, path, body=None, key=None, timeout=60):
    connection = http.client.HTTPConnection("127.0.0.1", int(os.environ["PORT"]), timeout=timeout)
    began = time.monotonic()
    headers = {"authorization": f"Bearer {token}", "content-type": "application/json"}
    if key:
        headers["idempotency-key"] = key
    connection.request(method, path, None if body is None else json.dumps(body).encode(), headers)
    response = connection.getresponse()
    text = response.read()
    connection.close()
    route = method + " " + "/".join("*" if any(map(str.isdigit, p)) else p for p in path.split("/"))
    slowest[route] = max(slowest.get(route, 0), time.monotonic() - began)
    return response.status, text


def call(token, method, path, body=None, status=200):
    got, text = send(token, method, path, body)
    assert got == status, (method, path, got, text[:300])
    return json.loads(text) if text.startswith(b"{") else None


def start():
    settings = {**os.environ, "ADMIN_TOKENS": f"ada:{ADMIN}"}
    server = subprocess.Popen([os.environ["PROGRAM"]], env=settings, stderr=open("log", "a"))
    for _ in range(600):
        try:
            call(ADMIN, "GET", "/me")
            return server
        except OSError:
            time.sleep(0.1)
    server.kill()
    raise SystemExit("the server didn't start")


def add_person(id, role, **more):
    return call(ADMIN, "POST", "/people", {"id": id, "name": NAME, "role": role, **more}, 201)["token"]


def add_agency(id, limit_days):
    requests = {"max_count": 100, "within_days": limit_days}
    terms = {"limit_days": limit_days, "counting": "working_days", "by_default": "approved", "requests": requests}
    call(ADMIN, "PUT", f"/agencies/{id}", {"name": NAME, "terms": {**terms, "appeal_days": 1000}}, 201)
    return add_person(f"officer-{id}", "officer", agency=id)


def file(applicant, owners, name, description):
    parties = [{"id": str(i).rjust(64, "P"), "name": name} for i in range(owners)]
    body = {"license_type": name, "description": description, "business": {"id": "B1", "name": name}, "owners": parties}
    return "/cases/" + call(applicant, "POST", "/cases", body, 201)["id"]
