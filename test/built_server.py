# How the scripts here and in slow/ start the built server, wait for it and call it.
import contextlib
import datetime
import json
import os
import socket
import subprocess
import time
import urllib.request

DAY = 1440
MANAGER, PASSWORD = "manager@example.com", "a-long-password"
ADDS_MANAGER = {"ADMIN_EMAIL": MANAGER, "ADMIN_PASSWORD": PASSWORD}


def free_port():
    with socket.socket() as free:
        free.bind(("127.0.0.1", 0))
        return str(free.getsockname()[1])


# `stet test --scripts` gives each script a port of its own.
PORT = os.environ.get("PORT") or free_port()
URL = f"http://127.0.0.1:{PORT}"
browser = urllib.request.build_opener(urllib.request.ProxyHandler({}), urllib.request.HTTPCookieProcessor())


# Runs the server until the block ends. It has `patience` seconds to start.
@contextlib.contextmanager
def serving(program, settings, patience=30, stderr=None):
    server = subprocess.Popen([program], env=os.environ | {"PORT": PORT} | settings, stderr=stderr)
    try:
        wait_for(server, patience)
        yield
    finally:
        server.terminate()
        server.wait()


def wait_for(server, patience):
    deadline = time.monotonic() + patience
    while server.poll() is None and time.monotonic() < deadline:
        try:
            return browser.open(f"{URL}/healthz", timeout=5).close()
        except OSError:
            time.sleep(0.1)
    raise SystemExit("The server didn't start.")


def post(name, arguments):
    headers = {"content-type": "application/json", "origin": URL}
    request = urllib.request.Request(f"{URL}/_calls/{name}", json.dumps(arguments).encode(), headers)
    with browser.open(request, timeout=30) as reply:
        return reply.read()


def call(name, **arguments):
    return json.loads(post(name, arguments) or "null")


# This also prints how long the reply took to come, and its size.
def timed(name, **arguments):
    began = time.monotonic()
    reply = post(name, arguments)
    print(f"  {name}: {(time.monotonic() - began) * 1000:.0f} ms, {len(reply) // 1000} KB", flush=True)
    return json.loads(reply or "null")


def sign_in(email=MANAGER):
    call("account/sign_in", email=email, password=PASSWORD)


def utc(minute):
    return f"{datetime.datetime.fromtimestamp(minute * 60, datetime.timezone.utc):%Y-%m-%dT%H:%M}"


def plan(start, end):
    return {"times": {"start": utc(start), "end": utc(end)}, "reason": "High wind"}
