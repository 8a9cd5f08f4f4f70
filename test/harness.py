"""Starts copies of the built server on one database, and calls them, for the scripts beside it."""
import concurrent.futures
import http.client
import json
import os
import subprocess
import time
from decimal import Decimal

TOKEN = "a-token-for-these-scripts-alone"
PORT = int(os.environ["PORT"])


def call(method, path, body=None, copy=0):
    connection = http.client.HTTPConnection("127.0.0.1", PORT + copy, timeout=120)
    headers = {"authorization": f"Bearer {TOKEN}", "content-type": "application/json"}
    connection.request(method, path, None if body is None else json.dumps(body, default=float), headers)
    reply = connection.getresponse()
    text = reply.read()
    connection.close()
    assert reply.status < 300, (method, path, reply.status, text)
    return json.loads(text, parse_float=Decimal)


def list_all(path):
    page = call("GET", path)
    items = page["items"]
    while page.get("next"):
        page = call("GET", f"{path}?after={page['next']}")
        items += page["items"]
    return items


def timed(name, action):
    start = time.monotonic()
    result = action()
    print(f"{name}: {time.monotonic() - start:.1f} s", flush=True)
    return result


def wait_until_up(copy):
    for _ in range(600):
        try:
            return call("GET", "/vendors", copy=copy)
        except (OSError, AssertionError):
            time.sleep(0.1)
    raise SystemExit("the server didn't start")


def with_servers(copies, run):
    """Calls `run` with a pool of threads, once the servers are up."""
    servers = [
        subprocess.Popen(
            [os.environ["PROGRAM"]], env={**os.environ, "PORT": str(PORT + copy), "ADMIN_TOKEN": TOKEN})
        for copy in range(copies)
    ]
    try:
        for copy in range(copies):
            wait_until_up(copy)
        with concurrent.futures.ThreadPoolExecutor(4) as pool:
            run(pool)
    finally:
        for server in servers:
            server.terminate()
            server.wait()
