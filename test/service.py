"""Helpers for scripts that start the built server and call it."""
import http.client
import json
import os
import subprocess
import tarfile
import time
from contextlib import contextmanager

HERE = os.path.dirname(os.path.abspath(__file__))
PASSWORD = "a long password"
slowest = {}


def use_old_data(name):
    """Has later starts use the data in NAME.tar.xz, which only an earlier build could write."""
    with tarfile.open(os.path.join(HERE, f"{name}.tar.xz")) as archive:
        archive.extractall(name)
    os.environ["DATA"] = name


def old_replies(name):
    """What the build that wrote NAME.tar.xz showed of that data."""
    with open(os.path.join(HERE, f"{name}.json")) as file:
        return json.load(file)


def launch(admin, password, stderr=None):
    """A setting is text or bytes, or None to leave it unset."""
    env = dict(os.environ, ADMIN_NAME=admin, ADMIN_PASSWORD=password)
    env = {name: value for name, value in env.items() if value is not None}
    return subprocess.Popen([os.environ["PROGRAM"]], env=env, stdout=subprocess.PIPE, stderr=stderr)


@contextmanager
def serving(admin="ada", password=PASSWORD):
    """Runs the server for the length of a `with` block, and then kills it, as a crash would."""
    server = launch(admin, password)
    try:
        assert server.stdout.readline(), "the server didn't start"
        yield server
    finally:
        server.kill()
        server.wait()


def refused_start(admin, password=PASSWORD):
    """Returns the message of a start that has to stop."""
    server = launch(admin, password, stderr=subprocess.PIPE)
    try:
        assert not server.stdout.readline(), f"the server started with {admin!a}"
        log = server.communicate()[1]
    finally:
        server.kill()
    assert server.returncode == 2 and not (password and os.fsencode(password) in log)
    return next(line for line in log.decode().splitlines() if line.startswith("error:"))


def call(token, method, path, body=None, refused=None):
    """Returns the reply, which has to be a success, or else have the status in `refused`."""
    connection = http.client.HTTPConnection("127.0.0.1", int(os.environ["PORT"]), timeout=60)
    headers = {"content-type": "application/json"}
    if token:
        headers["authorization"] = f"Bearer {token}"
    began = time.monotonic()
    connection.request(method, path, body and json.dumps(body), headers)
    response = connection.getresponse()
    text = response.read()
    route = method + " " + "/".join(word for word in path.split("?")[0].split("/") if word.isalpha())
    slowest[route] = max(slowest.get(route, 0), time.monotonic() - began)
    connection.close()
    is_expected = response.status == refused if refused else response.status < 300
    assert is_expected, (method, path, response.status, text)
    return json.loads(text or "null")


def read_all(token, path, filters=""):
    items, cursor = [], ""
    while cursor is not None:
        page = call(token, "GET", f"{path}?limit=200&from={cursor}{filters}")
        items, cursor = items + page["items"], page["next"]
    return items


def read_score(token, score_id):
    path = f"/scores/{score_id}"
    return {
        "score": call(token, "GET", path),
        "corrections": read_all(token, f"{path}/corrections"),
        "history": read_all(token, f"{path}/history"),
    }


class Score:
    """A new score, and its latest revision."""

    def __init__(self, editor, outline):
        created = call(editor, "POST", "/scores", outline)
        self.path, self.revision = f"/scores/{created['id']}", created["revision"]

    def change(self, token, path, **body):
        """Names the latest revision, unless the body has another."""
        reply = call(token, "POST", f"{self.path}/{path}", {"revision": self.revision, **body})
        self.revision = reply["revision"]
        return reply


def log_in(name):
    return call(None, "POST", "/login", {"name": name, "password": PASSWORD})["token"]


def hire(admin, name, role):
    code = call(admin, "POST", "/people", {"name": name, "role": role})["code"]
    call(None, "POST", "/join", {"code": code, "password": PASSWORD})
    return log_in(name)


def print_slowest():
    for route, seconds in slowest.items():
        print(f"{seconds * 1000:6.0f} ms  {route}")
