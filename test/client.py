"""What the scripts share: running the built server, calling it, and making up words."""
import json
import os
import random
import subprocess
import urllib.error
import urllib.request

LETTERS = "abcdefghijklmnopqrstuvwxyz"
PASSAGE_BYTES = 100_000
HEAD = {"name": "head", "password": "the head's password"}
rng = random.Random(1)


class Server:
    """Runs the built server for the length of a `with` block. Settings are environment variables."""

    def __init__(self, **settings):
        self.start(settings)

    def __enter__(self):
        return self

    def __exit__(self, *_):
        self.kill()

    def start(self, settings):
        env = os.environ | settings | {"HEAD_TUTOR": HEAD["name"], "HEAD_TUTOR_PASSWORD": HEAD["password"]}
        self.process = subprocess.Popen([os.environ["PROGRAM"]], env=env, stdout=subprocess.PIPE)
        assert self.process.stdout.readline(), "the server didn't start"

    def kill(self):
        self.process.kill()
        self.process.wait()

    def kill_and_restart(self, **settings):
        self.kill()
        self.start(settings)

    def stop_cleanly(self):
        self.process.terminate()
        assert self.process.wait(30) == 0, "the server didn't stop cleanly"


def send(token, method, path, body):
    headers = {"Content-Type": "application/json"} | ({"Authorization": f"Bearer {token}"} if token else {})
    data = None if body is None else json.dumps(body, separators=(",", ":")).encode()
    try:
        reply = urllib.request.urlopen(urllib.request.Request(os.environ["URL"] + path, data, headers, method=method))
    except urllib.error.HTTPError as refusal:
        reply = refusal
    return reply.status, reply.read()


def call(token, method, path, body=None, status=200):
    got, text = send(token, method, path, body)
    assert got == status, (method, path, got, text[:200])
    return json.loads(text) if text else None


def log_in_as_head():
    """Returns the head tutor's token."""
    return call(None, "POST", "/login", HEAD)["token"]


def sign_up(name):
    """Returns the new student's id and token, under those keys."""
    return call(None, "POST", "/join", {"name": name, "password": "a long password"})


def different_words(count, size):
    found = {}
    while len(found) < count:
        found["".join(rng.choices(LETTERS, k=size))] = True
    return list(found)
