"""What the scripts share: starting the built server, calling it, and making up words."""
import json
import os
import random
import subprocess
import urllib.error
import urllib.request

LETTERS = "abcdefghijklmnopqrstuvwxyz"
PASSAGE_BYTES = 100_000
HEAD = {"name": "head", "password": "the head's password"}
rng = random.Random(1)


def start(**settings):
    settings |= {"HEAD_TUTOR": HEAD["name"], "HEAD_TUTOR_PASSWORD": HEAD["password"]}
    server = subprocess.Popen([os.environ["PROGRAM"]], env=os.environ | settings, stdout=subprocess.PIPE)
    assert server.stdout.readline(), "the server didn't start"
    return server


def send(token, method, path, body):
    headers = {"Content-Type": "application/json"} | ({"Authorization": f"Bearer {token}"} if token else {})
    data = None if body is None else json.dumps(body, separators=(",", ":")).encode()
    try:
        reply = urllib.request.urlopen(urllib.request.Request(os.environ["URL"] + path, data, headers, method=method))
    except urllib.error.HTTPError as refusal:
        reply = refusal
    return reply.status, reply.read()


def call(token, method, path, body=None, status=200):
    got, text = send(token, method, path, body)
    assert got == status, (method, path, got, text[:200])
    return json.loads(text) if text else None


def different_words(count, size):
    found = {}
    while len(found) < count:
        found["".join(rng.choices(LETTERS, k=size))] = True
    return list(found)
