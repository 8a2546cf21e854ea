#!/usr/bin/env python3
"""Fills the built server to its limits, checks the largest passages, and kills and restarts it."""
import json
import time
from concurrent.futures import ThreadPoolExecutor, wait

from client import LETTERS, PASSAGE_BYTES, Server, call, different_words, log_in_as_head, rng, send, sign_up

CALLS_PER_MEMBER = 16


def fill_course(tutor, words, long_words):
    """Each letter has 16 sounds, and the longer groups make sounds that no word has."""
    groups = list(LETTERS) + different_words(676, 2) + different_words(5_000 - 26 - 676, 3)
    patterns = [{"letters": group, "sounds": [f"{group}{n}" for n in range(16)]} for group in groups]
    for at in range(0, len(patterns), 250):
        call(tutor, "POST", "/patterns", {"patterns": patterns[at:at + 250]})
    call(tutor, "POST", "/patterns", {"patterns": [{"letters": "more", "sounds": ["M"]}]}, status=409)

    def entry(word, ways):
        return {"spelling": word, "sounds": [" ".join(f"{c}{n}" for c in word) for n in range(ways)]}

    for at in range(0, len(words), 5_000):
        call(tutor, "POST", "/words", {"words": [entry(word, 1) for word in words[at:at + 5_000]]})
    for at in range(0, len(long_words), 1_000):
        call(tutor, "POST", "/words", {"words": [entry(word, 4) for word in long_words[at:at + 1_000]]})
    call(tutor, "POST", "/words", {"words": [entry("a", 1)]}, status=409)

    # The last lesson is the only one with the sounds that the short words have.
    unused = [(group, f"{group}{n}") for group in groups for n in range(1, 16)]
    for number in range(500):
        skills = [(c, f"{c}0") for c in LETTERS] if number == 499 else rng.sample(unused[26 * 15:], 200)
        teaches = [{"pattern": {"letters": letters, "sounds": sounds}} for letters, sounds in skills]
        call(tutor, "PUT", f"/lessons/l{number}", {"title": "A lesson", "position": number, "teaches": teaches})


def check(student, name, passage):
    began = time.monotonic()
    report = call(student, "POST", "/students/me/check", {"passage": passage})
    print(f"{name}: {time.monotonic() - began:.2f} s")
    assert "".join(piece["text"] for piece in report["pieces"]) == passage
    return report


def check_beside_a_flood(student, longest):
    """Strangers send more than the server can check. They take turns, and a student is still served."""
    def flood(stranger):
        status, text = send(stranger, "POST", "/students/me/check", {"passage": longest})
        assert status == 200 or (status, json.loads(text)["error"]) == (429, "busy"), (status, text)
        return status

    strangers = [sign_up(f"stranger{n}")["token"] for n in range(12)] * CALLS_PER_MEMBER
    with ThreadPoolExecutor(len(strangers)) as pool:
        replies = [pool.submit(flood, stranger) for stranger in strangers]
        while wait(replies, timeout=0.5).not_done:
            assert call(student, "POST", "/students/me/check", {"passage": longest[:500]})["share"]["readable"] == 100
    assert [reply.result() for reply in replies].count(200) >= 4


with Server() as server:
    tutor = log_in_as_head()
    ann = sign_up("ann")
    long_words = different_words(PASSAGE_BYTES // 49, 48)
    words = different_words(250_000 - len(long_words), 4)
    fill_course(tutor, words, long_words)
    for number in range(499):
        call(tutor, "PUT", f"/students/{ann['id']}/lessons/l{number}")

    server.kill_and_restart()

    for path in ["/lessons", f"/students/{ann['id']}/lessons", "/words?limit=500", "/patterns?limit=500"]:
        assert len(call(tutor, "GET", path)["items"]) >= 499
    call(tutor, "DELETE", f"/words/{words[-1]}", status=204)
    call(tutor, "DELETE", "/patterns/a", status=409)

    student, short = ann["token"], " ".join(words[:PASSAGE_BYTES // 5])
    assert check(student, "short words", short)["next_lesson"]["unlocks"] == PASSAGE_BYTES // 5
    assert check(student, "long words", " ".join(long_words))["share"]["needs_teaching"] == len(long_words)
    assert check(student, "one word", "a" * PASSAGE_BYTES)["share"]["unknown"] == 1
    assert check(student, "accents", "a" + "\u0301\u0323" * (PASSAGE_BYTES // 4 - 1))["share"]["unknown"] == 1
    assert check(student, "escapes", "\x01" * PASSAGE_BYTES)["share"]["percent"] is None

    # A break after every letter, and the longest ones, with and without a letter to follow.
    broken = ["-\n".join(word) for word in long_words[:PASSAGE_BYTES // (3 * 48)]]
    assert check(student, "broken words", " ".join(broken))["share"]["needs_teaching"] == len(broken)
    [word] = check(student, "one broken word", "-\n".join("a" * (PASSAGE_BYTES // 3)))["words"]
    assert (word["spelling"], word["verdict"]) == ("a" * (PASSAGE_BYTES // 3), "unknown")
    blanks = " " * (PASSAGE_BYTES // 2 - 3)
    assert check(student, "one break", f"a-{blanks}\n{blanks}b")["share"]["words"] == 1
    assert check(student, "nearly a break", f"a-{blanks}\n{blanks}(b)")["share"]["words"] == 2

    call(tutor, "PUT", f"/students/{ann['id']}/lessons/l499")
    with ThreadPoolExecutor(4) as pool:
        for report in pool.map(lambda _: check(student, "four at once", short), range(4)):
            assert report["share"]["percent"] == 100

    # A check that shared its core used to get 500 if it took about as long as the CPU limit. Which
    # length takes that long depends on the machine and the build, so this tries many.
    def readable_of(count):
        return call(student, "POST", "/students/me/check", {"passage": " ".join(words[:count])})["share"]["readable"]

    counts = [int(PASSAGE_BYTES // 5 * 0.96**step) for step in range(64)]
    with ThreadPoolExecutor(8) as pool:
        assert list(pool.map(readable_of, counts)) == counts

    # The most that one member may ask at once, as when a tutor checks a chapter for a whole class.
    def check_as_tutor(_):
        return send(tutor, "POST", f"/students/{ann['id']}/check", {"passage": short})[0]

    with ThreadPoolExecutor(CALLS_PER_MEMBER) as pool:
        assert set(pool.map(check_as_tutor, range(CALLS_PER_MEMBER))) == {200}

    server.kill_and_restart(STET_MEMORY="1G")
    check_beside_a_flood(student, short)

    server.stop_cleanly()
