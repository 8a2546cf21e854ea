#!/usr/bin/env python3
"""Drafts the largest passages on the built server, with the longest sounds and the most ways to build a word."""
import time

from client import LETTERS, PASSAGE_BYTES, Server, call, different_words, log_in_as_head


def symbol(name):
    return str(name).ljust(16, "x")


def sounds(name):
    """Leaves room for one more, which is the suffix's."""
    return " ".join([symbol(name)] * 46 + [symbol("last")])


def add_words(spellings, ways):
    entries = [{"spelling": word, "sounds": [sounds(f"{len(word)}.{n}") for n in range(ways)]} for word in spellings]
    for at in range(0, len(entries), 250):
        call(tutor, "POST", "/words", {"words": entries[at:at + 250]})


def draft(name, passage):
    began = time.monotonic()
    drafted = call(tutor, "POST", "/drafts", {"passage": passage})
    print(f"{name}: {time.monotonic() - began:.2f} s")
    return drafted


def draft_counts(name, words):
    unknown = draft(name, " ".join(words))["unknown"]
    assert [word["spelling"] for word in unknown] == words
    return {len(word["drafts"]) for word in unknown}


with Server(STET_MEMORY="2G"):
    tutor = log_in_as_head()
    suffixes = ["-" + "t" * size for size in range(1, 9)] + [f"-{digit}" for digit in "23456789"]
    patterns = [{"letters": suffix, "sounds": [symbol(n) for n in range(16)]} for suffix in suffixes]
    call(tutor, "POST", "/patterns", {"patterns": patterns})
    call(tutor, "PUT", "/suffix-rules/drop_e", {"suffixes": suffixes})

    longest = " ".join(["ə" * 8] * 48)
    setting = {"after": {symbol(n): longest for n in range(100)}, "otherwise": longest}
    unused = [f"-{number:03}0" for number in range(500)]
    for suffix in unused:
        call(tutor, "POST", "/patterns", {"patterns": [{"letters": suffix, "sounds": [longest]}]})
        call(tutor, "PUT", f"/suffix-sounds/{suffix}", setting)
    assert call(tutor, "GET", "/suffix-sounds")["items"] == [{"suffix": suffix} | setting for suffix in unused]

    # The largest answer, of about 140 MB.
    bases = different_words(PASSAGE_BYTES // 5 // 8, 3)
    add_words(bases, 4)
    assert draft_counts("short words", [base + digit for base in bases for digit in "23456789"]) == {8}

    # Each of these has eight bases, which have to be split to see whether their e is silent.
    stems = [word.replace("e", "a") + "t" for word in different_words(PASSAGE_BYTES // 49, 39)]
    add_words([stem + "t" * size + "e" for stem in stems for size in range(8)], 4)
    assert draft_counts("silent e", [stem + "t" * 8 for stem in stems]) == {8}
    heard = [{"letters": "e", "sounds": [symbol("last")]}]
    call(tutor, "POST", "/patterns", {"patterns": heard})
    assert draft_counts("heard e", [stem + "t" * 8 for stem in stems]) == {0}

    assert draft_counts("one word", ["a" * PASSAGE_BYTES]) == {0}
    assert draft("escapes", "\x01" * PASSAGE_BYTES) == {"unknown": [], "ready": []}

    bases = different_words(PASSAGE_BYTES // 49, 47)
    add_words(bases, 1)
    call(tutor, "PUT", "/suffix-sounds/-2", {"after": {}, "otherwise": symbol(0)})
    passage = " ".join(base + "2" for base in bases)
    ready = draft("ready words", passage)["ready"]
    assert len(ready) == 1_000
    call(tutor, "POST", "/words", {"words": ready})
    assert len(draft("the rest", passage)["unknown"]) == len(bases) - 1_000
