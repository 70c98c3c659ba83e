#!/usr/bin/env python3
"""Runs a puzzle of the most words, each crossed at every letter, through the built server. It
compares every tester's letters and marks with what's worked out here, and then sets each report
aside, and compares a copy's last round as it does. Last, it deletes the copy."""
import random, time
from built_server import Person, serving

WORDS, LENGTH, TESTERS = 250, 20, 5
ANSWER = "ب" * LENGTH
# Starting testing and deleting send every word back, so these take as many bytes as they can.
STRETCHED, FILLER = "بــــ" * LENGTH, "🌊" * 117
MARKS = ["knew_it", "letters_only", None]


def neighbors(word):
    """The odd words run across, and the even ones down."""
    return {(word + step - 1) % WORDS + 1 for step in range(1 - LENGTH, LENGTH, 2)}


def compile_puzzle(compiler):
    puzzle = compiler.call("puzzles/create", title="The largest")
    for word in range(1, WORDS + 1):
        compiler.call("words/add", id=puzzle, wording=dict(answer=STRETCHED, clue=f"{word:03}{FILLER}"))
        for other in neighbors(word):
            if other < word:
                compiler.call("words/set_crossing", id=puzzle, a=word, b=other, do_cross=True)
    compiler.start_testing(puzzle)
    return puzzle


def solve(compiler, puzzle, name, order):
    tester = Person(name)
    tester.call("testers/volunteer", id=puzzle)
    [listed] = [it for it in compiler.call("testers/list", id=puzzle) if it["name"] == name]
    compiler.call("testers/let_in", id=puzzle, tester_id=listed["id"])
    entries = [dict(word_id=word, written=ANSWER) for word in order]
    for entry in entries:
        tester.call("reports/add", id=puzzle, **entry)
    for entry in entries:
        entry["mark"] = MARKS[entry["word_id"] % 3]
        tester.call("reports/set_mark", id=puzzle, word_id=entry["word_id"], mark=entry["mark"])
    tester.call("reports/finish", id=puzzle, seen=entries, note="")


def color(word, orders, is_as_said):
    unaided = helped = 0
    for order in orders:
        if word in order:
            knew_it = is_as_said and MARKS[word % 3] == "knew_it"
            is_opener = knew_it or neighbors(word).isdisjoint(order[: order.index(word)])
            unaided, helped = unaided + is_opener, helped + (not is_opener)
        elif is_as_said and neighbors(word) <= set(order):
            helped += 1
    if 2 * (unaided + helped) < len(orders):
        return "dead_end"
    return "opener" if unaided >= helped else "needed_help"


def check_last_round(compiler, copy, orders):
    began = time.monotonic()
    sent = compiler.call("findings/last_round", id=copy)
    print(f"The last round of {len(orders)} reports took {time.monotonic() - began:.2f} s.")
    colors = [
        dict(word_id=word, as_said=color(word, orders, True), by_order=color(word, orders, False))
        for word in range(1, WORDS + 1)
    ]
    assert sent == (colors if orders else None)


def check():
    compiler = Person("rima")
    puzzle = compile_puzzle(compiler)
    shuffler = random.Random(1)
    orders = {f"tester{n}": shuffler.sample(range(1, WORDS + 1), WORDS - 20 * n) for n in range(TESTERS)}
    for name, order in orders.items():
        solve(compiler, puzzle, name, order)

    began = time.monotonic()
    solves = compiler.call("findings/of_puzzle", id=puzzle)["solves"]
    print(f"The results took {time.monotonic() - began:.2f} s.")
    assert [len(it["attempts"]) for it in solves] == [WORDS] * TESTERS
    for found in solves:
        order = orders[found["remark"]["name"]]
        for attempt in found["attempts"]:
            word = attempt["word_id"]
            assert attempt.get("mark") == (MARKS[word % 3] if word in order else None), attempt
            earlier = order[: order.index(word)] if word in order else order
            assert attempt["letters_from"] == [it for it in earlier if it in neighbors(word)], attempt

    copy = compiler.call("puzzles/revise", id=puzzle)
    check_last_round(compiler, copy, list(orders.values()))
    for done, found in enumerate(solves, 1):
        compiler.call("testers/set_aside", id=puzzle, tester_id=found["remark"]["tester_id"], is_aside=True)
        results = compiler.call("findings/of_puzzle", id=puzzle)
        assert results["solves"] == solves[done:]
        assert results["set_aside"] == [it["remark"] for it in solves[:done]]
        check_last_round(compiler, copy, [orders[it["remark"]["name"]] for it in solves[done:]])

    compiler.call("puzzles/delete", id=copy, stage="drafting", seen=compiler.contents(copy))
    assert [it["id"] for it in compiler.call("puzzles/mine")] == [puzzle]


with serving():
    check()
