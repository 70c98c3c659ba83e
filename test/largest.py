#!/usr/bin/env python3
"""Runs a puzzle of the most words, each crossed at every letter, through the built server. It
compares every tester's letters and marks with what's worked out here, and then sets each report
aside, and compares a copy's last round as it does."""
import json, os, random, re, subprocess, time, urllib.error, urllib.request

WORDS, LENGTH, TESTERS = 250, 20, 5
ANSWER = "ب" * LENGTH
# Starting testing sends every word back, so these take as many bytes as an answer and a clue can.
STRETCHED, FILLER = "بــــ" * LENGTH, "🌊" * 117
MARKS = ["knew_it", "letters_only", None]
URL = os.environ["URL"].rstrip("/")


def logged(pattern, count):
    """Waits until the server has logged `count` matches, and returns the last."""
    for _ in range(600):
        found = re.findall(pattern, open("server.log", errors="replace").read(), re.M)
        if len(found) >= count:
            return found[-1]
        time.sleep(0.05)
    raise SystemExit(f"the server never logged {pattern}")


class Person:
    joined = 0

    def __init__(self, name):
        self.cookie = ""
        details = dict(name=name, email=f"{name}@example.com", password="a-long-password")
        self.call("account/join", **details)
        Person.joined += 1
        code = logged(r"mail: +(\w+-\w+-\w+)$", Person.joined)
        self.call("account/join", code=code, **details)

    def call(self, export, **arguments):
        headers = {"content-type": "application/json", "origin": URL, "cookie": self.cookie}
        body = json.dumps(arguments).encode()
        try:
            reply = urllib.request.urlopen(urllib.request.Request(f"{URL}/_calls/{export}", body, headers))
        except urllib.error.HTTPError as refusal:
            raise SystemExit(f"{export} was refused: {refusal.read().decode()}")
        if cookies := reply.headers.get_all("set-cookie"):
            self.cookie = "; ".join(cookie.split(";")[0] for cookie in cookies)
        return json.loads(reply.read() or "null")


def neighbors(word):
    """The odd words run across, and the even ones down."""
    return {(word + step - 1) % WORDS + 1 for step in range(1 - LENGTH, LENGTH, 2)}


def compile_puzzle(compiler):
    puzzle = compiler.call("puzzles/create", title="The largest")
    for word in range(1, WORDS + 1):
        compiler.call("words/add", id=puzzle, wording=dict(answer=STRETCHED, clue=f"{word:03}{FILLER}"))
        for other in neighbors(word):
            if other < word:
                compiler.call("words/set_crossing", id=puzzle, a=word, b=other, do_cross=True)
    draft = compiler.call("words/list", id=puzzle)
    crossings = sorted(draft["crossings"], key=lambda it: (it["first"], it["second"]))
    compiler.call("puzzles/start_testing", id=puzzle, seen=dict(words=draft["words"], crossings=crossings))
    return puzzle


def solve(compiler, puzzle, name, order):
    tester = Person(name)
    tester.call("testers/volunteer", id=puzzle)
    [listed] = [it for it in compiler.call("testers/list", id=puzzle) if it["name"] == name]
    compiler.call("testers/let_in", id=puzzle, tester_id=listed["id"])
    entries = [dict(word_id=word, written=ANSWER) for word in order]
    for entry in entries:
        tester.call("reports/add", id=puzzle, **entry)
    for entry in entries:
        entry["mark"] = MARKS[entry["word_id"] % 3]
        tester.call("reports/set_mark", id=puzzle, word_id=entry["word_id"], mark=entry["mark"])
    tester.call("reports/finish", id=puzzle, seen=entries, note="")


def color(word, orders, is_as_said):
    unaided = helped = 0
    for order in orders:
        if word in order:
            knew_it = is_as_said and MARKS[word % 3] == "knew_it"
            is_opener = knew_it or neighbors(word).isdisjoint(order[: order.index(word)])
            unaided, helped = unaided + is_opener, helped + (not is_opener)
        elif is_as_said and neighbors(word) <= set(order):
            helped += 1
    if 2 * (unaided + helped) < len(orders):
        return "dead_end"
    return "opener" if unaided >= helped else "needed_help"


def check_last_round(compiler, copy, orders):
    began = time.monotonic()
    sent = compiler.call("findings/last_round", id=copy)
    print(f"The last round of {len(orders)} reports took {time.monotonic() - began:.2f} s.")
    colors = [
        dict(word_id=word, as_said=color(word, orders, True), by_order=color(word, orders, False))
        for word in range(1, WORDS + 1)
    ]
    assert sent == (colors if orders else None)


def check():
    logged("^ready", 1)
    compiler = Person("rima")
    puzzle = compile_puzzle(compiler)
    shuffler = random.Random(1)
    orders = {f"tester{n}": shuffler.sample(range(1, WORDS + 1), WORDS - 20 * n) for n in range(TESTERS)}
    for name, order in orders.items():
        solve(compiler, puzzle, name, order)

    began = time.monotonic()
    solves = compiler.call("findings/of_puzzle", id=puzzle)["solves"]
    print(f"The results took {time.monotonic() - began:.2f} s.")
    assert [len(it["attempts"]) for it in solves] == [WORDS] * TESTERS
    for found in solves:
        order = orders[found["name"]]
        assert found["marks"] == [MARKS[word % 3] for word in order]
        for attempt in found["attempts"]:
            word = attempt["word_id"]
            earlier = order[: order.index(word)] if word in order else order
            assert attempt["letters_from"] == [it for it in earlier if it in neighbors(word)], attempt

    copy = compiler.call("puzzles/revise", id=puzzle)
    check_last_round(compiler, copy, list(orders.values()))
    for done, found in enumerate(solves, 1):
        compiler.call("testers/set_aside", id=puzzle, tester_id=found["tester_id"], is_aside=True)
        results = compiler.call("findings/of_puzzle", id=puzzle)
        assert results["solves"] == solves[done:]
        assert [it["name"] for it in results["set_aside"]] == [it["name"] for it in solves[:done]]
        check_last_round(compiler, copy, [orders[it["name"]] for it in solves[done:]])


with open("server.log", "w") as log:
    settings = {**os.environ, "SMTP": "log"}
    server = subprocess.Popen([os.environ["PROGRAM"]], env=settings, stdout=log, stderr=log)
    try:
        check()
    finally:
        server.terminate()
        server.wait()
