#!/usr/bin/env python3
"""Checks in Chromium that each of the results table's sort arrows is nearest its own heading's
words. A Stet test can only measure a heading's box, which is wider than its words once they wrap."""
import json, os, shutil, subprocess, time
from built_server import URL, Person, serving

# The other columns share what the answers and clues leave, so each of these wraps them differently.
ADDED = [("بحر", "محيط " * count) for count in (1, 4, 7, 10, 24)] + [("ش" * 20, "كتب " + "_" * 30)]

MISPLACED_ARROWS = """(() => {
  const headings = [...document.querySelectorAll("th")];
  const distance = (arrow, heading) => {
    const words = document.createRange();
    words.selectNodeContents(heading.querySelector("span"));
    return Math.min(...[...words.getClientRects()].map(line => Math.hypot(
      Math.max(0, line.left - arrow.right, arrow.left - line.right),
      Math.max(0, line.top - arrow.bottom, arrow.top - line.bottom))));
  };
  return headings.filter(own => {
    const arrow = own.querySelector("svg").getBoundingClientRect();
    return headings.some(other => other != own && distance(arrow, other) <= distance(arrow, own));
  }).map(heading => heading.ariaLabel);
})()"""


class Tab:
    """Chromium reads its commands from file 3, and answers on file 4."""

    def __init__(self, chromium):
        flags = "--headless --no-sandbox --remote-debugging-pipe --user-data-dir=chromium"
        command = ["sh", "-c", f'exec "$0" {flags} 3<&0 4>&1 >chromium.log 2>&1', chromium]
        self.browser = subprocess.Popen(command, stdin=subprocess.PIPE, stdout=subprocess.PIPE)
        self.session, self.sent = {}, 0
        target = self.send("Target.createTarget", url="about:blank")
        self.session = self.send("Target.attachToTarget", flatten=True, **target)

    def send(self, method, **params):
        self.sent += 1
        message = dict(id=self.sent, method=method, params=params, **self.session)
        self.browser.stdin.write(json.dumps(message).encode() + b"\0")
        self.browser.stdin.flush()
        while True:
            reply = json.loads(b"".join(iter(lambda: self.browser.stdout.read(1) or b"\0", b"\0")))
            if reply.get("id") == self.sent:
                return reply.get("result", {})

    def run(self, script):
        return self.send("Runtime.evaluate", expression=script, returnByValue=True).get("result", {}).get("value")

    def wait_until(self, script):
        for _ in range(600):
            if self.run(script):
                return
            time.sleep(0.05)
        raise SystemExit(f"this never came true: {script}")


def test_round(compiler, tester, puzzle):
    compiler.start_testing(puzzle)
    tester.call("testers/volunteer", id=puzzle)
    compiler.call("testers/let_in", id=puzzle, tester_id=compiler.call("testers/list", id=puzzle)[0]["id"])
    tester.call("reports/finish", id=puzzle, seen=[], note="")


def check_results(tab, puzzle, columns):
    for language in ["en", "ar"]:
        address = f"{URL}/puzzles/{puzzle}/results?lang={language}"
        tab.send("Page.navigate", url=address)
        for view, count in enumerate([columns, columns - 2]):
            tab.wait_until(f"""location.href == "{address}" && (
              document.querySelectorAll(".segmented button")[{view}].click(),
              document.querySelectorAll("th").length == {count})""")
            misplaced = tab.run(MISPLACED_ARROWS)
            assert misplaced == [], f"in {language}, with {count} columns: {misplaced}"


def check(tab):
    compiler, tester = Person("rima"), Person("hala")
    tab.send("Emulation.setDeviceMetricsOverride", width=1280, height=900, deviceScaleFactor=1, mobile=False)
    for cookie in compiler.cookie.split("; "):
        name, value = cookie.split("=", 1)
        tab.send("Network.setCookie", url=URL, name=name, value=value, secure=name.startswith("__"))
    for added in ADDED:
        puzzle = compiler.call("puzzles/create", title="Sunday")
        for answer, clue in [("قمر", "بدر"), ("قلم", "يراع"), added]:
            compiler.call("words/add", id=puzzle, wording=dict(answer=answer, clue=clue))
        compiler.call("words/set_crossing", id=puzzle, a=1, b=2, do_cross=True)
        test_round(compiler, tester, puzzle)
        copy = compiler.call("puzzles/revise", id=puzzle)
        test_round(compiler, tester, copy)
        check_results(tab, puzzle, 9)
        check_results(tab, copy, 10)


chromium = os.environ.get("CHROME") or os.environ.get("CHROME_PATH") or shutil.which("chromium")
if not chromium:
    open(os.environ["SKIP_FILE"], "w").write("Chromium wasn't found.")
else:
    with serving():
        tab = Tab(chromium)
        try:
            check(tab)
        finally:
            tab.browser.terminate()
            tab.browser.wait()
