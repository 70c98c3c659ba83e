"""Runs the built server and calls it, for the scripts in this folder."""
import contextlib, json, os, re, subprocess, time, urllib.error, urllib.request

URL = os.environ["URL"].rstrip("/")


@contextlib.contextmanager
def serving():
    with open("server.log", "w") as log:
        settings = {**os.environ, "SMTP": "log"}
        server = subprocess.Popen([os.environ["PROGRAM"]], env=settings, stdout=log, stderr=log)
        try:
            logged("^ready", 1)
            yield
        finally:
            server.terminate()
            server.wait()


def logged(pattern, count):
    """Waits until the server has logged `count` matches, and returns the last."""
    for _ in range(600):
        found = re.findall(pattern, open("server.log", errors="replace").read(), re.M)
        if len(found) >= count:
            return found[-1]
        time.sleep(0.05)
    raise SystemExit(f"the server never logged {pattern}")


class Person:
    joined = 0

    def __init__(self, name):
        self.cookie = ""
        details = dict(name=name, email=f"{name}@example.com", password="a-long-password")
        self.call("account/join", **details)
        Person.joined += 1
        code = logged(r"mail: +(\w+-\w+-\w+)$", Person.joined)
        self.call("account/join", code=code, **details)

    def call(self, export, **arguments):
        headers = {"content-type": "application/json", "origin": URL, "cookie": self.cookie}
        body = json.dumps(arguments).encode()
        try:
            reply = urllib.request.urlopen(urllib.request.Request(f"{URL}/_calls/{export}", body, headers))
        except urllib.error.HTTPError as refusal:
            raise SystemExit(f"{export} was refused: {refusal.read().decode()}")
        if cookies := reply.headers.get_all("set-cookie"):
            self.cookie = "; ".join(cookie.split(";")[0] for cookie in cookies)
        return json.loads(reply.read() or "null")

    def contents(self, puzzle):
        draft = self.call("words/list", id=puzzle)
        crossings = sorted(draft["crossings"], key=lambda it: (it["first"], it["second"]))
        return dict(words=draft["words"], crossings=crossings)

    def start_testing(self, puzzle):
        self.call("puzzles/start_testing", id=puzzle, seen=self.contents(puzzle))
