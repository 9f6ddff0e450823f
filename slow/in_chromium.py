#!/usr/bin/env python3
"""Tries what a scene can't, on the built server and in Chromium. Run `stet build` first."""
import json, os, re, shutil, socket, subprocess, sys, tempfile, time, urllib.request, uuid
from datetime import datetime
from http.cookiejar import CookieJar

PROGRAM = os.environ.get("PROGRAM") or os.path.join(os.path.dirname(__file__), "../tmp/main")
with socket.create_server(("127.0.0.1", 0)) as free:
    PORT = free.getsockname()[1]
URL = f"http://127.0.0.1:{PORT}"
failures = []


def expect(what, is_right, seen):
    print(f"{'ok' if is_right else 'FAILED'}: {what}: {seen!r}", flush=True)
    if not is_right:
        failures.append(what)


def wait_for(find):
    for _ in range(300):
        if found := find():
            return found
        time.sleep(0.1)
    raise TimeoutError


class Rider:
    def __init__(self, name):
        self.cookies = CookieJar()
        email = f"{uuid.uuid4().hex}@example.com"
        form = dict(name=name, email=email, password="a-password")
        self.call("account/join", **form, code=None)
        mail = wait_for(lambda: re.search(email + r".*\n.*mail: +(\S+)", open(log.name).read()))
        self.call("account/join", **form, code=mail[1])

    def call(self, export, **arguments):
        headers = {"content-type": "application/json", "idempotency-key": uuid.uuid4().hex}
        request = urllib.request.Request(
            f"{URL}/_calls/{export}", json.dumps(arguments).encode(), {**headers, "origin": URL}
        )
        opener = urllib.request.build_opener(urllib.request.HTTPCookieProcessor(self.cookies))
        return json.load(opener.open(request))

    def look(self, race):
        return self.call("watching/race", id=race)


def start_race(host, guest):
    trail = dict(length=10, posts=[dict(space=2, horses=1)])
    plan = dict(title="Mail run", trail=trail, clock="easy", boasts="staked")
    race = host.call("hosting/open", plan=plan)
    guest.call("entering/join", code=host.look(race)["code"])
    host.call("hosting/start", id=race)
    return race


def command(method, session=None, **params):
    message = dict(id=1, method=method, params=params, **({"sessionId": session} if session else {}))
    chromium.stdin.write(json.dumps(message).encode() + b"\0")
    chromium.stdin.flush()
    while True:
        reply = json.loads(b"".join(iter(lambda: chromium.stdout.read(1) or sys.exit(1), b"\0")))
        if "id" in reply:
            return reply["result"]


class Tab:
    def __init__(self, rider, path, first_script=""):
        device = command("Target.createBrowserContext")
        target = command("Target.createTarget", url="about:blank", **device)
        self.session = command("Target.attachToTarget", flatten=True, **target)["sessionId"]
        for cookie in rider.cookies:
            command("Network.setCookie", self.session, name=cookie.name, value=cookie.value, url=URL)
        command("Page.enable", self.session)
        command("Page.addScriptToEvaluateOnNewDocument", self.session, source=first_script)
        command("Page.navigate", self.session, url=URL + path)
        wait_for(lambda: self.run("document.querySelector('h1') !== null"))

    def run(self, script):
        return command("Runtime.evaluate", self.session, expression=script, returnByValue=True)[
            "result"
        ].get("value")


def check_clocks():
    ann, bo = Rider("Ann"), Rider("Bo")
    race = start_race(ann, bo)
    due = datetime.fromisoformat(bo.look(race)["due"].replace("Z", "+00:00")).timestamp()
    wrong_clock = "var clockError = %d, realNow = Date.now; Date.now = () => realNow() + clockError"
    tabs = {
        "fast": Tab(bo, f"/races/{race}", wrong_clock % 120_000),
        "slow": Tab(bo, f"/races/{race}", wrong_clock % -120_000),
    }

    def check_each(what):
        for kind, tab in tabs.items():
            minutes, seconds = tab.run("document.querySelector('[role=timer]').innerText").split(":")
            excess = 60 * int(minutes) + int(seconds) - (due - time.time())
            expect(f"the countdown on a {kind} device {what}", abs(excess) <= 2, round(excess, 1))

    time.sleep(15)
    check_each("that's left alone")
    for tab in tabs.values():
        tab.run("clockError = 0")
    time.sleep(15)
    check_each("that has been put right")

    def delay_replies(ms):
        network = dict(offline=False, latency=ms, downloadThroughput=-1, uploadThroughput=-1)
        for tab in tabs.values():
            command("Network.enable", tab.session)
            command("Network.emulateNetworkConditions", tab.session, **network)

    delay_replies(8000)
    tabs["fast"].run("clockError = 120000")
    tabs["slow"].run("clockError = -120000")
    time.sleep(20)
    delay_replies(0)
    time.sleep(15)
    check_each("whose clock went wrong while every reply was late")


# An element's characters as they're drawn, from left to right on each line.
DRAWN = """[...document.querySelectorAll(%r)].map(element => {
  const texts = document.createTreeWalker(element, NodeFilter.SHOW_TEXT), drawn = [];
  for (let text; text = texts.nextNode();) for (let at = 0; at < text.length; at++) {
    const range = new Range();
    range.setStart(text, at);
    range.setEnd(text, at + 1);
    const box = range.getBoundingClientRect();
    if (box.width > 0) drawn.push({ char: text.data[at], x: box.x, y: box.y });
  }
  drawn.sort((a, b) => Math.abs(a.y - b.y) > 8 ? a.y - b.y : a.x - b.x);
  return drawn.map(it => it.char).join("").replaceAll(" ", "");
})"""


def check_order(name, words, drawn_name):
    boaster, taker = Rider(name), Rider(uuid.uuid4().hex[:8])
    race = start_race(boaster, taker)
    while boaster.look(race)["my_seat"] != 0:
        race = start_race(boaster, taker)

    def play(rider, move, **arguments):
        seen = rider.look(race)
        field = seen["field"]
        turn = dict(round=field["round"], horse=field["riders"][seen["my_seat"]]["horse"])
        rider.call(f"riding/{move}", id=race, turn=turn, **arguments)

    for rider, pace in [(boaster, "two"), (taker, "one"), (taker, "one")]:
        play(rider, "ride", pace=pace)
    horse = boaster.look(race)["field"]["stalls"][0]["horse"]
    play(boaster, "swap", horse=horse, boast=dict(strength=10, words=words), choice=None)
    play(boaster, "ride", pace="one")

    tab = Tab(taker, f"/races/{race}")
    take = "document.querySelector('.at-post button').click()"
    wait_for(lambda: tab.run(f"{take}, document.querySelector('.terms') !== null"))
    for selector, text in [
        (".posts .claim", f"{drawn_name} says 10, which would be 11 by now"),
        (".story p", f"{drawn_name} went on to space 3."),
        (".story p", "has 10: “Fresh!”"),
        (".terms", f"If it's a lie: you +4, {drawn_name} −4"),
    ]:
        drawn = tab.run(DRAWN % selector)
        is_there = any(line.endswith(text.replace(" ", "")) for line in drawn)
        expect(f"{ascii(name)} in {ascii(text)}", is_there, is_there or ascii(drawn))


with tempfile.TemporaryDirectory(ignore_cleanup_errors=True) as work:
    log = open(f"{work}/log", "w")
    settings = dict(PORT=str(PORT), DATA=f"{work}/data", SMTP="log")
    server = subprocess.Popen([PROGRAM], env=settings, stdout=log, stderr=log)

    # Chromium takes commands on descriptor 3, and answers on 4.
    chromium = subprocess.Popen(
        ["sh", "-c", 'exec "$@" 3<&0 4>&1 >/dev/null 2>&1', "sh"]
        + [os.environ.get("CHROME_PATH") or shutil.which("chromium"), "--headless", "--no-sandbox"]
        + ["--remote-debugging-pipe", f"--user-data-dir={work}/browser"],
        stdin=subprocess.PIPE,
        stdout=subprocess.PIPE,
    )
    try:
        wait_for(lambda: f"ready {PORT}" in open(log.name).read())
        check_order("Eve\u202e", "Fresh!", "Eve")
        check_order("Evie\u2069\u202e", "Fresh!", "Evie")
        check_order("Eva", "Fresh!\u202e", "Eva")
        check_order("\u05d3\u05df", "Fresh!", "\u05df\u05d3")
        check_order("\u05d0\u2029\u05d1", "Fresh!", "\u05d1\u05d0")
        check_clocks()
    finally:
        for process in (chromium, server):
            process.terminate()
            process.wait()

sys.exit(1 if failures else 0)
