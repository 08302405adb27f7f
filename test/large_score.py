#!/usr/bin/env python3
"""Presses "Find a better plan" on scores of 200 cues in Chromium, and allows it ten seconds."""
import functools, http.server, json, os, random, shutil, subprocess, sys, tempfile, threading, time

LIMIT = 10


def score(sessions, is_placed):
    """200 cues that all need different players, with agreed fees and every extra."""
    dice = random.Random(1)
    instruments = [
        {"id": at, "name": f"Instrument {at}", "family": "strings", "rate": 100 + at, "players": [],
         "agreed_fee": 900 if at % 4 == 0 else None, "premium": 25, "cartage": 50,
         "doubles": [{"id": 1, "name": "Double"}]}
        for at in range(1, 18)
    ]
    days = [
        {"id": 100 + at, "name": f"Session {at}", "date": f"2999-03-{1 + at // 2:02}",
         "start": at % 2 * 720, "length": min(1440, 4800 // sessions), "is_locked": False}
        for at in range(sessions)
    ]
    cues = []
    for at in range(200):
        needs = [[one, dice.randint(1, 6)] for one in dice.sample(range(1, 18), dice.randint(1, 17))]
        cues.append({
            "id": 1000 + at, "slate": "", "title": f"Cue {at}", "minutes": dice.randint(5, 25),
            "needs": needs, "parts_ready": "2999-03-01", "is_pinned": False,
            "session": 100 + at % sessions if is_placed else None,
            "doublings": [{"instrument": needs[0][0], "double": 1, "chair": 1}],
        })
    terms = {
        "currency": "usd", "minimum_booking": 180, "overtime_step": 15, "overtime_percent": 150,
        "break_after": 50, "break_length": 10, "breaks_are_paid": True, "calls_are_staggered": True,
        "room_rate": 425, "room_minimum": 180, "on_cost_percent": 21.35,
    }
    return {"title": "Large", "terms": terms, "instruments": instruments, "sessions": days, "cues": cues}


class Tab:
    """A tab of Chromium, which takes its commands through a pipe."""

    def __init__(self, chromium, profile):
        commands, self.to_browser = os.pipe()
        self.from_browser, replies = os.pipe()
        self.unread, self.session = b"", {}
        self.process = subprocess.Popen(
            ["bash", "-c", f'exec "$@" 3<&{commands} 4>&{replies}', "-", chromium, "--headless",
             "--remote-debugging-pipe", f"--user-data-dir={profile}"]
            + (["--no-sandbox"] if os.geteuid() == 0 else []),
            pass_fds=(commands, replies), stderr=subprocess.DEVNULL)
        os.close(commands)
        os.close(replies)
        target = self.call("Target.createTarget", url="about:blank")
        self.session = self.call("Target.attachToTarget", flatten=True, **target)
        # The page's own processor time, which other work on the machine doesn't add to.
        self.call("Performance.enable", timeDomain="threadTicks")

    def call(self, method, **params):
        command = {"id": 1, "method": method, "params": params, **self.session}
        os.write(self.to_browser, json.dumps(command).encode() + b"\0")
        while True:
            while b"\0" not in self.unread:
                self.unread += os.read(self.from_browser, 1 << 16) or sys.exit("Chromium has gone.")
            message, self.unread = self.unread.split(b"\0", 1)
            if (reply := json.loads(message)).get("id") == 1:
                return reply["result"]

    def run(self, script):
        return self.call("Runtime.evaluate", expression=script)["result"].get("value")

    def wait_for(self, script):
        deadline = time.monotonic() + 120
        while not self.run(f"!!({script})"):
            if time.monotonic() > deadline:
                sys.exit(f"This never came true: {script}")
            time.sleep(0.1)

    def seconds_busy(self):
        metrics = self.call("Performance.getMetrics")["metrics"]
        return next(it["value"] for it in metrics if it["name"] == "TaskDuration")


def time_press(tab, url, plan):
    tab.call("Page.navigate", url=url)
    tab.wait_for("document.querySelector('.session')")
    tab.run(f"localStorage.setItem('plan', {json.dumps(json.dumps(plan))}); window.isOld = true")
    tab.call("Page.navigate", url=url)
    tab.wait_for(f"!window.isOld && document.querySelectorAll('.cue').length == {len(plan['cues'])}")
    # The page is still busy for a while after its cues show, which is no part of the press.
    time.sleep(1)
    tab.run("0")
    before = tab.seconds_busy()
    tab.run("document.querySelector('.suggestions header button').click()")
    tab.wait_for("document.querySelector('.gains')")
    return tab.seconds_busy() - before


class Site(http.server.SimpleHTTPRequestHandler):
    def log_message(self, *_):
        pass


def main():
    chromium = os.environ.get("CHROME_PATH") or shutil.which("chromium")
    handler = functools.partial(Site, directory=os.environ["SITE"])
    server = http.server.ThreadingHTTPServer(("127.0.0.1", 0), handler)
    threading.Thread(target=server.serve_forever, daemon=True).start()
    with tempfile.TemporaryDirectory(ignore_cleanup_errors=True) as profile:
        tab = Tab(chromium, profile)
        try:
            for sessions, is_placed in [(20, True), (20, False), (8, True), (4, True)]:
                seconds = time_press(tab, f"http://127.0.0.1:{server.server_port}/", score(sessions, is_placed))
                print(f"{sessions} sessions, {'placed' if is_placed else 'not placed'}: {seconds:.1f} s")
                if seconds >= LIMIT:
                    sys.exit(f"A press has to take under {LIMIT} s.")
        finally:
            tab.process.terminate()
            tab.process.wait()


if __name__ == "__main__":
    main()
