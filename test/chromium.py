# Drives a real Chromium, for what a scene's tabs can't show: where each letter is drawn, and how the
# browser treats a tab in the background.
import fcntl, json, os, shutil, subprocess, sys, time


class Chromium:
    def __init__(self, cookie):
        program = shutil.which("chromium") or shutil.which("chromium-browser")
        if not program:
            with open(os.environ.get("SKIP_FILE", "/dev/stderr"), "w") as reason:
                reason.write("Chromium isn't installed.")
            sys.exit(0)

        # It reads commands from file 3, and answers on file 4.
        (its_input, commands), (answers, its_output) = os.pipe(), os.pipe()

        def connect():
            ends = [fcntl.fcntl(end, fcntl.F_DUPFD, 10) for end in (its_input, its_output)]
            os.dup2(ends[0], 3)
            os.dup2(ends[1], 4)

        options = ["--headless", "--no-sandbox", "--remote-debugging-pipe", "--user-data-dir=profile"]
        self.process = subprocess.Popen(
            [program, *options], preexec_fn=connect, close_fds=False, stderr=subprocess.DEVNULL
        )
        os.close(its_input)
        os.close(its_output)
        self.commands, self.answers, self.unread = commands, answers, b""
        self.site = f"http://127.0.0.1:{os.environ['PORT']}"
        self.sign_in(cookie)

    def __enter__(self):
        return self

    def __exit__(self, *_):
        self.send("Browser.close")
        self.process.wait()

    def send(self, method, session=None, **parameters):
        command = {"id": 1, "method": method, "params": parameters}
        if session:
            command["sessionId"] = session
        os.write(self.commands, json.dumps(command).encode() + b"\0")
        while True:
            while b"\0" not in self.unread:
                more = os.read(self.answers, 1 << 16)
                assert more, "Chromium has stopped"
                self.unread += more
            message, self.unread = self.unread.split(b"\0", 1)
            if "id" in (answer := json.loads(message)):
                assert "error" not in answer, (method, answer)
                return answer["result"]

    def sign_in(self, cookie):
        name, value = cookie.split("=", 1)
        self.send("Storage.setCookies", cookies=[{"name": name, "value": value, "url": self.site}])

    # The new tab comes to the front, which hides the others.
    def open_tab(self, path):
        return Tab(self, self.send("Target.createTarget", url=self.site + path)["targetId"])


class Tab:
    def __init__(self, browser, target):
        self.browser, self.target = browser, target

    # This asks the browser, and so doesn't wake the page.
    def title(self):
        return self.browser.send("Target.getTargetInfo", targetId=self.target)["targetInfo"]["title"]

    def evaluate(self, script):
        session = self.browser.send("Target.attachToTarget", targetId=self.target, flatten=True)["sessionId"]
        answer = self.browser.send("Runtime.evaluate", session, expression=script, returnByValue=True)
        self.browser.send("Target.detachFromTarget", sessionId=session)
        assert "exceptionDetails" not in answer, answer
        return answer["result"].get("value")

    def has(self, selector):
        return self.evaluate(f"document.querySelector({json.dumps(selector)}) !== null")

    def wait_for(self, selector):
        for _ in range(600):
            if self.has(selector):
                return
            time.sleep(0.05)
        raise TimeoutError(selector)

    # The server draws the first screen, and a script's click is lost until the page's own has come.
    def click_until(self, target, outcome):
        self.wait_for(target)
        for _ in range(300):
            self.evaluate(f"document.querySelector({json.dumps(target)}).click()")
            time.sleep(0.1)
            if self.has(outcome):
                return
        raise TimeoutError(outcome)

    def close(self):
        self.browser.send("Target.closeTarget", targetId=self.target)
