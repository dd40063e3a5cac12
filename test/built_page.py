#!/usr/bin/env python3
"""Drives the built site in Chromium, for what the page tests can't show: that the build keeps the
refusals' messages, that the search runs in a real worker and without one, that the year's is quick
enough, and that closing one of the browser's own lists doesn't paint."""
import functools, http.server, json, os, shutil, signal, subprocess, sys, tempfile, threading, time

# These run in the page.
HELPERS = """
const all = css => [...document.querySelectorAll(css)];
const texts = css => all(css).map(it => it.textContent.trim()).filter(Boolean);
const click = name =>
  all("button").findLast(it => (it.ariaLabel ?? it.textContent.trim()) === name).click();
const enter = (label, text) => {
  const field = all("label").find(it => it.textContent.startsWith(label)).control;
  field.value = text;
  for (const event of ["input", "change"]) field.dispatchEvent(new Event(event, { bubbles: true }));
};
const paste = text => {
  const grid = all("[role=grid]")[0], clipboardData = new DataTransfer();
  clipboardData.setData("text/plain", text);
  grid.focus();
  grid.dispatchEvent(new KeyboardEvent("keydown", { key: "ArrowRight", bubbles: true }));
  grid.dispatchEvent(new ClipboardEvent("paste", { clipboardData, bubbles: true, cancelable: true }));
};
const messages = () => texts("dialog :is([role=status], [role=alert], .field-error), .toast");
"""


class Files(http.server.SimpleHTTPRequestHandler):
    refuses_workers, workers_refused = False, 0

    def do_GET(self):
        if Files.refuses_workers and self.headers["Sec-Fetch-Dest"] == "worker":
            Files.workers_refused += 1
            return self.send_error(404)
        super().do_GET()

    def end_headers(self):
        self.send_header("Cache-Control", "no-store")  # So a reload asks for the worker's script.
        super().end_headers()

    def log_message(self, *_):
        pass


class Page:
    """Talks to Chromium's debugger through a pipe, which it expects as descriptors 3 and 4."""

    def __init__(self, chromium, profile):
        flags = ["--headless", "--remote-debugging-pipe", f"--user-data-dir={profile}"]
        if os.geteuid() == 0:
            flags.append("--no-sandbox")  # Chromium won't start as root without it.
        self.process = subprocess.Popen(
            ["sh", "-c", 'exec "$@" 3<&0 4>&1 >/dev/null 2>&1', "sh", chromium, *flags],
            stdin=subprocess.PIPE, stdout=subprocess.PIPE, start_new_session=True,
        )
        self.calls, self.unread, self.session = 0, b"", {}

    def call(self, method, **params):
        self.calls += 1
        request = {"id": self.calls, "method": method, "params": params, **self.session}
        self.process.stdin.write(json.dumps(request).encode() + b"\0")
        self.process.stdin.flush()
        while True:
            while b"\0" not in self.unread:
                self.unread += self.process.stdout.read1() or sys.exit("Chromium has stopped.")
            text, self.unread = self.unread.split(b"\0", 1)
            reply = json.loads(text)
            if reply.get("id") == self.calls:
                return reply.get("result", {})

    def open(self, address):
        target = self.call("Target.createTarget", url=address)
        self.session = self.call("Target.attachToTarget", flatten=True, **target)

    def run(self, code):
        return self.call("Runtime.evaluate", expression=f"{{{HELPERS}{code}}}", returnByValue=True)

    def expect(self, code, wanted):
        deadline = time.monotonic() + 60
        while (reply := self.run(code)).get("result", {}).get("value") != wanted:
            if time.monotonic() > deadline:
                sys.exit(f"{code} gave {reply}, and not {wanted}.")
            time.sleep(0.02)

    def do(self, *steps):
        """Each step is tried until what it names has been drawn."""
        for step in steps:
            self.expect(f"{step}; true", True)

    def press(self, css):
        """Clicks the middle of the first match with the mouse."""
        box = self.run(f"all('{css}')[0].getBoundingClientRect().toJSON()")["result"]["value"]
        at = {"x": box["x"] + box["width"] / 2, "y": box["y"] + box["height"] / 2}
        for kind in ("mousePressed", "mouseReleased"):
            self.call("Input.dispatchMouseEvent", type=kind, button="left", clickCount=1, **at)

    def close(self):
        os.killpg(self.process.pid, signal.SIGKILL)
        self.process.wait()


def check(page):
    page.expect("texts('.verdict strong')[0].startsWith('The proposal saves')", True)

    page.do("click('Edit Battery')", "enter('Capacity', '0.2')", "click('Save')")
    page.expect("messages()", ["Enter from 0.5 to 100 kWh."])
    page.do("enter('Capacity', '6.5')", "enter('Standby', '201')", "click('Save')")
    page.expect("messages()", ["Enter a whole number from 0 to 200."])

    page.do("click('Cancel')", "click('Edit Prices')", "click('Type or paste')", r"paste('1000\t2')")
    page.expect("messages()", ["Nothing was changed. In 00:00, Enter a price from -999 to 999."])
    page.do(r"paste('24.0765')")
    page.expect("texts('[role=grid] td').includes('24.077')", True)

    # The rules' tests run the search as native code. This is their summer case, as JavaScript.
    page.do("click('Half-hourly market')", "click('Done')")
    page.do("click('Edit Solar')", "click('Summer')", "click('Done')", "click('Edit Timer')")
    page.do("enter('Windows it holds', '2')", "enter('A window can be set', 'every_day')")
    page.do("click('Save')")
    page.expect("texts('.proposed[aria-busy=false] .amount')", ["£1.41"])


def check_select(page):
    """The click that closes the list of "Paint on" paints nothing, and a later one does."""
    page.do("click('More')", "click('Start again from the example')")
    page.do("all('.tools')[0].scrollIntoView()")
    page.press(".tools select")
    page.expect("all('select:open').length", 1)
    time.sleep(0.5)
    page.press(".surface")
    time.sleep(1)
    page.expect("texts('.window-count')", ["1 of 3"])
    page.press(".surface")
    page.expect("texts('.window-count')", ["2 of 3"])


def add_season(page, name, months, **examples):
    page.do("click('Add a season')", f"enter('Name', '{name}')")
    page.do(*(f"all('input[aria-label={month}]')[0].click()" for month in months.split()))
    page.do("click('Save')")
    for card, example in examples.items():
        page.do(f"click('Edit {card}')", f"click('{example}')", "click('Done')")


def check_year(page, standby):
    """Four seasons on the example's timer. A market's prices give the search the most to do."""
    page.do("click('More')", "click('Start again from the example')")
    page.do("click('Edit Battery')", f"enter('Standby', '{standby}')", "click('Save')")
    page.do("click('Edit Prices')", "click('Half-hourly market')", "click('Done')")
    add_season(page, "Winter", "December January February", Solar="Winter")
    add_season(page, "Spring", "March April May", Solar="Autumn", Prices="Cheap night")
    add_season(page, "Summer", "June July August", Solar="Summer", Prices="Half-hourly market")
    began = time.monotonic()
    page.expect("texts('.year-status, .schedule')", ["Working out the schedules…"])

    # She can get on meanwhile, and another season's proposal doesn't wait for the year.
    page.do("all('.season-name')[1].click()")
    page.expect("texts('#week-title, .year-status')", ["A week in Winter", "Working out the schedules…"])
    page.expect("all('.proposed[aria-busy=false], .schedule').length", 1)

    page.expect("texts('.schedule .kind')", ["Set it once", "Twice a year", "As often as it pays"])
    if (seconds := time.monotonic() - began) > 10:
        sys.exit(f"The schedules took {seconds:.1f} seconds.")


def check_without_worker(page):
    """A page that can't load the worker's script comes to the same proposal and schedules."""
    page.do("click('More')", "click('Start again from the example')")
    add_season(page, "Summer", "May June July August September", Solar="Summer")
    figures = "texts('.proposed[aria-busy=false] .amount, .schedule strong')"
    page.expect(figures, ["£358.63", "£343.24", "£343.24", "£1.10"])

    Files.refuses_workers = True
    page.do("window.isOld = true")
    page.call("Page.reload")
    page.expect("'isOld' in window", False)
    page.expect(figures, ["£358.63", "£343.24", "£343.24", "£1.10"])
    if not Files.workers_refused:
        sys.exit("The page never asked for the worker's script.")


def main():
    chromium = os.environ.get("CHROME_PATH") or shutil.which("chromium")
    if not chromium:
        with open(os.environ["SKIP_FILE"], "w") as reason:
            reason.write("Chromium wasn't found.")
        return

    files = functools.partial(Files, directory=os.environ["SITE"])
    server = http.server.ThreadingHTTPServer(("127.0.0.1", 0), files)
    threading.Thread(target=server.serve_forever, daemon=True).start()
    signal.signal(signal.SIGALRM, lambda *_: sys.exit("The page has hung."))
    signal.alarm(180)
    with tempfile.TemporaryDirectory(ignore_cleanup_errors=True) as profile:
        page = Page(chromium, profile)
        try:
            page.open(f"http://127.0.0.1:{server.server_port}/")
            check(page)
            check_select(page)
            for standby in (0, 200):
                check_year(page, standby)
            check_without_worker(page)
        finally:
            page.close()


if __name__ == "__main__":
    main()
