#!/usr/bin/env python3
"""Times a long checklist on a touch screen, with the built server and Chromium. A scene's clock is
simulated, so it can't tell that the page has frozen. Each limit is in seconds."""
import contextlib, json, os, pathlib, shutil, time
import chromium
from built_server import URL, admin, invited, server

# A timer can't fire while the page is busy, so its longest gap is the longest hold-up. The page
# has opened once it's following other people's changes.
STOPWATCH = """
  let lastTick = performance.now(), longestGap = 0
  setInterval(() => {
    longestGap = Math.max(longestGap, performance.now() - lastTick)
    lastTick = performance.now()
  }, 10)

  const plainFetch = fetch
  fetch = (address, ...rest) => {
    if (String(address).endsWith("/_calls/live")) window.isFollowing = true
    return plainFetch(address, ...rest)
  }
"""


def code(number):
    return f"P{number:04}"


def named(label):
    return f"document.querySelector('[aria-label={json.dumps(label)}]')"


def line_count(heading):
    return f"[...document.querySelectorAll('.cards h2')].find(it => it.textContent.startsWith('{heading}'))?.lastChild.textContent"


def check(what, seconds, limit):
    print(f"{what}: {seconds:.2f} s")
    assert seconds < limit, f"{what} took {seconds:.2f} s, and the limit is {limit}"


class Harbor:
    """Milk is $3.00, and `size` other products have gone from $3.00 to $3.50. The phone is Ann's."""

    def __init__(self, size, phone):
        self.id, self.size, self.phone = admin.call("stores/add", name="Harbor"), size, phone
        self.ann, self.bo = invited("ann", "worker", self.id), invited("bo", "worker", self.id)
        self.pat = invited("pat", "pricing")
        self.pat.announce_list(["101,3.00,Milk"])
        self.price_all("3.00")
        self.price_all("3.50")
        self.ids = {it["details"]["name"]: it["id"] for it in admin.call("products/list")}
        for cookie in self.ann.cookies:
            phone.send("Network.setCookie", name=cookie.name, value=cookie.value, url=URL)
        phone.send("Page.enable")
        phone.send("Page.addScriptToEvaluateOnNewDocument", source=STOPWATCH)

    def price_all(self, price):
        for first in range(1, self.size, 1000):
            self.pat.announce_list(f"{code(n)},{price},{code(n)}" for n in range(first, first + 1000))

    def bo_confirms(self, name, place):
        self.bo.call("checklist/confirm", store_id=self.id, product_id=self.ids[name], place=place, announcement=1)

    def wait_for(self, condition):
        """Returns once the page has painted a frame in which some JavaScript is true."""
        deadline = time.monotonic() + 120
        while not self.phone.run(f"!!({condition})"):
            assert time.monotonic() < deadline, f"the page never showed {condition}"
            time.sleep(0.01)
        self.phone.run("new Promise(painted => requestAnimationFrame(() => setTimeout(painted)))")

    def time_until(self, condition, deed):
        began = time.monotonic()
        deed()
        self.wait_for(condition)
        return time.monotonic() - began

    def hold_up(self, condition, deed):
        """The longest that the page is busy, from a deed until a second after it shows."""
        self.phone.run("longestGap = 0")
        self.time_until(condition, deed)
        time.sleep(1)
        return self.phone.run("Math.max(longestGap, performance.now() - lastTick)") / 1000

    def open_checklist(self):
        # The server draws the first screen, so lines show before the page's script has taken over.
        return self.time_until("window.isFollowing", lambda: self.phone.send("Page.navigate", url=URL))

    def follow(self, link):
        self.phone.run(f"[...document.querySelectorAll('.store-tabs a')].find(it => it.textContent == '{link}').click()")
        self.wait_for(f"document.querySelector('.store-tabs [aria-current]')?.textContent == '{link}'")

    def come_back_from_history(self):
        self.follow("History")
        return self.time_until(named(code(1)), lambda: self.follow("To do"))

    def press(self, label):
        """Taps a button once the guard against stray taps is over, and times its going."""
        self.phone.run(f"{named(label)}.scrollIntoView({{block: 'center'}})")
        time.sleep(2)
        box = self.phone.run(f"{named(label)}.getBoundingClientRect().toJSON()")
        return self.time_until(f"!{named(label)}", lambda: self.phone.tap(box["x"] + 20, box["y"] + 20))

    def pair(self, name):
        return self.bo.call("checklist/lines_of", store_id=self.id, product_ids=[self.ids[name]])[0]["pair"]


@contextlib.contextmanager
def harbor_with(size):
    print(f"With {size} lines")
    shutil.rmtree("data", ignore_errors=True)
    with server(), chromium.phone() as phone:
        yield Harbor(size, phone)


def check_two_changes(harbor, limit):
    registers_to_raise = "document.querySelectorAll('.offers .count')[2].textContent"
    held = harbor.hold_up(f"{registers_to_raise} == 1", lambda: harbor.bo_confirms("P0100", "label"))
    check("Bo confirms a label", held, limit)
    assert harbor.pair("P0100") == {"label": 3.50, "register": 3.00}

    check("Coming back from History", harbor.come_back_from_history(), 2)
    held = harbor.hold_up(f"{line_count('To do')} == {harbor.size + 1}", lambda: harbor.pat.announce_list(["101,3.50"]))
    check("Pat announces a price", held, limit)


def check_last_lines(harbor):
    names = "[...document.querySelectorAll('.line')].map(it => it.ariaLabel)"
    harbor.wait_for(f"scrollBy(0, 100_000), {named('P3000')}?.getBoundingClientRect().bottom <= innerHeight")
    assert harbor.phone.run(names)[-2:] == ["P2999", "P3000"]

    harbor.phone.run(f"{named('Find a product')}.focus()")
    harbor.phone.send("Input.insertText", text="P2999")
    harbor.wait_for(f"{names} == 'P2999'")
    harbor.press("Confirm $3.50 label for P2999")
    assert harbor.pair("P2999") == {"label": 3.50, "register": 3.00}


def check_every_kind_of_change(harbor, limit):
    """Each is the first change since Ann came to that screen, which is when most is left to lay out."""
    store, ids, bo = harbor.id, harbor.ids, harbor.bo

    def check_change(what, deed):
        harbor.phone.run("""
          window.hasChanged = false
          new MutationObserver(() => hasChanged = true)
            .observe(document.querySelector("main"), { subtree: true, childList: true, characterData: true })
        """)
        check(what, harbor.hold_up("hasChanged", deed), limit)

    def finish_round():
        rows = bo.call("sheets/get", store_id=store, number=1)["rows"]
        bo.call("rounds/finish", store_id=store, number=1, ticked=[it["product_id"] for it in rows], agreed=[])

    def set_closed(is_closed):
        was, now = ({"name": "Harbor", "is_closed": it} for it in (not is_closed, is_closed))
        admin.call("stores/update", id=store, change={"was": was, "now": now})

    for what, deed in [
        ("A line is finished", lambda: harbor.bo_confirms("P0100", "register")),
        ("An overcharge begins", lambda: harbor.bo_confirms("P0200", "register")),
        ("A product is marked", lambda: bo.call("stocking/mark", store_id=store, product_id=ids["P0300"])),
        ("A round is started", lambda: bo.call("rounds/start", store_id=store, kind="change_labels", aisle=None)),
        ("A round is finished", finish_round),
        ("Every line gets a question", lambda: harbor.price_all("3.75")),
    ]:
        harbor.come_back_from_history()
        check_change(what, deed)

    check_change("The store closes, which leaves only the questions", lambda: set_closed(True))
    harbor.wait_for(f"{line_count('Still to answer')} > {harbor.size - 10}")
    check_change("The store opens again", lambda: set_closed(False))

    harbor.follow("All prices")
    check_change("A change to the list of prices", lambda: harbor.bo_confirms("P0002", "register"))
    harbor.follow("Rounds")
    harbor.phone.run("document.querySelector('.row-link').click()")
    harbor.wait_for("document.querySelector('.round-sheet')")
    check_change("A change to a round's sheet", lambda: harbor.price_all("4.00"))


if not chromium.PROGRAM:
    pathlib.Path(os.environ["SKIP_FILE"]).write_text("This needs Chromium.")
    raise SystemExit

with harbor_with(1000) as harbor:
    check("Opening", harbor.open_checklist(), 2)
    check_two_changes(harbor, limit=1)
    check("Ann's own press", harbor.press("Confirm $3.50 label for Milk"), 0.5)
    assert harbor.pair("Milk") == {"label": 3.50, "register": 3.00}
    check_every_kind_of_change(harbor, limit=1)

with harbor_with(3000) as harbor:
    print(f"Opening: {harbor.open_checklist():.2f} s")
    check_two_changes(harbor, limit=2)
    check_last_lines(harbor)
    check_every_kind_of_change(harbor, limit=2)
