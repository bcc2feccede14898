#!/usr/bin/env python3
"""Runs the built server on a site of 10,000 racks, three times. Each run has its own data.

- execute_at_size takes a plan of the greatest length through a kill, trips and busy consoles.
- rename_at_size renames all 20,000 feeds, and confirms each.
- transfer_at_size rehearses 250 transfers, and stops halfway through one.
"""
import contextlib
import json
import os
import socket
import subprocess
import time

HALLS, RACKS_PER_HALL, DRAW, STEPS = 50, 200, 9_001, 500
PORT = int(os.environ["PORT"])


def make_site():
    site = {"sources": [], "units": [], "cables": [], "racks": []}
    hall_draw = RACKS_PER_HALL * DRAW
    for side in "AB":
        site["sources"].append({"name": f"GRID-{side}", "rating": HALLS * hall_draw})
        site["units"].append({"name": f"BOARD-{side}", "rating": HALLS * hall_draw})
        site["cables"].append({"breaker": f"MAIN-{side}", "from": f"GRID-{side}",
                               "to": f"BOARD-{side}", "rating": HALLS * hall_draw})
        for hall in range(HALLS):
            ups = f"UPS-{hall}-{side}"
            site["units"].append({"name": ups, "rating": hall_draw})
            site["cables"].append({"breaker": f"{ups}-IN", "from": f"BOARD-{side}",
                                   "to": ups, "rating": hall_draw})
    for rack in range(HALLS * RACKS_PER_HALL):
        feeds = [{"breaker": f"R{rack}-{side}", "from": f"UPS-{rack % HALLS}-{side}",
                  "rating": DRAW} for side in "AB"]
        site["racks"].append({"name": f"R{rack}", "draw": DRAW, "protected": True, "feeds": feeds})
    return site


@contextlib.contextmanager
def serving(site, data):
    """Runs the server on this site and data folder, and kills it afterward."""
    with open("site.json", "w") as file:
        json.dump(site, file)
    tokens = ",".join(f"{name}:{name}-0123456789abcdef" for name in ["ann", "bob"])
    command = [os.environ["PROGRAM"], "--listen", f"127.0.0.1:{PORT}", "--site", "site.json",
               "--data", data]
    with subprocess.Popen(command, env={**os.environ, "TOKENS": tokens}, stdout=subprocess.PIPE,
                          text=True) as server:
        try:
            first_line = timed(f"start on {data}", server.stdout.readline)
            assert first_line.startswith("listening"), "the server didn't start"
            yield server
        finally:
            server.kill()


class Console:
    def __init__(self, name):
        self.socket = socket.create_connection(("127.0.0.1", PORT), timeout=60)
        self.lines = self.socket.makefile("r")
        assert self.ask(f"LOGIN {name}-0123456789abcdef")[-1] == f"OK signed in as {name}"

    def send(self, line):
        self.socket.sendall(f"{line}\n".encode())

    def reply(self):
        lines = []
        while not lines or not lines[-1].startswith(("OK", "ERR")):
            line = self.lines.readline()
            assert line, "the server closed the connection"
            lines.append(line.rstrip("\n"))
        return lines

    def ask(self, line):
        self.send(line)
        return self.reply()


def timed(what, work):
    began = time.monotonic()
    result = work()
    print(f"{what}: {time.monotonic() - began:.2f} s")
    return result


def action(number):
    """Each step moves every rack onto one side, or back."""
    return "OPEN MAIN-A" if number % 2 else "CLOSE MAIN-A"


def write_plan(ann):
    assert ann.ask("PLAN Exercise the main breaker") == ["OK plan 1"]
    for number in range(1, STEPS + 1):
        assert ann.ask(f"ADD 1 {action(number)}")[-1] == f"OK step {number} added"


def execute(ann, numbers):
    for number in numbers:
        assert ann.ask(f"READBACK 1 STEP {number} {action(number)}")[-1].startswith("OK go ahead")
        assert f"  step {number} recorded" in ann.ask(f"DONE 1 {number}")


def approve(bob):
    report = timed("CHECK", lambda: bob.ask("CHECK 1"))
    total = HALLS * RACKS_PER_HALL * DRAW
    assert report[-2] == f"    racks take {total} W, and sources give {total} W"
    assert "    and 9990 more racks lose redundancy" in report
    version = report[-1].removeprefix("OK safe, version ")
    assert Console("bob").ask(f"APPROVE 1 {version}")[-1].startswith("ERR unseen")
    assert timed("APPROVE", lambda: bob.ask(f"APPROVE 1 {version}"))[-1].startswith("OK")


def report_amid(line, reporter):
    """Returns how long a trip takes to report just after 60 consoles have sent this line."""
    crowd = [Console("bob") for _ in range(60)]
    for console in crowd:
        console.send(line)
    took = seconds_for(reporter, "REPORT R9-A OPEN")
    for console in crowd:
        console.reply()
    reporter.ask("REPORT R9-A CLOSED")
    print(f"REPORT amid {line}: {took:.2f} s")
    return took


def seconds_for(console, line):
    began = time.monotonic()
    assert console.ask(line)[-1].startswith("OK")
    return time.monotonic() - began


def report_under_load(bob):
    limit = 1 + 8 * seconds_for(bob, "CHECK 1")  # A slower machine gets longer.
    version = bob.ask("CHECK 1")[-1].removeprefix("OK safe, version ")
    assert bob.ask("PLAN Another")[-1] == "OK plan 2"
    for line in [f"APPROVE 1 {version}", "ADD 2 OPEN MAIN-B", "CHECK 1", "TRACE 1 500", "STATUS",
                 "TAKEOVER 1"]:
        assert report_amid(line, bob) < limit, f"{line} held up a REPORT"


def report_and_hang_up(watcher):
    """A monitor that reads no replies still has each of its reports recorded."""
    reports = [(f"R{rack}-B", position) for rack in range(5) for position in ["open", "closed"]]
    lines = ["LOGIN bob-0123456789abcdef"] + [f"REPORT {name} {to}" for name, to in reports]
    with socket.create_connection(("127.0.0.1", PORT)) as monitor:
        monitor.sendall("".join(f"{line}\n" for line in lines).encode())
    for name, to in reports:
        assert watcher.lines.readline() == f"ALERT bob reported {name} {to}\n"


def pass_back_and_forth(ann, bob):
    for _ in range(100):
        for name, console in [("bob", bob), ("ann", ann)]:
            assert f"(being executed by {name})" in console.ask("TAKEOVER 1")[-2]


def execute_at_size():
    with serving(make_site(), "execute-data"):
        ann, bob = Console("ann"), Console("bob")
        timed("ADD every step", lambda: write_plan(ann))
        assert len(timed("TRACE", lambda: bob.ask("TRACE 1 499"))) == 30_208
        approve(bob)
        assert ann.ask("START 1") == ["OK read back: STEP 1 OPEN MAIN-A"]
        timed("execute half", lambda: execute(ann, range(1, 251)))
        assert ann.ask("READBACK 1 STEP 251 OPEN MAIN-A")[-1].startswith("OK go ahead")

    with serving(make_site(), "execute-data") as server:
        ann, bob = Console("ann"), Console("bob")
        assert ann.ask("READBACK 1 STEP 251 OPEN MAIN-A")[-1].startswith("ERR suspended")
        approve(bob)
        assert ann.ask("READBACK 1 STEP 251 OPEN MAIN-A")[-1].startswith("ERR unconfirmed")
        assert "  UNCONFIRMED MAIN-A" in timed("STATUS", lambda: ann.ask("STATUS"))
        assert ann.ask("REPORT MAIN-A CLOSED") == ["OK MAIN-A was already closed"]

        watchers = [Console("bob") for _ in range(100)]
        checkers = [Console("bob") for _ in range(10)]
        for checker in checkers:
            checker.send("CHECK 1")
        timed("REPORT during 10 CHECKs", lambda: bob.ask("REPORT R7-A OPEN"))
        for watcher in watchers:
            assert watcher.lines.readline() == "ALERT bob reported R7-A open\n"
            assert watcher.lines.readline().startswith("ALERT STOP")

        for checker in checkers:
            assert checker.reply()[-1].startswith("OK safe")

        assert ann.ask("READBACK 1 STEP 251 OPEN MAIN-A")[-1].startswith("ERR suspended")
        bob.ask("REPORT R7-A CLOSED")
        report_under_load(bob)
        approve(bob)
        timed("200 TAKEOVERs", lambda: pass_back_and_forth(ann, bob))
        timed("execute the rest", lambda: execute(ann, range(251, STEPS + 1)))
        assert ann.ask("HISTORY 1")[-2].endswith("ann completed the plan")
        report_and_hang_up(Console("ann"))

        server.terminate()
        assert server.wait(timeout=20) == 0


def rename_at_size():
    """Every feed gets a new name, and each has to be reported before the work goes on."""
    site = make_site()
    with serving(site, "rename-data"):
        pass  # The data now has every feed under its old name.

    feeds = [feed for rack in site["racks"] for feed in rack["feeds"]]
    for feed in feeds:
        feed["breaker"] += "2"
    with serving(site, "rename-data"):
        ann, bob = Console("ann"), Console("bob")
        ann.ask("PLAN Open a feed")
        ann.ask("ADD 1 OPEN R0-A2")
        version = bob.ask("CHECK 1")[-1].removeprefix("OK safe, version ")
        bob.ask(f"APPROVE 1 {version}")
        ann.ask("START 1")
        status = timed("STATUS", lambda: ann.ask("STATUS"))
        assert status[:-3] == sorted(f"  UNCONFIRMED {feed['breaker']}" for feed in feeds)

        monitors = [Console("bob") for _ in range(100)]

        def confirm(some):
            assert ann.ask("READBACK 1 STEP 1 OPEN R0-A2")[-1].startswith("ERR unconfirmed")
            for first in range(0, len(some), len(monitors)):
                for monitor, feed in zip(monitors, some[first:]):
                    monitor.send(f"REPORT {feed['breaker']} CLOSED")
                assert all(monitor.reply()[-1].startswith("OK") for monitor in monitors)

        timed("confirm most feeds", lambda: confirm(feeds[:-len(monitors)]))
        confirm(feeds[-len(monitors):])
        assert ann.ask("READBACK 1 STEP 1 OPEN R0-A2")[-1].startswith("OK go ahead")


def site_with_transfers():
    """Each UPS has a bypass. First come 2,500 transfers that are all closed, and never fit."""
    site = make_site()
    inputs = [cable for cable in site["cables"] if cable["breaker"].endswith("-IN")]
    site["transfers"] = [[f"UPS-{a}-A-IN", f"UPS-{b}-B-IN"]
                         for a in range(HALLS) for b in range(HALLS)]
    for cable in inputs:
        bypass = f"{cable['to']}-BYPASS"
        site["cables"].append({**cable, "breaker": bypass, "initially": "open"})
        site["transfers"].append([bypass, cable["breaker"]])
    return site


def transfer_at_size():
    with serving(site_with_transfers(), "transfer-data"):
        ann, bob = Console("ann"), Console("bob")
        there_and_back = ["CLOSE UPS-7-A-BYPASS", "OPEN UPS-7-A-IN",
                          "CLOSE UPS-7-A-IN", "OPEN UPS-7-A-BYPASS"]
        ann.ask("PLAN Exercise a bypass")
        timed("ADD transfers",
              lambda: [ann.ask(f"ADD 1 {step}") for step in there_and_back * (STEPS // 4)])
        line = "  TRANSFER supplies are joined until UPS-7-A-BYPASS or UPS-7-A-IN opens"
        report = timed("CHECK transfers", lambda: bob.ask("CHECK 1"))
        assert report.count(f"  {line}") == STEPS // 2 and report[-1] == "OK safe, version 500.1"
        assert line in timed("TRACE a transfer", lambda: bob.ask("TRACE 1 499"))
        assert timed("APPROVE transfers", lambda: bob.ask("APPROVE 1 500.1"))[-1].startswith("OK")

        ann.ask("START 1")
        assert ann.ask("READBACK 1 STEP 1 CLOSE UPS-7-A-BYPASS")[-1].startswith("OK go ahead")
        ann.ask("DONE 1 1")
        assert timed("ABORT in a transfer", lambda: ann.ask("ABORT 1"))[0] == line

        # One hall goes dark, which is the same hazard in each of the transfer's ways.
        ann.ask("REPORT MAIN-B OPEN")
        assert line in timed("REPORT in a transfer", lambda: ann.ask("REPORT UPS-8-A-IN OPEN"))
        assert "  and 190 more hazards" in ann.ask("STATUS")

        # Every rack is now short of a feed, and that hall's come first.
        ann.ask("PLAN End the transfer")
        ann.ask("ADD 2 OPEN UPS-7-A-IN")
        report = timed("CHECK with no redundancy", lambda: ann.ask("CHECK 2"))
        assert report[1] == "  CAUTION protected rack R8 has no power"
        assert report[11:13] == ["  and 9990 more protected racks", "  STEP 1 OPEN UPS-7-A-IN"]


execute_at_size()
rename_at_size()
transfer_at_size()
