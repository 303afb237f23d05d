#!/usr/bin/env python3
"""Checks what only the built server can show: its speed on the largest plan, its real files and
sockets, and README.md's example. Each check starts in an empty folder of its own."""
import math
import os
import resource
import shutil
import socket
import subprocess
import sys
import tempfile
import time
import traceback
from contextlib import contextmanager
from datetime import datetime, timedelta, timezone
from pathlib import Path

PORT = int(os.environ["PORT"])
COMMAND = [os.environ["PROGRAM"], "--port", str(PORT)]
PROJECT = Path(__file__).resolve().parents[1]


# Talking to the server


class Client:
    def __init__(self):
        self.file = socket.create_connection(("127.0.0.1", PORT), timeout=60).makefile("rw")

    def read(self):
        return self.file.readline().rstrip("\n")

    def ask(self, line):
        print(line, file=self.file, flush=True)
        return self.read()

    def expect(self, line, reply="OK"):
        got = self.ask(line)
        assert got == reply, f"{line[:80]} gave {got!r}"

    def listing(self, line):
        count = int(self.ask(line).removeprefix("OK "))
        return [self.read() for _ in range(count)]


@contextmanager
def running_server(*flags, **options):
    server = subprocess.Popen([*COMMAND, *flags], stdout=subprocess.PIPE, **options)
    try:
        assert server.stdout.readline().startswith(b"listening on"), "the server didn't start"
        yield server
    finally:
        server.kill()
        server.wait()


# The largest plan

FIRST = f"{0:064}"  # The name of its first target, and of its first filter.


def is_surely_dark(site, at):
    """This is good to 5 degrees, so it asks for the sun to be 12 below the horizon."""
    latitude, longitude = map(math.radians, site)
    declination = -0.409 * math.cos(math.tau * (at.timetuple().tm_yday + 10) / 365)
    from_midnight = math.tau * (at.timestamp() % 86400) / 86400 + longitude
    sine = math.sin(latitude) * math.sin(declination)
    sine -= math.cos(latitude) * math.cos(declination) * math.cos(from_midnight)
    return sine < math.sin(math.radians(-12))


def move_to_hardest_site(client):
    """The server goes by the real clock, so it has to be dark there now. Limits take the most work
    in moonlit darkness, so this looks for the most of that in the next day."""
    hours = [datetime.now(timezone.utc) + timedelta(hours=n) for n in range(24)]

    def work_at(site):
        client.expect("SITE %d %d" % site)
        dark = [at for at in hours if is_surely_dark(site, at)]
        moonlit = [at for at in dark if float(client.ask(f"MOON {at.isoformat()}").split()[2]) > 0]
        return len(moonlit), len(dark)

    sites = [(north, east) for north in range(-90, 91, 30) for east in range(-180, 180, 30)]
    usable = [site for site in sites if all(is_surely_dark(site, at) for at in hours[:2])]
    client.expect("SITE %d %d" % max(usable, key=work_at))


def load_largest_plan(client):
    """No target is ever behind the outline, and the night is the longest that there can be. It's
    left in focus, so frame 1 is next."""
    move_to_hardest_site(client)
    points = (f"{i * 0.09:.15f},{-89 + i % 7:.15f}" for i in range(4000))
    client.expect("HORIZON " + " ".join(points))
    for target in range(1000):
        client.expect(f"TARGET {target:064} {target * 0.36} 80")
        for band in range(10):
            client.expect(f"GOAL {target:064} {band:064} 300 2")

    ends = datetime.now(timezone.utc) + timedelta(hours=23, minutes=59)
    client.expect(f"OPEN {ends.isoformat()}")
    client.expect("NEXT", f"FOCUS {FIRST} 0 80 {FIRST}")
    client.expect(f"FOCUSED {FIRST}")


def set_most_limits(client):
    """Every step has to be tried, since no two limits are alike, and none bars a target."""
    for band in range(100):
        steps = (f"{percent},{20 - band / 10:.1f}" for percent in range(10))
        client.expect(f"MOONLIMIT {band:064} " + " ".join(steps))


def expect_offer(client, line, frame, within):
    began = time.monotonic()
    offer = client.ask(line)
    seconds = time.monotonic() - began
    print(f"{line} took {seconds:.2f} s")
    assert offer.startswith(f"EXPOSE {frame} {FIRST} 0 80 {FIRST} 300 "), offer
    assert seconds < within, f"{line} has to take under {within} s"
    return offer


# The checks


def the_largest_plan_is_served_in_time_and_outlasts_a_kill():
    """A script has only 30 seconds to start. With the most limits, NEXT is promised in two."""
    with running_server():
        script = Client()
        load_largest_plan(script)
        expect_offer(script, "NEXT", frame=1, within=10)
        script.expect("KEPT 1")
        set_most_limits(script)
        offer = expect_offer(script, "NEXT", frame=2, within=2)

    with running_server() as server:
        owners = [Client() for _ in range(20)]
        for owner in owners:
            goals = owner.listing("GOALS")
            assert len(goals) == 10_000 and goals[0] == f"{FIRST} {FIRST} 300 2 1 0", goals[0]

        assert len(owners[0].listing("TARGETS")) == 1000
        assert expect_offer(owners[0], "AGAIN", frame=2, within=10) == offer
        owners[0].expect("SPOILED 2")
        owners[0].expect(f"DROP {FIRST}")
        assert len(owners[1].listing("GOALS")) == 9990
        assert len(owners[1].listing("MOONLIMITS")) == 100

        server.terminate()
        assert server.wait(10) == 0, "the server didn't stop cleanly"


def another_data_folder_starts_empty():
    with running_server():
        Client().expect("TARGET M81 149 69")

    with running_server("--data", "other"):
        assert Client().listing("TARGETS") == [], "it read the default folder"


def only_its_user_can_read_the_data():
    with running_server("--data", "private", umask=0):
        Client().expect("SITE 51.48 0")
        for path in [Path("private"), *Path("private").iterdir()]:
            assert path.stat().st_mode & 0o077 == 0, f"other users can read the site, in {path}"


def a_server_whose_port_is_taken_fails():
    with running_server():
        assert subprocess.run([*COMMAND, "--data", "other"], timeout=60).returncode == 1


def older_data_opens_and_can_be_changed():
    """src/tests/old_data.tests checks what each of these holds."""
    for saved in sorted((PROJECT / "src/tests/old_data").iterdir()):
        shutil.copytree(saved, saved.name)
        with running_server("--data", saved.name):
            owner = Client()
            goals = owner.listing("GOALS")
            assert goals, f"{saved.name} opened with no goals"
            owner.expect("MOONLIMIT L 30,180")

        with running_server("--data", saved.name):
            owner = Client()
            assert owner.listing("GOALS") == goals, saved.name
            assert "L 30,180" in owner.listing("MOONLIMITS"), saved.name


def the_readme_example_runs_as_shown():
    readme = (PROJECT / "README.md").read_text()
    section = readme.split("## Try it\n")[1].split("\n## ")[0].replace("7624", str(PORT))
    example = "\n".join(line for line in section.splitlines() if line.startswith("    "))
    with running_server():
        output = subprocess.check_output(["bash", "-c", example], text=True, timeout=60)

    focus, expose = [reply for reply in output.splitlines() if reply != "OK"]
    assert focus == "FOCUS M81 148.888333 69.065278 Ha", output
    assert expose.startswith("EXPOSE 1 M81 148.888333 69.065278 Ha 300 "), output


def a_full_server_says_so_and_then_makes_room():
    def allow_few_files():
        resource.setrlimit(resource.RLIMIT_NOFILE, (128, 128))

    with running_server(preexec_fn=allow_few_files):
        abandoned = []
        for _ in range(128):
            abandoned.append(Client())
            reply = abandoned[-1].ask("TARGETS")
            if reply != "OK 0":
                break
        assert reply == "ERR busy the server has no room for this connection", reply

        time.sleep(6)  # A connection keeps its place for its first 5 seconds of silence.
        Client().expect("TARGETS", "OK 0")


CHECKS = [
    the_largest_plan_is_served_in_time_and_outlasts_a_kill,
    another_data_folder_starts_empty,
    only_its_user_can_read_the_data,
    a_server_whose_port_is_taken_fails,
    older_data_opens_and_can_be_changed,
    the_readme_example_runs_as_shown,
    a_full_server_says_so_and_then_makes_room,
]


def main():
    top = os.getcwd()
    failed = []
    for check in CHECKS:
        print(f"Checking {check.__name__}", flush=True)
        os.chdir(tempfile.mkdtemp(dir=top))
        try:
            check()
        except Exception:
            traceback.print_exc()
            failed.append(check.__name__)

    if failed:
        sys.exit("Failed: " + ", ".join(failed))


main()
