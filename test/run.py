#!/usr/bin/env python3
"""Runs the built server on real sockets and a real clock, with a client written from README.md."""
import contextlib
import hmac
import os
import secrets
import socket
import subprocess
import tempfile
import threading
import time

STATIONS = ["furnace", "mold", "crane"]
KEYS = {party: secrets.token_hex(16) for party in STATIONS + ["supervisor", "display"]}
ENV = {**os.environ, **{f"{party.upper()}_KEY": key for party, key in KEYS.items()}}
LIFETIME = 1.0


def command_line(port=0):
    return [os.environ["PROGRAM"], "--listen", f"127.0.0.1:{port}"]


@contextlib.contextmanager
def running_server(flags=(), **variables):
    """Runs a server at `address`, and checks that it stops cleanly afterward."""
    global address
    process = subprocess.Popen([*command_line(), *flags], env={**ENV, **variables}, stdout=subprocess.PIPE, text=True)
    try:
        address = ("127.0.0.1", int(process.stdout.readline().rpartition(":")[2]))
        yield
        process.terminate()
        assert process.wait(20) == 0
    finally:
        process.kill()


def exit_code(flags=(), port=0, **variables):
    """Returns the exit code of a server that shouldn't start."""
    command = [*command_line(port), *flags]
    return subprocess.run(command, env={**ENV, **variables}, capture_output=True, timeout=20).returncode


def sign_with(key, line):
    return f"{line} {hmac.new(key.encode(), line.encode('latin-1'), 'sha256').hexdigest()}\n".encode("latin-1")


def sign(party, line):
    return sign_with(KEYS[party], line)


def send(party, command, tag=None):
    """Sends a command until it's answered, and returns the reply's fields."""
    with socket.socket(socket.AF_INET, socket.SOCK_DGRAM) as client:
        client.settimeout(0.25)
        tag = tag or secrets.token_hex(32)  # as long as a tag can be
        for _ in range(40):
            client.sendto(sign(party, f"{party} {tag} {command}"), address)
            try:
                reply = client.recv(512)
            except socket.timeout:
                continue
            line = reply.decode().rpartition(" ")[0]
            assert reply == sign(party, line), reply
            server, reply_tag, outcome, *fields = line.split()
            assert (server, reply_tag) == ("server", tag), reply
            return {"outcome": outcome, **dict(field.split("=", 1) for field in fields)}
    raise AssertionError(f"no reply to {party} {command}")


class Crews:
    """The three stations, each of which keeps approving a poll until it's silenced."""

    def __init__(self, poll):
        self.silenced = {station: threading.Event() for station in STATIONS}
        self.threads = {
            station: threading.Thread(target=self.keep_approving, args=(station, poll), daemon=True)
            for station in STATIONS
        }
        for thread in self.threads.values():
            thread.start()

    def keep_approving(self, station, poll):
        reply = send(station, "hold")
        while not self.silenced[station].wait(0.1):
            reply = send(station, f"go {poll} {reply['challenge']}" if "challenge" in reply else "ask")

    def silence(self, station):
        self.silenced[station].set()
        self.threads[station].join()

    def silence_all(self):
        for station in STATIONS:
            self.silence(station)


def wait_for_ready():
    deadline = time.monotonic() + 20
    while send("display", "ask")["state"] != "ready":
        assert time.monotonic() < deadline, "it never became ready"
        time.sleep(0.05)


def flood(replayed):
    with socket.socket(socket.AF_INET, socket.SOCK_DGRAM) as stranger:
        for _ in range(20_000):
            for datagram in [replayed, b"", os.urandom(512), b"crane x hold 00", b"x" * 65_507]:
                stranger.sendto(datagram, address)


def check_bad_settings():
    assert exit_code(MOLD_KEY="short") == 2
    assert exit_code(["--lifetime", "0s"]) == 2


def check_cranes_key(right, wrong):
    """Requests are answered in order, so a reply to the wrong key would come first."""
    with socket.socket(socket.AF_INET, socket.SOCK_DGRAM) as client:
        client.settimeout(20)
        client.sendto(sign_with(wrong, "crane wrong ask"), address)
        client.sendto(sign_with(right, "crane right ask"), address)
        reply = client.recv(512)
    assert reply == sign_with(right, f"server right ok poll={send('display', 'ask')['poll']} state=no_poll"), reply


def check_a_key_in_hex():
    key = "0123456789abcdef"
    in_hex = "hex:30313233343536373839616263646566"
    with running_server(CRANE_KEY=in_hex):
        check_cranes_key(right=key, wrong=in_hex)
    assert exit_code(CRANE_KEY=in_hex, MOLD_KEY=key) == 2


def check_a_key_in_a_file():
    key = secrets.token_hex(16)
    with tempfile.TemporaryDirectory() as folder:
        with open(os.path.join(folder, "CRANE_KEY"), "w") as file:
            file.write(key)
        with running_server(STET_KEYS=folder):
            check_cranes_key(right=key, wrong=KEYS["crane"])


def check_a_second_server():
    poll = send("supervisor", f"open {send('supervisor', 'ask')['poll']} heat-42")["poll"]
    assert exit_code(port=address[1]) == 1
    shown = send("display", "ask")
    assert (shown["outcome"], shown["poll"]) == ("ok", poll), shown


def open_and_approve():
    """Returns a ready poll, its pour, and the crews that are approving it."""
    pour = "p" * 64  # as long as a name can be
    poll = send("supervisor", f"open {send('supervisor', 'ask')['poll']} {pour}")["poll"]
    crews = Crews(poll)
    wait_for_ready()
    return poll, pour, crews


def check_an_abort():
    poll, pour, crews = open_and_approve()
    flood(sign("crane", "crane old ask"))
    wait_for_ready()

    crews.silence("crane")
    time.sleep(LIFETIME)
    shown = send("display", "ask")
    assert (shown["pour"], shown["state"], shown["crane"]) == (pour, "waiting", "lapsed"), shown

    garbled = f"abort {poll} ".ljust(512 - len(sign("crane", f"crane {'t' * 64} ")), "x")  # as long as it can be
    reply = send("crane", garbled)
    assert (reply["outcome"], reply["state"], reply["crane"]) == ("malformed", "waiting", "hold"), reply

    assert send("crane", f"abort {poll}")["outcome"] == "ok"
    time.sleep(0.3)  # The other two are still voting.
    shown = send("display", "ask")
    assert (shown["state"], shown["by"]) == ("aborted", "crane"), shown
    crews.silence_all()


def start(poll):
    """Starts with a new challenge until it works, since a busy machine can cause a break."""
    deadline = time.monotonic() + 20
    reply = send("supervisor", "ask")
    while reply["state"] != "pouring":
        assert time.monotonic() < deadline, reply
        time.sleep(0.05)
        command = f"start {poll} {reply.get('challenge', 'none')}"
        reply = send("supervisor", command)
    return command


def check_a_whole_pour():
    poll, pour, crews = open_and_approve()
    flood(sign("supervisor", "supervisor old ask"))
    time.sleep(LIFETIME)  # The stations make up for the gos that the flood cost them.
    first_start = start(poll)
    assert send("supervisor", f"open {poll} {pour}")["outcome"] == "busy"

    longest = f"start {poll} ".ljust(512 - len(sign("furnace", f"furnace {'t' * 64} ")), "x")
    reply = send("furnace", longest)
    assert (reply["outcome"], reply["state"], reply["by"], reply["why"]) == ("forbidden", "halted", "furnace", "hold"), reply
    time.sleep(0.5)  # The furnace approves again.
    assert send("supervisor", first_start)["state"] == "halted"
    start(poll)

    crews.silence("mold")
    time.sleep(LIFETIME)
    shown = send("display", "ask")
    assert (shown["state"], shown["by"], shown["why"]) == ("halted", "mold", "lapsed"), shown

    assert send("supervisor", f"finish {poll}")["halts"] == "2"
    assert send("supervisor", f"cancel {poll}")["outcome"] == "ended"
    crews.silence_all()


def check_the_longest_lifetime():
    poll, _, crews = open_and_approve()
    room = 512 - len(sign("supervisor", f"supervisor {'t' * 64} lifetime {poll} "))
    assert send("supervisor", f"lifetime {poll} {'9' * room}")["outcome"] == "malformed"
    longest = f"lifetime {poll} {'60000'.zfill(room)}"
    reply = send("supervisor", longest)
    assert (reply["outcome"], reply["lifetime_ms"]) == ("ok", "60000"), reply
    start(poll)
    crews.silence_all()

    flood(sign("supervisor", f"supervisor old lifetime {poll} 500"))
    time.sleep(LIFETIME)  # The server's own lifetime would have halted the pour by now.
    shown = send("display", "ask")
    assert (shown["lifetime_ms"], shown["state"]) == ("60000", "pouring"), shown

    reply = send("furnace", f"lifetime {poll} 500")  # Its reply has the most fields that one can.
    assert (reply["outcome"], reply["state"], reply["why"]) == ("forbidden", "halted", "hold"), reply
    assert send("supervisor", f"finish {poll}")["halts"] == "1"
    assert "lifetime_ms" not in send("supervisor", f"open {poll} next")


def check_many_refusals():
    poll, pour, crews = open_and_approve()
    tags = [secrets.token_hex(32) for _ in range(5000)]

    def outcomes(command):
        return {send("supervisor", command, tag)["outcome"] for tag in tags}

    assert outcomes(f"finish {poll}") == {"not_started"}
    start(poll)
    assert outcomes(f"open {poll} {pour}") == {"busy"}
    assert outcomes(f"finish {poll}") == {"not_started"}
    assert send("supervisor", f"finish {poll}")["state"] == "finished"
    assert outcomes(f"open {poll} {pour}") == {"busy"}
    crews.silence_all()


def check_unreadable_stops():
    poll, _, crews = open_and_approve()
    crews.silence("crane")
    largest = f"crane t1 abort {poll} ".ljust(65_507 - len(sign("crane", "")), "x")  # as long as UDP allows
    for line in [largest, "crane t1 hold fuité", f"crane {'t' * 65} hold", "crane"]:
        while send("crane", f"go {poll} {send('crane', 'ask')['challenge']}")["crane"] != "go":
            pass
        with socket.socket(socket.AF_INET, socket.SOCK_DGRAM) as client:
            client.sendto(sign("crane", line), address)
        shown = send("display", "ask")
        assert (shown["state"], shown["crane"]) == ("waiting", "hold"), shown
    crews.silence_all()


check_bad_settings()
check_a_key_in_hex()
check_a_key_in_a_file()
with running_server():
    check_a_second_server()
with running_server(["--lifetime", f"{LIFETIME}s"]):
    check_an_abort()
    check_a_whole_pour()
    check_the_longest_lifetime()
    check_many_refusals()
    check_unreadable_stops()
