#!/usr/bin/env python3
"""Plays the built server with players whose machines stop answering.

    stet build && PROGRAM=tmp/main slow/silence.py

It's the system's TCP that notices this, so it takes real sockets, Linux and a few minutes. The
cases run side by side, each with a server of its own.
"""
import ctypes
import os
import socket
import struct
import subprocess
import sys
import time
from concurrent.futures import ThreadPoolExecutor

NAMES = ["Ann", "Bob", "Cat", "Dan", "Eve", "Fay", "Gus"]
SO_ATTACH_FILTER, SO_DETACH_FILTER = 26, 27
DROP_EVERY_PACKET = ctypes.create_string_buffer(struct.pack("HBBI", 0x06, 0, 0, 0))  # BPF: ret 0


class Client:
    def __init__(self, port):
        self.socket = socket.create_connection(("127.0.0.1", port))
        self.unread = ""

    def send(self, line):
        self.socket.sendall(f"{line}\n".encode())

    def read_past(self, marker, deadline=None):
        """Returns what comes before the marker."""
        deadline = deadline or time.monotonic() + 10
        while marker not in self.unread:
            self.socket.settimeout(max(deadline - time.monotonic(), 0.001))
            try:
                arrived = self.socket.recv(1 << 16)
            except TimeoutError:
                raise AssertionError(f"{marker!r} didn't come in time") from None
            assert arrived, f"closed before {marker!r}"
            self.unread += arrived.decode()
        before, _, self.unread = self.unread.partition(marker)
        return before

    def go_silent(self):
        """Ignores every packet from now on, without closing the connection. Returns the time."""
        time.sleep(0.5)  # This lets all that was sent so far be acknowledged.
        program = struct.pack("HP", 1, ctypes.addressof(DROP_EVERY_PACKET))
        self.socket.setsockopt(socket.SOL_SOCKET, SO_ATTACH_FILTER, program)
        return time.monotonic()

    def answer_again(self):
        self.socket.setsockopt(socket.SOL_SOCKET, SO_DETACH_FILTER, 0)


def gather(port, count):
    clients, entrance = [], "host"
    for name in NAMES[:count]:
        client = Client(port)
        client.send(f"{entrance} {name}")
        client.read_past("by typing: ")
        entrance = client.read_past(" NAME")
        client.read_past("in a match: ")
        client.rejoin_line = client.read_past("\n")
        clients.append(client)
    return clients


def start_match(port):
    clients = gather(port, 7)
    clients[0].send("role Thief culprit unlatch\nstart")
    for client in clients:
        client.read_past("when everyone has chosen.\n")
    return clients


def silent_player_can_be_kicked(port):
    others = start_match(port)
    fay = others.pop(5)
    since = fay.go_silent()
    for client in others:
        assert client.read_past("Fay has been cut off.\n", since + 75) == ""
    time.sleep(60)
    others[0].send("kick Fay")
    others[0].read_past("Ann has kicked Fay")


def break_across_the_dawn_loses_nothing(port):
    others = start_match(port)
    fay = others.pop(5)
    fay.send("sleep")
    fay.read_past("Your plan is to sleep.\n")
    fay.go_silent()
    for client in others:
        client.send("sleep")
    time.sleep(10)
    fay.answer_again()

    time.sleep(75)
    fay.send("say hello")
    for client in others + [fay]:
        heard = client.read_past("<Fay> hello")
        assert heard.count("Report 1:") == 1 and "cut off" not in heard, heard


def silent_host_is_replaced(port, hello_at):
    ann, bob, cat = gather(port, 3)
    since = ann.go_silent()
    if hello_at is not None:
        time.sleep(hello_at)
        bob.send("say hello")
    for client in [bob, cat]:
        client.read_past("Ann has left.\nBob is now the host.\n", since + 75)

    time.sleep(since + 100 - time.monotonic())
    cat.send("who")
    assert cat.read_past("In room ").replace("<Bob> hello\n", "") == ""
    cat.read_past(":\n  Bob is the host\n  Cat\n")


def silence_is_noticed(port, first_sent_at):
    """Fay's connection is from a rejoin. After that many seconds, news for her keeps coming."""
    ann, bob, *rest = start_match(port)
    fay = Client(port)
    fay.send(rest[3].rejoin_line)
    fay.read_past("A plan is final.\n")
    since = fay.go_silent()
    for at in range(first_sent_at, 75, 20):
        time.sleep(max(since + at - time.monotonic(), 0))
        phone = Client(port)
        phone.send(bob.rejoin_line)
    ann.read_past("Fay has been cut off.", since + 75)


UNFINISHED = {"half a line": b"say hel", "too long a line": b"x" * 600, "a paste": b"\n" * 2000}


def silence_is_noticed_with_input_left(port, kind):
    ann, bob = gather(port, 2)
    bob.socket.sendall(UNFINISHED[kind])
    ann.read_past("Bob has left.", bob.go_silent() + 75)


def short_break_goes_unnoticed(port, idle_before, is_sent_to):
    ann, bob = gather(port, 2)
    ann.read_past("Bob has joined.\n")
    time.sleep(idle_before)
    bob.go_silent()
    if is_sent_to:
        ann.send("say hello")
    time.sleep(10)
    bob.answer_again()

    time.sleep(75)
    bob.send("say still here")
    for client in [ann, bob]:
        assert client.read_past("<Bob> still here") == ("<Ann> hello\n" if is_sent_to else "")


CASES = [
    (silent_player_can_be_kicked,),
    (break_across_the_dawn_loses_nothing,),
    (silent_host_is_replaced, None),
    (silent_host_is_replaced, 25),
    *[(silence_is_noticed, at) for at in range(0, 78, 2)],
    *[(silence_is_noticed_with_input_left, kind) for kind in UNFINISHED],
    *[(short_break_goes_unnoticed, idle, sent) for idle in range(0, 30, 3) for sent in [False, True]],
]


def passes(case):
    play, *arguments = case
    command = [os.environ["PROGRAM"], "--listen", "127.0.0.1:0"]
    with subprocess.Popen(command, stdout=subprocess.PIPE, stderr=subprocess.DEVNULL) as server:
        try:
            play(int(server.stdout.readline().rpartition(b":")[2]), *arguments)
            return True
        except (AssertionError, OSError) as error:
            sys.stderr.write(f"{play.__name__} {arguments}: {error!r}\n")
            return False
        finally:
            server.kill()


with ThreadPoolExecutor(len(CASES)) as pool:
    passed = sum(pool.map(passes, CASES))
print(f"{passed} of {len(CASES)} cases passed")
sys.exit(passed != len(CASES))
