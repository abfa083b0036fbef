#!/usr/bin/env python3
"""Runs the built program on a real pseudo-terminal, socket and disk, with real signals."""
import fcntl
import itertools
import os
import pty
import signal
import socket
import struct
import subprocess
import termios
import threading
import time
from pathlib import Path

YARD = [os.environ["PROGRAM"], "-f", "yard"]


class Indicator:
    """Sends a wobbling weight. Its port has a link, as a USB adapter's has in /dev/serial."""

    def __init__(self, kg):
        self.kg = kg
        self.wire, self.port = pty.openpty()
        os.set_blocking(self.wire, False)
        os.symlink(os.ttyname(self.port), "scale")
        self.unplugged = threading.Event()
        self.sender = threading.Thread(target=self.send, daemon=True)
        self.sender.start()

    def send(self):
        for wobble in itertools.cycle([0, 20, 0, -20]):
            if self.unplugged.wait(0.05):
                return
            try:
                os.write(self.wire, b"ST,GS,%+08dkg\r\n" % (self.kg + wobble))
            except BlockingIOError:
                pass  # Nobody is reading, so the line is lost, as on a real wire.

    def unplug(self):
        self.unplugged.set()
        self.sender.join()
        os.remove("scale")
        os.close(self.wire)  # The port stays open, so the next indicator gets another device.


def line_settings(port):
    """The speed is set as a plain number, which tcgetattr doesn't report."""
    TCGETS2 = 0x802C542A
    return struct.unpack("12xI20xI4x", fcntl.ioctl(port, TCGETS2, bytes(44)))


def start():
    """It gets its own session, as a service does, where a port's hangup could kill it."""
    with open("log", "w") as log:
        options = ["--scale", "scale", "--baud", "2400", "--steady-for", "1s"]
        return subprocess.Popen(YARD + ["run"] + options, stderr=log, start_new_session=True)


def wait_for_log(text, times=1):
    deadline = time.monotonic() + 30
    while (log := Path("log").read_text()).count(text) < times:
        assert time.monotonic() < deadline, f"no {text!r} in:\n{log}"
        time.sleep(0.05)


def yard(*words):
    return subprocess.check_output(YARD + list(words), text=True, timeout=60)


yard("init")
indicator = Indicator(30_000)
recorder = start()
try:
    wait_for_log("reading the scale")
    local_modes, speed = line_settings(indicator.port)
    assert speed == 2400 and not local_modes & (termios.ECHO | termios.ICANON)
    arrival = yard("arrive", "AB12", "both")
    assert arrival == "Visit 1: AB12 arrived to dump and collect at 30,000 kg.\n", arrival

    # The truck stands on the scale through a restart.
    recorder.kill()
    recorder.wait()
    assert "Trucks still in the yard: 1" in yard("list")
    recorder = start()
    wait_for_log("AB12 is still on the scale")
    assert yard("arrive", "AB12", "both") == "Already recorded. " + arrival

    # The adapter vanishes, and comes back as another device.
    indicator.unplug()
    wait_for_log("lost the scale")
    time.sleep(2.5)  # A shorter silence isn't a gap, so the scale wouldn't be checked again.
    indicator = Indicator(30_000)
    wait_for_log("AB12 is still on the scale", times=2)
    indicator.kg = 0
    wait_for_log("AB12 has left the scale")

    # A caller that stalls and then sends nonsense holds nobody up.
    with socket.socket(socket.AF_UNIX) as stranger:
        stranger.connect("yard/socket")
        stranger.sendall(b"\xff{")
        indicator.kg = 12_000
        time.sleep(0.5)
        yard("reweigh", "AB12")
        stranger.sendall(b"\n")
        assert b"isn't a request" in stranger.makefile("rb").readline()

    indicator.kg = 0
    wait_for_log("AB12 has left the scale", times=2)
    indicator.kg = 28_000
    time.sleep(0.5)
    assert "Ticket 1: 18,000 kg of rubble and 16,000 kg of stone." in yard("depart", "AB12")
    assert os.listdir("yard/tickets") == ["000001.txt"]

    recorder.terminate()
    assert recorder.wait(30) == -signal.SIGTERM
finally:
    recorder.kill()
