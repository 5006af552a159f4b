"""What the scripts in test/ and slow/ share. With no `#!` line, this isn't run as one itself."""
import contextlib
import math
import os
import re
import socket
import subprocess
import threading
import time
from concurrent.futures import ThreadPoolExecutor

PATIENCE_SECONDS = 40


def server_command(*options, port=0):
    return [os.environ["PROGRAM"], "--listen", f"127.0.0.1:{port}", *options]


@contextlib.contextmanager
def serving(*options):
    """Runs the built server, and gives its port. It then has to stop cleanly within 4 seconds."""
    with subprocess.Popen(server_command(*options), stdout=subprocess.PIPE) as server:
        try:
            line = server.stdout.readline()
            assert line.startswith(b"listening on"), line
            yield int(line.rpartition(b":")[2])
        finally:
            stopped = time.monotonic()
            server.terminate()
    assert server.returncode == 0 and time.monotonic() - stopped <= 4


def run_side_by_side(cases):
    """Each case is a function, followed by its arguments."""
    with ThreadPoolExecutor(len(cases)) as pool:
        for run in [pool.submit(*case) for case in cases]:
            run.result()


class Client:
    """Reads in the background, at about `pace` bytes a second, or else at full speed."""

    def __init__(self, port, lines, pace=None, buffer_size=None):
        self.text, self.ending, self.pace = "", None, pace
        self.socket = socket.socket()
        if buffer_size:
            self.socket.setsockopt(socket.SOL_SOCKET, socket.SO_RCVBUF, buffer_size)
        self.socket.connect(("127.0.0.1", port))
        threading.Thread(target=self.read, daemon=True).start()
        self.type(lines)

    def read(self):
        try:
            while data := self.socket.recv(self.pace // 10 if self.pace else 1 << 20):
                self.text += data.decode()
                time.sleep(len(data) / (self.pace or math.inf))
            self.ending = "closed"
        except OSError as error:
            self.ending = error

    def type(self, lines):
        self.socket.sendall(lines.encode())

    def wait_for(self, words, times=1):
        deadline = time.monotonic() + PATIENCE_SECONDS
        while True:
            ending = self.ending
            if self.text.count(words) >= times:
                return self
            assert not ending and time.monotonic() < deadline, (words, ending, self.text[-200:])
            time.sleep(0.002)

    def read_to_end(self, last_words=" wins!\n"):
        """The connection has to close just after those words, and without a reset."""
        self.wait_for(last_words)
        time.sleep(1.5)
        assert self.ending == "closed", self.ending
        return self.text

    def last_list(self):
        """Who is at the entrance, by what has been read once all is quiet."""
        size = None
        while size != len(self.text):
            size = len(self.text)
            time.sleep(2)
        assert not self.ending, self.text[-200:]
        return re.findall(r"At the entrance: (.*)\.\n", self.text)[-1]
