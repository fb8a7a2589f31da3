# Runs the built program on a terminal of its own, for the scripts that time a key.
import contextlib
import fcntl
import os
import pty
import select
import struct
import subprocess
import termios
import time


# Opens the plan at 80 columns, and gives the terminal once the first screen is drawn.
@contextlib.contextmanager
def opened(path):
    terminal, device = pty.openpty()
    fcntl.ioctl(device, termios.TIOCSWINSZ, struct.pack("HHHH", 24, 80, 0, 0))
    program = subprocess.Popen([os.environ["PROGRAM"], path], stdin=device, stdout=device)
    try:
        press(terminal, b"", b"quit")
        yield terminal
    finally:
        program.kill()
        program.wait()


# Types the keys, and returns the seconds until the program has drawn the text.
def press(terminal, keys, text):
    start = time.monotonic()
    os.write(terminal, keys)
    drawn = b""
    while text not in drawn:
        assert select.select([terminal], [], [], 30)[0], (text, drawn)
        drawn += os.read(terminal, 65536)
    return time.monotonic() - start
