# Types keys into the built program on plate.json, and waits for it to end.
import fcntl, os, pty, select, struct, subprocess, termios, time


def run(typed):
    ours, theirs = pty.openpty()
    fcntl.ioctl(theirs, termios.TIOCSWINSZ, struct.pack("HHHH", 24, 80, 0, 0))
    child = subprocess.Popen(
        [os.environ["PROGRAM"], "plate.json"], stdin=theirs, stdout=theirs, start_new_session=True
    )
    shown, deadline = b"", time.time() + 50
    try:
        while child.poll() is None:
            assert time.time() < deadline, shown[-2000:]
            if select.select([ours], [], [], 0.1)[0]:
                shown += os.read(ours, 65536)
            if typed and b"? keys" in shown:
                typed = typed[os.write(ours, typed) :]
    finally:
        child.kill()
    assert child.returncode == 0, shown[-2000:]
