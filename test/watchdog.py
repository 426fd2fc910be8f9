"""Starts the built program, $PROGRAM, for the scripts here, and waits for what it does."""
import atexit
import os
import subprocess
import time

program = os.environ["PROGRAM"]
feed_port = int(os.environ["PORT"])
relay_port = feed_port + 1


def command(options, relay=f"127.0.0.1:{relay_port} --relay-tls off"):
    common = f"""--feed 127.0.0.1:{feed_port} --user ops --state state --on-call on-call
        --from watchdog@ops.test --relay {relay}"""
    return [program, *common.split(), *options.split()]


def start(arguments, **popen_options):
    """The process is killed when the script ends."""
    process = subprocess.Popen(arguments, **popen_options)
    atexit.register(process.kill)
    return process


def wait_for(what, test, seconds=30, running=None):
    """`running` is a process that mustn't exit meanwhile."""
    deadline = time.monotonic() + seconds
    while not test():
        if running:
            assert running.poll() is None, f"it exited with {running.returncode} before {what}"
        assert time.monotonic() < deadline, f"still waiting for {what}"
        time.sleep(0.02)
