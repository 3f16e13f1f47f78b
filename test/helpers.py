"""What the scripts share. It has no #! line, so it isn't run as one of them."""
import os
import subprocess


def run(*arguments, threads=4, text=None):
    """Runs $PROGRAM, with any `text` as its input, and returns what it printed."""
    return subprocess.run(
        [os.environ["PROGRAM"], "--threads", str(threads), *arguments],
        env={**os.environ, "STET_CORES": "7"},  # Allow that many threads on any machine.
        input=text, stdout=subprocess.PIPE, text=True, check=True, timeout=60,
    ).stdout


def group_start(title, span):
    """The first title of this one's group, where each `span` titles in a row make a group."""
    return title - title % span


def partner(rng, title, span):
    """Picks one of the other titles in this one's group."""
    return group_start(title, span) + (title + rng.randrange(1, span)) % span
