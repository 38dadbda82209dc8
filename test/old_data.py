#!/usr/bin/env python3
"""Opens data from before there were flags in the built broker."""
import pathlib

from harness import broker, sign_in

# The store's journal is two files, which it uses in turn. data/ only has the one that was in use,
# and this is what the store writes in the other until it's needed.
UNUSED_JOURNAL = f"\n{'-' * 62}\n"


def before_flags():
    """The broker that wrote this journal was killed just after start A's gun."""
    data = pathlib.Path("old")
    data.mkdir(mode=0o700)
    journal = pathlib.Path(__file__).with_name("data") / "before_flags.journal"
    (data / "state.0").write_text(UNUSED_JOURNAL)
    (data / "state.1").write_bytes(journal.read_bytes())
    with broker(data):
        committee = sign_in()
        assert committee.penalties("a") == ("P", [])
        assert committee.ask("PENALIZE a GBR1") == ["ERR", "wrong_flag", "P"]
        committee.command("RECALL a GBR1")
        assert committee.penalties("a") == ("P", [["GBR1", "RECALL"]])


before_flags()
