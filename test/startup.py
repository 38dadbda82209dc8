#!/usr/bin/env python3
"""Checks how the built broker starts: where it saves, and when it refuses to."""
import pathlib

from harness import PORT, broker, fail_to_start, sign_in


def data_in_use():
    with broker("shared"):
        committee = sign_in()
        committee.commands("ENTER laser GBR1 GBR2", "ENTER finn NZL7", "ENTER solo AUS3")
        code, log = fail_to_start("shared", port=PORT + 1)
        assert code == 3, (code, log)
        assert committee.ask("ORDER") == ["OK", "0", "GAP", "300"]


def no_token():
    code, log = fail_to_start("other", token=None)
    assert code == 2 and "COMMITTEE_TOKEN" in log, (code, log)


def default_folder_is_private():
    folder = pathlib.Path("empty")
    folder.mkdir()
    with broker(None, cwd=folder, umask=0o022):
        sign_in().command("ENTER laser GBR1")
        data = folder / "data"
        files = list(data.iterdir())
        assert files, "nothing was saved there"
        for path in [data, *files]:
            assert path.stat().st_mode & 0o077 == 0, f"others have access to {path}"


data_in_use()
no_token()
default_folder_is_private()
