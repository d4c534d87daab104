#!/usr/bin/env python3
"""Has the built server delete large stories, whatever Postgres has come to believe about its tables."""
from harness import add_account, call, run_sql, running_server, seconds_for
from locks import Story, small_story


def draft():
    story = Story()
    story.reveals = {("s-0", f"f-{n}") for n in range(20)}
    for n in range(20_000):
        needs = [f"f-{(n + 1 + k) % 20}" for k in range(4)] if n < 5_000 else []
        story.link(f"s-{n % 5_000}", f"s-{(n + 1 + n // 5_000) % 5_000}", needs)
    return story


def delete(path, owner, most_seconds):
    seconds = seconds_for("DELETE", path, 204, token=owner)
    print(f"{seconds:.2f} s  DELETE {path}")
    assert seconds < most_seconds, path


def check_entered_again():
    owner = add_account()
    run_sql("alter table condition set (autovacuum_enabled = off)")
    first = draft().save(owner)
    small_story().save(owner)
    delete(first, owner, 3)
    run_sql("vacuum analyze condition")
    again = draft().save(owner)
    delete(again, owner, 3)
    assert call("GET", first, token=owner)[0] == call("GET", again, token=owner)[0] == 404


if __name__ == "__main__":
    with running_server():
        check_entered_again()
