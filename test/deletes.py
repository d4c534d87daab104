#!/usr/bin/env python3
"""Has the built server delete large stories, whatever Postgres has come to believe about its tables."""
import itertools

from harness import TABLES, add_account, call, run_sql, running_server, sql_for_stories, timed
from stories import Story, small_story


def draft():
    story = Story()
    story.reveals = {("s-0", f"f-{n}") for n in range(20)}
    for n in range(20_000):
        needs = [f"f-{(n + 1 + k) % 20}" for k in range(4)] if n < 5_000 else []
        story.link(f"s-{n % 5_000}", f"s-{(n + 1 + n // 5_000) % 5_000}", needs)
    return story


def check_entered_again():
    owner = add_account()
    run_sql("alter table condition set (autovacuum_enabled = off)")
    first = draft().save(owner)
    small_story().save(owner)
    timed("DELETE", first, 204, most_seconds=3, token=owner)
    run_sql("vacuum analyze condition")
    again = draft().save(owner)
    timed("DELETE", again, 204, most_seconds=3, token=owner)
    assert call("GET", first, token=owner)[0] == call("GET", again, token=owner)[0] == 404


def crowded():
    """It has many of each kind of row, and each is found by a key that many others nearly share."""
    story = Story()
    for n in range(20_000):
        scene = f"s-{n % 4_999}"
        story.link(*[(scene, f"s-{(n + 1) % 4_999}"), (scene, "hall")][n % 2], [f"f-{(n + k) % 1_999}" for k in range(2)])
        story.mention(scene, f"f-{n % 1_999}")
    story.reveals = {(f"s-{n % 4_999}", f"f-{n % 1_999}") for n in range(45_000)} | {(f"s-{n}", "spare") for n in range(4_999)}
    return story


# How many rows of each table were deleted, how many are left, and what Postgres did about it.
HISTORIES = list(itertools.product([0, 5_000], [0, 1, 3, 150], [None, "analyze", "vacuum (truncate false)", "vacuum analyze"]))


def check_history(deleted, left, upkeep):
    print(f"With {deleted} rows deleted, {left} left, and {upkeep}:")
    owner, tables = add_account(), ", ".join(TABLES)
    run_sql("; ".join([
        *(f"alter table {table} set (autovacuum_enabled = off)" for table in TABLES), f"truncate {tables}",
        "begin", sql_for_stories(deleted // 50, 50), "rollback", sql_for_stories(1, left), f"{upkeep} {tables}" if upkeep else ""]))

    # A connection keeps the plans that it made while the tables were small.
    small = small_story()
    choices = [small.link("gate", "mill") for _ in range(40)]
    path = small.save(owner)
    assert all(call("DELETE", f"{path}/choices/{choice}", token=owner)[0] == 204 for choice in choices)

    path = crowded().save(owner)
    for part in ["/facts/spare", "/scenes/hall", ""]:
        timed("DELETE", path + part, 204, most_seconds=10, token=owner)


if __name__ == "__main__":
    with running_server():
        check_entered_again()

        # slow/every_history.py tries them all.
        for history in [(0, 1, "vacuum analyze"), (5_000, 0, "vacuum (truncate false)"), (5_000, 3, "analyze")]:
            check_history(*history)
