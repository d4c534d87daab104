#!/usr/bin/env python3
"""Runs the built server on a corridor whose every step has a detour of its own. Each page has 10 seconds."""
import random

from harness import get, running_server
from stories import DUCTS, FIFTY_SECRETS, MAZE, STEPS, corridor, ladder


def check_corridor(secrets):
    path = corridor(secrets).save()
    report = get(f"{path}/warnings")
    items = report["items"]
    assert report == {"total": 50, "items": items, "unreachable": [], "never_open": []}
    assert [(warning["mention"], warning["fact"]) for warning in items] == list(enumerate(secrets, 1))
    for warning in items:
        assert warning["route"] == ["gate", *STEPS, "hall"] and warning["fixes"] == ["gate", STEPS[0], STEPS[-1]]
    count = secrets.count(secrets[0])
    assert get(f"{path}/warnings?fact={secrets[0]}") == {**report, "total": count, "items": items[:count], "suggested": STEPS[-1]}


def check_drawn_corridor(rng, ways_back, arrange):
    """Each secret is in a few ducts too, so the steps beside those are fixes, and no two secrets have the same."""
    secrets = FIFTY_SECRETS[:rng.choice([10, 50])]
    mentioned = [secrets[n % len(secrets)] for n in range(50)]
    story, fixes = corridor(mentioned, ways_back, arrange), {}
    for secret in secrets:
        ducts = sorted(rng.sample(range(len(DUCTS)), 3))
        story.reveals |= {(DUCTS[n], secret) for n in ducts}
        fixes[secret] = ["gate", STEPS[0], *(STEPS[n + 1] for n in ducts), STEPS[-1]]
    items = get(f"{story.save()}/warnings")["items"]
    assert [(len(warning["route"]), warning["fixes"]) for warning in items] == [(len(STEPS) + 2, fixes[secret]) for secret in mentioned]


def check_drawn_corridors():
    """The report comes whole and in time, however the corridor loops and whatever order it was entered in."""
    rng, last = random.Random(1), len(STEPS) - 1
    for ways_back in [
        [],
        [(last, 0)],
        [(n + 1, n) for n in range(last)],
        [(n + 4, n) for n in range(0, last - 4, 3)],
        [(n, rng.randrange(n)) for n in range(1, last)],
    ]:
        for arrange in [list, reversed, lambda links: rng.sample(links, len(links))]:
            check_drawn_corridor(rng, ways_back, arrange)


def check_ladder(most_seconds):
    path = ladder([FIFTY_SECRETS[0]] * 50 + FIFTY_SECRETS[:16]).save()
    pages = [get(f"{path}/warnings")]
    while "next" in pages[-1]:
        pages.append(get(f"{path}/warnings?after={pages[-1]['next']}", most_seconds=most_seconds))
    assert len(pages[0]["items"]) == 50 and len(pages) == 3, "the sixteen secrets should take two pages"
    assert get(f"{path}/warnings?after=50", most_seconds=most_seconds) == pages[1]
    assert [(page["total"], warning["mention"], warning["fixes"]) for page in pages for warning in page["items"]] == [
        (66, mention, ["gate", STEPS[0], *MAZE[1:]]) for mention in range(1, 67)]
    assert get(f"{path}/warnings?fact={FIFTY_SECRETS[0]}") == {**pages[0], "total": 51, "suggested": MAZE[-1]}


if __name__ == "__main__":
    with running_server():
        check_corridor(["ada"] * 50)
        check_corridor(FIFTY_SECRETS)
        check_drawn_corridors()

        # Without --thorough this runs on an unoptimized build, whose steps take five times as long.
        # slow/ladder.py holds the real build to 10 seconds.
        check_ladder(most_seconds=50)
