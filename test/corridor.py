#!/usr/bin/env python3
"""Runs the built server on a corridor whose every step has a detour of its own. Each page has 10 seconds."""
import random

from harness import get, running_server
from locks import Story

STEPS = [f"step-{n}" for n in range(2_450)]
DUCTS = [f"duct-{n}" for n in range(len(STEPS) - 2)]


def corridor(secrets, ways_back=(), arrange=list):
    """The player may crawl past one step. The library reveals the secrets that the hall mentions, and leads to any duct."""
    story = Story()
    links = [("gate", "library"), ("library", "hall"), *zip(STEPS, STEPS[1:] + ["hall"])]
    for n, duct in enumerate(DUCTS):
        links += [(STEPS[n], duct, [], ["crawled"]), (duct, STEPS[n + 2])]
        story.reveals.add((duct, "crawled"))
    links += [("library", duct) for duct in reversed(DUCTS)] + [(STEPS[n], STEPS[back]) for n, back in ways_back]
    for link in [("gate", STEPS[0]), *arrange(links)]:
        story.link(*link)
    for number in range(10):
        story.add_lock("hall", number)
    for secret in secrets:
        story.reveals.add(("library", secret))
        story.mention("hall", secret)
    return story


FIFTY_SECRETS = [f"secret-{n}" for n in range(50)]


def check_corridor(secrets):
    path = corridor(secrets).save()
    report = get(f"{path}/warnings")
    items = report["items"]
    assert report == {"total": 50, "items": items, "unreachable": [], "never_open": []}
    assert [(warning["mention"], warning["fact"]) for warning in items] == list(enumerate(secrets, 1))
    for warning in items:
        assert warning["route"] == ["gate", *STEPS, "hall"] and warning["fixes"] == ["gate", STEPS[0], STEPS[-1]]
    count = secrets.count(secrets[0])
    assert get(f"{path}/warnings?fact={secrets[0]}") == {**report, "total": count, "items": items[:count], "suggested": STEPS[-1]}


def check_drawn_corridor(rng, ways_back, arrange):
    """Each secret is in a few ducts too, so the steps beside those are fixes, and no two secrets have the same."""
    secrets = FIFTY_SECRETS[:rng.choice([10, 50])]
    mentioned = [secrets[n % len(secrets)] for n in range(50)]
    story, fixes = corridor(mentioned, ways_back, arrange), {}
    for secret in secrets:
        ducts = sorted(rng.sample(range(len(DUCTS)), 3))
        story.reveals |= {(DUCTS[n], secret) for n in ducts}
        fixes[secret] = ["gate", STEPS[0], *(STEPS[n + 1] for n in ducts), STEPS[-1]]
    items = get(f"{story.save()}/warnings")["items"]
    assert [(len(warning["route"]), warning["fixes"]) for warning in items] == [(len(STEPS) + 2, fixes[secret]) for secret in mentioned]


def check_drawn_corridors():
    """The report comes whole and in time, however the corridor loops and whatever order it was entered in."""
    rng, last = random.Random(1), len(STEPS) - 1
    for ways_back in [
        [],
        [(last, 0)],
        [(n + 1, n) for n in range(last)],
        [(n + 4, n) for n in range(0, last - 4, 3)],
        [(n, rng.randrange(n)) for n in range(1, last)],
    ]:
        for arrange in [list, reversed, lambda links: rng.sample(links, len(links))]:
            check_drawn_corridor(rng, ways_back, arrange)


MAZE = [f"maze-{n}" for n in range(190)]


def ladder(secrets):
    """This is built against src/sweeps.stet. Each step has a rung to a rail, which zigzags through every order
    that it tries. So each step's detour reaches the maze by itself, and goes all through it.
    """
    story, rng = Story(), random.Random(1)
    steps, rail = STEPS[:2_400], [f"rail-{n}" for n in range(2_400)]
    for key in [f"key-{n}" for n in range(5)]:
        story.reveals.add((key, key))
        story.link("gate", key)
        story.link(key, steps[0])
        story.link(MAZE[-1], "hall", needs=[key])
    for link in [
        (rail[0], steps[0]), *zip(steps, steps[1:] + MAZE[:1]), (MAZE[0], rail[-2]),
        *zip(rail[:2:-2], rail[-4::-2]), *zip(rail, rail[1:] + MAZE[1:2]), *zip(steps, rail),
        *zip(MAZE, MAZE[1:]), (MAZE[-1], rail[-1]),
    ]:
        story.link(*link)
    while len(story.choices) < 19_900:
        story.link(*(MAZE[n] for n in sorted(rng.sample(range(2, len(MAZE)), 2), reverse=True)))
    for secret in secrets:
        story.mention("hall", secret)
    return story


def check_ladder(most_seconds):
    path = ladder([FIFTY_SECRETS[0]] * 50 + FIFTY_SECRETS[:16]).save()
    pages = [get(f"{path}/warnings")]
    while "next" in pages[-1]:
        pages.append(get(f"{path}/warnings?after={pages[-1]['next']}", most_seconds=most_seconds))
    assert len(pages[0]["items"]) == 50 and len(pages) == 3, "the sixteen secrets should take two pages"
    assert get(f"{path}/warnings?after=50", most_seconds=most_seconds) == pages[1]
    assert [(page["total"], warning["mention"], warning["fixes"]) for page in pages for warning in page["items"]] == [
        (66, mention, ["gate", STEPS[0], *MAZE[1:]]) for mention in range(1, 67)]
    assert get(f"{path}/warnings?fact={FIFTY_SECRETS[0]}") == {**pages[0], "total": 51, "suggested": MAZE[-1]}


if __name__ == "__main__":
    with running_server():
        check_corridor(["ada"] * 50)
        check_corridor(FIFTY_SECRETS)
        check_drawn_corridors()

        # Without --thorough this runs on an unoptimized build, whose steps take five times as long.
        # slow/ladder.py holds the real build to 10 seconds.
        check_ladder(most_seconds=50)
