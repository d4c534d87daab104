#!/usr/bin/env python3
"""Runs the built server on a corridor whose every step has a detour of its own. Each page has 10 seconds."""
from harness import get, running_server
from locks import Story

STEPS = [f"step-{n}" for n in range(2_450)]
DUCTS = [f"duct-{n}" for n in range(len(STEPS) - 2)]


def corridor(secrets):
    """The player may crawl past one step. The library reveals the secrets that the hall mentions, and leads to any duct."""
    story, path = Story(), STEPS + ["hall"]
    for scene, leads_to in [("gate", STEPS[0]), ("gate", "library"), ("library", "hall"), *zip(path, path[1:])]:
        story.link(scene, leads_to)
    for n, duct in enumerate(DUCTS):
        story.link(STEPS[n], duct, unless=["crawled"])
        story.link(duct, STEPS[n + 2])
        story.reveals.add((duct, "crawled"))
    for duct in reversed(DUCTS):
        story.link("library", duct)
    for number in range(10):
        story.add_lock("hall", number)
    for secret in secrets:
        story.reveals.add(("library", secret))
        story.mention("hall", secret)
    return story


FIFTY_SECRETS = [f"secret-{n}" for n in range(50)]


def check_corridor(secrets):
    path = corridor(secrets).save()
    report = get(f"{path}/warnings")
    items = report["items"]
    assert report == {"total": 50, "items": items, "unreachable": [], "never_open": []}
    assert [(warning["mention"], warning["fact"]) for warning in items] == list(enumerate(secrets, 1))
    for warning in items:
        assert warning["route"] == ["gate", *STEPS, "hall"] and warning["fixes"] == ["gate", STEPS[0], STEPS[-1]]
    count = secrets.count(secrets[0])
    assert get(f"{path}/warnings?fact={secrets[0]}") == {**report, "total": count, "items": items[:count], "suggested": STEPS[-1]}


if __name__ == "__main__":
    with running_server():
        check_corridor(["ada"] * 50)
        check_corridor(FIFTY_SECRETS)
