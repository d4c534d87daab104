#!/usr/bin/env python3
"""Runs the built server on stories with nearly too many situations. Each report has 10 seconds."""
from harness import ADMIN, call, get, name, run_sql, running_server

FIRST_CHOICE = 1_000_000_001  # As in an old story, whose ids make the largest replies.


class Story:
    """Its first choice's scene is the opening, and it has every scene and fact that it names."""

    def __init__(self):
        self.choices, self.conditions, self.reveals, self.mentions = [], [], set(), []

    def link(self, scene, leads_to, needs=(), unless=()):
        choice = FIRST_CHOICE + len(self.choices)
        self.choices.append((choice, scene, leads_to, "Go on"))
        self.conditions += [(choice, fact, fact in needs) for fact in [*needs, *unless]]
        return choice

    def mention(self, scene, fact):
        self.mentions.append((len(self.mentions) + 1, scene, fact, "Her again."))

    def save(self, owner=ADMIN):
        """Returns the story's path."""
        story_id = call("POST", "/stories", {"title": "Locks"}, owner)[1]["id"]
        facts = {fact for _, fact, *_ in [*self.conditions, *self.reveals]} | {row[2] for row in self.mentions}
        for table, columns, rows in [
            ("scene", "name, text", {(scene, "") for choice in self.choices for scene in choice[1:3]}),
            ("fact", "name, description", [(fact, "A fact") for fact in facts]),
            ("choice", "id, scene, leads_to, label", self.choices),
            ("condition", "choice, fact, is_needed", self.conditions),
            ("reveal", "scene, fact", self.reveals),
            ("mention", "id, scene, fact, line", self.mentions),
        ]:
            lines = "".join("\t".join(map(str, (story_id, *row))) + "\n" for row in rows)
            # Under stale statistics, checking each row's keys could otherwise read a whole table.
            run_sql(f"set enable_seqscan = off; copy {table} (story_id, {columns}) from stdin;\n{lines}")
        run_sql(f"""
            update story set opening = '{self.choices[0][1]}', last_choice_id = {self.choices[-1][0]},
              last_mention_id = {len(self.mentions)}
            where id = '{story_id}'""")
        return f"/stories/{story_id}"

    def add_lock(self, hall, number):
        self.reveals.add((f"room-{number}", f"key-{number}"))
        self.link(hall, f"room-{number}")
        self.link(f"room-{number}", hall)
        self.link(hall, f"vault-{number}", needs=[f"key-{number}"])


def small_story():
    story = Story()
    story.link("gate", "pond", unless=["ada"])
    story.link("pond", "mill")
    story.mention("pond", "ada")
    return story


NO_WARNINGS = {"total": 0, "items": [], "unreachable": [], "never_open": []}


def check_vault(path, number, key_count):
    assert get(f"{path}/scenes/vault-{number}/knowledge") == {
        "is_reachable": True, "certain": [f"key-{number}"], "possible": sorted(f"key-{n}" for n in range(key_count))}


def check_locks_one_after_another():
    story = Story()
    for chapter in range(1_000):
        story.add_lock(f"hall-{chapter}", chapter)
        if chapter < 999:
            story.link(f"hall-{chapter}", f"hall-{chapter + 1}")
    path = story.save()
    assert get(f"{path}/warnings") == NO_WARNINGS
    check_vault(path, 999, 1_000)


def check_locks_at_once():
    """Eleven locks make 24,587 situations that offer 67,584 choices. The rest fills both limits exactly."""
    story = Story()
    for number in range(11):
        story.add_lock("hall", number)
    for _ in range(15):
        story.link("hall", "hall")
    stairs = ["vault-0"] + [f"stair-{n}" for n in range(25_000 - 24_587)]
    for upper, lower in zip(stairs, stairs[1:]):
        story.link(upper, lower)
    for _ in range(100_000 - 67_584 - 15 * 2_048 - (len(stairs) - 1)):
        spare = story.link("vault-0", "vault-0")
    path = story.save()
    assert get(f"{path}/warnings") == NO_WARNINGS
    for number in range(11):
        check_vault(path, number, 11)

    def check_one_too_many(leads_to):
        status, added = call("POST", f"{path}/scenes/vault-0/choices", {"leads_to": leads_to, "label": "More"})
        assert status == 201
        for report in ["warnings", "warnings?fact=key-0", "scenes/hall/knowledge"]:
            assert get(f"{path}/{report}", 409)["code"] == "too_many_situations"
        assert get(f"{path}/warnings?fact=nobody", 404)["code"] == "no_such_fact"
        assert call("DELETE", f"{path}/choices/{added['id']}")[0] == 204

    check_one_too_many("vault-0")
    assert call("DELETE", f"{path}/choices/{spare}")[0] == call("PUT", f"{path}/scenes/attic", {"text": ""})[0] == 204
    check_one_too_many("attic")


def check_suggestion_at_the_limit():
    """Knowing of Ada opens a hall of eleven locks. With it, the situations offer 100,000 choices, and then one more."""
    story = Story()
    story.link("gate", "pond")
    story.link("gate", "hall", needs=["ada"])
    story.mention("pond", "ada")
    for number in range(11):
        story.add_lock("hall", number)
    for scene in ["hall"] * 15 + ["pond"] * (100_000 - 2 - 67_584 - 15 * 2_048):
        story.link(scene, scene)
    path = story.save()
    report = get(f"{path}/warnings")
    assert get(f"{path}/warnings?fact=ada") == {**report, "suggested": "gate"}
    assert call("POST", f"{path}/scenes/pond/choices", {"leads_to": "pond", "label": "Wait"})[0] == 201
    assert get(f"{path}/warnings?fact=ada") == report


CORRIDOR, ROOMS, WAY_OUT = [name(n) for n in range(4_995)], [name(n) for n in range(4_995, 4_999)], name(4_999)
UNKNOWN, KNOWN, KEYS = ([name(n) for n in range(*span)] for span in [(1_985,), (1_985, 1_996), (1_996, 2_000)])


def laps():
    """The way out takes five laps of a corridor, with a new key after each, so a route has nearly every situation.

    It fills every quota, and each choice in the corridor names eight facts. Most facts are never revealed, so that
    their searches cover the whole story. Returns it, with its route and that route's choices.
    """
    story = Story()

    def link_in_corridor(scene, leads_to):
        unless = [UNKNOWN[(7 * len(story.choices) + n) % len(UNKNOWN)] for n in range(7)]
        return story.link(CORRIDOR[scene], CORRIDOR[leads_to], KNOWN[:1], unless)

    lap = [link_in_corridor(n, n + 1) for n in range(len(CORRIDOR) - 1)]
    route, choices = [], []
    for number, (room, key) in enumerate(zip(ROOMS, KEYS)):
        story.reveals.add((room, key))
        route += CORRIDOR + [room]
        choices += lap + [story.link(CORRIDOR[-1], room, needs=KEYS[:number]), story.link(room, CORRIDOR[0])]
    route += CORRIDOR + [WAY_OUT]
    choices += lap + [story.link(CORRIDOR[-1], WAY_OUT, needs=KEYS)]
    for n in range(20_000 - len(story.choices)):
        link_in_corridor(n % len(CORRIDOR), n * 7919 % (n % len(CORRIDOR) + 1))
    story.reveals |= {(CORRIDOR[n // len(KNOWN)], KNOWN[n % len(KNOWN)]) for n in range(50_000 - len(KEYS))}
    for n in range(20_000):
        story.mention(WAY_OUT, UNKNOWN[n % len(UNKNOWN)])
    return story, route, choices


def check_laps():
    story, route, choices = laps()
    path = story.save()
    report = get(f"{path}/warnings")
    assert (report["total"], len(report["items"]), report["unreachable"], report["never_open"]) == (20_000, 50, [], [])
    for warning in report["items"]:
        assert warning["route"] == route and warning["choices"] == choices and warning["fixes"] == CORRIDOR + ROOMS
    run_sql(f"update mention set fact = '{UNKNOWN[0]}' where story_id = '{path.removeprefix('/stories/')}'")
    items = [{**warning, "fact": UNKNOWN[0]} for warning in report["items"]]
    # Knowing this fact shuts the corridor, so a reveal in the last room would cut off the way out, until it shuts nothing.
    assert get(f"{path}/warnings?fact={UNKNOWN[0]}") == {**report, "items": items}
    run_sql(f"delete from condition where story_id = '{path.removeprefix('/stories/')}' and fact = '{UNKNOWN[0]}'")
    items = [{**warning, "affects_choices": False} for warning in items]
    assert get(f"{path}/warnings?fact={UNKNOWN[0]}") == {**report, "items": items, "suggested": ROOMS[-1]}
    knowledge = get(f"{path}/scenes/{WAY_OUT}/knowledge")
    assert knowledge["certain"] == knowledge["possible"] == KNOWN + KEYS
    assert len(get(f"{path}/scenes/{CORRIDOR[1]}")["choices"][0]["unless"]) == 7

    assert call("PUT", f"{path}/choices/{FIRST_CHOICE}/conditions", {"needs": KNOWN[:8]})[0] == 204
    assert call("DELETE", f"{path}/facts/{KNOWN[0]}")[0] == 409 and call("DELETE", f"{path}/facts/{KNOWN[-1]}")[0] == 204
    assert call("DELETE", f"{path}/scenes/{CORRIDOR[1]}")[0] == call("DELETE", path)[0] == 204


def check_crowded_scene():
    """Showing or deleting a scene mustn't read all of the story's conditions again for each of its choices."""
    story = Story()
    story.link("gate", "hall")
    for n in range(19_999):
        story.link("hall", "gate", needs=[name((n + k) % 2_000) for k in range(8)])
    path = story.save()
    assert [len(choice["needs"]) for choice in get(f"{path}/scenes/hall")["choices"]] == [8] * 19_999
    assert len(get(f"{path}/warnings")["never_open"]) == 19_999
    assert call("DELETE", f"{path}/scenes/hall")[0] == 204


def check_shortcuts():
    """The player picks one of five keys, each of which shuts other shortcuts along a two-way corridor."""
    story, corridor = Story(), [f"step-{n}" for n in range(4_993)]
    for key in [f"key-{n}" for n in range(5)]:
        story.reveals.add((key, key))
        story.link("gate", key)
        story.link(key, corridor[0])
        story.link(corridor[-1], "way-out", needs=[key])
    shortcuts = range(0, len(corridor) - 2, 3)
    for n in range(len(corridor) - 1):
        story.link(corridor[n], corridor[n + 1])
        story.link(corridor[n + 1], corridor[n])
        story.link(corridor[n], corridor[n * 7919 % (n + 1)])
        if n in shortcuts:
            story.link(corridor[n], corridor[n + 2], unless=[f"key-{n % 5}"])
    for n in range(1_995):
        story.mention("way-out", f"fact-{n}")
    report = get(f"{story.save()}/warnings")
    fixes = ["gate"] + [scene for n, scene in enumerate(corridor) if n - 1 not in shortcuts]
    assert [warning["fixes"] for warning in report["items"]] == [fixes] * 50


def check_one_duct():
    """The player may crawl past just one step of a corridor, which leads to a hall with ten keys.

    So each step is skipped by a route of its own, and a search mustn't go around the hall again for each.
    """
    story, corridor = Story(), [f"step-{n:04}" for n in range(2_470)]
    for step, following in zip(corridor, corridor[1:] + ["hall"]):
        story.link(step, following)
    for n in range(len(corridor) - 2):
        story.link(corridor[n], f"duct-{n}", unless=["crawled"])
        story.link(f"duct-{n}", corridor[n + 2])
        story.reveals.add((f"duct-{n}", "crawled"))
    story.reveals |= {(corridor[n % 512 * 4], f"fact-{n:04}") for n in range(1_988)}
    for number in range(10):
        story.reveals.add((f"room-{number}", f"key-{number}"))
        story.link("hall", f"room-{number}")
        story.link(f"room-{number}", "hall")
        story.link("hall", "hall", needs=[f"key-{number}"])
    for n in range(50):
        story.link("hall", f"end-{n}")
    for n in range(20_000):
        story.mention(f"end-{n % 50}", "ada")
    path = story.save()
    report = get(f"{path}/warnings")
    assert report["total"] == 20_000 and get(f"{path}/warnings?fact=ada") == {**report, "suggested": "hall"}
    assert [warning["fixes"] for warning in report["items"]] == [[corridor[0], corridor[-1], "hall"]] * 50


if __name__ == "__main__":
    with running_server():
        check_locks_one_after_another()
        check_locks_at_once()
        check_suggestion_at_the_limit()
        check_shortcuts()
        check_one_duct()
        check_laps()
        check_crowded_scene()
