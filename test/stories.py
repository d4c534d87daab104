"""The stories that the scripts share, and a way to save a large one quickly."""
import random

from harness import ADMIN, call, name, run_sql

FIRST_CHOICE = 1_000_000_001  # As in an old story, whose ids make the largest replies.


class Story:
    """Its first choice's scene is the opening, and it has every scene and fact that it names."""

    def __init__(self):
        self.choices, self.conditions, self.reveals, self.mentions = [], [], set(), []

    def link(self, scene, leads_to, needs=(), unless=()):
        choice = FIRST_CHOICE + len(self.choices)
        self.choices.append((choice, scene, leads_to, "Go on"))
        self.conditions += [(choice, fact, fact in needs) for fact in [*needs, *unless]]
        return choice

    def mention(self, scene, fact):
        self.mentions.append((len(self.mentions) + 1, scene, fact, "Her again."))

    def save(self, owner=ADMIN):
        """Returns the story's path."""
        story_id = call("POST", "/stories", {"title": "Locks"}, owner)[1]["id"]
        facts = {fact for _, fact, *_ in [*self.conditions, *self.reveals]} | {row[2] for row in self.mentions}
        for table, columns, rows in [
            ("scene", "name, text", {(scene, "") for choice in self.choices for scene in choice[1:3]}),
            ("fact", "name, description", [(fact, "A fact") for fact in facts]),
            ("choice", "id, scene, leads_to, label", self.choices),
            ("condition", "choice, fact, is_needed", self.conditions),
            ("reveal", "scene, fact", self.reveals),
            ("mention", "id, scene, fact, line", self.mentions),
        ]:
            lines = "".join("\t".join(map(str, (story_id, *row))) + "\n" for row in rows)
            # Under stale statistics, checking each row's keys could otherwise read a whole table.
            run_sql(f"set enable_seqscan = off; copy {table} (story_id, {columns}) from stdin;\n{lines}")
        run_sql(f"""
            update story set opening = '{self.choices[0][1]}', last_choice_id = {self.choices[-1][0]},
              last_mention_id = {len(self.mentions)}
            where id = '{story_id}'""")
        return f"/stories/{story_id}"

    def add_lock(self, hall, number, vault=None):
        """Gives the hall a room with a key, and a door that needs it. That leads to a new scene, unless one is given."""
        self.reveals.add((f"room-{number}", f"key-{number}"))
        self.link(hall, f"room-{number}")
        self.link(f"room-{number}", hall)
        self.link(hall, vault or f"vault-{number}", needs=[f"key-{number}"])

    def add_five_keys(self, first, last, way_out):
        """The player picks one at the gate, and goes on to `first`. Any of them opens the way out of `last`."""
        for key in [f"key-{n}" for n in range(5)]:
            self.reveals.add((key, key))
            self.link("gate", key)
            self.link(key, first)
            self.link(last, way_out, needs=[key])

    def add_corridor(self, steps, arrange=list):
        """It leads to the hall. Each step has a duct around it, but the player may crawl through only one.

        `arrange` takes its links, and returns those to enter, in their order.
        """
        links = list(zip(steps, steps[1:] + ["hall"]))
        for n in range(len(steps) - 2):
            links += [(steps[n], f"duct-{n}", [], ["crawled"]), (f"duct-{n}", steps[n + 2])]
            self.reveals.add((f"duct-{n}", "crawled"))
        for link in arrange(links):
            self.link(*link)


def small_story():
    story = Story()
    story.link("gate", "pond", unless=["ada"])
    story.link("pond", "mill")
    story.mention("pond", "ada")
    return story


CORRIDOR, ROOMS, WAY_OUT = [name(n) for n in range(4_995)], [name(n) for n in range(4_995, 4_999)], name(4_999)
UNKNOWN, KNOWN, KEYS = ([name(n) for n in range(*span)] for span in [(1_985,), (1_985, 1_996), (1_996, 2_000)])


def laps():
    """The way out takes five laps of a corridor, with a new key after each, so a route has nearly every situation.

    It fills every quota, and each choice in the corridor names eight facts. Most facts are never revealed, so that
    their searches cover the whole story. Returns it, with its route and that route's choices.
    """
    story = Story()

    def link_in_corridor(scene, leads_to):
        unless = [UNKNOWN[(7 * len(story.choices) + n) % len(UNKNOWN)] for n in range(7)]
        return story.link(CORRIDOR[scene], CORRIDOR[leads_to], KNOWN[:1], unless)

    lap = [link_in_corridor(n, n + 1) for n in range(len(CORRIDOR) - 1)]
    route, choices = [], []
    for number, (room, key) in enumerate(zip(ROOMS, KEYS)):
        story.reveals.add((room, key))
        route += CORRIDOR + [room]
        choices += lap + [story.link(CORRIDOR[-1], room, needs=KEYS[:number]), story.link(room, CORRIDOR[0])]
    route += CORRIDOR + [WAY_OUT]
    choices += lap + [story.link(CORRIDOR[-1], WAY_OUT, needs=KEYS)]
    for n in range(20_000 - len(story.choices)):
        link_in_corridor(n % len(CORRIDOR), n * 7919 % (n % len(CORRIDOR) + 1))
    story.reveals |= {(CORRIDOR[n // len(KNOWN)], KNOWN[n % len(KNOWN)]) for n in range(50_000 - len(KEYS))}
    for n in range(20_000):
        story.mention(WAY_OUT, UNKNOWN[n % len(UNKNOWN)])
    return story, route, choices


STEPS = [f"step-{n}" for n in range(2_450)]
DUCTS = [f"duct-{n}" for n in range(len(STEPS) - 2)]
FIFTY_SECRETS = [f"secret-{n}" for n in range(50)]


def corridor(secrets, ways_back=(), arrange=list):
    """The player may crawl past one step. The library reveals the secrets that the hall mentions, and leads to any duct."""
    story = Story()
    story.link("gate", STEPS[0])
    by_the_library = [("gate", "library"), ("library", "hall")]
    shortcuts = [("library", duct) for duct in reversed(DUCTS)]
    loops = [(STEPS[n], STEPS[back]) for n, back in ways_back]
    story.add_corridor(STEPS, lambda links: arrange(by_the_library + links + shortcuts + loops))
    for number in range(10):
        story.add_lock("hall", number)
    for secret in secrets:
        story.reveals.add(("library", secret))
        story.mention("hall", secret)
    return story


MAZE = [f"maze-{n}" for n in range(190)]


def ladder(secrets):
    """This is built against src/sweeps.stet. Each step has a rung to a rail, which zigzags through every order
    that it tries. So each step's detour reaches the maze by itself, and goes all through it.
    """
    story, rng = Story(), random.Random(1)
    steps, rail = STEPS[:2_400], [f"rail-{n}" for n in range(2_400)]
    story.add_five_keys(steps[0], MAZE[-1], "hall")
    for link in [
        (rail[0], steps[0]), *zip(steps, steps[1:] + MAZE[:1]), (MAZE[0], rail[-2]),
        *zip(rail[:2:-2], rail[-4::-2]), *zip(rail, rail[1:] + MAZE[1:2]), *zip(steps, rail),
        *zip(MAZE, MAZE[1:]), (MAZE[-1], rail[-1]),
    ]:
        story.link(*link)
    while len(story.choices) < 19_900:
        story.link(*(MAZE[n] for n in sorted(rng.sample(range(2, len(MAZE)), 2), reverse=True)))
    for secret in secrets:
        story.mention("hall", secret)
    return story
