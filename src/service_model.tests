// What the service should answer about one story, as SPEC.md, README.md and NOTES.md have it. It
// shares no code with the service, and leaves the analysis to model.tests.
import json { Json }
import ./model { Conditions, Fact, Scene, Story, fact_names, scene_names }

pub type Request =
  | put_scene(Scene, text: Text)
  | delete_scene(Scene)
  | set_opening(Scene)
  | add_choice(from: Scene, to: Scene, Conditions)
  | put_conditions(id: Int, Conditions)
  | delete_choice(id: Int)
  | put_fact(Fact, description: Text)
  | delete_fact(Fact)
  | add_reveal(Scene, Fact)
  | delete_reveal(Scene, Fact)
  | add_mention(Scene, Fact, line: Text)
  | delete_mention(id: Int)
  | scene(Scene)
  | facts
  | knowledge(Scene)
  | warnings(after: Int, limit: Int)
  | warnings_about(Fact, after: Int, limit: Int)

// A refusal's body is just its code, if it has one.
pub data Answer { status: Int, body: Text = "" }

data Choice { id: Int, from: Scene, to: Scene, conditions: Conditions }
data Mention { id: Int, scene: Scene, fact: Fact, line: Text }

pub type Service {
  opening: Scene? = none,
  scenes: Map<Scene, Text> = Map(),
  facts: Map<Fact, Text> = Map(),
  choices: List<Choice> = [],
  reveals: List<(Scene, Fact)> = [],
  mentions: List<Mention> = [],
  choices_added: Int = 0,
  mentions_added: Int = 0,
}

pub fn Service.new() -> Service { Service {} }

const not_found = Answer { status: 404 }
const no_such_scene = Answer { status: 404, body: "no_such_scene" }
const no_such_fact = Answer { status: 404, body: "no_such_fact" }
const clash = Answer { status: 400, body: "conditions_clash" }
const no_opening = Answer { status: 409, body: "no_opening" }

fn created(id: Int) -> Answer {
  Answer { status: 201, body: json.object().put("id", id).finish() }
}

fn shown(body: Text) -> Answer { Answer { status: 200, body } }

pub fn Service.answer(edit self, request: Request) -> Answer {
  match request {
    :put_scene(scene, text) => @scenes[scene] = text
    :delete_scene(scene) => {
      if @opening == scene { return Answer { status: 409, body: "is_opening" } }
      if @scenes.swap_remove(scene) is none { return not_found }
      @choices.retain(choice => choice.from != scene and choice.to != scene)
      @reveals.retain(pair => pair.0 != scene)
      @mentions.retain(mention => mention.scene != scene)
    }
    :set_opening(scene) => {
      if not @scenes.has(scene) { return no_such_scene }
      @opening = scene
    }
    :add_choice(from, to, conditions) => {
      if is_clash(conditions) { return clash }
      if not @scenes.has(from) or not @scenes.has(to) { return no_such_scene }
      if not @has_facts_of(conditions) { return no_such_fact }
      @choices_added += 1
      @choices.push(Choice { id: @choices_added, from, to, conditions })
      return created(@choices_added)
    }
    :put_conditions(id, conditions) => {
      if is_clash(conditions) { return clash }
      at = @choices.find_where(choice => choice.id == id) else return not_found
      if not @has_facts_of(conditions) { return no_such_fact }
      @choices[at].conditions = conditions
    }
    :delete_choice(id) => {
      at = @choices.find_where(choice => choice.id == id) else return not_found
      @choices.remove(at)
    }
    :put_fact(fact, description) => @facts[fact] = description
    :delete_fact(fact) => {
      if @mentions.any(mention => mention.fact == fact) {
        return Answer { status: 409, body: "is_mentioned" }
      }

      if @is_in_a_condition(fact) { return Answer { status: 409, body: "is_in_condition" } }

      if @facts.swap_remove(fact) is none { return not_found }
      @reveals.retain(pair => pair.1 != fact)
    }
    :add_reveal(scene, fact) => {
      if not @scenes.has(scene) { return no_such_scene }
      if not @facts.has(fact) { return no_such_fact }
      @reveals.push_unique((scene, fact))
    }
    :delete_reveal(scene, fact) => {
      at = @reveals.find((scene, fact)) else return not_found
      @reveals.remove(at)
    }
    :add_mention(scene, fact, line) => {
      if not @scenes.has(scene) { return no_such_scene }
      if not @facts.has(fact) { return no_such_fact }
      @mentions_added += 1
      @mentions.push(Mention { id: @mentions_added, scene, fact, line })
      return created(@mentions_added)
    }
    :delete_mention(id) => {
      at = @mentions.find_where(mention => mention.id == id) else return not_found
      @mentions.remove(at)
    }
    :scene(scene) => return @show_scene(scene)
    :facts => return @list_facts()
    :knowledge(scene) => return @knowledge(scene)
    :warnings(after, limit) => return @warnings(none, after, limit)
    :warnings_about(fact, after, limit) => {
      if not @facts.has(fact) { return no_such_fact }
      return @warnings(fact, after, limit)
    }
  }

  Answer { status: 204 }
}

fn is_clash(conditions: Conditions) -> Bool {
  conditions.needs.any(fact => conditions.unless.has(fact))
}

fn Service.has_facts_of(self, conditions: Conditions) -> Bool {
  (conditions.needs + conditions.unless).all(fact => @facts.has(fact))
}

fn sorted_names(facts: [Fact]) -> List<Text> {
  Set.of(facts).map(fact => copy fact_names[fact]).sorted()
}

data ShownChoice is Json {
  id: Int,
  leads_to: Text,
  label: Text,
  needs: List<Text>,
  unless: List<Text>,
}

data ShownMention is Json { id: Int, fact: Text, line: Text }

fn Service.show_scene(self, scene: Scene) -> Answer {
  text = @scenes.get(scene) else return no_such_scene
  choices = @choices.filter(choice => choice.from == scene).map(choice => ShownChoice {
    id: choice.id,
    leads_to: scene_names[choice.to],
    label: "Go on",
    needs: sorted_names(choice.conditions.needs),
    unless: sorted_names(choice.conditions.unless),
  })

  reveals = @reveals.filter(pair => pair.0 == scene).map(pair => copy fact_names[pair.1]).sorted()
  mentions = @mentions.filter(mention => mention.scene == scene).map(mention => ShownMention {
    id: mention.id,
    fact: fact_names[mention.fact],
    line: mention.line,
  })

  shown(
    json.object()
      .put("name", scene_names[scene])
      .put("text", text)
      .put("choices", choices)
      .put("reveals", reveals)
      .put("mentions", mentions)
      .finish()
  )
}

data ShownFact is Json { name: Text, description: Text }

fn Service.list_facts(self) -> Answer {
  facts = @facts.map((fact, description) => ShownFact { name: fact_names[fact], description })
  shown(json.object().put("items", facts.sorted_by(fact => fact.name[..])).finish())
}

fn Service.is_in_a_condition(self, fact: Fact) -> Bool {
  @choices.any(choice => choice.conditions.names(fact))
}

fn Choice.without_id(self) -> model.Choice {
  model.Choice { from: @from, to: @to, conditions: @conditions }
}

fn Service.story(self) -> Story? {
  Story {
    opening: try @opening,
    choices: @choices.map(choice => choice.without_id()),
    reveals: @reveals,
  }
}

fn Service.knowledge(self, scene: Scene) -> Answer {
  if not @scenes.has(scene) { return no_such_scene }
  arrivals = (@story() else return no_opening).arrivals_at(scene)
  possible = @facts.keys().filter(fact => arrivals.any(knows => knows[fact]))
  certain = possible.filter(fact => arrivals.all(knows => knows[fact]))
  shown(
    json.object()
      .put("is_reachable", not arrivals.is_empty())
      .put("certain", certain.map(fact => copy fact_names[fact]).sorted())
      .put("possible", possible.map(fact => copy fact_names[fact]).sorted())
      .finish()
  )
}

pub data Warning {
  mention: Int,
  scene: Text,
  fact: Text,
  line: Text,
  route: List<Text>,
  choices: List<Int>,
  fixes: List<Text>,
  affects_choices: Bool,
}

pub data ShutChoice { id: Int, scene: Text }

pub data Page {
  total: Int,
  items: List<Warning>,
  next: Int?,
  unreachable: List<Text>,
  never_open: List<ShutChoice>,
  suggested: Text?,
}

pub Page is Json

fn Service.warnings(self, only: Fact?, after: Int, limit: Int) -> Answer {
  story = @story() else return no_opening
  premature = @mentions
    .filter(mention => story.is_exposed(mention.fact, mention.scene))
    .filter(mention => only is none or only == mention.fact)
  due = premature.filter(mention => mention.id > after)
  unreachable = @scenes.keys().filter(scene => story.arrivals_at(scene).is_empty())
  shut = @choices.filter(choice => story.never_opens(choice.without_id()))
  shown(json.encode(Page {
    total: premature.size,
    items: due.first_items(limit).map(mention => @warning_for(story, mention)),
    next: if due.size > limit { due[limit - 1].id } else { none },
    unreachable: unreachable.map(scene => copy scene_names[scene]).sorted(),
    never_open: shut.map(choice => ShutChoice { id: choice.id, scene: scene_names[choice.from] }),
    suggested: if only is none { none } else { @suggestion(story, premature) },
  }))
}

// Tries a reveal at each of the first warning's fixes, and takes the last that leaves no warning.
// That one is left out if it cuts a scene off. These stories are too small to have too many
// situations.
fn Service.suggestion(self, story: Story, premature: [Mention]) -> Text? {
  first = try premature.first()
  for fix in reverse @warning_for(story, first).fixes {
    var fixed = copy story
    fixed.reveals.push((scene_names.find(fix) else panic("a fix is a scene"), first.fact))
    if premature.any(mention => fixed.is_exposed(mention.fact, mention.scene)) { continue }
    if not @scenes.keys().any(scene => story.loses(scene, fixed)) { return fix }
    break
  }

  none
}

fn Service.warning_for(self, story: Story, mention: Mention) -> Warning {
  Mention { id, scene, fact, line } = mention
  route = story.first_route_without(fact, scene) else panic("the mention is exposed")
  fixes = story.fixes(fact, scene)
    .sorted_by(fix => route.scenes.find(fix) else panic("a fix is on every route"))
  Warning {
    mention: id,
    scene: scene_names[scene],
    fact: fact_names[fact],
    line,
    route: route.scenes.map(step => copy scene_names[step]),
    choices: route.choices.map(at => @choices[at].id),
    fixes: fixes.map(fix => copy scene_names[fix]),
    affects_choices: @is_in_a_condition(fact),
  }
}
