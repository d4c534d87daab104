// Reads a story from the database, and numbers its scenes and facts for plot.stet.
import error
import sql { Row }
import server/db { Tx }
import server/row
import ./access { Member }
import ./plot { Plot }

// Names, numbered in their order.
pub type Names { list: List<Text>, numbers: Map<Text, Size> }

fn Names.new(take list: List<Text>) -> Names {
  var numbers = Map<Text, Size>()
  for number, name in list { numbers[name] = number }
  Names { list, numbers }
}

// The name has to come from the same snapshot, where foreign keys guarantee that it's here.
pub fn Names.number_of(self, name: Str) -> Size {
  @numbers.get(name) else panic("a row names a scene or a fact that its story doesn't have")
}

pub fn Names.names_of(self, numbers: [Size]) -> List<Text> { numbers.map(number => @list[number]) }

// The names of the items that pass `test`, given one item for each name.
pub fn Names.picked<T>(self, items: [T], test: fn(T) -> Bool) -> List<Text> {
  var names = List<Text>()
  for number, item in items {
    if test(item) { names.push(@list[number]) }
  }

  names
}

pub data Outline { plot: Plot, scenes: Names, facts: Names }

data Choice is Row { scene: Text, leads_to: Text }
data Reveal is Row { scene: Text, fact: Text }
data Opening is Row { opening: Text? }

// Fails with 409 if the story has no opening, since an empty report would look like a clean one.
pub fn load(member: Member, edit tx: Tx) -> Outline {
  opening = row.required(tx.one<Opening>("select opening from {member.story_row()}")).opening
    else fail error.conflict("Choose the story's opening first.", code: "no_opening")
  scenes = Names(tx.all<Text>("select name from {member.scenes()} order by name"))
  facts = Names(tx.all<Text>("select name from {member.facts()} order by name"))

  // The order settles which of two equally short routes a warning shows.
  var exits = List.filled(scenes.list.size, List<Size>())
  for choice in tx.all<Choice>("select scene, leads_to from {member.choices()} order by id") {
    exits[scenes.number_of(choice.scene)].push(scenes.number_of(choice.leads_to))
  }

  var revealers = List.filled(facts.list.size, List<Size>())
  for each_reveal in tx.all<Reveal>("select scene, fact from {member.reveals()}") {
    revealers[facts.number_of(each_reveal.fact)].push(scenes.number_of(each_reveal.scene))
  }

  plot =
    Plot.of(scenes.number_of(opening), exits, revealers) else panic("every number is a scene's")
  Outline { plot, scenes, facts }
}
