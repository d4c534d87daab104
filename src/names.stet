// Names, numbered in their order.

pub spec fn are_distinct(names: [Text]) -> Bool {
  every later in 0..names.size {
    every at in 0..later { names[at] != names[later] }
  }
}

pub type Names { pub readonly list: List<Text>, numbers: Map<Text, Size> }
  claim every number in 0..@list.size { @numbers.get(@list[number]) == number }
  claim every name, number in @numbers { number < @list.size and @list[number] == name }
  claim are_distinct(@list)

// Returns none if a name is listed twice.
pub fn Names.of(take list: List<Text>) -> Names? {
  claim (result is not none) == are_distinct(old list)
  claim if result is some(names) { names.list == old list }

  var numbers = Map<Text, Size>()
  for number, name in list {
    invariant every earlier in 0..number { numbers.get(list[earlier]) == earlier }
    invariant every known, earlier in numbers { earlier < number and list[earlier] == known }

    if numbers.put(name, number) is not none { return none }
  }

  Names { list, numbers }
}

pub fn Names.find(self, name: Text) -> Size? {
  claim (result is not none) == @list.has(name)
  claim if result is some(number) { number < @list.size and @list[number] == name }

  @numbers.get(name)
}

// The name has to come from the same snapshot, where foreign keys guarantee that it's here.
pub fn Names.number_of(self, name: Text) -> Size {
  claim result < @list.size and @list[result] == name

  @find(name) else panic("a row names a scene or a fact that its story doesn't have")
}

pub fn Names.names_of(self, numbers: [Size]) -> List<Text> { numbers.map(number => @list[number]) }

// The names of the items that pass `test`, given one item for each name.
pub fn Names.picked<T>(self, items: [T], test: fn(T) -> Bool) -> List<Text> {
  var names = List<Text>()
  for number, item in items {
    if test(item) { names.push(@list[number]) }
  }

  names
}
