// Names, numbered in their order.

pub spec fn are_distinct(names: [Text]) -> Bool {
  every later in 0..names.size {
    every at in 0..later { names[at] != names[later] }
  }
}

pub type Names { pub readonly list: List<Text>, numbers: Map<Text, Size> }
  claim every number in 0..@list.size { @numbers.get(@list[number]) == number }
  claim every name, number in @numbers { number < @list.size and @list[number] == name }
  claim are_distinct(@list)

// Returns none if a name is listed twice.
pub fn Names.of(take list: List<Text>) -> Names? {
  claim (result is not none) == are_distinct(old list)
  claim if result is some(names) { names.list == old list }

  var numbers = Map<Text, Size>()
  for number, name in list {
    invariant every known, earlier in numbers { earlier < number and list[earlier] == known }

    if numbers.put(name, number) is not none { return none }
  }

  Names { list, numbers }
}

pub fn Names.find(self, name: Text) -> Size? {
  claim (result is not none) == @list.has(name)
  claim if result is some(number) { number < @list.size and @list[number] == name }

  @numbers.get(name)
}

pub fn Names.find_each(self, names: [Text]) -> List<Size>? {
  claim (result is not none) == every name in names { @list.has(name) }
  claim if result is some(numbers) { @spell(numbers, names) }

  var numbers = List<Size>()
  for name in names { numbers.push(try @find(name)) }
  numbers
}

pub fn Names.has(self, name: Text) -> Bool {
  claim result == @list.has(name)

  @numbers.has(name)
}

pub spec fn Names.number(self, name: Text) -> Size {
  claim if @list.has(name) { result < @list.size and @list[result] == name }

  @numbers.get(name) else 0
}

pub fn Names.number_of(self, name: Text) -> Size {
  claim result == @number(name)

  @find(name) else panic("the caller has checked that the name is listed")
}

pub fn Names.names_of(self, numbers: [Size]) -> List<Text> {
  proved require every number in numbers { number < @list.size }
  claim never panics
  claim @spell(numbers, result)

  numbers.map(number => @list[number])
}

// Each of `names` is the name of the number in its place.
pub spec fn Names.spell(self, numbers: [Size], names: [Text]) -> Bool {
  numbers.size == names.size
    and every at in 0..numbers.size { numbers[at] < @list.size and @list[numbers[at]] == names[at] }
}
