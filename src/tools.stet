// A count of licenses for each of some tools.

const max_tools = 32

const name_characters = ascii_set("abcdefghijklmnopqrstuvwxyz0123456789-_")

pub type ToolName = Text
  where 1 <= it.size <= 40 and it.bytes.all(byte => name_characters.has(byte)),
    "must be 1 to 40 characters from a-z, 0-9, - and _"

// How many of one resource a request may name.
pub type Quantity = Int where 0 <= it <= 1_000_000

pub data ToolCount { name: ToolName, count: Quantity }

// It has no zeros and is in ASCII order, so two are equal just when all their counts are.
pub type Tools { pub readonly list: List<ToolCount> }
  claim every tool in @list { tool.count > 0 }
  claim every i in 0..@list.size, j in 0..@list.size {
    if i < j { @list[i].name < @list[j].name }
  }

pub const no_tools = Tools { list: [] }

pub fn Tools.of(counts: Map<ToolName, Quantity>) -> Tools {
  claim every name: ToolName { result.count(name) == (counts.get(name) else 0) }

  var list = counts.map((name, count) => ToolCount { name, count }).filter(tool => tool.count > 0)
  list.sort_by(tool => tool.name[..])
  Tools { list }
}

// It's read and written as an object, such as {"formal":16,"sim":24}.
pub Tools is StandIn {
  fn stand_in(self) -> Map<ToolName, Quantity> { Map.of(@list, tool => (tool.name, tool.count)) }

  rejection = "must have at most 32 names"

  fn from_stand_in(take counts: Map<ToolName, Quantity>) -> Tools? {
    if counts.size <= max_tools { Tools.of(counts) } else { none }
  }
}

pub fn Tools.count(self, name: Str) -> Quantity {
  // The claims and the code both call this, so only these would notice a mistake in it.
  claim every tool in @list {
    if tool.name == name { result == tool.count }
  }

  claim result == 0 or any tool in @list { tool.name == name }

  @list.first_where(tool => tool.name == name)?.count else 0
}

// Gives each tool a new count, and leaves out those that get 0.
pub fn Tools.recounted(self, new_count: fn(Str) -> Int) -> Tools {
  claim every name: Str {
    result.count(name) == if @count(name) > 0 { new_count(name) } else { 0 }
  }

  var list = List<ToolCount>()
  for index, tool in @list {
    invariant every new in list {
      any i in 0..index {
        new.name == @list[i].name and new.count == new_count(new.name)
      }
    }

    invariant every i in 0..index {
      new_count(@list[i].name) == 0 or any new in list { new.name == @list[i].name }
    }

    count = new_count(tool.name)
    if count != 0 { list.push(ToolCount { name: tool.name, count }) }
  }

  Tools { list }
}

// The first of these tools, in ASCII order, that `farm` has none of.
pub fn Tools.first_unknown(self, farm: Tools) -> Str? {
  claim if result is some(name) { @count(name) > 0 and farm.count(name) == 0 }
  claim every name: Str {
    if @count(name) > 0 and farm.count(name) == 0 { result is some(first) and first <= name }
  }

  @list.first_where(tool => farm.count(tool.name) == 0)?.name
}
