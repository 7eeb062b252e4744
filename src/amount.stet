// An amount of each pool. A booking holds all of its pools together, but each is counted apart.
import json { Json }
import ./tools { Tools, no_tools }

// `licenses` is a general pool of its own, and not the total of the tools.
pub type Pool = machines | licenses | tool(Str)

pub data Amount { machines: Int = 0, licenses: Int = 0, tools: Tools = no_tools }
pub Amount is Json

pub fn Amount.count(self, pool: Pool) -> Int {
  match pool {
    :machines => @machines
    :licenses => @licenses
    :tool(name) => @tools.count(name)
  }
}

// The pools that an amount names are numbered, so that a loop can visit them without allocating.
pub fn Amount.pool_count(self) -> Int { 2 + @tools.list.size }

// A pool that it doesn't name comes after them all.
pub spec fn Amount.index_of(self, pool: Pool) -> Int {
  claim 0 <= result <= 2 + @tools.list.size
  claim result < 2 + @tools.list.size or @count(pool) == 0

  match pool {
    :machines => 0
    :licenses => 1
    :tool(name) => 2 + (@tools.list.find_where(tool => tool.name == name) else @tools.list.size)
  }
}

// One of those pools, and the amount's count of it.
pub fn Amount.part(self, index: Int) -> (Pool, Int) {
  require 0 <= index < @pool_count()
  claim result.1 == @count(result.0) and @index_of(result.0) == index
  claim every pool: Pool {
    if @index_of(pool) == index { pool == result.0 }
  }

  match index {
    0 => (:machines, @machines)
    1 => (:licenses, @licenses)
    else => (:tool(@tools.list[index - 2].name), @tools.list[index - 2].count)
  }
}

pub fn Amount.fits_in(self, limit: Amount) -> Bool {
  claim result == every pool: Pool { @count(pool) <= limit.count(pool) }

  proof counts_are_fields(self, limit)
  @machines <= limit.machines
    and @licenses <= limit.licenses
    and @tools.list.all(tool => tool.count <= limit.tools.count(tool.name))
}

// Whether there's a pool that both have some of.
pub fn Amount.overlaps(self, other: Amount) -> Bool {
  claim result == any pool: Pool { @count(pool) > 0 and other.count(pool) > 0 }

  proof counts_are_fields(self, other)
  (@machines > 0 and other.machines > 0)
    or (@licenses > 0 and other.licenses > 0)
    or @tools.list.any(tool => other.tools.count(tool.name) > 0)
}

// The two claims above are about pools, and their code reads fields. Where one pool settles the
// answer, the prover has to be shown which, so this names each pool that the code looks at.
proof fn counts_are_fields(amount: Amount, other: Amount) {
  claim amount.count(:machines) == amount.machines and other.count(:machines) == other.machines
  claim amount.count(:licenses) == amount.licenses and other.count(:licenses) == other.licenses
  claim every tool in amount.tools.list {
    amount.count(:tool(tool.name)) == tool.count
      and other.count(:tool(tool.name)) == other.tools.count(tool.name)
  }
}

// Gives each pool that it names a new count.
pub fn Amount.recounted(self, new_count: fn(Pool) -> Int) -> Amount {
  Amount {
    machines: new_count(:machines),
    licenses: new_count(:licenses),
    tools: @tools.recounted(name => new_count(:tool(name))),
  }
}
