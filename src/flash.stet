// The flash itself: how worn each block is, and which block each logical page lives in.
//
// A policy can only change it by `write` and `erase`, so no policy can break its rules.
import idmap { Groups, Id, IdMap }
import ./endurance { EraseLimit }

pub type PagesPerBlock = Int where 1 <= it <= 1_000_000_000

pub data Block {
  number: Size,
  limit: EraseLimit,
  erases: Size = 0,
  written: Size = 0,  // pages written since the last erase, whether or not they're still valid
}

pub fn Block.is_retired(self) -> Bool { @erases == @limit }

// A logical page. Its contents don't affect wear, so it has none.
pub data Page {}

pub type Flash {
  pub readonly pages_per_block: PagesPerBlock,
  pub readonly ids: List<Id<Block>>,                 // by block number
  pub readonly limits: ProofOnly<List<EraseLimit>>,  // by block number
  pub readonly live: IdMap<Block>,
  pub readonly retired: Map<Id<Block>, Block>,
  pub readonly pages: IdMap<Page>,
  homes: Groups<Block, Page>,
}
  // Every block, live or retired, has a number of its own, and keeps the limit that it was given.
  claim @ids.size == @limits.size
  claim every number, id in @ids {
    (@live.get(id) else @retired.get(id)) is some(block)
      and block.number == number
      and block.limit == @limits[number]
  }
  claim every id: Id<Block> {
    if (@live.get(id) else @retired.get(id)) is some(block) { @ids.get(block.number) == id }
  }
  claim every method { @ids == old @ids and @limits == old @limits }

  // A block is retired exactly when its erases reach its limit.
  claim every id: Id<Block> {
    if @live.get(id) is some(block) { block.erases < block.limit }
  }
  claim every id, block in @retired { block.erases == block.limit and not @live.has(id) }
  claim @retired.size == @ids.count(id => @retired.has(id))

  // A retired block stays just as it was, so it's never erased or written again.
  claim every method {
    every id, block in old @retired { @retired.get(id) == block }
  }

  // Every logical page lives in a live block. `Groups` can't give it a second one.
  claim @homes.joins(@live, @pages)
  claim every page: Id<Page> {
    if @pages.has(page) { @homes.owner_of(page) is not none }
  }
  claim every method { identical(@pages, old @pages) }

  // No block holds more pages than were written to it, or than it has room for.
  claim every id: Id<Block> {
    if @live.get(id) is some(block) {
      @homes.members_of(id).size <= block.written <= @pages_per_block
    }
  }

// Returns how many blocks are still live after that many erases each.
pub fn survivors(limits: [EraseLimit], erases: Size) -> Size {
  limits.count(limit => limit > erases)
}

// Returns flash with a block for each limit. Each has had `initial_erases`, or was retired at its
// limit on the way. The logical pages fill the first live blocks.
pub fn Flash.new(
  limits: [EraseLimit],
  pages_per_block: PagesPerBlock,
  page_count: Size,
  initial_erases: Size,
) -> Flash {
  require page_count <= survivors(limits, initial_erases) * pages_per_block
  claim never panics
  claim result.pages_per_block == pages_per_block
  claim result.pages.size() == page_count and result.limits == limits
  claim result.is_cycled(initial_erases)
  claim every id: Id<Block> {
    if result.live.get(id) is some(block) { block.written == result.valid_pages(id).size }
  }

  // A block gets its id from `live`, and `erase` is the only code that retires one. So every block
  // starts live, and those that don't survive are given their last erase here. That leaves a single
  // place to keep the rules on retired blocks.
  var flash = with_every_block_live(limits, pages_per_block, page_count, initial_erases)
  for number, limit in limits {
    invariant every at, id in flash.ids {
      if at < number and limits[at] <= initial_erases {
        not flash.live.has(id)
      } else {
        flash.live.get(id) is some(block)
          and is_cycled_short_of_limit(block, limits, initial_erases)
          and block.written == flash.valid_pages(id).size
      }
    }

    if limit <= initial_erases { flash.erase(flash.ids[number]) }
  }

  flash
}

// Each block has had that many erases, or as many as its limit allows.
pub spec fn Flash.is_cycled(self, times: Int) -> Bool {
  every id in @ids {
    @erases_and_limit(id) is some((erases, limit)) and erases == min(times, limit)
  }
}

// Returns the flash that `new` does, except that each block which won't survive the initial erases
// is still live, and one erase short of its limit.
fn with_every_block_live(
  limits: [EraseLimit],
  pages_per_block: PagesPerBlock,
  page_count: Size,
  initial_erases: Size,
) -> Flash {
  proved require page_count <= survivors(limits, initial_erases) * pages_per_block
  claim never panics
  claim result.pages_per_block == pages_per_block
  claim result.live.size() == limits.size and result.retired.is_empty()
  claim result.pages.size() == page_count and result.limits == limits
  claim every id: Id<Block> {
    if result.live.get(id) is some(block) {
      is_cycled_short_of_limit(block, limits, initial_erases)
        and block.written == result.valid_pages(id).size
    }
  }

  var live = IdMap<Block>.new(), pages = IdMap<Page>.new(), homes = Groups<Block, Page>.new()
  var ids = List<Id<Block>>()
  for number, limit in limits {
    invariant ids.size == number
    invariant pages.size()
      == min(page_count, survivors(limits[..number], initial_erases) * pages_per_block)

    // A block's number is its place in `ids`.
    invariant every at, id in ids { live.get(id) is some(block) and block.number == at }
    invariant every id: Id<Block> {
      if live.get(id) is some(block) {
        homes.members_of(id).size == block.written <= pages_per_block
      }
    }

    invariant homes.joins(live, pages)
    invariant every page: Id<Page> {
      if pages.has(page) { homes.owner_of(page) is not none }
    }

    written = if limit > initial_erases {
      min(pages_per_block, page_count - pages.size())
    } else {
      0
    }

    home = live.add(Block { number, limit, erases: min(initial_erases, limit - 1), written })
    ids.push(home)
    for filled in 0..written {
      invariant pages.size()
        == min(page_count, survivors(limits[..number], initial_erases) * pages_per_block) + filled
      invariant every id: Id<Block> {
        if live.get(id) is some(block) {
          homes.members_of(id).size == if id == home { filled } else { block.written }
        }
      }

      page = pages.add(Page {})
      spec before = homes
      homes.put(home, page)
      proof counts_after_move(before, homes, page, home)
    }
  }

  Flash { pages_per_block, ids, limits: proof_only(limits), live, retired: Map(), pages, homes }
}

// The block has had the initial erases, short of any that would retire it. If one would, it's
// empty, so that it can be erased.
spec fn is_cycled_short_of_limit(block: Block, limits: [EraseLimit], initial_erases: Int) -> Bool {
  block.number < limits.size
    and block.limit == limits[block.number]
    and block.erases == min(initial_erases, block.limit - 1)
    and (block.limit > initial_erases or block.written == 0)
}

pub fn Flash.home_of(self, page: Id<Page>) -> Id<Block> {
  require @pages.has(page)
  claim never panics
  claim @live.has(result) and @valid_pages(result).has(page)

  @homes.owner_of(page) else panic("every page has a home")
}

// Returns the logical pages that live in a block.
pub fn Flash.valid_pages(self, block: Id<Block>) -> [Id<Page>] { @homes.members_of(block) }

// Returns how many more pages a block can take before it has to be erased.
pub fn Flash.room_in(self, block: Id<Block>) -> Int { @pages_per_block - @live.at(block).written }

// Writes a logical page to a block. Its old copy goes stale, and takes up room until it's erased.
pub fn Flash.write(edit self, page: Id<Page>, block: Id<Block>) {
  require @pages.has(page), @live.has(block), @room_in(block) > 0
  claim @homes.owner_of(page) == block
  claim every other: Id<Page> {
    other == page or @homes.owner_of(other) == (old @homes).owner_of(other)
  }

  // Writing doesn't wear or retire any block.
  claim every id: Id<Block> { @erases_and_limit(id) == (old self).erases_and_limit(id) }

  // It takes the room of one page, in that block alone.
  claim @live.get(block) is some(after) and after.written == (old @live).at(block).written + 1
  claim every other: Id<Block> { other == block or @live.get(other) == (old @live).get(other) }
  claim every id: Id<Block> {
    @valid_pages(id).size
      == (old self).valid_pages(id).size + Int(id == block) - Int((old self).home_of(page) == id)
  }

  claim never panics

  @homes.put(block, page)
  proof counts_after_move(old @homes, @homes, page, block)
  @live.at(block).written += 1
}

// Erases a block that holds no valid page, and retires it if that was its last erase.
pub fn Flash.erase(edit self, block: Id<Block>) {
  require @live.has(block), @valid_pages(block).is_empty()
  claim (old self).erases_and_limit(block) is some((before, limit))
    and @erases_and_limit(block) is some((after, same_limit))
    and after == before + 1
    and same_limit == limit
  claim every other: Id<Block> {
    other == block or @erases_and_limit(other) == (old self).erases_and_limit(other)
  }

  claim identical(@homes, old @homes)

  // It empties or retires that block alone.
  claim @retired.size == old @retired.size + Int(not @live.has(block))
  claim if @live.get(block) is some(after) { after.written == 0 }
  claim every other: Id<Block> { other == block or @live.get(other) == (old @live).get(other) }
  claim never panics

  erased = Block { ..@live.at(block), erases: @live.at(block).erases + 1, written: 0 }
  if erased.erases == erased.limit {
    _ = @live.remove(block)
    @retired[block] = erased
    proof count_differs_at(
      @ids,
      erased.number,
      id => @retired.has(id),
      id => (old @retired).has(id),
    )
  } else {
    @live.at(block) = erased
  }
}

// This finds a block whether it's live or retired.
spec fn Flash.erases_and_limit(self, id: Id<Block>) -> (Int, Int)? {
  block = try (@live.get(id) else @retired.get(id))
  (block.erases, block.limit)
}

// Returns every block, live or retired, in the order of their numbers.
pub fn Flash.blocks(self) -> List<Block> {
  claim never panics
  claim result.size == @limits.size
  claim every number, block in result {
    block.number == number and block.limit == @limits[number] and block.erases <= block.limit
  }

  // None is left out or changed, and `is_retired` tells which are which.
  claim every id: Id<Block> {
    if @live.get(id) is some(block) { result.get(block.number) == block and not block.is_retired() }
  }

  claim every _, block in @retired { result.get(block.number) == block and block.is_retired() }
  claim result.count(block => block.is_retired()) == @retired.size

  @ids.map(id => @live.get(id) else @retired[id])
}

// Moving a page takes one from the count of the block that had it, and adds one to its new block's.
proof fn counts_after_move(
  before: Groups<Block, Page>,
  after: Groups<Block, Page>,
  page: Id<Page>,
  home: Id<Block>,
) {
  require every other: Id<Page> {
    after.owner_of(other) == if other == page { some(home) } else { before.owner_of(other) }
  }

  claim every id: Id<Block> {
    after.members_of(id).size
      == before.members_of(id).size + Int(id == home) - Int(before.owner_of(page) == id)
  } by {
    spec (had, has) = (before.members_of(id), after.members_of(id))
    if (id == home) == (before.owner_of(page) == id) {
      same_pages_same_count(had, has)
    } else if id == home {
      same_pages_same_count(had + [page], has)
    } else {
      same_pages_same_count(had, has + [page])
    }
  }
}

proof fn same_pages_same_count(a: [Id<Page>], b: [Id<Page>]) {
  require a.all_distinct(page => page), every page in a { b.has(page) }
  require b.all_distinct(page => page), every page in b { a.has(page) }
  claim a.size == b.size

  pigeonhole(a, page => page, b)
  pigeonhole(b, page => page, a)
}
