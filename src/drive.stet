// A flash controller. It maps each logical page separately, writes out of place, and collects
// garbage when free blocks run low.
import idmap { Id }
import ./endurance { EraseLimit }
import ./flash { Block, Flash, Page, PagesPerBlock, survivors }
import ./policy { Leveling, most_wear }
import ./ranking { Ranking }

// With fewer, a drive could run out of room without losing a block. It needs one block for the
// host's writes, one for moved pages, and one to open when that fills up.
pub const min_spare_blocks = 3

// An IdMap holds no more values than this.
pub const max_pages = 4_294_967_295

// Returns how many pages the host can address. They fill the data blocks exactly.
pub fn logical_pages_in(data_blocks: Size, pages_per_block: PagesPerBlock) -> Size {
  data_blocks * pages_per_block
}

// The blocks beyond `data_blocks` are spare. Any that the initial erases retire are among those.
pub data Geometry {
  limits: List<EraseLimit>,
  pages_per_block: PagesPerBlock,
  data_blocks: Size,
  initial_erases: Size,
}
  where data_blocks + min_spare_blocks <= limits.size,
    limits.size * pages_per_block <= max_pages,
    data_blocks <= survivors(limits, initial_erases)

pub fn Geometry.logical_pages(self) -> Size { logical_pages_in(@data_blocks, @pages_per_block) }

// Returns how many blocks the initial erases retire.
pub fn Geometry.retired_at_start(self) -> Size {
  claim result == @limits.count(limit => limit <= @initial_erases)

  @limits.size - survivors(@limits, @initial_erases)
}

// A live block is free, open for writing, or closed. Ranking it as a victim is what closes it.
// While the drive is working on a block, it's none of those, and is said to be in hand.
pub type Drive {
  pub readonly flash: Flash,
  pub readonly writes: Size = 0,  // pages that the host has written
  pub readonly moves: Size = 0,   // pages that the drive has copied by itself
  // for each block that it has retired, the writes before that
  pub readonly losses: List<Size> = [],
  leveling: Leveling,
  data_blocks: Size,
  free: Ranking,  // free blocks, by wear
  free_count: Size = 0,
  victims: Ranking,   // closed blocks, by valid pages and then by wear
  youngest: Ranking,  // closed blocks, by wear and then by most valid pages
  // Moved pages tend to be cold, so they're kept apart from the host's.
  open_for_host: Id<Block>? = none,
  open_for_moves: Id<Block>? = none,
}
  claim @flash.ids.size * @flash.pages_per_block <= max_pages
  claim @free.block_count() == @victims.block_count() == @youngest.block_count() == @flash.ids.size
  claim @free_count == @free.size()

  // A free block is live and empty, and a closed one is live. No block is in two states.
  claim every number, id in @flash.ids {
    if @free.ranks(number) {
      @flash.live.get(id) is some(block)
        and block.written == 0
        and not @victims.ranks(number)
        and not @is_open(id)
    }
  }
  claim every number, id in @flash.ids {
    if @victims.ranks(number) { @flash.live.has(id) and not @is_open(id) }
  }
  claim every number in 0..@flash.ids.size {
    if @youngest.ranks(number) { @victims.ranks(number) }
  }

  // An open block is live, and has room.
  claim if @open_for_host is some(id) { has_room(@flash, id) and @open_for_moves != id }
  claim if @open_for_moves is some(id) { has_room(@flash, id) }

  // Each block that it retires is one loss, which is dated by the writes before it, and never
  // changes.
  claim every method {
    @losses.size - old @losses.size == @flash.retired.size - old @flash.retired.size
  }
  claim every method { @adds_losses_to(old @losses, old @writes) }

  claim every method {
    @flash.limits == old @flash.limits and @flash.pages.size() == old @flash.pages.size()
  }

pub spec fn Drive.adds_losses_to(self, earlier: [Size], date: Int) -> Bool {
  earlier.size <= @losses.size and every at, loss in @losses { loss == (earlier.get(at) else date) }
}

spec fn has_room(flash: Flash, id: Id<Block>) -> Bool {
  flash.live.get(id) is some(block) and block.written < flash.pages_per_block
}

spec fn Drive.is_open(self, id: Id<Block>) -> Bool { @open_for_host == id or @open_for_moves == id }

spec fn Drive.is_closed(self, id: Id<Block>) -> Bool {
  @flash.live.get(id) is some(block) and @victims.ranks(block.number)
}

spec fn Drive.is_in_hand(self, id: Id<Block>) -> Bool {
  @flash.live.get(id) is some(block)
    and not @free.ranks(block.number)
    and not @victims.ranks(block.number)
    and not @is_open(id)
}

spec fn Drive.is_blank(self, id: Id<Block>) -> Bool {
  @flash.live.get(id) is some(block) and block.written == 0
}

// How many pages the garbage collector can move before it runs out of blocks.
spec fn Drive.room_for_moves(self) -> Int {
  @free_count * @flash.pages_per_block
    + if @open_for_moves is some(id) and @flash.live.get(id) is some(block) {
      @flash.pages_per_block - block.written
    } else {
      0
    }
}

pub fn Drive.new(geometry: Geometry, leveling: Leveling) -> Drive {
  claim never panics
  claim result.flash.pages.size() == geometry.data_blocks * geometry.pages_per_block
  claim result.flash.limits == geometry.limits and result.writes == 0
  claim result.flash.is_cycled(geometry.initial_erases)
  claim result.losses.is_empty() and result.flash.retired.size == geometry.retired_at_start()

  page_count = geometry.logical_pages()
  used = Flash(geometry.limits, geometry.pages_per_block, page_count, geometry.initial_erases)
  ids = used.ids
  var drive = Drive {
    flash: used,
    leveling,
    data_blocks: geometry.data_blocks,
    free: Ranking(ids.size),
    victims: Ranking(ids.size),
    youngest: Ranking(ids.size),
  }

  for number, id in ids {
    invariant every later in number..ids.size {
      not drive.free.ranks(later) and not drive.victims.ranks(later)
    }

    if not drive.flash.live.has(id) { continue }
    if drive.flash.valid_pages(id).is_empty() { drive.release(id) } else { drive.rank(id) }
  }

  drive
}

// Writes a logical page. Returns false if the drive is worn out, which leaves the page where it can
// still be read.
pub fn Drive.write(edit self, page_number: Size) -> Bool {
  require page_number < @flash.pages.size()
  claim never panics except [plus_one]
  claim @writes == old @writes + Int(result)

  // A write is only refused when no block is open for it, and none is free but the collector's.
  claim result or (old @open_for_host is none and @free_count < 2)

  // A write that's counted has reached the flash.
  claim if result { Flash.write(page: @flash.pages.id_at(page_number)) called }

  block = @open_for_host.take() else (@open_host_block() else return false)
  @open_for_host = @store(@flash.pages.id_at(page_number), block)
  @writes = plus_one(@writes)
  true
}

// This overflows at 2^56, which would take decades of simulation.
pub fn plus_one(count: Size) -> Size { count + 1 }

fn Drive.open_host_block(edit self) -> Id<Block>? {
  claim never panics except [plus_one]
  claim if result is some(block) { @is_in_hand(block) and @is_blank(block) }
  claim if result is none { @free_count < 2 }

  while @free_count <= @reserve() and @next_victim() is some(victim) { @collect(victim) }

  // The last free block is kept for the garbage collector.
  if @free_count >= 2 { @take_free_block() } else { none }
}

// Returns how many blocks the drive tries to keep free. Worn blocks can rest among them.
fn Drive.reserve(self) -> Int { max(2, (@flash.live.size() - @data_blocks) / 4) }

// Returns the closed block with the fewest valid pages, if collecting it would gain room and there
// is somewhere to move those pages.
fn Drive.next_victim(self) -> Id<Block>? {
  claim never panics
  claim if result is some(block) {
    @is_closed(block) and @flash.valid_pages(block).size <= @room_for_moves()
  }

  victim = @flash.ids[try @victims.first()]
  valid = @flash.valid_pages(victim).size
  room = @free_count * @flash.pages_per_block
    + (@open_for_moves.map(block => @flash.room_in(block)) else 0)
  if valid < @flash.pages_per_block and valid <= room { victim } else { none }
}

fn Drive.collect(edit self, victim: Id<Block>) {
  proved require @is_closed(victim), @flash.valid_pages(victim).size <= @room_for_moves()
  claim never panics except [plus_one]

  @unrank(victim)
  while @flash.valid_pages(victim).last() is some(page) {
    invariant @is_in_hand(victim) and @flash.valid_pages(victim).size <= @room_for_moves()

    block = @open_for_moves.take() else @take_free_block()
    @open_for_moves = @store(page, block)
    @moves = plus_one(@moves)
  }

  if not @erase(victim) { return }
  if @swap_partner(victim) is some(younger) { @swap(victim, younger) } else { @release(victim) }
}

// Returns the least worn closed block, if the policy wants its data in the one that was just
// erased.
fn Drive.swap_partner(self, erased: Id<Block>) -> Id<Block>? {
  proved require @flash.live.has(erased)
  claim never panics
  claim if result is some(block) { @is_closed(block) }

  younger = @flash.ids[try @youngest.first()]
  if @flash.valid_pages(younger).is_empty() { return none }
  if @leveling.should_swap(@flash.live.at(erased), @flash.live.at(younger)) {
    younger
  } else {
    none
  }
}

// Moves cold data to a worn block, which can then rest, and frees the younger block that held it.
fn Drive.swap(edit self, worn: Id<Block>, younger: Id<Block>) {
  proved require @is_in_hand(worn), @is_blank(worn), @is_closed(younger)
  claim never panics except [plus_one]

  @unrank(younger)
  while @flash.valid_pages(younger).last() is some(page) {
    invariant @is_in_hand(worn) and @is_in_hand(younger)
    invariant @flash.valid_pages(younger).size <= @flash.room_in(worn)

    @flash.write(page, worn)
    @moves = plus_one(@moves)
  }

  @rank(worn)
  if @erase(younger) { @release(younger) }
}

// Returns false if that erase retired the block.
fn Drive.erase(edit self, block: Id<Block>) -> Bool {
  proved require @is_in_hand(block), @flash.valid_pages(block).is_empty()
  claim never panics
  claim if result { @is_in_hand(block) and @is_blank(block) }

  @flash.erase(block)
  survived = @flash.live.has(block)
  if not survived { @losses.push(@writes) }
  survived
}

// Writes a page to an open block. Returns that block, or closes it and returns none if it's full.
fn Drive.store(edit self, page: Id<Page>, block: Id<Block>) -> Id<Block>? {
  proved require @flash.pages.has(page), @is_in_hand(block), has_room(@flash, block)
  claim never panics
  claim if result is some(open) {
    open == block and @is_in_hand(block) and has_room(@flash, block)
  }

  claim (result is none) == ((old @flash).room_in(block) == 1)
  claim @flash.room_in(block) == (old @flash).room_in(block) - 1
  claim every other: Id<Block> {
    if other != block and (old self).is_in_hand(other) {
      @is_in_hand(other)
        and @flash.valid_pages(other).size
          == (old @flash).valid_pages(other).size - Int((old @flash).home_of(page) == other)
    }
  }

  former = @flash.home_of(page)
  @flash.write(page, block)
  if @victims.has(@number_of(former)) { @rank(former) }
  if @flash.room_in(block) > 0 { return block }
  @rank(block)
  none
}

fn Drive.take_free_block(edit self) -> Id<Block> {
  proved require @free_count > 0
  claim never panics
  claim @is_in_hand(result) and @is_blank(result) and @free_count == old @free_count - 1
  claim every other: Id<Block> {
    if (old self).is_in_hand(other) { @is_in_hand(other) and other != result }
  }

  number = @free.first() else panic("the caller has made sure that a block is free")
  @free.remove(number)
  @free_count -= 1
  @flash.ids[number]
}

fn Drive.release(edit self, block: Id<Block>) {
  proved require @is_in_hand(block), @is_blank(block)
  claim never panics

  @free.put(@number_of(block), @wear_of(block))
  @free_count += 1
}

fn Drive.unrank(edit self, block: Id<Block>) {
  proved require @is_closed(block)
  claim never panics
  claim @is_in_hand(block)

  number = @number_of(block)
  @victims.remove(number)
  @youngest.remove(number)
}

// Ranks a block that has just been closed, or again when one of its pages has gone stale.
fn Drive.rank(edit self, block: Id<Block>) {
  proved require @is_in_hand(block) or @is_closed(block)
  claim never panics

  (number, wear) = (@number_of(block), @wear_of(block))
  valid = @flash.valid_pages(block).size
  @victims.put(number, valid * (most_wear + 1) + wear)

  // Of two blocks that are equally worn, the one with more valid pages has the colder data.
  if @leveling.policy.moves_cold_data {
    @youngest.put(number, wear * (@flash.pages_per_block + 1) - valid)
  }
}

fn Drive.number_of(self, block: Id<Block>) -> Size { @flash.live.at(block).number }

fn Drive.wear_of(self, block: Id<Block>) -> Int { @leveling.wear(@flash.live.at(block)) }
