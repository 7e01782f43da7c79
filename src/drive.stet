// A flash controller. It maps each logical page separately, writes out of place, and collects
// garbage when free blocks run low.
import idmap { Id }
import ./endurance { EraseLimit }
import ./flash { Block, Flash, Page, PagesPerBlock }
import ./policy { Leveling, most_wear }
import ./ranking { Ranking }

// With fewer, a drive could run out of room without losing a block. It needs one block for the
// host's writes, one for moved pages, and one to open when that fills up.
pub const min_spare_blocks = 3

// The logical pages fill `data_blocks` blocks exactly, and the other blocks are spare.
pub data Geometry { limits: List<EraseLimit>, pages_per_block: PagesPerBlock, data_blocks: Size }
  where data_blocks + min_spare_blocks <= limits.size

// A live block is free, open for writing, or closed. Ranking it as a victim is what closes it.
pub type Drive {
  pub readonly flash: Flash,
  pub readonly writes: Size = 0,         // pages that the host has written
  pub readonly moves: Size = 0,          // pages that the drive has copied by itself
  pub readonly losses: List<Size> = [],  // for each retired block, the writes before it was retired
  leveling: Leveling,
  data_blocks: Size,
  free: Ranking,  // free blocks, by wear
  free_count: Size = 0,
  victims: Ranking,   // closed blocks, by valid pages and then by wear
  youngest: Ranking,  // closed blocks, by wear and then by most valid pages
  // Moved pages tend to be cold, so they're kept apart from the host's.
  open_for_host: Id<Block>? = none,
  open_for_moves: Id<Block>? = none,
}

pub fn Drive.new(geometry: Geometry, leveling: Leveling) -> Drive {
  page_count = geometry.data_blocks * geometry.pages_per_block
  unworn = Flash(geometry.limits, geometry.pages_per_block, page_count)
  ids = unworn.ids
  var drive = Drive {
    flash: unworn,
    leveling,
    data_blocks: geometry.data_blocks,
    free: Ranking(ids.size),
    victims: Ranking(ids.size),
    youngest: Ranking(ids.size),
  }

  for id in ids {
    if drive.flash.valid_pages(id).is_empty() { drive.release(id) } else { drive.rank(id) }
  }

  drive
}

// Writes a logical page. Returns false if the drive is worn out, which leaves the page where it can
// still be read.
pub fn Drive.write(edit self, page_number: Size) -> Bool {
  block = @open_for_host else (@open_host_block() else return false)
  @open_for_host = @store(@flash.pages.id_at(page_number), block)
  @writes += 1
  true
}

fn Drive.open_host_block(edit self) -> Id<Block>? {
  while @free_count <= @reserve() and @next_victim() is some(victim) { @collect(victim) }

  // The last free block is kept for the garbage collector.
  if @free_count >= 2 { @take_free_block() } else { none }
}

// Returns how many blocks the drive tries to keep free. Worn blocks can rest among them.
fn Drive.reserve(self) -> Int { max(2, (@flash.live.size() - @data_blocks) / 4) }

// Returns the closed block with the fewest valid pages, if collecting it would gain room and there
// is somewhere to move those pages.
fn Drive.next_victim(self) -> Id<Block>? {
  victim = @flash.ids[try @victims.first()]
  valid = @flash.valid_pages(victim).size
  room = @free_count * @flash.pages_per_block
    + (@open_for_moves.map(block => @flash.room_in(block)) else 0)
  if valid < @flash.pages_per_block and valid <= room { victim } else { none }
}

fn Drive.collect(edit self, victim: Id<Block>) {
  @unrank(victim)
  while @flash.valid_pages(victim).last() is some(page) {
    block = @open_for_moves else @take_free_block()
    @open_for_moves = @store(page, block)
    @moves += 1
  }

  if not @erase(victim) { return }
  if @swap_partner(victim) is some(younger) { @swap(victim, younger) } else { @release(victim) }
}

// Returns the least worn closed block, if the policy wants its data in the one that was just
// erased.
fn Drive.swap_partner(self, erased: Id<Block>) -> Id<Block>? {
  younger = @flash.ids[try @youngest.first()]
  if @flash.valid_pages(younger).is_empty() { return none }
  if @leveling.should_swap(@flash.live.at(erased), @flash.live.at(younger)) {
    younger
  } else {
    none
  }
}

// Moves cold data to a worn block, which can then rest, and frees the younger block that held it.
fn Drive.swap(edit self, worn: Id<Block>, younger: Id<Block>) {
  @unrank(younger)
  while @flash.valid_pages(younger).last() is some(page) {
    @flash.write(page, worn)
    @moves += 1
  }

  @rank(worn)
  if @erase(younger) { @release(younger) }
}

// Returns false if that erase retired the block.
fn Drive.erase(edit self, block: Id<Block>) -> Bool {
  @flash.erase(block)
  survived = @flash.live.has(block)
  if not survived { @losses.push(@writes) }
  survived
}

// Writes a page to an open block. Returns that block, or closes it and returns none if it's full.
fn Drive.store(edit self, page: Id<Page>, block: Id<Block>) -> Id<Block>? {
  former = @flash.home_of(page)
  @flash.write(page, block)
  if @victims.has(@number_of(former)) { @rank(former) }
  if @flash.room_in(block) > 0 { return block }
  @rank(block)
  none
}

fn Drive.take_free_block(edit self) -> Id<Block> {
  number = @free.first() else panic("the caller has made sure that a block is free")
  @free.remove(number)
  @free_count -= 1
  @flash.ids[number]
}

fn Drive.release(edit self, block: Id<Block>) {
  @free.put(@number_of(block), @wear_of(block))
  @free_count += 1
}

fn Drive.unrank(edit self, block: Id<Block>) {
  @victims.remove(@number_of(block))
  @youngest.remove(@number_of(block))
}

// Ranks a block that has just been closed, or again when one of its pages has gone stale.
fn Drive.rank(edit self, block: Id<Block>) {
  (number, wear) = (@number_of(block), @wear_of(block))
  valid = @flash.valid_pages(block).size
  @victims.put(number, valid * (most_wear + 1) + wear)

  // Of two blocks that are equally worn, the one with more valid pages has the colder data.
  if @leveling.policy.moves_cold_data {
    @youngest.put(number, wear * (@flash.pages_per_block + 1) - valid)
  }
}

fn Drive.number_of(self, block: Id<Block>) -> Size { @flash.live.at(block).number }

fn Drive.wear_of(self, block: Id<Block>) -> Int { @leveling.wear(@flash.live.at(block)) }
