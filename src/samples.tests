// Made-up traffic, and a small history, h, to record it in.
import bytes
import random
import ./block { Block }
import ./catalog { Catalog, Grid, all_time }
import ./counter { Counter }
import ./fixed_file { FileSize, sector_size }
import ./history
import ./pages { Layout }
import ./recorder { Recorder }

pub const file_size = 1 << 16
pub const grid = Grid { step: 60, block_steps: 64 }
pub const block_seconds = 64 * 60

// The links are named 0, 1 and so on.
pub fn create(links: Size) {
  history.create("h", file_size, grid)
  var opened = history.open("h", :read_write)
  for link in 0..links {
    opened.set_link("{link}", Counter { speed: 100_000_000_000, width: 64 })
  }

  opened.commit()
}

// The bytes of each step, for that many blocks. By default the link is often nearly full.
pub fn traffic(blocks: Size, seed: Int = 1, limit: Int = 700_000_000_000) -> List<Int> {
  var rng = random.new(seed)
  List.filled_by(blocks * 64, _ => rng.below(limit))
}

// The readings of a link that carried these amounts from 1970 on.
pub fn lines(link: Size, amounts: [Int]) -> List<Text> {
  var count = 0, all: List<Text> = ["0 {link} 0\n"]
  for step, amount in amounts {
    count += amount
    all.push("{60 * (step + 1)} {link} {count}\n")
  }

  all
}

pub fn record(readings: [Text]) {
  var recorder = Recorder(history.open("h", :read_write))
  for line in readings { recorder.add_line(line) }
  recorder.save()
}

pub fn saved_blocks(link: Size) -> List<Block> {
  history.open("h", :read_only).blocks(link, all_time)
}

// Reads the first copy of the catalog from a history's bytes, as fixed_file.stet lays it out.
pub fn catalog_in(file: [u8]) -> Catalog {
  saved = file[28..].first_items(Int(file.load_le64(20)))
  bytes.try_decode<Catalog>(saved) else panic("no catalog")
}

fn page_offset(page: u32, size: FileSize, page_grid: Grid) -> Int {
  size - fixed_file.data_capacity(size) + page * Layout(size, page_grid.block_steps).page_size
}

// Each page of h is one sector.
pub fn sector_of(page: u32) -> Int { page_offset(page, file_size, grid) / sector_size }

// Returns any history's bytes with one page damaged, or mended again.
pub fn with_bit_flipped(file: [u8], page: u32) -> List<u8> {
  var flipped = copy file
  flipped[page_offset(page, file.size, catalog_in(file).grid) + 2] ^= 1
  flipped
}

// Checks that the blocks hold exactly these steps, with true totals, peaks and ranges.
pub fn expect_truthful(blocks: [Block], amounts: [Int]) {
  expect blocks.size == amounts.size.ceil_div(64)
  for number, block in blocks {
    expect block.summary.number == number
    expect_block_truthful(block, amounts)
  }
}

pub fn expect_block_truthful(block: Block, amounts: [Int]) {
  truth = amounts[block.summary.number * 64..].first_items(64)
  expect block.measured_steps() == truth.size
  expect block.summary.total == truth.sum() and block.summary.peak == truth.max()
  ranges = block.ranges()
  for step, amount in truth {
    expect ranges[step] is some(bounds) and bounds.low <= amount <= bounds.high
  }
}
