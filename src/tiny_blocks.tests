// Blocks that are small enough to generate, or to work out by hand.
import ./block { Block, Draft }
import ./catalog { Grid }
import ./scale { Amount, Bits }

pub const grid = Grid { step: 10, block_steps: 4 }

pub type Few = Int where 0 <= it <= 12

// Keeps at most that many bits.
pub fn shaved_block(number: Int, amounts: [Amount?], bits: Bits, unplaced: Int = 0) -> Block {
  var block = Block(Draft { number, amounts, unplaced })
  block.shave_to(min(bits, block.bits))
  block
}
