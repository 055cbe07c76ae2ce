// Why a block goes on standing for the traffic that it was made from.
part of block

proof fn gaps_are_flagged(block: Block, draft: Draft) {
  require block.holds(draft)

  claim every step, measured in draft.amounts { block.is_gap(step) == (measured is none) }
  claim block.gaps.sum(byte => byte.count_ones())
      + draft.amounts.count(measured => measured is not none)
    == block.steps

  if not block.gaps.is_empty() { planes.one_plane_has_flags(block.gaps, draft.gap_flags()) }
}

proof fn shaving_keeps_the_draft(before: Block, after: Block, draft: Draft) {
  require before.holds(draft), after.bits <= before.bits
  require after.summary == before.summary, after.steps == before.steps, after.gaps == before.gaps
  require after.codes.is_prefix_of(before.codes)

  claim after.holds(draft)

  scale = before.scale()
  shaved = scale.exact_bits - before.bits
  more = before.bits - after.bits
  planes.cutting_shaves(before.codes, draft.codes(scale, shaved), before.bits, after.bits)
  prove every step, measured in draft.amounts {
    draft.codes(scale, shaved)[step] >> more == draft.codes(scale, shaved + more)[step]
  } by {
    shifts_add_up(scale.cell_of(measured else scale.floor), shaved, more)
  }

  prove draft.codes(scale, shaved).map(code => code >> more) == draft.codes(scale, shaved + more)
}

proof fn shifts_add_up(code: Int, first: Bits, second: Bits) {
  claim (code >> first) >> second == code >> (first + second)
}

proof fn codes_hold_the_amounts(block: Block, draft: Draft) {
  require block.holds(draft)

  spec scale = block.scale()
  spec shaved = scale.exact_bits - block.bits
  claim every step, measured in draft.amounts {
    if measured is some(amount) {
      scale.bounds(draft.codes(scale, shaved)[step], shaved) is some(bounds)
        and scale.floor <= bounds.low <= amount <= bounds.high <= scale.peak
        and (shaved > 0 or bounds.low == bounds.high)
    }
  } by {
    if measured is some(amount) {
      bounds_hold_the_amount(scale, amount, shaved)
      whole_codes_are_exact(scale, amount)
    }
  }
}
