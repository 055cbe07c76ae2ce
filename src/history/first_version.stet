// The one special case for files from the first version, which forgot a counter's fall at the next
// reading. A link there may read 0 with no record that it fell, and would come back with a burst.
// Nothing in a file says which version recorded a link, so each link at 0 is looked at.
part of history

// Returns the link's meter, with any such fall put back, or none if it has never had a reading.
pub fn History.restored_meter(self, link: Size, edit passed_over: Set<Leaf>) -> Meter? {
  var meter = try @catalog.links[link].meter

  // A counter that gave bytes wasn't always 0. Its value is lost, so it's taken to be 1, and
  // leaving 0 counts nothing.
  if meter.last.count == 0
      and meter.before_fall is none
      and (meter.open_bytes > 0 or @has_bytes_since_start(link, edit passed_over)) {
    meter.before_fall = Baseline { reading: Reading { ..meter.last, count: 1 }, pace: meter.pace }
  }

  meter
}

// Whether a block has any of the link's bytes since it last started afresh. That takes a silence of
// several blocks, so it's where their numbers skip. A damaged page ends the search too.
fn History.has_bytes_since_start(self, link: Size, edit passed_over: Set<Leaf>) -> Bool {
  var next = @catalog.open_block(link) else return false
  for leaf in reverse @catalog.links[link].leaves {
    blocks = @read_or_pass_over(leaf, edit passed_over) else return false
    for block in reverse blocks {
      if block.summary.number < next - 1 { return false }
      if block.summary.total > 0 { return true }
      next = block.summary.number
    }
  }

  false
}
