// What a damaged page does to a run of `record`. It doesn't stop the run, and it isn't dropped.
//
// - If it's a link's last page, that link is left out, since its new blocks would have to join
//   that page. The file and the tally get none of its readings, so they can be given again.
// - Any other is passed over. Shaving goes around it, and it stays as it is.
//
// Each batch starts with none, since `verify --drop-damaged` may have run since the last. The run
// adds up what its batches met, gives each warning once, and exits with 3 if they met any.
import ./catalog { Name }
import ./pages { Leaf, bad_page_message }

const left_out_message = "its last page is damaged, so its readings weren't saved."
  + " Record them again after verify --drop-damaged"

pub data MetDamage {
  left_out: Map<Size, Name> = Map(),  // by each link's position, which a rename doesn't change
  passed_over: Set<Leaf> = Set(),
}

pub fn MetDamage.is_empty(self) -> Bool { @left_out.is_empty() and @passed_over.is_empty() }

// Adds what a batch met, and returns the warnings that no earlier batch has called for.
pub fn MetDamage.add(edit self, batch: MetDamage, file_name: Str) -> List<Text> {
  var warnings = List<Text>()
  if @is_empty() and not batch.is_empty() { warnings.push("{file_name}: {bad_page_message}") }
  for link, name in batch.left_out {
    if not @left_out.has(link) { warnings.push("{name}: {left_out_message}") }
    @left_out[link] = name
  }

  @passed_over.add_all(batch.passed_over)
  warnings
}
