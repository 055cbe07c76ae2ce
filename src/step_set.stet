// A set of steps, by their numbers from 1970. It's kept as runs, since a period may have billions.

// `to` isn't included.
pub data Run { from: Int, to: Int }

pub type StepSet { runs: List<Run> }
  claim every i, run in @runs {
    run.from < run.to and every earlier in 0..i { @runs[earlier].to < run.from }
  }

pub spec fn StepSet.has(self, step: Int) -> Bool {
  any run in @runs { run.from <= step < run.to }
}

pub fn StepSet.new() -> StepSet { StepSet { runs: [] } }

// Adds steps that come after all the others.
pub fn StepSet.add(edit self, run: Run) {
  require run.from < run.to, @is_empty() or @span().to <= run.from
  claim every step: Int {
    @has(step) == ((old self).has(step) or run.from <= step < run.to)
  }

  if @runs.last()?.to == run.from { @runs[@runs.size - 1].to = run.to } else { @runs.push(run) }
}

pub fn StepSet.is_empty(self) -> Bool { @runs.is_empty() }

pub fn StepSet.count(self) -> Int { @runs.sum(run => run.to - run.from) }

// The shortest run that has all of the steps.
pub fn StepSet.span(self) -> Run {
  if @is_empty() { return Run { from: 0, to: 0 } }
  Run { from: @runs[0].from, to: @runs[@runs.size - 1].to }
}

// The position of the first run that has this step or a later one.
fn StepSet.seek(self, step: Int) -> Size { @runs.partition_point(run => run.to <= step) }

pub fn StepSet.has_any(self, steps: Run) -> Bool {
  @runs.get(@seek(steps.from)) is some(run) and max(run.from, steps.from) < steps.to
}

// Says of each of `count` steps, from `first` on, whether it's in the set.
pub fn StepSet.flags(self, first: Int, count: Size) -> List<Bool> {
  claim result.size == count and every i, flag in result { flag == @has(first + i) }

  var flags = List.filled(count, false)
  for run in @runs[@seek(first)..] {
    if run.from >= first + count { break }
    for i in max(run.from - first, 0)..min(run.to - first, count) { flags[i] = true }
  }

  flags
}
