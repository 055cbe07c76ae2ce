import io
import system { FakeDisk }
import zone { Zone }
import ./pages { BadPage }
import ./range { Range }
import ./samples
import ./schedule { Hours }

with Fs, Disk, FileInfo, FileControl = FakeDisk.new()

fn link_with(name: Name, speed: Speed, p95_high: Int?) -> LinkUsage {
  var figures = Map<Int, Figures>()
  if p95_high is some(high) {
    zero = Range {}
    figures[0] = Figures {
      measured_steps: 1,
      mean: zero,
      p95: Range { high },
      peak: zero,
      above: zero,
      bits: 0,
    }
  }

  LinkUsage { name, speed, figures }
}

test "links go by their share and then their name, and an idle one is before an unmeasured one" {
  fastest = 4_000_000_000_000
  links = [
    link_with("Blank", 10, none),
    link_with("Absent", 20, none),
    link_with("idle", 10, 0),
    link_with("half", 10, 5),
    link_with("Less", fastest, fastest / 2 - 1),
    link_with("more", fastest, fastest / 2 + 1),
    link_with("Same", fastest, fastest / 2),
  ]

  var names = List<Text>()
  ranking = Ranking { step: 60, periods: [Selection { name: "all", steps: StepSet() }], links }
  ranking.each_row(row => names.push(row.link))
  expect names == ["more", "Same", "half", "Less", "idle", "Absent", "Blank"]
}

fn measured_steps(from: Int, to: Int, hours: Hours = Hours {}) -> Int {
  schedule = Schedule { period: Period { from, to }, zone: Zone.new_utc(), hours }
  query = Query { schedule, percent: 80, is_monthly: false, link: none }
  Ranking(history.open("h", :read_only), query).links[0].figures.get(0)?.measured_steps else 0
}

test "a damaged page only matters if it may hold a chosen step" {
  samples.create(1)
  samples.record(samples.lines(0, samples.traffic(30)))
  end = 30 * samples.block_seconds
  opened = history.open("h", :read_only)
  leaf = each(0..3)
  lost = opened.catalog.leaf_period(0, leaf)
  io.save("h", samples.with_bit_flipped(io.read("h"), opened.catalog.links[0].leaves[leaf].page))

  expect measured_steps(lost.from, lost.from + 1) fails BadPage { is_unreadable: false, .. }
  expect measured_steps(lost.to - 60, lost.to) fails BadPage { is_unreadable: false, .. }
  expect measured_steps(0, lost.from) == lost.from / 60
  expect measured_steps(lost.to - 59, 2 * end) == (end - lost.to) / 60

  other_hours = Hours { from: lost.to % 86_400, to: lost.from % 86_400 }
  expect measured_steps(0, end, other_hours) > 0
}
