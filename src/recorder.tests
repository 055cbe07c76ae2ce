import system { FakeDisk }
import ./bad_disk { BadSector }
import ./history
import ./meter { Meter }
import ./pages { Leaf }
import ./samples { expect_truthful, lines, record, saved_blocks, traffic }

with Fs, Disk, FileInfo, FileControl = FakeDisk.new()

test "it makes no difference where one run ends and the next begins" (a: u8, b: u8) {
  samples.create(1)
  amounts = traffic(5)[..300]
  readings = lines(0, amounts)
  record(readings[..min(a, b)])
  record(readings[min(a, b)..max(a, b)])
  record(readings)
  expect_truthful(saved_blocks(0), amounts)
  expect saved_blocks(0).all(block => block.is_exact())
}

type Mishap = nothing_wrong | cleared | restarted | agent_restarted | unanswered | false_low
data Poll { wait: Int, bytes: u16, mishap: Mishap, has_uptime: Bool } where 1 <= wait <= 130
type Polls = List<Poll> where it.size <= 12

test "uneven polls and mishaps give the same blocks in one run as in a run each" (polls: Polls) {
  samples.create(2)
  var time = 62 * 60, count = 1 << 40, started = 0, in_one_run = List<Text>()
  for poll in polls {
    time += poll.wait
    if poll.mishap is :cleared | :restarted { count = 0 }
    if poll.mishap is :restarted | :agent_restarted { started = time }
    count += poll.bytes
    shown = match poll.mishap {
      :unanswered => 0
      :false_low => 5
      else => count
    }

    uptime = if poll.has_uptime { "{time - started}" } else { "" }
    record(["{time} 0 {shown} {uptime}\n"])
    in_one_run.push("{time} 1 {shown} {uptime}\n")
  }

  record(in_one_run)
  expect saved_blocks(0) == saved_blocks(1)
}

// Leaves link 0 as the first version did, which forgot a fall at the next reading.
fn forget_fall() {
  var opened = history.open("h", :read_write)
  saved = opened.catalog.links[0].meter else panic("the link has had readings")
  var passed_over = Set<Leaf>()
  opened.append(0, [], Meter { ..saved, before_fall: none }, edit passed_over)
  opened.commit()
}

test "a link that's down in an older file comes back with no burst" {
  samples.create(1)
  record(["0 0 9000\n", "60 0 9007\n", "120 0 0\n", "180 0 0\n"])
  forget_fall()
  record(["240 0 0\n", "300 0 9035\n", "360 0 9040\n"])
  block = saved_blocks(0)[0]
  expect (block.summary.total, block.summary.peak, block.measured_steps()) == (12, 7, 2)
}

type Past = began_at_zero | fell_to_zero | started_afresh_at_zero

test "an older file tells a link that fell from one that began at 0, however long ago" {
  past = each(Past.all)
  var readings: List<Text> = match past {
    :began_at_zero => []
    :fell_to_zero => ["600000 0 9000\n", "600060 0 9007\n"]
    :started_afresh_at_zero => ["0 0 9000\n", "60 0 9007\n"]
  }

  // The longest run of zeros takes several pages.
  wait = 60 * each(1, 9000)
  var time = 600_120
  for _ in 0..each(1, 2, 6) {
    readings.push("{time} 0 0\n")
    time += wait
  }

  samples.create(1)
  record(readings + ["{time} 0 0\n"])
  forget_fall()
  record(["{time + 60} 0 50000\n"])
  peak = saved_blocks(0).map(block => block.summary.peak).max()
  expect peak == if past is :fell_to_zero { 7 } else { 50_000 }
}

test "a page that goes bad partway stops no other link, and the tally has just what was saved" {
  set_time_limit(120s)
  samples.create(2)
  amounts = traffic(70)
  readings = List.filled_by(2, link => lines(link, amounts))
  record(readings.flat_map(own => copy own[..=40 * 64]))
  pages = history.open("h", :read_only).catalog.links[0].leaves.map(leaf => leaf.page)
  leaf = each(1, pages.size - 1)

  // Link 0's readings wait in memory while link 1 fills the file.
  var tally = Tally {}, is_left_out = false
  with Disk, FileInfo = BadSector {
    number: samples.sector_of(pages[leaf]),
    good_reads: each(0..8),
  } {
    var recorder = Recorder(history.open("h", :read_write))
    for line in readings[0][40 * 64..=41 * 64] + readings[1][40 * 64..] { recorder.add_line(line) }
    recorder.save()
    (tally, is_left_out) = (recorder.tally, recorder.damage.left_out.has(0))
  }

  expect leaf == pages.size - 1 or not is_left_out
  added = if is_left_out { 0 } else { 1 }
  expect (tally.recorded, tally.skipped) == ((30 + added) * 64, 1 + added)
  expect_truthful(saved_blocks(0), amounts[..(40 + added) * 64])
  expect_truthful(saved_blocks(1), amounts)
  expect not saved_blocks(0)[0].is_exact()
}
