// A run of `record`, which takes its input in batches so as not to hold the file while it waits.
//
// A Feed gathers a batch of lines without the file. Then the history is opened, a new Recorder adds
// the lines and saves them, and the history is closed again.
import cli
import io
import ./history { History }
import ./input { BadLine, Feed }
import ./met_damage { MetDamage }
import ./recorder { Recorder, Tally }
import ./stderr

// All that a run keeps from one batch to the next. The history isn't part of it, since other
// commands may change that in between.
pub type Progress {
  pub readonly tally: Tally = Tally {},
  pub readonly has_bad_lines: Bool = false,
  pub readonly damage: MetDamage = MetDamage {},
  line_number: Int = 0,
}

// Records until the input ends. With no `readings`, that's standard input.
pub fn record(file: cli.File, readings: Path?) -> Progress {
  // Whenever it waits with no time limit, all that it has taken in has been saved.
  claim before Feed.wait_for_more(_) {
    after Recorder.add_line(_, _) returned _ { History.commit returned _ }
  }

  var feed = Feed(io.reader_or_stdin(readings)), progress = Progress {}
  loop {
    feed.gather()
    progress.record_batch(file, edit feed)
    if not feed.wait_for_more() { return progress }
  }
}

// A bad line is reported and skipped, so that one broken device doesn't stop the others.
fn Progress.record_batch(edit self, file: cli.File, edit feed: Feed) {
  var recorder = Recorder(history.open(file.path(), :read_write))
  {
    feed.each_line(text => {
      @line_number += 1
      recorder.add_line(text) catch BadLine(problem) {
        stderr.print_error("line {@line_number}: {problem.message}")
        @has_bad_lines = true
      }
    })

    recorder.save()
  } catch failure {
    @report_damage(file, recorder.damage)  // It may be why the file is full.
    fail failure
  }

  @report_damage(file, recorder.damage)
  @tally.add(recorder.tally)
}

fn Progress.report_damage(edit self, file: cli.File, batch: MetDamage) {
  for warning in @damage.add(batch, file.text()) { stderr.warn(warning) }
}
