// fade: keeps years of network traffic in a file that never grows. README.md describes it.
import cli
import io
import ./batches
import ./block { Block }
import ./catalog { Grid, Name, Period, Pin, all_time }
import ./chart { Request }
import ./chart_text
import ./fixed_file { Damage, FixedFile }
import ./history { Full, History, full_message }
import ./options { Command, read_command }
import ./pages { BadPage, Pages, bad_page_message }
import ./ranking { Query, Ranking }
import ./refusal { Refusal }
import ./reports
import ./stderr
import ./units { max_clock_lead }
import ./usage_text

const exit_bad_lines = u8(1)
const exit_refused = u8(2)
const exit_file_trouble = u8(3)
const exit_full = u8(4)

// Once a file is created, every write to it goes through the check that it doesn't grow.
claim never uses files except [
  files.read,
  fixed_file.create,
  io.open_to_write,
  io.File.lock,
  io.File.sync,
  FixedFile.write,
]

// Data is only written by the function that claims to take a free page for it.
claim never uses FixedFile.write_data except [Pages.write]

// A copy of the catalog is only written once all else has been synced, even an earlier run's
// writes.
claim before FixedFile.write_copy(_, _, _) {
  io.File.sync returned _ and after FixedFile.write(_, _, _) returned _ { io.File.sync returned _ }
}

// Stored blocks are only ever rewritten by these. All but `drop_losses` claim what they write.
claim never uses History.replace except [
  History.try_append,
  History.make_room,
  History.forget,
  History.drop_losses,
]

// Nothing is forgotten by a time that's more than ten minutes in the future.
claim before History.forget(_, time) { last Clock.now returned now and time <= now.seconds() + 600 }

fn change<E>(path: Path, apply: fn(edit History) fails E) {
  var opened = history.open(path, :read_write)
  apply(edit opened)
  opened.commit()
}

// If the name stays the same, nothing is saved, since that would change an older file's format.
fn rename(path: Path, old_name: Str, new_name: Name) {
  claim before History.commit(_) { History.rename_link returned _ and new_name != old_name }

  var opened = history.open(path, :read_write)
  opened.rename_link(old_name, new_name)
  if new_name != old_name { opened.commit() }
}

fn record(file: cli.File, readings: Path?) -> u8 {
  done = batches.record(file, readings)
  Console.print(reports.tally_line(done.tally))
  if not done.damage.is_empty() { return exit_file_trouble }
  if done.has_bad_lines { exit_bad_lines } else { 0 }
}

// The file is closed before anything is printed, so that a pager can't hold up the poller.
fn load_blocks(path: Path, link: Str, period: Period) -> (Grid, List<Block>) {
  opened = history.open(path, :read_only)
  (opened.catalog.grid, opened.blocks(opened.link_named(link), period))
}

fn print_blocks(path: Path, link: Str) {
  (grid, blocks) = load_blocks(path, link, all_time)
  io.with_stdout(add => {
    add(reports.blocks_header)
    for block in blocks { add(reports.block_line(block, grid)) }
  })
}

fn print_chart(path: Path, link: Str, request: Request, as_csv: Bool) {
  (grid, blocks) = load_blocks(path, link, request.period())
  rows = request.rows(blocks, grid)
  io.with_stdout(add => {
    if as_csv {
      chart_text.write_csv(blocks, grid, rows, add)
    } else {
      chart_text.write_bars(blocks, grid, rows, add)
    }
  })
}

// As for a chart, the file is closed before anything is printed.
fn load_ranking(path: Path, query: Query) -> Ranking {
  Ranking(history.open(path, :read_only), query)
}

fn print_usage(path: Path, query: Query, as_csv: Bool) {
  ranked = load_ranking(path, query)
  io.with_stdout(add => {
    if as_csv { usage_text.write_csv(ranked, add) } else { usage_text.write_table(ranked, add) }
  })
}

// A time in the future is a slip, which would delete every finished block.
fn forget(path: Path, before: Int) {
  if before > Clock.now().seconds() + max_clock_lead { fail Refusal.future_cutoff(before) }

  var forgotten = 0
  change(path, (edit opened) => { forgotten = opened.forget(before) })
  Console.print("{forgotten.with_noun("block")} forgotten")
}

fn verify(path: Path) -> u8 {
  opened = history.open(path, :read_only)
  losses = opened.find_losses()
  for loss in losses {
    Console.print("damaged: {reports.loss_line(loss, opened.catalog)}")
  }

  if not losses.is_empty() { return exit_file_trouble }
  Console.print("no page is damaged")
  0
}

fn drop_damaged(path: Path) {
  var opened = history.open(path, :read_write)
  losses = opened.drop_losses()
  opened.commit()
  for loss in losses {
    Console.print("dropped: {reports.loss_line(loss, opened.catalog)}")
  }
}

fn run(command: Command) -> u8 {
  // `usage` never changes the file.
  claim if command is :usage(_, _) {
    FixedFile.write never called
      and fixed_file.create never called
      and io.open_to_write never called
  }

  match command {
    :create(file, options) => history.create(file.path(), options.size.bytes, options.grid())
    :link(file, name, options) => change(file.path(), (edit opened) => {
      counter = options.to_counter()
      opened.set_link(name, counter)
      if reports.wrap_warning(counter, opened.catalog.grid.step) is some(warning) {
        stderr.warn(warning)
      }
    })
    :rename(file, old_name, new_name) => rename(file.path(), old_name, new_name)
    :record(file, readings) => return record(file, readings?.path())
    :chart(file, link, options) => print_chart(file.path(), link, options.request(), options.csv)
    :usage(file, options) => print_usage(file.path(), options.query(), options.csv)
    :blocks(file, link) => print_blocks(file.path(), link)
    :pin(file, name, options) => change(file.path(), (edit opened) => {
      period = Period { from: options.from.seconds, to: options.to.seconds }
      opened.pin(Pin { name, period, link: options.link })
    })
    :unpin(file, name) => change(file.path(), (edit opened) => opened.unpin(name))
    :forget(file, options) => forget(file.path(), options.before.seconds)
    :verify(file, options) if options.drop_damaged => drop_damaged(file.path())
    :verify(file, _) => return verify(file.path())
    :status(file) => {
      text = reports.status(history.open(file.path(), :read_only))
      io.with_stdout(add => add(text))
    }
  }

  0
}

fn report_error(exit_code: u8, message: Str) -> u8 {
  stderr.print_error(message)
  exit_code
}

fn main() -> u8 {
  command = read_command() catch e { return cli.report(e) }
  file = command.file()
  run(command) catch failure {
    match failure {
      Refusal(refusal) => report_error(exit_refused, refusal.message())
      Full(_) => report_error(exit_full, "{file.text()}: {full_message}")
      BadPage(_) => report_error(exit_file_trouble, "{file.text()}: {bad_page_message}")
      Damage(damage) => report_error(exit_file_trouble, "{file.text()}: {damage.message}")
      io.Error(error) => report_error(exit_file_trouble, error.unquoted())
    }
  }
}
