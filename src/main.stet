// fade: keeps years of network traffic in a file that never grows. README.md describes it.
import cli
import io
import system
import ./counter { Counter }
import ./fixed_file { Damage }
import ./history { History, Refusal }
import ./options { Command }
import ./reports

const exit_refused = u8(2)
const exit_file_trouble = u8(3)

fn change<E>(path: Path, apply: fn(edit History) fails E) {
  var opened = history.open(path, :read_write)
  apply(edit opened)
  opened.commit()
}

fn warn(message: Str) { io.print_error("fade: {message}") }

fn run(command: Command) -> u8 {
  match command {
    :create(file, options) => history.create(file.path(), options.size.bytes, options.grid())
    :link(file, name, options) => change(file.path(), (edit opened) => {
      counter = Counter { speed: options.speed.bits_per_second, width: options.counter }
      opened.set_link(name, counter)
      if reports.wrap_warning(counter, opened.catalog.grid.step) is some(warning) { warn(warning) }
    })
    :status(file) => {
      text = reports.status(history.open(file.path(), :read_only))
      io.with_stdout(add => add(text))
    }
  }

  0
}

fn report_error(exit_code: u8, message: Str) -> u8 {
  io.report(exit_code, "fade: {system.unquoted_line(message)}")
}

fn main() -> u8 {
  command = cli.read<Command>("fade") catch e { return cli.report(e) }
  file = command.file()
  run(command) catch failure {
    match failure {
      Refusal(refusal) => report_error(exit_refused, refusal.message)
      Damage(damage) => report_error(exit_file_trouble, "{file.text()}: {damage.message}")
      io.Error(error) => report_error(exit_file_trouble, error.unquoted())
    }
  }
}
