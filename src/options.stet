// The command line.
import cli
import system
import tzdata
import zone { Zone }
import ./block { StepCount }
import ./catalog { Grid, Name, Period }
import ./chart { Request }
import ./counter { Counter, Width }
import ./meter { StepSeconds }
import ./ranking { Query }
import ./schedule { Days, Hours, Schedule }
import ./units { TypedSize, TypedSpeed, TypedTime }
import ./usage { Percent }

// Keeps years of network traffic in a file that never grows.
pub type Command =
  | create(file: cli.File, CreateOptions)  // make an empty history
  | link(file: cli.File, name: Name, LinkOptions)  // add a link, or change its speed or counter
  | rename(file: cli.File, old: Text, new: Name)  // give a link another name
  | record(file: cli.File, readings: cli.FileOrDash?)  // add lines of TIME LINK COUNTER [UPTIME]
  | chart(file: cli.File, link: Name, ChartOptions)  // show rates, and how precise they still are
  | usage(file: cli.File, UsageOptions)  // rank the links by how full they are in chosen hours
  | blocks(file: cli.File, link: Name)  // list each block's total and peak, as CSV
  | pin(file: cli.File, name: Name, PinOptions)  // keep a period from being shaved
  | unpin(file: cli.File, name: Name)  // let a pinned period fade again
  | forget(file: cli.File, ForgetOptions)  // delete old blocks that aren't pinned
  | verify(file: cli.File, VerifyOptions)  // look for damaged pages
  | status(file: cli.File)  // show how full the file is, and what's in it

pub data CreateOptions {
  size: TypedSize,        // the size of the file, such as 64M
  step: Duration = 5m,    // how often the counters are polled
  block: Duration = 24h,  // the period whose total and peak stay exact
}
  where grid_of(step, block) is not none,
    "--step has to be whole seconds up to 1h, and --block from 1 to 1440 whole steps"

pub data LinkOptions {
  speed: TypedSpeed,   // in bits per second, such as 10G
  counter: Width,      // the counter's width in bits: 32 or 64
  trust_uptime: Bool,  // promise that the uptime always restarts with the counter
}

pub data ChartOptions {
  from: TypedTime?,  // the start of the chart
  to: TypedTime?,    // its end, which isn't included
  row: RowLength?,   // the length of a row, such as 1h
  csv: Bool,         // print whole numbers, as CSV
} where (from?.seconds else 0) < (to?.seconds else Int.max_value()), "--to has to be after --from"

type RowLength = Duration where it > 0s and whole_seconds(it) is not none, "has to be whole seconds"

pub data UsageOptions {
  from: TypedTime,         // the start of the period
  to: TypedTime,           // its end, which isn't included
  zone: ZoneName = "UTC",  // the time zone of dates, days, hours and months
  days: Days?,             // only these days, such as mon-fri or wed,sat-mon
  hours: Hours?,           // only these hours, whose end isn't included
  above: Percent = 80,     // count the steps above this share of the link's speed
  monthly: Bool,           // rank each month by itself
  link: Name?,             // show only this link
  csv: Bool,               // print whole numbers, as CSV
}
  where from.seconds_in(zone_named(zone)) < to.seconds_in(zone_named(zone)),
    "--to has to be after --from"

type ZoneName = Text
  where tzdata.load(it) is not none, "has to be an IANA name, like America/Chicago"

pub data PinOptions {
  from: TypedTime,  // the start of the period
  to: TypedTime,    // its end, which isn't included
  link: Name?,      // pin only this link
} where from.seconds < to.seconds, "--to has to be after --from"

pub data ForgetOptions {
  before: TypedTime,  // delete the blocks that ended by this time
}

pub data VerifyOptions {
  drop_damaged: Bool,  // give up damaged pages, so that the rest can be used
}

pub Command is cli.Cli
pub CreateOptions is cli.Cli
pub LinkOptions is cli.Cli
pub ChartOptions is cli.Cli { row as "--every" }

pub UsageOptions is cli.Cli {
  zone as "--zone NAME",
  days as "--days LIST",
  hours as "--hours HH:MM-HH:MM",
  above as "--above PERCENT"
}

pub PinOptions is cli.Cli
pub ForgetOptions is cli.Cli
pub VerifyOptions is cli.Cli

pub fn read_command() -> Command {
  command = cli.read<Command>("fade", reject_repeats: true)

  // That still lets a flag be repeated. Before `--`, only an option can start with two dashes.
  var given = Set<Text>()
  for argument in Env.args() {
    if argument == "--" { break }
    if argument.starts_with("--") and not given.add("{argument}") {
      fail cli.invalid("fade", "{system.unquoted_line(argument)} was given twice")
    }
  }

  command
}

pub fn Command.file(self) -> cli.File {
  match self {
    :create(file, _) | :link(file, _, _) | :chart(file, _, _) | :status(file) => file
    :record(file, _) | :blocks(file, _) | :pin(file, _, _) | :unpin(file, _) => file
    :usage(file, _) | :forget(file, _) | :verify(file, _) | :rename(file, _, _) => file
  }
}

pub fn CreateOptions.grid(self) -> Grid { grid_of(@step, @block) else panic("checked when read") }

pub fn LinkOptions.to_counter(self) -> Counter {
  Counter { speed: @speed.bits_per_second, width: @counter, trusts_uptime: @trust_uptime }
}

pub fn ChartOptions.request(self) -> Request {
  Request { from: @from?.seconds, to: @to?.seconds, row_seconds: @row.map(row => row.seconds()) }
}

pub fn UsageOptions.query(self) -> Query {
  local = zone_named(@zone)
  schedule = Schedule {
    period: Period { from: @from.seconds_in(local), to: @to.seconds_in(local) },
    zone: local,
    days: @days else Days {},
    hours: @hours else Hours {},
  }

  Query { schedule, percent: @above, is_monthly: @monthly, link: @link }
}

fn zone_named(name: ZoneName) -> Zone { tzdata.load(name) else panic("checked when read") }

fn grid_of(step: Duration, block: Duration) -> Grid? {
  seconds = try StepSeconds.of(try whole_seconds(step))
  block_seconds = try whole_seconds(block)
  if block_seconds % seconds != 0 { return none }
  Grid { step: seconds, block_steps: try StepCount.of(block_seconds / seconds) }
}

fn whole_seconds(duration: Duration) -> Int? {
  if Duration.from_seconds(duration.seconds()) == duration { duration.seconds() } else { none }
}
