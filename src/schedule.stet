// Chooses steps by the day and the time that a zone's clocks show as each one starts.
import time
import zone { Zone }
import ./catalog { Period }
import ./meter { StepSeconds }
import ./step_set { Run, StepSet }

const day_seconds = 24 * 3600
const day_names: List<Text> = ["mon", "tue", "wed", "thu", "fri", "sat", "sun"]

pub data Days { is_chosen: [Bool; 7] = [true; 7] }  // from Monday on

pub Days is Shown {
  fn text(self) -> Text {
    var names = List<Text>()
    for day, name in day_names {
      if @is_chosen[day] { names.push(name) }
    }

    names.join(",")
  }
}

pub Days is FromText {
  misfit = "has to list days or ranges of them, like mon-fri or wed,sat-mon"

  fn read(text: Str) -> Days? {
    var is_chosen = [false; 7]
    for item in text.split(',') {
      (start, end) = item.cut('-')
      first = try day_names.find_where(name => name == start)
      last = try day_names.find_where(name => name == (end else start))
      for later in 0..=(last - first).floor_mod(7) { is_chosen[(first + later) % 7] = true }
    }

    Days { is_chosen }
  }
}

// Days are counted from 1970-01-01, which was a Thursday.
fn Days.has(self, day: Int) -> Bool { @is_chosen[(day + 3).floor_mod(7)] }

// In seconds since midnight. `to` isn't included, and is the smaller if the hours pass midnight.
pub data Hours { from: Int = 0, to: Int = day_seconds }

pub Hours is Shown {
  fn text(self) -> Text { "{clock_text(@from)}-{clock_text(@to)}" }
}

pub Hours is FromText {
  misfit = "has to be two different times of day, like 08:00-15:30 or 22:00-02:00"

  fn read(text: Str) -> Hours? {
    (start, end) = text.cut('-')
    from = try parse_clock(start)
    to = if end == "24:00" { day_seconds } else { try parse_clock(try end) }
    if from == to { none } else { Hours { from, to } }
  }
}

fn clock_text(second: Int) -> Text {
  "{(second / 3600).zero_pad(2)}:{(second / 60 % 60).zero_pad(2)}"
}

fn parse_clock(text: Str) -> Int? {
  if text.size != "HH:MM".size { return none }
  (try time.TimeOfDay.parse(text)).ms_since_midnight() / 1000
}

fn Hours.has(self, second: Int) -> Bool {
  if @from < @to { @from <= second < @to } else { second >= @from or second < @to }
}

// When the hours next begin or end, or else the day does.
fn Hours.next_edge(self, second: Int) -> Int {
  var next = day_seconds
  for edge in [@from, @to] {
    if edge > second { next = min(next, edge) }
  }

  next
}

pub data Schedule { period: Period, zone: Zone, days: Days = Days {}, hours: Hours = Hours {} }

// Steps that start on the same local day, and are either all chosen or all left out.
data Stretch { steps: Run, day: Int, is_chosen: Bool }

// Visits all the steps that start in the period, in order.
fn Schedule.each_stretch(self, step: StepSeconds, visit: fn(Stretch)) {
  var from = @period.from.ceil_div(step)
  while from * step < @period.to {
    start = from * step
    moment = Moment.from_seconds(start)
    local = start + @zone.offset_at(moment).seconds
    (day, second) = (local.floor_div(day_seconds), local.floor_mod(day_seconds))

    var end = min(start + @hours.next_edge(second) - second, @period.to)
    if @zone.next_change(moment) is some(change) { end = min(end, change.seconds()) }

    steps = Run { from, to: end.ceil_div(step) }
    visit(Stretch { steps, day, is_chosen: @days.has(day) and @hours.has(second) })
    from = steps.to
  }
}

// The chosen steps of the whole period, or of one month.
pub data Selection { name: Text, steps: StepSet }

pub fn Schedule.whole(self, step: StepSeconds) -> Selection {
  var steps = StepSet()
  @each_stretch(step, stretch => {
    if stretch.is_chosen { steps.add(stretch.steps) }
  })

  Selection { name: "all", steps }
}

// Returns each month in which a step starts, chosen or not, oldest first. Months can interleave,
// since some zones' clocks have gone back past midnight.
pub fn Schedule.by_month(self, step: StepSeconds) -> List<Selection> {
  var months = Map<(Int, Int), StepSet>()
  @each_stretch(step, stretch => {
    edit steps = months.get_or_insert(year_and_month(stretch.day), StepSet())
    if stretch.is_chosen { steps.add(stretch.steps) }
  })

  months.entry_list().sorted_by(entry => entry.key).map(entry => {
    (year, month) = entry.key
    Selection { name: "{year}-{month.zero_pad(2)}", steps: entry.value }
  })
}

fn year_and_month(day: Int) -> (Int, Int) {
  // East of Greenwich, the last hours of 9999 are on the day after the last Date.
  date = time.Date.from_day_number(time.DayNumber.of(day) else return (10_000, 1))
  (date.year, date.month)
}
