import tzdata

fn days_in(text: Str) -> Text? { Days.read(text).map(days => "{days}") }

test days_in {
  "mon-fri"     => "mon,tue,wed,thu,fri"
  "wed,sat-mon" => "mon,wed,sat,sun"
  "tue-mon"     => "mon,tue,wed,thu,fri,sat,sun"
  "sun-sun,sun" => "sun"
}

test "bad days and hours are refused" {
  for text in ["", "mon,", "-fri", "mon-", "mon-wed-fri", "monday", "Mon", "mon, tue", "1-5"] {
    expect Days.read(text) is none
  }

  for text in [
    "", "08:00", "8:00-15:00", "08:00-08:00", "00:00-00:00", "24:00-24:00", "24:00-02:00",
    "08:00-24:01", "08:60-10:00", "08:00:30-09:00", "08:00-09:00-10:00", "+8:00-09:00",
  ] {
    expect Hours.read(text) is none
  }
}

test "hours are read to the minute" {
  text = each("00:00-24:00", "08:00-15:30", "22:00-02:00", "23:59-00:00")
  expect Hours.read(text).map(hours => "{hours}") == text
}

fn seconds_at(text: Str) -> Int { (time.parse(text) else panic("not a time")).seconds() }

fn schedule(name: Str, from: Str, to: Str, hours: Str = "00:00-24:00") -> Schedule {
  Schedule {
    period: Period { from: seconds_at(from), to: seconds_at(to) },
    zone: tzdata.load(name) else panic("not a zone"),
    hours: Hours.read(hours) else panic("not hours"),
  }
}

fn Schedule.counts(self, step: StepSeconds) -> List<Text> {
  @by_month(step).map(month => "{month.name} {month.steps.count()}")
}

test "a repeated hour counts twice, and a skipped one doesn't count" {
  fall = schedule("America/Chicago", "2026-11-01T00:00:00Z", "2026-11-02T00:00:00Z", "01:00-02:00")
  expect fall.counts(300) == ["2026-10 0", "2026-11 24"]

  spring =
    schedule("America/Chicago", "2026-03-08T00:00:00Z", "2026-03-09T00:00:00Z", "02:00-03:00")
  expect spring.counts(300) == ["2026-03 0"]
}

test "months are in order even if the clocks go back into the one before" {
  // At 00:01 on the first of November, it became 23:01 in October again.
  night = schedule("America/St_Johns", "2009-11-01T02:30:00Z", "2009-11-01T04:00:00Z")
  expect night.counts(60) == ["2009-10 59", "2009-11 31"]
}

test "the first and last times that can be typed have their months" {
  expect schedule("America/Chicago", "1970-01-01T00:00:00Z", "1970-01-02T00:00:00Z").counts(3600)
    == ["1969-12 6", "1970-01 18"]
  expect schedule("Asia/Tokyo", "9999-12-31T00:00:00Z", "9999-12-31T23:59:59Z").counts(3600)
    == ["9999-12 15", "10000-01 9"]
}

// Each is a day or so before the zone's clocks change.
table Change       | zone: Str             | eve: Str {
  hour_back        | "America/Chicago"     | "2026-10-31T00:00:00Z"
  hour_on          | "Europe/Berlin"       | "2024-03-30T00:00:00Z"
  half_hour_back   | "Australia/Lord_Howe" | "2018-03-30T12:00:00Z"
  back_a_month     | "America/St_Johns"    | "2009-10-31T00:00:00Z"
  skipped_midnight | "America/Asuncion"    | "2023-09-30T00:00:00Z"
  skipped_day      | "Pacific/Apia"        | "2011-12-29T00:00:00Z"
  odd_seconds      | "Africa/Monrovia"     | "1972-01-06T00:00:00Z"
}

type Minute = Int where 0 <= it < 1440

test "the steps are those that a look at the clock for each would choose" (
  change: Change,
  days: Days,
  opens: Minute,
  extra_minutes: Minute,
  delay: u16,
) {
  step = each(60, 420, 3600)
  from = seconds_at(change.eve) + delay
  closes = (opens + extra_minutes) % 1440 + 1
  plan = Schedule {
    period: Period { from, to: from + 3 * day_seconds },
    zone: tzdata.load(change.zone) else panic("not a zone"),
    days,
    hours: if opens == closes { Hours {} } else { Hours { from: 60 * opens, to: 60 * closes } },
  }

  var all = StepSet(), months = Map<Text, StepSet>()
  for number in from / step..=plan.period.to / step {
    if not (from <= number * step < plan.period.to) { continue }
    clock = plan.zone.to_local(Moment.from_seconds(number * step))
    edit month = months.get_or_insert("{clock.date.year_month()}", StepSet())
    minutes_open = (60 * clock.time.hour + clock.time.minute - opens).floor_mod(1440)
    if days.is_chosen[clock.date.weekday() - 1] and minutes_open <= extra_minutes {
      all.add(Run { from: number, to: number + 1 })
      month.add(Run { from: number, to: number + 1 })
    }
  }

  expect plan.whole(step) == Selection { name: "all", steps: all }
  expect plan.by_month(step) == months.map((name, steps) => Selection { name, steps })
}
