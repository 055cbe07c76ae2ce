// Ranks the links of a history by how full they were, in each period of a schedule.
import ./block { Block }
import ./catalog { Name, Period }
import ./counter { Speed }
import ./history { History }
import ./meter { StepSeconds }
import ./refusal { Refusal }
import ./schedule { Schedule, Selection }
import ./step_set { Run, StepSet }
import ./usage { Figures, Percent, Threshold }

// What the user asked for. With no link, it's about them all.
pub data Query { schedule: Schedule, percent: Percent, is_monthly: Bool, link: Name? }

// One link in one period. It has no figures if none of the chosen steps was measured.
pub data Row { period: Text, link: Name, speed: Speed, steps: Int, figures: Figures? }

// Shares are compared as fractions, so that only equal ones tie.
fn Row.is_before(self, other: Row) -> Bool {
  mine = @figures.map(figures => figures.p95.high * other.speed) else -1
  theirs = other.figures.map(figures => figures.p95.high * @speed) else -1
  if mine == theirs { @link < other.link } else { mine > theirs }
}

// Only the figures are kept, since a long schedule may have millions of rows with none.
pub type Ranking {
  pub readonly step: StepSeconds,
  periods: List<Selection>,
  links: List<LinkUsage>,
}

// The figures are listed by their period's position.
data LinkUsage { name: Name, speed: Speed, figures: Map<Int, Figures> }

pub fn Ranking.new(history: History, query: Query) -> Ranking {
  catalog = history.catalog
  if query.link is some(name) and catalog.find_link(name) is none {
    fail Refusal.unknown_link("--link {name}")
  }

  step = catalog.grid.step
  periods: List<Selection> = if query.is_monthly {
    query.schedule.by_month(step)
  } else {
    [query.schedule.whole(step)]
  }

  var links = List<LinkUsage>()
  for position, link in catalog.links {
    if query.link is some(name) and name != link.name { continue }
    threshold = Threshold { speed: link.counter.speed, percent: query.percent }
    var figures = Map<Int, Figures>()
    for at, period in periods {
      blocks = needed_blocks(history, position, period.steps)
      if usage.measure(blocks, period.steps, step, threshold) is some(found) { figures[at] = found }
    }

    links.push(LinkUsage { name: link.name, speed: link.counter.speed, figures })
  }

  Ranking { step, periods, links }
}

// A page that can't hold a chosen step isn't read, so it doesn't matter if it's damaged.
fn needed_blocks(history: History, link: Size, chosen: StepSet) -> List<Block> {
  step = history.catalog.grid.step
  span = chosen.span()
  history.blocks_where(
    link,
    Period { from: span.from * step, to: span.to * step },
    page => chosen.has_any(Run { from: page.from / step, to: page.to / step }),
  )
}

pub fn Ranking.each_row<E>(self, visit: fn(Row) fails E) {
  for at, period in @periods {
    steps = period.steps.count()
    var rows = @links.map(link => {
      Row {
        period: period.name,
        link: link.name,
        speed: link.speed,
        steps,
        figures: link.figures.get(at),
      }
    })

    rows.sort_with((row, other) => row.is_before(other))
    for row in rows { visit(row) }
  }
}
