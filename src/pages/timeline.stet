// Draws stays and coverage as bars along one axis of years. Widths are percentages, so the bars
// stretch to fit the page while the text keeps its size.
import markup
import /src/coverage { Row, Source }
import /src/history { History }
import /src/spells { Spell }
import /src/volumes { Kind }
import /src/years { Span }
import ./parts

pub type Lane = stay(label: Text, Spell) | records(Kind, List<Row>)

// These are in pixels. A lane has its label above its bar.
const axis_height = 22
const label_height = 18
const bar_height = 18
const lane_height = 42
const chapel_height = 9

const max_ticks = 8
const tick_steps = [1, 2, 5, 10, 25, 50, 100, 250, 500, 1000, 2500]

fn percent(period: Span, years: Int) -> Text {
  "{(F64(years) * 100.0 / F64(period.size())).to_fixed(3)}%"
}

fn ticks(period: Span) -> List<Int> {
  step = tick_steps.first_where(step => period.size() <= step * max_ticks)
    else panic("the last step suits any period")
  var marked = List<Int>()
  for year in period.first.round_up(step)..=period.last by step { marked.push(year) }
  marked
}

fn tick(period: Span, year: Int) -> Html {
  x = percent(period, year - period.first)
  "<text class=\"year\" x=\"{x}\" y=\"12\">{year}</text><line x1=\"{x}\" x2=\"{x}\" y1=\"16\" y2=\"100%\"/>\n"
}

data Bar { years: Span, top: Int, height: Int = bar_height, class: Str, tooltip: Text }

fn Bar.draw(self, period: Span) -> Html {
  (x, width) = (percent(period, @years.first - period.first), percent(period, @years.size()))
  title: Html = "<title>{@years.label()}: {@tooltip}</title>"
  "<rect class=\"{@class}\" x=\"{x}\" width=\"{width}\" y=\"{@top}\" height=\"{@height}\">{title}</rect>\n"
}

// The certain years are drawn over the possible ones, which show around them.
fn stay_bars(period: Span, label: Str, spell: Spell, top: Int) -> List<Bar> {
  var bars = List<Bar>()
  if spell.stay.possible_years(period) is some(years) {
    bars.push(Bar { years, top, class: "possible", tooltip: "{label}, with the doubtful years" })
  }

  for run in spell.certain {
    years = period.clipped(run.first, run.last) else continue
    bars.push(Bar { years, top, class: "certain", tooltip: label })
  }

  bars
}

fn source_bar(
  history: History,
  source: Source,
  years: Span,
  top: Int,
  height: Int,
  mark: Str = "",
) -> Bar {
  shelf = history.shelf(source.place)
  place = "{history.parish_name(source.place)}{mark}"
  first = source.volumes.first()
    else return Bar { years, top, height, class: "gap", tooltip: "{place}, gap" }
  references = source.volumes.map(at => shelf[at].reference).join(", ")
  Bar { years, top, height, class: shelf[first].form.name, tooltip: "{place}, {references}" }
}

// The parishes of a doubtful row share the bar's height. Its chapels are stacked above that.
fn record_bars(history: History, rows: [Row], top: Int) -> List<Bar> {
  var bars = List<Bar>()
  for row in rows {
    for at, chapel in row.chapels {
      above = top - chapel_height * (row.chapels.size - at)
      bars.push(source_bar(history, chapel, row.years, above, chapel_height, parts.chapel_mark))
    }

    for at, source in row.sources {
      (above, below) =
        (bar_height * at / row.sources.size, bar_height * (at + 1) / row.sources.size)
      bars.push(source_bar(history, source, row.years, top + above, below - above))
    }
  }

  bars
}

// The room that a lane needs for chapels, between its label and its bar.
fn Lane.headroom(self) -> Int {
  :records(_, rows) = self else return 0
  chapel_height * (rows.map(row => row.chapels.size).max() else 0)
}

fn draw_lane(history: History, lane: Lane, top: Int) -> Html {
  bar_top = top + label_height + lane.headroom()
  (label, bars) = match lane {
    :stay(name, spell) => (name[..], stay_bars(history.period, name, spell, bar_top))
    :records(kind, rows) => (kind.title, record_bars(history, rows, bar_top))
  }

  "<text x=\"0\" y=\"{top + label_height - 4}\">{label}</text>\n{bars.map(bar => bar.draw(history.period))}"
}

pub fn render(history: History, lanes: [Lane]) -> Html {
  var shapes = ticks(history.period).map(year => tick(history.period, year)), height = axis_height
  for lane in lanes {
    if lane is :stay(_, spell) and spell.stay.possible_years(history.period) is none { continue }
    shapes.push(draw_lane(history, lane, height))
    height += lane_height + lane.headroom()
  }

  """
    <figure class="timeline">
    <svg width="100%" height="{height}" role="img" aria-label="A timeline of the tables below">
    {shapes}</svg>
    <figcaption><span class="tag certain">Certain</span> <span class="tag possible">Doubtful</span>
    {parts.form_tag(:original)} {parts.form_tag(:duplicate)} <span class="tag gap">Gap</span></figcaption>
    </figure>
    """
}
