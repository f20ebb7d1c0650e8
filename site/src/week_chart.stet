// The chart of the week: a panel for each weekday, with the time of day across and the minutes to a
// full crew going up. Callouts that never had one are in a lane above.
import browser
import locale
import messages { translate }
import ../../share/summary { Summary, status_of }
import ./causes { Cause, CauseMark, cause_name, cause_of, explain }
import ./spread { Plot, Point }
import ./status_views { status_name }
import ./week { Dot, Scale }
import ./words

pub view WeekChart(summaries: List<Summary>) {
  var highlighted: Cause? = none
  live scale = week.scale_for(summaries)
  live is_capped = summaries.any(it => (it.verdict.minute else 0) > @scale.top)

  // A cause that has left the legend can't be switched off there, so it stops counting.
  live shown = if summaries.any(it => cause_of(it.verdict) == @highlighted) {
    @highlighted
  } else {
    none
  }

  var on_screen: Plot? = none
  var is_printing = false
  live plot = if @is_printing { on_paper } else { @on_screen else on_paper }
  live dot_width = (spread.gap * 1440).ceil_div(@plot.width)

  // The first measurement comes before anything is painted, so there's no need to place dots twice.
  live placed = if @is_printing or @on_screen is not none { summaries } else { [] }

  // The plots are all one size.
  fn follow_size(panels: HTMLElement) {
    first = panels.query_selector(".plot") else panic("there are seven")
    ResizeObserver(entries => @on_screen = size_of(entries[0].content_rect)).observe(first)
    window.on_beforeprint(_ => @is_printing = true)
    window.on_afterprint(_ => @is_printing = false)
  }

  <Legend summaries={summaries} highlighted={@shown} on.pick={@highlighted = value}/>
  <StatusLegend/>
  <div class="week" on.mount={follow_size(element)}>
    for weekday in 1..=7 {
      <DayPanel
        weekday={weekday}
        dots={week.dots_on(weekday, @placed, @scale, @dot_width)}
        plot={@plot}
        scale={@scale}
        is_capped={@is_capped}
        highlighted={@shown}
      />
    }
  </div>
}

// Nothing can be measured while a page is being printed. This fits on small paper, and on a larger
// sheet dots are only further apart.
const on_paper = Plot { width: 360, height: 112 }

// A plot's size inside its borders. Dots grow with the text, so this is in sixteenths of a rem.
fn size_of(plot: DOMRectReadOnly) -> Plot {
  font_size = window.get_computed_style(document.document_element).font_size
  rem = font_size.strip_suffix("px")?.to_float() else panic("a computed size is in pixels")
  (width, height) = (plot.width * 16.0 / rem, plot.height * 16.0 / rem)
  Plot {
    width: width.floor().to_int_clamped(1, 9999),
    height: height.floor().to_int_clamped(1, 9999),
  }
}

view Legend(summaries: List<Summary>, highlighted: Cause?, on.pick: Cause?) {
  <div class="legend" role="group" aria-label={translate("Waiting for")}>
    <span class="muted">{translate("Waiting for")}</span>
    for cause in Cause.all key cause {
      count = summaries.count(it => cause_of(it.verdict) == cause)
      if count == 0 { continue }
      <button
        class="ghost small"
        aria-pressed={highlighted == cause}
        on.click={on.pick(if highlighted == cause { none } else { cause })}
      >
        <CauseMark cause={cause}/>
        <span>{cause_name(cause)}</span>
        <strong>{count}</strong>
      </button>
    }
  </div>
}

view StatusLegend() {
  <ul class="status-legend">
    <li><span class="sample"></span>{translate("Solid: confirmed by the attendance list")}</li>
    <li>
      <span class="sample provisional"></span>
      {translate(
        "Striped: provisional, with no list yet, someone awaited or an arrival out of date"
      )}
    </li>
  </ul>
}

view DayPanel(
  weekday: Int,
  dots: List<Dot>,
  plot: Plot,
  scale: Scale,
  is_capped: Bool,
  highlighted: Cause?,
) {
  live lane = dots.filter(dot => dot.up is none)
  live plotted = dots.filter(dot => dot.up is not none)
  live shifts = shifts_in(plot, @plotted)

  <div class="day" role="group" aria-label={locale.weekday_name(weekday)}>
    <h3>{locale.weekday_name(weekday)}</h3>
    <div class="lane" style.--layers="{(@lane.map(dot => dot.layer).max() else 0) + 1}">
      <span class="axis">{translate("No full crew")}</span>
      for dot in @lane key dot.summary.id { <DotLink dot={dot} highlighted={highlighted}/> }
    </div>
    <div class="plot">
      for minutes in 0..=scale.top by scale.step {
        <div class="level" style.bottom="{F64(minutes * 100) / F64(scale.top)}%">
          <span class="axis">
            if is_capped and minutes == scale.top {
              "{minutes}+ min"
            } else {
              {words.minutes(minutes)}
            }
          </span>
        </div>
      }
      for i, dot in @plotted key dot.summary.id {
        <DotLink dot={dot} highlighted={highlighted} shift={@shifts[i]}/>
      }
    </div>
    <div class="hours" aria-hidden="true">
      for hour in 0..24 by 6 { <span>"{hour.zero_pad(2)}h"</span> }
    </div>
  </div>
}

// How far a dot is moved off its neighbors, in percent of the plot.
data Shift { across: F64 = 0.0, up: F64 = 0.0 }

fn shifts_in(plot: Plot, dots: [Dot]) -> List<Shift> {
  (width, height) = (F64(plot.width), F64(plot.height))
  points = dots.map(dot => Point {
    x: (dot.across * width / 100.0).to_int_clamped(0, plot.width),
    y: ((dot.up else panic("it's on the axis")) * height / 100.0).to_int_clamped(0, plot.height),
  })

  drawn = spread.places(points, plot)
  List.filled_by(dots.size, i => Shift {
    across: F64(drawn[i].x) * 100.0 / width - dots[i].across,
    up: F64(drawn[i].y) * 100.0 / height - (dots[i].up else 0.0),
  })
}

view DotLink(dot: Dot, highlighted: Cause?, shift: Shift = Shift {}) {
  live cause = cause_of(dot.summary.verdict)
  live status = status_of(dot.summary.outlook)
  live lines = [
    words.when(dot.summary.details),
    words.what(dot.summary.details),
    words.headline(dot.summary.verdict),
    status_name(@status),
    explain(@cause),
  ]

  <a
    class="dot"
    class.provisional={@status is :provisional}
    class.faded={highlighted is not none and highlighted != @cause}
    href="/callouts/{dot.summary.id}"
    aria-label={@lines.join(". ")}
    data-tip={@lines.join("\n")}
    style.--across="{dot.across.round_to(2)}%"
    style.--up="{(dot.up else 0.0).round_to(2)}%"
    style.--layer="{dot.layer}"
    style.--shift-across="{shift.across.round_to(2)}%"
    style.--shift-up="{shift.up.round_to(2)}%"
  >
    <span class="face"><CauseMark cause={@cause}/></span>
  </a>
}
