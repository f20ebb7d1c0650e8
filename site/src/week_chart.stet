// The chart of the week: a panel for each weekday, with the time of day across and the minutes to a
// full crew going up. Callouts that never had one are in a lane above.
import browser
import locale
import messages { translate }
import ../../share/summary { Summary, status_of }
import ./causes { Cause, CauseMark, cause_name, cause_of, explain }
import ./plot_size { plot_size }
import ./spread { Plot }
import ./status_views { status_name }
import ./week { AxisDot, LaneDot, Scale }
import ./words

pub view WeekChart(summaries: List<Summary>) {
  var highlighted: Cause? = none
  live scale = week.scale_for(summaries)
  live is_capped = summaries.any(it => (it.verdict.minute else 0) > @scale.top)

  // A cause that has left the legend can't be switched off there, so it stops counting.
  live shown = if summaries.any(it => cause_of(it.verdict) == @highlighted) {
    @highlighted
  } else {
    none
  }

  live size = plot_size()

  // The plots are all one size.
  fn measure(panels: HTMLElement) {
    @size.follow(panels.query_selector(".plot") else panic("there are seven"))
  }

  <Legend summaries={summaries} highlighted={@shown} on.pick={@highlighted = value}/>
  <StatusLegend/>
  <div class="week" on.mount={measure(element)}>
    for weekday in 1..=7 {
      <DayPanel
        weekday={weekday}
        summaries={summaries}
        plot={@size.plot}
        scale={@scale}
        is_capped={@is_capped}
        highlighted={@shown}
      />
    }
  </div>
}

view Legend(summaries: List<Summary>, highlighted: Cause?, on.pick: Cause?) {
  <div class="legend" role="group" aria-label={translate("Waiting for")}>
    <span class="muted">{translate("Waiting for")}</span>
    for cause in Cause.all key cause {
      count = summaries.count(it => cause_of(it.verdict) == cause)
      if count == 0 { continue }
      <button
        class="ghost small"
        aria-pressed={highlighted == cause}
        on.click={on.pick(if highlighted == cause { none } else { cause })}
      >
        <CauseMark cause={cause}/>
        <span>{cause_name(cause)}</span>
        <strong>{count}</strong>
      </button>
    }
  </div>
}

view StatusLegend() {
  <ul class="status-legend">
    <li><span class="sample"></span>{translate("Solid: confirmed by the attendance list")}</li>
    <li>
      <span class="sample provisional"></span>
      {translate(
        "Striped: provisional, with no list yet, someone awaited or an arrival out of date"
      )}
    </li>
  </ul>
}

// There are no dots until the plot has been measured, so that they aren't placed twice.
view DayPanel(
  weekday: Int,
  summaries: List<Summary>,
  plot: Plot?,
  scale: Scale,
  is_capped: Bool,
  highlighted: Cause?,
) {
  live lane: List<LaneDot> = if plot is some(size) {
    week.lane_dots(weekday, summaries, size)
  } else {
    []
  }

  live on_axis = week.axis_dots(weekday, summaries, scale)

  <div class="day" role="group" aria-label={locale.weekday_name(weekday)}>
    <h3>{locale.weekday_name(weekday)}</h3>
    <div class="lane" style.--layers="{(@lane.map(dot => dot.layer).max() else 0) + 1}">
      <span class="axis">{translate("No full crew")}</span>
      for dot in @lane key dot.summary.id {
        <DotLink
          summary={dot.summary}
          highlighted={highlighted}
          style.--across="{dot.across.round_to(2)}%"
          style.--layer="{dot.layer}"
        />
      }
    </div>
    <div class="plot">
      for minutes in 0..=scale.top by scale.step {
        <div class="level" style.bottom="{F64(minutes * 100) / F64(scale.top)}%">
          <span class="axis">
            if is_capped and minutes == scale.top {
              "{minutes}+ min"
            } else {
              {words.minutes(minutes)}
            }
          </span>
        </div>
      }
      if plot is some(size) {
        <AxisDots dots={@on_axis} plot={size} highlighted={highlighted}/>
      }
    </div>
    <div class="hours" aria-hidden="true">
      for hour in 0..24 by 6 { <span>"{hour.zero_pad(2)}h"</span> }
    </div>
  </div>
}

view AxisDots(dots: List<AxisDot>, plot: Plot, highlighted: Cause?) {
  live shifts = week.shifts(dots, plot)

  for i, dot in dots key dot.summary.id {
    <DotLink
      summary={dot.summary}
      highlighted={highlighted}
      style.--across="{dot.across.round_to(2)}%"
      style.--up="{dot.up.round_to(2)}%"
      style.--shift-across="{@shifts[i].across.round_to(2)}%"
      style.--shift-up="{@shifts[i].up.round_to(2)}%"
    />
  }
}

view DotLink(summary: Summary, highlighted: Cause?, ...a) {
  live cause = cause_of(summary.verdict)
  live status = status_of(summary.outlook)
  live lines = [
    words.when(summary.details),
    words.what(summary.details),
    words.headline(summary.verdict),
    status_name(@status),
    explain(@cause),
  ]

  <a
    class="dot"
    class.provisional={@status is :provisional}
    class.faded={highlighted is not none and highlighted != @cause}
    href="/callouts/{summary.id}"
    aria-label={@lines.join(". ")}
    data-tip={@lines.join("\n")}
    ...
  >
    <span class="face"><CauseMark cause={@cause}/></span>
  </a>
}
