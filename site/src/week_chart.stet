// The chart of the week: a panel for each weekday, with the time of day across and the minutes to a
// full crew going up. Callouts that never had one are in a lane above.
import locale
import messages { translate }
import ../../share/summary { Summary, status_of }
import ./causes { Cause, Mark, cause_name, cause_of, explain }
import ./spread { Plot, Point }
import ./status_views { status_name }
import ./week { Dot, Scale }
import ./words

pub view WeekChart(summaries: List<Summary>) {
  var highlighted: Cause? = none
  live scale = week.scale_for(summaries)
  live is_capped = summaries.any(it => (it.verdict.minute else 0) > @scale.top)

  // A cause that has left the legend can't be switched off there, so it stops counting.
  live shown = if summaries.any(it => cause_of(it.verdict) == @highlighted) {
    @highlighted
  } else {
    none
  }

  <Legend summaries={summaries} highlighted={@shown} on.pick={@highlighted = value}/>
  <StatusLegend/>
  <div class="week">
    for weekday in 1..=7 {
      <DayPanel
        weekday={weekday}
        dots={week.dots_on(weekday, summaries, @scale)}
        scale={@scale}
        is_capped={@is_capped}
        highlighted={@shown}
      />
    }
  </div>
}

view Legend(summaries: List<Summary>, highlighted: Cause?, on.pick: Cause?) {
  <div class="legend" role="group" aria-label={translate("Waiting for")}>
    <span class="muted">{translate("Waiting for")}</span>
    for cause in Cause.all key cause {
      count = summaries.count(it => cause_of(it.verdict) == cause)
      if count == 0 { continue }
      <button
        class="ghost small"
        aria-pressed={highlighted == cause}
        on.click={on.pick(if highlighted == cause { none } else { cause })}
      >
        <Mark cause={cause}/>
        <span>{cause_name(cause)}</span>
        <strong>{count}</strong>
      </button>
    }
  </div>
}

view StatusLegend() {
  <ul class="status-legend">
    <li><span class="sample"></span>{translate("Solid: confirmed by the attendance list")}</li>
    <li>
      <span class="sample provisional"></span>
      {translate(
        "Striped: provisional, with no list yet, someone awaited or an arrival out of date"
      )}
    </li>
  </ul>
}

view DayPanel(weekday: Int, dots: List<Dot>, scale: Scale, is_capped: Bool, highlighted: Cause?) {
  live lane = dots.filter(dot => dot.up is none)
  live plotted = dots.filter(dot => dot.up is not none)
  live wide_shifts = shifts_in(:wide, @plotted)
  live phone_shifts = shifts_in(:phone, @plotted)

  <div class="day" role="group" aria-label={locale.weekday_name(weekday)}>
    <h3>{locale.weekday_name(weekday)}</h3>
    <div class="lane" style.--layers="{(@lane.map(dot => dot.layer).max() else 0) + 1}">
      <span class="axis">{translate("No full crew")}</span>
      for dot in @lane key dot.summary.id { <DotLink dot={dot} highlighted={highlighted}/> }
    </div>
    <div class="plot">
      for minutes in 0..=scale.top by scale.step {
        <div class="level" style.bottom="{F64(minutes * 100) / F64(scale.top)}%">
          <span class="axis">
            if is_capped and minutes == scale.top {
              "{minutes}+ min"
            } else {
              {words.minutes(minutes)}
            }
          </span>
        </div>
      }
      for i, dot in @plotted key dot.summary.id {
        <DotLink
          dot={dot}
          highlighted={highlighted}
          wide={@wide_shifts[i]}
          phone={@phone_shifts[i]}
        />
      }
    </div>
    <div class="hours" aria-hidden="true">
      for hour in 0..24 by 6 { <span>"{hour.zero_pad(2)}h"</span> }
    </div>
  </div>
}

// How far a dot is moved off its neighbors, in percent of the plot.
data Shift { across: F64 = 0.0, up: F64 = 0.0 }

fn shifts_in(plot: Plot, dots: [Dot]) -> List<Shift> {
  (width, height) = (F64(plot.width), F64(plot.height))
  points = dots.map(dot => Point {
    x: (dot.across * width / 100.0).to_int_clamped(0, plot.width),
    y: ((dot.up else panic("it's on the axis")) * height / 100.0).to_int_clamped(0, plot.height),
  })

  spread.shifts(points, plot)
    .map(it => Shift { across: F64(it.x) * 100.0 / width, up: F64(it.y) * 100.0 / height })
}

// The style sheet picks the shift that suits the window.
view DotLink(dot: Dot, highlighted: Cause?, wide: Shift = Shift {}, phone: Shift = Shift {}) {
  live cause = cause_of(dot.summary.verdict)
  live status = status_of(dot.summary.outlook)
  live lines = [
    words.when(dot.summary.details),
    words.what(dot.summary.details),
    words.headline(dot.summary.verdict),
    status_name(@status),
    explain(@cause),
  ]

  <a
    class="dot"
    class.provisional={@status is :provisional}
    class.faded={highlighted is not none and highlighted != @cause}
    href="/callouts/{dot.summary.id}"
    aria-label={@lines.join(". ")}
    data-tip={@lines.join("\n")}
    style.--across="{dot.across.round_to(1)}%"
    style.--up="{(dot.up else 0.0).round_to(1)}%"
    style.--layer="{dot.layer}"
    style.--wide-across="{wide.across.round_to(1)}%"
    style.--wide-up="{wide.up.round_to(1)}%"
    style.--phone-across="{phone.across.round_to(1)}%"
    style.--phone-up="{phone.up.round_to(1)}%"
  >
    <Mark cause={@cause}/>
  </a>
}
