// The figures above the chart, and the grid of the week's blocks of hours below it.
import locale
import messages { translate }
import ../../share/summary { Summary }
import ./causes { Cause, CauseMark, cause_name }
import ./figures { block_hours }
import ./words

pub view Totals(summaries: List<Summary>) {
  live without_crew = figures.count_without_crew(summaries)
  live shortage = figures.main_shortage(summaries)
  live causes = @shortage.causes

  <dl class="stats">
    <div>
      <dt>{translate("Callouts")}</dt>
      <dd>{summaries.size}</dd>
      <dd>{say(:confirmed(figures.count_confirmed(summaries)))}</dd>
    </div>
    <div><dt>{translate("Half had a crew within")}</dt><dd>{median_text(summaries)}</dd></div>
    <div>
      <dt>{translate("Never had a full crew")}</dt>
      <dd>
        "{@without_crew} "
        <small>{locale.percent(F64(@without_crew) / F64(max(summaries.size, 1)))}</small>
      </dd>
      <dd>{say(:certain(figures.count_certain(summaries)))}</dd>
    </div>
    <div>
      <dt>{translate("Most often waiting for")}</dt>
      <dd class="causes" class.tied={@causes.size > 1}>
        for cause in @causes key cause {
          <span><CauseMark cause={cause}/>{cause_name(cause)}</span>
        }
        if @causes.is_empty() {
          "–"
        } else {
          <small>{say(:share(@shortage.count, summaries.size))}</small>
        }
      </dd>
    </div>
  </dl>
}

fn median_text(summaries: [Summary]) -> Text {
  if figures.median(summaries) is some(minutes) {
    words.minutes(minutes)
  } else {
    translate("Most had none")
  }
}

pub view BlockGrid(summaries: List<Summary>) {
  <table class="blocks">
    <thead>
      <tr>
        <td></td>
        for hour in 0..24 by block_hours {
          <th scope="col">"{hour.zero_pad(2)}–{(hour + block_hours).zero_pad(2)}h"</th>
        }
      </tr>
    </thead>
    <tbody>
      for weekday in 1..=7 {
        <tr>
          <th scope="row">{locale.weekday_name(weekday, short: true)}</th>
          for hour in 0..24 by block_hours {
            <Block summaries={figures.in_block(summaries, weekday, hour)}/>
          }
        </tr>
      }
    </tbody>
  </table>
}

view Block(summaries: List<Summary>) {
  live causes = figures.main_shortage(summaries).causes
  live tint: Cause = if @causes is [cause] { cause } else { :nobody }
  live is_weak = figures.median(summaries) is none
  live with_crew = summaries.size - figures.count_without_crew(summaries)

  if summaries.is_empty() {
    <td class="unused"></td>
  } else {
    <td class="cause-{@tint.name}" class.weak={@is_weak}>
      <div class="top">
        <strong>{median_text(summaries)}</strong>
        for cause in @causes key cause {
          <span role="img" aria-label={cause_name(cause)} data-tip={cause_name(cause)}>
            <CauseMark cause={cause}/>
          </span>
        }
      </div>
      <small>{say(:crewed(@with_crew, summaries.size))}</small>
    </td>
  }
}

table Say                        | text: Literal? {
  crewed(count: Int, total: Int) | `{count} of {total} had a crew`
  share(count: Int, total: Int)  | `{count} of {total}`
  confirmed(count: Int)          | `{count} confirmed`
  certain(count: Int)            | `{count} for certain`
}

Say is translated
