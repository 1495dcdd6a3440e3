// The readings that reach the house over the months, and each loss in turn.
import locale
import ../garden
import ../playback { Span }
import ../rules/losses { Loss }
import ../rules/timeline { Band, bands_of, month_marks }
import ../selection
import ./words

const color_count = 6

pub view Timeline() {
  live total = garden.network.sensors.sum(it => it.rate())

  <figure>
    <div
      class="chart"
      role="img"
      aria-label="The readings that reach the house. Each loss is listed below."
    >
      for band in bands_of(garden.losses) { <BandBar band={band} total={@total}/> }
      <div class="past" style.width="{along(playback.day)}%"></div>
    </div>
    <div class="months" aria-hidden="true">
      for day in month_marks(garden.network.date, playback.last_day) {
        <span style.left="{along(day)}%">{month_label(day)}</span>
      }
    </div>
    <figcaption>
      <p class="hint">
        "Readings that reach the house if no battery is changed. A thicker band is a sensor that reports more often."
      </p>
      <select aria-label="Look ahead" value={playback.span} on.change={playback.set_span(value)}>
        for span in Span.all { <option value={span.name}>{span.label}</option> }
      </select>
    </figcaption>
  </figure>
  <ol class="losses">
    for number, loss in garden.losses key loss.culprit.id { <LossRow loss={loss} number={number}/> }
  </ol>
}

view BandBar(band: Band, total: Int) {
  <div
    class="band color-{band.loss_number % color_count}"
    class.selected={band.id == selection.id}
    data-tip={garden.network.name(band.id)}
    style.bottom="{percent(band.below, total)}%"
    style.height="{percent(band.rate, total)}%"
    style.width="{along(band.silent_day)}%"
  >
    <span>{garden.network.name(band.id)}</span>
  </div>
}

view LossRow(loss: Loss, number: Int) {
  <li class="color-{number % color_count}" class.passed={loss.day <= playback.day}>
    <button class="link" on.click={playback.go_to(loss.day)}>{words.failure_date(loss.day)}</button>
    <span>
      <b>{loss.culprit.name}</b>
      {words.fault_after_name(loss.fault)}
      if not loss.cut_off.is_empty() { ", cutting off {words.names(loss.cut_off)}" }
    </span>
    <small>"−{words.messages(loss.rate())} a day"</small>
  </li>
}

fn percent(part: Int, whole: Int) -> F64 { (F64(part) * 10_000.0 / F64(whole)).round() / 100.0 }

fn along(day: Int) -> F64 { percent(min(day, playback.last_day), playback.last_day) }

fn month_label(day: Int) -> Text {
  date = garden.network.date_of(day)
  if date.month == 1 { "{date.year}" } else { locale.date(date, :short_month) }
}
