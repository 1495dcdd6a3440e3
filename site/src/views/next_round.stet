// The next round, where she marks the batteries that she has changed.
import locale
import ../garden
import ../rules/schedule { Round }
import ../rules/sensor { Id }
import ./battery_change { BatteryChange }
import ./words

pub view NextRound(round: Round) {
  var times_marked = 0

  // Her day and ticks for one round aren't kept for the next, even if it reads the same, or for
  // another garden's.
  <Checklist
    key="{garden.network.id} {@times_marked} {round.date} {words.names(round.sensors)}"
    round={round}
    on.mark={@times_marked += 1}
  />
}

pub view NoRound() {
  <p class="next-round">"No battery needs changing in these twelve months."</p>
}

view Checklist(round: Round, on.mark) {
  var unticked = Set<Id>()

  when = if round.date == garden.network.date {
    "Due today"
  } else {
    locale.date(round.date, :full)
  }

  <div class="next-round">
    <p><b>"{when}: "</b> {words.names(round.sensors)}</p>
    <div class="ticks" role="group" aria-label="Batteries to mark">
      for sensor in round.sensors {
        <label>
          <input
            type="checkbox"
            checked={not @unticked.has(sensor.id)}
            on.change={
              if checked { @unticked.swap_remove(sensor.id) } else { @unticked.add(sensor.id) }
            }
          />
          {sensor.name}
        </label>
      }
    </div>
    <BatteryChange
      sensors={round.sensors.filter(it => not @unticked.has(it.id))}
      label="Mark as changed"
      on.mark={on.mark()}
    />
  </div>
}
