// The fields for when she likes to change batteries.
import ../garden
import ../rules/settings { ChangeDay }

pub view RoutineFields() {
  routine = garden.network.routine

  <label>
    "Change batteries on"
    <select
      value={routine.change_day}
      on.change={garden.change(it => it.routine.change_day = value)}
    >
      for day in ChangeDay.all { <option value={day.name}>{day.label}</option> }
    </select>
  </label>
  <label>
    "Days to spare"
    <input
      inputmode="numeric"
      value={routine.spare_days}
      on.change={garden.change(it => it.routine.spare_days = value)}
    />
  </label>
  <label class="sharing">
    "Days early to share a round"
    <input
      inputmode="numeric"
      value={routine.share_days}
      on.change={garden.change(it => it.routine.share_days = value)}
    />
  </label>
}
