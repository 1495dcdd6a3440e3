// The batteries to buy for the rounds of the next `days` days, and what those rounds cost.
import ../garden
import ../rules/schedule { Round, battery_count, plan_without_sharing, shopping_list }

pub view Shopping(rounds: [Round], days: Size) {
  batteries = battery_count(rounds).with_noun("battery", "batteries")

  <div class="totals">
    <p class="shopping">
      <b>"To buy: "</b>
      {shopping_list(rounds).map(it => "{it.count} × {it.battery.description(it.mah)}").join(", ")}
    </p>
    <p class="cost">
      "{rounds.size.with_noun("round", "rounds")} and {batteries}"
      if garden.network.routine.share_days > 0 {
        alone = plan_without_sharing(garden.network, days)
        " ({alone.size.with_commas()} and {battery_count(alone).with_commas()} without sharing)"
      }
    </p>
  </div>
}
