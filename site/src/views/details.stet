// The tabs beside the outline.
import widgets/tabs
import ./battery_calendar { BatteryCalendar }
import ./links { Links }
import ./picture { Picture }
import ./player { Player }
import ./timeline { Timeline }
import ./traffic_table { TrafficTable }

table Tab  | label: Str {
  forecast | "Forecast"
  traffic  | "Traffic"
  links    | "Links"
  calendar | "Calendar"
}

pub view Details() {
  var selected = Tab.forecast

  <section class="panel details">
    <tabs.Tabs
      id="details"
      aria-label="Details"
      items={Tab.all}
      selected={@selected}
      on.select={@selected = value}
    >
      view label(tab) { {tab.label} }
    </tabs.Tabs>
    <tabs.Panel id="details" class="pile">
      match @selected {
        :forecast => {
          <Picture/>
          <Player/>
          <Timeline/>
        }
        :traffic => <TrafficTable/>
        :links => <Links/>
        :calendar => <BatteryCalendar/>
      }
    </tabs.Panel>
  </section>
}
