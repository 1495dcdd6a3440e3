// The tabs beside the outline.
import widgets/tabs
import ./links { Links }

table Tab | label: Str {
  links   | "Links"
}

pub view Details() {
  var selected = Tab.links

  <section class="panel details">
    <tabs.Tabs
      id="details"
      aria-label="Details"
      items={Tab.all}
      selected={@selected}
      on.select={@selected = value}
    >
      view label(tab) { {tab.label} }
    </tabs.Tabs>
    <tabs.Panel id="details" class="pile">
      match @selected {
        :links => <Links/>
      }
    </tabs.Panel>
  </section>
}
