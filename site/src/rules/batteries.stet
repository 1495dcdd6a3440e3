// The kinds of battery, in the menu's order, with the usual capacity of each.
import json { Json }
import ./sensor { Capacity }

pub table Battery | label: Str   | mah: Capacity? {
  cr2032          | "CR2032"     | 220
  cr2450          | "CR2450"     | 600
  aaa             | "AAA pair"   | 1000
  cr123a          | "CR123A"     | 1500
  aa              | "AA pair"    | 2400
  lithium_ion     | "18650 cell" | 3000
  c               | "C pair"     | 7000
  d               | "D pair"     | 15_000
  other           | "Other"      | none
}

pub Battery is Json

// How a battery of this kind and capacity reads, wherever it shows.
pub fn Battery.description(self, mah: Capacity) -> Text {
  capacity = "{mah.with_commas()} mAh"
  usual = @mah else return capacity
  if mah == usual { @label } else { "{@label} ({capacity})" }
}

test "two batteries read the same only if they're the same kind and capacity" (extra: Capacity) {
  capacities = Set.of(Battery.all.filter_map(it => it.mah) + [extra]).keys()
  descriptions = Battery.all.flat_map(kind => capacities.map(mah => kind.description(mah)))
  expect Set.of(descriptions).size == descriptions.size
}
