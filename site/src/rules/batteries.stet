// Common batteries, with a typical capacity for each.
import ./sensor { Capacity }

pub table Battery | label: Str   | mah: Capacity {
  cr2032          | "CR2032"     | 220
  cr2450          | "CR2450"     | 600
  aaa             | "AAA pair"   | 1000
  cr123a          | "CR123A"     | 1500
  aa              | "AA pair"    | 2400
  lithium_ion     | "18650 cell" | 3000
  c               | "C pair"     | 7000
  d               | "D pair"     | 15_000
}

pub fn battery_with(mah: Capacity) -> Battery? { Battery.all.first_where(it => it.mah == mah) }
