// Which day of the forecast the page is showing.
import ./garden
import ./rules/snapshot { snapshots_on }

pub var day = 0
pub live snapshots = snapshots_on(garden.tree, garden.forecast, @day)
