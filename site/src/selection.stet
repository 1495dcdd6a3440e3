// Which sensor she's looking at.
import ./playback
import ./rules/sensor { Id, house }

pub var id: Id = house

// This is none for the house, or for a sensor that has since gone.
pub live snapshot = playback.snapshots.first_where(it => it.id == @id)

pub fn select(chosen: Id) { @id = chosen }
