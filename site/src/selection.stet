// Which sensor she's looking at.
import ./garden
import ./playback
import ./rules/moves { Suggestion }
import ./rules/sensor { Id, house }

pub var id: Id = house

// This is none for the house, or for a sensor that has since gone.
pub live snapshot = playback.snapshots.first_where(it => it.id == @id)

pub fn select(chosen: Id) { @id = chosen }

// The suggestion that she's pointing at, for the picture to sketch.
pub var preview: Suggestion? = none

pub fn set_preview(suggestion: Suggestion?) { @preview = suggestion }

// A suggestion that goes from under the pointer never hears the pointer leave.
task drop_stale_preview {
  restart on garden.network

  @preview = none
}
