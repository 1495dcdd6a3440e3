// Lays the tree out on a grid. Each hop is a column, and each sensor at a tip has a row of its own.
import ./sensor { Id, Sensor, house }

pub data Cell { column: Int, row: F64 }
pub data Layout { cells: Map<Id, Cell> = Map(), last_column: Int = 0, rows: Int = 0 }

pub fn lay_out(sensors: [Sensor]) -> Layout {
  var layout = Layout {}
  layout.place(sensors, house, 0)
  layout
}

// A relay goes in the middle of the rows that its branch takes.
fn Layout.place(edit self, sensors: [Sensor], id: Id, column: Int) {
  first_row = @rows
  for sensor in sensors {
    if sensor.relay == id { @place(sensors, sensor.id, column + 1) }
  }

  @rows = max(@rows, first_row + 1)
  @last_column = max(@last_column, column)
  @cells[id] = Cell { column, row: F64(first_row + @rows - 1) / 2.0 }
}
