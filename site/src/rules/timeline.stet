// What the timeline shows: a band for each sensor's readings, and the months.
import time { Date }
import ./losses { Loss }
import ./sensor { Id }

// A band is as thick as its sensor's rate, and lies on `below` readings from the others.
pub data Band { key id: Id, rate: Int, below: Int, silent_day: Int, loss_number: Int }

// The longest-lived are at the bottom, so the top edge of the pile is the readings that arrive.
pub fn bands_of(losses: [Loss]) -> List<Band> {
  var bands = List<Band>(), below = 0
  for loss_number, loss in reverse losses {
    for it in [loss.culprit] + loss.cut_off {
      bands.push(Band { id: it.id, rate: it.rate(), below, silent_day: loss.day, loss_number })
      below += it.rate()
    }
  }

  bands
}

// Up to six days, evenly spaced, that each begin a month.
pub fn month_marks(start: Date, last_day: Int) -> List<Int> {
  months_apart = [1, 2, 3, 6, 12, 24, 60].first_where(it => last_day <= it * 30 * 6) else 120
  var marks = List<Int>()
  for months in 1..=last_day / 28 + 1 {
    first = start.with_day(1).plus_months(months) else break
    day = Int(first.day_number()) - start.day_number()
    if day <= last_day and (Int(first.year) * 12 + first.month - 1) % months_apart == 0 {
      marks.push(day)
    }
  }

  marks
}

expect month_marks(Date { year: 2027, month: 1, day: 8 }, 90) == [24, 52, 83]
expect month_marks(Date { year: 2027, month: 1, day: 8 }, 1500) == [358, 724, 1089, 1454]
