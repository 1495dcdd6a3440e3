// The rounds as a file for her calendar app.
import browser
import locale
import ../garden
import ../rules/icalendar { DayEvent }
import ../rules/schedule { Round }
import ./words

pub fn download_rounds(rounds: [Round]) {
  planned = "Planned on {locale.date(garden.today)}"
  events = rounds.map(round => DayEvent {
    date: round.date,
    summary: "Change batteries: {words.names(round.sensors)}",
    description: round.sensors.map(it => "{it.name}: {words.battery(it)}\n").join("") + planned,
  })

  Files.download(File([icalendar.write(events, garden.network.date)], "battery-changes.ics"))
}
