// One day of an option, half an hour to a line, with the temperature of every layer.
import time
import ./control { Control, Heating }
import ./house { House }
import ./readings { Readings }
import ./report { kilowatt_hours }
import ./schedule { ClockTime }
import ./simulation { Minute }
import ./tank { Tank, layer_count }

const minutes_per_line = 30

pub fn show(house: House, control: Control, readings: Readings, date: time.Date) -> Text {
  var text = "{control.name} on {date}: each layer's °C at the end of the half hour\n"
  text.add("From   bottom{"top".pad_start(3 * layer_count - 7)}\n")
  var events = Events {}
  _ = simulation.run(house, control, readings, (minute, heater) => {
    if schedule.day_of(minute.now) != date.day_number() { return }
    events.add(minute)
    elapsed = schedule.minute_of(minute.now) + 1
    if elapsed % minutes_per_line == 0 {
      start = ClockTime { minute: elapsed - minutes_per_line }
      text.add("{start}  {temperatures(heater.tank)}  {events.words()}".trim_end() + "\n")
      events = Events {}
    }
  })

  text
}

fn temperatures(water: Tank) -> Text {
  List.filled_by(layer_count, layer => water.degrees(layer).to_fixed(0).pad_start(2)).join(" ")
}

// What happened in the minutes of one line.
type Events { millilitres: Int = 0, ran_cool: Bool = false, joules: Map<Text, Int> = Map() }

fn Events.add(edit self, minute: Minute) {
  // Every burn of the minute is counted once, under its own source.
  claim every name: Text {
    added = minute.burns.sum(burn => if source(burn.heating) == name { burn.joules() } else { 0 })
    (@joules.get(name) else 0) == ((old @joules).get(name) else 0) + added
  }

  @millilitres += minute.millilitres
  if not minute.is_warm { @ran_cool = true }
  for burn in minute.burns {
    @joules.get_or_insert(source(burn.heating), 0) += burn.joules()
  }
}

fn source(heating: Heating) -> Text { "{heating.element.name} {heating.reason.name}" }

fn Events.words(self) -> Text {
  var parts = List<Text>()
  if @millilitres > 0 {
    parts.push(
      "{(F64(@millilitres) / 1000.0).to_fixed(0)} L{if @ran_cool { " TOO COOL" } else { "" }}"
    )
  }

  for name, joules in @joules {
    parts.push("{name} {kilowatt_hours(joules).to_fixed(2)} kWh")
  }

  parts.join(", ")
}
