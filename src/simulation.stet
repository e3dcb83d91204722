// Runs one control option through the readings, a minute at a time.
import time
import ./control { Control }
import ./heater { Burn, Heater }
import ./house { House }
import ./readings { Readings }
import ./schedule { minutes_per_day }
import ./showers { Count, Demand }
import ./tariff

// Each option first runs for this long uncounted, on the last days of the readings. It then starts
// with the tank that it would really have, and can't gain by using up a full one.
const warm_up_days = 7

// What happened in a day. Energy is in joules, and the cost is in the tariff's units.
pub data Day {
  solar: Int = 0,
  grid: Int = 0,
  grid_for_cycle: Int = 0,
  delivered: Int = 0,
  lost: Int = 0,
  cost: Int = 0,
  showers: Count = Count {},
  is_cycle_forced: Bool = false,
  is_cycle_overdue: Bool = false,
}

// What happened in a minute, for a caller that wants to watch.
pub data Minute { now: Int, millilitres: Int, is_warm: Bool, burn: Burn? }

// Returns a Day for each day of the readings. `watch` sees the heater after each minute, including
// the uncounted ones before and after those days.
pub fn run(
  house: House,
  control: Control,
  readings: Readings,
  watch: fn(Minute, Heater),
) -> List<Day> {
  // Every shower of every day is counted exactly once.
  claim result.size == readings.day_count()
  claim every index, day in result {
    day.showers.comfortable + day.showers.too_cool
      == house.water.showers.count(shower => shower.days.includes(readings.first_day + index))
  }

  start = readings.first_day - warm_up_days
  var state = State {
    heater: Heater.new(house.heater, house.water.mixer(month_of(start, readings)).mains, start),
    demand: Demand.new(house.water.showers + house.water.other_uses),
  }

  for day in start..readings.first_day { _ = state.run_day(house, control, readings, day, watch) }

  var days = List<Day>()
  for index in 0..readings.day_count() {
    days.push(state.run_day(house, control, readings, readings.first_day + index, watch))
  }

  // A shower may run past the last midnight, so it takes another day to judge them all.
  _ = state.run_day(house, control, readings, readings.end_day(), watch)
  for index in 0..days.size {
    days[index].showers =
      showers.count(house.water.showers, readings.first_day + index, state.cool_minutes)
  }

  days
}

fn month_of(day: Int, readings: Readings) -> time.Month {
  time.Date.from_day_number(readings.recorded_day(day)).month
}

type State { heater: Heater, demand: Demand, cool_minutes: Set<Int> = Set() }

fn State.run_day(
  edit self,
  house: House,
  control: Control,
  readings: Readings,
  day: Int,
  watch: fn(Minute, Heater),
) -> Day {
  // The power that's used is all delivered, lost or stored.
  claim result.solar + result.grid
    == result.delivered + result.lost + @heater.tank.layers.sum() - old @heater.tank.layers.sum()

  month = month_of(day, readings)
  mixer = house.water.mixer(month)
  air = house.water.air(month)
  var totals = Day {}
  for minute in 0..minutes_per_day {
    now = day * minutes_per_day + minute
    millilitres = @demand.at(now)
    delivery = @heater.draw(millilitres, mixer)
    if not delivery.is_warm { @cool_minutes.add(now) }
    totals.delivered += delivery.joules
    totals.lost += @heater.stand(air)

    reading = readings.at(day, minute)
    burn = @heater.run(control, now, reading)
    if burn is some(done) {
      rates = house.tariff.rates(day, minute)
      totals.add(done, tariff.charge(done.heating.watts, done.heating.supply, reading, rates))
    }

    watch(Minute { now, millilitres, is_warm: delivery.is_warm, burn }, @heater)
  }

  totals.is_cycle_overdue = @heater.progress.is_overdue(house.heater.cycle, day)
  totals
}

fn Day.add(edit self, burn: Burn, charge: tariff.Charge) {
  @solar += charge.solar * burn.seconds
  @grid += charge.grid * burn.seconds
  @cost += charge.cost * burn.seconds
  if burn.heating.reason is :cycle {
    @grid_for_cycle += charge.grid * burn.seconds
    @is_cycle_forced = true
  }
}
