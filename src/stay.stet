// The travel dates, and how their nights fall into the hotel's seasons.
import time { Date }
import ./contract { Name, Positive, Season }

// The last night is the one before the departure.
pub data Stay { arrival: Date, departure: Date } where arrival.day_number() < departure.day_number()

// Nights in a row that are all in one season. Prices are worked out a stretch at a time, so a long
// stay takes no longer to quote than a short one.
pub data Stretch { season: Name, first_night: Date, nights: Positive }

pub data NoSeason { night: Date }

// Returns none unless there's at least one night.
pub fn Stay.between(arrival: Date, departure: Date) -> Stay? {
  if arrival.day_number() < departure.day_number() { Stay { arrival, departure } } else { none }
}

// The week that begins on this day, or the calendar's last if that wouldn't fit.
pub fn Stay.week_from(arrival: Date) -> Stay {
  departure = arrival.plus_days(7) else Date { year: 9999, month: 12, day: 31 }
  Stay { arrival: Date.from_day_number(departure.day_number() - 7), departure }
}

pub fn Stay.nights(self) -> Positive { @departure.day_number() - @arrival.day_number() }

// Moves each end by some days.
pub fn Stay.moved(self, arrival_by: Int, departure_by: Int) -> Stay? {
  Stay.between(try @arrival.plus_days(arrival_by), try @departure.plus_days(departure_by))
}

fn covers(season: Season, day: Int) -> Bool {
  season.first_night.day_number() <= day <= season.last_night.day_number()
}

pub fn Stay.stretches(self, seasons: [Season]) -> List<Stretch> {
  claim if succeeds { result.sum(stretch => stretch.nights) == @nights() }

  end = @departure.day_number()
  var stretches = List<Stretch>(), day = @arrival.day_number()
  while day < end {
    invariant day <= end and stretches.sum(stretch => stretch.nights) == day - @arrival.day_number()

    first_night = Date.from_day_number(day)
    season = seasons.first_where(each => covers(each, day))
      else fail NoSeason { night: first_night }
    next = min(end, season.last_night.day_number() + 1)
    stretches.push(Stretch { season: season.name, first_night, nights: next - day })
    day = next
  }

  stretches
}
