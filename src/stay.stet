// The travel dates, and how their nights fall into the hotel's seasons.
import time { Date }
import ./contract { Name, Positive, Season }

// The last night is the one before the departure.
pub data Stay { arrival: Date, departure: Date } where arrival.day_number() < departure.day_number()

// Nights in a row that are all in one season. Prices are worked out a stretch at a time, so a long
// stay takes no longer to quote than a short one.
pub data Stretch { season: Name, first_night: Date, nights: Positive }

pub data NoSeason { night: Date }

// Returns none unless there's at least one night.
pub fn Stay.between(arrival: Date, departure: Date) -> Stay? {
  if arrival.day_number() < departure.day_number() { Stay { arrival, departure } } else { none }
}

// Returns none if it would end after the last date that there is.
pub fn Stay.starting(arrival: Date, nights: Positive) -> Stay? {
  claim (result is none) == (arrival.plus_days(nights) is none)
  claim if result is some(stay) { stay.arrival == arrival and stay.nights() == nights }

  Stay.between(arrival, try arrival.plus_days(nights))
}

// The week that begins on this day, or the one that ends on 9999-12-31 if it would end later.
pub fn Stay.week_from(arrival: Date) -> Stay {
  departure = arrival.plus_days(7) else Date { year: 9999, month: 12, day: 31 }
  Stay { arrival: Date.from_day_number(departure.day_number() - 7), departure }
}

pub fn Stay.nights(self) -> Positive { @departure.day_number() - @arrival.day_number() }

// Moves each end by some days.
pub fn Stay.moved(self, arrival_by: Int, departure_by: Int) -> Stay? {
  Stay.between(try @arrival.plus_days(arrival_by), try @departure.plus_days(departure_by))
}

fn covers(season: Season, day: Int) -> Bool {
  season.first_night.day_number() <= day <= season.last_night.day_number()
}

// Whether the night with this day number is in any season.
pub spec fn has_season(seasons: [Season], night: Int) -> Bool {
  any season in seasons {
    season.first_night.day_number() <= night <= season.last_night.day_number()
  }
}

pub spec fn Stay.is_in_season(self, seasons: [Season]) -> Bool {
  every night in @arrival.day_number()..@departure.day_number() { has_season(seasons, night) }
}

pub spec fn Stay.is_first_without_season(self, seasons: [Season], night: Date) -> Bool {
  @arrival.day_number() <= night.day_number() < @departure.day_number()
    and not has_season(seasons, night.day_number())
    and every earlier in @arrival.day_number()..night.day_number() { has_season(seasons, earlier) }
}

// The day number of the morning after its last night.
pub spec fn Stretch.end(self) -> Int { @first_night.day_number() + @nights }

// All of its nights are in one season, which has the name that it gives.
pub spec fn Stretch.is_in_its_season(self, seasons: [Season]) -> Bool {
  any season in seasons {
    season.name == @season
      and season.first_night.day_number() <= @first_night.day_number()
      and @end() - 1 <= season.last_night.day_number()
  }
}

// Each stretch begins where the one before it ends, so no night is left out or counted twice.
spec fn runs_between(stretches: [Stretch], start: Int, end: Int) -> Bool {
  if stretches.is_empty() { return start == end }
  stretches[0].first_night.day_number() == start
    and stretches[stretches.size - 1].end() == end
    and every at in 1..stretches.size {
      stretches[at].first_night.day_number() == stretches[at - 1].end()
    }
}

pub spec fn Stay.is_split_into(self, stretches: [Stretch]) -> Bool {
  runs_between(stretches, @arrival.day_number(), @departure.day_number())
}

pub fn Stay.stretches(self, seasons: [Season]) -> List<Stretch> {
  claim succeeds == @is_in_season(seasons)
  claim if fails NoSeason { night } { @is_first_without_season(seasons, night) }
  claim if succeeds { result.sum(stretch => stretch.nights) == @nights() }
  claim if succeeds { @is_split_into(result) }
  claim if succeeds {
    every stretch in result { stretch.is_in_its_season(seasons) }
  }

  end = @departure.day_number()
  var stretches = List<Stretch>(), day = @arrival.day_number()
  while day < end {
    invariant day <= end and stretches.sum(stretch => stretch.nights) == day - @arrival.day_number()
    invariant every night in @arrival.day_number()..day { has_season(seasons, night) }
    invariant runs_between(stretches, @arrival.day_number(), day)

    first_night = Date.from_day_number(day)
    season = seasons.first_where(each => covers(each, day))
      else fail NoSeason { night: first_night }
    next = min(end, season.last_night.day_number() + 1)
    stretches.push(Stretch { season: season.name, first_night, nights: next - day })
    day = next
  }

  stretches
}
