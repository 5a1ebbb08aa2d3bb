import ./contract { Contract }
import ./fixtures { date, stay_from }

fn seasons_of(arrival: Str, nights: Int) -> List<Text> {
  stretches = stay_from(arrival, nights).stretches(Contract.sample().seasons.reversed())
  stretches.map(each => "{each.nights} {each.season} from {each.first_night}")
}

test "a stay is split where the season changes" {
  expect seasons_of("2027-05-27", 46)
    == ["2 Low from 2027-05-27", "42 Mid from 2027-05-29", "2 High from 2027-07-10"]
}

test "the day of departure needs no season" {
  expect seasons_of("2027-10-31", 1) == ["1 Low from 2027-10-31"]
}

test "the first night that has no season is named" {
  expect seasons_of("2027-10-31", 5) fails NoSeason {
    night: Date { year: 2027, month: 11, day: 1 },
  }

  expect seasons_of("2027-03-31", 5) fails NoSeason {
    night: Date { year: 2027, month: 3, day: 31 },
  }
}

test "a stay can't be moved to no nights, or past the last date" {
  expect stay_from("2027-06-01", 2).moved(1, 1) == stay_from("2027-06-02", 2)
  expect stay_from("2027-06-01", 1).moved(0, -1) is none
  expect stay_from("9999-12-30", 1).moved(1, 1) is none
}

test "there's a week to start from, even just before the last date" {
  expect Stay.week_from(date("2027-04-01")) == stay_from("2027-04-01", 7)
  expect Stay.week_from(date("9999-12-30")) == stay_from("9999-12-24", 7)
}
