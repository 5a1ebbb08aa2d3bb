{
  "hotel": "Hotel Miramar",
  "currency": "EUR",
  "adult_age": 18,
  "seasons": [
    { "name": "Low", "first_night": "2027-04-01", "last_night": "2027-05-28" },
    { "name": "Mid", "first_night": "2027-05-29", "last_night": "2027-07-09" },
    { "name": "High", "first_night": "2027-07-10", "last_night": "2027-08-27" },
    { "name": "Mid", "first_night": "2027-08-28", "last_night": "2027-09-24" },
    { "name": "Low", "first_night": "2027-09-25", "last_night": "2027-10-31" }
  ],
  "rooms": [
    {
      "name": "Single", "available": 1, "beds": 1,
      "rates": {
        "Low": { "per_person": 48, "single_supplement": 8 },
        "Mid": { "per_person": 66, "single_supplement": 12 },
        "High": { "per_person": 92, "single_supplement": 18 }
      }
    },
    {
      "name": "Double", "available": 4, "beds": 2,
      "rates": {
        "Low": { "per_person": 48 },
        "Mid": { "per_person": 66, "single_supplement": 28 },
        "High": { "per_person": 92, "single_supplement": 55 }
      }
    },
    {
      "name": "Triple", "available": 2, "beds": 3, "min_guests": 2,
      "rates": {
        "Low": { "per_person": 52 },
        "Mid": { "per_person": 71.5 },
        "High": { "per_person": 99 }
      }
    },
    {
      "name": "Family", "available": 1, "beds": 5, "min_guests": 3, "max_adults": 3,
      "rates": {
        "Low": { "per_person": 59 },
        "Mid": { "per_person": 80 },
        "High": { "per_person": 112 }
      }
    }
  ],
  "child_discounts": [
    { "name": "Infant", "max_age": 1, "percent_off": 100, "paying_adults": 1 },
    {
      "name": "Free child place", "min_age": 2, "max_age": 11, "nth_child": 1,
      "percent_off": 100, "paying_adults": 2, "seasons": ["Low"]
    },
    { "name": "First child", "min_age": 2, "max_age": 11, "nth_child": 1, "percent_off": 50, "paying_adults": 2 },
    { "name": "Second child", "min_age": 2, "max_age": 11, "nth_child": 2, "percent_off": 30, "paying_adults": 2 },
    { "name": "Teen", "min_age": 12, "max_age": 15, "percent_off": 20, "paying_adults": 2, "rooms": ["Family"] },
    { "name": "Off-peak child", "min_age": 2, "max_age": 11, "percent_off": 15, "paying_adults": 1, "seasons": ["Low", "Mid"] }
  ],
  "free_night_offers": [
    { "name": "7 for 6", "stay": 7, "pay": 6 },
    { "name": "4 for 3", "stay": 4, "pay": 3, "repeats": false, "with_child_discounts": false, "seasons": ["Low", "Mid"] }
  ]
}
