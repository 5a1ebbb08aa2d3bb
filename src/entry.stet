// Reads what a planner types into the dialogs.
import time { Date }
import unicode
import ./contract { Age, Name }
import ./party { Party, Position, Traveler }
import ./stay { Stay }

pub data EntryError { message: Text }

// With no position, it's a new traveler.
pub data TravelerEntry { position: Position? = none, name: Text = "", age: Text = "" }

fn unused_name(party: Party) -> Name {
  var number = 1
  while party.position_of("Guest {number}") is not none { number += 1 }
  "Guest {number}"
}

pub fn TravelerEntry.apply(self, edit party: Party) {
  number = unicode.trim(@age).to_int()
    else fail EntryError { message: "Type the age in whole years." }
  age = Age.of(number) else fail EntryError { message: "An age is from 0 to 130." }
  traveler = Traveler { name: Name.of(unicode.trim(@name)) else unused_name(party), age }
  {
    if @position is some(position) { party.change(position, traveler) } else { party.add(traveler) }
  } catch refusal {
    fail EntryError { message: refusal.message }
  }
}

// `length` is a number of nights, or the date of departure.
pub data StayEntry { arrival: Text, length: Text }

pub fn StayEntry.new(stay: Stay) -> StayEntry {
  StayEntry { arrival: "{stay.arrival}", length: "{stay.nights()}" }
}

pub fn StayEntry.read(self) -> Stay {
  arrival = Date.parse(unicode.trim(@arrival))
    else fail EntryError { message: "The arrival isn't a date. Type it like 2027-07-24." }
  length = unicode.trim(@length)
  departure = (if length.to_int() is some(nights) {
    arrival.plus_days(nights)
  } else {
    Date.parse(length)
  }) else fail EntryError { message: "Type the nights, or a departure like 2027-07-31." }

  Stay.between(arrival, departure) else fail EntryError { message: "A stay is at least one night." }
}
