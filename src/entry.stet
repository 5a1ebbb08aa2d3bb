// Reads what a planner types into the dialogs.
import unicode
import ./contract { Age, Name }
import ./party { Party, Position, Traveler }

pub data EntryError { message: Text }

// With no position, it's a new traveler.
pub data TravelerEntry { position: Position? = none, name: Text = "", age: Text = "" }

fn unused_name(party: Party) -> Name {
  var number = 1
  while party.position_of("Guest {number}") is not none { number += 1 }
  "Guest {number}"
}

pub fn TravelerEntry.apply(self, edit party: Party) {
  number = unicode.trim(@age).to_int()
    else fail EntryError { message: "Type the age in whole years." }
  age = Age.of(number) else fail EntryError { message: "An age is from 0 to 130." }
  traveler = Traveler { name: Name.of(unicode.trim(@name)) else unused_name(party), age }
  {
    if @position is some(position) { party.change(position, traveler) } else { party.add(traveler) }
  } catch refusal {
    fail EntryError { message: refusal.message }
  }
}
