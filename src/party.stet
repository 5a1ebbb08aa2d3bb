// The travelers, and who must share a room or stay apart.
import json { Json }
import unicode
import ./contract { Age, Name }

pub const max_travelers = 8

// A traveler's place in the party.
pub type Position = Int where 0 <= it < max_travelers

// Some of the party, with one bit for each position.
pub type Group = u8

pub fn includes(group: Group, position: Position) -> Bool { (group >> position) & 1 == 1 }

pub fn is_part_of(group: Group, whole: Group) -> Bool { group & whole == group }

// The age is the one on the day of arrival, and holds for the whole stay.
pub data Traveler { name: Name, age: Age }

pub type Sharing = together | apart

pub data Wish { first: Position, second: Position, sharing: Sharing } where first < second

pub type Party { pub readonly travelers: List<Traveler> = [], pub readonly wishes: List<Wish> = [] }
  claim @travelers.size <= max_travelers
  // No wish is about someone who has left the party.
  claim every wish in @wishes { wish.second < @travelers.size }

pub Party is Json

pub table Refusal | message: Str {
  full            | "A party has at most eight travelers."
  name_taken      | "Someone in the party already has that name."
}

pub fn Party.new() -> Party { Party {} }

pub fn Party.everyone(self) -> Group {
  claim every position in 0..max_travelers {
    includes(result, position) == (position < @travelers.size)
  }

  u8((1 << @travelers.size) - 1)
}

// The group's travelers, in the party's order.
pub fn Party.members(self, group: Group) -> List<Traveler> {
  claim result == range_list(0, @travelers.size)
    .filter(position => includes(group, position))
    .map(position => @travelers[position])
  claim result.size == range_list(0, @travelers.size).count(position => includes(group, position))
  claim every traveler: Traveler {
    result.has(traveler) == any position in 0..@travelers.size {
      includes(group, position) and @travelers[position] == traveler
    }
  }

  var members = List<Traveler>()
  for position, traveler in @travelers {
    if includes(group, position) { members.push(traveler) }
  }

  members
}

pub fn Party.position_of(self, name: Str) -> Size? {
  @travelers.find_where(traveler => unicode.name_key(traveler.name) == unicode.name_key(name))
}

pub fn Party.add(edit self, traveler: Traveler) {
  if @travelers.size >= max_travelers { fail Refusal.full }
  if @position_of(traveler.name) is not none { fail Refusal.name_taken }
  @travelers.push(traveler)
}

pub fn Party.change(edit self, position: Position, traveler: Traveler) {
  if @position_of(traveler.name) is some(other) and other != position { fail Refusal.name_taken }
  @travelers[position] = traveler
}

pub fn Party.set_age(edit self, position: Position, age: Age) { @travelers[position].age = age }

// Drops the wishes about this traveler. The other wishes follow their people up the list.
pub fn Party.remove(edit self, position: Position) {
  require position < @travelers.size

  @wishes = @wishes
    .filter(wish => wish.first != position and wish.second != position)
    .map(wish => Wish {
      first: if wish.first > position { wish.first - 1 } else { wish.first },
      second: if wish.second > position { wish.second - 1 } else { wish.second },
      sharing: wish.sharing,
    })

  _ = @travelers.remove(position)
}

pub fn Party.wish_between(self, one: Position, other: Position) -> Sharing? {
  @wishes.first_where(wish => wish.is_between(one, other))?.sharing
}

// Replaces any wish about these two. With none, they may share or not.
pub fn Party.set_wish(edit self, one: Position, other: Position, sharing: Sharing?) {
  require one != other, one < @travelers.size, other < @travelers.size

  @wishes.retain(wish => not wish.is_between(one, other))
  if sharing is some(wanted) {
    @wishes.push(Wish { first: min(one, other), second: max(one, other), sharing: wanted })
  }
}

pub fn Party.without_wishes(self) -> Party {
  claim result.travelers == @travelers and result.wishes.is_empty()

  Party { travelers: @travelers }
}

fn Wish.is_between(self, one: Position, other: Position) -> Bool {
  @first == min(one, other) and @second == max(one, other)
}

// Whether a room that holds just this group is in keeping with the wish.
pub fn Wish.allows(self, group: Group) -> Bool {
  match @sharing {
    :together => includes(group, @first) == includes(group, @second)
    :apart => not (includes(group, @first) and includes(group, @second))
  }
}
