// The saved quotes. Each has its own prices and its own copy of the contract.
import json { Json }
import ./contract { Positive }
import ./quote { Quote }

pub data SavedQuote { number: Positive, saved_at: Moment, quote: Quote }

pub type Archive { pub readonly quotes: List<SavedQuote>, next_number: Positive }
  // Within one file, a number is never used again.
  claim every saved in @quotes { saved.number < @next_number }
  claim every at in 1..@quotes.size { @quotes[at - 1].number < @quotes[at].number }

pub Archive is Json { is_saved = true }

pub fn Archive.new() -> Archive { Archive { quotes: [], next_number: 1 } }

// Only a file that's been edited can get this far.
pub data NoNumbersLeft {}

pub fn Archive.add(edit self, quote: Quote, now: Moment) {
  claim fails == (old @next_number == Int.max_value())
  claim if succeeds {
    @quotes.size == old @quotes.size + 1 and identical(@quotes[old @quotes.size].quote, quote)
  }

  claim every at, saved in old @quotes { identical(@quotes[at], saved) }

  if @next_number == Int.max_value() { fail NoNumbersLeft {} }
  @quotes.push(SavedQuote { number: @next_number, saved_at: now, quote })
  @next_number += 1
}

// Returns whether it was there. Its number isn't enough to go by, since the file may have been
// replaced by one that has another quote under that number.
pub fn Archive.delete(edit self, unwanted: SavedQuote) -> Bool {
  claim result == (old @quotes).has(unwanted)
  claim identical(@quotes, (old @quotes).filter(saved => saved != unwanted))

  prove every later in 0..@quotes.size {
    every at in 0..later { @quotes[at].number < @quotes[later].number }
  }

  was_there = @quotes.has(unwanted)
  @quotes.retain(saved => saved != unwanted)
  was_there
}
