// Amounts of the contract's currency.

pub type Money = Decimal(2)

// A price for one night. The limit keeps eight travelers' total for any dates within a Money.
pub type Price = Money where 0 <= it <= 1_000_000_000

pub fn format(amount: Money) -> Text { amount.text().with_commas() }

expect format(1234.5) == "1,234.50"
