// What the dispatcher records about a member. Having a card is what puts someone on the roster.
import json { Json }

// A form shows the message that follows each `where`.
pub type Seniority = Int where 1 <= it <= 999_999, "Enter a number from 1 to 999,999."
pub type Hours = Decimal(2) where 0 <= it < 1_000, "Enter hours from 0 to 999.99."

pub data Card { seniority: Seniority, hours: Hours }

// A dispatcher reads and writes the whole card.
pub Card is Json
