// What the dispatcher records about a member. Having a card is what puts someone on the roster.
import json { Json }
import time { Date }

// A form shows the message that follows each `where`.
pub type Seniority = Int where 1 <= it <= 999_999, "Enter a number from 1 to 999,999."
pub type Hours = Decimal(2)
pub type Carried = Hours where 0 <= it < 1_000, "Enter hours from 0 to 999.99."

pub type Certificate = Text
  where not it.is_blank() and it.char_count() <= 40, "Enter a name of up to 40 characters."

// A certificate that a member holds. Some never expire.
pub data Ticket { key certificate: Certificate, expires: Date? = none }

// `hours` is only her carried hours. Her place in line goes by those plus her credits.
pub data Card { seniority: Seniority, hours: Carried, tickets: List<Ticket> = [] }

// A dispatcher reads and writes the whole card.
pub Card is Json
pub Ticket is Json

pub fn Card.lists(self, certificate: Str) -> Bool {
  @tickets.any(ticket => ticket.certificate == certificate)
}

// The certificates that count on `day`.
pub fn Card.certificates_on(self, day: Date) -> List<Certificate> {
  claim every name: Certificate {
    result.has(name) == any ticket in @tickets {
      ticket.certificate == name and not (ticket.expires is some(last_day) and last_day < day)
    }
  }

  @tickets.filter(ticket => day <= (ticket.expires else day)).map(ticket => ticket.certificate)
}
