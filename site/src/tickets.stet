import locale
import time { Date }
import ../../src/card { Ticket }

const days_of_warning = 30

// A member's certificates, with a mark on any that has expired or soon will.
pub view Tickets(tickets: List<Ticket>, today: Date) {
  <span class="tickets">
    for ticket in tickets {
      match ticket.expires {
        some(day) if day < today => <span class="badge danger">
          "{ticket.certificate}, expired"
        </span>
        some(day)
          if time.days_between(today, day) <= days_of_warning => <span class="badge warning">
            "{ticket.certificate}, until {locale.date(day, :month_and_day)}"
          </span>
        else => <span class="badge primary">{ticket.certificate}</span>
      }
    }
    if tickets.is_empty() { <span class="muted">"None"</span> }
  </span>
}
