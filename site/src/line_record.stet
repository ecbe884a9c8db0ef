// A call's record of who was taken out of its line, added late or put back.
import locale
import time { Date }
import ../../src/call { Move }
import ../../src/line { RecordEntry }

pub view LineRecord(date: Date, record: List<RecordEntry>) {
  if not record.is_empty() {
    <h2>"Changes to the line"</h2>
    <ol class="places record">
      for index, entry in record key index {
        <li>
          <div class="who">
            <span>"{entry.member} {words(entry.move)} by {entry.moved_by}"</span>
            <small>
              // A call can be open for days ahead of its own.
              if entry.date != date { "{locale.date(entry.date, :month_and_day)}, " }
              {locale.time(entry.time)}
            </small>
          </div>
        </li>
      }
    </ol>
  }
}

table words(move: Move) -> Str {
  :taken_out  => "taken out"
  :added_late => "added late"
  :put_back   => "put back"
}
