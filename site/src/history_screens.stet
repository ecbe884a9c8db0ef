// The list of past calls, and the screen that shows one of them.
import locale
import time { Date }
import extra/data_table { Query }
import ../../src/account
import ../../src/history
import ./board_facts { filled_of_all }
import ./call_view { CallView, StageMark }
import ./layout { Shell }
import ./line_list { Outcome }

view HistoryScreen(edit page: Int = 1, edit page_size: Int = 25) at "/calls" in Shell {
  live query = Query { page: @page, page_size: @page_size }
  live found = await Server.history.list(Query { page: @page, page_size: @page_size })
  live columns = [
    data_table.column("date", "Date", sortable: false),
    data_table.column("stage", "Status", sortable: false),
    data_table.column("filled", "Jobs filled", sortable: false, numeric: true),
    data_table.column("checked_in", "Checked in", sortable: false, numeric: true),
    data_table.column(
      "own",
      "You",
      sortable: false,
      hidden: @found.rows.all(row => row.own is none),
    ),
  ]
  live table = data_table.table(
    @found.rows,
    row => "{row.progress.date}",
    @columns,
    @query,
    server_total: @found.total,
    is_loading: @found.query != @query,
    on.query: (@page, @page_size) = (value.page, value.page_size),
  )

  <title>"History"</title>
  <header>
    <hgroup><h1>"History"</h1><p>"Open a call to see its line and who got each job."</p></hgroup>
  </header>
  <data_table.Table table={@table} label="Calls" empty="There hasn't been a call yet.">
    view cell(row, field) {
      progress = row.progress
      match field {
        "date" => <a class="row-link" href="/calls/{progress.date}">
          {locale.date(progress.date, :full)}
        </a>
        "stage" => <StageMark stage={progress.stage}/>
        "filled" => "{filled_of_all(progress)}"
        "checked_in" => "{row.checked_in}"
        else => if row.own is some(standing) { <Outcome standing={standing}/> }
      }
    }
  </data_table.Table>
  <data_table.Footer table={@table}/>
}

view PastCallScreen(date: Date) at "/calls/{date}" in Shell {
  live me = await Server.account.me()
  live board = await Server.history.one(date)

  <title>"The call of {locale.date(date)}"</title>
  <CallView board={@board} is_dispatcher={@me.is_dispatcher}/>
}
