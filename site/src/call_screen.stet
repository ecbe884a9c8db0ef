// The first screen, which has the morning's call for members and dispatchers alike.
import icons { Icon }
import ../../src/account
import ../../src/board
import ./call_view { CallView }
import ./layout { Shell }
import ./open_call_form { OpenCallForm }

view CallScreen() at "/" in Shell {
  live me = await Server.account.me()
  live morning = await Server.board.morning()

  if not @morning.is_let_in {
    <div class="empty">
      <Icon name={icons.id_card}/>
      <h1>"You aren't on the roster yet"</h1>
      <p>"Ask the dispatcher to record your card. The call will then show here."</p>
    </div>
  } else if @morning.next_date is some(date) {
    <OpenCallForm date={date} has_past_call={@morning.has_past_call} key={date}/>
    if not @morning.has_past_call {
      <p class="muted">
        "Before the first call, list the hall's " <a href="/certificates">"certificates"</a>
        " and give each member a card on the " <a href="/roster">"roster"</a> "."
      </p>
    }
  } else if @morning.board is none {
    <div class="empty">
      <Icon name={icons.anchor}/>
      <h1>"No call is open"</h1>
      <p>"The jobs will show here as soon as the dispatcher posts them."</p>
    </div>
  }
  if @morning.board is some(shown) {
    <CallView board={shown} is_dispatcher={@me.is_dispatcher} key={shown.progress.date}/>
  }
}
