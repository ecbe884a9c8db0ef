// The first screen, which has the call that's open.
import ./layout { Shell }

view CallScreen() at "/" in Shell { <p class="empty">"No call is open."</p> }
