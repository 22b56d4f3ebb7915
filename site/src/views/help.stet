// The rules of the game, and its keys.
import icons { Icon }
import widgets/dialog
import widgets/shortcuts
import ../rules/timing { gong, ticks_per_second }
import ../state/keys

pub view Help() {
  var is_open = false

  <button class="ghost" on.click={@is_open = true}>
    <Icon name={icons.book_open}/>"How to play"
  </button>
  if @is_open {
    <dialog.Dialog class="help" aria-label="How to play" on.close={@is_open = false}>
      <div class="columns">
        <section class="wide"><Rules/><Clues/></section>
        <section>
          <h2>"Keys"</h2>
          <p>"On the wall, the arrows move and Enter clicks. Hold Enter to drag."</p>
          <shortcuts.Sheet commands={keys.commands}/>
        </section>
      </div>
      <button class="primary" on.click={@is_open = false}>"Back to the stairs"</button>
    </dialog.Dialog>
  }
}

view Rules() {
  <h2 tabindex="-1" autofocus>"Plumb the stairs, then pour"</h2>
  <p>
    "Nine guests want the same serving, in the order of their place cards, and none of it on their "
    "slippers. Nothing can be changed while the soup is on its way. You can mop up and try again, "
    "but only a perfect first pour earns a ★. The cook's tip is free, but asking for the plan "
    "costs the star."
  </p>
  <p>
    <b>"Siphon cups"</b>
    " hold soup until it reaches the bend, and then drain completely. Whatever falls in meanwhile "
    "goes out in the same surge."
  </p>
  <p>
    <b>"Ladles"</b>
    " tip one scoop from the front of a stream into the cell below and to the side. The rest falls "
    "past. When the stream stops, the counterweight swings the ladle back."
  </p>
  <p>
    <b>"Gutters"</b>
    " carry soup sideways. A leaky one drips every other spoonful."
  </p>
  <p>
    <b>"Guests"</b>
    " take their bowls as soon as the soup pauses, so a serving has to come all at once. Anything "
    "later lands on their slippers. Spilling on bare floor is fine."
  </p>
  <p>
    <b>"The cauldron"</b>
    " never runs out. The cook gets the lid on once every bowl has some soup, or gives up after "
    "{gong / ticks_per_second} seconds. What's on its way by then still lands."
  </p>
}

view Clues() {
  <h2>"Find out what went wrong"</h2>
  <p>
    <b>"Notches"</b>
    " appear on the time slider as each bowl gets its first spoonful. A red triangle has an unhappy "
    "guest, and pointing at a notch or tapping it gives who and when. "
    <b>"Previous serving"</b>
    " and "
    <b>"Next serving"</b>
    ", the two small buttons by the slider, pause the pour and step between them."
  </p>
  <p>
    <b>"Follow a guest"</b>
    " by clicking them, their bowl or their bowl chart once you've poured. The wall lights the "
    "trail of the soup that's in their bowl or on their slippers, and the cup charts narrow to the "
    "parts that it came by. While the bowl is empty, the routes to it are dotted and listed too. "
    "Escape lets go."
  </p>
  <p>
    <b>"The charts"</b>
    " say how much reached each cup and ladle, and how much of that it sent, let past and holds. "
    "Above the bowl charts is the order in which the guests have really been served."
  </p>
  <p>
    "The part that sent a guest's first soup is marked "
    <b>"emptied early"</b>
    " if they got too little or were served out of turn, "
    <b>"sent too much"</b>
    " if they got more than a serving, and "
    <b>"late"</b>
    " if the next guest in line is out of turn and has at least a serving. At the end, a part is "
    "marked "
    <b>"never emptied"</b>
    " if it holds soup, has sent none, and is on a route to an empty bowl."
  </p>
}
