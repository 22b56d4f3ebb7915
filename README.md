# Soup Down Nine Staircases

A puzzle in a web page. The castle cauldron is boiling over, and nine guests are waiting on the stairs. Hang siphon cups, ladles and gutters so that they all get the same serving, in order, with dry slippers. There are nine staircases, from one that lacks three cups to a bare wall.

It's written in Stet, whose pages are experimental, and has only been tried in Chromium.

    stet run --watch    # serves the page, and prints its address
    stet test           # needs Node 22.15 or later, and Chromium
    stet prove

## How to play

Choose a part and click the wall. Click a part to adjust it, or drag it to move it. Dots show where the soup will go. Then press **Pour**. You can pause the pour or wind it back, and its charts show which cup emptied early and whose slippers were flooded. **How to play** lists the keys, and the cook gives hints. The second hint chalks a plan, which outlines the parts that are missing or set wrong, and crosses out the extra ones. Each chalked cup or ladle has the bend or counterweight that it wants above it, in blue. Where a part is of the wrong kind or faces the wrong way, the right one is sketched over it. Your plumbing and stars are kept in the browser.

- A **siphon cup** holds soup up to its bend, and then drains completely.
- A **ladle** tips one scoop aside from the front of each stream, and lets the rest fall past.
- A **gutter** carries soup sideways, and a **leaky** one drips every other spoonful.

### Stepping between servings

While soup is on the stairs, the time slider has a **notch** at each tick, up to the time shown, when a bowl got its first spoonful. Guests who tie share one. It's a red triangle if any of its guests is unhappy at the time shown, and otherwise a pale line. Pointing at it or tapping it gives who and when, as in "3 Bishop, 15.9 s".

- **Previous serving**, or the `,` key, winds to the last serving before the time shown, or else to the start, where it's off.
- **Next serving**, or the `.` key, winds to the first serving after the time shown, which has no notch yet, or else to the end, where it's off.
- Each acts as dragging the slider there does, so it pauses a pour that's playing. Both are off while the stairs are dry.

### Following a guest

While soup is on the stairs, click a guest or their bowl to follow them. Their bowl chart does that too, and the verdict offers to follow its guest. Escape lets go, and so does **Let go**.

- A guest's soup is what's in their bowl or on their slippers at the time shown, and its **trail** is every cell that it has passed through. The wall lights the trail, and dims the parts that are off it.
- The cup charts narrow to the cups and ladles on the trail, from the top row down and then from left to right. Each says how many of the guest's spoonfuls came by it.
- While the bowl is empty, the dotted routes to it are shown too, and their cups and ladles are listed. If there's no route, the list says so.
- After a mop the list stays narrowed, but the wall isn't lit. Pouring again keeps the guest, and another staircase or a reload lets go. Until there's been a pour, nobody can be followed.

### Reading the charts

Each cup's or ladle's chart gives its surges and its **account**: how much reached it, and how much of that it sent, let past and holds. Overflow from a full cup is let past. Above the bowl charts is the **order** in which the guests have been served so far, by first spoonful. Both lists have a scale in seconds, and a line at the time shown.

A chart shows every **mark** that its part has earned, and each names its guest, or the first in line if it fits several. The first three go to the part that's blamed for a bowl's first soup.

- **Emptied early:** that guest got too little, or was served no later than the guest before.
- **Sent too much:** that bowl has more than a serving.
- **Late:** the next guest in line is out of turn, and has at least a serving in their bowl.
- **Never emptied:** the pour has ended, and the part holds soup, has sent none, and is on a dotted route to an empty bowl.

The last pour's charts, marks and blame belong to the part that earned them, under the letter that's on its tag now. They stay with it through moving, adjusting, Undo and Redo. A part that's been erased is an **Old part**, and a newly hung one has no chart, whatever hung there before. **Start over and the built answer take every part down and hang new ones,** so all the last pour's parts are old, until Undo brings them back.

## Where the brief was silent

- **"One chance"** means that nothing can be changed while soup is on its way, and that only a perfect first pour earns a star. You can always mop up and try again. A perfect pour after the chance has gone earns a tick.
- **Chalking the plan uses up the chance,** and so does having the answer built. Chalking asks first while there's a chance to lose, and building always asks. The cook's tip is free, and so is the chalk that the Kitchen comes with. A reload wipes the chalk, and chalking again costs nothing more.
- **Every pour counts from its start,** by how it would end. Mopping up, leaving, reloading or another tab changes nothing about what it earns. The tab that's pouring shows no new star or tick until the pour reaches its end or is abandoned.
- **The overflow** never runs out, but the cook puts the lid on once every bowl has some soup, or after 32 seconds. What's on its way still lands, and the supper is judged after that.
- **A serving** is one unbroken pour, of a size that each staircase sets. Guests take their bowls after a pause of two thirds of a second, or that long after a bowl is full, and later soup lands on their slippers. Spilling on bare floor is allowed.
- **Time** passes at 15 ticks a second, at the usual speed. The cauldron loses a spoonful every 4 ticks, and a spoonful takes 3 ticks to cross a cell.
- **"In order"** goes by each bowl's first spoonful, and a tie is out of turn. A guest is out of turn only against the guest just ahead.
- **A siphon stops** with its last spoonful, even if more lands on that tick.
- **The verdict** speaks of the first unhappy guest, and gives all that's wrong for them: the amount, the turn and the slippers. The first marked chart is then scrolled into view in the list that's open, or that's opened later. The page itself isn't scrolled, so in a narrow window, where the lists are shown whole, nothing moves.
- **When two parts feed one guest,** or flood one pair of slippers, the charts name the one whose soup landed first, and add "and elsewhere". A tie goes to the soup that left the cauldron first, and if that soup was never in a cup or a ladle, no part is named.
- **Soup that meets** is told apart by when it left the cauldron. The earliest leaves a cup or a ladle first, and goes first among spoonfuls that reach a cell together. That decides whose trail is whose.
- **A guest can be clicked** on their hat or place card too, unless a part hangs in front. After a mop the wall is for plumbing again, but the last pour's bowl charts and verdict still follow a guest. Another tab's change to the plumbing lets go, since it takes the pour away.
- **Parts on the routes to an empty bowl** aren't dimmed, and aren't lit until that guest's soup has come by them.
- **The charts' scale** spans the whole pour, as the time slider does. After a mop they stay at the time that was last shown.
- **Notches** go again when the pour is wound back past them, and turn pale when it's wound back to before their guests were unhappy. A guest who never gets soup has no notch. They hang just under the slider, and pressing one leaves the pour alone. A tapped notch's words stay above the slider until the next press or key.
- A cup overflows past 20 spoonfuls, and a bowl past 10. Soup slops over a gutter that runs into stone or into one that slopes back.
- **Start over** asks first whenever it would change the plumbing. Undo takes it back, until a reload or another staircase. It never changes a star, a tick or a chance.
- **A double click or tap** that closes a dialog or a notice, or enlarges the stairs, does just what a single one does. A press is its second half if it comes within half a second, and within 8 pixels of the first, or 32 for a finger. Quick clicks on the wall itself all count.
- **A swipe on the wall** scrolls, and changes nothing, if Pour is below the window when the page is at its top, or if the stairs are enlarged. A finger then works by taps: it lays gutters one at a time, and moves a part by erasing it and hanging another. Anywhere else a swipe is a drag. A tap that stops a gliding page does nothing more, and what a finger sets on a part's slider counts once it lifts, unless it has scrolled.
- **A saved game that can't be read** starts afresh, with a notice that stays until it's dismissed. A first visit gets none.
- A browser that's killed may lose its latest saves.

## Limits

- A notch's tooltip can cover the slider at the bottom of the window.
- High contrast hides the notches.
- A restart of the browser's graphics blanks the stairs and the tools' pictures.
- Repeated refusals pile up on a phone.
- With storage full, a reload gives the chance back.

## The rules that it keeps

These must always hold, beside the brief's three. The lists below say how far each is proved.

- The plumbing changes only when you work on it, and never because you closed a dialog or scrolled.
- No trail, account, mark, order or notch gives away what happens after the time shown. The slider and the charts' scale do span the whole pour.
- No part is ever shown another's chart, or blamed for another's soup.

Soup is counted in whole spoonfuls, and each one is followed from the cauldron. The brief's three rules are **proved** for every tick of a pour, whatever the plumbing (`site/src/rules/pour.stet`, `laws.stet` and `cup.stet`):

- **A siphon starts only when soup reaches its bend, and continues until its inlet is uncovered.** Every cup that you hang has the bend that you set. An idle one loses nothing, and starts exactly at that bend. A running one gives up a spoonful on each tick, and stops only with its last. That a cup catches the soup that reaches it is only tested.
- **Every spoonful is in a vessel, on its way or spilled, and the totals match exactly.** Each vessel's level is the number of spoonfuls in it, and each of the ledger's four numbers counts what its label says. None vanishes, and soup that's spilled or in a bowl stays there.
- **Soup never ends up higher than it started.** No spoonful ever moves to a higher row of the wall, even by way of a vessel. Heights within a row, such as the climb inside a siphon, are only drawn.

These are **proved** too, as far as each one says. They share one gap: that the page applies each rule to the right pour, time and guest, and shows the result in the right words, is only tested.

The pour and the verdict:

- **The lid** goes on as soon as every bowl has soup, or at 32 seconds, and stays on. Until then a spoonful comes on every fourth tick, and after it none does.
- **Every pour ends** (`settling.stet`), just when the lid is on, the last drop has landed and every vessel is at rest.
- **A supper is judged by that ending alone** (`replay.stet`). It's served exactly when all nine guests have taken the set serving, in order, with no soup spilled at their seats. How long a guest waits before taking the bowl, and which guests are unhappy at a failed supper, are only tested.
- **"In order"** goes by the tick of each bowl's first spoonful. At a served supper, each guest had soup at least a tick before the next.

The charts and the time slider:

- **The part that's blamed** is the last one to have held the soup that landed first, and it emptied early exactly when that serving was too small or out of turn (`verdict.stet`). How a tie is settled is only tested.
- **A guest's trail and its counts are exactly where their soup has been** up to that tick (`trail.stet`). Finding the routes to an empty bowl, and which parts are then listed, are only tested.
- **What reached each cup or ladle equals what it sent, let past and holds** (`pour.stet`), at every tick. That "reached", "sent" and "let past" each count the right spoonfuls is only tested.
- **A part has a mark exactly when the mark's rule fits some guest,** and the mark names the first of them (`faults.stet`). A served supper has none. Whether a part is on a route, and whether it has sent any soup, are only tested.
- **The order** has every guest who has soup and no other, by the tick of their first spoonful, with ties together (`turns.stet`).
- **A picked part shows its own chart if it was in the pour, and never another's** (`report.stet`, `wall.stet`). A part that's moved or left in its cell stays the same part, one that's hung in an empty cell is new, and no two on a wall can be taken for each other. That the page says rightly what each edit did, keeps parts apart through Undo and Redo, and blames them by the right letters is only tested.
- **There's one notch at each tick so far when a bowl got its first spoonful, and no other** (`notches.stet`). It has just the guests who were first served then, and it's red exactly when one of them is unhappy at the time shown. Finding who's unhappy is only tested.
- **A step goes to the nearest serving** in its direction, or else to the start or the end. It's off just when the pour is already at that end. That dry stairs have no notches or steps is only tested.

Stars and plumbing:

- **The logbook gives a star exactly for a perfect first pour** whose chance hadn't been given up (`logbook.stet`). It never takes a star or a tick away, or gives a first chance back. Someone who edits or clears the browser's storage can have any stars that they like.
- **The logbook keeps each staircase's plumbing** until it's given newer plumbing for that staircase. That the page saves each change, and reads it back, is only tested.
- **Plumbing never has more parts than its box holds.** Plain gutters aren't counted.
- **The cells to chalk** are exactly those that differ from the master plumber's drawing, and the number to chalk is the bend or counterweight in that drawing (`castle.stet`).

What the page does when you act. That each button, key or click does its own job, and no more, is only tested:

- **Stepping** never changes the plumbing, who is followed, or any star, tick or chance that's saved (`servings.stet`).
- **Following a guest** never changes the plumbing, or any star, tick or chance that's saved (`review.stet`). That it never pauses, winds or mops the pour is only tested, and so is letting go.
- **Only pouring can earn a star or a tick** (`app.stet`). No pour is shown until the page has run the code that notes it. That this code really writes every pour in the logbook is only tested, and so is hiding the award until the end.
- **A hint costs the chance only after a yes** to a question (`app.stet`). That chalking the plan or having the answer built really uses up that staircase's chance is only tested, and so is what the question says.
- **Start over, and having the answer built, happen only after a yes.** Start over never earns a star or a tick, or costs a chance.

The proofs say nothing about a call that panics, or about what's drawn.

It's **checked at run time** that a pour is noted for the staircase that it was poured on.

The rest is **only tested**:

- The way that soup goes from part to part, and when ladles swing back. Pours are compared tick by tick with a plain model (`model.tests`), on all nine staircases with generated changes. Accounts and trails are compared with it too.
- The lock during a pour, and that nobody is followed without one. Each is a `tested claim` that page tests check after each event.
- That all nine staircases can be solved, what the picture, the charts and the ledger show, what's lit and dimmed, that no tag, mark, trail or chalked number hides a tag, what the verdict says, which chart is scrolled into view, editing, undo, saving, and the notice of an unreadable game.
- That a double click or tap does what a single one does, that a swipe scrolls and changes nothing, and that a tap on a notch leaves the pour alone. Touch is emulated, and no real phone has been tried. The tap that stops a gliding page has only been tried by hand.
- That accounts, marks and the order go by the time shown, and that seeing the end changes nothing that's told of an earlier time.
- When sounds are due, though nobody has listened to them.

## The code

In `site/src`, `rules/` has the game with no vars or views, `paint/` draws on the canvas, `state/` has the page's vars, and `views/` has its markup. The staircases are sketched as text in `rules/drawings.stet`, which gives away their answers.

The page uses Stet's look, icons, dialog, toasts, tabs, tooltips, floating panel, shortcuts and undo. It leaves out two parts that might have fitted:

- extra/zoomable takes drags and the arrow keys for panning, and here those move parts. A phone gets a button that enlarges the stairs instead.
- extra/data_table is for rows to sort, filter or select. The charts are a list of pictures whose order is fixed.
