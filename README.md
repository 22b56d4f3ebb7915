# Soup Down Nine Staircases

This is a puzzle in a web page. The castle cauldron is boiling over, and nine guests are waiting on the stairs. You hang siphon cups, ladles and gutters so that they all get the same serving, in order, with dry slippers. There are nine staircases, from one that lacks three cups to a bare wall.

To start it, you need Stet and Node 22.15 or later. Run this, and open the address that it prints.

    stet run --watch

## Your first supper

1. The page opens on the Kitchen Stairs, with a siphon cup in your hand. Three cups are outlined in chalk, above the bowls of the Bishop, the Knight and the Jester. Click each outline to hang a cup there.
2. Press **Pour**, and watch for 25 seconds or press **Skip to end**.

The panel then says:

    Supper is served!
    Nine equal servings, in order, and not a damp slipper.
    ★ Your first pour here was perfect.
    On to the Scullery Stairs

The ledger under the picture accounts for all the soup:

    76 boiled over = 76 in vessels + 0 on the way + 0 spilled

## The rules

The six rules in *italics* must always hold, whatever else is changed.

### Plumbing

Choose a part and click the wall. Click a part to adjust it, or drag it to move it. Dots show where the soup will go, and **How to play** lists the keys.

- A **siphon cup** holds soup up to its bend, and then drains completely. *A siphon starts only when soup reaches its bend, and continues until its inlet is uncovered.* It stops with its last spoonful, even if more lands at that moment. A cup overflows past 20 spoonfuls.
- A **ladle** tips one scoop aside from the front of each stream, and lets the rest fall past.
- A **gutter** carries soup sideways, and a **leaky** one drips every other spoonful. Soup slops over a gutter that runs into stone, or into one that slopes back.

*The plumbing changes only when you work on it, and never because you closed a dialog or scrolled.* It's locked while soup is on its way, but you can always mop up and try again. **Start over** asks first whenever it would change the plumbing, and Undo takes it back until you reload or change staircases.

### The pour

Time passes in **ticks**, 15 to the second at the usual speed. The cauldron loses a spoonful every 4 ticks, and a spoonful takes 3 ticks to cross a cell. Where spoonfuls meet, in a part or a cell, the one that left the cauldron first goes first. *Every spoonful is in a vessel, on its way or spilled, and the totals match exactly.* *Soup never ends up higher than it started,* going by rows of the wall, since the climb inside a siphon is only drawn.

The cauldron never runs out, but the cook puts the lid on once every bowl has some soup, or after 32 seconds. What's on its way still lands, and then the supper is judged. Each guest wants three things:

- **They want one serving,** which is an unbroken pour of the size that the staircase sets. They take the bowl after a pause of two thirds of a second, or that long after it's full at 10 spoonfuls.
- **They want it in turn,** which means that their first spoonful comes after that of the guest just ahead. A tie is out of turn, and no other guest counts.
- **They want dry slippers,** which is where soup lands once the bowl is full or taken. Spilling on bare floor is allowed.

The **verdict** on a failed supper speaks of the first unhappy guest, and gives all that's wrong for them.

### Stars and hints

Each staircase gives you one chance of a **★**, for a perfect first pour. A perfect pour after that earns a **✓**. The page calls that "a tick", but here a tick is always a unit of time.

A pour counts from its start, by how it would end, so mopping up, leaving, reloading or using another tab doesn't change what it earns. The tab that's pouring shows no new award until the pour ends or is abandoned. Start over never changes an award or a chance.

The cook has three hints:

1. **The tip** is free.
2. **The chalked plan** uses up the chance, and asks first if there's one to lose. It outlines the parts that are missing or set wrong, with the bend or counterweight that each wants above it in blue. It crosses out extra parts, and sketches the right part over one of the wrong kind or facing the wrong way. A reload wipes the chalk, but chalking again costs nothing more, and the Kitchen comes chalked for free.
3. **The built answer** uses up the chance too, and always asks first.

Your plumbing and awards are kept in the browser. A saved game that can't be read starts afresh, with a notice that stays until it's dismissed. A first visit gets no notice.

### The time slider

You can pause a pour or wind it back. *No trail, account, mark, order or notch gives away what happens after the time shown,* though the slider and the charts' scale span the whole pour.

While soup is on the stairs, a **notch** hangs under the slider at each tick so far when a bowl got its first spoonful. Guests who tie share one. It's a red triangle if one of its guests is unhappy at the time shown, and otherwise a pale line. Pointing at it or tapping it gives who and when, as in "3 Bishop, 15.9 s", and leaves the pour alone. A tapped notch's words stay above the slider until the next press or key.

**Previous serving** and **Next serving**, or the `,` and `.` keys, wind to the nearest such tick in their direction, even if it has no notch yet, or else to the start or the end. They pause the pour, as dragging the slider does. Each is off at its own end of the pour, and while the stairs are dry.

### The charts

A cup's or a ladle's chart gives its surges and its **account**: how much reached it, and how much of that it sent, let past and holds. Overflow counts as let past. Above the bowl charts is the **order** in which the guests have had their first spoonfuls. Both lists have a scale in seconds and a line at the time shown, where they stay after a mop.

The part that's **blamed** for a bowl or a flood is the last to have held the soup that landed first, and "and elsewhere" is added if it didn't send all of it. A tie goes to the soup that left the cauldron first. If that was never in a cup or a ladle, no part is named.

A chart shows every **mark** that its part has earned, each with the first guest in line whom it fits. The first three go to the part that's blamed for that guest's bowl.

- **Emptied early** means that the guest got too little, or was out of turn.
- **Sent too much** means that the bowl has more than a serving.
- **Late** means that the next guest is out of turn, and has at least a serving.
- **Never emptied** means that the pour has ended, and the part holds soup, has sent none, and is on a dotted route to an empty bowl.

When a pour ends, the first marked chart is scrolled into view in the list that's open, or that's opened later. The page itself isn't scrolled, so nothing moves in a narrow window, where the lists are shown whole.

*No part is ever shown another's chart, or blamed for another's soup.* Charts, marks and blame stay with a part through moving, adjusting, Undo and Redo, under the letter that's on its tag now. An erased part is called **Old part**, and a newly hung one has no chart. Start over and the built answer hang all new parts, so the last pour's are all old until Undo brings them back.

### Following a guest

Once there has been a pour, you can follow a guest from their bowl chart or the verdict. While soup is on the stairs, you can also click them, their bowl or their place card, or their hat unless a part hangs in front.

Their **trail** is every cell passed by the soup that's in their bowl or on their slippers at the time shown. The wall lights the trail, and dims the parts that are off it. The cup charts narrow to the parts on it, from the top row down and then from left to right, and each says how many of the guest's spoonfuls came by.

While the bowl is empty, the dotted routes to it are shown too, and their cups and ladles are listed. Those aren't dimmed, and aren't lit until the guest's soup has come by. If there's no route, the list says so.

After a mop the list stays narrowed, but the wall isn't lit. Pouring again keeps the guest. Escape, **Let go**, another staircase or a reload lets them go, and so does another tab's change to the plumbing, which takes the pour away.

### Clicks, taps and swipes

A double click or tap that closes a dialog or a notice, or enlarges the stairs, does just what a single one does. A press is the second half if it comes within half a second, and within 8 pixels of the first, or 32 for a finger or a pen. Quick clicks on the wall itself all count.

A swipe on the wall is a drag, unless the stairs are enlarged or Pour is below the window when the page is at its top. Then it scrolls and changes nothing, so a finger lays gutters one tap at a time, and moves a part by erasing it and hanging another. A tap that stops a gliding page does nothing more. What a finger sets on a part's slider counts once it lifts, unless it has scrolled.

## Limits

- A notch's tooltip can cover the slider at the bottom of the window.
- High contrast hides the notches.
- A restart of the browser's graphics blanks the stairs and the tools' pictures.
- Repeated refusals pile up on a phone.
- With storage full, a reload gives the chance back, and a browser that's killed may lose its latest saves.
- Someone who edits or clears the browser's storage can have any awards that they like.
- Stet's pages are experimental, and this one has only been tried in Chromium.

## What is proved, and what is only tested

These are **proved** for any plumbing, of every call that doesn't panic:

- Each cup has the bend that you set, and obeys the siphon's rule on every tick.
- The levels and the ledger count every spoonful exactly. None vanishes, rises a row, or leaves a bowl or the floor.
- The cauldron and its lid keep to their times. Every pour ends, just when the lid is on and all is at rest.
- A supper is served exactly when, at its end, every guest has taken the set serving, in turn, with dry slippers.
- A blamed part last held soup that landed first. Given the accounts and the routes, a part has just the marks whose rules fit, each for the first such guest. A served supper has none.
- Each account adds up. The order, and each trail and its counts, are exact for the tick that's asked about.
- Given what each edit did, a part keeps its identity when it's moved, one that's hung in an empty cell is new, and a picked part gets its own chart and never another's.
- The notches are just the first spoonfuls so far, with the right guests. Given who is unhappy, the right ones are red. A step goes to the nearest first spoonful, or else to that end, where it's off.
- Stepping and following a guest save nothing and edit no plumbing, and stepping keeps the followed guest.
- The logbook gives a ★ exactly for a perfect first pour whose chance hadn't been given up. It never takes an award away or gives a chance back, and it keeps a staircase's plumbing until it's given newer plumbing.
- Only pouring can earn an award, and no pour is shown before the code that notes it has run. A hint costs the chance only after a yes. The built answer and Start over need a yes too, and Start over never earns an award or costs a chance.
- Plumbing never has more cups, ladles or leaky gutters than its box holds. The cells to chalk are just those that differ from the answer, and the numbers are the answer's.

Everything else is **only tested**, and above all these:

- Soup takes the right way from part to part, cups catch it, ladles swing back, and guests wait before taking their bowls. Pours, accounts and trails are compared with a plain model, on all nine staircases with generated changes.
- The facts that the proofs are given are right: what each account counts, the routes to a bowl, who is unhappy, what each edit did, and which part is which after Undo and Redo. So is the settling of a tie in blame.
- The page applies each rule to the right pour, time and guest, and draws, words and sounds the result rightly. That covers giving nothing away, and letting nothing hide a tag.
- Each button, key, click, tap and swipe does its own job and no more. That covers the lock during a pour, and that following a guest needs a pour and leaves it alone.
- The page really saves each change and each pour, reads them back, and uses up the right staircase's chance for a hint.
- All nine staircases can be solved.

That a pour is noted for the staircase that it was poured on is checked on every call. Touch is only emulated, and the tap that stops a gliding page has only been tried by hand. Nobody has tried a real phone or a pen, or listened to the sounds.

## The code

    stet test     # needs Chromium, and takes about six minutes
    stet prove

It's all in `site/src`:

- `rules/` has the game and most of its claims, with no vars or views. Start at `pour.stet`. `drawings.stet` sketches the staircases, and gives away their answers.
- `state/` has the page's vars. `workshop` edits the plumbing, `progress` saves it and the awards, `pouring` starts a pour, `playback` plays it, and `review` has what the panel says of it.
- `views/` has the markup, and its `gestures.stet` tells presses, taps and swipes apart. `paint/` draws on the canvas.
- `app.stet` has the page, and the claims that cover all of it. The page tests lie beside it, one file to a subject, and share the helpers in `player.tests` and `time_slider.tests`. The rules' tests share `rules/bench.tests`.

The spec functions, the numbers that claims spell out, and the plain model in `rules/model.tests` repeat the code on purpose. Keep them apart from it, or one slip would change both.

The page uses Stet's look, icons, dialog, toasts, tabs, tooltips, floating panel, shortcuts and undo. It leaves out extra/zoomable, which takes drags and the arrow keys for panning, where here they move parts. It leaves out extra/data_table, since the charts are pictures in a fixed order, with nothing to sort or filter.
