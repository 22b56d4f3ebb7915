# Reviews

## 2027-01-08, of 4955e9f

Three bugs, all in how the page takes a mouse or a finger. I found no wrong pour, verdict, mark or star, and no lost data or panic. All was seen in the built page, in Chromium. Touch was emulated, and no real phone was tried.

### Bugs, worst first

**1. On a phone held sideways, swiping to reach Pour edits the plumbing and doesn't scroll.**

- Input: a touch screen of 844 × 390, with nothing saved. The wall runs off the bottom, and Pour is 320 px below the screen. Swipe up by 150 px from (600, 350), then from (500, 350), and then from (700, 350).
- Right: the player can get down to Pour and the tools by an ordinary swipe, or is offered a way to, as on an upright phone. The game is meant to fit a phone, and can't be played without them.
- Seen: the page doesn't move. Each swipe hangs a cup, until all three of the Kitchen's spare cups are gone, and Undo is off the screen too. A swipe that starts on the header does scroll, but takes the header away, and then the wall fills the screen but for 12 px at each side. "Enlarge the stairs", which lets a drag scroll, isn't offered at this width.

**2. A notch's tooltip can cover the time slider, and then the slider can't be dragged.**

- Input: a window of 1280 × 590 or 1024 × 830. Pour the Kitchen as found, and press `.` to stop at tick 93. Rest the mouse on the first notch until "3 Bishop, 6.2 s" shows. Move straight up to the slider's thumb, and drag it 80 px to the right.
- Right: the pour winds on, as it does if the notch wasn't pointed at first (to tick 312, at 1280 × 590). The ticket says "Notches don't get in the way of dragging".
- Seen: the tooltip lies over the slider, stays while the mouse is on it, and takes the press. The time stays at 93. It happened whenever the notches were within about 30 px of the window's bottom, as also at 1024 × 768 when scrolled just far enough to see them. At 1280 × 720 the tooltip opens below, and all is well.

**3. On a phone, tapping a notch winds the pour or skips to its end, and never says who or when.**

- Input: a touch screen of 390 × 800. Pour the Kitchen as found. While it plays, tap the fourth notch (the Queen's) 3 px below its top. Start again, and tap it 7 px below its top.
- Right: the pour plays on, since README.md says of notches that "pressing one does nothing". At most the tap should give "1 Queen, 14.5 s".
- Seen: the first tap pauses the pour at tick 217. The second acts as Skip to end, and gives the verdict away. Neither a tap nor a long press shows the notch's words.

### For the owner to decide

I saw both of these, and count neither as a bug.

- **A guest who's served far too soon can count as happy.** In the Tower as found, the order is 6, 1, 7, 2, 8, 3, 9, 4, 5, and the verdict is "8 of 9 guests happy". Only the Knight is out of turn, though guests 7, 8 and 9 were served before guest 5. The supper still fails.
- **When the browser's storage is full, a reload gives the first chance back,** since the bad pour couldn't be saved.

### What I tried, and found right

- A model of my own, against the page: the nine answers and about 350 changed ones, each at the end and at two other ticks. The ledger, accounts, all four marks, bowl charts and their blame, trails, notches and their colors, both steps, the count of happy guests and the star all agreed. The cases included ties.
- Keys behind an open dialog, held keys, repeated clicks, a drag let go off the wall, dragging the slider to the end and back, and 240 random steps.
- Two tabs on one staircase and on two, leaving the site and coming back after another tab's change, and changing staircases with storage full.
- A 59-second pour over six full rows of gutters, while following a guest. It started at once, and played at 60 frames a second.
- Every notch of the nine answers can be pointed at, in six sizes of window.

### What's called proved

In a scratch copy I planted five slips together, and `stet prove` still passed. README.md now says that these jobs are only tested.

- The page never tells the logbook of a bad pour.
- Giving up a chance always gives up the Kitchen's.
- Following a guest dries the stairs.
- A guest is judged by another guest's slippers, so the wrong notch is red.
- The trail is always the ending's, whatever time is shown.
