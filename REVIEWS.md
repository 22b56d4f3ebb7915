# Reviews

## 2027-01-08, of 4955e9f

Three bugs, all in how the page takes a mouse or a finger. I found no wrong pour, verdict, mark or star, and no lost data or panic. All was seen in the built page, in Chromium. Touch was emulated, and no real phone was tried.

### Bugs, worst first

**1. On a phone held sideways, swiping to reach Pour edits the plumbing and doesn't scroll.**

- Input: a touch screen of 844 × 390, with nothing saved. The wall runs off the bottom, and Pour is 320 px below the screen. Swipe up by 150 px from (600, 350), then from (500, 350), and then from (700, 350).
- Right: the player can get down to Pour and the tools by an ordinary swipe, or is offered a way to, as on an upright phone. The game is meant to fit a phone, and can't be played without them.
- Seen: the page doesn't move. Each swipe hangs a cup, until all three of the Kitchen's spare cups are gone, and Undo is off the screen too. A swipe that starts on the header does scroll, but takes the header away, and then the wall fills the screen but for 12 px at each side. "Enlarge the stairs", which lets a drag scroll, isn't offered at this width.

**2. A notch's tooltip can cover the time slider, and then the slider can't be dragged.**

- Input: a window of 1280 × 590 or 1024 × 830. Pour the Kitchen as found, and press `.` to stop at tick 93. Rest the mouse on the first notch until "3 Bishop, 6.2 s" shows. Move straight up to the slider's thumb, and drag it 80 px to the right.
- Right: the pour winds on, as it does if the notch wasn't pointed at first (to tick 312, at 1280 × 590). The ticket says "Notches don't get in the way of dragging".
- Seen: the tooltip lies over the slider, stays while the mouse is on it, and takes the press. The time stays at 93. It happened whenever the notches were within about 30 px of the window's bottom, as also at 1024 × 768 when scrolled just far enough to see them. At 1280 × 720 the tooltip opens below, and all is well.

**3. On a phone, tapping a notch winds the pour or skips to its end, and never says who or when.**

- Input: a touch screen of 390 × 800. Pour the Kitchen as found. While it plays, tap the fourth notch (the Queen's) 3 px below its top. Start again, and tap it 7 px below its top.
- Right: the pour plays on, since README.md says of notches that "pressing one does nothing". At most the tap should give "1 Queen, 14.5 s".
- Seen: the first tap pauses the pour at tick 217. The second acts as Skip to end, and gives the verdict away. Neither a tap nor a long press shows the notch's words.

### For the owner to decide

I saw both of these, and count neither as a bug.

- **A guest who's served far too soon can count as happy.** In the Tower as found, the order is 6, 1, 7, 2, 8, 3, 9, 4, 5, and the verdict is "8 of 9 guests happy". Only the Knight is out of turn, though guests 7, 8 and 9 were served before guest 5. The supper still fails.
- **When the browser's storage is full, a reload gives the first chance back,** since the bad pour couldn't be saved.

### What I tried, and found right

- A model of my own, against the page: the nine answers and about 350 changed ones, each at the end and at two other ticks. The ledger, accounts, all four marks, bowl charts and their blame, trails, notches and their colors, both steps, the count of happy guests and the star all agreed. The cases included ties.
- Keys behind an open dialog, held keys, repeated clicks, a drag let go off the wall, dragging the slider to the end and back, and 240 random steps.
- Two tabs on one staircase and on two, leaving the site and coming back after another tab's change, and changing staircases with storage full.
- A 59-second pour over six full rows of gutters, while following a guest. It started at once, and played at 60 frames a second.
- Every notch of the nine answers can be pointed at, in six sizes of window.

### What's called proved

In a scratch copy I planted five slips together, and `stet prove` still passed. README.md now says that these jobs are only tested.

- The page never tells the logbook of a bad pour.
- Giving up a chance always gives up the Kitchen's.
- Following a guest dries the stairs.
- A guest is judged by another guest's slippers, so the wrong notch is red.
- The trail is always the ending's, whatever time is shown.

## 2027-01-08, a second review, of 4f2a425

The code is as it was, so the three bugs above still stand. I looked elsewhere, and found three more. None is a wrong pour, verdict or star, and nothing panicked. All was seen in the built page, in Chromium, starting with nothing saved. Touch and high contrast were emulated.

### Bugs, worst first

**4. A double click on a dialog's button also edits the wall behind it.**

- Input: a window of 1920 × 1000. On the Grand Stairs, ask the cook, chalk the plan, and choose "Have it built for me". Double-click "Build it", and pour to the end.
- Right: the answer is built and the supper is served, as after a single click. The player never clicked the wall. A double click on "Back to the stairs" rightly doesn't press a Pour button that lies behind it.
- Seen: an extra cup hangs at (16, 8), and the master plumber's answer gets "8 of 9 guests happy".
- The other questions do it too, here at 1280 × 800. Mend the Kitchen, press Start over, and double-click "Put it back": a stray cup hangs at (18, 8), and is still there after a reload. One Undo takes away that cup, and doesn't bring the player's three back. In the Library, take Erase, ask the cook, choose to chalk the plan, and double-click "Cancel": Cup I at (16, 8) is erased, though Cancel should cost nothing.

**5. In high contrast, the notches can't be seen.**

- Input: turn on forced colors, as Windows' contrast themes do (in DevTools, Rendering, "Emulate CSS media feature forced-colors"). Pour the Kitchen as found, to the end.
- Right: nine notches, three of them triangles. The ticket has them differ in shape as well as color "so that the bad ones stand out".
- Seen: none shows. They're white on white in the light theme, and black on black in the dark one. The slider, the buttons, the wall and the charts can all be seen.

**6. After the browser's graphics restart, the stairs vanish.**

- Input: open the Kitchen with the GPU drawing the canvas, and restart Chromium's GPU process, as a driver's reset does. I used the DevTools protocol's `Browser.crashGpuProcess`, with SwiftShader as the GPU.
- Right: the whole picture comes back, since the browser restores both canvases. The player has to see where the stone is, to know where parts can hang and where soup will land.
- Seen: the parts and guests come back, and float on black, with no stairs or wall. Editing, pouring and mopping don't bring those back. Going to another staircase does. No work is lost.

### For the owner to decide

I saw both of these, and count neither as a bug.

- **The last pour's charts and blame stay with the cell, and not with the cup.** README.md says that a picked part's showing its own chart is only tested, and it doesn't hold for a part that's been moved. Mend the Kitchen, set Cup B at (1, 3) to 7, and pour to the end. Drag that cup to (1, 4): its tag still says B, but it has no chart, and the Queen "got too much from Old part". Drag the top cup to (1, 3): now she "got too much from Cup A", and that sound cup of 14 shows B's chart, with "Sent too much" and "Late".
- **On a phone, refusals pile up over the controls.** At 390 × 664, pause a pour and tap four empty cells. Three copies of "Mop up before you change the plumbing" cover most of Mop up and Go on. They can be dismissed, and a single one leaves Mop up clear.

### What I tried, and found right

- 200 random clicks, drags and keys on each of the nine staircases, with drags interrupted by keys. Undoing everything, redoing everything and reloading each gave the right picture, pixel for pixel.
- The speed at 1× and 3×, and the tick and pitch of each bowl's note and the lid's, also after a skip, a step back and muting. I read the notes from the audio calls, and didn't listen.
- Saved games that were cut short, empty, of the wrong shape or out of range, storage that's blocked, and a frozen tab that wakes after another has earned a star.
- The first marked chart is in view after pouring each staircase as found, in both lists and while following, in three sizes of window.
- Earning the Kitchen's star by keyboard alone, and on a phone with the stairs enlarged. Pinching the wall, and clicking outside How to play, change no plumbing. Ctrl+P doesn't pour, and holding Enter doesn't agree to the chalk.
- A 53-second pour with all 22 of the Grand Stairs' cups and ladles on the wall kept time at 3×, with the processor slowed four times.
