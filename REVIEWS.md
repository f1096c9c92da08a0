# Reviews

## 2027-01-08, at 2c25db5: no bug found

### What I tried

All of it was on the built page, in Chromium.

- **104 random voyages** (951 days, 9,012 steps), checked against a separate tally of the fun, moods, spirits, patience, learned moves, warnings, trials, prawns, gates, souvenirs, endings and stars. They had spare latches, changes of mind about prawns, and reloads. Only one reached port, so I also opened the five-star voyage.
- **The workbench:** dragging, keyboard moves, wrapping and removing vessels with the key in one of them.
- **Doing things twice:** double clicks, a held Enter, "Watch again" after choosing a prawn, and a dialog left open while a dinner ends.
- **Saves:** two tabs serving at once, the Back button, and storage that was cleared, cut short, damaged, blocked, or full and then freed. With 2,400 orders saved, a night took under 0.1 s.
- **Souvenirs on a phone,** from 320 to 390 wide, with one to four vessels, in sulks, and with all eight arms busy.

### For the owner to decide

None of these breaks a rule in README.md. The voyages are on seed 7, with a box on day 1 and a box with a knot on day 2.

1. **One Enter too many turns out the lights.** Serve a tube on day 3, and press Enter on "One step" seven times. The sixth ends the dinner and moves the focus to "Turn out the lights", and the seventh presses that. The verdict and that night's chance to hide a prawn are gone, and can't be had back.
2. **A save that can't be read looks like no save.** A twelve-day save that was cut short opened as day 1, without a word. Its text was kept under "voyage.unread", but the page offers no way to get it back. You've settled this, and it's listed only because it can cost a voyage.
3. **"New voyage" on the last morning forfeits the stars.** After the last clue of the five-star voyage, it warns only that "This one will be lost.", and no best score is kept. You've settled this too.
4. **A souvenir can leave its arm, though the ticket has it in arm 8 or 7.** Serve a tube on day 3 and a box on day 4. On day 5, serve two tubes with two clips each, around a plain tube. Both souvenirs are on the sand by the last step. On the random voyages, a souvenir was in another arm about one step in seven, and on the sand one in 300.
5. **A screen reader isn't told of souvenirs at the verdict.** At the end of that dinner, the picture has both, but neither its label nor any text names them.
6. **A dinner can have no steps.** On days 3 and 4, serve a jar with a padlock, with the key in the jar. By day 4 it has nothing left to try, so the page goes straight to the sulk, with an empty list of steps and a "Watch again" that does nothing.
7. **At 320 wide, the plan can overlap a souvenir.** On day 11 of the five-star voyage, serve a box with a padlock and a hook. At the first step, the thought covers a quarter of the box around the cork. At 360 and 390 it covered none.

## 2027-01-08, at 7d1e68e: no bug found

### What I tried

I looked where the review above didn't. All of it was in Chromium, and phones were emulated.

- **Late days and port.** A search chose 150 long voyages, each on its own seed. Of those, 42 reached port, with every score from one star to five, and 79 escaped on the twelfth night. On all 1,767 mornings, the markers, trails, messes, clues, prawn and log agreed with one another. So did the spirits, endings, stars and best score.
- **Real old saves.** I built the page as it was before the trials (98c2523) and before the souvenirs (aa2ef77), played 20 voyages on each, and opened them in today's page. None changed. A tab left open on the older page couldn't overwrite a prawn hidden in the new one.
- **The released site,** with 1,760 random clicks and keys. After every 40, a reload showed the same voyage, workbench and notebook.
- **Touch:** double taps on nine controls at five sizes of screen, dragging a vessel, and scrolling over the tank and through the log.
- **Layout** at 16 widths from 320 to 2,560, with normal and large text, and one look at forced colors.
- **Ten minutes left idle.** Memory stayed under 4 MB.

### For the owner to decide

None of these breaks a rule in README.md. They're on seed 7, and "day 3" follows a box on day 1 and a box with a knot on day 2.

1. **A press meant for "Pause" can turn out the lights.** Serve a tube on day 3, and touch nothing. "Pause" has the focus until the dinner ends by itself, and then "Turn out the lights" has it. Space, pressed 0.15 s too late, skipped the verdict and the chance to hide a prawn. This is item 1 above by another road, and takes just one press.
2. **Enter twice on "+ latch" spends a spare for good.** The menu opens on "Fit a hook", and nothing asks or undoes. Four presses on the tank lid's button put both spares there as hooks, which one move undoes. A held Enter and a double tap fitted nothing.
3. **A phone on its side hides the plans and guesses.** At 844 by 390, serve a tube on day 3. The page scrolls to the foot of the tank, which is taller than the screen. Inkling's thought is then above the screen, and "Pause" and the steps are below it. At the verdict, the page scrolls on until only 83 of the picture's 515 pixels show.
4. **At 320 wide, the buttons that remove a vessel fall off the workbench.** On a first visit, both crosses are gray on the dark page, and the second is cut by the screen's edge. A tap there still works. They're inside the panel at 360. With the browser's text at 24 px and four vessels, a screen 360 wide has to scroll sideways to 488.
5. **A lost voyage still has open trials.** Serve a plain flask five times. Beside "The captain steps in", two trials say "Open, due on day 7" and "Open, due on day 9".
6. **The tank keeps the browser busy while nobody plays.** On day 2's workbench, the main thread was working 45% of the time, or 7% with reduced motion. This machine has no GPU, so try it on a real phone before acting.
