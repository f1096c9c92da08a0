# Reviews

## 2027-01-08, at 2c25db5: no bug found

### What I tried

All of it was on the built page, in Chromium.

- **104 random voyages** (951 days, 9,012 steps), checked against a separate tally of the fun, moods, spirits, patience, learned moves, warnings, trials, prawns, gates, souvenirs, endings and stars. They had spare latches, changes of mind about prawns, and reloads. Only one reached port, so I also opened the five-star voyage.
- **The workbench:** dragging, keyboard moves, wrapping and removing vessels with the key in one of them.
- **Doing things twice:** double clicks, a held Enter, "Watch again" after choosing a prawn, and a dialog left open while a dinner ends.
- **Saves:** two tabs serving at once, the Back button, and storage that was cleared, cut short, damaged, blocked, or full and then freed. With 2,400 orders saved, a night took under 0.1 s.
- **Souvenirs on a phone,** from 320 to 390 wide, with one to four vessels, in sulks, and with all eight arms busy.

### For the owner to decide

None of these breaks a rule in README.md. The voyages are on seed 7, with a box on day 1 and a box with a knot on day 2.

1. **One Enter too many turns out the lights.** Serve a tube on day 3, and press Enter on "One step" seven times. The sixth ends the dinner and moves the focus to "Turn out the lights", and the seventh presses that. The verdict and that night's chance to hide a prawn are gone, and can't be had back.
2. **A save that can't be read looks like no save.** A twelve-day save that was cut short opened as day 1, without a word. Its text was kept under "voyage.unread", but the page offers no way to get it back. You've settled this, and it's listed only because it can cost a voyage.
3. **"New voyage" on the last morning forfeits the stars.** After the last clue of the five-star voyage, it warns only that "This one will be lost.", and no best score is kept. You've settled this too.
4. **A souvenir can leave its arm, though the ticket has it in arm 8 or 7.** Serve a tube on day 3 and a box on day 4. On day 5, serve two tubes with two clips each, around a plain tube. Both souvenirs are on the sand by the last step. On the random voyages, a souvenir was in another arm about one step in seven, and on the sand one in 300.
5. **A screen reader isn't told of souvenirs at the verdict.** At the end of that dinner, the picture has both, but neither its label nor any text names them.
6. **A dinner can have no steps.** On days 3 and 4, serve a jar with a padlock, with the key in the jar. By day 4 it has nothing left to try, so the page goes straight to the sulk, with an empty list of steps and a "Watch again" that does nothing.
7. **At 320 wide, the plan can overlap a souvenir.** On day 11 of the five-star voyage, serve a box with a padlock and a hook. At the first step, the thought covers a quarter of the box around the cork. At 360 and 390 it covered none.
