# Reviews

## 2027-01-09, at 0dcb43b
Three bugs, all on the page of a choir's list. None was found in the server.

### Bugs, worst first
**1. A double click ticks a line that has changed, with no warning.**
- Input: Elva's list is open, and says to pencil in F♯4 at Koit, m. 12, Alto, where F4 is printed. The singers do so. The committee revises it to G4, and the line changes. The conductor double-clicks its "Tick off".
- Right answer: nothing is ticked, and she's told that the line changed, as she is after a single click or a double click on a song's button. NOTES.md has that stop "so that nobody ticks a reading that they haven't read".
- What it did: it recorded G4, and said "Marked Koit, m. 12, Alto" and "The books have every correction". No warning was left on the screen, and "Did you mark from an older list?" no longer offered F♯4. So the books keep a wrong note, and nobody is told to erase it. Seen in a scene, and in Chromium against the built server with 150 ms between the clicks.

**2. A line that gains an erasure while the list is open doesn't stop a press.**
- Input: the committee has revised Koit, m. 4, Alto from F♯4 to G4, and Elva has no tick there. Ann opens the list, which says "Printed F4, Pencil in G4". Her colleague Bo then presses "We pencilled in “F♯4”" under "Did you mark from an older list?". Ann's line becomes "Erase F♯4, Pencil in G4". Fifteen minutes later she presses "Tick off all 4", or that line's own button.
- Right answer: that first press is stopped. NOTES.md says so of any line that changes while its list is open, and excepts only reminders.
- What it did: either button ticked at the first press. The erasure counted as done, and "Bring erasers" went away, though her singers may never have been told to erase. Seen in scenes.

**3. A saved tick is said to be in doubt.**
- Input: tick off a line or a song, wait for its message, and reload the list while that still offers Undo, which it does for 10 seconds.
- Right answer: the list reloads with no warning, since the tick was saved and the page had said so.
- What it did: the browser asked "Leave site?", and the reloaded list said "Your last change may not have been saved before you left. Please check." That was still there 20 seconds later. Nothing was lost. Seen in scenes, and in Chromium against the built server.

### For the owner to decide
Each of these was seen. NOTES.md or README.md allows it or is silent, but it could hurt a user.
1. **A line that's withdrawn during a rehearsal leaves without a word.** The singers mark Koit's four lines, the committee withdraws m. 4, and the conductor presses "Tick off all 3". She's told "The books have every correction", though they hold a mark that should be erased. Only the folded "Did you mark from an older list?" has it. Should a line that leaves stop the song's press?
2. **Two corrections on one note can erase a mark that's needed.** Elva has pencilled F♯4 for Alto. The committee revises that back to the printed F4, and records F♯4 for "All voices, beat 3". The list says to pencil in F♯4, and then to erase F♯4 and "Sing as printed". Reminders name only ticked marks, so someone who ticks a song at a time never gets one here. "Alto" and "Alto, beat 3" can also ask for F♯4 and G4 at once.
3. **Looking at a correction forgets that its line changed.** After following a line's own link and pressing Back, the first press ticks the new reading. NOTES.md says that leaving the list forgets, but this hardly feels like leaving.
4. **Two songs with one title look alike** on a printing's checklist, in the table of corrections and under "Did you mark from an older list?". With Ernesaks's and Kunileid's "Mu isamaa on minu arm", the checklist doesn't say which to open the book at.
5. **Any conductor can keep a song in a printing for good.** By a hand-made request, a newcomer ticked for her own choir in a printing that it doesn't use. The committee then couldn't take the song out, "since a choir has a tick there". The message names no choir, and Progress shows hers with nothing done.
6. **A member of the committee can take over a choir** by joining under a second address and letting that account in. It then ticked for the choir and removed its conductor, who was never asked.
7. **Readings that mean the same can put a line on the list,** if they're kept as text. `F#4 tied` differs from `fis1 tied`, and `sull’` from `sull'`, though a phone may choose the apostrophe by itself.

### What else was tried, and held
- A stranger reading a choir's list, programme and conductors, and ticking a line or a song for it. The committee inviting an existing member or an invited admin, and an invited person joining by herself.
- On the built server, 16 presses at once on a song of 1,000 places, which ticked each once. Twenty kills around such a press left all or none, and all whenever it had replied.
- In Chromium, songs of 50 to 1,000 places. The largest took 4 seconds to open, and under 2 to tick or undo. A double click on an unchanged line ticked only that one. The list on a phone, and its printout.
- The stop on a changed line after the server's restart, and after a colleague changed the song's printing. The checklist's stop after 15 minutes, and on a double click. A song's Undo after a colleague undid one place and ticked it again, which kept her tick.
- Revising while a colleague checks, adds or renames a printing. Reloading or going Back in the forms for a report, a correction, a checklist and a programme.
- Odd spellings of pitches, accents, invisible characters, the longest names and details, measures 0, 9,999 and 10,000, and 3,000 random readings and details.
