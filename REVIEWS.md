# Reviews
The bugs below have since been fixed, except the first review's third. Of the cases for the owner, the order of lines in the first review's 2 has changed, and so have the second review's 2 and 10. The rest stay as they are.

## 2027-01-09, at 0dcb43b
Three bugs, all on the page of a choir's list. None was found in the server.

### Bugs, worst first
**1. A double click ticks a line that has changed, with no warning.**
- Input: Elva's list is open, and says to pencil in F♯4 at Koit, m. 12, Alto, where F4 is printed. The singers do so. The committee revises it to G4, and the line changes. The conductor double-clicks its "Tick off".
- Right answer: nothing is ticked, and she's told that the line changed, as she is after a single click or a double click on a song's button. NOTES.md has that stop "so that nobody ticks a reading that they haven't read".
- What it did: it recorded G4, and said "Marked Koit, m. 12, Alto" and "The books have every correction". No warning was left on the screen, and "Did you mark from an older list?" no longer offered F♯4. So the books keep a wrong note, and nobody is told to erase it. Seen in a scene, and in Chromium against the built server with 150 ms between the clicks.

**2. A line that gains an erasure while the list is open doesn't stop a press.**
- Input: the committee has revised Koit, m. 4, Alto from F♯4 to G4, and Elva has no tick there. Ann opens the list, which says "Printed F4, Pencil in G4". Her colleague Bo then presses "We pencilled in “F♯4”" under "Did you mark from an older list?". Ann's line becomes "Erase F♯4, Pencil in G4". Fifteen minutes later she presses "Tick off all 4", or that line's own button.
- Right answer: that first press is stopped. NOTES.md says so of any line that changes while its list is open, and excepts only reminders.
- What it did: either button ticked at the first press. The erasure counted as done, and "Bring erasers" went away, though her singers may never have been told to erase. Seen in scenes.

**3. A saved tick is said to be in doubt.**
- Input: tick off a line or a song, wait for its message, and reload the list while that still offers Undo, which it does for 10 seconds.
- Right answer: the list reloads with no warning, since the tick was saved and the page had said so.
- What it did: the browser asked "Leave site?", and the reloaded list said "Your last change may not have been saved before you left. Please check." That was still there 20 seconds later. Nothing was lost. Seen in scenes, and in Chromium against the built server.

### For the owner to decide
Each of these was seen. NOTES.md or README.md allows it or is silent, but it could hurt a user.
1. **A line that's withdrawn during a rehearsal leaves without a word.** The singers mark Koit's four lines, the committee withdraws m. 4, and the conductor presses "Tick off all 3". She's told "The books have every correction", though they hold a mark that should be erased. Only the folded "Did you mark from an older list?" has it. Should a line that leaves stop the song's press?
2. **Two corrections on one note can erase a mark that's needed.** Elva has pencilled F♯4 for Alto. The committee revises that back to the printed F4, and records F♯4 for "All voices, beat 3". The list says to pencil in F♯4, and then to erase F♯4 and "Sing as printed". Reminders name only ticked marks, so someone who ticks a song at a time never gets one here. "Alto" and "Alto, beat 3" can also ask for F♯4 and G4 at once.
3. **Looking at a correction forgets that its line changed.** After following a line's own link and pressing Back, the first press ticks the new reading. NOTES.md says that leaving the list forgets, but this hardly feels like leaving.
4. **Two songs with one title look alike** on a printing's checklist, in the table of corrections and under "Did you mark from an older list?". With Ernesaks's and Kunileid's "Mu isamaa on minu arm", the checklist doesn't say which to open the book at.
5. **Any conductor can keep a song in a printing for good.** By a hand-made request, a newcomer ticked for her own choir in a printing that it doesn't use. The committee then couldn't take the song out, "since a choir has a tick there". The message names no choir, and Progress shows hers with nothing done.
6. **A member of the committee can take over a choir** by joining under a second address and letting that account in. It then ticked for the choir and removed its conductor, who was never asked.
7. **Readings that mean the same can put a line on the list,** if they're kept as text. `F#4 tied` differs from `fis1 tied`, and `sull’` from `sull'`, though a phone may choose the apostrophe by itself.

### What else was tried, and held
- A stranger reading a choir's list, programme and conductors, and ticking a line or a song for it. The committee inviting an existing member or an invited admin, and an invited person joining by herself.
- On the built server, 16 presses at once on a song of 1,000 places, which ticked each once. Twenty kills around such a press left all or none, and all whenever it had replied.
- In Chromium, songs of 50 to 1,000 places. The largest took 4 seconds to open, and under 2 to tick or undo. A double click on an unchanged line ticked only that one. The list on a phone, and its printout.
- The stop on a changed line after the server's restart, and after a colleague changed the song's printing. The checklist's stop after 15 minutes, and on a double click. A song's Undo after a colleague undid one place and ticked it again, which kept her tick.
- Revising while a colleague checks, adds or renames a printing. Reloading or going Back in the forms for a report, a correction, a checklist and a programme.
- Odd spellings of pitches, accents, invisible characters, the longest names and details, measures 0, 9,999 and 10,000, and 3,000 random readings and details.

## 2027-01-09, second review, at d371787
This looked where the first didn't: accounts, joining a choir, the committee's screens, programmes, paper and small screens. It found three bugs, all on the page, and none in the server. The code is the same as above, so those three are still open too.

### Bugs, worst first
**1. On a phone, a conductor can't read the address of someone who asks to join.**
- Input: two accounts named Kadri Tamm ask to join Elva, from `kadri.tamm@elvakool.example` and `kadri.tamm@stranger.example`. Elva's conductor opens Settings on a phone 390 pixels wide.
- Right answer: she can read each address whole. Anyone may join under any name, so only the address tells a colleague from a stranger. NOTES.md says that she sees it, and the form for asking says so too.
- What it did: both rows said "Kadri Tamm, Asks to join · kadri…", with no tooltip or link for the rest. The addresses were still cut at 768, 900 and 1,024 pixels, and whole at 1,280. "Let in" takes one tap. The stranger, once let in, removed the choir and its ticks, which can't be undone. Seen in Chromium against the built server.

**2. On a tablet, a printing's checklist cuts off the beat or verse.**
- Input: Koit, m. 1, Soprano II has two corrections of dynamics to `pp`, at "verse 2, beat 3" and "verse 3, beat 3". Nobody has looked them up in Leaflet. The committee opens Leaflet's checklist on a tablet 820 pixels wide.
- Right answer: each row shows its detail. The screen says to open the book at each place, and by NOTES.md the detail is part of the place.
- What it did: both rows said "Koit, m. 1, Soprano II · Dynamic…" and `pp`. Only following a row's link shows which verse it is, and an answer in the wrong row misleads every choir that has Leaflet. A detail of 34 characters was still cut at 1,024 pixels, and whole at 390 and 1,280. Seen in Chromium against the built server.

**3. A programme's save can replace a colleague's choice without being refused.**
- Input: Ann has Elva's programme open. The committee adds the song Kungla, and her colleague Bo names Leaflet for it. Ann's screen catches up, and she chooses "Don't sing it" and saves.
- Or: Ann's save is refused because Bo named Leaflet for Koit. With her screen still open, Bo changes Koit to Book. Ann chooses "Don't sing it" again and saves.
- Right answer: that save is refused, and she's told of Bo's choice. That's rule 22, and NOTES.md adds "even if the screen has caught up".
- What it did: both times it said "Saved the programme", and Bo's choice was gone. Her select had shown that choice, but nothing pointed it out. Seen in scenes.

### For the owner to decide
Each of these was seen. NOTES.md or README.md allows it or is silent, but it could hurt a user.
1. **A natural sign that the committee typed is dropped.** With `F♮4` right and `E4` printed, the list says and draws a plain F4. Singers who copy that into a piece with F♯ in its key signature will sing F♯. With `F4` typed for the print, there's no line at all.
2. **"It says that" wins over what was typed beside it.** On a checklist, type `F4` under a right reading of F♯4, and press "It says that" in place of "Save". The printing is recorded as right, and its choirs get no line. There's no Undo, and the only notice is that the text "may not have been saved".
3. **A report can be accepted with a correction for another beat.** One press of "Answer with this" answered a report on m. 30, beat 4 with the correction at beat 1, which her choir had ticked. The report says "Accepted" for good, and her mistake reaches no list. Should it ask first when the details differ?
4. **A withdrawn place can't get a new reading without the old one going out again.** Recording and revising are both refused until it's reinstated. Between that and the revision, choirs are told to pencil in the reading that was withdrawn.
5. **Removing a printing loses all that was looked up in it.** It asks only "Remove Album?". Adding it again starts unchecked, and what was found there becomes "Changed only a printing that has since been removed" in the history.
6. **A printout's later pages may not name their song.** On A4, page 2 began with Koit's m. 5, just above Põhjamaa's heading, and page 4 had no title at all. The list prints no date of its own either, though "Did you mark from an older list?" goes by dates.
7. **Some rows that do different things look the same.** If a pitch and a dynamic at Koit, m. 12, Alto are both ticked, withdrawn and reinstated, "We erased our mark" is offered twice, in rows that read alike. Two conductors who have one name show no address beside "Remove".
8. **A choir whose only conductor is disabled is stuck unnoticed.** Her successor is told that one of its conductors has to let her in. The committee could, but the request isn't on its front page, Progress or the choir's list.
9. **Searching the corrections for `F#4` or `fis1` finds nothing,** though that's how a pitch is typed. Only `F♯4` matches.
10. **A long older reading makes the list wider than a phone.** Opening "Did you mark from an older list?" with "dotted quarter, eighth, then a half tied over the bar line" made the page 485 pixels wide on a screen of 390.

### What else was tried, and held
- Two admins demoting each other at once, which left one. Restarting with ADMIN_EMAIL set to a demoted admin, a conductor and a new address. An invitation with capitals in its address, one that had expired, and its link when SITE_URL ends in a slash.
- The three large data files, each cut in half. The server refused the damaged journal, and kept its ticks without the other two. Ids of 20,000 characters, made-up revision numbers and odd query strings.
- A conductor who's removed with her list and its Undo on the screen. Undo from another screen. A line that changed while the tab was hidden or offline, which stopped the press.
- Enter held on "Tick off", and double taps on "Undo", "Let in" and an older reading, which each acted once. A tap on a checklist's row up to 0.6 seconds after a colleague's save had moved it, which was dropped with a notice.
- A report taken back while it was being answered. A revision while its song left a printing, or its reading changed. Reloading a new correction after another printing had been added ahead of those that were typed.
- 10,000 reports and 1,000 choirs, whose screens opened in about a quarter of a second. Filtering by a title with commas and quotes, and finding a choir without its accents.
- A list of four pages printed to PDF, also from dark mode, and the committee's screens at 360 pixels.
