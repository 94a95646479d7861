# Notes

## Open questions
None.

## Rules that must always hold
### The list
1. A correction is on my choir's list only when the current reading differs from what our books have, counting our pencil marks. Whenever it's known to differ in a song that we sing, it is on the list.
2. If the committee changes its mind about something that we've pencilled, I'm told to erase that mark. I'm never told to pencil in what's already printed, or to erase what we never wrote.
3. A tick records the reading that my screen showed, in the books that it showed, however old the screen is, and even if the song has since been dropped, moved or taken out. If that's no longer right, the correction comes back.
4. Only a choir's own conductors can tick for it, or undo its ticks. The committee and the admins can't. Only the latest tick at a place can be undone.
5. Nobody can record a pencil mark that the committee never asked for, or a first one at a place that nobody has looked up in that printing, or tick in someone else's name.

### Corrections
6. Only the committee changes the songs, the printings, what each printing holds, and the corrections.
7. What the committee has once said is never rewritten or deleted. A change of mind is a new revision, in its author's name.
8. A correction never moves to another song, measure or voice, since the pencil marks wouldn't move with it. One in the wrong place is withdrawn.
9. No place has two corrections.
10. A song or a printing isn't removed while a correction, a choir, a tick or a report needs it. A correction needs its song, but not the printings that it mentions. Withdrawn corrections and declined reports count too. A choir needs its main printing, and any that it has named for a song. Programmes and printings' contents never stop a song from being removed.

### Choirs and reports
11. I become a conductor of a choir only by adding it, or by asking to join and being let in by one of its conductors or the committee. Nobody lets themselves in.
12. Only a choir's conductors choose its main printing, and make its programme's choices.
13. Only the committee answers a report, and only once. Nobody changes what a report says, or sends one in someone else's name. A report is answered with a correction only if that covers it: the correction is in force, is for the same song, measure and kind of mistake, includes the voice, and says that the sender's printing needs pencil.

### Pitches
14. No note is saved or drawn in an octave, or with a sharp or flat, that wasn't typed.
15. Two accepted spellings of the same notes never put a line on a choir's list.

### Neighbours
Two corrections are neighbours if they have the same song, measure and kind of mistake, and the voice of one is or includes the voice of the other, as for reports.

16. I'm never told to erase something without being told of each neighbouring mark that we've ticked and still need. That's each neighbour in force whose right reading is what our latest tick there recorded, whatever its detail.
17. The committee can't newly put two corrections in force for the same singers, measure, kind of mistake and detail. That goes for recording one, accepting a report with a new one, and reinstating one.

### Programmes, and what a printing holds
For each song, a choir follows its main printing, names a printing, or doesn't sing it. Every song starts by following the main printing, and is then sung if that printing holds it.

18. Our list and our counts are for exactly the songs that we sing, each in the printing that we sing it from. A choir that sings no song is told so, and never counts as having every correction.
19. Changing a programme, or what a printing holds, never changes a tick.
20. A printing that's named for a song holds it. A song isn't taken out of a printing while a choir has a tick there or has named that printing for it, or a report about it there is waiting.
21. Where a printing lacks a song, nobody is asked what it says there, it isn't shown as unchecked or wrong, and no new reading or report is saved for it. Its readings are kept, even through a revision, and count again if the song is put back.
22. Two conductors who change different songs both keep their changes. For the same song, the later is told, and overwrites nothing. A save never replaces a colleague's newer choice without first telling me of it.

### Ticking off a song
A song's button ticks the lines that the screen showed for it, each as rules 3 to 5 say.

23. A press is saved whole or not at all, and sending it twice ticks nothing twice.
24. A press changes nothing in another song, another printing or another choir.
25. A press's Undo takes back all of that press's ticks, and no earlier one. If one of those places has been ticked again since, rule 4 keeps that tick in, so the Undo is refused whole.

### On the screen
26. If what a line says to erase or pencil in changes while my list is open, it isn't ticked until I've been stopped and have pressed again. A double click or a double tap is one press.
27. Where I have to choose between rows, the words that tell them apart are never cut off, at any width from 360 pixels.
28. Within a measure, lines that only erase come first, then those that erase and pencil in, and then those that only pencil in. That's so for one section and in print too.

### Who sees what
| | Visitor | Conductor | Committee and admins |
|-|-|-|-|
| Songs, printings and what they hold, corrections and their history | no | yes | yes |
| The choirs' names | no | yes | yes |
| A choir's list, programme, ticks, conductors and requests to join | no | her own choirs' | every choir's |
| A report and its answer | no | her own | all |
| Email addresses | no | of those who ask to join her choir | all |

Admins also give out roles. A member of the committee may conduct a choir like anyone else.

## Other rules
- A new song is in every printing, and a new printing holds every song, apart from those that were unticked on its form. A song may be in no printing, and a printing may hold none.
- Saving a printing's songs changes only those that were ticked or unticked. If any has to stay, nothing is saved, and the message names each such song and why. A tick that only erased a mark keeps a song in too.
- A named printing, and a choice not to sing, stay when the main printing changes. The main printing can be named too.
- A programme's save is refused whole if one of its songs has a choice other than the one that she has seen, even if the screen has caught up, unless both chose the same. That song then shows the other's choice, and can be chosen again. Her other changes stay on the screen, to be saved.
- She counts as having seen the choice that a song had when she opened the programme, or the last that a refusal named. A song that was added since counts as having followed the main printing. A choice that was changed and changed back refuses nothing.
- A conductor is asked before she leaves a programme with unsaved choices, which aren't kept.
- A list names the songs that it leaves out, with the composer only where two songs share a title. Their ticks and older readings aren't shown until they're sung from those books again.
- A report's form offers only the printings that hold the chosen song. If it was begun from a list, choosing a song chooses the printing that the choir sings it from, or none if the choir doesn't sing it.
- A correction's history still names a printing that now lacks its song.
- A place that nobody has looked up in a printing isn't listed. The choir is told how many such places there are, and is never told that its books are right.
- Anyone who confirms an email address may join and add a choir.
- A place is a song, a measure, a voice, what's wrong there (such as the pitch) and an optional detail (such as "beat 3").
- Details are compared without capitals or spaces, so "Beat3" is "beat 3". A refusal for a neighbour's detail names every correction that's in the way, and says what can be done.
- Readings are compared as text, after tidying spaces and accents, and dropping invisible characters such as soft hyphens. Capitals count. Pitches are compared as notes, so `f#4` and `fis1` are both `F♯4`, but `G♭4` isn't.
- README.md says how to spell a pitch. What follows a note's letter may be in either case and still make a note name, so `FIS1` and `EB4` are refused, and not kept as text. So is an ending that Estonian doesn't give that letter, as in `hes1`.
- A form refuses one field at a time, from the top. While a note is unclear, it draws nothing for it, and doesn't say whether the printing needs pencil.
- A saved reading that no form would accept, such as `F#`, is shown and compared as text. It has to be retyped to revise its correction, or to accept its report. One in a printing that lacks the song stays as it is.
- A saved reading that has an invisible character keeps it until its correction is next revised on a form that shows it. Choirs that pencilled it are then told to write it again.
- Phones are told not to capitalize or correct any reading, whatever is wrong at the place.
- A withdrawn correction no longer asks for a mark, so its pencil marks have to be erased. Its page still shows what each printing says, but calls none right, since another correction may be on that note.
- Places are listed by song, measure, voice and detail. No detail comes first, capitals and accents don't count, and a run of digits counts as its number, with or without a space before it.
- In each of rule 28's groups, and under "Ticked off", a measure's withdrawn corrections come first, and the rest are in the order of places.
- A line that erases gives the voice, detail and mark of each neighbour to keep, on the screen and in print, and all of them even for one section. If it has nothing to pencil in, it says to sing the print only where none of those applies. A reminder that comes or goes doesn't stop a press.
- Pencil marks stay with the books. A choir that changes a song's printing starts with none there, even if it had only chosen the wrong one. If it changes back, or sings a dropped song again, its old marks count, with any erasure that has come due.
- A tick is for the whole choir, even if the list is showing one section.
- A song's heading has a button for all of its lines, or with a section chosen, for that section's own and not those for all voices. It's there only for two places or more, and only for the choir's conductors, and isn't printed. It asks for no confirmation.
- Ticking what the books already have changes nothing. So a song's message counts, and its Undo takes back, only the places that nobody had ticked first. Each also has its own row under "Ticked off".
- If any place of a song's press is refused, as when it has had its 100 ticks, none is ticked.
- If a line or its printing changes while its list is open, the first press on it is stopped, however much later, so that nobody ticks a reading that they haven't read. That's so whoever changed it, as by ticking an older reading or undoing, and even if it has changed back. The stop takes half a second, in which the button takes no other press. Reloading or leaving the list forgets the change.
- A line that she has ticked off is finished. If its place comes back, that's a new line, whose own button isn't stopped.
- A song's button is stopped once in the same way if any of its lines has changed, or is new since the list was opened. The message names their measures. A line that leaves stops nothing, and nor does one that she brings back by undoing, if it still says what was ticked.
- On a printing's checklist, "It says that" is stopped once if the reading has just changed. It copies the right reading as it's saved, even one such as `F#` that no form would accept. While its row's box holds anything but spaces, it saves nothing, keeps the text, and says to save that or clear it.
- A conductor who worked from a printout can record a reading that the committee has since replaced.
- No two choirs or printings share a name, and no two songs share both title and composer. Capitals don't count. A name or a detail is saved without invisible characters or stray spaces, but an older one keeps them until it's next saved.
- A conductor may have 50 choirs, counting those that she asks to join, and the committee any number. Anyone may have 500 reports waiting. One place in a choir's books may have 100 ticks.
- A choir always has a conductor. Its conductors or the committee can remove it, and its ticks and programme go with it.
- A report can be taken back until it's answered. It's answered with a new correction, with one that's already there, or with a reason for declining it. An answer stands even if its correction is later revised or withdrawn, or an older release saved it against rule 13.
- If a report names the wrong measure or too many voices, the committee records the correction by itself, and declines the report with a reason that says so.
- A correction for all voices covers a report for any voice, and one for the altos covers Alto I and Alto II. Bass doesn't cover Baritone. Details such as "beat 3" aren't compared.
- On a tablet, a table's last columns, such as its dates and counts, may have to be scrolled to. A closed select may shorten its choice, and shows it whole when it's opened.
- A conductor who leaves or is removed loses her access at once, and her ticks stay.
