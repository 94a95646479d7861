# Notes

## Open questions
None.

## Rules that must always hold
What's indented under a rule says how the app keeps it today.

A **place** is a song, a measure, a voice, a kind of mistake (such as the pitch) and an optional detail (such as "beat 3"). Details are compared without capitals or spaces. "All voices" **includes** every voice, and Alto includes Alto I and Alto II, but Bass doesn't include Baritone. Two corrections are **neighbours** if they have the same song, measure and kind of mistake, and the voice of one is or includes the voice of the other.

### The list
1. A correction is on my choir's list only when the current reading differs from what our books have, counting our pencil marks. Whenever it's known to differ in a song that we sing, it is on the list.
   - A place that nobody has looked up in our printing isn't listed. We're told how many there are, and never that our books are right.
2. If the committee changes its mind about something that we've pencilled, or withdraws it, I'm told to erase that mark. I'm never told to pencil in what's already printed, or to erase what we never wrote.
3. I'm never told to erase something without being told of each neighbouring mark that we've ticked and still need. That's each neighbour in force whose right reading is what our latest tick there recorded, whatever its detail.
   - The line gives each one's voice, detail and mark, in print too, and all of them even for one section. If it has nothing to pencil in, it says to sing the print only where none of those applies.
4. Within a measure, lines that only erase come first, then those that erase and pencil in, and then those that only pencil in. That's so for one section and in print too.
   - Places go by song, measure, voice and detail. But in each of those groups, and under "Ticked off", a measure's withdrawn corrections come first.
   - No detail comes before any. Capitals and accents don't count, and a run of digits counts as its number, with or without a space before it.
5. Our list and our counts are for exactly the songs that we sing, each in the printing that we sing it from. A choir that sings no song is told so, and never counts as having every correction.
   - The list names the songs that it leaves out, with the composer only where two share a title. It doesn't show their ticks or older readings.

### Ticking
6. A tick records the reading that my screen showed, in the books that it showed, however old the screen is, and even if the song has since been dropped, moved or taken out. If that's no longer right, the correction comes back.
   - A conductor who worked from a printout can record a reading that the committee has since replaced.
   - A tick is for the whole choir, even if the list is showing one section. Ticking what the books already have changes nothing.
7. Only a choir's own conductors can tick for it, or undo its ticks. The committee and the admins can't. Only the latest tick at a place can be undone.
8. Nobody can record a pencil mark that the committee never asked for, or a first one at a place that nobody has looked up in that printing, or tick in someone else's name.
9. A song's button ticks the lines that the screen showed for it, each as a line's own would, and changes nothing in another song, printing or choir. The press is saved whole or not at all, and sending it twice ticks nothing twice. Its Undo takes back all of its ticks and no earlier one, and is refused whole if one of those places has been ticked again since.
   - The button is there for two lines or more, and isn't printed. With a section chosen, it's for that section's own lines, and not those for all voices.
   - Its message counts only the places that nobody had ticked first. Each also has its own row under "Ticked off".
10. If what a line says to erase or pencil in changes while my list is open, it isn't ticked until I've been stopped and have pressed again. A double click or a double tap is one press.
    - That's so however much later I press, whoever changed it, and even if it has changed back. A change of printing counts, for an older reading's button too. A reminder that comes or goes doesn't.
    - A song's button is also stopped for a line that's new since I opened the list, and the message names the measures. It isn't stopped for a line that has left, or one that I've brought back by undoing, if that still says what was ticked.
    - A place that comes back after I've ticked it off is a new line, and a new line's own button isn't stopped.
    - The stop on a line or a song takes half a second, in which its button takes no other press. Reloading or leaving the list forgets every change.

### Corrections
11. Only the committee changes the songs, the printings, what each printing holds, and the corrections.
12. What the committee has once said is never rewritten or deleted. A change of mind is a new revision, in its author's name.
13. A correction never moves to another song, measure or voice, since the pencil marks wouldn't move with it. One in the wrong place is withdrawn.
14. No place has two corrections, and the committee can't newly put two neighbours in force that have the same detail, or that both have none. That goes for recording one, accepting a report with a new one, and reinstating one.
    - The refusal names every correction that's in the way, and says what can be done.
15. A song or a printing isn't removed while a correction, a choir, a tick or a report needs it. A correction needs its song, but not the printings that it mentions. Withdrawn corrections and declined reports count too. A choir needs its main printing, and any that it has named for a song. Programmes and printings' contents never stop a song from being removed.
16. No note is saved or drawn in an octave, or with a sharp or flat, that wasn't typed. Two accepted spellings of the same notes never put a line on a choir's list.
    - `f#4` and `fis1` are both `F♯4`, but `G♭4` isn't. `FIS1`, `EB4` and `hes1` count as unclear note names, so they're refused, and not kept as text.
    - Any other reading is compared as text, after tidying its spaces and accents, and dropping invisible characters. Capitals count, so phones are told not to capitalize or correct a reading.

### Choirs and reports
17. I become a conductor of a choir only by adding it, or by asking to join and being let in by one of its conductors or the committee. Nobody lets themselves in.
18. Only the committee answers a report, and only once. Nobody changes what a report says, or sends one in someone else's name. A report is answered with a correction only if that covers it: the correction is in force, is for the same song, measure and kind of mistake, includes the voice, and says that the sender's printing needs pencil.
    - The correction may be new or already there. Otherwise the committee declines the report with a reason, as when it names the wrong measure or too many voices.
    - A report can be taken back until it's answered. The answer then stands, even if its correction is revised or withdrawn.

### Programmes, and what a printing holds
For each song, a choir follows its main printing, names a printing, or doesn't sing it. Every song starts by following the main printing, and is then sung if that printing holds it.

19. Only a choir's conductors choose its main printing, and make its programme's choices.
20. Changing a programme, or what a printing holds, never changes a tick.
    - Pencil marks stay with the books. A choir that changes a song's printing starts with none there. If it changes back, or sings a dropped song again, its old marks count, with any erasure that has come due.
21. A printing that's named for a song holds it. A song isn't taken out of a printing while a choir has a tick there or has named that printing for it, or a report about it there is waiting.
    - A tick that only erased a mark counts too. If any song has to stay, nothing is saved, and the message names each such song and why.
22. Where a printing lacks a song, nobody is asked what it says there, it isn't shown as unchecked or wrong, and no new reading or report is saved for it. Its readings are kept, even through a revision, and count again if the song is put back.
23. Two conductors who change different songs both keep their changes. For the same song, the later is told, and overwrites nothing. A save never replaces a colleague's newer choice without first telling me of it.
    - I count as having seen the choice that a song had when I opened the programme, or the last that a refusal named, even if the screen has caught up. A song that was added since counts as having followed the main printing.
    - If a song that I changed now has any other choice, and it isn't the one that I made, the whole save is refused. That song then shows my colleague's choice, and my other changes stay on the screen.
    - I'm asked before I leave with unsaved choices, which aren't kept.

### On the screen
24. Where I have to choose between rows, the words that tell them apart are never cut off, at any width from 360 pixels.

### Who sees what
| | Visitor | Conductor | Committee and admins |
|-|-|-|-|
| Songs, printings and what they hold, corrections and their history | no | yes | yes |
| The choirs' names | no | yes | yes |
| A choir's list, programme, ticks, conductors and requests to join | no | her own choirs' | every choir's |
| A report and its answer | no | her own | all |
| Email addresses | no | of those who ask to join her choir | all |

## Other rules
- Anyone who confirms an email address may join and add a choir. A member of the committee may conduct one like anyone else.
- A choir always has a conductor. One who leaves or is removed loses her access at once, and her ticks stay. A choir's conductors or the committee can remove it.
- A conductor may have 50 choirs, counting those that she asks to join, and the committee any number. Anyone may have 500 reports waiting. One place in a choir's books may have 100 ticks.
- No two choirs or printings share a name, and no two songs share both title and composer. Capitals don't count. A name or a detail is saved without invisible characters or stray spaces.
- A new song is in every printing, and a new printing holds every song, apart from those that were unticked on its form. A song may be in no printing, and a printing may hold none. Saving a printing's songs changes only those that were ticked or unticked.
- A named printing, and a choice not to sing, stay when the main printing changes. The main printing can be named too.
- If a report was begun from a list, choosing a song chooses the printing that the choir sings it from, or none if the choir doesn't sing it.
- A form refuses one field at a time, from the top. While a note is unclear, it draws nothing for it, and doesn't say whether the printing needs pencil.
- A withdrawn correction's page shows what each printing says, but calls none right, since another correction may be on that note.
- On a printing's checklist, "It says that" copies the right reading as it's saved, and is stopped once if that has just changed. While its row's box holds anything but spaces, it saves nothing, keeps the text, and says to save that or clear it.
- What an older release saved stands until it's next saved, even if today's would refuse it. A reading such as `F#` is shown and compared as text, and has to be retyped to revise its correction or accept its report, unless its printing lacks the song. A reading loses an invisible character when it's next revised, and choirs that pencilled it are then told to write it again.
