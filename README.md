# Pencil Marks for Every Printing

Choirs that are preparing for a song festival own different printings of the same music, and each printing has its own mistakes. This web app keeps one shared list of corrections, and tells each choir exactly what to pencil into the books that it owns. If the committee changes its mind, the app tells the choir what to erase.

- **Conductors** add their choir, choose its main printing, and tick off corrections as their singers mark them, a place or a whole song at a time. The list draws pitches on a staff, and can be printed for each section. On the choir's programme, they can drop a song or sing it from another printing. They also report mistakes.
- **The repertoire committee** lists the songs and printings, answers reports, records the right reading and what each printing says, and sees how far the choirs have got.
- **Admins** are on the committee, and give out roles.

## Starting it
You need Stet, and Node 22.15 or later. Run this in the project's folder:

    ADMIN_EMAIL=you@example.com ADMIN_PASSWORD=choose-a-password stet run --watch

Those two settings add the first admin. Without them the server still starts, but it has no committee.

## A first rehearsal
1. Open http://127.0.0.1:8081, and sign in with that address and password.
2. Go to **Repertoire**. Press **Add a song**, and save the title `Koit` with the composer `Lüdig`. Then press **Add a printing**, and save the name `Book`.
3. Go to **Corrections**, and press **Record a correction**. Choose Koit, measure `4`, Alto and Pitch. Type `F#4` as the right reading and `F4` as what Book says, and press **Record the correction**. Leave this window open.
4. Open the same address in a private window, and press **Create an account**. Give the address `ann@example.com`, a name and a password, and press **Join**. The mail with her code is printed in the terminal, so copy the code from there, and press **Join** again.
5. Press **Add a choir**, name it `Elva`, choose Book, and press **See what to pencil in**. The list has one line, which says that F4 is printed in measure 4, and to pencil in F♯4.
6. Press **Tick off**. The list now says "The books have every correction".
7. In the first window, press **Revise**, change the right reading to `G4`, and press **Save the revision**.
8. Look at Ann's list. It says "Bring erasers", and its line says to erase F♯4 and pencil in G4.

To invite the rest of the committee, open **People** in the account menu.

## Writing a pitch
A note name is a letter from A to H, in either case, with at most one sharp, flat or natural (a sign or an Estonian ending), and perhaps an octave number. When a pitch reading is nothing but note names, with spaces or commas between them, each has to be spelled in one of two ways:

- **English:** a capital, an optional sign (`#`, `♯`, `b`, `♭` or `♮`) and an octave from 2 to 6, as in `F#4` or `Bb2`. Middle C is `C4`. A small letter will do before 4, 5 or 6.
- **Estonian:** a name in small letters, followed by 1, 2, ¹, ² or ³, as in `fis1` or `c³`. So `c2` is C5, `h1` is B4 and `b1` is B♭4. Write lower notes in English: the Estonian g is `G3`, and G is `G2`.

Other spellings, such as `B`, `F#`, `Fis1`, `f#2` and `c3`, don't settle which note is meant. The form then names the first such note, and saves nothing. Any other pitch reading, such as "a quarter rest" or "F#4 tied", is kept as text and isn't drawn.

## Limits that could hurt you
**In a rehearsal**
- A line that's withdrawn during a rehearsal leaves the list without a word. If the singers had already marked it, say so under "Did you mark from an older list?", or nobody will be told to erase it.
- A line that erases reminds you to keep other marks that may be on the same note, but only those that have been ticked. A mark that has been pencilled and not yet ticked gets no reminder.
- If you reload while Undo is offered, the page warns, wrongly, that the tick may not have been saved. It has been saved.

**On the committee**
- The app can't tell whether "Alto" and "Alto, beat 3" are on the same note, so it lets you record both, even if they give that note two readings. The singers erase before they pencil in, but if two of a measure's lines pencil in on one note, the later one wins.
- Two corrections that an older release saved for the same singers and detail both stay in force, though today's release would refuse the second. They can be revised, checked and withdrawn.
- A typed natural sign isn't kept. `F♮4` is saved as `F4`, so singers who copy it into a piece with F♯ in its key signature may sing F♯.
- A report can be answered with a correction for another beat, since details aren't compared. The report then says "Accepted" for good, and its mistake reaches no list.
- Removing a printing loses all that was looked up in it. If you add it again, every place has to be checked again.
- On a tablet, you may have to scroll to a table's last columns, such as its dates and counts. A closed select may shorten its choice, and shows it whole when it's opened.

**With accounts**
- A member of the committee can let a second account of her own into a choir. That account can then tick for the choir, and remove its conductors.
- Any admin can demote or disable another.

## What's proved, and what's only tested
What's proved holds for every input. What's only tested has been tried on examples, and on random ones where this says so.

### What no proof covers
- **Only the server is proved.** What the page shows, prints and sends is only tested. That includes that a changed line stops a press, even a double one, and that no row's words are cut off.
- **The proofs say what can't go wrong, and not that a request is accepted.** That people can do what they're allowed to, and what a refusal says, is only tested.
- **Who is on the committee isn't proved.** That only admins give out roles is only tested, and Stet's sign-in and store are trusted.
- **Which voices include which is only tested,** as that "All voices" includes Alto, and Alto includes Alto II. So is which details count as the same, such as "beat 3" and "Beat3". The proofs about a place's one correction, about neighbours and about answering a report depend on these.
- **A request that crashes on a bug isn't covered.** Nor are the ticks, readings, answers and neighbours that an older release saved checked against the rules for new ones.

The proofs of who may change what, and of what's never changed or removed, will also cover any request that's added later. Those about a list, a tick, an Undo or a programme's save are about today's code for that job.

### A choir's list
It's proved that, in each song that a choir sings, a correction is listed exactly when its books are known to differ from the current reading, counting their latest tick. Doing what a line says leaves that place right, unless another correction is on the same note. No line says to copy out the print, to write over that place's mark, or to erase one that wasn't ticked. The titles and notes are only tested, and so is that no line comes twice.

It's proved that each line is for the printing that the choir sings its song from, and names it, and that the list names just the songs that it leaves out. That "Ticked off" and the older readings follow the programme is only tested.

It's proved that, within a measure, the lines that only erase come first, and those that only pencil in come last. All the rest of the order is only tested: that of the songs and measures, that within each group of lines, and that of "Ticked off".

It's proved that a line which erases names just the marks that the choir has ticked and still needs at its neighbours. Those are the other corrections of that kind in that measure, for some of the same singers. The reminders' order is only tested, and so is that none comes twice.

It's proved that a list's counts of places to mark and to erase match its lines, and that it warns if a place with no pencil mark hasn't been looked up. The front page and the committee's overview count those three things correctly for the choir and the corrections that they're given. A choir is counted as singing no songs exactly when it sings none. That those two screens are given the right choir and every correction is only tested. So are the number in a list's warning, the counts of places done and of songs, and how many choirs a correction has reached.

### Ticking and undoing
It's proved that a tick records the mark that its line asked for, however old the line is, in the conductor's own name, and changes no other tick. A mark is only recorded where the committee has asked for one in that printing. Which older readings are offered is only tested.

It's proved that only a choir's own conductors tick for it, undo its ticks, or choose its main printing and programme. Only the latest tick at a place is undone, and no other goes with it. The exceptions are removing a whole choir, which takes its ticks and programme, and removing a song, which takes the choices about it. The committee may do either.

It's proved that a song's button ticks every line that was sent, except where the books have that mark already, and changes nothing else in any song, printing or choir. Its Undo is for just the ticks that it added, and takes back all of them or none. It takes back none if one has a later tick over it. That the page sends just the song's lines, or the section's own, is only tested. So is that a crash or a lost reply leaves all of the ticks or none.

### Corrections and reports
It's proved that only the committee changes the songs, the printings, what they hold, and the corrections. A revision is in its author's name, and is never changed or removed. No correction moves, and no place gets a second one. None is recorded or reinstated while a neighbour in force has the very same detail, or while neither has one. It's only tested that a revision says what was typed, that two people acting at once don't undo each other's work, and that a withdrawn correction's page calls no printing right.

It's proved that a song which has a correction or a report is never removed, and nor is a printing that a choir, a tick or a report uses. A new correction or report has a song, and a new report or tick has a printing.

It's proved that only its sender sends a report or takes it back, and that nobody edits it. Only the committee answers it, once, in the name of whoever did. A correction that's given as the answer is then in force, is for the report's song, measure, kind of mistake and section, and says that the reported printing needs pencil. That a report says what was typed is only tested.

It's proved that two readings which are nothing but the same notes are saved alike, so they never put a line on a list. No newly typed pitch is saved in a spelling that the app finds unclear. **That the note which is saved and drawn is the one that was typed is only tested,** on about 2,600 spellings. So are which spellings are unclear, and that invisible characters are dropped.

### Programmes, and what a printing holds
It's proved that changing a programme, a main printing or what a printing holds changes no tick. That an old screen's tick is accepted after its song was dropped, moved or taken out is only tested.

It's proved that a choir can name a printing only for a song that it holds. A song isn't taken out of a printing while a choir has a tick there or has named it, or a report about it is waiting. Where a printing lacks a song, no report is added, and no reading is added, changed or lost. That checklists, forms and corrections leave that printing out is only tested.

It's proved that saving a programme gives each song the choice that was sent, and never replaces a choice other than the one that the page says she had seen. It changes no other song or choir. **What the page counts as seen is only tested,** and the server takes its word for that. It's also only tested that the page sends just the songs that she changed, and that a refusal names the colleague's choice.

### Who gets in, and who sees what
It's proved that an account becomes a conductor of an existing choir only if it asked, and another account let it in. That account is one of the choir's conductors, or on the committee.

It's proved that a choir's list and programme are sent only to its conductors and the committee. Only its sender and the committee can open a report, and another conductor who tries can't tell whether it exists. It's only tested that no other screen, count or refusal gives away a choir's conductors, ticks, programme or requests to join, or a report, an answer or an email address.

### Checked on every change
These aren't proved, but are checked on every change, and one that broke them wouldn't be saved:
- A new tick becomes the latest at its place. That's what keeps a second press from ticking it again.
- A choir has a printing and a conductor, and leaves nothing behind when it's removed.
- A song or a printing that's removed leaves nothing behind in a programme, or in a printing's contents.
- Only the committee sets someone else's name.
- No two songs, printings or choirs share a name, in the sense that NOTES.md gives.
- A new name for a song, composer, printing or choir has no invisible character or stray space, and nor has a correction's detail. People's names aren't checked.
- Nobody goes past the limits in NOTES.md on choirs, waiting reports and ticks.
- A newly typed reading is saved in a spelling that would stay the same if it were typed again.

### What the tests try
The tests also cover lost replies and crashes. They play random festivals, and compare the lists with a model of what's on the paper. Those have two choirs and three corrections, with changing programmes and printings, old screens, whole songs' presses and undoing. Other random runs go through the page. They press on a line that keeps changing, type on a checklist, and save a programme against a colleague. Rows are measured in Chromium, with the longest texts, at six widths from 360 pixels.

    stet prove                 # proves the claims
    stet test --scripts        # runs the tests, and opens the built app in Chromium
    stet accept                # records the saved types, after they change
    stet build && python3 slow/large_festival.py tmp/main    # tries it with 1,000 choirs, and a song of 9,999 places

## The code
NOTES.md has the rules that the program keeps, and any open question.

Start with src/pencil.stet, which decides what a choir has to do at one place, and src/paper.stet, which says what the claims about a whole list mean. src/sheets.stet builds and orders that list, and site/src/read_lines.stet decides when a press on it is stopped. src/programmes.stet decides which books a song is sung from. src/state.stet lists what's saved and its rules, and src/access.stet says who may see and do what. The other files in src/ export what the screens in site/src/ call, and share/ has what both sides need.

The page uses Stet's look, data tables, dialogs, menus, toasts, combobox and icons. It leaves out extra/diff_view, since a reading is a few notes or words that are replaced whole, and widgets/tabs, since choosing a section filters one list and doesn't switch panels. A printing's songs are checkboxes and not a MultiSelect, since all 40 start out chosen and would be 40 chips. A programme is a list of selects and not a data table, since it's one form with nothing to sort or page through. Neither edits a draft, which would stop a save for someone else's change to another song. A choir's list doesn't use `calls.deciding_on` for its lines, since that forgets a change sooner than a rehearsal ends. Stet has no part for musical notation, so site/src/notation.stet draws it.

## Putting it online
Stet's pages are experimental.

For a hosting service, run `stet release --verify --target x86_64-linux-gnu` and then `stet deploy docker`, which adds a Dockerfile and out/backup. Ship everything in out/, and give it these settings. `stet doc DEPLOY BACKUPS` has the rest.
- HOST=0.0.0.0 serves other machines, and PORT is 8080 by default. HOSTS lists the names that people call it by, separated by commas, such as notes.example.com or a router's nas.lan or nas.fritz.box. The server refuses any other, apart from an address or a local name such as localhost.
- STET_BEHIND_PROXY=https says that a proxy in front of it handles TLS. With no proxy, as on a local network, set it to `none`. Passwords and cookies then travel unencrypted.
- DATA is the folder that it saves in, which has to be on a disk that lasts. After the first start, set DATA_THERE=1, so that it won't start empty if that disk is missing. Back it up with `out/backup --from FOLDER --to NEW_FOLDER`, and never with cp.
- ADMIN_EMAIL and ADMIN_PASSWORD add an admin. Use an address that's yours, since its mail can reset the password. If no admin can sign in, a new address adds another.
- SMTP is the mail relay's HOST:PORT, and SMTP_LOGIN is user:password@HOST if it needs a login. MAIL_FROM is the sender's address, and SITE_URL is where a mail's links lead.
