# Pencil Marks for Every Printing

A song festival's shared list of score corrections, which tells each choir exactly what to pencil into the books that it owns.

- **Conductors** add their choir, choose its main printing and tick off corrections as their singers mark them, a place or a whole song at a time. On the choir's programme they drop songs, or name another printing for them. The list shows what to erase when the committee changes its mind, and which neighbouring marks to keep. It draws pitches on a staff, and can be printed for each section. They also report mistakes.
- **The repertoire committee** chooses which songs each printing holds, answers reports, records the right reading and what each printing says, and sees how far the choirs have got.
- **Admins** are on the committee, and give out roles. Any admin can demote or disable another.

NOTES.md has the rules, and any open question.

## Writing a pitch
A note name is a letter from A to H, in either case, with at most one sharp, flat or natural (a sign or an Estonian ending), and perhaps an octave number. When a pitch reading is nothing but note names, with spaces or commas between them, each has to be spelled in one of two ways:

- **English:** a capital, an optional sign (`#`, `♯`, `b`, `♭` or `♮`) and an octave from 2 to 6, as in `F#4` or `Bb2`. Middle C is `C4`. A small letter will do before 4, 5 or 6.
- **Estonian:** a name in small letters, followed by 1, 2, ¹, ² or ³, as in `fis1` or `c³`. So `c2` is C5, `h1` is B4 and `b1` is B♭4. Write lower notes in English: the Estonian g is `G3`, and G is `G2`.

Other spellings, such as `B`, `F#`, `Fis1`, `f#2` and `c3`, don't settle which note is meant. The form then names the first such note, and saves nothing. Any other pitch reading, such as "a quarter rest" or "F#4 tied", is kept as text and isn't drawn.

## Two corrections in one measure
Two corrections are neighbours if they have the same song, measure and kind of mistake, and one's voice is or includes the other's. A correction can't be recorded or reinstated while a neighbour in force has the same detail, such as "beat 3", or while neither has one.

A detail and no detail count as different, so the committee can always add a second mistake without withdrawing the first. The app therefore can't tell if "Alto" and "Alto, beat 3" are on the same note, and won't stop them from giving it two readings. A list has the singers erase before they pencil in, but if two of a measure's lines pencil in on one note, the later one wins. Pairs that an older release saved stay in force, and can be revised, checked and withdrawn.

## Starting it
It needs Node 22.15 or later.

    ADMIN_EMAIL=you@example.com ADMIN_PASSWORD=choose-a-password stet run --watch

Open http://127.0.0.1:8081, sign in as that admin, and list the songs and printings. Invite the rest of the committee from People, in the account menu. Conductors join by themselves, with a mailed code that `stet run` prints. The server also starts with no settings, but then has no committee.

    stet prove                 # proves the claims
    stet test --scripts        # runs the tests, and opens the built app in Chromium
    stet accept                # records the saved types, after they change
    stet build && python3 slow/large_festival.py tmp/main    # tries it with 1,000 choirs, and a song of 9,999 places

## What's proved, and what's only tested
The numbers are those of the rules in NOTES.md. These gaps apply to every row of the table:

- **Only the server is proved.** What the page shows, prints and sends is only tested.
- **The proofs say what can't go wrong, and not that a request is accepted.** That people can do what they're allowed to, and what a refusal says, is only tested.
- **Who is on the committee isn't proved.** That only admins give out roles is only tested, and Stet's sign-in and store are trusted.
- **Which voices include which is only tested,** as that "All voices" includes Alto, and Alto includes Alto II. So is which details count as the same, such as "beat 3" and "Beat3". Rules 9, 13, 16 and 17 depend on these.
- **A request that crashes on a bug isn't covered.** Nor are ticks, readings, answers and neighbours that an older release saved checked against the rules for new ones.

| Rules | Proved | Only tested |
|-|-|-|
| 1, 2 | In each song that a choir sings, a correction is listed exactly when its books are known to differ from the current reading, counting their latest tick. Doing what a line says leaves that place right, unless another correction is on the same note. No line says to copy out the print, to write over that place's mark, or to erase one that wasn't ticked. | The order of songs and measures, the titles and notes, and that no line comes twice |
| 28 | Within a measure, the lines that only erase come first, and those that only pencil in come last. | The order within each of the three groups, and that a withdrawn correction's page calls no printing right |
| 18 | Each line is for the printing that the choir sings its song from, and names it. The list names just the songs that it leaves out. | That "Ticked off" and the older readings follow the programme |
| 16 | A line that erases names just the neighbouring marks that the choir has ticked and still needs. A mark that hasn't been ticked yet gets no reminder. | The reminders' order, and that none comes twice |
| 1, 18 | A list's counts of places to mark and to erase match its lines. It warns if a place that has no pencil mark hasn't been looked up. The front page and the committee's overview count those three things correctly for the choir and the corrections that they're given. A choir is counted as singing no songs exactly when it sings none. | That those two screens are given the right choir and every correction. The number in a list's warning, the counts of places done and of songs, and how many choirs a correction has reached |
| 3, 5 | A tick records the mark that its line asked for, however old the line is, in the conductor's own name. It changes no other tick. A mark is only recorded where the committee has asked for one in that printing. | Which older readings are offered |
| 4, 12 | Only a choir's own conductors tick for it, undo its ticks, or choose its main printing and programme. Only the latest tick at a place is undone, and no other goes with it. The exceptions are removing a whole choir, which takes its ticks and programme, and removing a song, which takes the choices about it. The committee may do either. | |
| 6, 7, 8 | Only the committee changes songs, printings, what they hold, and corrections. A revision is in its author's name, and is never changed or removed. No correction moves. | That a revision says what was typed, and that two people acting at once don't undo each other's work |
| 9, 10 | No place gets a second correction. A song that has a correction or a report is never removed, and nor is a printing that a choir, a tick or a report uses. A new correction or report has a song, and a new report or tick has a printing. | |
| 17 | No correction is recorded or reinstated while a neighbour in force has the very same detail, or while neither has one. | |
| 11 | An account becomes a conductor of an existing choir only if it asked, and another account let it in: one of the choir's conductors, or one on the committee. | |
| 13 | Only its sender sends a report or takes it back, and nobody edits it. Only the committee answers it, once, in the name of whoever did. A correction that's given as the answer is then in force, is for the report's song, measure, kind of mistake and section, and says that the reported printing needs pencil. | That a report says what was typed |
| 14, 15 | Two readings that are nothing but the same notes are saved alike, so they never put a line on a list. No newly typed pitch is saved in a spelling that the app finds unclear. | **That the note which is saved and drawn is the one that was typed,** and which spellings are unclear. About 2,600 spellings are tried. Also that invisible characters are dropped |
| 19 | Changing a programme, a main printing or what a printing holds changes no tick. | That an old screen's tick is accepted after its song was dropped, moved or taken out |
| 20, 21 | A choir can name a printing only for a song that it holds. A song isn't taken out of a printing while a choir has a tick there or has named it, or a report about it is waiting. Where a printing lacks a song, no report is added, and no reading is added, changed or lost. | That checklists, forms and corrections leave that printing out |
| 22 | Saving a programme gives each song the choice that was sent, and never replaces a choice other than the one that the page says she had seen. It changes no other song or choir. | That the page sends just the songs that she changed, and **what it counts as seen,** which the server takes from it. Also that a refusal names the colleague's choice |
| 23, 24 | A song's press ticks every line that was sent, except where the books have that mark already. It changes nothing else, in that song or in another song, printing or choir. | That the page sends just the song's lines, or the section's own, and that a crash or a lost reply leaves all of the ticks or none |
| 25 | A press's Undo is for just the ticks that the press added, and takes back all of them or none. It takes back none if one has a later tick over it. | |
| 26, 27 | | That a changed line stops a press, even a double one, and that no row's words are cut off. Rows are measured in Chromium, with the longest texts, at six widths from 360 pixels |
| Who sees what | A choir's list and programme are sent only to its conductors and the committee. Only its sender and the committee can open a report, and another conductor who tries can't tell whether it exists. | That no other screen, count or refusal gives away a choir's conductors, ticks, programme or requests to join, or a report, an answer or an email address |

The proofs of who may change what, and of what's never changed or removed, will also cover any request that's added later. Those about a list, a tick, an Undo or a programme's save are about today's code for that job.

These aren't proved, but are checked on every change, and one that broke them wouldn't be saved:
- A new tick becomes the latest at its place. That's what keeps a second press from ticking it again.
- A choir has a printing and a conductor, and leaves nothing behind when it's removed.
- A song or a printing that's removed leaves nothing behind in a programme, or in a printing's contents.
- Only the committee sets someone else's name.
- No two songs, printings or choirs share a name, in the sense that NOTES.md gives.
- A new name for a song, composer, printing or choir has no invisible character or stray space, and nor has a correction's detail. People's names aren't checked.
- Nobody goes past the limits in NOTES.md on choirs, waiting reports and ticks.
- A newly typed reading is saved in a spelling that would stay the same if it were typed again.

The tests also cover lost replies and crashes. They play random festivals too, and compare the lists with a model of what's on the paper. Those have two choirs and three corrections, with changing programmes and printings, old screens, whole songs' presses and undoing. Other random runs go through the page: presses on a line that keeps changing, typing on a checklist, and a programme's saves against a colleague's.

## The code
Start with src/pencil.stet, which decides what a choir has to do at one place, and src/paper.stet, which says what the claims about a whole list mean. src/programmes.stet decides which books a song is sung from. src/state.stet lists what's saved and its rules, and src/access.stet says who may see and do what. The other files in src/ export what the screens in site/src/ call, and share/ has what both sides need.

The page uses Stet's look, data tables, dialogs, menus, toasts, combobox and icons. It leaves out extra/diff_view, since a reading is a few notes or words that are replaced whole, and widgets/tabs, since choosing a section filters one list and doesn't switch panels. A printing's songs are checkboxes and not a MultiSelect, since all 40 start out chosen and would be 40 chips. A programme is a list of selects and not a data table, since it's one form with nothing to sort or page through. Neither edits a draft, which would stop a save for someone else's change to another song. A choir's list doesn't use `calls.deciding_on` for its lines, since that forgets a change sooner than a rehearsal ends. Stet has no part for musical notation, so site/src/notation.stet draws it.

## Putting it online
Stet's pages are experimental.

For a hosting service, run `stet release --verify --target x86_64-linux-gnu` and then `stet deploy docker`, which adds a Dockerfile and out/backup. Ship everything in out/, and give it these settings. `stet doc DEPLOY BACKUPS` has the rest.
- HOST=0.0.0.0 serves other machines, and PORT is 8080 by default. HOSTS lists the names that people call it by, separated by commas, such as notes.example.com or a router's nas.lan or nas.fritz.box. The server refuses any other, apart from an address or a local name such as localhost.
- STET_BEHIND_PROXY=https says that a proxy in front of it handles TLS. With no proxy, as on a local network, set it to `none`. Passwords and cookies then travel unencrypted.
- DATA is the folder that it saves in, which has to be on a disk that lasts. After the first start, set DATA_THERE=1, so that it won't start empty if that disk is missing. Back it up with `out/backup --from FOLDER --to NEW_FOLDER`, and never with cp.
- ADMIN_EMAIL and ADMIN_PASSWORD add an admin. Use an address that's yours, since its mail can reset the password. If no admin can sign in, a new address adds another.
- SMTP is the mail relay's HOST:PORT, and SMTP_LOGIN is user:password@HOST if it needs a login. MAIL_FROM is the sender's address, and SITE_URL is where a mail's links lead.
