# Pencil Marks for Every Printing

A song festival's shared list of score corrections, which tells each choir exactly what to pencil into the books that it owns.

- **Conductors** add their choir, choose its main printing and tick off corrections as their singers mark them, a place or a whole song at a time. On the choir's programme they drop songs, or name another printing for them. The list shows what to erase when the committee changes its mind, and which neighbouring marks to keep. It draws pitches on a staff, and can be printed for each section. They also report mistakes.
- **The repertoire committee** chooses which songs each printing holds, answers reports, records the right reading and what each printing says, and sees how far the choirs have got.
- **Admins** are on the committee, and give out roles. Any admin can demote or disable another.

NOTES.md has the rules, and any open question.

## Writing a pitch
A note name is a letter from A to H, in either case, with at most one sharp, flat or natural (a sign or an Estonian ending), and perhaps an octave number. When a pitch reading is nothing but note names, with spaces or commas between them, each has to be spelled in one of two ways:

- **English:** a capital, an optional sign (`#`, `♯`, `b`, `♭` or `♮`) and an octave from 2 to 6, as in `F#4` or `Bb2`. Middle C is `C4`. A small letter will do before 4, 5 or 6.
- **Estonian:** a name in small letters, followed by 1, 2, ¹, ² or ³, as in `fis1` or `c³`. So `c2` is C5, `h1` is B4 and `b1` is B♭4. Write lower notes in English: the Estonian g is `G3`, and G is `G2`.

Other spellings, such as `B`, `F#`, `Fis1`, `f#2` and `c3`, don't settle which note is meant. The form then names the first such note, and saves nothing. Any other pitch reading, such as "a quarter rest" or "F#4 tied", is kept as text and isn't drawn.

## Two corrections in one measure
Two corrections are neighbours if they have the same song, measure and kind of mistake, and one's voice is or includes the other's. A correction can't be recorded or reinstated while a neighbour in force has the same detail, such as "beat 3", or while neither has one.

A detail and no detail count as different, so the committee can always add a second mistake without withdrawing the first. The app therefore can't tell if "Alto" and "Alto, beat 3" are on the same note, and won't stop them from giving it two readings. Pairs that an older release saved stay in force, and can be revised, checked and withdrawn.

## Starting it
It needs Node 22.15 or later.

    ADMIN_EMAIL=you@example.com ADMIN_PASSWORD=choose-a-password stet run --watch

Open http://127.0.0.1:8081, sign in as that admin, and list the songs and printings. Invite the rest of the committee from People, in the account menu. Conductors join by themselves, with a mailed code that `stet run` prints. The server also starts with no settings, but then has no committee.

    stet prove                 # proves the claims
    stet test --scripts        # runs the tests, and opens the built app in Chromium
    stet accept                # records the saved types, after they change
    stet build && python3 slow/large_festival.py tmp/main    # tries it with 1,000 choirs, and a song of 9,999 places

## What's proved, and what's only tested
The numbers are those of the rules in NOTES.md.

| Rules | Proved | Where the proof stops, and tests take over |
|-|-|-|
| 1, 2, 18 | The list that the server sends has a correction exactly when the choir sings its song, and the books that it sings it from are known to differ from its latest revision, counting their latest tick. Each line names that printing, and the list names as left out exactly the songs that aren't sung. Doing what a line says leaves them right at that place. Nobody is told to copy out the print, write over a mark or erase one that isn't there. | The list's order, that no line comes twice, the titles and notes on it, that its ticks and older readings follow the programme, and that a conductor isn't refused her list. The proof takes each place for a different spot on the page, so for two corrections on the same note it promises only the reminders in the next row |
| 16 | In the list that the server sends, a line that erases names each neighbour in force whose right reading the books have in pencil, by their latest tick, with its place and that mark. It names nothing else, and other lines name none. | Which voices of a section include which, the reminders' order, that none comes twice, and that the page shows and prints them |
| 1, 18 | A list's counts of places to mark and to erase match its lines, and it warns if any place in a song that's sung hasn't been looked up. The function behind the front page's and the committee's counts gets all three right, for just the songs that are sung, each in its own books. Both count no songs exactly when the choir sings none. | That those two screens ask about the right choir and every correction, how many places a list warns of, the counts of places done and of songs, how many choirs a correction has reached, and what the page says of a choir that sings nothing |
| 3, 5 | A line names a revision that asks for just what the line shows, and so does a row from an older list. Ticking saves that revision's mark in the conductor's own name, unless the books have it already, and changes no other tick. A mark is saved only if that revision or an earlier one told that printing's owners to write there. | That the page sends back the revision that it showed, that it stops a press on a line that has changed, which older rows are offered, and that a listed line's tick is accepted |
| 4, 12 | Only a choir's own conductors tick for it, undo its ticks, choose its main printing or make its programme's choices. Undoing removes just the tick that was named, and only if it's the latest at its place. The committee can remove a whole choir, ticks and all, and a song with the choices about it. | That they can do those things, and that others get a clear refusal |
| 6, 7, 8 | Only the committee changes songs, printings, what they hold, and corrections. No revision is ever changed or removed, a new one is in its author's name, and no correction moves. | That a revision says what was typed, and that two people acting at once don't undo each other's work |
| 9, 10 | No change gives a place a second correction, or removes a song or a printing that's needed. A new correction has a song, a new report has a song and a printing, and a new tick has a choir and a printing. | Which places count as the same, as with "beat 3" and "Beat3", and that what isn't needed can be removed |
| 17 | No mutation puts a correction in force, by recording or reinstating it, while a neighbour that stays in force has the very same detail, or neither has one. | Which differently typed details count as the same, which voices of a section include which, what the refusal says, and that other corrections and changes to an older pair are accepted |
| 11 | Someone becomes a conductor of an existing choir only if they asked, and one of its conductors or someone else on the committee let them in. | The screens for that |
| 13 | A report is sent and taken back only by its sender, and is never edited. Only the committee answers it, once, in the name of whoever did. If the answer is a correction, then at that moment it's in force, has the report's song, measure and kind of mistake, is for each section that the report is about, and says that the sender's printing needs pencil. | Which voices of a section include which, and that a fitting answer is accepted |
| 14, 15 | No mutation saves a reading that tidying would change or refuse, unless it's carried over from the revision before. Two tidy pitch readings of the same notes are the same text. | Which note each spelling means, and which are unclear, for about 2,600 spellings. Also that each field saves the notes that were typed, that invisible characters are dropped, and how notes are drawn |
| 19 | No mutation that changes a programme, a main printing or what a printing holds changes a tick, apart from removing a whole choir. | That an old screen's tick is accepted after its song was dropped, moved or taken out |
| 20, 21 | A printing is only named for a song that it holds. No song is taken out of a printing that has a tick in it, is named for it, or has a report about it waiting. Where a printing lacks a song, no report is added, and no reading is added, changed or lost. | That other songs can be taken out, what a refusal says, and that checklists, forms and corrections leave that printing out |
| 22 | A programme's save that succeeds gives each of its songs the choice that was sent, and only where the saved one was what the conductor had seen, or was already that. It changes no other song or choir. | That the page sends just the songs that she changed, with what she had seen, that such a save is accepted, and that she's told of a refusal |
| 23, 24 | A song's press that succeeds saves one tick for each line that was sent, with the mark that its revision asked for, except where the books have that mark already. It changes no other tick and no other table, and nothing in another song, printing or choir. | That the page sends just the song's lines, or the section's own, that it stops a press if one has changed or is new, that a listed song's press is accepted, and that a crash or a lost reply leaves all of its ticks or none. Who gets the button, and what it and its message say |
| 25 | A press's reply names just the ticks that it added. Its Undo removes all of the ticks that it's sent or none, and no others, and only if each that's still there is the latest at its place. | That the page sends back that reply, that such an Undo is accepted, and what a refusal says |
| Who sees what | A choir's list or programme is sent, and a saved tick or choice is opened, only for its conductors or the committee. A report is opened only for its sender or the committee, and a conductor who asks for one learns nothing of anyone else's, even from a refusal. | That no other count, list or refusal gives away a tick, a choice, a report, an answer, a request to join or an email address |

These aren't proved, but are checked each time, and a change that broke one wouldn't be saved:
- A new tick sorts after the earlier ones at its place, which is what makes it the latest, and so keeps a second press from ticking it again.
- A choir has a printing and a conductor, and leaves no rows behind when it's removed.
- A song or a printing that's removed leaves nothing behind in a programme, or in a printing's contents.
- Only the committee sets someone else's name.
- No two songs, printings or choirs share a name, in the sense that NOTES.md gives.
- A new name or detail has no invisible character or stray space.
- No account goes past the limits on choirs, waiting reports and ticks.
- Tidying a reading a second time changes nothing.

The proofs about changes cover every mutation, including any that's added later. They trust Stet's store and its sign-in, and say nothing of a call that panics. Ticks, readings, answers and neighbours that an older release saved aren't tested against the rules for new ones. Nothing about the page is proved.

The tests also cover lost replies, crashes, and random festivals played against a model of the paper, with three corrections, two choirs, their programmes, songs that are taken out and put back, old screens, whole songs' presses and undoing.

## The code
Start with src/pencil.stet, which decides what a choir has to do at one place, and src/paper.stet, which says what the claims about a whole list mean. src/programmes.stet decides which books a song is sung from. src/state.stet lists what's saved and its rules, and src/access.stet says who may see and do what. The other files in src/ export what the screens in site/src/ call, and share/ has what both sides need.

The page uses Stet's look, data tables, dialogs, menus, toasts, combobox and icons. It leaves out extra/diff_view, since a reading is a few notes or words that are replaced whole, and widgets/tabs, since choosing a section filters one list and doesn't switch panels. A printing's songs are checkboxes and not a MultiSelect, since all 40 start out chosen and would be 40 chips. A programme is a list of selects and not a data table, since it's one form with nothing to sort or page through. Neither edits a draft, which would stop a save for someone else's change to another song. A choir's list doesn't use `calls.deciding_on` for its lines, since that forgets a change sooner than a rehearsal ends. Stet has no part for musical notation, so site/src/notation.stet draws it.

## Putting it online
Stet's pages are experimental.

For a hosting service, run `stet release --verify --target x86_64-linux-gnu` and then `stet deploy docker`, which adds a Dockerfile and out/backup. Ship everything in out/, and give it these settings. `stet doc DEPLOY BACKUPS` has the rest.
- HOST=0.0.0.0 serves other machines, and PORT is 8080 by default. HOSTS lists the names that people call it by, separated by commas, such as notes.example.com or a router's nas.lan or nas.fritz.box. The server refuses any other, apart from an address or a local name such as localhost.
- STET_BEHIND_PROXY=https says that a proxy in front of it handles TLS. With no proxy, as on a local network, set it to `none`. Passwords and cookies then travel unencrypted.
- DATA is the folder that it saves in, which has to be on a disk that lasts. After the first start, set DATA_THERE=1, so that it won't start empty if that disk is missing. Back it up with `out/backup --from FOLDER --to NEW_FOLDER`, and never with cp.
- ADMIN_EMAIL and ADMIN_PASSWORD add an admin. Use an address that's yours, since its mail can reset the password. If no admin can sign in, a new address adds another.
- SMTP is the mail relay's HOST:PORT, and SMTP_LOGIN is user:password@HOST if it needs a login. MAIL_FROM is the sender's address, and SITE_URL is where a mail's links lead.
