# Pencil Marks for Every Printing

A song festival's shared list of score corrections, which tells each choir exactly what to pencil into the printing that it owns.

- **Conductors** add their choir, choose its printing and tick off corrections as their singers mark them. The list shows what to erase when the committee changes its mind, draws pitches on a staff, and can be printed for each section. They also report mistakes.
- **The repertoire committee** answers reports, records the right reading and what each printing says, and sees how far the choirs have got.
- **Admins** are on the committee, and give out roles. Any admin can demote or disable another.

NOTES.md has the rules, and any open question.

## Writing a pitch
A note name is a letter from A to H, in either case, with at most one sharp, flat or natural (a sign or an Estonian ending), and perhaps an octave number. When a pitch reading is nothing but note names, with spaces or commas between them, each has to be spelled in one of two ways:

- **English:** a capital, an optional sign (`#`, `♯`, `b`, `♭` or `♮`) and an octave from 2 to 6, as in `F#4` or `Bb2`. Middle C is `C4`. A small letter will do before 4, 5 or 6.
- **Estonian:** a name in small letters, followed by 1, 2, ¹, ² or ³, as in `fis1` or `c³`. So `c2` is C5, `h1` is B4 and `b1` is B♭4. Write lower notes in English: the Estonian g is `G3`, and G is `G2`.

Other spellings, such as `B`, `F#`, `Fis1`, `f#2` and `c3`, don't settle which note is meant. The form then names the first such note, and saves nothing. Any other pitch reading, such as "a quarter rest" or "F#4 tied", is kept as text and isn't drawn.

## Starting it
It needs Node 22.15 or later.

    ADMIN_EMAIL=you@example.com ADMIN_PASSWORD=choose-a-password stet run --watch

Open http://127.0.0.1:8081, sign in as that admin, and list the songs and printings. Invite the rest of the committee from People, in the account menu. Conductors join by themselves, with a mailed code that `stet run` prints. The server also starts with no settings, but then has no committee.

    stet prove                 # proves the claims
    stet test --scripts        # runs the tests, and opens the built app in Chromium
    stet accept                # records the saved types, after they change
    stet build && python3 slow/large_festival.py tmp/main    # tries it with 1,000 choirs

## What's proved, and what's only tested
| Proved | Only tested |
|-|-|
| Given the committee's ruling and a choir's pencil mark, there's something to do exactly when the books are known to differ from the current reading. Doing it leaves them right. Nobody is told to copy out the print, write over a mark or erase one that isn't there. | Finding the latest ruling and mark, putting the list and its counts together, tidying readings so that equal ones compare as equal, and refusing unclear pitches |
| Every new tick holds just the mark that the revision it names asked for. No revision is ever changed or removed, and no correction moves. | That the page names the revision that it showed, and that undoing a tick restores the mark before it |
| Only a choir's own conductors tick for it, undo its ticks or choose its printing. The committee can remove a whole choir, ticks and all. | That they can do those things, and that others get a clear refusal |
| Someone becomes a conductor of an existing choir only if they asked, and one of its conductors or someone else on the committee let them in. | The screens for that |
| Only the committee changes songs, printings and corrections, or answers a report, which it does once. A report is sent and taken back only by its sender, and is never edited. | That two people acting at once don't undo each other's work |
| A saved tick can be opened only for its choir's conductors or the committee, and a report only for its sender or the committee. | That no count or copy gives them away, and that email addresses stay hidden |

The proofs about changes cover every mutation, and trust Stet's store and its sign-in. That rows agree with one another, as in "a choir has a conductor", is checked on every change and isn't proved. Nothing about the page is proved. The tests also cover lost replies, crashes, and random festivals played against a model of the paper.

## The code
Start with src/pencil.stet, which decides what a choir has to do at one place. src/state.stet lists what's saved and its rules, and src/access.stet says who may see and do what. The other files in src/ export what the screens in site/src/ call, and share/ has what both sides need.

The page uses Stet's look, data tables, dialogs, menus, toasts, combobox and icons. It leaves out extra/diff_view, since a reading is a few notes or words that are replaced whole, and widgets/tabs, since choosing a section filters one list and doesn't switch panels. Stet has no part for musical notation, so site/src/notation.stet draws it.

## Putting it online
Stet's pages are experimental.

For a hosting service, run `stet release --verify --target x86_64-linux-gnu` and then `stet deploy docker`, which adds a Dockerfile and out/backup. Ship everything in out/, and give it these settings. `stet doc DEPLOY BACKUPS` has the rest.
- HOST=0.0.0.0 serves other machines, and PORT is 8080 by default. HOSTS lists the names that people call it by, separated by commas, such as notes.example.com or a router's nas.lan or nas.fritz.box. The server refuses any other, apart from an address or a local name such as localhost.
- STET_BEHIND_PROXY=https says that a proxy in front of it handles TLS. With no proxy, as on a local network, set it to `none`. Passwords and cookies then travel unencrypted.
- DATA is the folder that it saves in, which has to be on a disk that lasts. After the first start, set DATA_THERE=1, so that it won't start empty if that disk is missing. Back it up with `out/backup --from FOLDER --to NEW_FOLDER`, and never with cp.
- ADMIN_EMAIL and ADMIN_PASSWORD add an admin. Use an address that's yours, since its mail can reset the password. If no admin can sign in, a new address adds another.
- SMTP is the mail relay's HOST:PORT, and SMTP_LOGIN is user:password@HOST if it needs a login. MAIL_FROM is the sender's address, and SITE_URL is where a mail's links lead.
