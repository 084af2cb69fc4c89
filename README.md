# In Her Own Words

A care home's daily preferences form. Staff ask each resident how they like their day to go, and
record what they say. Relatives separately guess the same answers, and the app scores how often each
of them is right. Where a resident hasn't answered, their sheet borrows the guess of the
closest-matching relative, and labels it as a guess. Staff can print a sheet, or see one question
for the whole home as a round. Words that a resident keeps private are left off paper unless whoever
prints asks for them.

Staff can also record that a resident couldn't answer, or would rather not say. Neither outcome is
an answer, and no guess is borrowed where they would rather not say. The "To ask" screen lists who
is due to be asked what.

From the Family tab, staff can email a relative a reminder. It lists every question that they haven't
guessed, and not just the gaps on the sheet, which would tell them what's been answered.

Screens and emails call a resident by "Likes to be called". If that's blank, they use the first word of
the full name, or the whole name if that word is Mr, Mrs, Miss, Ms, Mx, Dr, Prof, Rev, Sir, Dame, Lord,
Lady, Sister or Father, in any capitals, with or without a full stop. Any other title, or a surname
that's written first, needs "Likes to be called".

Records are kept for good, even after a resident has left. Nothing in the app erases them.

## Starting it

    stet build
    SMTP=log ADMIN_EMAIL=you@example.com ADMIN_PASSWORD=… tmp/main

Open http://127.0.0.1:8080, and sign in as that first manager. Add a resident, ask them some
questions, and invite a relative from their Family tab. With `SMTP=log`, each email is
printed and not sent. To work on the code, use `stet run --watch` and `stet test`, which need Node
22.15 or later. The tests of printing and layout need Chromium, and `stet test --scripts` also needs
Python 3.10 or later.

NOTES.md has the rules. In the code, start at src/state.stet for the data, src/access.stet for who
may see it, src/borrowing.stet for what goes on a sheet, and src/answer_log.stet for when a question
is due. The page is in site/, and share/ has what both sides use.

## What's proved, and what's tested

The proofs are about the server. They run from the saved rows to what a query returns or a mutation
saves, for calls that don't panic. They trust Stet's store, and its sign-in to say who is calling.
Nothing about the page is proved. So these are only tested: that it sends what was picked and ticked,
labels each guess, shows both guesses where relatives disagree, groups a round, works out the score on
a relative's own screen, and keeps private words off paper.

Below, an answer or an outcome *stands* until it's struck out. A guess is *final* once it and a
standing answer have been there at the same time.

### What staff are sent

The claims are on each query, in the words of src/on_record.stet.

| Proved | Only tested |
|-|-|
| A sheet has one line for each question that's being asked. If the resident has an answer that isn't struck out, the line is their latest, whatever outcomes there are, and says whether family may read its words | The order of the lines, and the totals |
| Otherwise, if a "Would rather not say" stands, the line is the latest of those, with who was told and when, and has no guess | The note about a later outcome |
| Otherwise it has the guesses of the most accurate relatives who have guessed, all of them if they're level, and only from today's family. It's blank only if none of them has guessed | That no relative is shown twice |
| Each score is that relative's matches and misses for that resident, over the questions being asked. Scores are compared as exact shares | |
| A round has everyone who lives here and nobody else, each with a line that follows those rules | That nobody is shown twice, and which question it falls back on |
| The standings have today's family, the most accurate first, each with their own score and guesses. The closest are those whom nobody beats, once they've matched something | How many each has guessed, that every question has a row, and its "Would rather not say" |
| The list of residents has just those who live here, or just those who have left | Its names, totals and closest matches |
| No guess makes a difference to the screen for asking a resident. Each history there has the choice and words of every answer, newest first, and says what was asked if the wording has changed since | Who recorded each answer and when, whether it's shared or struck out, the outcomes, and the rest of that screen |
| On that screen, a question is due just when every standing answer and outcome has had its wait, as NOTES.md gives it. A sheet says "Ask again" just when it's due and some entry stands. No wait is longer than 90 days | The count "To ask again" |
| "To ask" has just those who live here and have a question due, each with just those questions. No guess makes a difference to it | Its names, rooms and headings, "Last asked", the order, and that nothing is shown twice |
| | How many answers Retire says will leave the sheets |

That these queries refuse relatives and visitors is left to Stet's `Staff`, and tested.

### What relatives are sent

- A form opens exactly for a relative in the family of a resident who hasn't left, and those are the
  forms that they're offered.
- It has their own guesses. Once they've guessed, it has the resident's current answer, with its
  words only if the resident agreed to share them. Once a later answer to that question has been
  kept private, striking it out doesn't bring the earlier words back to the form.
- It shows an answer only beside a guess that's final. A new guess is final at once just if an
  answer stands.
- src/secrecy.stet proves that opening a form, giving a guess and taking one back each get the same
  reply or refusal, whatever these are:
  - the answers that they haven't guessed, and whether there are any;
  - answers that were struck out before they guessed, for as long as that guess isn't final;
  - the askings that got no answer, and whether there are any, even after a guess;
  - a resident's private words, what their earlier answers were, and who recorded them. Once their
    guess is final, they're told if no answer stands;
  - other relatives' guesses, and who else is in a family;
  - the details of residents whose family they aren't in;
  - every answer of a resident whose form they've lost, even those that they had guessed.
- Giving or taking back a guess changes that guess and nothing else. A guess that's allowed is
  taken, and saved as it was sent.

Those proofs cover the calls in src/guesses.stet, and the compiler checks that no other call uses the
functions that read answers for a relative. That no other call gives a secret away is only tested, and
so are the words of a refusal. Nothing checks how long a reply takes.

### Reminders

The proofs, in src/reminders.stet and src/secrecy.stet, cover who can be reminded and the list of
headings. They stop short of the email that's written from that list.

- A list is made exactly for a relative who has accepted, isn't disabled, is in the family of a
  resident who hasn't left, and has a question left to guess.
- It has the heading of each question that's being asked and that they haven't guessed, and no other.
- No answer, outcome or other person's guess makes a difference to the list, or to whether there is one.
- Staff are refused if the relative can't open the form.
- Each try at mailing goes to one address, that of a relative whose list has just been made.
- Asking for a reminder changes no resident, family, question, answer or guess.

These are only tested:

- Only staff can ask for a reminder, and it's sent, to the relative whom they chose.
- The email has the right subject and link, has the list in order, and gives nothing else away.
- It's stopped if the relative loses the form while the mail relay is taking it.

### What's saved

These are proved for every mutation, and checked again on every save. They're about changes, so
they say nothing of rows that another release saved.

- Only staff change residents, families, answers and outcomes. No resident is ever removed.
- A relative's relationship stays the same for as long as they're in that family.
- Once a home has its standard questions, only a manager changes them. None is ever removed, or
  reworded while it's retired, and each keeps its choices, its part of the day and a record of its
  first wording.
- A new answer or outcome says who recorded it, when, and under what wording. It can be struck out
  later, in the name of whoever does that, but never rewritten or removed.
- A new answer or guess is one of its question's choices, or "Something else" with some words.
- Only its own relative changes a guess, while they're in that family, and staff never do.
- A final guess is never changed or taken back.
- No answer, outcome or guess changes while its resident has left.

These are also proved:

- An invitation to a family that goes through leaves everyone who was in that family there, with the
  same name and relationship.
- An answer that's recorded becomes the current one, under the wording that the page sent. Striking
  out takes just the current one, and neither touches any other answer.
- Recording an outcome adds the one that was sent, to a question that's being asked in the wording
  that the page sent. Striking one out takes just that one. Neither changes any answer or guess, or
  whether words are shared.
- Rewording saves the new text, and changes no other question, no answer or guess, and no answer's
  "Asked as". It's refused if the question has been reworded since the page's copy of it.
- A final guess stays final, even if the answer is struck out. This holds for any data that the app
  has saved itself.

That staff are let through is only tested. So are the refusal of a heading that's in use or of a
choice that's named after an outcome, that a colleague's entry stops a late one, and that sending an
invitation again adds nobody to a family. It's also only tested that a new address is let into a
family, and that one which is already there is refused in the right words, with no email or new link.

### Staff and relatives

Only `people.give_role` can change a role, apart from adding a manager's new account at the start.
It's proved never to make anyone a relative, and to give a staff role only to someone who is staff
already or has no name yet, which is how it knows a new account. Who may invite, promote or disable
whom is only tested.

These are checked on every save, and not proved:

- Staff never become relatives, or join a family.
- Nobody who is in a family, or has a guess saved, becomes staff. A save can't tell a relative who
  has neither from a carer, so only `give_role` stops that one.
- An account keeps its name, and only its owner or staff can change it.

### The tests

They run the real server and page with several people at once, lost replies and restarts. They also
play generated histories for two residents and three relatives, in which days pass, askings get no
answer, questions are reworded and retired, and people leave and come back. After each step, every
sheet, round, ranking, list of residents, history, form and "To ask" has to match a plain model, and
so does whether the step was refused. At the end, each relative's reminder has to match it
too. Another test presses every control outside a half-filled answer, guess or details form, and
none may lose the typing without asking. Sheets, rounds, histories and "To ask" are read back in
Chromium with their print styles. Other tests open data folders that earlier releases wrote, which
are in test/.

Page breaks, line breaks, narrow screens and what a resident is called are only tested. test/paper.py
prints PDFs from Chromium, on A4, Letter and pages of many heights, and reads each page back. No other
browser has been tried, and one that doesn't repeat a table's header will print a group's heading on
its first page alone. Histories, rounds, sheets and the Questions screen are measured from 320 to 1920
pixels wide, with the longest text that each field takes.

The app can't stop someone on the staff from inviting a second address of their own as a relative,
or relatives from telling each other answers. Managers can demote or disable each other.

## Stet's page parts

It uses the starter's look, data_table, tabs, dialog, menus, toasts, avatar and icons. It leaves out
sortable, since questions go in the order of the day, and combobox, since a question has at most
eight choices and they should all be in view. A sheet is a list to read and print, with nothing to
sort, so it isn't a data table.

## Putting it online
Stet's pages are experimental, and `stet doc KNOWN.pages` lists their known bugs.

For a hosting service, run `stet release --verify --target x86_64-linux-gnu` and then `stet deploy docker`, which adds a Dockerfile and out/backup. Ship everything in out/, and give it these settings. `stet doc DEPLOY BACKUPS` has the rest.
- HOST=0.0.0.0 serves other machines, and PORT is 8080 by default. HOSTS lists the names that people call it by, separated by commas, such as notes.example.com or a router's nas.lan or nas.fritz.box. The server refuses any other, apart from an address or a local name such as localhost.
- STET_BEHIND_PROXY=https says that a proxy in front of it handles TLS. With no proxy, as on a local network, set it to `none`. Passwords and cookies then travel unencrypted.
- DATA is the folder that it saves in, which has to be on a disk that lasts. After the first start, set DATA_THERE=1, so that it won't start empty if that disk is missing. Back it up with `out/backup --from FOLDER --to NEW_FOLDER`, and never with cp.
- Back up before upgrading, since an earlier release won't start on data that this one has added to.
- ADMIN_EMAIL and ADMIN_PASSWORD add a manager. Use an address that's yours, since its mail can reset the password. If no manager can sign in, a new address adds another.
- SMTP is the mail relay's HOST:PORT, and SMTP_LOGIN is user:password@HOST if it needs a login. MAIL_FROM is the sender's address, and SITE_URL is where a mail's links lead.
