# In Her Own Words

This is a web app for a care home. It keeps a sheet of each resident's everyday preferences, such as
when they wake and what they drink first.

Staff ask the resident, and record what they say. Relatives separately guess the same answers, and
the app scores how often each of them is right. Where the resident hasn't answered, the sheet
borrows the guess of the closest-matching relative, and labels it as a guess.

## Making a first sheet

Build the app and start it, from this folder:

    stet build
    SMTP=log ADMIN_EMAIL=manager@example.com ADMIN_PASSWORD=tea-and-toast tmp/main

That adds a first manager, saves everything in data/, and prints each email instead of sending it.

1. Open http://127.0.0.1:8080, and sign in as `manager@example.com` with `tea-and-toast`.
2. Press "Add a resident", enter `Edith Marsh` as the full name, and press "Add". Her Ask tab opens
   at the first question. Pick "Before 7", and press "Save and go on".
3. On her Family tab, press "Invite a relative". Enter `Ann Marsh`, `ann@example.com` and
   `Daughter`, and press "Invite".
4. Find Ann's link in the terminal where the app is running. It's on the line after
   `mail: not sent, to "ann@example.com"`, and begins `http://127.0.0.1:8080/reset#`. Open it,
   without its quotation marks.
5. Enter `up-with-the-lark`, and press "Set password" and then "Sign in with it". Sign in as
   `ann@example.com` with that password.
6. Press "Open Edith's form". Pick "Before 7" and press "Save my guess", which shows that Edith said
   the same. For the next question, pick "Tea" and press "Save my guess".
7. Press "Sign out", sign in as the manager again, and open Edith Marsh from "Residents".

Her sheet now has one own answer and one guess, and its other lines say "Not known yet":

    Waking        Before 7   Own answer
    First drink   Tea        Guess        Ann Marsh (Daughter), 1 of 1 matched, early days

Press Ctrl-C in the terminal to stop the app.

## What else staff can do

- They can record that a resident couldn't answer, or would rather not say. Neither of these
  *outcomes* is an answer, and no guess is borrowed where the resident would rather not say.
- "To ask" lists who is due to be asked what, and "Rounds" shows one question for the whole home.
- They can print those two screens, or a sheet. Words that a resident keeps private are left off
  paper unless whoever prints asks for them.
- From the Family tab, they can email a relative a reminder of the questions that are left to guess.
- A manager can change the questions on "Questions", and invite more staff on "People".

Screens and emails call a resident by "Likes to be called". If that's blank, they use the first word
of the full name, or the whole name if that word is Mr, Mrs, Miss, Ms, Mx, Dr, Prof, Rev, Sir, Dame,
Lord, Lady, Sister or Father, in any capitals, with or without a full stop.

NOTES.md has the rest of the rules.

## Limits

- Records are kept for good, even after a resident has left. Nothing in the app erases them.
- Struck-out words stay readable to staff, even in the wrong resident's history.
- "Would rather not say" doesn't stop earlier words being shared.
- A notice that quotes unsaved words follows a carer to the next resident until it's dismissed.
- A relative who has never matched can still fill the sheet.
- Staff see a relative's note only when that guess is borrowed.
- The app can't stop relatives from telling each other answers.
- A relative with a second invited address can copy answers.
- Someone on the staff can invite a second address of their own as a relative.
- A carer can take a colleague's name.
- Managers can demote or disable each other, so that one who has left can be removed.
- Disabling a manager doesn't end invitations that they've sent.
- Staff aren't told if a reminder can't be delivered.
- A page that has lost the server prints old answers under today's date.
- Only a sheet's first page names the resident.
- A right-to-left name scrambles the score beside it.
- A resident with any other title than those above, or whose surname is written first, needs "Likes
  to be called".
- No browser but Chromium has been tried. One that doesn't repeat a table's header will print the
  heading of a round's group on its first page alone.
- Stet's pages are experimental, and `stet doc KNOWN.pages` lists their known bugs.

## What's proved, and what's only tested

The proofs are about the server, from the saved rows to what a call returns or saves, for calls that
don't panic. They trust Stet's store, and its sign-in to say who is calling. These are proved:

- A line of a sheet or a round is the resident's current answer, or else that they would rather not
  say. Failing both, it has the guesses of the most accurate relatives in today's family who have
  made one. Each relative's score is counted as NOTES.md says, and the Family tab is ranked by it.
- "To ask" has just the residents and questions that are due. No guess affects it, or the Ask tab.
- A form opens just for the family of a resident who lives here. It shows an answer only beside a
  guess that's final, and its words only if the resident agreed to share them.
- Opening a form, giving a guess and taking one back tell a relative nothing about answers that they
  haven't guessed, outcomes, private words, other relatives' guesses, who else is in a family, or
  other families' residents.
- A reminder's list is made only for a relative who can open the form, and has just the questions
  that they haven't guessed. No answer, outcome or other person's guess affects it.
- An answer, an outcome or a guess is saved as it was sent. An answer or an outcome can be struck
  out, but never rewritten or removed, and a final guess is never changed or taken back. None of
  them changes while its resident has left.
- Only staff change residents, families, answers and outcomes, and only its own relative changes a
  guess. Once a home has its standard questions, only a manager changes them.
- An invitation to a family leaves everyone who was in it there, with the same name and
  relationship.

The proofs about saving cover this release's changes, and not rows that another release saved. The
rules in src/rules/account_rules.stet, which keep staff and relatives apart, are checked on every
save and not proved. `stet prove --list-claims` lists every claim.

Take everything else as only tested, including these:

- Nothing about the page is proved. That covers sending what was picked, labelling each guess,
  showing both where relatives disagree, keeping private words off paper, page breaks and narrow
  screens.
- It's only tested that staff's screens let staff in and refuse everyone else, that no other call
  gives a relative a secret, and who may invite, promote or disable whom.
- Totals, the order of other lists, the words of refusals, and what an email says are only tested.

The tests run the real server and page, with several people at once, lost replies and restarts. They
compare generated histories with a plain model, read printed PDFs back, and open data that earlier
releases saved. Nothing checks how long a reply takes, or whether that gives a secret away.

## Putting it online

For a hosting service, run `stet release --verify --target x86_64-linux-gnu` and then `stet deploy docker`, which adds a Dockerfile and out/backup. Ship everything in out/, and give it these settings. `stet doc DEPLOY BACKUPS` has the rest.
- HOST=0.0.0.0 serves other machines, and PORT is 8080 by default. HOSTS lists the names that people call it by, separated by commas, such as notes.example.com or a router's nas.lan or nas.fritz.box. The server refuses any other, apart from an address or a local name such as localhost.
- STET_BEHIND_PROXY=https says that a proxy in front of it handles TLS. With no proxy, as on a local network, set it to `none`. Passwords and cookies then travel unencrypted.
- DATA is the folder that it saves in, which has to be on a disk that lasts. After the first start, set DATA_THERE=1, so that it won't start empty if that disk is missing. Back it up with `out/backup --from FOLDER --to NEW_FOLDER`, and never with cp.
- Back up before upgrading, since an earlier release won't start on data that this one has added to.
- ADMIN_EMAIL and ADMIN_PASSWORD add a manager. Use an address that's yours, since its mail can reset the password. If no manager can sign in, a new address adds another.
- SMTP is the mail relay's HOST:PORT, and SMTP_LOGIN is user:password@HOST if it needs a login. MAIL_FROM is the sender's address, and SITE_URL is where a mail's links lead.

## Working on the code

Start at src/state.stet for the data, src/rules/ for how it may change, src/access.stet for who may
see it, src/borrowing.stet for what goes on a sheet, and src/answer_log.stet for when a question is
due. The page is in site/, and share/ has what both sides use. AGENTS.md has the project's habits.

Use `stet run --watch` and `stet test`, which need Node 22.15 or later. The tests of printing and
layout need Chromium, and `stet test --scripts` also needs Python 3.10 or later.

Of Stet's page parts, the app uses the starter's look, data_table, tabs, dialog, menus, toasts,
avatar and icons. It leaves out sortable, since questions go in the order of the day, and combobox,
since a question has at most eight choices and they should all be in view. A sheet is a list to read
and print, with nothing to sort, so it isn't a data table.
