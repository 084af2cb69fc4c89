# In Her Own Words

A care home's daily preferences form. Staff ask each resident how they like their day to go, and
record what they say. Relatives separately guess the same answers, and the app scores how often each
of them is right. Where a resident hasn't answered, their sheet borrows the guess of the
closest-matching relative, and labels it as a guess. Staff can print a sheet, or see one question
for the whole home as a round.

## Starting it

    stet build
    SMTP=log ADMIN_EMAIL=you@example.com ADMIN_PASSWORD=… tmp/main

Open http://127.0.0.1:8080, and sign in as that first manager. Add a resident, ask them some
questions, and invite a relative from their Family tab. With `SMTP=log`, the invitation's link is
printed and not mailed. To work on the code, use `stet run --watch` and `stet test`, which need Node
22.15 or later.

NOTES.md has the rules, and the questions that the brief left open. In the code, start at
src/state.stet for the data, src/access.stet for who may see it, and src/borrowing.stet for what
goes on a sheet. The page is in site/, and share/ has what both sides use.

## What's proved, and what's tested

| Rule | Proved | Only tested |
|-|-|-|
| A resident's own answer outranks every guess | The latest answer that isn't struck out is the current one, and a line that's given an answer shows it | Reading the answers for a sheet |
| A gap is filled by the closest relative, and equals are all shown | Of the guesses that a line is given, it shows exactly those that no more accurate relative beats. Scores count matches and misses correctly, and are compared as exact shares | Gathering each relative's guesses, and the "Guess" label on the page |
| A relative can't see an answer before guessing | Their form, or its refusal, is the same whatever the answers that they haven't guessed, and whatever other relatives have guessed | That no other call gives those away |
| A relative reaches only their own resident's form | The form's check passes exactly for a relative in the family of a resident who hasn't left. No mutation changes a guess for anyone but its relative, while they're in that family | That the staff's queries refuse relatives |
| A guess is final once the resident has answered | No mutation changes or removes such a guess, or removes an answer's history | The wording of the refusal |
| Only staff change records, and only a manager the questions | For every mutation, apart from the first questions that the server adds. None rewords a question | That those people are let through |

Three more rules are checked on every save, and not proved: an answer is never rewritten, a reply
fits its question, and staff never become relatives. Nothing about the page is proved.

The tests run the real server and page with several people at once, lost replies and restarts. They
also compare sheets and forms with a plain model, on generated histories.

The app can't stop someone on the staff from inviting a second address of their own as a relative,
or relatives from telling each other answers. Managers can demote or disable each other.

## Stet's page parts

It uses the starter's look, data_table, tabs, dialog, menus, toasts, avatar and icons. It leaves out
sortable, since questions go in the order of the day, and combobox, since a question has at most
eight choices and they should all be in view. A sheet is a list to read and print, with nothing to
sort, so it isn't a data table.

## Putting it online
Stet's pages are experimental, and `stet doc KNOWN.pages` lists their known bugs.

For a hosting service, run `stet release --verify --target x86_64-linux-gnu` and then `stet deploy docker`, which adds a Dockerfile and out/backup. Ship everything in out/, and give it these settings. `stet doc DEPLOY BACKUPS` has the rest.
- HOST=0.0.0.0 serves other machines, and PORT is 8080 by default. HOSTS lists the names that people call it by, separated by commas, such as notes.example.com or a router's nas.lan or nas.fritz.box. The server refuses any other, apart from an address or a local name such as localhost.
- STET_BEHIND_PROXY=https says that a proxy in front of it handles TLS. With no proxy, as on a local network, set it to `none`. Passwords and cookies then travel unencrypted.
- DATA is the folder that it saves in, which has to be on a disk that lasts. After the first start, set DATA_THERE=1, so that it won't start empty if that disk is missing. Back it up with `out/backup --from FOLDER --to NEW_FOLDER`, and never with cp.
- ADMIN_EMAIL and ADMIN_PASSWORD add a manager. Use an address that's yours, since its mail can reset the password. If no manager can sign in, a new address adds another.
- SMTP is the mail relay's HOST:PORT, and SMTP_LOGIN is user:password@HOST if it needs a login. MAIL_FROM is the sender's address, and SITE_URL is where a mail's links lead.
