# Reviews

## 2027-01-09, at 2c02e5d

Three bugs were found, all small. Nothing was found that leaks an answer, loses an answer or a guess,
or puts the wrong choice on a sheet.

### Bugs, worst first

1. **Inviting a second person at a relative's address rewrites the first, without saying so.**
   - Input: Ann Marsh is in Edith's family as "Daughter", at marshes@example.com, and has guessed
     "Tea" for First drink. On Edith's Family tab, invite her husband Bob Marsh as "Son-in-law", at
     the same address.
   - Right: staff are told that the address is already in this family, and Ann stays as she was.
     NOTES.md says that a guess is labelled with whose it is, and nobody asked to change Ann.
   - Seen: "Ann Marsh already has an account, and now has this form too.", though she had it
     already. The Family tab, the sheet and the round now give her as "Son-in-law", as in "Ann Marsh
     (Son-in-law)" under her guess. If the first person hasn't accepted yet, as with Cara and then
     Dan at one address, Cara vanishes from the family and her link stops working. The page says only
     "Their invitation is on its way." NOTES.md allows that only for a second family.

2. **On a phone or a tablet, a history hides whether words are shared, and who struck an entry out.**
   - Input: Jane Smith records "After 9" with shared words and strikes it out, and then records
     "Before 7" with shared words. Open Waking on the Ask tab, 390 pixels wide.
   - Right: the whole of "Told to Jane Smith on Jan 9, 2027 · Words shared with family" can be read,
     and so can "Struck out by Jane Smith". NOTES.md has each entry say who recorded it and when, and
     nothing else on that screen shows whether family can read the words.
   - Seen: each line is cut off, at about "…Jan 9, 2027 · Wo" and "…Words no longer s". Neither
     hovering nor pressing shows the rest. At 820 pixels, the name of whoever struck it out is still
     lost. Once a question is due, a phone shows only "Told to Manager on …" beside "Asked again, still
     the same", so a carer records the old consent again without being able to see it.

3. **On screen, a round cuts off the score that a guess rests on.**
   - Input: Margaret Henderson, "Daughter-in-law", has 1 of 1 and has guessed First drink. Open that
     round, 1280 pixels wide.
   - Right: "Margaret Henderson (Daughter-in-law), 1 of 1 matched, early days", as on the sheet and on
     the printed round. Those numbers and "early days" are the only warning that a guess may be luck.
   - Seen: "Margaret Henderson (Daughter-in-law), 1 o…". Even "Ann Marsh (Daughter)" loses the end of
     "early days", at each of five widths from 390 to 1920. The Questions screen cuts off a question's
     choices in the same way, for 16 of the 18 standard ones on a phone.

### For the owner to decide

Each was tried, and could be deliberate.

- **A reminder that can't be delivered is lost without a word to staff.** When the relay answered "550
  no such user", the press succeeded and the mail was dropped after one try. Only the server's log
  says so, and staff may think that they needn't ring.
- **A reminder asks for guesses that the sheet won't use.** It listed a question that Fred had
  answered, and one where he would rather not say. This is the open question in NOTES.md.
- **A title is taken for the resident's name.** With the full name "Mrs Edith Marsh" and "Likes to be
  called" left blank, her family get "A few questions about Mrs" and "What would Mrs say?"
- **One lucky guess outranks a long record.** A relative with 1 of 1 displaced one with 9 of 10 on
  Personal care, and the sheet had only "A man".
- **A second address lets a relative copy answers.** Ann saw an answer from her first account, gave
  it from a second that a carer had invited, and took over the sheet's guesses. Disabling that account
  left them there. Only removing it from the family takes them off.
- **"Would rather not say" doesn't stop earlier words being shared.** After it was recorded, Fred's
  relative could still read "I hate the dark". Staff have to know to record the old answer again, unticked.

### What was tried

The built server was run with a local mail relay and Chromium, and with scenes for the passing of time.

- Strangers: a visitor and a relative calling staff's queries and sending reminders, and a carer acting
  on a manager's invitation. A relative's open page heard nothing when an answer or outcome was saved.
- Mail: odd addresses and names, a guess given while the relay was taking a reminder, one busy mailbox
  among good ones, and a kill with 20 reminders waiting, which all arrived within five minutes.
- Two at once: six saves of one answer, two managers disabling each other, and a colleague's answer,
  rewording or retirement during typing or while a strike-out was being confirmed.
- The page: double clicks, Back, a reload with typing, a save across a restart, signing out, print
  styles, and an answer and an invitation that were 90 days old.
- Size: with 300 residents, four relatives each and the longest words, the three queries that cover the
  whole home each took under 0.1 s. A round was the same after a kill, and the server refused to start
  on a data file that was cut in half.

## 2027-01-09, at 0d6b946

This second look went where the first hadn't: real pages of paper, accounts and links, odd text, and
the gaps that NOTES.md and README.md name. Four more bugs were found, all in how things are printed or
drawn. Nothing was found that gives a relative a secret, or loses or changes what's saved.

### Bugs, worst first

1. **A page break in a printed round can take the "Guess" label away from its resident.**
   - Input: 26 residents, Ada to Zack. All answered "Before 7" for Waking with no words, except the
     25th, Yvonne, whose niece guessed it. Print that round on A4 from Chromium.
   - Right: Yvonne's name and her guess are on one page. SPEC.md has a guess clearly labelled, and in a
     round a name with nothing under it means the resident's own answer.
   - Seen: page 2 ends with "Yvonne Marsh, Room 25", drawn just like the 24 own answers above it. The
     box that says "Guess" is at the top of page 3, above Zack's name. A resident's words were parted
     from her name in the same way. In a printed "To ask", 11 of Gwen's 15 headings began the next
     page with no name, just above Harold's.

2. **A round with a long group prints its heading on an otherwise empty page.**
   - Input: the same round. A home of 60, of whom 38 like tea, did the same for First drink.
   - Right: the list starts under its heading. NOTES.md has a printed round begin "For staff only" and
     give its date, which is no use on a page that would be thrown away.
   - Seen: page 1 has only that warning, the question and the date. The names start on page 2, which
     has none of the three. They still run on to page 3, which doesn't repeat the group's heading either.

3. **Line breaks in a resident's words are dropped, which can reverse what she said.**
   - Input: for First drink, pick "Tea", and type "Milk, no", Enter, "Sugar, yes" as her own words.
   - Right: two lines, or some mark between them. The box takes several lines, and says "Write down
     just what was said".
   - Seen: “Milk, no Sugar, yes” on the sheet, the round, the history and her daughter's form. The
     line break is saved.

4. **A right-to-left name pulls a guess's score apart.**
   - Input: a relative named "שרה כהן", whose relationship is "בת", has 3 of 5 and a guess on the sheet.
   - Right: her name and relationship, and then "3 of 5 matched", as for anyone else.
   - Seen: on screen and on paper, the 3 is at the far left, then comes her name, and then "of 5 matched".

### For the owner to decide

Each was tried, and could be deliberate.

- **Disabling a manager doesn't end the invitations that they've sent.** Mo invited another address as
  a manager, and was then disabled. The link still worked, and made a manager, who may disable the
  rest. The People screen shows "Invited", but not by whom.
- **An out-of-date sheet is printed with today's date and no warning.** A tab lost its network, Edith
  changed Personal care from "A man" to "A woman", and the tab's clock was moved on two days. The
  screen said that it "couldn't be brought up to date". With print styles that went, leaving "A man,
  Own answer" and "This copy is from Jan 11, 2027".
- **What a relative writes may reach nobody.** Ann guessed "Chocolate" and added "She chokes on nuts".
  Ben was closer and had guessed too, so her note was on no sheet, round or tab, though her form says
  "Staff see your guesses". The Family tab gives a "Something else" without its words, too.
- **A carer can put their records under a colleague's name.** Jane changed her name to "Kim Lee", who
  is another carer, and an answer that she'd recorded then read "Told to Kim Lee".
- **One resident's unsaved words can follow the carer to the next.** A colleague marked Fred as left
  while his words were being typed. The notice that quotes them, without his name, was still showing
  on Edith's Ask tab, which is meant for sharing a tablet with her.
- **Words recorded for the wrong resident can't be taken out of that record.** Once struck out, Edith's
  private words could still be read in Fred's history.
- **A relative who has never been right still fills the sheet.** With 0 of 9, the only relative put
  Gwen under "A man" in the Personal care round. The score was beside it.
- **Only a sheet's first page says whose it is, or that it's for staff,** unless the browser adds its
  own header. One with three level relatives ran to five pages.

### What was tried

The built server was run with Chromium, and its PDFs were looked at page by page.

- Accounts: an invited person promoted, demoted, disabled, withdrawn, removed and invited again; one
  address in other capitals; a reset and a change of password with another session open; a carer
  disabled with a sheet open; and ADMIN_EMAIL set to a relative's, an invited or a disabled address.
- Secrets: the HTML that the server draws for a relative or a visitor at staff's addresses, and a
  relative's polling while outcomes were saved. In 6,000 calls, an unguessed form took the same time
  with every question answered as with none.
- Text: choices such as "none", "0", markup, emoji and tabs, words of 500 and 501 characters, searching
  and sorting residents, and malformed addresses of screens.
- The page: a strike-out during typing, double taps on an outcome, two carers editing details, ten tabs
  at once, printing in dark mode, and nine screens at widths from 320 to 1024.
- Settings: SITE_URL with and without its last slash, no mail settings, and DATA_THERE with no folder.
  Backing up and restoring weren't tried, since `stet deploy` needs a tool that wasn't installed.
