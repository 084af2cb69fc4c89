# Reviews

## 2027-01-09, at 2c02e5d

Three bugs were found, all small. Nothing was found that leaks an answer, loses an answer or a guess,
or puts the wrong choice on a sheet.

### Bugs, worst first

1. **Inviting a second person at a relative's address rewrites the first, without saying so.**
   - Input: Ann Marsh is in Edith's family as "Daughter", at marshes@example.com, and has guessed
     "Tea" for First drink. On Edith's Family tab, invite her husband Bob Marsh as "Son-in-law", at
     the same address.
   - Right: staff are told that the address is already in this family, and Ann stays as she was.
     NOTES.md says that a guess is labelled with whose it is, and nobody asked to change Ann.
   - Seen: "Ann Marsh already has an account, and now has this form too.", though she had it
     already. The Family tab, the sheet and the round now give her as "Son-in-law", as in "Ann Marsh
     (Son-in-law)" under her guess. If the first person hasn't accepted yet, as with Cara and then
     Dan at one address, Cara vanishes from the family and her link stops working. The page says only
     "Their invitation is on its way." NOTES.md allows that only for a second family.

2. **On a phone or a tablet, a history hides whether words are shared, and who struck an entry out.**
   - Input: Jane Smith records "After 9" with shared words and strikes it out, and then records
     "Before 7" with shared words. Open Waking on the Ask tab, 390 pixels wide.
   - Right: the whole of "Told to Jane Smith on Jan 9, 2027 · Words shared with family" can be read,
     and so can "Struck out by Jane Smith". NOTES.md has each entry say who recorded it and when, and
     nothing else on that screen shows whether family can read the words.
   - Seen: each line is cut off, at about "…Jan 9, 2027 · Wo" and "…Words no longer s". Neither
     hovering nor pressing shows the rest. At 820 pixels, the name of whoever struck it out is still
     lost. Once a question is due, a phone shows only "Told to Manager on …" beside "Asked again, still
     the same", so a carer records the old consent again without being able to see it.

3. **On screen, a round cuts off the score that a guess rests on.**
   - Input: Margaret Henderson, "Daughter-in-law", has 1 of 1 and has guessed First drink. Open that
     round, 1280 pixels wide.
   - Right: "Margaret Henderson (Daughter-in-law), 1 of 1 matched, early days", as on the sheet and on
     the printed round. Those numbers and "early days" are the only warning that a guess may be luck.
   - Seen: "Margaret Henderson (Daughter-in-law), 1 o…". Even "Ann Marsh (Daughter)" loses the end of
     "early days", at each of five widths from 390 to 1920. The Questions screen cuts off a question's
     choices in the same way, for 16 of the 18 standard ones on a phone.

### For the owner to decide

Each was tried, and could be deliberate.

- **A reminder that can't be delivered is lost without a word to staff.** When the relay answered "550
  no such user", the press succeeded and the mail was dropped after one try. Only the server's log
  says so, and staff may think that they needn't ring.
- **A reminder asks for guesses that the sheet won't use.** It listed a question that Fred had
  answered, and one where he would rather not say. This is the open question in NOTES.md.
- **A title is taken for the resident's name.** With the full name "Mrs Edith Marsh" and "Likes to be
  called" left blank, her family get "A few questions about Mrs" and "What would Mrs say?"
- **One lucky guess outranks a long record.** A relative with 1 of 1 displaced one with 9 of 10 on
  Personal care, and the sheet had only "A man".
- **A second address lets a relative copy answers.** Ann saw an answer from her first account, gave
  it from a second that a carer had invited, and took over the sheet's guesses. Disabling that account
  left them there. Only removing it from the family takes them off.
- **"Would rather not say" doesn't stop earlier words being shared.** After it was recorded, Fred's
  relative could still read "I hate the dark". Staff have to know to record the old answer again, unticked.

### What was tried

The built server was run with a local mail relay and Chromium, and with scenes for the passing of time.

- Strangers: a visitor and a relative calling staff's queries and sending reminders, and a carer acting
  on a manager's invitation. A relative's open page heard nothing when an answer or outcome was saved.
- Mail: odd addresses and names, a guess given while the relay was taking a reminder, one busy mailbox
  among good ones, and a kill with 20 reminders waiting, which all arrived within five minutes.
- Two at once: six saves of one answer, two managers disabling each other, and a colleague's answer,
  rewording or retirement during typing or while a strike-out was being confirmed.
- The page: double clicks, Back, a reload with typing, a save across a restart, signing out, print
  styles, and an answer and an invitation that were 90 days old.
- Size: with 300 residents, four relatives each and the longest words, the three queries that cover the
  whole home each took under 0.1 s. A round was the same after a kill, and the server refused to start
  on a data file that was cut in half.
