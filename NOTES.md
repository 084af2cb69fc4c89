# Notes

An *entry* is what staff record when they ask a resident a question. It's either an *answer*, or an
*outcome*, which is "Couldn't answer" or "Would rather not say". An entry *stands* until it's struck
out, and the latest answer that stands is the *current* one.

## Rules that must always hold

### Who may do what

| Person | May | May not |
|-|-|-|
| A visitor | Sign in, or ask for a link to reset their password | Join without an invitation, or see anything |
| A relative | Guess their own resident's answers, see each answer once they've guessed it, and see their own score | See other residents or reach their forms, see the sheet, or see or change another relative's guesses or score |
| A carer | Add and edit residents, record their entries, invite, remind, remove and disable their relatives, and read every sheet and "To ask" | Give or change a guess |
| A manager | Do all that a carer may, choose and reword the questions, and invite staff | Give or change a guess |

- Nobody is both staff and a relative, or goes from one to the other, since staff see every answer.
- Inviting someone never changes who is already in that family, or their relationship.

### The sheet

- A line of a sheet or a round gives the first of these that there is:
  1. The resident's current answer, however old it is, whatever outcomes came after it, and however
     well a relative has done.
  2. The latest "Would rather not say" that stands, with who was told and when.
  3. The guess of the closest-matching relative who has made one. When equally accurate relatives
     disagree, it gives each of their guesses.
  4. "Not known yet".
- A guess is always labelled as a guess, with whose it is, and never looks like a resident's own
  answer, on screen or on paper.
- A relative's score is how many of their guesses match the resident's current answers, out of those
  that can be compared. 2 of 4 is as accurate as 3 of 6.
- An outcome isn't an answer. Scores, final guesses, shared words, Retire's count and all that a
  relative sees or can do are as if it weren't there.

### Secrets

- A relative can't see an answer before giving their guess, or tell whether there is one. After
  that, they're shown only the current answer.
- A guess is *final* once it and a standing answer have been there at the same time, in either
  order. From then on nobody can change it or take it back, whatever happens. Until then it's open
  to its relative, and nothing tells them that an answer was ever struck out.
- An answer's words are *private* unless the resident agreed to share them, and has kept no later
  answer to that question private, even one that's now struck out. Leaving the home doesn't change
  that. Private words never reach a relative, and aren't printed unless whoever prints asks for
  them.
- Only staff can send a reminder, and only to someone who can open that resident's form. It lists
  all that the relative hasn't guessed, never depends on the sheet, and changes no answer, guess or
  score.

### Records

- Only staff record an entry, and it says who recorded it, when, and what the resident was asked. It
  can be struck out, and then stays in the history, but it's never erased or rewritten.
- No entry or guess changes while its resident has left the home.
- An answer or a guess is one of the question's choices, or else "Something else" with some words.
- Only a manager changes the questions. A question's choices and its place in the order never
  change, and rewording it affects no entry, guess, score or wait.

## Other rules that a user would notice

### Questions

- A new home starts with 18 standard questions.
- A new question can't have a choice called "Something else", "Couldn't answer" or "Would rather not
  say", whatever its capitals, the spaces at its ends, or whether its apostrophe is straight or
  curly. The refusal names "Something else" if that's there, and otherwise the first such choice.
- A manager can reword the heading and wording of a question that's being asked, with the same
  limits as for adding one, to ask the same thing more clearly. That's refused, and the typing
  stays, if anyone has reworded that question since the dialog was opened, even back to what it was.
  The dialog has to be opened again.
- In a history, an entry that was recorded under a different wording from today's says "Asked as: "
  and that wording. A new heading alone doesn't count.
- Retire asks first, and says how many residents who live here have an answer that will leave their
  sheet. A retired question leaves every form, sheet and score, and comes back with its answers if
  it's restored.

### Asking a resident

- The Ask tab shows no guesses, so that they can't lead the answer. It opens at the first question
  that's due, and each entry moves on to the next one below it that's due, or to the sheet if
  there's none. Its index names the outcome, where that's a question's latest standing entry.
- A resident's words, like a relative's note, can be up to 500 characters.
- Only the two "No answer?" buttons record an outcome, so a choice or words that read the same are
  an answer. An outcome takes no choice or words, so it asks before discarding any.
- An outcome is refused whenever an answer would be. If a colleague has just recorded or struck out
  an entry for that question, a late entry or strike-out is stopped. So is a late entry if the
  wording has just changed. The typing stays.
- Any outcome that stands can be struck out, and so can the current answer, whatever came after it.
  That brings back the answer before it.
- Leaving an answer, a guess or a resident's details unsaved asks first. The form's own "Skip for
  now", "I don't know" and "Cancel" discard it without asking.

### When a question is due

- Each entry that stands has a wait, from when it was recorded. It's 90 days for an answer or "Would
  rather not say". It's 14 for "Couldn't answer", or 90 if the two standing entries just before it
  are that too. A day is 24 hours.
- A question is due once every wait has run out, or if nothing stands. It can still be asked early.
- "Ask again" and "To ask again" mean due with some entry standing, and the line stays on the sheet
  meanwhile. "Asked again, still the same" is offered only then. A round has no such mark.
- "To ask" lists everyone who lives here and has a question due, with those headings in sheet order.
  It shows no answers or guesses, and no guess affects it.
- "Last asked" is the latest standing entry on any question that's being asked. "Never" comes first,
  then the longest ago, and ties go by name. Two on the same day go by the time, which isn't shown.

### Guesses and scores

- A score is a plain share, so 1 of 1 is ahead of 9 of 10. The sheet shows both numbers, and marks a
  score that rests on one to four comparisons as early days.
- Having nothing to compare counts as no matches, so it's level with 0 of 9. If a resident can't
  answer at all, the sheet shows every guess.
- "Something else" against a listed choice is a miss. If both sides say "Something else", that isn't
  counted either way. Two relatives who say it agree if their words are the same, apart from
  capitals and spaces at the ends.
- Where a guess is final and no answer stands, the form and the refusal say "The answer recorded for
  Edith was struck out. Your guess stays final."

### Sheets and rounds

- A round groups everyone who lives here by their line for one question. Someone whose equally
  accurate relatives disagree is listed under "Ask first", with each guess.
- If the latest entry that stands is an outcome that the line doesn't give, a sheet and a round add
  "Couldn't answer on" or "Would rather not say on", and its date.
- "Would rather not say" lines have their own count in the totals, which is left out when it's 0,
  and their own group in a round, after "Something else". The Family tab still lists the guesses,
  with "Would rather not say" in the resident's column.
- Line breaks show wherever a resident's words do, on screen and on paper. Several in a row show as
  one.
- A history, a round and the Questions screen can be read whole at any width from 320 pixels up,
  without hovering or scrolling sideways.

### Private words and paper

- To stop sharing a resident's words, or to share them again, staff record the answer again with
  that box left empty, or ticked.
- A sheet and a round mark private words "Private". On paper, however it's printed, the choice stays
  and "Private words not printed" takes their place, unless "Print private words too" is ticked.
  That box is empty whenever a sheet or a round is opened. An answer with no words has neither mark.
- The Ask tab has no Print button. From the browser's menu, its history is printed with none of the
  resident's words, shared or private.
- A printed sheet, round or "To ask" begins "For staff only. Keep this where visitors can't read
  it.", and says "This copy is from" and the day that it's printed.
- In a printed round or "To ask", a resident's name is on the same page as all that's listed for
  them, unless that's taller than a page. The names start on page 1, so the very first resident has
  only the room that's under the heading. A round's groups are printed one below another, and each
  has its heading on every one of its pages.

### Reminders

- "Send a reminder", in a relative's menu on the Family tab, sends that relative one email. There's
  no limit on reminders, and no list of those sent.
- Its subject is "A few questions about Edith", with the name that her form uses. It begins "We'd
  value your guess on:", has one heading on each line in sheet order, and ends with a link to her
  form, which needs the usual sign-in. A tab or a line break in a name or a heading becomes a space.
- It isn't offered, and is refused, for a relative who hasn't accepted their invitation or is
  disabled, and for a resident who has left. It's also refused for someone who is no longer in the
  family, if the site can't send email, and with "There's nothing to remind them about." if they've
  guessed every question that's being asked.
- If the mail relay is down, a reminder is tried again for three days, and lists what's unguessed
  when it goes. It's dropped if it would be refused by then, without a word to staff. If the server
  stops just as the relay takes it, it may arrive twice.

### People

- One address is one person, who can belong to several residents, with a separate relationship and
  score for each. Until they accept, the latest invitation gives their name and ends any earlier
  link. Sending an invitation again never adds anyone to a family.
- An address that's already in a resident's family can't be invited to it, in any capitals, even if
  that person hasn't accepted or is disabled. The refusal is "Ann Marsh is already in this family,
  with that address. Each relative needs their own." Nothing changes, no email is sent, and the
  typing stays. To correct a relationship, staff remove the relative and invite them again.
- Anyone can change their own name, and it then changes beside all that they've recorded or guessed.
- A relative who is removed from a family loses the form, and their guesses leave the sheet. If
  they're added again, their old guesses come back. Disabling their account only stops them signing
  in.
- When a resident leaves, their family loses the form. Staff can read the sheet and remove a
  relative, but can't add to the sheet or invite anyone. The resident can be moved back in.
