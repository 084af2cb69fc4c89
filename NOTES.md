# Notes

## Open questions

- Should inviting someone who hasn't accepted yet to a *second* family still replace their name? If
  Cara is waiting to join Edith's family, and Dan is invited to Fred's at her address, Edith's "Niece"
  becomes Dan and Cara's link ends. It's unchanged, since inviting to another family was to work as
  before. It could keep the first name instead, as it does for someone who has accepted.

## Rules that must always hold

### Who may do what

| Person | May | May not |
|-|-|-|
| A visitor | Sign in, or ask for a link to reset their password | Join without an invitation, or see anything |
| A relative | Guess their own resident's answers, see each answer once they've guessed it, and see their own score | See other residents, the sheet, or another relative's guesses or score |
| A carer | Add and edit residents, record their answers and outcomes, invite, remind, remove and disable their relatives, and read every sheet and "To ask" | Give or change a guess |
| A manager | Do all that a carer may, choose and reword the questions, and invite staff | Give or change a guess |

### The sheet

- A resident's own answer always outranks a relative's, however old it is and however well the
  relative has done. An asking that gets no answer never takes it off the sheet.
- Where the resident hasn't answered, the sheet borrows the guess of the closest-matching relative
  who has made one. It's always labelled as a guess, with whose it is.
- The one exception: while a "Would rather not say" stands, no sheet or round shows a guess in the
  resident's place.
- When equally accurate relatives disagree, the sheet shows each of their guesses. 2 of 4 is as
  accurate as 3 of 6.
- A relative's score is how many of their guesses match the resident's current answers, out of
  those that can be compared.
- A guess never looks like a resident's own answer, on screen or on paper.
- A printed sheet or round has no private words unless whoever prints it asks for them.
- The two outcomes, "Couldn't answer" and "Would rather not say", aren't answers. Scores, final
  guesses, shared words, Retire's count and relatives' forms are as if they weren't there.

### Relatives

- A relative can reach only their own resident's form.
- A relative can't see an answer before giving their guess, or tell whether there is one.
- Nobody can change or take back a guess once they could have seen an answer to it. A guess becomes
  final once it and an answer that isn't struck out have been there at the same time, in either
  order, and then stays final whatever happens.
- Until their guess is final, nothing tells a relative that an answer was ever struck out.
- Nothing that a relative sees or can do tells them that an outcome was recorded.
- A relative is shown only the resident's current answer, and its words only if the resident agrees.
- Only a relative can give or change their own guess.
- Nobody is both staff and a relative, or goes from one to the other, since staff see every answer.
- Inviting someone never changes who is already in that family, or their relationship.
- Only staff can send a reminder, and only to someone who can open that resident's form.
- A reminder lists all that the relative hasn't guessed, and never depends on the sheet.
- Sending a reminder changes no answer, guess, score or sheet.

### Records

- No answer, outcome or guess changes while its resident has left the home.
- Only staff record a resident's answers and outcomes, and each says who recorded it and when.
- No answer or outcome is erased or rewritten. It stands until it's struck out, and then stays in
  the history.
- An answer or a guess is one of the question's choices, or else "Something else" with some words.
- Only a manager changes the questions. A question's choices and its place in the order never
  change.
- Rewording a question loses no answer, and the history always tells what the resident was asked.

## Other rules that a user would notice

### Questions

- A new home starts with 18 standard questions.
- A new question can't have a choice called "Something else", "Couldn't answer" or "Would rather not
  say", whatever its capitals, the spaces at its ends, or whether its apostrophe is straight or
  curly. The refusal names "Something else" if that's there, and otherwise the first such choice.
- A saved question that has such a choice keeps it, as an answer like any other.
- A manager can reword the heading and wording of a question that's being asked, with the same
  limits as for adding one. It's only for asking the same thing more clearly, so answers, guesses,
  scores, which guesses are final and when to ask again aren't affected.
- A rewording is refused, and the typing stays, if anyone has reworded that question since the
  dialog was opened, even back to what it was. The dialog has to be opened again.
- In a history, an entry that was recorded under a different wording from today's says "Asked as: "
  and that wording. A new heading alone doesn't count.
- If a question's wording changes while a carer has it open, their next save is stopped and their
  typing stays, so that they can ask it as it now reads.
- Retire asks first, and says how many residents who live here have an answer that will leave their
  sheet.
- A retired question leaves every form, sheet and score, and comes back with its answers if it's
  restored.

### An asking that gets no answer

- An outcome is refused whenever an answer would be. Any entry that a colleague records or strikes
  out stops a late answer, outcome or strike-out for that question.
- "Couldn't answer" that staff wrote under "Something else" is an answer until it's struck out.
- An outcome takes no choice or words, so it asks before discarding any. They stay if it's refused.
- Any outcome that stands can be struck out, and so can the current answer, whatever came after it.
- A line is the resident's answer if one stands. Otherwise it's the latest "Would rather not say"
  that stands, with who was told and when. Otherwise it's a guess, or not known.
- If the latest entry that stands is an outcome that the line doesn't give, a sheet and a round add
  "Couldn't answer on" or "Would rather not say on", and its date.
- "Would rather not say" lines have their own count in the totals, which is left out when it's 0,
  and their own group in a round, after "Something else". The Family tab still lists the guesses,
  with "Would rather not say" in the resident's column.

### When a question is due

- Each entry that stands has a wait, from when it was recorded. It's 90 days for an answer or "Would
  rather not say". It's 14 for "Couldn't answer", or 90 if the two standing entries just before it
  are that too. A day is 24 hours.
- A question is due once every wait has run out, or if nothing stands. It can still be asked early.
- "Ask again" and "To ask again" mean due with some entry standing, and the line stays on the sheet
  meanwhile. "Asked again, still the same" is offered only then. A round has no such mark.
- The Ask tab opens at the first question that's due. An answer or an outcome moves on to the next
  one below it that's due, or to the sheet if there's none.
- The Ask tab's index names the outcome, where that's a question's latest standing entry.
- "To ask" lists everyone who lives here and has a question due, with those headings in sheet order.
  It shows no answers or guesses, and no guess affects it.
- "Last asked" is the latest standing entry on any question that's being asked. "Never" comes first,
  then the longest ago, and ties go by name. Two on the same day go by the time, which isn't shown.

### Private words and printing

- Words are private exactly when a relative who had guessed wouldn't be shown them. That goes by
  what the resident agreed to, so shared words don't become private when they leave the home.
- On screen, a sheet and a round mark private words "Private". On paper, however it's printed, the
  choice stays and "Private words not printed" takes their place. An answer with no words has
  neither mark.
- "Print private words too" puts them on paper, marked "Private". The box is empty whenever a sheet
  or a round is opened.
- A printed sheet, round or "To ask" begins "For staff only. Keep this where visitors can't read
  it.", and says "This copy is from" and the day that it's printed.
- In a printed round or "To ask", a resident's name is on the same page as all that's listed for
  them, unless that's taller than a page. The names start on page 1, so the very first resident has
  only the room that's under the heading. A round's groups are printed one below another, and each
  has its heading on every one of its pages.
- The Ask tab has no Print button. From the browser's menu, its history is printed with none of the
  resident's words, shared or private.
- To stop sharing a resident's words with family, staff record the answer again with that box left
  empty. Striking that out brings back the earlier answer, but its words stay private. To share
  them again, staff record them again with the box ticked.

### Answers, guesses and scores

- A score is a plain share, so 1 of 1 is ahead of 9 of 10. The sheet shows both numbers, and marks
  a score that rests on fewer than five comparisons as early days.
- Having nothing to compare counts as no matches, so it's level with 0 of 9. If a resident can't
  answer at all, the sheet shows every guess.
- "Something else" against a listed choice is a miss. If both sides say "Something else", that
  isn't counted either way. Two relatives who say it agree if their words are the same, apart from
  capitals and spaces at the ends.
- Line breaks show wherever a resident's words do, on screen and on paper. Several in a row show as
  one.
- A history, a round and the Questions screen can be read whole at any width from 320 pixels up,
  without hovering or scrolling sideways.
- The screen for asking a resident shows no guesses, so that they can't lead the answer.
- Leaving an answer, a guess or a resident's details unsaved asks first. The form's own "Skip for
  now", "I don't know" and "Cancel" discard it without asking.
- Striking out an answer brings back the one before it. Where a guess is final and no answer stands,
  the form and the refusal say "The answer recorded for Edith was struck out. Your guess stays
  final."
- A guess that's first given when every answer has been struck out can be changed or taken back
  until another is recorded. One that was already final before this rule came in stays final.
- A round lists everyone who lives here by their line for one question. Someone whose equally
  accurate relatives disagree is listed under "Ask first", with each guess.

### Reminders

- "Send a reminder", in a relative's menu on the Family tab, sends that relative one email. There's
  no limit on reminders, and no list of those sent.
- Its subject is "A few questions about Edith", with the name that her form uses. It begins "We'd
  value your guess on:", has one heading on each line in sheet order, and ends with a link to her
  form, which needs the usual sign-in. A tab or a line break in a name or a heading becomes a space.
- If they've guessed every question that's being asked, it's refused with "There's nothing to remind
  them about."
- It isn't offered, and is refused, for a relative who hasn't accepted their invitation or is
  disabled, and for a resident who has left. It's also refused for someone who is no longer in the
  family, and if the site can't send email.
- If the mail relay is down, a reminder is tried again for three days, and lists what's unguessed
  when it goes. It's dropped if it would be refused by then. Staff aren't told of either.
- If the server stops just as the relay takes a reminder, it may arrive twice.

### People

- A resident is called by "Likes to be called" if that's filled in. Otherwise it's the first word of
  their full name, or the whole name if that word is one of the titles that README.md lists.
- Relatives don't read the sheet, since it holds answers that they haven't guessed, and the other
  relatives' guesses.
- Any carer can invite a relative, without a manager's approval.
- Managers can demote or disable each other, so that one who has left can be removed.
- Records are kept for good, even after a resident leaves.
- Anyone can change their own name, and it then changes beside all that they've recorded or guessed.
- A relative can belong to several residents, and has a separate score for each.
- An address that's already in a resident's family can't be invited to it, in any capitals, even if
  that person hasn't accepted or is disabled. The refusal is "Ann Marsh is already in this family,
  with that address. Each relative needs their own." Nothing changes, no email is sent, and the
  typing stays. To correct a relationship, staff remove the relative and invite them again.
- Sending an invitation again ends the earlier link, and never adds anyone to a family. Inviting
  someone who hasn't accepted yet to a second family also ends that link, and replaces their name.
- A relative who is removed from a family loses the form, and their guesses leave the sheet. If
  they're added again, their old guesses come back. Disabling their account only stops them signing
  in.
- When a resident leaves, their family loses the form, and staff can read the sheet but not add to
  it. They can be moved back in.
