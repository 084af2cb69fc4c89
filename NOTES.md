# Notes

## Open questions about the spec

1. **Should a relative need several comparisons before they can be the closest match?** The brief
   says "how often", so a score is a plain share, and 1 of 1 is ahead of 9 of 10. The sheet always
   shows both numbers, and marks a score that rests on fewer than five comparisons as early days.
2. **Where does a relative stand who has nothing to compare yet?** We count that as no matches. So
   if a resident can't answer at all, the whole family is level, and the sheet shows every guess.
   It also makes 0 of 9 "equally accurate" with someone untested. The alternative is to prefer the
   untested one.
3. **May a relative read the sheet?** We say no, since it holds answers that they haven't guessed,
   and the other relatives' guesses.
4. **How long are records kept after a resident leaves?** For now, for good. Nothing erases them.
5. **Should a guess be final when the only answer has been struck out?** It is, even for a relative
   who first guesses afterwards and never saw that answer. They can't correct a slip, though the
   sheet may borrow it. The alternative is to lock only the guesses that were there while the answer
   stood, which means saving when each answer was struck out.
6. **Should a question that replaces a retired one inherit its answers?** It doesn't. So after a
   manager rewords a question that way, the sheet may show a guess where the resident had answered,
   and a relative who saw the old answer can copy it. The alternative is to let a manager reword a
   question in place.
7. **May a printed sheet or round have a resident's private words?** It does, unmarked, and it has
   every answer, so one that's left in a bedroom tells visiting family everything. The alternative
   is to leave private words off paper.
8. **Should a manager approve each relative?** Any carer can invite any address, so one could invite
   a second address of their own, copy the answers, and become the closest match.
9. **Should one manager be able to demote or disable another?** They can, so that one who has left
   can be removed. So any manager can lock out the rest, until a new ADMIN_EMAIL adds another.

## Rules that must always hold

### Who may do what

| Person | May | May not |
|-|-|-|
| A visitor | Sign in, or ask for a link to reset their password | Join without an invitation, or see anything |
| A relative | Guess their own resident's answers, see each answer once they've guessed it, and see their own score | See other residents, the sheet, or another relative's guesses or score |
| A carer | Add and edit residents, record their answers, invite, remove and disable their relatives, and read every sheet | Give or change a guess |
| A manager | Do all that a carer may, choose the questions, and invite staff | Give or change a guess |

### The sheet

- A resident's own answer always outranks a relative's, however old it is and however well the
  relative has done.
- Where the resident hasn't answered, the sheet borrows the guess of the closest-matching relative
  who has made one. It's always labelled as a guess, with whose it is.
- When equally accurate relatives disagree, the sheet shows each of their guesses. 2 of 4 is as
  accurate as 3 of 6.
- A relative's score is how many of their guesses match the resident's current answers, out of
  those that can be compared.

### Relatives

- A relative can reach only their own resident's form.
- A relative can't see an answer before giving their guess, or tell whether there is one.
- Nobody can change or take back a guess once the resident has answered that question, so nobody
  can copy an answer to improve their score.
- A relative is shown only the resident's current answer, and its words only if the resident agrees.
- Only a relative can give or change their own guess.
- Nobody is both staff and a relative, or goes from one to the other, since staff see every answer.

### Records

- No answer or guess changes while its resident has left the home.
- Only staff record a resident's answers, and each says who recorded it and when.
- Nothing that a resident has said is erased or rewritten. A mistake is struck out, and stays in
  the history.
- An answer or a guess is one of the question's choices, or else "Something else" with some words.
- Only a manager changes which questions are asked, and a question's wording and choices never
  change.

## Other rules that a user would notice

- A new home starts with 18 standard questions.
- A retired question leaves every form, sheet and score, and comes back with its answers if it's
  restored.
- "Something else" against a listed choice is a miss. If both sides say "Something else", that
  isn't counted either way. Two relatives who say it agree if their words are the same, apart from
  capitals and spaces at the ends.
- To stop sharing a resident's words with family, staff record the answer again with that box left
  empty. Striking that out brings back the earlier answer, but its words stay private. To share
  them again, staff record them again with the box ticked.
- The screen for asking a resident shows no guesses, so that they can't lead the answer.
- Leaving an answer, a guess or a resident's details unsaved asks first. The form's own "Skip for
  now", "I don't know" and "Cancel" discard it without asking.
- An answer is marked to be asked again after 90 days, and stays on the sheet meanwhile.
- Striking out an answer brings back the one before it. Guesses at that question stay final.
- Anyone can change their own name, and it then changes beside all that they've recorded or guessed.
- A relative can belong to several residents, and has a separate score for each.
- Sending an invitation again ends the earlier link, and never adds anyone to a family. Inviting
  someone who hasn't accepted yet to a second family also ends that link, and replaces their name.
- A relative who is removed from a family loses the form, and their guesses leave the sheet. If
  they're added again, their old guesses come back. Disabling their account only stops them signing
  in.
- When a resident leaves, their family loses the form, and staff can read the sheet but not add to
  it. They can be moved back in.
- A round lists everyone who lives here by their line for one question. Someone whose equally
  accurate relatives disagree is listed under "Ask first", with each guess.
