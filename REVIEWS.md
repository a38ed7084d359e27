# Reviews

These have since been fixed: both of the first review's bugs and its stalled request, and the second's look-alikes and its dead end in closing. The first's two questions on undoing are now rules in NOTES.md. The rest is still open.

## 2027-01-09, of e870721 (undo)

**Tried,** in scenes, in Chromium at 1280 and 390 wide, and on the built server: undos among finishes, take-backs and deadline changes from four callers at once; an undo repeated across a kill; strangers; two lawyers demoting each other at once; lost replies and stalled requests; forms left open over midnight, or while the other person changed the matter; Back, reload and signing in after a jump on Today; an invitation 400 days old; ADMIN_EMAIL set to an invited, withdrawn or disabled address; the years 0 and 9999; invisible characters; and random clicking. No rule that's called proved was broken, and nothing panicked.

In the cases below it's Mar 3, 2027, and "Brandt" has "Draft the brief" for Ann on Mar 15, as in `with_brandt`.

### Bugs

**1. After a lost reply, a change that's been undone and is made again is dropped, and the page says that it was saved.**
- *Input:* On Brandt's screen, Ann postpones the step to Mar 25. It's saved, but no reply gets through for 45 seconds (`tab.set_network(:lost_reply(100))`, and then `:ok`). The form says "This may or may not have been saved", and she presses Cancel. She sees the postponement in the history, and undoes it. Later, with no reload, she opens the form afresh and postpones the step to Mar 25.
- *Right:* The step is on Mar 25, postponed once, with a new entry. It's a new and proper request, like the second postponement to Mar 25 in the ticket's case 2. At the least, she's told that it wasn't saved.
- *Seen:* The dialog closes with "The step for Brandt has been changed" and "That was the same as your earlier try, so it's been saved only once". The step is still on Mar 15, never postponed, and the history ends with the undo. A reassignment from Today that Lena had undone was dropped in the same way 20 hours later, but not 30. One more try goes through, and so does one after a reload.
- *The same with a finish:* Ann finishes with "Check for a reply" on Mar 10, loses the reply, cancels, takes the finish back, and finishes the same way again. The page says "Done. Brandt has its next step", but "Draft the brief" is still next, and the silence is 2 days.
- *The same with a deadline, which is the worst:* Lena adds "Hearing" on Mar 10, loses the reply, cancels, strikes it out, and adds it again. The dialog closes with "saved only once", and Brandt has no pending deadline, so the hearing will never be on Today.

**2. Find misses a label that has a zero-width character inside it.** This is minor.
- *Input:* Open a matter with the pasted label "Oka\u{200B}for estate". Type "Okafor estate" in Find.
- *Right:* It's offered first. NOTES.md says that labels which differ only in invisible characters are the same label, and that Find offers the one whose whole label was typed.
- *Seen:* "No matter has that in its label", and the search on the Matters screen has no row either. Yet opening "Okafor estate" is refused, with "Another matter, open or closed, has that label". Find also misses "Okafor \u{200B}estate" and "Okafor\u{2060} estate".

### For the owner to decide

- **A stalled request can redo what was undone.** Ann's phone sends a postponement to Mar 25, and stalls for 20 seconds. She makes it from her desk, and undoes it. The phone's request then arrives and is saved, so the step is on Mar 25 again, under her name. A late change to a deadline is refused even if that has been put back as it was, but no rule says so of a step.
- **Ann can't undo her own slip if it moved a deadline earlier.** She moves "Hearing" from Mar 30 to Mar 20, and is told that only the lawyer can undo that. The ticket offers "Undo" to anyone, with nothing typed. Until Lena acts, every list has the wrong date. This is NOTES.md's first open question.
- **A slip can't be undone once the step's earlier owner has left.** Ann moves her step to Mar 25 and gives it to Lena, and then her access is ended. The old date and count can't be put back. This is the second open question. A take-back, in the same position, gives the step to whoever pressed it.
- **The finish form's warnings can cover the date that's being typed.** At 390 by 800 with six deadlines, tab to Date and enter Apr 30. The two warnings hide Owner and Date until the form is scrolled, while "Finish and plan next" can be pressed. They overlap Date from five deadlines on, and at 1280 by 800 with ten.
- **A step of just U+2800, the blank Braille cell, counts as named,** though it shows nothing. README.md names this gap. It's unlikely to happen by accident.

## 2027-01-09, of 49c2c3e (a second look)

**Tried,** mostly on the built server and in Chromium, where the review above didn't look: upgrading the data of 964fc75 and 188e3d6 with their pages still open, and then undoing and taking back their entries; a downgrade, a second server on one folder, and a data file that's cut short, damaged or missing; ending the access of someone who has 3,000 steps; replaced and withdrawn links, and a leaver's old link and session; a relay that refuses a mail; two people in one browser; a session that ends under an open dialog; Cancel, Escape and leaving during a save; a screen that's offline for two weeks; four screens left open over a real midnight; dates typed key by key; the longest texts; printing, in dark mode too; widths from 320 to 1280; and punctuation, accents and other alphabets in labels, names and Find. No rule that's called proved was broken, and nothing panicked.

### Bugs

**1. A label or a name is accepted though it looks exactly like one that's taken.**
- *Input:* Open "2027-014". Then open "2027\u{2011}014", with the non-breaking hyphen that a file number may have when it's pasted from a letter. Also, as Ann, change your name to "L\u{435}na", with a Cyrillic "е".
- *Right:* Both are refused. Two of NOTES.md's rules that always hold are that no matter is given a label that looks the same as another's, and that nobody takes a name that looks like a colleague's. Its list of what makes two labels the same doesn't mention hyphens or alphabets, but these can't be told apart on the screen.
- *Seen:* Both are saved, with no warning. Find offers two rows that read "2027-014", so one file has two next steps and two lists of deadlines. Ann's step reads as Lena's, and her earlier entry reads "Lena opened the matter". "O'Brien" and "O’Brien" can both be opened too, which could come of one person typing on a phone and the other at a desk.

**2. Escape on the "Your session has ended" screen throws away what was typed in the dialog behind it.** This is minor.
- *Input:* In Chromium, Ann presses Finish and types "Settled for 40,000." as the note. She changes her password on another device, so the sign-in screen covers the form. She presses Escape three times, a second apart, and then signs in.
- *Right:* The note is back, or is quoted. README.md says that words typed in a dialog outlast the end of a session. Escape does discard a dialog's typing, but she pressed it on the sign-in screen, where it seems to do nothing.
- *Seen:* The form has closed, and there's no notice. The note doesn't come back when the form is opened again, or after a reload. "Add a deadline" loses its words in the same way. With two presses or fewer, the note is kept.

### For the owner to decide

- **Closing after a last hearing is a dead end.** In the finish form, Lena ticks "Hearing", types "Won", and presses "Close the matter instead". The tick is dropped, and the closing is refused because "Hearing" is still pending. There's no way back to the finish form but Cancel, which discards the note. To record the hearing as met, she has to name a next step that she doesn't mean, and then close.
- **The lawyer isn't told when an invitation can't be delivered.** If the relay refuses the address with 550, she still sees "The invitation is on its way", and the person stays listed as "Invited" and can be given steps. Only the server's log says that the mail was given up.
- **The finish form can refuse with its reason out of view.** At 1280 by 800, a note of 2,100 characters only gets a red outline, however often the button is pressed, since "Keep this to 2,000 characters" is about 450 pixels above the window. At 390 by 800 with eight deadlines, "Choose today or a later date" is behind the buttons.
- **A dialog that was open when a session ended is covered, but is still in a printout.** Saving the sign-in screen as a PDF gives a file whose hidden text has the matter's label, its step and the typed note, or Find's list of labels. The screen behind the dialog is left out. It takes someone at that device.
- **Two slips of layout.** At 820 wide, a lawyer named "Maria Fernández-García" has "Sign out" off the right edge. A label that has the invisible U+202E mirrors the rest of its deadline's line, so the step's date of Jan 12 reads "21 naJ".
