# Reviews

## 2027-01-09, of e870721 (undo)

**Tried,** in scenes, in Chromium at 1280 and 390 wide, and on the built server: undos among finishes, take-backs and deadline changes from four callers at once; an undo repeated across a kill; strangers; two lawyers demoting each other at once; lost replies and stalled requests; forms left open over midnight, or while the other person changed the matter; Back, reload and signing in after a jump on Today; an invitation 400 days old; ADMIN_EMAIL set to an invited, withdrawn or disabled address; the years 0 and 9999; invisible characters; and random clicking. No rule that's called proved was broken, and nothing panicked.

In the cases below it's Mar 3, 2027, and "Brandt" has "Draft the brief" for Ann on Mar 15, as in `with_brandt`.

### Bugs

**1. After a lost reply, a change that's been undone and is made again is dropped, and the page says that it was saved.**
- *Input:* On Brandt's screen, Ann postpones the step to Mar 25. It's saved, but no reply gets through for 45 seconds (`tab.set_network(:lost_reply(100))`, and then `:ok`). The form says "This may or may not have been saved", and she presses Cancel. She sees the postponement in the history, and undoes it. Later, with no reload, she opens the form afresh and postpones the step to Mar 25.
- *Right:* The step is on Mar 25, postponed once, with a new entry. It's a new and proper request, like the second postponement to Mar 25 in the ticket's case 2. At the least, she's told that it wasn't saved.
- *Seen:* The dialog closes with "The step for Brandt has been changed" and "That was the same as your earlier try, so it's been saved only once". The step is still on Mar 15, never postponed, and the history ends with the undo. A reassignment from Today that Lena had undone was dropped in the same way 20 hours later, but not 30. One more try goes through, and so does one after a reload.
- *The same with a finish:* Ann finishes with "Check for a reply" on Mar 10, loses the reply, cancels, takes the finish back, and finishes the same way again. The page says "Done. Brandt has its next step", but "Draft the brief" is still next, and the silence is 2 days.
- *The same with a deadline, which is the worst:* Lena adds "Hearing" on Mar 10, loses the reply, cancels, strikes it out, and adds it again. The dialog closes with "saved only once", and Brandt has no pending deadline, so the hearing will never be on Today.

**2. Find misses a label that has a zero-width character inside it.** This is minor.
- *Input:* Open a matter with the pasted label "Oka\u{200B}for estate". Type "Okafor estate" in Find.
- *Right:* It's offered first. NOTES.md says that labels which differ only in invisible characters are the same label, and that Find offers the one whose whole label was typed.
- *Seen:* "No matter has that in its label", and the search on the Matters screen has no row either. Yet opening "Okafor estate" is refused, with "Another matter, open or closed, has that label". Find also misses "Okafor \u{200B}estate" and "Okafor\u{2060} estate".

### For the owner to decide

- **A stalled request can redo what was undone.** Ann's phone sends a postponement to Mar 25, and stalls for 20 seconds. She makes it from her desk, and undoes it. The phone's request then arrives and is saved, so the step is on Mar 25 again, under her name. A late change to a deadline is refused even if that has been put back as it was, but no rule says so of a step.
- **Ann can't undo her own slip if it moved a deadline earlier.** She moves "Hearing" from Mar 30 to Mar 20, and is told that only the lawyer can undo that. The ticket offers "Undo" to anyone, with nothing typed. Until Lena acts, every list has the wrong date. This is NOTES.md's first open question.
- **A slip can't be undone once the step's earlier owner has left.** Ann moves her step to Mar 25 and gives it to Lena, and then her access is ended. The old date and count can't be put back. This is the second open question. A take-back, in the same position, gives the step to whoever pressed it.
- **The finish form's warnings can cover the date that's being typed.** At 390 by 800 with six deadlines, tab to Date and enter Apr 30. The two warnings hide Owner and Date until the form is scrolled, while "Finish and plan next" can be pressed. They overlap Date from five deadlines on, and at 1280 by 800 with ten.
- **A step of just U+2800, the blank Braille cell, counts as named,** though it shows nothing. README.md names this gap. It's unlikely to happen by accident.
