# Reviews
Bugs 1, 6, 8 and 10 below have since been fixed, and the owner has settled the blocked merge and who sees "About you". The other questions stay as they are, by the owner's choice.

## 2027-01-09, of 49eda8d
Five bugs were found. None loses data, or lets anyone see or change what isn't theirs.

### What was tried
On the built server: strangers and each role on a pairing and a merge, a repeated merge, 60 races of two opposite merges and a tick, a kill and a restart, a mail outage across a restart, invitations of people who have joined or died, odd names, full notebooks (4,000 notes of 5,000 characters), and up to 1,000 subjects with 88,000 ticks. In scenes and Chromium: warnings left open over a merge, a rename or Back, double presses, odd minutes, midnight, going quiet across a change of the clocks, and a coordinator's phone. All was right but for what follows.

### Bugs, worst first
**1. A suggestion that's out of date can give a rarer subject's place away.**
- Input: Ann has one place, and teaches Boats and Songs. Eve teaches Boats, and has no places. Bo ticks Boats, so he's suggested. A coordinator presses "Introduce". Just before that reaches the server, Cy ticks Songs, so the one suggestion is now Cy for Songs.
- Right: it's refused. NOTES.md says that "a suggestion that's out of date on the screen is refused, even if the pair could be introduced by hand", and rule 5 gives the place to Songs.
- Seen: Bo is introduced and the press is reported as a success. Cy has "No place left". The same happens in the merge ticket's case 2, if "Introduce" for Bo is pressed after the merge and before the screen catches up, which usually takes about two seconds.

**2. A very large archive shuts coordinators and admins out of the app.**
- Input: 1,000 subjects, 88 learners who tick them all, and 20 speakers who offer them all. Another 22 speakers offer 50 each. That's within the limits, though far more than most archives will have.
- Right: the suggestions are shown. At the least, screens that don't need them still open.
- Seen: `suggestions/board` and `attention/own` fail with 507 after about two seconds. People, which was opened once all 42 speakers offered everything, showed only "Something went wrong." For comparison, with 100 subjects, 300 learners and 40 speakers, all ticking or offering everything, the two queries work, in about 1.5 s each.

**3. A subject's page leaves out a waiting learner who has withdrawn the subject.**
- Input: Ann teaches Fishing terms. Gus offers Fishing words and withdraws it. He ticks Terms, and is introduced to Ann. Words is merged into Terms, and a coordinator opens Terms.
- Right: Gus is under "Waiting", for Ann, as he was before the merge. NOTES.md says that the page shows each learner with their open pairings, unless they teach the subject, and he doesn't.
- Seen: Learners says "Nobody has ticked this". Gus is only a "Withdrawn" teacher, with no sign of the pairing that holds Ann's place. Once she accepts, he's back, under "Current". It also happens with no merge, if a waiting learner offers the subject and withdraws it.

**4. A speaker is told that a learner will count as a teacher when they won't.**
- Input: go on from bug 3. Ann accepts Gus, and presses "Declare ready to teach".
- Right: she isn't promised a new teacher. By NOTES.md, someone who has withdrawn the subject doesn't become one, and this step can't be undone.
- Seen: the warning says "They'll count as one of its teachers, and can take learners of their own", and afterwards the page says "One more person can teach Fishing terms." The subject really falls from two people to one, and is "Last voice".

**5. Some names that differ only in capitals, or in a character that can't be seen, count as different.**
- Input: in one language, add "İsimler" and "isimler", or "Balıkçılık" and "BALIKÇILIK", as Gagauz or Crimean Tatar would spell them. Or merge Fishing words away, and add "Fishing words" followed by U+2800 (a blank Braille cell) or U+007F.
- Right: the second name is refused. NOTES.md says that names are the same whatever their capitals "or any characters that can't be seen".
- Seen: each is added as a new subject.

### For the owner to decide
Each of these was seen. None breaks a written rule, but each could hurt someone.
- **A merge can be blocked for good.** Ann withdraws one duplicate, keeps the other and dies. The merge is then refused in both directions, so the split stays. This is the open question in NOTES.md.
- **A withdrawal can cover more than its warning did.** Ann teaches Terms and Words, and opens "Withdraw" on Terms, meaning to keep Words. Words is merged into Terms, and she confirms. She has now lost both for good, with no second warning. She's only stopped if the merge brought her an open pairing.
- **A merge can end a learner's wish without telling anyone.** Gus has withdrawn Words, and is hoping to learn Terms. After the merge he isn't hoping, and Terms is gone from his Learn screen for good.
- **The split can come back under the same two names.** Merge Words into Terms, and rename the kept subject "Fishing words". A new "Fishing terms" is then allowed. So is "Fisher’s terms" beside "Fisher's terms", and phones often type the first.
- **Members can put links in the archive's mail,** as README.md warns. A learner named "Confirm your account at evil.example/login. Bo" has that as the first words of their speaker's mail. A confirmed speaker who calls the server directly can put line breaks and a whole https:// link in a subject's name.
- **A coordinator isn't warned that two people have stopped keeping in touch.** If the speaker is a subject's only teacher, the learner is listed as "Paused, declined or set aside", and the form for introducing by hand offers the two as usual.

## 2027-01-09, a second review, of 0ea89e9
The code is as it was for the review above, so its five bugs still stand. This one looked elsewhere and found five more. None loses data. The first lets a stranger be taken for a speaker.

### What was tried
On the built server: upgrades from three earlier builds (e0de650, 0cdbe92 and beb400e) with tabs open, and from the oldest with held mail and duplicate names, and going back to each. Data files that were cut short, altered or missing, after a stop and after a kill. Two servers on one folder, a folder reached through a link, and a file that can't grow. A relay that defers one address, control characters in mail, 40 races of two admins demoting each other, and full notebooks in Cherokee and Adlam.

In Chromium: every screen that needs an account, from 320 to 1,280 pixels wide, odd numbers of places, typing during a save or as the lessons end, leaving during a save, signing out with a note half written, and a demotion with a tab open. With 1,100 members, 1,000 subjects, 20,000 ticks and up to 6,000 pairings, the slowest screen that was timed took 4 s.

All was right but for what follows. After a kill, a data file that has been cut short starts without its later changes, and only the log says so. That's Stet's store, which can't tell it from a crash. Backups and `stet deploy docker` weren't tried, since their tools weren't installed.

### Bugs, worst first
**6. A member can pass for someone else where a coordinator adds a speaker.**
- Input: Mal joins as mal@example.com. On the account screen he changes his name to "Mòrag (morag@example.com)", followed by 75 em spaces (U+2003). Mòrag is then invited. Under Languages, a coordinator types morag@example.com into "Find a person", takes the first match and presses "Add speaker".
- Right: the coordinator can see that the first match is Mal. Anyone can take any name, so the address is all that they have to go by. The form for introducing by hand already guards against this.
- Seen: both matches read "Mòrag (morag@example.com)", with Mal's first. His real address is off the edge of the list, on a phone and on a laptop, and a scroll bar is the only sign. He's confirmed as fluent, and only then is his address shown. Once he offers Boats, it has two teachers in place of one, and "Remove" is refused.

**7. A mail that was held up tells a speaker not to answer a learner who is waiting.**
- Input: Flo is introduced to Gus for Nets. A coordinator takes that back, and the relay defers the mail about it once, with 451. The coordinator then introduces the two again, as they would after a slip, or to remind Gus.
- Right: Gus isn't told that he needn't answer, since he now does. Other mail that has stopped being true while it was held is dropped.
- Seen: he gets "Flo would like to learn “Nets” from you" at once. Five minutes later he gets "You needn't answer Flo about “Nets”. A coordinator has taken that introduction back." That's the last that he hears, while Flo waits and holds his place.

**8. "Set aside" seems to work on a pair who have just been introduced.**
- Input: two coordinators see Bo suggested to Ann. One presses "Set aside", and the other's "Introduce" reaches the server first.
- Right: the first is refused, and told why. NOTES.md says that "a suggestion that's out of date on the screen is refused", and they'd want to take the introduction back.
- Seen: there's no message. The suggestion goes and the two are listed under "Set aside", just as if it had worked. But the introduction stands, and Ann has been mailed to ask whether she'll take Bo.

**9. A second teacher, and their learner, are told things that aren't so once the learner is ready.**
- Input: Bo is learning Boats from both Ann and Eve, and Ann declares him ready. Eve's pairing stays open until one of them ends it, as NOTES.md says. She either declares him ready too, or ends the lessons.
- Right: nobody is told of a new teacher, or of a wish that's still standing. Bo already teaches Boats.
- Seen: in the first case Eve is told "One more person can teach Boats", and the count doesn't change. This is like bug 4, but needs no withdrawal. In the second, Bo is mailed "The subject stays ticked for you", though Boats is gone from his interests on Learn, and he'll never be suggested a teacher for it.

**10. Notes in a script that runs from right to left are shown in the wrong order.**
- Input: add the note "אַ גוטן טאָג!", and one whose text is "אחת BBC שתיים".
- Right: they read from the right, as they were written. The notebook is for the archive's languages, and nothing limits those to scripts that run from the left.
- Seen: the "!" comes before the greeting, and full stops do the same. In the second note, the first word is on the left and the last on the right, so it's read backwards.

### For the owner to decide
Each of these was seen. None breaks a written rule, but each could hurt someone.
- **"About you" is shared for good, with every later change.** Its hint asks for "Where you live" and "when you're free". Ann stops keeping in touch with Bo, declines Di, and then writes that she has moved, and when she's at home. Both can read that on their old pairings' pages. Only her contact details are hidden.
- **Someone who has left can't take back their contact details.** A learner whom Ann declared ready still sees them after her leaving is recorded. She can't sign in to erase them or stop keeping in touch, and a coordinator can't do it for her.
- **A long word in a subject's name pushes the navigation off a phone's screen.** At 360 pixels, the heading of "Tusaatsiarunnanngittualuujunga" is cut off and the links at the bottom are out of sight. A pairing's page has the same heading. A word of 20 letters fitted, but languages such as Inuktitut have many longer ones.
