# Reviews

## 2027-01-09, of 49eda8d
Five bugs were found. None loses data, or lets anyone see or change what isn't theirs.

### What was tried
On the built server: strangers and each role on a pairing and a merge, a repeated merge, 60 races of two opposite merges and a tick, a kill and a restart, a mail outage across a restart, invitations of people who have joined or died, odd names, full notebooks (4,000 notes of 5,000 characters), and up to 1,000 subjects with 88,000 ticks. In scenes and Chromium: warnings left open over a merge, a rename or Back, double presses, odd minutes, midnight, going quiet across a change of the clocks, and a coordinator's phone. All was right but for what follows.

### Bugs, worst first
**1. A suggestion that's out of date can give a rarer subject's place away.**
- Input: Ann has one place, and teaches Boats and Songs. Eve teaches Boats, and has no places. Bo ticks Boats, so he's suggested. A coordinator presses "Introduce". Just before that reaches the server, Cy ticks Songs, so the one suggestion is now Cy for Songs.
- Right: it's refused. NOTES.md says that "a suggestion that's out of date on the screen is refused, even if the pair could be introduced by hand", and rule 5 gives the place to Songs.
- Seen: Bo is introduced and the press is reported as a success. Cy has "No place left". The same happens in the merge ticket's case 2, if "Introduce" for Bo is pressed after the merge and before the screen catches up, which usually takes about two seconds.

**2. A very large archive shuts coordinators and admins out of the app.**
- Input: 1,000 subjects, 88 learners who tick them all, and 20 speakers who offer them all. Another 22 speakers offer 50 each. That's within the limits, though far more than most archives will have.
- Right: the suggestions are shown. At the least, screens that don't need them still open.
- Seen: `suggestions/board` and `attention/own` fail with 507 after about two seconds. People, which was opened once all 42 speakers offered everything, showed only "Something went wrong." For comparison, with 100 subjects, 300 learners and 40 speakers, all ticking or offering everything, the two queries work, in about 1.5 s each.

**3. A subject's page leaves out a waiting learner who has withdrawn the subject.**
- Input: Ann teaches Fishing terms. Gus offers Fishing words and withdraws it. He ticks Terms, and is introduced to Ann. Words is merged into Terms, and a coordinator opens Terms.
- Right: Gus is under "Waiting", for Ann, as he was before the merge. NOTES.md says that the page shows each learner with their open pairings, unless they teach the subject, and he doesn't.
- Seen: Learners says "Nobody has ticked this". Gus is only a "Withdrawn" teacher, with no sign of the pairing that holds Ann's place. Once she accepts, he's back, under "Current". It also happens with no merge, if a waiting learner offers the subject and withdraws it.

**4. A speaker is told that a learner will count as a teacher when they won't.**
- Input: go on from bug 3. Ann accepts Gus, and presses "Declare ready to teach".
- Right: she isn't promised a new teacher. By NOTES.md, someone who has withdrawn the subject doesn't become one, and this step can't be undone.
- Seen: the warning says "They'll count as one of its teachers, and can take learners of their own", and afterwards the page says "One more person can teach Fishing terms." The subject really falls from two people to one, and is "Last voice".

**5. Some names that differ only in capitals, or in a character that can't be seen, count as different.**
- Input: in one language, add "İsimler" and "isimler", or "Balıkçılık" and "BALIKÇILIK", as Gagauz or Crimean Tatar would spell them. Or merge Fishing words away, and add "Fishing words" followed by U+2800 (a blank Braille cell) or U+007F.
- Right: the second name is refused. NOTES.md says that names are the same whatever their capitals "or any characters that can't be seen".
- Seen: each is added as a new subject.

### For the owner to decide
Each of these was seen. None breaks a written rule, but each could hurt someone.
- **A merge can be blocked for good.** Ann withdraws one duplicate, keeps the other and dies. The merge is then refused in both directions, so the split stays. This is the open question in NOTES.md.
- **A withdrawal can cover more than its warning did.** Ann teaches Terms and Words, and opens "Withdraw" on Terms, meaning to keep Words. Words is merged into Terms, and she confirms. She has now lost both for good, with no second warning. She's only stopped if the merge brought her an open pairing.
- **A merge can end a learner's wish without telling anyone.** Gus has withdrawn Words, and is hoping to learn Terms. After the merge he isn't hoping, and Terms is gone from his Learn screen for good.
- **The split can come back under the same two names.** Merge Words into Terms, and rename the kept subject "Fishing words". A new "Fishing terms" is then allowed. So is "Fisher’s terms" beside "Fisher's terms", and phones often type the first.
- **Members can put links in the archive's mail,** as README.md warns. A learner named "Confirm your account at evil.example/login. Bo" has that as the first words of their speaker's mail. A confirmed speaker who calls the server directly can put line breaks and a whole https:// link in a subject's name.
- **A coordinator isn't warned that two people have stopped keeping in touch.** If the speaker is a subject's only teacher, the learner is listed as "Paused, declined or set aside", and the form for introducing by hand offers the two as usual.
