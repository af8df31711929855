# Notes

## Open questions
- Should a coordinator see the "About you" of their own former partner, on the page of a pairing in
  which the two have stopped keeping in touch? They don't, since there they count as one of the pair,
  as they do for contact details. They still see it wherever else a coordinator does.

## Rules that must always hold
1. Only the speaker can accept a learner, decline them or declare them ready. A coordinator or an
   admin can't do it for them, and a helper has to sit with them.
2. Nobody is declared ready unless that speaker accepted them first. A pairing that's over stays over.
3. A subject that a speaker has withdrawn stays withdrawn. It's never suggested for them again, and
   nobody is introduced to them for it, even by hand. It can be renamed, but no other subject in its
   language can take a name that it has had since. If it's merged, all this goes for the kept subject.
4. A subject's rarity is its living teachers plus its current learners. A learner is current only
   while they have a learning pairing in it that isn't quiet. Each person counts once, however many
   pairings they have. Someone who both teaches and learns it counts as a teacher.
5. No free place goes to a subject while a rarer one goes without for want of it. For sharing places,
   a subject's number is its rarity, plus the people waiting for an answer in it, plus those suggested
   for it so far, each person once. The next wish served is the one whose subject has the lowest
   number, then the fewest teachers, and then the one ticked earliest. A wish that gets no teacher
   adds nothing, and one that's reached when its learner is at their limit gets none.
6. Only a coordinator introduces a pair, and only if the speaker is offering the subject and the
   learner has ticked it. Nobody is paired with themselves.
7. Nobody is introduced to a speaker who has no place for them.
8. Only you choose what you teach, what you'd like to learn, how many learners you can take and how
   many subjects you can study at once. A merge only carries your choices over to the kept subject,
   apart from rule 25's one exception.
9. You can only teach a subject if a coordinator has confirmed that you're fluent in its language, or
   one of its teachers has declared you ready.
10. Someone who has died or left is never counted, suggested or introduced.
11. A pair's notebook is read and written only by the two of them.
12. Only the speaker ends lessons, only the learner leaves, and only a coordinator takes back an
    unanswered introduction. A pairing only ends in a withdrawal or a departure if there was one.
13. Someone who teaches a subject, or has withdrawn it, isn't introduced as its learner.
14. No new or changed name of a member has a line break, "://" or "www." in any capitals. Saved names
    stay.
15. Nobody's name changes while they're the learner in an unanswered introduction. Their other details
    can.
16. Only coordinators and admins are sent another member's email address.
17. Only one of a pair can stop keeping in touch, from a ready pairing, and not while the two have an
    open pairing. It covers every pairing between them that's ready at the time, whichever taught.
    Those never again share contact details or "About you", or take a new note, and the two are never
    suggested to each other again, for any subject.
18. Only the two in a pairing record or remove its lessons, and only while it's learning. A lesson is
    a day, from the day of acceptance to today, and 5 to 600 whole minutes. A pairing has at most one
    on a day. Only the two and coordinators are sent them.
19. A learning pairing is quiet from the 60th day after its latest lesson, or after its acceptance if
    it has none, but never before the 60th day after the server first started with lessons. Time
    alone never ends a pairing or frees a place.
20. No introduction takes a learner past their limit, and nor would following all the suggestions. A
    subject counts once toward it while they have an open pairing in it as its learner, even a quiet
    one. A second teacher for such a subject is allowed, even past the limit.
21. Only a coordinator or an admin merges subjects, and a merge is made whole or not at all.
22. A merge loses no pairing, lesson or note. All that it changes in a pairing is the subject.
23. Nobody but a coordinator or an admin is sent someone's "About you", unless the two have a pairing
    that's waiting, learning, or ready and still in touch.
24. "Introduce" or "Set aside" on a suggestion works exactly when that speaker, learner and subject are
    among the suggestions at that moment, wherever in the list. Otherwise it changes nothing.
25. No merge undoes a withdrawal, or takes a subject from anyone who is still here. Someone who has
    left or died, and had withdrawn one of the two, has withdrawn the kept subject, even if they're
    restored later. That's the only way in which a merge costs anyone a subject that they teach.

### Who may see and do what
| Who | Sees | Does |
|-|-|-|
| A visitor | The sign-in page | Joins, with a code that's mailed to them |
| Any member | Every subject and its counts, but not who is counted. Their own pairings | Ticks interests, sets their limit, leaves a pairing, and asks to be confirmed as a speaker |
| Either of a pair | The other's name. Their contact details once the speaker has accepted, unless the lessons are ended early or either stops keeping in touch. Their "About you" then too, and while an introduction is unanswered. Their notebook and lessons | Writes in the notebook, and removes their own notes. Records lessons, and removes any of them. Stops keeping in touch, once the learner is ready |
| A teacher | The learners who are introduced to them | Offers, pauses and withdraws subjects, and sets their places. Accepts, declines, ends lessons and declares ready |
| A confirmed speaker | The same | The same, for any subject in their language. Adds subjects to it |
| A coordinator | Everyone, their email addresses and contact details, every pairing and its lessons, the suggestions and Follow up. No notebook but their own | Keeps the languages and subjects, merges subjects, confirms speakers, introduces pairs, takes back an unanswered introduction, invites members, records that one has left or died, and presses "Told them" |
| An admin | The same | The same, and gives out roles |

## Other rules that a user would notice
- Anyone can join. Every member sees each subject's counts, even where they're small enough to give
  away who is counted. Notes and profiles aren't encrypted on the server's disk.
- Two members can have the same name. So coordinators see each person's email address beside it in
  the suggestions, on a subject's page, in its form for introducing by hand, and on a pairing's page.
  No name can hide or reorder an address.
- Under Languages, each match in "Find a person" has the whole address above the name. Whoever has just
  the address that was typed comes first, whatever its capitals. Choosing someone puts only their
  address in the field, and typing it exactly chooses them too.
- A speaker who only wants a rest can pause a subject. Withdrawing it ends its lessons, after a
  warning, and they no longer count as one of its teachers.
- A learner counts as a teacher as soon as they're declared ready, and their mail invites them to
  offer the subject. Neither happens if they've withdrawn it. Nobody is introduced to them until they
  choose to take learners.
- Being declared ready by one teacher doesn't end a pairing with a second. That holds its place until
  one of the two ends it.
- A coordinator can reword a subject without asking the speakers who offer it.
- A place is for a person, so two subjects with the same learner take one. An unanswered introduction
  holds a place. A speaker has one place until they choose a number.
- Lowering your places below the learners that you have ends nothing, and you can still accept
  someone who has already been introduced.
- Days go by the archive's time zone, which is UTC unless it's set. That includes the days on which a
  pairing is shown as introduced, accepted and ended. A note's date goes by its reader's clock.
  Changing the zone moves no recorded lesson.
- A pairing lists its lessons newest first, with their total time, and keeps them once it's over. The
  coordinators' list of pairings has each one's latest lesson and total time. Notes aren't lessons.
- A quiet pairing stays open, holds its place and allows every step. Its learner isn't hoping, and
  isn't suggested another teacher for the subject. It's marked "Quiet" in place of "Learning".
- A subject's page shows coordinators each learner once, under the first that fits of current, quiet,
  waiting and hoping, with all their open pairings in it. Someone who teaches it is only a teacher.
- "Hoping to learn" counts just those who are listed there as hoping, so not those who are waiting.
- Follow up lists quiet pairings, introductions that are unanswered from the 14th day after they were
  made, and pairings that a death or a leaving ended, however long ago. The rarest subject is first,
  and then the earliest introduced. An entry's "since" is the day that it became due. Nothing is
  mailed about any of them.
- An ended pairing is off Follow up while both of its people are gone, and for good once a coordinator
  presses "Told them". Restoring the one who went doesn't take it off, since it's still over.
- A learner's limit is 0 to 99 subjects, and three until they choose. They can tick any number.
  Lowering it ends nothing, and a speaker can still accept them if they're waiting.
- The matcher counts the subjects suggested for a learner so far toward their limit. A wish that it
  reaches at the limit shows "At their limit", unless nobody could be suggested for it anyway.
- The counts, badges and order of subjects on every screen go by the true rarity, and not by rule 5's
  number. Of two subjects with as many people, the one with fewer teachers is rarer.
- Of the teachers who may be suggested and have room, a learner gets one with whom they already hold
  a place, or have been suggested so far. After that it goes by the most free places.
- A learner is suggested one teacher for a subject at a time. A coordinator can add a second by hand.
- A pair isn't suggested again for a subject if the speaker declined, either of them ended it, or a
  coordinator set it aside. A coordinator can still introduce them by hand.
- A refused press on a suggestion says only that the suggestions have changed, whatever the cause. The
  pair may still be introduced by hand.
- Restoring someone who was shown as having left is refused, if their death has since been recorded.
  So is removing a lesson whose minutes have changed, and "Told them" if who is gone has changed.
- You can't untick a subject while you have an open pairing in it.
- Recording that someone has left or died disables their account and ends their open pairings. Undoing
  that brings back their subjects and interests, but not the pairings, or a subject lost by rule 25.
- Only an admin can record that a coordinator or another admin has left or died, and nobody can
  record it of themselves.
- When a pairing moves on, the other person in it gets an email: the speaker, if a coordinator moved
  it. None is sent when it ends because someone has left or died, so it goes on Follow up.
- A speaker's confirmation can't be removed while they teach a subject in that language. Someone who
  has left or died can't be confirmed.
- A coordinator can remove a subject only if nobody has ever offered it, and nobody has it ticked. A
  language can be renamed, but not removed.
- A duplicate is merged into another subject in its language, after a warning that names both. That
  can't be undone, and nobody is mailed. It's refused if either has been renamed since the warning.
- The kept subject has its own name and description, and gets the duplicate's teachers, withdrawals,
  ticks, pairings and set-aside pairs. Someone who has paused one and is taking learners for the other
  goes on taking them. Of two ticks, the earlier counts.
- A merge is refused while a speaker and a learner have an open pairing in each of the two subjects,
  or if anyone who is still here has withdrawn one and teaches the other, even paused. The reason names
  them. They can withdraw the other too, but can't agree to teach what they withdrew.
- No other subject in the language can take a duplicate's name, or one that it was keeping from others.
  The kept subject can. The names are only freed if that is removed, as one that nobody uses can be.
- A duplicate's address says that it has been merged. A late press that names it, such as a tick or a
  withdrawal, is refused, and isn't passed on to the kept subject.
- A subject is marked "No teacher", or else "Last voice" with one person, "Few voices" with up to
  four, and "Still shared" with more.
- A pair can write in their notebook from being accepted, and still can once the learner is ready. If
  the lessons end in any other way, they can only read it and remove their own notes, which the
  other then loses too.
- Stopping keeping in touch is final, and nobody is mailed. The notebooks then work as when lessons
  end early. The pairings stay ready, so no count changes and "Taught by" still shows.
- A coordinator can introduce such a pair by hand, and the new pairing works as usual. Their contact
  details and "About you" then show on its page, and still not on the old pairings'. If one of the two
  is a coordinator, they still see the other's contact details under People, as they do everyone's.
- While one pairing shares two people's contact details or "About you", so do the pages of their other
  pairings, even a declined one, apart from those in which they've stopped keeping in touch.
- A note's heading, a subject's name, and each line of a note, a description or "About you" run in the
  direction of their own first letter, as they're typed and wherever they're shown. Where a warning or
  a mail quotes a name that has right-to-left letters, it's put between two marks that can't be seen.
- Each of a pair can keep 2,000 notes in a notebook. Once a language has 1,000 subjects, only a
  coordinator can add another.
- Two languages, or two subjects in one language, can't have the same name, whatever its capitals, the
  kind or number of spaces between its words, or any characters that can't be seen. Accents count.
