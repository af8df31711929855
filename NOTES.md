# Notes

## Rules that must always hold
1. Only the speaker accepts a learner, declines them, ends their lessons or declares them ready. A
   coordinator or an admin can't do it for them. Only the learner leaves, and only a coordinator takes
   back an unanswered introduction.
2. Nobody is declared ready unless that speaker accepted them first. A pairing that's over stays over.
   It only ends in a withdrawal or a departure if there was one, and time alone never ends it or frees
   its place.
3. A subject that a speaker has withdrawn stays withdrawn. It's never suggested for them again, and
   nobody is introduced to them for it, even by hand. It can be renamed, but no other subject in its
   language can take a name that it has had since.
4. A subject's rarity is its living teachers plus its current learners. A learner is current only
   while they have a learning pairing in it that isn't quiet. Each person counts once, however many
   pairings they have. Someone who both teaches and learns it counts as a teacher.
5. No free place goes to a subject while a rarer one goes without for want of it. For sharing places,
   a subject's number is its rarity, plus the people waiting for an answer in it, plus those suggested
   for it so far, each person once. The next wish served is the one whose subject has the lowest
   number, then the fewest teachers, and then the one ticked earliest. A wish that gets no teacher
   adds nothing, and one that's reached when its learner is at their limit gets none.
6. Only a coordinator introduces a pair. The speaker has to be offering the subject, and have a place
   for the learner. The learner has to have ticked it, and must neither teach it nor have withdrawn it.
   Nobody is paired with themselves.
7. No introduction takes a learner past their limit, and nor would following all the suggestions. A
   subject counts once toward it while they have an open pairing in it as its learner, even a quiet
   one. A second teacher for such a subject is allowed, even past the limit.
8. "Introduce" or "Set aside" on a suggestion works exactly when that speaker, learner and subject are
   among the suggestions at that moment, wherever in the list. Otherwise it changes nothing.
9. Only you choose what you teach, what you'd like to learn, how many learners you can take and how
   many subjects you can study at once, apart from what rule 16 says of a merge. You can only teach a
   subject if a coordinator has confirmed that you're fluent in its language, or one of its teachers
   has declared you ready.
10. Someone who has died or left is never counted, suggested or introduced.
11. A pair's notebook is read and written only by the two of them.
12. Only the two in a pairing record or remove its lessons, and only while it's learning. Only they and
    coordinators are sent them. A lesson is a day, from the day of acceptance to today, and 5 to 600
    whole minutes. A pairing has at most one on a day. A learning one is quiet from the 60th day after
    its latest lesson, or after its acceptance if it has none, but never before the 60th day after the
    server first started with lessons.
13. No new or changed name of a member has a line break, "://" or "www." in any capitals. Nobody's name
    changes while they're the learner in an unanswered introduction.
14. Coordinators and admins may see everyone's email address, contact details and "About you". No
    other member is sent someone else's email address. They're sent the other two only while they have
    a pairing with that person that's learning, or ready and still in touch, and "About you" also while
    one is waiting. Those then show on the pages of all the two's pairings, even a declined one. The
    exception is a pairing in which they've stopped keeping in touch, whose page never again shows
    either of them the other's contact details or "About you", even if they're a coordinator.
15. Only one of a pair can stop keeping in touch, from a ready pairing, and not while the two have an
    open pairing. It's final, and covers every pairing between them that's ready at the time, whichever
    taught. Those take no new notes, and the two are never suggested to each other again, for any
    subject.
16. Only a coordinator or an admin merges a duplicate into another subject in its language, and a merge
    is made whole or not at all. It carries the duplicate's teachers, withdrawals, ticks, pairings and
    set-aside pairs over to the kept subject, for which rule 3 then holds. It loses no pairing, lesson
    or note, and all that it changes in a pairing is the subject. It never undoes a withdrawal, or stops
    anyone who is still here from teaching. Someone who has left or died, and had withdrawn one of the
    two, has withdrawn the kept subject, even if they're restored later.

## Other rules that a user would notice
README.md has the known limits.

### Roles and accounts
- A visitor sees only the pages for signing in. Any member sees every subject and its counts, but not
  who is counted, and sees only their own pairings.
- A coordinator sees everyone, every pairing, the suggestions and Follow up. They keep the languages
  and subjects, confirm speakers, invite members, record that one has left or died, and press "Told
  them". In a pairing of their own, they can only take the speaker's or the learner's steps.
- Only an admin can record that a coordinator or another admin has left or died, and nobody can
  record it of themselves.
- Recording that someone has left or died disables their account and ends their open pairings. Undoing
  that brings back their subjects and interests, but not the pairings. It's refused if they were shown
  as having left, and their death has since been recorded.
- Deleting an invitation ends its link, and frees its address.
- A speaker's confirmation can't be removed while they teach a subject in that language. Someone who
  has left or died can't be confirmed.
- Two members can have the same name. So coordinators see each person's email address beside it in
  the suggestions, on a subject's page, in its form for introducing by hand, and on a pairing's page.
  No name can hide or reorder an address.
- Under Languages, each match in "Find a person" has the whole address above the name. Whoever has just
  the address that was typed comes first, whatever its capitals. Choosing someone puts only their
  address in the field, and typing it exactly chooses them too.

### Languages and subjects
- A confirmed speaker can add subjects to their language until it has 1,000. After that, only a
  coordinator can. A subject's name has up to 80 characters, and its description up to 600.
- Two languages, or two subjects in one language, can't have the same name. Accents count, and the
  kind or number of spaces between words doesn't. Nor do capitals, or characters that can't be seen,
  apart from those in README.md's known limits.
- A coordinator can reword a subject without asking the speakers who offer it. They can remove one only
  if nobody has ever offered it, and nobody has it ticked. A language can be renamed, but not removed.
- A subject is marked "No teacher", or else "Last voice" with one person, "Few voices" with up to
  four, and "Still shared" with more.
- The counts, badges and order of subjects on every screen go by the true rarity, and not by rule 5's
  number. Of two subjects with as many people, the one with fewer teachers is rarer.
- A subject's page shows coordinators each learner once, under the first that fits of current, quiet,
  waiting and hoping, with all their open pairings in it. Someone who teaches it is only a teacher, and
  someone who has withdrawn it is never under waiting or hoping. "Hoping to learn" counts just those
  who are listed as hoping.

### Merges
- A merge comes after a warning that names both subjects. It can't be undone, and nobody is mailed.
- The kept subject has its own name and description. Someone who has paused one of the two and is
  taking learners for the other goes on taking them. Of two ticks, the earlier counts.
- A merge is refused if either subject has been renamed since the warning, if a speaker and a learner
  have an open pairing in each, or if anyone who is still here has withdrawn one and teaches the other,
  even paused. The reason names those people.
- No other subject in the language can take a duplicate's name, or one that it was keeping from others.
  The kept subject can. The names are only freed if that is removed.
- A duplicate's address says that it has been merged. A late press that names it, such as a tick or a
  withdrawal, is refused, and isn't passed on to the kept subject.

### Teaching and learning
- A speaker who only wants a rest can pause a subject. Withdrawing it ends its lessons, after a
  warning, and they no longer count as one of its teachers.
- A place is for a person, so two subjects with the same learner take one. An unanswered introduction
  holds a place. A speaker has one place until they choose a number.
- A learner's limit is 0 to 99 subjects, and three until they choose. They can tick any number, but
  can't untick one while they have an open pairing in it.
- Lowering your places or your limit ends nothing, and someone who is waiting can still be accepted.
- A learner counts as a teacher as soon as they're declared ready, and their mail invites them to
  offer the subject. Neither happens if they've withdrawn it. Nobody is introduced to them until they
  choose to take learners.
- Being declared ready by one teacher doesn't end a pairing with a second. That holds its place until
  one of the two ends it.
- When a pairing moves on, the other person in it gets an email: the speaker, if a coordinator moved
  it. None is sent when it ends because someone has left or died, or when one of the two stops keeping
  in touch.
- A pairing stays ready once its two have stopped keeping in touch, so no count changes and "Taught by"
  still shows.

### Suggestions
- Of the teachers who may be suggested and have room, a learner gets one with whom they already hold
  a place, or have been suggested so far. After that it goes by the most free places.
- A learner is suggested one teacher for a subject at a time. A pair isn't suggested again for a
  subject if the speaker declined, either of them ended it, or a coordinator set it aside.
- By hand, a coordinator can introduce any pair that the rules above allow, such as a second teacher,
  or two who have parted or stopped keeping in touch. The new pairing works as usual.
- A wish that the matcher reaches at its learner's limit shows "At their limit", unless nobody could be
  suggested for it anyway.
- A refused press on a suggestion says only that the suggestions have changed, whatever the cause.

### Lessons and Follow up
- Days go by the archive's time zone, including those on which a pairing is shown as introduced,
  accepted and ended. Changing the zone moves no recorded lesson. A note's date goes by its reader's
  clock.
- A pairing lists its lessons newest first, with their total time, and keeps them once it's over. The
  coordinators' list of pairings has each one's latest lesson and total time. Notes aren't lessons.
- Removing a lesson is refused if its minutes have changed since it was shown.
- A quiet pairing is marked "Quiet" in place of "Learning", and allows every step. Its learner isn't
  hoping, and isn't suggested another teacher for the subject.
- Follow up lists quiet pairings, introductions that are unanswered from the 14th day after they were
  made, and pairings that a death or a leaving ended, however long ago. The rarest subject is first,
  and then the earliest introduced. An entry's "since" is the day that it became due. Nothing is
  mailed about any of them.
- An ended pairing is off Follow up while both of its people are gone, and for good once a coordinator
  presses "Told them". That press is refused if who is gone has changed. Restoring the one who went
  doesn't take it off, since it's still over.

### What members write
- A pair can write in their notebook from being accepted, and still can once the learner is ready. If
  the lessons end in any other way, or they stop keeping in touch, they can only read it and remove
  their own notes, which the other then loses too.
- Each of a pair can keep 2,000 notes in a notebook. A note's heading has up to 200 characters, and its
  text up to 5,000.
- A note's heading, a subject's name, and each line of a note, a description or "About you" run in the
  direction of their own first letter, as they're typed and wherever they're shown. Where a warning or
  a mail quotes a name that has right-to-left letters, it's put between two marks that can't be seen.
