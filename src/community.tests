// Helpers that set up a small community for the scenes, through the calls that the page makes.
import calls { Edit, ExportCall, Seen }
import server/scenarios { TestClient }
import ../share/stages { Step }
import ./account { signed_in }
import ./merging { Merge }
import ./people { Absence, invited }
import ./profiles { Details }
import ./records { Capacity, Minutes, Pair, StudyLimit, Title, UserName }
import ./subjects { Wording }
import ./languages
import ./speakers
import ./teaching { Commitment }
import ./learning
import ./introductions
import ./progress
import ./days { day }
import ./lessons { Lesson }

pub data Member { client: TestClient, id: Text, name: Text }

// An archive with one language. Its coordinator is the admin.
pub data Archive { coordinator: TestClient, language_id: Text }

pub fn open_archive() -> Archive {
  coordinator = signed_in("admin")
  Archive { language_id: coordinator.send(Server.languages.add("Manx")), coordinator }
}

pub fn Archive.add_subject(self, title: Title) -> Text {
  @coordinator.send(Server.subjects.add(@language_id, Wording { title, description: "" }))
}

pub fn Archive.rename_subject(self, id: Str, title: Title) {
  shown = @coordinator.send(Server.subjects.one(id))
  was = Wording { title: shown.title, description: shown.description }
  _ = @coordinator.send(Server.subjects.update(id, Edit.of(was, Wording { ..was, title })))
}

// The call that confirms a warning which is opened now.
pub fn Archive.merge_call(self, duplicate_id: Str, kept_id: Str) -> ExportCall<()> {
  Server.merging.merge(Seen.of(Merge {
    duplicate_id,
    duplicate_title: @coordinator.send(Server.subjects.one(duplicate_id)).title,
    kept_id,
    kept_title: @coordinator.send(Server.subjects.one(kept_id)).title,
  }))
}

pub fn Archive.merge(self, duplicate_id: Str, kept_id: Str) {
  @coordinator.send(@merge_call(duplicate_id, kept_id))
}

pub fn new_member(name: Str) -> Member {
  (client, id) = invited(name)
  Member { client, id, name }
}

// These sign in afresh, for a scene that has skipped more than 30 days.
pub fn Member.again(self) -> Member { Member { ..self, client: signed_in(@name) } }
pub fn Archive.again(self) -> Archive { Archive { ..self, coordinator: signed_in("admin") } }

// Returns a confirmed speaker who offers these subjects.
pub fn Archive.add_speaker(self, name: Str, subject_ids: [Text], places: Capacity = 1) -> Member {
  speaker = new_member(name)
  @coordinator.send(Server.speakers.confirm(@language_id, speaker.id))
  for id in subject_ids { speaker.client.send(Server.teaching.set_open(id, true)) }
  speaker.set_places(places)
  speaker
}

// Returns a member who has ticked these subjects.
pub fn add_learner(name: Str, subject_ids: [Text]) -> Member {
  learner = new_member(name)
  for id in subject_ids { learner.client.send(Server.learning.set_interest(id, true)) }
  learner
}

// Undoes whichever of a leaving or a death is listed for them, if either is.
pub fn Archive.restore(self, member: Member) {
  listed = @coordinator.send(Server.people.list()).first_where(it => it.id == member.id) else never
  absence = Absence { person_id: member.id, departure: listed.departure else :left }
  @coordinator.send(Server.people.restore(Seen.of(absence)))
}

pub fn pair_of(subject_id: Str, speaker: Member, learner: Member) -> Pair {
  Pair { subject_id, speaker_id: speaker.id, learner_id: learner.id }
}

// Returns the new pairing's id.
pub fn Archive.introduce(self, subject_id: Str, speaker: Member, learner: Member) -> Text {
  @coordinator.send(Server.introductions.introduce(pair_of(subject_id, speaker, learner)))
}

pub fn Member.profile_change(self, take details: Details) -> ExportCall<Details> {
  Server.profiles.update(Edit.of(@client.send(Server.profiles.own()), details))
}

pub fn Member.rename(self, name: UserName) {
  _ = @client.send(@profile_change(Details { ..@client.send(Server.profiles.own()), name }))
}

pub fn Member.set_places(self, places: Capacity) {
  was = @client.send(Server.teaching.own()).capacity
  _ = @client.send(Server.teaching.set_capacity(Edit.of(was, places)))
}

pub fn Member.set_limit(self, limit: StudyLimit) {
  was = @client.send(Server.learning.own_load()).limit
  _ = @client.send(Server.learning.set_limit(Edit.of(was, limit)))
}

// `open_pairings` is how many the speaker was told that it would end.
pub fn Member.withdraw(self, subject_id: Str, open_pairings: Int = 0) {
  @client.send(Server.teaching.withdraw(Seen.of(Commitment { subject_id, open_pairings })))
}

pub fn Member.take_step(self, pairing_id: Str, step: Step) {
  @client.send(Server.progress.take_step(pairing_id, step))
}

pub fn Member.cut_ties(self, pairing_id: Str) {
  @client.send(Server.progress.stop_keeping_in_touch(pairing_id))
}

pub fn Member.record_lesson(self, pairing_id: Str, on: Str, minutes: Minutes = 60) {
  @client.send(Server.lessons.record(pairing_id, day(on), minutes))
}

// `minutes` is how long they were shown that it was.
pub fn Member.remove_lesson(self, pairing_id: Str, on: Str, minutes: Minutes = 60) {
  @client.send(Server.lessons.remove(Seen.of(Lesson { pairing_id, day: day(on), minutes })))
}

// Introduces the two, and has the speaker accept.
pub fn Archive.begin_lessons(self, subject_id: Str, speaker: Member, learner: Member) -> Text {
  id = @introduce(subject_id, speaker, learner)
  speaker.take_step(id, :accept)
  id
}
