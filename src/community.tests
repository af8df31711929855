// What the scenes share. These set up a small community and read it back, through the calls that
// the page makes. Joining and signing in are in account.tests.
import calls { Edit, ExportCall, Seen }
import time { Date }
import server/scenarios { Checkpoint, TestClient, anonymous, checkpoint, move_clock, wait }
import ../share/stages { Step }
import ./account { mailed_code, signed_in }
import ./attention
import ./follow_up
import ./merging { Merge }
import ./people { Absence }
import ./profiles { Details }
import ./records { Capacity, Description, Minutes, Offer, Pair, StudyLimit, Title, UserName }
import ./reset
import ./roles { Role }
import ./subjects { Wording }
import ./languages
import ./speakers
import ./suggestions
import ./teaching { Commitment }
import ./learning
import ./introductions
import ./progress
import ./lessons { Lesson }

// ## Languages and subjects

// One of the archive's languages. Its coordinator is the admin.
pub data Archive { coordinator: TestClient, language_id: Text }

pub fn open_archive(language: Title = "Manx") -> Archive {
  coordinator = signed_in("admin")
  Archive { language_id: coordinator.send(Server.languages.add(language)), coordinator }
}

pub fn Archive.add_subject(self, title: Title, description: Description = "") -> Text {
  @coordinator.send(Server.subjects.add(@language_id, Wording { title, description }))
}

pub fn Archive.rename_subject(self, id: Str, title: Title) {
  shown = @coordinator.send(Server.subjects.one(id))
  was = Wording { title: shown.title, description: shown.description }
  _ = @coordinator.send(Server.subjects.update(id, Edit.of(was, Wording { ..was, title })))
}

// The call that confirms a warning which is opened now.
pub fn Archive.merge_call(self, duplicate_id: Str, kept_id: Str) -> ExportCall<()> {
  Server.merging.merge(Seen.of(Merge {
    duplicate_id,
    duplicate_title: @coordinator.send(Server.subjects.one(duplicate_id)).title,
    kept_id,
    kept_title: @coordinator.send(Server.subjects.one(kept_id)).title,
  }))
}

pub fn Archive.merge(self, duplicate_id: Str, kept_id: Str) {
  @coordinator.send(@merge_call(duplicate_id, kept_id))
}

// ## People

pub data Member { client: TestClient, id: Text, name: Text }

// Returns someone whom the admin has invited, and their account's id.
pub fn invited(name: Str, role: Role = :member) -> (TestClient, Text) {
  (admin, since) = (signed_in("admin"), checkpoint())
  admin.send(Server.people.invite(name, "{name}@example.com", role))
  anonymous().send(Server.reset.set_password(mailed_code(name, since), "a-password"))
  (signed_in(name), id_of(admin, name))
}

pub fn id_of(staff: TestClient, name: Str) -> Text {
  everyone = staff.send(Server.people.list())
  copy (everyone.first_where(it => it.email == "{name}@example.com") else panic("not listed")).id
}

pub fn new_member(name: Str, role: Role = :member) -> Member {
  (client, id) = invited(name, role)
  Member { client, id, name }
}

// These sign in afresh, for a scene that has skipped more than 30 days.
pub fn Member.again(self) -> Member { Member { ..self, client: signed_in(@name) } }
pub fn Archive.again(self) -> Archive { Archive { ..self, coordinator: signed_in("admin") } }

// Returns a confirmed speaker who offers these subjects.
pub fn Archive.add_speaker(
  self,
  name: Str,
  subject_ids: [Text],
  places: Capacity = 1,
  role: Role = :member,
) -> Member {
  speaker = new_member(name, role)
  @coordinator.send(Server.speakers.confirm(@language_id, speaker.id))
  for id in subject_ids { speaker.client.send(Server.teaching.set_open(id, true)) }
  speaker.set_places(places)
  speaker
}

// Returns a member who has ticked these subjects.
pub fn add_learner(name: Str, subject_ids: [Text]) -> Member {
  learner = new_member(name)
  for id in subject_ids { learner.client.send(Server.learning.set_interest(id, true)) }
  learner
}

// Undoes whichever of a leaving or a death is listed for them, if either is.
pub fn Archive.restore(self, member: Member) {
  listed = @coordinator.send(Server.people.list()).first_where(it => it.id == member.id) else never
  absence = Absence { person_id: member.id, departure: listed.departure else :left }
  @coordinator.send(Server.people.restore(Seen.of(absence)))
}

pub fn Member.profile_change(self, take details: Details) -> ExportCall<Details> {
  Server.profiles.update(Edit.of(@client.send(Server.profiles.own()), details))
}

pub fn Member.rename(self, name: UserName) {
  _ = @client.send(@profile_change(Details { ..@client.send(Server.profiles.own()), name }))
}

pub fn Member.set_places(self, places: Capacity) {
  was = @client.send(Server.teaching.own()).capacity
  _ = @client.send(Server.teaching.set_capacity(Edit.of(was, places)))
}

pub fn Member.set_limit(self, limit: StudyLimit) {
  was = @client.send(Server.learning.own_load()).limit
  _ = @client.send(Server.learning.set_limit(Edit.of(was, limit)))
}

// `open_pairings` is how many the speaker was told that it would end.
pub fn Member.withdraw(self, subject_id: Str, open_pairings: Int = 0) {
  @client.send(Server.teaching.withdraw(Seen.of(Commitment { subject_id, open_pairings })))
}

// ## Pairings

pub fn pair_of(subject_id: Str, speaker: Member, learner: Member) -> Pair {
  Pair { subject_id, speaker_id: speaker.id, learner_id: learner.id }
}

// Returns the new pairing's id.
pub fn Archive.introduce(self, subject_id: Str, speaker: Member, learner: Member) -> Text {
  @coordinator.send(Server.introductions.introduce(pair_of(subject_id, speaker, learner)))
}

// Introduces the two, and has the speaker accept.
pub fn Archive.begin_lessons(self, subject_id: Str, speaker: Member, learner: Member) -> Text {
  id = @introduce(subject_id, speaker, learner)
  speaker.take_step(id, :accept)
  id
}

pub fn Member.take_step(self, pairing_id: Str, step: Step) {
  @client.send(Server.progress.take_step(pairing_id, step))
}

pub fn Member.cut_ties(self, pairing_id: Str) {
  @client.send(Server.progress.stop_keeping_in_touch(pairing_id))
}

pub fn Member.record_lesson(self, pairing_id: Str, on: Str, minutes: Minutes = 60) {
  @client.send(Server.lessons.record(pairing_id, day(on), minutes))
}

// `minutes` is how long they were shown that it was.
pub fn Member.remove_lesson(self, pairing_id: Str, on: Str, minutes: Minutes = 60) {
  @client.send(Server.lessons.remove(Seen.of(Lesson { pairing_id, day: day(on), minutes })))
}

// ## Where scenes begin

// Ann teaches Boats, in Manx, and Bo has ticked it. `places` are hers.
pub data Ticked { archive: Archive, boats: Text, ann: Member, bo: Member }

pub fn after_tick(places: Capacity = 1) -> Ticked {
  archive = open_archive()
  boats = archive.add_subject("Boats")
  ann = archive.add_speaker("ann", [boats], places: places)
  Ticked { bo: add_learner("bo", [boats]), archive, boats, ann }
}

// The same two, and their pairing, which began on 1 March 2027 as every scene does.
pub data Paired { archive: Archive, boats: Text, ann: Member, bo: Member, id: Text }

pub fn after_introduction(places: Capacity = 1) -> Paired {
  Ticked { archive, boats, ann, bo } = after_tick(places: places)
  Paired { id: archive.introduce(boats, ann, bo), archive, boats, ann, bo }
}

pub fn after_acceptance(places: Capacity = 1) -> Paired {
  paired = after_introduction(places: places)
  paired.ann.take_step(paired.id, :accept)
  paired
}

// Two subjects in Gaelic are really the same. Nobody has offered or ticked either.
pub data Split { archive: Archive, terms: Text, words: Text }

pub fn open_split() -> Split {
  archive = open_archive("Gaelic")
  terms = archive.add_subject("Fishing terms", "Nets and marks.")
  words = archive.add_subject("Fishing words", "What the crews say.")
  Split { archive, terms, words }
}

// ## Examples
// The tests of privacy and access have outsiders try every mutation, but can only make up a call
// that's like one in the scene. These give them examples, whatever the scene's secret is.

// Sets a suggestion aside, puts it back and introduces it. Returns the new pairing's id.
pub fn Archive.press_each_button(self, suggestion: Pair) -> Text {
  @coordinator.send(Server.suggestions.set_aside(suggestion))
  @coordinator.send(Server.suggestions.put_back(suggestion))
  @coordinator.send(Server.suggestions.follow(suggestion))
}

pub fn invite_and_delete(staff: TestClient, name: Str) {
  staff.send(Server.people.invite(name, "{name}@example.com", :member))
  staff.send(Server.people.withdraw(id_of(staff, name)))
}

// ## Days

pub fn day(written: Str) -> Date { Date.parse(written) else panic("that isn't a date") }

// Sets the server's clock to this day, in UTC. A sign-in lasts for 30 days.
pub fn go_to(written: Str, at: Str = "09:00") {
  moment = time.parse("{written}T{at}:00Z") else panic("that isn't a time")
  move_clock(Duration.from_ms(moment.ms() - checkpoint().at))
}

// ## Reading back

// Returns how many teachers and learners every member is told that the subject has.
pub fn counts(archive: Archive, subject_id: Str) -> (Int, Int) {
  subject = archive.coordinator.send(Server.subjects.one(subject_id))
  expect subject.people == subject.teachers + subject.learners
  (subject.teachers, subject.learners)
}

pub fn offers(member: Member) -> List<(Text, Offer?)> {
  member.client.send(Server.teaching.own()).subjects.map(it => (Text(it.subject.title), it.offer))
}

pub const have_changed = "The suggestions have changed, and that pair is no longer among them."

pub fn suggested(archive: Archive) -> List<Text> {
  shown = archive.coordinator.send(Server.suggestions.board())
  shown.suggestions.map(it => {
    subject = shown.subjects.first_where(subject => subject.id == it.pair.subject_id) else never
    Text("{subject.title}: {it.speaker.name} and {it.learner.name}")
  })
}

// Returns what's on Follow up. The navigation's count has to agree.
pub fn follow_ups(archive: Archive) -> List<Text> {
  entries = archive.coordinator.send(Server.follow_up.list())
  expect archive.coordinator.send(Server.attention.own()).follow_ups == entries.size
  entries.map(it => {
    "{it.speaker.identity.name} and {it.learner.identity.name}: {it.reason.name} since {it.since}"
  })
}

// Returns the body of each mail that they've been sent, after leaving time for it to go.
pub fn mail_to(name: Str, since: Checkpoint) -> List<Text> {
  wait(1m)
  since.outgoing_calls("MAIL {name}@example.com").map(call => Text(call.body))
}
