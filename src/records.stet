// The rows that are saved in State's tables. A form shows the message that follows each `where`.
import server/private_rows { Private }
import server/store
import ../share/stages { Stage }
import ./naming

pub type UserName = Text
  where not it.is_blank() and it.char_count() <= 100, "Enter a name of up to 100 characters."

pub type Title = Text
  where not it.is_blank() and it.char_count() <= 80, "Enter a name of up to 80 characters."

pub data Language { name: Title }

// `State.rules` keeps names apart, here and for subjects. A unique index would stop the server from
// starting on rows that were saved while `naming.key` told more names apart.
pub data LanguageIndexes { name: store.Index<Text> }

pub LanguageIndexes is store.Indexes<Text, Language> {
  fn add_keys(edit self, _id: Text, language: Language) { @name.add(naming.key(language.name)) }
}

// Anyone can say that they're fluent in a language, but it only counts once a coordinator agrees.
pub type Fluency = claimed | confirmed

pub type Description = Text where it.char_count() <= 600, "Keep this to 600 characters."

// Something to talk about in one language, such as its fishing terms.
pub data Subject {
  language_id: Text,
  title: Title,
  description: Description,

  // The names that it has had since a speaker withdrew it, and those of the subjects that were
  // merged into it. No other subject may take one, or that speaker could be suggested for the very
  // name that they withdrew, or the split could come back. One of them may be its title again.
  former_titles: List<Title> = [],
}

pub fn Subject.name_keys(self) -> List<Text> {
  (@former_titles + [@title]).map(title => naming.key(title))
}

// Every member's first screen lists every subject, so past this many in a language, only a
// coordinator can add one.
pub const most_subjects = 1_000

pub data SubjectIndexes { language: store.Index<Text>, title: store.Index<(Text, Text)> }

pub SubjectIndexes is store.Indexes<Text, Subject> {
  fn add_keys(edit self, _id: Text, subject: Subject) {
    @language.add(subject.language_id)
    for name in subject.name_keys() { @title.add((subject.language_id, name)) }
  }
}

// Where someone stands with a subject that they can teach. They take learners only while it's
// open. A pause can be undone, but a withdrawal is for good.
pub type Offer = open | paused | withdrawn

pub data OfferIndexes { teacher: store.Index<Text> }

pub OfferIndexes is store.Indexes<(Text, Text), Offer> {
  fn add_keys(edit self, key: (Text, Text), _offer: Offer) { @teacher.add(key.1) }
}

// How many learners a speaker can take at once.
pub type Capacity = Int where 0 <= it <= 99, "Choose a number from 0 to 99."

// How many subjects a learner can study at once. One form edits both, so keep their ranges alike.
pub type StudyLimit = Int where 0 <= it <= 99, "Choose a number from 0 to 99."

pub data Pair { subject_id: Text, speaker_id: Text, learner_id: Text }

pub fn Pair.key(self) -> (Text, Text, Text) { (@subject_id, @speaker_id, @learner_id) }

pub data Pairing {
  pair: Pair,
  stage: Stage,
  introduced_at: Moment,
  accepted_at: Moment? = none,
  ended_at: Moment? = none,
  has_cut_ties: Bool = false,  // One of the two has stopped keeping in touch.
} where stage is :ready or not has_cut_ties

// Whether it shares the pair's profiles, and takes new notes.
pub fn Pairing.is_in_touch(self) -> Bool { @stage.is_accepted() and not @has_cut_ties }

pub data PairingIndexes {
  subject: store.Index<Text>,
  speaker: store.Index<Text>,
  learner: store.Index<Text>,
  open: store.Index<(Text, Text, Text)>,  // A pair has at most one open pairing for a subject.
  parted: store.Index<(Text, Text, Text)>,
  cut: store.Index<(Text, Text)>,  // by its two people, in both orders
}

pub PairingIndexes is store.Indexes<Text, Pairing> {
  fn add_keys(edit self, _id: Text, pairing: Pairing) {
    @subject.add(pairing.pair.subject_id)
    @speaker.add(pairing.pair.speaker_id)
    @learner.add(pairing.pair.learner_id)
    if pairing.stage.is_open() { @open.add_unique(pairing.pair.key()) }
    if pairing.stage.is_parting() { @parted.add(pairing.pair.key()) }
    if pairing.has_cut_ties {
      @cut.add((pairing.pair.speaker_id, pairing.pair.learner_id))
      @cut.add((pairing.pair.learner_id, pairing.pair.speaker_id))
    }
  }
}

// How long a lesson was.
pub type Minutes = Int where 5 <= it <= 600, "Enter a whole number of minutes, from 5 to 600."

// Why someone is no longer with the archive. Their rows stay, but they aren't counted or paired.
pub type Departure = left | died

pub data Profile { about: Description = "", contact: Description = "" }

pub type Phrase = Text
  where not it.is_blank() and it.char_count() <= 200,
    "Enter a word or a heading, of up to 200 characters."

pub type NoteText = Text where it.char_count() <= 5_000, "Keep a note to 5,000 characters."

pub data Note { phrase: Phrase, text: NoteText, written_at: Moment }

// For each author in a notebook. A notebook is sent whole, and only its author can remove a note,
// so without this one of a pair could make it too large for the other to open.
pub const most_notes = 2_000

pub data NoteIndexes { author: store.Index<(Text, Text)> }  // by pairing and author

pub NoteIndexes is store.Indexes<(Text, Text), Private<Note>> {
  fn add_keys(edit self, key: (Text, Text), note: Private<Note>) {
    @author.add((key.0, note.owner))
  }
}
