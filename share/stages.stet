// How a pairing goes, from the introduction to its end.
import json { Json }

pub type Stage =
  | waiting    // A coordinator has introduced them, and the speaker hasn't answered.
  | learning   // The speaker has accepted.
  | ready      // The speaker has said that the learner can teach it too.
  | declined   // by the speaker
  | stopped    // by the speaker, after accepting
  | left       // by the learner
  | canceled   // by a coordinator, before the speaker answered
  | withdrawn  // The speaker has withdrawn the subject.
  | departed   // One of them has left the archive, or has died.

pub Stage is Json

// An open pairing holds one of its speaker's places.
pub fn Stage.is_open(self) -> Bool { self is :waiting | :learning }

// Whether the speaker has said yes, and nobody has ended the lessons early.
pub fn Stage.is_accepted(self) -> Bool { self is :learning | :ready }

// Whether one of the two chose not to go on with the other.
pub fn Stage.is_parting(self) -> Bool { self is :declined | :stopped | :left }

// A stage as the screens show it, which tells a quiet pairing from the others that are learning.
pub table Status | label: Str {
  waiting        | "Waiting for the speaker"
  learning       | "Learning"
  quiet          | "Quiet"
  ready          | "Ready to teach"
  declined       | "Declined"
  stopped        | "Ended by the speaker"
  left           | "Ended by the learner"
  canceled       | "Taken back"
  withdrawn      | "Subject withdrawn"
  departed       | "No longer possible"
}

pub table Stage.status(self, is_quiet: Bool) -> Status {
  :waiting   | _     => :waiting
  :learning  | false => :learning
  :learning  | true  => :quiet
  :ready     | _     => :ready
  :declined  | _     => :declined
  :stopped   | _     => :stopped
  :left      | _     => :left
  :canceled  | _     => :canceled
  :withdrawn | _     => :withdrawn
  :departed  | _     => :departed
}

// Who someone is to a pairing. Being one of the pair comes before being a coordinator.
pub type Side = speaker | learner | coordinator

// What a person can do to a pairing, who does it, and where it leads.
pub table Step  | side: Side   | leads_to: Stage {
  accept        | :speaker     | :learning
  decline       | :speaker     | :declined
  declare_ready | :speaker     | :ready
  stop          | :speaker     | :stopped
  leave         | :learner     | :left
  cancel        | :coordinator | :canceled
}

pub table Step.can_follow(self, stage: Stage) -> Bool {
  :accept or :decline or :cancel | :waiting              => true
  :declare_ready or :stop        | :learning             => true
  :leave                         | :waiting or :learning => true
  _                              | _                     => false
}
