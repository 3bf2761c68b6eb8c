// What a request asks for, and the steps that it goes through.
import ./depths { Depth }
import ./timber { Beam, Millimeters, Opening }

pub type Purpose = Text
  where not it.is_blank() and it.char_count() <= 80, "Say what it's for, in up to 80 characters."

pub type BeamIds = List<Text> where 1 <= it.size <= 100, "Choose from 1 to 100 beams."

// A straight run of pipe or cable, which needs a hole in each of its beams. With no depth, those
// are at mid-height. `hole` keeps the name that it's saved under, but it's the run, so its position
// is from the reference line.
pub data Plan { purpose: Purpose, hole: Opening, beam_ids: BeamIds, depth: Depth? = none }

// This keeps the diameter and the fall, and the depth too if none is given.
pub fn Plan.moved_to(self, position: Millimeters, depth: Millimeters?) -> Plan {
  Plan {
    ..copy self,
    hole: Opening { position, width: @hole.width },
    depth: depths.begun_at(@depth, depth),
  }
}

pub fn Plan.beams_among(self, beams: [Beam]) -> List<Beam> {
  beams.filter(beam => @beam_ids.has(beam.id))
}

// A request that's withdrawn while approved is `unsettled`, since the workshop may have drilled it
// before hearing of that. Only older data has `withdrawn_after_approval`, which means the same but
// holds no place, as another hole may have been approved there since.
pub table Status           | label: Str {
  waiting                  | "Waiting"
  declined                 | "Declined"
  approved                 | "Approved"
  cut                      | "Cut"
  withdrawn                | "Withdrawn"
  withdrawn_after_approval | "Withdrawn after approval"
  withdrawn_after_cut      | "Cut, then withdrawn"
  unsettled                | "Withdrawn but may have been drilled"
  not_drilled              | "Withdrawn and not drilled"
}

pub fn Status.is_cut(self) -> Bool { self is :cut | :withdrawn_after_cut }

// Whether other holes have to keep their distance from this request's.
pub fn Status.holds_place(self) -> Bool { self is :approved | :unsettled or @is_cut() }

// Whether it's cut or can still be marked as cut, which is so from its approval until that's taken
// back. Its holes may then be in the timber, so they mustn't move, even if they hold no place.
pub fn Status.is_cut_or_can_be(self) -> Bool {
  claim result == (@is_cut() or @after(:mark_cut) is not none)

  @holds_place() or self is :withdrawn_after_approval | :not_drilled
}

pub fn Status.is_withdrawn(self) -> Bool {
  self is :withdrawn | :withdrawn_after_approval | :withdrawn_after_cut | :unsettled | :not_drilled
}

// Why a hole holds its place, which is all that a beam shows of its request's status.
pub table Stage | label: Str {
  approved      | Status.approved.label
  unsettled     | Status.unsettled.label
  cut           | Status.cut.label
}

// The stage of its holes, if they hold a place. A withdrawal doesn't undo a cut.
pub table Status.stage(self) -> Stage? {
  :approved                                 => :approved
  :unsettled                                => :unsettled
  :cut or :withdrawn_after_cut              => :cut
  :waiting or :declined or :withdrawn       => none
  :withdrawn_after_approval or :not_drilled => none
}

pub table Step     | done: Str {
  send             | "Sent"
  revise           | "Changed"
  approve          | "Approved"
  decline          | "Declined"
  take_back        | "Set back to waiting"
  mark_cut         | "Marked as cut"
  withdraw         | "Withdrawn"
  mark_not_drilled | "Marked as not drilled"
}

// The status that a step leads to, or none if it can't be taken now.
pub table Status.after(self, step: Step) -> Status? {
  :waiting or :declined                   | :revise           => :waiting
  :waiting or :declined                   | :withdraw         => :withdrawn
  :waiting                                | :approve          => :approved
  :waiting                                | :decline          => :declined
  :approved                               | :take_back        => :waiting
  :approved                               | :mark_cut         => :cut
  :approved                               | :withdraw         => :unsettled
  :cut                                    | :withdraw         => :withdrawn_after_cut
  :unsettled or :withdrawn_after_approval | :mark_cut         => :withdrawn_after_cut
  :unsettled or :withdrawn_after_approval | :mark_not_drilled => :not_drilled
  // The lead may have been mistaken.
  :not_drilled                            | :mark_cut         => :withdrawn_after_cut
  _                                       | _                 => none
}
