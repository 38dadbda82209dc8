// Why a request was refused. A refused request changes nothing.
import ./flags { Flag }
import ./names { Fleet, Name, Sail }
import ./starts { Stage }

pub type Refusal =
  | unknown_command
  | bad_arguments
  | unknown_boat(Sail)
  | boat_exists(Sail)     // She's entered, or was withdrawn with a penalty or a recall.
  | unknown_fleet(Fleet)  // No boat is entered in it.
  | unknown_start(Name)
  | start_exists(Name)
  | fleet_busy(Fleet)   // It's in another start.
  | wrong_stage(Stage)  // The command doesn't apply to a start that's at this stage.
  | wrong_flag(Flag)    // Nor does it apply to a gun under this flag.
  | not_in_start(Sail)
  | not_recalled(Sail)
  | not_penalized(Sail)
  | barred(Sail)  // She was black-flagged at an earlier gun.
  | nothing_postponed
  | not_later  // A delay has to be to a later time.
  | in_the_past
  | too_far_ahead
  | too_many_boats
  | too_many_fleets
  | too_many_starts

// The words that follow "ERR" in the reply.
pub fn Refusal.words(self) -> Text {
  match self {
    :unknown_command => "unknown_command"
    :bad_arguments => "bad_arguments"
    :unknown_boat(sail) => "unknown_boat {sail}"
    :boat_exists(sail) => "boat_exists {sail}"
    :unknown_fleet(fleet) => "unknown_fleet {fleet}"
    :unknown_start(name) => "unknown_start {name}"
    :start_exists(name) => "start_exists {name}"
    :fleet_busy(fleet) => "fleet_busy {fleet}"
    :wrong_stage(stage) => "wrong_stage {stage.word()}"
    :wrong_flag(flag) => "wrong_flag {flag.word()}"
    :not_in_start(sail) => "not_in_start {sail}"
    :not_recalled(sail) => "not_recalled {sail}"
    :not_penalized(sail) => "not_penalized {sail}"
    :barred(sail) => "barred {sail}"
    :nothing_postponed => "nothing_postponed"
    :not_later => "not_later"
    :in_the_past => "in_the_past"
    :too_far_ahead => "too_far_ahead"
    :too_many_boats => "too_many_boats"
    :too_many_fleets => "too_many_fleets"
    :too_many_starts => "too_many_starts"
  }
}
