// A command that a technician asked for, and what became of it.
import json { Json }
import ./rights { Level, Refusal }

// These mean whatever the machine's controller takes them to mean.
pub type Name = Text where 1 <= it.size <= 80
pub type Value = Text where it.size <= 200

pub data Read { item: Name }
pub data SetSetting { setting: Name, value: Value }
pub data Move { axis: Name, micrometers: i32 }  // The distance is from where the axis is.

pub type Action = read(Read) | set(SetSetting) | move(Move)
pub Action is Json { tag = :member("type") }

// The level that the action needs.
pub fn Action.level(self) -> Level {
  // The store's rule calls this too, so it wouldn't notice a move that passed for something less.
  claim (result is :move) == (self is :move(_)), (result is :read) == (self is :read(_))

  match self {
    :read(_) => :read
    :set(_) => :settings
    :move(_) => :move
  }
}

// Only a waiting command's status ever changes.
pub type Status = refused(Refusal) | waiting | canceled(Refusal) | sent(Moment)

// A command as the machine is given it. The machine mustn't start the action from `start_by` on,
// since the answer may have been delayed.
pub data Order { id: Text, action: Action, start_by: Moment }

pub type Output = Text where it.size <= 4_000

// What the machine says of a command that it was sent.
pub data Outcome { succeeded: Bool, output: Output = "" }
pub Outcome is Json

pub data Command {
  window: Text,
  action: Action,
  requested_at: Moment,
  status: Status,
  outcome: Outcome? = none,
}

pub spec fn Command.is_waiting_move(self) -> Bool { @status is :waiting and @action is :move(_) }
