// How far a technician may go, and the reasons why they may not.
import json { Json }

// Each level includes those before it.
pub type Level = read | settings | move
pub Level is Json

pub fn Level.includes(self, other: Level) -> Bool { Int(other) <= Int(self) }

pub type Refusal =
  | window_closed
  | beyond_window
  | outside_scope
  | outside_range
  | no_fresh_report
  | not_in_setup_mode
  | no_operator
  | doors_open
  | not_confirmed
  | another_command_waiting
  | too_many_settings
  | setting_not_reported

pub Refusal is Json
