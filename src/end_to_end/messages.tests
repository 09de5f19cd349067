// What the tests expect on standard error.
import server/scenarios { CommandResult }

pub fn refused(message: Str) -> CommandResult {
  CommandResult { exit_code: 2, stderr: "rangemap: {message}\n" }
}

pub fn no_cell_warning(zone: Str) -> Text {
  "rangemap: the zone \"{zone}\" has no cell on the map\n"
}

pub fn off_map_warning(share: Str, what: Str) -> Text {
  "rangemap: {share} of {what} is off the map\n"
}

pub fn untracked_warning(herd: Str, seasons: Str) -> Text {
  herd_warning(herd, "is untracked in {seasons}")
}

pub fn filled_warning(herd: Str, seasons: Str) -> Text {
  herd_warning(herd, "is filled in {seasons}")
}

pub fn partly_filled_warning(herd: Str, filled: Str, untracked: Str) -> Text {
  herd_warning(herd, "is filled in {filled} and is untracked in {untracked}")
}

fn herd_warning(herd: Str, state: Str) -> Text {
  "rangemap: the herd \"{herd}\" {state} (under 7 days of accepted time)\n"
}
