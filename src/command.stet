// Reads what the player types.
pub type Command = fly | help | quit

// Returns none if the line isn't a command.
pub fn parse(line: Str) -> Command? {
  lowered = line.lower_ascii()
  match lowered.words().list() {
    ["fly" | "next" | "f"] => :fly
    ["help" | "?"] => :help
    ["quit" | "exit" | "q"] => :quit
    else => none
  }
}

test "case and spacing don't matter" {
  expect parse("  FLY ") == :fly
  expect parse("fly away") is none
}
