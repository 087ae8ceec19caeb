// Which tool is in use. `commands.pick_up` is the way to change it.

// A tool reaches a dot from this far away, in the map's units.
pub const least_reach = 22.0

pub table Tool | label: Str {
  move         | "Move"
  knife        | "Knife"
  cats         | "Cats"
  dogs         | "Dogs"
  erase        | "Erase"
}

pub var tool = Tool.move

pub fn choose(chosen: Tool) { @tool = chosen }
