// What hangs from each hook along the bumper.

pub const hook_count = 23
