// What hangs from each hook along the bumper.
import ./piece { Pendant }

pub const hook_count = 23
pub const middle_hook = hook_count / 2
pub const fewest_links = 3
pub const most_links = 9

// Hooks are numbered from the left.
pub type Hook = Int where 0 <= it < hook_count
pub type Links = Int where fewest_links <= it <= most_links

// A pendant on its chain.
pub data Hanging { pendant: Pendant, links: Links }

pub data Design { hooks: List<Hanging?> } where hooks.size == hook_count

pub fn Design.bare() -> Design { Design { hooks: List.filled(hook_count, none) } }

// The hook that's as far from the right end as this one is from the left.
pub fn opposite(hook: Hook) -> Hook { hook_count - 1 - hook }

// Hangs something on a hook in place of what was there, or with none leaves the hook bare.
pub fn Design.hang(edit self, hook: Hook, hanging: Hanging?, is_mirrored: Bool) {
  claim every at in 0..hook_count {
    is_chosen = at == hook or (is_mirrored and at + hook == hook_count - 1)
    @hooks[at] == if is_chosen { hanging } else { old @hooks[at] }
  }

  @hooks[hook] = hanging
  if is_mirrored { @hooks[opposite(hook)] = hanging }
}
