// What hangs from each hook along the bumper, and the raag that it keeps to.
import ./piece { Pendant }
import ./raag { Direction, Raag, is_beyond }

pub const hook_count = 23
pub const middle_hook = hook_count / 2
pub const fewest_links = 3
pub const most_links = 9

// Hooks are numbered from the left.
pub type Hook = Int where 0 <= it < hook_count
pub type Links = Int where fewest_links <= it <= most_links

// A pendant on its chain.
pub data Hanging { pendant: Pendant, links: Links }

// A bare hook, or an empty hand, suits any raag.
pub fn suits(raag: Raag, hanging: Hanging?) -> Bool {
  if hanging is some(it) { raag.has(it.pendant) } else { true }
}

pub fn tuned(raag: Raag, hanging: Hanging?) -> Hanging? {
  hanging.map(it => Hanging { ..it, pendant: raag.tuned(it.pendant) })
}

pub type Design { pub readonly raag: Raag, pub readonly hooks: List<Hanging?> }
  claim @hooks.size == hook_count
  claim every hanging in @hooks { suits(@raag, hanging) }

pub fn Design.bare(raag: Raag = :free) -> Design {
  Design { raag, hooks: List.filled(hook_count, none) }
}

// Gives none unless there's an entry for each hook, and all of them suit the raag.
pub fn Design.of(raag: Raag, hooks: [Hanging?]) -> Design? {
  if hooks.size != hook_count or not hooks.all(it => suits(raag, it)) { return none }
  Design { raag, hooks }
}

pub fn Design.is_bare(self) -> Bool { @hooks.all(hanging => hanging is none) }

pub fn Design.tuned_to(self, raag: Raag) -> Design {
  claim result.raag == raag
  claim every at, hanging in @hooks {
    match (hanging, result.hooks[at]) {
      (some(was), some(now)) => now.links == was.links and now.pendant == raag.tuned(was.pendant)
      (none, none) => true
      else => false
    }
  }

  Design { raag, hooks: @hooks.map(hanging => tuned(raag, hanging)) }
}

// The design with every pendant at the raag's next note. Gives none if any of them has no next
// note, or if there are none to move.
pub fn Design.shifted(self, direction: Direction) -> Design? {
  spec pendants = @hooks.filter_map(it => it?.pendant)
  claim (result is none)
    == (pendants.is_empty() or any it in pendants { @raag.next(it, direction) is none })
  claim if result is some(design) {
    design.raag == @raag and every at, hanging in @hooks {
      match (hanging, design.hooks[at]) {
        (some(was), some(now)) =>
          now.links == was.links and @raag.next(was.pendant, direction) == now.pendant
        (none, none) => true
        else => false
      }
    }
  }

  // No pendant is left behind, or goes the other way.
  claim every at, hanging in @hooks {
    if result is some(design) and hanging is some(was) {
      design.hooks[at] is some(now) and is_beyond(now.pendant.cut, was.pendant.cut, direction)
    }
  }

  if @is_bare() { return none }
  var hooks = List<Hanging?>()
  for hanging in @hooks {
    hooks.push(match hanging {
      some(it) => some(Hanging { ..it, pendant: try @raag.next(it.pendant, direction) })
      none => none
    })
  }

  Design { raag: @raag, hooks }
}

// Trying a fringe higher or lower never loses it: the other direction gives it back exactly.
pub proof fn shifts_back(design: Design, there: Direction, back: Direction) {
  require there != back
  claim if design.shifted(there) is some(moved) { moved.shifted(back) == design }
}

// The hook that's as far from the right end as this one is from the left.
pub fn opposite(hook: Hook) -> Hook { hook_count - 1 - hook }

// Hangs something on a hook in place of what was there, or with none leaves the hook bare.
pub fn Design.hang(edit self, hook: Hook, hanging: Hanging?, is_mirrored: Bool) {
  proved require suits(@raag, hanging)
  claim @raag == old @raag
  claim every at in 0..hook_count {
    is_chosen = at == hook or (is_mirrored and at + hook == hook_count - 1)
    @hooks[at] == if is_chosen { hanging } else { old @hooks[at] }
  }

  @hooks[hook] = hanging
  if is_mirrored { @hooks[opposite(hook)] = hanging }
}
