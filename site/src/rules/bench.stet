// A design that's being worked on, and the piece that's in hand to be hung next.
import ./design { Design, Hanging, Hook, Links, suits, tuned }
import ./piece { Cut, Pendant, Shape }

// What a tap under a hook does. Only while hanging is there a piece in hand.
pub type Tool = hang(Shape) | pick_up | remove

pub type Bench {
  pub readonly design: Design,
  pub readonly tool: Tool,
  cut: Cut,
  pub readonly links: Links,
}
  claim suits(@design.raag, @in_hand())

pub fn Bench.new(design: Design) -> Bench {
  Pendant { shape, cut } = design.raag.tuned(Pendant { shape: :leaf, cut: 13 })
  Bench { design, tool: :hang(shape), cut, links: 7 }
}

pub fn Bench.in_hand(self) -> Hanging? {
  :hang(shape) = @tool else return none
  Hanging { pendant: Pendant { shape, cut: @cut }, links: @links }
}

// What would be in hand if this shape were chosen.
pub fn Bench.pendant_for(self, shape: Shape) -> Pendant {
  @design.raag.tuned(Pendant { shape, cut: @cut })
}

pub fn Bench.set_design(edit self, design: Design) {
  claim identical(@design, design) and @in_hand() == tuned(design.raag, old @in_hand())
  claim if design.raag == old @design.raag { identical(self, Bench { ..old self, design }) }

  if @tool is :hang(shape) { @cut = design.raag.tuned(Pendant { shape, cut: @cut }).cut }
  @design = design
}

pub fn Bench.set_tool(edit self, tool: Tool) {
  claim identical(@design, old @design) and (@in_hand() is none) == (tool is not :hang(_))
  claim if tool is :hang(shape) {
    pendant = @design.raag.tuned(Pendant { shape, cut: old @cut })
    @in_hand() == Hanging { pendant, links: old @links }
  }

  if tool is :hang(shape) { @cut = @pendant_for(shape).cut }
  @tool = tool
}

// Copies what's on a hook into the hand. Returns false if it's bare.
pub fn Bench.pick_up(edit self, hook: Hook) -> Bool {
  claim identical(@design, old @design) and result == (@design.hooks[hook] is not none)
  claim if result { @in_hand() == @design.hooks[hook] } else { identical(self, old self) }

  Hanging { pendant, links } = @design.hooks[hook] else return false
  (@tool, @cut, @links) = (:hang(pendant.shape), pendant.cut, links)
  true
}

// The sizes that the piece in hand can have, smallest first.
pub fn Bench.stops(self) -> List<Cut> { @design.raag.cuts(@in_hand()?.pendant.shape else :leaf) }

// Which of those it has.
pub fn Bench.stop(self) -> Int { @stops().count(cut => cut < @cut) }

pub fn Bench.set_stop(edit self, stop: Int) { @cut = @stops()[stop] }
pub fn Bench.set_links(edit self, links: Links) { @links = links }

// The design with what's in hand on every hook from one to another.
pub fn Bench.hung_between(self, from: Hook, to: Hook, is_mirrored: Bool) -> Design {
  claim if @tool == :pick_up { identical(result, @design) }

  if @tool == :pick_up { return @design }
  var next = @design
  for at in min(from, to)..=max(from, to) { next.hang(at, @in_hand(), is_mirrored) }
  next
}
