// The buttons that shake the truck.
import icons { Icon }
import widgets/shortcuts { KeyCaps, Keys }
import ./rules/road { Road }
import ./yard

pub view PlayPanel() {
  <div class="play">
    <Move
      label="Press the springs"
      hint="or push down on the truck"
      keys="s"
      class="press"
      on.click={yard.play(:press)}
    >
      <Icon name={icons.arrow_down_to_line}/>
    </Move>
    <Move
      label="Brush the fringe"
      hint="or drag through the chains"
      keys="b"
      class="brush"
      on.click={yard.play(:brush)}
    >
      <Icon name={icons.hand}/>
    </Move>
    <Move
      label="Drive over the ruts"
      hint={
        if yard.world.is_driving { "press again to stop" } else { "or drag the truck sideways" }
      }
      keys="d"
      class="drive"
      aria-pressed={yard.world.is_driving}
      on.click={yard.play(:drive)}
    >
      <Icon name={if yard.world.is_driving { icons.pause } else { icons.truck }}/>
    </Move>
    <div class="segmented" role="group" aria-label="Road">
      for road in Road.all {
        <button aria-pressed={yard.world.road == road} on.click={yard.set_road(road)}>
          {road.label}
        </button>
      }
    </div>
    <Tangles/>
    <p class="about">
      "Many of Pakistan's painted trucks wear a fringe like this one, and can be heard coming before they're seen."
    </p>
  </div>
}

view Move(label: Str, hint: Str, keys: Keys, children: view(), ...button) {
  <button class="move" aria-label={label} aria-keyshortcuts={keys} ...>
    children()
    <span><strong>{label}</strong><small>{hint}</small></span>
    <KeyCaps keys={keys}/>
  </button>
}

view Tangles() {
  live count = yard.world.fringe.tangles.count()

  <div class="tangles">
    <span>
      if @count == 0 { "No tangles" } else { {@count.with_noun("tangle", "tangles")} }
    </span>
    <button class="small" disabled={@count == 0} on.click={yard.play(:comb)}>"Comb out"</button>
  </div>
}
