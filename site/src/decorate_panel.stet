// The controls for choosing pieces and hanging them.
import icons { Icon }
import widgets/shortcuts { KeyCaps }
import widgets/toasts
import ./art/pendants { PendantIcon }
import ./art/striker { StrikerArt }
import ./edits
import ./rules/bench { Tool }
import ./rules/design { Design, Hanging, fewest_links, hook_count, most_links }
import ./rules/notes
import ./rules/patterns { Pattern }
import ./rules/piece { Pendant, Shape }
import ./rules/raag { Direction, Raag, sargam }
import ./rules/tones { pitch, tones_of }
import ./saves
import ./workshop
import ./yard

pub view DecoratePanel() {
  <div class="decorate">
    <Raags/>
    <Shapes/>
    <InHand/>
    <div class="at-hook">
      <ChosenHook/>
      <div class="row">
        <button class="primary hang" on.click={workshop.use_tool()}>
          match workshop.bench.tool {
            :hang(_) => "Hang on hook {workshop.hook + 1}"
            :pick_up => "Pick up from hook {workshop.hook + 1}"
            :remove => "Clear hook {workshop.hook + 1}"
          }
        </button>
        <label>
          <input
            type="checkbox"
            role="switch"
            checked={workshop.is_mirrored}
            on.change={workshop.set_mirrored(checked)}
          />
          "Both sides"
        </label>
      </div>
    </div>
    <Shifts/>
    <Patterns/>
    if not saves.set_aside.is_empty() { <SetAside/> }
    <Tools/>
  </div>
}

view Raags() {
  <div class="raags" role="group" aria-label="Raag">
    <span aria-hidden="true">"Raag"</span>
    <div class="segmented">
      for raag in Raag.all {
        <button aria-pressed={workshop.plan.raag == raag} on.click={workshop.set_raag(raag)}>
          {raag.label}
        </button>
      }
    </div>
  </div>
}

view Shapes() {
  <div class="shapes" role="group" aria-label="Piece">
    for shape in Shape.all {
      <ToolButton tool={:hang(shape)}>
        <PendantIcon pendant={workshop.bench.pendant_for(shape)}/>
        {shape.label}
      </ToolButton>
    }
    <ToolButton tool={:pick_up}><Icon name={icons.pipette}/>"Pick up"</ToolButton>
    <ToolButton tool={:remove}><Icon name={icons.scissors}/>"Remove"</ToolButton>
  </div>
}

view ToolButton(tool: Tool, children: view()) {
  <button aria-pressed={workshop.bench.tool == tool} on.click={workshop.set_tool(tool)}>
    children()
  </button>
}

// Such as "52 mm, E6, Re".
fn size_reading(pendant: Pendant, raag: Raag) -> Text {
  size = "{pendant.width().to_fixed(0)} mm, {notes.name(pitch(pendant))}"
  if raag == :free { size } else { "{size}, {sargam(pendant)}" }
}

view InHand() {
  pendant = workshop.in_hand?.pendant
  size = pendant.map(it => size_reading(it, workshop.plan.raag)) else "Nothing in hand"

  <div class="in-hand">
    <div class="sliders">
      <strong class="reading" class.muted={pendant is none}>{size}</strong>
      <Slider
        label="Size"
        reading={size}
        min="0"
        max={workshop.bench.stops().size - 1}
        number={workshop.bench.stop()}
        disabled={pendant is none}
        class="size"
        on.slide={workshop.set_size(value)}
      />
      links = if pendant is none { "" } else { "{workshop.bench.links} links" }
      <Slider
        label="Chain"
        reading={links}
        min={fewest_links}
        max={most_links}
        number={workshop.bench.links}
        disabled={pendant is none}
        on.slide={workshop.set_links(value)}
      />
      <span class="reading" aria-hidden="true">{links}</span>
    </div>
    <HearIt/>
    <p class="tones">
      if pendant is some(it) {
        "Rings at {tones_of(:pendant(it)).map(tone => tone.hertz.to_fixed(0)).join(", ")} Hz"
      } else if workshop.is_picking_up {
        "Copies what's on the hook into your hand"
      } else {
        "Takes down whatever is on the hook"
      }
    </p>
  </div>
}

view HearIt() {
  live since = yard.world.since_strike()

  <button
    class="hear"
    aria-label="Hear it"
    aria-keyshortcuts="h"
    disabled={workshop.in_hand is none}
    on.click={workshop.hear()}
  >
    <StrikerArt pendant={workshop.in_hand?.pendant} since={@since}/>
    <span>"Hear it"<KeyCaps keys="h"/></span>
  </button>
}

view ChosenHook() {
  place = "{workshop.hook + 1} of {hook_count}"

  <div class="sliders">
    <Slider
      label="Hook"
      reading={place}
      min="0"
      max={hook_count - 1}
      number={workshop.hook}
      on.slide={workshop.set_hook(value)}
    />
    <span class="reading" aria-hidden="true">{place}</span>
  </div>
  <div class="on-hook">
    <p aria-live="polite">
      if workshop.on_hook is some(Hanging { pendant, links }) {
        "Holds a {pendant.name()}, {notes.name(pitch(pendant))}, on {links} links"
      } else {
        "This hook is bare"
      }
    </p>
    <button
      class="small"
      aria-label="Flick"
      aria-keyshortcuts="f"
      disabled={workshop.on_hook is none}
      on.click={workshop.flick()}
    >
      "Flick"<KeyCaps keys="f"/>
    </button>
  </div>
}

view Slider(label: Str, reading: Str, number: Int, on.slide: Int, ...input) {
  <span aria-hidden="true">{label}</span>
  <input
    type="range"
    aria-label={label}
    aria-valuetext={reading}
    ...
    value={number}
    on.input={on.slide(value)}
  />
}

// These go above the earlier fringes, since a click can add one, which moves down what's below.
view Shifts() {
  <div class="shifts" role="group" aria-label="Whole fringe">
    <span aria-hidden="true">"Whole fringe"</span>
    <Shift direction={:higher}><Icon name={icons.arrow_up}/>"Higher"</Shift>
    <Shift direction={:lower}><Icon name={icons.arrow_down}/>"Lower"</Shift>
  </div>
}

view Shift(direction: Direction, children: view()) {
  <button
    class="small"
    disabled={workshop.plan.shifted(direction) is none}
    on.click={workshop.shift(direction)}
  >
    children()
  </button>
}

view Patterns() {
  <div class="patterns" role="group" aria-label="Ready-made fringes">
    for pattern in Pattern.all {
      <Choice label={pattern.label} note="in raag {pattern.raag.label}" design={pattern.design()}/>
    }
  </div>
}

view SetAside() {
  <div class="patterns set-aside" role="group" aria-label="Your earlier fringes">
    for i, design in saves.set_aside key i {
      <Choice label="Your fringe {i + 1}" note="from before a link" design={design}/>
    }
  </div>
}

view Choice(label: Str, note: Str, design: Design) {
  <button
    aria-label={label}
    aria-pressed={workshop.plan == design}
    on.click={edits.change_to(design)}
  >
    {label}
    <small>{note}</small>
  </button>
}

view Tools() {
  <div class="tools">
    <button
      class="ghost icon"
      aria-label="Undo"
      data-tip="Undo"
      disabled={not edits.history.can_undo()}
      on.click={edits.step(:back)}
    >
      <Icon name={icons.undo_2}/>
    </button>
    <button
      class="ghost icon"
      aria-label="Redo"
      data-tip="Redo"
      disabled={not edits.history.can_redo()}
      on.click={edits.step(:forward)}
    >
      <Icon name={icons.redo_2}/>
    </button>
    <button
      class="ghost small"
      disabled={workshop.plan.is_bare()}
      on.click={edits.change_to(Design.bare(raag: workshop.plan.raag))}
    >
      "Remove all"
    </button>
    <button class="ghost small share" on.click={copy_link()}>
      <Icon name={icons.link}/>"Copy link"
    </button>
  </div>
}

action copy_link() {
  skip if running

  if await Clipboard.write(saves.link_to(workshop.plan)) {
    toasts.show("Copied. Whoever opens the link gets this fringe.", kind: :success)
  } else {
    toasts.show("This browser wouldn't copy the link.", kind: :error)
  }
}
