// A painted truck, whose fringe of chains rings as it moves.
import widgets/tabs
import widgets/toasts
import widgets/tooltips
import ./commands
import ./decorate_panel { DecoratePanel }
import ./edits
import ./listening_post { ListeningPost }
import ./play_panel { PlayPanel }
import ./rules/collision { Record }
import ./rules/fringe { Fringe }
import ./rules/world { World }
import ./stage { Stage }
import ./workshop
import ./yard

// Nowhere on the page can a collision happen unrecorded, or be recorded without happening.
claim never uses Fringe.step except [World.advance]
claim never uses Record.add except [World.advance, World.strike]

// The striker moves only when it's asked to.
claim never uses World.strike except [workshop.hear]

// A fresh record would number from 0 again, and the synthesizer would take those for repeats.
claim never uses Record.new except [World.new]
claim never uses World.new except [yard.first_world]

// No change of design goes around saving and Undo.
claim never uses workshop.set_design except [edits.keep, edits.reopen]

table Panel | label: Str {
  play      | "Play"
  decorate  | "Decorate"
}

live panel: Panel = if workshop.is_open { :decorate } else { :play }

view Page() {
  <main class="dark" on.keydown={commands.press(event)}>
    <Stage/>
    <aside>
      <header>
        <h1>"Chains on a Painted Truck"</h1>
        <p>"Every sound here is one piece of metal striking another."</p>
      </header>
      <tabs.Tabs
        id="panels"
        aria-label="What to do"
        items={Panel.all}
        selected={@panel}
        on.select={workshop.set_open(value == :decorate)}
      >
        view label(item) { {item.label} }
      </tabs.Tabs>
      <tabs.Panel id="panels">
        match @panel {
          :play => <PlayPanel/>
          :decorate => <DecoratePanel/>
        }
      </tabs.Panel>
      <ListeningPost/>
    </aside>
    <toasts.ToastList/>
    <tooltips.Tooltips/>
  </main>
}
