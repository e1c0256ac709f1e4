// A painted truck, whose fringe of chains rings as it moves.
import widgets/shortcuts
import ./commands
import ./listening_post { ListeningPost }
import ./play_panel { PlayPanel }
import ./stage { Stage }

view Page() {
  var listener = shortcuts.Listener()

  <main
    class="dark"
    on.keydown={if @listener.press(event, commands.all) is some(id) { commands.run(id) }}
  >
    <Stage/>
    <aside>
      <header>
        <h1>"Chains on a Painted Truck"</h1>
        <p>"Every sound here is one piece of metal striking another."</p>
      </header>
      <PlayPanel/>
      <ListeningPost/>
    </aside>
  </main>
}
