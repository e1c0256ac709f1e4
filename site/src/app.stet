// A painted truck, whose fringe of chains rings as it moves.
import ./listening_post { ListeningPost }
import ./stage { Stage }

view Page() {
  <main class="dark">
    <Stage/>
    <aside>
      <header>
        <h1>"Chains on a Painted Truck"</h1>
        <p>"Every sound here is one piece of metal striking another."</p>
      </header>
      <ListeningPost/>
    </aside>
  </main>
}
