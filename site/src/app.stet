// A painted truck, whose fringe of chains rings as it moves.
import ./stage { Stage }

view Page() {
  <main class="dark"><Stage/></main>
}
