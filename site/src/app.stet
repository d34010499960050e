// A jigsaw on a globe: put a planet's continents back into the landmass that they broke from.
import ./views/globe { Globe }

view Page() {
  <main class="game">
    <section class="stage dark">
      <Globe/>
      <h1>"Put the Continents Back"</h1>
    </section>
  </main>
}
