// A jigsaw on a globe: put a planet's continents back into the landmass that they broke from.
import ./state/puzzle
import ./views/globe { Globe }

view Page() {
  <main class="game">
    <section class="stage dark">
      <Globe/>
      <h1>"Put the Continents Back"</h1>
      <p class="coach" role="status">
        {puzzle.news else "Drag a continent to slide it. Drag the ocean to roll the globe."}
      </p>
    </section>
  </main>
}
