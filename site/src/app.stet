// Inside Out Umbrellas: draw between round mirrors, and watch each stroke repeat into lace.
import icons { Icon }
import ./layers
import ./panel { Panel }
import ./stage { Stage }

view Page() {
  <div class="app dark">
    <header>
      <h1><Icon name={icons.umbrella}/><span>"Inside Out Umbrellas"</span></h1>
    </header>
    <Panel/>
    <main>
      <Stage/>
      <p id="tally" aria-busy={not layers.progress.is_done}>
        {layers.progress.copies.with_noun("reflection", "reflections")}
      </p>
    </main>
  </div>
}
