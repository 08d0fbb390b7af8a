import browser
import random
import ./art/river { River }
import ./rules/lineup

fn paint(canvas: HTMLCanvasElement) {
  var rng = random.new(Random.bytes(8).load_le64(0))
  packs = lineup.draw_race(lineup.rounds[0], edit rng)
  scene = River(canvas)
  loop {
    now = await Window.next_frame()
    scene.draw(packs, 0, now * 0.06)
  }
}

view Page() {
  <main class="flow">
    <h1>"Judge at the Riverbank"</h1>
    <canvas role="img" aria-label="The river" on.mount={await paint(element)}></canvas>
  </main>
}
