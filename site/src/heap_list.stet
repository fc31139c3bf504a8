// Spells out what's in each heap, since a pile is hard to count by eye.
import icons { Icon }
import ./kitchen
import ./meter { HeatMeter, Swatch }
import ./servings { Heap }

pub view HeapList() {
  <section class="heaps" aria-labelledby="heaps-title">
    <h2 id="heaps-title">"On the griddle"</h2>
    for heap in servings.heaps(kitchen.griddle.pieces) key heap.square.name() {
      <HeapCard heap={heap}/>
    }
    <Legend/>
  </section>
}

view Legend() {
  <p class="legend">
    "A piece's number is its size in bites."<br/>
    <span class="tag-raw">"raw"</span>
    <span class="tag-cooked">"cooked"</span>
    <span class="tag-last">"burns next"</span>
    <span class="tag-burned">"burned"</span>
  </p>
}

view HeapCard(heap: Heap) {
  live is_hot = kitchen.griddle.flame.heats(heap.square)

  <div class="heap" class.hot={@is_hot}>
    <div class="place">
      <h3>{heap.square.name()}</h3>
      if @is_hot {
        <span role="img" aria-label="On the heat"><Icon name={icons.flame}/></span>
      }
    </div>
    <ul>
      for i, batch in heap.batches() key i {
        doneness = batch.ingredient.doneness(batch.heat)
        <li>
          <Swatch ingredient={batch.ingredient}/>
          <b>"{batch.bites} {batch.ingredient.name}"</b>
          <HeatMeter ingredient={batch.ingredient} heat={batch.heat}/>
          <small class="is-{doneness.name}">{doneness.name}</small>
        </li>
      }
    </ul>
  </div>
}
