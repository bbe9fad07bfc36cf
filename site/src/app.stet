import ./catalog { Block }
import ./drawing/patterns { Sample }

view Page() {
  <main class="row">
    for block in Block.all {
      <figure style.width="200px">
        <Sample number={Int(block)} look={block.material().look}/>{block.label}
      </figure>
    }
  </main>
}
