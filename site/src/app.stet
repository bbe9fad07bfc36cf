import ./board { compose }
import ./coverage { coverings_of }
import ./drawing/patterns { Definitions }
import ./studio
import ./views/figure { Figure }

view Page() {
  <main class="flow light">
    <Definitions library={studio.library}/>
    if studio.room is some(room) {
      coverings = coverings_of(studio.library, room, room.chosen())
      <h1>{room.name}</h1>
      <Figure board={compose(coverings, room.meetings, room.chosen().seed)} coverings={coverings}/>
    }
  </main>
}
