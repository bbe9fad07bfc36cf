// The board that's being worked on, with the room's schemes above it.
import icons { Icon }
import widgets/tabs
import ../board { Board, BoardPlan }
import ../coverage { Covering, Finish }
import ../room { Room }
import ../studio
import ./figure { Figure }
import ./finishes { title_of }
import ./hand
import ./neighbors { Neighbors }
import ./running_head { RunningHead }
import ./schemes { Schemes }

pub view Stage(room: Room, scheme_id: Int, plan: BoardPlan, board: Board, on.choose: List<Int>) {
  var shows_joins = false

  fn rearrange() {
    (id, next) = (scheme_id, board.another_seed(plan))
    studio.change_room(it => it.set_seed(id, next))
  }

  <section class="stage" aria-label="Board">
    <Schemes room={room} id={scheme_id}/>
    <tabs.Panel id="schemes" class="paper">
      <RunningHead>
        view heading() {
          <header>
            <hgroup>
              <h2>{room.name}</h2>
              <p>
                "{room.schemes[scheme_id].name} · {studio.units.area_text(board.total_area())} in view, shown in proportion"
              </p>
            </hgroup>
            <p class="project print-only">{studio.project.name}</p>
            <button
              class="ghost small"
              aria-pressed={@shows_joins}
              on.click={@shows_joins = not @shows_joins}
            >
              <Icon name={icons.link}/>"Show joins"
            </button>
            <button class="ghost small" disabled={board.tiles.size < 2} on.click={rearrange()}>
              <Icon name={icons.shuffle}/>"Rearrange"
            </button>
          </header>
        }
        if room.surfaces.is_empty() {
          <p class="empty">"This room has no surfaces yet. Add one, and it will fill the board."</p>
        } else if plan.coverings.is_empty() {
          <p class="empty">
            "This scheme leaves out every surface. Put one back, and it will fill the board."
          </p>
        } else {
          <Figure board={board} coverings={plan.coverings} shows_joins={@shows_joins}>
            view cover(tile) {
              <Target finish={tile.finish} coverings={plan.coverings} on.choose={on.choose(value)}/>
            }
          </Figure>
          <Neighbors board={board} coverings={plan.coverings}/>
        }
      </RunningHead>
    </tabs.Panel>
  </section>
}

// Clicking a tile, or dropping a material on it, changes all the surfaces that it stands for.
view Target(finish: Finish, coverings: List<Covering>, on.choose: List<Int>) {
  live ids = coverings.filter(it => it.finish == finish).map(it => it.surface_id)

  <button
    class="plain target"
    class.lit={hand.is_lit(@ids)}
    aria-label="Change {title_of(finish, coverings)}"
    data-surfaces={hand.attribute_for(@ids)}
    on.click={on.choose(@ids)}
    on.pointerenter={hand.point_at(@ids)}
    on.pointerleave={hand.point_at(none)}
  ></button>
}
