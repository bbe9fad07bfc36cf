// Says how many of a board's neighbors are side by side, and lists the ones that aren't.
import icons { Icon }
import ../board { Board }
import ../coverage { Covering }
import ./finishes { Chip, title_of }

// A client copy has only the list.
pub view Neighbors(board: Board, coverings: List<Covering>, is_client_copy: Bool = false) {
  if is_client_copy and board.apart.is_empty() { return }

  pairs = board.together.size + board.apart.size

  <div class="neighbors">
    if pairs == 0 {
      <p>"No two of these materials are noted as meeting."</p>
    } else if board.apart.is_empty() {
      <p>
        <Icon name={icons.link}/>
        "Materials that meet in the room are side by side: {pairs} of {pairs.with_noun("pair", "pairs")}."
      </p>
    } else {
      <p class="has-apart">
        <Icon name={icons.unlink}/>
        if not is_client_copy {
          "{board.together.size} of {pairs.with_noun("pair", "pairs")} side by side. "
        }
        "These meet in the room, but not on the board:"
      </p>
      <ul>
        for pair in board.apart key (pair.first.finish, pair.second.finish) {
          <li>
            <span class="two">
              <Chip finish={pair.first.finish}/><Chip finish={pair.second.finish}/>
            </span>
            "{title_of(pair.first.finish, coverings)} and {title_of(pair.second.finish, coverings)}"
          </li>
        }
      </ul>
    }
  </div>
}
