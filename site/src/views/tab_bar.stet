// Tabs that may not fit their bar. A few wrap on to more lines. More than that stay in one row that
// scrolls, with the selected one always in sight, and a menu lists them all.
import icons { Icon }
import widgets/menus
import widgets/tabs

const most_to_wrap = 5

// `noun` is what the tabs stand for, as in "rooms".
pub view TabBar(
  id: HtmlName,
  noun: Str,
  items: List<Int>,
  selected: Int,
  label: view(Int),
  on.select: Int,
  ...div,
) {
  is_crowded = items.size > most_to_wrap

  <div class="tab-bar" class.crowded={is_crowded}>
    <tabs.Tabs
      id={id}
      items={items}
      selected={selected}
      label={label}
      on.select={on.select(value)}
      ...
    />
    if is_crowded {
      <menus.Menu class="small">
        view label() {
          "All {items.size} {noun}" <Icon name={icons.chevron_down}/>
        }
        for item in items {
          <menus.RadioItem checked={item == selected} on.click={on.select(item)}>
            label(item)
          </menus.RadioItem>
        }
      </menus.Menu>
    }
  </div>
}
