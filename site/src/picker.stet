// The row of gardens, each with how far the player has got in it.
import icons { Icon }
import page
import widgets/tabs
import ./game
import ./records
import ./rules/gardens { Garden }
import ./rules/longest { earns_star }
import ./visiting

pub view GardenPicker() {
  // On a phone the row is wider than the screen. That depends on the width alone, unlike the choice
  // of layout. Only the row is scrolled, and never the page.
  task reveal_tab {
    restart on visiting.garden

    if not Window.matches_media("(width < 52rem)") { return }
    await next_draw()
    row = page.rect("#gardens") else return
    first = page.rect("#gardens [role=tab]") else return
    chosen = page.rect("#gardens [aria-selected=true]") else return
    if row.x <= chosen.x and chosen.x + chosen.width <= row.x + row.width { return }
    left = chosen.x - first.x - (row.width - chosen.width) / 2.0
    Window.scroll("gardens", left.to_int() else return, 0)
  }

  <tabs.Tabs
    id="gardens"
    class="gardens"
    aria-label="Gardens"
    items={Garden.all}
    selected={visiting.garden}
    on.select={game.go_to(value)}
  >
    view label(garden) {
      <span class="title">{garden.title}</span>
      <Badge garden={garden}/>
    }
  </tabs.Tabs>
}

view Badge(garden: Garden) {
  live longest = records.longest_in(garden)

  if not @longest.card.is_complete() {
    <span class="progress">"{@longest.card.hoops}/{@longest.card.hoop_count}"</span>
  } else if earns_star(@longest, garden) {
    <span class="progress star" role="img" aria-label="Made par"><Icon name={icons.star}/></span>
  } else {
    <span class="progress done" role="img" aria-label="Finished"><Icon name={icons.check}/></span>
  }
}
