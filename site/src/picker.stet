// The row of gardens, each with how far the player has got in it.
import icons { Icon }
import widgets/tabs
import ./game
import ./records
import ./rules/gardens { Garden }
import ./rules/longest { earns_star }

pub view GardenPicker() {
  <tabs.Tabs
    id="gardens"
    class="gardens"
    aria-label="Gardens"
    items={Garden.all}
    selected={game.garden}
    on.select={game.go_to(value)}
  >
    view label(garden) {
      <span class="title">{garden.title}</span>
      <Badge garden={garden}/>
    }
  </tabs.Tabs>
}

view Badge(garden: Garden) {
  live longest = records.longest_in(garden)

  if not @longest.card.is_complete() {
    <span class="progress">"{@longest.card.hoops}/{@longest.card.hoop_count}"</span>
  } else if earns_star(@longest, garden) {
    <span class="progress star" role="img" aria-label="Made par"><Icon name={icons.star}/></span>
  } else {
    <span class="progress done" role="img" aria-label="Finished"><Icon name={icons.check}/></span>
  }
}
