// Where the selected item would be clear, and which way it could point. Working that out takes a
// moment, so it waits for a pause in the editing, and until then there are no hints.
import ../model/body { Face, Spot }
import ../model/design { Design }
import ../model/item { Aim, Item }
import ../model/prospects { Prospects }
import ./editor
import ./selection

const pause = 150ms

pub var clear_spots: List<Spot> = []
pub var clear_aims: List<Aim> = []

// Each task starts again only when something that it depends on changes. So the spots stay put
// while the item is dragged over them, and the aims do while it's aimed.
live surroundings = without(editor.design, selection.item)
live unplaced = selection.item.map(it => Item { ..it, spot: Spot { face: :plus_x } })
live unaimed = selection.item.map(it => Item { ..it, aim: Aim {} })

fn without(take whole: Design, chosen: Item?) -> Design {
  if chosen is some(it) { whole.remove(it.id) }
  whole
}

task find_spots {
  restart on @surroundings, @unplaced

  @clear_spots = []
  await sleep(pause)
  around = Prospects(@surroundings, @unplaced else return)
  for face in Face.all {
    @clear_spots += around.clear_spots(face)
    await sleep(1ms)  // This lets the page answer the pointer between faces.
  }
}

task find_aims {
  restart on @surroundings, @unaimed

  @clear_aims = []
  await sleep(pause)
  @clear_aims = Prospects(@surroundings, @unaimed else return).clear_aims()
}
