import json
import test_tabs { BrowserTab, css, open_tab }
import ../model/body { Spot }
import ../model/design { Design, design_of }
import ../model/item { Item }
import ./inspector { verdict }

with test_tabs

pub const mast = Item {
  ..Item(7, "Mast", :box),
  spot: Spot { face: :plus_y, right: 170, up: 410 },
  width: 20,
  length: 20,
  height: 600,
}

pub fn open_on(saved: Design) -> BrowserTab {
  tab = open_tab("/")
  tab.store(:local, "satellite", json.encode(saved))
  tab
}

const rows = css("tbody tr")

test "a wing that strikes an item between the listed angles is a conflict" {
  tab = open_on(design_of([mast]))
  expect verdict(tab) == "1 conflict"
  expect tab.texts(rows) == ["Mast +Y collides with +Y wing Turning 65° to 70°"]
}
