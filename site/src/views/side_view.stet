// A row as it looks from the side, with the door on the left. Whatever a pointer can do here, the
// keys can do in the outline.
import icons { Icon }
import ../carrying
import ../preview
import ../rules/boxes { Box }
import ../rules/elevation
import ../rules/units { Row }
import ../state

pub view SideView(row: Row, index: Size) {
  // A box that's dragged away stays here unseen, since a finger's events go to what it first
  // touched. Keeping the boxes in one order lets them glide.
  live boxes = with_arrivals(row.boxes(), preview.unit.rows.get(index)?.boxes() else [])

  <div
    class="room"
    role="img"
    aria-label="Side view of {row.name}"
    on.touchmove={if carrying.drag.is_lifted { event.prevent_default() }}
  >
    <span class="door">"Door"</span>
    <div class="space" id="side-view-{index}" style.height="{elevation.height(state.unit)}px">
      for box in @boxes { <Block box={box} row={index}/> }
    </div>
  </div>
}

fn with_arrivals(here: List<Box>, previewed: [Box]) -> List<Box> {
  (here + previewed.filter(box => not here.any(it => it.id == box.id))).sorted_by(box => box.id)
}

view Block(box: Box, row: Size) {
  spot = preview.spot_of(box) else return
  width = 100.0 / F64(elevation.columns(state.unit, spot.row))
  below = preview.unit.height(spot.bay()) - 1 - spot.level
  is_held = carrying.held == box.id

  <div
    class="block"
    role="presentation"
    class.away={spot.row != row}
    class.held={is_held}
    class.refused={preview.is_in_crush(box)}
    class.open={state.open_box == box.id}
    title={box.name}
    data-status={preview.status_of(box).name}
    style.left="{F64(spot.depth) * width}%"
    style.width="{width * elevation.box_share}%"
    style.bottom="{below * elevation.box_height}px"
    style.height="{elevation.box_height - 1}px"
    on.pointerdown={carrying.drag.begin(box.id, event.handle)}
    on.click={state.show_box(box.id)}
  >
    if box.is_wanted(state.job) { <span class="star"><Icon name={icons.star}/></span> }
    <span class="picture">{box.kind.emoji}</span>
    if box.is_heavy or box.is_fragile {
      <span class="marks">
        if box.is_heavy { <Icon name={icons.weight}/> }
        if box.is_fragile { <span class="fragile"><Icon name={icons.wine}/></span> }
      </span>
    }
  </div>
}

// The name of the box that's being carried, beside the pointer.
pub view CarriedTag() {
  box = state.unit.box(state.unit.find(carrying.held else return) else return)

  <div
    class="tag"
    class.refused={preview.crush is not none}
    style.left="{carrying.drag.pointer.x}px"
    style.top="{carrying.drag.pointer.y}px"
  >
    "{box.kind.emoji} {box.name}"
    if preview.crush is not none { " can't go here" }
  </div>
}
