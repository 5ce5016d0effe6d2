// A row as it looks from the side, with the door on the left. Whatever a pointer can do here, the
// keys can do in the outline.
import icons { Icon }
import ../carrying
import ../preview
import ../rules/boxes { Box }
import ../rules/elevation
import ../rules/reach { Status }
import ../rules/units { Row, Spot, Unit }
import ../state/chosen
import ../state/current
import ../state/open_box

pub view SideView(row: Row, index: Size) {
  // A box that's dragged away stays here unseen, since a finger's events go to what it first
  // touched. Keeping the boxes in one order lets them glide.
  live boxes = with_arrivals(row.boxes(), preview.unit.rows.get(index)?.boxes() else [])

  <Room
    unit={current.unit}
    id="side-view-{index}"
    aria-label="Side view of {row.name}"
    on.touchmove={if carrying.drag.is_lifted { event.prevent_default() }}
  >
    for box in @boxes { <MovableBlock box={box} row={index}/> }
  </Room>
}

// A row of some other layout, which is only to look at.
pub view StillView(unit: Unit, index: Size, label: Str) {
  live statuses = reach.statuses(unit, chosen.job_id)

  <Room unit={unit} aria-label={label}>
    for spot in unit.spots().filter(spot => spot.row == index) key spot {
      box = unit.box(spot)
      <Block
        box={box}
        spot={spot}
        height={unit.height(spot.bay())}
        columns={elevation.columns(unit, index)}
        status={@statuses.get(box.id) else :clear}
      />
    }
  </Room>
}

view Room(unit: Unit, id: HtmlName? = none, children: view(), ...div) {
  <div class="room" role="img" ...>
    <span class="door">"Door"</span>
    <div class="space" id={id} style.height="{elevation.height(unit)}px">children()</div>
  </div>
}

fn with_arrivals(here: List<Box>, previewed: [Box]) -> List<Box> {
  (here + previewed.filter(box => not here.any(it => it.id == box.id))).sorted_by(box => box.id)
}

view MovableBlock(box: Box, row: Size) {
  spot = preview.spot_of(box) else return

  <Block
    box={box}
    spot={spot}
    height={preview.unit.height(spot.bay())}
    columns={elevation.columns(current.unit, spot.row)}
    status={preview.status_of(box)}
    class="movable"
    class.away={spot.row != row}
    class.held={carrying.held == box.id}
    class.refused={preview.is_in_crush(box)}
    class.open={open_box.id == box.id}
    on.pointerdown={carrying.drag.begin(box.id, event.handle)}
    on.click={open_box.show(box.id)}
  />
}

view Block(box: Box, spot: Spot, height: Size, columns: Int, status: Status, ...div) {
  width = 100.0 / F64(columns)
  below = height - 1 - spot.level

  <div
    class="block"
    role="presentation"
    title={box.name}
    data-status={status.name}
    style.left="{F64(spot.depth) * width}%"
    style.width="{width * elevation.box_share}%"
    style.bottom="{below * elevation.box_height}px"
    style.height="{elevation.box_height - 1}px"
    ...
  >
    if box.is_wanted(chosen.job_id) { <span class="star"><Icon name={icons.star}/></span> }
    <span class="picture">{box.kind.emoji}</span>
    if box.is_heavy or box.is_fragile {
      <span class="marks">
        if box.is_heavy { <Icon name={icons.weight}/> }
        if box.is_fragile { <span class="fragile"><Icon name={icons.wine}/></span> }
      </span>
    }
  </div>
}

// The name of the box that's being carried, beside the pointer.
pub view CarriedTag() {
  box = current.unit.box(current.unit.find(carrying.held else return) else return)

  <div
    class="tag"
    class.refused={preview.crush is not none}
    style.left="{carrying.drag.pointer.x}px"
    style.top="{carrying.drag.pointer.y}px"
  >
    "{box.kind.emoji} {box.name}"
    if preview.crush is not none { " can't go here" }
  </div>
}
