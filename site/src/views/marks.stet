// A box's Heavy and Fragile marks, in the outline and on the sheets.
import icons { Icon }
import ../rules/boxes { Box }

pub view Marks(box: Box) {
  if box.is_heavy {
    <span class="mark heavy"><Icon name={icons.weight}/>"Heavy"</span>
  }
  if box.is_fragile {
    <span class="mark fragile"><Icon name={icons.wine}/>"Fragile"</span>
  }
}
