// A box in the outline.
import icons { Icon }
import ../rules/boxes { Box }
import ../state

pub view BoxCard(box: Box) {
  live status = state.status_of(box)

  <div class="box" data-status={@status.name}>
    <div class="lid">
      <span class="emoji" aria-hidden="true">{box.kind.emoji}</span>
      <span class="name">{box.name}</span>
      <span class="notes">
        <span>{@status.label}</span>
        if box.is_heavy {
          <span class="mark heavy"><Icon name={icons.weight}/>"Heavy"</span>
        }
        if box.is_fragile {
          <span class="mark fragile"><Icon name={icons.wine}/>"Fragile"</span>
        }
      </span>
    </div>
  </div>
}
