// The count of boxes in the way, and the heap that they'd make in the corridor.
import ../preview
import ../rules/reach
import ../rules/wording
import ../state/changes
import ../state/chosen
import ./lift_list { LiftList }
import ./load_back { LoadBack }

const largest_heap = 28

pub view Tally() {
  var shows_list = false
  var shows_loading = false

  live hauled = reach.in_the_way(preview.unit, chosen.job_id).map(spot => preview.unit.box(spot))
  live wanted_count = reach.wanted(preview.unit, chosen.job_id).size

  <section class="panel tally" class.is-clear={@hauled.is_empty()}>
    <p class="headline" role="status">
      <strong id="count">"{@hauled.size}"</strong>
      <span>
        if @hauled.size == 1 { " box" } else { " boxes" } " to haul into the corridor"
      </span>
    </p>
    <div class="corridor" aria-hidden="true">
      for box in @hauled.first_items(largest_heap) {
        <span title={box.name}>{box.kind.emoji}</span>
      }
      if @hauled.size > largest_heap { <b>"and {@hauled.size - largest_heap} more"</b> }
      if @hauled.is_empty() { <em>"The corridor stays empty ☀️"</em> }
    </div>
    if preview.crush is some(crush) {
      <p class="summary refused" role="alert">"Not there. {wording.refusal(crush)}"</p>
    } else {
      heavy_count = @hauled.count(box => box.is_heavy)
      <p class="summary">{summary(@wanted_count, @hauled.size, heavy_count)}</p>
    }
    <footer>
      <button class="small" disabled={@wanted_count == 0} on.click={@shows_list = true}>
        "Lifting order"
      </button>
      <button class="small" disabled={@wanted_count == 0} on.click={@shows_loading = true}>
        "Load back"
      </button>
      <button
        class="small"
        disabled={@wanted_count == 0}
        on.click={changes.apply(:clear_stars(chosen.job_id))}
      >
        "Clear the stars"
      </button>
    </footer>
  </section>
  if @shows_list { <LiftList on.close={@shows_list = false}/> }
  if @shows_loading { <LoadBack on.close={@shows_loading = false}/> }
}

fn summary(wanted: Int, hauled: Int, heavy: Int) -> Text {
  if wanted == 0 {
    return "Star a box, or a thing inside one, to see what's in its way."
  }

  for_the_job = "{wanted.with_noun("box", "boxes")} for the job"
  if hauled == 0 { return "Nothing blocks the {for_the_job}." }
  weight = match heavy {
    0 => "Nothing heavy."
    1 => "1 is heavy."
    else => "{heavy} are heavy."
  }

  "{weight} With the {for_the_job}, that's {wanted + hauled} to lift."
}
