// The sheet for loading back: where each box that came out goes, so that there's less to haul next.
import ../rules/loading
import ../rules/reach
import ../rules/units { Row, Unit }
import ../rules/wording
import ../state
import ./lift_list { Lift, RowList, Sheet }
import ./side_view { StillView }

pub view LoadBack(on.close) {
  live after = state.plan.loaded(state.job)

  <Sheet title="Load back" on.close={on.close()}>
    <div class="promises">
      <Promise label="When the van returns" job={state.job} after={@after}/>
      if state.plan.jobs.next_after(state.job) is some(next) {
        <Promise label={next.name} job={next.id} after={@after}/>
      }
    </div>
    <small class="muted">
      "Carry them in this order. Stacks count from the door, and boxes from the top."
    </small>
    for index, row in state.unit.rows { <Refill row={row} index={index} after={@after}/> }
    if @after == state.unit {
      <p class="as-it-was">"Put everything back as it was."</p>
    } else {
      <button class="primary" on.click={if await state.load_back() { await on.close() }}>
        "I've loaded it this way"
      </button>
    }
  </Sheet>
}

view Promise(label: Str, job: Int, after: Unit) {
  (now, then) = (reach.in_the_way(state.unit, job).size, reach.in_the_way(after, job).size)

  <p>"{label}: {now} → {then}"</p>
}

view Refill(row: Row, index: Size, after: Unit) {
  live placings = loading.placings(state.unit, after, state.job, index)
  live names = wording.placed_names(state.unit, @placings)

  if @placings.is_empty() { return }
  <div class="refill">
    <RowList name={row.name}>
      for at, placing in @placings key at {
        <Lift box={placing.box}>
          <b>{@names[at]}</b>" "<span class="new-place">"to {wording.spot_name(placing.to)}"</span>
        </Lift>
      }
    </RowList>
    <StillView unit={after} index={index} label="Side view of {row.name}, loaded back"/>
  </div>
}
