// The sheet for loading back: where each box that came out goes, so that there's less to haul next.
import ../rules/loading
import ../rules/reach
import ../rules/units { Row, Unit }
import ../rules/wording
import ../state/chosen
import ../state/current
import ../state/questions
import ./sheet { Lift, RowList, Sheet }
import ./side_view { StillView }

pub view LoadBack(on.close) {
  live after = current.plan.loaded(chosen.job_id)

  <Sheet title="Load back" on.close={on.close()}>
    <div class="promises">
      <Promise label="When the van returns" job={chosen.job_id} after={@after}/>
      if current.plan.jobs.next_after(chosen.job_id) is some(next) {
        <Promise label={next.name} job={next.id} after={@after}/>
      }
    </div>
    <small class="muted">
      "Carry them in this order. Stacks count from the door, and boxes from the top."
    </small>
    for index, row in current.unit.rows { <Refill row={row} index={index} after={@after}/> }
    if @after == current.unit {
      <p class="as-it-was">"Put everything back as it was."</p>
    } else {
      <button class="primary" on.click={if await questions.load_back() { await on.close() }}>
        "I've loaded it this way"
      </button>
    }
  </Sheet>
}

view Promise(label: Str, job: Int, after: Unit) {
  (now, then) = (reach.count(current.unit, job), reach.count(after, job))

  <p>"{label}: {now} → {then}"</p>
}

view Refill(row: Row, index: Size, after: Unit) {
  live placings = loading.placings(current.unit, after, chosen.job_id, index)
  live names = wording.placed_names(current.unit, @placings)

  if @placings.is_empty() { return }
  <div class="refill">
    <RowList name={row.name}>
      for at, placing in @placings key at {
        <Lift box={placing.box}>
          <b>{@names[at]}</b>" "<span class="new-place">"to {wording.spot_name(placing.to)}"</span>
        </Lift>
      }
    </RowList>
    <StillView unit={after} index={index} label="Side view of {row.name}, loaded back"/>
  </div>
}
