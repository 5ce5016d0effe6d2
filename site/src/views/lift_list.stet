// The list to take to the unit: every box that comes out, in the order that she'll meet them.
import widgets/dialog
import ../preview
import ../rules/boxes { Box }
import ../rules/reach
import ../rules/units { Row }
import ../state
import ./box_card { Marks }
import ./tryout { Steps }

pub view LiftList(on.close) {
  <dialog.Dialog aria-label="Lifting order" on.close={on.close()}>
    <div class="lift-list">
      <header>
        <h2>"Lifting order"</h2>
        <button on.click={Window.print()}>"Print"</button>
        <button class="primary" autofocus on.click={on.close()}>"Done"</button>
      </header>
      if not state.plan.moves.is_empty() {
        <section><h3>"Once these moves have been made"</h3><Steps/></section>
      }
      for index, row in state.unit.rows { <Lifts row={row} index={index}/> }
    </div>
  </dialog.Dialog>
}

view Lifts(row: Row, index: Size) {
  lifted = reach.lifting_order(state.unit, state.job, index).map(spot => state.unit.box(spot))

  if lifted.is_empty() { return }
  <section>
    <h3>{row.name}</h3>
    <ol class="lifts" aria-label={row.name}>
      for box in lifted { <li><Lift box={box}/></li> }
    </ol>
  </section>
}

view Lift(box: Box) {
  needed = box.things.filter(thing => thing.is_starred(state.job)).map(thing => thing.name)

  <div class="lift" data-status={preview.status_of(box).name}>
    <span class="what">
      <b>{box.name}</b>
      if not needed.is_empty() { " for {needed.join(", ")}" }
    </span>
    <Marks box={box}/>
    <span class="where">
      if box.is_wanted(state.job) { "Van" } else { "Corridor" }
    </span>
  </div>
}
