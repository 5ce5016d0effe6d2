// The list to take to the unit: every box that comes out, in the order that she'll meet them.
import widgets/dialog
import ../preview
import ../rules/boxes { Box }
import ../rules/reach
import ../rules/units { Row }
import ../state/chosen
import ../state/current
import ./box_card { Marks }
import ./tryout { Steps }

pub view LiftList(on.close) {
  <Sheet title="Lifting order" on.close={on.close()}>
    for index, row in current.unit.rows { <Lifts row={row} index={index}/> }
  </Sheet>
}

// A sheet to print. It's for the layout that's shown, so it begins with any moves that lead there.
pub view Sheet(title: Str, children: view(), on.close) {
  <dialog.Dialog aria-label={title} on.close={on.close()}>
    <div class="lift-list">
      <header>
        <hgroup><h2>{title}</h2><p>"For {chosen.job.name}"</p></hgroup>
        <button on.click={Window.print()}>"Print"</button>
        <button class="primary" autofocus on.click={on.close()}>"Close"</button>
      </header>
      if not current.plan.moves.is_empty() {
        <section><h3>"Once these moves have been made"</h3><Steps/></section>
      }
      children()
    </div>
  </dialog.Dialog>
}

view Lifts(row: Row, index: Size) {
  lifted =
    reach.lifting_order(current.unit, chosen.job_id, index).map(spot => current.unit.box(spot))

  if lifted.is_empty() { return }
  <RowList name={row.name}>
    for box in lifted {
      needed = box.things.filter(thing => thing.is_starred(chosen.job_id)).map(thing => thing.name)
      <Lift box={box}>
        <b>{box.name}</b>
        if not needed.is_empty() { " for {needed.join(", ")}" }
      </Lift>
    }
  </RowList>
}

pub view RowList(name: Str, children: view()) {
  <section>
    <h3>{name}</h3>
    <ol class="lifts" aria-label={name}>children()</ol>
  </section>
}

// A box's line, which begins with `children`.
pub view Lift(box: Box, children: view()) {
  <li>
    <div class="lift" data-status={preview.status_of(box).name}>
      <span class="what">children()</span>
      <Marks box={box}/>
      <span class="where">
        if box.is_wanted(chosen.job_id) { "Van" } else { "Corridor" }
      </span>
    </div>
  </li>
}
