// The list to take to the unit: every box that comes out, in the order that she'll meet them.
import ../rules/reach
import ../rules/units { Row }
import ../state/chosen
import ../state/current
import ./sheet { Lift, RowList, Sheet }

pub view LiftList(on.close) {
  <Sheet title="Lifting order" on.close={on.close()}>
    for index, row in current.unit.rows { <Lifts row={row} index={index}/> }
  </Sheet>
}

view Lifts(row: Row, index: Size) {
  lifted =
    reach.lifting_order(current.unit, chosen.job_id, index).map(spot => current.unit.box(spot))

  if lifted.is_empty() { return }
  <RowList name={row.name}>
    for box in lifted {
      needed = box.things.filter(thing => thing.is_starred(chosen.job_id)).map(thing => thing.name)
      <Lift box={box}>
        <b>{box.name}</b>
        if not needed.is_empty() { " for {needed.join(", ")}" }
      </Lift>
    }
  </RowList>
}
