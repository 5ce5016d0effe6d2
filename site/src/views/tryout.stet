// The moves that have been tried so far, as a list to carry out in the real unit.
import ../rules/reach
import ../state/changes
import ../state/chosen
import ../state/current
import ./move_list { MoveList }

pub view Tryout() {
  if current.plan.moves.is_empty() { return }

  before = reach.count(current.plan.start, chosen.job_id)
  now = reach.count(current.plan.unit, chosen.job_id)

  <section class="panel tryout">
    <header>
      <h2>"Trying {current.plan.moves.size.with_noun("move", "moves")}"</h2>
      <span class="badge" class.success={now < before} class.warning={now > before}>
        "{before} → {now} to haul"
      </span>
    </header>
    <MoveList/>
    <footer>
      <button class="primary" on.click={changes.keep_moves()}>"Keep this layout"</button>
      <button on.click={changes.put_back()}>"Put it all back"</button>
    </footer>
  </section>
}
