// The moves that have been tried so far, as a list to carry out in the real unit.
import ../rules/reach
import ../rules/wording
import ../state

pub view Tryout() {
  if state.plan.moves.is_empty() { return }

  before = reach.in_the_way(state.plan.start, state.job).size
  now = reach.in_the_way(state.plan.unit, state.job).size

  <section class="panel tryout">
    <header>
      <h2>"Trying {state.plan.moves.size.with_noun("move", "moves")}"</h2>
      <span class="badge" class.success={now < before} class.warning={now > before}>
        "{before} → {now} to haul"
      </span>
    </header>
    <Steps/>
    <footer>
      <button class="primary" on.click={state.keep_moves()}>"Keep this layout"</button>
      <button on.click={state.put_back()}>"Put it all back"</button>
    </footer>
  </section>
}

pub view Steps() {
  <ol>
    for index, instruction in wording.instructions(state.plan) key index {
      <li>{instruction}</li>
    }
  </ol>
}
