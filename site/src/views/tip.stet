import icons { Icon }
import ../rules/advice
import ../rules/wording
import ../state

pub view Tip() {
  live suggestion = advice.suggest(state.unit, state.job)

  found = @suggestion else return

  <section class="panel tip">
    <h2><Icon name={icons.lightbulb}/>" Get it down to {found.count}"</h2>
    <p>{wording.instruction(state.unit, found.move)}</p>
    <button on.click={state.make(found.move)}>"Try it"</button>
  </section>
}
