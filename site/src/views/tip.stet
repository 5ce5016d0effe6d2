import icons { Icon }
import ../rules/advice
import ../rules/wording
import ../state/changes
import ../state/chosen
import ../state/current

pub view Tip() {
  live suggestion = advice.suggest(current.unit, chosen.job_id)

  found = @suggestion else return

  <section class="panel tip">
    <h2><Icon name={icons.lightbulb}/>" Get it down to {found.count}"</h2>
    <p>{wording.instruction(current.unit, found.move)}</p>
    <button on.click={changes.make(found.move)}>"Try it"</button>
  </section>
}
