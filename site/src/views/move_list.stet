// The moves that are being tried, in words, beside the outline and on the sheets.
import ../rules/wording
import ../state/current

pub view MoveList() {
  <ol>
    for index, instruction in wording.instructions(current.plan) key index {
      <li>{instruction}</li>
    }
  </ol>
}
