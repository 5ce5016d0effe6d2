// Backups, and starting over.
import browser
import json
import storage
import uploads
import widgets/dialog
import ../rules/plans { Plan }
import ../rules/sample
import ../state/current
import ../state/questions
import ../state/unreadable

pub view UnitDialog(on.close) {
  var is_bad_file = false

  action restore(file: File) {
    restart if running

    found = Plan.from_text(await Files.read_text(file) else "")
    @is_bad_file = found is none
    replace_with(found else return, "Open this backup?")
  }

  action replace_with(plan: Plan, question: Text) {
    skip if running

    if await questions.replace_plan(plan, question) { await on.close() }
  }

  <dialog.Dialog aria-label="My unit" on.close={on.close()}>
    <div class="choices">
      <h2>"My unit"</h2>
      <p>"{contents()} It's saved only in this browser, so keep a backup."</p>
      <button
        on.click={Files.download(File([json.encode(current.plan.saved())], "storage-unit.json"))}
      >
        "Download a backup"
      </button>
      <uploads.FileButton
        accept=".json"
        multiple={false}
        on.files={for file in value { restore(file) }}
      >
        "Open a backup"
      </uploads.FileButton>
      <button on.click={replace_with(Plan(sample.empty_unit()), "Start an empty unit?")}>
        "Start empty"
      </button>
      <button on.click={replace_with(sample.plan(), "Load the sample?")}>"Load the sample"</button>
      <UnreadableSaves/>
      if @is_bad_file {
        <p class="alert danger" role="alert">"That file isn't a backup of a unit."</p>
      }
      <button class="primary" autofocus on.click={on.close()}>"Done"</button>
    </div>
  </dialog.Dialog>
}

view UnreadableSaves() {
  var texts = unreadable.saves()

  live other_tabs = storage.watch("plan", on.outside_change: @texts = unreadable.saves())

  for age, text in @texts key age {
    <button class="unreadable" on.click={Files.download(File([text], "unreadable-save.txt"))}>
      if age == 0 {
        "Download the unreadable save"
      } else {
        "Download earlier unreadable save {age}"
      }
    </button>
  }
}

fn contents() -> Text {
  boxes = current.unit.boxes()
  things: Int = boxes.sum(box => box.things.size)
  "It holds {things.with_noun("thing", "things")} in {boxes.size.with_noun("box", "boxes")}."
}
