import widgets/dialog
import widgets/shortcuts { Command }
import widgets/toasts
import widgets/tooltips
import ./rules/plans
import ./state/changes
import ./state/chosen
import ./state/current
import ./views/box_form { BoxDialog }
import ./views/job_list { JobList }
import ./views/outline { Outline }
import ./views/side_view { CarriedTag }
import ./views/tally { Tally }
import ./views/tip { Tip }
import ./views/toolbar { Toolbar }
import ./views/tryout { Tryout }

// No handler asks to remove or empty a box, to remove a job, or to replace the whole unit, until
// she has said yes.
claim before plans.Plan.apply(_, change) {
  if change is :remove_box(_) | :empty_box(_, _) { dialog.confirm returned true }
}

claim before plans.Plan.edit_jobs(_, change) {
  if change is :remove(_) { dialog.confirm returned true }
}

claim before changes.replace_plan(_) { dialog.confirm returned true }

// No view saves a plan for itself, and so none gets around the checks, or Undo.
claim never uses current.save except [changes.attempt, changes.restore]

// Nothing is saved but a Plan and the choice of job, and every Plan reads back.
claim never uses Storage.set except [current.save, chosen.save]

type Shortcut = undo | redo

const commands: List<Command<Shortcut>> = [
  Command { id: :undo, label: "Undo", keys: "mod+z" },
  Command { id: :redo, label: "Redo", keys: "mod+shift+z" },
]

var listener = shortcuts.Listener()

fn press(key: KeyEvent) {
  match @listener.press(key, commands) else return {
    :undo => changes.undo()
    :redo => changes.redo()
  }
}

view Page() {
  <div class="page light" on.keydown={press(event)}>
    <header>
      <img src="/icon.svg" alt="" width="52" height="52"/>
      <hgroup>
        <h1>"What's in the Way"</h1>
        <p>"Star what a job needs. Then drag boxes until there's less to lift."</p>
      </hgroup>
      <Toolbar/>
    </header>
    <aside aria-label="What to lift"><Tally/><JobList/><Tip/><Tryout/></aside>
    <main>
      if current.is_unreadable {
        <div class="alert warning">
          <p>"Your saved unit couldn't be read, so this is the sample."</p>
          <p>"To get what was saved, open “My unit” and choose “Download the unreadable save”."</p>
        </div>
      }
      <Outline/>
    </main>
    <CarriedTag/>
    <BoxDialog/>
    <dialog.ConfirmDialog/>
    <tooltips.Tooltips/>
    <toasts.ToastList/>
  </div>
}
