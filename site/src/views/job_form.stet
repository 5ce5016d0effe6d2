// The dialog that names a new job, or renames one.
import unicode
import widgets/dialog
import ../rules/jobs { Job }
import ../state/changes

pub view JobForm(job: Job? = none, on.close) {
  var name: Text = job?.name else ""

  fn save() {
    clean_name: Text = unicode.trim(@name)
    was_made = if job is some(renamed) {
      changes.edit_jobs(:rename(renamed, clean_name))
    } else {
      changes.add_job(clean_name)
    }

    if was_made { on.close() }
  }

  title = if job is none { "Add a job" } else { "Rename this job" }

  <dialog.AlertDialog aria-label={title} on.close={on.close()}>
    <form on.submit={save()}>
      <h2>{title}</h2>
      <label>"Job name" <input autofocus value={edit @name}/></label>
      <footer>
        <button type="button" on.click={on.close()}>"Cancel"</button>
        <button class="primary">"Save"</button>
      </footer>
    </form>
  </dialog.AlertDialog>
}
