// The jobs in their order, each with its count.
import icons { Icon }
import widgets/menus
import ../preview
import ../rules/jobs { Job }
import ../rules/reach
import ../state/changes
import ../state/chosen
import ../state/current
import ../state/questions
import ./job_form { JobForm }

pub view JobList() {
  var is_adding = false
  var renaming: Job? = none

  <section class="panel jobs" aria-label="Jobs">
    <header>
      <h2>"Jobs"</h2>
      <button class="small ghost" aria-label="Add a job" on.click={@is_adding = true}>
        <Icon name={icons.plus}/><span class="wide-only">"Add a job"</span>
      </button>
    </header>
    <ol>
      for job in current.plan.jobs.list { <JobItem job={job} on.rename={@renaming = job}/> }
    </ol>
  </section>
  if @is_adding { <JobForm on.close={@is_adding = false}/> }
  if @renaming is some(job) {
    <JobForm key={job.id} job={job} on.close={@renaming = none}/>
  }
}

view JobItem(job: Job, on.rename) {
  live count = reach.count(preview.unit, job.id)
  live is_chosen = job.id == chosen.job_id
  live list = current.plan.jobs.list

  <li class.chosen={@is_chosen}>
    <button
      class="plain job"
      aria-label={job.name}
      aria-describedby="job-count-{job.id}"
      aria-pressed={@is_chosen}
      on.click={chosen.choose(job.id)}
    >
      <span class="job-name">{job.name}</span>
      <span class="job-count" class.is-clear={@count == 0} id="job-count-{job.id}">
        <b>"{@count}"</b><span class="wide-only">" to haul"</span>
      </span>
    </button>
    <menus.Menu
      class="small ghost icon"
      aria-label="Edit the job {job.name}"
      data-tip="Rename, move or remove"
    >
      view label() { <Icon name={icons.pencil}/> }
      <menus.MenuItem on.click={on.rename()}>"Rename…"</menus.MenuItem>
      <menus.MenuItem
        disabled={@list.first() == job}
        on.click={changes.edit_jobs(:move_earlier(job))}
      >
        "Move earlier"
      </menus.MenuItem>
      <menus.MenuItem disabled={@list.last() == job} on.click={changes.edit_jobs(:move_later(job))}>
        "Move later"
      </menus.MenuItem>
      <menus.MenuItem disabled={@list.size == 1} on.click={questions.remove_job(job)}>
        "Remove…"
      </menus.MenuItem>
    </menus.Menu>
  </li>
}
