// The jobs in their order, each with its count.
import ../preview
import ../rules/jobs { Job }
import ../rules/reach
import ../state

pub view JobList() {
  <section class="panel jobs" aria-label="Jobs">
    <header><h2>"Jobs"</h2></header>
    <ol>
      for job in state.plan.jobs.list { <JobItem job={job}/> }
    </ol>
  </section>
}

view JobItem(job: Job) {
  live count = reach.in_the_way(preview.unit, job.id).size
  live is_chosen = job.id == state.job

  <li class.chosen={@is_chosen}>
    <button
      class="plain job"
      aria-label={job.name}
      aria-describedby="job-count-{job.id}"
      aria-pressed={@is_chosen}
      on.click={state.choose(job.id)}
    >
      <span class="job-name">{job.name}</span>
      <span class="job-count" class.is-clear={@count == 0} id="job-count-{job.id}">
        <b>"{@count}"</b><span class="wide-only">" to haul"</span>
      </span>
    </button>
  </li>
}
