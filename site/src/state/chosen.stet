// The job whose stars are shown. Each tab has its own choice, and a new tab starts with the latest.
import ./current

// The last id that was asked for. Its job may have gone, or there may be none yet.
var requested_id = (Storage.get(:session, "job") else Storage.get(:local, "job"))?.to_int()

pub live job =
  current.plan.jobs.list.first_where(it => it.id == @requested_id) else current.plan.jobs.list[0]

// What reads only this isn't worked out again when the job is renamed.
pub live job_id = @job.id

pub fn choose(id: Int) { @requested_id = id }

// The first job takes the place of one that has gone, and stays chosen if it's then moved.
task keep_choice {
  restart on @job_id, @requested_id

  @requested_id = @job_id
  save(@job_id)
}

fn save(id: Int) {
  claim before Storage.set(_, key, _) { key == "job" }

  _ = Storage.set(:session, "job", "{id}")
  _ = Storage.set(:local, "job", "{id}")
}
