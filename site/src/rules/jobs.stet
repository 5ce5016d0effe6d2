// The list of jobs. Their stars are kept on the boxes and things, and so go wherever those do.
import unicode
import ./ids { has_repeats, unused_id }
import ./names { name_key }

// The id of the job that a unit starts with.
pub const first_job = 1

pub data Job { key id: Int, name: Text }

pub type Jobs { pub readonly list: List<Job> }
  claim @list.size > 0 and @list.all_distinct(job => job.id)

pub fn Jobs.new() -> Jobs { Jobs { list: [Job { id: first_job, name: "Next job" }] } }

pub fn Jobs.from_list(take list: List<Job>) -> Jobs? {
  claim (result is none) == (list.is_empty() or not list.all_distinct(job => job.id))
  claim if result is some(jobs) { jobs.list == list }

  if list.is_empty() or has_repeats(list.map(job => job.id)) { return none }
  Jobs { list }
}

// The job to load back for. It's the first of the others, even if that's earlier in the list.
pub fn Jobs.next_after(self, id: Int) -> Job? { @list.first_where(job => job.id != id) }

pub fn Jobs.unused_id(self) -> Int {
  claim every job in @list { job.id != result }

  unused_id(@list.map(job => job.id), first_job)
}

// Ids are used again, so an edit gives the whole job, as she saw it.
pub type JobEdit =
  | add(name: Text)
  | rename(Job, name: Text)
  | move_earlier(Job)
  | move_later(Job)
  | remove(Job)

pub type JobRefusal = blank_name | name_taken(by: Job) | only_job | no_such_job

pub fn Jobs.edited(self, change: JobEdit) -> Jobs {
  // A new job goes last, and no edit alters another job or puts the others out of order.
  claim if succeeds and change is :add(name) {
    result.list == @list + [Job { id: @unused_id(), name }]
  }

  claim if succeeds and change is :rename(job, name) {
    @list.find(job) is some(at) and result.list == @list.with_item_at(at, Job { ..job, name })
  }

  claim if succeeds and change is :remove(job) {
    @list.find(job) is some(at) and result.list == @list.without(at)
  }

  claim if succeeds and change is :move_earlier(job) {
    @list.find(job) is some(at) and is_swapped(@list, result.list, at, max(at - 1, 0))
  }

  claim if succeeds and change is :move_later(job) {
    @list.find(job) is some(at) and is_swapped(@list, result.list, at, min(at + 1, @list.size - 1))
  }

  // It's refused only for a blank or shared name, for the only job, or for one that has gone.
  claim succeeds == match change {
    :add(name) => is_free(@list, name, @unused_id())
    :rename(job, name) => @list.has(job) and is_free(@list, name, job.id)
    :move_earlier(job) | :move_later(job) => @list.has(job)
    :remove(job) => @list.has(job) and @list.size > 1
  }

  var list = @list
  match change {
    :add(name) => list.push(@named(@unused_id(), name))
    :rename(job, name) => {
      at = @position(job)
      list[at] = @named(job.id, name)
    }
    :move_earlier(job) => {
      at = @position(job)
      if at > 0 { list.swap(at, at - 1) }
    }
    :move_later(job) => {
      at = @position(job)
      if at + 1 < list.size { list.swap(at, at + 1) }
    }
    :remove(job) => {
      at = @position(job)
      if list.size == 1 { fail JobRefusal.only_job }
      list.remove(at)
    }
  }

  Jobs { list }
}

fn Jobs.position(self, job: Job) -> Int { @list.find(job) else fail JobRefusal.no_such_job }

fn Jobs.named(self, id: Int, name: Str) -> Job {
  if unicode.trim(name).is_empty() { fail JobRefusal.blank_name }
  if @list.first_where(job => job.id != id and name_key(job.name) == name_key(name))
      is some(other) {
    fail JobRefusal.name_taken(other)
  }

  Job { id, name }
}

// Whether the job with this id may have this name.
spec fn is_free(list: [Job], name: Str, id: Int) -> Bool {
  not unicode.trim(name).is_empty()
    and every job in list { job.id == id or name_key(job.name) != name_key(name) }
}

spec fn is_swapped(before: [Job], after: [Job], a: Int, b: Int) -> Bool {
  after == before.with_item_at(a, before[b]).with_item_at(b, before[a])
}
