fn called(names: [Str]) -> Jobs {
  var jobs = Jobs()
  for name in names { jobs = jobs.edited(:add(name)) }
  jobs
}

fn names_after(jobs: Jobs, change: JobEdit) -> Text {
  jobs.edited(change).list.map(job => job.name).join(", ")
}

test "a job is added last, renamed, moved or removed, and the others keep their order" {
  jobs = called(["Gala", "Fair"])
  [next, gala, fair] = jobs.list else panic("three jobs")
  expect names_after(jobs, :add("Ball")) == "Next job, Gala, Fair, Ball"
  expect names_after(jobs, :rename(gala, "Ball")) == "Next job, Ball, Fair"
  expect names_after(jobs, :move_earlier(fair)) == "Next job, Fair, Gala"
  expect names_after(jobs, :move_later(next)) == "Gala, Next job, Fair"
  expect names_after(jobs, :remove(gala)) == "Next job, Fair"
  expect jobs.edited(:move_earlier(next)) == jobs and jobs.edited(:move_later(fair)) == jobs
}

test "a blank or shared name is refused, but a job may respell its own" {
  jobs = called(["Jo's barn"])
  [next, barn] = jobs.list else panic("two jobs")
  for name in ["", " ", "\u{a0}\u{3000}"] {
    expect jobs.edited(:add(name)) fails JobRefusal.blank_name
    expect jobs.edited(:rename(barn, name)) fails JobRefusal.blank_name
  }

  for name in ["jo's  BARN", "Jo’s\u{a0}barn", `Jo"s barn`] {
    expect jobs.edited(:add(name)) fails JobRefusal.name_taken(_)
    expect jobs.edited(:rename(next, name)) fails JobRefusal.name_taken(_)
    expect names_after(jobs, :rename(barn, name)) == "Next job, {name}"
  }
}

test "the only job stays, and an edit doesn't reach another job that has taken the id" {
  expect Jobs().edited(:remove(Jobs().list[0])) fails JobRefusal.only_job
  gala = called(["Gala"]).list[1]
  change = each(JobEdit.remove(gala), JobEdit.rename(gala, "Ball"), JobEdit.move_earlier(gala))
  expect called(["Fair"]).edited(change) fails JobRefusal.no_such_job
}
