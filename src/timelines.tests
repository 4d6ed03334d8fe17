import ./steps { Action }

// Ways to work at a long-lived transaction, each of which leaves "desk" open.
type Job =
  | commit_part
  | hand_over
  | drop
  | split_and_commit
  | split_and_leave_open
  | split_and_join
  | begin_and_join
  | join_to_another

fn Job.steps(self, job: Str) -> List<(Name, Action)> {
  part = Set.of([1])
  split = Action.split(part, job, "ann")
  match self {
    :commit_part => [("desk", :commit_part(part))]
    :hand_over => [("desk", :hand_over("ann", part))]
    :drop => [("desk", :drop(part))]
    :split_and_commit => [("desk", split), (job, :commit)]
    :split_and_leave_open => [("desk", split)]
    :split_and_join => [("desk", split), ("desk", :join(job))]
    :begin_and_join => [(job, :begin), ("desk", :join(job))]
    :join_to_another => [
      (job, :begin),
      (job, :join("desk")),
      (job, :split(part, "desk", "ann")),
      (job, :abort),
    ]
  }
}

fn Timelines.act(edit self, transaction: Str, action: Action) {
  @note(Step { operator: "ann", transaction, action, at: Moment.epoch() }, [])
}

fn expect_in_proportion(routine: [Job], jobs: Int) {
  var timelines = Timelines(), lines = 1
  timelines.act("desk", :begin)
  for done in 0..jobs {
    for (name, action) in routine[done % routine.size].steps("job{done}") {
      timelines.act(name, action)
      if action is not :commit | :abort { lines += 1 }
    }
  }

  expect timelines.events_of("desk").size == lines
  expect bytes.encode(timelines).size < 100 * timelines.steps_made
}

test "whatever jobs are repeated, a checkpoint only grows in proportion" (
  first: Job,
  rest: List<Job>,
) {
  expect_in_proportion([first] + rest, 200)
}

// Each takes under a second. If a step went through the timeline, it would take minutes, which is
// past a test's time limit.
test "no kind of job slows down as a timeline grows" {
  job = each(Job.all)
  for jobs in [200, 100_000] { expect_in_proportion([job], jobs) }
}
