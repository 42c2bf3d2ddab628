import ./helpers { earlier_sample, unlimited_job }

fn after(changes: [Change]) -> Job {
  var job = sample_job
  for change in changes { job.apply(change) }
  job
}

test "nudges add up, and stop at the edge of the plan" {
  expect after([:nudge(10, 0), :nudge(-1, 3)]).position == Position { across: 550, back: -121 }
  expect after([:nudge(99_999, -99_999)]).position == Position { across: 20_000, back: -20_000 }
}

test "centering follows the landings that are left" {
  expect after([:center]).position.across == 548

  // Without landing 3, the left wall is 8 mm further away.
  expect after([:remove_landing("3"), :center]).position.across == 544
}

test "a job reads back as it was saved" (job: Job) {
  expect json.try_decode<Job>(json.encode(job)) == job
}

test "a job from an earlier version opens, without limits or any stand-in for T1 to T2" {
  expect Job.from_file(earlier_sample(`"span":1100`)) == unlimited_job
  expect Job.from_file(earlier_sample(`"span":1100,"has_span":true`)) == unlimited_job
  expect Job.from_file(earlier_sample(`"span":1100,"has_span":false`))
    == Job { ..unlimited_job, survey: Survey { ..sample.shaft, span: none } }
}

test "a file with a repeated landing isn't read" {
  text = json.encode(sample_job)
  expect Job.from_file(text) == sample_job
  expect Job.from_file(text.replace(`"name":"7"`, `"name":"8"`)) is none
  expect Job.from_file(text.replace(`"id":7`, `"id":8`)) is none
}
