// The job that's open, and what the installer is doing with it.
import ./job { sample_job }

pub live job = sample_job
pub live layout = @job.layout()
