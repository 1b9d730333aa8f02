// Gives each run that a plan needs to one device.
import ./needs { Need }
import ./shortlist

// The needs that one device is to fill, by their places in the list.
pub data Job { device: Size, needs: List<Size> }

// Each need goes to one of its candidates, and none is left out.
pub spec fn is_schedule_for(jobs: [Job], all_needs: [Need]) -> Bool {
  (every job in jobs {
    every at in job.needs {
      at < all_needs.size and all_needs[at].candidates.has(job.device)
    }
  })
    and every at in 0..all_needs.size {
      any job in jobs { job.needs.has(at) }
    }
}

// The busiest device comes first.
pub fn schedule(all_needs: [Need], device_count: Size) -> List<Job> {
  claim is_schedule_for(result, all_needs)

  var work = List.filled(device_count, List<Size>())
  assigned = shortlist.assign(all_needs.map(need => need.candidates), device_count)
  for at, device in assigned {
    invariant every done in 0..at {
      assigned[done] < device_count and work[assigned[done]].has(done)
    }

    invariant every owner, own in work {
      every need in own { need < at and assigned[need] == owner }
    }

    work[device].push(at)
  }

  var jobs = List<Job>()
  for device, own in work {
    invariant every done in 0..device {
      work[done].is_empty() or any job in jobs { job.needs == work[done] }
    }

    if not own.is_empty() { jobs.push(Job { device, needs: own }) }
  }

  jobs.sort_by(job => -job.needs.size)
  jobs
}
