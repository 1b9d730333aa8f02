// Chooses a few devices that between them can run every missing test. Finding the very fewest is
// NP-hard, so this is the usual greedy choice, followed by dropping any device that isn't needed.

// The devices that could run one missing test. Any one of them will do.
pub type Candidates = List<Size> where it.size >= 1

// Returns the device that should run each missing test. Devices are numbered from 0.
pub fn assign(needs: [Candidates], device_count: Size) -> List<Size> {
  claim result.size == needs.size
  claim every at in 0..needs.size { needs[at].has(result[at]) }

  var ranks = List.filled(device_count, device_count)
  for rank, device in choose(needs, device_count) { ranks[device] = rank }
  needs.map(need => need.min_by(device => ranks[device]) else panic("a need has a candidate"))
}

type Selection {
  needs_of: List<List<Size>>,  // for each device, the needs that it could fill
  gains: List<Int>,            // for each device, how many of those are still open
  fillers: List<Int>,          // for each need, how many chosen devices could fill it
  chosen: List<Size> = [],
}

fn Selection.new(needs: [Candidates], device_count: Size) -> Selection {
  var needs_of = List.filled(device_count, List<Size>())
  for need, candidates in needs {
    for device in candidates { needs_of[device].push(need) }
  }

  gains = needs_of.map(own => Int(own.size))
  Selection { needs_of, gains, fillers: List.filled(needs.size, 0) }
}

fn Selection.add(edit self, needs: [Candidates], device: Size) {
  @chosen.push(device)
  for need in @needs_of[device] {
    @fillers[need] += 1
    if @fillers[need] == 1 {
      for candidate in needs[need] { @gains[candidate] -= 1 }
    }
  }
}

// An early choice may have nothing left to do, once the later ones have been made.
fn Selection.without_spares(take self) -> List<Size> {
  var needed = List<Size>()
  for device in @chosen {
    if @needs_of[device].any(need => @fillers[need] == 1) {
      needed.push(device)
    } else {
      for need in @needs_of[device] { @fillers[need] -= 1 }
    }
  }

  needed
}

fn choose(needs: [Candidates], device_count: Size) -> List<Size> {
  var selection = Selection(needs, device_count)

  // A device that has to be tested anyway goes first, to take on all the other work that it can.
  for candidates in needs {
    if candidates is [only] and selection.gains[only] > 0 { selection.add(needs, only) }
  }

  while selection.gains.find_min_by(gain => -gain) is some(best) and selection.gains[best] > 0 {
    selection.add(needs, best)
  }

  selection.without_spares()
}
