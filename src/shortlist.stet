// Chooses a few devices that between them can run every missing test. Finding the very fewest is
// NP-hard, so this is the usual greedy choice, followed by dropping any device that isn't needed.

// The devices that could run one missing test. Any one of them will do.
pub type Candidates = List<Size> where it.size >= 1

// Returns the device that should run each missing test. Devices are numbered from 0.
pub fn assign(gaps: [Candidates], device_count: Size) -> List<Size> {
  claim result.size == gaps.size
  claim every at in 0..gaps.size { gaps[at].has(result[at]) }

  var ranks = List.filled(device_count, device_count)
  for rank, device in choose(gaps, device_count) { ranks[device] = rank }
  gaps.map(gap => gap.min_by(device => ranks[device]) else panic("a gap has a candidate"))
}

type Selection {
  gaps_of: List<List<Size>>,  // for each device, the gaps that it could fill
  gains: List<Int>,           // for each device, how many of those are still open
  fillers: List<Int>,         // for each gap, how many chosen devices could fill it
  chosen: List<Size> = [],
}

fn Selection.new(gaps: [Candidates], device_count: Size) -> Selection {
  var gaps_of = List.filled(device_count, List<Size>())
  for gap, candidates in gaps {
    for device in candidates { gaps_of[device].push(gap) }
  }

  gains = gaps_of.map(own => Int(own.size))
  Selection { gaps_of, gains, fillers: List.filled(gaps.size, 0) }
}

fn Selection.add(edit self, gaps: [Candidates], device: Size) {
  @chosen.push(device)
  for gap in @gaps_of[device] {
    @fillers[gap] += 1
    if @fillers[gap] == 1 {
      for candidate in gaps[gap] { @gains[candidate] -= 1 }
    }
  }
}

// An early choice may have nothing left to do, once the later ones have been made.
fn Selection.without_spares(take self) -> List<Size> {
  var needed = List<Size>()
  for device in @chosen {
    if @gaps_of[device].any(gap => @fillers[gap] == 1) {
      needed.push(device)
    } else {
      for gap in @gaps_of[device] { @fillers[gap] -= 1 }
    }
  }

  needed
}

fn choose(gaps: [Candidates], device_count: Size) -> List<Size> {
  var selection = Selection(gaps, device_count)

  // A device that has to be tested anyway goes first, to take on all the other work that it can.
  for candidates in gaps {
    if candidates is [only] and selection.gains[only] > 0 { selection.add(gaps, only) }
  }

  while selection.gains.find_min_by(gain => -gain) is some(best) and selection.gains[best] > 0 {
    selection.add(gaps, best)
  }

  selection.without_spares()
}
