// The maintenance windows, in which a short chain may be refilled.
import ./protocol { Chain, Layout }
import ./scenario { Target }

// A window is opened at its start, and the clock never goes back, so only its end is kept.
pub type Windows { ends: Map<Chain, Int> = Map() }

pub fn Windows.new() -> Windows { Windows {} }

// Those of the first `count` chains that the target names are now open before `until`. Nothing else
// has changed, so no window is shorter.
spec fn extends(was: Windows, now: Windows, target: Target, until: Int, count: Int) -> Bool {
  every chain: Chain {
    is_named = chain < count and (target == :all or target == :chain(chain))
    every time: Int {
      now.is_open(chain, time) == (was.is_open(chain, time) or (is_named and time < until))
    }
  }
}

pub fn Windows.open(edit self, target: Target, until: Int, layout: Layout) {
  claim extends(old self, self, target, until, layout.chains)

  for chain in 0..layout.chains {
    invariant extends(old self, self, target, until, chain)

    if not target.covers(chain) { continue }
    edit end = @ends.get_or_insert(chain, until)
    end = max(end, until)
  }
}

// Those of the first `count` chains that the target names are now closed at every time. Nothing
// else has changed, not even which chains have had a window.
spec fn closes(was: Windows, now: Windows, target: Target, count: Int) -> Bool {
  every chain: Chain {
    is_named = chain < count and (target == :all or target == :chain(chain))
    now.has_opened(chain) == was.has_opened(chain) and every time: Int {
      now.is_open(chain, time) == (was.is_open(chain, time) and not is_named)
    }
  }
}

// Closes every window of the chains that the target names. They still count as having had one.
pub fn Windows.close(edit self, target: Target, layout: Layout) {
  claim closes(old self, self, target, layout.chains)

  for chain in 0..layout.chains {
    if target.covers(chain) and @ends.has(chain) { @ends[chain] = Int.min_value() }
  }
}

// The chain has had a window, however short.
pub fn Windows.has_opened(self, chain: Chain) -> Bool { @ends.has(chain) }

pub fn Windows.is_open(self, chain: Chain, now: Int) -> Bool {
  @ends.get(chain) is some(end) and now < end
}

test "a window covers just its target, stops short of its end, and never shortens another" {
  var windows = Windows()
  windows.open(:chain(1), 500, Layout {})
  expect windows.is_open(1, 499) and not windows.is_open(1, 500)
  expect not windows.is_open(0, 0) and not windows.is_open(2, 0)
  expect windows.has_opened(1) and not windows.has_opened(0)

  windows.open(:all, 20, Layout {})
  expect windows.is_open(0, 19) and windows.is_open(2, 19) and not windows.is_open(2, 20)
  expect windows.is_open(1, 499)
}

test "closing covers just its target, and a later window has just its own length" {
  var windows = Windows()
  windows.close(:all, Layout {})
  expect not windows.has_opened(1)

  windows.open(:all, 500, Layout {})
  windows.close(:chain(1), Layout {})
  expect windows.has_opened(1) and not windows.is_open(1, 0)
  expect windows.is_open(0, 499) and windows.is_open(2, 499)

  windows.open(:chain(1), 20, Layout {})
  expect windows.is_open(1, 19) and not windows.is_open(1, 20)
}
