// How far a joint may turn, and still count as smooth.

// Only `Tolerance.new` can make one, so `soften` is never given one that's out of range.
pub type Tolerance { pub readonly radians: F64 } where 1e-9 <= radians <= 0.1

// This isn't one of Problem's faults, since it has no vertex, and callers match on all of those.
pub data BadTolerance { radians: F64 }

pub BadTolerance is Shown {
  fn text(self) -> Text {
    "the tolerance has to be from 1e-9 to 0.1 radians, but it's {@radians}"
  }
}

// This suits files with six decimals.
pub const default_tolerance = Tolerance { radians: 1e-4 }

pub fn Tolerance.new(radians: F64) -> Tolerance fails BadTolerance {
  claim succeeds == (1e-9 <= radians <= 0.1)
  claim if succeeds { result.radians == radians }

  if not (1e-9 <= radians <= 0.1) { fail BadTolerance { radians } }
  Tolerance { radians }
}

// Says whether a turn is within the tolerance, given the sine of half of it.
internal fn Tolerance.covers(self, half_sine: F64) -> Bool {
  // A tolerance of 1e-9 has to give the answers of versions that had none, and those cut a tie.
  most = (@radians / 2.0).sin()
  if @radians == 1e-9 { half_sine < most } else { half_sine <= most }
}
