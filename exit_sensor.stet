// Tells which way a coin went through the exit sensor, which is behind the gate.
//
// The sensor is two light beams, closer together than the smallest coin is wide. A coin on its way
// in breaks the outer one, then both, and then just the inner one. The beams have to miss any hole
// in a coin, or it may be read as two.

// Which beams are broken.
pub type Beams = neither | outer | both | inner

pub type Passage = inward | outward

pub type ExitSensor {
  first: Beams = :neither,
  latest: Beams = :neither,
  has_jumped: Bool = false,

  // Every reading since the beams were last clear.
  pub readonly seen: ProofOnly<List<Beams>> = proof_only([]),
}
  claim @first == (@seen.first() else :neither) and @latest == (@seen.last() else :neither)
  claim every beams in @seen { beams != :neither }
  claim @has_jumped == not is_smooth(@seen)

pub fn ExitSensor.new() -> ExitSensor { ExitSensor {} }

pub fn ExitSensor.is_clear(self) -> Bool { @latest == :neither }

// Takes one tick's reading, and returns a passage on the tick that the beams are clear again. A
// coin may rock on its way. One that turns back has made no passage.
pub fn ExitSensor.feed(edit self, beams: Beams) -> Passage? {
  claim (result == :inward) == (old self).confirms(beams)
  claim (result == :outward) == (old self).sees_pull(beams)
  claim @seen == if beams == :neither { [] } else { old @seen + [beams] }
  claim never allocates

  if beams != :neither {
    if @first == :neither { @first = beams }
    if is_jump(@latest, beams) { @has_jumped = true }
    @latest = beams
    @seen = proof_only(@seen + [beams])
    return none
  }

  // A missed reading only casts doubt on credit. Otherwise a sharp tug on a string would go
  // unnoticed.
  passage: Passage? = match (@first, @latest) {
    (:outer, :inner) if not @has_jumped => :inward
    (:inner, :outer | :both) | (:both, :outer) => :outward
    else => none
  }

  self = ExitSensor.new()
  passage
}

// No coin can get from one beam to the other without breaking both.
table is_jump(from: Beams, to: Beams) -> Bool {
  :outer | :inner => true
  :inner | :outer => true
  _      | _      => false
}

// This reading completes a passage that began at the outer beam and ended at the inner one.
pub spec fn ExitSensor.confirms(self, beams: Beams) -> Bool {
  beams == :neither and @seen.first() == :outer and @seen.last() == :inner and is_smooth(@seen)
}

// This reading completes a passage that was last seen further out than it began.
pub spec fn ExitSensor.sees_pull(self, beams: Beams) -> Bool {
  beams == :neither
    and @seen.first() is some(began)
    and @seen.last() is some(ended)
    and depth(ended) < depth(began)
}

// How far in a coin is, from midway between the beams.
spec fn depth(beams: Beams) -> Int { Int(beams == :inner) - Int(beams == :outer) }

// From one reading to the next, some beam stays broken.
spec fn is_smooth(seen: [Beams]) -> Bool {
  every i in 1..seen.size {
    seen[i - 1] == seen[i] or seen[i - 1] == :both or seen[i] == :both
  }
}
