// A copy's id is a random number that each of its segments carries. It's saved apart from them, so
// that another copy's segment can't bring its own.
import io
import ./entries { Cursor }
import ./seal
import ./segments { Segment }

// Does nothing if an id has been chosen already.
pub fn choose(file: Path) {
  claim before io.save_new(path, _, _) { path == file }

  id = u64(random_id())
  io.save_new(file, seal.close(concat([id.le_bytes()]))) catch io.Error { reason: :exists, .. } {}
}

// Returns none if the file is damaged or missing. Earlier versions didn't save one.
pub fn read(file: Path) -> Int? {
  sealed = io.read(file) catch io.Error { reason: :missing, .. } { return none }
  contents = try seal.open(sealed)
  Int.of(try contents.le64(0))
}

// Tells a copy's own segments from another's. All that's special about a copy with no saved id is
// here: it goes by the id of the segments that it has believed, which may have none either.
pub type Identity {
  pub readonly saved: Int?,    // What copy.id held.
  pub readonly current: Int?,  // That, or else the id of the latest segment that was believed.
  // With no saved id, where each sound segment ended that was set aside.
  pub readonly stray_ends: Set<Cursor> = Set(),
}

pub fn Identity.new(saved: Int?) -> Identity { Identity { saved, current: saved } }

// It's unknown if the copy has no id at all yet.
pub type Origin = own | foreign | unknown

// `reached` is where the segments that have been believed so far end.
pub fn Identity.origin_of(self, segment: Segment, reached: Cursor) -> Origin {
  if @is_corrected_by(segment, reached) { return :own }
  if @current is none { :unknown } else if segment.copy_id == @current { :own } else { :foreign }
}

// With no saved id, a stray is believed once the segments before it have been removed. The segment
// that replaced them all can tell that this has happened.
pub fn Identity.is_corrected_by(self, segment: Segment, reached: Cursor) -> Bool {
  claim if result { @saved is none and segment.news is :compacted(..) }

  @saved is none and segment.news is :compacted(_, replaced) and replaced.stray_ends.has(reached)
}

pub fn Identity.learn_from(edit self, believed: Segment) {
  @current = believed.copy_id
  if believed.news is :compacted(_, replaced) { @stray_ends.add_all(replaced.stray_ends) }
}

pub fn Identity.note_stray(edit self, stray: Segment) {
  if @saved is none { @stray_ends.add(stray.span.to) }
}

// The id to seal the next segment with.
pub fn Identity.id_to_seal(self) -> Int { @current else random_id() }

fn random_id() -> Int { Random.below(Int.max_value()) }
