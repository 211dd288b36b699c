// Estimates how much two files have in common, from a small sample of each.

// A sketch is made from this much of a file's start, which is all of most scripts.
pub const sampled_bytes = 256 * 1024

const max_features = 128
const window_bytes = 8

pub type Sketch {
  // The smallest hashes of the file's windows of 8 bytes, in order. An edit only changes the
  // windows that overlap it.
  pub readonly features: List<u32>,
  // A zip file, such as a .docx, or a PDF. An edit scrambles its text, and what stays is what all
  // such files share, so its likeness means nothing.
  pub readonly is_packed: Bool,
}

pub fn Sketch.new(start: [u8]) -> Sketch {
  var features = List<u32>(), limit = u32.max_value(), window: u64 = 0
  for at, byte in start {
    window = (window <<% 8) | u64(byte)
    feature = hash(window)
    if feature <= limit and at >= window_bytes - 1 {
      features.push(feature)
      if features.size == 4 * max_features { limit = keep_smallest(edit features) }
    }
  }

  _ = keep_smallest(edit features)

  // The copy leaves the spare room behind.
  Sketch {
    features: copy features[..],
    is_packed: start.starts_with(['P', 'K', 3, 4]) or start.starts_with("%PDF"),
  }
}

fn hash(window: u64) -> u32 {
  mixed = (window ^ 0x5555_5555_5555_5555) *% 0x9e37_79b9_7f4a_7c15
  u32(((mixed ^ (mixed >> 32)) *% 0xd6e8_feb8_6659_fd93) >> 32)
}

// Returns the limit of the features that are left.
fn keep_smallest(edit features: List<u32>) -> u32 {
  features.sort()
  features.dedup()
  features.truncate(max_features)
  limit_of(features)
}

// A sketch has every hash of its file up to this one.
fn limit_of(features: [u32]) -> u32 { features.get(max_features - 1) else u32.max_value() }

// What two files share, as a percentage of each.
pub data Likeness { of_smaller: Int, of_larger: Int }

pub fn Sketch.likeness(self, other: Sketch) -> Likeness {
  limit = min(limit_of(@features), limit_of(other.features))
  ours = @features[..@features.partition_point(feature => feature <= limit)]
  theirs = other.features[..other.features.partition_point(feature => feature <= limit)]
  common =
    ours.count(feature => theirs.get(theirs.partition_point(each => each < feature)) == feature)
  if common == 0 { return Likeness { of_smaller: 0, of_larger: 0 } }
  Likeness {
    of_smaller: 100 * common / min(ours.size, theirs.size),
    of_larger: 100 * common / max(ours.size, theirs.size),
  }
}
