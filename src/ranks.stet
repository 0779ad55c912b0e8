// Where one figure stands among others.
import ./exact { Exact, less, same }

// Which end of the scale comes first.
pub table End | comparative: Str {
  highest     | "higher"
  lowest      | "lower"
}

pub spec fn is_ahead(end: End, a: Exact, b: Exact) -> Bool {
  if end is :highest { less(b, a) } else { less(a, b) }
}

pub fn End.beats(self, a: Exact, b: Exact) -> Bool {
  claim result == is_ahead(self, a, b)

  if self is :highest { b.is_below(a) } else { a.is_below(b) }
}

// Towns that tie share the best of their places, so two in joint third are followed by the fifth.
pub data Standing { place: Int, is_joint: Bool }

pub fn standing(own: Exact, others: [Exact], end: End) -> Standing {
  claim result.place == 1 + others.count(other => is_ahead(end, other, own))
  claim result.is_joint == any other in others { same(other, own) }

  // No town is called the highest while another is higher, or the only one while another is level.
  claim if end is :highest and result.place == 1 and not result.is_joint {
    every other in others { less(other, own) }
  }

  Standing {
    place: 1 + others.count(other => end.beats(other, own)),
    is_joint: others.any(other => other.equals(own)),
  }
}
