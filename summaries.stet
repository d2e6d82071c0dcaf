// What a node records about all the keys at or below it, so that a search can pass it by unopened.

pub data Summary {
  shortest: Size,  // The size of the smallest key.
  longest: Size,
}

// The summary of no keys at all, which changes nothing that it's merged with.
pub fn Summary.empty() -> Summary { Summary { shortest: Size.largest(), longest: 0 } }

pub fn Summary.of_set<T>(set: [T]) -> Summary { Summary { shortest: set.size, longest: set.size } }

pub fn Summary.merged(self, other: Summary) -> Summary {
  Summary { shortest: min(@shortest, other.shortest), longest: max(@longest, other.longest) }
}

// Returns false only if none of these keys is a subset of any of the other's.
pub fn Summary.may_fit_in(self, other: Summary) -> Bool { @shortest <= other.longest }
