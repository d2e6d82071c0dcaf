// A user's query, as every kind of search sees it: in ids, and in ascending order of element.
//
// The plain searches wrap it in a `Matcher` (search.stet), and the near ones in a `Measure`
// (gaps.stet). Each of those adds only the tables that it looks ids up in.

part proofs/queries

import ./dictionary { Dictionary, are_ranked, has_the_known, is_id_of, unknown }
import ./keys { Signature, rank_of }
import ./order { are_ranks, is_key, rank_for }
import ./sets { is_set }

// The keys that a search is for, in relation to its query.
pub type Goal = subsets | supersets

internal type Query {
  internal readonly goal: Goal,
  internal readonly unknowns: Size,    // How many of its elements no key has, counting repeats.
  internal readonly ids: List<Int>,    // Of the others, in ascending order of element.
  internal readonly ranks: List<Int>,  // Theirs.
  internal readonly all_ranks: [Int],  // The dictionary's.
  internal readonly signature: Signature,
  internal readonly found: ProofOnly<List<Int>>,  // Each element's id or `unknown`, as they came.
}
  claim are_ranks(@all_ranks) and is_key(@ids, @all_ranks) and @signature.describes(@ids)
  claim @ranks.size == @ids.size and every at, id in @ids { @ranks[at] == rank_for(id, @all_ranks) }
  claim has_the_known(@ids, @found) and @unknowns == @found.count(id => id == unknown)

// The elements may be in any order, and have repeats. A near search has already made a set of them,
// and says so, since sorting again would slow a short one. Panics if there's a NaN.
internal fn Query.new<T: Ordered + Copy + Owned>(
  goal: Goal,
  elements: [T],
  dictionary: Dictionary<T>,
  is_sorted: Bool = false,
) -> Query {
  from dictionary

  proved require if is_sorted { is_set(elements) }
  claim result.goal == goal and result.all_ranks == dictionary.ranks
  claim are_ids_of(result.found, elements, dictionary.elements)
  claim if is_sorted { result.keeps_the_order() }

  var ids = dictionary.find_all(elements)
  spec found = ids
  unknowns = ids.count(id => id == unknown)
  proof if is_sorted {
    known_ids_are_a_key(elements, found, dictionary.elements, dictionary.ranks)
  }

  if is_sorted { ids.retain(id => id != unknown) } else { dictionary.sort(edit ids) }
  all_ranks = dictionary.ranks[..]
  ranks = ids.map(id => all_ranks[id])
  signature = Signature.of(ids)
  Query { goal, unknowns, ids, ranks, all_ranks, signature, found: proof_only(found) }
}

internal inline fn Query.rank_of(self, label: Int) -> Int { rank_of(label, @all_ranks) }

internal inline fn count_up_to(ranks: [Int], limit: Int) -> Size {
  proved require is_set(ranks)
  claim result <= ranks.size and every at, rank in ranks { (rank <= limit) == (at < result) }

  ranks.partition_point(rank => rank <= limit)
}

// These definitions are for claims, and are never compiled.

internal spec fn are_ids_of<T: Ordered>(found: [Int], elements: [T], known: [T]) -> Bool {
  found.size == elements.size and every at, id in found { is_id_of(id, elements[at], known) }
}

internal spec fn known_among(found: [Int]) -> [Int] { found.filter(id => id != unknown) }

// Its ids are the known ones as they came, so none was dropped as a repeat.
internal spec fn Query.keeps_the_order(self) -> Bool {
  @ids == known_among(@found) and @unknowns + @ids.size == @found.size
}
