// A map keyed by sets, which finds the stored subsets or supersets of a query.

pub module
