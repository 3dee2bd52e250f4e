// A paged store for enormous integer sequences.

pub module
