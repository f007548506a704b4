// Checks rules between a record's fields with three-valued logic, so that one bad entry doesn't
// cause a cascade of complaints.

pub module

part parts/entries, parts/conditions, parts/rules
