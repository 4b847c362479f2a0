// Follows what a script stores in unknown data, such as a table that's loaded from a file. Each
// unknown that has a name is a term of its own, and its entries are kept in the store as variables
// are. So the other entries stay unknown, and every name for it sees a change.
part of tracer
