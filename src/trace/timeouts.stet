// Tells a loop's or a callback's timeouts from the deadlines that a script writes.
part of tracer
