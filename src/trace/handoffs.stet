// Follows the calls that a thread, a timer, an executor or a partial makes for a script.
part of tracer
