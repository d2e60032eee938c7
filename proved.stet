// Rules about whole runs. These modules are only here for their proofs, and users can't import
// them.
//
// Each has one type, which stands for any caller that gives each ticket back to the scheduler that
// issued it. Its methods make the real calls, and keep their own records, mostly of one client, the
// watched one. Its claims hold at the start and after each method, so they hold after any calls in
// any order. A module's terms and lemmas come last in its own file.

// Runs of a Scheduler.
import ./proved/padding  // An estimate up to twice too high costs only the padding in flight.
import ./proved/passing  // A waiting client is passed only so many times.
import ./proved/queue    // Items keep their order, a pause holds them, and their waits add up.
import ./proved/refunds  // A client pays for its own items, and idle time never becomes credit.
import ./proved/use      // Recorded use is what was consumed.

// Runs of a Pipeline.
import ./proved/pipeline_order  // On single units with no skips, no item overtakes another.
import ./proved/pipeline_route  // An item visits what it doesn't skip, once and in turn.
import ./proved/pipeline_use    // Recorded use is what was consumed, and a pause holds items.
