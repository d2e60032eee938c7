// Rules about whole runs. These modules are only here for their proofs, and users can't import
// them.
//
// Each has one type, which stands for any caller that gives each ticket back to the scheduler that
// issued it. Its methods make the real calls, and keep their own records, mostly of one client, the
// watched one. Its claims hold at the start and after each method, so they hold after any calls in
// any order. A module's terms and lemmas come last in its own file.

import ./proved/padding
import ./proved/pipeline_order
import ./proved/pipeline_route
import ./proved/pipeline_use
import ./proved/run
