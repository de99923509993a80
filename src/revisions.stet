// Two different numbers tell whether an adviser's screen is out of date. The page gets each in a
// field called `revision`, and sends it back as `seen`. Those names are part of the calls, so go by
// the type.

// How many times a path's outcome has been recorded, which is 0 if it has none. Recording checks
// this one, so that it isn't stopped by a colleague's setting the path aside.
pub type OutcomeRevision = Int

// That, plus how many times the path has been set aside or brought back. Those two check this one.
pub type PathRevision = Int
