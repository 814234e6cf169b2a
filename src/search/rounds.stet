// How many random trials, or rounds, the search makes. The limits bound the time that a large
// roster takes. Changing one changes some plans, and so may change the figures in README.md.
part of search

// One pass has this many for each shift, up to a limit.
const rounds_per_shift = 400
const max_rounds = 30_000

// Reaching named time in the middle of a shift takes more runs, so their passes have a lower limit.
const max_rounds_with_middles = 10_000

// These even out the plan after each shave into such time. All the shaves share one allowance.
const max_rounds_per_approach = 800
const rounds_for_all_approaches = 7500

// Each run that waives a shift may remove another and call for a further run. So each has a limit
// that's this many times lower than the last, down to a floor.
const rerun_speedup = 3
const min_rerun_rounds = 3000

// A try at leveling is this many times shorter than a pass, so that all the tries that may fail
// come to half a pass.
const level_speedup = 2 * max_failures

type Rounds = Int where 0 <= it <= max_rounds
