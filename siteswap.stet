// Checks siteswap patterns, and finds the fewest throws that lead from one into another and back.

import ./transition
