# siteswap

A library for a Rust juggling animator. It checks siteswap patterns, and finds the fewest throws
that lead from one into another and back.
