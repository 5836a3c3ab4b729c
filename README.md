# racecheck

Finds data races and lock cycles in programs written in a small threaded language.
