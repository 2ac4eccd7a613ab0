# District Office Queue Board

A TCP server that keeps the waiting line of an office with many counters. SPEC.md is its brief.
