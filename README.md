# Fault Tree Review

An HTTP service that expands fault trees into every single fault and pair of faults that can cause an unwanted event. It keeps its data in Postgres 14 or later.
