# Flood Situation Totals

An HTTP service that combines overlapping flood reports from villages, divisions and districts into
national figures, without adding the same displaced families twice.
