# Trial Plot Scoring Walk

An HTTP service that leads a scorer through a field of coded plots, and notices when the answers
seem to have slipped by a plot or a row.
