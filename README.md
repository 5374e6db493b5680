# Specimens in the Aging Ovens

Tracks plastic strips through months of heat aging. SPEC.md says what it's for.
