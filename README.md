# Cotton Lot Staircase

Follows a yarn complaint back through a spinning mill's lots. SPEC.md says what it's for.
