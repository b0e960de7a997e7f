# profiles
A Stet package that compares optimizers across problems and budgets, from their improvement
histories. SPEC.md says what it's for.
