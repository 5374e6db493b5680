# Notes

## Open questions about the spec
- **When is the final test?** The spec doesn't say. Each reserved strip carries a date, and can't be
  tested before that day begins in Saudi time. If the lab means a number of hours aged, this changes.
- **What is failure?** A strength at or below a percentage of the unaged strength, both given for
  each material.
- **What does a minute earn when the oven is too cold or too hot?** It's weighted by the Arrhenius
  law, with an activation energy that the lab assumes for the material. A minute that the oven's
  log doesn't cover earns nothing, which can only shorten a failure time.
- **Is the unaged strength a result on the near side of a failure?** No. It takes an aged strip.
- **Does the lab test several strips at each pull?** The supply is limited, so the plan spends one
  at a time. More are accepted, and each counts as a result of its own.

## Rules that must always hold
1. A strip is tested at most once, and nobody is told to pull a strip that's already been tested.
2. A strip earns exposure only for minutes that it spent in an oven, and no minute counts twice.
3. A strip that's reserved for the final test is never spent early.
4. No failure time is called measured until real results lie on both sides of it.
5. A run saves all that it was given or none of it, and giving it the same file again changes nothing.
