# floatprint
A package that prints doubles to any number of decimal places or significant digits. SPEC.md describes it.
