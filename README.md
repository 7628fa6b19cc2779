# holes

A bytecode machine that runs unfinished programs around their holes. SPEC.md describes it.
