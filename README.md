# cascade

A Stet package that ranks search matches by an ordered list of criteria. SPEC.md describes it.
