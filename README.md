# oddities

A Stet package that splits a multiway table into overall, per-axis and leftover parts by median
polish. SPEC.md has the brief.
