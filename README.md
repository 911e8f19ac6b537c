# surrogates

A Stet package that makes random look-alikes of a time series. SPEC.md describes it.
