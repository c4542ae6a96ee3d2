# scatter
A Stet package that places spans at random along integer tracks, without overlap, and tests whether two sets of spans coincide by chance.
