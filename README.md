# Districts Through the Years
Browses districts through mergers, splits and renamings, and finds the smallest areas that can fairly be compared between two years. SPEC.md describes it.
