# Notes

## Open questions
- The spec names no units or file format. Positions are read as meters, from CSV.
- The spec sets no largest house. A radius is at most 40 m and a tolerance at most 5 m, so that
  squared distances in millimeters are exact in 32-bit vector lanes. Is anything larger wanted?

## Rules that must always hold
1. Every hole listed for a house really lies within my tolerance of its rim, measured from the
   position in my file to the center and radius that the report prints.
2. Each circle's count is exactly what I'd get by testing every hole of the site, one by one.
3. The same site, options and seed always give me the same list.
4. Every house is within the range of sizes that I gave.
5. The likeliest house comes first, and no house is listed twice.
6. On a made-up site of 3,000 holes, half a million proposals find the planted rings in seconds.

## Other rules
