# Notes

## Rules that must always hold
1. Each gear's resonances are listed in rising order, each once. None is skipped, however close it is to the next.
2. Every frequency agrees with a plain solver's, to one part in a billion.
3. I'm never told to fit a coupling that's rated below my engine's torque.
4. Every resonance that's found inside my working speed range is named in the report.
5. No coupling that's strong enough leaves a wider margin than the one that's picked.
6. The shaft that's said to twist most is the one that does.
