# Notes

## Open questions
- **Which reference belongs to a measurement?** SPEC.md doesn't say. It's the one nearest in time,
  from the same detector and with the same calibration. If that one is rejected, the measurement is
  set aside even when a good one is further away, since the rejection may mean that the scale jumped.
- **What makes a reference acceptable?** SPEC.md gives no numbers, so a chemist should confirm the
  ones that were chosen.
- **Should a rate have its background taken off?** It doesn't: a rate is all the counts in a window.

## Rules that must always hold
1. No count is lost or invented. A sum holds, in whole numbers, exactly the counts of the
   measurements in it, including those below and above its channels.
2. Counts end up at their corrected energy, as nearly as whole numbers allow.
3. A rate is counts divided by the live time of just the measurements that were summed.
4. A measurement without an acceptable reference is never summed, and I'm told why.
5. No measurement enters a sum twice, however many files hold it.
6. The order in which I name the files doesn't change a result.
7. A damaged file never gives a result, and my raw files are never overwritten.
